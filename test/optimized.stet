// Tests run vector code a lane at a time, and parallel loops in order. This runs the real thing. It
// makes the same random edits to a terrain that has lines and to one that's too tall for them.
// Then it scatters them over larger terrains, which only store some of their strips.
import mountains { Layer, Material, NoRoom, Terrain, Volumes }
import random { Rng }
import mountains/brushes { Ball, Block, Point, Tunnel, point }
import ./support/checks { check }

const side = 90
const materials: List<Material> = [1, 2, 3, 17, 255]

// Edits stay well under this, so the two terrains never clip one differently.
const height = 4000

fn any_material(edit rng: Rng) -> Material { materials[rng.below(materials.size)] }

fn any_point(edit rng: Rng, corner: Point) -> Point {
  point(
    corner.x + rng.below(side + 20) - 10,
    corner.y + rng.below(side + 20) - 10,
    rng.below(300) - 10,
  )
}

fn any_stamp(edit rng: Rng) -> Terrain {
  var stamp = Terrain(40, 40, 60)
  for _ in 0..rng.below(30) {
    center = point(rng.below(40), rng.below(40), rng.below(60))
    stamp.fill(Ball { center, radius: rng.below(20) }, any_material(edit rng))
  }

  stamp
}

fn counts(volumes: Volumes) -> List<Int> { materials.map(m => volumes.of(m)) + [volumes.total] }

// Makes a random edit around the square that starts at `corner`, and returns what it reported.
fn change(edit terrain: Terrain, seed: u64, corner: Point = point(0, 0, 0)) -> List<Int> {
  var rng = random.new(seed)
  at = any_point(edit rng, corner)
  ball = Ball { center: at, radius: rng.below(30) }
  tunnel = Tunnel { start: at, end: any_point(edit rng, corner), radius: rng.below(12) }
  slab = Block {
    low: point(corner.x, corner.y, at.z),
    high: point(corner.x + side, corner.y + side, at.z + rng.below(60)),
  }

  material = any_material(edit rng)
  chosen = materials.filter(_ => rng.below(4) == 0)
  layers = chosen.map(loose => Layer { material: loose, thickness: rng.below(3) })
  match rng.below(17) {
    0 => [terrain.fill(slab, material)]
    1 => [terrain.fill(ball, material)]
    2 | 3 => counts(terrain.cut(ball, chosen))
    4 => counts(terrain.cut(tunnel, chosen))
    5 => counts(terrain.paint(tunnel, material, chosen))
    6 => [terrain.union(any_stamp(edit rng), at)]
    7 => counts(terrain.subtract(any_stamp(edit rng), at, chosen))
    8 => counts(terrain.paint_from(any_stamp(edit rng), at, chosen))
    9 => [terrain.settle(ball, chosen)]
    10 => [terrain.settle(slab, chosen)]
    11 => [terrain.drop_layers(slab, layers) catch NoRoom(e) { -1 - e.x - side * e.y }]
    12 => [terrain.drop_terrain(any_stamp(edit rng), at) catch NoRoom(e) { -1 - e.x - side * e.y }]
    13 => [terrain.put(any_stamp(edit rng), at.x, at.y)]
    14 => {
      terrain = Terrain.load(terrain.save()) catch problem { panic("{problem}") }
      []
    }
    15 => counts(terrain.renumber(chosen.map(was => (was, any_material(edit rng)))))
    else => {
      terrain.compact()
      []
    }
  }
}

fn compare(one: Terrain, other: Terrain, edit rng: Rng) {
  for i in 0..one.width * one.length {
    (x, y, z) = (i % one.width, i / one.width, rng.below(400) - 5)
    check(one.spans(x, y) == other.spans(x, y), "the spans agree")
    check(one.surface(x, y) == other.surface(x, y), "the surfaces agree")
    check(one.material_at(x, y, z) == other.material_at(x, y, z), "the materials agree")
    check(one.floor(x, y, z) == other.floor(x, y, z), "the floors agree")
    check(one.ceiling(x, y, z) == other.ceiling(x, y, z), "the ceilings agree")
  }
}

// The full terrain keeps having a roof put on and taken off, so that all of its strips are stored.
fn scatter(edit rng: Rng, width: Int, length: Int, sparse_height: Int) {
  var sparse = Terrain(width, length, sparse_height), full = Terrain(width, length, height)
  roof = Block { low: point(0, 0, height - 1), high: point(width, length, height) }
  for _ in 0..40 {
    full.fill(roof, 1)
    full.cut(roof)
    corner = point(rng.below(width) - side / 2, rng.below(length) - side / 2, 0)
    for _ in 0..rng.below(12) {
      seed = u64(rng.below(1 << 60))
      check(
        change(edit sparse, seed, corner) == change(edit full, seed, corner),
        "the reports agree",
      )
    }

    large = Block { low: corner, high: point(width, length, rng.below(300)) }
    loose = materials.filter(_ => rng.below(2) == 0)
    check(counts(sparse.cut(large, loose)) == counts(full.cut(large, loose)), "large cuts agree")
    check(sparse.settle(large, loose) == full.settle(large, loose), "large settlings agree")
  }

  compare(full, sparse, edit rng)
}

fn main() {
  var rng = random.new(1)
  for (width, length) in [(701, 500), (9001, 40), (5, 70_000)] {
    for sparse_height in [height, 16_777_215] { scatter(edit rng, width, length, sparse_height) }
  }

  for _ in 0..30 {
    var lined = Terrain(side, side, height), pooled = Terrain(side, side, 16_777_215)
    for step in 1..=200 {
      seed = u64(rng.below(1 << 60))
      check(change(edit lined, seed) == change(edit pooled, seed), "the reports agree")
      if step % 5 == 0 { compare(lined, pooled, edit rng) }
    }
  }
}
