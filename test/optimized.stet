// Tests run vector code a lane at a time, and parallel loops in order. This runs the real thing. It
// makes the same random edits to a terrain that has lines and to one that's too tall for them.
import mountains { Layer, Material, NoRoom, Terrain, Volumes }
import random { Rng }
import mountains/brushes { Ball, Block, Point, Tunnel, point }

const side = 90
const materials: List<Material> = [1, 2, 3, 17, 255]

// Edits stay well under this, so the two terrains never clip one differently.
const height = 4000

fn check(holds: Bool, what: Str) {
  if not holds { panic("expected the same {what}") }
}

fn any_material(edit rng: Rng) -> Material { materials[rng.below(materials.size)] }

fn any_point(edit rng: Rng) -> Point {
  point(rng.below(side + 20) - 10, rng.below(side + 20) - 10, rng.below(300) - 10)
}

fn any_stamp(edit rng: Rng) -> Terrain {
  var stamp = Terrain(40, 40, 60)
  for _ in 0..rng.below(30) {
    center = point(rng.below(40), rng.below(40), rng.below(60))
    stamp.fill(Ball { center, radius: rng.below(20) }, any_material(edit rng))
  }

  stamp
}

fn counts(volumes: Volumes) -> List<Int> { materials.map(m => volumes.of(m)) + [volumes.total] }

// Makes a random edit, and returns what it reported.
fn change(edit terrain: Terrain, seed: u64) -> List<Int> {
  var rng = random.new(seed)
  at = any_point(edit rng)
  ball = Ball { center: at, radius: rng.below(30) }
  tunnel = Tunnel { start: at, end: any_point(edit rng), radius: rng.below(12) }
  slab = Block { low: point(0, 0, at.z), high: point(side, side, at.z + rng.below(60)) }
  material = any_material(edit rng)
  chosen = materials.filter(_ => rng.below(4) == 0)
  layers = chosen.map(loose => Layer { material: loose, thickness: rng.below(3) })
  match rng.below(14) {
    0 => [terrain.fill(slab, material)]
    1 => [terrain.fill(ball, material)]
    2 | 3 => counts(terrain.cut(ball, chosen))
    4 => counts(terrain.cut(tunnel, chosen))
    5 => counts(terrain.paint(tunnel, material, chosen))
    6 => [terrain.union(any_stamp(edit rng), at)]
    7 => counts(terrain.subtract(any_stamp(edit rng), at, chosen))
    8 => counts(terrain.paint_from(any_stamp(edit rng), at, chosen))
    9 => [terrain.settle(ball, chosen)]
    10 => [terrain.settle(slab, chosen)]
    11 => [terrain.drop_layers(slab, layers) catch NoRoom(e) { -1 - e.x - side * e.y }]
    12 => [terrain.drop_terrain(any_stamp(edit rng), at) catch NoRoom(e) { -1 - e.x - side * e.y }]
    else => {
      terrain.compact()
      []
    }
  }
}

fn compare(lined: Terrain, pooled: Terrain, edit rng: Rng) {
  for i in 0..side * side {
    (x, y, z) = (i % side, i / side, rng.below(400) - 5)
    check(lined.spans(x, y) == pooled.spans(x, y), "spans")
    check(lined.surface(x, y) == pooled.surface(x, y), "surface")
    check(lined.material_at(x, y, z) == pooled.material_at(x, y, z), "material")
    check(lined.floor(x, y, z) == pooled.floor(x, y, z), "floor")
    check(lined.ceiling(x, y, z) == pooled.ceiling(x, y, z), "ceiling")
  }
}

fn main() {
  var rng = random.new(1)
  for _ in 0..30 {
    var lined = Terrain(side, side, height), pooled = Terrain(side, side, 16_777_215)
    for step in 1..=200 {
      seed = u64(rng.below(1 << 60))
      check(change(edit lined, seed) == change(edit pooled, seed), "report of an edit")
      if step % 5 == 0 { compare(lined, pooled, edit rng) }
    }
  }
}
