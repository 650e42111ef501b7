// Tests run vector code a lane at a time, and parallel loops in order. This runs the real thing. It
// makes the same random edits to a terrain that has lines and to one that's too tall for them.
// Then it scatters them over larger terrains, which only store some of their strips.
import mountains { Layer, Material, NoRoom, Terrain, Volumes }
import random { Rng }
import mountains/brushes { Ball, Block, Point, Tunnel, point }
import ./support/changes { Change, Kind, counts }
import ./support/checks { check }

const side = 90
const materials: List<Material> = [1, 2, 3, 17, 255]

// Edits stay well under this, so the two terrains never clip one differently.
const height = 4000

fn any_material(edit rng: Rng) -> Material { materials[rng.below(materials.size)] }

fn any_point(edit rng: Rng, corner: Point) -> Point {
  point(
    corner.x + rng.below(side + 20) - 10,
    corner.y + rng.below(side + 20) - 10,
    rng.below(300) - 10,
  )
}

fn any_stamp(edit rng: Rng) -> Terrain {
  var stamp = Terrain(40, 40, 60)
  for _ in 0..rng.below(30) {
    center = point(rng.below(40), rng.below(40), rng.below(60))
    stamp.fill(Ball { center, radius: rng.below(20) }, any_material(edit rng))
  }

  stamp
}

// Cutting a ball is twice as likely as each of the others.
fn any_kind(edit rng: Rng) -> Kind { Kind.all.get(rng.below(Kind.all.size + 1)) else :cut_ball }

// An edit around the square that starts at `corner`.
fn any_change(edit rng: Rng, corner: Point) -> Change {
  (kind, at) = (any_kind(edit rng), any_point(edit rng, corner))
  chosen = materials.filter(_ => rng.below(4) == 0)
  Change {
    kind,
    block: Block {
      low: point(corner.x, corner.y, at.z),
      high: point(corner.x + side, corner.y + side, at.z + rng.below(60)),
    },
    ball: Ball { center: at, radius: rng.below(30) },
    tunnel: Tunnel { start: at, end: any_point(edit rng, corner), radius: rng.below(12) },
    stamp: if kind.needs_stamp { any_stamp(edit rng) } else { Terrain(0, 0, 0) },
    at,
    material: any_material(edit rng),
    chosen,
    layers: chosen.map(material => Layer { material, thickness: rng.below(3) }),
    pairs: chosen.map(was => (was, any_material(edit rng))),
  }
}

fn compare(one: Terrain, other: Terrain, edit rng: Rng) {
  for i in 0..one.width * one.length {
    (x, y, z) = (i % one.width, i / one.width, rng.below(400) - 5)
    check(one.spans(x, y) == other.spans(x, y), "the spans agree")
    check(one.surface(x, y) == other.surface(x, y), "the surfaces agree")
    check(one.material_at(x, y, z) == other.material_at(x, y, z), "the materials agree")
    check(one.floor(x, y, z) == other.floor(x, y, z), "the floors agree")
    check(one.ceiling(x, y, z) == other.ceiling(x, y, z), "the ceilings agree")
  }
}

// The full terrain keeps having a roof put on and taken off, so that all of its strips are stored.
fn scatter(edit rng: Rng, width: Int, length: Int, sparse_height: Int) {
  var sparse = Terrain(width, length, sparse_height), full = Terrain(width, length, height)
  roof = Block { low: point(0, 0, height - 1), high: point(width, length, height) }
  for _ in 0..40 {
    full.fill(roof, 1)
    full.cut(roof)
    corner = point(rng.below(width) - side / 2, rng.below(length) - side / 2, 0)
    for _ in 0..rng.below(12) {
      change = any_change(edit rng, corner)
      check(change.make(edit sparse) == change.make(edit full), "the reports agree")
    }

    large = Block { low: corner, high: point(width, length, rng.below(300)) }
    loose = materials.filter(_ => rng.below(2) == 0)
    check(counts(sparse.cut(large, loose)) == counts(full.cut(large, loose)), "large cuts agree")
    check(sparse.settle(large, loose) == full.settle(large, loose), "large settlings agree")
  }

  compare(full, sparse, edit rng)
}

fn main() {
  var rng = random.new(1)
  for (width, length) in [(701, 500), (9001, 40), (5, 70_000)] {
    for sparse_height in [height, 16_777_215] { scatter(edit rng, width, length, sparse_height) }
  }

  for _ in 0..30 {
    var lined = Terrain(side, side, height), pooled = Terrain(side, side, 16_777_215)
    for step in 1..=200 {
      change = any_change(edit rng, point(0, 0, 0))
      check(change.make(edit lined) == change.make(edit pooled), "the reports agree")
      if step % 5 == 0 { compare(lined, pooled, edit rng) }
    }
  }
}
