// A terrain that's too tall for lines keeps all of its columns in the pool, and edits them only by
// the plain merge. These tests make the same edits to one of those and to one that has lines.
import mountains { Layer, Material, NoRoom, Terrain, Volumes }
import random { Rng }
import mountains/brushes { Ball, Block, Point, Tunnel, point }
import /test/support/changes { Change, Kind }

const tallest_lined = 65_279
const materials: List<Material> = [1, 2, 3, 255]

// The rows are long enough that one column can be spilled without widening the lines.
const width = 34

fn any_material(edit rng: Rng) -> Material { materials[rng.below(materials.size)] }

// Half of the edits are near one corner, whose columns get the most spans.
fn any_point(edit rng: Rng, base: Int) -> Point {
  point(rng.below(if rng.below(2) == 0 { 2 } else { width }), rng.below(2), base + rng.below(90))
}

fn any_block(edit rng: Rng, base: Int) -> Block {
  low = any_point(edit rng, base)
  reach = if rng.below(8) == 0 { width } else { 1 }
  Block { low, high: point(low.x + reach, low.y + 1, low.z + 1 + rng.below(3)) }
}

fn any_stamp(edit rng: Rng) -> Terrain {
  var stamp = Terrain(2, 2, if rng.below(4) == 0 { tallest_lined + 1 } else { 90 })
  for _ in 0..rng.below(1 << rng.below(8)) {
    stamp.fill(any_block(edit rng, 0), any_material(edit rng))
  }

  if rng.below(2) == 0 { stamp.compact() }
  stamp
}

// Half of the edits are fills, so that columns get many spans.
const kinds = List<Kind>.filled(12, :fill_block) + [
  :cut_ball,
  :cut_tunnel,
  :paint_tunnel,
  :union,
  :union,
  :subtract,
  :paint_from,
  :settle_block,
  :drop_layers,
  :drop_terrain,
  :compact,
  :compact,
]

// An edit that starts at `base` or above.
fn any_change(edit rng: Rng, base: Int) -> Change {
  kind = kinds[rng.below(kinds.size)]
  (block, at) = (any_block(edit rng, base), any_point(edit rng, base))
  chosen = materials.filter(_ => rng.below(3) == 0)
  Change {
    kind,
    block,
    ball: Ball { center: at, radius: rng.below(6) },
    tunnel: Tunnel { start: at, end: block.low, radius: if kind == :cut_tunnel { 1 } else { 2 } },
    stamp: if kind.needs_stamp { any_stamp(edit rng) } else { Terrain(0, 0, 0) },
    at,
    material: any_material(edit rng),
    chosen,
    layers: chosen.map(material => Layer { material, thickness: rng.below(3) }),
  }
}

test "lines give the answers that the pool does" (seed: u32) {
  var rng = random.new(u64(seed))
  var lined = Terrain(width, 2, tallest_lined), pooled = Terrain(width, 2, tallest_lined + 1)

  // The edits may be high up, but not so high that the two terrains would clip them differently.
  base = rng.below(2) * 60_000
  for _ in 0..rng.below(120) {
    change = any_change(edit rng, base)
    expect change.make(edit lined) == change.make(edit pooled)
  }

  for i in 0..2 * width {
    (x, y, z) = (i / 2, i % 2, base + rng.below(120))
    expect lined.spans(x, y) == pooled.spans(x, y) and lined.surface(x, y) == pooled.surface(x, y)
    expect lined.material_at(x, y, z) == pooled.material_at(x, y, z)
    expect lined.floor(x, y, z) == pooled.floor(x, y, z)
    expect lined.ceiling(x, y, z) == pooled.ceiling(x, y, z)
  }
}

fn stripe(edit terrain: Terrain, columns: Int, from: Int, to: Int) {
  for z in from..to {
    terrain.fill(Block { low: point(0, 0, z), high: point(columns, 1, z + 1) }, materials[z % 2])
  }
}

test "lines grow when many columns need it, and shrink when they're compacted" {
  var terrain = Terrain(64, 1, 100)
  stripe(edit terrain, 64, 0, 4)
  expect terrain.byte_size() == 64 * 16

  stripe(edit terrain, 1, 4, 9)
  expect terrain.byte_size() < 64 * 32

  stripe(edit terrain, 64, 4, 9)
  expect terrain.byte_size() == 64 * 66 + 32

  terrain.compact()
  expect terrain.byte_size() == 64 * 32

  stripe(edit terrain, 64, 9, 20)
  expect terrain.byte_size() == 64 * 66 + 32 and terrain.spans(63, 0).size == 20

  terrain.cut(terrain.bounds())
  stripe(edit terrain, 64, 0, 1)
  terrain.compact()
  expect terrain.byte_size() == 64 * 16

  terrain.cut(terrain.bounds())
  terrain.compact()
  expect terrain.byte_size() == 0
}

test "compacting gives back the blocks that a column outgrew" {
  var terrain = Terrain(1, 1, tallest_lined + 1)
  stripe(edit terrain, 1, 0, 16)
  expect terrain.byte_size() == 8 + 4 * (2 + 4 + 8 + 16)
  terrain.compact()
  expect terrain.byte_size() == 8 + 4 * 16
}

test "a column that's spilled again and again reuses its place in the pool" {
  var terrain = Terrain(64, 1, 100)
  sizes = List.filled_by(3, _ => {
    stripe(edit terrain, 1, 0, 30)
    terrain.cut(terrain.bounds())
    terrain.byte_size()
  })

  expect sizes[2] == sizes[0]
}

test "columns that were never edited are empty, before and after the lines widen" {
  var terrain = Terrain(4, 1, 100), stamped = Terrain(4, 1, 100)
  stripe(edit terrain, 1, 0, each(1, 30))
  expect terrain.spans(3, 0) == [] and terrain.surface(3, 0) == 0
  expect terrain.floor(3, 0, 50) is none and terrain.ceiling(3, 0, 0) is none
  expect stamped.union(terrain) == terrain.surface(0, 0)
}

test "a small crowded place doesn't give long lines to the plain that's added around it" {
  var terrain = Terrain(4096, 1, 100)
  stripe(edit terrain, 20, 0, 9)
  if each(false, true) { terrain.compact() }
  tower = terrain.spans(19, 0)
  stripe(edit terrain, 4096, 0, 1)
  expect terrain.byte_size() < 4096 * 17
  expect terrain.spans(19, 0) == tower and terrain.surface(4095, 0) == 1
}
