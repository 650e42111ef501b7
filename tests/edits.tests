// Examples of each edit, as a user of the package would make them.
import mountains { Layer, Material, NoRoom, Terrain }
import mountains/brushes { Ball, Block, Brush, Coordinate, Range, Tunnel, point }
import ./helpers { hill, span }
import /test/support/specks { speck }

const bedrock: Material = 1
const rock: Material = 2
const ore: Material = 3
const snow: Material = 4

fn slab(bottom: Int, top: Int) -> Block {
  Block { low: point(0, 0, bottom), high: point(2, 2, top) }
}

fn cliff() -> Terrain {
  var terrain = Terrain(2, 2, 10_000)
  terrain.fill(slab(0, 100), bedrock)
  terrain.fill(slab(0, 9000), rock)
  terrain
}

test "a cut leaves protected materials, and counts what it took" {
  var terrain = cliff()
  removed = terrain.cut(slab(50, 300), protected: [bedrock])
  expect removed.total == 800 and removed.of(rock) == 800 and removed.of(bedrock) == 0
  expect terrain.spans(1, 1) == [span(0, 100, bedrock), span(300, 9000, rock)]
  expect terrain.floor(1, 1, 200) == 100 and terrain.ceiling(1, 1, 200) == 300
}

test "refilling a tunnel merges the spans on both sides of it" {
  var terrain = cliff()
  terrain.cut(slab(200, 300))
  expect terrain.fill(slab(150, 350), rock) == 400
  expect terrain.spans(0, 0) == cliff().spans(0, 0)
}

test "painting leaves air and protected materials" {
  var terrain = cliff()
  expect terrain.paint(terrain.bounds(), ore, protected: [bedrock]).of(rock) == 4 * 8900
  expect terrain.spans(0, 1) == [span(0, 100, bedrock), span(100, 9000, ore)]
}

test "there's no headroom inside rock, and no ceiling under the sky" {
  terrain = cliff()
  expect terrain.floor(0, 0, 500) == 500 and terrain.ceiling(0, 0, 500) == 500
  expect terrain.floor(0, 0, Int.max_value()) == 9000 and terrain.ceiling(0, 0, 9000) is none
  expect terrain.floor(Int.max_value(), Int.min_value(), 500) is none
}

test "in the lowest cell of solid ground, the floor is what's under that ground" {
  var terrain = Terrain(2, 2, each(100, 100_000))
  terrain.fill(slab(0, 20), bedrock)
  terrain.fill(slab(25, 30), bedrock)
  terrain.fill(slab(30, 40), rock)
  heights = [0, 20, 25, 26, 30, 40]
  expect heights.map(z => terrain.floor(0, 0, z)) == [none, 20, 20, 26, 30, 40]
  expect heights.map(z => terrain.ceiling(0, 0, z)) == [0, 25, 25, 26, 30, none]
  expect heights.filter(z => terrain.material_at(0, 0, z) is not none) == [0, 25, 26, 30]
}

test "a terrain can be combined with a moved copy of itself" {
  var terrain = cliff()
  expect terrain.union(terrain, at: point(1, 0, 8950)) == 2 * 1000
  expect terrain.spans(0, 0) == cliff().spans(0, 0)
  expect terrain.spans(1, 0) == [
    span(0, 100, bedrock),
    span(100, 9000, rock),
    span(9000, 9050, bedrock),
    span(9050, 10_000, rock),
  ]

  expect terrain.subtract(terrain).total == 4 * 9000 + 2 * 1000
}

test "a terrain that's placed far away changes nothing" {
  var terrain = cliff()
  far = each(-(1 << 28), 1 << 28)
  at = each(point(far, 0, 0), point(0, far, 0), point(0, 0, far))
  expect terrain.union(cliff(), at) == 0 and terrain.subtract(cliff(), at).total == 0
}

data Everything {}

Everything is Brush {
  fn y_range(self) -> Range { Range { from: Int.min_value(), to: Int.max_value() } }
  fn x_range(self, _y: Coordinate) -> Range { Brush.y_range(self) }
  fn z_range(self, _x: Coordinate, _y: Coordinate) -> Range { Brush.y_range(self) }
}

test "a caller's brush is clipped to a terrain of any size" {
  (width, height) = (each(0, 3), each(0, 1, 16_777_215))
  var terrain = Terrain(width, 2, height)
  expect terrain.fill(Everything {}, rock) == width * 2 * height
  expect terrain.byte_size() <= width * 2 * 16
  expect terrain.cut(Everything {}).total == width * 2 * height
}

test "a ball or a tunnel carves its own number of cells" {
  var terrain = Terrain(20, 20, 20)
  terrain.fill(terrain.bounds(), rock)
  expect terrain.cut(Ball { center: point(10, 10, 15), radius: 2 }).total == 33

  // It enters and leaves by the sides, and is a cross of five cells all the way.
  expect terrain.cut(Tunnel { start: point(-9, 5, 5), end: point(30, 5, 5), radius: 1 }).total
    == 100
  expect terrain.floor(0, 5, 5) == 4 and terrain.ceiling(0, 5, 5) == 7
}

test "layers land in order, and a drop that doesn't fit everywhere changes nothing" {
  var terrain = cliff()
  layers = [Layer { material: rock, thickness: 10 }, Layer { material: snow, thickness: 990 }]
  expect terrain.drop_layers(speck(1, 1, -50), layers) == 1000
  expect terrain.spans(1, 1)[1..] == [span(100, 9010, rock), span(9010, 10_000, snow)]

  expect terrain.drop_layers(terrain.bounds(), layers) fails NoRoom { x: 1, y: 1 }
  expect terrain.surface(0, 0) == 9000
  expect "{NoRoom { x: 1, y: 2 }}" == "there's no room for what was dropped on column (1, 2)"
}

test "layers that are taller than any terrain are refused" {
  var terrain = Terrain(1, 1, 16_777_215)
  layer = Layer { material: snow, thickness: 16_777_215 }
  expect terrain.drop_layers(terrain.bounds(), [layer, layer]) fails NoRoom { x: 0, y: 0 }
  expect terrain.drop_layers(terrain.bounds(), [layer]) == 16_777_215
}

test "each span of a dropped terrain lands on the floor that's beneath it" {
  var terrain = cliff(), load = Terrain(1, 1, 20_000)
  terrain.cut(slab(200, 300))
  load.fill(slab(290, 300), ore)
  load.fill(slab(15_000, 15_005), snow)

  expect terrain.drop_terrain(load, at: point(1, 0, 1)) fails NoRoom { x: 1, y: 0 }
  expect terrain.drop_terrain(load, at: point(1, 0, 0)) == 15
  expect terrain.spans(1, 0)[2..]
    == [span(200, 210, ore), span(300, 9000, rock), span(9000, 9005, snow)]
}

test "the columns of a dropped terrain that are off the sides are left out" {
  var terrain = Terrain(4, 4, 10), load = Terrain(2, 2, 3)
  load.fill(load.bounds(), snow)
  expect terrain.drop_terrain(load, at: point(3, 3, 5)) == 3
  expect terrain.spans(3, 3) == [span(0, 3, snow)]
  for i in 0..15 { expect terrain.spans(i % 4, i / 4) == [] }
}

test "painting only counts the cells whose material changes" {
  var terrain = hill(each(100, 100_000))
  block = Block { low: point(0, 0, 5), high: point(8, 6, 30) }
  changed = terrain.paint(block, 2)
  expect changed.total == 240 and changed.of(1) == 240
  expect terrain.spans(3, 3) == [span(0, 5, 1), span(5, 20, 2), span(25, 40, 2)]
  expect terrain.paint(block, 2).total == 0
}

test "a brush settles the whole of its columns, wherever its cells are, and no others" {
  var terrain = hill(each(100, 100_000))
  expect terrain.settle(speck(3, 3, -50), loose: [2]) == 15
  expect terrain.spans(3, 3) == [span(0, 10, 1), span(10, 35, 2)]
  expect terrain.spans(4, 3) == [span(0, 10, 1), span(10, 20, 2), span(25, 40, 2)]
  expect terrain.settle(terrain.bounds(), loose: [2]) == 75
  expect terrain.settle(terrain.bounds(), loose: [2]) == 0
}

test "a block that's far inside a huge terrain paints a small one, and is subtracted from it" {
  var terrain = hill(each(100, 100_000)), huge = Terrain(65_536, 65_536, 1000)
  huge.fill(Block { low: point(40_000, 50_000, 0), high: point(40_004, 50_003, 30) }, 3)
  painted = terrain.paint_from(huge, point(-39_998, -49_999, 0), protected: [1])
  expect painted.total == 210 and painted.of(2) == 210
  removed = terrain.subtract(huge, point(-39_997, -49_999, 0), protected: [2])
  expect removed.total == 280 and removed.of(1) == 120 and removed.of(3) == 160
}

test "a terrain that has been emptied acts like one that never had cells" {
  var terrain = hill(each(100, 100_000)), emptied = Terrain(8, 6, 100)
  emptied.fill(emptied.bounds(), 1)
  emptied.cut(emptied.bounds())
  expect terrain.union(emptied) == 0 and terrain.subtract(emptied).total == 0
  expect terrain.drop_terrain(emptied, point(0, 0, -5)) == 0
  expect terrain.put(emptied, 0, 0) == 1890
  terrain.compact()
  expect terrain.byte_size() == 0
}

test "a layer with no thickness is skipped, even on a terrain that's full" {
  var terrain = Terrain(2, 2, 100)
  terrain.fill(slab(0, 97), 1)
  nothing = Layer { material: 3, thickness: 0 }
  (thin, thick) = (Layer { material: 2, thickness: 1 }, Layer { material: 2, thickness: 2 })
  expect terrain.drop_layers(terrain.bounds(), [thin, nothing, thick]) == 12
  for i in 0..4 {
    expect terrain.spans(i % 2, i / 2) == [span(0, 97, 1), span(97, 100, 2)]
  }

  expect terrain.drop_layers(terrain.bounds(), []) == 0
  expect terrain.drop_layers(terrain.bounds(), [nothing]) == 0
  expect terrain.drop_layers(terrain.bounds(), [thin]) fails NoRoom { x: 0, y: 0 }
}
