// Giving a terrain's materials other numbers.
import mountains { Material, Terrain }
import mountains/brushes { Ball, Block, point }
import ./helpers { hill, span }
import /test/support/specks { speck }

// The first has lines, and the second is too tall for them.
const heights = [100, 100_000]

// Three layers, with a cave in the middle one.
fn capped_hill(height: Int) -> Terrain {
  var terrain = hill(height)
  terrain.fill(Block { low: point(0, 0, 40), high: point(8, 6, 42) }, 3)
  terrain
}

test "a loaded terrain is renumbered, and keeps its cave" {
  var terrain = Terrain.load(capped_hill(each(heights)).save())
  changed = terrain.renumber([(2, 7)])
  expect changed.total == 1410 and changed.of(2) == 1410
  expect terrain.spans(3, 3) == [span(0, 10, 1), span(10, 20, 7), span(25, 40, 7), span(40, 42, 3)]
  expect terrain.floor(3, 3, 22) == 20 and terrain.ceiling(3, 3, 22) == 25
  expect terrain.renumber([(2, 7)]).total == 0
}

test "two materials are swapped, and swapped back" {
  var terrain = capped_hill(each(heights))
  saved = terrain.save()
  changed = terrain.renumber([(1, 2), (2, 1)])
  expect changed.total == 1890 and changed.of(1) == 480 and changed.of(2) == 1410
  expect terrain.spans(0, 0) == [span(0, 10, 2), span(10, 40, 1), span(40, 42, 3)]
  terrain.renumber([(1, 2), (2, 1)])
  expect terrain.save() == saved
}

test "a chain of pairs moves each material one step" {
  var terrain = capped_hill(each(heights))
  changed = terrain.renumber([(1, 2), (2, 3), (3, 255)])
  expect changed.total == 1986
  expect changed.of(1) == 480 and changed.of(2) == 1410 and changed.of(3) == 96
  expect terrain.spans(0, 0) == [span(0, 10, 2), span(10, 40, 3), span(40, 42, 255)]

  removed = terrain.cut(terrain.bounds(), protected: [2])
  expect removed.total == 1506 and removed.of(3) == 1410 and removed.of(255) == 96
}

test "pairs that change no cell leave the terrain as it was" {
  var terrain = capped_hill(each(heights))
  saved = terrain.save()
  expect terrain.renumber([]).total == 0 and terrain.save() == saved
  expect terrain.renumber([(2, 2)]).total == 0 and terrain.save() == saved
  expect terrain.renumber([(9, 4)]).total == 0 and terrain.save() == saved
}

test "the last pair for a material counts" {
  var terrain = capped_hill(each(heights))
  expect terrain.renumber([(3, 8), (3, 3)]).total == 0
  expect terrain.renumber([(3, 8), (3, 9)]).total == 96
  expect terrain.material_at(0, 0, 41) == 9
}

test "touching spans that become alike are merged, and can be saved and loaded" {
  var terrain = capped_hill(each(heights))
  expect terrain.renumber([(1, 2), (3, 2)]).total == 480 + 96
  expect terrain.spans(0, 0) == [span(0, 42, 2)]
  expect terrain.spans(3, 3) == [span(0, 20, 2), span(25, 42, 2)]
  expect Terrain.load(terrain.save()).spans(3, 3) == terrain.spans(3, 3)
}

// With one such column the lines stay short, and with 64 they're long. It fits in neither.
test "a column of every material is renumbered, and then merged into one span" {
  var terrain = Terrain(64, 1, each(255, 100_000))
  columns = each(1, 64)
  all = List.filled_by(255, z => Material(u8(z + 1)))
  for z, material in all {
    terrain.fill(Block { low: point(0, 0, z), high: point(columns, 1, z + 1) }, material)
  }

  changed = terrain.renumber(all.map(material => (material, all[material % 255])))
  expect changed.total == 255 * columns and all.all(material => changed.of(material) == columns)
  expect terrain.spans(0, 0) == List.filled_by(255, z => span(z, z + 1, all[(z + 1) % 255]))

  expect terrain.renumber(all.map(material => (material, all[6]))).total == 254 * columns
  expect terrain.spans(0, 0) == [span(0, 255, 7)] and terrain.floor(0, 0, 300) == 255
}

test "renumbering reaches each corner of a large terrain, and takes no memory for the rest" {
  (width, length) = each((5000, 3000), (3, 900_000), (900_000, 3))
  var terrain = Terrain(width, length, each(heights))
  corners = [(width - 1, length - 1), (0, 0), (width - 1, 0), (0, length - 1)]
  for (x, y) in corners { terrain.fill(speck(x, y, 9), 1) }

  before = copy terrain
  expect terrain.renumber([(1, 2), (2, 3)]).total == 4 and terrain.byte_size() == before.byte_size()
  for (x, y) in corners {
    expect terrain.spans(x, y) == [span(9, 10, 2)] and before.spans(x, y) == [span(9, 10, 1)]
  }
}

test "a terrain that has no cells can be renumbered" {
  var terrain = Terrain(each(0, 9), each(0, 9), each(0, 9))
  expect terrain.renumber([(1, 2)]).total == 0 and terrain.byte_size() == 0
}
