// Runs the edits at full size: on a million columns of the greatest height, and on one column that
// has as many spans as cells.
import mountains { Layer, Material, Terrain }
import mountains/brushes { Ball, Block, Coordinate, Tunnel, point }
import ./support/checks { check }
import ./support/specks { speck }

const side = 1024
const height = 16_777_215

const bedrock: Material = 1
const rock: Material = 2
const snow: Material = 3

fn slab(bottom: Coordinate, top: Coordinate) -> Block {
  Block { low: point(0, 0, bottom), high: point(side, side, top) }
}

fn cells_of(world: Terrain, material: Material) -> Int {
  var total = 0
  for y in 0..world.length {
    for x in 0..world.width {
      for span in world.spans(x, y) {
        if span.material == material { total += span.top - span.bottom }
      }
    }
  }

  total
}

fn wide_world() {
  var world = Terrain(side, side, height)
  bedrock_cells = world.fill(slab(0, 1000), bedrock)
  rock_cells = world.fill(slab(0, height - 5000), rock)
  snow_cells = world.drop_layers(world.bounds(), [Layer { material: snow, thickness: 5000 }])
  check(bedrock_cells + rock_cells + snow_cells == side * side * height, "the world is full")

  shaft = Tunnel { start: point(0, 0, 0), end: point(side, side, height), radius: 300 }
  dug = world.cut(shaft, protected: [bedrock])
  check(dug.of(rock) > 0 and dug.of(snow) > 0, "the shaft goes through rock and snow")
  world.settle(world.bounds(), loose: [rock, snow])
  check(cells_of(world, bedrock) == bedrock_cells, "the bedrock is untouched")
  check(cells_of(world, rock) == rock_cells - dug.of(rock), "the rock adds up")
  check(cells_of(world, snow) == snow_cells - dug.of(snow), "the snow adds up")

  swapped = world.renumber([(bedrock, rock), (rock, bedrock)])
  check(swapped.of(rock) == cells_of(world, bedrock), "the rock is renumbered")
  check(swapped.of(bedrock) == cells_of(world, rock), "the bedrock is renumbered")

  world.compact()
  check(world.byte_size() <= side * side * 24, "three spans take at most 24 bytes")
}

fn striped_column() {
  var column = Terrain(1, 1, height)
  for z in 0..height by 2 { column.fill(slab(z, z + 1), snow) }

  // Each of these would take milliseconds if it went through the whole column.
  start = Clock.monotonic()
  for z in 0..height by 100 {
    check(column.paint(speck(0, 0, z), rock).total == 1, "one changes")
    check(column.floor(0, 0, z + 2) == z + 1, "the floor is the cell that was painted")
  }

  var cell = Terrain(1, 1, 1)
  for z in 0..20_000 {
    check(cell.union(column, point(0, 0, -z)) == Int(z == 0), "one is added")
  }

  for z in 0..20_000 {
    is_refused = (column.drop_terrain(cell, point(0, 0, 2 * z)) catch _ { 0 }) == 0
    check(is_refused, "a drop can't start inside a stripe")
  }

  check(Clock.monotonic() - start < 20s, "small edits don't depend on the column's size")

  stripes = copy column
  check(column.union(stripes, point(0, 0, 1)) == height / 2, "a union fills the gaps")

  var merged = copy column
  check(merged.renumber([(rock, 9), (snow, 9)]).total == height, "every cell is renumbered")
  check(merged.spans(0, 0).size == 1, "the stripes are merged")
  var gapped = copy stripes
  check(
    gapped.renumber([(rock, snow), (snow, rock)]).total == height / 2 + 1,
    "stripes are swapped",
  )
  check(gapped.spans(0, 0).size == height / 2 + 1, "their gaps keep them apart")

  check(column.subtract(stripes).total == height / 2 + 1, "a cut takes the first stripes")
  check(column.settle(column.bounds(), loose: [rock, snow]) == height / 2, "the others all fall")
  check(column.drop_terrain(stripes, point(0, 0, height)) == height / 2 + 1, "the first ones fit")
  check(column.surface(0, 0) == height, "the column is full")
}

fn main() {
  wide_world()
  striped_column()
}
