// Checks that memory follows the ground in use, and that an empty column costs none, whatever
// passes over it. This asks the system, since byte_size leaves out what an edit takes while it
// works. A check of how long an edit takes belongs in empty_ground_times.stet.
import mountains { Layer, Material, Terrain }
import mountains/brushes { Ball, Block, Brush, Coordinate, Range, Tunnel, point }
import ./support/checks { check, check_peak, skip_unless_peak_is_known }

// If every column were stored, these would take 1,024 MiB in lines, or 512 MiB in the pool.
const side = 8192
const most_mebibytes = 250

// The first has lines, and the second is too tall for them.
const heights = [8192, 100_000]

// The last two have as many columns, and show any memory that grows with one side alone.
const footprints = [(side, side), (16_777_215, 4), (4, 16_777_215)]

const rock: Material = 2
const snow: Material = 3
const ball_cells = 4_187_857
const layer_cells = 225_000_000

fn road(height: Int) {
  var world = Terrain(side, side, height)
  tunnel = Tunnel { start: point(0, 0, 100), end: point(side - 1, side - 1, 100), radius: 2 }
  check(world.fill(tunnel, rock) == 139_246, "the road is filled")
  check_peak("a road from corner to corner", 100)
}

fn copied_ball(height: Int) {
  var world = Terrain(side, side, height)
  ball = Ball { center: point(4096, 4096, 4000), radius: 100 }
  check(world.fill(ball, rock) == ball_cells, "the ball is filled")

  var other = copy world
  check(other.cut(other.bounds()).total == ball_cells, "the copy has the ball")
  check(other.surface(4096, 4096) == 0, "the copy is empty")
  check(world.surface(4096, 4096) == 4101, "the original keeps its ball")
  check_peak("a copy of a ball", 100)
}

fn raise_island(edit world: Terrain) {
  for k in 0..5 {
    layer = Block { low: point(3000, 3000, 100 * k), high: point(4500, 4500, 100 * k + 100) }
    check(world.fill(layer, u8(k + 1)) == layer_cells, "a layer is filled")
  }

  check(world.surface(3000, 3000) == 500 and world.surface(2999, 3000) == 0, "there's a coast")
}

fn island(height: Int) {
  var world = Terrain(side, side, height)
  raise_island(edit world)
  check(world.byte_size() < 220 << 20, "the island's size is that of its own columns")
  check_peak("an island", 220)
}

fn compacted_island(height: Int) {
  var world = Terrain(side, side, height)
  raise_island(edit world)
  world.compact()
  check_peak("compacting an island", 400)

  removed = world.cut(world.bounds())
  check(removed.total == 5 * layer_cells, "the whole island is cut")
  for k in 0..5 {
    check(removed.of(u8(k + 1)) == layer_cells, "each layer is cut")
  }

  world.compact()
  check(world.byte_size() < 16 << 20, "emptied ground is given back")
  raise_island(edit world)
}

fn sparse_world(width: Int, length: Int, height: Int) {
  var world = Terrain(width, length, height), other = Terrain(width, length, 100_000)
  ball = Ball { center: point(width / 2, length / 2, 4000), radius: 100 }
  other.fill(ball, snow)

  world.union(other, point(min(50, width / 2), 0, 0))
  check_peak("a first edit that covers the world", most_mebibytes)
  world.fill(ball, rock)
  world.settle(world.bounds(), loose: [rock])
  check_peak("settling", most_mebibytes)
  world.paint(world.bounds(), rock)
  world.paint_from(other)
  check_peak("painting", most_mebibytes)
  world.renumber([(rock, snow), (snow, rock)])
  check_peak("renumbering", most_mebibytes)
  world.fill(Block { low: point(0, 0, -9), high: point(width, length, 0) }, rock)
  check_peak("a fill that's under the ground", most_mebibytes)
  world.drop_layers(world.bounds(), [Layer { material: snow, thickness: 0 }])
  world.drop_terrain(other, point(0, 0, 4000))
  check_peak("dropping", most_mebibytes)
  world.compact()
  check_peak("compacting", most_mebibytes)
  world.subtract(other)
  world.cut(world.bounds())
  check_peak("cutting", most_mebibytes)
}

fn unions_that_miss() {
  var world = Terrain(side, side, 1000), tile = Terrain(256, 256, 10)
  tile.fill(tile.bounds(), snow)
  for y in 0..side by 256 {
    for x in 0..side by 256 {
      world.union(tile, point(x, y, 1000))
      world.union(tile, point(x, y, -10))
    }
  }

  check_peak("unions that are over the top or under the ground", most_mebibytes)
}

fn cut_along_wide_rows() {
  var world = Terrain(4_000_000, 16, 100_000)
  world.cut(world.bounds())
  check_peak("a cut along wide rows", most_mebibytes)
}

// The ground on both sides of a river, which runs along the middle row.
data Banks {}

Banks is Brush {
  fn y_range(self) -> Range { Range { from: 0, to: 500 } }

  fn x_range(self, y: Coordinate) -> Range {
    Range { from: 0, to: if y == 250 { 0 } else { 16_384 } }
  }

  fn z_range(self, _x: Coordinate, _y: Coordinate) -> Range { Range { from: 0, to: 10 } }
}

// Its columns take 125 MiB, and the edit should need little more.
fn fill_around_a_river() {
  var world = Terrain(16_384, 500, 100_000)
  world.fill(Banks {}, rock)
  check_peak("a fill whose middle row is empty", most_mebibytes)
}

fn main() {
  if skip_unless_peak_is_known() { return }

  for height in heights { road(height) }
  for height in heights { copied_ball(height) }
  for height in heights { island(height) }
  for (width, length) in footprints {
    sparse_world(width, length, 8192)
    sparse_world(width, length, 16_777_215)
  }

  unions_that_miss()
  cut_along_wide_rows()
  fill_around_a_river()
  for height in heights { compacted_island(height) }
}
