// A column that has no spans should cost no memory, whatever passes over it. This asks the system,
// since byte_size leaves out what an edit takes while it works.
import mountains { Layer, Material, Terrain }
import mountains/brushes { Ball, Block, Brush, Coordinate, Range, point }
import ./support/checks { check_peak, skip_unless_peak_is_known }

// If every column were stored, these would take 1,024 MiB in lines, or 512 MiB in the pool.
const side = 8192
const most_mebibytes = 250

// The last two have as many columns, and show any memory that grows with one side alone.
const footprints = [(side, side), (16_777_215, 4), (4, 16_777_215)]

const rock: Material = 2
const snow: Material = 3

fn sparse_world(width: Int, length: Int, height: Int) {
  var world = Terrain(width, length, height), other = Terrain(width, length, 100_000)
  ball = Ball { center: point(width / 2, length / 2, 4000), radius: 100 }
  other.fill(ball, snow)

  world.union(other, point(min(50, width / 2), 0, 0))
  check_peak("a first edit that covers the world", most_mebibytes)
  world.fill(ball, rock)
  world.settle(world.bounds(), loose: [rock])
  check_peak("settling", most_mebibytes)
  world.paint(world.bounds(), rock)
  world.paint_from(other)
  check_peak("painting", most_mebibytes)
  world.renumber([(rock, snow), (snow, rock)])
  check_peak("renumbering", most_mebibytes)
  world.fill(Block { low: point(0, 0, -9), high: point(width, length, 0) }, rock)
  check_peak("a fill that's under the ground", most_mebibytes)
  world.drop_layers(world.bounds(), [Layer { material: snow, thickness: 0 }])
  world.drop_terrain(other, point(0, 0, 4000))
  check_peak("dropping", most_mebibytes)
  world.compact()
  check_peak("compacting", most_mebibytes)
  world.subtract(other)
  world.cut(world.bounds())
  check_peak("cutting", most_mebibytes)
}

fn unions_that_miss() {
  var world = Terrain(side, side, 1000), tile = Terrain(256, 256, 10)
  tile.fill(tile.bounds(), snow)
  for y in 0..side by 256 {
    for x in 0..side by 256 {
      world.union(tile, point(x, y, 1000))
      world.union(tile, point(x, y, -10))
    }
  }

  check_peak("unions that are over the top or under the ground", most_mebibytes)
}

fn cut_along_wide_rows() {
  var world = Terrain(4_000_000, 16, 100_000)
  world.cut(world.bounds())
  check_peak("a cut along wide rows", most_mebibytes)
}

// The ground on both sides of a river, which runs along the middle row.
data Banks {}

Banks is Brush {
  fn y_range(self) -> Range { Range { from: 0, to: 500 } }

  fn x_range(self, y: Coordinate) -> Range {
    Range { from: 0, to: if y == 250 { 0 } else { 16_384 } }
  }

  fn z_range(self, _x: Coordinate, _y: Coordinate) -> Range { Range { from: 0, to: 10 } }
}

// Its columns take 125 MiB, and the edit should need little more.
fn fill_around_a_river() {
  var world = Terrain(16_384, 500, 100_000)
  world.fill(Banks {}, rock)
  check_peak("a fill whose middle row is empty", most_mebibytes)
}

fn main() {
  if skip_unless_peak_is_known() { return }

  for (width, length) in footprints {
    sparse_world(width, length, 8192)
    sparse_world(width, length, 16_777_215)
  }

  unions_that_miss()
  cut_along_wide_rows()
  fill_around_a_river()
}
