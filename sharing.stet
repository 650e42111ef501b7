// Says when there's enough work to share it among the cores.
part of grid

// Work on fewer columns than this is over before other cores could join in.
const least_to_share = 512

// The number of columns that a shape covers, though it stops counting once there are `enough`. An
// empty row counts as one, since it's still visited.
fn column_count(ys: Range, width: Height, enough: Int, x_range: fn(Coordinate) -> Range) -> Int {
  proved require 0 <= ys.from <= max_height and 0 <= ys.to <= max_height

  var size = 0
  for y in ys.from..ys.to {
    xs = clipped(x_range(y), width)
    size += max(xs.to - xs.from, 1)
    if size >= enough { break }
  }

  size
}

inline fn for_each_band<R>(count: Size, is_shared: Bool, make: pure fn(Int) -> R) -> List<R> {
  if is_shared { parallel.filled_by(count, make) } else { List.filled_by(count, make) }
}
