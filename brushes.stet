// The shapes that a terrain is filled, cut and painted with. x and y are horizontal, and z is up.

pub module

// This reaches well past any terrain, and is small enough that distances can be squared exactly.
pub type Coordinate = Int where -(1 << 28) <= it <= 1 << 28

pub data Point { x: Coordinate, y: Coordinate, z: Coordinate }

pub fn point(x: Coordinate, y: Coordinate, z: Coordinate) -> Point { Point { x, y, z } }

// The numbers from `from` up to, but not including, `to`. It's empty unless from < to.
pub data Range { from: Int, to: Int }

pub fn Range.is_empty(self) -> Bool { @from >= @to }

internal spec fn Range.has(self, n: Int) -> Bool { @from <= n < @to }

// It's within `whole`, and it's only empty if it's at the end of that.
internal spec fn Range.is_stretch_of(self, whole: Range) -> Bool {
  whole.from <= @from <= @to <= whole.to and (@from < @to or @to == whole.to)
}

// A shape with at most one unbroken stretch of cells in each column. For one with more, use a
// Terrain. A brush may reach outside the terrain, which only asks about its own columns.
pub trait Brush {
  // Includes every row that has any of the shape's cells.
  y_range(self) -> Range uses nothing

  // Includes every column of a row that has any. A range that's too wide only costs time.
  x_range(self, y: Coordinate) -> Range uses nothing

  // Exactly the shape's cells in a column that's within both of those ranges.
  z_range(self, x: Coordinate, y: Coordinate) -> Range uses nothing
}

// The cells from `low` up to, but not including, `high`.
pub data Block { low: Point, high: Point }

pub Block is Brush {
  fn y_range(self) -> Range { Range { from: @low.y, to: @high.y } }
  fn x_range(self, _y: Coordinate) -> Range { Range { from: @low.x, to: @high.x } }
  fn z_range(self, _x: Coordinate, _y: Coordinate) -> Range { Range { from: @low.z, to: @high.z } }
}

pub type Radius = Coordinate where it >= 0

const nothing = Range { from: 0, to: 0 }

// The cells that are no further than `radius` from the center. A radius of 0 is one cell.
pub data Ball { center: Point, radius: Radius }

pub Ball is Brush {
  fn y_range(self) -> Range { chord(@center.y, square(@radius)) }

  fn x_range(self, y: Coordinate) -> Range {
    chord(@center.x, square(@radius) - square(y - @center.y))
  }

  fn z_range(self, x: Coordinate, y: Coordinate) -> Range {
    chord(@center.z, square(@radius) - square(x - @center.x) - square(y - @center.y))
  }
}

inline fn square(n: Int) -> Int { n * n }

// Enough for a radius of 31, where a root would cost about as much as the rest of a column's edit.
const small_roots = table_of_roots()

fn table_of_roots() -> [u8; 1024] {
  claim every n, root in result { root * root <= n < (root + 1) * (root + 1) }

  var roots = [u8(0); 1024]
  for n, edit root in roots { root = u8(n.isqrt()) }
  roots
}

// The numbers whose squared distance from `center` is at most `limit`.
inline fn chord(center: Coordinate, limit: Int) -> Range {
  claim every n: Int { result.has(n) == ((n - center) * (n - center) <= limit) }

  reach = if small_roots.get(limit) is some(root) {
    Int(root)
  } else {
    if limit < 0 { return nothing }
    limit.isqrt()
  }

  prove reach * reach <= limit < (reach + 1) * (reach + 1)

  Range { from: center - reach, to: center + reach + 1 }
}

// The cells that are no further than `radius` from the line between two points, in any direction.
// Its ends are round, so tunnels that share an end join without a gap.
pub data Tunnel { start: Point, end: Point, radius: Radius }

pub Tunnel is Brush {
  fn y_range(self) -> Range {
    Range { from: min(@start.y, @end.y) - @radius, to: max(@start.y, @end.y) + @radius + 1 }
  }

  // This follows the line, or a diagonal tunnel would visit a whole square of columns.
  fn x_range(self, y: Coordinate) -> Range {
    (a, b) = if @start.y == @end.y {
      (Int(@start.x), Int(@end.x))
    } else {
      (@x_nearest(y - @radius), @x_nearest(y + @radius))
    }

    Range { from: min(a, b) - @radius, to: max(a, b) + @radius + 1 }
  }

  fn z_range(self, x: Coordinate, y: Coordinate) -> Range {
    line = (@end.x - @start.x, @end.y - @start.y, @end.z - @start.z)
    whole = dot(line, line)
    if whole >= 1 << 31 or whole * @radius >= 1 << 31 { return @search_column(x, y) }

    flat = square(line.0) + square(line.1)
    if flat == 0 {
      ball = @end_chord(@start, x, y)
      if ball.is_empty() { return nothing }
      return Range { from: ball.from + min(line.2, 0), to: ball.to + max(line.2, 0) }
    }

    // Where the column enters and leaves an endless cylinder are the roots of a quadratic. The test
    // above keeps its terms within an Int.
    (dx, dy) = (x - @start.x, y - @start.y)
    (ahead, aside) = (dx * line.0 + dy * line.1, dx * line.1 - dy * line.0)
    if aside.abs() >= 1 << 31 { return nothing }
    room = square(@radius) * flat - square(aside)
    if room < 0 { return nothing }
    reach = (whole * room).isqrt()
    low = -(reach - ahead * line.2).floor_div(flat)
    high = (reach + ahead * line.2).floor_div(flat)

    // Past an end of the line, the ball at that end takes the cylinder's place.
    var cells = Range { from: @start.z + low, to: @start.z + high + 1 }
    (low_along, high_along) = (ahead + low * line.2, ahead + high * line.2)
    if low_along < 0 or low_along > whole {
      ball = @end_chord(if low_along < 0 { @start } else { @end }, x, y)
      if ball.is_empty() { return nothing }
      cells.from = ball.from
    }

    if high_along < 0 or high_along > whole {
      ball = @end_chord(if high_along < 0 { @start } else { @end }, x, y)
      if ball.is_empty() { return nothing }
      cells.to = ball.to
    }

    if cells.is_empty() { nothing } else { cells }
  }
}

inline fn Tunnel.end_chord(self, end: Point, x: Coordinate, y: Coordinate) -> Range {
  chord(end.z, square(@radius) - square(x - end.x) - square(y - end.y))
}

// This is slower than solving for a column's cells, but works on a tunnel of any size. A tunnel is
// convex, so they lie around the point that's nearest to the line.
fn Tunnel.search_column(self, x: Coordinate, y: Coordinate) -> Range {
  below = @z_nearest(x, y)
  inside = if @holds(x, y, below) { below } else { below + 1 }
  if not @holds(x, y, inside) { return nothing }

  lowest = min(@start.z, @end.z) - @radius
  highest = max(@start.z, @end.z) + @radius
  under = (inside - lowest).partition_point(n => @holds(x, y, inside - 1 - n))
  over = (highest - inside).partition_point(n => @holds(x, y, inside + 1 + n))
  Range { from: inside - under, to: inside + over + 1 }
}

// The x of the line where it comes nearest to row y, rounded down. It mustn't run along a row.
fn Tunnel.x_nearest(self, y: Int) -> Int {
  row = y.clamp(min(@start.y, @end.y), max(@start.y, @end.y))
  @start.x + ((row - @start.y) * (@end.x - @start.x)).floor_div(@end.y - @start.y)
}

// The z of the line where it comes nearest to a column, rounded down.
fn Tunnel.z_nearest(self, x: Coordinate, y: Coordinate) -> Int {
  (run_x, run_y) = (@end.x - @start.x, @end.y - @start.y)
  whole = square(run_x) + square(run_y)
  if whole == 0 { return @start.z }
  along = ((x - @start.x) * run_x + (y - @start.y) * run_y).clamp(0, whole)
  @start.z + Int((i128(along) * (@end.z - @start.z)).floor_div(whole))
}

// Whether a cell is inside. This uses no division, so that it's exact.
fn Tunnel.holds(self, x: Coordinate, y: Coordinate, z: Int) -> Bool {
  line = (@end.x - @start.x, @end.y - @start.y, @end.z - @start.z)
  from_start = (x - @start.x, y - @start.y, z - @start.z)
  from_end = (x - @end.x, y - @end.y, z - @end.z)
  (along, whole) = (dot(from_start, line), dot(line, line))
  if along <= 0 { return dot(from_start, from_start) <= square(@radius) }
  if along >= whole { return dot(from_end, from_end) <= square(@radius) }
  i128(dot(from_start, from_start) - square(@radius)) * whole <= i128(along) * along
}

inline fn dot(a: (Int, Int, Int), b: (Int, Int, Int)) -> Int { a.0 * b.0 + a.1 * b.1 + a.2 * b.2 }
