// Reads another terrain as if it were moved, for the edits that take one, and for putting and
// saving.
part of grid

// Another terrain, whose cell (0, 0, 0) is put at `at`.
pub data Placed { grid: read Grid, at: Point }

pub fn Placed.ys(self) -> Range { Range { from: @at.y, to: @at.y + @grid.length } }
pub fn Placed.xs(self) -> Range { Range { from: @at.x, to: @at.x + @grid.width } }

pub fn Placed.has_spans(self, x: Coordinate, y: Coordinate) -> Bool {
  claim result == (@runs(x, y) != [])

  @grid.ask(x - @at.x, y - @at.y, Surface {}) > 0
}

// Whether its column that's over (x, y) has any cells in 0..height.
pub fn Placed.has_cells_within(self, x: Coordinate, y: Coordinate, height: Height) -> Bool {
  claim result == any z in 0..height { cell(@runs(x, y), z - @at.z) != air }

  lowest = @grid.ask(x - @at.x, y - @at.y, Ceiling { z: -@at.z }) else return false
  lowest + @at.z < height
}

// Passes its column that's over (x, y) to `use`, at its own heights.
pub inline fn Placed.with_column<R: Owned>(
  self,
  x: Coordinate,
  y: Coordinate,
  edit buffer: List<Run>,
  use: fn([Run]) -> R,
) -> R {
  @grid.with_column(x - @at.x, y - @at.y, edit buffer, use)
}

// Claims are written in terms of these definitions, which are never compiled.

// Its column that's over (x, y), at its own heights.
pub spec fn Placed.runs(self, x: Int, y: Int) -> [Run] { @grid.runs(x - @at.x, y - @at.y) }

pub spec fn Placed.is_over(self, x: Int, y: Int) -> Bool { @xs().has(x) and @ys().has(y) }

pub spec fn Placed.raised(self, x: Int, y: Int, height: Int) -> Raised {
  Raised { column: @runs(x, y), lift: @at.z, height }
}
