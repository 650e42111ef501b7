// Reads another terrain as if it were moved, for the edits that take one, and for putting and
// saving.
part of grid

// Another terrain, whose cell (0, 0, 0) is put at `at`.
pub data Placed { grid: read Grid, at: Point }

pub fn Placed.ys(self) -> Range { Range { from: @at.y, to: @at.y + @grid.length } }
pub fn Placed.xs(self) -> Range { Range { from: @at.x, to: @at.x + @grid.width } }

pub fn Placed.has_spans(self, x: Coordinate, y: Coordinate) -> Bool {
  claim result == (@runs(x, y) != [])

  @grid.ask(x - @at.x, y - @at.y, Surface {}) > 0
}

// Whether its column that's over (x, y) has any cells in 0..height.
pub fn Placed.has_cells_within(self, x: Coordinate, y: Coordinate, height: Height) -> Bool {
  claim result == any z in 0..height { cell(@runs(x, y), z - @at.z) != air }

  lowest = @grid.ask(x - @at.x, y - @at.y, Ceiling { z: -@at.z }) else return false
  lowest + @at.z < height
}

// Passes its column that's over (x, y) to `use`, at its own heights.
pub inline fn Placed.with_column<R: Owned>(
  self,
  x: Coordinate,
  y: Coordinate,
  edit buffer: List<Run>,
  use: fn([Run]) -> R,
) -> R {
  @grid.with_column(x - @at.x, y - @at.y, edit buffer, use)
}

// The first column of a row from x on that it may have cells over, or `to` if there's none.
pub inline fn Placed.next_column(self, x: Height, y: Height, to: Height) -> Int {
  proved require @ys().has(y) and @xs().from <= x < to <= @xs().to
  claim x <= result <= to and every other in x..result { @runs(other, y) == [] }

  @at.x + @grid.next_column(x - @at.x, y - @at.y, to - @at.x)
}

// The first stretch of a row's columns `xs` that it may have cells over.
pub inline fn Placed.next_stretch(self, y: Height, xs: Range) -> Range {
  proved require @ys().has(y) and @xs().from <= xs.from < xs.to <= @xs().to
  claim result.is_stretch_of(xs) and every x in xs.from..result.from { @runs(x, y) == [] }

  found = @grid.next_stretch(y - @at.y, Range { from: xs.from - @at.x, to: xs.to - @at.x })
  Range { from: @at.x + found.from, to: @at.x + found.to }
}

// The first of a band's rows from y on that it may have cells over.
pub fn Placed.next_row(self, y: Height, until: Height) -> Int {
  proved require @ys().from <= y < until <= @ys().to
  claim y <= result and (result - y) % band_count == 0
  claim every x: Int, row: Int {
    if y <= row < result and (row - y) % band_count == 0 { @runs(x, row) == [] }
  }

  @at.y + @grid.next_row(y - @at.y, until - @at.y)
}

// Claims are written in terms of these definitions, which are never compiled.

// Its column that's over (x, y), at its own heights.
pub spec fn Placed.runs(self, x: Int, y: Int) -> [Run] { @grid.runs(x - @at.x, y - @at.y) }

pub spec fn Placed.is_over(self, x: Int, y: Int) -> Bool { @xs().has(x) and @ys().has(y) }

pub spec fn Placed.raised(self, x: Int, y: Int, height: Int) -> Raised {
  Raised { column: @runs(x, y), lift: @at.z, height }
}
