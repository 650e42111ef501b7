// The shapes that a terrain is filled, cut and painted with. x and y are horizontal, and z is up.

pub module

// This reaches well past any terrain, and is small enough that distances can be squared exactly.
pub type Coordinate = Int where -(1 << 28) <= it <= 1 << 28

pub data Point { x: Coordinate, y: Coordinate, z: Coordinate }

pub fn point(x: Coordinate, y: Coordinate, z: Coordinate) -> Point { Point { x, y, z } }

// The numbers from `from` up to, but not including, `to`. It's empty unless from < to.
pub data Range { from: Int, to: Int }

pub fn Range.is_empty(self) -> Bool { @from >= @to }

// A shape with at most one unbroken stretch of cells in each column. For one with more, use a
// Terrain. A brush may reach outside the terrain, which only asks about its own columns.
pub trait Brush {
  // Includes every row that has any of the shape's cells.
  y_range(self) -> Range uses nothing

  // Includes every column of a row that has any. A range that's too wide only costs time.
  x_range(self, y: Coordinate) -> Range uses nothing

  // Exactly the shape's cells in a column that's within both of those ranges.
  z_range(self, x: Coordinate, y: Coordinate) -> Range uses nothing
}

// The cells from `low` up to, but not including, `high`.
pub data Block { low: Point, high: Point }

pub Block is Brush {
  fn y_range(self) -> Range { Range { from: @low.y, to: @high.y } }
  fn x_range(self, _y: Coordinate) -> Range { Range { from: @low.x, to: @high.x } }
  fn z_range(self, _x: Coordinate, _y: Coordinate) -> Range { Range { from: @low.z, to: @high.z } }
}
