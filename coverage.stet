// Asks a brush what it covers.
//
// A caller's brush may panic or loop when it's asked about a column that it doesn't expect, and a
// claim has to have a value for every column. So claims take a brush to be empty wherever it
// doesn't answer. If they called it directly, a program with such a brush couldn't be released.
import ./brushes { Brush, Coordinate, Range }

pub inline fn y_range_of(brush: any Brush) -> Range {
  claim result == ys_of(brush)

  brush.y_range()
}

pub inline fn x_range_of(brush: any Brush, y: Coordinate) -> Range {
  claim result == xs_of(brush, y)

  brush.x_range(y)
}

pub inline fn z_range_of(brush: any Brush, x: Coordinate, y: Coordinate) -> Range {
  claim result == zs_of(brush, x, y)

  brush.z_range(x, y)
}

pub spec fn ys_of(brush: any Brush) -> Range {
  opaque

  if brush.y_range() returns range { return range }
  Range { from: 0, to: 0 }
}

pub spec fn xs_of(brush: any Brush, y: Coordinate) -> Range {
  opaque

  if brush.x_range(y) returns range { return range }
  Range { from: 0, to: 0 }
}

pub spec fn zs_of(brush: any Brush, x: Coordinate, y: Coordinate) -> Range {
  opaque

  if brush.z_range(x, y) returns range { return range }
  Range { from: 0, to: 0 }
}
