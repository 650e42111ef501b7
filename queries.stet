// The questions that can be asked of one column.
import ./columns { Columns }
import ./lines
import ./runs { Height, Material, Span }

// Something to find out about a column, in either of its forms.
pub trait Query {
  type Answer: Owned
  of_line(self, line: [u8]) -> Self.Answer uses nothing
  of_columns(self, columns: Columns, index: Int) -> Self.Answer uses nothing
}

pub data MaterialAt { z: Int }

pub MaterialAt is Query {
  inline fn of_line(self, line: [u8]) -> Material? { lines.material_at(line, @z) }

  fn of_columns(self, columns: Columns, index: Int) -> Material? {
    runs.material_at(columns.column(index), @z)
  }
}

pub data Floor { z: Int }

pub Floor is Query {
  inline fn of_line(self, line: [u8]) -> Height? { lines.floor(line, @z) }

  fn of_columns(self, columns: Columns, index: Int) -> Height? {
    runs.floor(columns.column(index), @z)
  }
}

pub data Ceiling { z: Int }

pub Ceiling is Query {
  inline fn of_line(self, line: [u8]) -> Height? { lines.ceiling(line, @z) }

  fn of_columns(self, columns: Columns, index: Int) -> Height? {
    runs.ceiling(columns.column(index), @z)
  }
}

pub data Surface {}

pub Surface is Query {
  inline fn of_line(self, line: [u8]) -> Height { lines.surface(line) }
  fn of_columns(self, columns: Columns, index: Int) -> Height { runs.top_of(columns.column(index)) }
}

pub data Spans {}

pub Spans is Query {
  inline fn of_line(self, line: [u8]) -> List<Span> { lines.spans(line) }

  fn of_columns(self, columns: Columns, index: Int) -> List<Span> {
    runs.spans_of(columns.column(index))
  }
}
