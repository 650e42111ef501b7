// The questions that can be asked of one column.
import ./band { Query }
import ./columns { Columns }
import ./lines { Line }
import ./runs { Height, Material, Span }

pub data MaterialAt { z: Int }

pub MaterialAt is Query {
  inline fn of_line<n>(self, line: Line<n>) -> Material? { line.material_at(@z) }

  fn of_columns(self, columns: Columns, index: Int) -> Material? {
    runs.material_at(columns.column(index), @z)
  }
}

pub data Floor { z: Int }

pub Floor is Query {
  inline fn of_line<n>(self, line: Line<n>) -> Height? { line.floor(@z) }

  fn of_columns(self, columns: Columns, index: Int) -> Height? {
    runs.floor(columns.column(index), @z)
  }
}

pub data Ceiling { z: Int }

pub Ceiling is Query {
  inline fn of_line<n>(self, line: Line<n>) -> Height? { line.ceiling(@z) }

  fn of_columns(self, columns: Columns, index: Int) -> Height? {
    runs.ceiling(columns.column(index), @z)
  }
}

pub data Surface {}

pub Surface is Query {
  inline fn of_line<n>(self, line: Line<n>) -> Height { line.surface() }
  fn of_columns(self, columns: Columns, index: Int) -> Height { runs.top_of(columns.column(index)) }
}

pub data Spans {}

pub Spans is Query {
  inline fn of_line<n>(self, line: Line<n>) -> List<Span> { line.spans() }

  fn of_columns(self, columns: Columns, index: Int) -> List<Span> {
    runs.spans_of(columns.column(index))
  }
}
