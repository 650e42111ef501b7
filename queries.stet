// The questions that can be asked of one column.
import ./columns { Columns }
import ./lines { is_sound, runs_of }
import ./runs { Height, Material, Run, Span, air, cell, end_of, is_ceiling, is_floor, spans_in }

// Something to find out about a column, in either of its forms.
pub trait Query {
  type Answer: Owned
  spec is_answer(self, column: [Run], answer: Self.Answer) -> Bool

  of_line(self, line: [u8]) -> Self.Answer uses nothing
    proved require is_sound(line)
    claim @is_answer(runs_of(line), result)

  of_columns(self, columns: Columns, index: Int) -> Self.Answer uses nothing
    proved require columns.has(index)
    claim @is_answer(columns.runs(index), result)
}

pub data MaterialAt { z: Int }

pub MaterialAt is Query {
  spec fn is_answer(self, column: [Run], answer: Material?) -> Bool {
    (answer else air) == cell(column, @z)
  }

  inline fn of_line(self, line: [u8]) -> Material? { lines.material_at(line, @z) }

  fn of_columns(self, columns: Columns, index: Int) -> Material? {
    runs.material_at(columns.column(index), @z)
  }
}

pub data Floor { z: Int }

pub Floor is Query {
  spec fn is_answer(self, column: [Run], answer: Height?) -> Bool { is_floor(column, @z, answer) }

  inline fn of_line(self, line: [u8]) -> Height? { lines.floor(line, @z) }

  fn of_columns(self, columns: Columns, index: Int) -> Height? {
    runs.floor(columns.column(index), @z)
  }
}

pub data Ceiling { z: Int }

pub Ceiling is Query {
  spec fn is_answer(self, column: [Run], answer: Height?) -> Bool { is_ceiling(column, @z, answer) }

  inline fn of_line(self, line: [u8]) -> Height? { lines.ceiling(line, @z) }

  fn of_columns(self, columns: Columns, index: Int) -> Height? {
    runs.ceiling(columns.column(index), @z)
  }
}

pub data Surface {}

pub Surface is Query {
  spec fn is_answer(self, column: [Run], answer: Height) -> Bool { answer == end_of(column) }

  inline fn of_line(self, line: [u8]) -> Height { lines.surface(line) }
  fn of_columns(self, columns: Columns, index: Int) -> Height { runs.top_of(columns.column(index)) }
}

pub data Spans {}

pub Spans is Query {
  spec fn is_answer(self, column: [Run], answer: List<Span>) -> Bool {
    answer == spans_in(column, column.size)
  }

  inline fn of_line(self, line: [u8]) -> List<Span> { lines.spans(line) }

  fn of_columns(self, columns: Columns, index: Int) -> List<Span> {
    runs.spans_of(columns.column(index))
  }
}
