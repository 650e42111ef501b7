// Stores some of a terrain's rows, one after another.
import ./brushes { Coordinate, Range }
import ./columns { Columns }
import ./runs { Run }
import ./volumes { Volumes }

// A change to some of a terrain's columns, each of which is changed without looking at the others.
pub trait Edit {
  y_range(self) -> Range uses nothing
  x_range(self, y: Coordinate) -> Range uses nothing

  // Changes the column at (x, y), which is kept at `index`, and counts the cells that change.
  edit_column(
    self,
    x: Coordinate,
    y: Coordinate,
    edit columns: Columns,
    index: Int,
    edit scratch: List<Run>,
    edit changed: Volumes,
  ) uses nothing
}

pub type Band { columns: Columns, scratch: List<Run> }

pub fn Band.new(size: Size) -> Band { Band { columns: Columns(size), scratch: [] } }

pub fn Band.column(self, index: Int) -> [Run] {
  claim runs.is_packed(result)

  @columns.column(index)
}

pub fn Band.prefetch_row(self, start: Int, xs: Range) {
  for x in xs.from..xs.to { @columns.prefetch(start + x) }
}

// Edits the columns `xs` of row y, whose column 0 is at `start`.
pub fn Band.edit_row(
  edit self,
  job: any Edit,
  y: Coordinate,
  start: Int,
  xs: Range,
  edit changed: Volumes,
) {
  for x in xs.from..xs.to {
    job.edit_column(x, y, edit @columns, start + x, edit @scratch, edit changed)
  }
}

pub fn Band.byte_size(self) -> Size { @columns.byte_size() }

pub fn Band.compact(edit self) {
  @columns.compact()
  @scratch = []
}
