// The drop that lets the spans of another terrain fall.
import ./brushes { Coordinate, Range }
import ./columns { Columns }
import ./edits { Edit, Scratch }
import ./gravity { can_land }
import ./grid { Drop, Grid, Placed }
import ./lines { runs_of }
import ./outlines { Draft }
import ./pens { Filler }
import ./plans { Plan }
import ./runs { Height, Run, air, end_of, is_packed }
import ./volumes { Volumes }

pub data Landing { load: Placed, pen: Filler, height: Height }

// Works out where the load lands on a column, as `scratch.stroke`. Returns false if it doesn't fit.
fn Landing.land(self, x: Coordinate, y: Coordinate, column: [Run], edit scratch: Scratch) -> Bool {
  spec load = @load.runs(x, y)

  proved require is_packed(column)
  claim result == can_land(column, load, @load.at.z, @height)
  claim is_packed(scratch.stroke) and end_of(scratch.stroke) <= @height
  claim if result { gravity.is_landing(scratch.stroke, column, load, @load.at.z) }

  edit landed = scratch.stroke
  @load.with_column(
    x,
    y,
    edit scratch.column,
    source => gravity.land(column, source, @load.at.z, @height, edit landed),
  )
}

pub Landing is Edit {
  spec fn height(self) -> Int { @height }
  spec fn ys(self) -> Range { @load.ys() }
  spec fn xs(self, _y: Coordinate) -> Range { @load.xs() }
  spec fn keeps(self, account: u8?) -> Bool { account == air }

  spec fn plan(self, x: Coordinate, y: Coordinate) -> Plan { :land(@load.raised(x, y, @height)) }

  fn y_range(self) -> Range { @load.ys() }
  fn x_range(self, _y: Coordinate) -> Range { @load.xs() }
  fn can_add(self) -> Bool { true }
  fn source(self) -> Placed? { @load }

  fn adds_to(self, x: Coordinate, y: Coordinate) -> Bool {
    proof gravity.filled_with_landing([], [], [], [], @load.at.z)
    @load.has_spans(x, y)
  }

  fn edit_line(
    self,
    x: Coordinate,
    y: Coordinate,
    edit _line: [u8],
    edit _changed: Volumes,
    edit _draft: Draft,
  ) -> Bool {
    proof gravity.filled_with_landing(runs_of(_line), runs_of(_line), [], [], @load.at.z)
    not @load.has_spans(x, y)
  }

  fn edit_column(
    self,
    x: Coordinate,
    y: Coordinate,
    edit columns: Columns,
    index: Int,
    edit scratch: Scratch,
    edit changed: Volumes,
  ) {
    _ = @land(x, y, columns.column(index), edit scratch)
    if not scratch.stroke.is_empty() {
      columns.apply(index, scratch.stroke, @pen.rule(), edit changed)
    }

    spec (after, before) = (columns.runs(index), (old columns).runs(index))
    proof gravity.filled_with_landing(after, before, scratch.stroke, @load.runs(x, y), @load.at.z)
  }
}

pub Landing is Drop {
  // The edit works each landing out again, which saves keeping a copy of them all.
  fn first_misfit(self, grid: Grid, y: Coordinate, xs: Range) -> Coordinate? {
    var buffer = List<Run>(), scratch = Scratch {}
    for x in xs.from..xs.to {
      if not grid.with_column(x, y, edit buffer, column => @land(x, y, column, edit scratch)) {
        return x
      }
    }

    none
  }
}
