// What a sweep needs of an edit. The edits themselves are in brushing.stet, stamping.stet,
// piling.stet, landing.stet and settling.stet.
import ./brushes { Coordinate, Range }
import ./columns { Columns }
import ./grid { Placed }
import ./ledger { balance }
import ./lines { is_sound, line_height, runs_of }
import ./outlines { Draft }
import ./plans { Plan }
import ./runs { Run, end_of, is_gap }
import ./volumes { Volumes }

// A change to some of a terrain's columns, each of which is changed without looking at the others.
pub trait Edit {
  // The height of the terrain that it's for.
  spec height(self) -> Int

  // The rows that it covers, and the columns in each.
  spec ys(self) -> Range
  spec xs(self, y: Coordinate) -> Range

  // What it does to a column that's within its ranges.
  spec plan(self, x: Coordinate, y: Coordinate) -> Plan

  // Whether it keeps one of the ledger's accounts.
  spec keeps(self, account: u8?) -> Bool

  y_range(self) -> Range uses nothing
    claim result == @ys()

  x_range(self, y: Coordinate) -> Range uses nothing
    claim result == @xs(y)

  // Whether it puts any cells in the column at (x, y), if that's empty.
  adds_to(self, x: Coordinate, y: Coordinate) -> Bool uses nothing
    claim result == not @plan(x, y).is_done([], [])

  // Whether it may put cells in any empty column. If it can't, it needn't visit them.
  can_add(self) -> Bool uses nothing
    claim result or every x: Coordinate, y: Coordinate { @plan(x, y).is_done([], []) }

  // The other terrain that gives it its shape, if there's one. It needn't visit the columns where
  // that's empty.
  source(self) -> Placed? uses nothing {
    claim if result is some(source) { is_shaped_by(self, source) }

    none
  }

  // Whether it can leave a gap where there was none.
  makes_gaps(self) -> Bool uses nothing { true }

  // Changes the column at (x, y) and its outline, and counts the cells that change. If it returns
  // false, the column is moved to the pool, for edit_column to finish.
  edit_line(
    self,
    x: Coordinate,
    y: Coordinate,
    edit line: [u8],
    edit changed: Volumes,
    edit draft: Draft,
  ) -> Bool uses nothing
    proved require is_sound(line) and end_of(runs_of(line)) <= @height() <= line_height
    proved require @plan(x, y).fits(runs_of(line), @height())
    claim is_sound(line) and @plan(x, y).is_done_if(result, runs_of(old line), runs_of(line))
    claim draft.has_noted(old draft, runs_of(old line), runs_of(line), @height())
    claim is_counted(self, changed, runs_of(line), old changed, runs_of(old line))

  // Does the same to a column that's in the pool, at `index`.
  edit_column(
    self,
    x: Coordinate,
    y: Coordinate,
    edit columns: Columns,
    index: Int,
    edit scratch: Scratch,
    edit changed: Volumes,
  ) uses nothing
    proved require columns.has(index) and end_of(columns.runs(index)) <= @height()
    proved require @plan(x, y).fits(columns.runs(index), @height())
    claim columns.has_only_changed(old columns, index) and end_of(columns.runs(index)) <= @height()
    claim @plan(x, y).is_done((old columns).runs(index), columns.runs(index))
    claim changed.total != old changed.total or columns.runs(index) == (old columns).runs(index)
    claim @makes_gaps() or has_no_new_gaps(columns.runs(index), (old columns).runs(index))
    claim is_counted(self, changed, columns.runs(index), old changed, (old columns).runs(index))
}

// Lists that are kept so that small edits needn't allocate.
pub data Scratch { column: List<Run> = [], stroke: List<Run> = [] }

// Claims are written in terms of these definitions, which are never compiled.

// An edit covers just the columns that are under its source, and is idle where that's empty.
pub spec fn is_shaped_by(job: any Edit, source: Placed) -> Bool {
  job.ys() == source.ys()
    and (every y: Coordinate { job.xs(y) == source.xs() })
    and every x: Coordinate, y: Coordinate {
      if source.runs(x, y) == [] { job.plan(x, y).is_idle(job.height()) }
    }
}

// An edit from `before` to `column` has kept the accounts that it says it does.
pub spec fn is_counted(
  job: any Edit,
  changed: Volumes,
  column: [Run],
  earlier: Volumes,
  before: [Run],
) -> Bool {
  every account: u8? {
    if job.keeps(account) {
      balance(changed, column, account) == balance(earlier, before, account)
    }
  }
}

pub spec fn has_no_new_gaps(column: [Run], before: [Run]) -> Bool {
  every z: Int { is_gap(before, z) or not is_gap(column, z) }
}
