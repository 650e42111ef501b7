// Columns of any height and any number of runs, and the edits to one of them.
import ./gravity { Layer, fixed_cell }
import ./ledger { volume }
import ./overlay { Rule, changes, changes_are_losses, every_change_counts, overlay }
import ./pool { Pool }
import ./runs { Run, cell, is_packed, max_height, solids }
import ./volumes { Volumes }

pub type Columns {
  pool: Pool,

  // Scratch space for a column's new runs, which is kept so that small edits needn't allocate.
  patch: List<Run>,
}
  claim @pool.is_sound()
  claim every index: Int { is_packed(@pool.runs(index)) }

// Makes empty columns.
pub fn Columns.new(count: Size) -> Columns { Columns { pool: Pool(count), patch: [] } }

pub fn Columns.column(self, index: Int) -> [Run] {
  claim is_packed(result) and result == @runs(index)

  @pool.column(index)
}

pub fn Columns.prefetch_block(self, index: Int) { @pool.prefetch_block(index) }
pub fn Columns.prefetch_runs(self, index: Int) { @pool.prefetch_runs(index) }

pub fn Columns.count(self) -> Size { @pool.count() }

// Adds an empty column, and returns its index.
pub fn Columns.add_column(edit self) -> Size {
  @pool.add_column()
  @pool.count() - 1
}

pub fn Columns.replace(edit self, index: Int, column: [Run]) {
  proved require is_packed(column)
  claim @runs(index) == column and @has_only_changed(old self, index)

  @pool.splice(index, 0, @pool.column(index).size, column)
}

// Fills, cuts or paints a column, and counts the cells that change by what they were.
pub fn Columns.apply(edit self, index: Int, stroke: [Run], rule: Rule, edit replaced: Volumes) {
  proved require is_packed(stroke)
  claim every z: Int {
    cell(@runs(index), z) == rule.apply(cell((old self).runs(index), z), cell(stroke, z))
  }

  claim @has_only_changed(old self, index)
  claim if rule.erases {
    every only: u8? {
      replaced.counted(only) + volume(@runs(index), only, max_height)
        == (old replaced).counted(only) + volume((old self).runs(index), only, max_height)
    }
  }

  before = replaced.total
  (from, to) = overlay(@pool.column(index), stroke, rule, edit @patch, edit replaced)
  if replaced.total != before { @pool.splice(index, from, to, @patch) }

  spec was = (old @pool).runs(index)
  proof every_change_counts(was, stroke, rule, max_height)

  // `overlay` counts the cells that change. In a cut, those are just the cells that are lost.
  prove every only: u8? {
    if rule.erases {
      changes(was, stroke, rule, only, max_height)
        == volume(was, only, max_height) - volume(@pool.runs(index), only, max_height)
    }
  } by {
    changes_are_losses(was, @pool.runs(index), stroke, rule, only, max_height)
  }
}

// Lays layers on top of a column. The caller has checked that they fit.
pub fn Columns.pile(edit self, index: Int, layers: [Layer]) {
  claim @has_only_changed(old self, index)

  from = gravity.pile(@pool.column(index), layers, edit @patch)
  @pool.splice(index, from, @pool.column(index).size, @patch)
}

// Lets a column's loose runs fall, and returns the number of cells that did.
pub fn Columns.settle(edit self, index: Int, is_loose: [Bool; 256]) -> Int {
  claim solids(@runs(index)) == solids((old self).runs(index))
  claim every z: Int {
    fixed_cell(@runs(index), is_loose, z) == fixed_cell((old self).runs(index), is_loose, z)
  }

  claim every z in 1..max_height { not gravity.is_hanging(@runs(index), is_loose, z) }
  claim @has_only_changed(old self, index)

  if not gravity.has_hanging(@pool.column(index), is_loose) { return 0 }
  fallen = gravity.settle(@pool.column(index), is_loose, edit @patch)
  if fallen > 0 { @pool.splice(index, 0, @pool.column(index).size, @patch) }
  fallen
}

pub fn Columns.compact(edit self) {
  claim every index: Int { @runs(index) == (old self).runs(index) }

  @pool.compact()
  @patch = []
}

pub fn Columns.byte_size(self) -> Size { @pool.byte_size() }

// Claims are written in terms of these definitions, which are never compiled.

pub spec fn Columns.runs(self, index: Int) -> [Run] { @pool.runs(index) }

pub spec fn Columns.has_only_changed(self, before: Columns, index: Int) -> Bool {
  every other: Int { other == index or @runs(other) == before.runs(other) }
}
