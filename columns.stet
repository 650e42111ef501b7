// Columns of any height and any number of runs, and the edits to one of them.
import ./gravity { Layer, has_same_layers, is_at_rest, is_piled, stacked }
import ./ledger { balance }
import ./overlay { Rule, changes_in_volume, every_change_counts, overlay }
import ./pool { Pool }
import ./runs { Run, cell, end_of, is_packed, max_height }
import ./volumes { Volumes }

pub type Columns {
  pool: Pool,

  // Scratch space for a column's new runs, which is kept so that small edits needn't allocate.
  patch: List<Run>,
}
  claim @pool.is_sound()
  claim every index: Int { is_packed(@pool.runs(index)) }

// Makes empty columns.
pub fn Columns.new(count: Size) -> Columns {
  claim result.count() == count and every index: Int { result.runs(index) == [] }

  Columns { pool: Pool(count), patch: [] }
}

pub fn Columns.column(self, index: Int) -> [Run] {
  proved require @has(index)
  claim is_packed(result) and result == @runs(index)

  @pool.column(index)
}

pub fn Columns.prefetch_block(self, index: Int) { @pool.prefetch_block(index) }
pub fn Columns.prefetch_runs(self, index: Int) { @pool.prefetch_runs(index) }

pub fn Columns.count(self) -> Size { @pool.count() }

// Adds empty columns after the others.
pub fn Columns.add_columns(edit self, count: Size) {
  claim @count() == (old self).count() + count
  claim every index: Int { @runs(index) == (old self).runs(index) }
  claim every index in (old self).count()..@count() { @runs(index) == [] }

  @pool.add_columns(count)
}

pub fn Columns.replace(edit self, index: Int, column: [Run]) {
  proved require @has(index) and is_packed(column)
  claim @runs(index) == column and @has_only_changed(old self, index)

  proof runs.has_few_runs(column, column.size)
  @pool.splice(index, 0, @pool.column(index).size, column)
}

// Fills, cuts or paints a column, and counts the cells that change by what they were.
pub fn Columns.apply(edit self, index: Int, stroke: [Run], rule: Rule, edit replaced: Volumes) {
  spec before = (old self).runs(index)

  proved require @has(index) and is_packed(stroke)
  claim every z: Int {
    cell(@runs(index), z) == rule.apply(cell(before, z), cell(stroke, z))
  }

  claim end_of(@runs(index)) <= max(end_of(before), end_of(stroke))
  claim @has_only_changed(old self, index)
  claim if replaced.total == old replaced.total { @runs(index) == before }
  claim every account: u8? {
    if rule.keeps(account) {
      balance(replaced, @runs(index), account) == balance(old replaced, before, account)
    }
  }

  total = replaced.total
  (from, to) = overlay(@pool.column(index), stroke, rule, edit @patch, edit replaced)
  spec edited = runs.spliced(before, from, to, @patch)
  proof runs.has_few_runs(edited, edited.size)
  if replaced.total != total { @pool.splice(index, from, to, @patch) }

  proof every_change_counts(before, stroke, rule, max_height)
  proof changes_in_volume(before, @pool.runs(index), stroke, rule, max_height)
  proof runs.ends_with_solid(@pool.runs(index))
}

// Lays layers on top of a column.
pub fn Columns.pile(edit self, index: Int, layers: [Layer]) {
  proved require @has(index) and end_of(@runs(index)) + stacked(layers).size <= max_height
  claim is_piled(@runs(index), (old self).runs(index), layers)
  claim @has_only_changed(old self, index)

  from = gravity.pile(@pool.column(index), layers, edit @patch)
  spec piled = runs.spliced(@pool.runs(index), from, @pool.runs(index).size, @patch)
  proof runs.has_few_runs(piled, piled.size)
  @pool.splice(index, from, @pool.column(index).size, @patch)
}

// Lets a column's loose runs fall, and returns the number of cells that did.
pub fn Columns.settle(edit self, index: Int, is_loose: [Bool; 256]) -> Int {
  spec before = (old self).runs(index)

  proved require @has(index)
  claim has_same_layers(@runs(index), before, is_loose) and is_at_rest(@runs(index), is_loose)
  claim end_of(@runs(index)) <= end_of(before)
  claim result > 0 or (result == 0 and @runs(index) == before)
  claim @has_only_changed(old self, index)

  if not gravity.has_hanging(@pool.column(index), is_loose) { return 0 }
  fallen = gravity.settle(@pool.column(index), is_loose, edit @patch)
  proof runs.has_few_runs(@patch, @patch.size)
  if fallen > 0 { @pool.splice(index, 0, @pool.column(index).size, @patch) }
  fallen
}

pub fn Columns.byte_size(self) -> Size { @pool.byte_size() }

// Claims are written in terms of these definitions, which are never compiled.

pub spec fn Columns.has(self, index: Int) -> Bool { 0 <= index < @count() }

pub spec fn Columns.runs(self, index: Int) -> [Run] {
  opaque

  claim is_packed(result)

  @pool.runs(index)
}

pub spec fn Columns.has_only_changed(self, before: Columns, index: Int) -> Bool {
  @count() == before.count()
    and every other: Int { other == index or @runs(other) == before.runs(other) }
}
