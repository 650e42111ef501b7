// The lemmas for runs.stet.
part of runs

// A patch fits into a column if it leaves the cells at both of its edges as they were.
pub proof fn patch_fits(column: [Run], from: Int, to: Int, patch: [Run]) {
  spec edited = spliced(column, from, to, patch)
  spec bottom = start_of(column, from)
  spec top = start_of(column, to)

  require 0 <= from <= to <= column.size and is_packed(column) and is_merged(patch)
  require from == 0
    or (from < to and every z in 0..bottom + 1 { cell(patch, z) == column[from].material() })
  require if to == column.size {
    is_packed(patch)
  } else {
    from < to and end_of(patch) == top and cell(patch, top - 1) == column[to - 1].material()
  }

  claim is_packed(edited)
  claim every z: Int {
    cell(edited, z)
      == if z >= bottom and (to == column.size or z < top) {
        cell(patch, z)
      } else {
        cell(column, z)
      }
  }

  prove if patch.size > 0 { cell(patch, 0) == patch[0].material() }
  prove if patch.size > 1 { cell(patch, patch[0].top()) == patch[1].material() }
  prove if from > 0 and patch.size > 0 {
    patch[0].top() > bottom and patch[0].material() == column[from].material()
  }

  prove if from > 0 and patch.size == 0 { cell(patch, 0) == air and column[from].material() == air }
  prove if to < column.size {
    patch.size > 0 and patch[patch.size - 1].material() == column[to - 1].material()
  }

  prove is_merged(column[..from] + patch)
  prove is_merged(edited)
  prove every z: Int {
    if z < bottom { run_holding(edited, z) == run_holding(column, z) or z < 0 }
  }

  prove every z: Int {
    if z >= bottom and (to == column.size or z < top) {
      run_holding(edited, z) == from + run_holding(patch, z)
    }
  }

  prove every z: Int {
    if to < column.size and z >= top {
      run_holding(edited, z) == run_holding(column, z) - to + from + patch.size
    }
  }
}

pub proof fn spans_match(column: [Run], count: Int) {
  spec spans = spans_in(column, count)
  spec end = start_of(column, count)

  require is_merged(column) and 0 <= count <= column.size

  claim are_tidy(spans)
  claim every z: Int {
    material_in(spans, z) == if z < end { cell(column, z) } else { air }
  }

  claim if spans.last() is some(last) {
    last.top < end
      or (count > 0 and last.top == end and last.material == column[count - 1].material())
  }

  decreases count

  if count > 0 { spans_match(column, count - 1) }
}

pub proof fn gaps_have_no_spans(column: [Run], from: Int, to: Int) {
  require 0 <= from <= to <= column.size and every k in from..to { column[k].material() == air }
  claim spans_in(column, to) == spans_in(column, from)
  decreases to

  if to > from { gaps_have_no_spans(column, from, to - 1) }
}

// A packed column's cells say where it ends.
pub proof fn ends_with_solid(column: [Run]) {
  require is_packed(column)
  claim end_of(column) == 0 or cell(column, end_of(column) - 1) != air
  claim every z: Int { z < end_of(column) or cell(column, z) == air }
}

pub proof fn cells_of_run(column: [Run], index: Int) {
  require is_merged(column) and 0 <= index < column.size
  claim every z in start_of(column, index)..column[index].top() {
    run_holding(column, z) == index and cell(column, z) == column[index].material()
  }
}

pub proof fn solids_across(column: [Run], from: Int, to: Int, material: u8) {
  require 0 <= from <= to and every z in from..to { cell(column, z) == material }
  claim solids_below(column, to) == solids_below(column, from) + solid_cells(material, to - from)
  decreases to

  if to > from { solids_across(column, from, to - 1, material) }
}

// Two columns that have had the same solids go on doing so, if one repeats the other's cells.
pub proof fn same_solids_across(column: [Run], other: [Run], from: Int, to: Int, lift: Int) {
  require 0 <= from <= to and lift >= 0
  require solids_below(column, from) == solids_below(other, from + lift)
  require every z in from..to { cell(column, z) == cell(other, z + lift) }
  claim solids_below(column, to) == solids_below(other, to + lift)
  decreases to

  if to > from { same_solids_across(column, other, from, to - 1, lift) }
}

pub proof fn solids_by_cells(column: [Run]) {
  require is_merged(column)
  claim solids(column) == solids_below(column, max_height)

  solids_of_first_runs(column, column.size)
  solids_across(column, end_of(column), max_height, air)
}

proof fn solids_of_first_runs(column: [Run], count: Int) {
  require is_merged(column) and 0 <= count <= column.size
  claim solids(column[..count]) == solids_below(column, start_of(column, count))
  decreases count

  if count > 0 {
    solids_of_first_runs(column, count - 1)
    run = column[count - 1]
    solids_across(column, start_of(column, count - 1), run.top(), run.material())
  }
}

// It's enough to compare each run with the one before it.
pub proof fn rising_is_merged(column: [Run]) {
  require column.size == 0 or column[0].top() > 0
  require every k in 1..column.size { column[k - 1].top() < column[k].top() }
  require every k in 1..column.size { column[k - 1].material() != column[k].material() }
  claim is_merged(column)
  decreases column.size

  if column.size > 0 { rising_is_merged(column[..column.size - 1]) }
}

// Each run has at least one cell.
pub proof fn has_few_runs(column: [Run], count: Int) {
  require is_merged(column) and 0 <= count <= column.size
  claim count <= start_of(column, count) <= max_height
  decreases count

  if count > 0 { has_few_runs(column, count - 1) }
}

// There's only one packed column for any cells.
pub proof fn same_cells(column: [Run], other: [Run]) {
  require is_packed(column) and is_packed(other)
  claim has_cells_of(column, other, max_height) == (column == other)

  if has_cells_of(column, other, max_height) {
    ends_with_solid(column)
    ends_with_solid(other)
    same_first_runs(column, other, column.size)
  }
}

proof fn same_first_runs(column: [Run], other: [Run], count: Int) {
  require is_packed(column) and is_packed(other) and has_cells_of(column, other, max_height)
  require end_of(column) == end_of(other) and 0 <= count <= column.size
  claim count <= other.size and every k in 0..count { column[k] == other[k] }
  decreases count

  if count > 0 {
    last = count - 1
    same_first_runs(column, other, last)
    prove cell(column, start_of(column, last)) == cell(other, start_of(column, last))
    top = min(column[last].top(), other[last].top())
    prove top == max_height or cell(column, top) == cell(other, top)
  }
}

proof fn no_cell_differs(column: [Run], other: [Run], height: Int) {
  claim (differing_cells(column, other, height) == 0) == has_cells_of(column, other, height)
  decreases height

  if height > 0 { no_cell_differs(column, other, height - 1) }
}

proof fn differing_across(column: [Run], other: [Run], from: Int, to: Int, ours: u8, theirs: u8) {
  require 0 <= from <= to
  require every z in from..to { cell(column, z) == ours and cell(other, z) == theirs }
  claim differing_cells(column, other, to)
    == differing_cells(column, other, from) + if ours == theirs { 0 } else { to - from }
  decreases to

  if to > from { differing_across(column, other, from, to - 1, ours, theirs) }
}
