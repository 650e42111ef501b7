// The lemmas for runs.stet.
part of runs

// A patch fits into a column if it leaves the cells at both of its edges as they were.
pub proof fn patch_fits(column: [Run], from: Int, to: Int, patch: [Run]) {
  spec edited = spliced(column, from, to, patch)
  spec bottom = start_of(column, from)
  spec top = start_of(column, to)

  require 0 <= from <= to <= column.size and is_packed(column) and is_merged(patch)
  require from == 0
    or (from < to and every z in 0..bottom + 1 { cell(patch, z) == column[from].material() })
  require if to == column.size {
    is_packed(patch)
  } else {
    from < to and end_of(patch) == top and cell(patch, top - 1) == column[to - 1].material()
  }

  claim is_packed(edited)
  claim every z: Int {
    cell(edited, z)
      == if z >= bottom and (to == column.size or z < top) {
        cell(patch, z)
      } else {
        cell(column, z)
      }
  }

  prove if patch.size > 0 { cell(patch, 0) == patch[0].material() }
  prove if patch.size > 1 { cell(patch, patch[0].top()) == patch[1].material() }
  prove if from > 0 and patch.size > 0 {
    patch[0].top() > bottom and patch[0].material() == column[from].material()
  }

  prove if from > 0 and patch.size == 0 { cell(patch, 0) == air and column[from].material() == air }
  prove if to < column.size {
    patch.size > 0 and patch[patch.size - 1].material() == column[to - 1].material()
  }

  prove is_merged(column[..from] + patch)
  prove is_merged(edited)
  prove every z: Int {
    if z < bottom { run_holding(edited, z) == run_holding(column, z) or z < 0 }
  }

  prove every z: Int {
    if z >= bottom and (to == column.size or z < top) {
      run_holding(edited, z) == from + run_holding(patch, z)
    }
  }

  prove every z: Int {
    if to < column.size and z >= top {
      run_holding(edited, z) == run_holding(column, z) - to + from + patch.size
    }
  }
}
