// The lemmas for gravity.stet.
part of gravity

pub proof fn piled_on_top(column: [Run], before: [Run], layers: [Layer]) {
  spec depth = stacked(layers).size

  require is_packed(column) and is_packed(before) and is_piled(column, before, layers)

  claim end_of(column) == end_of(before) + depth
  claim every z: Int { is_gap(column, z) == is_gap(before, z) }
  claim volume(column, none, max_height) == volume(before, none, max_height) + depth

  ends_with_solid(column)
  ends_with_solid(before)
  prove depth == 0 or cell(column, end_of(before) + depth - 1) != air
  volume_of_pile(column, before, end_of(column), max_height)
}

proof fn volume_of_pile(column: [Run], before: [Run], top: Int, height: Int) {
  require end_of(before) <= top and height <= max_height
  require every z: Int {
    if end_of(before) <= z < top {
      cell(column, z) != air and cell(before, z) == air
    } else {
      cell(column, z) == cell(before, z)
    }
  }

  claim volume(column, none, height)
    == volume(before, none, height) + max(min(height, top) - end_of(before), 0)
  decreases height

  if height > 0 { volume_of_pile(column, before, top, height - 1) }
}

pub proof fn filled_with_landing(
  column: [Run],
  before: [Run],
  landed: [Run],
  load: [Run],
  lift: Int,
) {
  require is_packed(landed) and is_landing(landed, before, load, lift)
  require every z: Int {
    cell(column, z) == if cell(before, z) == air { cell(landed, z) } else { cell(before, z) }
  }

  claim has_landed(column, before, load, lift)

  gained_what_landed(column, before, landed, max_height)
  runs.solids_by_cells(landed)
}

proof fn gained_what_landed(column: [Run], before: [Run], landed: [Run], height: Int) {
  require every z in 0..max_height {
    cell(landed, z) == if cell(before, z) == air { cell(column, z) } else { air }
  }

  require height <= max_height
  claim gained_below(column, before, height) == solids_below(landed, height)
  decreases height

  if height > 0 { gained_what_landed(column, before, landed, height - 1) }
}
