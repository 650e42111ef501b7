// How loose material falls in one column. It only ever falls straight down.
import ./runs {
  Height, Material, Run, air, bottom_of, ceiling, cell, end_of, extend, floor, is_packed,
  max_height, solids, spliced, start_of, top_of,
}

pub data Layer { material: Material, thickness: Height }

// Works out how layers lie on top of a column, first to last. Returns the index from which `patch`
// should replace its runs. The caller has checked that they fit.
pub fn pile(column: [Run], layers: [Layer], edit patch: List<Run>) -> Size {
  proved require is_packed(column)
  claim result <= column.size and is_packed(spliced(column, result, column.size, patch))
  claim every z: Int {
    cell(spliced(column, result, column.size, patch), z)
      == (stacked(layers).get(z - end_of(column)) else cell(column, z))
  }

  // The patch begins with the column's top run, which the first layer may merge with.
  from = max(column.size - 1, 0)
  patch.clear()
  patch.extend(column[from..])
  for at, layer in layers {
    invariant is_packed(patch) and end_of(patch) == end_of(column) + stacked(layers[..at]).size
    invariant every z in 0..end_of(column) { cell(patch, z) == column[from].material() }
    invariant every z in end_of(column)..end_of(patch) {
      cell(patch, z) == stacked(layers[..at])[z - end_of(column)]
    }

    if layer.thickness > 0 {
      extend(edit patch, top_of(patch) + layer.thickness, layer.material)
    }
  }

  proof runs.patch_fits(column, from, column.size, patch)
  from
}

// Whether a loose run has air under it. Most columns have none, and this is quicker than settling
// them.
pub fn has_hanging(column: [Run], is_loose: [Bool; 256]) -> Bool {
  proved require is_packed(column)
  claim result or every z in 1..max_height { not is_hanging(column, is_loose, z) }

  for at in 1..column.size {
    if (column[at - 1].material() == air) & is_loose[column[at].material()] { return true }
  }

  false
}

// Writes the column that's left once its loose runs have come to rest, on a fixed run, on each
// other or on the ground. Returns the number of cells that fell.
pub fn settle(column: [Run], is_loose: [Bool; 256], edit settled: List<Run>) -> Int {
  proved require is_packed(column)
  claim is_packed(settled) and end_of(settled) <= end_of(column)
  claim solids(settled) == solids(column)

  // Fixed cells stay where they are, and no loose one is left with air under it.
  claim every z: Int {
    fixed_cell(settled, is_loose, z) == fixed_cell(column, is_loose, z)
  }

  claim every z in 1..max_height { not is_hanging(settled, is_loose, z) }
  claim result >= 0 and (result > 0 or settled == column)

  var fallen = 0, bottom = 0
  settled.clear()
  for at, run in column {
    invariant bottom == start_of(column, at) and fallen >= 0
    invariant is_packed(settled) and end_of(settled) <= bottom

    // Each run is added on top of those that were below it, which is why the order is kept.
    invariant solids(settled) == solids(column[..at])
    invariant every z in 0..bottom {
      fixed_cell(settled, is_loose, z) == fixed_cell(column, is_loose, z)
    }

    invariant fallen > 0
      or settled == column[..if at > 0 and column[at - 1].material() == air { at - 1 } else { at }]

    if run.material() != air {
      level = top_of(settled)
      thickness = run.top() - bottom
      if is_loose[run.material()] {
        if level < bottom { fallen += thickness }
        extend(edit settled, level + thickness, run.material())
      } else {
        if level < bottom { extend(edit settled, bottom, air) }
        extend(edit settled, run.top(), run.material())
      }
    }

    bottom = run.top()
  }

  fallen
}

// Works out where the solid runs of `load` land, if they're raised by `lift` and let go over a
// column. Writes them to `landed`, as a column of their own. Returns false if one would start
// inside a solid cell or under the ground, or would end above `height`.
pub fn land(column: [Run], load: [Run], lift: Int, height: Height, edit landed: List<Run>) -> Bool {
  proved require is_packed(column) and is_packed(load)
  claim is_packed(landed) and end_of(landed) <= height
  claim if result { solids(landed) == solids(load) }

  // They land in air, and each cell has another one or the ground under it.
  claim every z: Int { cell(landed, z) == air or cell(column, z) == air }
  claim every z in 1..max_height {
    cell(landed, z) == air or cell(landed, z - 1) != air or cell(column, z - 1) != air
  }

  landed.clear()
  for index, run in load {
    invariant is_packed(landed) and end_of(landed) <= height
    invariant end_of(landed) <= max(start_of(load, index) + lift, 0)

    if run.material() == air { continue }
    (bottom, top) = (bottom_of(load, index) + lift, run.top() + lift)
    if bottom < 0 or (ceiling(column, bottom) is some(roof) and roof < top) { return false }

    level = max(floor(column, bottom) else 0, top_of(landed))
    new_top = level + (top - bottom)
    if new_top > height { return false }
    if level > top_of(landed) { extend(edit landed, level, air) }
    extend(edit landed, new_top, run.material())
  }

  true
}

// The cells of some layers, first to last.
pub spec fn stacked(layers: [Layer]) -> [u8] {
  last = layers.last() else return []
  stacked(layers[..layers.size - 1]) + repeated_byte(last.material, last.thickness)
}

// Both have the same solid cells in the same order, and those that aren't loose in the same places.
pub spec fn has_same_layers(column: [Run], before: [Run], is_loose: [Bool]) -> Bool {
  solids(column) == solids(before) and every z: Int {
    fixed_cell(column, is_loose, z) == fixed_cell(before, is_loose, z)
  }
}

pub spec fn fixed_cell(column: [Run], is_loose: [Bool], z: Int) -> u8 {
  if is_loose.get(cell(column, z)) == true { air } else { cell(column, z) }
}

pub spec fn is_hanging(column: [Run], is_loose: [Bool], z: Int) -> Bool {
  cell(column, z) != air and is_loose.get(cell(column, z)) == true and cell(column, z - 1) == air
}
