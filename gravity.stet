// How loose material falls in one column. It only ever falls straight down.

part proofs/gravity

import ./ledger { volume }
import ./runs {
  Height, Material, Run, air, bottom_of, ceiling, cell, end_of, ends_with_solid, extend, floor,
  is_gap, is_packed, max_height, solid_cells, solids, solids_below, spliced, start_of, top_of,
}

pub data Layer { material: Material, thickness: Height }

// Works out how layers lie on top of a column, first to last. Returns the index from which `patch`
// should replace its runs. The caller has checked that they fit.
pub fn pile(column: [Run], layers: [Layer], edit patch: List<Run>) -> Size {
  proved require is_packed(column) and end_of(column) + stacked(layers).size <= max_height
  claim result <= column.size and is_packed(spliced(column, result, column.size, patch))
  claim is_piled(spliced(column, result, column.size, patch), column, layers)

  // The patch begins with the column's top run, which the first layer may merge with.
  from = max(column.size - 1, 0)
  patch.clear()
  patch.extend(column[from..])
  for at, layer in layers {
    invariant is_packed(patch) and end_of(patch) == end_of(column) + stacked(layers[..at]).size
    invariant every z in 0..end_of(column) { cell(patch, z) == column[from].material() }
    invariant every z in end_of(column)..end_of(patch) {
      cell(patch, z) == stacked(layers[..at])[z - end_of(column)]
    }

    if layer.thickness > 0 {
      extend(edit patch, top_of(patch) + layer.thickness, layer.material)
    }
  }

  proof runs.patch_fits(column, from, column.size, patch)
  from
}

// Whether a loose run has air under it. Most columns have none, and this is quicker than settling
// them.
pub fn has_hanging(column: [Run], is_loose: [Bool; 256]) -> Bool {
  proved require is_packed(column)
  claim result or is_at_rest(column, is_loose)

  for at in 1..column.size {
    if (column[at - 1].material() == air) & is_loose[column[at].material()] { return true }
  }

  false
}

// Writes the column that's left once its loose runs have come to rest, on a fixed run, on each
// other or on the ground. Returns the number of cells that fell.
pub fn settle(column: [Run], is_loose: [Bool; 256], edit settled: List<Run>) -> Int {
  proved require is_packed(column)
  claim is_packed(settled) and end_of(settled) <= end_of(column)
  claim has_same_layers(settled, column, is_loose) and is_at_rest(settled, is_loose)
  claim result >= 0 and (result > 0 or settled == column)

  var fallen = 0, bottom = 0
  settled.clear()
  for at, run in column {
    invariant bottom == start_of(column, at) and fallen >= 0
    invariant is_packed(settled) and end_of(settled) <= bottom

    // Each run is added on top of those that were below it, which is why the order is kept.
    invariant solids(settled) == solids(column[..at])

    // A fixed run is put back where it was.
    invariant every z in 0..bottom {
      fixed_cell(settled, is_loose, z) == fixed_cell(column, is_loose, z)
    }

    invariant fallen > 0
      or settled == column[..if at > 0 and column[at - 1].material() == air { at - 1 } else { at }]

    if run.material() != air {
      level = top_of(settled)
      thickness = run.top() - bottom
      if is_loose[run.material()] {
        if level < bottom { fallen += thickness }
        extend(edit settled, level + thickness, run.material())
      } else {
        if level < bottom { extend(edit settled, bottom, air) }
        extend(edit settled, run.top(), run.material())
      }
    }

    bottom = run.top()
  }

  fallen
}

// Works out where the solid runs of `load` land, if they're raised by `lift` and let go over a
// column. Writes them to `landed`, as a column of their own. Returns false if one would start
// inside a solid cell or under the ground, or would end above `height`.
pub fn land(column: [Run], load: [Run], lift: Int, height: Height, edit landed: List<Run>) -> Bool {
  proved require is_packed(column) and is_packed(load)
  claim is_packed(landed) and end_of(landed) <= height
  claim result == can_land(column, load, lift, height)
  claim if result { is_landing(landed, column, load, lift) }

  landed.clear()
  for index, run in load {
    invariant is_packed(landed) and end_of(landed) <= height
    invariant end_of(landed) <= max(start_of(load, index) + lift, 0)
    invariant end_of(landed) == landed_top(column, load, lift, index)
    invariant every z: Int { cell(landed, z) == landed_cell(column, load, lift, index, z) }
    invariant solids(landed) == solids(load[..index]) and is_resting(landed, column)
    invariant every k in 0..index { can_run_land(column, load, lift, height, k) }

    if run.material() == air { continue }
    (bottom, top) = (bottom_of(load, index) + lift, run.top() + lift)
    if bottom < 0 or (ceiling(column, bottom) is some(roof) and roof < top) { return false }

    level = max(floor(column, bottom) else 0, top_of(landed))
    prove level == max(floor_below(column, bottom), end_of(landed))
    new_top = level + (top - bottom)
    if new_top > height { return false }
    if level > top_of(landed) { extend(edit landed, level, air) }
    extend(edit landed, new_top, run.material())
  }

  true
}

// Claims are written in terms of these definitions, which are never compiled.

// The layers lie on what was the top of the column, first to last, and nothing else has changed.
pub spec fn is_piled(column: [Run], before: [Run], layers: [Layer]) -> Bool {
  every z: Int {
    cell(column, z) == (stacked(layers).get(z - end_of(before)) else cell(before, z))
  }
}

// The cells of some layers, first to last.
pub spec fn stacked(layers: [Layer]) -> [u8] {
  claim result.size == layers.sum(layer => Int(layer.thickness))
  claim every material in result { material != air }

  last = layers.last() else return []
  stacked(layers[..layers.size - 1]) + repeated_byte(last.material, last.thickness)
}

// Both have the same solid cells in the same order, and those that aren't loose in the same places.
pub spec fn has_same_layers(column: [Run], before: [Run], is_loose: [Bool]) -> Bool {
  solids(column) == solids(before) and every z: Int {
    fixed_cell(column, is_loose, z) == fixed_cell(before, is_loose, z)
  }
}

pub spec fn fixed_cell(column: [Run], is_loose: [Bool], z: Int) -> u8 {
  if is_loose.get(cell(column, z)) == true { air } else { cell(column, z) }
}

pub spec fn is_hanging(column: [Run], is_loose: [Bool], z: Int) -> Bool {
  cell(column, z) != air and is_loose.get(cell(column, z)) == true and cell(column, z - 1) == air
}

pub spec fn is_at_rest(column: [Run], is_loose: [Bool]) -> Bool {
  every z in 1..max_height { not is_hanging(column, is_loose, z) }
}

// The column has kept its solid cells, and gained those of `load`, in order. Each is where it would
// fall to, and has something under it.
pub spec fn has_landed(column: [Run], before: [Run], load: [Run], lift: Int) -> Bool {
  opaque

  gained_below(column, before, max_height) == solids(load) and every z: Int {
    if cell(before, z) != air {
      cell(column, z) == cell(before, z)
    } else {
      cell(column, z) == landed_cell(before, load, lift, load.size, z)
        and (cell(column, z) == air or z == 0 or cell(column, z - 1) != air)
    }
  }
}

// `landed` has the solid cells of `load`, in order, each where it would fall to.
pub spec fn is_landing(landed: [Run], column: [Run], load: [Run], lift: Int) -> Bool {
  solids(landed) == solids(load) and is_resting(landed, column) and every z: Int {
    cell(landed, z) == landed_cell(column, load, lift, load.size, z)
  }
}

// Its cells are in the column's air, and each has another one or the ground under it.
spec fn is_resting(landed: [Run], column: [Run]) -> Bool {
  (every z: Int { cell(landed, z) == air or cell(column, z) == air }) and every z in 1..max_height {
    cell(landed, z) == air or cell(landed, z - 1) != air or cell(column, z - 1) != air
  }
}

// The solid cells below `height` that used to be air, from the ground up.
pub spec fn gained_below(column: [Run], before: [Run], height: Int) -> [u8] {
  if height <= 0 { return [] }
  gained_below(column, before, height - 1)
    + solid_cells(cell(column, height - 1), Int(cell(before, height - 1) == air))
}

pub spec fn can_land(column: [Run], load: [Run], lift: Int, height: Int) -> Bool {
  opaque

  every index in 0..load.size { can_run_land(column, load, lift, height, index) }
}

// A solid run has to start in air that's above the ground, and end within the height.
spec fn can_run_land(column: [Run], load: [Run], lift: Int, height: Int, index: Int) -> Bool {
  run = load.get(index) else return false
  bottom = start_of(load, index) + lift
  run.material() == air
    or (bottom >= 0
      and (every z in bottom..run.top() + lift { cell(column, z) == air })
      and landed_top(column, load, lift, index + 1) <= height)
}

// Where the first `count` runs of a load end, once each has fallen to the floor that's under it or
// onto the one before.
spec fn landed_top(column: [Run], load: [Run], lift: Int, count: Int) -> Int {
  run = load.get(count - 1) else return 0
  (bottom, below) = (start_of(load, count - 1), landed_top(column, load, lift, count - 1))
  if run.material() == air { return below }
  max(floor_below(column, bottom + lift), below) + run.top() - bottom
}

// What those runs then have at height z.
spec fn landed_cell(column: [Run], load: [Run], lift: Int, count: Int, z: Int) -> u8 {
  run = load.get(count - 1) else return air
  top = landed_top(column, load, lift, count)
  thickness = run.top() - start_of(load, count - 1)
  if run.material() != air and top - thickness <= z < top { return run.material() }
  landed_cell(column, load, lift, count - 1, z)
}

// The top of the highest solid cell below z, or else the ground.
spec fn floor_below(column: [Run], z: Int) -> Int {
  claim 0 <= result <= max(z, 0) and (result == 0 or cell(column, result - 1) != air)
  claim every at in result..z { cell(column, at) == air }

  if z <= 0 { 0 } else if cell(column, z - 1) != air { z } else { floor_below(column, z - 1) }
}
