// The lemmas for line_edits.stet, and the words that only its helpers' claims use.
part of lines

// Which byte of a line a shuffle takes byte `at` from.
spec fn byte_source(size: Int, at: Int, first: Int, distance: Int) -> Int {
  last = if size == short { 4 } else if size == medium { 9 } else { 20 }
  start = size - 2 * last - 2
  if at < start {
    min(if at < first { at } else { at - distance }, last)
  } else {
    if at < start + 2 * first { at } else { min(at - 2 * distance, size - 1) }
  }
}

// The sky counts as a run.
spec fn material_of(column: [Run], index: Int) -> u8 { column.get(index)?.material() else air }

spec fn has_run_of(column: [Run], before: [Run], index: Int) -> Bool {
  0 <= index < min(column.size, before.size)
    and column[index].top() == before[index].top()
    and column[index].material() == before[index].material()
    and start_of(column, index) == start_of(before, index)
}

// What `overwrite` does.
spec fn is_overwritten(
  after: [Run],
  before: [Run],
  under: Int,
  over: Int,
  from: Int,
  to: Int,
  ink: u8,
) -> Bool {
  keeps_under = from > 0 and material_of(before, under) != ink
  (every z: Int {
    cell(after, z) == if from <= z < to { ink } else { cell(before, z) }
  })
    and (every k in 0..under { has_run_of(after, before, k) })
    and (if keeps_under and from == start_of(before, under + 1) {
      has_run_of(after, before, under)
    })
    and end_of(after)
      == if over < before.size or ink != air {
        end_of(before)
      } else if keeps_under {
        from
      } else {
        start_of(before, under)
      }
}

proof fn overwritten_runs(
  before: [Run],
  after: [Run],
  under: Int,
  over: Int,
  index: Int,
  growth: Int,
  from: Int,
  to: Int,
  ink: u8,
) {
  spec joins_over = material_of(before, over) == ink

  require is_packed(before) and 0 <= from < to and (ink == air or to <= end_of(before))
  require under == run_holding(before, from - 1) and over == run_holding(before, to)
  require index == under + Int(from > 0 and material_of(before, under) != ink)
  require growth == index + 1 - over - Int(joins_over) and after.size == before.size + growth
  require every k in 0..index {
    after[k].material() == before[k].material()
      and after[k].top() == if k == under { from } else { before[k].top() }
  }

  require if index < after.size {
    after[index].material() == ink
      and after[index].top() == if joins_over { before[over].top() } else { to }
  }

  require every k in index + 1..after.size {
    after[k].material() == before[k - growth].material()
      and after[k].top() == before[k - growth].top()
  }

  claim is_packed(after) and is_overwritten(after, before, under, over, from, to, ink)

  prove under <= over
  runs.rising_is_merged(after)
  prove is_packed(after)
  prove every z in 0..from { run_holding(after, z) == run_holding(before, z) }
  prove every z in from..to { run_holding(after, z) == index }
  prove every z: Int {
    if z >= to {
      run_holding(after, z) == min(run_holding(before, z) + growth, after.size)
    }
  }
}

spec fn can_fall(column: [Run], first: Int, end: Int) -> Bool {
  1 <= first < end <= column.size
    and column[first - 1].material() == air
    and every k in first..end { column[k].material() != air }
}

// How many runs go from under the one that falls.
spec fn runs_lost(column: [Run], first: Int) -> Int {
  1 + Int(material_of(column, first - 2) == material_of(column, first))
}

// The runs that are left once those from first to end have fallen.
spec fn has_fallen(after: [Run], before: [Run], first: Int, end: Int) -> Bool {
  gone = runs_lost(before, first)
  gained = Int(material_of(before, end) != air)
  distance = start_of(before, first) - start_of(before, first - 1)
  can_fall(before, first, end)
    and after.size == before.size - gone + gained
    and every k in 0..after.size {
      (top, material) = (after[k].top(), after[k].material())
      if k < first - gone {
        top == before[k].top() and material == before[k].material()
      } else if k < end - gone {
        top == before[k + gone].top() - distance and material == before[k + gone].material()
      } else if k < end - gone + gained {
        top == before[end - 1].top() and material == air
      } else {
        top == before[k + gone - gained].top() and material == before[k + gone - gained].material()
      }
    }
}

proof fn cells_after_fall(before: [Run], after: [Run], first: Int, end: Int) {
  spec (ground, high) = (start_of(before, first - 1), start_of(before, end))
  spec distance = start_of(before, first) - ground

  require is_packed(before) and has_fallen(after, before, first, end)

  claim is_packed(after) and 0 <= ground < high - distance < high <= end_of(before)
  claim end_of(after) == if end == before.size { high - distance } else { end_of(before) }
  claim every z: Int {
    if z < ground or z >= high { cell(after, z) == cell(before, z) }
  }

  claim every z in ground..high - distance {
    cell(after, z) == cell(before, z + distance) and cell(after, z) != air
  }

  claim every z in high - distance..high { cell(after, z) == air }

  gone = runs_lost(before, first)
  gained = Int(material_of(before, end) != air)
  runs.rising_is_merged(after)
  prove every z in 0..ground { run_holding(after, z) == run_holding(before, z) }

  // A cell that fell is in the run that it was in, which now has `gone` fewer under it.
  prove every z in ground..high - distance {
    first <= run_holding(before, z + distance) < end
      and run_holding(after, z) == run_holding(before, z + distance) - gone
  } by {
    k = run_holding(before, z + distance)
    prove first <= k < end
    cells_of_run(after, k - gone)
  }

  prove every z in high - distance..high { run_holding(after, z) == end - gone }
  prove every z: Int {
    if z >= high {
      run_holding(after, z) == run_holding(before, z) - gone + gained
    }
  }
}

proof fn fall_keeps_layers(before: [Run], after: [Run], first: Int, end: Int, is_loose: [Bool]) {
  require is_packed(before) and has_fallen(after, before, first, end)
  require every k in first..end { is_loose.get(before[k].material()) == true }
  claim has_same_layers(after, before, is_loose)

  (ground, high) = (start_of(before, first - 1), start_of(before, end))
  distance = start_of(before, first) - ground
  cells_after_fall(before, after, first, end)
  cells_of_run(before, first - 1)
  runs.solids_across(before, ground, ground + distance, air)
  runs.same_solids_across(after, before, ground, high - distance, distance)
  runs.solids_across(after, high - distance, high, air)
  runs.same_solids_across(after, before, high, max_height, 0)
  runs.solids_by_cells(before)
  prove every z in ground + distance..high { is_loose.get(cell(before, z)) == true }
}

// The masks of a column's hanging runs, and of its loose ones from `done` on.
spec fn are_masks_of(
  column: [Run],
  loose: MaterialSet,
  done: Int,
  loose_runs: u32,
  hanging: u32,
) -> Bool {
  0 <= done <= column.size <= 20
    and (every k in done..32 { has(loose_runs, k) == loose.contains(material_of(column, k)) })
    and (every k in 0..done { not has(hanging, k) })
    and every k in 0..32 { has(hanging, k) == is_hanging_run(column, loose, k) }
}

spec fn is_hanging_run(column: [Run], loose: MaterialSet, index: Int) -> Bool {
  index >= 1
    and loose.contains(material_of(column, index))
    and material_of(column, index - 1) == air
}

proof fn masks_after_fall(
  before: [Run],
  after: [Run],
  loose: MaterialSet,
  done: Int,
  first: Int,
  end: Int,
  was_loose: u32,
  was_hanging: u32,
  loose_runs: u32,
  hanging: u32,
) {
  spec lost = runs_lost(before, first) - Int(material_of(before, end) != air)

  require is_packed(before) and has_fallen(after, before, first, end) and after.size <= 20
  require are_masks_of(before, loose, done, was_loose, was_hanging) and not loose.contains(air)
  require done <= first and every k in 0..first { not has(was_hanging, k) }
  require not has(was_loose, end)
  require every k in 0..32 {
    has(loose_runs, k) == has(was_loose, k + lost)
      and has(hanging, k) == (has(was_hanging, k + lost) and k + lost != first)
  }

  claim are_masks_of(after, loose, end - lost, loose_runs, hanging)

  prove every k in 0..end + 1 { k == first or not has(was_hanging, k) }
  prove every k in end - lost..32 { material_of(after, k) == material_of(before, k + lost) }
  prove every k in 0..end - lost + 1 { not is_hanging_run(after, loose, k) } by {
    prove k >= first or not has(was_hanging, k)
  }
}

proof fn nothing_hangs(column: [Run], loose: MaterialSet, done: Int, loose_runs: u32) {
  require is_packed(column) and are_masks_of(column, loose, done, loose_runs, 0)
  claim every z in 1..max_height { not is_hanging(column, loose.table(), z) }
}
