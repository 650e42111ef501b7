// Unions, cuts and repainting, which are all one merge of a column with a stroke. A stroke is a
// column too, and its solid runs say where the edit reaches and what it puts there.
part proofs/overlay

import ./ledger { volume }
import ./runs {
  Material, Run, air, cell, drop_top_air, end_of, extend, index_at, is_listed, is_merged, is_packed,
  max_height, run_holding, spliced, start_of, table_of, top_of,
}
import ./volumes { Volumes, includes }

// What an edit does to the cells that its stroke reaches.
pub type Rule { spares: [Bool; 256], pub readonly erases: Bool }

pub fn Rule.filling() -> Rule {
  claim every was: u8, ink: u8 {
    result.apply(was, ink) == if was == air { ink } else { was }
  }

  claim every account: u8? { result.keeps(account) == (account == air) }

  var spares = [true; 256]
  spares[air] = false
  Rule { spares, erases: false }
}

pub fn Rule.painting(protected: [Material]) -> Rule {
  claim every was: u8, ink: u8 {
    result.apply(was, ink)
      == if ink == air or was == air or is_listed(protected, was) { was } else { ink }
  }

  claim every account: u8? { not result.keeps(account) }

  var spares = table_of(protected)
  spares[air] = true
  Rule { spares, erases: false }
}

pub fn Rule.cutting(protected: [Material]) -> Rule {
  claim result.erases and every account: u8? { result.keeps(account) == (account != air) }
  claim every was: u8, ink: u8 {
    result.apply(was, ink) == if ink == air or is_listed(protected, was) { was } else { air }
  }

  Rule { ..Rule.painting(protected), erases: true }
}

pub fn Rule.apply(self, material: u8, ink: u8) -> u8 {
  if ink == air or @spares[material] { material } else if @erases { air } else { ink }
}

// Works out an edit to a column, looking only at the runs that the stroke reaches and one on each
// side. Returns the range of runs that `patch` should replace, and counts the cells that change in
// `replaced`, by what they were.
pub fn overlay(
  column: [Run],
  stroke: [Run],
  rule: Rule,
  edit patch: List<Run>,
  edit replaced: Volumes,
) -> (Size, Size) {
  proved require is_packed(column) and is_packed(stroke)
  claim result.0 <= result.1 <= column.size
  claim is_packed(spliced(column, result.0, result.1, patch))
  claim every z: Int {
    cell(spliced(column, result.0, result.1, patch), z)
      == rule.apply(cell(column, z), cell(stroke, z))
  }

  claim every only: u8? {
    replaced.counted(only)
      == (old replaced).counted(only) + changes(column, stroke, rule, only, max_height)
  }

  bottom = if stroke.first() is some(first) and first.material() == air { first.top() } else { 0 }

  // The runs at both ends keep their outer cells, so the patch can't match a neighbor's material.
  from = max(index_at(column, bottom) - 1, 0)
  to = min(from + index_at(column[from..], top_of(stroke)) + 1, column.size)
  spec window = column[from..to]
  prove every z: Int { cell(stroke, z) == air or bottom <= z < end_of(stroke) }
  prove from == 0 or (from < to and column[from].top() <= bottom)
  prove to == column.size or (from < to and column[to - 1].top() > end_of(stroke))
  prove every z: Int {
    if z >= start_of(column, from) and (to == column.size or z < start_of(column, to)) {
      cell(window, z) == cell(column, z)
    }
  }

  proof same_changes(column, window, stroke, rule, max_height)
  merge(column[from..to], stroke, rule, edit patch, edit replaced)
  if to == column.size { drop_top_air(edit patch) }
  proof runs.patch_fits(column, from, to, patch)
  (from, to)
}

// Steps through both lists together, from each boundary in either to the next.
fn merge(column: [Run], stroke: [Run], rule: Rule, edit merged: List<Run>, edit replaced: Volumes) {
  proved require is_merged(column) and is_merged(stroke)
  claim is_merged(merged) and end_of(merged) == max(end_of(column), end_of(stroke))
  claim every z: Int {
    cell(merged, z) == rule.apply(cell(column, z), cell(stroke, z))
  }

  claim every only: u8? {
    replaced.counted(only)
      == (old replaced).counted(only) + changes(column, stroke, rule, only, max_height)
  }

  sky = Run(max_height, air)
  var column_at = 0, stroke_at = 0, bottom = 0
  merged.clear()
  while column_at < column.size or stroke_at < stroke.size {
    invariant column_at >= 0 and stroke_at >= 0 and is_merged(merged) and end_of(merged) == bottom
    invariant min(column_at, column.size) == run_holding(column, bottom)
    invariant min(stroke_at, stroke.size) == run_holding(stroke, bottom)
    invariant every z in 0..bottom {
      cell(merged, z) == rule.apply(cell(column, z), cell(stroke, z))
    }

    invariant every only: u8? {
      replaced.counted(only)
        == (old replaced).counted(only) + changes(column, stroke, rule, only, bottom)
    }

    decreases max_height - bottom

    run = column.get(column_at) else sky
    ink = stroke.get(stroke_at) else sky
    top = min(run.top(), ink.top())
    material = rule.apply(run.material(), ink.material())
    proof changes_across(column, stroke, rule, bottom, top, run.material(), ink.material())
    if material != run.material() { replaced.add(run.material(), top - bottom) }
    extend(edit merged, top, material)
    column_at += Int(run.top() == top)
    stroke_at += Int(ink.top() == top)
    bottom = top
  }

  proof no_changes_across(column, stroke, rule, bottom, max_height)
}

// The number of cells below `height` that an edit changes, counted one at a time.
pub spec fn changes(column: [Run], stroke: [Run], rule: Rule, only: u8?, height: Int) -> Int {
  claim result >= 0

  if height <= 0 { return 0 }
  was = cell(column, height - 1)
  is_changed = includes(only, was) and rule.apply(was, cell(stroke, height - 1)) != was
  changes(column, stroke, rule, only, height - 1) + Int(is_changed)
}

// A fill keeps the account for air, and a cut keeps all the others.
pub spec fn Rule.keeps(self, account: u8?) -> Bool {
  if account != air { return @erases }
  not @erases and every was: u8 { @spares[was] == (was != air) }
}
