// The lemmas for overlay.stet.
part of overlay

// In a cut, the cells that change are those that are lost. In a fill, they're those that are
// gained.
pub proof fn changes_in_volume(
  before: [Run],
  after: [Run],
  stroke: [Run],
  rule: Rule,
  height: Int,
) {
  require every z: Int {
    cell(after, z) == rule.apply(cell(before, z), cell(stroke, z))
  }

  require height <= max_height
  claim if rule.erases {
    changes(before, stroke, rule, air, height) == 0 and every only: u8? {
      changes(before, stroke, rule, only, height)
        == volume(before, only, height) - volume(after, only, height)
    }
  }

  claim if rule.keeps(air) {
    changes(before, stroke, rule, air, height)
      == volume(after, none, height) - volume(before, none, height)
  }

  decreases height

  if height > 0 { changes_in_volume(before, after, stroke, rule, height - 1) }
}

pub proof fn every_change_counts(column: [Run], stroke: [Run], rule: Rule, height: Int) {
  claim if changes(column, stroke, rule, none, height) == 0 {
    every z in 0..height {
      rule.apply(cell(column, z), cell(stroke, z)) == cell(column, z)
    }
  }

  decreases height

  if height > 0 { every_change_counts(column, stroke, rule, height - 1) }
}

proof fn changes_across(
  column: [Run],
  stroke: [Run],
  rule: Rule,
  bottom: Int,
  top: Int,
  was: u8,
  ink: u8,
) {
  require 0 <= bottom <= top
  require every z in bottom..top { cell(column, z) == was and cell(stroke, z) == ink }
  claim every only: u8? {
    changes(column, stroke, rule, only, top)
      == changes(column, stroke, rule, only, bottom)
        + if includes(only, was) and rule.apply(was, ink) != was { top - bottom } else { 0 }
  }

  decreases top

  if top > bottom {
    changes_across(column, stroke, rule, bottom, top - 1, was, ink)
  }
}

proof fn no_changes_across(column: [Run], stroke: [Run], rule: Rule, bottom: Int, top: Int) {
  require 0 <= bottom <= top
  require every z in bottom..top { cell(stroke, z) == air }
  claim every only: u8? {
    changes(column, stroke, rule, only, top) == changes(column, stroke, rule, only, bottom)
  }

  decreases top

  if top > bottom { no_changes_across(column, stroke, rule, bottom, top - 1) }
}

// Only the cells that the stroke reaches matter.
proof fn same_changes(column: [Run], window: [Run], stroke: [Run], rule: Rule, height: Int) {
  require every z: Int { cell(stroke, z) == air or cell(window, z) == cell(column, z) }
  claim every only: u8? {
    changes(window, stroke, rule, only, height) == changes(column, stroke, rule, only, height)
  }

  decreases height

  if height > 0 { same_changes(column, window, stroke, rule, height - 1) }
}
