// The words in which edits claim that their counts are exact. None of this is compiled.
//
// There's an account for each material, one for all of them together (none), and one for air. An
// edit keeps an account if what it adds to the count is what the column's stock goes down by.
import ./runs { Run, air, cell, max_height }
import ./volumes { Volumes, includes }

// The number of solid cells below `height`, counted one at a time.
pub spec fn volume(column: [Run], only: u8?, height: Int) -> Int {
  if height <= 0 { return 0 }
  volume(column, only, height - 1) + Int(is_solid_of(only, cell(column, height - 1)))
}

pub spec fn is_solid_of(only: u8?, material: u8) -> Bool {
  material != air and includes(only, material)
}

// There's no end to the air, so its stock is counted from that of an empty column.
pub spec fn stock(column: [Run], account: u8?) -> Int {
  if account == air {
    -volume(column, none, max_height)
  } else {
    volume(column, account, max_height)
  }
}

pub spec fn balance(changed: Volumes, column: [Run], account: u8?) -> Int {
  changed.tally(account) + stock(column, account)
}

pub proof fn volume_across(column: [Run], from: Int, to: Int, material: u8) {
  require 0 <= from <= to and every z in from..to { cell(column, z) == material }
  claim every only: u8? {
    volume(column, only, to)
      == volume(column, only, from) + if is_solid_of(only, material) { to - from } else { 0 }
  }

  decreases to

  if to > from { volume_across(column, from, to - 1, material) }
}

// What happens to a column's volumes when the cells from..to become `ink`.
pub proof fn overwritten(before: [Run], after: [Run], from: Int, to: Int, ink: u8) {
  require 0 <= from <= to <= max_height
  require every z: Int {
    cell(after, z) == if from <= z < to { ink } else { cell(before, z) }
  }

  claim every only: u8? {
    volume(after, only, max_height)
      == volume(before, only, max_height)
        - (volume(before, only, to) - volume(before, only, from))
        + if is_solid_of(only, ink) { to - from } else { 0 }
  }

  volume_across(after, from, to, ink)
}
