// Gives materials other numbers, all at once.
import ./ledger { volume, volume_across }
import ./runs {
  Material, Run, air, bottom_of, cell, end_of, extend, is_merged, is_packed, max_height, start_of,
}
import ./volumes { Volumes }

// What each material becomes.
pub type Numbering { numbers: [u8; 256] }
  claim every was: u8 { (@numbers[was] == air) == (was == air) }

// Each pair is an old material and a new one. Of those with the same old one, the last counts.
pub fn Numbering.new(pairs: [(Material, Material)]) -> Numbering {
  claim never panics
  claim every was: u8 { result.of(was) == new_number(pairs, was) }

  var numbers = [air; 256]
  for material in 0..256 { numbers[material] = u8(material) }
  for (was, now) in pairs { numbers[was] = now }

  Numbering { numbers }
}

// Copies a column into `renumbered`, merging the runs that become alike. Counts the cells that
// change in `changed`, by what they were.
pub fn Numbering.apply(self, column: [Run], edit renumbered: List<Run>, edit changed: Volumes) {
  proved require is_packed(column)
  claim is_packed(renumbered) and end_of(renumbered) == end_of(column)
  claim @gives(column, renumbered)
  claim if changed.total == old changed.total { renumbered == column }
  claim every was: u8 {
    changed.counted(was)
      == (old changed).counted(was)
        + if @changes(was) { volume(column, was, max_height) } else { 0 }
  }

  renumbered.clear()
  for index, run in column {
    spec bottom = start_of(column, index)

    invariant is_merged(renumbered) and end_of(renumbered) == bottom
    invariant every z in 0..bottom { cell(renumbered, z) == @of(cell(column, z)) }
    invariant index == 0
      or (renumbered.size > 0
        and renumbered[renumbered.size - 1].material() == @of(column[index - 1].material()))
    invariant changed.total >= old changed.total
    invariant if changed.total == old changed.total {
      every z in 0..bottom { not @changes(cell(column, z)) }
    }

    invariant every was: u8 {
      changed.counted(was)
        == (old changed).counted(was) + if @changes(was) { volume(column, was, bottom) } else { 0 }
    }

    (was, now) = (run.material(), @numbers[run.material()])
    proof runs.cells_of_run(column, index)
    proof volume_across(column, bottom, run.top(), was)
    if now != was { changed.add(was, run.top() - bottom_of(column, index)) }
    extend(edit renumbered, run.top(), now)
  }

  proof volume_across(column, end_of(column), max_height, air)
  proof runs.same_cells(renumbered, column)
}

// Claims are written in terms of these definitions, which are never compiled.

// The new material of the last pair that has `was` as its old one, or `was` if there's none.
pub spec fn new_number(pairs: [(Material, Material)], was: u8) -> u8 {
  claim (result == air) == (was == air)

  last = pairs.last() else return was
  if last.0 == was { last.1 } else { new_number(pairs[..pairs.size - 1], was) }
}

pub spec fn Numbering.of(self, was: u8) -> u8 { @numbers[was] }

pub spec fn Numbering.changes(self, was: u8) -> Bool { @of(was) != was }

// Each cell of `after` is what the same cell of `before` becomes.
pub spec fn Numbering.gives(self, before: [Run], after: [Run]) -> Bool {
  every z: Int { cell(after, z) == @of(cell(before, z)) }
}
