// Gives materials other numbers, all at once.
import ./runs { Material, Run, air, bottom_of, end_of, extend, is_packed }
import ./volumes { Volumes }

// What each material becomes. Air stays air, and nothing else becomes it.
pub type Numbering { numbers: [u8; 256] }

// Each pair is an old material and a new one. Of those with the same old one, the last counts.
pub fn Numbering.new(pairs: [(Material, Material)]) -> Numbering {
  var numbers = [air; 256]
  for material in 0..256 { numbers[material] = u8(material) }
  for (was, now) in pairs { numbers[was] = now }
  Numbering { numbers }
}

// Copies a column into `renumbered`, merging the runs that become alike. Counts the cells that
// change in `changed`, by what they were.
pub fn Numbering.apply(self, column: [Run], edit renumbered: List<Run>, edit changed: Volumes) {
  proved require is_packed(column)

  renumbered.clear()
  for index, run in column {
    (was, now) = (run.material(), @numbers[run.material()])
    if now != was { changed.add(was, run.top() - bottom_of(column, index)) }
    extend(edit renumbered, run.top(), now)
  }
}
