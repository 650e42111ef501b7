// The packed form of one column, and how to read it.
//
// A column is a list of runs, from the ground up. A run only records its top, and starts where the
// one below it ends, so two can't overlap. Gaps are runs of air, and all is air above the last run.

// A run has 24 bits for its top, and 8 for what it's made of.
pub const max_height = (1 << 24) - 1
pub const air: u8 = 0

pub type Height = Int where 0 <= it <= max_height
pub type Material = u8 where it != air

pub data Run { bits: u32 }

// The cells from bottom up to, but not including, top.
pub data Span { bottom: Height, top: Height, material: Material }

pub fn Run.new(top: Height, material: u8) -> Run { Run { bits: u32(top * 256 + material) } }
pub fn Run.top(self) -> Height { Int(@bits / 256) }
pub fn Run.material(self) -> u8 { u8(@bits % 256) }

// A table that says of each material whether it's in the list.
pub fn table_of(materials: [Material]) -> [Bool; 256] {
  var is_listed = [false; 256]
  for material in materials { is_listed[material] = true }
  is_listed
}

// The height at which the run with this index starts, or would if it were added.
pub fn bottom_of(column: [Run], index: Int) -> Height {
  if index == 0 { 0 } else { column[index - 1].top() }
}

// The height at which the last run ends.
pub fn top_of(column: [Run]) -> Height { bottom_of(column, column.size) }

// Continues a column up to `top`, by lengthening its last run if that's of the same material.
pub fn extend(edit column: List<Run>, top: Height, material: u8) {
  if edit column.last() is some(last) and last.material() == material {
    last = Run(top, material)
  } else {
    column.push(Run(top, material))
  }
}

// The index of the run that holds cell z, or the column's size if z is above them all.
pub fn index_at(column: [Run], z: Int) -> Size { column.partition_point(run => run.top() <= z) }

pub fn material_at(column: [Run], z: Int) -> Material? {
  if z < 0 { return none }
  run = try column.get(index_at(column, z))
  Material.of(run.material())
}

// The top of the highest solid cell below z.
pub fn floor(column: [Run], z: Int) -> Height? {
  if z <= 0 { return none }
  index = index_at(column, z - 1)
  if index < column.size and column[index].material() != air { return z }
  if index == 0 { none } else { column[index - 1].top() }
}

// The bottom of the lowest solid cell at or above z.
pub fn ceiling(column: [Run], z: Int) -> Height? {
  run = try column.get(index_at(column, z))
  if run.material() == air { run.top() } else { max(z, 0) }
}

// Copies a column into `moved`, raised by `lift` and clipped to the cells in 0..height.
pub fn shift(column: [Run], lift: Int, height: Height, edit moved: List<Run>) {
  moved.clear()
  if height == 0 { return }
  if lift > 0 { extend(edit moved, min(lift, height), air) }
  for run in column[index_at(column, -lift)..] {
    if top_of(moved) == height { break }
    extend(edit moved, min(run.top() + lift, height), run.material())
  }

  drop_top_air(edit moved)
}

// The air above a column's highest span isn't stored.
pub fn drop_top_air(edit column: List<Run>) {
  if column.last()?.material() == air { _ = column.pop() }
}

// Unpacks a column's solid runs.
pub fn spans_of(column: [Run]) -> List<Span> {
  var spans = List<Span>()
  for index, run in column {
    material = Material.of(run.material()) else continue
    spans.push(Span { bottom: bottom_of(column, index), top: run.top(), material })
  }

  spans
}
