// The packed form of one column, and how to read it.
//
// A column is a list of runs, from the ground up. A run only records its top, and starts where the
// one below it ends, so two can't overlap. Gaps are runs of air, and all is air above the last run.

part proofs/runs

// A run has 24 bits for its top, and 8 for what it's made of.
pub const max_height = (1 << 24) - 1
pub const air: u8 = 0

pub type Height = Int where 0 <= it <= max_height
pub type Material = u8 where it != air

pub data Run { bits: u32 }

// The cells from bottom up to, but not including, top.
pub data Span { bottom: Height, top: Height, material: Material }

pub fn Run.new(top: Height, material: u8) -> Run {
  claim result.top() == top and result.material() == material

  Run { bits: u32(top * 256 + material) }
}

pub fn Run.top(self) -> Height { Int(@bits / 256) }
pub fn Run.material(self) -> u8 { u8(@bits % 256) }

// A table that says of each material whether it's in the list.
pub fn table_of(materials: [Material]) -> [Bool; 256] {
  claim every material: u8 { result[material] == is_listed(materials, material) }

  var listed = [false; 256]
  for material in materials { listed[material] = true }
  listed
}

// The height at which the run with this index starts, or would if it were added.
pub fn bottom_of(column: [Run], index: Int) -> Height {
  if index == 0 { 0 } else { column[index - 1].top() }
}

// The height at which the last run ends.
pub fn top_of(column: [Run]) -> Height { bottom_of(column, column.size) }

// Continues a column up to `top`, by lengthening its last run if that's of the same material.
pub fn extend(edit column: List<Run>, top: Height, material: u8) {
  proved require is_merged(column) and top > end_of(column)
  claim is_merged(column) and end_of(column) == top
  claim column.size > 0 and column[column.size - 1].material() == material
  claim every z: Int {
    cell(column, z) == if end_of(old column) <= z < top { material } else { cell(old column, z) }
  }

  claim solids(column) == solids(old column) + solid_cells(material, top - end_of(old column))

  if edit column.last() is some(last) and last.material() == material {
    last = Run(top, material)
  } else {
    column.push(Run(top, material))
  }
}

// The index of the run that holds cell z, or the column's size if z is above them all.
pub fn index_at(column: [Run], z: Int) -> Size {
  claim result <= column.size
  claim if is_merged(column) { result == run_holding(column, z) }

  column.partition_point(run => run.top() <= z)
}

pub fn material_at(column: [Run], z: Int) -> Material? {
  claim if is_merged(column) { (result else air) == cell(column, z) }

  if z < 0 { return none }
  run = try column.get(index_at(column, z))
  Material.of(run.material())
}

// The top of the highest solid cell below z.
pub fn floor(column: [Run], z: Int) -> Height? {
  proved require is_packed(column)
  claim is_floor(column, z, result)

  if z <= 0 { return none }
  index = index_at(column, z - 1)
  if index < column.size and column[index].material() != air { return z }
  if index == 0 { none } else { column[index - 1].top() }
}

// The bottom of the lowest solid cell at or above z.
pub fn ceiling(column: [Run], z: Int) -> Height? {
  proved require is_packed(column)
  claim is_ceiling(column, z, result)

  run = try column.get(index_at(column, z))
  if run.material() == air { run.top() } else { max(z, 0) }
}

// Copies a column into `moved`, raised by `lift` and clipped to the cells in 0..height.
pub fn shift(column: [Run], lift: Int, height: Height, edit moved: List<Run>) {
  proved require is_packed(column) and -(1 << 32) <= lift <= 1 << 32
  claim is_packed(moved) and end_of(moved) <= height
  claim every z in 0..height { cell(moved, z) == cell(column, z - lift) }

  moved.clear()
  if height == 0 { return }
  if lift > 0 { extend(edit moved, min(lift, height), air) }
  for index in index_at(column, -lift)..column.size {
    invariant end_of(moved) == min(max(start_of(column, index) + lift, 0), height)
    invariant every z in 0..end_of(moved) { cell(moved, z) == cell(column, z - lift) }

    if top_of(moved) == height { break }
    extend(edit moved, min(column[index].top() + lift, height), column[index].material())
  }

  drop_top_air(edit moved)
}

// The air above a column's highest span isn't stored.
pub fn drop_top_air(edit column: List<Run>) {
  proved require is_merged(column)
  claim is_packed(column) and column.is_prefix_of(old column)
  claim every z: Int { cell(column, z) == cell(old column, z) }

  if column.last()?.material() == air { _ = column.pop() }
}

// The number of cells in which two columns differ.
pub fn difference(column: [Run], other: [Run]) -> Int {
  proved require is_packed(column) and is_packed(other)
  claim result == differing_cells(column, other, max_height) and (result == 0) == (column == other)

  proof no_cell_differs(column, other, max_height)
  proof same_cells(column, other)

  // Most columns that are put back haven't changed.
  if column == other { return 0 }
  sky = Run(max_height, air)
  var column_at = 0, other_at = 0, bottom = 0, count = 0
  while column_at < column.size or other_at < other.size {
    invariant column_at >= 0 and other_at >= 0 and 0 <= bottom <= max_height
    invariant min(column_at, column.size) == run_holding(column, bottom)
    invariant min(other_at, other.size) == run_holding(other, bottom)
    invariant count == differing_cells(column, other, bottom)

    (ours, theirs) = (column.get(column_at) else sky, other.get(other_at) else sky)
    top = min(ours.top(), theirs.top())
    proof differing_across(column, other, bottom, top, ours.material(), theirs.material())
    if ours.material() != theirs.material() { count += top - bottom }
    column_at += Int(ours.top() == top)
    other_at += Int(theirs.top() == top)
    bottom = top
  }

  proof differing_across(column, other, bottom, max_height, air, air)
  count
}

// Unpacks a column's solid runs.
pub fn spans_of(column: [Run]) -> List<Span> {
  claim result == spans_in(column, column.size)

  var spans = List<Span>()
  spans.reserve_exact(column.size)
  for index, run in column {
    material = Material.of(run.material()) else continue
    spans.push(Span { bottom: bottom_of(column, index), top: run.top(), material })
  }

  spans
}

// Claims are written in terms of these definitions, which are never compiled.

// No run is empty or out of order, and no two that touch are of the same material.
pub spec fn is_merged(column: [Run]) -> Bool {
  (every j in 0..column.size {
    column[j].top() > 0 and every i in 0..j { column[i].top() < column[j].top() }
  }) and every i in 1..column.size { column[i - 1].material() != column[i].material() }
}

// The form that every stored column has. There's only one for any cells.
pub spec fn is_packed(column: [Run]) -> Bool {
  is_merged(column) and (column.size == 0 or column[column.size - 1].material() != air)
}

// No span is empty or overlaps the one before, and two that touch are of different materials.
pub spec fn are_tidy(spans: [Span]) -> Bool {
  (every span in spans { span.bottom < span.top }) and every i in 1..spans.size {
    spans[i - 1].top < spans[i].bottom
      or (spans[i - 1].top == spans[i].bottom and spans[i - 1].material != spans[i].material)
  }
}

// What some spans have at height z.
pub spec fn material_in(spans: [Span], z: Int) -> u8 {
  last = spans.last() else return air
  if last.bottom <= z < last.top { last.material } else { material_in(spans[..spans.size - 1], z) }
}

// The solid ones among a column's first runs.
pub spec fn spans_in(column: [Run], count: Int) -> [Span] {
  run = column.get(count - 1) else return []
  below = spans_in(column, count - 1)
  material = Material.of(run.material()) else return below
  below + [Span { bottom: start_of(column, count - 1), top: run.top(), material }]
}

// Whether `level` is the top of the highest solid cell below z, or none if there isn't one.
pub spec fn is_floor(column: [Run], z: Int, level: Height?) -> Bool {
  (if level is some(top) { top <= z and cell(column, top - 1) != air })
    and every at in (level else 0)..z { cell(column, at) == air }
}

// Whether `level` is the bottom of the lowest solid cell at or above z, or none if there isn't one.
pub spec fn is_ceiling(column: [Run], z: Int, level: Height?) -> Bool {
  (if level is some(bottom) { bottom >= z and cell(column, bottom) != air })
    and every at in z..(level else max_height) { cell(column, at) == air }
}

pub spec fn start_of(column: [Run], index: Int) -> Int {
  if 0 < index <= column.size { column[index - 1].top() } else { 0 }
}

pub spec fn end_of(column: [Run]) -> Int { start_of(column, column.size) }

pub spec fn run_holding(column: [Run], z: Int) -> Int {
  claim 0 <= result <= column.size
  claim result == 0 or column[result - 1].top() <= z
  claim result == column.size or z < column[result].top()

  last = column.last() else return 0
  if last.top() <= z { column.size } else { run_holding(column[..column.size - 1], z) }
}

// What a column has at height z.
pub spec fn cell(column: [Run], z: Int) -> u8 {
  index = run_holding(column, z)
  if z >= 0 and index < column.size { column[index].material() } else { air }
}

// The number of cells below `height` in which two columns differ, counted one at a time.
pub spec fn differing_cells(column: [Run], other: [Run], height: Int) -> Int {
  claim 0 <= result <= max(height, 0)

  if height <= 0 { return 0 }
  differs = cell(column, height - 1) != cell(other, height - 1)
  differing_cells(column, other, height - 1) + Int(differs)
}

// Whether a column has another's cells, up to a height.
pub spec fn has_cells_of(column: [Run], other: [Run], height: Int) -> Bool {
  every z in 0..height { cell(column, z) == cell(other, z) }
}

// Whether cell z is air that has something solid above it.
pub spec fn is_gap(column: [Run], z: Int) -> Bool {
  0 <= z < end_of(column) and cell(column, z) == air
}

pub spec fn is_listed(materials: [Material], material: u8) -> Bool {
  any listed in materials { listed == material }
}

pub spec fn spliced(column: [Run], from: Int, to: Int, patch: [Run]) -> [Run] {
  if 0 <= from <= to <= column.size { column[..from] + patch + column[to..] } else { column }
}

// A column's solid cells from the ground up, without the gaps between them.
pub spec fn solids(column: [Run]) -> [u8] {
  last = column.last() else return []
  below = column[..column.size - 1]
  solids(below) + solid_cells(last.material(), last.top() - end_of(below))
}

// The same for those below `height`, taken one at a time.
pub spec fn solids_below(column: [Run], height: Int) -> [u8] {
  if height <= 0 { return [] }
  solids_below(column, height - 1) + solid_cells(cell(column, height - 1), 1)
}

pub spec fn solid_cells(material: u8, count: Int) -> [u8] {
  if material == air or count <= 0 { [] } else { repeated_byte(material, count) }
}
