// A short column in 16, 32 or 64 bytes, which are at most one cache line, so that it's read with
// one miss and searched with one vector compare.
//
// A line has the same runs as any other column. It's laid out as
//
//     a material for each place | two zero bytes | a 16-bit top for each place
//
// The zeros are the bottom of the first run. The places after the last run hold the sky, which is
// air whose top is above every height, so a search needn't know where the runs end. The last place
// always does, which saves two bytes: its material may be the first zero, and its top's low byte is
// the number of runs.
//
// A line is a plain slice, because the compiler edits a small record in a copy on the stack, and
// stalls as it copies that back. These functions are inlined into loops where its size is a
// constant.

part line_edits, proofs/lines, proofs/line_edits

import ./gravity { Layer, has_same_layers, is_at_rest, is_hanging, is_piled, stacked }
import ./ledger { balance, overwritten, volume, volume_across }
import ./masks {
  bits_between, both, either, end_of_stretch, first_bits, has, highest_bit, lowest_bit, moved_down,
  moved_up, with_bit_if, without, without_bit, without_lowest,
}
import ./outlines { Draft, Level, Outline }
import ./runs {
  Height, Material, Run, Span, air, cell, cells_of_run, end_of, ends_with_solid, is_ceiling,
  is_floor, is_gap, is_listed, is_merged, is_packed, max_height, run_holding, start_of,
}
import ./volumes { Volumes }

// The greatest height that a line can record. A top whose high byte is 255 is the sky's.
pub const line_height = 0xfeff

pub const short = 16
pub const medium = 32
pub const long = 64

// Stands for the size of a column that didn't fit. The first four bytes then say where it is.
const spill_mark = 255

inline fn places(line_size: Size) -> Int { (line_size - 1) / 3 }

inline fn tops_at(line_size: Size) -> Int { line_size - 2 * places(line_size) }

// The most runs that a line can hold: 4, 9 or 20.
pub inline fn capacity(line_size: Size) -> Int { places(line_size) - 1 }

// A short line may be all zeros, which stands for an empty one. So adding lines to a store only
// takes filling them with zeros.
pub inline fn is_blank(line: [u8]) -> Bool {
  proved require form_of(line) is not :broken
  claim if result { form_of(line) == :runs([]) and line.size == short }
  claim result
    or form_of(line) is :spilled(_)
    or (is_sound(line) and form_of(line) == :runs(runs_of(line)))

  line.size == short and line[short - 1] == 0
}

// This includes a blank line.
pub inline fn is_empty(line: [u8]) -> Bool {
  proved require form_of(line) is not :broken
  claim result == (form_of(line) == :runs([]))

  run_count(line) == 0
}

pub inline fn is_spilled(line: [u8]) -> Bool {
  proved require form_of(line) is not :broken
  claim result == (form_of(line) is :spilled(_))

  run_count(line) > capacity(line.size)
}

pub inline fn spill_index(line: [u8]) -> u32 {
  proved require form_of(line) is :spilled(_)
  claim form_of(line) == :spilled(result)

  line.load_le32(0)
}

pub fn spill(edit line: [u8], index: u32) {
  proved require has_line_size(line)
  claim form_of(line) == :spilled(index)

  clear(edit line)
  line.store_le32(0, index)
  set_run_count(edit line, spill_mark)
}

// The rest is only for a line that's neither blank nor spilled.

pub inline fn run_count(line: [u8]) -> Int { line[line.size - 2] }
pub inline fn material(line: [u8], index: Int) -> u8 { line[index] }

pub inline fn top(line: [u8], index: Int) -> Level {
  proved require has_line_size(line) and -1 <= index <= room(line)
  claim result == top_at(line, index)

  line.load_le16(tops_at(line.size) + 2 * index)
}

inline fn bottom(line: [u8], index: Int) -> Level { top(line, index - 1) }

pub inline fn surface(line: [u8]) -> Level {
  proved require is_sound(line)
  claim result == end_of(runs_of(line))

  bottom(line, run_count(line))
}

// The sky's top is still above every height, whatever its low byte is.
inline fn set_run_count(edit line: [u8], count: Int) {
  proved require has_line_size(line) and 0 <= count <= spill_mark
  claim count_of(line) == count and has_same_materials(line, old line)
  claim every k in 0..room(line) { top_at(line, k) == top_at(old line, k) }
  claim (top_at(line, room(line)) > line_height) == (top_at(old line, room(line)) > line_height)

  line[line.size - 2] = u8(count)
}

inline fn set_top(edit line: [u8], index: Int, level: Level) {
  proved require has_line_size(line) and 0 <= index <= room(line)
  claim has_same_materials(line, old line)
  claim every k in 0..room(line) + 1 {
    top_at(line, k) == if k == index { level } else { top_at(old line, k) }
  }

  line.store_le16(tops_at(line.size) + 2 * index, u16(level))
}

inline fn set_run(edit line: [u8], index: Int, level: Level, ink: u8) {
  proved require has_line_size(line) and 0 <= index <= room(line)
  claim every k in 0..tops_start(line) {
    line[k] == if k == index { ink } else { (old line)[k] }
  }

  claim every k in 0..room(line) + 1 {
    top_at(line, k) == if k == index { level } else { top_at(old line, k) }
  }

  set_top(edit line, index, level)
  line[index] = ink
}

pub inline fn clear(edit line: [u8]) {
  proved require has_line_size(line)
  claim is_sound(line) and runs_of(line) == []

  line[..tops_at(line.size)].fill(0)
  line[tops_at(line.size)..].fill(255)
  set_run_count(edit line, 0)
}

pub const empty = cleared()

fn cleared() -> [u8; short] {
  claim is_sound(result) and runs_of(result) == []

  var line = [u8(0); short]
  clear(edit line)
  line
}

pub fn pack(edit line: [u8], column: [Run]) {
  require column.size <= capacity(line.size)
  proved require has_line_size(line) and is_packed(column) and end_of(column) <= line_height
  claim is_sound(line) and runs_of(line) == column

  clear(edit line)
  for index, run in column {
    invariant has_sky_from(line, index)
    invariant every k in 0..index {
      top_at(line, k) == column[k].top() and line[k] == column[k].material()
    }

    set_run(edit line, index, run.top(), run.material())
  }

  set_run_count(edit line, column.size)
}

pub fn unpack(line: [u8], edit column: List<Run>) {
  proved require is_sound(line)
  claim column == runs_of(line)

  column.clear()
  for index in 0..run_count(line) { column.push(Run(top(line, index), material(line, index))) }
}

// Copies a line into a longer one. A spilled one stays spilled.
pub inline fn widen(line: [u8], edit wide: [u8]) {
  proved require (is_sound(line) or form_of(line) is :spilled(_)) and wide.size == long
  claim form_of(wide) == form_of(line)

  count = capacity(line.size)
  clear(edit wide)
  wide[..count].copy_from(line[..count])
  wide[tops_at(wide.size)..][..2 * count].copy_from(line[tops_at(line.size)..][..2 * count])

  set_run_count(edit wide, run_count(line))
  proof if is_sound(line) { holds_runs(wide, runs_of(line)) }
}

// The first place whose top passes a test, which the sky's has to.
inline fn first_top(line: [u8], test: pure fn(u16) -> Bool) -> Int {
  proved require has_line_size(line)
  claim 0 <= result <= room(line) and (result == room(line) or test(u16(top_at(line, result))))
  claim every k in 0..result { not test(u16(top_at(line, k))) }

  var found: u32 = 0
  for k in 0..line.size / 2 {
    invariant every j in 0..32 { has(found, j) == (j < k and test(line.load_le16(2 * j))) }

    found |= if test(line.load_le16(2 * k)) { u32(1) << k } else { 0 }
  }

  passed = moved_down(found, tops_at(line.size) / 2)
  prove every k in 0..room(line) { has(passed, k) == test(u16(top_at(line, k))) }
  proof with_bit_if(passed, room(line), true)
  lowest_bit(passed | (u32(1) << capacity(line.size)))
}

// The index of the run that holds cell z, which may be the sky.
inline fn index_at(line: [u8], z: Level) -> Int {
  proved require is_sound(line) and z <= line_height
  claim result == run_holding(runs_of(line), z)

  first_top(line, level => level > u16(z))
}

// The same for the cell under z, or 0 if there's none.
inline fn index_under(line: [u8], z: Level) -> Int {
  proved require is_sound(line) and z <= line_height
  claim result == run_holding(runs_of(line), z - 1)

  first_top(line, level => level >= u16(z))
}

pub inline fn material_at(line: [u8], z: Int) -> Material? {
  proved require is_sound(line)
  claim (result else air) == cell(runs_of(line), z)

  if z < 0 { return none }
  Material.of(material(line, index_at(line, min(z, line_height))))
}

// The top of the highest solid cell below z.
pub inline fn floor(line: [u8], z: Int) -> Height? {
  proved require is_sound(line)
  claim is_floor(runs_of(line), z, result)

  if z <= 0 { return none }
  below = min(z - 1, line_height)
  index = index_at(line, below)
  level = max(bottom(line, index), (below + 1) * Int(material(line, index) != air))
  if level == 0 { none } else { level }
}

// The bottom of the lowest solid cell at or above z.
pub inline fn ceiling(line: [u8], z: Int) -> Height? {
  proved require is_sound(line)
  claim is_ceiling(runs_of(line), z, result)

  from = z.clamp(0, line_height)
  index = index_at(line, from)
  level = max(from, top(line, index) * Int(material(line, index) == air))
  if level > line_height { none } else { level }
}

pub inline fn spans(line: [u8]) -> List<Span> {
  spec column = runs_of(line)

  proved require is_sound(line)
  claim result == runs.spans_in(column, column.size)

  // Lists that all have one capacity are the quickest to allocate.
  var found = List<Span>(), left = without(first_bits(run_count(line)), gaps(line))
  found.reserve_exact(capacity(line.size))
  spec var done = 0
  while left != 0 {
    invariant 0 <= done <= column.size and found == runs.spans_in(column, done)
    invariant every k in 0..32 { has(left, k) == (done <= k < column.size and line[k] != air) }
    decreases column.size - done

    // The limit changes nothing, but is cheaper than the guards that it removes.
    index = min(lowest_bit(left), capacity(line.size))
    proof runs.gaps_have_no_spans(column, done, index)
    found.push(Span {
      bottom: bottom(line, index),
      top: top(line, index),
      material: material(line, index),
    })

    left = without_lowest(left)
    spec done = index + 1
  }

  found
}

// Draws a line's outline from scratch.
pub inline fn draw_outline(line: [u8], edit outline: Outline) {
  spec column = runs_of(line)

  proved require is_sound(line) and end_of(column) <= outlines.reach_of(outline.shift)
  claim outline.describes(column) and outline.shift == old outline.shift

  outline.surface = surface(line)
  var left = both(first_bits(run_count(line)), gaps(line))
  spec var done = 0
  while left != 0 {
    invariant every k in 0..32 { has(left, k) == (done <= k < column.size and line[k] == air) }
    invariant every z: Int {
      if is_gap(column, z) { outline.marks(z) or has(left, run_holding(column, z)) }
    }

    decreases column.size - done

    index = lowest_bit(left)
    outline.open(bottom(line, index), top(line, index))
    left = without_lowest(left)
    spec done = index + 1
  }
}

// Claims are written in terms of these definitions, which are never compiled.

// A line either holds its column, or says where that is in the pool.
pub spec type Form = runs([Run]) | spilled(Int) | broken

pub spec fn form_of(line: [u8]) -> Form {
  opaque

  claim result is :broken or has_line_size(line)
  claim if is_sound(line) { result == :runs(runs_of(line)) }
  claim if result is :runs(column) { is_packed(column) and column.size <= room(line) }

  if not has_line_size(line) { return :broken }
  if is_sound(line) { return :runs(runs_of(line)) }
  if line.size == short and count_of(line) == 0 and line[short - 1] == 0 { return :runs([]) }
  if count_of(line) != spill_mark or line[line.size - 1] == 0 { return :broken }
  :spilled(line.load_le32(0))
}

// The column that a line holds, just as it's stored.
pub spec fn runs_of(line: [u8]) -> [Run] {
  opaque

  claim result.size == if has_line_size(line) { min(count_of(line), room(line)) } else { 0 }
  claim every k in 0..result.size {
    result[k].top() == top_at(line, k) and result[k].material() == line[k]
  }

  if not has_line_size(line) { return [] }
  range_list(0, min(count_of(line), room(line))).map(k => Run(top_at(line, k), line[k]))
}

// A line that's neither blank nor spilled has a packed column, and then the sky.
pub spec fn is_sound(line: [u8]) -> Bool {
  claim if result {
    has_line_size(line) and is_packed(runs_of(line)) and end_of(runs_of(line)) <= line_height
  }

  has_line_size(line)
    and has_sky_from(line, count_of(line))
    and is_packed(runs_of(line))
    and end_of(runs_of(line)) <= line_height
}

pub spec fn has_line_size(line: [u8]) -> Bool {
  line.size == short or line.size == medium or line.size == long
}

spec fn has_sky_from(line: [u8], count: Int) -> Bool {
  has_line_size(line)
    and 0 <= count <= room(line)
    and (every k in count..tops_start(line) { line[k] == air })
    and every k in count..room(line) + 1 { top_at(line, k) > line_height }
}

spec fn has_same_materials(line: [u8], before: [u8]) -> Bool {
  has_line_size(line)
    and line.size == before.size
    and every k in 0..tops_start(line) { line[k] == before[k] }
}

pub spec fn room(line: [u8]) -> Int {
  if line.size == short { 4 } else if line.size == medium { 9 } else { 20 }
}

spec fn tops_start(line: [u8]) -> Int { line.size - 2 * room(line) - 2 }

spec fn count_of(line: [u8]) -> u8 { line.get(line.size - 2) else 0 }

spec fn top_at(line: [u8], index: Int) -> Int {
  claim 0 <= result <= 0xffff

  at = tops_start(line) + 2 * index
  Int(line.get(at) else 0) + 256 * Int(line.get(at + 1) else 0)
}
