// A short column in 16, 32 or 64 bytes, which are at most one cache line, so that it's read with
// one miss and searched with one vector compare.
//
// A line has the same runs as any other column. It's laid out as
//
//     a material for each place | two zero bytes | a 16-bit top for each place
//
// The zeros are the bottom of the first run. The places after the last run hold the sky, which is
// air whose top is above every height, so a search needn't know where the runs end. The last place
// always does, which saves two bytes: its material may be the first zero, and its top's low byte is
// the number of runs.
//
// A line is a plain slice, because the compiler edits a small record in a copy on the stack, and
// stalls as it copies that back. These functions are inlined into loops where its size is a
// constant.

part line_edits

import ./outlines { Draft, Level, Outline }
import ./runs { Height, Material, Run, Span, air, drop_top_air, extend, is_packed, top_of }
import ./volumes { Volumes }

// The greatest height that a line can record. A top whose high byte is 255 is the sky's.
pub const line_height = 0xfeff

pub const short = 16
pub const medium = 32
pub const long = 64

// Stands for the size of a column that didn't fit. The first four bytes then say where it is.
const spill_mark = 255

inline fn places(line_size: Size) -> Int { (line_size - 1) / 3 }

inline fn tops_at(line_size: Size) -> Int { line_size - 2 * places(line_size) }

// The most runs that a line can hold: 4, 9 or 20.
pub inline fn capacity(line_size: Size) -> Int { places(line_size) - 1 }

// A short line may be all zeros, which stands for an empty one. So a new terrain writes to none of
// its memory, and the system only provides the pages that are edited.
pub inline fn is_blank(line: [u8]) -> Bool { line.size == short and line[short - 1] == 0 }

pub inline fn is_spilled(line: [u8]) -> Bool { run_count(line) > capacity(line.size) }

pub inline fn spill_index(line: [u8]) -> u32 { line.load_le32(0) }

pub fn spill(edit line: [u8], index: u32) {
  clear(edit line)
  line.store_le32(0, index)
  set_run_count(edit line, spill_mark)
}

// The rest is only for a line that's neither blank nor spilled.

pub inline fn run_count(line: [u8]) -> Int { line[line.size - 2] }
pub inline fn material(line: [u8], index: Int) -> u8 { line[index] }

pub inline fn top(line: [u8], index: Int) -> Level {
  line.load_le16(tops_at(line.size) + 2 * index)
}

inline fn bottom(line: [u8], index: Int) -> Level { top(line, index - 1) }
pub inline fn surface(line: [u8]) -> Level { bottom(line, run_count(line)) }

inline fn set_run_count(edit line: [u8], count: Int) { line[line.size - 2] = u8(count) }

inline fn set_top(edit line: [u8], index: Int, level: Level) {
  line.store_le16(tops_at(line.size) + 2 * index, u16(level))
}

inline fn set_run(edit line: [u8], index: Int, level: Level, ink: u8) {
  set_top(edit line, index, level)
  line[index] = ink
}

pub inline fn clear(edit line: [u8]) {
  line[..tops_at(line.size)].fill(0)
  line[tops_at(line.size)..].fill(255)
  set_run_count(edit line, 0)
}

pub const empty = cleared()

fn cleared() -> [u8; short] {
  var line = [u8(0); short]
  clear(edit line)
  line
}

pub fn pack(edit line: [u8], column: [Run]) {
  require column.size <= capacity(line.size)

  clear(edit line)
  for index, run in column { set_run(edit line, index, run.top(), run.material()) }
  set_run_count(edit line, column.size)
}

pub fn unpack(line: [u8], edit column: List<Run>) {
  claim is_packed(column)

  column.clear()
  for index in 0..run_count(line) {
    if top(line, index) <= top_of(column) { panic("a line's runs are out of order") }
    extend(edit column, top(line, index), material(line, index))
  }

  drop_top_air(edit column)
}

// Copies a line into a longer one. A spilled one stays spilled.
pub inline fn widen(line: [u8], edit wide: [u8]) {
  count = capacity(line.size)
  clear(edit wide)
  wide[..count].copy_from(line[..count])
  wide[tops_at(wide.size)..][..2 * count].copy_from(line[tops_at(line.size)..][..2 * count])
  set_run_count(edit wide, run_count(line))
}

// The first place whose top passes a test, which the sky's has to.
inline fn first_top(line: [u8], test: fn(u16) -> Bool) -> Int {
  var found: u32 = 0
  for k in 0..line.size / 2 {
    found |= if test(line.load_le16(2 * k)) { u32(1) << k } else { 0 }
  }

  ((found >> (tops_at(line.size) / 2)) | (u32(1) << capacity(line.size))).trailing_zeros()
}

// The index of the run that holds cell z, which may be the sky.
inline fn index_at(line: [u8], z: Level) -> Int { first_top(line, level => level > u16(z)) }

// The same for the cell under z, or 0 if there's none.
inline fn index_under(line: [u8], z: Level) -> Int { first_top(line, level => level >= u16(z)) }

pub inline fn material_at(line: [u8], z: Int) -> Material? {
  if z < 0 { return none }
  Material.of(material(line, index_at(line, min(z, line_height))))
}

// The top of the highest solid cell below z.
pub inline fn floor(line: [u8], z: Int) -> Height? {
  if z <= 0 { return none }
  below = min(z - 1, line_height)
  index = index_at(line, below)
  level = max(bottom(line, index), (below + 1) * Int(material(line, index) != air))
  if level == 0 { none } else { level }
}

// The bottom of the lowest solid cell at or above z.
pub inline fn ceiling(line: [u8], z: Int) -> Height? {
  from = z.clamp(0, line_height)
  index = index_at(line, from)
  level = max(from, top(line, index) * Int(material(line, index) == air))
  if level > line_height { none } else { level }
}

pub inline fn spans(line: [u8]) -> List<Span> {
  // Lists that all have one capacity are the quickest to allocate.
  var found = List<Span>(), left = first_bits(run_count(line)) & ~gaps(line)
  found.reserve_exact(capacity(line.size))
  while left != 0 {
    index = left.trailing_zeros()
    found.push(Span {
      bottom: bottom(line, index),
      top: top(line, index),
      material: material(line, index),
    })

    left &= left - 1
  }

  found
}

// Draws a line's outline from scratch.
pub inline fn draw_outline(line: [u8], edit outline: Outline) {
  outline.surface = surface(line)
  var left = first_bits(run_count(line)) & gaps(line)
  while left != 0 {
    index = left.trailing_zeros()
    outline.open(bottom(line, index), top(line, index))
    left &= left - 1
  }
}
