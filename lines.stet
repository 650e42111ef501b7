// A short column in 16, 32 or 64 bytes, which are at most one cache line, so that it's read with
// one miss and searched with one vector compare.
//
// A line has the same runs as any other column. Their 16-bit tops come first, then their materials,
// and the last byte is their number. The places after the last run, of which there's always one,
// hold the sky: air whose top is above every height. So a search needn't look at the number.
//
// A line is a plain slice, because the compiler edits a small record in a copy on the stack, and
// stalls as it copies that back. These functions are inlined into loops where its size is a
// constant.

part line_edits

import masks
import ./outlines { Level, Sketch }
import ./runs {
  Height, Material, Run, Span, air, drop_top_air, extend, is_merged, is_packed, top_of,
}
import ./volumes { Volumes }

const sky = 0xffff

// The greatest height that a line can record.
pub const line_height = sky - 1

pub const short = 16
pub const medium = 32
pub const long = 64

// Stands for the size of a column that didn't fit. The first four bytes then say where it is.
const spill_mark = 255

inline fn places(line_size: Size) -> Int { (line_size - 1) / 3 }

// The most runs that a line can hold: 4, 9 or 20.
pub inline fn capacity(line_size: Size) -> Int { places(line_size) - 1 }

pub inline fn is_spilled(line: [u8]) -> Bool { run_count(line) > capacity(line.size) }

pub inline fn spill_index(line: [u8]) -> u32 { line.load_le32(0) }

pub fn spill(edit line: [u8], index: u32) {
  line.store_le32(0, index)
  set_run_count(edit line, spill_mark)
}

// The rest is only for a line that isn't spilled.

pub inline fn run_count(line: [u8]) -> Int { line[line.size - 1] }
pub inline fn top(line: [u8], index: Int) -> Level { line.load_le16(2 * index) }
pub inline fn material(line: [u8], index: Int) -> u8 { line[2 * places(line.size) + index] }

// This has no branch, since which way it went would be hard to predict.
inline fn bottom(line: [u8], index: Int) -> Level { top(line, max(index - 1, 0)) * Int(index > 0) }

pub inline fn surface(line: [u8]) -> Level { bottom(line, run_count(line)) }

inline fn set_run_count(edit line: [u8], count: Int) { line[line.size - 1] = u8(count) }

inline fn set_top(edit line: [u8], index: Int, level: Level) {
  line.store_le16(2 * index, u16(level))
}

inline fn set_run(edit line: [u8], index: Int, level: Level, ink: u8) {
  set_top(edit line, index, level)
  line[2 * places(line.size) + index] = ink
}

pub inline fn clear(edit line: [u8]) {
  tops_size = 2 * places(line.size)
  line[..tops_size].fill(0xff)
  line[tops_size..].fill(0)
}

pub fn pack(edit line: [u8], column: [Run]) {
  require column.size <= capacity(line.size)

  clear(edit line)
  for index, run in column { set_run(edit line, index, run.top(), run.material()) }
  set_run_count(edit line, column.size)
}

pub fn unpack(line: [u8], edit column: List<Run>) {
  claim is_packed(column)

  column.clear()
  for index in 0..run_count(line) {
    invariant is_merged(column)

    if top(line, index) <= top_of(column) { panic("a line's runs are out of order") }
    extend(edit column, top(line, index), material(line, index))
  }

  drop_top_air(edit column)
}

// Copies a line into a longer one. A spilled one stays spilled.
pub inline fn widen(line: [u8], edit wide: [u8]) {
  count = places(line.size)
  clear(edit wide)
  wide[..2 * count].copy_from(line[..2 * count])
  wide[2 * places(wide.size)..][..count].copy_from(line[2 * count..][..count])
  set_run_count(edit wide, run_count(line))
}

// The index of the run that holds cell z, which may be the sky.
inline fn index_at(line: [u8], z: Level) -> Int {
  level = u16(z)
  var above: u32 = 0
  for k in 0..line.size / 2 {
    above |= if line.load_le16(2 * k) > level { u32(1) << k } else { 0 }
  }

  (above | (u32(1) << capacity(line.size))).trailing_zeros()
}

pub inline fn material_at(line: [u8], z: Int) -> Material? {
  if z < 0 { return none }
  Material.of(material(line, index_at(line, min(z, line_height))))
}

// The top of the highest solid cell below z.
pub inline fn floor(line: [u8], z: Int) -> Height? {
  if z <= 0 { return none }
  below = min(z - 1, line_height)
  index = index_at(line, below)
  level = max(bottom(line, index), (below + 1) * Int(material(line, index) != air))
  if level == 0 { none } else { level }
}

// The bottom of the lowest solid cell at or above z.
pub inline fn ceiling(line: [u8], z: Int) -> Height? {
  from = z.clamp(0, line_height)
  index = index_at(line, from)
  level = max(from, top(line, index) * Int(material(line, index) == air))
  if level == sky { none } else { level }
}

pub inline fn spans(line: [u8]) -> List<Span> {
  // With these copies, no index needs a test, and the first run needn't be treated apart.
  var edges = [u16(0); 64], materials = [air; 64]
  for k in 0..line.size / 2 { edges[k + 1] = line.load_le16(2 * k) }
  for k in 0..line.size / 2 { materials[k] = line[line.size / 2 + k] }
  skipped = 2 * places(line.size) - line.size / 2

  var left = first_bits(run_count(line)) & ~gaps(line)
  List.filled_by(left.count_ones(), _ => {
    index = left.trailing_zeros()
    left = u32.wrap(masks.clear_first_set_bit(left))
    Span { bottom: edges[index], top: edges[index + 1], material: materials[skipped + index] }
  })
}

// Draws a line's outline from scratch.
pub inline fn outline(line: [u8], edit sketch: Sketch) {
  sketch.set_surface(surface(line))
  var left = first_bits(run_count(line)) & gaps(line)
  while left != 0 {
    index = left.trailing_zeros()
    sketch.open(bottom(line, index), top(line, index))
    left &= left - 1
  }
}
