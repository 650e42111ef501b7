// A short column in n bytes, which are at most one cache line, so that it's read with one miss and
// searched with one vector compare.
//
// A line has the same runs as any other column. Their 16-bit tops come first, then their materials,
// and the last byte is their number. The places after the last run, of which there's always
// one, hold the sky: air whose top is above every height. So a search needn't look at the number.
part line_edits

import hint
import ./outlines { Slabs }
import ./volumes { Volumes }
import ./runs {
  Height, Material, Run, Span, air, drop_top_air, extend, is_merged, is_packed, top_of,
}

// The greatest height that a line can record.
pub const line_height = sky - 1
const sky = 0xffff

pub type Level = Int where 0 <= it <= sky

// n is 16, 32 or 64.
pub type Line<n> { bytes: [u8; n] }

// Stands for the size of a column that didn't fit. The first four bytes then say where it is.
const spill_mark: u8 = 255

pub inline fn Line.new() -> Line<n> {
  var line = Line<n> { bytes: [0; n] }
  for index in 0..line.places() { line.set_top(index, sky) }
  line
}

inline fn Line.places(self) -> Int { (n - 1) / 3 }

// The most runs that it can hold.
pub inline fn Line.capacity(self) -> Int { @places() - 1 }

pub inline fn Line.is_spilled(self) -> Bool { @size() > @capacity() }

pub fn Line.spill_index(self) -> u32 { @bytes.load_le32(0) }

pub inline fn Line.spilled(index: u32) -> Line<n> {
  var line = Line<n>.new()
  line.bytes.store_le32(0, index)
  line.bytes[n - 1] = spill_mark
  line
}

// The rest is only for a line that isn't spilled.

pub inline fn Line.size(self) -> Int { @bytes[n - 1] }
pub inline fn Line.top(self, index: Int) -> Level { @bytes.load_le16(2 * index) }
pub inline fn Line.material(self, index: Int) -> u8 { @bytes[2 * @places() + index] }

// This has no branch, since a wrong guess would hold up the cache misses of the queries that
// follow.
inline fn Line.bottom(self, index: Int) -> Level { @top(max(index - 1, 0)) * Int(index > 0) }

pub inline fn Line.surface(self) -> Level { @bottom(@size()) }

inline fn Line.set_size(edit self, size: Int) { @bytes[n - 1] = u8(size) }
inline fn Line.set_top(edit self, index: Int, top: Level) { @bytes.store_le16(2 * index, u16(top)) }

inline fn Line.set_run(edit self, index: Int, top: Level, material: u8) {
  @set_top(index, top)
  @bytes[2 * @places() + index] = material
}

// The column has to fit.
pub fn Line.pack(edit self, column: [Run]) {
  require column.size <= @capacity()

  self = Line<n>.new()
  for index, run in column { @set_run(index, run.top(), run.material()) }
  @set_size(column.size)
}

pub fn Line.unpack(self, edit column: List<Run>) {
  claim is_packed(column)

  column.clear()
  for index in 0..@size() {
    invariant is_merged(column)

    top = @top(index)
    if top <= top_of(column) { panic("a line's runs are out of order") }
    extend(edit column, top, @material(index))
  }

  drop_top_air(edit column)
}

// The same column in a longer line. A spilled one stays spilled.
pub inline fn Line.widened<n, m>(self) -> Line<m> {
  var wide = Line<m>.new()
  tops_size = 2 * @places()
  materials_at = 2 * wide.places()
  wide.bytes[..tops_size].copy_from(@bytes[..tops_size])
  wide.bytes[materials_at..materials_at + @places()].copy_from(@bytes[tops_size..3 * @places()])
  wide.bytes[m - 1] = @bytes[n - 1]
  wide
}

// The index of the run that holds cell z, or the size if z is above them all.
inline fn Line.index_at(self, z: Level) -> Int {
  level = u16(z)
  var above: u32 = 0
  for k in 0..n / 2 {
    above |= if @bytes.load_le16(2 * k) > level { u32(1) << k } else { 0 }
  }

  (above | (u32(1) << @capacity())).trailing_zeros()
}

pub inline fn Line.material_at(self, z: Int) -> Material? {
  if z < 0 { return none }
  Material.of(@material(@index_at(min(z, line_height))))
}

// The top of the highest solid cell below z.
pub inline fn Line.floor(self, z: Int) -> Height? {
  if z <= 0 { return none }
  below = min(z - 1, line_height)
  index = @index_at(below)
  level = max(@bottom(index), (below + 1) * Int(@material(index) != air))
  if level == 0 { none } else { level }
}

// The bottom of the lowest solid cell at or above z.
pub inline fn Line.ceiling(self, z: Int) -> Height? {
  from = z.clamp(0, line_height)
  index = @index_at(from)
  level = max(from, @top(index) * Int(@material(index) == air))
  if level == sky { none } else { level }
}

pub fn Line.spans(self) -> List<Span> {
  var spans = List<Span>(), bottom: Level = 0
  spans.reserve(@size())
  for index in 0..@size() {
    top = @top(index)
    if Material.of(@material(index)) is some(material) {
      spans.push(Span { bottom, top, material })
    }

    bottom = top
  }

  spans
}
