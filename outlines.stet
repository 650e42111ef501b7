// Two and a half bytes about each column, which answer most floors and ceilings: those that are
// asked in the sky or in solid rock. A world's outlines fit in the processor's cache, where its
// lines don't.
import ./runs { Height, Run, air, bottom_of, top_of }

pub type Level = Int where 0 <= it <= 0xffff

// A terrain's height is cut into at most 64 slabs, each 2^shift cells thick.
pub type SlabShift = Int where 0 <= it <= 10

type Slab = Int where 0 <= it < 64

pub fn slab_shift(height: Level) -> SlabShift { u32(max(height - 1, 0) / 64).bit_width() }

const all_slabs = u64.max_value()

// A column's surface, and a bit for each slab in which it may have a gap.
pub data Outline { surface: Level = 0, hollows: u64 = 0, shift: SlabShift }

// Whether cell z is known to be either solid or in the sky.
pub inline fn Outline.decides(self, z: Level) -> Bool {
  slab = Slab(max(min(z, @surface - 1), 0) >> @shift)
  ((@hollows >> slab) & u64(z < @surface)) == 0
}

// It has to decide the cell under z.
pub inline fn Outline.floor(self, z: Int) -> Height? {
  level = min(z, @surface)
  if level > 0 { level } else { none }
}

// It has to decide cell z.
pub inline fn Outline.ceiling(self, z: Level) -> Height? {
  if z < @surface { z } else { none }
}

// Records that there may be a gap in from..to, which mustn't be empty.
pub inline fn Outline.open(edit self, from: Level, to: Level) {
  @hollows |= slabs_of(from, to, @shift)
}

inline fn slabs_of(from: Level, to: Level, shift: SlabShift) -> u64 {
  (all_slabs <<% Slab(from >> shift)) & (all_slabs >> (63 - Slab((to - 1) >> shift)))
}

// What an edit does to the outlines of a few columns in a row: the new surface of the one that it's
// on, and a range that has every gap that it has made in any of them.
pub data Draft { surface: Level? = none, gaps_from: Level = 0xffff, gaps_to: Level = 0 }

pub inline fn Draft.open(edit self, from: Level, to: Level) {
  (@gaps_from, @gaps_to) = (min(@gaps_from, from), max(@gaps_to, to))
}

// Finding a longer column's gaps would take time that an edit to a few of its spans shouldn't.
const most_runs_to_read = 64

pub fn Outline.of_runs(column: [Run], shift: SlabShift) -> Outline {
  var outline = Outline { surface: top_of(column), shift }
  if column.size > most_runs_to_read { return Outline { ..outline, hollows: all_slabs } }
  for index, run in column {
    if run.material() == air { outline.open(bottom_of(column, index), run.top()) }
  }

  outline
}

// Neighbors mostly have their gaps in the same slabs, so this many columns share one set of them.
const group_size = 16

// The outlines of some columns. A slab stays marked when its gaps are filled, which only costs a
// query the time to look at the runs.
pub type Outlines { surfaces: List<u16>, hollows: List<u64>, pub readonly shift: SlabShift }

// Makes the outlines of empty columns.
pub fn Outlines.new(count: Size, shift: SlabShift) -> Outlines {
  Outlines {
    surfaces: List.filled(count, u16(0)),
    hollows: List.filled(count.ceil_div(group_size), u64(0)),
    shift,
  }
}

pub inline fn Outlines.get(self, index: Int) -> Outline? {
  surface = try @surfaces.get(index)
  Outline { surface, hollows: @hollows[index / group_size], shift: @shift }
}

pub inline fn Outlines.surfaces_of(self, from: Int, count: Int) -> edit [u16] {
  @surfaces[from..][..count]
}

// Records the gaps of a draft for each of the columns first..=last.
pub inline fn Outlines.open(edit self, first: Int, last: Int, draft: Draft) {
  if draft.gaps_from >= draft.gaps_to { return }
  slabs = slabs_of(draft.gaps_from, draft.gaps_to, @shift)
  for edit hollows in @hollows[first / group_size..last / group_size + 1] { hollows |= slabs }
}

// Sets a column's surface, and adds to its hollows.
pub inline fn Outlines.update(edit self, index: Int, outline: Outline) {
  @surfaces[index] = u16(outline.surface)
  if outline.hollows != 0 { @hollows[index / group_size] |= outline.hollows }
}

// The highest surface of the columns from..to.
pub simd fn Outlines.peak(self, from: Int, to: Int) -> Level {
  var highest: u16 = 0
  for surface in @surfaces[from..to] { highest = max(highest, surface) }
  highest
}

// Starts loading the outlines at both ends of from..to.
pub inline fn Outlines.prefetch(self, from: Int, to: Int) {
  @surfaces.prefetch(from)
  @surfaces.prefetch(to - 1)
  @hollows.prefetch(from / group_size)
}

pub fn Outlines.byte_size(self) -> Size { @surfaces.size * 2 + @hollows.size * 8 }
