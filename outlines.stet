// Two and a half bytes about each column, which answer most floors and ceilings: those that are
// asked in the sky or in solid rock. A world's outlines fit in the processor's cache, where its
// lines don't.
import ./runs { Height, Run, air, bottom_of, cell, end_of, is_gap, is_packed, start_of, top_of }

pub type Level = Int where 0 <= it <= 0xffff

// A terrain's height is cut into at most 64 slabs, each 2^shift cells thick.
pub type SlabShift = Int where 0 <= it <= 10

type Slab = Int where 0 <= it < 64

pub fn slab_shift(height: Level) -> SlabShift {
  claim height <= reach_of(result)

  u32(max(height - 1, 0) / 64).bit_width()
}

const all_slabs = u64.max_value()

// A column's surface, and a bit for each slab in which it may have a gap.
pub data Outline { surface: Level = 0, hollows: u64 = 0, shift: SlabShift }

// Whether cell z is known to be either solid or in the sky.
pub inline fn Outline.decides(self, z: Level) -> Bool {
  claim result == (z >= @surface or not @marks(z))

  slab = Slab(max(min(z, @surface - 1), 0) >> @shift)
  ((@hollows >> slab) & u64(z < @surface)) == 0
}

// It has to decide the cell under z.
pub inline fn Outline.floor(self, z: Int) -> Height? {
  level = min(z, @surface)
  if level > 0 { level } else { none }
}

// It has to decide cell z.
pub inline fn Outline.ceiling(self, z: Level) -> Height? {
  if z < @surface { z } else { none }
}

// Records that there may be a gap in from..to, which mustn't be empty.
pub inline fn Outline.open(edit self, from: Level, to: Level) {
  proved require from < to <= reach_of(@shift)
  claim @surface == old @surface and @shift == old @shift
  claim every z: Int {
    if (old self).marks(z) or from <= z < to { @marks(z) }
  }

  @hollows = joined(@hollows, slabs_of(from, to, @shift))
}

inline fn slabs_of(from: Level, to: Level, shift: SlabShift) -> u64 {
  proved require from < to <= reach_of(shift)
  claim every z in from..to { is_marked(result, shift, z) }

  slabs_between(Slab(from >> shift), Slab((to - 1) >> shift))
}

inline fn slabs_between(first: Slab, last: Slab) -> u64 {
  claim every slab in 0..64 { has_slab(result, slab) == (first <= slab <= last) }

  (all_slabs <<% first) & (all_slabs >> (63 - last))
}

inline fn joined(hollows: u64, others: u64) -> u64 {
  claim every slab in 0..64 {
    has_slab(result, slab) == (has_slab(hollows, slab) or has_slab(others, slab))
  }

  hollows | others
}

// What an edit does to the outlines of a few columns in a row: the new surface of the one that it's
// on, and a range that has every gap that it has made in any of them.
pub data Draft { surface: Level? = none, gaps_from: Level = 0xffff, gaps_to: Level = 0 }

pub inline fn Draft.open(edit self, from: Level, to: Level) {
  (@gaps_from, @gaps_to) = (min(@gaps_from, from), max(@gaps_to, to))
}

// Finding a longer column's gaps would take time that an edit to a few of its spans shouldn't.
const most_runs_to_read = 64

pub fn Outline.of_runs(column: [Run], shift: SlabShift) -> Outline {
  proved require is_packed(column) and end_of(column) <= min(reach_of(shift), 0xffff)
  claim result.describes(column) and result.shift == shift

  var outline = Outline { surface: top_of(column), shift }
  if column.size > most_runs_to_read { return Outline { ..outline, hollows: all_slabs } }
  for index, run in column {
    invariant every z in 0..start_of(column, index) { cell(column, z) != air or outline.marks(z) }

    if run.material() == air { outline.open(bottom_of(column, index), run.top()) }
  }

  outline
}

// Neighbors mostly have their gaps in the same slabs, so this many columns share one set of them.
const group_size = 16

// The outlines of some columns. A slab stays marked when its gaps are filled, which only costs a
// query the time to look at the runs.
pub type Outlines { surfaces: List<u16>, hollows: List<u64>, pub readonly shift: SlabShift }
  claim @hollows.size == (@surfaces.size + group_size - 1) / group_size

// Makes the outlines of empty columns.
pub fn Outlines.new(count: Size, shift: SlabShift) -> Outlines {
  claim result.count() == count and result.shift == shift

  Outlines {
    surfaces: List.filled(count, u16(0)),
    hollows: List.filled(count.ceil_div(group_size), u64(0)),
    shift,
  }
}

// Adds the outlines of empty columns.
pub fn Outlines.grow(edit self, count: Size) {
  claim @count() == (old self).count() + count and @shift == old @shift
  claim every index in 0..@count() { @at(index).widens((old self).at(index)) }

  @surfaces.grow_by(count, 0)
  @hollows.grow_to(@surfaces.size.ceil_div(group_size), 0)
}

pub fn Outlines.count(self) -> Size { @surfaces.size }

pub inline fn Outlines.get(self, index: Int) -> Outline? {
  claim result == if 0 <= index < @count() { some(@at(index)) } else { none }

  surface = try @surfaces.get(index)
  Outline { surface, hollows: @hollows[index / group_size], shift: @shift }
}

pub inline fn Outlines.surfaces_of(self, from: Int, count: Int) -> edit [u16] {
  @surfaces[from..][..count]
}

// Records the gaps of a draft for each of the columns first..=last.
pub inline fn Outlines.open(edit self, first: Int, last: Int, draft: Draft) {
  proved require 0 <= first <= last + 1 <= @count() and draft.gaps_to <= reach_of(@shift)
  proved require first <= last or draft.gaps_to == 0
  claim @count() == (old self).count() and @shift == old @shift
  claim every index in 0..@count() { @at(index).widens((old self).at(index)) }
  claim every index in 0..@count(), z in draft.gaps_from..draft.gaps_to {
    if first <= index <= last { @at(index).marks(z) }
  }

  if draft.gaps_from >= draft.gaps_to { return }
  slabs = slabs_of(draft.gaps_from, draft.gaps_to, @shift)
  for group in first / group_size..last / group_size + 1 {
    @hollows[group] = joined(@hollows[group], slabs)
  }
}

// Sets a column's surface, and adds to its hollows.
pub inline fn Outlines.update(edit self, index: Int, outline: Outline) {
  proved require 0 <= index < @count() and outline.shift == @shift
  claim @count() == (old self).count() and @shift == old @shift
  claim @at(index).widens(outline)
  claim every z: Int {
    if (old self).at(index).marks(z) { @at(index).marks(z) }
  }

  claim every other in 0..@count() { other == index or @at(other).widens((old self).at(other)) }

  @surfaces[index] = u16(outline.surface)
  if outline.hollows != 0 {
    @hollows[index / group_size] = joined(@hollows[index / group_size], outline.hollows)
  }
}

// The highest surface of the columns from..to.
pub simd fn Outlines.peak(self, from: Int, to: Int) -> Level {
  proved require 0 <= from <= to <= @count()
  claim every index in from..to { @at(index).surface <= result }

  var highest: u16 = 0
  for surface in @surfaces[from..to] { highest = max(highest, surface) }

  highest
}

// Starts loading the outlines at both ends of from..to.
pub inline fn Outlines.prefetch(self, from: Int, to: Int) {
  proved require from >= 0 and to >= 0

  @surfaces.prefetch(from)
  @surfaces.prefetch(to - 1)
  @hollows.prefetch(from / group_size)
}

pub fn Outlines.byte_size(self) -> Size { @surfaces.size * 2 + @hollows.size * 8 }

// Claims are written in terms of these definitions, which are never compiled.

// It has the column's surface, and has marked each of its gaps.
pub spec fn Outline.describes(self, column: [Run]) -> Bool {
  @surface == end_of(column) and every z: Int {
    if is_gap(column, z) { @marks(z) }
  }
}

pub spec fn Outline.marks(self, z: Int) -> Bool { is_marked(@hollows, @shift, z) }

// It has the same surface as another, and all of its marks.
pub spec fn Outline.widens(self, other: Outline) -> Bool {
  @surface == other.surface and every z: Int {
    if other.marks(z) { @marks(z) }
  }
}

// The height of all 64 slabs.
pub spec fn reach_of(shift: SlabShift) -> Int { 64 << shift }

// Nothing is vouched for above the last slab.
spec fn is_marked(hollows: u64, shift: SlabShift, z: Int) -> Bool {
  z >= 0 and (z >> shift >= 64 or has_slab(hollows, z >> shift))
}

spec fn has_slab(hollows: u64, slab: Int) -> Bool {
  opaque

  claim if 0 <= slab < 64 {
    (hollows != 0 or not result) and (hollows != all_slabs or result)
  }

  0 <= slab < 64 and (hollows >> slab) & 1 == 1
}

pub spec fn Outlines.at(self, index: Int) -> Outline {
  Outline {
    surface: @surfaces.get(index) else 0,
    hollows: @hollows.get(index / group_size) else 0,
    shift: @shift,
  }
}

// The draft has noted an edit of one column from `before` to `after`, which went no higher than
// `reach` or the old surface.
pub spec fn Draft.has_noted(self, earlier: Draft, before: [Run], after: [Run], reach: Int) -> Bool {
  limit = max(end_of(before), reach)
  end_of(after) <= limit
    and (if @surface is some(level) and level == end_of(after) {
      true
    } else {
      @surface == earlier.surface and end_of(after) == end_of(before)
    })
    and @gaps_from <= earlier.gaps_from
    and earlier.gaps_to <= @gaps_to <= max(earlier.gaps_to, limit)
    and @has_gaps(before, after)
}

pub spec fn Draft.has_gaps(self, before: [Run], after: [Run]) -> Bool {
  every z: Int {
    if is_gap(after, z) and not is_gap(before, z) { @gaps_from <= z < @gaps_to }
  }
}
