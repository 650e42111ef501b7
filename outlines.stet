// Four bytes about a column, which answer most floors and ceilings: those that are asked in the sky
// or in solid rock. A world's outlines fit in the processor's cache, where its lines don't.
import ./runs { Height, Run, air, bottom_of, top_of }

pub type Level = Int where 0 <= it <= 0xffff

// A terrain's height is cut into at most 16 slabs, each 2^shift cells thick.
pub type SlabShift = Int where 0 <= it <= 12

type Slab = Int where 0 <= it < 16

pub fn slab_shift(height: Level) -> SlabShift { u32(max(height - 1, 0) / 16).bit_width() }

// Every gap under the surface is in the slabs that `hollows` has a bit for. They may have been
// filled since, which only costs a query the time to look at the runs.
pub type Outline { pub readonly surface: u16, hollows: u16 }

pub fn Outline.new() -> Outline { Outline { surface: 0, hollows: 0 } }

// Whether cell z is known to be either solid or in the sky.
pub inline fn Outline.decides(self, z: Level, shift: SlabShift) -> Bool {
  hollows = u32(@hollows) * u32(z < @surface)
  ((hollows >> (min(z, @surface) >> shift)) & 1) == 0
}

// It has to decide the cell under z.
pub inline fn Outline.floor(self, z: Int) -> Height? {
  level = min(z, @surface)
  if level > 0 { level } else { none }
}

// It has to decide cell z.
pub inline fn Outline.ceiling(self, z: Level) -> Height? {
  if z < @surface { z } else { none }
}

// An outline that's being changed, as its column is.
pub type Sketch { pub readonly outline: Outline, shift: SlabShift }

pub inline fn Sketch.new(outline: Outline, shift: SlabShift) -> Sketch { Sketch { outline, shift } }

pub inline fn Sketch.set_surface(edit self, level: Level) { @outline.surface = u16(level) }

// Records that there may be a gap in from..to, which mustn't be empty.
pub inline fn Sketch.open(edit self, from: Level, to: Level) {
  @outline.hollows |= u16((2 << Slab((to - 1) >> @shift)) - (1 << Slab(from >> @shift)))
}

// Finding a longer column's gaps would take time that an edit to a few of its spans shouldn't.
const most_runs_to_read = 64

pub fn Outline.of_runs(column: [Run], shift: SlabShift) -> Outline {
  surface = u16(top_of(column))
  if column.size > most_runs_to_read { return Outline { surface, hollows: 0xffff } }
  var sketch = Sketch(Outline { surface, hollows: 0 }, shift)
  for index, run in column {
    if run.material() == air { sketch.open(bottom_of(column, index), run.top()) }
  }

  sketch.outline
}

// Follows an edit to a column's runs, and only looks for their gaps if it may have made any.
pub fn Outline.redraw(edit self, column: [Run], shift: SlabShift, has_new_gaps: Bool) {
  if has_new_gaps { self = Outline.of_runs(column, shift) } else { @surface = u16(top_of(column)) }
}
