// Four bytes about a column, which answer most floors and ceilings: those that are asked in the sky
// or in solid rock. A world's outlines fit in the processor's cache, where its lines don't.
import ./lines { Level, Line }
import ./runs { Height, Run, air, bottom_of, top_of }

// A terrain's height is cut into at most 16 slabs, each 2^shift cells thick. This is a set of them.
pub type Slabs { shift: Shift, bits: u32 }

type Shift = Int where 0 <= it <= 12

// Makes an empty set, for a terrain of this height.
pub fn Slabs.new(height: Level) -> Slabs {
  Slabs { shift: u32(max(height - 1, 0) / 16).bit_width(), bits: 0 }
}

// Adds the slabs that have any of the cells from..to, of which there's at least one.
pub inline fn Slabs.add(edit self, from: Level, to: Level) {
  @bits |= (u32(2) << ((to - 1) >> @shift)) - (u32(1) << (from >> @shift))
}

// Every gap under the surface is in the slabs that `hollows` has a bit for. They may have been
// filled since, which only costs a query the time to look at the runs.
pub type Outline { pub readonly surface: u16 = 0, hollows: u16 = 0 }

// Finding a longer column's gaps would take time that an edit to a few of its spans shouldn't.
const most_runs_to_read = 64

// `empty` is the terrain's empty set of slabs.
pub fn Outline.of_runs(column: [Run], empty: Slabs) -> Outline {
  surface = u16(top_of(column))
  if column.size > most_runs_to_read { return Outline { surface, hollows: 0xffff } }
  var hollows = empty
  for index, run in column {
    if run.material() == air { hollows.add(bottom_of(column, index), run.top()) }
  }

  Outline { surface, hollows: u16(hollows.bits) }
}

pub inline fn Outline.of_line<n>(line: Line<n>, empty: Slabs) -> Outline {
  var hollows = empty
  line.each_gap((from, to) => hollows.add(from, to))
  Outline { surface: u16(line.surface()), hollows: u16(hollows.bits) }
}

// The outline after an edit, which made no air under the surface but in `opened`.
pub inline fn Outline.edited(self, surface: Level, opened: Slabs) -> Outline {
  Outline { surface: u16(surface), hollows: @hollows | u16(opened.bits) }
}

// Whether cell z is known to be either solid or in the sky.
pub inline fn Outline.decides(self, z: Level, slabs: Slabs) -> Bool {
  hollows = u32(@hollows) * u32(z < @surface)
  ((hollows >> (min(z, @surface) >> slabs.shift)) & 1) == 0
}

// It has to decide the cell under z.
pub inline fn Outline.floor(self, z: Int) -> Height? {
  level = min(z, @surface)
  if level > 0 { level } else { none }
}

// It has to decide cell z.
pub inline fn Outline.ceiling(self, z: Level) -> Height? {
  if z < @surface { z } else { none }
}
