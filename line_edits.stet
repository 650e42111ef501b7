// Edits a line in place. Runs are picked out by masks, in which bit k stands for run k.
//
// An edit returns false if the line has no room for it. It may have done and counted a part by
// then, which is harmless, since making the same edit again only changes the cells that are left.
part of lines

// A bit for each material, which is small enough to be looked up for all of a line's runs at once.
pub type MaterialSet { bits: [u8; 32] }

pub fn MaterialSet.of(materials: [Material]) -> MaterialSet {
  var bits = [u8(0); 32]
  for material in materials { bits[material >> 3] |= u8(1) << (material & 7) }
  MaterialSet { bits }
}

inline fn MaterialSet.has(self, material: u8) -> Bool {
  bit: [u8; 8] = [1, 2, 4, 8, 16, 32, 64, 128]
  (@bits[material >> 3] & bit[material & 7]) != 0
}

inline fn first_bits(count: Int) -> u32 { (u32(1) << count) - 1 }

inline fn Line.runs_where(self, test: fn(u8) -> Bool) -> u32 {
  // The materials are all in the second half, which is the size of a vector.
  var found: u32 = 0
  for k in 0..n / 2 {
    found |= if test(@bytes[n / 2 + k]) { u32(1) << k } else { 0 }
  }

  (found >> (2 * @capacity() - n / 2)) & first_bits(@size())
}

inline fn Line.gaps(self) -> u32 { @runs_where(material => material == air) }

// The runs that have cells in from..to, which mustn't be empty.
inline fn Line.runs_in(self, from: Level, to: Level) -> u32 {
  first_bits(min(@index_at(to - 1) + 1, @size())) & ~first_bits(@index_at(from))
}

// Fills the air in from..to, which mustn't be empty.
pub inline fn Line.fill(
  edit self,
  from: Level,
  to: Level,
  material: Material,
  edit filled: Volumes,
) -> Bool {
  surface = @surface()
  gaps = @gaps()
  if gaps != 0 and not @change(gaps & @runs_in(from, to), from, to, material, edit filled) {
    return false
  }

  if to <= surface { return true }
  if from > surface {
    size = @size()
    if size + 2 > @capacity() { return false }
    @set_run(size, from, air)
    @set_size(size + 1)
  }

  if not @pile(to, material) { return false }
  filled.add(air, to - max(from, surface))
  true
}

// Continues the column up to `top`, which has to be above its surface.
pub inline fn Line.pile(edit self, top: Level, material: Material) -> Bool {
  size = @size()
  index = size - Int((size > 0) & (@material(max(size - 1, 0)) == material))
  if index >= @capacity() { return false }
  @set_run(index, top, material)
  @set_size(index + 1)
  true
}

// Changes the solid cells in from..to, which mustn't be empty.
pub inline fn Line.paint(
  edit self,
  from: Level,
  to: Level,
  material: Material,
  protected: MaterialSet,
  edit covered: Volumes,
) -> Bool {
  chosen = @runs_where(was => (was != air) & (was != material) & (not protected.has(was)))
  @change(chosen & @runs_in(from, to), from, to, material, edit covered)
}

// Removes the cells in from..to, which mustn't be empty.
pub inline fn Line.cut(
  edit self,
  from: Level,
  to: Level,
  protected: MaterialSet,
  edit removed: Volumes,
) -> Bool {
  reached = @runs_in(from, to)
  solid = reached & ~@gaps()
  if solid == 0 { return true }
  spared = reached & @runs_where(material => protected.has(material))
  if spared != 0 or @size() + 2 > @capacity() {
    return @change(solid & ~spared, from, to, air, edit removed)
  }

  // Usually all that's reached can go at once.
  var left = solid
  while left != 0 {
    index = left.trailing_zeros()
    removed.add(@material(index), min(@top(index), to) - max(@bottom(index), from))
    left &= left - 1
  }

  @put(from, to, air)
}

// Gives a material to the cells that the chosen runs have in from..to. It goes from the top down,
// so that the runs which are still to do keep their places.
inline fn Line.change(
  edit self,
  chosen: u32,
  from: Level,
  to: Level,
  material: u8,
  edit changed: Volumes,
) -> Bool {
  var left = chosen
  while left != 0 {
    index = left.bit_width() - 1
    (bottom, top, was) = (max(@bottom(index), from), min(@top(index), to), @material(index))
    if not @put(bottom, top, material) { return false }
    changed.add(was, top - bottom)
    left ^= u32(1) << index
  }

  true
}

// Makes from..to all of one material, or changes nothing if there's no room. The range has to start
// under the surface, and only air may reach above it.
inline fn Line.put(edit self, from: Level, to: Level, material: u8) -> Bool {
  size = @size()
  under = @index_at(max(from - 1, 0))
  over = @index_at(to)
  is_solid_over = over < size
  joins_under = (from == 0) | (@material(under) == material)
  joins_over = @material(over) * u8(is_solid_over) == material

  // The new run goes at `index`, and is followed by the old ones from `rest` on. Air that joins the
  // sky isn't counted in the size.
  index = under + Int(not joins_under)
  rest = over + Int(joins_over)
  growth = index + 1 - rest
  if max(size + growth, index + 1) > @capacity() { return false }

  top = max(to, @top(over) * Int(joins_over))
  @move_runs(index + 1, growth)
  @set_top(under, from)
  @set_run(index, top, material)
  @set_size(size + growth)
  true
}

// Has each place from `first` on take the run that's `distance` places before it, in one shuffle.
inline fn Line.move_runs(edit self, first: Int, distance: Int) {
  (start, step) = (u8(first), u8.wrap(distance))
  materials_at = 2 * @capacity()
  var moved = [u8(0); n]
  for at in 0..n {
    place = if at < materials_at { u8(at / 2) } else { u8.wrap(at - materials_at) }
    bytes = if at < materials_at { step +% step } else { step }
    source = u8(at) -% if place >= start { bytes } else { 0 }
    moved[at] = @bytes[source & u8(n - 1)]
  }

  @bytes = moved
}

// Lets the loose runs come to rest, and returns the number of cells that fell. It always has room.
pub inline fn Line.settle(edit self, loose: MaterialSet) -> Int {
  gaps = @gaps()
  if gaps == 0 { return 0 }
  loose_runs = @runs_where(material => loose.has(material))
  hanging = loose_runs & (gaps << 1)
  if hanging == 0 { return 0 }

  // The runs are written back from the first gap that's filled, and never overtake those being
  // read.
  first = hanging.trailing_zeros()
  var size = first - 1, level = @bottom(size), bottom = @top(size), fallen = 0
  var beneath = @material(max(size - 1, 0))
  for index in first..@size() {
    (top, material) = (@top(index), @material(index))
    if ((loose_runs >> index) & 1) != 0 {
      if level < bottom { fallen += top - bottom }
      level += top - bottom
      size += Int(material != beneath)
      @set_run(size - 1, level, material)
      beneath = material
    } else if material != air {
      if level < bottom {
        @set_run(size, bottom, air)
        size += 1
      }

      @set_run(size, top, material)
      (size, level, beneath) = (size + 1, top, material)
    }

    bottom = top
  }

  @set_size(size)
  fallen
}
