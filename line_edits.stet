// Edits a line in place. Runs are picked out by masks, in which bit k stands for run k.
//
// An edit returns false if the line has no room for it. It may have done and counted a part by
// then, which is harmless, since making the same edit again only changes the cells that are left.
part of lines

// A bit for each material, which is small enough to be looked up for all of a line's runs at once.
pub type MaterialSet { bits: [u8; 32] }

pub fn MaterialSet.of(materials: [Material]) -> MaterialSet {
  var bits = [u8(0); 32]
  for material in materials { bits[material >> 3] |= u8(1) << (material & 7) }
  MaterialSet { bits }
}

inline fn MaterialSet.has(self, material: u8) -> Bool {
  bit: [u8; 8] = [1, 2, 4, 8, 16, 32, 64, 128]
  (@bits[material >> 3] & bit[material & 7]) != 0
}

pub type Outcome = untouched | edited | no_room

inline fn first_bits(count: Int) -> u32 { (u32(1) << count) - 1 }

inline fn Line.runs_where(self, test: fn(u8) -> Bool) -> u32 {
  // The materials are all in the second half, which is the size of a vector.
  var found: u32 = 0
  for k in 0..n / 2 {
    found |= if test(@bytes[n / 2 + k]) { u32(1) << k } else { 0 }
  }

  (found >> (2 * @places() - n / 2)) & first_bits(@places())
}

// This includes the sky.
inline fn Line.gaps(self) -> u32 { @runs_where(material => material == air) }

// Visits the bottom and the top of each gap that's under the surface.
pub inline fn Line.each_gap(self, visit: fn(Level, Level)) {
  var left = @gaps() & first_bits(@size())
  while left != 0 {
    visit(@bottom(left.trailing_zeros()), @top(left.trailing_zeros()))
    left &= left - 1
  }
}

// The runs that have cells in from..to, which mustn't be empty.
inline fn Line.runs_in(self, from: Level, to: Level) -> u32 {
  (u32(2) << @index_at(to - 1)) - (u32(1) << @index_at(from))
}

// Fills the air in from..to, which mustn't be empty.
pub inline fn Line.fill(
  edit self,
  from: Level,
  to: Level,
  material: Material,
  edit filled: Volumes,
) -> Bool {
  surface = @surface()
  gaps = @gaps() & first_bits(@size())
  if gaps != 0 and not @change(gaps & @runs_in(from, to), from, to, material, edit filled) {
    return false
  }

  if to <= surface { return true }
  if from > surface {
    size = @size()
    if size + 2 > @capacity() { return false }
    @set_run(size, from, air)
    @set_size(size + 1)
  }

  if not @pile(to, material) { return false }
  filled.add(air, to - max(from, surface))
  true
}

// Continues the column up to `top`, which has to be above its surface.
pub inline fn Line.pile(edit self, top: Level, material: Material) -> Bool {
  size = @size()
  index = size - Int((size > 0) & (@material(max(size - 1, 0)) == material))
  if index >= @capacity() { return false }
  @set_run(index, top, material)
  @set_size(index + 1)
  true
}

// Changes the solid cells in from..to, which mustn't be empty.
pub inline fn Line.paint(
  edit self,
  from: Level,
  to: Level,
  material: Material,
  protected: MaterialSet,
  edit covered: Volumes,
) -> Bool {
  chosen = @runs_where(was => (was != air) & (was != material) & (not protected.has(was)))
  @change(chosen & @runs_in(from, to), from, to, material, edit covered)
}

// Removes the cells in from..to, which mustn't be empty. It may count the air there too.
pub inline fn Line.cut(
  edit self,
  from: Level,
  to: Level,
  protected: MaterialSet,
  edit removed: Volumes,
) -> Bool {
  (under, over) = (@index_at(max(from - 1, 0)), @index_at(to))
  near = (u32(2) << over) - (u32(1) << under)
  spared = @runs_where(material => protected.has(material))
  if (near & spared) != 0 or under + usual_reach > @places() or @size() + 2 > @capacity() {
    hint.cold_path()
    return @change(@runs_in(from, to) & ~(spared | @gaps()), from, to, air, edit removed)
  }

  // Counting a fixed number of runs, of which some lose nothing, saves a branch that's hard to
  // predict.
  var bottom = from
  for step in 0..usual_reach {
    top = min(@top(under + step), to)
    removed.add(@material(under + step), top - bottom)
    bottom = top
  }

  for index in under + usual_reach..over + 1 {
    top = min(@top(index), to)
    removed.add(@material(index), top - bottom)
    bottom = top
  }

  @put(under, over, from, to, air)
}

// The most runs that a cut usually reaches, with the sky.
const usual_reach = 4

// Gives a material to the cells that the chosen runs have in from..to. It goes from the top down,
// so that the runs which are still to do keep their places.
inline fn Line.change(
  edit self,
  chosen: u32,
  from: Level,
  to: Level,
  material: u8,
  edit changed: Volumes,
) -> Bool {
  var left = chosen
  while left != 0 {
    index = left.bit_width() - 1
    (bottom, top, was) = (max(@bottom(index), from), min(@top(index), to), @material(index))
    under = index - Int((index > 0) & (bottom == @bottom(index)))
    over = index + Int(top == @top(index))
    if not @put(under, over, bottom, top, material) { return false }
    changed.add(was, top - bottom)
    left ^= u32(1) << index
  }

  true
}

// Makes from..to all of one material, or changes nothing if there's no room. `under` and `over` are
// the runs that hold the cells just outside that range. Only air may be put in the sky.
inline fn Line.put(edit self, under: Int, over: Int, from: Level, to: Level, material: u8) -> Bool {
  keeps_under = (from > 0) & (@material(under) != material)
  joins_over = @material(over) == material

  // The new run goes at `index`, and is followed by the old ones that are over it.
  index = under + Int(keeps_under)
  growth = index + 1 - (over + Int(joins_over))
  size = @size() + growth
  if size > @capacity() { return false }

  top = max(to, @top(over) * Int(joins_over))
  @move_runs(index, growth)
  @set_top(under, from)
  @set_run(index, top, material)
  @set_size(size)
  true
}

// Has each place from `first` on take the run that's `distance` places before it, in one shuffle.
// The last place has to hold the sky, which fills those that are left empty.
inline fn Line.move_runs(edit self, first: Int, distance: Int) {
  (start, step) = (u8(first), u8.wrap(distance))
  materials_at = 2 * @places()
  var moved = [u8(0); n]
  for at in 0..n {
    is_top = at < materials_at
    place = u8.wrap(if is_top { at / 2 } else { at - materials_at })
    last = u8(if is_top { materials_at - 1 } else { 3 * @places() - 1 })
    offset = step +% (step & if is_top { 255 } else { 0 })
    source = min(u8(at) -% if place >= start { offset } else { 0 }, last)
    moved[at] = @bytes[source & u8(n - 1)]
  }

  // Assigning the whole array would have the compiler make every edit to a copy on the stack.
  for at in 0..n { @bytes[at] = moved[at] }
}

// Lowers the tops of the runs from..to.
inline fn Line.lower_runs(edit self, from: Int, to: Int, distance: Level) {
  (first, end, fall) = (u16(from), u16(to), u16(distance))
  var tops = [u16(0); 32]
  for k in 0..n / 2 {
    tops[k] = @bytes.load_le16(2 * k) -% if (u16(k) >= first) & (u16(k) < end) { fall } else { 0 }
  }

  for k in 0..n / 2 { @bytes.store_le16(2 * k, tops[k]) }
}

// Lets the loose runs come to rest, from the ground up. It counts the cells that fall, all as air.
pub inline fn Line.settle(
  edit self,
  loose: MaterialSet,
  edit fallen: Volumes,
  edit opened: Slabs,
) -> Outcome {
  var loose_runs = @runs_where(material => loose.has(material))
  var hanging = loose_runs & (@gaps() << 1)
  if hanging == 0 { return :untouched }
  while hanging != 0 {
    // The loose runs first..end fall together, through the gap that's under them.
    first = hanging.trailing_zeros()
    end = ((loose_runs + (u32(1) << first)) & ~loose_runs).trailing_zeros()
    (floor, bottom, top) = (@bottom(first - 1), @top(first - 1), @top(end - 1))
    var size = @size()
    if @material(end) != air {
      // They leave a new gap, under the fixed run that's above them.
      if size == @capacity() { return :no_room }
      @move_runs(end, 1)
      @set_run(end, top, air)
      (size, loose_runs, hanging) = (size + 1, loose_runs << 1, hanging << 1)
    }

    // The gap goes, and so does the run under it, if what lands there is of the same material.
    gone = 1 + Int(@material(max(first - 2, 0)) == @material(first))
    @lower_runs(first, end, bottom - floor)
    @move_runs(first - gone, -gone)
    @set_size(size - gone)
    fallen.add(air, top - bottom)
    opened.add(bottom, top)
    (loose_runs, hanging) = (loose_runs >> gone, (hanging & (hanging - 1)) >> gone)
  }

  :edited
}
