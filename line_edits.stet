// Edits a line in place, and keeps its outline up to date. Runs are picked out by
// masks, in which bit k stands for run k.
//
// An edit returns false if the line has no room for it. It may have done and counted a part by
// then, which is harmless, since making the same edit again only changes the cells that are left.
part of lines

// A bit for each material, which is small enough to be looked up for all of a line's runs at once.
pub type MaterialSet { bits: [u8; 32] }

pub fn MaterialSet.of(materials: [Material]) -> MaterialSet {
  var bits = [u8(0); 32]
  for listed in materials { bits[listed >> 3] |= u8(1) << (listed & 7) }
  MaterialSet { bits }
}

inline fn MaterialSet.has(self, was: u8) -> Bool {
  bit: [u8; 8] = [1, 2, 4, 8, 16, 32, 64, 128]
  (@bits[was >> 3] & bit[was & 7]) != 0
}

inline fn first_bits(count: Int) -> u32 { (u32(1) << count) - 1 }

// The bits from `first` to `last`, with both.
inline fn bits_between(first: Int, last: Int) -> u32 { (u32(2) << last) - (u32(1) << first) }

inline fn runs_where(line: [u8], test: fn(u8) -> Bool) -> u32 {
  var found: u32 = 0
  for k in 0..line.size / 2 {
    found |= if test(line[k]) { u32(1) << k } else { 0 }
  }

  found & first_bits(places(line.size))
}

// This includes the sky.
inline fn gaps(line: [u8]) -> u32 { runs_where(line, was => was == air) }

// The runs that have cells in from..to, which mustn't be empty.
inline fn runs_in(line: [u8], from: Level, to: Level) -> u32 {
  bits_between(index_at(line, from), index_under(line, to))
}

// Fills the air in from..to, which mustn't be empty.
pub inline fn fill(
  edit line: [u8],
  from: Level,
  to: Level,
  ink: Material,
  edit filled: Volumes,
  edit draft: Draft,
) -> Bool {
  ground = surface(line)
  holes = gaps(line) & first_bits(run_count(line))
  if holes != 0
      and not change(edit line, holes & runs_in(line, from, to), from, to, ink, edit filled) {
    return false
  }

  if to <= ground { return true }
  if from > ground {
    count = run_count(line)
    if count + 2 > capacity(line.size) { return false }
    set_run(edit line, count, from, air)
    set_run_count(edit line, count + 1)
    draft.open(ground, from)
  }

  if not pile(edit line, to, ink, edit draft) { return false }
  filled.add(air, to - max(from, ground))
  true
}

// Continues the column up to `level`, which has to be above its surface.
pub inline fn pile(edit line: [u8], level: Level, ink: Material, edit draft: Draft) -> Bool {
  count = run_count(line)

  // In an empty line, this looks at the sky.
  index = count - Int(material(line, max(count - 1, 0)) == ink)
  if index >= capacity(line.size) { return false }
  set_run(edit line, index, level, ink)
  set_run_count(edit line, index + 1)
  draft.surface = level
  true
}

// Changes the solid cells in from..to, which mustn't be empty.
pub inline fn paint(
  edit line: [u8],
  from: Level,
  to: Level,
  ink: Material,
  protected: MaterialSet,
  edit covered: Volumes,
) -> Bool {
  chosen = runs_where(line, was => (was != air) & (was != ink) & (not protected.has(was)))
  change(edit line, chosen & runs_in(line, from, to), from, to, ink, edit covered)
}

// The most runs that a cut usually reaches, with the sky.
const usual_reach = 4

// Removes the cells in from..to, which mustn't be empty. It may count the air there too.
pub inline fn cut(
  edit line: [u8],
  from: Level,
  to: Level,
  protected: MaterialSet,
  edit removed: Volumes,
  edit draft: Draft,
) -> Bool {
  (under, over) = (index_under(line, from), index_at(line, to))
  count = run_count(line)
  spared = runs_where(line, was => protected.has(was))
  draft.open(from, to)
  if from == 0
      or (bits_between(under, over) & spared) != 0
      or under + usual_reach > places(line.size)
      or count + 2 > capacity(line.size) {
    chosen = runs_in(line, from, to) & ~(spared | gaps(line))
    fits = change(edit line, chosen, from, to, air, edit removed)
    draft.surface = surface(line)
    return fits
  }

  // Counting a fixed number of runs, of which some lose nothing, saves a branch that's hard to
  // predict.
  var reached = from
  for step in 0..usual_reach {
    level = min(top(line, under + step), to)
    removed.add_part(material(line, under + step), level - reached)
    reached = level
  }

  for index in under + usual_reach..over + 1 {
    level = min(top(line, index), to)
    removed.add_part(material(line, index), level - reached)
    reached = level
  }

  removed.add_to_total(to - from)

  // Reading the surface afterward would have to wait for the shuffle.
  stump = from * Int(material(line, under) != air)
  draft.surface = max(stump, bottom(line, if over == count { under } else { count }))
  put(edit line, under, over, from, to, air)
}

// Gives a material to the cells that the chosen runs have in from..to. It goes from the top down,
// so that the runs which are still to do keep their places.
inline fn change(
  edit line: [u8],
  chosen: u32,
  from: Level,
  to: Level,
  ink: u8,
  edit changed: Volumes,
) -> Bool {
  var left = chosen
  for _ in 0..chosen.count_ones() {
    index = left.bit_width() - 1
    (low, high) = (max(bottom(line, index), from), min(top(line, index), to))
    under = index - Int((index > 0) & (low == bottom(line, index)))
    over = index + Int(high == top(line, index))
    was = material(line, index)
    if not put(edit line, under, over, low, high, ink) { return false }
    changed.add(was, high - low)
    left ^= u32(1) << index
  }

  true
}

// Makes from..to all of one material, or changes nothing if there's no room. `under` and `over` are
// the runs that hold the cells just outside that range. Only air may be put in the sky.
inline fn put(edit line: [u8], under: Int, over: Int, from: Level, to: Level, ink: u8) -> Bool {
  keeps_under = (from > 0) & (material(line, under) != ink)
  joins_over = material(line, over) == ink

  // The new run goes at `index`, and is followed by the old ones that are over it.
  index = under + Int(keeps_under)
  growth = index + 1 - (over + Int(joins_over))
  count = run_count(line) + growth
  if count > capacity(line.size) { return false }

  level = max(to, top(line, over) * Int(joins_over))
  move_runs(edit line, index, growth)
  set_top(edit line, under, from)
  set_run(edit line, index, level, ink)
  set_run_count(edit line, count)
  true
}

// Lets the loose runs come to rest, from the ground up. It counts the cells that fall, all as air.
pub inline fn settle(
  edit line: [u8],
  loose: MaterialSet,
  edit fallen: Volumes,
  edit draft: Draft,
) -> Bool {
  var loose_runs = runs_where(line, was => loose.has(was))
  var hanging = loose_runs & (gaps(line) << 1)
  while hanging != 0 {
    // The loose runs first..end fall together, through the gap that's under them.
    first = hanging.trailing_zeros()
    end = ((loose_runs + (u32(1) << first)) & ~loose_runs).trailing_zeros()
    (low, high) = (top(line, first - 1), top(line, end - 1))
    distance = low - bottom(line, first - 1)
    var count = run_count(line)
    if end == count {
      draft.surface = high - distance
    } else {
      draft.open(high - distance, high)
      if material(line, end) != air {
        // They leave a new gap, under the fixed run that's above them.
        if count == capacity(line.size) { return false }
        move_runs(edit line, end, 1)
        set_run(edit line, end, high, air)
        (count, loose_runs, hanging) = (count + 1, loose_runs << 1, hanging << 1)
      }
    }

    // The gap goes, and so does the run under it, if what lands there is of the same material.
    gone = 1 + Int(material(line, max(first - 2, 0)) == material(line, first))
    lower_runs(edit line, first, end, distance)
    move_runs(edit line, first - gone, -gone)
    set_run_count(edit line, count - gone)
    fallen.add(air, high - low)
    (loose_runs, hanging) = (loose_runs >> gone, (hanging & (hanging - 1)) >> gone)
  }

  true
}

// Lowers the tops of the runs from..to.
inline fn lower_runs(edit line: [u8], from: Int, to: Int, distance: Level) {
  skipped = tops_at(line.size) / 2
  (first, end, fall) = (u16(skipped + from), u16(skipped + to), u16(distance))
  for k in 0..line.size / 2 {
    line.store_le16(
      2 * k,
      line.load_le16(2 * k) -% if (u16(k) >= first) & (u16(k) < end) { fall } else { 0 },
    )
  }
}

// Has each place from `first` on take the run that's `distance` places before it. The last place
// holds the sky, which fills those that are left empty.
inline fn move_runs(edit line: [u8], first: Int, distance: Int) {
  (start, step) = (u8(first), u8.wrap(distance))
  if line.size == long {
    shuffle<long>(edit line, start, step)
  } else if line.size == medium {
    shuffle<medium>(edit line, start, step)
  } else {
    shuffle<short>(edit line, start, step)
  }
}

// All that depends on `at` alone is worked out by the compiler, which leaves a few instructions.
inline fn shuffle<n>(edit line: [u8], first: u8, distance: u8) {
  var was = [u8(0); n], moved = [u8(0); n]
  for at in 0..n { was[at] = line[at] }
  for at in 0..n {
    is_top = at >= tops_at(n)
    place = u8.wrap(if is_top { (at - tops_at(n)) / 2 } else { at })
    last = u8(if is_top { n - 1 } else { capacity(n) })
    step = if place >= first { distance } else { 0 }
    source = u8(at) -% step -% (step & if is_top { 255 } else { 0 })
    moved[at] = was[min(source, last) & u8(n - 1)]
  }

  for at in 0..n { line[at] = moved[at] }
}
