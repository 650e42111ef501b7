// Edits a line in place, and keeps its outline up to date. Runs are picked out by
// masks, in which bit k stands for run k.
//
// An edit returns false if the line has no room for it. It may have done and counted a part by
// then, which is harmless, since making the same edit again only changes the cells that are left.
part of lines

// A bit for each material, which is small enough to be looked up for all of a line's runs at once.
pub type MaterialSet { bits: [u8; 32] }

pub fn MaterialSet.of(materials: [Material]) -> MaterialSet {
  claim every material: u8 { result.contains(material) == is_listed(materials, material) }

  var set = MaterialSet { bits: [0; 32] }
  for listed in materials { set.add(listed) }

  set
}

inline fn MaterialSet.add(edit self, added: u8) {
  claim every material: u8 {
    @contains(material) == (material == added or (old self).contains(material))
  }

  @bits[added >> 3] |= u8(1) << (added & 7)
}

inline fn MaterialSet.has(self, was: u8) -> Bool {
  claim result == @contains(was)

  bit: [u8; 8] = [1, 2, 4, 8, 16, 32, 64, 128]
  (@bits[was >> 3] & bit[was & 7]) != 0
}

inline fn runs_where(line: [u8], test: pure fn(u8) -> Bool) -> u32 {
  proved require has_line_size(line)
  claim every k in 0..32 { has(result, k) == (k <= room(line) and test(line[k])) }

  var found: u32 = 0
  for k in 0..line.size / 2 {
    invariant every j in 0..32 { has(found, j) == (j < k and test(line[j])) }

    proof with_bit_if(found, k, test(line[k]))
    found |= if test(line[k]) { u32(1) << k } else { 0 }
  }

  both(found, first_bits(places(line.size)))
}

// This includes the sky.
inline fn gaps(line: [u8]) -> u32 {
  proved require has_line_size(line)
  claim every k in 0..32 { has(result, k) == (k <= room(line) and line[k] == air) }

  runs_where(line, was => was == air)
}

// The runs that have cells in from..to, which mustn't be empty.
inline fn runs_in(line: [u8], from: Level, to: Level) -> u32 {
  proved require is_sound(line) and from < to <= line_height
  claim every k in 0..32 {
    has(result, k) == (run_holding(runs_of(line), from) <= k <= run_holding(runs_of(line), to - 1))
  }

  bits_between(index_at(line, from), index_under(line, to))
}

// Fills the air in from..to.
pub inline fn fill(
  edit line: [u8],
  from: Level,
  to: Level,
  ink: Material,
  edit filled: Volumes,
  edit draft: Draft,
) -> Bool {
  spec before = runs_of(old line)

  proved require is_sound(line) and from < to <= line_height
  claim is_sound(line) and draft.has_noted(old draft, before, runs_of(line), to)
  claim every z: Int {
    is_drawn(line, before, z, result, from <= z < to and cell(before, z) == air, ink)
  }

  claim balance(filled, runs_of(line), air) == balance(old filled, before, air)

  ground = surface(line)
  holes = both(gaps(line), first_bits(run_count(line)))
  if holes != 0 {
    fits = change(edit line, both(holes, runs_in(line, from, to)), from, to, ink, edit filled)
    proof ends_with_solid(before)
    proof ends_with_solid(runs_of(line))
    prove end_of(runs_of(line)) == ground
    if not fits { return false }
  }

  spec holeless = runs_of(line)
  prove every z: Int {
    is_drawn(line, before, z, true, from <= z < min(to, ground) and cell(before, z) == air, ink)
  }

  if to <= ground { return true }
  if from > ground {
    if not hang(edit line, from, to, ink) { return false }
    draft.open(ground, from)
    draft.surface = to
  } else if not pile(edit line, to, ink, edit draft) {
    return false
  }

  proof volume_across(holeless, max(from, ground), to, air)
  proof overwritten(holeless, runs_of(line), max(from, ground), to, ink)
  filled.add(air, to - max(from, ground))
  true
}

// Adds a span that's above the surface, with a gap under it.
inline fn hang(edit line: [u8], from: Level, to: Level, ink: Material) -> Bool {
  spec before = runs_of(old line)

  proved require is_sound(line) and end_of(before) < from < to <= line_height
  claim if result { is_raised(line, before, from, to, ink) } else { line == old line }

  count = run_count(line)
  if count + 2 > capacity(line.size) { return false }
  set_run(edit line, count, from, air)
  set_run(edit line, count + 1, to, ink)
  set_run_count(edit line, count + 2)
  proof holds_runs(line, before + [Run(from, air), Run(to, ink)])
  true
}

// Continues the column up to `level`.
inline fn pile(edit line: [u8], level: Level, ink: Material, edit draft: Draft) -> Bool {
  spec before = runs_of(old line)

  proved require is_sound(line) and end_of(before) < level <= line_height
  claim if result { is_raised(line, before, end_of(before), level, ink) } else { line == old line }
  claim runs_of(line).size <= before.size + 1 and (result or before.size == room(line))
  claim draft == if result { Draft { ..old draft, surface: level } } else { old draft }

  count = run_count(line)

  // In an empty line, this looks at the sky.
  index = count - Int(material(line, max(count - 1, 0)) == ink)
  if index >= capacity(line.size) { return false }
  set_run(edit line, index, level, ink)
  set_run_count(edit line, index + 1)
  proof holds_runs(line, before[..index] + [Run(level, ink)])
  draft.surface = level
  true
}

// Lays layers on top of the column. Unlike the other edits, this one can't be left half done.
pub inline fn pile_layers(edit line: [u8], layers: [Layer], edit draft: Draft) -> Bool {
  spec before = runs_of(old line)

  proved require is_sound(line) and 0 < stacked(layers).size <= line_height - end_of(before)
  claim is_sound(line)
    and if result { is_piled(runs_of(line), before, layers) } else { line == old line }
  claim draft
    == if result { Draft { ..old draft, surface: end_of(runs_of(line)) } } else { old draft }

  // A lone layer fits or changes nothing.
  var level: Int = surface(line)
  if layers is [layer] {
    return pile(edit line, level + layer.thickness, layer.material, edit draft)
  }

  if run_count(line) + layers.size > capacity(line.size) { return false }
  for at, layer in layers {
    invariant is_sound(line) and runs_of(line).size <= before.size + at
    invariant level == end_of(runs_of(line)) == end_of(before) + stacked(layers[..at]).size
    invariant draft
      == if level > end_of(before) { Draft { ..old draft, surface: level } } else { old draft }

    if layer.thickness == 0 { continue }
    level += layer.thickness
    _ = pile(edit line, level, layer.material, edit draft)
  }

  true
}

// Changes the solid cells in from..to.
pub inline fn paint(
  edit line: [u8],
  from: Level,
  to: Level,
  ink: Material,
  protected: MaterialSet,
  edit covered: Volumes,
) -> Bool {
  spec before = runs_of(old line)

  proved require is_sound(line) and from < to <= line_height
  claim is_sound(line) and end_of(runs_of(line)) == end_of(before)
  claim every z: Int {
    was = cell(before, z)
    is_drawn(
      line,
      before,
      z,
      result,
      from <= z < to and was != air and not protected.contains(was),
      ink,
    )
  }

  chosen = runs_where(line, was => (was != air) & (was != ink) & (not protected.has(was)))
  fits = change(edit line, both(chosen, runs_in(line, from, to)), from, to, ink, edit covered)
  proof ends_with_solid(before)
  proof ends_with_solid(runs_of(line))
  fits
}

// The most runs that a cut usually reaches, with the sky.
const usual_reach = 4

// Removes the cells in from..to. It may count the air there too.
pub inline fn cut(
  edit line: [u8],
  from: Level,
  to: Level,
  protected: MaterialSet,
  edit removed: Volumes,
  edit draft: Draft,
) -> Bool {
  spec before = runs_of(old line)

  proved require is_sound(line) and from < to <= line_height
  claim is_sound(line) and draft.has_noted(old draft, before, runs_of(line), to)
  claim every z: Int {
    is_drawn(
      line,
      before,
      z,
      result,
      from <= z < to and not protected.contains(cell(before, z)),
      air,
    )
  }

  claim every account: u8? {
    account == air
      or balance(removed, runs_of(line), account) == balance(old removed, before, account)
  }

  (under, over) = (index_under(line, from), index_at(line, to))
  count = run_count(line)
  spared = runs_where(line, was => protected.has(was))
  draft.open(from, to)
  proof ends_with_solid(before)
  if from == 0
      or both(bits_between(under, over), spared) != 0
      or under + usual_reach > places(line.size)
      or count + 2 > capacity(line.size) {
    chosen = without(runs_in(line, from, to), either(spared, gaps(line)))
    fits = change(edit line, chosen, from, to, air, edit removed)
    proof ends_with_solid(runs_of(line))
    draft.surface = surface(line)
    return fits
  }

  prove every k in under..over + 1 { not has(both(bits_between(under, over), spared), k) }
  prove every z in from..to { not protected.contains(cell(before, z)) }
  count_cells(line, under, over, from, to, edit removed)

  // Reading the surface afterward would have to wait for the shuffle.
  stump = from * Int(material(line, under) != air)
  draft.surface = max(stump, bottom(line, if over == count { under } else { count }))
  fits = overwrite(edit line, under, over, from, to, air)
  proof overwritten(before, runs_of(line), from, to, air)
  fits
}

// Counts the cells in from..to. `under` and `over` are the runs that hold the cells just outside.
inline fn count_cells(
  line: [u8],
  under: Int,
  over: Int,
  from: Level,
  to: Level,
  edit counts: Volumes,
) {
  spec column = runs_of(line)

  proved require is_sound(line) and from < to <= line_height
  proved require under == run_holding(column, from - 1) and over == run_holding(column, to)
  proved require under + usual_reach <= room(line) + 1
  claim every account: u8? {
    account == air
      or counts.tally(account) + volume(column, account, from)
        == (old counts).tally(account) + volume(column, account, to)
  }

  // Counting a fixed number of runs, of which some lose nothing, saves a branch that's hard to
  // predict.
  first = reach(line, under, from, to)
  second = reach(line, under + 1, first, to)
  third = reach(line, under + 2, second, to)
  var reached = reach(line, under + 3, third, to)
  counts.add_four(
    [line[under], line[under + 1], line[under + 2], line[under + 3]],
    [first - from, second - first, third - second, reached - third],
  )

  for index in under + usual_reach..over + 1 {
    invariant from <= reached == min(top_at(line, index - 1), to)
    invariant every account: u8? {
      account == air
        or counts.tally(account) + volume(column, account, from)
          == (old counts).tally(account) + volume(column, account, reached)
    }

    level = reach(line, index, reached, to)
    counts.add(material(line, index), level - reached)
    reached = level
  }
}

// Where a run ends, or `to` if that's lower. `from` is a height in the run, or else `to`.
inline fn reach(line: [u8], index: Int, _from: Level, to: Level) -> Level {
  spec column = runs_of(line)

  proved require is_sound(line) and 0 <= index <= room(line)
  proved require _from <= to <= line_height and _from <= top_at(line, index)
  proved require _from == to or top_at(line, index - 1) <= _from
  claim _from <= result == min(top_at(line, index), to)
  claim index == room(line) or result <= top_at(line, index + 1)
  claim every only: u8? {
    volume(column, only, result)
      == volume(column, only, _from)
        + if ledger.is_solid_of(only, line[index]) { result - _from } else { 0 }
  }

  level = min(top(line, index), to)
  proof volume_across(column, _from, level, line[index])
  level
}

// Gives a material to the cells that the chosen runs have in from..to. It goes from the top down,
// so that the runs which are still to do keep their places.
inline fn change(
  edit line: [u8],
  chosen: u32,
  from: Level,
  to: Level,
  ink: u8,
  edit changed: Volumes,
) -> Bool {
  spec before = runs_of(old line)
  spec fills = every k in 0..before.size {
    if has(chosen, k) { before[k].material() == air }
  }

  proved require is_sound(line) and from < to <= line_height
  proved require every k in 0..32 {
    if has(chosen, k) {
      k < before.size
        and before[k].material() != ink
        and start_of(before, k) < to
        and from < before[k].top()
    }
  }

  claim is_sound(line)
  claim every z: Int {
    is_drawn(line, before, z, result, from <= z < to and has(chosen, run_holding(before, z)), ink)
  }

  claim every account: u8? {
    if (if account == air { fills } else { ink == air }) {
      balance(changed, runs_of(line), account) == balance(old changed, before, account)
    }
  }

  var left = chosen
  spec var done = before.size
  while left != 0 {
    invariant every k in 0..32 { has(left, k) == (has(chosen, k) and k < done) }
    invariant every k in 0..done {
      if has(chosen, k) { has_run_of(runs_of(line), before, k) }
    }

    invariant every z: Int {
      run = run_holding(before, z)
      is_drawn(line, before, z, true, from <= z < to and has(chosen, run) and run >= done, ink)
    }

    invariant every account: u8? {
      if (if account == air { fills } else { ink == air }) {
        balance(changed, runs_of(line), account) == balance(old changed, before, account)
      }
    }

    decreases done

    index = highest_bit(left)
    proof cells_of_run(before, index)
    if not change_run(edit line, index, from, to, ink, edit changed) { return false }
    left = without_bit(left, index)
    spec done = index
  }

  true
}

// Gives a material to the cells that a run has in from..to, or changes nothing if there's no room.
inline fn change_run(
  edit line: [u8],
  index: Int,
  from: Level,
  to: Level,
  ink: u8,
  edit changed: Volumes,
) -> Bool {
  spec before = runs_of(old line)

  proved require is_sound(line) and from < to <= line_height and 0 <= index < before.size
  proved require before[index].material() != ink
  proved require start_of(before, index) < to and from < before[index].top()
  claim is_sound(line)
  claim every z: Int {
    is_inside = max(start_of(before, index), from) <= z < min(before[index].top(), to)
    is_drawn(line, before, z, true, result and is_inside, ink)
  }

  claim every k in 0..index {
    before[k].material() == ink or has_run_of(runs_of(line), before, k)
  }

  claim every account: u8? {
    if (if account == air { before[index].material() == air } else { ink == air }) {
      balance(changed, runs_of(line), account) == balance(old changed, before, account)
    }
  }

  (low, high) = (max(bottom(line, index), from), min(top(line, index), to))
  under = index - Int((index > 0) & (low == bottom(line, index)))
  over = index + Int(high == top(line, index))
  was = material(line, index)
  if not overwrite(edit line, under, over, low, high, ink) { return false }
  proof volume_across(before, low, high, was)
  proof overwritten(before, runs_of(line), low, high, ink)
  changed.add(was, high - low)
  true
}

// Makes from..to all of one material, or changes nothing if there's no room. `under` and `over` are
// the runs that hold the cells just outside that range. Only air may be put in the sky.
inline fn overwrite(
  edit line: [u8],
  under: Int,
  over: Int,
  from: Level,
  to: Level,
  ink: u8,
) -> Bool {
  spec before = runs_of(old line)

  proved require is_sound(line) and from < to <= line_height
  proved require under == run_holding(before, from - 1) and over == run_holding(before, to)
  proved require ink == air or to <= end_of(before)
  claim is_sound(line) and (result or (line == old line and before.size + 2 > room(line)))
  claim if result {
    is_overwritten(runs_of(line), before, under, over, from, to, ink)
  }

  keeps_under = (from > 0) & (material(line, under) != ink)
  joins_over = material(line, over) == ink

  // The new run goes at `index`, and is followed by the old ones that are over it.
  index = under + Int(keeps_under)
  growth = index + 1 - (over + Int(joins_over))
  count = run_count(line) + growth
  if count > capacity(line.size) { return false }

  level = max(to, top(line, over) * Int(joins_over))
  move_runs(edit line, index, growth)
  set_top(edit line, under, from)
  set_run(edit line, index, level, ink)
  set_run_count(edit line, count)

  prove has_sky_from(line, count)
  prove runs_of(line).size == count
  proof overwritten_runs(before, runs_of(line), under, over, index, growth, from, to, ink)
  true
}

// Lets the loose runs come to rest, from the ground up. It counts the cells that fall, all as air.
pub inline fn settle(
  edit line: [u8],
  loose: MaterialSet,
  edit fallen: Volumes,
  edit draft: Draft,
) -> Bool {
  spec before = runs_of(old line)

  proved require is_sound(line) and not loose.contains(air)
  claim is_sound(line) and draft.has_noted(old draft, before, runs_of(line), 0)
  claim has_same_layers(runs_of(line), before, loose.table())
  claim if result { is_at_rest(runs_of(line), loose.table()) }

  var loose_runs = runs_where(line, was => loose.has(was))
  var hanging = both(loose_runs, moved_up(gaps(line)))
  spec var done = 0
  while hanging != 0 {
    invariant is_sound(line) and draft.has_noted(old draft, before, runs_of(line), 0)

    // Each fall keeps the layers, so the pool can take over after any of them.
    invariant has_same_layers(runs_of(line), before, loose.table())
    invariant are_masks_of(runs_of(line), loose, done, loose_runs, hanging)
    decreases runs_of(line).size - done

    // The loose runs first..end fall together, through the gap that's under them.
    first = lowest_bit(hanging)
    end = end_of_stretch(loose_runs, first)
    spec column = runs_of(line)
    spec (all_loose, all_hanging) = (loose_runs, hanging)
    prove 1 <= first < end <= column.size and column[first - 1].material() == air
    prove every k in first..end { loose.contains(column[k].material()) }

    // They leave a new gap, if there's a fixed run just above them.
    leaves_gap = material(line, end) != air
    hanging = without_lowest(hanging)
    if leaves_gap {
      if run_count(line) == capacity(line.size) { return false }
      (loose_runs, hanging) = (moved_up(loose_runs), moved_up(hanging))
    }

    fallen.add(air, top(line, end - 1) - top(line, first - 1))
    gone = let_fall(edit line, first, end, leaves_gap, edit draft)
    (loose_runs, hanging) = (moved_down(loose_runs, gone), moved_down(hanging, gone))
    proof fall_keeps_layers(column, runs_of(line), first, end, loose.table())
    proof masks_after_fall(
      column,
      runs_of(line),
      loose,
      done,
      first,
      end,
      all_loose,
      all_hanging,
      loose_runs,
      hanging,
    )
    spec done = end - gone + Int(leaves_gap)
  }

  proof nothing_hangs(runs_of(line), loose, done, loose_runs)
  true
}

// Lets the solid runs first..end fall through the gap under them. Returns how many runs went from
// under them.
inline fn let_fall(
  edit line: [u8],
  first: Int,
  end: Int,
  leaves_gap: Bool,
  edit draft: Draft,
) -> Int {
  spec before = runs_of(old line)

  proved require is_sound(line) and can_fall(before, first, end)
  proved require leaves_gap == (material_of(before, end) != air)
  proved require not leaves_gap or before.size < room(line)
  claim result == runs_lost(before, first)
  claim is_sound(line) and has_fallen(runs_of(line), before, first, end)
  claim draft.has_noted(old draft, before, runs_of(line), 0)

  (low, high) = (top(line, first - 1), top(line, end - 1))
  distance = low - bottom(line, first - 1)
  var count = run_count(line)
  if end == count { draft.surface = high - distance } else { draft.open(high - distance, high) }

  // The gap goes, and so does the run under it, if what lands there is of the same material.
  gone = 1 + Int(material(line, max(first - 2, 0)) == material(line, first))
  if leaves_gap {
    move_runs(edit line, end, 1)
    set_run(edit line, end, high, air)
    count += 1
  }

  prove has_sky_from(line, count)
  lower_runs(edit line, first, end, distance)
  prove has_sky_from(line, count)
  move_runs(edit line, first - gone, -gone)
  set_run_count(edit line, count - gone)
  prove has_sky_from(line, count - gone)
  prove has_fallen(runs_of(line), before, first, end)
  proof cells_after_fall(before, runs_of(line), first, end)
  gone
}

// Lowers the tops of the runs from..to.
inline fn lower_runs(edit line: [u8], from: Int, to: Int, distance: Level) {
  proved require has_line_size(line) and 0 <= from <= to <= room(line)
  proved require every k in from..to { top_at(line, k) >= distance }
  claim has_same_materials(line, old line)
  claim every k in 0..room(line) + 1 {
    top_at(line, k) == top_at(old line, k) - if from <= k < to { distance } else { 0 }
  }

  skipped = tops_at(line.size) / 2
  (first, end, fall) = (u16(skipped + from), u16(skipped + to), u16(distance))
  for k in 0..line.size / 2 {
    invariant every at in 0..line.size {
      if at < 2 * skipped or at >= 2 * k { line[at] == (old line)[at] }
    }

    invariant every j in 0..k - skipped {
      top_at(line, j) == top_at(old line, j) - if from <= j < to { distance } else { 0 }
    }

    line.store_le16(
      2 * k,
      line.load_le16(2 * k) -% if (u16(k) >= first) & (u16(k) < end) { fall } else { 0 },
    )
  }
}

// Has each place from `first` on take the run that's `distance` places before it. The last place
// holds the sky, which fills those that are left empty.
inline fn move_runs(edit line: [u8], first: Int, distance: Int) {
  proved require has_line_size(line) and 0 <= first <= room(line) and -21 <= distance <= 2
  claim every k in 0..tops_start(line) {
    source = if k < first { k } else { min(k - distance, room(line)) }
    source < 0 or line[k] == (old line)[source]
  }

  claim every k in 0..room(line) + 1 {
    source = if k < first { k } else { k - distance }
    if source >= room(line) {
      top_at(old line, room(line)) <= line_height or top_at(line, k) > line_height
    } else {
      source < 0 or top_at(line, k) == top_at(old line, source)
    }
  }

  if line.size == long {
    shuffle<long>(edit line, first, distance)
  } else if line.size == medium {
    shuffle<medium>(edit line, first, distance)
  } else {
    shuffle<short>(edit line, first, distance)
  }
}

inline fn shuffle<n>(edit line: [u8], first: Int, distance: Int) {
  proved require has_line_size(line) and line.size == n
  proved require 0 <= first <= room(line) and -21 <= distance <= 2
  claim every at in 0..n {
    source = byte_source(n, at, first, distance)
    source < 0 or line[at] == (old line)[source]
  }

  (start, step) = (u8(first), u8.wrap(distance))
  var was = [u8(0); n], moved = [u8(0); n]
  for at in 0..n { was[at] = line[at] }
  for at in 0..n { moved[at] = was[source_of<n>(at, start, step)] }

  for at in 0..n { line[at] = moved[at] }
}

// All that depends on `at` alone is worked out by the compiler, which leaves a few instructions.
inline fn source_of<n>(at: Int, first: u8, distance: u8) -> u8 {
  spec source = byte_source(n, at, first, if distance < 128 { distance } else { distance - 256 })

  proved require (n == short or n == medium or n == long) and 0 <= at < n
  proved require distance <= 2 or distance >= 235
  claim result < n and (source < 0 or result == source)

  is_top = at >= tops_at(n)
  place = u8.wrap(if is_top { (at - tops_at(n)) / 2 } else { at })
  last = u8(if is_top { n - 1 } else { capacity(n) })
  step = if place >= first { distance } else { 0 }
  min(u8(at) -% step -% (step & if is_top { 255 } else { 0 }), last) & u8(n - 1)
}

// Claims are written in terms of these definitions, which are never compiled.

pub spec fn MaterialSet.contains(self, material: u8) -> Bool {
  opaque

  (@bits[material >> 3] >> (material & 7)) & 1 == 1
}

pub spec fn MaterialSet.table(self) -> [Bool] {
  opaque

  claim result.size == 256 and every material: u8 { result[material] == @contains(material) }

  range_list(0, 256).map(material => @contains(u8(material)))
}

// Cell z is `ink` if it was chosen, and otherwise as it was. An unfinished edit may have left it.
pub spec fn is_drawn(
  line: [u8],
  before: [Run],
  z: Int,
  is_finished: Bool,
  is_chosen: Bool,
  ink: u8,
) -> Bool {
  now = cell(runs_of(line), z)
  (is_chosen and now == ink) or (not (is_chosen and is_finished) and now == cell(before, z))
}

// The line has gained the cells from..to, which are now its highest.
pub spec fn is_raised(line: [u8], before: [Run], from: Int, to: Int, ink: u8) -> Bool {
  is_sound(line) and end_of(runs_of(line)) == to and every z: Int {
    cell(runs_of(line), z) == if from <= z < to { ink } else { cell(before, z) }
  }
}
