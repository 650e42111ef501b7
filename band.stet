// Holds some of a terrain's rows, one after another. Only the strips of columns that have been
// given cells are stored, and the others read as empty.
part band_loading, proofs/band, proofs/band_loading

import ./brushes { Range }
import ./directory { Directory, strip_size }
import ./edits { Edit }
import ./fields { Input }
import ./layout { Place }
import ./ledger
import ./lines { line_height, runs_of }
import ./numbering { Numbering }
import ./outlines { Level, Outline }
import ./pool
import ./queries { Query }
import ./records { Sheet, is_column }
import ./runs { Height, Run, end_of, is_gap, is_packed, max_height }
import ./store { Census, Store }
import ./volumes { Volumes }

pub type Band {
  pub readonly size: Size,
  pub readonly height: Height,
  directory: Directory,
  store: Store,
}

pub fn Band.new(size: Size, height: Height) -> Band {
  claim result.is_sound() and result.size == size and result.height == height
  claim every index: Int { result.runs(index) == [] }

  Band { size, height, directory: Directory(size), store: Store(height) }
}

pub inline fn Band.ask<Q: Query>(self, index: Int, query: Q) -> Q.Answer {
  proved require @is_sound() and @has(index)
  claim query.is_answer(@runs(index), result)

  at = @directory.find(index) else return query.of_line(lines.empty)
  @store.ask(at, query)
}

// A column's outline, if it has one that decides cell z.
pub inline fn Band.outline_at(self, index: Int, z: Level) -> Outline? {
  proved require @is_sound() and @has(index)
  claim if result is some(outline) {
    outline.surface == end_of(@runs(index)) <= line_height and not is_gap(@runs(index), z)
  }

  @store.outline_at(try @directory.find(index), z)
}

// A column's line, or none if the column is in the pool.
pub inline fn Band.line(self, index: Int) -> [u8]? {
  proved require @is_sound() and @has(index)
  claim if result is some(line) { lines.is_sound(line) and runs_of(line) == @runs(index) }

  at = @directory.find(index) else return lines.empty[..]
  @store.line(at)
}

// Passes a column's runs to `use`. They may be put in `buffer`.
pub inline fn Band.with_column<R: Owned>(
  self,
  index: Int,
  edit buffer: List<Run>,
  use: fn([Run]) -> R,
) -> R {
  proved require @is_sound() and @has(index)

  at = @directory.find(index) else return use([])
  @store.with_column(at, edit buffer, use)
}

// The columns from `from` up to the one that this returns are empty.
pub fn Band.next_stored(self, from: Int, to: Int) -> Int {
  proved require @is_sound() and 0 <= from <= to <= @size
  claim from <= result <= to and every index in from..result { @runs(index) == [] }

  @directory.next_stored(from, to)
}

// The first stretch of the columns from..to that may have cells. It's empty if there's none.
pub inline fn Band.next_stretch(self, from: Int, to: Int) -> Range {
  proved require @is_sound() and 0 <= from <= to <= @size
  claim result.is_stretch_of(Range { from, to })
    and every index in from..result.from { @runs(index) == [] }

  first = @next_stored(from, to)
  Range {
    from: first,
    to: if first == to { to } else { first + @directory.stretch(first, to).count },
  }
}

// No surface of the columns from..to is higher than this.
pub fn Band.peak(self, from: Int, to: Int) -> Height {
  proved require @is_sound() and 0 <= from <= to <= @size
  claim every index in from..to { end_of(@runs(index)) <= result }

  var peak: Height = 0, next = from
  while next < to {
    stretch = @directory.stretch(next, to)
    if stretch.start is some(at) { peak = max(peak, @store.peak(at, at + stretch.count)) }
    next += stretch.count
  }

  peak
}

// Starts loading the columns from..to.
pub inline fn Band.prefetch_row(self, from: Int, to: Int) {
  proved require @is_sound() and from >= 0

  end = min(to, @size)
  var next = from
  while next < end {
    stretch = @directory.stretch(next, end)
    if stretch.start is some(at) { @store.prefetch_row(at, at + stretch.count) }
    next += stretch.count
  }
}

// Finding a column in the pool takes two cache misses, and these start the first and the second.

pub fn Band.prefetch_block(self, index: Int) {
  proved require @is_sound() and @has(index)

  if @directory.find(index) is some(at) { @store.prefetch_block(at) }
}

pub fn Band.prefetch_runs(self, index: Int) {
  proved require @is_sound() and @has(index)

  if @directory.find(index) is some(at) { @store.prefetch_runs(at) }
}

// Edits `count` columns of a row, as far as their lines allow. Those that are left have to be
// finished.
pub inline fn Band.edit_row(
  edit self,
  job: any Edit,
  first: Place,
  count: Height,
  edit left: List<Place>,
  edit changed: Volumes,
) {
  proved require @is_sound() and @can_edit(job, first, count)
  claim @is_sound() and @has_edited(old self, job, first, count, left, old left)
  claim @has_counted(old self, job, changed, old changed)

  if job.can_add() { @make_room(job, first, count) }
  var done = 0
  while done < count {
    // A stretch that still isn't stored is one that the edit leaves empty, so it's done already.
    invariant @is_partway(old self, job, first, count, done, left, old left)

    place = first.step(done)
    stretch = @directory.stretch(place.index, first.index + count)
    spec (earlier, so_far, size) = (self, left, stretch.count)
    if stretch.start is some(at) {
      proof stretch_is_ready(
        old self,
        self,
        job,
        first,
        count,
        done,
        left,
        old left,
        place,
        at,
        size,
      )
      @store.edit_row(job, place, at, stretch.count, edit left, edit changed)
      proof stretch_changed(earlier, self, place.index, at, size)
      proof edited_stretch(
        old self,
        earlier,
        self,
        job,
        first,
        count,
        done,
        left,
        so_far,
        old left,
        place,
        at,
        size,
      )
    } else {
      proof passed_stretch(old self, self, job, first, count, done, left, old left, size)
    }

    done += stretch.count
  }
}

// Stores the strips of a row that an edit is going to add cells to.
fn Band.make_room(edit self, job: any Edit, first: Place, count: Height) {
  proved require @is_sound() and @can_edit(job, first, count)
  claim @is_sound() and @has_same_columns(old self) and @has_made_room(job, first, count)

  var done = 0
  while done < count {
    invariant 0 <= done <= count and @is_sound() and @has_same_columns(old self)
    invariant @has_made_room(job, first, done)

    index = first.index + done
    next = min(@directory.strip_end(index) - first.index, count)
    if @directory.find(index) is none and adds_to_any(job, first.step(done), next - done) {
      @add_strip_narrowing_lines(index)
    }

    done = next
  }
}

inline fn adds_to_any(job: any Edit, first: Place, count: Height) -> Bool {
  proved require 0 <= first.x <= max_height - count
  claim result == any x in first.x..first.x + count { not job.plan(x, first.y).is_done([], []) }

  for x in first.x..first.x + count {
    if job.adds_to(x, first.y) { return true }
  }

  false
}

// Stores the strip that a column is in, and returns the column's position. The store may change to
// shorter lines first, if there's now enough plain ground for that.
fn Band.add_strip_narrowing_lines(edit self, index: Int) -> ignorable Int {
  proved require @is_sound() and @has(index) and not @is_stored(index)
  claim @is_sound() and @has_same_columns(old self) and @directory.position(index) == result
  claim every other in index..@directory.strip_end(index) { @is_stored(other) }
  claim every other in 0..@size { @is_stored(other) or not (old self).is_stored(other) }

  @store.narrow_before_growing(@directory.strip_end(index) - (index - index % strip_size))
  @add_strip_keeping_lines(index)
}

// The same, but it leaves the lines as long as they are.
fn Band.add_strip_keeping_lines(edit self, index: Int) -> Int {
  proved require @is_sound() and @has(index) and not @is_stored(index)
  claim @is_sound() and @has_same_columns(old self) and @directory.position(index) == result
  claim every other in index..@directory.strip_end(index) { @is_stored(other) }
  claim every other in 0..@size { @is_stored(other) or not (old self).is_stored(other) }

  start = @store.size
  @directory.add(index)
  @store.grow(@directory.count - start)
  start + index % strip_size
}

// Finishes the edit of a column that was left.
pub fn Band.finish(edit self, job: any Edit, place: Place, edit changed: Volumes) {
  proved require @is_sound() and @is_ready(job, place)
  claim @is_sound() and @has_only_changed(old self, place.index)
  claim job.plan(place.x, place.y).is_done((old self).runs(place.index), @runs(place.index))
  claim @has_counted(old self, job, changed, old changed)

  at = @directory.find(place.index) else @add_strip_narrowing_lines(place.index)
  spec earlier = self
  @store.finish(job, place, at, edit changed)
  proof stretch_changed(earlier, self, place.index, at, 1)
}

// Gives a column other runs, and returns the number of cells that changed. The runs that it had may
// pass through `buffer`.
pub fn Band.put(edit self, index: Int, column: [Run], edit buffer: List<Run>) -> Int {
  proved require @is_sound() and @has(index) and is_packed(column) and end_of(column) <= @height
  claim @is_sound() and @has_only_changed(old self, index) and @runs(index) == column
  claim result == runs.differing_cells((old self).runs(index), column, max_height)

  changed = @with_column(index, edit buffer, was => runs.difference(was, column))
  if changed == 0 { return 0 }
  at = @directory.find(index) else @add_strip_narrowing_lines(index)
  @store.replace(at, column)
  changed
}

// Renumbers each column that's stored, and returns what the cells that changed used to be.
pub fn Band.renumber(edit self, numbering: Numbering) -> Volumes {
  proved require @is_sound()
  claim never panics except [pool.is_full, Volumes.add]
  claim @is_renumbered(old self, numbering, @size)
    and (old self).is_counted(numbering, result, @size)

  var changed = Volumes(), buffer = List<Run>(), renumbered = List<Run>()
  var index = @next_stored(0, @size)
  proof renumbers_empty_columns(self, self, numbering, changed, 0, index)
  while index < @size {
    invariant 0 <= index <= @size and @is_renumbered(old self, numbering, index)
    invariant (old self).is_counted(numbering, changed, index)

    spec done = index + 1
    total = changed.total
    @with_column(index, edit buffer, was => numbering.apply(was, edit renumbered, edit changed))

    // A column that changed has cells, so it's stored.
    if changed.total != total and @directory.find(index) is some(at) {
      @store.replace(at, renumbered)
    }

    prove @is_renumbered(old self, numbering, done)
    prove (old self).is_counted(numbering, changed, done)
    index = @next_stored(index + 1, @size)
    proof renumbers_empty_columns(old self, self, numbering, changed, done, index)
  }

  changed
}

pub fn Band.widen_if_crowded(edit self) {
  proved require @is_sound()
  claim @is_sound() and @has_same_columns(old self)

  @store.widen_if_crowded()
}

pub fn Band.byte_size(self) -> Size { @directory.byte_size() + @store.byte_size() }

// Gives back spare memory, and the strips that have been emptied. The others are put in order.
pub fn Band.compact(edit self) {
  proved require @is_sound()
  claim never panics except [pool.is_full]
  claim @is_sound() and @has_same_columns(old self)

  var used = 0, next = @next_used(0)
  while next is some(strip) {
    invariant if next is some(ahead) {
      0 <= used <= ahead.from and @has_strip(ahead)
    } else {
      used <= @size
    }

    used += strip.to - strip.from
    next = @next_used(strip.to)
  }

  store = Store.blank_for(@height, used, @store.census())
  var packed = Band { ..Band(@size, @height), store }, buffer = List<Run>()
  next = @next_used(0)
  while next is some(strip) {
    spec reached = next?.from else @size

    invariant if next is some(ahead) { @has_strip(ahead) }
    invariant packed.is_sound() and packed.size == @size and packed.height == @height
    invariant every index in 0..reached { packed.runs(index) == @runs(index) }
    invariant every index in reached..@size { not packed.is_stored(index) }

    packed.directory.add(strip.from)
    packed.store.append(@store, strip.at, strip.at + strip.to - strip.from, edit buffer)
    next = @next_used(strip.to)
  }

  self = packed
}

// The columns from..to, which are stored from `at` on.
data Strip { from: Int, to: Int, at: Int }

// The first strip from column `from` on that has any cells.
fn Band.next_used(self, from: Int) -> Strip? {
  proved require @is_sound() and @is_strip_start(from)
  claim if result is some(strip) { from <= strip.from and @has_strip(strip) }
  claim every index in from..(result?.from else @size) { @runs(index) == [] }

  var next = @directory.next_stored(from, @size)
  while next < @size {
    invariant from <= next and @is_strip_start(next) and (next == @size or @is_stored(next))

    to = @directory.strip_end(next)
    if @directory.find(next) is some(at) {
      proof directory.strip_is_whole(@directory, next, at)
      if not @store.are_empty(at, at + to - next) { return Strip { from: next, to, at } }
    }

    next = @directory.next_stored(to, @size)
  }

  none
}

// Claims are written in terms of these definitions, which are never compiled.

pub spec fn Band.has(self, index: Int) -> Bool { 0 <= index < @size }

spec fn Band.is_stored(self, index: Int) -> Bool { @directory.position(index) is not none }

// A column, just as it's stored.
pub spec fn Band.runs(self, index: Int) -> [Run] {
  claim is_packed(result)

  if @directory.position(index) is some(at) { @store.runs(at) } else { [] }
}

pub spec fn Band.is_sound(self) -> Bool {
  @directory.size == @size
    and @store.is_sound()
    and @store.size == @directory.count
    and @store.height == @height
}

pub spec fn Band.has_same_columns(self, before: Band) -> Bool {
  @size == before.size
    and @height == before.height
    and every index in 0..@size { @runs(index) == before.runs(index) }
}

pub spec fn Band.has_only_changed(self, before: Band, index: Int) -> Bool {
  @size == before.size
    and @height == before.height
    and every other in 0..@size { other == index or @runs(other) == before.runs(other) }
}

// The first `count` columns have been renumbered, and the others are as they were.
pub spec fn Band.is_renumbered(self, before: Band, numbering: Numbering, count: Int) -> Bool {
  @is_sound()
    and @size == before.size
    and @height == before.height
    and (every index in 0..count { numbering.gives(before.runs(index), @runs(index)) })
    and every index in count..@size { @runs(index) == before.runs(index) }
}

// `changed` has just those cells of the first `count` columns that a renumbering changes.
pub spec fn Band.is_counted(self, numbering: Numbering, changed: Volumes, count: Int) -> Bool {
  every was: u8 {
    changed.counted(was) == if numbering.changes(was) { @stock(was, count) } else { 0 }
  }
}

pub spec fn Band.is_ready(self, job: any Edit, place: Place) -> Bool {
  job.height() == @height
    and @has(place.index)
    and job.plan(place.x, place.y).fits(@runs(place.index), @height)
}

pub spec fn Band.can_edit(self, job: any Edit, first: Place, count: Int) -> Bool {
  job.height() == @height
    and 0 <= first.index <= @size - count
    and 0 <= first.x <= max_height - count
    and every place: Place {
      if place.is_within(first, count) { @is_ready(job, place) }
    }
}

// Each of `count` columns is either done or has been added to `left`, and no other has changed.
pub spec fn Band.has_edited(
  self,
  before: Band,
  job: any Edit,
  first: Place,
  count: Int,
  left: [Place],
  was_left: [Place],
) -> Bool {
  @size == before.size
    and @height == before.height
    and (every index in 0..@size {
      first.index <= index < first.index + count or @runs(index) == before.runs(index)
    })
    and every place: Place {
      added = left.count_of(place) - was_left.count_of(place)
      plan = job.plan(place.x, place.y)
      if place.is_within(first, count) {
        0 <= added <= 1
          and plan.is_done_if(added == 0, before.runs(place.index), @runs(place.index))
      } else {
        added == 0
      }
    }
}

// An edit has kept the accounts that it says it does.
pub spec fn Band.has_counted(
  self,
  before: Band,
  job: any Edit,
  changed: Volumes,
  earlier: Volumes,
) -> Bool {
  every account: u8? {
    if job.keeps(account) {
      changed.tally(account) + @stock(account, @size)
        == earlier.tally(account) + before.stock(account, before.size)
    }
  }
}

// The stock of the first `count` columns.
pub spec fn Band.stock(self, account: u8?, count: Int) -> Int {
  if count <= 0 {
    0
  } else {
    @stock(account, count - 1) + ledger.stock(@runs(count - 1), account)
  }
}
