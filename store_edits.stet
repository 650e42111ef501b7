// Edits a store's columns, first in their lines and then in the pool.
part of store

// A long row is edited in pieces of this many columns, each of which prefetches the next.
const piece_size = 48

// Edits `count` columns of a row that are stored from `start` on, as far as their lines allow.
// Those that are left have to be finished, and their places are counted from `first`. An empty one
// that's going to stay so isn't left, since its place would take memory.
pub inline fn Store.edit_row(
  edit self,
  job: any Edit,
  first: Place,
  start: Int,
  count: Height,
  edit left: List<Place>,
  edit changed: Volumes,
) {
  proved require @is_sound() and @can_edit(job, first, start, count)
  claim @is_sound() and @has_edited(old self, job, first, start, count, left, old left)
  claim @has_counted(old self, job, changed, old changed)

  match @line_size {
    lines.long => {
      var done = 0
      while done < count {
        invariant 0 <= done <= count and @line_size == long
        invariant @is_sound() and @has_edited(old self, job, first, start, done, left, old left)

        next = min(done + piece_size, count)
        if next < count {
          @prefetch_row(start + next, start + min(next + piece_size, count))
        }

        @edit_lines<long>(job, first.step(done), start + done, next - done, edit left, edit changed)
        done = next
      }
    }
    lines.medium => @edit_lines<medium>(job, first, start, count, edit left, edit changed)
    lines.short => @edit_lines<short>(job, first, start, count, edit left, edit changed)
    else => for at in 0..count {
      invariant @has_edited(old self, job, first, start, at, left, old left)

      place = first.step(at)
      if not @pool.column(start + at).is_empty() or job.adds_to(place.x, place.y) {
        left.push(place)
      }
    }
  }
}

simd fn Store.edit_lines<n>(
  edit self,
  job: any Edit,
  first: Place,
  start: Int,
  count: Height,
  edit left: List<Place>,
  edit changed: Volumes,
) {
  require 0 <= first.x <= max_height
  proved require @is_sound()
    and @can_edit(job, first, start, count)
    and @line_size == n
    and n != unlined
  claim @is_sound() and @has_edited(old self, job, first, start, count, left, old left)
  claim @has_counted(old self, job, changed, old changed) and @line_size == n

  edit row = @bytes[start * n..][..count * n]
  edit surfaces = if n == long {
    @outlines.surfaces_of(start, count)
  } else {
    @outlines.surfaces_of(0, 0)
  }

  var draft = Draft {}
  for at in 0..count {
    invariant @has_sound_columns() and @line_size == n and @has_only_moved_surfaces(old self)
    invariant @has_edited(old self, job, first, start, at, left, old left)
    invariant @has_counted(old self, job, changed, old changed)
    invariant draft.gaps_to <= (if at == 0 { 0 } else { @height })
      and every position in start..start + at {
        draft.has_gaps((old self).runs(position), @runs(position))
      }

    spec (earlier, position) = (self, start + at)
    prove first.step(at).is_within(first, count) and @is_ready(job, first.step(at), position)
    prove form_of(row.chunk(at, n)) == @form(position)
    draft.surface = none
    spec (earlier_draft, was_left) = (draft, left)
    if not edit_any_line(job, first, at, edit row.chunk(at, n), edit changed, edit draft) {
      left.push(first.step(at))
    }

    spec is_done = left.size == was_left.size
    proof only_line_changed(earlier.bytes, @bytes, n, position)
    if n == long and draft.surface is some(level) { surfaces[at] = u16(level) }

    // Only this column has changed, as its plan says, and the draft knows of its new gaps.
    prove @has_sound_columns() and @has_only_changed(earlier, position)
    prove job.plan(first.x + at, first.y)
      .is_done_if(is_done, earlier.runs(position), @runs(position))
    prove draft.has_noted(earlier_draft, earlier.runs(position), @runs(position), @height)
    proof one_column_changed(earlier, self, position, @size)
  }

  if n == long { @outlines.open(start, start + count - 1, draft) }
}

// Edits the line of the column that's `at` places after `first`. It may be blank or spilled.
inline fn edit_any_line(
  job: any Edit,
  first: Place,
  at: Height,
  edit line: [u8],
  edit changed: Volumes,
  edit draft: Draft,
) -> Bool {
  spec plan = job.plan(first.x + at, first.y)

  proved require first.x <= max_height
  proved require form_of(line) is not :broken and job.height() <= line_height
  proved require if form_of(line) is :runs(column) {
    end_of(column) <= job.height() and plan.fits(column, job.height())
  }

  claim if form_of(old line) is :runs(before) {
    form_of(line) is :runs(after)
      and plan.is_done_if(result, before, after)
      and draft.has_noted(old draft, before, after, job.height())
      and is_counted(job, changed, after, old changed, before)
  } else {
    not result and line == old line and changed == old changed and draft == old draft
  }

  // An empty column that's going to stay so is neither written to nor left for the pool.
  claim if form_of(old line) == :runs([]) and plan.is_done([], []) { result and line == old line }

  if lines.is_empty(line) {
    if not job.adds_to(first.x + at, first.y) { return true }
    if lines.is_blank(line) { lines.clear(edit line) }
  }

  not lines.is_spilled(line)
    and job.edit_line(first.x + at, first.y, edit line, edit changed, edit draft)
}

// Edits a column in the pool, and then moves it back to its line if it fits.
pub fn Store.finish(edit self, job: any Edit, place: Place, position: Int, edit changed: Volumes) {
  proved require @is_sound() and @is_ready(job, place, position)
  claim @is_sound() and @has_only_changed(old self, position)
  claim job.plan(place.x, place.y).is_done((old self).runs(position), @runs(position))
  claim @has_counted(old self, job, changed, old changed)

  if @line(position) is not none { @spill(position) }
  @edit_pooled(job, place, position, edit changed)
  if @line_size != unlined { @bring_back(position) }
  proof one_column_changed(old self, self, position, @size)
}

inline fn Store.edit_pooled(
  edit self,
  job: any Edit,
  place: Place,
  position: Int,
  edit changed: Volumes,
) {
  spec before = (old self).runs(position)

  proved require @is_sound() and @is_ready(job, place, position) and @is_pooled(position)
  claim @is_sound() and @has_only_changed(old self, position) and @is_pooled(position)
  claim job.plan(place.x, place.y).is_done(before, @runs(position))
  claim is_counted(job, changed, @runs(position), old changed, before)

  at = @pool_index(position)
  total = changed.total
  job.edit_column(place.x, place.y, edit @pool, at, edit @scratch, edit changed)
  prove @has_only_changed(old self, position) and @runs(position) == @pool.runs(at)
  if @line_size == long and changed.total != total {
    column = @pool.column(at)
    shift = @outlines.shift
    outline = if job.makes_gaps() {
      Outline.of_runs(column, shift)
    } else {
      Outline { surface: top_of(column), shift }
    }

    @outlines.update(position, outline)
  }
}

// Claims are written in terms of these definitions, which are never compiled.

pub spec fn Store.is_ready(self, job: any Edit, place: Place, position: Int) -> Bool {
  job.height() == @height
    and @has(position)
    and job.plan(place.x, place.y).fits(@runs(position), @height)
}

pub spec fn Store.can_edit(self, job: any Edit, first: Place, start: Int, count: Int) -> Bool {
  job.height() == @height
    and 0 <= start <= @size - count
    and 0 <= first.index <= (1 << 56) - count
    and 0 <= first.x <= max_height - count
    and every place: Place {
      if place.is_within(first, count) { @is_ready(job, place, start + place.x - first.x) }
    }
}

// Each of `count` columns is either done or has been added to `left`, and no other has changed.
pub spec fn Store.has_edited(
  self,
  before: Store,
  job: any Edit,
  first: Place,
  start: Int,
  count: Int,
  left: [Place],
  was_left: [Place],
) -> Bool {
  @size == before.size
    and @height == before.height
    and (every position in 0..@size {
      start <= position < start + count or @runs(position) == before.runs(position)
    })
    and every place: Place {
      added = left.count_of(place) - was_left.count_of(place)
      (plan, position) = (job.plan(place.x, place.y), start + place.x - first.x)
      if place.is_within(first, count) {
        0 <= added <= 1 and plan.is_done_if(added == 0, before.runs(position), @runs(position))
      } else {
        added == 0
      }
    }
}

pub spec fn Store.has_only_changed(self, before: Store, position: Int) -> Bool {
  @size == before.size
    and @height == before.height
    and every other in 0..@size { other == position or @runs(other) == before.runs(other) }
}

spec fn Store.has_only_moved_surfaces(self, before: Store) -> Bool {
  @line_size != long or every position in 0..@size {
    @outlines.at(position)
      == Outline { ..before.outlines.at(position), surface: end_of(@runs(position)) }
  }
}

// An edit has kept the accounts that it says it does.
pub spec fn Store.has_counted(
  self,
  before: Store,
  job: any Edit,
  changed: Volumes,
  earlier: Volumes,
) -> Bool {
  every account: u8? {
    if job.keeps(account) {
      changed.tally(account) + @stock(account, @size)
        == earlier.tally(account) + before.stock(account, before.size)
    }
  }
}

// The stock of the first `count` columns.
pub spec fn Store.stock(self, account: u8?, count: Int) -> Int {
  if count <= 0 {
    0
  } else {
    @stock(account, count - 1) + ledger.stock(@runs(count - 1), account)
  }
}
