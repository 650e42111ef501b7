// Edits a band's columns, first in their lines and then in the pool.
part of band

// A long row is edited in pieces of this many columns, each of which prefetches the next.
const piece_size = 48

// A column of the terrain, and its index in its band.
pub data Place { x: Coordinate, y: Coordinate, index: Int }

// Edits `count` columns of a row, as far as their lines allow. Those that are left have to be
// finished.
pub inline fn Band.edit_row(
  edit self,
  job: any Edit,
  first: Place,
  count: Height,
  edit left: List<Place>,
  edit changed: Volumes,
) {
  match @line_size {
    lines.long => for done in 0..count by piece_size {
      next = min(done + piece_size, count)
      if next < count {
        @prefetch_row(first.index + next, first.index + min(next + piece_size, count))
      }

      @edit_lines<long>(job, first.step(done), next - done, edit left, edit changed)
    }
    lines.medium => @edit_lines<medium>(job, first, count, edit left, edit changed)
    lines.short => @edit_lines<short>(job, first, count, edit left, edit changed)
    else => for at in 0..count { left.push(first.step(at)) }
  }
}

inline fn Place.step(self, count: Int) -> Place {
  Place { x: @x + count, y: @y, index: @index + count }
}

simd fn Band.edit_lines<n>(
  edit self,
  job: any Edit,
  first: Place,
  count: Height,
  edit left: List<Place>,
  edit changed: Volumes,
) {
  require 0 <= first.x <= max_height

  edit row = @bytes[first.index * n..][..count * n]
  var draft = Draft {}
  for at in 0..count {
    edit line = row.chunk(at, n)
    if lines.is_blank(line) {
      if not job.adds_to(first.x + at, first.y) { continue }
      lines.clear(edit line)
    }

    draft.surface = none
    if lines.is_spilled(line)
        or not job.edit_line(first.x + at, first.y, edit line, edit changed, edit draft) {
      left.push(first.step(at))
    }

    if n == long and draft.surface is some(level) { @outlines.set_surface(first.index + at, level) }
  }

  if n == long { @outlines.open(first.index, first.index + count - 1, draft) }
}

// Edits a column in the pool, and then moves it back to its line if it fits.
pub fn Band.finish(edit self, job: any Edit, place: Place, edit changed: Volumes) {
  if @line(place.index) is not none { @spill(place.index) }
  at = @pool_index(place.index)
  before = changed.total
  job.edit_column(place.x, place.y, edit @pool, at, edit @scratch, edit changed)
  if @line_size == long and changed.total != before {
    column = @pool.column(at)
    shift = @outlines.shift
    outline = if job.makes_gaps() {
      Outline.of_runs(column, shift)
    } else {
      Outline { surface: top_of(column), shift }
    }

    @outlines.update(place.index, outline)
  }

  if @line_size != unlined { @bring_back(place.index) }
}
