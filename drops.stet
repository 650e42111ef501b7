// Checks whether a drop fits, before any column is changed.
part of grid

// A drop checks this many rows first, and then as many as it has so far. That way an early refusal
// doesn't wait for the whole terrain, and a long terrain is only shared out a few times.
const least_to_check = 4096

// An edit that has to be checked first, since a column may have no room for it.
pub trait Drop: Edit {
  // The first of the columns `xs` in a row that it doesn't fit.
  first_misfit(self, grid: Grid, y: Coordinate, xs: Range) -> Coordinate? uses nothing
    proved require 0 <= y < grid.length and 0 <= xs.from < xs.to <= grid.width
    proved require @height() == grid.height
    claim every x in xs.from..(result else xs.to) { @plan(x, y).fits(grid.runs(x, y), grid.height) }
    claim if result is some(x) {
      xs.from <= x < xs.to and not @plan(x, y).fits(grid.runs(x, y), grid.height)
    }
}

// The first column that a drop doesn't fit, in order of y and then x.
pub fn Grid.first_misfit(self, job: any Drop) -> Place? {
  proved require job.height() == @height
  claim every y in 0..(result?.y else @length) { @has_room_in_row(job, y, @width) }
  claim if result is some(place) { @is_first_misfit(job, place) }

  ys = clipped(job.y_range(), @length)
  if column_count(ys, @width, least_to_share, y => job.x_range(y)) < least_to_share {
    for y in ys.from..ys.to {
      if @misfit_in_row(job, y) is some(place) { return place }
    }

    return none
  }

  var first = ys.from
  while first < ys.to {
    invariant ys.from <= first and every done in 0..first { @has_room_in_row(job, done, @width) }

    until = min(first + max(least_to_check, first - ys.from), ys.to)
    if @misfit_in_rows(job, first, until) is some(place) { return place }
    first = until
  }

  none
}

// Checks the rows from..until, with each band's on a core of its own.
fn Grid.misfit_in_rows(self, job: any Drop, from: Height, until: Height) -> Place? {
  proved require job.height() == @height
    and job.ys().from <= from < until <= min(job.ys().to, @length)
  claim every y in from..(result?.y else until) { @has_room_in_row(job, y, @width) }
  claim if result is some(place) { place.y < until and @is_first_misfit(job, place) }

  misfits = parallel.filled_by(band_count, ahead => @misfit_in_band(job, from + ahead, until))
  var first: Place? = none
  for ahead, misfit in misfits {
    invariant if first is some(place) { place.y < until and @is_first_misfit(job, place) }
    invariant every y in from..(first?.y else until) {
      (y - from) % band_count >= ahead or @has_room_in_row(job, y, @width)
    }

    if misfit is some(place) and place.y < (first?.y else until) { first = place }
  }

  first
}

// Checks the rows from..until that are in the same band as the first.
fn Grid.misfit_in_band(self, job: any Drop, from: Size, until: Height) -> Place? {
  proved require job.height() == @height
    and job.ys().from <= from
    and until <= min(job.ys().to, @length)
  claim every y in from..(result?.y else until) {
    (y - from) % band_count != 0 or @has_room_in_row(job, y, @width)
  }

  claim if result is some(place) { place.y < until and @is_first_misfit(job, place) }

  var y = from
  while y < until {
    invariant y >= from and (y - from) % band_count == 0
    invariant every done in from..min(y, until) {
      (done - from) % band_count != 0 or @has_room_in_row(job, done, @width)
    }

    if job.source() is some(source) { y = source.next_row(y, until) }
    if y >= until { break }

    if @misfit_in_row(job, y) is some(place) { return place }
    y += band_count
  }

  none
}

fn Grid.misfit_in_row(self, job: any Drop, y: Height) -> Place? {
  proved require job.height() == @height and y < @length and job.ys().has(y)
  claim if result is some(place) {
    place.y == y and @is_first_misfit(job, place)
  } else {
    @has_room_in_row(job, y, @width)
  }

  xs = clipped(job.x_range(y), @width)
  var from = xs.from
  while from < xs.to {
    invariant xs.from <= from <= @width and @has_room_in_row(job, y, from)

    stretch = next_stretch_to_edit(job, y, Range { from, to: xs.to })
    if stretch.is_empty() { break }

    if job.first_misfit(self, y, stretch) is some(x) { return Place { x, y, index: @index(x, y) } }
    from = stretch.to
  }

  none
}

// Claims are written in terms of these definitions, which are never compiled.

// The edit fits the columns that are before this one in its row, but not this one.
pub spec fn Grid.is_first_misfit(self, job: any Edit, place: Place) -> Bool {
  @has(place.x, place.y)
    and @has_room_in_row(job, place.y, place.x)
    and not plan_at(job, place.x, place.y).fits(@runs(place.x, place.y), @height)
}
