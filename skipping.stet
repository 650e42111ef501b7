// Finds the next ground that's in use, so that work can pass over the rest.
//
// Ground is in use if its strips are stored, even if they have since been emptied. Work goes
// through a band by asking for the next row, and along that row by asking for the next stretch. It
// asks about the band's own ground, about another terrain's, or about what an edit has to visit.
part of grid

// A shared edit to this many columns gains more by skipping than it spends on looking.
const least_to_skip = 16_384

// Fewer rows of another terrain than this are visited one by one, even if they're empty.
const least_to_search = 1024

// Searching takes time for the whole of each row, which a small part of a wide terrain shouldn't
// pay.
inline fn is_worth_searching(y: Height, until: Height) -> Bool { until - y >= least_to_search }

// The first of a band's rows from y on that may have cells. It only looks at those before `until`.
fn next_stored_row(band: Band, share: Share, y: Int, until: Height) -> Int {
  proved require band.is_sound() and is_share_of(share, band) and until <= share.length
  proved require y >= 0 and y % band_count == share.number
  claim y <= result <= max(y, until + band_count - 1) and result % band_count == share.number
  claim has_no_cells(band, share, y, result)

  if y >= until { return y }
  end = share.row_from(until)
  (from, to) = (column_index(0, y, share.width), column_index(0, end, share.width))
  index = band.next_stored(from, to)
  if index == to { end } else { share.row_at(index) }
}

// The same for the rows that another terrain may have cells over.
fn Placed.next_row(self, y: Height, until: Height) -> Int {
  proved require @ys().from <= y < until <= @ys().to
  claim y <= result and (result - y) % band_count == 0
  claim every x: Int, row: Int {
    if y <= row < result and (row - y) % band_count == 0 { @runs(x, row) == [] }
  }

  if not is_worth_searching(y, until) { return y }
  own = y - @at.y
  @at.y + next_stored_row(@grid.band(own), @grid.share(band_of(own)), own, until - @at.y)
}

// The first stretch of a row's columns `xs` that another terrain may have cells over.
inline fn Placed.next_stretch(self, y: Height, xs: Range) -> Range {
  proved require @ys().has(y) and @xs().from <= xs.from < xs.to <= @xs().to
  claim result.is_stretch_of(xs) and every x in xs.from..result.from { @runs(x, y) == [] }

  start = @grid.index(xs.from - @at.x, y - @at.y) - xs.from
  found = @grid.band(y - @at.y).next_stretch(start + xs.from, start + xs.to)
  Range { from: found.from - start, to: found.to - start }
}

// The first of a band's rows from y on that an edit has to visit. It does nothing where its source
// is empty, nor where the band is if it can't add cells.
inline fn next_row_to_edit(band: Band, job: any Edit, share: Share, y: Int, until: Height) -> Int {
  proved require band.is_sound() and is_share_of(share, band) and until <= share.length
  proved require max(job.ys().from, 0) <= y < until <= job.ys().to
    and y % band_count == share.number
  claim y <= result and result % band_count == share.number
  claim leaves_alone(job, band, share, y, result)

  var next = y
  if job.source() is some(source) { next = source.next_row(y, until) }
  if not job.can_add() { next = next_stored_row(band, share, next, until) }
  next
}

// The first stretch of a row's columns `xs` that an edit has to visit. The band passes over its own
// empty strips as it edits the row.
inline fn next_stretch_to_edit(job: any Edit, y: Height, xs: Range) -> Range {
  proved require job.ys().has(y)
    and max(job.xs(y).from, 0) <= xs.from < xs.to <= min(job.xs(y).to, max_height)
  claim result.is_stretch_of(xs)
  claim every x in xs.from..result.from { job.plan(x, y).is_idle(job.height()) }

  if job.source() is some(source) { source.next_stretch(y, xs) } else { xs }
}

// Claims are written in terms of these definitions, which are never compiled.

// A band's rows among from..to are empty.
spec fn has_no_cells(band: Band, share: Share, from: Int, to: Int) -> Bool {
  every place: Place {
    if share.has(place) and from <= place.y < to { band.runs(place.index) == [] }
  }
}

// An edit has nothing to do in a band's rows among from..to.
spec fn leaves_alone(job: any Edit, band: Band, share: Share, from: Int, to: Int) -> Bool {
  every place: Place {
    if share.has(place) and from <= place.y < to {
      plan = job.plan(place.x, place.y)
      plan.is_idle(job.height()) or (band.runs(place.index) == [] and plan.is_done([], []))
    }
  }
}
