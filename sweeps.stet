// Takes an edit to each column that it covers, on one core or on several.
part of grid

// An edit to this many columns has rows that the processor fetches ahead by itself.
const least_to_stream = 16_384

// An edit's columns are counted no further than this, since no choice depends on more.
const most_to_count = max(least_to_share, max(least_to_stream, least_to_skip))

// A small edit starts loading each row this many rows before it gets there.
const rows_ahead = 4

// Columns that are in the pool are edited this many at a time, so that their cache misses overlap.
const batch_size = 64

// The columns of a row that an edit covers.
data Row { first: Place, count: Height }

inline fn row_of(job: any Edit, y: Height, width: Height) -> Row {
  claim result.is_of(job, y, width) and 0 <= result.first.index <= max_height * max_height

  xs = clipped(job.x_range(y), width)
  first = Place { x: xs.from, y, index: column_index(xs.from, y, width) }
  Row { first, count: max(xs.to - xs.from, 0) }
}

inline fn Row.prefetch(self, band: Band) {
  proved require band.is_sound() and 0 <= @first.index <= max_height * max_height

  band.prefetch_row(@first.index, @first.index + @count)
}

// The padding keeps two cores from writing to one cache line.
data Part { changed: Volumes, padding: [u8; 128] = [0; 128] }

// Makes an edit to each column that it covers, and counts the cells that change by what they were.
pub fn Grid.sweep(edit self, job: any Edit, edit changed: Volumes) {
  proved require @has_room_for(job)
  claim @has_size_of(old self) and @has_followed(old self, job)
  claim every account: u8? {
    if job.keeps(account) {
      changed.tally(account) + @stock(account)
        == (old changed).tally(account) + (old self).stock(account)
    }
  }

  ys = clipped(job.y_range(), @length)
  size = column_count(ys, @width, most_to_count, y => job.x_range(y))
  prove every number, band in @bands { is_swept(band, band, job, @share(number), 0, []) } by {
    starts_unswept(self, job, number)
  }

  if size < least_to_share {
    @sweep_alone(job, ys, edit changed)
  } else {
    sweep_together(edit @bands, job, @share(0), size, edit changed)
  }

  proof all_swept(old self, self, job)
  proof stock_by_bands(old self)
  proof stock_by_bands(self)
}

// Edits each band on a core of its own. `whole` is the share of any of them, and `size` is the
// count of the edit's columns.
fn sweep_together(
  edit bands: [Band],
  job: any Edit,
  whole: Share,
  size: Int,
  edit changed: Volumes,
) {
  proved require bands.size <= band_count
  proved require every number, band in bands {
    is_swept(band, band, job, Share { ..whole, number }, 0, [])
  }

  claim every number, band in bands {
    is_swept(band, (old bands)[number], job, Share { ..whole, number }, whole.length, [])
  }

  claim have_counted(bands, old bands, bands.size, job, changed, old changed)

  var parts = List.filled(bands.size, Part { changed: Volumes() })
  spec nothing = Volumes()
  parallel.each_index(bands.size, number => {
    invariant parts.size == bands.size and every other, band in bands {
      before = (old bands)[other]
      if other < number {
        is_swept(band, before, job, Share { ..whole, number: other }, whole.length, [])
          and band.has_counted(before, job, parts[other].changed, nothing)
      } else {
        identical(band, before) and parts[other].changed == nothing
      }
    }

    sweep_band(edit bands[number], job, Share { ..whole, number }, size, edit parts[number].changed)
  })

  for part in parts { changed.add_all(part.changed) }
}

fn Grid.sweep_alone(edit self, job: any Edit, ys: Range, edit changed: Volumes) {
  proved require ys == clipped(job.ys(), @length) and @is_swept(self, job, 0, [])
  claim @is_swept(old self, job, @length, []) and @has_counted(old self, job, changed, old changed)

  for y in ys.from..min(ys.from + rows_ahead, ys.to) { row_of(job, y, @width).prefetch(@band(y)) }
  var left = List<Place>()
  proof skips_rows(old self, self, job, 0, ys.from, left)
  for y in ys.from..ys.to {
    invariant @is_swept(old self, job, y, left)
      and @has_counted(old self, job, changed, old changed)

    if y + rows_ahead < ys.to {
      row_of(job, y + rows_ahead, @width).prefetch(@band(y + rows_ahead))
    }

    row = row_of(job, y, @width)
    spec (number, earlier, was_left) = (y % band_count, self, left)
    proof row_is_ready(@bands[number], (old @bands)[number], job, @share(number), y, left, row)
    @bands[band_of(y)].edit_row(job, row.first, row.count, edit left, edit changed)
    proof grid_swept_row(old self, earlier, self, job, y, row, was_left, left)
    proof one_band_changed(earlier.bands, @bands, number, @bands.size)
  }

  proof skips_rows(old self, self, job, max(ys.from, ys.to), @length, left)
  for place in left { @band(place.y).prefetch_block(place.index) }
  for place in left { @band(place.y).prefetch_runs(place.index) }
  for at, place in left {
    invariant @is_swept(old self, job, @length, left[at..])
    invariant @has_counted(old self, job, changed, old changed)

    spec (number, earlier) = (place.y % band_count, self)
    proof place_is_ready(
      @bands[number],
      (old @bands)[number],
      job,
      @share(number),
      @length,
      left[at..],
    )
    @bands[band_of(place.y)].finish(job, place, edit changed)
    proof grid_finished_place(old self, earlier, self, job, left[at..])
    proof one_band_changed(earlier.bands, @bands, number, @bands.size)
  }

  for place in left {
    invariant @is_swept(old self, job, @length, [])
      and @has_counted(old self, job, changed, old changed)

    spec (number, earlier) = (place.y % band_count, self)
    @bands[band_of(place.y)].widen_if_crowded()
    proof stays_swept(
      @bands[number],
      earlier.bands[number],
      (old @bands)[number],
      job,
      @share(number),
      @length,
    )
  }
}

// Edits a band's share of the rows. `size` is the count of the edit's columns, in all the bands.
fn sweep_band(edit band: Band, job: any Edit, share: Share, size: Int, edit changed: Volumes) {
  proved require is_swept(band, band, job, share, 0, [])
  claim is_swept(band, old band, job, share, share.length, [])
  claim band.has_counted(old band, job, changed, old changed)

  ys = clipped(job.y_range(), share.length)
  var y = share.row_from(ys.from), left = List<Place>()
  can_skip = size >= least_to_skip
  if size < least_to_stream {
    for ahead in y..ys.to by band_count { row_of(job, ahead, share.width).prefetch(band) }
  }

  proof skips_others(band, old band, job, share, 0, y, [], [])
  while y < ys.to {
    invariant y >= ys.from and y % band_count == share.number and (y < ys.to or left == [])
    invariant is_swept(band, old band, job, share, y, left)
      and every place in left { share.has(place) }

    row = row_of(job, y, share.width)
    spec (earlier, was_left) = (band, left)
    proof row_is_ready(band, old band, job, share, y, left, row)
    edit_stretches(edit band, job, row, can_skip, edit left, edit changed)
    proof swept_row(old band, earlier, band, job, share, y, row, was_left, left)
    proof skips_others(band, old band, job, share, y + 1, y + band_count, left, left)
    y += band_count
    if can_skip and y < ys.to {
      next = next_row_to_edit(band, job, share, y, ys.to)
      proof skips_unchanged_rows(band, old band, job, share, y, next, left)
      y = next
    }

    if left.size < batch_size and y < ys.to { continue }

    finish_all(edit band, job, left, edit changed, proof_only(old band), share, y)
    left.clear()
    spec finished = band
    band.widen_if_crowded()
    proof stays_swept(band, finished, old band, job, share, y)
  }
}

// Edits a row. If it can skip, it only goes to the stretches that it has to visit.
inline fn edit_stretches(
  edit band: Band,
  job: any Edit,
  row: Row,
  can_skip: Bool,
  edit left: List<Place>,
  edit changed: Volumes,
) {
  proved require band.is_sound() and band.can_edit(job, row.first, row.count) and row.is_within(job)
  claim band.is_sound() and band.has_edited(old band, job, row.first, row.count, left, old left)
  claim band.has_counted(old band, job, changed, old changed)

  first = row.first
  var done = 0
  while done < row.count {
    invariant 0 <= done <= row.count and band.is_sound()
    invariant band.has_edited(old band, job, first, done, left, old left)

    rest = Range { from: first.x + done, to: first.x + row.count }
    xs = if can_skip { next_stretch_to_edit(job, first.y, rest) } else { rest }
    (skipped, count) = (xs.from - first.x, xs.to - xs.from)
    proof passes_idle_columns(old band, band, job, row, done, skipped, count, left, old left)
    band.edit_row(job, first.step(skipped), count, edit left, edit changed)
    done = skipped + count
  }
}

// Finishes the columns that were left from the rows before `_until`. `_before` is the band as it
// was before the edit.
inline fn finish_all(
  edit band: Band,
  job: any Edit,
  left: [Place],
  edit changed: Volumes,
  _before: ProofOnly<Band>,
  _share: Share,
  _until: Int,
) {
  proved require is_swept(band, _before, job, _share, _until, left)
  proved require every place in left { _share.has(place) }
  claim is_swept(band, _before, job, _share, _until, [])
  claim band.has_counted(old band, job, changed, old changed)

  for at, place in left {
    // The columns that are still half done are just those that haven't been visited.
    invariant is_swept(band, _before, job, _share, _until, left[at..])

    proof place_is_ready(band, _before, job, _share, _until, left[at..])
    if at % batch_size == 0 {
      batch = left[at..min(at + batch_size, left.size)]
      for ahead in batch { band.prefetch_block(ahead.index) }
      for ahead in batch { band.prefetch_runs(ahead.index) }
    }

    spec earlier = band
    band.finish(job, place, edit changed)
    proof finished_place(_before, earlier, band, job, _share, _until, left[at..])
  }
}

// Claims are written in terms of these definitions, which are never compiled.

// What an edit does to a column, which is nothing if that's outside its ranges.
pub spec fn plan_at(job: any Edit, x: Coordinate, y: Coordinate) -> Plan {
  if covers(job, x, y) { job.plan(x, y) } else { :skip }
}

spec fn covers(job: any Edit, x: Coordinate, y: Coordinate) -> Bool {
  job.ys().has(y) and job.xs(y).has(x)
}

pub spec fn Grid.has_followed(self, before: Grid, job: any Edit) -> Bool {
  every x in 0..@width, y in 0..@length {
    plan_at(job, x, y).is_done(before.runs(x, y), @runs(x, y))
  }
}

pub spec fn Grid.has_room_for(self, job: any Edit) -> Bool {
  job.height() == @height and every y in 0..@length { @has_room_in_row(job, y, @width) }
}

// The edit fits the first `count` columns of a row.
pub spec fn Grid.has_room_in_row(self, job: any Edit, y: Coordinate, count: Coordinate) -> Bool {
  every x in 0..count { plan_at(job, x, y).fits(@runs(x, y), @height) }
}
