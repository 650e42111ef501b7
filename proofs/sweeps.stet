// The lemmas for sweeps.stet, and the words that only its helpers' claims use.
part of grid

spec fn Row.is_of(self, job: any Edit, y: Height, width: Height) -> Bool {
  xs = clipped(job.xs(y), width)
  @first.x == xs.from
    and @first.y == y
    and @first.index == index_of(xs.from, y, width)
    and @count == max(xs.to - xs.from, 0)
}

spec fn Row.is_within(self, job: any Edit) -> Bool {
  xs = job.xs(@first.y)
  0 <= @first.y <= max_height
    and job.ys().has(@first.y)
    and (@count == 0 or (xs.from <= @first.x and @first.x + @count <= xs.to))
}

spec fn is_share_of(share: Share, band: Band) -> Bool {
  0 <= share.number < band_count and band.size == band_size(share.number, share.width, share.length)
}

// An edit has got as far as row `until` of a band. The columns in the rows before that are done,
// apart from those that are `left`, which are listed once each. The others are as they were.
spec fn is_swept(
  band: Band,
  before: Band,
  job: any Edit,
  share: Share,
  until: Int,
  left: [Place],
) -> Bool {
  opaque

  claim if result {
    band.is_sound()
      and is_share_of(share, band)
      and band.size == before.size
      and band.height == before.height == job.height()
  }

  band.is_sound()
    and is_share_of(share, band)
    and band.size == before.size
    and band.height == before.height == job.height()
    and every place: Place {
      if share.has(place) { is_on_track(band, before, job, until, left, place) }
    }
}

spec fn is_on_track(
  band: Band,
  before: Band,
  job: any Edit,
  until: Int,
  left: [Place],
  place: Place,
) -> Bool {
  (plan, times) = (plan_at(job, place.x, place.y), left.count_of(place))
  (was, now) = (before.runs(place.index), band.runs(place.index))
  band.has(place.index)
    and plan.fits(was, before.height)
    and if place.y >= until {
      times == 0 and now == was
    } else {
      times <= Int(covers(job, place.x, place.y)) and plan.is_done_if(times == 0, was, now)
    }
}

proof fn starts_unswept(grid: Grid, job: any Edit, number: Int) {
  require grid.has_room_for(job) and 0 <= number < grid.bands.size
  claim is_swept(grid.bands[number], grid.bands[number], job, grid.share(number), 0, [])
}

// A band needn't look at rows that aren't its own or the edit's, or at other bands' places.
proof fn skips_others(
  band: Band,
  before: Band,
  job: any Edit,
  share: Share,
  until: Int,
  later: Int,
  was_left: [Place],
  left: [Place],
) {
  require is_swept(band, before, job, share, until, was_left) and later >= min(until, share.length)
  require every y in until..min(later, share.length) {
    y % band_count != share.number or not job.ys().has(y)
  }

  require every place: Place {
    if share.has(place) { left.count_of(place) == was_left.count_of(place) }
  }

  claim is_swept(band, before, job, share, later, left)
}

// Nor need it look at rows that the edit would leave as they are.
proof fn skips_unchanged_rows(
  band: Band,
  before: Band,
  job: any Edit,
  share: Share,
  until: Int,
  later: Int,
  left: [Place],
) {
  require is_swept(band, before, job, share, until, left) and later >= until
  require leaves_alone(job, band, share, until, later)
  claim is_swept(band, before, job, share, later, left)

  prove every place: Place {
    if share.has(place) { is_on_track(band, before, job, later, left, place) }
  } by {
    if until <= place.y < later and job.plan(place.x, place.y).is_idle(job.height()) {
      plans.idle_is_done(job.plan(place.x, place.y), before.runs(place.index), job.height())
    }
  }
}

// An edit that has done `done` columns of a row has also done the idle ones up to `skipped`, and is
// ready for the `count` after those.
proof fn passes_idle_columns(
  before: Band,
  band: Band,
  job: any Edit,
  row: Row,
  done: Height,
  skipped: Height,
  count: Height,
  left: [Place],
  was_left: [Place],
) {
  spec first = row.first

  require before.can_edit(job, first, row.count) and done <= skipped <= row.count - count
  require band.has_edited(before, job, first, done, left, was_left)
  require every x in first.x + done..first.x + skipped {
    job.plan(x, first.y).is_idle(job.height())
  }

  claim band.has_edited(before, job, first, skipped, left, was_left)
  claim band.can_edit(job, first.step(skipped), count)

  prove every place: Place {
    if place.is_within(first, skipped) and place.x >= first.x + done {
      job.plan(place.x, place.y).is_done(before.runs(place.index), before.runs(place.index))
    }
  } by {
    plans.idle_is_done(job.plan(place.x, place.y), before.runs(place.index), job.height())
  }
}

proof fn stays_swept(
  band: Band,
  earlier: Band,
  before: Band,
  job: any Edit,
  share: Share,
  until: Int,
) {
  require is_swept(earlier, before, job, share, until, [])
  require band.is_sound() and band.has_same_columns(earlier)
  claim is_swept(band, before, job, share, until, [])
  claim every account: u8? {
    band.stock(account, band.size) == earlier.stock(account, band.size)
  }
}

proof fn row_is_ready(
  band: Band,
  before: Band,
  job: any Edit,
  share: Share,
  y: Height,
  left: [Place],
  row: Row,
) {
  require is_swept(band, before, job, share, y, left) and row.is_of(job, y, share.width)
  require y < share.length and y % band_count == share.number and job.ys().has(y)
  claim band.can_edit(job, row.first, row.count)
}

proof fn swept_row(
  before: Band,
  earlier: Band,
  band: Band,
  job: any Edit,
  share: Share,
  y: Height,
  row: Row,
  was_left: [Place],
  left: [Place],
) {
  require is_swept(earlier, before, job, share, y, was_left) and row.is_of(job, y, share.width)
  require y < share.length and y % band_count == share.number and job.ys().has(y)
  require band.is_sound() and band.has_edited(earlier, job, row.first, row.count, left, was_left)
  claim is_swept(band, before, job, share, y + 1, left)
  claim every place in left { was_left.has(place) or share.has(place) }

  prove every place: Place {
    if share.has(place) { is_on_track(band, before, job, y + 1, left, place) }
  } by {
    prove is_on_track(earlier, before, job, y, was_left, place)
  }
}

proof fn place_is_ready(
  band: Band,
  before: Band,
  job: any Edit,
  share: Share,
  until: Int,
  left: [Place],
) {
  require is_swept(band, before, job, share, until, left) and left.size > 0 and share.has(left[0])
  claim band.is_ready(job, left[0])

  place = left[0]
  prove left.count_of(place) > 0 and is_on_track(band, before, job, until, left, place)
}

proof fn finished_place(
  before: Band,
  earlier: Band,
  band: Band,
  job: any Edit,
  share: Share,
  until: Int,
  left: [Place],
) {
  require is_swept(earlier, before, job, share, until, left)
    and left.size > 0
    and share.has(left[0])
  require band.is_sound() and band.has_only_changed(earlier, left[0].index)
  require job.plan(left[0].x, left[0].y)
    .is_done(earlier.runs(left[0].index), band.runs(left[0].index))
  claim is_swept(band, before, job, share, until, left[1..])

  (first, index) = (left[0], left[0].index)
  first_is_taken(left)
  prove left.count_of(first) > 0 and is_on_track(earlier, before, job, until, left, first)
  plans.resumed(
    job.plan(first.x, first.y),
    before.runs(index),
    earlier.runs(index),
    band.runs(index),
  )
  prove every place: Place {
    if share.has(place) { is_on_track(band, before, job, until, left[1..], place) }
  } by {
    rows_are_apart(first.y, place.y, share.width)
  }
}

proof fn first_is_taken(left: [Place]) {
  require left.size > 0
  claim every place: Place {
    left[1..].count_of(place) == left.count_of(place) - Int(place == left[0])
  }
}

// The same for every band of a grid, which share one list of places.
spec fn Grid.is_swept(self, before: Grid, job: any Edit, until: Int, left: [Place]) -> Bool {
  @has_size_of(before)
    and @bands.size == before.bands.size
    and (every place in left { @share(place.y % band_count).has(place) })
    and every number, band in @bands {
      is_swept(band, before.bands[number], job, @share(number), until, left)
    }
}

proof fn skips_rows(
  before: Grid,
  grid: Grid,
  job: any Edit,
  until: Int,
  later: Int,
  left: [Place],
) {
  require grid.is_swept(before, job, until, left) and until <= later <= grid.length
  require every y in until..later { not job.ys().has(y) }
  claim grid.is_swept(before, job, later, left)
}

spec fn Grid.has_only_changed(self, earlier: Grid, number: Int) -> Bool {
  @has_size_of(earlier)
    and @bands.size == earlier.bands.size
    and every other, band in @bands { other == number or identical(band, earlier.bands[other]) }
}

proof fn grid_swept_row(
  before: Grid,
  earlier: Grid,
  grid: Grid,
  job: any Edit,
  y: Height,
  row: Row,
  was_left: [Place],
  left: [Place],
) {
  require earlier.is_swept(before, job, y, was_left) and row.is_of(job, y, grid.width)
  require y < grid.length and job.ys().has(y) and grid.has_only_changed(earlier, y % band_count)
  require grid.band(y).has_edited(earlier.band(y), job, row.first, row.count, left, was_left)
  claim grid.is_swept(before, job, y + 1, left)

  own = grid.share(y % band_count)
  swept_row(before.band(y), earlier.band(y), grid.band(y), job, own, y, row, was_left, left)
  prove every number, band in grid.bands {
    is_swept(band, before.bands[number], job, grid.share(number), y + 1, left)
  } by {
    if number != own.number {
      skips_others(band, before.bands[number], job, grid.share(number), y, y + 1, was_left, left)
    }
  }
}

proof fn grid_finished_place(
  before: Grid,
  earlier: Grid,
  grid: Grid,
  job: any Edit,
  left: [Place],
) {
  spec first = left[0]
  spec (was, now) = (earlier.band(first.y), grid.band(first.y))

  require left.size > 0 and earlier.is_swept(before, job, earlier.length, left)
  require grid.has_only_changed(earlier, first.y % band_count)
    and now.has_only_changed(was, first.index)
  require job.plan(first.x, first.y).is_done(was.runs(first.index), now.runs(first.index))

  claim grid.is_swept(before, job, grid.length, left[1..])

  (own, until) = (grid.share(first.y % band_count), grid.length)
  finished_place(before.band(first.y), was, now, job, own, until, left)
  prove every number, band in grid.bands {
    is_swept(band, before.bands[number], job, grid.share(number), until, left[1..])
  } by {
    if number != own.number {
      skips_others(
        band,
        before.bands[number],
        job,
        grid.share(number),
        until,
        until,
        left,
        left[1..],
      )
    }
  }
}

proof fn all_swept(before: Grid, grid: Grid, job: any Edit) {
  require grid.is_swept(before, job, grid.length, [])
  claim every x in 0..grid.width, y in 0..grid.length {
    plan_at(job, x, y).is_done(before.runs(x, y), grid.runs(x, y))
  } by {
    row_is_in_band(y, grid.width, grid.length)
    place = Place { x, y, index: y / band_count * grid.width + x }
    prove is_on_track(grid.band(y), before.band(y), job, grid.length, [], place)
  }
}

// An edit to the first `count` bands has kept the accounts that it says it does.
spec fn have_counted(
  bands: [Band],
  before: [Band],
  count: Int,
  job: any Edit,
  changed: Volumes,
  earlier: Volumes,
) -> Bool {
  every account: u8? {
    if job.keeps(account) {
      changed.tally(account) + stock_of(bands, account, count)
        == earlier.tally(account) + stock_of(before, account, count)
    }
  }
}

spec fn Grid.has_counted(
  self,
  before: Grid,
  job: any Edit,
  changed: Volumes,
  earlier: Volumes,
) -> Bool {
  have_counted(@bands, before.bands, @bands.size, job, changed, earlier)
}
