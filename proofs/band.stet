// The lemmas for band.stet, and the words that only its helpers' claims use.
part of band

spec fn Band.is_strip_start(self, index: Int) -> Bool {
  index == @size or (@has(index) and index % strip_size == 0)
}

spec fn Band.has_strip(self, strip: Strip) -> Bool {
  @has(strip.from)
    and strip.from % strip_size == 0
    and strip.to == @directory.strip_end(strip.from)
    and @has_stretch(strip.from, strip.at, strip.to - strip.from)
}

// Each of `count` columns is either stored, or is empty and is going to stay so.
spec fn Band.has_made_room(self, job: any Edit, first: Place, count: Int) -> Bool {
  every place: Place {
    if place.is_within(first, count) {
      @is_stored(place.index) or job.plan(place.x, place.y).is_done([], [])
    }
  }
}

// The `count` columns from `index` on are stored side by side, from `at` on.
spec fn Band.has_stretch(self, index: Int, at: Int, count: Int) -> Bool {
  0 <= index <= index + count <= @size
    and 0 <= at <= @store.size - count
    and every other in index..index + count { @directory.position(other) == at + other - index }
}

// Only the store has changed, and only in a stretch.
spec fn Band.has_changed_stretch(self, before: Band, index: Int, at: Int, count: Int) -> Bool {
  before.is_sound()
    and before.has_stretch(index, at, count)
    and identical(self, Band { ..before, store: @store })
    and @store.size == before.store.size
    and every other in 0..@store.size {
      at <= other < at + count or @store.runs(other) == before.store.runs(other)
    }
}

// What happens to a stretch in the store happens to the same columns of the band, and to no others.
proof fn stretch_changed(before: Band, after: Band, index: Int, at: Int, count: Int) {
  require after.has_changed_stretch(before, index, at, count)
  claim every other in 0..after.size {
    index <= other < index + count or after.runs(other) == before.runs(other)
  }

  claim every account: u8? {
    after.stock(account, after.size) - before.stock(account, after.size)
      == after.store.stock(account, after.store.size)
        - before.store.stock(account, after.store.size)
  }

  prove every other in 0..after.size {
    index <= other < index + count or after.runs(other) == before.runs(other)
  } by {
    if before.directory.position(other) is some(found) and at <= found < at + count {
      prove before.directory.position(index + found - at) == found
    }
  }

  // Both stocks are as they were on each side of the stretch, and are equal within it.
  same_stock(before, after, 0, index)
  same_stock(before, after, index + count, after.size)
  store.same_stock(before.store, after.store, 0, at)
  store.same_stock(before.store, after.store, at + count, after.store.size)
  stock_of_stretch(before, index, at, count)
  stock_of_stretch(after, index, at, count)
}

proof fn same_stock(before: Band, after: Band, from: Int, to: Int) {
  require 0 <= from <= to and every index in from..to { after.runs(index) == before.runs(index) }
  claim every account: u8? {
    after.stock(account, to) - after.stock(account, from)
      == before.stock(account, to) - before.stock(account, from)
  }

  decreases to

  if to > from { same_stock(before, after, from, to - 1) }
}

proof fn stock_of_stretch(band: Band, index: Int, at: Int, count: Int) {
  require band.has_stretch(index, at, count)
  claim every account: u8? {
    band.stock(account, index + count) - band.stock(account, index)
      == band.store.stock(account, at + count) - band.store.stock(account, at)
  }

  decreases count

  if count > 0 { stock_of_stretch(band, index, at, count - 1) }
}

// An edit has got `done` columns into a row of `count`, which it has made room for.
spec fn Band.is_partway(
  self,
  before: Band,
  job: any Edit,
  first: Place,
  count: Int,
  done: Int,
  left: [Place],
  was_left: [Place],
) -> Bool {
  opaque

  claim if result { @is_sound() and 0 <= done <= count and @size == before.size }

  @is_sound()
    and 0 <= done <= count
    and before.can_edit(job, first, count)
    and @has_made_room(job, first, count)
    and @has_edited(before, job, first, done, left, was_left)
}

proof fn stretch_is_ready(
  before: Band,
  band: Band,
  job: any Edit,
  first: Place,
  count: Height,
  done: Height,
  left: [Place],
  was_left: [Place],
  place: Place,
  at: Int,
  size: Int,
) {
  require band.is_partway(before, job, first, count, done, left, was_left) and done + size <= count
  require place.is_within(first, count) and place.x == first.x + done
  require band.has_stretch(place.index, at, size)
  claim band.store.can_edit(job, place, at, size)
}

proof fn edited_stretch(
  before: Band,
  earlier: Band,
  band: Band,
  job: any Edit,
  first: Place,
  count: Height,
  done: Height,
  left: [Place],
  so_far: [Place],
  was_left: [Place],
  place: Place,
  at: Int,
  size: Int,
) {
  require earlier.is_partway(before, job, first, count, done, so_far, was_left)
  require place.is_within(first, count) and place.x == first.x + done and done + size <= count
  require band.is_sound() and band.has_changed_stretch(earlier, place.index, at, size)
  require band.store.has_edited(earlier.store, job, place, at, size, left, so_far)
  claim band.is_partway(before, job, first, count, done + size, left, was_left)

  stretch_changed(earlier, band, place.index, at, size)
  prove band.has_edited(earlier, job, place, size, left, so_far)
  prove band.has_edited(before, job, first, done + size, left, was_left)
}

proof fn passed_stretch(
  before: Band,
  band: Band,
  job: any Edit,
  first: Place,
  count: Height,
  done: Height,
  left: [Place],
  was_left: [Place],
  size: Size,
) {
  require band.is_partway(before, job, first, count, done, left, was_left) and done + size <= count
  require every index in first.index + done..first.index + done + size { not band.is_stored(index) }
  claim band.is_partway(before, job, first, count, done + size, left, was_left)
}

proof fn renumbers_empty_columns(
  before: Band,
  band: Band,
  numbering: Numbering,
  changed: Volumes,
  from: Int,
  to: Int,
) {
  require 0 <= from <= to <= band.size and band.is_renumbered(before, numbering, from)
  require before.is_counted(numbering, changed, from)
  require every index in from..to { band.runs(index) == [] }
  claim band.is_renumbered(before, numbering, to) and before.is_counted(numbering, changed, to)
  decreases to

  if to > from {
    renumbers_empty_columns(before, band, numbering, changed, from, to - 1)
  }
}
