// Builds a band from a section of a save, which may have come from anywhere.
part of band

// What came of reading a section. It's overfull if its records need more than the pool may hold.
pub type Outcome = loaded(Band) | overfull | damaged

// The band is laid out as `compact` would leave it. It stops at the first record that's damaged, or
// that takes the pool past `pool_limit` runs. That's `pool.most_slots`, except in tests.
pub fn Band.load(section: [u8], size: Size, height: Height, pool_limit: Size) -> Outcome {
  claim never panics except [pool.is_full]
  claim result.is_of(section, size, height, pool_limit)

  var band = Band { ..Band(size, height), store: store_for(section, size, height) }
  var input = Input { rest: section }, next = 0, column = List<Run>(), pooled = 0
  while not input.rest.is_empty() {
    invariant band.is_sound() and band.size == size and band.height == height and 0 <= next <= size
    invariant 0 <= pooled <= section.size - input.rest.size
    invariant every later in next..size { band.runs(later) == [] }

    // The records so far are just those that saving the band would begin with.
    invariant band.has_read(section, input.rest, next)

    spec (earlier, unread) = (band, input.rest)
    proof comes_next(band, section, unread, next)
    record = records.read_record(edit input, height) else return :damaged
    index = next + record.skipped
    if index >= size or not record.unpack(height, edit column) { return :damaged }
    proof runs.has_few_runs(column, column.size)
    pooled += band.store.pool_slots_for(column.size)
    if pooled > pool_limit { return :overfull }
    band.add_column(index, column)
    proof read_one(earlier, band, section, unread, input.rest, next, index)
    next = index + 1
  }

  proof read_all(band, section, next)
  :loaded(band)
}

// Makes a store that suits a section's columns, so that they needn't be moved as they're added. It
// leaves any damage for the loading to find.
fn store_for(section: [u8], size: Size, height: Height) -> Store {
  claim result.is_sound() and result.size == 0 and result.height == height

  var input = Input { rest: section }, next = 0, census = Census {}
  var stored = 0, stored_to = 0
  while records.read_record(edit input, height) is some(record) and record.skipped < size - next {
    invariant 0 <= stored <= stored_to <= size and 0 <= next <= stored_to
    invariant stored_to == size or stored_to % strip_size == 0
    invariant census.over_short <= next and census.over_medium <= next

    index = next + record.skipped
    if index >= stored_to {
      first = index - index % strip_size
      stored_to = min(first + strip_size, size)
      stored += stored_to - first
    }

    census.add(record.run_count)
    next = index + 1
  }

  Store.blank_for(height, stored, census)
}

// Unlike `put`, this keeps the store's lines as they were chosen.
inline fn Band.add_column(edit self, index: Int, column: [Run]) {
  proved require @is_sound() and @has(index) and is_column(column, @height)
  claim @is_sound() and @has_only_changed(old self, index) and @runs(index) == column

  at = @directory.find(index) else @add_strip_keeping_lines(index)
  @store.replace(at, column)
}

// Claims are written in terms of these definitions, which are never compiled.

// It's the band that a section describes, or else there's none that could be held.
pub spec fn Outcome.is_of(self, section: [u8], size: Int, height: Int, pool_limit: Int) -> Bool {
  (if self is :loaded(band) { band.is_loaded_from(section, size, height) }) and every sheet: Sheet {
    if sheet.fits(size, height) and section == sheet.code_from(0) {
      @follows(sheet, section.size > pool_limit)
    }
  }
}

pub spec fn Outcome.follows(self, sheet: Sheet, may_overfill: Bool) -> Bool {
  if self is :loaded(band) { band.matches(sheet, band.size) } else { may_overfill }
}

pub spec fn Band.is_loaded_from(self, section: [u8], size: Int, height: Int) -> Bool {
  @is_sound() and @size == size and @height == height and section == @sheet().code_from(0)
}

pub spec fn Band.sheet(self) -> Sheet {
  opaque

  claim result.columns.size == @size and result.height == @height and @matches(result, @size)

  Sheet { columns: range_list(0, @size).map(index => @runs(index)), height: @height }
}

// Its first `count` columns are the sheet's.
pub spec fn Band.matches(self, sheet: Sheet, count: Int) -> Bool {
  every index in 0..count { @runs(index) == sheet.at(index) }
}
