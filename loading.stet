// Builds a band from a section of a save, which may have come from anywhere.
part of band

// The band is laid out as `compact` would leave it. Its pool may have room for `pool_limit` runs.
pub fn Band.load(
  section: [u8],
  size: Size,
  height: Height,
  pool_limit: Size = pool.most_slots,
) -> Band fails SaveError {
  claim never panics except [pool.is_full]
  claim if succeeds {
    result.is_sound()
      and result.size == size
      and result.height == height
      and section == result.sheet().code_from(0)
  }

  claim every sheet: Sheet {
    if sheet.fits(size, height) and section == sheet.code_from(0) {
      if succeeds { result.matches(sheet, size) } else { section.size > pool_limit }
    }
  }

  var band = Band { ..Band(size, height), store: store_for(section, size, height) }
  var input = Input { rest: section }, next = 0, column = List<Run>(), pooled = 0
  while not input.rest.is_empty() {
    invariant band.is_sound() and band.size == size and band.height == height and 0 <= next <= size
    invariant 0 <= pooled <= section.size - input.rest.size
    invariant every later in next..size { band.runs(later) == [] }

    // The records so far are just those that saving the band would begin with.
    invariant band.has_read(section, input.rest, next)

    spec (earlier, unread) = (band, input.rest)
    proof comes_next(band, section, unread, next)
    record = records.read_record(edit input, height) else fail SaveError.damaged
    index = next + record.skipped
    if index >= size or not record.unpack(height, edit column) { fail SaveError.damaged }
    proof runs.has_few_runs(column, column.size)
    pooled += band.store.pool_slots_for(column.size)
    if pooled > pool_limit { fail SaveError.too_large }
    band.add_column(index, column)
    proof read_one(earlier, band, section, unread, input.rest, next, index)
    next = index + 1
  }

  proof read_all(band, section, next)
  band
}

// Makes a store that suits a section's columns, so that they needn't be moved as they're added. It
// leaves any damage for the loading to find.
fn store_for(section: [u8], size: Size, height: Height) -> Store {
  claim result.is_sound() and result.size == 0 and result.height == height

  var input = Input { rest: section }, next = 0, census = Census {}
  var stored = 0, stored_to = 0
  while records.read_record(edit input, height) is some(record) and record.skipped < size - next {
    invariant 0 <= stored <= stored_to <= size and 0 <= next <= stored_to
    invariant stored_to == size or stored_to % strip_size == 0
    invariant census.over_short <= next and census.over_medium <= next

    index = next + record.skipped
    if index >= stored_to {
      first = index - index % strip_size
      stored_to = min(first + strip_size, size)
      stored += stored_to - first
    }

    census.add(record.run_count)
    next = index + 1
  }

  Store.blank_for(height, stored, census)
}

// Unlike `put`, this keeps the store's lines as they were chosen.
inline fn Band.add_column(edit self, index: Int, column: [Run]) {
  proved require @is_sound() and @has(index) and is_column(column, @height)
  claim @is_sound() and @has_only_changed(old self, index) and @runs(index) == column

  at = @directory.find(index) else @grow_by_strip(index)
  @store.replace(at, column)
}

// Claims are written in terms of these definitions, which are never compiled.

pub spec fn Band.sheet(self) -> Sheet {
  opaque

  claim result.columns.size == @size and result.height == @height and @matches(result, @size)

  Sheet { columns: range_list(0, @size).map(index => @runs(index)), height: @height }
}

// Its first `count` columns are the sheet's.
pub spec fn Band.matches(self, sheet: Sheet, count: Int) -> Bool {
  every index in 0..count { @runs(index) == sheet.at(index) }
}
