// Builds a band from a section of a save, which may have come from anywhere.
part of band

// The band is laid out as `compact` would leave it. Its pool may have room for `pool_limit` runs.
pub fn Band.load(
  section: [u8],
  size: Size,
  height: Height,
  pool_limit: Size = pool.most_slots,
) -> Band fails SaveError {
  var band = Band { ..Band(size, height), store: store_for(section, size, height) }
  var input = Input { rest: section }, next = 0, column = List<Run>(), pooled = 0
  while not input.rest.is_empty() {
    record = records.read_record(edit input, height) else fail SaveError.damaged
    index = next + record.skipped
    if index >= size or not record.unpack(height, edit column) { fail SaveError.damaged }
    pooled += band.store.pool_slots_for(column.size)
    if pooled > pool_limit { fail SaveError.too_large }
    band.add_column(index, column)
    next = index + 1
  }

  band
}

// Makes a store that suits a section's columns, so that they needn't be moved as they're added. It
// leaves any damage for the loading to find.
fn store_for(section: [u8], size: Size, height: Height) -> Store {
  var input = Input { rest: section }, next = 0, census = Census {}
  var stored = 0, stored_to = 0
  while records.read_record(edit input, height) is some(record) and record.skipped < size - next {
    index = next + record.skipped
    if index >= stored_to {
      first = index - index % strip_size
      stored_to = min(first + strip_size, size)
      stored += stored_to - first
    }

    census.add(record.run_count)
    next = index + 1
  }

  Store.blank_for(height, stored, census)
}

// Unlike `put`, this keeps the store's lines as they were chosen.
inline fn Band.add_column(edit self, index: Int, column: [Run]) {
  at = @directory.find(index) else @grow_by_strip(index)
  @store.replace(at, column)
}
