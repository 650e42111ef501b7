import ./cells { Cells, packed }

fn section_of(columns: [Cells], height: Height) -> List<u8> {
  var section = List<u8>()
  for cells in columns {
    records.put_record(edit section, 20, packed(cells + [1]), height)
  }

  section
}

// The real limit takes a save of over 4 GiB to reach.
test "a section is too large just when its columns would overfill the pool" (columns: List<Cells>) {
  (size, height) = (21 * columns.size, each(100, 100_000))
  section = section_of(columns, height)
  :loaded(band) = Band.load(section, size, height, pool.most_slots) else panic("it's refused")
  slots = columns.sum(cells => band.store.pool_slots_for(packed(cells + [1]).size))
  expect Band.load(section, size, height, pool_limit: slots) is :loaded(tight)
    and tight.byte_size() == band.byte_size()
  if slots > 0 {
    expect Band.load(section, size, height, pool_limit: slots - 1) is :overfull
  }
}
