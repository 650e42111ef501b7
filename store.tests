import ./cells { Cells, packed }

test "a store keeps its columns as it grows, and as they're copied to one with other lines" (
  columns: List<Cells>,
) {
  var first = Store.blank(100, each(unlined, short, medium, long))
  for index, cells in columns {
    first.grow(2)
    first.set_unspilled(2 * index, packed(cells))
  }

  var second = Store.blank(100, each(unlined, short, medium, long)), buffer = List<Run>()
  second.grow(1)
  second.append(first, 0, first.size, edit buffer)
  for index in 0..second.size {
    expected = if index % 2 == 1 { packed(columns[index / 2]) } else { [] }
    expect second.with_column(index, edit buffer, column => column == expected)
    expect second.peak(index, index + 1) == top_of(expected)
  }
}

test "a column that's replaced again and again reuses its room" (one: Cells, other: Cells) {
  var store = Store.blank(100, each(unlined, short, medium, long)), buffer = List<Run>()
  var sizes = List<Int>()
  store.grow(1)
  for _ in 0..4 {
    for column in [packed(one), packed(other)] {
      store.replace(0, column)
      expect store.with_column(0, edit buffer, found => found == column)
      expect store.peak(0, 1) == top_of(column)
    }

    sizes.push(store.byte_size())
  }

  expect sizes[3] == sizes[1]
}

test "a store knows beforehand how much of its pool a column will take" (cells: Cells) {
  var store = Store.blank(100, each(unlined, short, medium, long))
  store.grow(1)
  slots = store.pool_slots_for(packed(cells).size)
  store.replace(0, packed(cells))
  expect store.pool.byte_size() == 8 * store.pool.count() + 4 * slots
}
