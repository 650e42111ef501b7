import ./cells { Cells, packed }

test "a store keeps its columns as it grows, and as they're copied to one with other lines" (
  columns: List<Cells>,
) {
  var first = Store.blank(100, each(unlined, short, medium, long))
  for index, cells in columns {
    first.grow(2)
    first.set(2 * index, packed(cells))
  }

  var second = Store.blank(100, each(unlined, short, medium, long)), buffer = List<Run>()
  second.grow(1)
  second.append(first, 0, first.size, edit buffer)
  for index in 0..second.size {
    expected = if index % 2 == 1 { packed(columns[index / 2]) } else { [] }
    expect second.with_column(index, edit buffer, column => column == expected)
    expect second.peak(index, index + 1) == top_of(expected)
  }
}
