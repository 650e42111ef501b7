import ./cells { Cells, packed }

// The column in a record that takes all of these bytes.
fn column_in(bytes: [u8], height: Height) -> List<Run>? {
  var input = Input { rest: bytes }, column = List<Run>()
  record = try read_record(edit input, height)
  if input.rest.is_empty() and record.unpack(height, edit column) { column } else { none }
}

test "a column reads back from its record" (cells: Cells) {
  (column, height) = (packed(cells + [3]), each(25, 65_535, 65_536))
  var bytes = List<u8>()
  put_record(edit bytes, 300, column, height)
  expect column_in(bytes, height) == column
  for size in 0..bytes.size { expect column_in(bytes[..size], height) is none }
}

test "a top takes two bytes, or three in a terrain that's too tall for those" {
  expect column_in([0, 2, 5, 0, 0, 255, 255, 7], 65_535) == [Run(5, air), Run(65_535, 7)]
  expect column_in([0, 1, 0, 0, 1, 7], 65_536) == [Run(65_536, 7)]
}

test "a record is refused unless it's the one way to write a column" {
  column = each<List<Run>>(
    [],
    [Run(11, 1)],
    [Run(0, 1)],
    [Run(0, air), Run(5, 1)],
    [Run(5, 1), Run(5, 2)],
    [Run(5, 1), Run(4, 2)],
    [Run(5, 1), Run(6, 1)],
    [Run(4, air), Run(5, air), Run(6, 1)],
    [Run(5, air)],
    [Run(5, 1), Run(6, air)],
  )

  var bytes = List<u8>()
  put_record(edit bytes, 0, column, 10)
  expect column_in(bytes, 10) is none
}
