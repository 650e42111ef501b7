import ./cells { Cells, packed }
import ./runs { spans_of, table_of }

fn unpacked(column: [Run]) -> List<u8> {
  spans_of(column).flat_map(span => List.filled(span.top - span.bottom, u8(span.material)))
}

test "settling keeps every solid cell in order, and a second time moves nothing" (drawn: Cells) {
  column = packed(drawn.map(cell => u8(cell)))
  is_loose = table_of([1, 2])
  var once = List<Run>(), twice = List<Run>()
  expect has_hanging(column, is_loose) == (settle(column, is_loose, edit once) > 0)
  expect unpacked(once) == unpacked(column)
  expect settle(once, is_loose, edit twice) == 0 and twice == once
}

test "loose runs stop on a fixed one, and merge with their own kind" {
  var settled = List<Run>()
  expect settle(packed([0, 1, 0, 3, 0, 1, 0, 1, 2]), table_of([1, 2]), edit settled) == 4
  expect settled == packed([1, 0, 0, 3, 1, 1, 2])
}
