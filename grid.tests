import crc

type End = Int where -9 <= it <= 49

// The size decides whether an edit is small enough for one core, which lists all of its columns.
test "an edit's size counts each of its columns, whichever rows they're in" (
  rows: List<(End, End)>,
) {
  width = 40
  var columns = 0
  for (from, to) in rows {
    for x in 0..width { columns += Int(from <= x < to) }
  }

  ys = Range { from: 0, to: rows.size }
  enough = each(50, Int.max_value())
  size = column_count(ys, width, enough, y => Range { from: rows[y].0, to: rows[y].1 })
  expect min(columns, enough) <= size <= columns + rows.size
}

// The real limit takes a save of over 4 GiB to reach.
test "a save that would overfill a pool is too large, wherever else it's damaged" {
  var sections = List.filled(4, List<u8>())
  full = each(0..3)
  records.put_record(edit sections[full], 0, [Run(5, 1)], 100_000)
  damage = each("version", "section", "record after", "last missing", "bytes added")
  match damage {
    "section" => sections[(full + each(1..4)) % 4].push(0)
    "record after" => sections[full].push(0)
    "last missing" => sections.truncate(3)
    "bytes added" => sections.push([])
    else => {}
  }

  var bytes = frames.seal(Header { width: 2, length: 4, height: 100_000 }, sections)
  if damage == "version" {
    bytes[4] = 0
    bytes.truncate(bytes.size - 4)
    bytes.put_le32(crc.crc32(0, bytes))
  }

  expect Grid.load(bytes, column_limit: 8) fails :damaged
  expect Grid.load(bytes, column_limit: 8, pool_limit: 0) fails :too_large
}
