type End = Int where -9 <= it <= 49

// The size decides whether an edit is small enough for one core, which lists all of its columns.
test "an edit's size counts each of its columns, whichever rows they're in" (
  rows: List<(End, End)>,
) {
  width = 40
  var columns = 0
  for (from, to) in rows {
    for x in 0..width { columns += Int(from <= x < to) }
  }

  ys = Range { from: 0, to: rows.size }
  enough = each(50, Int.max_value())
  size = column_count(ys, width, enough, y => Range { from: rows[y].0, to: rows[y].1 })
  expect min(columns, enough) <= size <= columns + rows.size
}
