// The lemmas for grid.stet.
part of grid

proof fn row_is_in_band(y: Int, width: Int, length: Int) {
  require 0 <= y < length and width >= 0
  claim row_start(y, width) == y / band_count * width
  claim 0 <= row_start(y, width) <= band_size(y % band_count, width, length) - width
}

proof fn rows_are_apart(y: Int, other: Int, width: Int) {
  require y >= 0 and other >= 0 and width >= 0 and y % band_count == other % band_count
  claim if y < other { row_start(y, width) + width <= row_start(other, width) }
  claim if other < y { row_start(other, width) + width <= row_start(y, width) }
}

// The stock of the first `count` bands.
spec fn stock_of(bands: [Band], account: u8?, count: Int) -> Int {
  band = bands.get(count - 1) else return 0
  stock_of(bands, account, count - 1) + band.stock(account, band.size)
}

proof fn one_band_changed(before: [Band], after: [Band], number: Int, count: Int) {
  require before.size == after.size and 0 <= number < after.size and count <= after.size
  require every other in 0..after.size { other == number or identical(after[other], before[other]) }
  claim every account: u8? {
    (was, now) = (before[number], after[number])
    stock_of(after, account, count) - stock_of(before, account, count)
      == if number < count {
        now.stock(account, now.size) - was.stock(account, was.size)
      } else {
        0
      }
  }

  decreases count

  if count > 0 { one_band_changed(before, after, number, count - 1) }
}

// Adding up the bands gives what adding up the rows does.
proof fn stock_by_bands(grid: Grid) {
  claim every account: u8? {
    stock_of(grid.bands, account, grid.bands.size) == grid.stock(account)
  } by {
    rows_add_up(grid, account, grid.length)
  }
}

// The stock that the first `count` bands have among the first `rows` rows.
spec fn stock_in_rows(grid: Grid, account: u8?, rows: Int, count: Int) -> Int {
  band = grid.bands.get(count - 1) else return 0
  stock_in_rows(grid, account, rows, count - 1)
    + band.stock(account, band_size(count - 1, grid.width, rows))
}

proof fn has_all_rows(grid: Grid, account: u8?, count: Int) {
  require count <= grid.bands.size
  claim stock_in_rows(grid, account, grid.length, count) == stock_of(grid.bands, account, count)
  claim stock_in_rows(grid, account, 0, count) == 0
  decreases count

  if count > 0 { has_all_rows(grid, account, count - 1) }
}

proof fn rows_add_up(grid: Grid, account: u8?, rows: Int) {
  require 0 <= rows <= grid.length
  claim stock_in_rows(grid, account, rows, grid.bands.size)
    == if account == air { -grid.volume(none, rows) } else { grid.volume(account, rows) }
  decreases rows

  if rows == 0 {
    has_all_rows(grid, account, grid.bands.size)
  } else {
    rows_add_up(grid, account, rows - 1)
    one_more_row(grid, account, rows - 1, grid.bands.size)
    row_adds_up(grid, account, rows - 1, grid.width)
  }
}

proof fn one_more_row(grid: Grid, account: u8?, y: Int, count: Int) {
  spec start = row_start(y, grid.width)

  require 0 <= y < grid.length and count <= grid.bands.size

  claim stock_in_rows(grid, account, y + 1, count) - stock_in_rows(grid, account, y, count)
    == if y % band_count < count {
      grid.band(y).stock(account, start + grid.width) - grid.band(y).stock(account, start)
    } else {
      0
    }

  decreases count

  if count > 0 { one_more_row(grid, account, y, count - 1) }
}

proof fn row_adds_up(grid: Grid, account: u8?, y: Int, count: Int) {
  spec start = row_start(y, grid.width)

  require 0 <= y < grid.length and 0 <= count <= grid.width

  claim grid.band(y).stock(account, start + count) - grid.band(y).stock(account, start)
    == if account == air {
      -grid.row_volume(none, y, count)
    } else {
      grid.row_volume(account, y, count)
    }

  decreases count

  if count > 0 { row_adds_up(grid, account, y, count - 1) }
}
