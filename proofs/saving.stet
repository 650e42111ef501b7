// The lemmas for saving.stet, and the words that only its helpers' claims use.
part of grid

// It has the records of a sheet's columns before `index`.
spec fn Section.has_reached(self, sheet: Sheet, index: Int) -> Bool {
  0 <= @next <= index
    and @bytes + sheet.code_from(@next) == sheet.code_from(0)
    and every skipped in @next..index { sheet.at(skipped) == [] }
}

proof fn row_is_in_sheet(cutout: Cutout, y: Int) {
  require 0 <= y < cutout.length
  claim every x in 0..cutout.width {
    cutout.sheet(y % band_count).at(index_of(x, y, cutout.width)) == cutout.runs(x, y)
  }

  claim row_start(y + band_count, cutout.width) == row_start(y, cutout.width) + cutout.width
}

// Each of a band's indexes is that of a column.
proof fn index_is_in_row(index: Int, number: Int, width: Int, length: Int) {
  spec (x, y) = (index % max(width, 1), index / max(width, 1) * band_count + number)

  require 0 <= number < band_count and width >= 0 and length >= 0
  require 0 <= index < band_size(number, width, length)

  claim 0 <= x < width and 0 <= y < length and y % band_count == number
  claim index_of(x, y, width) == index
}

// A section needn't look at rows that have no cells, or are past the last.
proof fn passes_rows(section: Section, source: Placed, share: Share, from: Int, to: Int) {
  spec cutout = cutout_of(source, share.width, share.length)
  spec sheet = cutout.sheet(share.number)

  require 0 <= share.number < band_count and 0 <= from <= to and to % band_count == share.number
  require section.has_reached(sheet, row_start(from, share.width))
  require from == 0 or from % band_count == share.number
  require is_under_none(source, share, from, min(to, share.length))

  claim section.has_reached(sheet, row_start(to, share.width))
  claim to < share.length or row_start(to, share.width) >= sheet.columns.size

  prove every index in row_start(from, share.width)..row_start(to, share.width) {
    sheet.at(index) == []
  } by {
    if 0 <= index < sheet.columns.size {
      index_is_in_row(index, share.number, share.width, share.length)
      (x, y) = (index % share.width, index / share.width * band_count + share.number)
      prove from <= y < to
      prove source.runs(x, y) == []
    }
  }
}

// A cutout's save depends on nothing but its size and its columns.
pub proof fn copy_has_same_code(grid: Grid, cutout: Cutout) {
  require grid.is_copy_of(cutout)
  claim grid.whole().code() == cutout.code()

  prove every number, _ in grid.bands { grid.whole().sheet(number) == cutout.sheet(number) } by {
    prove every index in 0..band_size(number, grid.width, grid.length) {
      grid.whole().sheet(number).at(index) == cutout.sheet(number).at(index)
    }
  }

  prove grid.whole().contents() == cutout.contents()
}

// And no other size or columns have that save.
pub proof fn code_has_one_meaning(one: Cutout, other: Cutout) {
  spec is_same =
    one.contents().is_valid() and other.contents().is_valid() and one.code() == other.code()

  claim if is_same { one.contents().header == other.contents().header }
  claim every x in 0..one.width, y in 0..one.length {
    if is_same { one.runs(x, y) == other.runs(x, y) }
  } by {
    number = y % band_count
    prove one.contents().sections[number] == other.contents().sections[number]
    records.same_code(one.sheet(number), other.sheet(number), 0)
    row_is_in_band(y, one.width, one.length)
    row_is_in_sheet(one, y)
    row_is_in_sheet(other, y)
  }

  if is_same { frames.codes_are_far_apart(one.contents(), other.contents()) }
}
