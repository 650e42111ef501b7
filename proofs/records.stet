// The lemmas for records.stet.
part of records

proof fn run_is_at(column: [Run], height: Height, index: Int) {
  spec size = top_size(height) + 1

  claim if 0 <= index < column.size {
    runs_code(column, height)[index * size..index * size + size] == run_code(column[index], height)
  }

  decreases column.size

  if 0 <= index < column.size - 1 { run_is_at(column[..column.size - 1], height, index) }
}

// The next record is that of the first column that has cells.
pub proof fn next_record(sheet: Sheet, next: Int, index: Int) {
  require next <= index and sheet.at(index) != []
  require every skipped in next..index { sheet.at(skipped) == [] }
  claim sheet.code_from(next)
    == record_code(index - next, sheet.at(index), sheet.height) + sheet.code_from(index + 1)
}

pub proof fn no_more_records(sheet: Sheet, next: Int) {
  claim (sheet.code_from(next) == [])
    == every index in next..sheet.columns.size { sheet.at(index) == [] }
}

// No record is the start of another.
pub proof fn reads_one_way(
  skipped: Int,
  column: [Run],
  rest: [u8],
  other_skipped: Int,
  other: [Run],
  other_rest: [u8],
  height: Height,
) {
  spec bytes = record_code(skipped, column, height) + rest

  require skipped >= 0
    and other_skipped >= 0
    and is_column(column, height)
    and is_column(other, height)
  require bytes == record_code(other_skipped, other, height) + other_rest

  claim skipped == other_skipped and column == other and rest == other_rest

  fields.starts_one_way(bytes, skipped, other_skipped)
  fields.starts_one_way(bytes[encoding(skipped).size..], column.size, other.size)
  prove column.size == other.size and runs_code(column, height) == runs_code(other, height)
  prove every index in 0..column.size { column[index] == other[index] } by {
    run_is_at(column, height, index)
    run_is_at(other, height, index)
  }
}

// No two sheets have the same records.
pub proof fn same_code(sheet: Sheet, other: Sheet, next: Int) {
  spec size = sheet.columns.size

  require sheet.fits(size, sheet.height) and other.fits(size, sheet.height)
  require next >= 0 and sheet.code_from(next) == other.code_from(next)

  claim every index in next..size { sheet.at(index) == other.at(index) }

  decreases size - next

  (index, other_index) = (sheet.next_used(next), other.next_used(next))
  if index < size {
    reads_one_way(
      index - next,
      sheet.at(index),
      sheet.code_from(index + 1),
      other_index - next,
      other.at(other_index),
      other.code_from(other_index + 1),
      sheet.height,
    )
    same_code(sheet, other, index + 1)
  }
}
