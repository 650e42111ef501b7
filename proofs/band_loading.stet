// The lemmas for band_loading.stet, and the words that only they use.
part of band

// The records before `rest` are those of the columns before `next`. So a sheet has the whole
// section for its code just when it has those columns, and `rest` for the code of its others.
spec fn Band.has_read(self, section: [u8], rest: [u8], next: Int) -> Bool {
  every sheet: Sheet {
    if sheet.fits(@size, @height) {
      (section == sheet.code_from(0)) == (@matches(sheet, next) and rest == sheet.code_from(next))
    }
  }
}

proof fn comes_next(band: Band, section: [u8], rest: [u8], next: Int) {
  require band.has_read(section, rest, next) and rest != [] and next >= 0
  claim every sheet: Sheet {
    if sheet.fits(band.size, band.height) and section == sheet.code_from(0) {
      index = sheet.next_used(next)
      index < band.size
        and records.record_code(index - next, sheet.at(index), band.height).is_prefix_of(rest)
    }
  }
}

proof fn read_one(
  earlier: Band,
  band: Band,
  section: [u8],
  unread: [u8],
  rest: [u8],
  next: Int,
  index: Int,
) {
  spec column = band.runs(index)

  require earlier.has_read(section, unread, next) and 0 <= next <= index < band.size
  require band.has_only_changed(earlier, index) and column != [] and is_column(column, band.height)
  require every skipped in next..index { band.runs(skipped) == [] }
  require unread == records.record_code(index - next, column, band.height) + rest

  claim band.has_read(section, rest, index + 1)

  prove every sheet: Sheet {
    if sheet.fits(band.size, band.height) {
      (section == sheet.code_from(0))
        == (band.matches(sheet, index + 1) and rest == sheet.code_from(index + 1))
    }
  } by {
    if section == sheet.code_from(0) {
      used = sheet.next_used(next)
      records.next_record(sheet, next, used)
      records.reads_one_way(
        index - next,
        column,
        rest,
        used - next,
        sheet.at(used),
        sheet.code_from(used + 1),
        band.height,
      )
    }
  }
}

proof fn read_all(band: Band, section: [u8], next: Int) {
  require band.is_sound() and band.has_read(section, [], next) and 0 <= next <= band.size
  require every later in next..band.size { band.runs(later) == [] }
  claim section == band.sheet().code_from(0)
  claim every sheet: Sheet {
    if sheet.fits(band.size, band.height) and section == sheet.code_from(0) {
      band.matches(sheet, band.size)
    }
  } by {
    records.no_more_records(sheet, next)
  }
}
