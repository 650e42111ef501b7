// The lemmas for loading.stet, and the words that only its helpers' claims use.
part of grid

spec fn Findings.is_clean(self) -> Bool { not @is_overfull and not @is_damaged }

// Each section is what saving its band would give.
spec fn are_bands_of(bands: [Band], contents: Contents) -> Bool {
  Header { width, length, height } = contents.header
  bands.size == contents.sections.size and every number, band in bands {
    band.is_loaded_from(contents.sections[number], band_size(number, width, length), height)
  }
}

spec fn have_sheets_of(bands: [Band], cutout: Cutout) -> Bool {
  every number, band in bands { band.matches(cutout.sheet(number), band.size) }
}

// Each section of a real save gives its band, unless the save is large enough to overfill a pool.
proof fn are_outcomes_of(outcomes: [Outcome], contents: Contents, pool_limit: Int) {
  spec header = contents.header

  require outcomes.size == contents.sections.size and every number, outcome in outcomes {
    size = band_size(number, header.width, header.length)
    outcome.is_of(contents.sections[number], size, header.height, pool_limit)
  }

  claim every cutout: Cutout {
    if cutout.contents() == contents {
      every number, outcome in outcomes {
        outcome.follows(cutout.sheet(number), contents.code().size > pool_limit)
      }
    }
  } by {
    frames.sections_are_within(contents)
  }
}

proof fn is_what_was_saved(loaded: Grid, contents: Contents) {
  require contents.header == loaded.whole().contents().header
    and are_bands_of(loaded.bands, contents)
  claim contents == loaded.whole().contents()
  claim every cutout: Cutout {
    if cutout.contents() == contents and have_sheets_of(loaded.bands, cutout) {
      loaded.is_copy_of(cutout)
    }
  } by {
    copied_by_bands(loaded, cutout)
  }

  prove every number, band in loaded.bands { band.sheet() == loaded.whole().sheet(number) } by {
    is_own_sheet(loaded, number)
  }
}

proof fn is_own_sheet(grid: Grid, number: Int) {
  spec (band, sheet) = (grid.bands[number], grid.whole().sheet(number))

  require 0 <= number < grid.bands.size

  claim band.sheet() == sheet

  prove every index in 0..band.size { band.sheet().at(index) == sheet.at(index) } by {
    index_is_in_row(index, number, grid.width, grid.length)
  }
}

proof fn copied_by_bands(grid: Grid, cutout: Cutout) {
  require grid.width == cutout.width and grid.length == cutout.length
  require every number, band in grid.bands { band.matches(cutout.sheet(number), band.size) }
  claim every x in 0..grid.width, y in 0..grid.length { grid.runs(x, y) == cutout.runs(x, y) } by {
    row_is_in_sheet(cutout, y)
  }
}
