// The lemmas for putting.stet, and the words that only its helpers' claims use.
part of grid

// A row's columns before `until` have been put, and no other column has changed.
spec fn is_row_put(
  band: Band,
  before: Band,
  source: Placed,
  y: Int,
  width: Int,
  until: Int,
) -> Bool {
  band.size == before.size and band.height == before.height and every index in 0..band.size {
    x = index - row_start(y, width)
    if 0 <= x < min(until, width) and source.xs().has(x) {
      has_cells_of(band.runs(index), source.runs(x, y), band.height)
    } else {
      band.runs(index) == before.runs(index)
    }
  }
}

// The same for a band's rows.
spec fn is_put(band: Band, before: Band, share: Share, source: Placed, until: Int) -> Bool {
  opaque

  claim if result {
    band.is_sound()
      and is_share_of(share, band)
      and band.size == before.size
      and band.height == before.height
  }

  band.is_sound()
    and is_share_of(share, band)
    and band.size == before.size
    and band.height == before.height
    and every place: Place {
      if share.has(place) { is_place_put(band, before, source, place, until) }
    }
}

spec fn is_place_put(band: Band, before: Band, source: Placed, place: Place, until: Int) -> Bool {
  if place.y < until and source.is_over(place.x, place.y) {
    has_cells_of(band.runs(place.index), source.runs(place.x, place.y), band.height)
  } else {
    band.runs(place.index) == before.runs(place.index)
  }
}

// The same for the first `count` bands.
spec fn have_put(bands: [Band], before: [Band], whole: Share, source: Placed, count: Int) -> Bool {
  bands.size == before.size <= band_count and every number, band in bands {
    if number < count {
      is_put(band, before[number], Share { ..whole, number }, source, whole.length)
    } else {
      identical(band, before[number])
    }
  }
}

spec fn is_under_none(source: Placed, share: Share, from: Int, to: Int) -> Bool {
  every x: Int, y: Int {
    if from <= y < to and y % band_count == share.number { source.runs(x, y) == [] }
  }
}

proof fn passes_empty_rows(
  band: Band,
  before: Band,
  share: Share,
  source: Placed,
  until: Int,
  later: Int,
) {
  require is_put(band, before, share, source, until) and later >= until
  require has_no_cells(band, share, until, later) and is_under_none(source, share, until, later)
  claim is_put(band, before, share, source, later)
}

proof fn put_one_row(
  before: Band,
  earlier: Band,
  band: Band,
  share: Share,
  source: Placed,
  y: Height,
) {
  require is_put(earlier, before, share, source, y)
  require y < share.length and y % band_count == share.number and source.ys().has(y)
  require band.is_sound() and is_row_put(band, earlier, source, y, share.width, share.width)
  claim is_put(band, before, share, source, y + band_count)

  prove every place: Place {
    if share.has(place) {
      is_place_put(band, before, source, place, y + band_count)
        and (place.y == y or band.runs(place.index) == earlier.runs(place.index))
    }
  }
}

proof fn all_put(before: Grid, grid: Grid, source: Placed) {
  require grid.has_size_of(before)
    and have_put(grid.bands, before.bands, grid.share(0), source, grid.bands.size)
  claim every x in 0..grid.width, y in 0..grid.length {
    if source.is_over(x, y) {
      has_cells_of(grid.runs(x, y), source.runs(x, y), grid.height)
    } else {
      grid.runs(x, y) == before.runs(x, y)
    }
  } by {
    row_is_in_band(y, grid.width, grid.length)
    place = Place { x, y, index: y / band_count * grid.width + x }
    prove is_place_put(grid.band(y), before.band(y), source, place, grid.length)
  }
}
