// Makes a grid from a save, or refuses it. `Grid.load` alone chooses the refusal, and what it calls
// only says what it found.
part of grid

// The refusals are in the order of README.md's table. Each band's pool may have room for
// `pool_limit` runs. Only tests pass that, since it takes a save of over 4 GiB to reach the real
// one.
pub fn Grid.load(bytes: [u8], column_limit: Int, pool_limit: Size = pool.most_slots) -> Grid
    fails SaveError {
  claim if succeeds {
    result.whole().is_saved_as(bytes) and result.width * result.length <= column_limit
  }

  claim every cutout: Cutout {
    if cutout.is_saved_as(bytes) {
      if succeeds {
        result.is_copy_of(cutout)
      } else {
        cutout.width * cutout.length > column_limit or bytes.size > pool_limit
      }
    }
  }

  if not frames.has_signature(bytes) { fail :not_a_save }

  // This comes before the version, so that damage to that isn't taken for a later one.
  if not frames.has_right_check(bytes) { fail :damaged }
  if frames.has_later_version(bytes) { fail :later_version }

  // Bytes that end inside the header have no size, so they can't be too large.
  frame = frames.open(bytes) else fail :damaged
  if frame.header.is_too_large() or frame.header.is_over(column_limit) { fail :too_large }
  found = load_bands(frame, pool_limit)
  if found.is_overfull { fail :too_large }
  if frame.is_damaged or found.is_damaged { fail :damaged }

  Header { width, length, height } = frame.header
  loaded = Grid { width, length, height, bands: take found.bands }
  proof is_what_was_saved(loaded, frame.contents())
  loaded
}

// The bands of the sections that could be loaded, and what was wrong with any others.
data Findings { bands: List<Band> = [], is_overfull: Bool = false, is_damaged: Bool = false }

// Loads each section on a core of its own. It looks at them all, whatever is wrong with one.
fn load_bands(frame: Frame, pool_limit: Size) -> Findings {
  proved require frame.sections.size <= band_count
  claim if result.is_clean() { are_bands_of(result.bands, frame.contents()) }
  claim every cutout: Cutout {
    if cutout.contents() == frame.contents() {
      if result.is_clean() {
        have_sheets_of(result.bands, cutout)
      } else {
        frame.contents().code().size > pool_limit
      }
    }
  }

  Header { width, length, height } = frame.header
  outcomes = for_each_band(frame.sections.size, width * length >= least_to_share, number => {
    Band.load(frame.sections[number], Share { number, width, length }.size(), height, pool_limit)
  })

  proof are_outcomes_of(outcomes, frame.contents(), pool_limit)
  spec all = outcomes
  var found = Findings {}
  for number, outcome in take outcomes {
    invariant if found.is_clean() {
      found.bands.size == number
        and every done, band in found.bands { identical(all[done], :loaded(band)) }
    } else {
      any done in 0..number { all[done] is not :loaded(_) }
    }

    match take outcome {
      :loaded(band) => found.bands.push(band)
      :overfull => found.is_overfull = true
      :damaged => found.is_damaged = true
    }
  }

  found
}
