// Gives a grid's materials other numbers, with each band on a core of its own.
part of grid

// Returns what the cells that changed used to be.
pub fn Grid.renumber(edit self, numbering: Numbering) -> Volumes {
  claim @has_size_of(old self)
    and every x: Int, y: Int { numbering.gives((old self).runs(x, y), @runs(x, y)) }
  claim every was: u8 {
    result.counted(was) == if numbering.changes(was) { (old self).volume(was, @length) } else { 0 }
  }

  changed = renumber_bands(edit @bands, numbering)
  proof stock_by_bands(old self)
  changed
}

fn renumber_bands(edit bands: [Band], numbering: Numbering) -> Volumes {
  proved require every band in bands { band.is_sound() }
  claim every number, band in bands {
    band.is_renumbered((old bands)[number], numbering, band.size)
  }

  claim every was: u8 {
    result.counted(was)
      == if numbering.changes(was) { stock_of(old bands, was, bands.size) } else { 0 }
  }

  var parts = List.filled(bands.size, Volumes()), changed = Volumes()
  parallel.each_index(bands.size, number => {
    invariant parts.size == bands.size and every other, band in bands {
      before = (old bands)[other]
      if other < number {
        band.is_renumbered(before, numbering, band.size)
          and before.is_counted(numbering, parts[other], band.size)
      } else {
        identical(band, before)
      }
    }

    parts[number] = bands[number].renumber(numbering)
  })

  for part in parts { changed.add_all(part) }

  changed
}
