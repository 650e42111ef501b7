// Saves a grid or a part of it. A save has a section for each band of the grid that it describes,
// so that the cores can share the work.
part of grid

// Saves a grid of this width and length, whose columns are those that the source has over them.
pub fn save(source: Placed, width: Height, length: Height) -> List<u8> fails SaveError {
  claim if width * length > 1 << 32 {
    fails :too_large
  } else {
    succeeds and result == cutout_of(source, width, length).code()
  }

  header = Header { width, length, height: source.grid.height }
  if header.is_too_large() { fail :too_large }
  sections = for_each_band(count_bands(length), width * length >= least_to_share, number => {
    save_band(source, Share { number, width, length })
  })

  prove sections == cutout_of(source, width, length).contents().sections
  frames.seal(header, sections)
}

// A section that's being written. Its last record was of the column before `next`.
data Section { bytes: List<u8> = [], next: Int = 0 }

fn save_band(source: Placed, share: Share) -> List<u8> {
  spec sheet = cutout_of(source, share.width, share.length).sheet(share.number)

  proved require 0 <= share.number < band_count
  claim never panics
  claim result == sheet.code_from(0)

  ys = clipped(source.ys(), share.length)
  var y = share.row_from(ys.from), section = Section {}, buffer = List<Run>()
  while y < ys.to {
    invariant y >= ys.from and y % band_count == share.number
    invariant section.has_reached(sheet, row_start(y, share.width))

    spec from = y
    y = source.next_row(y, ys.to)
    proof passes_rows(section, source, share, from, y)
    if y >= ys.to { break }

    section.add_row(source, share, y, edit buffer)
    y += band_count
  }

  proof passes_rows(section, source, share, y, max(y, share.row_from(share.length)))
  section.bytes
}

fn Section.add_row(edit self, source: Placed, share: Share, y: Height, edit buffer: List<Run>) {
  spec sheet = cutout_of(source, share.width, share.length).sheet(share.number)

  proved require y < share.length and y % band_count == share.number and source.ys().has(y)
  proved require @has_reached(sheet, row_start(y, share.width))
  claim @has_reached(sheet, row_start(y + band_count, share.width))

  xs = clipped(source.xs(), share.width)
  start = column_index(0, y, share.width)
  proof row_is_in_sheet(cutout_of(source, share.width, share.length), y)
  var from = xs.from
  while from < xs.to {
    invariant xs.from <= from <= share.width and @has_reached(sheet, start + from)

    stretch = source.next_stretch(y, Range { from, to: xs.to })
    for x in stretch.from..stretch.to {
      invariant @has_reached(sheet, start + x)

      spec next = @next
      @add_column(start + x, source, x, y, edit buffer)
      proof if source.runs(x, y) != [] { records.next_record(sheet, next, start + x) }
    }

    from = stretch.to
  }
}

// Writes the source's column that's over (x, y), unless it's empty.
inline fn Section.add_column(
  edit self,
  index: Int,
  source: Placed,
  x: Height,
  y: Height,
  edit buffer: List<Run>,
) {
  spec found = source.runs(x, y)
  spec height = source.grid.height

  proved require 0 <= @next <= index
  claim if found == [] {
    @next == old @next and @bytes == old @bytes
  } else {
    @next == index + 1
      and @bytes == old @bytes + records.record_code(index - old @next, found, height)
  }

  source.with_column(x, y, edit buffer, column => {
    if column.is_empty() { return }
    records.put_record(edit @bytes, index - @next, column, source.grid.height)
    @next = index + 1
  })
}

// Claims are written in terms of these definitions, which are never compiled.

// A rectangle of columns whose corner is a grid's (left, near). It may reach outside the grid.
pub spec data Cutout { grid: Grid, left: Int, near: Int, width: Height, length: Height }

pub spec fn Grid.whole(self) -> Cutout {
  Cutout { grid: self, left: 0, near: 0, width: @width, length: @length }
}

spec fn cutout_of(source: Placed, width: Height, length: Height) -> Cutout {
  Cutout { grid: source.grid, left: -source.at.x, near: -source.at.y, width, length }
}

pub spec fn Cutout.runs(self, x: Int, y: Int) -> [Run] { @grid.runs(@left + x, @near + y) }

pub spec fn Grid.is_copy_of(self, cutout: Cutout) -> Bool {
  @width == cutout.width
    and @length == cutout.length
    and @height == cutout.grid.height
    and every x in 0..@width, y in 0..@length { @runs(x, y) == cutout.runs(x, y) }
}

// Its save.
pub spec fn Cutout.code(self) -> [u8] { @contents().code() }

pub spec fn Cutout.is_saved_as(self, bytes: [u8]) -> Bool {
  @width * @length <= 1 << 32 and bytes == @code()
}

pub spec fn Cutout.contents(self) -> Contents {
  Contents {
    header: Header { width: @width, length: @length, height: @grid.height },
    sections: range_list(0, min(@length, band_count)).map(number => @sheet(number).code_from(0)),
  }
}

// The columns of one of its bands.
spec fn Cutout.sheet(self, number: Int) -> Sheet {
  opaque

  claim result.fits(max(band_size(number, @width, @length), 0), @grid.height)

  columns = range_list(0, max(band_size(number, @width, @length), 0))
    .map(index => @runs(index % max(@width, 1), index / max(@width, 1) * band_count + number))
  Sheet { columns, height: @grid.height }
}
