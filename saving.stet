// Saves a grid or a part of it, and loads one. A save has a section for each band of the grid that
// it describes, so that the cores can share the work.
part of grid

// Saves a grid of the header's size, whose columns are those that the source has over them.
pub fn save(source: Placed, header: Header) -> List<u8> fails SaveError {
  if header.is_too_large() { fail :too_large }
  is_shared = header.width * header.length >= least_to_share
  sections = for_each_band(header.length, is_shared, number => {
    save_band(source, Share { number, width: header.width, length: header.length })
  })

  frames.seal(header, sections)
}

pub fn Grid.load(bytes: [u8]) -> Grid fails SaveError {
  frame = frames.open(bytes)
  Header { width, length, height } = frame.header
  bands = for_each_band(length, width * length >= least_to_share, number => {
    Band.load(frame.sections[number], (length - number).ceil_div(band_count) * width, height)
  })

  Grid { width, length, height, bands }
}

inline fn for_each_band<R, E>(
  length: Height,
  is_shared: Bool,
  make: pure fn(Int) -> R fails E,
) -> List<R> fails E {
  count = min(length, band_count)
  if is_shared { parallel.filled_by(count, make) } else { List.filled_by(count, make) }
}

// A section that's being written. Its last record was of the column before `next`.
data Section { bytes: List<u8> = [], next: Int = 0 }

fn save_band(source: Placed, share: Share) -> List<u8> {
  ys = clipped(source.ys(), share.length)
  var y = share.row_from(ys.from), section = Section {}, buffer = List<Run>()
  while y < ys.to {
    y = source.next_row(y, ys.to)
    if y >= ys.to { break }

    section.add_row(source, y, share.width, edit buffer)
    y += band_count
  }

  section.bytes
}

fn Section.add_row(edit self, source: Placed, y: Height, width: Height, edit buffer: List<Run>) {
  xs = clipped(source.xs(), width)
  start = y / band_count * width
  var x = xs.from
  while x < xs.to {
    x = source.next_column(x, y, xs.to)
    if x >= xs.to { break }

    source.with_column(x, y, edit buffer, column => @add(start + x, column, source.grid.height))
    x += 1
  }
}

inline fn Section.add(edit self, index: Int, column: [Run], height: Height) {
  if column.is_empty() { return }
  records.put_record(edit @bytes, index - @next, column, height)
  @next = index + 1
}
