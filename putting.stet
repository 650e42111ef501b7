// Gives columns the cells of another terrain's. An Edit that can add cells visits every column of
// its shape, so this isn't one: it only visits those that either terrain has stored.
part of grid

// Returns the number of cells that changed.
pub fn Grid.put(edit self, source: Placed) -> Int {
  (xs, ys) = (clipped(source.xs(), @width), clipped(source.ys(), @length))
  if xs.is_empty() or ys.is_empty() { return 0 }
  is_shared = (xs.to - xs.from) * (ys.to - ys.from) >= least_to_share
  put_bands(edit @bands, @share(0), source, is_shared)
}

// `whole` is the share of any of the bands.
fn put_bands(edit bands: [Band], whole: Share, source: Placed, is_shared: Bool) -> Int {
  var changed = [0; band_count]
  if is_shared {
    parallel.each_index(bands.size, number => {
      changed[number] = put_rows(edit bands[number], Share { ..whole, number }, source)
    })
  } else {
    for number in 0..bands.size {
      changed[number] = put_rows(edit bands[number], Share { ..whole, number }, source)
    }
  }

  changed.sum()
}

fn put_rows(edit band: Band, share: Share, source: Placed) -> Int {
  ys = clipped(source.ys(), share.length)
  var y = share.row_from(ys.from), changed = 0, buffers = Buffers {}

  // The next row that's used in each terrain. Keeping both saves searching the same ground twice.
  var ours = -1, theirs = -1
  while y < ys.to {
    if ours < y { ours = share.next_row(band, y, ys.to) }
    if theirs < y { theirs = source.next_row(y, ys.to) }
    y = min(ours, theirs)
    if y >= ys.to { break }

    changed += put_row(edit band, y, share.width, source, edit buffers)
    band.widen_if_crowded()
    y += band_count
  }

  changed
}

// For a column of the source, the same when it's clipped to the height, and the one it replaces.
data Buffers { source: List<Run> = [], clipped: List<Run> = [], replaced: List<Run> = [] }

fn put_row(
  edit band: Band,
  y: Height,
  width: Height,
  source: Placed,
  edit buffers: Buffers,
) -> Int {
  xs = clipped(source.xs(), width)
  start = y / band_count * width
  var x = xs.from, changed = 0, ours = -1, theirs = -1
  while x < xs.to {
    if ours < x { ours = band.next_stored(start + x, start + xs.to) - start }
    if theirs < x { theirs = source.next_column(x, y, xs.to) }
    x = min(ours, theirs)
    if x >= xs.to { break }

    changed += put_column(edit band, start + x, source, x, y, edit buffers)
    x += 1
  }

  changed
}

// Gives the column at `index` the cells of the source's that's over (x, y).
inline fn put_column(
  edit band: Band,
  index: Int,
  source: Placed,
  x: Height,
  y: Height,
  edit buffers: Buffers,
) -> Int {
  edit lower = buffers.clipped
  edit replaced = buffers.replaced
  source.with_column(x, y, edit buffers.source, column => {
    if runs.top_of(column) <= band.height { return band.put(index, column, edit replaced) }
    runs.shift(column, 0, band.height, edit lower)
    band.put(index, lower, edit replaced)
  })
}
