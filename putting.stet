// Gives columns the cells of another terrain's. It visits those that either terrain has stored, and
// only skips ground that's empty in both. An Edit can't do that, so this isn't one.
part of grid

// Returns the number of cells that changed.
pub fn Grid.put(edit self, source: Placed) -> Int {
  claim @has_size_of(old self) and every x in 0..@width, y in 0..@length {
    if source.is_over(x, y) {
      has_cells_of(@runs(x, y), source.runs(x, y), @height)
    } else {
      @runs(x, y) == (old self).runs(x, y)
    }
  }

  (xs, ys) = (clipped(source.xs(), @width), clipped(source.ys(), @length))
  if xs.is_empty() or ys.is_empty() { return 0 }
  is_shared = (xs.to - xs.from) * (ys.to - ys.from) >= least_to_share
  changed = put_bands(edit @bands, @share(0), source, is_shared)
  proof all_put(old self, self, source)
  changed
}

// `whole` is the share of any of the bands.
fn put_bands(edit bands: [Band], whole: Share, source: Placed, is_shared: Bool) -> Int {
  proved require bands.size <= band_count and every number, band in bands {
    band.is_sound() and is_share_of(Share { ..whole, number }, band)
  }

  claim have_put(bands, old bands, whole, source, bands.size)

  var changed = [0; band_count]
  if is_shared {
    parallel.each_index(bands.size, number => {
      changed[number] = put_rows(edit bands[number], Share { ..whole, number }, source)
    })
  } else {
    for number in 0..bands.size {
      changed[number] = put_rows(edit bands[number], Share { ..whole, number }, source)
    }
  }

  changed.sum()
}

fn put_rows(edit band: Band, share: Share, source: Placed) -> Int {
  proved require band.is_sound() and is_share_of(share, band)
  claim never panics except [pool.is_full, add_cells]
  claim is_put(band, old band, share, source, share.length)

  ys = clipped(source.ys(), share.length)
  var y = share.row_from(ys.from), changed = 0, buffers = Buffers {}

  // The source's next row. Keeping it saves searching the same ground twice.
  var theirs = -1
  while y < ys.to {
    // The rows before y are done, and the others are as they were.
    invariant is_put(band, old band, share, source, y)
    invariant y >= ys.from and y % band_count == share.number
    invariant theirs < y
      or (theirs % band_count == share.number and is_under_none(source, share, y, theirs))

    if theirs < y { theirs = source.next_row(y, ys.to) }
    spec from = y
    if is_worth_searching(y, ys.to) { y = next_stored_row(band, share, y, min(theirs, ys.to)) }
    proof passes_empty_rows(band, old band, share, source, from, y)
    if y >= ys.to { break }

    spec earlier = band
    add_cells(edit changed, put_row(edit band, y, share.width, source, edit buffers))
    band.widen_if_crowded()
    proof put_one_row(old band, earlier, band, share, source, y)
    y += band_count
  }

  changed
}

// It has a name so that a claim can allow for a count that passes 2^63.
inline fn add_cells(edit total: Int, count: Int) { total += count }

// For a column of the source, the same when it's clipped to the height, and the one it replaces.
data Buffers { source: List<Run> = [], clipped: List<Run> = [], replaced: List<Run> = [] }

fn put_row(
  edit band: Band,
  y: Height,
  width: Height,
  source: Placed,
  edit buffers: Buffers,
) -> Int {
  proved require band.is_sound() and source.ys().has(y)
  proved require 0 <= row_start(y, width) <= band.size - width
  claim band.is_sound() and is_row_put(band, old band, source, y, width, width)

  xs = clipped(source.xs(), width)
  start = column_index(0, y, width)
  var x = xs.from, changed = 0, theirs = Range { from: xs.from, to: xs.from }
  while x < xs.to {
    invariant x >= xs.from and band.is_sound() and is_row_put(band, old band, source, y, width, x)
    invariant theirs.from <= max(xs.from, xs.to)
      and every other in x..theirs.from { source.runs(other, y) == [] }

    if theirs.to <= x {
      theirs = source.next_stretch(y, Range { from: x, to: xs.to })
    }

    if x < theirs.from { x = band.next_stored(start + x, start + theirs.from) - start }
    if x >= xs.to { break }

    add_cells(edit changed, put_column(edit band, start + x, source, x, y, edit buffers))
    x += 1
  }

  changed
}

// Gives the column at `index` the cells of the source's that's over (x, y).
inline fn put_column(
  edit band: Band,
  index: Int,
  source: Placed,
  x: Height,
  y: Height,
  edit buffers: Buffers,
) -> Int {
  proved require band.is_sound() and band.has(index)
  claim band.is_sound() and band.has_only_changed(old band, index)
  claim has_cells_of(band.runs(index), source.runs(x, y), band.height)

  edit lower = buffers.clipped
  edit replaced = buffers.replaced
  source.with_column(x, y, edit buffers.source, column => {
    if runs.top_of(column) <= band.height { return band.put(index, column, edit replaced) }
    runs.shift(column, 0, band.height, edit lower)
    band.put(index, lower, edit replaced)
  })
}
