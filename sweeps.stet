// Takes an edit to each column that it covers, on one core or on several.
part of grid

// An edit to fewer columns than this is over before other cores could join in.
const least_to_share = 512

// An edit to more columns than this has rows that the processor fetches ahead by itself.
const most_to_prefetch = 16_384

// A small edit starts loading each row this many rows before it gets there.
const rows_ahead = 4

// Columns that are in the pool are edited this many at a time, so that their cache misses overlap.
const batch_size = 64

const lines_in_page = 4096 / lines.short

// The columns of a row that an edit covers.
data Row { first: Place, count: Height }

inline fn row_of(job: any Edit, y: Height, width: Height) -> Row {
  xs = clipped(job.x_range(y), width)
  first = Place { x: xs.from, y, index: y / band_count * width + xs.from }
  Row { first, count: max(xs.to - xs.from, 0) }
}

inline fn Row.prefetch(self, band: Band) { band.prefetch_row(@first.index, @first.index + @count) }

// The padding keeps two cores from writing to one cache line.
data Part { changed: Volumes, padding: [u8; 128] = [0; 128] }

// Makes an edit to each column that it covers, and counts the cells that change by what they were.
pub fn Grid.sweep(edit self, job: any Edit, edit changed: Volumes) {
  ys = clipped(job.y_range(), @length)
  size = rough_size(ys, @width, y => job.x_range(y))
  is_first = replace(edit @is_new, false)
  if size < least_to_share { return @sweep_alone(job, ys, edit changed) }

  width = @width
  if is_first and 2 * size > width * @length {
    @bands.parallel_each((number, edit band) => write_pages(edit band, number, job, ys, width))
  }

  var parts = List.filled(@bands.size, Part { changed: Volumes() })
  edit bands = @bands[..]
  parallel.each_index(bands.size, number => {
    sweep_band(
      edit bands[number],
      job,
      Range { from: first_row(ys, number), to: ys.to },
      width,
      size <= most_to_prefetch,
      edit parts[number].changed,
    )
  })

  for part in parts { changed.add_all(part.changed) }
}

// A page of blank lines costs two faults if it's read before it's written, as an edit would. So
// this first writes to those that the edit is going to. The band's columns have to be empty.
fn write_pages(edit band: Band, number: Int, job: any Edit, ys: Range, width: Height) {
  for y in first_row(ys, number)..ys.to by band_count {
    row = row_of(job, y, width)
    for at in 0..row.count by lines_in_page {
      if job.adds_to(row.first.x + at, y) { band.clear_line(row.first.index + at) }
    }
  }
}

// The first row from `ys.from` on that's in a band.
fn first_row(ys: Range, number: Int) -> Int { ys.from + (number - ys.from).floor_mod(band_count) }

fn Grid.sweep_alone(edit self, job: any Edit, ys: Range, edit changed: Volumes) {
  var left = List<Place>()
  for y in ys.from - rows_ahead..ys.to {
    if y + rows_ahead < ys.to {
      row_of(job, y + rows_ahead, @width).prefetch(@band(y + rows_ahead))
    }

    if y < ys.from { continue }
    row = row_of(job, y, @width)
    @bands[y % band_count].edit_row(job, row.first, row.count, edit left, edit changed)
  }

  for place in left { @band(place.y).prefetch_block(place.index) }
  for place in left { @band(place.y).prefetch_runs(place.index) }
  for place in left {
    @bands[place.y % band_count].finish(job, place, edit changed)
  }

  for place in left { @bands[place.y % band_count].widen_if_crowded() }
}

// Edits a band's share of the rows `ys`, the first of which is its own.
fn sweep_band(
  edit band: Band,
  job: any Edit,
  ys: Range,
  width: Height,
  prefetches: Bool,
  edit changed: Volumes,
) {
  if prefetches {
    for y in ys.from..ys.to by band_count { row_of(job, y, width).prefetch(band) }
  }

  var left = List<Place>()
  for y in ys.from..ys.to by band_count {
    row = row_of(job, y, width)
    band.edit_row(job, row.first, row.count, edit left, edit changed)
    if left.size < batch_size and y + band_count < ys.to { continue }
    for batch in left.chunks(batch_size) {
      for place in batch { band.prefetch_block(place.index) }
      for place in batch { band.prefetch_runs(place.index) }
      for place in batch { band.finish(job, place, edit changed) }
    }

    left.clear()
    band.widen_if_crowded()
  }
}

// The first column that a drop doesn't fit, in order of y and then x.
pub fn Grid.first_misfit(self, job: any Drop) -> Place? {
  ys = clipped(job.y_range(), @length)
  if rough_size(ys, @width, y => job.x_range(y)) < least_to_share {
    for y in ys.from..ys.to {
      if @misfit_in_row(job, y) is some(place) { return place }
    }

    return none
  }

  misfits = parallel.filled_by(ys.to - ys.from, row => @misfit_in_row(job, ys.from + row))
  for misfit in misfits {
    if misfit is some(place) { return place }
  }

  none
}

fn Grid.misfit_in_row(self, job: any Drop, y: Height) -> Place? {
  xs = clipped(job.x_range(y), @width)
  if xs.is_empty() { return none }
  x = try job.first_misfit(self, y, xs)
  Place { x, y, index: @index(x, y) }
}

// About how many columns a shape covers, going by its middle row.
fn rough_size(ys: Range, width: Height, x_range: fn(Coordinate) -> Range) -> Int {
  if ys.is_empty() { return 0 }
  xs = clipped(x_range((ys.from + ys.to) / 2), width)
  (ys.to - ys.from) * if xs.is_empty() { 1 } else { xs.to - xs.from }
}
