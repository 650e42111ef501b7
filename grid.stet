// Deals a terrain's rows out to bands, which own their memory and so can be edited on several
// cores.
import parallel
import ./band { Band, Place }
import ./brushes { Coordinate, Range }
import ./edits { Edit }
import ./lines { line_height }
import ./outlines { Outline }
import ./queries { Query }
import ./runs { Height, Run }
import ./volumes { Volumes }

// Row y is in band y % 16, so that even a small shape is spread evenly over the cores.
const band_count = 16

// An edit to fewer columns than this is over before other cores could join in.
const least_to_share = 512

// An edit to more columns than this has rows that the processor fetches ahead by itself.
const most_to_prefetch = 16_384

// A small edit starts loading each row this many rows before it gets there.
const rows_ahead = 4

// Columns that are in the pool are edited this many at a time, so that their cache misses overlap.
const batch_size = 64

const lines_in_page = 4096 / lines.short

pub type Grid {
  pub readonly width: Height,
  pub readonly length: Height,
  bands: List<Band>,
  is_new: Bool = true,
}

pub fn Grid.new(width: Height, length: Height, height: Height) -> Grid {
  bands = List.filled_by(min(length, band_count), number => {
    Band((length - number).ceil_div(band_count) * width, height)
  })

  Grid { width, length, bands }
}

inline fn Grid.has(self, x: Int, y: Int) -> Bool { 0 <= x < @width and 0 <= y < @length }

inline fn Grid.band(self, y: Int) -> read Band { @bands[y % band_count] }

// A column that's outside the grid is empty.
pub inline fn Grid.ask<Q: Query>(self, x: Int, y: Int, query: Q) -> Q.Answer {
  if not @has(x, y) { return query.of_line(lines.empty) }
  @band(y).ask(row_start(y, @width) + x, query)
}

// A column's outline, if it has one that decides cell z.
pub inline fn Grid.outline_at(self, x: Int, y: Int, z: Int) -> Outline? {
  if not (@has(x, y) and 0 <= z <= line_height) { return none }
  @band(y).outline_at(row_start(y, @width) + x, z)
}

// The highest surface in a part of a row.
pub fn Grid.peak(self, y: Height, xs: Range) -> Height {
  @band(y).peak(row_start(y, @width) + xs.from, row_start(y, @width) + xs.to)
}

// Passes a column's runs to `use`. They may be put in `buffer`.
pub inline fn Grid.with_column<R: Owned>(
  self,
  x: Int,
  y: Int,
  edit buffer: List<Run>,
  use: fn([Run]) -> R,
) -> R {
  if not @has(x, y) { return use([]) }
  @band(y).with_column(row_start(y, @width) + x, edit buffer, use)
}

// The line of a column that's inside the grid, or none if the column is in the pool.
pub inline fn Grid.line(self, x: Height, y: Height) -> [u8]? {
  @band(y).line(row_start(y, @width) + x)
}

fn row_start(y: Int, width: Height) -> Int { y / band_count * width }

// The columns of a row that an edit covers.
data Row { first: Place, count: Height }

inline fn row_of(job: any Edit, y: Height, width: Height) -> Row {
  xs = clipped(job.x_range(y), width)
  first = Place { x: xs.from, y, index: row_start(y, width) + xs.from }
  Row { first, count: max(xs.to - xs.from, 0) }
}

inline fn Row.prefetch(self, band: Band) { band.prefetch_row(@first.index, @first.index + @count) }

// The padding keeps two cores from writing to one cache line.
data Part { changed: Volumes, padding: [u8; 128] = [0; 128] }

// Makes an edit to each column that it covers, and counts the cells that change by what they were.
pub fn Grid.sweep(edit self, job: any Edit, edit changed: Volumes) {
  ys = clipped(job.y_range(), @length)
  size = rough_size(ys, @width, y => job.x_range(y))
  is_first = replace(edit @is_new, false)
  if size < least_to_share { return @sweep_alone(job, ys, edit changed) }

  width = @width
  if is_first and 2 * size > width * @length {
    @bands.parallel_each((number, edit band) => write_pages(edit band, number, job, ys, width))
  }

  var parts = List.filled(@bands.size, Part { changed: Volumes() })
  edit bands = @bands[..]
  parallel.each_index(bands.size, number => {
    sweep_band(
      edit bands[number],
      job,
      Range { from: first_row(ys, number), to: ys.to },
      width,
      size <= most_to_prefetch,
      edit parts[number].changed,
    )
  })

  for part in parts { changed.add_all(part.changed) }
}

// A page of blank lines costs two faults if it's read before it's written, as an edit would. So
// this first writes to those that the edit is going to. The band's columns have to be empty.
fn write_pages(edit band: Band, number: Int, job: any Edit, ys: Range, width: Height) {
  for y in first_row(ys, number)..ys.to by band_count {
    row = row_of(job, y, width)
    for at in 0..row.count by lines_in_page {
      if job.adds_to(row.first.x + at, y) { band.clear_line(row.first.index + at) }
    }
  }
}

// The first row from `ys.from` on that's in a band.
fn first_row(ys: Range, number: Int) -> Int { ys.from + (number - ys.from).floor_mod(band_count) }

fn Grid.sweep_alone(edit self, job: any Edit, ys: Range, edit changed: Volumes) {
  var left = List<Place>()
  for y in ys.from - rows_ahead..ys.to {
    if y + rows_ahead < ys.to {
      row_of(job, y + rows_ahead, @width).prefetch(@band(y + rows_ahead))
    }

    if y < ys.from { continue }
    row = row_of(job, y, @width)
    @bands[y % band_count].edit_row(job, row.first, row.count, edit left, edit changed)
  }

  for place in left { @band(place.y).prefetch_block(place.index) }
  for place in left { @band(place.y).prefetch_runs(place.index) }
  for place in left {
    @bands[place.y % band_count].finish(job, place, edit changed)
  }

  for place in left { @bands[place.y % band_count].widen_if_crowded() }
}

// Edits a band's share of the rows `ys`, the first of which is its own.
fn sweep_band(
  edit band: Band,
  job: any Edit,
  ys: Range,
  width: Height,
  prefetches: Bool,
  edit changed: Volumes,
) {
  if prefetches {
    for y in ys.from..ys.to by band_count { row_of(job, y, width).prefetch(band) }
  }

  var left = List<Place>()
  for y in ys.from..ys.to by band_count {
    row = row_of(job, y, width)
    band.edit_row(job, row.first, row.count, edit left, edit changed)
    if left.size < batch_size and y + band_count < ys.to { continue }
    for batch in left.chunks(batch_size) {
      for place in batch { band.prefetch_block(place.index) }
      for place in batch { band.prefetch_runs(place.index) }
      for place in batch { band.finish(job, place, edit changed) }
    }

    left.clear()
    band.widen_if_crowded()
  }
}

// Visits the part of each row that an edit covers. Fails as the first row to fail does.
pub fn Grid.check<E>(self, job: any Edit, visit: pure fn(Coordinate, Range) fails E) fails E {
  ys = clipped(job.y_range(), @length)
  if rough_size(ys, @width, y => job.x_range(y)) < least_to_share {
    for y in ys.from..ys.to { visit(y, clipped(job.x_range(y), @width)) }
  } else {
    parallel.each_index(ys.to - ys.from, row => {
      visit(ys.from + row, clipped(job.x_range(ys.from + row), @width))
    })
  }
}

// About how many columns a shape covers, going by its middle row.
fn rough_size(ys: Range, width: Height, x_range: fn(Coordinate) -> Range) -> Int {
  if ys.is_empty() { return 0 }
  xs = clipped(x_range((ys.from + ys.to) / 2), width)
  (ys.to - ys.from) * if xs.is_empty() { 1 } else { xs.to - xs.from }
}

// The part of a range that's within 0..extent. If there's none, it's empty and within those too.
pub fn clipped(range: Range, extent: Height) -> Range {
  Range { from: range.from.clamp(0, extent), to: range.to.clamp(0, extent) }
}

pub fn Grid.byte_size(self) -> Size { @bands.sum(band => band.byte_size()) }

pub fn Grid.compact(edit self) { @bands.parallel_each((_, edit band) => band.compact()) }
