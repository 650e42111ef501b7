// Deals a terrain's rows out to bands, which own their memory and so can be edited on several
// cores.
import parallel
import ./band { Band, Edit, Leftover, Query }
import ./brushes { Coordinate, Range }
import ./lines { Line, line_height }
import ./outlines { Outline }
import ./runs { Height, Run, is_packed }
import ./volumes { Volumes }

// Row y is in band y % 16, so that even a small shape is spread evenly over the cores.
const band_count = 16

// An edit to fewer columns than this is over before other cores could join in.
const least_to_share = 512

// An edit to more columns than this has rows that the processor fetches ahead by itself.
const most_to_prefetch = 16_384

// Columns that are in the pool are edited this many at a time, so that their cache misses overlap.
const batch_size = 64

pub type Grid { pub readonly width: Height, pub readonly length: Height, bands: List<Band> }

pub fn Grid.new(width: Height, length: Height, height: Height) -> Grid {
  bands = List.filled_by(min(length, band_count), number => {
    Band((length - number).ceil_div(band_count) * width, height)
  })

  Grid { width, length, bands }
}

inline fn Grid.has(self, x: Int, y: Int) -> Bool { 0 <= x < @width and 0 <= y < @length }

inline fn Grid.band(self, y: Int) -> read Band { @bands[y % band_count] }

// A column that's outside the grid is empty.
pub inline fn Grid.ask<Q: Query>(self, x: Int, y: Int, query: Q) -> Q.Answer {
  if not @has(x, y) { return query.of_line(Line<16>.new()) }
  @band(y).ask(row_start(y, @width) + x, query)
}

// A column's outline, if it has one that decides cell z.
pub inline fn Grid.outline_at(self, x: Int, y: Int, z: Int) -> Outline? {
  if not (@has(x, y) and 0 <= z <= line_height) { return none }
  @band(y).outline_at(row_start(y, @width) + x, z)
}

// The highest surface in a part of a row.
pub fn Grid.peak(self, y: Height, xs: Range) -> Height {
  @band(y).peak(row_start(y, @width) + xs.from, row_start(y, @width) + xs.to)
}

// Copies a column's runs.
pub fn Grid.unpack(self, x: Int, y: Int, edit column: List<Run>) {
  claim is_packed(column)

  if @has(x, y) { @band(y).unpack(row_start(y, @width) + x, edit column) } else { column.clear() }
}

// A copy of the line of a column that's inside the grid.
pub inline fn Grid.long_line(self, x: Height, y: Height) -> Line<64> {
  @band(y).long_line(row_start(y, @width) + x)
}

fn row_start(y: Int, width: Height) -> Int { y / band_count * width }

// Makes an edit to each column that it covers, and returns what the cells that changed used to be.
pub fn Grid.sweep(edit self, job: any Edit) -> Volumes {
  width = @width
  ys = clipped(job.y_range(), @length)
  size = rough_size(ys, width, y => job.x_range(y))
  var changed = Volumes()
  if size < least_to_share {
    for y in ys.from..ys.to {
      @band(y).prefetch_row(row_start(y, width), clipped(job.x_range(y), width))
    }

    var leftovers = List<Leftover>()
    for y in ys.from..ys.to {
      xs = clipped(job.x_range(y), width)
      @bands[y % band_count].edit_row(job, y, row_start(y, width), xs, edit leftovers, edit changed)
    }

    for column in leftovers { @band(column.y).prefetch_block(column.index) }
    for column in leftovers { @band(column.y).prefetch_runs(column.index) }
    for column in leftovers {
      @bands[column.y % band_count].finish(job, column, edit changed)
    }

    for column in leftovers { @bands[column.y % band_count].widen_if_crowded() }
    return changed
  }

  var parts = List.filled(@bands.size, Volumes())
  edit bands = @bands[..]
  parallel.each_index(bands.size, number => {
    edit band = bands[number]
    first = ys.from + (number - ys.from).floor_mod(band_count)
    if size <= most_to_prefetch {
      for y in first..ys.to by band_count {
        band.prefetch_row(row_start(y, width), clipped(job.x_range(y), width))
      }
    }

    var part = Volumes(), leftovers = List<Leftover>()
    for y in first..ys.to by band_count {
      xs = clipped(job.x_range(y), width)
      band.edit_row(job, y, row_start(y, width), xs, edit leftovers, edit part)
      if leftovers.size >= batch_size or y + band_count >= ys.to {
        for batch in leftovers.chunks(batch_size) {
          for column in batch { band.prefetch_block(column.index) }
          for column in batch { band.prefetch_runs(column.index) }
          for column in batch { band.finish(job, column, edit part) }
        }

        leftovers.clear()
        band.widen_if_crowded()
      }
    }

    parts[number] = part
  })

  for part in parts { changed.add_all(part) }
  changed
}

// Visits the part of each row that an edit covers. Fails as the first row to fail does.
pub fn Grid.check<E>(self, job: any Edit, visit: pure fn(Coordinate, Range) fails E) fails E {
  ys = clipped(job.y_range(), @length)
  if rough_size(ys, @width, y => job.x_range(y)) < least_to_share {
    for y in ys.from..ys.to { visit(y, clipped(job.x_range(y), @width)) }
  } else {
    parallel.each_index(ys.to - ys.from, row => {
      visit(ys.from + row, clipped(job.x_range(ys.from + row), @width))
    })
  }
}

// About how many columns a shape covers, going by its middle row.
fn rough_size(ys: Range, width: Height, x_range: fn(Coordinate) -> Range) -> Int {
  if ys.is_empty() { return 0 }
  xs = clipped(x_range((ys.from + ys.to) / 2), width)
  (ys.to - ys.from) * if xs.is_empty() { 1 } else { xs.to - xs.from }
}

// The part of a range that's within 0..extent. If there's none, it's empty and within those too.
pub fn clipped(range: Range, extent: Height) -> Range {
  Range { from: range.from.clamp(0, extent), to: range.to.clamp(0, extent) }
}

pub fn Grid.byte_size(self) -> Size { @bands.sum(band => band.byte_size()) }

pub fn Grid.compact(edit self) { @bands.parallel_each((_, edit band) => band.compact()) }
