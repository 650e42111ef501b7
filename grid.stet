// Keeps a terrain's columns in bands, which own their memory and so can be edited on several cores.
// layout.stet says which band has which column.
part placed, sharing, skipping, sweeps, drops, putting, renumbering, saving, loading, panics
part proofs/grid, proofs/loading, proofs/putting, proofs/saving, proofs/sweeps

import parallel
import ./band { Band, Outcome }
import ./brushes { Brush, Coordinate, Point, Range }
import ./brushing { Brushing }
import ./edits { Edit }
import ./frames { Contents, Frame, Header }
import ./landing { Landing }
import ./layout {
  Place, Share, band_count, band_of, band_size, column_index, count_bands, index_of, row_start,
}
import ./ledger
import ./lines { line_height, runs_of }
import ./numbering { Numbering }
import ./outlines { Outline }
import ./pens { Cutter, Filler, Painter, Pen }
import ./piling { Piling }
import ./plans { Plan, Raised }
import ./pool
import ./queries { Ceiling, Query, Surface }
import ./records { Sheet, is_column }
import ./runs {
  Height, Material, Run, air, cell, end_of, has_cells_of, is_gap, is_packed, max_height,
}
import ./save_errors { SaveError }
import ./settling { Settling }
import ./stamping { Stamping }
import ./volumes { Volumes }

pub type Grid {
  pub readonly width: Height,
  pub readonly length: Height,
  pub readonly height: Height,
  bands: List<Band>,
}
  claim @bands.size == min(@length, band_count)
  claim every number, band in @bands {
    band.is_sound() and band.size == band_size(number, @width, @length) and band.height == @height
  }

pub fn Grid.new(width: Height, length: Height, height: Height) -> Grid {
  claim result.width == width and result.length == length and result.height == height
  claim every x: Int, y: Int { result.runs(x, y) == [] }

  bands = List.filled_by(count_bands(length), number => {
    Band(Share { number, width, length }.size(), height)
  })

  Grid { width, length, height, bands }
}

pub inline fn Grid.has(self, x: Int, y: Int) -> Bool { 0 <= x < @width and 0 <= y < @length }

inline fn Grid.band(self, y: Int) -> read Band { @bands[band_of(y)] }

fn Grid.share(self, number: Int) -> Share { Share { number, width: @width, length: @length } }

// Where a column is in its band.
inline fn Grid.index(self, x: Int, y: Int) -> Int {
  proved require @has(x, y)
  claim result == index_of(x, y, @width) and @band(y).has(result)
  claim @band(y).runs(result) == @runs(x, y)

  column_index(x, y, @width)
}

// A column that's outside the grid is empty.
pub inline fn Grid.ask<Q: Query>(self, x: Int, y: Int, query: Q) -> Q.Answer {
  claim query.is_answer(@runs(x, y), result)

  if not @has(x, y) { return query.of_line(lines.empty) }
  @band(y).ask(@index(x, y), query)
}

// A column's outline, if it has one that decides cell z.
pub inline fn Grid.outline_at(self, x: Int, y: Int, z: Int) -> Outline? {
  claim if result is some(outline) {
    0 <= z <= line_height and outline.surface == end_of(@runs(x, y)) and not is_gap(@runs(x, y), z)
  }

  if not (@has(x, y) and 0 <= z <= line_height) { return none }
  @band(y).outline_at(@index(x, y), z)
}

pub fn Grid.surface(self, x: Int, y: Int) -> Height {
  claim result == end_of(@runs(x, y))

  if @outline_at(x, y, line_height) is some(outline) { return outline.surface }
  @ask(x, y, Surface {})
}

// No surface in a part of a row is higher than this.
pub fn Grid.peak(self, y: Int, xs: Range) -> Height {
  proved require 0 <= y < @length and 0 <= xs.from < xs.to <= @width
  claim every x in xs.from..xs.to { end_of(@runs(x, y)) <= result }

  @band(y).peak(@index(xs.from, y), @index(xs.to - 1, y) + 1)
}

// Passes a column's runs to `use`. They may be put in `buffer`.
pub inline fn Grid.with_column<R: Owned>(
  self,
  x: Int,
  y: Int,
  edit buffer: List<Run>,
  use: fn([Run]) -> R,
) -> R {
  if not @has(x, y) { return use([]) }
  @band(y).with_column(@index(x, y), edit buffer, use)
}

// The line of a column, or none if the column is in the pool or outside the grid.
pub inline fn Grid.line(self, x: Int, y: Int) -> [u8]? {
  claim if result is some(line) { lines.is_sound(line) and runs_of(line) == @runs(x, y) }

  if not @has(x, y) { return none }
  @band(y).line(@index(x, y))
}

// The part of a range that's within 0..extent. If there's none, it's empty and within those too.
pub fn clipped(range: Range, extent: Height) -> Range {
  Range { from: range.from.clamp(0, extent), to: range.to.clamp(0, extent) }
}

pub fn Grid.byte_size(self) -> Size { @bands.sum(band => band.byte_size()) }

pub fn Grid.compact(edit self) {
  claim @has_size_of(old self) and every x: Int, y: Int { @runs(x, y) == (old self).runs(x, y) }

  @bands.parallel_each((_, edit band) => band.compact())
}

// Claims are written in terms of these definitions, which are never compiled.

// A column, just as it's stored. One that's outside the grid is empty.
pub spec fn Grid.runs(self, x: Int, y: Int) -> [Run] {
  claim is_packed(result) and end_of(result) <= @height

  if not (0 <= x < @width and 0 <= y < @length) { return [] }
  band = @bands[y % band_count]
  index = index_of(x, y, @width)
  if band.has(index) { band.runs(index) } else { [] }
}

// The number of solid cells in the first `count` rows, of `only` one material or of all of them.
pub spec fn Grid.volume(self, only: u8?, count: Int) -> Int {
  if count <= 0 {
    0
  } else {
    @volume(only, count - 1) + @row_volume(only, count - 1, @width)
  }
}

spec fn Grid.row_volume(self, only: u8?, y: Int, count: Int) -> Int {
  if count <= 0 { return 0 }
  @row_volume(only, y, count - 1) + ledger.volume(@runs(count - 1, y), only, max_height)
}

pub spec fn Grid.stock(self, account: u8?) -> Int {
  if account == air { -@volume(none, @length) } else { @volume(account, @length) }
}

pub spec fn Grid.has_size_of(self, other: Grid) -> Bool {
  @width == other.width and @length == other.length and @height == other.height
}
