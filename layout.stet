// Says which band has a column, and where in that band it is.
//
// Row y is in band y % 16, so that even a small shape is spread evenly over the cores. A band
// numbers its columns from 0, one row after another, and that number is a column's *index*. A save
// has a section for each band, with its columns numbered alike, so this is part of its format.
import ./brushes { Coordinate }
import ./runs { Height }

pub const band_count = 16

// A terrain with fewer rows than that has a band for each.
pub inline fn count_bands(length: Height) -> Size { min(length, band_count) }

pub inline fn band_of(y: Int) -> Int { y % band_count }

pub inline fn column_index(x: Int, y: Int, width: Height) -> Int {
  claim result == index_of(x, y, width)

  y / band_count * width + x
}

// A column of the terrain, and its index in its band.
pub data Place { x: Coordinate, y: Coordinate, index: Int }

pub inline fn Place.step(self, count: Int) -> Place {
  Place { x: @x + count, y: @y, index: @index + count }
}

// The rows that one band has, in a grid of this size.
pub data Share { number: Int, width: Height, length: Height }

// How many columns it has.
pub inline fn Share.size(self) -> Size {
  proved require 0 <= @number < band_count
  claim result == band_size(@number, @width, @length)

  (@length - @number).ceil_div(band_count) * @width
}

// Its first row from `y` on, which may be past the grid's last.
pub fn Share.row_from(self, y: Int) -> Int { y + (@number - y).floor_mod(band_count) }

// The row of its column that has this index.
pub inline fn Share.row_at(self, index: Int) -> Int { index / @width * band_count + @number }

// Claims are written in terms of these definitions, which are never compiled.

pub spec fn index_of(x: Int, y: Int, width: Int) -> Int { row_start(y, width) + x }

pub spec fn row_start(y: Int, width: Int) -> Int {
  opaque

  y / band_count * width
}

// The number of columns that a band has among the first `length` rows.
pub spec fn band_size(number: Int, width: Int, length: Int) -> Int {
  opaque

  (length - number + band_count - 1) / band_count * width
}

pub spec fn Place.is_within(self, first: Place, count: Int) -> Bool {
  @y == first.y and first.x <= @x < first.x + count and @index - first.index == @x - first.x
}

pub spec fn Share.has(self, place: Place) -> Bool {
  0 <= place.x < @width
    and 0 <= place.y < @length
    and place.y % band_count == @number
    and place.index == index_of(place.x, place.y, @width)
}
