// Says which of a band's columns are stored, and where.
//
// They're stored a strip at a time, in the order that the strips are first used. A column's *index*
// is its place in the band, and its *position* is its place in the store.
import ./pool
import ./sparse { Item, SparseList }

// The number of columns in a strip, apart from a band's last.
pub const strip_size = 32

pub type Directory {
  pub readonly size: Size,

  // The number of columns that are stored.
  pub readonly count: Size = 0,

  // This many columns are stored in order from the first, and needn't be looked up. In a world
  // that began with a floor, or a full one that's been compacted, that's all of them.
  in_order: Size = 0,

  // The position of each other strip that's stored.
  starts: SparseList,
}
  claim @in_order <= min(@count, @size) and (@in_order % strip_size == 0 or @in_order == @size)
  claim every index in 0..@size {
    if @position(index) is some(at) { 0 <= at < @count }
  }

  // No two columns share a position.
  claim every index in 0..@size, other in 0..index {
    @position(index) is none or @position(index) != @position(other)
  }

// Columns that are either stored side by side from `start`, or not at all.
pub data Stretch { start: Int?, count: Size }

pub fn Directory.new(size: Size) -> Directory {
  claim result.size == size and result.count == 0
  claim every index: Int { result.position(index) is none }

  Directory { size, starts: SparseList() }
}

pub inline fn Directory.find(self, index: Int) -> Int? {
  proved require 0 <= index < @size
  claim result == @position(index)

  if index < @in_order { return index }
  Int(try @starts.get(index / strip_size)) + index % strip_size
}

// The end of the strip that a column is in.
pub inline fn Directory.strip_end(self, index: Int) -> Int {
  min(index - index % strip_size + strip_size, @size)
}

// Gives the next positions to the strip that a column is in.
pub fn Directory.add(edit self, index: Int) {
  spec from = index - index % strip_size
  spec to = (old self).strip_end(index)

  proved require 0 <= index < @size and @position(index) is none
  claim @size == old @size and @count == old @count + to - from
  claim every other in 0..@size {
    if from <= other < to {
      (old self).position(other) is none and @position(other) == old @count + other - from
    } else {
      @position(other) == (old self).position(other)
    }
  }

  (first, end) = (index - index % strip_size, @strip_end(index))
  start = Item.of(@count) else pool.is_full()
  if first == @in_order and @count == @in_order {
    @in_order = end
  } else {
    @starts.set(index / strip_size, start)
  }

  @count += end - first
}

// The first column in from..to that's stored, or `to` if there's none.
pub fn Directory.next_stored(self, from: Int, to: Int) -> Int {
  proved require 0 <= from <= to <= @size
  claim from <= result <= to and (result == to or @position(result) is not none)
  claim result == from or result == to or result % strip_size == 0
  claim every index in from..result { @position(index) is none }

  if from < @in_order { return from }
  (@starts.next_key(from / strip_size, to.ceil_div(strip_size)) * strip_size).clamp(from, to)
}

// The longest stretch that the columns from..to begin with.
pub inline fn Directory.stretch(self, from: Int, to: Int) -> Stretch {
  proved require 0 <= from < to <= @size
  claim 0 < result.count <= to - from
  claim if result.start is some(start) {
    0 <= start <= @count - result.count
      and every index in from..from + result.count { @position(index) == start + index - from }
  } else {
    every index in from..from + result.count { @position(index) is none }
  }

  start = @find(from) else return Stretch { start: none, count: @next_stored(from, to) - from }
  var end = max(@strip_end(from), @in_order)
  while end < to and @find(end) == start + end - from {
    invariant every index in from..end { @position(index) == start + index - from }

    end = @strip_end(end)
  }

  Stretch { start, count: min(end, to) - from }
}

pub fn Directory.byte_size(self) -> Size { @starts.byte_size() }

// Claims are written in terms of these definitions, which are never compiled.

pub spec fn Directory.position(self, index: Int) -> Int? {
  opaque

  if not (0 <= index < @size) { return none }
  if index < @in_order { return index }
  start = @starts.at(index / strip_size) else return none
  start + index % strip_size
}

// A strip that's stored is all there, side by side.
pub proof fn strip_is_whole(directory: Directory, first: Int, at: Int) {
  spec end = directory.strip_end(first)

  require 0 <= first < directory.size and first % strip_size == 0
  require directory.position(first) == at

  claim every index in first..end { directory.position(index) == at + index - first }
  claim 0 <= at and at + end - first <= directory.count
}
