// How a save holds one column. docs/format.md has the format.
part proofs/records

import leb128 { encoding }
import ./fields { Count, FixedSize, Input, fixed_at, fixed_code, put_count, put_fixed }
import ./runs { Height, Run, air, end_of, is_merged, is_packed }

// The number of bytes that a run's top takes, in a terrain of this height.
inline fn top_size(height: Height) -> FixedSize {
  if height <= 0xffff { 2 } else { 3 }
}

// Writes a column that has cells, and that comes after `skipped` empty ones.
pub fn put_record(edit out: List<u8>, skipped: Count, column: [Run], height: Height) {
  proved require is_column(column, height)
  claim out == old out + record_code(skipped, column, height)

  put_count(edit out, skipped)
  put_count(edit out, column.size)
  spec before = out
  for index, run in column {
    invariant out == before + runs_code(column[..index], height)

    put_fixed(edit out, run.top(), top_size(height))
    out.push(run.material())
  }
}

// A column whose runs haven't been looked at yet.
pub data Record { skipped: Count, run_count: Count, runs: [u8] }

pub inline fn read_record(edit input: Input, height: Height) -> Record? {
  claim if result is some(record) {
    record.is_whole(height)
      and old input.rest
        == encoding(record.skipped) + encoding(record.run_count) + record.runs + input.rest
  }

  claim every skipped: Count, column: List<Run> {
    if record_code(skipped, column, height).is_prefix_of(old input.rest) {
      result is some(record)
        and record.skipped == skipped
        and record.runs == runs_code(column, height)
    }
  }

  skipped = try input.read_count()
  run_count = try input.read_count()
  Record { skipped, run_count, runs: try input.read_bytes(run_count * (top_size(height) + 1)) }
}

// Returns false unless its runs are those of a column that has cells, and none above `height`.
pub fn Record.unpack(self, height: Height, edit column: List<Run>) -> Bool {
  proved require @is_whole(height)
  claim if result {
    is_column(column, height)
      and column.size == @run_count > 0
      and @runs == runs_code(column, height)
  }

  claim every other: List<Run> {
    if is_column(other, height) and other != [] and @runs == runs_code(other, height) {
      result and column == other
    }
  }

  size = top_size(height)
  var bottom = 0, below = air
  column.clear()
  for index in 0..@run_count {
    invariant column.size == index and is_merged(column) and bottom == end_of(column)
    invariant below == (column.last()?.material() else air)
    invariant @runs[..index * (size + 1)] == runs_code(column, height)
    invariant every other: List<Run> {
      if is_column(other, height) and @runs == runs_code(other, height) {
        column.is_prefix_of(other)
      }
    }

    at = index * (size + 1)
    (top, material) = (fixed_at(@runs, at, size), @runs[at + size])
    prove every other: List<Run> {
      if is_column(other, height) and @runs == runs_code(other, height) {
        index < other.size and other[index] == Run(top, material)
      }
    } by {
      run_is_at(other, height, index)
    }

    if top <= bottom or (material == below and index > 0) { return false }
    column.push(Run(top, material))
    (bottom, below) = (top, material)
  }

  below != air and bottom <= height
}

// Claims are written in terms of these definitions, which are never compiled.

pub spec fn is_column(column: [Run], height: Int) -> Bool {
  is_packed(column) and end_of(column) <= height
}

pub spec fn Record.is_whole(self, height: Height) -> Bool {
  @runs.size == @run_count * (top_size(height) + 1)
}

spec fn run_code(run: Run, height: Height) -> [u8] {
  fixed_code(run.top(), top_size(height)) + [run.material()]
}

pub spec fn runs_code(column: [Run], height: Height) -> [u8] {
  claim result.size == column.size * (top_size(height) + 1)

  last = column.last() else return []
  runs_code(column[..column.size - 1], height) + run_code(last, height)
}

pub spec fn record_code(skipped: Int, column: [Run], height: Height) -> [u8] {
  encoding(max(skipped, 0)) + encoding(column.size) + runs_code(column, height)
}

// The columns of one section, in order, with the empty ones.
pub spec data Sheet { columns: List<List<Run>>, height: Height }

pub spec fn Sheet.at(self, index: Int) -> [Run] {
  if 0 <= index < @columns.size { @columns[index] } else { [] }
}

pub spec fn Sheet.fits(self, size: Int, height: Int) -> Bool {
  @columns.size == size
    and @height == height
    and every index in 0..size { is_column(@at(index), height) }
}

// The first column from `next` on that has cells, or the number of columns if there's none.
pub spec fn Sheet.next_used(self, next: Int) -> Int {
  claim next <= result <= max(next, @columns.size)
    and (result >= @columns.size or @at(result) != [])
  claim every index in next..result { @at(index) == [] }
  decreases @columns.size - next

  if next >= @columns.size or @at(next) != [] { next } else { @next_used(next + 1) }
}

// The records of the columns from `next` on, if the last was of the column before that.
pub spec fn Sheet.code_from(self, next: Int) -> [u8] {
  opaque

  decreases @columns.size - next

  index = @next_used(next)
  if index >= @columns.size { return [] }
  record_code(index - next, @at(index), @height) + @code_from(index + 1)
}
