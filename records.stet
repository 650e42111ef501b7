// How a save holds one column. README.md has the format.
import ./fields { Count, Input, LevelSize, level_at, put_count, put_level }
import ./runs { Height, Run, air }

// The number of bytes that a run's top takes, in a terrain of this height.
inline fn top_size(height: Height) -> LevelSize {
  if height <= 0xffff { 2 } else { 3 }
}

// Writes a column that has cells, and that comes after `skipped` empty ones.
pub fn put_record(edit out: List<u8>, skipped: Count, column: [Run], height: Height) {
  put_count(edit out, skipped)
  put_count(edit out, column.size)
  for run in column {
    put_level(edit out, run.top(), top_size(height))
    out.push(run.material())
  }
}

// A column whose runs haven't been looked at yet.
pub data Record { skipped: Count, run_count: Count, runs: [u8] }

pub inline fn read_record(edit input: Input, height: Height) -> Record? {
  skipped = try input.read_count()
  run_count = try input.read_count()
  Record { skipped, run_count, runs: try input.read_bytes(run_count * (top_size(height) + 1)) }
}

// Returns false unless its runs are those of a column that has cells, and none above `height`.
pub fn Record.unpack(self, height: Height, edit column: List<Run>) -> Bool {
  size = top_size(height)
  var bottom = 0, below = air
  column.clear()
  for index in 0..@run_count {
    at = index * (size + 1)
    (top, material) = (level_at(@runs, at, size), @runs[at + size])
    if top <= bottom or (material == below and index > 0) { return false }
    column.push(Run(top, material))
    (bottom, below) = (top, material)
  }

  below != air and bottom <= height
}
