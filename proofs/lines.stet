// The lemmas for lines.stet.
part of lines

proof fn holds_runs(line: [u8], column: [Run]) {
  require has_sky_from(line, column.size) and count_of(line) == column.size
  require is_packed(column) and end_of(column) <= line_height
  require every k in 0..column.size {
    top_at(line, k) == column[k].top() and line[k] == column[k].material()
  }

  claim runs_of(line) == column and is_sound(line)
}
