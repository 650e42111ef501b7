// How loose material falls in one column. It only ever falls straight down.
import ./runs { Run, air, extend, top_of }

// Writes the column that's left once its loose runs have come to rest, on a fixed run, on each
// other or on the ground. Returns the number of cells that fell.
pub fn settle(column: [Run], is_loose: [Bool; 256], edit settled: List<Run>) -> Int {
  var fallen = 0, bottom = 0
  settled.clear()
  for run in column {
    if run.material() != air {
      level = top_of(settled)
      thickness = run.top() - bottom
      if is_loose[run.material()] {
        if level < bottom { fallen += thickness }
        extend(edit settled, level + thickness, run.material())
      } else {
        if level < bottom { extend(edit settled, bottom, air) }
        extend(edit settled, run.top(), run.material())
      }
    }

    bottom = run.top()
  }

  fallen
}
