// How loose material falls in one column. It only ever falls straight down.
import ./runs { Height, Material, Run, air, bottom_of, ceiling, extend, floor, top_of }

pub data Layer { material: Material, thickness: Height }

// Adds layers to the top of a column, first to last.
pub fn pile(edit column: List<Run>, layers: [Layer]) {
  for layer in layers {
    if layer.thickness > 0 {
      extend(edit column, top_of(column) + layer.thickness, layer.material)
    }
  }
}

// Writes the column that's left once its loose runs have come to rest, on a fixed run, on each
// other or on the ground. Returns the number of cells that fell.
pub fn settle(column: [Run], is_loose: [Bool; 256], edit settled: List<Run>) -> Int {
  var fallen = 0, bottom = 0
  settled.clear()
  for run in column {
    if run.material() != air {
      level = top_of(settled)
      thickness = run.top() - bottom
      if is_loose[run.material()] {
        if level < bottom { fallen += thickness }
        extend(edit settled, level + thickness, run.material())
      } else {
        if level < bottom { extend(edit settled, bottom, air) }
        extend(edit settled, run.top(), run.material())
      }
    }

    bottom = run.top()
  }

  fallen
}

// Works out where the solid runs of `load` land, if they're raised by `lift` and let go over a
// column. Writes them to `landed`, as a column of their own. Returns false if one would start
// inside a solid cell or under the ground, or would end above `height`.
pub fn land(column: [Run], load: [Run], lift: Int, height: Height, edit landed: List<Run>) -> Bool {
  landed.clear()
  for index, run in load {
    if run.material() == air { continue }
    (bottom, top) = (bottom_of(load, index) + lift, run.top() + lift)
    if bottom < 0 or (ceiling(column, bottom) is some(roof) and roof < top) { return false }

    level = max(floor(column, bottom) else 0, top_of(landed))
    new_top = level + (top - bottom)
    if new_top > height { return false }
    if level > top_of(landed) { extend(edit landed, level, air) }
    extend(edit landed, new_top, run.material())
  }

  true
}
