// Unions, cuts and repainting, which are all one merge of a column with a stroke. A stroke is a
// column too, and its solid runs say where the edit reaches and what it puts there.
import ./runs { Material, Run, air, drop_top_air, extend, index_at, max_height, table_of, top_of }
import ./volumes { Volumes }

// What an edit does to the cells that its stroke reaches.
pub type Rule { spares: [Bool; 256], erases: Bool }

pub fn Rule.filling() -> Rule {
  var spares = [true; 256]
  spares[air] = false
  Rule { spares, erases: false }
}

pub fn Rule.painting(protected: [Material]) -> Rule {
  var spares = table_of(protected)
  spares[air] = true
  Rule { spares, erases: false }
}

pub fn Rule.cutting(protected: [Material]) -> Rule {
  Rule { ..Rule.painting(protected), erases: true }
}

fn Rule.apply(self, material: u8, ink: u8) -> u8 {
  if ink == air or @spares[material] { material } else if @erases { air } else { ink }
}

// Works out an edit to a column, looking only at the runs that the stroke reaches and one on each
// side. Returns the range of runs that `patch` should replace, and counts the cells that change in
// `replaced`, by what they were.
pub fn overlay(
  column: [Run],
  stroke: [Run],
  rule: Rule,
  edit patch: List<Run>,
  edit replaced: Volumes,
) -> (Size, Size) {
  bottom = if stroke.first() is some(first) and first.material() == air { first.top() } else { 0 }

  // The runs at both ends keep their outer cells, so the patch can't match a neighbor's material.
  from = max(index_at(column, bottom) - 1, 0)
  to = min(from + index_at(column[from..], top_of(stroke)) + 1, column.size)
  merge(column[from..to], stroke, rule, edit patch, edit replaced)
  if to == column.size { drop_top_air(edit patch) }
  (from, to)
}

// Steps through both lists together, from each boundary in either to the next.
fn merge(column: [Run], stroke: [Run], rule: Rule, edit merged: List<Run>, edit replaced: Volumes) {
  sky = Run(max_height, air)
  var column_at = 0, stroke_at = 0, bottom = 0
  merged.clear()
  while column_at < column.size or stroke_at < stroke.size {
    run = column.get(column_at) else sky
    ink = stroke.get(stroke_at) else sky
    top = min(run.top(), ink.top())
    material = rule.apply(run.material(), ink.material())
    if material != run.material() { replaced.add(run.material(), top - bottom) }
    extend(edit merged, top, material)
    column_at += Int(run.top() == top)
    stroke_at += Int(ink.top() == top)
    bottom = top
  }
}
