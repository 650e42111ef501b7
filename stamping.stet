// The edit that fills, cuts or paints wherever another terrain is solid.
import ./brushes { Coordinate, Range }
import ./columns { Columns }
import ./edits { Edit, Scratch, is_counted }
import ./grid { Placed }
import ./lines { is_sound, runs_of }
import ./outlines { Draft }
import ./pens { Pen }
import ./plans { Plan }
import ./runs { Height, Material, air, cell, start_of }
import ./volumes { Volumes }

pub data Stamping<P: Pen> { stamp: Placed, pen: read P, height: Height }

pub Stamping<P> is Edit {
  spec fn height(self) -> Int { @height }
  spec fn ys(self) -> Range { @stamp.ys() }
  spec fn xs(self, _y: Coordinate) -> Range { @stamp.xs() }
  spec fn keeps(self, account: u8?) -> Bool { @pen.rule().keeps(account) }

  spec fn plan(self, x: Coordinate, y: Coordinate) -> Plan {
    :draw(@pen.rule(), :stamp(@stamp.raised(x, y, @height)))
  }

  fn y_range(self) -> Range { @stamp.ys() }
  fn x_range(self, _y: Coordinate) -> Range { @stamp.xs() }
  fn can_add(self) -> Bool { @pen.fills() }
  fn source(self) -> Placed? { @stamp }

  fn adds_to(self, x: Coordinate, y: Coordinate) -> Bool {
    @pen.fills() and @stamp.has_cells_within(x, y, @height)
  }

  inline fn edit_line(
    self,
    x: Coordinate,
    y: Coordinate,
    edit line: [u8],
    edit changed: Volumes,
    edit draft: Draft,
  ) -> Bool {
    source = @stamp.grid.line(x - @stamp.at.x, y - @stamp.at.y) else return false
    spec (before, stamp) = (runs_of(line), runs_of(source))
    spec ink_at = plans.Ink.stamp(@stamp.raised(x, y, @height))
    var from = @stamp.at.z.clamp(0, @height)
    for index in 0..lines.run_count(source) {
      spec reached = min(max(@stamp.at.z + start_of(stamp, index), 0), @height)

      invariant is_sound(line) and draft.has_noted(old draft, before, runs_of(line), @height)
      invariant is_counted(self, changed, runs_of(line), old changed, before)
      invariant every z: Int {
        cell(runs_of(line), z)
          == @pen.rule().apply(cell(before, z), if z < from { ink_at.at(z) } else { air })
      }

      // The cells from..reached are solid in the stamp, and are waiting for the next span.
      invariant 0 <= from <= reached and every z in from..reached { ink_at.at(z) != air }
      invariant from == reached
        or (@pen.rule().erases and index < stamp.size and stamp[index].material() != air)

      to = (@stamp.at.z + lines.top(source, index)).clamp(0, @height)
      proof runs.cells_of_run(stamp, index)
      prove every z in reached..to { ink_at.at(z) == stamp[index].material() }
      if Material.of(lines.material(source, index)) is some(ink) and from < to {
        // Spans that touch are drawn as one, by a pen that doesn't care what they're made of.
        if not @pen.uses_ink() and lines.material(source, index + 1) != air { continue }
        if not @pen.draw(edit line, from, to, ink, edit changed, edit draft) { return false }
      }

      from = to
    }

    true
  }

  fn edit_column(
    self,
    x: Coordinate,
    y: Coordinate,
    edit columns: Columns,
    index: Int,
    edit scratch: Scratch,
    edit changed: Volumes,
  ) {
    edit stroke = scratch.stroke
    @stamp.with_column(
      x,
      y,
      edit scratch.column,
      source => runs.shift(source, @stamp.at.z, @height, edit stroke),
    )

    spec ink = plans.Ink.stamp(@stamp.raised(x, y, @height))
    prove every z: Int { cell(scratch.stroke, z) == ink.at(z) }
    if not scratch.stroke.is_empty() {
      columns.apply(index, scratch.stroke, @pen.rule(), edit changed)
    }
  }
}
