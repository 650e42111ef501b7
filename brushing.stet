// The edit that fills, cuts or paints the cells of a brush.
import ./brushes { Brush, Coordinate, Range }
import ./columns { Columns }
import ./coverage { x_range_of, xs_of, y_range_of, ys_of, z_range_of, zs_of }
import ./edits { Edit, Scratch }
import ./grid { clipped }
import ./outlines { Draft }
import ./pens { Pen }
import ./plans { Plan }
import ./runs { Height, Material, Run, air, cell }
import ./volumes { Volumes }

pub data Brushing<B: Brush, P: Pen> {
  brush: read B,
  pen: read P,
  material: Material,
  height: Height,
}

pub Brushing<B, P> is Edit {
  spec fn height(self) -> Int { @height }
  spec fn ys(self) -> Range { ys_of(@brush) }
  spec fn xs(self, y: Coordinate) -> Range { xs_of(@brush, y) }
  spec fn keeps(self, account: u8?) -> Bool { @pen.rule().keeps(account) }

  spec fn plan(self, x: Coordinate, y: Coordinate) -> Plan {
    cells = zs_of(@brush, x, y)
    :draw(@pen.rule(), :stretch(max(cells.from, 0), min(cells.to, @height), @material))
  }

  fn y_range(self) -> Range { y_range_of(@brush) }
  fn x_range(self, y: Coordinate) -> Range { x_range_of(@brush, y) }
  fn can_add(self) -> Bool { @pen.fills() }

  inline fn adds_to(self, x: Coordinate, y: Coordinate) -> Bool {
    spec cells = zs_of(@brush, x, y)
    proof plans.stretch_on_empty(@pen.rule(), max(cells.from, 0), min(cells.to, @height), @material)
    @pen.fills() and not clipped(z_range_of(@brush, x, y), @height).is_empty()
  }

  inline fn edit_line(
    self,
    x: Coordinate,
    y: Coordinate,
    edit line: [u8],
    edit changed: Volumes,
    edit draft: Draft,
  ) -> Bool {
    cells = z_range_of(@brush, x, y)
    (from, to) = (max(cells.from, 0), min(cells.to, @height))
    from >= to or @pen.draw(edit line, from, to, @material, edit changed, edit draft)
  }

  fn edit_column(
    self,
    x: Coordinate,
    y: Coordinate,
    edit columns: Columns,
    index: Int,
    edit _scratch: Scratch,
    edit changed: Volumes,
  ) {
    inside = clipped(z_range_of(@brush, x, y), @height)
    if inside.is_empty() { return }
    both = [Run(inside.from, air), Run(inside.to, @material)]
    stroke = both[Int(inside.from == 0)..]
    prove every z: Int {
      cell(stroke, z) == if inside.from <= z < inside.to { @material } else { air }
    }

    columns.apply(index, stroke, @pen.rule(), edit changed)
  }
}
