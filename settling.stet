// The edit that settles each column that a brush has cells in. It counts the cells that fall, all
// as air.
import ./brushes { Brush, Coordinate, Range }
import ./columns { Columns }
import ./coverage { x_range_of, xs_of, y_range_of, ys_of, z_range_of, zs_of }
import ./edits { Edit, Scratch }
import ./lines { MaterialSet }
import ./outlines { Draft }
import ./plans { Plan }
import ./runs { Height, Material, air }
import ./volumes { Volumes }

pub type Settling<B: Brush> {
  pub readonly over: read B,
  loose: MaterialSet,
  pub readonly is_loose: [Bool; 256],
  pub readonly height: Height,
}
  claim @loose.table() == @is_loose and not @loose.contains(air)

pub fn Settling.new(over: B, loose: [Material], height: Height) -> Settling<B> {
  claim identical(result.over, over) and result.height == height
  claim result.is_loose == runs.table_of(loose)

  Settling { over, loose: MaterialSet.of(loose), is_loose: runs.table_of(loose), height }
}

pub Settling<B> is Edit {
  spec fn height(self) -> Int { @height }
  spec fn ys(self) -> Range { ys_of(@over) }
  spec fn xs(self, y: Coordinate) -> Range { xs_of(@over, y) }
  spec fn keeps(self, _account: u8?) -> Bool { false }

  spec fn plan(self, x: Coordinate, y: Coordinate) -> Plan {
    if zs_of(@over, x, y).is_empty() { :skip } else { :settle(@is_loose) }
  }

  fn y_range(self) -> Range { y_range_of(@over) }
  fn x_range(self, y: Coordinate) -> Range { x_range_of(@over, y) }
  fn can_add(self) -> Bool { false }
  fn adds_to(self, _x: Coordinate, _y: Coordinate) -> Bool { false }

  inline fn edit_line(
    self,
    x: Coordinate,
    y: Coordinate,
    edit line: [u8],
    edit changed: Volumes,
    edit draft: Draft,
  ) -> Bool {
    if z_range_of(@over, x, y).is_empty() { return true }
    lines.settle(edit line, @loose, edit changed, edit draft)
  }

  fn edit_column(
    self,
    x: Coordinate,
    y: Coordinate,
    edit columns: Columns,
    index: Int,
    edit _scratch: Scratch,
    edit changed: Volumes,
  ) {
    if not z_range_of(@over, x, y).is_empty() { changed.add(air, columns.settle(index, @is_loose)) }
  }
}
