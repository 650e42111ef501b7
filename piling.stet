// The drop that lays layers on each column that a brush has cells in.
import ./brushes { Brush, Coordinate, Range }
import ./columns { Columns }
import ./coverage { x_range_of, xs_of, y_range_of, ys_of, z_range_of, zs_of }
import ./edits { Edit, Scratch }
import ./gravity { Layer, stacked }
import ./grid { Drop, Grid }
import ./lines { runs_of }
import ./outlines { Draft }
import ./plans { Plan }
import ./runs { Height, air }
import ./volumes { Volumes }

// The layers are `depth` cells in all.
pub type Piling<B: Brush> {
  pub readonly over: read B,
  pub readonly layers: [Layer],
  depth: Int,
  pub readonly height: Height,
}
  claim @depth == stacked(@layers).size and @depth > 0

// Returns none if there's nothing to drop.
pub fn Piling.of(over: B, layers: [Layer], height: Height) -> Piling<B>? {
  claim (result is none) == (stacked(layers).size == 0)
  claim if result is some(job) {
    identical(job.over, over) and job.layers == layers and job.height == height
  }

  depth = layers.sum(layer => Int(layer.thickness))
  if depth == 0 { none } else { Piling { over, layers, depth, height } }
}

pub Piling<B> is Edit {
  spec fn height(self) -> Int { @height }
  spec fn ys(self) -> Range { ys_of(@over) }
  spec fn xs(self, y: Coordinate) -> Range { xs_of(@over, y) }
  spec fn keeps(self, account: u8?) -> Bool { account == air }

  spec fn plan(self, x: Coordinate, y: Coordinate) -> Plan {
    if zs_of(@over, x, y).is_empty() { :skip } else { :pile(@layers) }
  }

  fn y_range(self) -> Range { y_range_of(@over) }
  fn x_range(self, y: Coordinate) -> Range { x_range_of(@over, y) }
  fn can_add(self) -> Bool { true }
  fn makes_gaps(self) -> Bool { false }

  inline fn adds_to(self, x: Coordinate, y: Coordinate) -> Bool {
    not z_range_of(@over, x, y).is_empty()
  }

  inline fn edit_line(
    self,
    x: Coordinate,
    y: Coordinate,
    edit line: [u8],
    edit changed: Volumes,
    edit draft: Draft,
  ) -> Bool {
    if z_range_of(@over, x, y).is_empty() { return true }
    if not lines.pile_layers(edit line, @layers, edit draft) { return false }
    proof gravity.piled_on_top(runs_of(line), runs_of(old line), @layers)
    changed.add(air, @depth)
    true
  }

  fn edit_column(
    self,
    x: Coordinate,
    y: Coordinate,
    edit columns: Columns,
    index: Int,
    edit _scratch: Scratch,
    edit changed: Volumes,
  ) {
    if z_range_of(@over, x, y).is_empty() { return }
    columns.pile(index, @layers)
    proof gravity.piled_on_top(columns.runs(index), (old columns).runs(index), @layers)
    changed.add(air, @depth)
  }
}

pub Piling<B> is Drop {
  fn first_misfit(self, grid: Grid, y: Coordinate, xs: Range) -> Coordinate? {
    if @depth <= @height - grid.peak(y, xs) { return none }
    for x in xs.from..xs.to {
      if not z_range_of(@over, x, y).is_empty() and @depth > @height - grid.surface(x, y) {
        return x
      }
    }

    none
  }
}
