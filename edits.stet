// What each kind of edit does to one column.
import ./band { Edit }
import ./brushes { Brush, Coordinate, Point, Range }
import ./columns { Columns }
import ./gravity { Layer }
import ./grid { Grid, clipped }
import ./overlay { Rule }
import ./runs { Height, Material, Run, air }
import ./volumes { Volumes }

// Fills, cuts or paints the cells of a brush.
pub data Brushing<B: Brush> { brush: read B, material: Material, rule: read Rule, height: Height }

pub Brushing<B> is Edit {
  fn y_range(self) -> Range { @brush.y_range() }
  fn x_range(self, y: Coordinate) -> Range { @brush.x_range(y) }

  fn edit_column(
    self,
    x: Coordinate,
    y: Coordinate,
    edit columns: Columns,
    index: Int,
    edit _scratch: List<Run>,
    edit changed: Volumes,
  ) {
    inside = clipped(@brush.z_range(x, y), @height)
    if inside.is_empty() { return }
    stroke = [Run(inside.from, air), Run(inside.to, @material)]
    columns.apply(index, stroke[Int(inside.from == 0)..], @rule, edit changed)
  }
}

// Another terrain, whose cell (0, 0, 0) is put at `at`.
pub data Placed { grid: read Grid, at: Point }

fn Placed.ys(self) -> Range { Range { from: @at.y, to: @at.y + @grid.length } }
fn Placed.xs(self) -> Range { Range { from: @at.x, to: @at.x + @grid.width } }

// Its column that's over (x, y), at its own heights.
fn Placed.column(self, x: Coordinate, y: Coordinate) -> [Run] {
  claim runs.is_packed(result)

  @grid.band(y - @at.y).column(@grid.index_of(x - @at.x, y - @at.y))
}

// Fills, cuts or paints wherever another terrain is solid.
pub data Stamping { stamp: Placed, rule: read Rule, height: Height }

pub Stamping is Edit {
  fn y_range(self) -> Range { @stamp.ys() }
  fn x_range(self, _y: Coordinate) -> Range { @stamp.xs() }

  fn edit_column(
    self,
    x: Coordinate,
    y: Coordinate,
    edit columns: Columns,
    index: Int,
    edit stroke: List<Run>,
    edit changed: Volumes,
  ) {
    runs.shift(@stamp.column(x, y), @stamp.at.z, @height, edit stroke)
    if not stroke.is_empty() { columns.apply(index, stroke, @rule, edit changed) }
  }
}

// Lays layers, which are `depth` cells in all, on each column that a brush has cells in.
pub data Piling<B: Brush> { over: read B, layers: [Layer], depth: Int }

pub Piling<B> is Edit {
  fn y_range(self) -> Range { @over.y_range() }
  fn x_range(self, y: Coordinate) -> Range { @over.x_range(y) }

  fn edit_column(
    self,
    x: Coordinate,
    y: Coordinate,
    edit columns: Columns,
    index: Int,
    edit _scratch: List<Run>,
    edit changed: Volumes,
  ) {
    if @over.z_range(x, y).is_empty() { return }
    columns.pile(index, @layers)
    changed.add(air, @depth)
  }
}

// Lets the spans of another terrain fall. They've been checked to fit.
pub data Landing { load: Placed, filling: Rule, height: Height }

// Works out where the load lands on a column, or returns false if it doesn't fit there.
pub fn Landing.land(
  self,
  x: Coordinate,
  y: Coordinate,
  column: [Run],
  edit landed: List<Run>,
) -> Bool {
  proved require runs.is_packed(column)
  claim runs.is_packed(landed)

  gravity.land(column, @load.column(x, y), @load.at.z, @height, edit landed)
}

pub Landing is Edit {
  fn y_range(self) -> Range { @load.ys() }
  fn x_range(self, _y: Coordinate) -> Range { @load.xs() }

  fn edit_column(
    self,
    x: Coordinate,
    y: Coordinate,
    edit columns: Columns,
    index: Int,
    edit landed: List<Run>,
    edit changed: Volumes,
  ) {
    _ = @land(x, y, columns.column(index), edit landed)
    if not landed.is_empty() { columns.apply(index, landed, @filling, edit changed) }
  }
}

// Settles each column that a brush has cells in. It counts the cells that fall, all as air.
pub data Settling<B: Brush> { over: read B, is_loose: [Bool; 256] }

pub Settling<B> is Edit {
  fn y_range(self) -> Range { @over.y_range() }
  fn x_range(self, y: Coordinate) -> Range { @over.x_range(y) }

  fn edit_column(
    self,
    x: Coordinate,
    y: Coordinate,
    edit columns: Columns,
    index: Int,
    edit _scratch: List<Run>,
    edit changed: Volumes,
  ) {
    if not @over.z_range(x, y).is_empty() { changed.add(air, columns.settle(index, @is_loose)) }
  }
}
