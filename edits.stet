// What each kind of edit does to one column.
import ./band { Edit, Scratch }
import ./brushes { Brush, Coordinate, Point, Range }
import ./columns { Columns }
import ./gravity { Layer }
import ./grid { Grid, clipped }
import ./lines { Line, MaterialSet, Outcome }
import ./outlines { Slabs }
import ./pens { Filler, Pen }
import ./queries { Surface }
import ./runs { Height, Material, Run, air }
import ./volumes { Volumes }

// Fills, cuts or paints the cells of a brush.
pub data Brushing<B: Brush, P: Pen> {
  brush: read B,
  pen: read P,
  material: Material,
  height: Height,
}

pub Brushing<B, P> is Edit {
  fn y_range(self) -> Range { @brush.y_range() }
  fn x_range(self, y: Coordinate) -> Range { @brush.x_range(y) }

  inline fn edit_line<n>(
    self,
    x: Coordinate,
    y: Coordinate,
    edit row: [Line<n>],
    at: Size,
    edit changed: Volumes,
    edit opened: Slabs,
  ) -> Outcome {
    inside = clipped(@brush.z_range(x, y), @height)
    if inside.is_empty() { return :untouched }
    fits = @pen.draw(edit row, at, inside.from, inside.to, @material, edit changed, edit opened)
    if fits { :edited } else { :no_room }
  }

  fn edit_column(
    self,
    x: Coordinate,
    y: Coordinate,
    edit columns: Columns,
    index: Int,
    edit _scratch: Scratch,
    edit changed: Volumes,
  ) {
    inside = clipped(@brush.z_range(x, y), @height)
    if inside.is_empty() { return }
    stroke = [Run(inside.from, air), Run(inside.to, @material)]
    columns.apply(index, stroke[Int(inside.from == 0)..], @pen.rule(), edit changed)
  }
}

// Another terrain, whose cell (0, 0, 0) is put at `at`.
pub data Placed { grid: read Grid, at: Point }

fn Placed.ys(self) -> Range { Range { from: @at.y, to: @at.y + @grid.length } }
fn Placed.xs(self) -> Range { Range { from: @at.x, to: @at.x + @grid.width } }

// Copies its column that's over (x, y), at its own heights.
fn Placed.unpack(self, x: Coordinate, y: Coordinate, edit column: List<Run>) {
  claim runs.is_packed(column)

  @grid.unpack(x - @at.x, y - @at.y, edit column)
}

// Fills, cuts or paints wherever another terrain is solid.
pub data Stamping<P: Pen> { stamp: Placed, pen: read P, height: Height }

pub Stamping<P> is Edit {
  fn y_range(self) -> Range { @stamp.ys() }
  fn x_range(self, _y: Coordinate) -> Range { @stamp.xs() }

  inline fn edit_line<n>(
    self,
    x: Coordinate,
    y: Coordinate,
    edit row: [Line<n>],
    at: Size,
    edit changed: Volumes,
    edit opened: Slabs,
  ) -> Outcome {
    source = @stamp.grid.long_line(x - @stamp.at.x, y - @stamp.at.y)
    if source.is_spilled() { return :no_room }
    var from = @stamp.at.z.clamp(0, @height)
    for index in 0..source.size() {
      to = (@stamp.at.z + source.top(index)).clamp(0, @height)
      if Material.of(source.material(index)) is some(ink) and from < to {
        if not @pen.draw(edit row, at, from, to, ink, edit changed, edit opened) { return :no_room }
      }

      from = to
    }

    :edited
  }

  fn edit_column(
    self,
    x: Coordinate,
    y: Coordinate,
    edit columns: Columns,
    index: Int,
    edit scratch: Scratch,
    edit changed: Volumes,
  ) {
    @stamp.unpack(x, y, edit scratch.column)
    runs.shift(scratch.column, @stamp.at.z, @height, edit scratch.stroke)
    if not scratch.stroke.is_empty() {
      columns.apply(index, scratch.stroke, @pen.rule(), edit changed)
    }
  }
}

// Lays layers, which are `depth` cells in all, on each column that a brush has cells in.
pub data Piling<B: Brush> { over: read B, layers: [Layer], depth: Int }

pub Piling<B> is Edit {
  fn y_range(self) -> Range { @over.y_range() }
  fn x_range(self, y: Coordinate) -> Range { @over.x_range(y) }

  inline fn edit_line<n>(
    self,
    x: Coordinate,
    y: Coordinate,
    edit row: [Line<n>],
    at: Size,
    edit changed: Volumes,
    edit _opened: Slabs,
  ) -> Outcome {
    if @over.z_range(x, y).is_empty() { return :untouched }

    edit line = row[at]

    // Unlike the other edits, this one can't be left half done.
    if line.size() + @layers.size > line.capacity() { return :no_room }
    var top: Int = line.surface()
    for layer in @layers {
      top += layer.thickness
      if layer.thickness > 0 { _ = line.pile(top, layer.material) }
    }

    changed.add(air, @depth)
    :edited
  }

  fn edit_column(
    self,
    x: Coordinate,
    y: Coordinate,
    edit columns: Columns,
    index: Int,
    edit _scratch: Scratch,
    edit changed: Volumes,
  ) {
    if @over.z_range(x, y).is_empty() { return }
    columns.pile(index, @layers)
    changed.add(air, @depth)
  }
}

// Lets the spans of another terrain fall. They've been checked to fit.
pub data Landing { load: Placed, pen: Filler, height: Height }

// Works out where the load lands on a column, as `scratch.stroke`. Returns false if it doesn't fit.
pub fn Landing.land(
  self,
  x: Coordinate,
  y: Coordinate,
  column: [Run],
  edit scratch: Scratch,
) -> Bool {
  proved require runs.is_packed(column)
  claim runs.is_packed(scratch.stroke)

  @load.unpack(x, y, edit scratch.column)
  gravity.land(column, scratch.column, @load.at.z, @height, edit scratch.stroke)
}

pub Landing is Edit {
  fn y_range(self) -> Range { @load.ys() }
  fn x_range(self, _y: Coordinate) -> Range { @load.xs() }

  fn edit_line<n>(
    self,
    x: Coordinate,
    y: Coordinate,
    edit _row: [Line<n>],
    _at: Size,
    edit _changed: Volumes,
    edit _opened: Slabs,
  ) -> Outcome {
    if @load.grid.ask(x - @load.at.x, y - @load.at.y, Surface {}) == 0 {
      :untouched
    } else {
      :no_room
    }
  }

  fn edit_column(
    self,
    x: Coordinate,
    y: Coordinate,
    edit columns: Columns,
    index: Int,
    edit scratch: Scratch,
    edit changed: Volumes,
  ) {
    _ = @land(x, y, columns.column(index), edit scratch)
    if not scratch.stroke.is_empty() {
      columns.apply(index, scratch.stroke, @pen.rule(), edit changed)
    }
  }
}

// Settles each column that a brush has cells in. It counts the cells that fall, all as air.
pub data Settling<B: Brush> { over: read B, loose: MaterialSet, is_loose: [Bool; 256] }

pub Settling<B> is Edit {
  fn y_range(self) -> Range { @over.y_range() }
  fn x_range(self, y: Coordinate) -> Range { @over.x_range(y) }

  inline fn edit_line<n>(
    self,
    x: Coordinate,
    y: Coordinate,
    edit row: [Line<n>],
    at: Size,
    edit changed: Volumes,
    edit opened: Slabs,
  ) -> Outcome {
    if @over.z_range(x, y).is_empty() { return :untouched }
    row[at].settle(@loose, edit changed, edit opened)
  }

  fn edit_column(
    self,
    x: Coordinate,
    y: Coordinate,
    edit columns: Columns,
    index: Int,
    edit _scratch: Scratch,
    edit changed: Volumes,
  ) {
    if not @over.z_range(x, y).is_empty() { changed.add(air, columns.settle(index, @is_loose)) }
  }
}
