// What each kind of edit does to one column.
import ./brushes { Brush, Coordinate, Point, Range }
import ./columns { Columns }
import ./gravity { Layer }
import ./grid { Grid, clipped }
import ./lines { MaterialSet }
import ./outlines { Draft }
import ./pens { Filler, Pen }
import ./queries { Surface }
import ./runs { Height, Material, Run, air }
import ./volumes { Volumes }

// A change to some of a terrain's columns, each of which is changed without looking at the others.
pub trait Edit {
  y_range(self) -> Range uses nothing
  x_range(self, y: Coordinate) -> Range uses nothing

  // Whether it can put cells in the column at (x, y), if that's empty.
  adds_to(self, x: Coordinate, y: Coordinate) -> Bool uses nothing

  // Whether it can leave a gap where there was none.
  makes_gaps(self) -> Bool uses nothing { true }

  // Changes the column at (x, y) and its outline, and counts the cells that change. If it returns
  // false, the column is moved to the pool, for edit_column to finish.
  edit_line(
    self,
    x: Coordinate,
    y: Coordinate,
    edit line: [u8],
    edit changed: Volumes,
    edit draft: Draft,
  ) -> Bool uses nothing

  // Does the same to a column that's in the pool, at `index`.
  edit_column(
    self,
    x: Coordinate,
    y: Coordinate,
    edit columns: Columns,
    index: Int,
    edit scratch: Scratch,
    edit changed: Volumes,
  ) uses nothing
}

// Lists that are kept so that small edits needn't allocate.
pub data Scratch { column: List<Run> = [], stroke: List<Run> = [] }

// Fills, cuts or paints the cells of a brush.
pub data Brushing<B: Brush, P: Pen> {
  brush: read B,
  pen: read P,
  material: Material,
  height: Height,
}

pub Brushing<B, P> is Edit {
  fn y_range(self) -> Range { @brush.y_range() }
  fn x_range(self, y: Coordinate) -> Range { @brush.x_range(y) }

  inline fn adds_to(self, x: Coordinate, y: Coordinate) -> Bool {
    @pen.fills() and not clipped(@brush.z_range(x, y), @height).is_empty()
  }

  inline fn edit_line(
    self,
    x: Coordinate,
    y: Coordinate,
    edit line: [u8],
    edit changed: Volumes,
    edit draft: Draft,
  ) -> Bool {
    cells = @brush.z_range(x, y)
    (from, to) = (max(cells.from, 0), min(cells.to, @height))
    from >= to or @pen.draw(edit line, from, to, @material, edit changed, edit draft)
  }

  fn edit_column(
    self,
    x: Coordinate,
    y: Coordinate,
    edit columns: Columns,
    index: Int,
    edit _scratch: Scratch,
    edit changed: Volumes,
  ) {
    inside = clipped(@brush.z_range(x, y), @height)
    if inside.is_empty() { return }
    stroke = [Run(inside.from, air), Run(inside.to, @material)]
    columns.apply(index, stroke[Int(inside.from == 0)..], @pen.rule(), edit changed)
  }
}

// Another terrain, whose cell (0, 0, 0) is put at `at`.
pub data Placed { grid: read Grid, at: Point }

fn Placed.ys(self) -> Range { Range { from: @at.y, to: @at.y + @grid.length } }
fn Placed.xs(self) -> Range { Range { from: @at.x, to: @at.x + @grid.width } }

fn Placed.has_spans(self, x: Coordinate, y: Coordinate) -> Bool {
  @grid.ask(x - @at.x, y - @at.y, Surface {}) > 0
}

// Passes its column that's over (x, y) to `use`, at its own heights.
inline fn Placed.with_column<R: Owned>(
  self,
  x: Coordinate,
  y: Coordinate,
  edit buffer: List<Run>,
  use: fn([Run]) -> R,
) -> R {
  @grid.with_column(x - @at.x, y - @at.y, edit buffer, use)
}

// Fills, cuts or paints wherever another terrain is solid.
pub data Stamping<P: Pen> { stamp: Placed, pen: read P, height: Height }

pub Stamping<P> is Edit {
  fn y_range(self) -> Range { @stamp.ys() }
  fn x_range(self, _y: Coordinate) -> Range { @stamp.xs() }

  fn adds_to(self, x: Coordinate, y: Coordinate) -> Bool { @pen.fills() and @stamp.has_spans(x, y) }

  inline fn edit_line(
    self,
    x: Coordinate,
    y: Coordinate,
    edit line: [u8],
    edit changed: Volumes,
    edit draft: Draft,
  ) -> Bool {
    source = @stamp.grid.line(x - @stamp.at.x, y - @stamp.at.y) else return false
    var from = @stamp.at.z.clamp(0, @height)
    for index in 0..lines.run_count(source) {
      to = (@stamp.at.z + lines.top(source, index)).clamp(0, @height)
      if Material.of(lines.material(source, index)) is some(ink) and from < to {
        // Spans that touch are drawn as one, by a pen that doesn't care what they're made of.
        if not @pen.uses_ink() and lines.material(source, index + 1) != air { continue }
        if not @pen.draw(edit line, from, to, ink, edit changed, edit draft) { return false }
      }

      from = to
    }

    true
  }

  fn edit_column(
    self,
    x: Coordinate,
    y: Coordinate,
    edit columns: Columns,
    index: Int,
    edit scratch: Scratch,
    edit changed: Volumes,
  ) {
    edit stroke = scratch.stroke
    @stamp.with_column(
      x,
      y,
      edit scratch.column,
      source => runs.shift(source, @stamp.at.z, @height, edit stroke),
    )
    if not scratch.stroke.is_empty() {
      columns.apply(index, scratch.stroke, @pen.rule(), edit changed)
    }
  }
}

// Lays layers on each column that a brush has cells in. None is empty, and they're `depth` cells in
// all.
pub data Piling<B: Brush> { over: read B, layers: [Layer], depth: Int }

pub Piling<B> is Edit {
  fn y_range(self) -> Range { @over.y_range() }
  fn x_range(self, y: Coordinate) -> Range { @over.x_range(y) }
  fn makes_gaps(self) -> Bool { false }

  inline fn adds_to(self, x: Coordinate, y: Coordinate) -> Bool {
    not @over.z_range(x, y).is_empty()
  }

  inline fn edit_line(
    self,
    x: Coordinate,
    y: Coordinate,
    edit line: [u8],
    edit changed: Volumes,
    edit draft: Draft,
  ) -> Bool {
    if @over.z_range(x, y).is_empty() { return true }

    // Unlike the other edits, this one can't be left half done. A lone layer fits or changes
    // nothing.
    var top: Int = lines.surface(line)
    if @layers is [layer] {
      if not lines.pile(edit line, top + layer.thickness, layer.material, edit draft) {
        return false
      }
    } else {
      if lines.run_count(line) + @layers.size > lines.capacity(line.size) { return false }
      for layer in @layers {
        top += layer.thickness
        _ = lines.pile(edit line, top, layer.material, edit draft)
      }
    }

    changed.add(air, @depth)
    true
  }

  fn edit_column(
    self,
    x: Coordinate,
    y: Coordinate,
    edit columns: Columns,
    index: Int,
    edit _scratch: Scratch,
    edit changed: Volumes,
  ) {
    if @over.z_range(x, y).is_empty() { return }
    columns.pile(index, @layers)
    changed.add(air, @depth)
  }
}

// Lets the spans of another terrain fall. They've been checked to fit.
pub data Landing { load: Placed, pen: Filler, height: Height }

// Works out where the load lands on a column, as `scratch.stroke`. Returns false if it doesn't fit.
pub fn Landing.land(
  self,
  x: Coordinate,
  y: Coordinate,
  column: [Run],
  edit scratch: Scratch,
) -> Bool {
  proved require runs.is_packed(column)
  claim runs.is_packed(scratch.stroke)

  edit landed = scratch.stroke
  @load.with_column(
    x,
    y,
    edit scratch.column,
    load => gravity.land(column, load, @load.at.z, @height, edit landed),
  )
}

pub Landing is Edit {
  fn y_range(self) -> Range { @load.ys() }
  fn x_range(self, _y: Coordinate) -> Range { @load.xs() }
  fn adds_to(self, x: Coordinate, y: Coordinate) -> Bool { @load.has_spans(x, y) }

  fn edit_line(
    self,
    x: Coordinate,
    y: Coordinate,
    edit _line: [u8],
    edit _changed: Volumes,
    edit _draft: Draft,
  ) -> Bool {
    not @load.has_spans(x, y)
  }

  fn edit_column(
    self,
    x: Coordinate,
    y: Coordinate,
    edit columns: Columns,
    index: Int,
    edit scratch: Scratch,
    edit changed: Volumes,
  ) {
    _ = @land(x, y, columns.column(index), edit scratch)
    if not scratch.stroke.is_empty() {
      columns.apply(index, scratch.stroke, @pen.rule(), edit changed)
    }
  }
}

// Settles each column that a brush has cells in. It counts the cells that fall, all as air.
pub data Settling<B: Brush> { over: read B, loose: MaterialSet, is_loose: [Bool; 256] }

pub Settling<B> is Edit {
  fn y_range(self) -> Range { @over.y_range() }
  fn x_range(self, y: Coordinate) -> Range { @over.x_range(y) }
  fn adds_to(self, _x: Coordinate, _y: Coordinate) -> Bool { false }

  inline fn edit_line(
    self,
    x: Coordinate,
    y: Coordinate,
    edit line: [u8],
    edit changed: Volumes,
    edit draft: Draft,
  ) -> Bool {
    if @over.z_range(x, y).is_empty() { return true }
    lines.settle(edit line, @loose, edit changed, edit draft)
  }

  fn edit_column(
    self,
    x: Coordinate,
    y: Coordinate,
    edit columns: Columns,
    index: Int,
    edit _scratch: Scratch,
    edit changed: Volumes,
  ) {
    if not @over.z_range(x, y).is_empty() { changed.add(air, columns.settle(index, @is_loose)) }
  }
}
