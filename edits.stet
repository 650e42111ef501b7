// What each kind of edit does to one column.
import ./brushes { Brush, Coordinate, Range }
import ./columns { Columns }
import ./coverage { x_range_of, xs_of, y_range_of, ys_of, z_range_of, zs_of }
import ./gravity { Layer, can_land, stacked }
import ./grid { Grid, Placed, band_count, clipped }
import ./ledger { balance }
import ./lines { MaterialSet, is_sound, line_height, runs_of }
import ./outlines { Draft }
import ./pens { Filler, Pen }
import ./plans { Plan }
import ./runs { Height, Material, Run, air, cell, end_of, is_gap, is_packed, max_height, start_of }
import ./volumes { Volumes }

// A change to some of a terrain's columns, each of which is changed without looking at the others.
pub trait Edit {
  // The height of the terrain that it's for.
  spec height(self) -> Int

  // The rows that it covers, and the columns in each.
  spec ys(self) -> Range
  spec xs(self, y: Coordinate) -> Range

  // What it does to a column that's within its ranges.
  spec plan(self, x: Coordinate, y: Coordinate) -> Plan

  // Whether it keeps one of the ledger's accounts.
  spec keeps(self, account: u8?) -> Bool

  y_range(self) -> Range uses nothing
    claim result == @ys()

  x_range(self, y: Coordinate) -> Range uses nothing
    claim result == @xs(y)

  // Whether it puts any cells in the column at (x, y), if that's empty.
  adds_to(self, x: Coordinate, y: Coordinate) -> Bool uses nothing
    claim result == not @plan(x, y).is_done([], [])

  // Whether it may put cells in any empty column. If it can't, it needn't visit them.
  can_add(self) -> Bool uses nothing
    claim result or every x: Coordinate, y: Coordinate { @plan(x, y).is_done([], []) }

  // The first of a band's rows from y on that it has to visit. It only looks at those before
  // `until`.
  next_row(self, y: Height, _until: Height) -> Int uses nothing {
    proved require @ys().from <= y < _until <= @ys().to
    claim y <= result and (result - y) % band_count == 0
    claim every x: Coordinate, row: Coordinate {
      if y <= row < result and (row - y) % band_count == 0 { @plan(x, row).is_idle(@height()) }
    }

    y
  }

  // The first stretch of a row's columns `xs` that it has to visit.
  next_stretch(self, _y: Height, xs: Range) -> Range uses nothing {
    proved require @ys().has(_y)
      and max(@xs(_y).from, 0) <= xs.from < xs.to <= min(@xs(_y).to, max_height)
    claim result.is_stretch_of(xs)
    claim every x in xs.from..result.from { @plan(x, _y).is_idle(@height()) }

    xs
  }

  // Whether it can leave a gap where there was none.
  makes_gaps(self) -> Bool uses nothing { true }

  // Changes the column at (x, y) and its outline, and counts the cells that change. If it returns
  // false, the column is moved to the pool, for edit_column to finish.
  edit_line(
    self,
    x: Coordinate,
    y: Coordinate,
    edit line: [u8],
    edit changed: Volumes,
    edit draft: Draft,
  ) -> Bool uses nothing
    proved require is_sound(line) and end_of(runs_of(line)) <= @height() <= line_height
    proved require @plan(x, y).fits(runs_of(line), @height())
    claim is_sound(line) and @plan(x, y).is_done_if(result, runs_of(old line), runs_of(line))
    claim draft.has_noted(old draft, runs_of(old line), runs_of(line), @height())
    claim is_counted(self, changed, runs_of(line), old changed, runs_of(old line))

  // Does the same to a column that's in the pool, at `index`.
  edit_column(
    self,
    x: Coordinate,
    y: Coordinate,
    edit columns: Columns,
    index: Int,
    edit scratch: Scratch,
    edit changed: Volumes,
  ) uses nothing
    proved require columns.has(index) and end_of(columns.runs(index)) <= @height()
    proved require @plan(x, y).fits(columns.runs(index), @height())
    claim columns.has_only_changed(old columns, index) and end_of(columns.runs(index)) <= @height()
    claim @plan(x, y).is_done((old columns).runs(index), columns.runs(index))
    claim changed.total != old changed.total or columns.runs(index) == (old columns).runs(index)
    claim @makes_gaps() or has_no_new_gaps(columns.runs(index), (old columns).runs(index))
    claim is_counted(self, changed, columns.runs(index), old changed, (old columns).runs(index))
}

// An edit that has to be checked first, since a column may have no room for it.
pub trait Drop: Edit {
  // The first of the columns `xs` in a row that it doesn't fit.
  first_misfit(self, grid: Grid, y: Coordinate, xs: Range) -> Coordinate? uses nothing
    proved require 0 <= y < grid.length and 0 <= xs.from < xs.to <= grid.width
    proved require @height() == grid.height
    claim every x in xs.from..(result else xs.to) { @plan(x, y).fits(grid.runs(x, y), grid.height) }
    claim if result is some(x) {
      xs.from <= x < xs.to and not @plan(x, y).fits(grid.runs(x, y), grid.height)
    }
}

// Lists that are kept so that small edits needn't allocate.
pub data Scratch { column: List<Run> = [], stroke: List<Run> = [] }

// Fills, cuts or paints the cells of a brush.
pub data Brushing<B: Brush, P: Pen> {
  brush: read B,
  pen: read P,
  material: Material,
  height: Height,
}

pub Brushing<B, P> is Edit {
  spec fn height(self) -> Int { @height }
  spec fn ys(self) -> Range { ys_of(@brush) }
  spec fn xs(self, y: Coordinate) -> Range { xs_of(@brush, y) }
  spec fn keeps(self, account: u8?) -> Bool { @pen.rule().keeps(account) }

  spec fn plan(self, x: Coordinate, y: Coordinate) -> Plan {
    cells = zs_of(@brush, x, y)
    :draw(@pen.rule(), :stretch(max(cells.from, 0), min(cells.to, @height), @material))
  }

  fn y_range(self) -> Range { y_range_of(@brush) }
  fn x_range(self, y: Coordinate) -> Range { x_range_of(@brush, y) }
  fn can_add(self) -> Bool { @pen.fills() }

  inline fn adds_to(self, x: Coordinate, y: Coordinate) -> Bool {
    spec cells = zs_of(@brush, x, y)
    proof plans.stretch_on_empty(@pen.rule(), max(cells.from, 0), min(cells.to, @height), @material)
    @pen.fills() and not clipped(z_range_of(@brush, x, y), @height).is_empty()
  }

  inline fn edit_line(
    self,
    x: Coordinate,
    y: Coordinate,
    edit line: [u8],
    edit changed: Volumes,
    edit draft: Draft,
  ) -> Bool {
    cells = z_range_of(@brush, x, y)
    (from, to) = (max(cells.from, 0), min(cells.to, @height))
    from >= to or @pen.draw(edit line, from, to, @material, edit changed, edit draft)
  }

  fn edit_column(
    self,
    x: Coordinate,
    y: Coordinate,
    edit columns: Columns,
    index: Int,
    edit _scratch: Scratch,
    edit changed: Volumes,
  ) {
    inside = clipped(z_range_of(@brush, x, y), @height)
    if inside.is_empty() { return }
    both = [Run(inside.from, air), Run(inside.to, @material)]
    stroke = both[Int(inside.from == 0)..]
    prove every z: Int {
      cell(stroke, z) == if inside.from <= z < inside.to { @material } else { air }
    }

    columns.apply(index, stroke, @pen.rule(), edit changed)
  }
}

// Fills, cuts or paints wherever another terrain is solid.
pub data Stamping<P: Pen> { stamp: Placed, pen: read P, height: Height }

pub Stamping<P> is Edit {
  spec fn height(self) -> Int { @height }
  spec fn ys(self) -> Range { @stamp.ys() }
  spec fn xs(self, _y: Coordinate) -> Range { @stamp.xs() }
  spec fn keeps(self, account: u8?) -> Bool { @pen.rule().keeps(account) }

  spec fn plan(self, x: Coordinate, y: Coordinate) -> Plan {
    :draw(@pen.rule(), :stamp(@stamp.raised(x, y, @height)))
  }

  fn y_range(self) -> Range { @stamp.ys() }
  fn x_range(self, _y: Coordinate) -> Range { @stamp.xs() }
  fn can_add(self) -> Bool { @pen.fills() }
  fn next_row(self, y: Height, until: Height) -> Int { @stamp.next_row(y, until) }
  fn next_stretch(self, y: Height, xs: Range) -> Range { @stamp.next_stretch(y, xs) }

  fn adds_to(self, x: Coordinate, y: Coordinate) -> Bool {
    @pen.fills() and @stamp.has_cells_within(x, y, @height)
  }

  inline fn edit_line(
    self,
    x: Coordinate,
    y: Coordinate,
    edit line: [u8],
    edit changed: Volumes,
    edit draft: Draft,
  ) -> Bool {
    source = @stamp.grid.line(x - @stamp.at.x, y - @stamp.at.y) else return false
    spec (before, stamp) = (runs_of(line), runs_of(source))
    spec ink_at = plans.Ink.stamp(@stamp.raised(x, y, @height))
    var from = @stamp.at.z.clamp(0, @height)
    for index in 0..lines.run_count(source) {
      spec reached = min(max(@stamp.at.z + start_of(stamp, index), 0), @height)

      invariant is_sound(line) and draft.has_noted(old draft, before, runs_of(line), @height)
      invariant is_counted(self, changed, runs_of(line), old changed, before)
      invariant every z: Int {
        cell(runs_of(line), z)
          == @pen.rule().apply(cell(before, z), if z < from { ink_at.at(z) } else { air })
      }

      // The cells from..reached are solid in the stamp, and are waiting for the next span.
      invariant 0 <= from <= reached and every z in from..reached { ink_at.at(z) != air }
      invariant from == reached
        or (@pen.rule().erases and index < stamp.size and stamp[index].material() != air)

      to = (@stamp.at.z + lines.top(source, index)).clamp(0, @height)
      proof runs.cells_of_run(stamp, index)
      prove every z in reached..to { ink_at.at(z) == stamp[index].material() }
      if Material.of(lines.material(source, index)) is some(ink) and from < to {
        // Spans that touch are drawn as one, by a pen that doesn't care what they're made of.
        if not @pen.uses_ink() and lines.material(source, index + 1) != air { continue }
        if not @pen.draw(edit line, from, to, ink, edit changed, edit draft) { return false }
      }

      from = to
    }

    true
  }

  fn edit_column(
    self,
    x: Coordinate,
    y: Coordinate,
    edit columns: Columns,
    index: Int,
    edit scratch: Scratch,
    edit changed: Volumes,
  ) {
    edit stroke = scratch.stroke
    @stamp.with_column(
      x,
      y,
      edit scratch.column,
      source => runs.shift(source, @stamp.at.z, @height, edit stroke),
    )

    spec ink = plans.Ink.stamp(@stamp.raised(x, y, @height))
    prove every z: Int { cell(scratch.stroke, z) == ink.at(z) }
    if not scratch.stroke.is_empty() {
      columns.apply(index, scratch.stroke, @pen.rule(), edit changed)
    }
  }
}

// Lays layers on each column that a brush has cells in. They're `depth` cells in all.
pub type Piling<B: Brush> {
  pub readonly over: read B,
  pub readonly layers: [Layer],
  depth: Int,
  pub readonly height: Height,
}
  claim @depth == stacked(@layers).size and @depth > 0

// Returns none if there's nothing to drop.
pub fn Piling.of(over: B, layers: [Layer], height: Height) -> Piling<B>? {
  claim (result is none) == (stacked(layers).size == 0)
  claim if result is some(job) {
    identical(job.over, over) and job.layers == layers and job.height == height
  }

  depth = layers.sum(layer => Int(layer.thickness))
  if depth == 0 { none } else { Piling { over, layers, depth, height } }
}

pub Piling<B> is Edit {
  spec fn height(self) -> Int { @height }
  spec fn ys(self) -> Range { ys_of(@over) }
  spec fn xs(self, y: Coordinate) -> Range { xs_of(@over, y) }
  spec fn keeps(self, account: u8?) -> Bool { account == air }

  spec fn plan(self, x: Coordinate, y: Coordinate) -> Plan {
    if zs_of(@over, x, y).is_empty() { :skip } else { :pile(@layers) }
  }

  fn y_range(self) -> Range { y_range_of(@over) }
  fn x_range(self, y: Coordinate) -> Range { x_range_of(@over, y) }
  fn can_add(self) -> Bool { true }
  fn makes_gaps(self) -> Bool { false }

  inline fn adds_to(self, x: Coordinate, y: Coordinate) -> Bool {
    not z_range_of(@over, x, y).is_empty()
  }

  inline fn edit_line(
    self,
    x: Coordinate,
    y: Coordinate,
    edit line: [u8],
    edit changed: Volumes,
    edit draft: Draft,
  ) -> Bool {
    if z_range_of(@over, x, y).is_empty() { return true }
    if not lines.pile_layers(edit line, @layers, edit draft) { return false }
    proof gravity.piled_on_top(runs_of(line), runs_of(old line), @layers)
    changed.add(air, @depth)
    true
  }

  fn edit_column(
    self,
    x: Coordinate,
    y: Coordinate,
    edit columns: Columns,
    index: Int,
    edit _scratch: Scratch,
    edit changed: Volumes,
  ) {
    if z_range_of(@over, x, y).is_empty() { return }
    columns.pile(index, @layers)
    proof gravity.piled_on_top(columns.runs(index), (old columns).runs(index), @layers)
    changed.add(air, @depth)
  }
}

pub Piling<B> is Drop {
  fn first_misfit(self, grid: Grid, y: Coordinate, xs: Range) -> Coordinate? {
    if @depth <= @height - grid.peak(y, xs) { return none }
    for x in xs.from..xs.to {
      if not z_range_of(@over, x, y).is_empty() and @depth > @height - grid.surface(x, y) {
        return x
      }
    }

    none
  }
}

// Lets the spans of another terrain fall.
pub data Landing { load: Placed, pen: Filler, height: Height }

// Works out where the load lands on a column, as `scratch.stroke`. Returns false if it doesn't fit.
fn Landing.land(self, x: Coordinate, y: Coordinate, column: [Run], edit scratch: Scratch) -> Bool {
  spec load = @load.runs(x, y)

  proved require is_packed(column)
  claim result == can_land(column, load, @load.at.z, @height)
  claim is_packed(scratch.stroke) and end_of(scratch.stroke) <= @height
  claim if result { gravity.is_landing(scratch.stroke, column, load, @load.at.z) }

  edit landed = scratch.stroke
  @load.with_column(
    x,
    y,
    edit scratch.column,
    source => gravity.land(column, source, @load.at.z, @height, edit landed),
  )
}

pub Landing is Edit {
  spec fn height(self) -> Int { @height }
  spec fn ys(self) -> Range { @load.ys() }
  spec fn xs(self, _y: Coordinate) -> Range { @load.xs() }
  spec fn keeps(self, account: u8?) -> Bool { account == air }

  spec fn plan(self, x: Coordinate, y: Coordinate) -> Plan { :land(@load.raised(x, y, @height)) }

  fn y_range(self) -> Range { @load.ys() }
  fn x_range(self, _y: Coordinate) -> Range { @load.xs() }
  fn can_add(self) -> Bool { true }
  fn next_row(self, y: Height, until: Height) -> Int { @load.next_row(y, until) }
  fn next_stretch(self, y: Height, xs: Range) -> Range { @load.next_stretch(y, xs) }

  fn adds_to(self, x: Coordinate, y: Coordinate) -> Bool {
    proof gravity.filled_with_landing([], [], [], [], @load.at.z)
    @load.has_spans(x, y)
  }

  fn edit_line(
    self,
    x: Coordinate,
    y: Coordinate,
    edit _line: [u8],
    edit _changed: Volumes,
    edit _draft: Draft,
  ) -> Bool {
    proof gravity.filled_with_landing(runs_of(_line), runs_of(_line), [], [], @load.at.z)
    not @load.has_spans(x, y)
  }

  fn edit_column(
    self,
    x: Coordinate,
    y: Coordinate,
    edit columns: Columns,
    index: Int,
    edit scratch: Scratch,
    edit changed: Volumes,
  ) {
    _ = @land(x, y, columns.column(index), edit scratch)
    if not scratch.stroke.is_empty() {
      columns.apply(index, scratch.stroke, @pen.rule(), edit changed)
    }

    spec (after, before) = (columns.runs(index), (old columns).runs(index))
    proof gravity.filled_with_landing(after, before, scratch.stroke, @load.runs(x, y), @load.at.z)
  }
}

pub Landing is Drop {
  // The edit works each landing out again, which saves keeping a copy of them all.
  fn first_misfit(self, grid: Grid, y: Coordinate, xs: Range) -> Coordinate? {
    var buffer = List<Run>(), scratch = Scratch {}
    for x in xs.from..xs.to {
      if not grid.with_column(x, y, edit buffer, column => @land(x, y, column, edit scratch)) {
        return x
      }
    }

    none
  }
}

// Settles each column that a brush has cells in. It counts the cells that fall, all as air.
pub type Settling<B: Brush> {
  pub readonly over: read B,
  loose: MaterialSet,
  pub readonly is_loose: [Bool; 256],
  pub readonly height: Height,
}
  claim @loose.table() == @is_loose and not @loose.contains(air)

pub fn Settling.new(over: B, loose: [Material], height: Height) -> Settling<B> {
  claim identical(result.over, over) and result.height == height
  claim result.is_loose == runs.table_of(loose)

  Settling { over, loose: MaterialSet.of(loose), is_loose: runs.table_of(loose), height }
}

pub Settling<B> is Edit {
  spec fn height(self) -> Int { @height }
  spec fn ys(self) -> Range { ys_of(@over) }
  spec fn xs(self, y: Coordinate) -> Range { xs_of(@over, y) }
  spec fn keeps(self, _account: u8?) -> Bool { false }

  spec fn plan(self, x: Coordinate, y: Coordinate) -> Plan {
    if zs_of(@over, x, y).is_empty() { :skip } else { :settle(@is_loose) }
  }

  fn y_range(self) -> Range { y_range_of(@over) }
  fn x_range(self, y: Coordinate) -> Range { x_range_of(@over, y) }
  fn can_add(self) -> Bool { false }
  fn adds_to(self, _x: Coordinate, _y: Coordinate) -> Bool { false }

  inline fn edit_line(
    self,
    x: Coordinate,
    y: Coordinate,
    edit line: [u8],
    edit changed: Volumes,
    edit draft: Draft,
  ) -> Bool {
    if z_range_of(@over, x, y).is_empty() { return true }
    lines.settle(edit line, @loose, edit changed, edit draft)
  }

  fn edit_column(
    self,
    x: Coordinate,
    y: Coordinate,
    edit columns: Columns,
    index: Int,
    edit _scratch: Scratch,
    edit changed: Volumes,
  ) {
    if not z_range_of(@over, x, y).is_empty() { changed.add(air, columns.settle(index, @is_loose)) }
  }
}

// Claims are written in terms of these definitions, which are never compiled.

// An edit from `before` to `column` has kept the accounts that it says it does.
pub spec fn is_counted(
  job: any Edit,
  changed: Volumes,
  column: [Run],
  earlier: Volumes,
  before: [Run],
) -> Bool {
  every account: u8? {
    if job.keeps(account) {
      balance(changed, column, account) == balance(earlier, before, account)
    }
  }
}

pub spec fn has_no_new_gaps(column: [Run], before: [Run]) -> Bool {
  every z: Int { is_gap(before, z) or not is_gap(column, z) }
}
