// Tall, diggable terrain, stored as spans of one material in each column. Edits merge lists of
// spans, so what a cliff costs depends on its spans and not on its cells.

pub module

import ./brushes { Block, Brush, Point, point }
import ./edits { Brushing, Edit, Landing, Piling, Placed, Settling, Stamping }
import ./gravity
import ./grid { Grid }
import ./ledger
import ./pens { Cutter, Filler, Painter }
import ./queries { Ceiling, Floor, MaterialAt, Query, Spans }
import ./runs { Run, air, are_tidy, cell, is_listed, is_packed, solids }
import ./volumes

// A number from 1 to 255, whose meaning is up to the caller.
pub type Material = runs.Material

// A number of cells along one axis, from 0 to 16,777,215.
pub type Extent = runs.Height

pub type Layer = gravity.Layer
pub type Span = runs.Span
pub type Volumes = volumes.Volumes

// A drop was refused, because of this column. The terrain is as it was.
pub data NoRoom { x: Int, y: Int }

NoRoom is Shown {
  fn text(self) -> Text {
    "there's no room for what was dropped on column ({@x}, {@y})"
  }
}

const origin = point(0, 0, 0)

// A grid of columns. Its cells have 0 <= x < width, 0 <= y < length and 0 <= z < height, with z
// pointing up. Everything outside it reads as air, and edits are clipped to it.
pub type Terrain {
  pub readonly width: Extent,
  pub readonly length: Extent,
  pub readonly height: Extent,
  grid: Grid,
}

// Makes a terrain that's all air.
pub fn Terrain.new(width: Extent, length: Extent, height: Extent) -> Terrain {
  Terrain { width, length, height, grid: Grid(width, length, height) }
}

// A brush that covers every cell.
pub fn Terrain.bounds(self) -> Block {
  Block { low: origin, high: point(@width, @length, @height) }
}

// What a cell is made of, or none for air.
pub fn Terrain.material_at(self, x: Int, y: Int, z: Int) -> Material? {
  tested claim (result else air) == @cell_at(x, y, z)

  @search(x, y, MaterialAt { z })
}

// The top of the highest solid cell below z, which is where something at z would come to stand.
pub fn Terrain.floor(self, x: Int, y: Int, z: Int) -> Extent? {
  tested claim if result is some(level) { level <= z and @material_at(x, y, level - 1) is not none }
  tested claim every at in (result else 0)..min(z, @height) { @material_at(x, y, at) is none }

  if z > 0 and @grid.outline_at(x, y, z - 1) is some(outline) { return outline.floor(z) }
  @search(x, y, Floor { z })
}

// The bottom of the lowest solid cell at or above z, or none under the open sky.
pub fn Terrain.ceiling(self, x: Int, y: Int, z: Int) -> Extent? {
  tested claim if result is some(level) { level >= z and @material_at(x, y, level) is not none }
  tested claim every at in max(z, 0)..(result else @height) { @material_at(x, y, at) is none }

  if @grid.outline_at(x, y, z) is some(outline) { return outline.ceiling(z) }
  @search(x, y, Ceiling { z })
}

// The top of a column's highest span, or 0 if it's empty.
pub fn Terrain.surface(self, x: Int, y: Int) -> Extent { @grid.surface(x, y) }

// A column's spans, from the ground up.
pub fn Terrain.spans(self, x: Int, y: Int) -> List<Span> {
  tested claim are_tidy(result)
  tested claim every z in -1..=@height { runs.material_in(result, z) == @cell_at(x, y, z) }

  @search(x, y, Spans {})
}

// Fills the air inside a brush, and returns how many cells that was. Solid cells stay as they are.
pub fn Terrain.fill(edit self, brush: any Brush, material: Material) -> ignorable Int {
  tested claim @has_only_gained(old self)

  @count(Brushing { brush, pen: Filler(), material, height: @height })
}

// Removes the cells inside a brush, apart from protected materials, and returns what it removed.
pub fn Terrain.cut(edit self, brush: any Brush, protected: [Material] = []) -> ignorable Volumes {
  tested claim @has_only_lost(old self, protected)
  tested claim @has_lost_exactly(old self, result)

  any_material: Material = 1
  @apply(Brushing { brush, pen: Cutter(protected), material: any_material, height: @height })
}

// Changes the solid cells inside a brush to a material, apart from protected ones. Returns what the
// cells that changed used to be.
pub fn Terrain.paint(
  edit self,
  brush: any Brush,
  material: Material,
  protected: [Material] = [],
) -> ignorable Volumes {
  tested claim @is_only_repainted(old self, protected)

  @apply(Brushing { brush, pen: Painter(protected), material, height: @height })
}

// Like fill, with the shape and materials of another terrain, whose cell (0, 0, 0) is put at `at`.
pub fn Terrain.union(edit self, other: Terrain, at: Point = origin) -> ignorable Int {
  tested claim @has_only_gained(old self)

  @count(Stamping { stamp: other.placed(at), pen: Filler(), height: @height })
}

// Like cut, wherever another terrain is solid.
pub fn Terrain.subtract(
  edit self,
  other: Terrain,
  at: Point = origin,
  protected: [Material] = [],
) -> ignorable Volumes {
  tested claim @has_only_lost(old self, protected)
  tested claim @has_lost_exactly(old self, result)

  @apply(Stamping { stamp: other.placed(at), pen: Cutter(protected), height: @height })
}

// Like paint, with the shape and materials of another terrain.
pub fn Terrain.paint_from(
  edit self,
  other: Terrain,
  at: Point = origin,
  protected: [Material] = [],
) -> ignorable Volumes {
  tested claim @is_only_repainted(old self, protected)

  @apply(Stamping { stamp: other.placed(at), pen: Painter(protected), height: @height })
}

// Drops layers from the sky, first to last, on each column that the brush has cells in. Returns the
// number of cells that it added, or fails if any column would pass the terrain's height.
pub fn Terrain.drop_layers(edit self, over: any Brush, layers: [Layer]) -> ignorable Int
    fails NoRoom {
  claim if fails { identical(self, old self) }

  job = Piling.of(over, layers, @height) else return 0
  if @grid.first_misfit(job) is some(place) { fail NoRoom { x: place.x, y: place.y } }
  @count(job)
}

// Puts another terrain's cell (0, 0, 0) at `at`, and lets all of its spans fall straight down. It
// may start in a cave, or above the terrain's height, and its columns that are off the sides are
// left out. Returns the number of cells that it added. Fails if a span would start inside a solid
// cell or below 0, or would end above the terrain's height.
pub fn Terrain.drop_terrain(edit self, other: Terrain, at: Point) -> ignorable Int fails NoRoom {
  claim if fails { identical(self, old self) }

  job = Landing { load: other.placed(at), pen: Filler(), height: @height }
  if @grid.first_misfit(job) is some(place) { fail NoRoom { x: place.x, y: place.y } }
  @count(job)
}

// Lets the loose materials fall straight down until they rest on something, or on the ground. It
// settles the whole of each column that the brush has cells in, so pass the brush of a cut to bring
// down what it undermined. Returns the number of cells that fell.
pub fn Terrain.settle(edit self, over: any Brush, loose: [Material]) -> ignorable Int {
  tested claim @is_only_settled(old self, loose)

  @count(Settling(over, loose, @height))
}

// The bytes that the columns take, including those that are waiting to be reused.
pub fn Terrain.byte_size(self) -> Size { @grid.byte_size() }

// Gives back the memory that's waiting to be reused. It visits every column, so it's never done
// unasked. A good time is after generating a world.
pub fn Terrain.compact(edit self) {
  tested claim @has_same_cells(old self)

  @grid.compact()
}

simd fn Terrain.search<Q: Query>(self, x: Int, y: Int, query: Q) -> Q.Answer {
  @grid.ask(x, y, query)
}

fn Terrain.column(self, x: Int, y: Int) -> List<Run> {
  claim is_packed(result)

  var buffer = List<Run>()
  @grid.with_column(x, y, edit buffer, column => copy column)
}

fn Terrain.placed(self, at: Point) -> Placed { Placed { grid: @grid, at } }

// Makes an edit, and returns what the solid cells that changed used to be.
inline fn Terrain.apply(edit self, job: any Edit) -> Volumes {
  var changed = Volumes()
  @grid.sweep(job, edit changed)
  changed.forget_air()
  changed
}

// Makes an edit, and returns the number of cells that changed.
fn Terrain.count(edit self, job: any Edit) -> Int {
  var changed = Volumes()
  @grid.sweep(job, edit changed)
  changed.total
}

// Claims are written in terms of these definitions, which only tests run.

spec fn Terrain.cell_at(self, x: Int, y: Int, z: Int) -> u8 { cell(@column(x, y), z) }

// The number of solid cells, of `only` one material or of all of them.
spec fn Terrain.volume(self, only: u8?) -> Int {
  range_list(0, @width * @length).sum(i => {
    ledger.volume(@column(i % @width, i / @width), only, @height)
  })
}

spec fn Terrain.has_same_cells(self, before: Terrain) -> Bool {
  every x in 0..@width, y in 0..@length { @column(x, y) == before.column(x, y) }
}

spec fn Terrain.has_only_gained(self, before: Terrain) -> Bool {
  every x in 0..@width, y in 0..@length, z in 0..@height {
    before.cell_at(x, y, z) == air or @cell_at(x, y, z) == before.cell_at(x, y, z)
  }
}

spec fn Terrain.has_only_lost(self, before: Terrain, protected: [Material]) -> Bool {
  every x in 0..@width, y in 0..@length, z in 0..@height {
    was = before.cell_at(x, y, z)
    @cell_at(x, y, z) == was or (@cell_at(x, y, z) == air and not is_listed(protected, was))
  }
}

spec fn Terrain.has_lost_exactly(self, before: Terrain, removed: Volumes) -> Bool {
  removed.total == before.volume(none) - @volume(none) and every material in 1..256 {
    removed.counted(u8(material)) == before.volume(u8(material)) - @volume(u8(material))
  }
}

spec fn Terrain.is_only_repainted(self, before: Terrain, protected: [Material]) -> Bool {
  every x in 0..@width, y in 0..@length, z in 0..@height {
    was = before.cell_at(x, y, z)
    @cell_at(x, y, z) == was
      or (was != air and @cell_at(x, y, z) != air and not is_listed(protected, was))
  }
}

// Every column has the same solid cells in the same order, and only loose ones have moved.
spec fn Terrain.is_only_settled(self, before: Terrain, loose: [Material]) -> Bool {
  every x in 0..@width, y in 0..@length {
    solids(@column(x, y)) == solids(before.column(x, y)) and every z in 0..@height {
      was = before.cell_at(x, y, z)
      was == air or is_listed(loose, was) or @cell_at(x, y, z) == was
    }
  }
}
