// Tall, diggable terrain, stored as spans of one material in each column. Edits merge lists of
// spans, so a cliff that's a million cells tall costs no more than a step.

pub module

import ./brushes { Block, Brush, Coordinate, Point, Range, point }
import ./gravity
import ./overlay { Rule, overlay }
import ./pool { Pool }
import ./runs { Run, air, is_packed }
import ./volumes

// A number from 1 to 255, whose meaning is up to the caller.
pub type Material = runs.Material

// A number of cells along one axis, from 0 to 16,777,215.
pub type Extent = runs.Height

pub type Layer = gravity.Layer
pub type Span = runs.Span
pub type Volumes = volumes.Volumes

// A drop was refused, because of this column. The terrain is as it was.
pub data NoRoom { x: Int, y: Int }

NoRoom is Shown {
  fn text(self) -> Text {
    "there's no room for what was dropped on column ({@x}, {@y})"
  }
}

const origin = point(0, 0, 0)

// A grid of columns. Its cells have 0 <= x < width, 0 <= y < length and 0 <= z < height, with z
// pointing up. Everything outside it reads as air, and edits are clipped to it.
pub type Terrain {
  pub readonly width: Extent,
  pub readonly length: Extent,
  pub readonly height: Extent,
  pool: Pool,

  // Scratch space for a column's new runs, which is kept so that small edits needn't allocate.
  patch: List<Run>,
}
  claim @pool.is_sound()
  claim every index: Int { is_packed(@pool.runs(index)) }

// Makes a terrain that's all air.
pub fn Terrain.new(width: Extent, length: Extent, height: Extent) -> Terrain {
  Terrain { width, length, height, pool: Pool(width * length), patch: [] }
}

// A brush that covers every cell.
pub fn Terrain.bounds(self) -> Block {
  Block { low: origin, high: point(@width, @length, @height) }
}

// What a cell is made of, or none for air.
pub fn Terrain.material_at(self, x: Int, y: Int, z: Int) -> Material? {
  runs.material_at(@column(x, y), z)
}

// The top of the highest solid cell below z, which is where something at z would come to stand.
pub fn Terrain.floor(self, x: Int, y: Int, z: Int) -> Extent? { runs.floor(@column(x, y), z) }

// The bottom of the lowest solid cell at or above z, or none under the open sky.
pub fn Terrain.ceiling(self, x: Int, y: Int, z: Int) -> Extent? { runs.ceiling(@column(x, y), z) }

// The top of a column's highest span, or 0 if it's empty.
pub fn Terrain.surface(self, x: Int, y: Int) -> Extent { runs.top_of(@column(x, y)) }

// A column's spans, from the ground up.
pub fn Terrain.spans(self, x: Int, y: Int) -> List<Span> { runs.spans_of(@column(x, y)) }

// Fills the air inside a brush, and returns how many cells that was. Solid cells stay as they are.
pub fn Terrain.fill(edit self, brush: any Brush, material: Material) -> ignorable Int {
  @apply_brush(brush, material, Rule.filling()).total
}

// Removes the cells inside a brush, apart from protected materials, and returns what it removed.
pub fn Terrain.cut(edit self, brush: any Brush, protected: [Material] = []) -> ignorable Volumes {
  any_material: Material = 1
  @apply_brush(brush, any_material, Rule.cutting(protected))
}

// Changes the solid cells inside a brush to a material, apart from protected ones. Returns what the
// cells that changed used to be.
pub fn Terrain.paint(
  edit self,
  brush: any Brush,
  material: Material,
  protected: [Material] = [],
) -> ignorable Volumes {
  @apply_brush(brush, material, Rule.painting(protected))
}

// Like fill, with the shape and materials of another terrain, whose cell (0, 0, 0) is put at `at`.
pub fn Terrain.union(edit self, other: Terrain, at: Point = origin) -> ignorable Int {
  @apply_terrain(other, at, Rule.filling()).total
}

// Like cut, wherever another terrain is solid.
pub fn Terrain.subtract(
  edit self,
  other: Terrain,
  at: Point = origin,
  protected: [Material] = [],
) -> ignorable Volumes {
  @apply_terrain(other, at, Rule.cutting(protected))
}

// Like paint, with the shape and materials of another terrain.
pub fn Terrain.paint_from(
  edit self,
  other: Terrain,
  at: Point = origin,
  protected: [Material] = [],
) -> ignorable Volumes {
  @apply_terrain(other, at, Rule.painting(protected))
}

// Drops layers from the sky, first to last, on each column that the brush has cells in. Returns the
// number of cells that it added, or fails if any column would pass the terrain's height.
pub fn Terrain.drop_layers(edit self, over: any Brush, layers: [Layer]) -> ignorable Int
    fails NoRoom {
  depth = layers.sum(layer => Int(layer.thickness))
  each_column(over, @width, @length, (x, y, _) => {
    if depth > @height - @surface(x, y) { fail NoRoom { x, y } }
  })

  var added = 0
  each_column(over, @width, @length, (x, y, _) => {
    index = @index_of(x, y)
    from = gravity.pile(@pool.column(index), layers, edit @patch)
    @pool.splice(index, from, @pool.column(index).size, @patch)
    added += depth
  })

  added
}

// Puts another terrain's cell (0, 0, 0) at `at`, and lets all of its spans fall straight down. It
// may start in a cave, or above the terrain's height, and its columns that are off the sides are
// left out. Returns the number of cells that it added. Fails if a span would start inside a solid
// cell or below 0, or would end above the terrain's height.
pub fn Terrain.drop_terrain(edit self, other: Terrain, at: Point) -> ignorable Int fails NoRoom {
  var landed = List<Run>()
  each_shared_column(other, at, @width, @length, (x, y, load) => {
    if not gravity.land(@column(x, y), load, at.z, @height, edit landed) { fail NoRoom { x, y } }
  })

  // Each landing is worked out again, which saves keeping a copy of them all.
  var filled = Volumes()
  rule = Rule.filling()
  each_shared_column(other, at, @width, @length, (x, y, load) => {
    _ = gravity.land(@column(x, y), load, at.z, @height, edit landed)
    if not landed.is_empty() { @apply_stroke(@index_of(x, y), landed, rule, edit filled) }
  })

  filled.total
}

// Lets the loose materials fall straight down until they rest on something, or on the ground. It
// settles the whole of each column that the brush has cells in, so pass the brush of a cut to bring
// down what it undermined. Returns the number of cells that fell.
pub fn Terrain.settle(edit self, over: any Brush, loose: [Material]) -> ignorable Int {
  is_loose = runs.table_of(loose)
  var total = 0
  each_column(over, @width, @length, (x, y, _) => {
    index = @index_of(x, y)
    fallen = gravity.settle(@pool.column(index), is_loose, edit @patch)
    if fallen > 0 { @pool.splice(index, 0, @pool.column(index).size, @patch) }
    total += fallen
  })

  total
}

// The bytes that the columns take, including those that are waiting to be reused.
pub fn Terrain.byte_size(self) -> Size { @pool.byte_size() }

// Gives back the memory that's waiting to be reused. It visits every column, so it's never done
// unasked. A good time is after generating a world.
pub fn Terrain.compact(edit self) {
  @pool.compact()
  @patch = []
}

fn Terrain.column(self, x: Int, y: Int) -> [Run] {
  claim is_packed(result)

  if 0 <= x < @width and 0 <= y < @length { @pool.column(@index_of(x, y)) } else { [] }
}

fn Terrain.index_of(self, x: Int, y: Int) -> Int { y * @width + x }

fn Terrain.apply_brush(edit self, brush: any Brush, material: Material, rule: Rule) -> Volumes {
  var replaced = Volumes()
  each_column(brush, @width, @length, (x, y, heights) => {
    inside = clipped(heights, @height)
    if inside.is_empty() { return }
    stroke = [Run(inside.from, air), Run(inside.to, material)]
    @apply_stroke(@index_of(x, y), stroke[Int(inside.from == 0)..], rule, edit replaced)
  })

  replaced
}

fn Terrain.apply_terrain(edit self, other: Terrain, at: Point, rule: Rule) -> Volumes {
  var replaced = Volumes(), stroke = List<Run>()
  each_shared_column(other, at, @width, @length, (x, y, column) => {
    runs.shift(column, at.z, @height, edit stroke)
    if not stroke.is_empty() { @apply_stroke(@index_of(x, y), stroke, rule, edit replaced) }
  })

  replaced
}

fn Terrain.apply_stroke(edit self, index: Int, stroke: [Run], rule: Rule, edit replaced: Volumes) {
  proved require is_packed(stroke)

  // Edits go row by row, and would otherwise spend much of their time waiting for memory.
  @pool.prefetch(index, stride: @width)

  before = replaced.total
  (from, to) = overlay(@pool.column(index), stroke, rule, edit @patch, edit replaced)
  if replaced.total != before { @pool.splice(index, from, to, @patch) }
}

// Visits each column of a grid in which the brush has cells, at whatever height.
fn each_column<E>(
  brush: any Brush,
  width: Extent,
  length: Extent,
  visit: fn(Coordinate, Coordinate, Range) fails E,
) fails E {
  ys = clipped(brush.y_range(), length)
  for y in ys.from..ys.to {
    xs = clipped(brush.x_range(y), width)
    for x in xs.from..xs.to {
      heights = brush.z_range(x, y)
      if not heights.is_empty() { visit(x, y, heights) }
    }
  }
}

// Visits each column of a grid that another terrain covers, with the other's runs there.
fn each_shared_column<E>(
  other: Terrain,
  at: Point,
  width: Extent,
  length: Extent,
  visit: fn(Coordinate, Coordinate, [Run]) fails E,
) fails E {
  xs = clipped(Range { from: at.x, to: at.x + other.width }, width)
  ys = clipped(Range { from: at.y, to: at.y + other.length }, length)
  for y in ys.from..ys.to {
    for x in xs.from..xs.to {
      visit(x, y, other.pool.column(other.index_of(x - at.x, y - at.y)))
    }
  }
}

fn clipped(range: Range, extent: Extent) -> Range {
  Range { from: max(range.from, 0), to: min(range.to, extent) }
}
