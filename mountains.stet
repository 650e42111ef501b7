// Tall, diggable terrain, stored as spans of one material in each column. Edits merge lists of
// spans, so a cliff that's a million cells tall costs no more than a step.

pub module

import ./brushes { Block, Brush, Coordinate, Point, Range, point }
import ./gravity
import ./overlay { Rule, changes, changes_are_losses, every_change_counts, overlay, volume }
import ./pool { Pool }
import ./runs { Run, air, are_tidy, cell, is_listed, is_packed, max_height, solids }
import ./volumes

// A number from 1 to 255, whose meaning is up to the caller.
pub type Material = runs.Material

// A number of cells along one axis, from 0 to 16,777,215.
pub type Extent = runs.Height

pub type Layer = gravity.Layer
pub type Span = runs.Span
pub type Volumes = volumes.Volumes

// A drop was refused, because of this column. The terrain is as it was.
pub data NoRoom { x: Int, y: Int }

NoRoom is Shown {
  fn text(self) -> Text {
    "there's no room for what was dropped on column ({@x}, {@y})"
  }
}

const origin = point(0, 0, 0)

// A grid of columns. Its cells have 0 <= x < width, 0 <= y < length and 0 <= z < height, with z
// pointing up. Everything outside it reads as air, and edits are clipped to it.
pub type Terrain {
  pub readonly width: Extent,
  pub readonly length: Extent,
  pub readonly height: Extent,
  pool: Pool,

  // Scratch space for a column's new runs, which is kept so that small edits needn't allocate.
  patch: List<Run>,
}
  claim @pool.is_sound() and @pool.column_count() == @width * @length
  claim every index: Int { is_packed(@pool.runs(index)) }

// Makes a terrain that's all air.
pub fn Terrain.new(width: Extent, length: Extent, height: Extent) -> Terrain {
  Terrain { width, length, height, pool: Pool(width * length), patch: [] }
}

// A brush that covers every cell.
pub fn Terrain.bounds(self) -> Block {
  Block { low: origin, high: point(@width, @length, @height) }
}

// What a cell is made of, or none for air.
pub fn Terrain.material_at(self, x: Int, y: Int, z: Int) -> Material? {
  claim (result else air) == @cell_at(x, y, z)

  runs.material_at(@column(x, y), z)
}

// The top of the highest solid cell below z, which is where something at z would come to stand.
pub fn Terrain.floor(self, x: Int, y: Int, z: Int) -> Extent? {
  claim if result is some(level) { level <= z and @material_at(x, y, level - 1) is not none }
  claim every at: Int {
    if (result else 0) <= at < z { @material_at(x, y, at) is none }
  }

  runs.floor(@column(x, y), z)
}

// The bottom of the lowest solid cell at or above z, or none under the open sky.
pub fn Terrain.ceiling(self, x: Int, y: Int, z: Int) -> Extent? {
  claim if result is some(level) { level >= z and @material_at(x, y, level) is not none }
  claim every at: Int {
    if z <= at < (result else max_height) { @material_at(x, y, at) is none }
  }

  runs.ceiling(@column(x, y), z)
}

// The top of a column's highest span, or 0 if it's empty.
pub fn Terrain.surface(self, x: Int, y: Int) -> Extent { runs.top_of(@column(x, y)) }

// A column's spans, from the ground up.
pub fn Terrain.spans(self, x: Int, y: Int) -> List<Span> {
  claim are_tidy(result)
  claim every z: Int { runs.material_in(result, z) == @cell_at(x, y, z) }

  runs.spans_of(@column(x, y))
}

// Fills the air inside a brush, and returns how many cells that was. Solid cells stay as they are.
pub fn Terrain.fill(edit self, brush: any Brush, material: Material) -> ignorable Int {
  claim @has_only_gained(old self)

  @apply_brush(brush, material, Rule.filling()).total
}

// Removes the cells inside a brush, apart from protected materials, and returns what it removed.
pub fn Terrain.cut(edit self, brush: any Brush, protected: [Material] = []) -> ignorable Volumes {
  claim @has_only_lost(old self, protected)
  claim every only: u8? {
    result.counted(only) == (old self).volume(only) - @volume(only)
  }

  any_material: Material = 1
  @apply_brush(brush, any_material, Rule.cutting(protected))
}

// Changes the solid cells inside a brush to a material, apart from protected ones. Returns what the
// cells that changed used to be.
pub fn Terrain.paint(
  edit self,
  brush: any Brush,
  material: Material,
  protected: [Material] = [],
) -> ignorable Volumes {
  claim @is_only_repainted(old self, protected)

  @apply_brush(brush, material, Rule.painting(protected))
}

// Like fill, with the shape and materials of another terrain, whose cell (0, 0, 0) is put at `at`.
pub fn Terrain.union(edit self, other: Terrain, at: Point = origin) -> ignorable Int {
  claim @has_only_gained(old self)

  @apply_terrain(other, at, Rule.filling()).total
}

// Like cut, wherever another terrain is solid.
pub fn Terrain.subtract(
  edit self,
  other: Terrain,
  at: Point = origin,
  protected: [Material] = [],
) -> ignorable Volumes {
  claim @has_only_lost(old self, protected)
  claim every only: u8? {
    result.counted(only) == (old self).volume(only) - @volume(only)
  }

  @apply_terrain(other, at, Rule.cutting(protected))
}

// Like paint, with the shape and materials of another terrain.
pub fn Terrain.paint_from(
  edit self,
  other: Terrain,
  at: Point = origin,
  protected: [Material] = [],
) -> ignorable Volumes {
  claim @is_only_repainted(old self, protected)

  @apply_terrain(other, at, Rule.painting(protected))
}

// Drops layers from the sky, first to last, on each column that the brush has cells in. Returns the
// number of cells that it added, or fails if any column would pass the terrain's height.
pub fn Terrain.drop_layers(edit self, over: any Brush, layers: [Layer]) -> ignorable Int
    fails NoRoom {
  claim if fails { identical(self, old self) }

  depth = layers.sum(layer => Int(layer.thickness))
  each_column(over, @width, @length, (x, y, _) => {
    if depth > @height - @surface(x, y) { fail NoRoom { x, y } }
  })

  var added = 0
  each_column(over, @width, @length, (x, y, _) => {
    index = @index_of(x, y)
    from = gravity.pile(@pool.column(index), layers, edit @patch)
    @pool.splice(index, from, @pool.column(index).size, @patch)
    added += depth
  })

  added
}

// Puts another terrain's cell (0, 0, 0) at `at`, and lets all of its spans fall straight down. It
// may start in a cave, or above the terrain's height, and its columns that are off the sides are
// left out. Returns the number of cells that it added. Fails if a span would start inside a solid
// cell or below 0, or would end above the terrain's height.
pub fn Terrain.drop_terrain(edit self, other: Terrain, at: Point) -> ignorable Int fails NoRoom {
  claim if fails { identical(self, old self) }

  var landed = List<Run>()
  each_shared_column(other, at, @width, @length, (x, y, load) => {
    if not gravity.land(@column(x, y), load, at.z, @height, edit landed) { fail NoRoom { x, y } }
  })

  // Each landing is worked out again, which saves keeping a copy of them all.
  var filled = Volumes()
  rule = Rule.filling()
  each_shared_column(other, at, @width, @length, (x, y, load) => {
    _ = gravity.land(@column(x, y), load, at.z, @height, edit landed)
    if not landed.is_empty() { @apply_stroke(@index_of(x, y), landed, rule, edit filled) }
  })

  filled.total
}

// Lets the loose materials fall straight down until they rest on something, or on the ground. It
// settles the whole of each column that the brush has cells in, so pass the brush of a cut to bring
// down what it undermined. Returns the number of cells that fell.
pub fn Terrain.settle(edit self, over: any Brush, loose: [Material]) -> ignorable Int {
  // Every column has the same solid cells in the same order, and only loose ones have moved.
  claim every x: Int, y: Int { solids(@runs_at(x, y)) == solids((old self).runs_at(x, y)) }
  claim every x: Int, y: Int, z: Int {
    was = (old self).cell_at(x, y, z)
    was == air or is_listed(loose, was) or @cell_at(x, y, z) == was
  }

  is_loose = runs.table_of(loose)
  var total = 0
  each_column(over, @width, @length, (x, y, _) => {
    invariant every index: Int { solids(@pool.runs(index)) == solids((old @pool).runs(index)) }
    invariant every index: Int, z: Int {
      gravity.fixed_cell(@pool.runs(index), is_loose, z)
        == gravity.fixed_cell((old @pool).runs(index), is_loose, z)
    }

    index = @index_of(x, y)
    fallen = gravity.settle(@pool.column(index), is_loose, edit @patch)
    if fallen > 0 { @pool.splice(index, 0, @pool.column(index).size, @patch) }
    total += fallen
  })

  total
}

// The bytes that the columns take, including those that are waiting to be reused.
pub fn Terrain.byte_size(self) -> Size { @pool.byte_size() }

// Gives back the memory that's waiting to be reused. It visits every column, so it's never done
// unasked. A good time is after generating a world.
pub fn Terrain.compact(edit self) {
  claim every x: Int, y: Int { @runs_at(x, y) == (old self).runs_at(x, y) }

  @pool.compact()
  @patch = []
}

fn Terrain.column(self, x: Int, y: Int) -> [Run] {
  claim is_packed(result) and result == @runs_at(x, y)

  if 0 <= x < @width and 0 <= y < @length { @pool.column(@index_of(x, y)) } else { [] }
}

fn Terrain.index_of(self, x: Int, y: Int) -> Int { y * @width + x }

fn Terrain.apply_brush(edit self, brush: any Brush, material: Material, rule: Rule) -> Volumes {
  claim @follows(old self, rule, result)

  var replaced = Volumes()
  each_column(brush, @width, @length, (x, y, heights) => {
    invariant @follows(old self, rule, replaced)

    inside = clipped(heights, @height)
    if inside.is_empty() { return }
    stroke = [Run(inside.from, air), Run(inside.to, material)]
    @apply_stroke(@index_of(x, y), stroke[Int(inside.from == 0)..], rule, edit replaced)
  })

  replaced
}

fn Terrain.apply_terrain(edit self, other: Terrain, at: Point, rule: Rule) -> Volumes {
  claim @follows(old self, rule, result)

  var replaced = Volumes(), stroke = List<Run>()
  each_shared_column(other, at, @width, @length, (x, y, column) => {
    invariant @follows(old self, rule, replaced)

    runs.shift(column, at.z, @height, edit stroke)
    if not stroke.is_empty() { @apply_stroke(@index_of(x, y), stroke, rule, edit replaced) }
  })

  replaced
}

fn Terrain.apply_stroke(edit self, index: Int, stroke: [Run], rule: Rule, edit replaced: Volumes) {
  proved require is_packed(stroke)
  claim every z: Int {
    cell(@pool.runs(index), z) == rule.apply(cell((old @pool).runs(index), z), cell(stroke, z))
  }

  claim every other: Int {
    other == index or @pool.runs(other) == (old @pool).runs(other)
  }

  claim if rule.erases {
    every only: u8? {
      replaced.counted(only) + @volume(only)
        == (old replaced).counted(only) + (old self).volume(only)
    }
  }

  // Edits go row by row, and would otherwise spend much of their time waiting for memory.
  @pool.prefetch(index, stride: @width)

  before = replaced.total
  (from, to) = overlay(@pool.column(index), stroke, rule, edit @patch, edit replaced)
  if replaced.total != before { @pool.splice(index, from, to, @patch) }

  spec was = (old @pool).runs(index)
  proof every_change_counts(was, stroke, rule, max_height)
  prove every only: u8? {
    if rule.erases {
      changes(was, stroke, rule, only, max_height)
        == volume(was, only, max_height) - volume(@pool.runs(index), only, max_height)
    }
  } by {
    changes_are_losses(was, @pool.runs(index), stroke, rule, only, max_height)
  }

  proof one_column_changed(old @pool, @pool, index, @pool.column_count())
}

// Visits each column of a grid in which the brush has cells, at whatever height.
fn each_column<E>(
  brush: any Brush,
  width: Extent,
  length: Extent,
  visit: fn(Coordinate, Coordinate, Range) fails E,
) fails E {
  ys = clipped(brush.y_range(), length)
  for y in ys.from..ys.to {
    xs = clipped(brush.x_range(y), width)
    for x in xs.from..xs.to {
      heights = brush.z_range(x, y)
      if not heights.is_empty() { visit(x, y, heights) }
    }
  }
}

// Visits each column of a grid that another terrain covers, with the other's runs there.
fn each_shared_column<E>(
  other: Terrain,
  at: Point,
  width: Extent,
  length: Extent,
  visit: fn(Coordinate, Coordinate, [Run]) fails E,
) fails E {
  xs = clipped(Range { from: at.x, to: at.x + other.width }, width)
  ys = clipped(Range { from: at.y, to: at.y + other.length }, length)
  for y in ys.from..ys.to {
    for x in xs.from..xs.to {
      visit(x, y, other.pool.column(other.index_of(x - at.x, y - at.y)))
    }
  }
}

fn clipped(range: Range, extent: Extent) -> Range {
  Range { from: max(range.from, 0), to: min(range.to, extent) }
}

// Claims are written in terms of these definitions, which are never compiled.

spec fn Terrain.runs_at(self, x: Int, y: Int) -> [Run] {
  if 0 <= x < @width and 0 <= y < @length { @pool.runs(y * @width + x) } else { [] }
}

spec fn Terrain.cell_at(self, x: Int, y: Int, z: Int) -> u8 { cell(@runs_at(x, y), z) }

// The number of solid cells, of `only` one material or of all of them.
spec fn Terrain.volume(self, only: u8?) -> Int { volume_of(@pool, only, @pool.column_count()) }

spec fn volume_of(pool: Pool, only: u8?, count: Int) -> Int {
  if count <= 0 { return 0 }
  volume_of(pool, only, count - 1) + volume(pool.runs(count - 1), only, max_height)
}

spec fn Terrain.has_only_gained(self, before: Terrain) -> Bool {
  every x: Int, y: Int, z: Int {
    before.cell_at(x, y, z) == air or @cell_at(x, y, z) == before.cell_at(x, y, z)
  }
}

spec fn Terrain.has_only_lost(self, before: Terrain, protected: [Material]) -> Bool {
  every x: Int, y: Int, z: Int {
    was = before.cell_at(x, y, z)
    @cell_at(x, y, z) == was or (@cell_at(x, y, z) == air and not is_listed(protected, was))
  }
}

spec fn Terrain.is_only_repainted(self, before: Terrain, protected: [Material]) -> Bool {
  every x: Int, y: Int, z: Int {
    was = before.cell_at(x, y, z)
    @cell_at(x, y, z) == was
      or (was != air and @cell_at(x, y, z) != air and not is_listed(protected, was))
  }
}

// Only cells that the rule doesn't spare have changed. If it cuts, they're gone, and were counted.
spec fn Terrain.follows(self, before: Terrain, rule: Rule, replaced: Volumes) -> Bool {
  (every index: Int, z: Int {
    rule.allows(cell(before.pool.runs(index), z), cell(@pool.runs(index), z))
  })
    and if rule.erases {
      every only: u8? {
        replaced.counted(only) == before.volume(only) - @volume(only)
      }
    }
}

proof fn one_column_changed(before: Pool, after: Pool, index: Int, count: Int) {
  require every other: Int { other == index or after.runs(other) == before.runs(other) }
  claim every only: u8? {
    volume_of(before, only, count) - volume_of(after, only, count)
      == if 0 <= index < count {
        volume(before.runs(index), only, max_height) - volume(after.runs(index), only, max_height)
      } else {
        0
      }
  }

  decreases count

  if count > 0 { one_column_changed(before, after, index, count - 1) }
}
