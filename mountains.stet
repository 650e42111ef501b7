// Tall, diggable terrain, stored as spans of one material in each column. Edits merge lists of
// spans, so what a cliff costs depends on its spans and not on its cells.

pub module

part rules, proofs/mountains

import ./brushes { Ball, Block, Brush, Coordinate, Point, point }
import ./brushing { Brushing }
import ./coverage { xs_of, ys_of, zs_of }
import ./edits { Edit }
import ./frames { most_columns }
import ./gravity { can_land, has_landed, has_same_layers, is_at_rest, is_piled, stacked }
import ./grid { Cutout, Grid, Placed }
import ./landing { Landing }
import ./numbering { Numbering, new_number }
import ./pens { Cutter, Filler, Painter, Pen }
import ./piling { Piling }
import ./queries { Ceiling, Floor, MaterialAt, Query, Spans }
import ./runs {
  Run, air, are_tidy, cell, end_of, is_ceiling, is_floor, is_listed, is_packed, table_of,
}
import ./settling { Settling }
import ./stamping { Stamping }
import ./save_errors
import ./volumes

// A number from 1 to 255, whose meaning is up to the caller.
pub type Material = runs.Material

// A number of cells along one axis, from 0 to 16,777,215.
pub type Extent = runs.Height

pub type Layer = gravity.Layer
pub type SaveError = save_errors.SaveError
pub type Span = runs.Span
pub type Volumes = volumes.Volumes

// A drop was refused, because of this column. The terrain is as it was.
pub data NoRoom { x: Int, y: Int }

NoRoom is Shown {
  fn text(self) -> Text {
    "there's no room for what was dropped on column ({@x}, {@y})"
  }
}

const origin = point(0, 0, 0)

// A shape is drawn in some material, since air marks the cells that it doesn't reach. A cut puts
// none of it in the terrain, so any would do.
const cutting_ink: Material = 1

// A grid of columns. Its cells have 0 <= x < width, 0 <= y < length and 0 <= z < height, with z
// pointing up. Everything outside it reads as air, and edits are clipped to it.
pub type Terrain {
  pub readonly width: Extent,
  pub readonly length: Extent,
  pub readonly height: Extent,
  grid: Grid,
}
  claim @grid.width == @width and @grid.length == @length and @grid.height == @height
  claim @width * @length <= 1 << 32

  // As they're stored, no run is empty or overlaps another, and no two that touch are alike.
  claim every x: Int, y: Int { is_packed(@column(x, y)) }
  claim every x: Int, y: Int, z: Int { @has_cell(x, y, z) or @cell_at(x, y, z) == air }

// Makes a terrain that's all air. It may have up to 2^32 columns, such as 65,536 x 65,536. For a
// size that may be larger, use `Terrain.of`.
pub fn Terrain.new(width: Extent, length: Extent, height: Extent) -> Terrain {
  require width * length <= most_columns
  claim never panics
  claim result.width == width and result.length == length and result.height == height
  claim every x: Int, y: Int, z: Int { result.cell_at(x, y, z) == air }

  Terrain { width, length, height, grid: Grid(width, length, height) }
}

// The same for any three numbers, such as a player's. It's none if one of them isn't an Extent, or
// if there would be more than 2^32 columns.
pub fn Terrain.of(width: Int, length: Int, height: Int) -> Terrain? {
  claim never panics
  claim (result is not none)
    == ([width, length, height].all(side => 0 <= side < 1 << 24) and width * length <= 1 << 32)
  claim if result is some(made) {
    made.width == width
      and made.length == length
      and made.height == height
      and every x: Int, y: Int, z: Int { made.cell_at(x, y, z) == air }
  }

  (across, along, up) = (try Extent.of(width), try Extent.of(length), try Extent.of(height))
  if across * along > most_columns { return none }
  Terrain(across, along, up)
}

// A brush that covers every cell.
pub fn Terrain.bounds(self) -> Block {
  claim every x: Coordinate, y: Coordinate, z: Int {
    is_inside(result, x, y, z) == @has_cell(x, y, z)
  }

  Block { low: origin, high: point(@width, @length, @height) }
}

// What a cell is made of, or none for air.
pub fn Terrain.material_at(self, x: Int, y: Int, z: Int) -> Material? {
  claim never panics
  claim (result else air) == @cell_at(x, y, z)

  @search(x, y, MaterialAt { z })
}

// The top of the highest solid cell below z, which is where something at z would come to stand.
pub fn Terrain.floor(self, x: Int, y: Int, z: Int) -> Extent? {
  claim never panics
  claim is_floor(@column(x, y), z, result)
  claim (result == z) == (@cell_at(x, y, z - 1) != air)

  if z > 0 and @grid.outline_at(x, y, z - 1) is some(outline) { return outline.floor(z) }
  @search(x, y, Floor { z })
}

// The bottom of the lowest solid cell at or above z, or none under the open sky.
pub fn Terrain.ceiling(self, x: Int, y: Int, z: Int) -> Extent? {
  claim never panics
  claim is_ceiling(@column(x, y), z, result)
  claim (result == z) == (@cell_at(x, y, z) != air)

  if @grid.outline_at(x, y, z) is some(outline) { return outline.ceiling(z) }
  @search(x, y, Ceiling { z })
}

// The top of a column's highest span, or 0 if it's empty.
pub fn Terrain.surface(self, x: Int, y: Int) -> Extent {
  claim never panics
  claim result == 0 or @cell_at(x, y, result - 1) != air
  claim every z: Int { z < result or @cell_at(x, y, z) == air }

  @grid.surface(x, y)
}

// A column's spans, from the ground up.
pub fn Terrain.spans(self, x: Int, y: Int) -> List<Span> {
  claim never panics
  claim are_tidy(result)
  claim every z: Int { runs.material_in(result, z) == @cell_at(x, y, z) }

  proof runs.spans_match(@column(x, y), @column(x, y).size)
  @search(x, y, Spans {})
}

// Fills the air inside a brush, and returns how many cells that was. Solid cells stay as they are.
pub fn Terrain.fill(edit self, brush: any Brush, material: Material) -> ignorable Int {
  claim @is_drawn_on(old self, :fill, (x, y, z) => ink_of(brush, material, x, y, z))
  claim @has_only_gained(old self) and result == @volume(none) - (old self).volume(none)

  job = Brushing { brush, pen: Filler(), material, height: @height }
  added = @apply_and_count(job)
  proof brushed(old self, self, job)
  added
}

// Removes the cells inside a brush, apart from protected materials, and returns what it removed.
pub fn Terrain.cut(edit self, brush: any Brush, protected: [Material] = []) -> ignorable Volumes {
  claim @is_drawn_on(old self, :cut(protected), (x, y, z) => ink_of(brush, 1, x, y, z))
  claim @has_only_lost(old self, protected) and @has_lost_exactly(old self, result)

  job = Brushing { brush, pen: Cutter(protected), material: cutting_ink, height: @height }
  changed = @apply(job)
  proof brushed(old self, self, job)
  changed
}

// Changes the solid cells inside a brush to a material, apart from protected ones. Returns what the
// cells that changed used to be.
pub fn Terrain.paint(
  edit self,
  brush: any Brush,
  material: Material,
  protected: [Material] = [],
) -> ignorable Volumes {
  claim @is_drawn_on(old self, :paint(protected), (x, y, z) => ink_of(brush, material, x, y, z))
  claim @is_only_repainted(old self, protected)

  job = Brushing { brush, pen: Painter(protected), material, height: @height }
  changed = @apply(job)
  proof brushed(old self, self, job)
  changed
}

// Gives materials other numbers, in the whole terrain. Each pair is an old material and a new one.
// They apply all at once, so [(1, 2), (2, 1)] is a swap, and of those with the same old material,
// the last counts. Returns what the cells that changed used to be.
pub fn Terrain.renumber(edit self, pairs: [(Material, Material)]) -> ignorable Volumes {
  claim @is_renumbered(old self, pairs) and @has_solids_of(old self)
  claim result.adds_up() and every material: Material {
    is_changed = new_number(pairs, material) != material
    result.of(material) == if is_changed { (old self).volume(material) } else { 0 }
  }

  @grid.renumber(Numbering(pairs))
}

// Like fill, with the shape and materials of another terrain, whose cell (0, 0, 0) is put at `at`.
pub fn Terrain.union(edit self, other: Terrain, at: Point = origin) -> ignorable Int {
  claim @is_drawn_on(old self, :fill, (x, y, z) => other.cell_at(x - at.x, y - at.y, z - at.z))
  claim @has_only_gained(old self) and result == @volume(none) - (old self).volume(none)

  job = Stamping { stamp: other.placed(at), pen: Filler(), height: @height }
  added = @apply_and_count(job)
  proof stamped(old self, self, job)
  added
}

// Like cut, wherever another terrain is solid.
pub fn Terrain.subtract(
  edit self,
  other: Terrain,
  at: Point = origin,
  protected: [Material] = [],
) -> ignorable Volumes {
  claim @is_drawn_on(
    old self,
    :cut(protected),
    (x, y, z) => other.cell_at(x - at.x, y - at.y, z - at.z),
  )
  claim @has_only_lost(old self, protected) and @has_lost_exactly(old self, result)

  job = Stamping { stamp: other.placed(at), pen: Cutter(protected), height: @height }
  changed = @apply(job)
  proof stamped(old self, self, job)
  changed
}

// Like paint, with the shape and materials of another terrain.
pub fn Terrain.paint_from(
  edit self,
  other: Terrain,
  at: Point = origin,
  protected: [Material] = [],
) -> ignorable Volumes {
  claim @is_drawn_on(
    old self,
    :paint(protected),
    (x, y, z) => other.cell_at(x - at.x, y - at.y, z - at.z),
  )
  claim @is_only_repainted(old self, protected)

  job = Stamping { stamp: other.placed(at), pen: Painter(protected), height: @height }
  changed = @apply(job)
  proof stamped(old self, self, job)
  changed
}

// Puts another terrain's column (0, 0) at (x, y), and makes each column under it the same as the
// other's, air included. Nothing is protected, and nothing falls. Returns the number of cells that
// changed.
pub fn Terrain.put(edit self, other: Terrain, x: Coordinate, y: Coordinate) -> ignorable Int {
  claim @has_columns_of(old self, other, x, y)

  @grid.put(other.placed(point(x, y, 0)))
}

// Drops layers from the sky, first to last, on each column that the brush has cells in. Returns the
// number of cells that it added, or fails if any column would pass the terrain's height.
pub fn Terrain.drop_layers(edit self, over: any Brush, layers: [Layer]) -> ignorable Int
    fails NoRoom {
  claim if fails { identical(self, old self) }
  claim if fails NoRoom(full) {
    @is_first_full(full, (x, y) => @has_room_for_layers(over, layers, x, y))
  }

  claim if succeeds {
    every x in 0..@width, y in 0..@length { (old self).has_room_for_layers(over, layers, x, y) }
  }

  claim if succeeds {
    @has_layers(old self, over, layers) and result == @volume(none) - (old self).volume(none)
  }

  job = Piling.of(over, layers, @height) else return 0
  if @grid.first_misfit(job) is some(place) { fail NoRoom { x: place.x, y: place.y } }
  @apply_and_count(job)
}

// Puts another terrain's cell (0, 0, 0) at `at`, and lets all of its spans fall straight down. It
// may start in a cave, or above the terrain's height, and its columns that are off the sides are
// left out. Returns the number of cells that it added. Fails if a span would start inside a solid
// cell or below 0, or would end above the terrain's height.
pub fn Terrain.drop_terrain(edit self, other: Terrain, at: Point) -> ignorable Int fails NoRoom {
  claim if fails { identical(self, old self) }
  claim if fails NoRoom(full) {
    @is_first_full(full, (x, y) => @has_room_for_load(other, at, x, y))
  }

  claim if succeeds {
    every x in 0..@width, y in 0..@length { (old self).has_room_for_load(other, at, x, y) }
  }

  claim if succeeds {
    @has_load(old self, other, at) and result == @volume(none) - (old self).volume(none)
  }

  job = Landing { load: other.placed(at), pen: Filler(), height: @height }
  proof fits_if_it_can_land(self, job)
  if @grid.first_misfit(job) is some(place) { fail NoRoom { x: place.x, y: place.y } }
  added = @apply_and_count(job)
  proof landed(old self, self, job)
  added
}

// Lets the loose materials fall straight down until they rest on something, or on the ground. It
// settles the whole of each column that the brush has cells in, so pass the brush of a cut to bring
// down what it undermined. Returns the number of cells that fell.
pub fn Terrain.settle(edit self, over: any Brush, loose: [Material]) -> ignorable Int {
  claim @is_settled(old self, over, loose)

  @apply_and_count(Settling(over, loose, @height))
}

// Bytes that depend only on the terrain's size and cells. docs/format.md has their format. It never
// fails, but it's declared to, so that a game which catches its failure still compiles.
pub fn Terrain.save(self) -> List<u8> fails SaveError {
  claim succeeds and @is_saved_as(result)

  @save_part(0, 0, @width, @length)
}

// The save of a terrain of this width and length, and of the same height, whose column (0, 0) is
// this one's (x, y). Its columns that are outside this terrain are empty.
pub fn Terrain.save_part(
  self,
  x: Coordinate,
  y: Coordinate,
  width: Extent,
  length: Extent,
) -> List<u8> fails SaveError {
  claim if width * length > 1 << 32 {
    fails :too_large
  } else {
    succeeds and @cutout(x, y, width, length).is_saved_as(result)
  }

  grid.save(@placed(point(-x, -y, 0)), width, length)
}

// Makes the terrain that was saved. The bytes may come from anywhere, since it refuses any that
// saving couldn't have given. A few of them can describe a world that's costly to edit, so for a
// stranger's, give the most columns that you'll take. A limit of over 2^32 counts as 2^32.
pub fn Terrain.load(bytes: [u8], column_limit: Int = most_columns) -> Terrain fails SaveError {
  claim if succeeds { result.is_saved_as(bytes) }
  claim if succeeds { result.width * result.length <= column_limit }

  // It takes a save of over 4 GiB to overfill a pool.
  claim every cutout: Cutout {
    if cutout.is_saved_as(bytes) {
      if succeeds {
        result.grid.is_copy_of(cutout)
      } else {
        cutout.width * cutout.length > column_limit or bytes.size > 1 << 32
      }
    }
  }

  loaded = Grid.load(bytes, column_limit)
  Terrain { width: loaded.width, length: loaded.length, height: loaded.height, grid: loaded }
}

// The bytes that the ground in use takes, and those that are waiting to be reused.
pub fn Terrain.byte_size(self) -> Size { @grid.byte_size() }

// Gives back the memory that's waiting to be reused, and that of ground that has been emptied. It
// copies every column in use, so it's never done unasked. A good time is after generating a world.
pub fn Terrain.compact(edit self) {
  claim @has_size_of(old self) and every x: Int, y: Int { @column(x, y) == (old self).column(x, y) }

  @grid.compact()
}

simd fn Terrain.search<Q: Query>(self, x: Int, y: Int, query: Q) -> Q.Answer {
  claim query.is_answer(@column(x, y), result)

  @grid.ask(x, y, query)
}

fn Terrain.placed(self, at: Point) -> Placed { Placed { grid: @grid, at } }

// Makes an edit, and returns what the solid cells that changed used to be.
inline fn Terrain.apply(edit self, job: any Edit) -> Volumes {
  proved require @grid.has_room_for(job)
  claim @has_size_of(old self) and @grid.has_followed(old @grid, job)
  claim every only: u8? {
    if only != air and job.keeps(only) {
      result.counted(only) == (old self).volume(only) - @volume(only)
    }
  }

  var changed = Volumes()
  @grid.sweep(job, edit changed)
  changed.forget_air()
  changed
}

// Makes an edit that only fills or moves cells, and returns how many.
fn Terrain.apply_and_count(edit self, job: any Edit) -> Int {
  proved require @grid.has_room_for(job)
  claim @has_size_of(old self) and @grid.has_followed(old @grid, job)
  claim if job.keeps(air) { result == @volume(none) - (old self).volume(none) }

  var changed = Volumes()
  @grid.sweep(job, edit changed)
  changed.of_air()
}
