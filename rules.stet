// The words in which the public calls make their claims. None of this is compiled.
part of mountains

// A column's runs, just as they're stored in its line or in the pool.
spec fn Terrain.column(self, x: Int, y: Int) -> [Run] { @grid.runs(x, y) }

spec fn Terrain.cell_at(self, x: Int, y: Int, z: Int) -> u8 { cell(@column(x, y), z) }

spec fn Terrain.has_cell(self, x: Int, y: Int, z: Int) -> Bool {
  0 <= x < @width and 0 <= y < @length and 0 <= z < @height
}

spec fn Terrain.has_size_of(self, other: Terrain) -> Bool {
  @width == other.width and @length == other.length and @height == other.height
}

// The number of solid cells, of `only` one material or of all of them, counted one at a time.
spec fn Terrain.volume(self, only: u8?) -> Int { @grid.volume(only, @length) }

// Whether a brush has cells in a column, at whatever height.
spec fn is_over(brush: any Brush, x: Coordinate, y: Coordinate) -> Bool {
  zs = zs_of(brush, x, y)
  ys_of(brush).has(y) and xs_of(brush, y).has(x) and zs.from < zs.to
}

spec fn is_inside(brush: any Brush, x: Coordinate, y: Coordinate, z: Int) -> Bool {
  is_over(brush, x, y) and zs_of(brush, x, y).has(z)
}

// A material where a brush has a cell, and otherwise air.
spec fn ink_of(brush: any Brush, material: Material, x: Coordinate, y: Coordinate, z: Int) -> u8 {
  if is_inside(brush, x, y, z) { material } else { air }
}

spec type Tool = fill | cut([Material]) | paint([Material])

// What a cell becomes when a shape reaches it.
spec fn Tool.apply(self, was: u8, ink: u8) -> u8 {
  match self {
    :fill => if was == air { ink } else { was }
    :cut(protected) => if is_listed(protected, was) { was } else { air }
    :paint(protected) => if was == air or is_listed(protected, was) { was } else { ink }
  }
}

// The tool has been used on every cell where a shape isn't air, and on no other.
spec fn Terrain.is_drawn_on(
  self,
  before: Terrain,
  tool: Tool,
  shape: fn(Extent, Extent, Extent) -> u8,
) -> Bool {
  @has_size_of(before) and every x in 0..@width, y in 0..@length, z in 0..@height {
    (was, ink) = (before.cell_at(x, y, z), shape(x, y, z))
    @cell_at(x, y, z) == if ink == air { was } else { tool.apply(was, ink) }
  }
}

// The next four say what mustn't happen, whatever the shape is.

spec fn Terrain.has_only_gained(self, before: Terrain) -> Bool {
  every x: Int, y: Int, z: Int {
    before.cell_at(x, y, z) == air or @cell_at(x, y, z) == before.cell_at(x, y, z)
  }
}

spec fn Terrain.has_only_lost(self, before: Terrain, protected: [Material]) -> Bool {
  every x: Int, y: Int, z: Int {
    was = before.cell_at(x, y, z)
    @cell_at(x, y, z) == was or (@cell_at(x, y, z) == air and not is_listed(protected, was))
  }
}

spec fn Terrain.has_lost_exactly(self, before: Terrain, removed: Volumes) -> Bool {
  removed.total == before.volume(none) - @volume(none) and every material: Material {
    removed.of(material) == before.volume(material) - @volume(material)
  }
}

spec fn Terrain.is_only_repainted(self, before: Terrain, protected: [Material]) -> Bool {
  every x: Int, y: Int, z: Int {
    was = before.cell_at(x, y, z)
    @cell_at(x, y, z) == was
      or (was != air and @cell_at(x, y, z) != air and not is_listed(protected, was))
  }
}

// Each cell has the new number of the material that it had before.
spec fn Terrain.is_renumbered(self, before: Terrain, pairs: [(Material, Material)]) -> Bool {
  @has_size_of(before) and every x: Int, y: Int, z: Int {
    @cell_at(x, y, z) == new_number(pairs, before.cell_at(x, y, z))
  }
}

spec fn Terrain.has_solids_of(self, before: Terrain) -> Bool {
  every x: Int, y: Int, z: Int {
    (@cell_at(x, y, z) == air) == (before.cell_at(x, y, z) == air)
  }
}

// Every column has the same solid cells in the same order, and only loose ones have moved. Under
// the brush none of those is left hanging, and elsewhere nothing has changed.
spec fn Terrain.is_settled(self, before: Terrain, over: any Brush, loose: [Material]) -> Bool {
  @has_size_of(before) and every x in 0..@width, y in 0..@length {
    (was, now) = (before.column(x, y), @column(x, y))
    has_same_layers(now, was, table_of(loose))
      and if is_over(over, x, y) { is_at_rest(now, table_of(loose)) } else { now == was }
  }
}

// All of the layers lie in order on each column that's under the brush, and on no other.
spec fn Terrain.has_layers(self, before: Terrain, over: any Brush, layers: [Layer]) -> Bool {
  @has_size_of(before) and every x in 0..@width, y in 0..@length {
    (was, now) = (before.column(x, y), @column(x, y))
    if is_over(over, x, y) { is_piled(now, was, layers) } else { now == was }
  }
}

// Each column has gained all that the other terrain had over it, in order.
spec fn Terrain.has_load(self, before: Terrain, other: Terrain, at: Point) -> Bool {
  @has_size_of(before) and every x in 0..@width, y in 0..@length {
    has_landed(@column(x, y), before.column(x, y), other.column(x - at.x, y - at.y), at.z)
  }
}

// Each cell that's under the other terrain, with its corner at (left, near), is as it is there. No
// other cell has changed.
spec fn Terrain.has_columns_of(
  self,
  before: Terrain,
  other: Terrain,
  left: Int,
  near: Int,
) -> Bool {
  @has_size_of(before) and every x in 0..@width, y in 0..@length, z in 0..@height {
    is_under = 0 <= x - left < other.width and 0 <= y - near < other.length
    @cell_at(x, y, z)
      == if is_under { other.cell_at(x - left, y - near, z) } else { before.cell_at(x, y, z) }
  }
}

spec fn Terrain.cutout(self, left: Int, near: Int, width: Extent, length: Extent) -> Cutout {
  Cutout { grid: @grid, left, near, width, length }
}

// These are the bytes that `save` gives.
spec fn Terrain.is_saved_as(self, bytes: [u8]) -> Bool { @grid.whole().is_saved_as(bytes) }

// It has the height of another terrain, and the cells that that has from (left, near) on.
spec fn Terrain.is_part_of(self, whole: Terrain, left: Int, near: Int) -> Bool {
  @height == whole.height and every x in 0..@width, y in 0..@length, z in 0..@height {
    @cell_at(x, y, z) == whole.cell_at(left + x, near + y, z)
  }
}

spec fn Terrain.is_same_as(self, other: Terrain) -> Bool {
  @has_size_of(other) and @is_part_of(other, 0, 0)
}

spec fn Terrain.has_room_for_layers(
  self,
  over: any Brush,
  layers: [Layer],
  x: Extent,
  y: Extent,
) -> Bool {
  not is_over(over, x, y) or end_of(@column(x, y)) + stacked(layers).size <= @height
}

spec fn Terrain.has_room_for_load(self, other: Terrain, at: Point, x: Extent, y: Extent) -> Bool {
  can_land(@column(x, y), other.column(x - at.x, y - at.y), at.z, @height)
}

// A refusal names the first column that has no room, in order of y and then x.
spec fn Terrain.is_first_full(self, full: NoRoom, has_room: fn(Extent, Extent) -> Bool) -> Bool {
  0 <= full.x < @width
    and 0 <= full.y < @length
    and not has_room(full.x, full.y)
    and every x in 0..@width, y in 0..full.y + 1 { (y == full.y and x >= full.x) or has_room(x, y) }
}

pub proof fn block_is_exact(block: Block, x: Coordinate, y: Coordinate, z: Int) {
  claim is_inside(block, x, y, z)
    == (block.low.x <= x < block.high.x
      and block.low.y <= y < block.high.y
      and block.low.z <= z < block.high.z)
}

pub proof fn ball_is_exact(ball: Ball, x: Coordinate, y: Coordinate, z: Int) {
  spec (dx, dy, dz) = (x - ball.center.x, y - ball.center.y, z - ball.center.z)

  claim is_inside(ball, x, y, z) == (dx * dx + dy * dy + dz * dz <= ball.radius * ball.radius)
}

// What's saved is what's loaded.
pub proof fn save_is_loaded(terrain: Terrain, bytes: [u8], column_limit: Int) {
  require terrain.is_saved_as(bytes)
  claim if Terrain.load(bytes, column_limit) returns loaded { loaded.is_same_as(terrain) }
}

pub proof fn part_is_loaded(
  whole: Terrain,
  x: Coordinate,
  y: Coordinate,
  width: Extent,
  length: Extent,
  bytes: [u8],
  column_limit: Int,
) {
  require whole.cutout(x, y, width, length).is_saved_as(bytes)
  claim if Terrain.load(bytes, column_limit) returns loaded {
    loaded.width == width and loaded.length == length and loaded.is_part_of(whole, x, y)
  }
}

// Terrains can be compared by their saves.
pub proof fn saves_tell_terrains_apart(one: Terrain, other: Terrain, bytes: [u8]) {
  require one.is_saved_as(bytes)
  claim other.is_saved_as(bytes) == one.is_same_as(other)

  if one.is_same_as(other) { part_is_copy(one, other, 0, 0) }
  grid.code_has_one_meaning(one.grid.whole(), other.grid.whole())
}

pub proof fn part_is_saved_like_a_terrain(
  piece: Terrain,
  whole: Terrain,
  x: Coordinate,
  y: Coordinate,
  bytes: [u8],
) {
  require piece.is_part_of(whole, x, y)
  claim whole.cutout(x, y, piece.width, piece.length).is_saved_as(bytes) == piece.is_saved_as(bytes)

  part_is_copy(piece, whole, x, y)
}

// A save that's cut short, has bytes added or has one byte changed is never loaded.
pub proof fn damage_is_refused(terrain: Terrain, saved: [u8], damaged: [u8], column_limit: Int) {
  require terrain.is_saved_as(saved) and damaged != saved
  require damaged.is_prefix_of(saved)
    or saved.is_prefix_of(damaged)
    or any at in 0..min(saved.size, damaged.size) { damaged == saved.with_item_at(at, damaged[at]) }
  claim not (Terrain.load(damaged, column_limit) succeeds)

  if Terrain.load(damaged, column_limit) returns loaded {
    frames.codes_are_far_apart(terrain.grid.whole().contents(), loaded.grid.whole().contents())
  }
}

// A part is saved and loaded, only its columns are edited, and it's put back where it was. `put`
// claims the last of these conditions.
pub proof fn putting_back_undoes_edits(
  before: Terrain,
  piece: Terrain,
  edited: Terrain,
  restored: Terrain,
  left: Coordinate,
  near: Coordinate,
) {
  require piece.is_part_of(before, left, near) and edited.has_size_of(before)
  require every x in 0..before.width, y in 0..before.length, z in 0..before.height {
    (0 <= x - left < piece.width and 0 <= y - near < piece.length)
      or edited.cell_at(x, y, z) == before.cell_at(x, y, z)
  }

  require restored.has_columns_of(edited, piece, left, near)
  claim restored.is_same_as(before)
}
