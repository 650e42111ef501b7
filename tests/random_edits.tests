// Makes the same random edits to a terrain and to its plain version.
import mountains { Layer, Material, NoRoom, Terrain, Volumes }
import random { Rng }
import mountains/brushes { Ball, Block, Point, Tunnel, point }
import ./format { plain_save }
import ./model { Cell, Model, bedrock }
import ./shapes { Comb, Shape, raised }

// With few materials, spans often touch one of their own kind.
const materials: List<Material> = [1, 2, 3, 255]

type Edit =
  | fill
  | cut
  | paint
  | union
  | subtract
  | paint_from
  | settle
  | drop_layers
  | drop_terrain
  | put
  | renumber
  | compact
  | reload

// The model has the cells of the terrain from `base` up, and edits are raised by that much.
type Pair { terrain: Terrain, model: Model, base: Int }

fn Pair.new(width: Int, length: Int, height: Int, base: Int = 0) -> Pair {
  var terrain = Terrain(width, length, base + height)
  if base > 0 {
    terrain.fill(Block { low: point(0, 0, 0), high: point(width, length, base) }, bedrock)
  }

  Pair { terrain, model: Model(width, length, height), base }
}

fn any_material(edit rng: Rng) -> Material { materials[rng.below(materials.size)] }

fn some_materials(edit rng: Rng) -> List<Material> { materials.filter(_ => rng.below(3) == 0) }

fn bytes_of(chosen: [Material]) -> List<u8> { chosen.map(material => u8(material)) }

fn any_point(edit rng: Rng, model: Model) -> Point {
  point(
    rng.below(model.width + 1) - 1,
    rng.below(model.length + 1) - 1,
    rng.below(model.height + 4) - 3,
  )
}

// Most blocks are thin, so that columns get many spans. Some are empty, or reach outside, and some
// cover nearly every column.
fn any_block(edit rng: Rng, model: Model) -> Block {
  low = any_point(edit rng, model)
  top = low.z + if rng.below(5) == 0 { rng.below(model.height + 8) } else { rng.below(5) - 1 }
  if rng.below(3) == 0 {
    return Block { low: point(rng.below(3) - 1, rng.below(3) - 1, low.z), high: point(99, 99, top) }
  }

  Block { low, high: point(low.x + rng.below(6), low.y + rng.below(6), top) }
}

fn any_shape(edit rng: Rng, model: Model) -> Shape {
  start = any_point(edit rng, model)
  match rng.below(8) {
    0 => :ball(Ball { center: start, radius: rng.below(2 + model.width / 2) })
    1 => :tunnel(Tunnel { start, end: any_point(edit rng, model), radius: rng.below(4) })
    2 => :comb(Comb { block: any_block(edit rng, model) })
    else => :block(any_block(edit rng, model))
  }
}

// Another terrain, which may be taller than the one it's put in, and hang over any of its sides.
type Placed { pair: Pair, at: Point }

fn any_placed(edit rng: Rng, model: Model, base: Int = 0) -> Placed {
  var pair = Pair(
    model.width + 1 - rng.below(min(model.width + 1, 8)),
    model.length + 1 - rng.below(min(model.length + 1, 4)),
    min(1 + rng.below(model.height + 6), 16_777_215 - base),
    base,
  )

  for _ in 0..rng.below(12) { pair.change(edit rng, :fill) }
  lift = rng.below(model.height * 5 / 3) - model.height / 2
  Placed { pair, at: point(rng.below(5) - 2, rng.below(4) - 2, lift) }
}

fn Placed.material_at(self, cell: Cell) -> u8 {
  @pair.model.at(Cell { x: cell.x - @at.x, y: cell.y - @at.y, z: cell.z - @at.z })
}

// Its solid cells that are over the model's columns, at whatever height.
fn Placed.load(self, model: Model) -> List<(Cell, u8)> {
  @pair.model.places()
    .map(cell => Cell { x: cell.x + @at.x, y: cell.y + @at.y, z: cell.z + @at.z })
    .filter(cell => model.has(Cell { ..cell, z: 0 }) and @material_at(cell) != 0)
    .map(cell => (cell, @material_at(cell)))
}

// The cells of layers that are held in the sky, over a shape.
fn load_of(layers: [Layer], shape: Shape, model: Model) -> List<(Cell, u8)> {
  stack = layers.flat_map(layer => List.filled(layer.thickness, u8(layer.material)))
  model.places()
    .filter(cell => cell.z == 0 and shape.is_over(cell.x, cell.y))
    .flat_map(cell => List.filled_by(stack.size, i => (Cell { ..cell, z: 99 + i }, stack[i])))
}

fn expect_volumes(volumes: Volumes, cells: [u8]) {
  expect volumes.total == cells.size
  for material in materials {
    expect volumes.of(material) == cells.count(was => was == material)
  }
}

// How a drop ended: the number of cells that it added, or the column that had no room.
type Outcome = added(Int) | refused(NoRoom)

fn outcome_of(drop: fn() -> Int fails NoRoom) -> Outcome {
  Outcome.added(drop()) catch NoRoom(column) { :refused(column) }
}

fn Pair.change(edit self, edit rng: Rng, kind: Edit) {
  shape = any_shape(edit rng, @model)
  brush = shape.raised(@base)
  material = any_material(edit rng)
  chosen = some_materials(edit rng)
  protected = chosen + [bedrock]
  match kind {
    :fill => {
      filled = @model.fill(cell => if shape.has(cell) { material } else { 0 })
      expect @terrain.fill(brush, material) == filled.size
    }
    :cut => {
      removed = @model.cut(bytes_of(chosen), cell => u8(shape.has(cell)))
      expect_volumes(@terrain.cut(brush, protected), removed)
    }
    :paint => {
      covered = @model.paint(bytes_of(chosen), cell => if shape.has(cell) { material } else { 0 })
      expect_volumes(@terrain.paint(brush, material, protected), covered)
    }
    :union => {
      other = any_placed(edit rng, @model)
      filled = @model.fill(cell => other.material_at(cell))
      expect @terrain.union(other.pair.terrain, raised(other.at, @base)) == filled.size
    }
    :subtract => {
      other = any_placed(edit rng, @model)
      removed = @model.cut(bytes_of(chosen), cell => other.material_at(cell))
      at = raised(other.at, @base)
      expect_volumes(@terrain.subtract(other.pair.terrain, at, protected), removed)
    }
    :paint_from => {
      other = any_placed(edit rng, @model)
      covered = @model.paint(bytes_of(chosen), cell => other.material_at(cell))
      at = raised(other.at, @base)
      expect_volumes(@terrain.paint_from(other.pair.terrain, at, protected), covered)
    }
    :settle => {
      fallen = @model.settle(bytes_of(chosen), (x, y) => shape.is_over(x, y))
      expect @terrain.settle(brush, loose: chosen) == fallen
    }
    :drop_layers => {
      layers = List.filled_by(rng.below(4), _ => {
        Layer { material: any_material(edit rng), thickness: rng.below(3) }
      })

      load = load_of(layers, shape, @model)
      expected = outcome_of(() => @model.drop(load))
      expect outcome_of(() => @terrain.drop_layers(brush, layers)) == expected
    }
    :drop_terrain => {
      other = any_placed(edit rng, @model)
      (load, at) = (other.load(@model), raised(other.at, @base))
      expected = outcome_of(() => @model.drop(load))
      expect outcome_of(() => @terrain.drop_terrain(other.pair.terrain, at)) == expected
    }
    :put => {
      other = any_placed(edit rng, @model, @base)
      changed = @model.put(other.pair.model, other.at.x, other.at.y)
      expect @terrain.put(other.pair.terrain, other.at.x, other.at.y) == changed.size
    }
    :renumber => {
      pairs = List.filled_by(rng.below(5), _ => (any_material(edit rng), any_material(edit rng)))
      expect_volumes(@terrain.renumber(pairs), @model.renumber(pairs))
    }
    :compact => @terrain.compact()
    :reload => @terrain = Terrain.load(@terrain.save())
  }
}

fn expect_agreement(take start: Pair, seed: u64, edit_count: Int) {
  var rng = random.new(seed), pair = start
  for _ in 0..edit_count {
    kind = if rng.below(3) == 0 { Edit.fill } else { Edit.all[rng.below(Edit.all.size)] }
    pair.change(edit rng, kind)
    pair.model.expect_same_spans(pair.terrain)
  }

  pair.model.expect_same_answers(pair.terrain)
  pair.expect_plain_saves(edit rng)
}

// The part may hang over any of the sides.
fn Pair.expect_plain_saves(self, edit rng: Rng) {
  (width, length, height) = (@model.width, @model.length, @terrain.height)
  expect @terrain.save() == plain_save(width, length, height, (x, y) => @model.spans(x, y, @base))

  corner = point(rng.below(width + 4) - 3, rng.below(length + 20) - 19, 0)
  (across, along) = (rng.below(width + 4), rng.below(length + 20))
  expect @terrain.save_part(corner.x, corner.y, across, along)
    == plain_save(across, along, height, (x, y) => @model.spans(corner.x + x, corner.y + y, @base))
}

test "a terrain agrees with a grid of cells after every edit" (seed: u64) {
  expect_agreement(Pair(3, 2, 24), seed, 60)
}

// Its rows are longer than a piece, some bands have two of them, and large edits are shared.
test "a wide terrain agrees with a grid of cells" (seed: u64) {
  set_time_limit(120s)
  expect_agreement(Pair(50, 18, 12), seed, 16)
}

test "columns that are too long for any line agree with a grid of cells" (seed: u64) {
  var pair = Pair(3, 2, 60)
  stripe(edit pair, 44)
  expect_agreement(pair, seed, 30)
}

// The first is the greatest height that has lines, and the second is the least that has none.
test "the top of a tall terrain agrees with a grid of cells" (seed: u64) {
  height = each(65_279, 65_280, 16_777_215)
  expect_agreement(Pair(3, 2, 24, base: height - 24), seed, 30)
}

test "a terrain that's full to its top has only air above it" {
  height = each(65_278, 65_279, 65_280, 65_281, 65_535, 65_536, 16_777_215)
  var pair = Pair(2, 1, 30, base: height - 30)

  // These give it each size of line, and a column that's spilled from the longest.
  stripe(edit pair, each(0, 6, 14, 28))
  if each(false, true) { pair.terrain.compact() }
  _ = pair.model.fill(_ => 3)
  pair.terrain.fill(Block { low: point(0, 0, 0), high: point(2, 1, height + 9) }, 3)
  pair.model.expect_same_spans(pair.terrain)
  pair.model.expect_same_answers(pair.terrain)

  layers = [Layer { material: 1, thickness: 1 }]
  expect pair.terrain.drop_layers(pair.terrain.bounds(), layers) fails NoRoom { x: 0, y: 0 }
}

// Gives every column this many spans, each one cell thick.
fn stripe(edit pair: Pair, count: Int) {
  for z in 0..count {
    material = materials[z % 2]
    _ = pair.model.fill(cell => if cell.z == z { material } else { 0 })
    slab = Block { low: point(0, 0, pair.base + z), high: point(99, 99, pair.base + z + 1) }
    pair.terrain.fill(slab, material)
  }
}
