// Makes the same random edits to a terrain and to its plain version.
import mountains { Layer, Material, NoRoom, Terrain, Volumes }
import random { Rng }
import mountains/brushes { Block, Point, point }
import ./model { Cell, Model }

// With few materials, spans often touch one of their own kind.
const materials: List<Material> = [1, 2, 3, 255]

type Edit =
  | fill
  | cut
  | paint
  | union
  | subtract
  | paint_from
  | settle
  | drop_layers
  | drop_terrain
  | compact

type Pair { terrain: Terrain, model: Model }

fn Pair.new(width: Int, length: Int, height: Int) -> Pair {
  Pair { terrain: Terrain(width, length, height), model: Model(width, length, height) }
}

fn any_material(edit rng: Rng) -> Material { materials[rng.below(materials.size)] }

fn some_materials(edit rng: Rng) -> List<Material> { materials.filter(_ => rng.below(3) == 0) }

fn bytes_of(chosen: [Material]) -> List<u8> { chosen.map(material => u8(material)) }

// Most blocks are thin, so that columns get many spans. Some are empty, or reach outside.
fn any_block(edit rng: Rng, model: Model) -> Block {
  low = point(
    rng.below(model.width + 1) - 1,
    rng.below(model.length + 1) - 1,
    rng.below(model.height + 4) - 3,
  )

  thickness = if rng.below(5) == 0 { rng.below(model.height + 8) } else { rng.below(5) - 1 }
  Block { low, high: point(low.x + rng.below(6), low.y + rng.below(6), low.z + thickness) }
}

fn in_block(block: Block, cell: Cell) -> Bool {
  block.low.x <= cell.x < block.high.x
    and block.low.y <= cell.y < block.high.y
    and block.low.z <= cell.z < block.high.z
}

fn in_shadow(block: Block, cell: Cell) -> Bool { in_block(block, Cell { ..cell, z: block.low.z }) }

// Another terrain, which may be taller than the one it's put in, and hang over any of its sides.
type Placed { pair: Pair, at: Point }

fn any_placed(edit rng: Rng) -> Placed {
  var pair = Pair(1 + rng.below(4), 1 + rng.below(3), 1 + rng.below(30))
  for _ in 0..rng.below(12) { pair.change(edit rng, :fill) }
  Placed { pair, at: point(rng.below(5) - 2, rng.below(4) - 2, rng.below(40) - 12) }
}

fn Placed.material_at(self, cell: Cell) -> u8 {
  @pair.model.at(Cell { x: cell.x - @at.x, y: cell.y - @at.y, z: cell.z - @at.z })
}

// Its solid cells that are over the model's columns, at whatever height.
fn Placed.load(self, model: Model) -> List<(Cell, u8)> {
  @pair.model.places()
    .map(cell => Cell { x: cell.x + @at.x, y: cell.y + @at.y, z: cell.z + @at.z })
    .filter(cell => model.has(Cell { ..cell, z: 0 }) and @material_at(cell) != 0)
    .map(cell => (cell, @material_at(cell)))
}

// The cells of layers that are held in the sky, over a block.
fn load_of(layers: [Layer], block: Block, model: Model) -> List<(Cell, u8)> {
  stack = layers.flat_map(layer => List.filled(layer.thickness, u8(layer.material)))
  model.places()
    .filter(cell => cell.z == 0 and in_shadow(block, cell))
    .flat_map(cell => List.filled_by(stack.size, i => (Cell { ..cell, z: 99 + i }, stack[i])))
}

fn expect_volumes(volumes: Volumes, cells: [u8]) {
  expect volumes.total == cells.size
  for material in materials {
    expect volumes.of(material) == cells.count(was => was == material)
  }
}

fn Pair.change(edit self, edit rng: Rng, kind: Edit) {
  block = any_block(edit rng, @model)
  material = any_material(edit rng)
  chosen = some_materials(edit rng)
  match kind {
    :fill => {
      filled = @model.fill(cell => if in_block(block, cell) { material } else { 0 })
      expect @terrain.fill(block, material) == filled.size
    }
    :cut => {
      removed = @model.cut(bytes_of(chosen), cell => u8(in_block(block, cell)))
      expect_volumes(@terrain.cut(block, protected: chosen), removed)
    }
    :paint => {
      covered = @model.paint(bytes_of(chosen), cell => {
        if in_block(block, cell) { material } else { 0 }
      })

      expect_volumes(@terrain.paint(block, material, protected: chosen), covered)
    }
    :union => {
      other = any_placed(edit rng)
      filled = @model.fill(cell => other.material_at(cell))
      expect @terrain.union(other.pair.terrain, other.at) == filled.size
    }
    :subtract => {
      other = any_placed(edit rng)
      removed = @model.cut(bytes_of(chosen), cell => other.material_at(cell))
      expect_volumes(@terrain.subtract(other.pair.terrain, other.at, chosen), removed)
    }
    :paint_from => {
      other = any_placed(edit rng)
      covered = @model.paint(bytes_of(chosen), cell => other.material_at(cell))
      expect_volumes(@terrain.paint_from(other.pair.terrain, other.at, chosen), covered)
    }
    :settle => {
      fallen = @model.settle(bytes_of(chosen), cell => in_shadow(block, cell))
      expect @terrain.settle(block, loose: chosen) == fallen
    }
    :drop_layers => {
      layers = List.filled_by(rng.below(4), _ => {
        Layer { material: any_material(edit rng), thickness: rng.below(3) }
      })

      match @model.drop(load_of(layers, block, @model)) {
        some(added) => expect @terrain.drop_layers(block, layers) == added
        none => expect @terrain.drop_layers(block, layers) fails NoRoom { .. }
      }
    }
    :drop_terrain => {
      other = any_placed(edit rng)
      match @model.drop(other.load(@model)) {
        some(added) => expect @terrain.drop_terrain(other.pair.terrain, other.at) == added
        none => expect @terrain.drop_terrain(other.pair.terrain, other.at) fails NoRoom { .. }
      }
    }
    :compact => @terrain.compact()
  }
}

test "a terrain agrees with a grid of cells after every edit" (seed: u64) {
  var rng = random.new(seed), pair = Pair(3, 2, 24)
  for _ in 0..60 {
    kind = if rng.below(3) == 0 { Edit.fill } else { Edit.all[rng.below(Edit.all.size)] }
    pair.change(edit rng, kind)
    pair.model.expect_same_spans(pair.terrain)
  }

  pair.model.expect_same_answers(pair.terrain)
}
