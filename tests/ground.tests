// A terrain's size should follow the ground that's in use, whatever its outline, wherever it lies
// and however it got there.
import mountains { Layer, Material, NoRoom, Terrain }
import random { Rng }
import mountains/brushes { Ball, Block, Brush, Point, Tunnel, point }
import ./helpers { span }
import /test/support/specks { speck }

const rock: Material = 2

// A used column may bring this many bytes with it, for itself and the empty ones near it.
const most_for_a_column = 3000

// Beyond that, this many columns of the world may cost one byte.
const columns_to_a_byte = 1000

const footprints = [(40, 40), (1000, 1000), (5000, 700), (3, 900_000), (900_000, 3)]

// A terrain, and every column that has been given cells.
data World { terrain: Terrain, touched: Set<(Int, Int)> = Set() }

fn World.touch(edit self, brush: any Brush) {
  ys = brush.y_range()
  for y in ys.from..ys.to {
    xs = brush.x_range(y)
    for x in xs.from..xs.to {
      if @terrain.surface(x, y) > 0 { @touched.add((x, y)) }
    }
  }
}

fn World.expect_size_of(self, columns: Int) {
  around = @terrain.width * @terrain.length / columns_to_a_byte
  expect @terrain.byte_size() <= columns * most_for_a_column + around
}

fn any_point(edit rng: Rng, terrain: Terrain) -> Point {
  point(rng.below(terrain.width), rng.below(terrain.length), rng.below(50))
}

// Adds a speck, a road in any direction or a patch, by any of the edits that add cells.
fn World.add_ground(edit self, edit rng: Rng) {
  at = any_point(edit rng, @terrain)
  end = point(at.x + rng.below(61) - 30, at.y + rng.below(61) - 30, at.z)
  road = Tunnel { start: at, end, radius: rng.below(2) }
  patch = Block { low: at, high: point(at.x + 6, at.y + 6, at.z + 6) }
  var stamp = Terrain(6, 6, 6)
  stamp.fill(Ball { center: point(2, 2, 2), radius: rng.below(3) }, rock)
  match rng.below(4) {
    0 => @terrain.fill(road, rock)
    1 => @terrain.union(stamp, at)
    2 => @terrain.drop_terrain(stamp, point(at.x, at.y, 999))
    else => @terrain.drop_layers(patch, List.filled_by(5, k => Layer {
      material: u8(k + 1),
      thickness: 1,
    }))
  }

  @touch(road)
  @touch(patch)
}

test "a terrain's size follows its ground, as that's added, copied, emptied and compacted" (
  seed: u64,
) {
  var rng = random.new(seed)
  (width, length) = footprints[rng.below(footprints.size)]
  var world = World { terrain: Terrain(width, length, [1000, 100_000][rng.below(2)]) }
  world.expect_size_of(0)
  for _ in 0..1 + rng.below(4) {
    world.add_ground(edit rng)
    world.expect_size_of(world.touched.size)
  }

  var other = copy world
  other.terrain.cut(Block { low: point(0, 0, 0), high: any_point(edit rng, other.terrain) })
  other.terrain.compact()
  other.expect_size_of(other.touched.count(((x, y)) => other.terrain.surface(x, y) > 0))

  other.terrain.cut(other.terrain.bounds())
  other.terrain.compact()
  expect other.terrain.byte_size() == 0
  for (x, y) in world.touched { expect world.terrain.surface(x, y) > 0 }
}

// A large edit skips empty rows, and one to a single column doesn't.
test "an edit to a large part of a mostly empty world reaches each speck that's in it" (seed: u64) {
  var rng = random.new(seed)
  (width, length) = footprints[rng.below(footprints.size)]
  var terrain = Terrain(width, length, [1000, 100_000][rng.below(2)]), specks = Set<(Int, Int)>()
  (low, high) = (any_point(edit rng, terrain), any_point(edit rng, terrain))
  part = Block {
    low: point(low.x / 2, low.y / 2, 0),
    high: point(width - high.x / 2, length - high.y / 2, 99),
  }

  // Some are in the rows at its edges.
  for _ in 0..rng.below(20) {
    at = any_point(edit rng, terrain)
    y = [at.y, part.low.y + 1 - rng.below(4), part.high.y + 1 - rng.below(4)][rng.below(3)]
    if terrain.fill(speck(at.x, y, 9), rock) == 1 { specks.add((at.x, y)) }
  }

  inside = specks.keys()
    .filter(((x, y)) => part.low.x <= x < part.high.x and part.low.y <= y < part.high.y)
  expect terrain.settle(part, loose: [rock]) == inside.size
  expect terrain.paint(part, 3).of(rock) == inside.size
  expect terrain.cut(part).of(3) == inside.size
  for (x, y) in specks {
    expect terrain.surface(x, y) == if inside.has((x, y)) { 0 } else { 10 }
  }
}

// The other terrain has rows and strips that are skipped, and may hang over any of the sides.
test "a union or a drop reaches each speck of a terrain that's mostly empty" (seed: u64) {
  var rng = random.new(seed)
  (width, length) = footprints[rng.below(footprints.size)]
  var terrain = Terrain(width, length, [1000, 100_000][rng.below(2)])
  var other = Terrain(width + rng.below(40), length + rng.below(40), [99, 100_000][rng.below(2)])
  at = point(rng.below(width) - width / 2, rng.below(length) - length / 2, 20)

  // Some are at the edges, or in the row of the one before.
  var specks = Set<(Int, Int)>(), y = 0
  for _ in 0..rng.below(20) {
    x = [rng.below(width), at.x, at.x + other.width - 1, width - rng.below(2)][rng.below(4)]
    y = [y, rng.below(length), at.y, at.y + other.length - 1, length - rng.below(2)][rng.below(5)]
    if other.fill(speck(x - at.x, y - at.y, 9), rock) == 1 and 0 <= x < width and 0 <= y < length {
      specks.add((x, y))
    }
  }

  expect terrain.drop_terrain(other, at) == specks.size
  expect terrain.union(other, at) == specks.size
  for (x, row) in specks {
    expect terrain.spans(x, row) == [span(0, 1, rock), span(29, 30, rock)]
  }

  // Each that's left is in the way of a drop, until it's the first and is cut.
  for (x, row) in specks.keys().sorted_by(place => (place.1, place.0)).first_items(3) {
    full = NoRoom { x, y: row }
    expect (terrain.drop_terrain(other, at) catch named { -Int(named == full) }) == -1
    terrain.cut(speck(x, row, 29))
  }

  expect terrain.subtract(other, at).total == max(specks.size - 3, 0)
  expect terrain.cut(terrain.bounds()).total == specks.size
}
