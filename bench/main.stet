// Times each kind of edit on a world of 2048 x 2048 columns that's 8192 cells tall.
import mountains { Layer, Material, Terrain }
import random
import mountains/brushes { Ball, Block, Brush, Coordinate, Range, Tunnel, point }

const side = 2048
const height = 8192
const columns = side * side

const bedrock: Material = 1
const rock: Material = 2
const gravel: Material = 3
const snow: Material = 4

data Hills {}

Hills is Brush {
  fn y_range(self) -> Range { Range { from: 0, to: side } }
  fn x_range(self, _y: Coordinate) -> Range { Range { from: 0, to: side } }

  fn z_range(self, x: Coordinate, y: Coordinate) -> Range {
    Range { from: 0, to: 3000 + 5 * (x % 700 - 350).abs() + 6 * (y % 900 - 450).abs() }
  }
}

fn slab(bottom: Coordinate, top: Coordinate) -> Block {
  Block { low: point(0, 0, bottom), high: point(side, side, top) }
}

// The work returns a number of cells, which is printed so that builds can be compared.
fn time<E>(name: Str, count: Int, unit: Str, work: fn() -> Int fails E) fails E {
  start = Clock.monotonic()
  cells = work()
  micros = (Clock.monotonic() - start).micros()
  nanos = (F64(micros) * 1000.0 / F64(count)).to_fixed(1)
  Console.print("{name.pad_end(22)}{nanos.pad_start(10)} ns a {unit.pad_end(8)}{cells}")
}

fn main() {
  var world = Terrain(side, side, height), rng = random.new(1)
  time("fill a block", columns, "column", () => world.fill(slab(0, 100), bedrock))
  time("fill a heightmap", columns, "column", () => world.fill(Hills {}, rock))
  time("paint a block", columns, "column", () => world.paint(slab(2000, 2100), gravel).total)
  time("drop layers", columns, "column", () => {
    world.drop_layers(world.bounds(), [Layer { material: snow, thickness: 30 }])
  })

  time("cut a block", columns, "column", () => world.cut(slab(1900, 2050), [bedrock]).total)
  time("settle", columns, "column", () => world.settle(world.bounds(), [gravel, snow]))

  other = copy world
  time(
    "subtract a terrain",
    columns,
    "column",
    () => world.subtract(other, point(0, 0, 2900)).total,
  )
  time("union of terrains", columns, "column", () => world.union(other))

  for (radius, count) in [(0, 1_000_000), (8, 50_000)] {
    time("cut a ball, radius {radius}", count, "cut", () => {
      var total = 0
      for _ in 0..count {
        center = point(rng.below(side), rng.below(side), rng.below(3000))
        total += world.cut(Ball { center, radius }, [bedrock]).total
      }

      total
    })
  }

  time("cut a diagonal tunnel", 100, "cut", () => {
    var total = 0
    for i in 0..100 {
      (start, end) = (point(0, 0, 25 * i), point(side, side, 25 * i + 500))
      total += world.cut(Tunnel { start, end, radius: 8 }, [bedrock]).total
    }

    total
  })

  time("find a random floor", 5_000_000, "call", () => {
    var total = 0
    for _ in 0..5_000_000 {
      total += world.floor(rng.below(side), rng.below(side), rng.below(height)) else 0
    }

    total
  })

  before = world.byte_size()
  world.compact()
  Console.print(
    "{before / columns} bytes a column, and {world.byte_size() / columns} once compacted"
  )
}
