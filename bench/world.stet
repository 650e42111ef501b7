// Plays through the life of a mountain game's world, of 2048 x 2048 columns and 8192 cells tall.
// Prints a checksum for each stage, so that builds can be compared, and logs how long it took.
import mountains { Layer, Material, Terrain }
import random { Rng }
import mountains/brushes { Ball, Brush, Coordinate, Point, Range, Tunnel, point }

const side = 2048
const height = 8192

// The strata are materials 1 to 8.
const bedrock: Material = 1
const gravel: Material = 9
const snow: Material = 10
const ore: Material = 11
const brick: Material = 12

// Rolling hills, which are the sum of three waves and a little roughness.
data Heightmap { base: Int, along_x: List<i32>, along_y: List<i32>, diagonal: List<i32> }

fn Heightmap.new(edit rng: Rng, base: Int) -> Heightmap {
  Heightmap { base, along_x: wave(edit rng), along_y: wave(edit rng), diagonal: wave(edit rng) }
}

fn wave(edit rng: Rng) -> List<i32> {
  (period, phase) = (30.0 + 90.0 * rng.float(), 6.0 * rng.float())
  List.filled_by(2 * side, i => {
    i32((90.0 * (F64(i) / period + phase).sin()).to_int_clamped(-90, 90) + rng.below(3))
  })
}

Heightmap is Brush {
  fn y_range(self) -> Range { Range { from: 0, to: side } }
  fn x_range(self, _y: Coordinate) -> Range { Range { from: 0, to: side } }

  fn z_range(self, x: Coordinate, y: Coordinate) -> Range {
    Range { from: 0, to: @base + @along_x[x] + @along_y[y] + @diagonal[x + y] }
  }
}

// A place that's less than `depth` under the surface.
fn underground(edit rng: Rng, world: Terrain, depth: Int) -> Point {
  (x, y) = (rng.below(side), rng.below(side))
  point(x, y, world.surface(x, y) - rng.below(depth))
}

fn any_tunnel(edit rng: Rng, world: Terrain) -> Tunnel {
  start = underground(edit rng, world, 5000)
  (rise, turn) = (2.0 * rng.float() - 1.0, 6.283 * rng.float())
  run = (1.0 - rise * rise).sqrt()
  step = [run * turn.cos(), run * turn.sin(), rise].map(n => (100.0 * n).to_int_clamped(-100, 100))
  end = point(start.x + step[0], start.y + step[1], start.z + step[2])
  Tunnel { start, end, radius: 2 + rng.below(11) }
}

// A hollow dome with a core of ore.
fn dome() -> Terrain {
  var dome = Terrain(64, 64, 64)
  center = point(32, 32, 32)
  dome.fill(Ball { center, radius: 31 }, brick)
  dome.cut(Ball { center, radius: 20 })
  dome.fill(Ball { center, radius: 8 }, ore)
  dome
}

pub fn timed<R, E>(name: Str, work: fn() -> R fails E) -> R fails E {
  start = Clock.monotonic()
  made = work()
  Log.line("{name} took {(Clock.monotonic() - start).ms()} ms")
  made
}

fn stage<E>(name: Str, work: fn() -> Int fails E) fails E {
  checksum = timed(name, work)
  Console.print("{name.pad_end(14)}{checksum}")
}

fn repeated<E>(count: Int, work: fn(Int) -> Int fails E) -> Int fails E {
  var total = 0
  for i in 0..count { total += work(i) }
  total
}

fn main() { _ = play() }

// Returns the world as it ends up.
pub fn play() -> Terrain {
  start = Clock.monotonic()
  var world = Terrain(side, side, height), rng = random.new(1)
  stage("strata", () => {
    filled = repeated(8, i => world.fill(Heightmap(edit rng, 600 * (i + 1)), u8(i + 1)))
    cover = [Layer { material: gravel, thickness: 4 }, Layer { material: snow, thickness: 6 }]
    filled + world.drop_layers(world.bounds(), cover)
  })

  stage("veins", () => {
    repeated(2000, _ => world.paint(any_tunnel(edit rng, world), ore, [bedrock]).total)
  })

  stage(
    "tunnels",
    () => repeated(2000, _ => world.cut(any_tunnel(edit rng, world), [bedrock]).total),
  )
  stage("digging", () => {
    repeated(200_000, _ => {
      ball = Ball { center: underground(edit rng, world, 16), radius: 1 + rng.below(8) }
      world.cut(ball, [bedrock]).total + world.settle(ball, [gravel, snow])
    })
  })

  stamp = dome()
  stage("stamps", () => {
    repeated(2000, i => {
      center = underground(edit rng, world, 40)
      at = point(center.x - 32, center.y - 32, center.z - 32)
      if i % 2 == 0 { world.union(stamp, at) } else { world.subtract(stamp, at, [bedrock]).total }
    })
  })

  stage("snowfalls", () => {
    repeated(5, _ => {
      added = world.drop_layers(world.bounds(), [Layer { material: snow, thickness: 3 }])
      added + world.settle(world.bounds(), [gravel, snow])
    })
  })

  stage("queries", () => {
    repeated(5_000_000, _ => {
      (x, y, z) = (rng.below(side), rng.below(side), rng.below(height))
      (world.floor(x, y, z) else 0) + (world.ceiling(x, y, z) else 0)
    })
  })

  var span_count = 0
  stage("spans", () => {
    repeated(side * side, i => {
      spans = world.spans(i % side, i / side)
      span_count += spans.size
      spans.sum(span => (span.top - span.bottom) * span.material)
    })
  })

  Console.print("{(F64(span_count) / F64(side * side)).to_fixed(2)} spans a column")
  Log.line("{(Clock.monotonic() - start).ms()} ms in all, and {world.byte_size() >> 20} MiB")
  world
}
