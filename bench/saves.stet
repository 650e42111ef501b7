// Saves and loads the world that world.stet ends with, and then many small parts of it. Prints what
// should be the same on any number of cores, and logs how long each stage took.
import crc
import mountains { Terrain }
import random
import mountains/brushes { Ball, point }
import ./world { play, timed }

const part_count = 10_000
const part_side = 17

fn main() {
  var world = play(), rng = random.new(2)
  bytes = timed("saving", () => world.save())
  Console.print("save_bytes {bytes.size}")
  Console.print("check_value {crc.crc32c(0, bytes)}")

  var loaded = timed("loading", () => Terrain.load(bytes))
  Console.print("world_bytes {world.byte_size()}")
  Console.print("loaded_bytes {loaded.byte_size()}")
  Console.print("differences {timed("comparing", () => loaded.put(world, 0, 0))}")

  // Each part is put back after a dig, which is timed with it.
  var unrestored = 0
  timed("parts", () => {
    for _ in 0..part_count {
      (x, y) = (rng.below(world.width), rng.below(world.length))
      saved = world.save_part(x - 8, y - 8, part_side, part_side)
      unrestored += world.cut(Ball { center: point(x, y, world.surface(x, y)), radius: 8 }).total
      unrestored -= world.put(Terrain.load(saved), x - 8, y - 8)
    }
  })

  Console.print("unrestored {unrestored + Int(world.save() != bytes)}")
}
