// Renumbers a ball in the largest world, and then the world that world.stet ends with. Prints how
// many cells changed, and logs how long each renumbering took.
import mountains { Material, Terrain }
import mountains/brushes { Ball, point }
import ./world { play, timed }

fn main() {
  for (name, height) in [("ball", 8192), ("tall_ball", 100_000)] {
    var terrain = Terrain(65_536, 65_536, height)
    terrain.fill(Ball { center: point(40_000, 40_000, 4000), radius: 100 }, 1)
    Console.print("{name} {timed(name, () => terrain.renumber([(1, 2)])).total}")
  }

  var world = play()
  saved = world.save()
  swapped = timed("swap", () => world.renumber([(3, 4), (4, 3)]))
  Console.print("swap {swapped.total} {swapped.of(3)} {swapped.of(4)}")
  world.renumber([(3, 4), (4, 3)])

  next = List.filled_by(255, i => (Material(u8(i + 1)), Material(u8((i + 1) % 255 + 1))))
  shifted = timed("shift", () => world.renumber(next))
  world.renumber(next.map(((was, now)) => (now, was)))
  Console.print("restored {world.save() == saved}")
  Console.print("unshifted {world.cut(world.bounds()).total - shifted.total}")
}
