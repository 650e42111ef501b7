#!/bin/sh
# A program that imports this package proves parts of it again, without proofs/found/. That can
# fail where the package's own proof passes, and then the program can't be released. This proves
# README.md's examples, with two brushes of its own. It takes about a minute.
set -e
package=$(cd "$(dirname "$0")/.." && pwd)
work=$(mktemp -d)
trap 'rm -rf "$work"' EXIT
stet new "$work/game" tool empty
cd "$work/game"
stet add "$package" game/mountains

cat > src/main.stet <<'END'
import game/mountains { Layer, Material, SaveError, Terrain }
import game/mountains/brushes { Block, Brush, Coordinate, Range, Tunnel, point }

const bedrock: Material = 1
const rock: Material = 2
const snow: Material = 3

// Follows the surface of a terrain that it borrows.
data Crust { of: read Terrain, depth: Int }

Crust is Brush {
  fn y_range(self) -> Range { Range { from: 0, to: @of.length } }
  fn x_range(self, _y: Coordinate) -> Range { Range { from: 0, to: @of.width } }
  fn z_range(self, x: Coordinate, y: Coordinate) -> Range {
    Range { from: @of.surface(x, y) - @depth, to: @of.surface(x, y) }
  }
}

// Panics for a column that it has no top for.
data Lookup { tops: Map<(Int, Int), Int> }

Lookup is Brush {
  fn y_range(self) -> Range { Range { from: 0, to: 1 } }
  fn x_range(self, _y: Coordinate) -> Range { Range { from: 0, to: 1 } }
  fn z_range(self, x: Coordinate, y: Coordinate) -> Range {
    Range { from: 0, to: @tops.get((Int(x), Int(y))) else panic("no top") }
  }
}

fn load_shared(bytes: [u8]) -> Terrain {
  if bytes.size > 10_000_000 { fail SaveError.too_large }
  Terrain.load(bytes, column_limit: 2048 * 2048)
}

fn start_game(width: Int, length: Int) {
  world = Terrain.of(width, length, 8000) else {
    Console.print("That world is too large.")
    return
  }

  Console.print("{world.save().size} bytes")
}

fn main() {
  var world = Terrain(256, 256, 8000)
  world.fill(Block { low: point(0, 0, 0), high: point(256, 256, 100) }, bedrock)
  world.fill(Block { low: point(0, 0, 100), high: point(256, 256, 5000) }, rock)
  world.drop_layers(world.bounds(), [Layer { material: snow, thickness: 40 }])

  tunnel = Tunnel { start: point(0, 128, 102), end: point(255, 128, 102), radius: 5 }
  removed = world.cut(tunnel, protected: [bedrock])
  Console.print("{removed.of(rock)} cells of rock")

  if world.floor(9, 128, 103) is some(floor) and world.ceiling(9, 128, 103) is some(ceiling) {
    Console.print("open from {floor} to {ceiling}")
  }

  before = copy world
  Console.print("{world.paint(Crust { of: before, depth: 3 }, rock).total}")
  lookup = Lookup { tops: Map.of_pairs([((0, 0), 5)]) }
  Console.print("{world.drop_layers(lookup, [Layer { material: snow, thickness: 1 }])}")

  undo = world.save_part(0, 120, 17, 17)
  world.cut(tunnel)
  Console.print("{world.put(Terrain.load(undo), 0, 120)} cells put back, {world.save().size} bytes")

  var loaded = load_shared(world.save())
  Console.print("{loaded.renumber([(2, 3), (3, 2), (4, 7)]).total} cells renumbered")

  start_game(100_000, 100_000)
  start_game(1000, 1000)
}
END

stet prove
