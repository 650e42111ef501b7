// Raises a mountain that's thousands of cells tall, snows on it, digs through it, and prints a
// slice through its middle.
import mountains { Layer, Material, Terrain }
import mountains/brushes { Ball, Block, Brush, Coordinate, Range, Tunnel, point }

const bedrock: Material = 1
const rock: Material = 2
const ore: Material = 3
const gravel: Material = 4
const snow: Material = 5

// By material, with air first.
const glyphs = " =#$:*"

const width = 7600
const length = 64
const height = 3000
const middle = length / 2

// A brush of our own, which is a height for each column.
data Ridge { peak_x: Int, peak_z: Int, drop_per_100: Int }

Ridge is Brush {
  fn y_range(self) -> Range { Range { from: 0, to: length } }
  fn x_range(self, _y: Coordinate) -> Range { Range { from: 0, to: width } }

  fn z_range(self, x: Coordinate, y: Coordinate) -> Range {
    distance = (x - @peak_x).abs() + (y - middle).abs()
    Range { from: 0, to: @peak_z - distance * @drop_per_100 / 100 }
  }
}

fn band(left: Coordinate, right: Coordinate, top: Coordinate) -> Block {
  Block { low: point(left, 0, 0), high: point(right, length, top) }
}

fn raise_mountain() -> Terrain {
  var world = Terrain(width, length, height)
  world.fill(band(0, width, 300), bedrock)
  world.fill(Ridge { peak_x: 3000, peak_z: 2700, drop_per_100: 85 }, rock)
  world.fill(Ridge { peak_x: 5400, peak_z: 1900, drop_per_100: 75 }, rock)

  vein = Tunnel { start: point(2400, middle, 1700), end: point(3900, middle, 400), radius: 170 }
  world.paint(vein, ore, protected: [bedrock])
  world.paint(Ball { center: point(5300, middle, 1050), radius: 380 }, gravel)
  world.drop_layers(band(2100, 3900, 1), [Layer { material: snow, thickness: 220 }])
  world
}

// Each character is 100 cells wide and 150 tall.
fn print_slice(world: Terrain) {
  for row in reverse 0..height / 150 {
    var line = ""
    for x in 50..width by 100 {
      line.push(glyphs[world.material_at(x, middle, row * 150 + 75) else 0])
    }

    Console.print(line.trim_end())
  }
}

fn main() {
  var world = raise_mountain()
  tunnel = Tunnel { start: point(0, middle, 300), end: point(width, middle, 800), radius: 190 }
  dug = world.cut(tunnel, protected: [bedrock])
  fallen = world.settle(tunnel, loose: [gravel, snow])
  world.compact()

  print_slice(world)
  Console.print("= bedrock   # rock   $ ore   : gravel   * snow\n")
  Console.print("Dug out {dug.total.with_commas()} cells, {dug.of(ore).with_commas()} of them ore.")
  Console.print("{fallen.with_commas()} loose cells fell in.")
  if world.floor(3000, middle, 500) is some(floor)
      and world.ceiling(3000, middle, 500) is some(roof) {
    Console.print("Under the summit, the tunnel's floor is at {floor} and its ceiling at {roof}.")
  }

  cells = width * length * height
  Console.print("{cells.with_commas()} cells take {world.byte_size().with_commas()} bytes.")
}
