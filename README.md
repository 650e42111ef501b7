# mountains

A Stet package for tall, diggable terrain. Each column is stored as spans of one material, in four bytes each, so a cliff that's a million cells tall costs no more than a step. Unions, cuts and repainting merge lists of spans, and never expand them into cells.

Add it to your project with `stet add PATH/TO/THIS/FOLDER game/mountains`.

```stet
import game/mountains { Layer, Material, Terrain }
import game/mountains/brushes { Block, Tunnel, point }

const bedrock: Material = 1
const rock: Material = 2
const snow: Material = 3

fn main() {
  var world = Terrain(256, 256, 8000)  // x and y are horizontal, and z is up.
  world.fill(Block { low: point(0, 0, 0), high: point(256, 256, 100) }, bedrock)
  world.fill(Block { low: point(0, 0, 100), high: point(256, 256, 5000) }, rock)
  world.drop_layers(world.bounds(), [Layer { material: snow, thickness: 40 }])

  tunnel = Tunnel { start: point(0, 128, 102), end: point(255, 128, 102), radius: 5 }
  removed = world.cut(tunnel, protected: [bedrock])
  Console.print("{removed.of(rock)} cells of rock")  // 16384 cells of rock

  if world.floor(9, 128, 103) is some(floor) and world.ceiling(9, 128, 103) is some(ceiling) {
    Console.print("open from {floor} to {ceiling}")  // open from 100 to 108
  }
}
```

demo/main.stet raises a mountain with a brush of its own, digs through it, and prints a slice: `stet build demo/main.stet -o tmp/demo && tmp/demo`.

## Calls

| With a brush | With another terrain | What it does | Returns |
|-|-|-|-|
| `fill(brush, material)` | `union(other, at)` | Fills air, and leaves solid cells | The number of cells added |
| `cut(brush, protected)` | `subtract(other, at, protected)` | Removes cells | `Volumes` removed: `.total` and `.of(material)` |
| `paint(brush, material, protected)` | `paint_from(other, at, protected)` | Changes solid cells, and leaves air | `Volumes` of what the changed cells were |
| `drop_layers(brush, layers)` | `drop_terrain(other, at)` | Lets new material fall onto what's beneath | The number of cells added, or fails with `NoRoom` |
| `settle(brush, loose)` | | Lets loose materials fall into the gaps under them | The number of cells that fell |

`drop_layers` and `settle` work on the whole of each column that the brush has cells in.

- **Reading:** `material_at`, `floor` and `ceiling` take `(x, y, z)`, and `surface` and `spans` take `(x, y)`.
- **Brushes:** `Block`, `Ball` and `Tunnel`, or any type of yours that gives the three ranges of the `Brush` trait. `bounds()` covers the whole terrain.
- **Edges:** ranges include their low end and not their high one. Edits are clipped to the terrain, and everything outside it reads as air.
- **Limits of the packing:** 255 materials, 16,777,215 cells along each axis, and coordinates within ±2^28. A terrain panics if its pool would pass 16 GiB.

## Time and memory

An edit visits the columns under its shape. In each, it finds its place by binary search and merges the spans that it reaches. If their number changes, the spans above are moved along in one copy. `settle` reads the whole column.

A column takes 8 bytes, plus a block with 4 for each span or gap, rounded up to a power of two. Room that a column has outgrown or stopped using is kept for reuse, until `compact()` gives it back. `byte_size()` says what's in use.

bench/main.stet measured these on one core, in a world of 2048 × 2048 × 8192 cells:

| Work | Time |
|-|-|
| Fill, paint, cut or drop layers across the world | 20 to 50 ns a column |
| Union or subtract a terrain | 60 to 70 ns a column |
| Settle | 13 ns a column |
| Cut one cell, at random | 0.4 µs |
| Cut a ball of radius 8, at random | 11 to 14 µs |
| Find a floor, at random | 0.14 µs |

## What's proved

These hold for every call that returns.

- Spans never overlap or have zero length, and two that touch are of different materials.
- `cut` and `subtract` only turn cells to air, and never a protected one. What they report is exactly what the terrain lost, in total and for each material.
- `fill` and `union` never change a solid cell. Painting never changes a protected cell, or which cells are solid.
- After `settle`, every column has the same solid cells in the same order, and those that aren't loose haven't moved.
- A drop that's refused changes nothing, and `compact` changes no cell.
- `floor`, `ceiling` and `spans` agree with `material_at`.
- Within one column: a fill, cut or paint gives each cell exactly the material that it should, and leaves the other columns alone. Settling leaves no loose cell hanging. The places that are worked out for dropped material keep its amounts and order, and rest on something.

## What's only tested

- That an edit reaches just the columns and heights of its shape, and the shapes of the brushes themselves.
- That a drop is refused just when it doesn't fit, and is otherwise added to each of its columns.
- The counts from calls other than `cut` and `subtract`, and `surface`.
- Time, memory, and that no call panics. Indexes and sums are checked at run time.

The tests make random edits to both a terrain and a plain grid of cells, and compare the two. test/large.stet runs a million columns of the greatest height, and one column of 16 million spans.
