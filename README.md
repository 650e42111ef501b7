# mountains

A Stet package for tall, diggable terrain. Each column is stored as spans of one material, in three or four bytes each, so what a cliff costs depends on its spans and not on its cells. Unions, cuts and repainting merge lists of spans, and never expand them into cells.

Add it to your project with `stet add PATH/TO/THIS/FOLDER game/mountains`.

```stet
import game/mountains { Layer, Material, Terrain }
import game/mountains/brushes { Block, Tunnel, point }

const bedrock: Material = 1
const rock: Material = 2
const snow: Material = 3

fn main() {
  var world = Terrain(256, 256, 8000)  // x and y are horizontal, and z is up.
  world.fill(Block { low: point(0, 0, 0), high: point(256, 256, 100) }, bedrock)
  world.fill(Block { low: point(0, 0, 100), high: point(256, 256, 5000) }, rock)
  world.drop_layers(world.bounds(), [Layer { material: snow, thickness: 40 }])

  tunnel = Tunnel { start: point(0, 128, 102), end: point(255, 128, 102), radius: 5 }
  removed = world.cut(tunnel, protected: [bedrock])
  Console.print("{removed.of(rock)} cells of rock")  // 16384 cells of rock

  if world.floor(9, 128, 103) is some(floor) and world.ceiling(9, 128, 103) is some(ceiling) {
    Console.print("open from {floor} to {ceiling}")  // open from 100 to 108
  }
}
```

demo/main.stet raises a mountain with a brush of its own, digs through it, and prints a slice: `stet build demo/main.stet -o tmp/demo && tmp/demo`.

## Calls

| With a brush | With another terrain | What it does | Returns |
|-|-|-|-|
| `fill(brush, material)` | `union(other, at)` | Fills air, and leaves solid cells | The number of cells added |
| `cut(brush, protected)` | `subtract(other, at, protected)` | Removes cells | `Volumes` removed: `.total` and `.of(material)` |
| `paint(brush, material, protected)` | `paint_from(other, at, protected)` | Changes solid cells, and leaves air | `Volumes` of what the changed cells were |
| `drop_layers(brush, layers)` | `drop_terrain(other, at)` | Lets new material fall onto what's beneath | The number of cells added, or fails with `NoRoom` |
| `settle(brush, loose)` | | Lets loose materials fall into the gaps under them | The number of cells that fell |

`drop_layers` and `settle` work on the whole of each column that the brush has cells in.

- **Reading:** `material_at`, `floor` and `ceiling` take `(x, y, z)`, and `surface` and `spans` take `(x, y)`.
- **Brushes:** `Block`, `Ball` and `Tunnel`, or any type of yours that gives the three ranges of the `Brush` trait. `bounds()` covers the whole terrain.
- **Edges:** ranges include their low end and not their high one. Edits are clipped to the terrain, and everything outside it reads as air.
- **Limits of the packing:** 255 materials, 16,777,215 cells along each axis, and coordinates within ±2^28. A terrain panics if one of its 16 pools would pass 16 GiB.

## Time and memory

A column is a list of *runs*, which are its spans and the gaps between them. It's kept in one of two forms.

- **A line** holds up to 4 runs in 16 bytes, 9 in 32, or 20 in 64. An edit finds its place with a vector compare, and moves the runs above with one shuffle. Lines start at 16 bytes, and go to 64 once more than one column in 32 doesn't fit. Each 64-byte line also has an *outline* of 2.5 bytes, which answers most floors and ceilings in the sky or in solid rock.
- **The pool** holds the columns that don't fit their lines, and every column of a terrain that's more than 65,279 cells tall. There a column takes 8 bytes, plus 4 for each run, rounded up to a power of two. An edit finds its place by binary search, and merges the runs that it reaches. If their number changes, those above are moved along in one copy. `settle` reads the whole column.

Rows are dealt out to 16 bands, each with its own lines and pool. An edit of more than about 500 columns is shared among the cores, with the same result on any number of them.

Room that's no longer needed is kept for reuse. `compact()` gives it back, and changes to the shortest lines that will do. `byte_size()` says what's in use.

bench/world.stet plays through the life of a world of 2048 × 2048 × 8192 cells, which ends with 12.6 spans a column in 288 MiB. These are its times on a processor with AVX-512. With only AVX2, the total is about 5% more.

| Work | Four cores | One core |
|-|-|-|
| Fill eight strata, and drop two layers | 66 ms | 210 ms |
| Paint 2,000 veins, and cut 2,000 tunnels | 68 ms | 200 ms |
| Dig 200,000 balls, and settle each | 470 ms | 470 ms |
| 2,000 unions and subtractions of 64 × 64 columns | 73 ms | 230 ms |
| Five snowfalls, each with a settling of the world | 63 ms | 170 ms |
| Five million floors and as many ceilings, at random | 130 ms | 130 ms |
| Read every column's spans | 125 ms | 125 ms |
| In all | 1.0 s | 1.5 s |

Queries take up to twice as long when other programs are crowding the processor's cache. bench/main.stet times each kind of edit by itself.

## What's proved

These hold for every call that returns.

- A drop that's refused changes nothing.
- The places that are worked out for a column of a dropped terrain keep its amounts and order, and rest on something.

The rest is proved only of a column in the pool. Most terrains keep most of their columns in lines, where it's only tested.

- Spans never overlap or have zero length, and two that touch are of different materials.
- A fill, cut or paint gives each cell exactly the material that it should, and leaves the pool's other columns alone. A cut spares protected materials, and counts exactly what the column lost, in total and for each material.
- Settling keeps the same solid cells in the same order, doesn't move those that aren't loose, and leaves no loose one hanging.
- The runs that are worked out for dropped layers have their amounts and order.
- A floor, a ceiling or a list of spans that's read from the runs agrees with the cells.

## What's only tested

- Everything about lines and outlines, and moving a column between a line and the pool.
- So too the rules above for a whole terrain, which mountains.stet states as `tested` claims, and that `compact` changes no cell.
- That an edit reaches just the columns and heights of its shape, and the shapes of the brushes themselves.
- That a drop is refused just when it doesn't fit, and is otherwise added to each of its columns.
- The counts that the calls return, and `surface`.
- Time, memory, and that no call panics. Indexes and sums are checked at run time.

The tests make random edits to both a terrain and a plain grid of cells, and compare the two. They compare lines with the pool in the same way, and test/optimized.stet does so in a real build, with its vectors and threads. test/large.stet runs a million columns of the greatest height, and one column of 16 million spans.
