# mountains

This is a Stet package for the terrain of a game that has tall cliffs, layers of snow and tunnels to dig. You fill, cut and paint whole shapes, drop loose material on the ground, and ask where the floors and ceilings are.

A terrain is a grid of columns. Each column is kept as a list of *spans*, and a span is an unbroken stretch of cells of one material. Time and memory depend on the spans and not on the cells, so a cliff that's thousands of cells tall costs no more than a step.

## Getting started

Add the package to your project with `stet add PATH/TO/THIS/FOLDER game/mountains`. This program builds some ground, lets snow fall on it, and digs a tunnel through it.

```stet
import game/mountains { Layer, Material, Terrain }
import game/mountains/brushes { Block, Tunnel, point }

const bedrock: Material = 1
const rock: Material = 2
const snow: Material = 3

fn main() {
  var world = Terrain(256, 256, 8000)  // x and y are horizontal, and z is up.
  world.fill(Block { low: point(0, 0, 0), high: point(256, 256, 100) }, bedrock)
  world.fill(Block { low: point(0, 0, 100), high: point(256, 256, 5000) }, rock)
  world.drop_layers(world.bounds(), [Layer { material: snow, thickness: 40 }])

  tunnel = Tunnel { start: point(0, 128, 102), end: point(255, 128, 102), radius: 5 }
  removed = world.cut(tunnel, protected: [bedrock])
  Console.print("{removed.of(rock)} cells of rock")  // 16384 cells of rock

  if world.floor(9, 128, 103) is some(floor) and world.ceiling(9, 128, 103) is some(ceiling) {
    Console.print("open from {floor} to {ceiling}")  // open from 100 to 108
  }
}
```

A material is a number from 1 to 255, and your game decides what it means. For a longer example, demo/main.stet raises a mountain with a brush of its own, digs through it, and prints a slice. Run it with `stet build demo/main.stet -o tmp/demo && tmp/demo`.

## Making a terrain

A new terrain is all air. Each of its sides may be up to 16,777,215 cells long, and it may have up to 2^32 columns, which is 65,536 × 65,536, or 16,777,215 × 256.

`Terrain(width, length, height)` is for a size that you know is within the limits. Any other is a bug in your program, and stops it at that call. If a player picks the size, use `Terrain.of`, which takes any three numbers and is none if they're outside the limits:

```stet
world = Terrain.of(width, length, 8000) else {
  Console.print("That world is too large.")
  return
}
```

## Editing

An edit takes its shape from a brush or from another terrain. A brush is a `Block`, a `Ball`, a `Tunnel`, or any type of yours that gives the three ranges of the `Brush` trait. `bounds()` is a brush that covers the whole terrain.

| With a brush | With another terrain | What it does | Returns |
|-|-|-|-|
| `fill(brush, material)` | `union(other, at)` | Fills air, and leaves solid cells | The number of cells added |
| `cut(brush, protected)` | `subtract(other, at, protected)` | Removes cells | `Volumes` removed: `.total` and `.of(material)` |
| `paint(brush, material, protected)` | `paint_from(other, at, protected)` | Changes solid cells, and leaves air | `Volumes` of what the changed cells were |
| `drop_layers(brush, layers)` | `drop_terrain(other, at)` | Lets new material fall onto what's beneath | The number of cells added, or fails with `NoRoom` |
| | `put(other, x, y)` | Replaces whole columns, air included | The number of cells that changed |
| `settle(brush, loose)` | | Lets loose materials fall into the gaps under them | The number of cells that fell |

One edit takes no shape. [`renumber(pairs)`](#renumbering-after-a-load) gives materials other numbers in the whole terrain.

A range includes its low end and not its high one. Edits are clipped to the terrain, and everything outside it reads as air. Each call says which materials are protected or loose, since one tool may cut what another can't. A fill or a union never destroys anything, so to overwrite solid cells, paint them.

Material falls straight down, and never slides into a neighboring column. `drop_layers` and `settle` work on the whole of each column that the brush has cells in. `drop_terrain` lets every span of the other terrain fall, whatever its material. Its columns that are off the sides are left out and aren't counted, so a game can drop one load across neighboring terrains.

A column has no room for a drop that would end above the terrain's height, or for a span of `drop_terrain` that would start inside a solid cell or below 0. The whole drop is then refused, and nothing changes. `NoRoom` names the first such column, in order of y and then x.

`put` places the other terrain's column (0, 0) at (x, y), and makes each column under it the same as the other's. Nothing is protected and nothing falls, and cells above the other's height become air.

## Reading

`spans(x, y)` lists a column's spans from the ground up, and `surface(x, y)` is the top of its highest one. `material_at(x, y, z)` is a cell's material, or none for air. Cell z lies between the heights z and z + 1.

- `floor(x, y, z)` is the top of the highest solid cell that's below cell z, or none if there isn't one. It never looks at cell z itself, and it's z just when cell z - 1 is solid.
- `ceiling(x, y, z)` is the bottom of the lowest solid cell from cell z up, or none if there isn't one. It's z just when cell z is solid.

**To tell that a cell is solid,** ask whether `material_at(x, y, z) is not none`, or whether its ceiling is z. Don't compare the floor with the ceiling. They differ in a solid cell that's at height 0 or has air under it, and in an empty column they're both none. In a column that's solid from 0 to 20 and from 25 to 40:

| z | 0 | 20 | 25 | 26 | 40 |
|-|-|-|-|-|-|
| The cell | solid | air | solid | solid | air |
| `floor` | none | 20 | 20 | 26 | 40 |
| `ceiling` | 0 | 25 | 25 | 26 | none |

## Memory and other limits

A span takes a few bytes, and ground that has never had cells takes next to nothing, so a small island in a huge world is cheap. `fill` and `drop_layers` visit every column of their brush, and the other edits pass quickly over empty ground. Large edits are shared among the cores, with the same result on any number of them.

A terrain keeps the memory of what you remove, for reuse, and edits still visit ground that has been emptied. `compact()` gives that memory back, and `byte_size()` says how much the terrain holds. [docs/storage.md](docs/storage.md) says how a terrain is stored, and [docs/timings.md](docs/timings.md) has measurements.

- A brush's or a placed terrain's coordinates have to be within ±2^28.
- Columns that have many spans, and all those of a terrain that's more than 65,279 cells tall, are kept in 16 stores called *pools*. A terrain panics if one of its pools would pass 16 GiB. That includes rounding and room that's kept for reuse, so a pool can be full with about 4 GiB of *runs*, which are spans and the gaps between them. No ordinary world comes near this.
- A program under `must not panic` can't be released if it calls `material_at`, `floor`, `ceiling`, `surface` or `spans`, though those are proved never to panic. The compiler names guards inside the package, and doesn't use those proofs.
- Your program proves parts of the package again for its own brushes. That adds a minute or two to its first `stet prove` or release.

## Saving, loading and undoing

These lines carry on from the first example.

```stet
bytes = world.save()  // Store these, or send them.
loaded = Terrain.load(bytes)

undo = world.save_part(0, 120, 256, 17)  // The corner, the width and the length.
world.cut(tunnel)
world.put(Terrain.load(undo), 0, 120)  // The world is as it was.
```

Terrains have the same save just when they have the same size and cells, so a game can compare worlds by their saves. A part's save is that of a terrain of its width and length, and of the original's height. It isn't clipped, and its columns outside the original are empty. The package touches no files. [docs/format.md](docs/format.md) gives the format, which later releases will go on loading.

`load` only accepts bytes that saving could have given, and repairs nothing. `save` never fails, since no terrain has more columns than a save may. `save_part` and `load` fail with a `SaveError`, which is the first of these that applies:

| `SaveError` | When |
|-|-|
| `:not_a_save` | The bytes don't begin with the format's four letters, `MTNS`. |
| `:damaged` | The check value that ends a save is wrong or missing. |
| `:later_version` | The version is over 1. |
| `:too_large` | There are more than 2^32 columns, which is the only way that `save_part` fails. Loading also fails so if there are more than its `column_limit`, or if a pool would pass 16 GiB, which takes a save of over 4 GiB. |
| `:damaged` | Anything else differs from the format. |

The check value catches accidents. Anyone can forge it, so it doesn't show who made a save.

### A stranger's save

Loading n bytes gives a terrain of at most 5 MiB plus 200 × n, and takes at most about twice that while it works. But limiting the bytes only bounds the load itself. An empty world of any size saves in at most 34 bytes, and dropping snow on one of 16,384 × 16,384 takes 4 GiB. So also tell `load` the most columns that you'll take:

```stet
fn load_shared(bytes: [u8]) -> Terrain {
  if bytes.size > 10_000_000 { fail SaveError.too_large }
  Terrain.load(bytes, column_limit: 2048 * 2048)
}
```

A save with more is refused before any ground is built. With no limit, or one over 2^32, it's 2^32.

### Renumbering after a load

A save holds materials as bare numbers. If an update to your game changes them, renumber what was saved before it:

```stet
var loaded = Terrain.load(bytes)
changed = loaded.renumber([(2, 3), (3, 2), (4, 7)])  // 2 and 3 are swapped, and 4 becomes 7.
```

`renumber` returns `Volumes` of what the changed cells were. Each pair is an old material and a new one. The pairs apply all at once, to the materials that the cells had before the call, so `[(1, 2), (2, 3)]` doesn't turn 1 into 3. If several have the same old material, the last counts. Other cells stay as they are, and those that keep their number aren't counted. Nothing is protected, and it's never refused: the list may be empty, or name materials that the terrain doesn't have.

Several materials may be given the same number, and their spans are then merged where they touch. A save doesn't say which numbers it uses, so keep your game's version beside it, and renumber only once.

## What's proved

These hold for every terrain, however its columns are stored, and for every call that ends without a panic.

- **Making.** A new terrain has the size that was asked for, and is all air. `Terrain.of` is none just when that size is outside the limits.
- **Spans.** As they're stored, and as `spans` lists them, none overlaps another or has zero length, and two that touch are of different materials. A terrain has no cells above its height or off its sides.
- **Fills, cuts and repainting,** with a brush or with another terrain, change no cell outside the shape. Inside it, a fill fills all the air and leaves solid cells. A cut removes every solid cell that isn't protected, and a repainting gives each of those the new material. Neither changes any other cell.
- **Counts.** `cut` and `subtract` report exactly what the terrain lost, in total and for each material. `fill`, `union` and both drops report exactly what it gained.
- **Renumbering** gives each cell the new material of the last pair whose old one it had before the call, and changes no other cell. It never changes which cells are solid, and reports exactly what the changed cells were, in total and for each material.
- **Settling** leaves every column with the same solid cells in the same order, and doesn't move those that aren't loose. In the columns that the brush has cells in, no loose cell is left hanging. The other columns don't change.
- **Drops.** `drop_layers` puts all of its layers, in order, on top of each column under the brush. `drop_terrain` adds all of the other terrain's cells to each column that they're over, in order, and each rests where it would fall to. Neither changes any other cell.
- **A drop is refused** just when a column has no room for it. It then names the first such column, and changes nothing.
- **Putting** gives each cell under the other terrain the material that it has there, and changes no other cell.
- **Saving** gives bytes that depend only on the size and the cells, and no terrain of another size or with other cells has the same ones. A part's save is that of a terrain which holds those columns. No terrain has more than 2^32 columns, and `save` is never refused. `save_part` is refused just when the part has more.
- **Loading** accepts every save of up to 4 GiB that's within its limit on columns, and gives a terrain with the size and the cells that were saved. It never gives more columns than that limit. It accepts no bytes that saving couldn't have given, and what it gives keeps all of the rules here. It never accepts a save that's cut short, has bytes added or has one byte changed.
- **Undoing.** If a part is saved and loaded, only its columns are edited, and it's put back where it was, every cell is as it was before.
- **Answers.** `material_at`, `floor`, `ceiling`, `surface` and `spans` agree with the cells. `compact` changes no column.
- **Shapes.** A `Block`, a `Ball` and `bounds()` have just the cells that they should.
- **Panics.** `Terrain.of`, `material_at`, `floor`, `ceiling`, `surface` and `spans` never panic, and nor does `Terrain.new` for a size within the limits. For the other calls, that's only partly proved, as the next list says.

### Where the proofs stop

- A brush's shape is whatever its three ranges say. The claims hold for any brush, but don't say that a `Tunnel`, or a brush of yours, has the right ranges.
- No edit, `compact`, save or load is proved free of panics as a whole. Its work on the columns is, unless a pool is full, a count passes 2^63 or the brush panics. So are loading's checks of the header, whatever the bytes are. What's left out is the few lines that set the work up, share it among the cores and add up the counts, since a claim can't allow for a panic inside a parallel loop.
- That a pool isn't full before it takes 16 GiB is neither proved nor tested. Loading counts what each pool will need, and refuses a save that would fill one. That count is only tested, with a small limit.
- The proofs about saves use the format as the code's own definitions give it. That it's the one in [docs/format.md](docs/format.md) is only tested.
- A parallel loop is proved as if its passes ran in order. That it gives the same result on any number of cores is the language's promise.
- Nothing is proved about time or memory, or that a call ends. Running out of memory doesn't count as a panic.
- Indexes and sums that the compiler can't clear by itself are still checked at run time.

## What's only tested

These are tested, and not proved.

- The counts that `paint`, `paint_from`, `put` and `settle` return, and `byte_size`.
- The shape of a `Tunnel`, and that working it out doesn't overflow.
- That an edit, `compact`, a save or a load as a whole doesn't panic.
- Which `SaveError` a refused load gives.
- Time and memory, including the bound on loading.

The main tests make random edits of every kind, with every kind of brush, to both a terrain and a plain grid of cells, and compare the two. They do that on small, wide, crowded and very tall terrains, and compare their saves with those of a plain writer that follows docs/format.md. Others try every shorter length and every changed byte of a save, forgeries of each kind, and saves with several faults at once. Scripts run the real build, with its vectors and threads, on the largest terrains and on a column of 16 million spans, and check the time and the memory that it takes.

## Where things are

The code is in this folder, and each file's first comment gives its job. A game imports only mountains.stet and brushes.stet.

| To read about | Start with |
|-|-|
| The public calls, and what's claimed of them | mountains.stet, and rules.stet for claims about several calls |
| Where a column is kept | layout.stet, and then grid.stet, band.stet and store.stet |
| What an edit does to one column | edits.stet |
| How an edit reaches its columns | sweeps.stet, and skipping.stet for how it passes empty ground |
| Saves, and the order of refusals | saving.stet and loading.stet |
| The claims that edits don't panic | panics.stet |

- proofs/ has the lemmas that the claims need, and the proofs that the prover has saved.
- tests/ has the tests that use the package as a game would, with the plain models that they compare it with. A .tests file beside a module tests that module's insides. `stet test` runs both.
- test/ has the scripts that check a real build, for its memory, its speed and the largest inputs. `stet test --scripts` runs them too. Their helpers are in test/support/, and tests/ uses some of those.
- slow/ has the checks that you run by hand. times.sh needs the machine to itself. importer.sh proves a program that imports the package, so run it after a change to any claim or proof.
- bench/ has the programs that measure the package, for docs/timings.md.
