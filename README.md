# mountains

A Stet package for tall, diggable terrain. Each column is stored as spans of one material, in three or four bytes each, so what a cliff costs depends on its spans and not on its cells. Unions, cuts and repainting merge lists of spans, and never expand them into cells.

Add it to your project with `stet add PATH/TO/THIS/FOLDER game/mountains`.

```stet
import game/mountains { Layer, Material, Terrain }
import game/mountains/brushes { Block, Tunnel, point }

const bedrock: Material = 1
const rock: Material = 2
const snow: Material = 3

fn main() {
  var world = Terrain(256, 256, 8000)  // x and y are horizontal, and z is up.
  world.fill(Block { low: point(0, 0, 0), high: point(256, 256, 100) }, bedrock)
  world.fill(Block { low: point(0, 0, 100), high: point(256, 256, 5000) }, rock)
  world.drop_layers(world.bounds(), [Layer { material: snow, thickness: 40 }])

  tunnel = Tunnel { start: point(0, 128, 102), end: point(255, 128, 102), radius: 5 }
  removed = world.cut(tunnel, protected: [bedrock])
  Console.print("{removed.of(rock)} cells of rock")  // 16384 cells of rock

  if world.floor(9, 128, 103) is some(floor) and world.ceiling(9, 128, 103) is some(ceiling) {
    Console.print("open from {floor} to {ceiling}")  // open from 100 to 108
  }
}
```

demo/main.stet raises a mountain with a brush of its own, digs through it, and prints a slice: `stet build demo/main.stet -o tmp/demo && tmp/demo`.

## Calls

| With a brush | With another terrain | What it does | Returns |
|-|-|-|-|
| `fill(brush, material)` | `union(other, at)` | Fills air, and leaves solid cells | The number of cells added |
| `cut(brush, protected)` | `subtract(other, at, protected)` | Removes cells | `Volumes` removed: `.total` and `.of(material)` |
| `paint(brush, material, protected)` | `paint_from(other, at, protected)` | Changes solid cells, and leaves air | `Volumes` of what the changed cells were |
| `drop_layers(brush, layers)` | `drop_terrain(other, at)` | Lets new material fall onto what's beneath | The number of cells added, or fails with `NoRoom` |
| | `put(other, x, y)` | Replaces whole columns, air included | The number of cells that changed |
| `settle(brush, loose)` | | Lets loose materials fall into the gaps under them | The number of cells that fell |

One edit takes neither. `renumber(pairs)` gives materials other numbers in the whole terrain, and returns `Volumes` of what the changed cells were.

`drop_layers` and `settle` work on the whole of each column that the brush has cells in. A column has no room for a drop that would end above the terrain's height, or for a span of `drop_terrain` that would start inside a solid cell or below 0. Columns of a dropped terrain that are off the sides are left out.

`put` places the other terrain's column (0, 0) at (x, y), and makes each column under it the same as the other's. Nothing is protected and nothing falls, and cells above the other's height become air.

- **Reading:** `material_at`, `floor` and `ceiling` take `(x, y, z)`, and `surface` and `spans` take `(x, y)`.
- **Brushes:** `Block`, `Ball` and `Tunnel`, or any type of yours that gives the three ranges of the `Brush` trait. `bounds()` covers the whole terrain.
- **Edges:** ranges include their low end and not their high one. Edits are clipped to the terrain, and everything outside it reads as air.
- **Limits of the packing:** 255 materials, 16,777,215 cells along each axis, and coordinates within ±2^28. A terrain panics if one of its 16 pools would pass 16 GiB.
- **The number of columns:** up to 2^32, which is 65,536 × 65,536, or 16,777,215 × 256. No larger terrain can be made or loaded, so every terrain can be saved.

`Terrain(width, length, height)` is for a size that you know is within the limits. Any other is a bug in your program, and stops it at that call. If a player picks the size, use `Terrain.of`, which takes any three numbers and is none if they're outside the limits:

```stet
world = Terrain.of(width, length, 8000) else {
  Console.print("That world is too large.")
  return
}
```

## Floors and ceilings

Cell z lies between the heights z and z + 1.

- `floor(x, y, z)` is the top of the highest solid cell that's below cell z, or none if there isn't one. It never looks at cell z itself, and it's z just when cell z - 1 is solid.
- `ceiling(x, y, z)` is the bottom of the lowest solid cell from cell z up, or none if there isn't one. It's z just when cell z is solid.

**To tell that a cell is solid,** ask whether `material_at(x, y, z) is not none`, or whether its ceiling is z. Don't compare the floor with the ceiling. They differ in a solid cell that's at height 0 or has air under it, and in an empty column they're both none. In a column that's solid from 0 to 20 and from 25 to 40:

| z | 0 | 20 | 25 | 26 | 40 |
|-|-|-|-|-|-|
| The cell | solid | air | solid | solid | air |
| `floor` | none | 20 | 20 | 26 | 40 |
| `ceiling` | 0 | 25 | 25 | 26 | none |

## Saving, loading and undoing

```stet
bytes = world.save()  // Store these, or send them.
loaded = Terrain.load(bytes)

undo = world.save_part(0, 120, 256, 17)  // The corner, the width and the length.
world.cut(tunnel)
world.put(Terrain.load(undo), 0, 120)  // The world is as it was.
```

Terrains have the same save just when they have the same size and cells, so a game can compare worlds by their saves. A part's save is that of a terrain of its width and length, and of the original's height. It isn't clipped, and its columns outside the original are empty. The package touches no files.

`load` only accepts bytes that saving could have given, and repairs nothing. `save` never fails. `save_part` and `load` fail with a `SaveError`, which is the first of these that applies:

| `SaveError` | When |
|-|-|
| `:not_a_save` | The bytes don't begin with the format's four letters. |
| `:damaged` | The check value is wrong or missing. |
| `:later_version` | The version is over 1. |
| `:too_large` | There are more than 2^32 columns, which is the only way that `save_part` fails. Loading also fails so if there are more than its `column_limit`, or if a pool would pass 16 GiB, which takes a save of over 4 GiB. |
| `:damaged` | Anything else differs from the format. |

The check value catches accidents. Anyone can forge it, so it doesn't show who made a save.

**What loading can cost.** Whatever n bytes are given, the terrain's `byte_size()` is at most 5 MiB plus 200 × n, and loading takes at most about twice that while it works, whether or not it succeeds. Its time is in proportion to that too: the costliest forgeries that were tried took 2 ms plus 0.15 µs for each byte, on one core. Real ground is far cheaper, at under 2 × n for the benchmark's world. A loaded terrain is laid out as `compact` would leave it.

**A stranger's save.** Limiting the bytes only bounds the load itself. An empty world of any size saves in at most 34 bytes, and dropping snow on one of 16,384 × 16,384 takes 4 GiB. So also tell `load` the most columns that you'll take:

```stet
fn load_shared(bytes: [u8]) -> Terrain {
  if bytes.size > 10_000_000 { fail SaveError.too_large }
  Terrain.load(bytes, column_limit: 2048 * 2048)
}
```

A save with more is refused before any ground is built. With no limit, or one over 2^32, it's 2^32.

**What a save costs.** It takes 3 bytes for each span or gap, or 4 in a terrain that's more than 65,535 cells tall, and about 2 for each column that has any. Empty columns take none. `save`, `save_part` and `put` skip the strips that aren't stored, and `load` only makes those that have cells. So a ball of radius 100 in 65,536 × 65,536 columns is saved, loaded and put into another such terrain in about 3 ms.

| Work on the benchmark's world, at its best in 6 runs of bench/saves.stet | Four cores | One core |
|-|-|-|
| Save its 52,883,953 spans, in 189,259,728 bytes | 135 ms | 250 ms |
| Load them, into 288 MiB | 145 ms | 355 ms |
| Save 10,000 parts of 17 × 17 columns, dig in each, and load it and put it back | 910 ms | 780 ms |

## Renumbering after a load

A save holds materials as bare numbers. If an update to your game changes them, renumber what was saved before it:

```stet
var loaded = Terrain.load(bytes)
changed = loaded.renumber([(2, 3), (3, 2), (4, 7)])  // 2 and 3 are swapped, and 4 becomes 7.
```

Each pair is an old material and a new one. The pairs apply all at once, to the materials that the cells had before the call, so `[(1, 2), (2, 3)]` doesn't turn 1 into 3. If several have the same old material, the last counts. Other cells stay as they are, and those that keep their number aren't counted. Nothing is protected, and it's never refused: the list may be empty, or name materials that the terrain doesn't have.

Several materials may be given the same number, and their spans are then merged where they touch. A save doesn't say which numbers it uses, so keep your game's version beside it, and renumber only once.

It reads each stored column once, however many materials change, and rewrites those that do. In bench/renumbering.stet, swapping two materials of the benchmark's world takes 120 ms on four cores and 290 ms on one, and changing them all takes 140 ms and 340 ms, at best in 6 runs.

## The format of a save

This is version 1, which later releases will go on loading. Numbers are unsigned. One of a fixed size has its lowest byte first. A *count* is an LEB128 varint: seven bits in each byte, lowest first, with the top bit set in all but the last. It takes as few bytes as it can, and at most 8.

| Bytes | Field |
|-|-|
| 4 | The letters `MTNS` in ASCII |
| 1 | The version, which is 1 |
| 3, 3 and 3 | The width, the length and the height. Width × length is at most 2^32 |
| Varies | 16 sections, or as many as the length if that's less. Each is a count, and then that many bytes of records |
| 4 | The check value, which is the CRC-32 of all the bytes before it, as zip and PNG work it out |

Section s, counting from 0, has the rows s, s + 16, s + 32 and so on. Its columns are numbered from 0, one row after another, so column (x, y) is number (y ÷ 16) × width + x of section y mod 16, where ÷ rounds down. There's a record for each column that has any solid cells, in order of their numbers, and none for the others.

| Bytes | Field of a record |
|-|-|
| A count | The number of empty columns since the last record's column, or since the start of the section |
| A count | The number of runs, which is at least 1 |
| 3 for each run, or 4 if the height is over 65,535 | The run's top in 2 or 3 bytes, and then its material in one, with 0 for air |

Runs go from the ground up. The first starts at 0, each other starts at the top of the one before, and a run doesn't include its top. Each has at least one cell, and a different material from the one before. The last isn't air, and its top is at most the height.

So a terrain has just one save. This is that of a terrain of 3 × 2 × 300 whose only span is in column (2, 1), from 5 to 260, of material 7:

    4d 54 4e 53  01  03 00 00  02 00 00  2c 01 00    the header
    00                                               section 0, which is empty
    08  02 02  05 00 00  04 01 07                    section 1, with one record
    29 44 19 33                                      the check value

Every later version will begin with the same four letters and its version, and end with the same kind of check value.

## Time and memory

A column is a list of *runs*, which are its spans and the gaps between them. It's kept in one of two forms.

- **A line** holds up to 4 runs in 16 bytes, 9 in 32, or 20 in 64. An edit finds its place with a vector compare, and moves the runs above with one shuffle. Lines start at 16 bytes, and go to 64 once more than one stored column in 32 doesn't fit. They go back to 16 if so much plain ground is added that this is no longer so. Each 64-byte line also has an *outline* of 2.5 bytes, which answers most floors and ceilings in the sky or in solid rock.
- **The pool** holds the columns that don't fit their lines, and every column of a terrain that's more than 65,279 cells tall. There a column takes 8 bytes, plus 4 for each run, rounded up to a power of two. An edit finds its place by binary search, and merges all the runs from the lowest cell that it reaches to the highest. If their number changes, those above are moved along in one copy. `settle` reads the whole column.

Rows are dealt out to 16 bands, each with its own lines and pool. An edit of more than about 500 columns is shared among the cores, with the same result on any number of them.

Memory follows the ground that's in use. A band stores its columns in *strips* of 32 along a row, and only has a strip once an edit has put cells in it. A directory says where each is. That takes 512 bytes for each 4,096 columns that have any strips, and at most one byte for every 1,024 columns of the world, which is 4 MiB in the largest. A new terrain has no strips or directory, and a copy takes what the original does.

| Ground | World | Peak with lines | Peak in the pool |
|-|-|-|-|
| An island of 1500 × 1500 columns, with five layers | 8192 × 8192 | 152 MiB | 148 MiB |
| A thin road from corner to corner | 8192 × 8192 | 12 MiB | 10 MiB |
| A ball of radius 100 | 65,536 × 65,536 | 5 MiB | 5 MiB |

`cut`, `subtract`, `paint`, `paint_from`, `renumber` and `settle` skip the strips that aren't stored, so over all of that last world they take about a millisecond. `union`, `drop_terrain`, `subtract` and `paint_from` skip those that the other terrain doesn't store, so adding or dropping that world takes a few milliseconds, even if the drop is refused. Ground that has been emptied is still visited until `compact`. `fill` and `drop_layers` visit every column of their brush.

Room that's no longer needed is kept for reuse, and so are strips that have been emptied. `compact()` gives both back, and changes to the shortest lines that will do. The program's allocator may keep what it's given for the next use, and not return it to the system. `byte_size()` is the size of the lines, pools and directories. It leaves out a few KiB for each terrain, the spare capacity of its lists, and the working space that edits keep, which is a few times the longest column that each band has handled.

bench/world.stet plays through the life of a world of 2048 × 2048 × 8192 cells, which ends with 12.6 spans a column in 288 MiB. These are its best times in 20 runs, on a shared machine that has AVX-512. With only AVX2, the total is about 5% more.

| Work | Four cores | One core |
|-|-|-|
| Fill eight strata, and drop two layers | 150 ms | 410 ms |
| Paint 2,000 veins, and cut 2,000 tunnels | 105 ms | 225 ms |
| Dig 200,000 balls, and settle each | 640 ms | 630 ms |
| 2,000 unions and subtractions of 64 × 64 columns | 125 ms | 275 ms |
| Five snowfalls, each with a settling of the world | 120 ms | 355 ms |
| Five million floors and as many ceilings, at random | 180 ms | 175 ms |
| Read every column's spans | 180 ms | 185 ms |
| In all | 1.54 s | 2.36 s |
| In all, if every column is stored from the start, with no directory | 1.49 s | 2.33 s |

So strips cost this full world about 3% more time on four cores and 1% on one, and no more memory: its peak is 305 MiB either way. It's built in order from its first row, so its strips needn't be looked up, which is also so of any full world after `compact`. Built out of order, it takes 16% more time on four cores and 9% on one, and under 1% more memory.

Queries take up to twice as long when other programs are crowding the processor's cache. bench/main.stet times each kind of edit by itself.

## What's proved

These hold for every terrain, however its columns are stored, and for every call that ends without a panic. The claims about one call are in mountains.stet, and those about several are in rules.stet.

- **Making.** A new terrain has the size that was asked for, and is all air. `Terrain.of` is none just when that size is outside the limits.
- **Spans.** As they're stored, and as `spans` lists them, none overlaps another or has zero length, and two that touch are of different materials. A terrain has no cells above its height or off its sides.
- **Fills, cuts and repainting,** with a brush or with another terrain, change no cell outside the shape. Inside it, a fill fills all the air and leaves solid cells. A cut removes every solid cell that isn't protected, and a repainting gives each of those the new material. Neither changes any other cell.
- **Counts.** `cut` and `subtract` report exactly what the terrain lost, in total and for each material. `fill`, `union` and both drops report exactly what it gained.
- **Renumbering** gives each cell the new material of the last pair whose old one it had before the call, and changes no other cell. It never changes which cells are solid, and reports exactly what the changed cells were, in total and for each material.
- **Settling** leaves every column with the same solid cells in the same order, and doesn't move those that aren't loose. In the columns that the brush has cells in, no loose cell is left hanging. The other columns don't change.
- **Drops.** `drop_layers` puts all of its layers, in order, on top of each column under the brush. `drop_terrain` adds all of the other terrain's cells to each column that they're over, in order, and each rests where it would fall to. Neither changes any other cell.
- **A drop is refused** just when a column has no room for it. It then names the first such column, and changes nothing.
- **Putting** gives each cell under the other terrain the material that it has there, and changes no other cell.
- **Saving** gives bytes that depend only on the size and the cells, and no terrain of another size or with other cells has the same ones. A part's save is that of a terrain which holds those columns. No terrain has more than 2^32 columns, and `save` is never refused. `save_part` is refused just when the part has more.
- **Loading** accepts every save of up to 4 GiB that's within its limit on columns, and gives a terrain with the size and the cells that were saved. It never gives more columns than that limit. It accepts no bytes that saving couldn't have given, and what it gives keeps all of the rules here. It never accepts a save that's cut short, has bytes added or has one byte changed.
- **Undoing.** If a part is saved and loaded, only its columns are edited, and it's put back where it was, every cell is as it was before.
- **Answers.** `material_at`, `floor`, `ceiling`, `surface` and `spans` agree with the cells. `compact` changes no column.
- **Shapes.** A `Block`, a `Ball` and `bounds()` have just the cells that they should.
- **Panics.** `Terrain.of`, `material_at`, `floor`, `ceiling`, `surface` and `spans` never panic, and nor does `Terrain.new` for a size within the limits. For the other calls, that's only partly proved, as the next section says.

## Where the proofs stop

- A brush's shape is whatever its three ranges say. The claims hold for any brush, but don't say that a `Tunnel`, or a brush of yours, has the right ranges.
- No edit, `compact`, save or load is proved free of panics as a whole. Its work on the columns is, unless a pool is full, a count passes 2^63 or the brush panics. So are loading's checks of the header, whatever the bytes are. What's left out is the few lines that set the work up, share it among the cores and add up the counts, since a claim can't allow for a panic inside a parallel loop. These claims are in panics.stet, putting.stet, band.stet, saving.stet, loading.stet and frames.stet.
- That a pool isn't full before 16 GiB is neither proved nor tested. Loading counts what each pool will need, and refuses a save that would fill one. That count is only tested, with a small limit.
- The proofs about saves use the format as the code's own definitions give it. That it's the one described above is only tested.
- A parallel loop is proved as if its passes ran in order. That it gives the same result on any number of cores is the language's promise.
- Nothing is proved about time or memory, or that a call ends. Running out of memory doesn't count as a panic.
- Indexes and sums that the compiler can't clear by itself are still checked at run time.

A program that uses this package proves its internal preconditions again for its own brushes. That adds a minute or two to its first `stet prove` or release. slow/importer.sh tries it, and should be run after a change to any claim or proof, since the gate doesn't.

## What's only tested

- The counts that `paint`, `paint_from`, `put` and `settle` return, and `byte_size`.
- The shape of a `Tunnel`, and that working it out doesn't overflow.
- That an edit, `compact`, a save or a load as a whole doesn't panic.
- Which `SaveError` a refused load gives.
- Time and memory, including the bound on loading.

The tests make random edits, with every kind of brush, to both a terrain and a plain grid of cells, and compare the two. They do that on small, wide and crowded terrains, and at the top of those that are 65,279, 65,280 and 16,777,215 cells tall. They compare lines with the pool in the same way, and test/optimized.stet does so in a real build, with its vectors and threads. It also scatters edits over larger terrains, and compares one that stores few of its strips with one that stores them all. test/large.stet runs a million columns of the greatest height, and one column of 16 million spans. test/memory.stet passes each kind of edit over square, wide and long terrains of 67 million columns that are nearly all empty, and fails if the process passes 250 MiB. tests/ground.tests bounds `byte_size` by the columns in use, for ground that's drawn at random. test/empty_ground.stet checks the peak for an island, a road and a copied ball, and times edits over the largest terrains. Those that take another terrain are timed with a ball, with specks that are drawn at random, and over full ground.

The random edits include `put`, `renumber`, and replacing the terrain by loading its save. Their saves are compared with those of a plain writer that follows this page. tests/refusals.tests tries every shorter length and every changed byte of a save, forgeries of each kind, and saves with several faults at once. test/saved_ground.stet saves, loads and puts back specks in the largest terrains and a column of 16 million runs, and checks the time and the peak. test/saved_world.sh checks the benchmark's world on one core and on four. Its times are checked by slow/save_times.sh, which needs the machine to itself and so isn't in the gate. test/renumbered_world.sh and slow/renumbering_times.sh do the same for renumbering that world, and a ball in the largest one.
