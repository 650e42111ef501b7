# Time and memory

These are measurements, and none of them is proved. [storage.md](storage.md) explains lines, pools, strips and directories.

## A full world

bench/world.stet plays through the life of a world of 2048 × 2048 × 8192 cells, which ends with 12.6 spans a column in 288 MiB. These are its best times in 20 runs, on a shared machine that has AVX-512. With only AVX2, the total is about 5% more.

| Work | Four cores | One core |
|-|-|-|
| Fill eight strata, and drop two layers | 150 ms | 410 ms |
| Paint 2,000 veins, and cut 2,000 tunnels | 105 ms | 225 ms |
| Dig 200,000 balls, and settle each | 640 ms | 630 ms |
| 2,000 unions and subtractions of 64 × 64 columns | 125 ms | 275 ms |
| Five snowfalls, each with a settling of the world | 120 ms | 355 ms |
| Five million floors and as many ceilings, at random | 180 ms | 175 ms |
| Read every column's spans | 180 ms | 185 ms |
| In all | 1.54 s | 2.36 s |
| In all, if every column is stored from the start, with no directory | 1.49 s | 2.33 s |

So strips cost this full world about 3% more time on four cores and 1% on one, and no more memory: its peak is 305 MiB either way. It's built in order from its first row, so its strips needn't be looked up, which is also so of any full world after `compact`. Built out of order, it takes 16% more time on four cores and 9% on one, and under 1% more memory.

Queries take up to twice as long when other programs are crowding the processor's cache. bench/main.stet times each kind of edit by itself.

## A world that's mostly empty

| Ground | World | Peak with lines | Peak in the pool |
|-|-|-|-|
| An island of 1500 × 1500 columns, with five layers | 8192 × 8192 | 152 MiB | 148 MiB |
| A thin road from corner to corner | 8192 × 8192 | 12 MiB | 10 MiB |
| A ball of radius 100 | 65,536 × 65,536 | 5 MiB | 5 MiB |

`cut`, `subtract`, `paint`, `paint_from`, `renumber` and `settle` skip the strips that aren't stored, so over all of that last world they take about a millisecond. `union`, `drop_terrain`, `subtract` and `paint_from` skip those that the other terrain doesn't store, so adding or dropping that world takes a few milliseconds, even if the drop is refused. Ground that has been emptied is still visited until `compact`. `fill` and `drop_layers` visit every column of their brush.

## Saving and loading

A save takes 3 bytes for each span or gap, or 4 in a terrain that's more than 65,535 cells tall, and about 2 for each column that has any. Empty columns take none. `save`, `save_part` and `put` skip the strips that aren't stored, and `load` only makes those that have cells. So a ball of radius 100 in 65,536 × 65,536 columns is saved, loaded and put into another such terrain in about 3 ms.

| Work on the benchmark's world, at its best in 6 runs of bench/saves.stet | Four cores | One core |
|-|-|-|
| Save its 52,883,953 spans, in 189,259,728 bytes | 135 ms | 250 ms |
| Load them, into 288 MiB | 145 ms | 355 ms |
| Save 10,000 parts of 17 × 17 columns, dig in each, and load it and put it back | 910 ms | 780 ms |

Whatever n bytes are given to `load`, the terrain's `byte_size()` is at most 5 MiB plus 200 × n, and loading takes at most about twice that while it works, whether or not it succeeds. Its time is in proportion to that too: the costliest forgeries that were tried took 2 ms plus 0.15 µs for each byte, on one core. Real ground is far cheaper, at under 2 × n for the benchmark's world.

## Renumbering

A renumbering reads each stored column once, however many materials change, and rewrites those that do. In bench/renumbering.stet, swapping two materials of the benchmark's world takes 120 ms on four cores and 290 ms on one, and changing them all takes 140 ms and 340 ms, at best in 6 runs.
