# Reviews

## 2027-01-09, of 90f97de

No wrong cell or count, lost data or undue cost was found. There's one harmless mismatch with README.md.

### What was tried
All of it ran in a built program that imports the package. That program could also be released, and `stet prove deps` passed in it.
- 1,200 runs of 150 random edits, against a separate model in Python, on one, three and four cores. They had every edit, a terrain as its own stamp, a brush with reversed and endless ranges, terrains with no width or no height, and heights on both sides of 65,279 and 65,535. Counts, refusals, queries and saves all agreed.
- 480,000 columns of tunnels, against exact arithmetic, with ends and radii up to 2^28 and on both sides of the switch between solving and searching. All agreed.
- 40,000 saves, most of them altered and given a right check value, against a reader written from README.md. Both accepted the same ones, and those saved to the same bytes again.
- The costliest save that I could devise. It loaded into 187 bytes for each of its own, within the bound of 200.
- Time and memory in square, wide and long worlds of 2^32 columns, in a million columns of 255 spans, and in one column of 16 million. Renumbering all 255 materials took under twice as long as renumbering one.
- The counts of the renumbering ticket's cases 1 to 5, and the two timing scripts in slow/.

### Bugs
1. **A save of version 0 with too many columns gets the wrong refusal.** It's refused either way, and saving never writes one.
   - Input: `Terrain.load` of `4d 54 4e 53 00 ff ff ff ff ff ff 01 00 00 5a 3c 90 da`, which is version 0, 16,777,215 × 16,777,215 × 1, with a right check value.
   - Right answer: `:too_large`. README.md says that the error is the first in its table that applies. A version of 0 only comes under the last row, "anything else".
   - What it did: failed with `:damaged`.

### For the owner to decide
README.md or NOTES.md names each of these gaps, so none is a bug, but each could hurt a user.
1. **Should `Terrain.new` refuse more than 2^32 columns?** `Terrain(100_000, 100_000, 100)` is made and edited without complaint, and only `save` fails, with `:too_large`. So a game may first learn of the limit when a player saves, and can then only save parts. With sides of 4,194,304, filling one ball of radius 10 in the far corner took 16 GiB and 16 seconds.
2. **Should `union` and `drop_terrain` skip empty ground?** With two terrains of 65,536 × 65,536, of which the other holds one ball of radius 100, they took 4.6 and 10 seconds. `put` took under 5 ms.
3. **Should a full pool be a refusal?** A pool held 256 columns of 16,777,215 spans, which is its whole 16 GiB. Putting one more in that row panicked, as README.md says, and that ends a game with whatever it hasn't saved. No ordinary world comes near this.

## 2027-01-09, of c398f7d

No bug was found. This review looked where the one above didn't. The code is the same, so that one's bug and questions still stand.

### What was tried
All of it ran in built programs that import the package.
- **Other processors and targets.** 160,000 random edits agreed with a separate model of the cells, with AVX-512 and again with only AVX2. They used materials from all of 1 to 255, and a brush that panics if it's asked about a column outside its ranges or the terrain. The first 32,000 also agreed in Wasm, and the first 3,200 in JavaScript. In the far corners of the largest worlds, native code, Wasm and JavaScript gave the same counts and check values. ARM, macOS and Windows couldn't be built on this machine.
- **Other importers.** Four programs were released. One only loads. The others have brushes that are a variant, are generic, use floats, recurse, read a terrain or edit one of their own.
- **Several callers.** 32 worlds that were edited at once, in tasks and in a parallel loop, saved as they do alone. A brush's panic in a shared-out cut ended only its isolated task, 200 times out of 200.
- **A long game.** Over 6 million small edits to one world, with lines and again without, memory leveled off at under 40 MiB and the counts added up to the cells that were left. Then 400 rounds of saving, loading, copying and compacting peaked at 107 MiB.
- **Saves of over 4 GiB,** all in one section, from a pool and from lines. Both loaded with the right number of cells, and were refused with a byte changed near the start, past 2 GiB or near the end.
- **One argument changed,** to compare times: the height of the terrain and of the stamp, a tunnel's length, a thin part's length and the shape of the world. None cost unduly.
- The demo, and README.md's examples of digging and undoing.

### Bugs
None.

### For the owner to decide
1. **Should `load` let the caller limit a world's size?** README.md says that limiting the bytes limits what a stranger can make you spend, but that's only so of the load itself. An empty world of any size saves in at most 34 bytes. Loading one of 16,384 × 16,384 and dropping snow on its `bounds()`, as README.md's first example does, took 4 GiB. With 65,536 × 65,536 it ran out of the 12 GiB that I allowed. A game can check `width` and `length` after loading, but nothing tells it to.
2. **What's the floor in the lowest cell of a span?** NOTES.md says that inside solid rock it's the height that was asked about. But in a column that's solid from 0 to 20 and from 25 to 40, `floor` is 20 at 25, and none at 0, though both cells are solid. That's what `floor`'s own comment says, and a height can fairly be read as a cell's underside. A game that takes `floor == ceiling` to mean buried would miss those cells.
3. **A pool can be full with only 4 GiB of runs in it,** which bears on the third question above. 129 columns in one row, grown together by doubling, panicked on the way to 8,388,609 runs each. The rest of the 16 GiB was rounding and room kept for reuse. No ordinary world comes near this.
4. **Should a program under `must not panic` be able to read a terrain?** Its release is refused for calling any of the five queries, each of which is proved never to panic. The compiler names guards inside the package, and doesn't use those claims.
