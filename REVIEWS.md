# Reviews

## 2027-01-09, of 90f97de

No wrong cell or count, lost data or undue cost was found. There's one harmless mismatch with README.md.

### What was tried
All of it ran in a built program that imports the package. That program could also be released, and `stet prove deps` passed in it.
- 1,200 runs of 150 random edits, against a separate model in Python, on one, three and four cores. They had every edit, a terrain as its own stamp, a brush with reversed and endless ranges, terrains with no width or no height, and heights on both sides of 65,279 and 65,535. Counts, refusals, queries and saves all agreed.
- 480,000 columns of tunnels, against exact arithmetic, with ends and radii up to 2^28 and on both sides of the switch between solving and searching. All agreed.
- 40,000 saves, most of them altered and given a right check value, against a reader written from README.md. Both accepted the same ones, and those saved to the same bytes again.
- The costliest save that I could devise. It loaded into 187 bytes for each of its own, within the bound of 200.
- Time and memory in square, wide and long worlds of 2^32 columns, in a million columns of 255 spans, and in one column of 16 million. Renumbering all 255 materials took under twice as long as renumbering one.
- The counts of the renumbering ticket's cases 1 to 5, and the two timing scripts in slow/.

### Bugs
1. **A save of version 0 with too many columns gets the wrong refusal.** It's refused either way, and saving never writes one.
   - Input: `Terrain.load` of `4d 54 4e 53 00 ff ff ff ff ff ff 01 00 00 5a 3c 90 da`, which is version 0, 16,777,215 × 16,777,215 × 1, with a right check value.
   - Right answer: `:too_large`. README.md says that the error is the first in its table that applies. A version of 0 only comes under the last row, "anything else".
   - What it did: failed with `:damaged`.

### For the owner to decide
README.md or NOTES.md names each of these gaps, so none is a bug, but each could hurt a user.
1. **Should `Terrain.new` refuse more than 2^32 columns?** `Terrain(100_000, 100_000, 100)` is made and edited without complaint, and only `save` fails, with `:too_large`. So a game may first learn of the limit when a player saves, and can then only save parts. With sides of 4,194,304, filling one ball of radius 10 in the far corner took 16 GiB and 16 seconds.
2. **Should `union` and `drop_terrain` skip empty ground?** With two terrains of 65,536 × 65,536, of which the other holds one ball of radius 100, they took 4.6 and 10 seconds. `put` took under 5 ms.
3. **Should a full pool be a refusal?** A pool held 256 columns of 16,777,215 spans, which is its whole 16 GiB. Putting one more in that row panicked, as README.md says, and that ends a game with whatever it hasn't saved. No ordinary world comes near this.
