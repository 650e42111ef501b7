# Notes

## Open questions about the spec
1. Is it right that `Terrain(…)` refuses more than 2^32 columns by stopping the program, as it does a side of over 16,777,215? If it could fail instead, games with fixed sizes would have to change wherever they list their failures or read a caught one. So a game whose player picks the size has to call `Terrain.of`, which never panics.

## Rules that must always hold
1. My spans never overlap or have zero length, and two that touch are never of the same material.
2. An edit changes just the cells that I asked it to, and no other cell or column.
3. A cut never takes a protected material, and it tells me exactly how many cells it took.
4. In the columns within my terrain, dropping or settling never loses or makes a cell, and never swaps two layers.
5. Floors and ceilings are where the cells really are.
6. Time and memory depend on spans, and not on how many cells are in them. An edit may take time for all the spans of each column that it visits. An edit that only passes over an empty column takes no memory for it, and a cut, a repainting, a renumbering, a settling, a `put`, a save or a load passes quickly over empty ground. A union or a drop of another terrain passes quickly over that one's, whatever its shape, and also when the drop is refused. A small part costs little, however large its world is.
7. My answers are the same on any number of cores, and whichever form a column is kept in.
8. My terrain has no cells above its height.
9. No call panics, unless my own brush does, a pool passes 16 GiB or a count passes 2^63. Passing a number that's outside its type's range, or more than 2^32 columns to `Terrain(…)`, is my own bug, and stops my program at that call.
10. I pay memory for the ground that I use, and not for the size of the world around it. That holds at every height, for copies and during `compact`, and `byte_size` follows it.
11. Editing a copy never changes the original, nor the other way round.
12. What I save is what I load, cell for cell, and the same size and cells always give the same bytes.
13. No bytes can make loading panic, or give me a terrain that breaks any rule. It only accepts bytes that saving could have given, and a few bytes can't make it take much time or memory.
14. A save that's cut short, has bytes added or has any one byte changed is refused.
15. If I save a part, edit only its columns, and put it back where it was, my world is exactly as before.
16. Later releases load today's saves.
17. Renumbering never changes which cells are solid.
18. Renumbering changes each cell once at most, by the material that it had before the call, and its counts are exact.
19. A renumbering's time doesn't grow with the number of materials that change, beyond reading the list and changing their spans.
20. Any terrain that I can make or load, I can save.
21. Loading never gives me more columns than I allowed.

## Other rules
- A union keeps what was there and only fills air, so it never destroys anything. To overwrite, paint.
- The caller says in each call which materials are protected or loose, since one tool may cut what another can't.
- A drop that doesn't fit is refused whole, and nothing changes.
- Material falls straight down. It never slides into a neighboring column.
- Height 0 is solid ground for whatever falls, but it isn't a cell, so `floor` is none where nothing solid is below.
- The ceiling is the height that was asked about just when the cell there is solid, and the floor is that height just when the cell under it is.
- Painting a cell with the material that it already has doesn't count as a change.
- A layer with no thickness is skipped.
- A refused drop names the first column that has no room, in order of y and then x.
- Every span of a dropped terrain falls, whatever its material. Its columns that are off the sides are left out and aren't counted, as in every other edit, so that a game can drop one load across neighboring terrains.
- A cell that `put` changes from one material to another counts once.
- A limit on columns that's below 0 lets nothing load. A terrain with no width or no length has no columns, however long its other side is.
- Bytes that end before the height does have no size, so they're damaged and never too large. A section's records only count toward a full pool up to the first damage in that section, since what follows can't be trusted.
- Bytes that are too short to hold the format's four letters, or no bytes at all, aren't a save. Any longer piece of a save is damaged.
