# Notes

## Rules that must always hold
1. My spans never overlap or have zero length, and two that touch are never of the same material.
2. An edit changes just the cells that I asked it to, and no other cell or column.
3. A cut never takes a protected material, and it tells me exactly how many cells it took.
4. In the columns within my terrain, dropping or settling never loses or makes a cell, and never swaps two layers.
5. Renumbering never changes which cells are solid. It changes each cell once at most, by the material that it had before the call, and its counts are exact.
6. Floors and ceilings are where the cells really are.
7. My terrain has no cells above its height.
8. My answers are the same on any number of cores, and whichever form a column is kept in.
9. Editing a copy never changes the original, nor the other way round.
10. No call panics, unless my own brush does, a pool passes 16 GiB or a count passes 2^63. Passing a number that's outside its type's range, or more than 2^32 columns to `Terrain(…)`, is my own bug, and stops my program at that call.
11. I pay for spans and for the ground that I use, and not for the cells in them or for the world around them.
    - Memory follows that ground at every height, for copies and during `compact`, and so does `byte_size`. An edit that only passes over an empty column takes no memory for it.
    - An edit may take time for all the spans of each column that it visits. A renumbering's time doesn't grow with the number of materials that change, beyond reading the list and changing their spans.
    - A cut, a repainting, a renumbering, a settling, a `put`, a save or a load passes quickly over empty ground. A union or a drop of another terrain passes quickly over that one's, whatever its shape, and also when the drop is refused.
    - A small part costs little, however large its world is.
12. I can save any terrain that I can make or load. What I save is what I load, cell for cell, and the same size and cells always give the same bytes.
13. Loading only accepts bytes that saving could have given, so it refuses a save that's cut short, has bytes added or has any one byte changed. No bytes can make it panic, or give me a terrain that breaks any rule or has more columns than I allowed, and a few bytes can't make it take much time or memory.
14. If I save a part, edit only its columns, and put it back where it was, my world is exactly as before.
15. Later releases load today's saves.

## Other rules
- Height 0 is solid ground for whatever falls, but it isn't a cell.
- Painting a cell with the material that it already has doesn't count as a change.
- A cell that `put` changes from one material to another counts once.
- A layer with no thickness is skipped.
- A limit on columns that's below 0 lets nothing load. A terrain with no width or no length has no columns, however long its other side is.
- Bytes that end before the height does have no size, so they're damaged and never too large. A section's records only count toward a full pool up to the first damage in that section, since what follows can't be trusted.
- Bytes that are too short to hold the format's four letters, or no bytes at all, aren't a save. Any longer piece of a save is damaged.
