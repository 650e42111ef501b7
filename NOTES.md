# Notes

## Open questions about the spec
- **Should `Terrain.new` refuse more than 2^32 columns?** README.md gives that limit, but nothing checks it, since rule 9 and a proved claim say that `new` never panics. A larger terrain works until the system refuses its directory, which takes up to one byte for every 1,024 columns.

## Rules that must always hold
1. My spans never overlap or have zero length, and two that touch are never of the same material.
2. An edit changes just the cells that I asked it to, and no other cell or column.
3. A cut never takes a protected material, and it tells me exactly how many cells it took.
4. In the columns within my terrain, dropping or settling never loses or makes a cell, and never swaps two layers.
5. Floors and ceilings are where the cells really are.
6. Time and memory depend on spans, and not on how many cells are in them. An edit may take time for all the spans of each column that it visits. An edit that only passes over an empty column takes no memory for it, and a cut, a repainting or a settling passes quickly over empty ground.
7. My answers are the same on any number of cores, and whichever form a column is kept in.
8. My terrain has no cells above its height.
9. No call panics, unless my own brush does, a pool passes 16 GiB or a count passes 2^63.
10. I pay memory for the ground that I use, and not for the size of the world around it. That holds at every height, for copies and during `compact`, and `byte_size` follows it.
11. Editing a copy never changes the original, nor the other way round.

## Other rules
- A union keeps what was there and only fills air, so it never destroys anything. To overwrite, paint.
- The caller says in each call which materials are protected or loose, since one tool may cut what another can't.
- A drop that doesn't fit is refused whole, and nothing changes.
- Material falls straight down. It never slides into a neighboring column.
- Height 0 is solid ground for whatever falls, but it isn't a cell, so `floor` is none where nothing solid is below.
- Inside solid rock, the floor and the ceiling are both the height that was asked about.
- Painting a cell with the material that it already has doesn't count as a change.
- A layer with no thickness is skipped.
- A refused drop names the first column that has no room, in order of y and then x.
- Every span of a dropped terrain falls, whatever its material. Its columns that are off the sides are left out and aren't counted, as in every other edit, so that a game can drop one load across neighboring terrains.
