# Notes

## Open questions about the spec
- **Where two solids overlap, whose material does a union keep?** The spec doesn't say. A union keeps what was there and only fills air, so it never destroys anything. To overwrite, paint.
- **Which materials are protected, and which are loose?** The caller says so in each call, since one tool may cut what another can't.
- **What if dropped layers don't fit?** Their amounts have to be preserved, so the whole drop is refused and nothing changes.
- **Should a drop that hangs over the side be refused too?** `drop_terrain` leaves those columns out, as other edits do, and only its count shows the loss.
- **How little memory should a mostly empty world take?** Every column has a line of one size, for speed, so such a world can cost as much as a full one, which falls short of rule 6. README.md has the figures. Storing the world in tiles that are made on first use would mend that, and let edits skip empty ground, for one more lookup in every query.
- **Do columns of very many spans matter?** Each is one flat list, so some small edits take time for spans that they don't touch, which also falls short of rule 6. In a column of 4 million spans, adding one at the bottom takes 1 ms, a `settle` that moves nothing 3 ms, and a stamp of two cells at opposite ends 30 ms. With 1,000 spans, each takes under 10 µs. A tree for each long column would mend that.

## Rules that must always hold
1. My spans never overlap or have zero length, and two that touch are never of the same material.
2. An edit changes just the cells that I asked it to, and no other cell or column.
3. A cut never takes a protected material, and it tells me exactly how many cells it took.
4. Dropping or settling never loses or makes a cell, and never swaps two layers.
5. Floors and ceilings are where the cells really are.
6. Time and memory depend on the spans that I touch, and not on how many cells are in them. An edit that only passes over an empty column takes no memory for it.
7. My answers are the same on any number of cores, and whichever form a column is kept in.
8. My terrain has no cells above its height.
9. No call panics, unless my own brush does, a pool passes 16 GiB or a count passes 2^63.

## Other rules
- Material falls straight down. It never slides into a neighboring column.
- Height 0 is solid ground for whatever falls, but it isn't a cell, so `floor` is none where nothing solid is below.
- Inside solid rock, the floor and the ceiling are both the height that was asked about.
- Painting a cell with the material that it already has doesn't count as a change.
- A layer with no thickness is skipped.
- A refused drop names the first column that has no room, in order of y and then x.
- Every span of a dropped terrain falls, whatever its material. Its columns that are off the sides are left out, and aren't counted.
