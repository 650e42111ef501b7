# How a terrain is stored

A game needn't know any of this. It explains the costs that [timings.md](timings.md) gives, and the words that the code uses.

## Columns

A column is a list of *runs*, which are its spans and the gaps between them. It's kept in one of two forms.

- **A line** holds up to 4 runs in 16 bytes, 9 in 32, or 20 in 64. An edit finds its place with a vector compare, and moves the runs above with one shuffle. Lines start at 16 bytes, and go to 64 once more than one stored column in 32 doesn't fit. They go back to 16 if so much plain ground is added that this is no longer so. Each 64-byte line also has an *outline* of 2.5 bytes, which answers most floors and ceilings in the sky or in solid rock.
- **The pool** holds the columns that don't fit their lines, and every column of a terrain that's more than 65,279 cells tall. There a column takes 8 bytes, plus 4 for each run, rounded up to a power of two. An edit finds its place by binary search, and merges all the runs from the lowest cell that it reaches to the highest. If their number changes, those above are moved along in one copy. `settle` reads the whole column.

## Bands and strips

Rows are dealt out to 16 bands, each with its own lines and pool. An edit of more than about 500 columns is shared among the cores, with the same result on any number of them.

Memory follows the ground that's in use. A band stores its columns in *strips* of 32 along a row, and only has a strip once an edit has put cells in it. A directory says where each is. That takes 512 bytes for each 4,096 columns that have any strips, and at most one byte for every 1,024 columns of the world, which is 4 MiB in the largest. A new terrain has no strips or directory, and a copy takes what the original does.

## Spare room

Room that's no longer needed is kept for reuse, and so are strips that have been emptied. `compact()` gives both back, and changes to the shortest lines that will do. The program's allocator may keep what it's given for the next use, and not return it to the system. `byte_size()` is the size of the lines, pools and directories. It leaves out a few KiB for each terrain, the spare capacity of its lists, and the working space that edits keep, which is a few times the longest column that each band has handled. A loaded terrain is laid out as `compact` would leave it.
