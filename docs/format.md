# The format of a save

This is version 1, which later releases will go on loading. Numbers are unsigned. One of a fixed size has its lowest byte first. A *count* is an LEB128 varint: seven bits in each byte, lowest first, with the top bit set in all but the last. It takes as few bytes as it can, and at most 8.

| Bytes | Field |
|-|-|
| 4 | The letters `MTNS` in ASCII |
| 1 | The version, which is 1 |
| 3, 3 and 3 | The width, the length and the height. Width × length is at most 2^32 |
| Varies | 16 sections, or as many as the length if that's less. Each is a count, and then that many bytes of records |
| 4 | The check value, which is the CRC-32 of all the bytes before it, as zip and PNG work it out |

Section s, counting from 0, has the rows s, s + 16, s + 32 and so on. Its columns are numbered from 0, one row after another, so column (x, y) is number (y ÷ 16) × width + x of section y mod 16, where ÷ rounds down. There's a record for each column that has any solid cells, in order of their numbers, and none for the others.

| Bytes | Field of a record |
|-|-|
| A count | The number of empty columns since the last record's column, or since the start of the section |
| A count | The number of runs, which is at least 1 |
| 3 for each run, or 4 if the height is over 65,535 | The run's top in 2 or 3 bytes, and then its material in one, with 0 for air |

Runs go from the ground up. The first starts at 0, each other starts at the top of the one before, and a run doesn't include its top. Each has at least one cell, and a different material from the one before. The last isn't air, and its top is at most the height.

So a terrain has just one save. This is that of a terrain of 3 × 2 × 300 whose only span is in column (2, 1), from 5 to 260, of material 7:

    4d 54 4e 53  01  03 00 00  02 00 00  2c 01 00    the header
    00                                               section 0, which is empty
    08  02 02  05 00 00  04 01 07                    section 1, with one record
    29 44 19 33                                      the check value

Every later version will begin with the same four letters and its version, and end with the same kind of check value.

[README.md](../README.md#saving-loading-and-undoing) says which refusal is given for bytes that differ from this format.
