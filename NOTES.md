# Notes

## Open questions about the spec
- **Should a file get one run that fits it, in preference to the holes before that?** The spec doesn't say where data goes. It takes the lowest free blocks, which can mean many extents. The demo keeps them in one record, so it refuses a map that falls in 33 holes, even on a disk that's nearly empty.

## Rules that must always hold
1. I can always make a record while the disk has a free record or a free block, however scattered the space is.
2. No more blocks are taken for records while a free record exists.
3. When I remove a group's last record, I get all of its blocks back.
4. A number in an unbacked gap is always rejected, whatever bytes are stored there. So is any other number that isn't a live record's.
5. Finding a record by its number takes one read.
6. I read back what I wrote: no record or block has two owners, and none shows its last owner's bytes.
7. A call that's refused changes nothing.
8. No volume has a block larger than 16 MiB.

## Other rules
- The lowest comes first: the lowest free record, the lowest wholly free span, the lowest span with any free block, and the lowest blocks for data. So a large file is spread over the holes that come before a run that would fit it.
- A whole group is made in preference to filling a partial group's gaps.
- A block that comes free in a gap stays a gap until the volume needs more records.
- A volume lives in memory, and isn't saved. Its trees take no blocks, so every free block is usable.
- A group starts at a multiple of its own size. So a free run that straddles such a boundary is used for two partial groups.
- A group keeps all of its blocks until its last record goes. So a request for data blocks can be refused while there are free records.
- A negative count of blocks is the caller's mistake, and panics.
- Record 0 and block 0 are ordinary, and nothing on the disk is reserved.
- Allocating no blocks, or releasing an empty extent that's on the disk, succeeds and does nothing.
