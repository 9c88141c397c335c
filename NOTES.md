# Notes

## Rules that must always hold
1. I can always make a record while the disk has a free record or a free block, however scattered the space is.
2. No more blocks are taken for records while a free record exists.
3. When I remove a group's last record, I get all of its blocks back.
4. A number in an unbacked gap is always rejected, whatever bytes are stored there. So is any other number that isn't a live record's.
5. Finding a record by its number takes one read.
6. I read back what I wrote: no record or block has two owners, and none shows its last owner's bytes.
7. A call that's refused changes nothing.
8. No volume has a block larger than 16 MiB.
9. My data comes in as few extents as the free space allows.
10. A request for blocks is refused only if too few are free, however scattered they are.

## Other rules
- For records, the lowest comes first: the lowest free record, the lowest wholly free span, and the lowest span with any free block.
- A whole group is made in preference to filling a partial group's gaps.
- A block that comes free in a gap stays a gap until the volume needs more records, and data may take it meanwhile.
- A volume lives in memory, and isn't saved. Its trees take no blocks, so every free block is usable.
- A group starts at a multiple of its own size. So a free run that straddles such a boundary is used for two partial groups.
- A group keeps all of its blocks until its last record goes. So a request for data blocks can be refused while there are free records.
- A negative count of blocks is the caller's mistake, and panics.
- Record 0 and block 0 are ordinary, and nothing on the disk is reserved.
- Allocating no blocks, or releasing an empty extent that's on the disk, succeeds and does nothing.
