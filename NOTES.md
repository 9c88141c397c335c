# Notes

## Rules that must always hold
1. I can always make a record while the disk has a free record or a free block, however scattered the space is.
2. No more blocks are taken for records while a free record exists, even by a restore.
3. When I remove a group's last record, I get all of its blocks back.
4. A number in an unbacked gap is always rejected, whatever bytes are stored there. So is any other number that isn't a live record's, except by a restore.
5. Finding a record by its number takes one read.
6. I read back what I wrote: no record or block has two owners, and none shows its last owner's bytes.
7. A call that's refused changes nothing.
8. No volume has a block larger than 16 MiB.
9. My data comes in as few extents as the free space allows, and a growing file gains as few.
10. A request for blocks is refused only if too few are free, however scattered they are.
11. I read back from a file exactly what I wrote, and zeros elsewhere, whatever happens to other files, records and blocks.
12. A file's blocks are its alone, and I get them all back when I remove its record.
13. A save or a growth is refused as full only if too few blocks are free.
14. A restored record has exactly the number that I asked for.
15. Restoring never changes another record, a file, or a block that I allocated by hand.
16. Nothing of a removed record or its file comes back with a restore, except what I give.
17. No read returns more than 2^30 bytes.
18. When I free blocks or cut a file, I get their memory back, in whatever steps I do it.
19. A refused restore says that free records are in the way exactly when they are all that's wrong with its number.

## Other rules
- When I create or save a record, the lowest comes first: the lowest free record, the lowest wholly free span, and the lowest span with any free block.
- A whole group is made in preference to filling a partial group's gaps.
- A block that comes free in a gap stays a gap until the volume needs more records, and data may take it meanwhile. A restore never fills a gap.
- A volume lives in memory, and isn't saved. Its trees, and its files' lengths and extents, take no blocks, so every free block is usable.
- A group starts at a multiple of its own size. So a free run that straddles such a boundary is used for two partial groups.
- A group keeps all of its blocks until its last record goes. So a request for data blocks can be refused while there are free records.
- A negative count of blocks is the caller's mistake, and panics. So does a negative offset, count or length for a file, even in a write of no bytes. But a number that isn't a live record's is rejected before that.
- Record 0 and block 0 are ordinary, and nothing on the disk is reserved.
- Allocating no blocks, or releasing an empty extent that's on the disk, succeeds and does nothing.
- Cutting a file to a length that ends inside a block counts one write, which clears the rest of that block. Any other change of length counts none.
- An extent that's on the disk and has a file's block is refused for that reason, even if it also has a free block or a block of records.
