# Notes

## Rules that must always hold
1. I can always make a record while the disk has a free record or a free block, however scattered the space is.
2. A request for blocks, a save or a file's growth is refused as full only if too few blocks are free, however scattered they are.
3. No more blocks are taken for records while a free record exists, even by a restore.
4. When I remove a record, I get back all of its file's blocks, and all of its group's if it was the last one there.
5. A number in an unbacked gap is always rejected, whatever bytes are stored there. So is any other number that isn't a live record's, except by a restore.
6. Finding a record by its number takes one read.
7. I read back from a record, a file or a block exactly what I wrote there, and zeros elsewhere, whatever happens to the others. No record or block has two owners, and none shows its last owner's bytes, even after a restore.
8. A call that's refused changes nothing.
9. My data comes in as few extents as the free space allows, and a growing file gains as few.
10. A restored record has exactly the number that I asked for.
11. A refused restore says that free records are in the way exactly when they are all that's wrong with its number.
12. No block is larger than 16 MiB, and no read returns more than 2^30 bytes.
13. When I free blocks or cut a file, I get their memory back, in whatever steps I do it.

## Other rules
**Where records go**
- A new group goes in the lowest wholly free span, even if a partial group has free blocks in its gaps. If there's no such span, the lowest span with a free block is used, for a new partial group or to fill the gaps of the one that's there.
- A span starts at a multiple of its own size. So a free run that straddles such a boundary is used for two partial groups.
- A group keeps all of its blocks until its last record goes. So a request for data blocks can be refused while there are free records.
- A block that comes free in a gap stays a gap until the volume needs more records, and data may take it meanwhile. A restore never fills a gap.
- A group that a restore makes gets all the free blocks of its span.
- A volume's trees, and its files' lengths and extents, take no blocks. Nothing on the disk is reserved, so record 0 and block 0 are ordinary, and every free block is usable.

**Where data goes**
- If a free run holds all that a request still needs, that comes from the start of the lowest such run, whatever spans and gaps it crosses. Otherwise the request takes all of the longest run, the lowest of equals, and goes on in the same way. The extents are returned in order, with neighbors joined.
- A file has just enough blocks for its length, and they never move. `file_extents` joins neighbors. A growing file first takes the free blocks straight after its last one, and the rest as a request does.
- `save` places the file before the record. It needs the file's blocks, and one more if no record is free.
- A file's blocks count as data in `usage`, but using them by their numbers fails with `BadBlock.belongs_to_file`.
- Allocating no blocks succeeds and does nothing. So does releasing an empty extent that starts anywhere from block 0 to the end of the disk.

**Which refusal I get**
- A call judges its record number first, before its contents and even before a negative argument. A negative offset for a live record panics even in a write of no bytes.
- Restoring a live record's number fails with `in_use`. Apart from that and `free_records_first`, a restore gives the reason that `find` would: `out_of_range`, `gap` or `no_group`.
- A negative count of blocks panics only in `allocate_blocks`. `release_blocks` refuses it as outside the volume, and `Volume.new` as a bad block count.
- A new volume's sizes are judged in order: the block count, the block size, and then the record size.
- An extent that's on the disk and has a file's block is refused for that reason, even if it also has a free block or a block of records.
- A `TooLarge` gives the size that was refused, and the limit.

**What counts as a read or a write**
- `find` and `read_block` count one read, and `create`, `restore`, `update` and `write_block` one write. `read_file` and `write_file` count one for each block that they touch, and `save` one write for the record and one for each block.
- Cutting a file to a length that ends inside a block counts one write, which clears the rest of that block. Nothing else counts, not even clearing a freed block.
