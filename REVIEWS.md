# Reviews

## 2027-01-09, at b40a645
**No bug found.**

### What I tried
All of it ran in optimized programs that import the package with `stet add`.
- **A separate model,** which follows README.md and NOTES.md. Four million random calls on 2,000 volumes agreed with it in every answer, reason for refusal, usage, and count of reads and writes. The volumes had 0 to 8,200 blocks, empty or scattered, and each number of records to a block. The calls included restores, removing twice, contents a byte too long, files that just fit or just don't, and numbers, offsets and counts at the limits of an Int.
- **The largest volume:** 2^32 blocks of 16 MiB, with the highest number restored and its file filling the rest. The last byte read back, one more was refused as full, and every block came back, in 5 to 9 s.
- **Ties and times:** 200,000 equal holes of six lengths, files whose numbers are 2^7 to 2^22 apart, a million removes with saves or restores among up to a million files, and growing and cutting a file of 200,000 extents. Each took a few microseconds a step, or less. With blocks of 16 MiB, saving or cutting a tiny file takes 0.6 ms.
- **Memory comes back:** saving and removing a 40 MB file and 16,000 records, 50 times in different places, peaked at 80 MB.
- The README's example and the demo print what they should.

### For the owner to decide
README.md or NOTES.md names each of these, so they aren't counted as bugs. The sizes are the defaults.
1. **A restore often can't undo a remove.** On 12 blocks, create records 0 to 64, and remove 64 and 7. Restoring 64 is rejected with `no_group`, though its whole span is free, so its links stay broken. It works if 7 is restored first, but the reason doesn't say so: it's the same as when a file has the block. A volume also can't be rebuilt from a list of numbers that has holes: on a new volume, restore 0, and restoring 64 is rejected. The ticket allows both restores, and SPEC.md's "Existing free records are used before a new group is made" forbids them.
2. **Reading a whole file can end the program, and the volume isn't saved.** On 2^30 blocks, write one byte to a file at offset 2^40, which takes under 200 MB. Then `read_file(number, 0, Int.max_value())` stops with "The program ran out of memory". A site that takes offsets from visitors has to limit them, or read in pieces.
3. **So can a negative argument.** `read_file(number, -1, 1)` on a live record panics, as the ticket for files asked. The same site has to check for that first.

### Noticed
- NOTES.md says that a negative count of blocks panics. That's true of `allocate_blocks`, but `release_blocks` fails with `out_of_range`, and `Volume.new` with `BadGeometry`, which seems right.
- README.md's "little more memory than its block" is tested with 64 KiB to spare. Writing every 256th block, 20,000 times, took about 200 MB for 82 MB of blocks.
- Nothing checks that a freed block's memory comes back. In a scratch copy where `remove` and `release_blocks` zero a block and keep it, `stet prove` and `stet test` both passed.
- The claims on `create` would let it fill a lower group's gaps, if that makes the group whole, while a span is wholly free. It doesn't do that, and tests/model.tests caught a scratch copy that did.

## 2027-01-09, second review, at a1660d8
**One small bug, in memory use.** I saw no wrong answer and no lost data.

### Bug: a file that's cut in steps keeps the memory of the extents that it has lost
**Input.** 500 files in turn grow to 65,536 extents, and are then halved until one block is left. No file's bytes are written.

```stet
var volume = Volume.new(1 << 18)
numbers = List.filled_by(500, _ => volume.create(""))
rest = volume.allocate_blocks(volume.usage().free_blocks)[0]
for i in 0..100_000 { volume.release_blocks(Extent { start: rest.start + 2 * i, count: 1 }) }
for number in numbers {
  volume.set_file_length(number, 4096 * 65_536)
  while volume.file_length(number) > 4096 {
    volume.set_file_length(number, volume.file_length(number) / 2)
  }
}
```

**The right answer** is a peak of about 13 MB, which is what the same files take if each is cut to 4,096 bytes in one call. Each ends with one extent, and only one is ever large at a time. README.md gives a file "a list with 24 bytes for each extent", and the ticket for files allows "a little for each extent".

**What it did.** It peaked at 997 MB, which is 2 MB for each file of one block. That grows with the files, so 250 took 496 MB, and `usage` doesn't show it. Cutting a block at a time took 999 MB. Smaller files do it too: 10,000 files halved from 512 extents took 160 MB, against 13 MB for one cut each.

### What else I tried
All of it ran in programs that import the package, and nothing else went wrong.
- **Shipping:** `stet release` passes for the package and for an importer, and `stet prove deps` proves all 613 claims there without the saved proofs. An importer can name, catch and print each kind of failure. Its unoptimized test of files with 100,000 extents takes about 5 s.
- **Optimized or not:** 600,000 random calls gave the same checksums under `stet run` and `stet build`. The same caller builds for JavaScript and WebAssembly, but I didn't run those.
- **Copies:** 40 copies of a Volume, taken during 20,000 saves and removes with rollbacks to earlier copies, each kept their own records and files. Appending a file's own bytes to it also works.
- **Callers at once:** eight tasks saved, read and removed 16,000 files in one shared Volume. Each read back its own, and the usage added up.
- **Worst-case times:** files coming and going at 30 counts near a hash map's likely limits took at most 1.3 microseconds a step. Filling holes of 1 to 127 blocks took at most 3 for each extent, as README.md says. Adding and cutting the last of 2^18 extents, two million small appends, and refused growths didn't slow down either.

### For the owner to decide
The three points in the review above still stand, and I have none to add.

### Noticed
- With blocks of 16 MiB, making and removing a group's only record takes 1 ms, against 0.3 microseconds with the default sizes.
- A written block of 1 to 16 bytes takes about 40 bytes of memory, and a volume of 100 blocks with one record about 31 KB.
