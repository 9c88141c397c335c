# records
This package is the core of a file system, for a program that can't tell whether its disk will fill with a few large files or with millions of tiny ones. A trail website, say, stores both maps and comments. A fixed table of file records would be the wrong size for one or the other, so this package makes records as they're needed, wherever the disk has room, and gives the room back when they're removed.

The disk is simulated in memory, and nothing is saved when your program ends.

## Store something and read it back
A `Volume` is one disk. You store a **record** on it, which is a few bytes that you find again by their number. Each record also owns a **file**, which can be of any length. So a comment fits in its record, while a map has its title in the record and its image in the file.

Add the package to your program with `stet add PATH/TO/THIS/FOLDER trail/records`. Put this in src/main.stet, and run it with `stet run`.

```stet
import trail/records { Volume }

fn main() {
  // The disk has 1,000 blocks of 4,096 bytes, and a record has 256 bytes.
  var volume = Volume.new(1000)

  // This map leaves just one block for records.
  map = volume.save("Ridge map", "contour ".repeat(999 * 512))
  Console.print(volume.read_file(map, 8, 7).utf8_lossy())

  // A record comes back padded with zeros.
  comment = volume.create("Muddy after the bridge")
  text = volume.find(comment).utf8_lossy().trim_chars("\0")
  Console.print("{comment}: {text}")

  volume.remove(map)
  Console.print("{volume.usage().free_blocks} blocks are free again")
  _ = volume.find(map) catch why { Console.print("{why}") }
}
```

It prints this:

```text
contour
15985: Muddy after the bridge
999 blocks are free again
the record is free
```

A removed record's number is given out again, so drop your references to a record when you remove it.

For a longer example, run `stet run demo/main.stet` in this folder. It fills a disk with maps, and then puts comments in the holes between them.

## How the disk is shared
The disk is divided into **blocks**. Some neighboring blocks are a **run**, and a call describes one by an `Extent`, which is a start and a count. A file lies in as few extents as the free space allows.

A record's number says where it is: it's `block * records_per_block + its place in the block`. That's why finding a record takes one read.

Records are made 64 at a time, as a **group**. The blocks that a group's numbers lie in are its **span**, which is four blocks with the default sizes. When no record is free, the volume makes a group in a span that's wholly free. If there's none, it takes whatever is free in one span, and the group is **partial**. The numbers whose blocks a group doesn't have are its **gaps**. A file may be using those blocks, so a number in a gap is always rejected. When a group's last record is removed, its blocks are free again.

## The calls
Contents that are shorter than their record or block are padded with zeros. records.stet has each call's exact claims, and NOTES.md has the finer rules.

| Call | What it does | It can fail with |
|-|-|-|
| `Volume.new(block_count, block_size = 4096, record_size = 256)` | Makes an empty volume. | `BadGeometry` |
| `create(contents)` | Stores a record with an empty file, and returns its number. | `Full`, `TooLarge` |
| `save(contents, file)` | Stores a record together with its file, and returns its number. | `Full`, `TooLarge` |
| `find(number)` | Returns all of a record's bytes. | `BadNumber` |
| `update(number, contents)` | Replaces a record's bytes. | `BadNumber`, `TooLarge` |
| `remove(number)` | Frees a record and its file. | `BadNumber` |
| `restore(number, contents)` | Stores a record with an empty file under the number that you choose. | `BadNumber`, `TooLarge` |
| `locate(number)` | Returns a record's block and offset. | `BadNumber` |
| `read_file(number, offset, count)` | Returns those bytes of a file, stopping at its end. | `BadNumber`, `TooLarge` |
| `write_file(number, offset, bytes)` | Writes to a file, and lengthens it if need be. | `BadNumber`, `Full` |
| `set_file_length(number, length)` | Cuts a file, or lengthens it with zeros. | `BadNumber`, `Full` |
| `file_length(number)`, `file_extents(number)` | Return a file's length, or its extents in order. | `BadNumber` |
| `allocate_blocks(count)` | Takes blocks for you to use by hand, and returns their extents. | `Full` |
| `read_block(block)`, `write_block(block, contents)` | Read or replace one of those blocks. | `BadBlock`, and for a write `TooLarge` |
| `release_blocks(extent)` | Frees any run of those blocks. Removing a record never does. | `BadBlock` |
| `usage()`, `reads()`, `writes()` | Count the records, groups and blocks, and the disk's operations. | |
| `block_size()`, `record_size()`, `records_per_block()` | Return the volume's sizes. | |

### Putting a removed record back
If you remove a record by mistake, `restore` puts your contents back under its number. That works for any free record. If the number has no group, the restore makes one, provided that the number's block is free and that no record is free anywhere, since free records are always used before more blocks are taken.

If only those free records are in the way, the restore fails with `BadNumber.free_records_first`. To get round that, create stand-ins until no record is free, restore, and remove the stand-ins. They take no blocks. Check first that your contents fit in a record, or the restore will fail and leave the stand-ins behind.

```stet
stand_ins = List.filled_by(volume.usage().free_records, _ => volume.create(""))
volume.restore(number, contents)
for stand_in in stand_ins { volume.remove(stand_in) }
```

## Limits
- A volume has up to 2^32 blocks. The sizes of a block and of a record are powers of two, a block holds from 1 to 64 records, and it's at most 2^24 bytes (16 MiB).
- A read that would return more than 2^30 bytes (1 GiB) fails with `TooLarge`. Only the bytes before the file's end count. You can save and write a larger file as usual, and read it in pieces.
- A negative count for `allocate_blocks` panics, and so does a negative offset, count or length for an existing record's file. Check those first if they come from a visitor.
- Writing more bytes than the machine can hold ends the program. A read needs memory for all that it returns, even for a file's unwritten zeros.

With four million records, a `create`, a `restore` or a `find` takes about 100 to 300 ns. In a file of 200,000 extents, a small read or write takes about a microsecond. A request for blocks takes up to three microseconds for each short extent, however many holes it passes over, though a volume's first request takes about 0.2 s more if it has 2^32 blocks. Cutting or removing a file takes about 2 ns for each block that it frees.

## Memory
A volume's own tables take one or two bits for each block of the disk, and one more once any file has had a block. A block takes no more until it's written, and gives that back when it's freed.

A written block takes its size, and its share of the tree that the written blocks are kept in. That tree has a leaf of 6 KiB for each aligned 256 blocks in which any is written, and a branch of 8 KiB for each such 65,536. So **a lone block costs its size and 6 KiB,** or 14 KiB if it's also alone in its branch. With the default sizes, a whole program peaks at:

| Blocks written | Each costs | Peak |
|-|-|-|
| 20,000 side by side, of 2^23 | 4 KiB | under 95 MB |
| 20,000 that are 256 apart, of 2^23 | 10 KiB | under 220 MB |
| 2,000 that are 65,536 apart, of 2^27 | 18 KiB | under 65 MB |

The groups have a tree of their own, with the same costs for each 256 and 65,536 groups, so a lone record can cost its block and 28 KiB. Each tree also keeps a root, which takes up to 64 bytes for each 65,536 blocks or groups below the highest that it has ever had. These figures are for an optimized build. In a test or under `stet run`, a leaf takes 8 KiB, a branch 10 KiB, and the root a quarter more.

An empty file takes no memory. Any other takes an entry in a map of the files, and a list with 24 bytes for each extent. The list and the map each give up their spare room once they've lost more than half of what they held, in whatever steps. So each stays within about four times what it needs, or room for a few entries.

## What's proved
These hold for every size of volume and every order of calls.

- **You can make a record while there's room.** `create` succeeds whenever the contents fit and there's a free record or a free block, however scattered the space is. A save, a file's growth or a request for blocks fails as full only if too few blocks are free.
- **Free records are used first.** No call takes a block for records while a record is free. `create` and `save` use the lowest free record. When `create` needs blocks, its group is whole if any span is wholly free.
- **Finding a record takes one read,** at the place that its number encodes.
- **A wrong number is rejected.** Apart from `restore`, each call accepts only an existing record's number, so one in a gap is rejected whatever is stored there.
- **You read back what you wrote,** and zeros elsewhere, from a record, a file or a block. No call changes any but those that it names or returns. No block has two owners, and bytes that were removed or cut never show again.
- **Blocks come back.** Removing a record frees its file's blocks, and its group's if it was the last there. A cut frees the blocks past the new end. The disk keeps no bytes for a free block.
- **A restore gives exactly your number.** It succeeds just when the section above says so and the contents fit. It blames free records exactly if they're all that's wrong with the number.
- **`allocate_blocks` returns as few extents as possible,** chosen by the rule in NOTES.md. The calls on blocks accept only those that you allocated by hand.
- **A call that fails changes nothing,** and the reason that it gives is true.
- **The counts are right.** Each number in `usage` is what a count of the whole volume would find. `reads` and `writes` count what NOTES.md says, apart from which changes of length count a write.
- **The limits hold.** `Volume.new` accepts exactly the sizes above, and no read returns more than 2^30 bytes.
- **Every call ends, and none panics,** except for the negative arguments above, or on a disk that's been read or written 2^63 times. `stet add` reports more guards than those, but no call can trip them. The four calls that just return a field have no claim of this.

The proofs don't cover time, or running out of memory.

## What's only tested
- The tests check which free blocks a file is given, so that it has as few extents as possible, and where `save` puts a new group.
- They check that `create` takes a wholly free span, even if filling a lower group's gaps would also give a whole group.
- They check which reason a refusal gives when more than one is true, and which changes of length count a write.
- They check that stand-ins get round `free_records_first`, and that the example and the demo print what they should.
- They check the memory figures, and that freed memory really comes back. A lone record's cost is only tested unoptimized.
- They check that a request doesn't grow slow with the holes that it passes over, nor a small read or write with a file's extents. The times above are measurements.

## The folders
| Where | What's there |
|-|-|
| records.stet | The public calls, each with its claims. records.tests tests the records. |
| core/ | The private modules, each beside its own tests. A Volume's private steps and the terms of its claims are in core/volume/, and the lemmas are in core/proofs/. |
| tests/ | Tests that use the package as a caller would, with a file for each subject. One compares it with the plain version in tests/model/. `stet test` runs these. |
| test/ | Scripts for what only a built program shows: real sizes, times, peak memory and being imported. `stet test --scripts` runs these too, and looks for them under this name. |
| support/ | The helpers that the tests and the scripts share, and the program that measures peak memory. |
| demo/ | The longer example. |
| proofs/ | Proofs that `stet prove` has saved, so that it needn't search for them again. |
