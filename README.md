# records
A file system core that makes its tables of file records as they're needed, and releases them when they're empty. Records and file data share one simulated disk, so the same volume can fill up with a few large maps or with millions of tiny comments. The disk is in memory, and nothing is saved.

Add it to a program with `stet add PATH/TO/THIS/FOLDER trail/records`, and then:

```stet
import trail/records { RecordNumber, Volume }

fn main() {
  // 1,000 blocks of 4,096 bytes, with 16 records of 256 bytes to a block.
  var volume = Volume.new(1000)

  // A large map leaves one block free, which is too little for a whole group.
  extents = volume.allocate_blocks(999)
  volume.write_block(extents[0].start, "the map's first block")

  number = volume.create("Muddy after the bridge")
  comment = volume.find(number).utf8_lossy().trim_chars("\0")
  Console.print("{number}: {comment}")  // 15984: Muddy after the bridge

  // This number is in the same group, but the map has its block.
  _ = volume.find(RecordNumber(15983)) catch e { Console.print("{e}") }

  volume.remove(number)
  Console.print("{volume.usage().free_blocks} block is free again")
}
```

demo/main.stet is a longer one, which keeps each map's extents in its record. Build it with `stet build demo/main.stet -o tmp/demo`, and run tmp/demo.

| Call | What it does | Fails with |
|-|-|-|
| `Volume.new(block_count, block_size = 4096, record_size = 256)` | Makes an empty volume of up to 2^32 blocks. The sizes are powers of two, with 1 to 64 records to a block | `BadGeometry` |
| `create(contents)` | Stores a record, padded with zeros, and returns its number | `Full`, `TooLarge` |
| `find(number)` | Returns all of a record's bytes, with one read | `BadNumber` |
| `update(number, contents)` | Replaces them | `BadNumber`, `TooLarge` |
| `remove(number)` | Frees a record, but not any data blocks that it refers to | `BadNumber` |
| `locate(number)` | Returns a record's block and offset, with no read | `BadNumber` |
| `allocate_blocks(count)` | Takes blocks for data, wherever they are, and returns their extents | `Full` |
| `release_blocks(extent)` | Frees any run of data blocks | `BadBlock` |
| `read_block(block)`, `write_block(block, contents)` | Reads or replaces a data block | `BadBlock`, and for a write `TooLarge` |
| `usage()`, `reads()`, `writes()` | Count records, groups, blocks and the disk's operations | |

A number is only a location, so a removed record's number is given out again. Drop your references to a record when you remove it.

## How it works
- **Numbers.** A record's number is `block * records_per_block + its place in the block`. Each 64 numbers are a group, which covers an aligned span of the disk.
- **Masks.** A group has one mask of the slots that have blocks behind them, and one of the slots in use. A slot with no block is a gap, and its block may hold a file's data.
- **Two trees.** A radix tree has every group, and a tree of bits has those with a free record. Both are in memory, so a number is checked without a read.
- **Growing.** When no record is free, the volume takes a wholly free span. If there's none, it takes whatever is free in one span, as a new partial group or to fill the gaps of the one that's there.

With four million records, a `create`, or a `find` in random order, takes 100 to 200 ns. test/real_size.stet measures that. Memory is the blocks that were written, one or two bits for each block of the disk, and the trees' leaves.

## What's proved
These hold of every call that returns or fails.
- `find`, `update` and `remove` reject a number whose group's mask marks it as a gap, and any other that isn't marked as in use. No gap is ever marked as in use.
- `find` succeeds for every number that's in use, with exactly one read, at the place that the number encodes. Two numbers never share a byte of the disk.
- `create` never returns a number that's in use. Creating or removing a record makes no other record come or go.
- A group is released when its last record is removed, and not while it has one.
- A call that fails changes nothing.

## What's only tested
- `create` succeeds while there's any free record or free block.
- Free records are used before more blocks are taken. It's proved that none are taken while the second tree offers a group, but not that this tree is up to date.
- A released group returns exactly its own blocks, the masks match the blocks that groups hold, and `usage` is right.
- Records and data read back as they were written, and never show an earlier owner's bytes.

tests/model.tests checks those against a plain version, at each number of records to a block, and on every scattering of nine blocks. test/real_size.stet runs four million records, and a volume of 2^32 blocks.

Indexes and arithmetic are checked at run time where they aren't proved, as is that no block is taken or freed twice. A negative count for `allocate_blocks` panics.
