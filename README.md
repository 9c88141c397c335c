# records
A file system core that makes its tables of file records as they're needed, and releases them when they're empty. Each record owns a file, which is empty at first. Records and file data share one simulated disk, so the same volume can fill up with a few large maps or with millions of tiny comments. The disk is in memory, and nothing is saved.

Add it to a program with `stet add PATH/TO/THIS/FOLDER trail/records`, and then:

```stet
import trail/records { RecordNumber, Volume }

fn main() {
  // 1,000 blocks of 4,096 bytes, with 16 records of 256 bytes to a block.
  var volume = Volume.new(1000)

  // A large map leaves one block free, which is too little for a whole group.
  map = volume.save("Ridge map", "contour ".repeat(999 * 512))
  Console.print(volume.read_file(map, 8, 7).utf8_lossy())  // contour

  number = volume.create("Muddy after the bridge")
  comment = volume.find(number).utf8_lossy().trim_chars("\0")
  Console.print("{number}: {comment}")  // 15985: Muddy after the bridge

  // This number is in the same group, but the map has its block.
  _ = volume.find(RecordNumber(15983)) catch e { Console.print("{e}") }

  volume.remove(map)
  Console.print("{volume.usage().free_blocks} blocks are free again")  // 999
}
```

demo/main.stet is a longer one, which fills a disk with maps and then with comments. Build it with `stet build demo/main.stet -o tmp/demo`, and run tmp/demo.

| Call | What it does | Fails with |
|-|-|-|
| `Volume.new(block_count, block_size = 4096, record_size = 256)` | Makes an empty volume of up to 2^32 blocks. The sizes are powers of two, with 1 to 64 records to a block, and a block is at most 2^24 bytes (16 MiB) | `BadGeometry` |
| `create(contents)` | Stores a record, padded with zeros, and returns its number | `Full`, `TooLarge` |
| `find(number)` | Returns all of a record's bytes, with one read | `BadNumber` |
| `update(number, contents)` | Replaces them | `BadNumber`, `TooLarge` |
| `remove(number)` | Frees a record and its file, but not any blocks that you allocated by hand | `BadNumber` |
| `restore(number, contents)` | Stores a new record under exactly that number, padded with zeros and with an empty file | `BadNumber`, `TooLarge` |
| `locate(number)` | Returns a record's block and offset, with no read | `BadNumber` |
| `save(contents, file)` | Stores a record together with its file, and returns its number | `Full`, `TooLarge` |
| `read_file(number, offset, count)` | Returns those bytes of a record's file, stopping at its end, with one read for each block. It returns at most 2^30 bytes (1 GiB) | `BadNumber`, `TooLarge` |
| `write_file(number, offset, bytes)` | Puts bytes there, and lengthens the file if they pass its end, with one write for each block | `BadNumber`, `Full` |
| `set_file_length(number, length)` | Cuts the file, or lengthens it, which claims its room | `BadNumber`, `Full` |
| `file_length(number)`, `file_extents(number)` | Return its length, or its extents in the file's order, with no read | `BadNumber` |
| `allocate_blocks(count)` | Takes blocks for you to use by hand, in as few extents as the free space allows, and returns those | `Full` |
| `release_blocks(extent)` | Frees any run of those blocks | `BadBlock` |
| `read_block(block)`, `write_block(block, contents)` | Reads or replaces one of those blocks | `BadBlock`, and for a write `TooLarge` |
| `usage()`, `reads()`, `writes()` | Count records, groups, blocks and the disk's operations | |
| `block_size()`, `record_size()`, `records_per_block()` | Return the volume's sizes | |

Bytes that a file gains without a write read as zeros. A file's blocks count as data in `usage`, but can't be read, written or released by their numbers, which fails with `BadBlock.belongs_to_file`.

A read that would return more than 2^30 bytes fails with `TooLarge`, which gives that size and the limit. The size is what's left after stopping at the file's end, so a huge count still reads all of a smaller file. A larger file can be saved and written as usual, and read in pieces.

A number is only a location, so a removed record's number is given out again. Drop your references to a record when you remove it.

If you remove one by mistake, `restore` puts your contents back under its number. It takes any free record, even if a lower one is free or the number has never been used. If there's no group at the number, it makes one from all the free blocks of that span, provided that the number's own block is free and that **no record is free anywhere**, since free records are always used before more blocks are taken. A live record's number fails with `BadNumber.in_use`, and one that only the free records are in the way of with `BadNumber.free_records_first`. Any other that can't be restored fails as `find` would, with `out_of_range`, `gap` or `no_group`, and you can then create the record afresh. The number is judged before the contents.

To get round `free_records_first`, create stand-ins until no record is free, restore, and remove the stand-ins. They take no blocks. The contents haven't been judged yet, so check first that they fit, or the restore will fail and leave the stand-ins behind.

```stet
stand_ins = List.filled_by(volume.usage().free_records, _ => volume.create(""))
volume.restore(number, contents)
for stand_in in stand_ins { volume.remove(stand_in) }
```

## How it works
- **Numbers.** A record's number is `block * records_per_block + its place in the block`. Each 64 numbers are a group, which covers an aligned span of the disk.
- **Masks.** A group has one mask of the slots that have blocks behind them, and one of the slots in use. A slot with no block is a gap, and its block may hold a file's data.
- **Two trees.** A radix tree has every group, and a tree of bits has those with a free record. Both are in memory, so a number is checked without a read.
- **Growing.** When no record is free, the volume takes a wholly free span. If there's none, it takes whatever is free in one span, as a new partial group or to fill the gaps of the one that's there.
- **Data.** A free run is a stretch of neighboring free blocks, as long as it can be, whatever spans and gaps it crosses. If a run holds all that a request still needs, that comes from the start of the lowest such run. Otherwise the request takes the whole of the longest run, the lowest of equals, and goes on in the same way. The extents are returned in order.
- **Files.** A file has just enough blocks for its length, and they never move. A growing file first takes the free blocks straight after its last one, and the rest as a request for data does. `save` places the file before the record. Each file that isn't empty has its length and its extents in a hash map, and a read or a write finds each block by a binary search of those. One more bit for each block says whether it's a file's.
- **Finding runs.** A third tree has the longest free run in each part of the disk, so a request passes over any number of holes at once. Other calls only mark the parts that they change, and the next request brings those up to date.

With four million records, a `create`, or a `find` in random order, takes 100 to 200 ns, and a `restore` about as long as a `create`. test/real_size.stet measures that. A request for blocks takes from half a microsecond to three for each short extent, however many holes it passes over. It also reads the free bits once for each 4,096 blocks in which one has changed since the last request, so a volume's first request reads them all, which for 2^32 blocks takes about 0.2 s.

In a file of 200,000 extents, a small read or write takes about a microsecond. test/large_files.stet measures that. Cutting or removing a file takes about 2 ns for each block that it frees, even one that was never written.

## Memory
A volume's own tables take one or two bits for each block of the disk, and one more once any file has had a block. A block takes no more until it's written, and gives that back when it's freed.

A written block takes its size, and its share of a radix tree. The tree has a leaf of 6 KiB for each aligned 256 blocks in which any is written, and a branch of 8 KiB for each such 65,536. So **a lone block costs its size and 6 KiB,** or 14 KiB if it's also alone in its branch. With the default sizes, the tables and the heap's overhead, a whole program peaks at:

| Blocks written | Each costs | Peak |
|-|-|-|
| 20,000 side by side, of 2^23 | 4 KiB | under 95 MB |
| 20,000 that are 256 apart, of 2^23 | 10 KiB | under 220 MB |
| 2,000 that are 65,536 apart, of 2^27 | 18 KiB | under 65 MB |

The groups have a tree of their own, with the same costs for each 256 and 65,536 groups, so a lone record can cost its block and 28 KiB. Each tree also keeps a root, which takes up to 64 bytes for each 65,536 blocks or groups below the highest that it has ever had. These figures are for an optimized build. In a test or under `stet run`, a leaf takes 8 KiB, a branch 10 KiB, and the root a quarter more.

A file that isn't empty takes an entry in the map, and a list with 24 bytes for each extent. The list and the map each give up their spare room once they've lost more than half of what they held, in whatever steps. So each stays within about four times what it needs, or room for a few entries.

## What's proved
These hold for every size of volume and every order of calls. The claims are at the top of each function in records.stet, and below the types there and in core/. The lemmas are in core/proofs/.

**Records**
- `create` succeeds whenever the contents fit and there's a free record or a free block, however scattered the space is. It returns the lowest free record, and never one that's in use. The record's file is empty.
- `create`, `save` and `restore` take no block for records while a record is free.
- When `create` needs blocks, it takes them only for the new record's group. If any span is wholly free, that group is whole, and no wholly free span is lower. Otherwise it's in the lowest span that has a free block.
- `find` takes exactly one read, at the place that the number encodes.
- `find`, `update`, `remove`, `locate` and the calls on a file accept a live record's number, and reject any other. So a number in a gap is rejected, whatever is stored there. A call on a file checks the number first.
- Removing a record frees all of its file's blocks. Removing a group's last record frees the group's blocks too, but not the data in its gaps. No other block comes free.

**Restoring**
- `restore` accepts a free record's number. It also accepts a number that has no group, if the number's block is free and no record is free anywhere. It then succeeds, provided that the contents fit.
- Any other number is rejected, whatever the contents, with the reason that's true of it: it's in use, outside the volume, in a gap or without a group. The reason is `free_records_first` instead exactly if the number is on the volume and has a free block and no group, while a record is free. No other call gives that reason.
- A restored record has the number that you asked for, your contents padded with zeros, and an empty file. No other record, no file and no block that you allocated by hand changes.
- If a restore makes a group, the group gets all the free blocks of its span. No other block is taken or freed.

**Files**
- `read_file` returns what `save` and `write_file` last put there, and zeros elsewhere, up to the file's end. What's cut from a file never comes back.
- No read returns more than 2^30 bytes. `read_file` fails as too large exactly if the number is a live record's and it would return more.
- Only a write, a new length or a `remove` changes a file, and only the file of the record that it names.
- A file has just enough blocks for its length, and none twice. A cut frees those past the new end, and the rest never move. `file_extents` lists them in order, with neighbors joined.
- `save` fails as full exactly if the contents fit and too few blocks are free. It needs the file's blocks, and one more if no record is free. A write or a new length fails as full exactly if it needs more blocks than are free, however large it is.

**Blocks**
- A block is free, a group's, one file's or yours by hand, and never two of those. A number is in a gap exactly if its group doesn't hold its block.
- A free block is cleared, and the disk keeps no bytes for it, however it was freed. The radix trees release their empty nodes, apart from one spare branch and leaf each.
- `allocate_blocks` hands out just as many blocks as you asked for, and fails only if too few are free. They were all free, and they read as zeros.
- It returns as few extents as any choice of free blocks could, in order, with neighbors joined. If a run holds the whole request, it uses the start of the lowest such run. Otherwise it takes the longest runs, the lowest first if they tie, and the rest from the start of the lowest other run that holds it.
- `release_blocks`, `read_block` and `write_block` accept the blocks that you allocated by hand, and no others.

**The whole volume**
- `Volume.new` accepts exactly the sizes in the table, and starts with every block free. No volume has a block larger than 16 MiB.
- `find` and `read_block` return what was last written there, padded with zeros. No call changes a record, or a block that you allocated by hand, other than those that it names or returns.
- A call that fails changes nothing, and the reason that it gives is true, as are the sizes in a `TooLarge`.
- Each number in `usage` is what a count of every record, group or block would find.
- A `find` or a `read_block` that succeeds counts one read, and a `create`, a `restore`, an `update` or a `write_block` one write. `read_file` and `write_file` count one for each block that they touch, `save` one write for the record and one for each block, and `set_file_length` one write at most. Nothing else counts, not even clearing a freed block.
- Every call ends, and none panics, except in two cases. One is a negative count for `allocate_blocks`, or a negative offset, count or length for a live record's file. The other is a disk that's been read or written 2^63 times. `stet add` reports more guards than those, but no call of a Volume can trip them. The four calls that just return a field have no claim of this.

The proofs don't cover time, or running out of memory. Writing more bytes than the machine can hold ends the program. A read needs memory for all that it returns, up to 1 GiB, even if that's a file's unwritten zeros.

## What's only tested
- That `create` takes a wholly free span, even if filling a lower group's gaps would also give a whole group.
- Which reason a refusal of blocks or of a number gives, when more than one is true.
- Which free blocks a file is given, and that `save` places them before its record, whose group goes where `create` would put it.
- That stand-ins get round `free_records_first`.
- Which changes of length count a write.
- What a written block costs in memory, alone or among others, and that a volume's own tables take one or two bits for each block. A lone record's cost is only tested unoptimized.
- An empty file takes no memory, and a file's block that's never written takes only its bit.
- That the program's memory really goes down when the disk lets go of a block.
- A file's memory follows its present extents, and the map's the present files, however they got there. Keeping it so doesn't copy them at every cut.
- A request doesn't grow slow with the holes that it passes over, nor a small read or write with a file's extents.
- The demo.

tests/model.tests compares a Volume with a plain version, in every answer and in its counts of reads and writes. It does that at each number of records to a block, with contents of varying length, and on scattered volumes of up to 20,000 blocks. It also tries every scattering of nine blocks for records and for a restore, of ten for data, and of eight around a growing file. tests/files.tests has examples of each call on a file, and tests/restore.tests of `restore`. tests/memory.tests measures what a new volume, a request, a write and a file allocate, and tests/kept_memory.tests what stays in use after each step. test/peak_memory.sh limits the peak of an optimized program. test/real_size.stet creates and restores four million records, and runs a volume of 2^32 blocks. test/many_holes.stet times requests on a disk with two million holes. test/large_files.stet runs files of 200,000 extents and of 32 GiB, and a million small ones. test/large_reads.stet makes the largest read, and reads larger files in pieces. test/importer.sh proves claims in a program that imports the package.
