// Reads and writes a file's bytes in the blocks that it has, one block at a time.
import ./disk { Disk, counter_is_full }
import ./file { File, Length }

part proofs/file_bytes

// A read's bytes all take memory, even a file's unwritten zeros.
pub const max_read_size = 1 << 30

pub type ReadSize = Int where 0 <= it <= max_read_size

pub fn read(edit disk: Disk, file: File, offset: Size, count: ReadSize) -> List<u8> {
  require disk.block_size > 0, offset + count <= file.block_count() * disk.block_size

  spec blocks = file.blocks()
  spec touched = blocks_touched(offset, count, old disk.block_size)

  claim never panics except [counter_is_full]
  claim before counter_is_full() { old disk.reads + touched > Int.max_value() }
  claim terminates
  claim result.size == count
  claim every at, byte in result { byte == byte_at(disk, blocks, offset + at) }
  claim disk.reads == old disk.reads + touched and disk.has_only_been_read(old disk)

  var bytes = List<u8>()
  bytes.reserve(count)
  while bytes.size < count {
    invariant every at, byte in bytes { byte == byte_at(old disk, blocks, offset + at) }
    invariant disk.reads == old disk.reads + blocks_touched(offset, bytes.size, disk.block_size)
    invariant bytes.size == 0 or bytes.size == count or (offset + bytes.size) % disk.block_size == 0
    decreases count - bytes.size

    at = offset + bytes.size
    size = min(count - bytes.size, disk.block_size - at % disk.block_size)
    proof one_block_more(offset, bytes.size, size, count, disk.block_size)
    proof is_one_block(at, size, disk.block_size, blocks.size)
    bytes.extend(disk.read(file.block(at / disk.block_size), at % disk.block_size, size))
  }

  bytes
}

pub fn write(edit disk: Disk, file: File, offset: Size, bytes: [u8]) {
  require disk.block_size > 0, offset + bytes.size <= file.block_count() * disk.block_size

  spec blocks = file.blocks()
  spec touched = blocks_touched(offset, bytes.size, old disk.block_size)

  claim never panics except [counter_is_full]
  claim before counter_is_full() { old disk.writes + touched > Int.max_value() }
  claim terminates
  claim has_written(disk, old disk, blocks, offset, bytes)
  claim disk.writes == old disk.writes + touched and disk.reads == old disk.reads

  var done = 0
  while done < bytes.size {
    // The disk is as if just the bytes so far had been written.
    invariant has_written(disk, old disk, blocks, offset, bytes[..done])
    invariant disk.writes == old disk.writes + blocks_touched(offset, done, disk.block_size)
    invariant done == 0 or done == bytes.size or (offset + done) % disk.block_size == 0
    decreases bytes.size - done

    at = offset + done
    size = min(bytes.size - done, disk.block_size - at % disk.block_size)
    proof one_block_more(offset, done, size, bytes.size, disk.block_size)
    proof is_one_block(at, size, disk.block_size, blocks.size)
    block = file.block(at / disk.block_size)
    spec before = disk
    disk.write(block, at % disk.block_size, size, bytes[done..done + size])
    prove has_written(disk, before, blocks, at, bytes[done..done + size])
    done += size
  }
}

// Clears what a cut at this length would leave in the last block, or a later growth would show it.
pub fn clear_rest_of_block(edit disk: Disk, file: File, length: Length) {
  require disk.block_size > 0, length <= file.block_count() * disk.block_size

  spec blocks = file.blocks()
  spec end = length.ceil_div(old disk.block_size) * old disk.block_size

  claim never panics except [counter_is_full]
  claim before counter_is_full() { old disk.writes == Int.max_value() }
  claim has_written(disk, old disk, blocks, length, repeated_byte(0, end - length))
  claim disk.writes == old disk.writes + Int(end > length) and disk.reads == old disk.reads

  kept = length % disk.block_size
  if kept == 0 { return }
  proof is_one_block(length, disk.block_size - kept, disk.block_size, blocks.size)
  disk.clear_from(file.block(length / disk.block_size), kept)
}

// The claims are written in these terms.

// The byte at this offset of a file that has these blocks, or zero if they don't reach it.
pub spec fn byte_at(disk: Disk, blocks: [Int], at: Int) -> u8 {
  opaque

  if 0 <= at and disk.block_size > 0 and at / disk.block_size < blocks.size {
    disk.bytes(blocks[at / disk.block_size])[at % disk.block_size]
  } else {
    0
  }
}

// These bytes of the file have been replaced, and nothing else on the disk has.
pub spec fn has_written(disk: Disk, before: Disk, blocks: [Int], offset: Int, bytes: [u8]) -> Bool {
  disk.block_size == before.block_size
    and (every block: Int { blocks.has(block) or disk.has_same_block(before, block) })
    and every at: Int {
      byte_at(disk, blocks, at)
        == if offset <= at < offset + bytes.size {
          bytes[at - offset]
        } else {
          byte_at(before, blocks, at)
        }
    }
}

// How many blocks have some of these bytes.
pub spec fn blocks_touched(offset: Int, count: Int, block_size: Int) -> Int {
  require block_size > 0

  if count <= 0 { 0 } else { (offset + count - 1) / block_size - offset / block_size + 1 }
}
