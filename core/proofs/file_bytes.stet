// Lemmas about which block a file's byte is in.
part of file_bytes

// These bytes lie within one of the file's blocks, and no others share their places in it.
proof fn is_one_block(start: Int, size: Int, block_size: Int, block_count: Int) {
  require start >= 0, block_size > 0, 0 < size <= block_size - start % block_size
  require start < block_count * block_size

  claim 0 <= start / block_size < block_count
  claim every at: Int {
    if at >= 0 {
      (start <= at < start + size)
        == (at / block_size == start / block_size
          and start % block_size <= at % block_size < start % block_size + size)
    }
  }

  claim every at in start..start + size {
    at / block_size == start / block_size and at % block_size == start % block_size + (at - start)
  }
}

// A pass takes all that's wanted of one block, so it touches a block that no earlier pass did.
proof fn one_block_more(offset: Int, done: Int, size: Int, count: Int, block_size: Int) {
  require offset >= 0, 0 <= done < count, block_size > 0
  require done == 0 or (offset + done) % block_size == 0
  require size == min(count - done, block_size - (offset + done) % block_size)

  claim blocks_touched(offset, done + size, block_size)
    == blocks_touched(offset, done, block_size) + 1
  claim blocks_touched(offset, done + size, block_size) <= blocks_touched(offset, count, block_size)
  claim done + size == count or (offset + done + size) % block_size == 0
}

// A file's bytes depend on its own blocks alone.
pub proof fn same_blocks_same_bytes(disk: Disk, other: Disk, blocks: [Int]) {
  require disk.block_size == other.block_size
  require every block in blocks { disk.bytes(block) == other.bytes(block) }

  claim every at: Int { byte_at(disk, blocks, at) == byte_at(other, blocks, at) }
}

pub proof fn blank_blocks_add_zeros(disk: Disk, fewer: [Int], more: [Int]) {
  require fewer.is_prefix_of(more), every i in fewer.size..more.size { disk.is_blank(more[i]) }

  claim every at: Int { byte_at(disk, more, at) == byte_at(disk, fewer, at) }
}

pub proof fn first_blocks_have_first_bytes(disk: Disk, blocks: [Int], count: Int) {
  require 0 <= count <= blocks.size, disk.block_size > 0

  claim every at: Int {
    byte_at(disk, blocks[..count], at)
      == if at < count * disk.block_size { byte_at(disk, blocks, at) } else { 0 }
  }
}

// What it means for a file to have just enough blocks.
pub proof fn blocks_for(length: Int, block_size: Int) {
  require length >= 0, block_size > 0

  claim every count: Int {
    (length.ceil_div(block_size) <= count) == (length <= count * block_size)
  }

  claim (length.ceil_div(block_size) * block_size > length) == (length % block_size > 0)
}
