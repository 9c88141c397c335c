// Lemmas about which block a file's byte is in.
part of file_bytes

// These bytes lie within one of the file's blocks, and no others share their places in it.
proof fn is_one_block(start: Int, size: Int, block_size: Int, block_count: Int) {
  require start >= 0, block_size > 0, 0 < size <= block_size - start % block_size
  require start < block_count * block_size

  claim 0 <= start / block_size < block_count
  claim every at: Int {
    if at >= 0 {
      (start <= at < start + size)
        == (at / block_size == start / block_size
          and start % block_size <= at % block_size < start % block_size + size)
    }
  }

  claim every at in start..start + size {
    at / block_size == start / block_size and at % block_size == start % block_size + (at - start)
  }
}

// A pass takes all that's wanted of one block, so it touches a block that no earlier pass did.
proof fn one_block_more(offset: Int, done: Int, size: Int, count: Int, block_size: Int) {
  require offset >= 0, 0 <= done < count, block_size > 0
  require done == 0 or (offset + done) % block_size == 0
  require size == min(count - done, block_size - (offset + done) % block_size)

  claim blocks_touched(offset, done + size, block_size)
    == blocks_touched(offset, done, block_size) + 1
  claim blocks_touched(offset, done + size, block_size) <= blocks_touched(offset, count, block_size)
  claim done + size == count or (offset + done + size) % block_size == 0
}
