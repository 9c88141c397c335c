// A simulated disk that counts its reads and writes. Only blocks that were written take memory, and
// the others read as zeros.
import ./radix_tree { RadixTree }

pub type Disk {
  blocks: RadixTree<List<u8>>,
  pub readonly block_size: Size,
  pub readonly reads: Int = 0,
  pub readonly writes: Int = 0,
}
  claim every block: Int {
    if @blocks.get(block) is some(bytes) { bytes.size == @block_size }
  }

pub fn Disk.new(block_size: Size) -> Disk {
  claim result.block_size == block_size and result.reads == 0 and result.writes == 0
  claim every block: Int { result.is_blank(block) and not result.stores(block) }

  Disk { blocks: RadixTree<List<u8>>.new(), block_size }
}

// Returns `size` bytes of one block.
pub fn Disk.read(edit self, block: Int, offset: Int, size: Size) -> List<u8> {
  require 0 <= offset <= @block_size - size

  claim @reads == old @reads + 1 and result.size == size
  claim identical(self, Disk { ..old self, reads: @reads })
  claim result == @bytes(block)[offset..offset + size]

  @reads = @reads.checked_add(1) else counter_is_full()
  bytes = @blocks.get(block) else return List.filled(size, u8(0))
  copy bytes[offset..offset + size]
}

// Sets `size` bytes of one block to the contents, followed by zeros.
pub fn Disk.write(edit self, block: Size, offset: Int, size: Int, contents: [u8]) {
  require contents.size <= size, 0 <= offset <= @block_size - size

  claim @writes == old @writes + 1 and @reads == old @reads
  claim @bytes(block)
    == (old self).bytes(block)[..offset]
      + padded(contents, size)
      + (old self).bytes(block)[offset + size..]
  claim every other: Int { other == block or @has_same_block(old self, other) }

  @writes = @writes.checked_add(1) else counter_is_full()
  if @blocks.get(block) is none { @blocks.put(block, List.filled(@block_size, u8(0))) }
  edit bytes = @blocks.get(block) else panic("the block was just made")
  bytes[offset..offset + contents.size].copy_from(contents)
  bytes[offset + contents.size..offset + size].fill(0)
}

// Sets a block's bytes to zeros from this offset on. That's a write, but it takes no memory.
pub fn Disk.clear_from(edit self, block: Int, offset: Int) {
  require 0 <= offset <= @block_size

  claim @writes == old @writes + 1 and @reads == old @reads
  claim @bytes(block) == padded((old self).bytes(block)[..offset], @block_size)
  claim every other: Int { other == block or @has_same_block(old self, other) }
  claim @stores(block) == (old self).stores(block)

  @writes = @writes.checked_add(1) else counter_is_full()
  if edit @blocks.get(block) is some(bytes) { bytes[offset..].fill(0) }
}

// Forgets what a block holds, as a TRIM command does.
pub fn Disk.discard(edit self, block: Int) {
  claim @is_blank(block) and @reads == old @reads and @writes == old @writes
  claim not @stores(block)
  claim every other: Int { other == block or @has_same_block(old self, other) }

  @blocks.remove(block)
}

// This takes centuries to reach, and is the only panic that a Volume's claims allow.
pub fn counter_is_full() -> never { panic("the disk has been read or written 2^63 times") }

// The claims are written in these terms.

// All that a block holds.
pub spec fn Disk.bytes(self, block: Int) -> [u8] {
  claim result.size == @block_size

  if fits_in_code(block) and @blocks.get(block) is some(bytes) {
    bytes
  } else {
    repeated_byte(0, @block_size)
  }
}

pub spec fn Disk.is_blank(self, block: Int) -> Bool {
  @bytes(block) == repeated_byte(0, @block_size)
}

pub spec fn Disk.has_same_block(self, other: Disk, block: Int) -> Bool {
  @bytes(block) == other.bytes(block) and @stores(block) == other.stores(block)
}

// The block takes memory.
pub spec fn Disk.stores(self, block: Int) -> Bool {
  fits_in_code(block) and @blocks.get(block) is not none
}

// A claim's Ints have no limit, but `@blocks.get` is ordinary code, and can only be given 64 bits.
// Without this test, the proofs in test/importer.sh fail.
spec fn fits_in_code(block: Int) -> Bool { Int.min_value() <= block <= Int.max_value() }

pub spec fn Disk.has_only_been_read(self, before: Disk) -> Bool {
  identical(self, Disk { ..before, reads: @reads })
}

pub spec fn padded(contents: [u8], size: Int) -> [u8] {
  contents + repeated_byte(0, size - contents.size)
}
