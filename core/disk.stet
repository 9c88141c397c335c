// A simulated disk that counts its reads and writes. Only blocks that were written take memory, and
// the others read as zeros.
import ./radix_tree { RadixTree }

pub type Disk {
  blocks: RadixTree<List<u8>>,
  block_size: Size,
  pub readonly reads: Int = 0,
  pub readonly writes: Int = 0,
}

pub fn Disk.new(block_size: Size) -> Disk { Disk { blocks: RadixTree<List<u8>>.new(), block_size } }

// Returns `size` bytes of one block.
pub fn Disk.read(edit self, block: Int, offset: Int, size: Size) -> List<u8> {
  require 0 <= offset <= @block_size - size

  claim @reads == old @reads + 1 and result.size == size

  @reads += 1
  bytes = @blocks.get(block) else return List.filled(size, u8(0))
  copy bytes[offset..offset + size]
}

// Sets `size` bytes of one block to the contents, followed by zeros.
pub fn Disk.write(edit self, block: Size, offset: Int, size: Int, contents: [u8]) {
  require contents.size <= size

  @writes += 1
  if @blocks.get(block) is none { @blocks.put(block, List.filled(@block_size, u8(0))) }
  edit bytes = @blocks.get(block) else panic("the block was just made")
  bytes[offset..offset + contents.size].copy_from(contents)
  bytes[offset + contents.size..offset + size].fill(0)
}

// Forgets what a block holds, as a TRIM command does.
pub fn Disk.discard(edit self, block: Int) { @blocks.remove(block) }
