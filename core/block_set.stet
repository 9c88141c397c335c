// A set of a disk's blocks, with one bit for each. It takes no memory until its first block comes.
import ./free_space { Extent, is_on_disk, mask_within }
import ./geometry { BlockCount }

pub type BlockSet { pub readonly block_count: BlockCount, words: List<u64> = [] }

pub fn BlockSet.empty(block_count: BlockCount) -> BlockSet { BlockSet { block_count } }

pub fn BlockSet.add(edit self, extent: Extent) {
  require is_on_disk(extent, @block_count)

  if @words.is_empty() { @words = List.filled(@block_count.ceil_div(64), u64(0)) }
  for word in (extent.start >> 6)..(extent.start + extent.count).ceil_div(64) {
    @words[word] |= mask_within(extent, word * 64, 64)
  }
}

pub fn BlockSet.remove(edit self, extent: Extent) {
  require is_on_disk(extent, @block_count)

  if @words.is_empty() { return }
  for word in (extent.start >> 6)..(extent.start + extent.count).ceil_div(64) {
    @words[word] &= ~mask_within(extent, word * 64, 64)
  }
}

pub fn BlockSet.overlaps(self, extent: Extent) -> Bool {
  require is_on_disk(extent, @block_count)

  if @words.is_empty() { return false }
  for word in (extent.start >> 6)..(extent.start + extent.count).ceil_div(64) {
    if @words[word] & mask_within(extent, word * 64, 64) != 0 { return true }
  }

  false
}
