// A set of a disk's blocks, with one bit for each. It takes no memory until its first block comes.
import ./extent { Extent, is_on_disk }
import ./geometry { BlockCount }

pub type BlockSet { pub readonly block_count: BlockCount, words: List<u64> = [] }
  claim @words.is_empty() or @words.size == @block_count.ceil_div(64)

pub fn BlockSet.empty(block_count: BlockCount) -> BlockSet {
  claim result.block_count == block_count and every block: Int { not result.has(block) }

  BlockSet { block_count }
}

pub fn BlockSet.add(edit self, extent: Extent) {
  require is_on_disk(extent, @block_count)

  claim never panics
  claim every block: Int { @has(block) == ((old self).has(block) or extent.has(block)) }

  if @words.is_empty() { @words = List.filled(@block_count.ceil_div(64), u64(0)) }
  for word in extent.first_word()..extent.end_word() { @words[word] |= extent.mask_in(word) }
}

pub fn BlockSet.remove(edit self, extent: Extent) {
  require is_on_disk(extent, @block_count)

  claim never panics
  claim every block: Int {
    @has(block) == ((old self).has(block) and not extent.has(block))
  }

  if @words.is_empty() { return }
  for word in extent.first_word()..extent.end_word() { @words[word] &= ~extent.mask_in(word) }
}

pub fn BlockSet.overlaps(self, extent: Extent) -> Bool {
  require is_on_disk(extent, @block_count)

  claim never panics
  claim result == any block: Int { extent.has(block) and @has(block) }

  if @words.is_empty() { return false }
  for word in extent.first_word()..extent.end_word() {
    if @words[word] & extent.mask_in(word) != 0 { return true }
  }

  false
}

// The claims are written in these terms.

pub spec fn BlockSet.has(self, block: Int) -> Bool {
  0 <= block < @words.size * 64 and has_bit(@words[block / 64], block % 64)
}
