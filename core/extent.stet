// An extent is some neighboring blocks of the disk.
import ./bits
import ./geometry { BlockCount }

pub data Extent { start: Int, count: Int }

pub fn is_on_disk(extent: Extent, block_count: BlockCount) -> Bool {
  extent.count >= 0 and 0 <= extent.start <= block_count - extent.count
}

// A bitmap has a word for each 64 blocks. The words that an extent covers are
// `first_word()..end_word()`, and `mask_in` gives its bits in each.
//
// These aren't `pub`, which would show them to the programs that import Extent.
internal inline fn Extent.first_word(self) -> Int { @start >> 6 }

internal inline fn Extent.end_word(self) -> Int { (@start + @count).ceil_div(64) }

internal inline fn Extent.mask_in(self, word: Int) -> u64 {
  claim every at in 0..64 { has_bit(result, at) == @has(word * 64 + at) }

  bits.first(min(@start + @count - word * 64, 64)) & ~bits.first(max(@start - word * 64, 0))
}

// The claims are written in these terms.

pub spec fn Extent.has(self, block: Int) -> Bool { @start <= block < @start + @count }

pub spec fn any_has(extents: [Extent], block: Int) -> Bool {
  extents.any(extent => extent.has(block))
}

// None of the extents is empty, and no block is in two of them. One may end where another starts.
pub spec fn are_nonempty_and_disjoint(extents: [Extent]) -> Bool {
  every j in 0..extents.size {
    extents[j].count > 0 and every i in 0..j {
      extents[i].start + extents[i].count <= extents[j].start
        or extents[j].start + extents[j].count <= extents[i].start
    }
  }
}

// There's at least a block between any two of the extents, so none could be joined.
pub spec fn are_spaced_in_any_order(extents: [Extent]) -> Bool {
  every j in 0..extents.size {
    every i in 0..j { extents[i].is_spaced_from(extents[j]) }
  }
}

// Each extent lies after the one before it, with at least a block between them.
pub spec fn are_spaced_in_order(extents: [Extent]) -> Bool {
  every at in 1..extents.size {
    extents[at - 1].start + extents[at - 1].count < extents[at].start
  }
}

internal spec fn Extent.is_spaced_from(self, other: Extent) -> Bool {
  @start + @count < other.start or other.start + other.count < @start
}
