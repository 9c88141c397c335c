// One file's length, and where its blocks lie on the disk, in the file's order.
import ./extent { Extent, any_has, are_nonempty_and_disjoint, is_on_disk }
import ./geometry { max_blocks }
import ./high_water { HighWater }

// In bytes.
pub type Length = Int where it >= 0

// An extent, and how many of the file's blocks come before it.
data Piece { before: Int, extent: Extent }

pub type File {
  pub readonly length: Length = 0,
  pieces: List<Piece> = [],
  high_water: HighWater = HighWater.new(),
}
  // The pieces lie end to end.
  claim @blocks().size == blocks_before(@pieces, @pieces.size) and @blocks().size <= max_blocks
  claim every at, piece in @pieces {
    piece.before == blocks_before(@pieces, at) and piece.is_within(@blocks())
  }
  claim every j in 0..@pieces.size {
    every i in 0..j {
      @pieces[i].before + @pieces[i].extent.count <= @pieces[j].before
    }
  }
  // Neighbors are joined.
  claim every at in 1..@pieces.size {
    @pieces[at - 1].extent.start + @pieces[at - 1].extent.count != @pieces[at].extent.start
  }
  // No block comes twice.
  claim every j in 0..@blocks().size {
    0 <= @blocks()[j] < max_blocks and every i in 0..j { @blocks()[i] != @blocks()[j] }
  }

pub fn File.new() -> File {
  claim result.length == 0 and result.blocks().is_empty()

  File {}
}

pub fn File.block_count(self) -> Int {
  claim never panics
  claim result == @blocks().size

  last = @pieces.last() else return 0
  last.before + last.extent.count
}

pub fn File.extents(self) -> List<Extent> {
  claim never panics
  claim are_extents_of(result, @blocks())

  @pieces.map(piece => piece.extent)
}

// The disk's block for this one of the file's. It takes a binary search of the extents.
pub fn File.block(self, index: Int) -> Int {
  require 0 <= index < @block_count()

  claim never panics
  claim terminates
  claim result == @blocks()[index]

  piece = @pieces[@pieces.partition_point(each => each.before <= index) - 1]
  piece.extent.start + (index - piece.before)
}

// The block of the disk that's straight after the file's last one.
pub fn File.next_block(self) -> Int? {
  claim never panics
  claim (result is none) == @blocks().is_empty()
  claim if result is some(next) { next == @blocks()[@blocks().size - 1] + 1 }

  last = try @pieces.last()
  last.extent.start + last.extent.count
}

pub fn File.set_length(edit self, length: Length) { @length = length }

// Adds blocks at the end. They join the last extent if they start where it ends.
//
// It isn't `pub`, or every program that imports the package would have to prove its condition.
internal fn File.append(edit self, extent: Extent) {
  require extent.count > 0, is_on_disk(extent, max_blocks)
  proved require every block in @blocks() { not extent.has(block) }

  claim never panics
  claim @length == old @length
  claim @blocks() == (old self).blocks() + range_list(extent.start, extent.start + extent.count)

  claim every block: Int {
    @blocks().has(block) == ((old self).blocks().has(block) or extent.has(block))
  }

  spec blocks = @blocks() + range_list(extent.start, extent.start + extent.count)
  proof pigeonhole_in_range(blocks, block => block, 0, max_blocks)
  if @next_block() == extent.start {
    @pieces[@pieces.size - 1].extent.count += extent.count
  } else {
    @pieces.push(Piece { before: @block_count(), extent })
  }

  prove @blocks() == blocks
  prove every block: Int {
    if extent.has(block) {
      blocks[(old self).blocks().size + block - extent.start] == block
    }
  }
}

// Keeps the first `count` blocks, and returns the others, last extent first.
pub fn File.cut(edit self, count: Size) -> List<Extent> {
  require count <= @block_count()

  claim never panics
  claim terminates
  claim @length == old @length
    and @blocks() == (old self).blocks()[..count]
    and are_nonempty_and_disjoint(result)
  claim every block: Int {
    any_has(result, block) == ((old self).blocks().has(block) and not @blocks().has(block))
  }

  piece_count = @pieces.size
  var dropped = List<Extent>()
  while @block_count() > count {
    invariant count <= @blocks().size <= (old self).blocks().size
      and @blocks() == (old self).blocks()[..@blocks().size]
    invariant @length == old @length and are_nonempty_and_disjoint(dropped)
    invariant every block: Int {
      any_has(dropped, block) == ((old self).blocks().has(block) and not @blocks().has(block))
    }

    decreases @block_count()

    extent = @drop_last(count)
    prove every other in dropped {
      any_has(dropped, other.start) and not extent.has(other.start) and not other.has(extent.start)
    }

    dropped.push(extent)
  }

  if @high_water.should_shrink(piece_count, @pieces.size) { @pieces.shrink_to_fit() }
  dropped
}

// Drops as much of the last extent as lies past the first `count` blocks.
fn File.drop_last(edit self, count: Size) -> Extent {
  require count < @block_count()

  claim never panics
  claim @length == old @length and result.count > 0
  claim count <= @blocks().size < (old self).blocks().size
    and @blocks() == (old self).blocks()[..@blocks().size]
  claim every block: Int {
    (old self).blocks().has(block) == (@blocks().has(block) or result.has(block))
      and not (@blocks().has(block) and result.has(block))
  }

  last = @pieces[@pieces.size - 1]
  kept = max(count - last.before, 0)
  if kept > 0 { @pieces[@pieces.size - 1].extent.count = kept } else { _ = @pieces.pop() }
  prove @blocks() == (old self).blocks()[..last.before + kept]
  dropped = Extent { start: last.extent.start + kept, count: last.extent.count - kept }
  prove every block: Int {
    if dropped.has(block) {
      (old self).blocks()[@blocks().size + block - dropped.start] == block
        and not @blocks().has(block)
    }
  }

  dropped
}

// The claims are written in these terms.

// Each of the file's blocks in turn.
pub spec fn File.blocks(self) -> [Int] { blocks_of(@pieces) }

// The extents cover these blocks in order. None is empty, or ends at the next one's start.
pub spec fn are_extents_of(extents: [Extent], blocks: [Int]) -> Bool {
  blocks_in(extents) == blocks
    and (every extent in extents { extent.count > 0 })
    and every at in 1..extents.size {
      extents[at - 1].start + extents[at - 1].count != extents[at].start
    }
}

spec fn blocks_in(extents: [Extent]) -> [Int] {
  extents.flat_map(extent => range_list(extent.start, extent.start + extent.count))
}

spec fn blocks_of(pieces: [Piece]) -> [Int] {
  claim result == blocks_in(pieces.map(piece => piece.extent))

  last = pieces.last() else return []
  blocks_of(pieces[..pieces.size - 1])
    + range_list(last.extent.start, last.extent.start + last.extent.count)
}

spec fn blocks_before(pieces: [Piece], at: Int) -> Int {
  require 0 <= at <= pieces.size

  if at == 0 { 0 } else { pieces[at - 1].before + pieces[at - 1].extent.count }
}

spec fn Piece.is_within(self, blocks: [Int]) -> Bool {
  0 <= @before < @before + @extent.count <= blocks.size
    and 0 <= @extent.start <= max_blocks - @extent.count
    and every index in @before..@before + @extent.count {
      blocks[index] == @extent.start + (index - @before)
    }
}
