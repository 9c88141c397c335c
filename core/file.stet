// One file's length, and where its blocks lie on the disk, in the file's order.
import ./free_space { Extent }

// An extent, and how many of the file's blocks come before it.
data Piece { before: Int, extent: Extent }

pub type File { pub length: Size = 0, pieces: List<Piece> = [] }

pub fn File.new() -> File { File {} }

pub fn File.block_count(self) -> Int {
  last = @pieces.last() else return 0
  last.before + last.extent.count
}

pub fn File.extents(self) -> List<Extent> { @pieces.map(piece => piece.extent) }

// The disk's block for this one of the file's. It takes a binary search of the extents.
pub fn File.block(self, index: Int) -> Int {
  require 0 <= index < @block_count()

  piece = @pieces[@pieces.partition_point(each => each.before <= index) - 1]
  piece.extent.start + (index - piece.before)
}

// The block of the disk that's straight after the file's last one.
pub fn File.next_block(self) -> Int? {
  last = try @pieces.last()
  last.extent.start + last.extent.count
}

// Adds blocks at the end. They join the last extent if they start where it ends.
pub fn File.append(edit self, extent: Extent) {
  require extent.count > 0

  if @next_block() == extent.start {
    @pieces[@pieces.size - 1].extent.count += extent.count
  } else {
    @pieces.push(Piece { before: @block_count(), extent })
  }
}

// Keeps the first `count` blocks, and returns the others, last extent first.
pub fn File.cut(edit self, count: Size) -> List<Extent> {
  var dropped = List<Extent>()
  while @block_count() > count { dropped.push(@drop_last(count)) }

  // A file that has lost most of its extents shouldn't keep their memory.
  if dropped.size > @pieces.size { @pieces.shrink_to_fit() }
  dropped
}

// Drops as much of the last extent as lies past the first `count` blocks.
fn File.drop_last(edit self, count: Size) -> Extent {
  require count < @block_count()

  last = @pieces[@pieces.size - 1]
  kept = max(count - last.before, 0)
  if kept > 0 { @pieces[@pieces.size - 1].extent.count = kept } else { _ = @pieces.pop() }
  Extent { start: last.extent.start + kept, count: last.extent.count - kept }
}
