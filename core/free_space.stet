// Which blocks are free, and where there's room for a whole group.
import ./bit_tree { BitTree }
import ./bits { RunShift }
import ./geometry { Geometry }

// Some of the blocks in the span of the disk that a group covers. Bit 0 is the span's first block.
pub data GroupBlocks { group: Size, mask: u64 }

// A run of blocks.
pub data Extent { start: Int, count: Int }

// The extent's blocks among the `size` that begin at `start`. The two have to overlap.
pub fn mask_within(extent: Extent, start: Int, size: bits.Count) -> u64 {
  bits.first(min(extent.start + extent.count - start, size))
    & ~bits.first(max(extent.start - start, 0))
}

pub type FreeSpace {
  blocks: BitTree,
  // The leaves of `blocks` that have room for a whole group. A span never crosses two leaves.
  roomy_leaves: BitTree,
  group_shift: RunShift,
  pub readonly count: Int,
}

pub fn FreeSpace.new(geometry: Geometry) -> FreeSpace {
  count = geometry.block_count
  leaf_count = count.ceil_div(64)
  var space = FreeSpace {
    blocks: BitTree.full(count),
    roomy_leaves: BitTree.full(leaf_count),
    group_shift: geometry.group_shift(),
    count,
  }

  // The end of the disk may leave the last leaf with less than a span.
  if 0 < count % 64 < 1 << space.group_shift { space.roomy_leaves.remove(leaf_count - 1) }
  space
}

// Takes the lowest span that's wholly free, or else all that's free of the lowest span that has
// anything. Returns none only if no block is free.
pub fn FreeSpace.take_for_group(edit self) -> GroupBlocks? {
  block = @lowest_whole_span() else try @blocks.lowest()
  group = block >> @group_shift
  start = group << @group_shift
  mask = (@blocks.leaf(start >> 6) >> (start & 63)) & bits.first(1 << @group_shift)
  @take_from_leaf(start >> 6, mask << (start & 63))
  GroupBlocks { group, mask }
}

fn FreeSpace.lowest_whole_span(self) -> Int? {
  leaf = try @roomy_leaves.lowest()
  leaf * 64 + bits.lowest(bits.full_runs(@blocks.leaf(leaf), @group_shift))
}

pub fn FreeSpace.return_from_group(edit self, blocks: GroupBlocks) {
  start = blocks.group << @group_shift
  @return_to_leaf(start >> 6, blocks.mask << (start & 63))
}

// Takes the lowest `count` free blocks, as the fewest extents that cover them.
pub fn FreeSpace.take_extents(edit self, count: Size) -> List<Extent> {
  require count <= @count

  var extents = List<Extent>(), left = count
  while left > 0 {
    decreases left

    start = @blocks.lowest() else panic("the count of free blocks matches the tree")
    run = min(bits.ones_from(@blocks.leaf(start >> 6), start & 63), left)
    @take_from_leaf(start >> 6, bits.first(run) << (start & 63))
    left -= run
    if edit extents.last() is some(last) and last.start + last.count == start {
      last.count += run
    } else {
      extents.push(Extent { start, count: run })
    }
  }

  extents
}

pub fn FreeSpace.return_extent(edit self, extent: Extent) {
  for leaf in (extent.start >> 6)..(extent.start + extent.count).ceil_div(64) {
    @return_to_leaf(leaf, mask_within(extent, leaf * 64, 64))
  }
}

// Whether any of an extent's blocks is free. It has to be on the disk.
pub fn FreeSpace.overlaps(self, extent: Extent) -> Bool {
  for leaf in (extent.start >> 6)..(extent.start + extent.count).ceil_div(64) {
    if @blocks.leaf(leaf) & mask_within(extent, leaf * 64, 64) != 0 { return true }
  }

  false
}

fn FreeSpace.take_from_leaf(edit self, leaf: Int, mask: u64) {
  require @blocks.leaf(leaf) & mask == mask

  free = @blocks.leaf(leaf) & ~mask
  @blocks.set_leaf(leaf, free)
  @count -= mask.count_ones()
  if bits.full_runs(free, @group_shift) == 0 { @roomy_leaves.remove(leaf) }
}

fn FreeSpace.return_to_leaf(edit self, leaf: Int, mask: u64) {
  require @blocks.leaf(leaf) & mask == 0

  free = @blocks.leaf(leaf) | mask
  @blocks.set_leaf(leaf, free)
  @count += mask.count_ones()
  if bits.full_runs(free, @group_shift) != 0 { @roomy_leaves.add(leaf) }
}
