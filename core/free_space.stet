// Which blocks are free, and where there's room for a whole group.
import ./bit_tree { BitTree }
import ./bits { FieldShift }
import ./extent {
  Extent, any_has, are_nonempty_and_disjoint, are_spaced_in_order, are_spaced_in_any_order,
  is_on_disk,
}
import ./geometry { BlockCount, Geometry }
import ./run_tree { RunTree }

part proofs/free_space, proofs/placement

// Some of the blocks in the span of the disk that a group covers. Bit 0 is the span's first block.
pub data GroupBlocks { group: Size, mask: u64 }

pub type FreeSpace {
  blocks: RunTree,
  // The leaves of `blocks` that have room for a whole group. A span never crosses two leaves.
  roomy_leaves: BitTree,
  pub readonly block_count: BlockCount,
  pub readonly group_shift: FieldShift,
  pub readonly count: Int,
}
  claim @blocks.leaves().size == max(@block_count.ceil_div(64), 1)
  claim @roomy_leaves.leaves().size * 64 >= @blocks.leaves().size
  claim every block: Int {
    if @blocks.has(block) { block < @block_count }
  }
  claim @count == @blocks.leaves().sum(leaf => leaf.count_ones())
  claim every leaf: Int {
    @roomy_leaves.has(leaf) == has_room(@blocks.leaves(), leaf, @group_shift)
  }

pub fn FreeSpace.new(geometry: Geometry) -> FreeSpace {
  claim result.block_count == geometry.block_count and result.group_shift == geometry.group_shift()
  claim every block: Int { result.is_free(block) == (0 <= block < geometry.block_count) }

  count = geometry.block_count
  leaf_count = count.ceil_div(64)
  var space = FreeSpace {
    blocks: RunTree.full(count),
    roomy_leaves: BitTree.full(leaf_count),
    block_count: count,
    group_shift: geometry.group_shift(),
    count,
  }

  // The end of the disk may leave the last leaf with less than a span.
  if 0 < count % 64 < 1 << space.group_shift { space.roomy_leaves.remove(leaf_count - 1) }
  proof count_of_full_leaves(space.blocks.leaves(), count)
  proof room_in_first_blocks(64, space.group_shift)
  proof room_in_first_blocks(count % 64, space.group_shift)
  space
}

// Whether a block is free. It has to be on the disk.
pub fn FreeSpace.has(self, block: Int) -> Bool {
  claim result == @is_free(block)

  bits.has(@blocks.leaf(block >> 6), block & 63)
}

// Takes the lowest span that's wholly free, or else all that's free of the lowest span that has
// anything. Returns none only if no block is free.
pub fn FreeSpace.take_for_group(edit self) -> GroupBlocks? {
  claim never panics
  claim (result is none) == (old @count == 0)
  claim if result is none { identical(self, old self) }
  claim if result is some(taken) { @has_taken_span(old self, taken) }
  claim every group: Int {
    if (old self).is_wholly_free(group) {
      result is some(taken) and (old self).is_wholly_free(taken.group) and taken.group <= group
    }
  }

  claim if result is some(taken) and not (old self).is_wholly_free(taken.group) {
    every block: Int {
      if (old self).is_free(block) { taken.group <= block >> @group_shift }
    }
  }

  proof count_is_zero(self)
  block = @lowest_whole_span() else try @blocks.lowest()
  @take_span_of(block)
}

// Takes all that's free of the span that has this free block.
pub fn FreeSpace.take_span_of(edit self, block: Int) -> GroupBlocks {
  require 0 <= block < @block_count, @has(block)

  claim never panics
  claim result.group == block >> @group_shift and @has_taken_span(old self, result)

  group = block >> @group_shift
  start = group << @group_shift
  mask = @free_in_span(group)
  proof span_is_aligned(group, @group_shift)
  proof shift_keeps_bits(mask, 1 << @group_shift, start & 63)
  prove has_bit(mask, block - start)
  @take_from_leaf(start >> 6, mask << (start & 63))
  GroupBlocks { group, mask }
}

// The mask of the free blocks in a group's span.
pub fn FreeSpace.free_in_span(self, group: Size) -> u64 {
  require group << @group_shift < @block_count

  claim never panics
  claim result <= bits.first(1 << @group_shift)
  claim every at in 0..64 {
    has_bit(result, at) == (at < 1 << @group_shift and @is_free((group << @group_shift) + at))
  }

  start = group << @group_shift
  mask = (@blocks.leaf(start >> 6) >> (start & 63)) & bits.first(1 << @group_shift)
  proof span_is_aligned(group, @group_shift)

  mask
}

fn FreeSpace.lowest_whole_span(self) -> Int? {
  claim if result is some(block) { @is_free(block) and @is_wholly_free(block >> @group_shift) }
  claim every group: Int {
    if @is_wholly_free(group) { result is some(block) and block >> @group_shift <= group }
  } by {
    whole_span_is_full_field(self, group)
  }

  leaf = try @roomy_leaves.lowest()
  block = leaf * 64 + bits.lowest(bits.full_fields(@blocks.leaf(leaf), @group_shift))
  prove (block >> @group_shift) << @group_shift == block
  block
}

pub fn FreeSpace.return_from_group(edit self, blocks: GroupBlocks) {
  require blocks.group << @group_shift < @block_count,
    blocks.mask & @free_in_span(blocks.group) == 0
  require blocks.mask
    <= bits.first(min(1 << @group_shift, @block_count - (blocks.group << @group_shift)))

  claim never panics
  claim @count == old @count + blocks.mask.count_ones()
  claim every block: Int {
    @is_free(block) == ((old self).is_free(block) or blocks.has(block, @group_shift))
  }

  start = blocks.group << @group_shift
  proof shift_keeps_bits(blocks.mask, min(1 << @group_shift, @block_count - start), start & 63)
  prove every at in 0..64 {
    not (has_bit(@blocks.leaf(start >> 6), at) and has_bit(blocks.mask <<% (start & 63), at))
  } by {
    prove has_bit(@blocks.leaf(start >> 6), at) == @is_free((start >> 6) * 64 + at)
  }

  proof bits.nothing_above(blocks.mask <<% (start & 63), min(@block_count - (start >> 6) * 64, 64))
  @return_to_leaf(start >> 6, blocks.mask << (start & 63))
}

// Takes `count` free blocks, in as few extents as possible. While no run holds all that's left, it
// takes the longest.
pub fn FreeSpace.take_extents(edit self, count: Size) -> List<Extent> {
  require count <= @count

  claim never panics
  claim @count == old @count - count and result.sum(extent => extent.count) == count
  claim every extent in result { extent.count > 0 }
  claim every block: Int {
    if any_has(result, block) {
      (old self).is_free(block) and not @is_free(block)
    } else {
      @is_free(block) == (old self).is_free(block)
    }
  }

  claim are_nonempty_and_disjoint(result)
  claim are_spaced_in_order(result) and (old self).needs_extents(count, result.size)
  claim (old self).takes_longest_first(result)
  claim every start: Int {
    if count > 0 and (old self).is_all_free(Extent { start, count }) {
      result.size == 1 and result[0].start <= start
    }
  }

  var extents = List<Extent>(), left = count
  while left > 0 {
    invariant 0 <= left <= @count and @count == old @count - (count - left)
    invariant extents.sum(extent => extent.count) == count - left

    // So far no extent could have been joined to another.
    invariant (old self).has_given(extents, self) and are_spaced_in_any_order(extents)

    // Nor could another choice have saved one.
    invariant (old self).needs_extents(count, extents.size)
    invariant if left > 0 {
      (old self).are_longest_runs(extents, none)
    } else {
      (old self).takes_longest_first(extents)
    }

    invariant every start: Int {
      if extents.size > 0 and (old self).is_all_free(Extent { start, count }) {
        left == 0 and extents.size == 1 and extents[0].start <= start
      }
    }

    decreases left

    spec before = self
    extent = @take_run(left)
    proof one_more_is_needed(old self, extents, count)
    proof next_run_keeps_rule(old self, before, extents, extent, left)
    extents.push(extent)
    left -= extent.count
  }

  spec unsorted = extents
  extents.sort_by_int(extent => extent.start)
  proof order_is_ignored(old self, self, unsorted, extents)
  extents
}

// Takes `wanted` blocks from the lowest run that holds them, or else all of the longest run.
fn FreeSpace.take_run(edit self, wanted: Size) -> Extent {
  require 0 < wanted <= @count

  claim never panics
  claim (old self).is_next_run(result, wanted) and @count == old @count - result.count
  claim every block: Int {
    @is_free(block) == ((old self).is_free(block) and not result.has(block))
  }

  proof count_is_zero(self)
  (start, count) = @blocks.find_run(wanted) else panic("the count of free blocks matches the tree")
  extent = Extent { start, count }
  proof found_run_is_next(old self, self, extent, wanted)
  prove @is_free(start) and @is_free(start + count - 1)
  @take_extent(extent)
  extent
}

// Takes the run of free blocks that begins at `start`, as many as are wanted or there are.
pub fn FreeSpace.take_from(edit self, start: Size, wanted: Size) -> Extent {
  require start <= @block_count

  claim never panics
  claim result.start == start and 0 <= result.count <= wanted and (old self).is_all_free(result)
  claim result.count == wanted or not (old self).is_free(start + result.count)
  claim @count == old @count - result.count
  claim every block: Int {
    @is_free(block) == ((old self).is_free(block) and not result.has(block))
  }

  extent = Extent { start, count: @count_from(start, wanted) }
  @take_extent(extent)
  extent
}

// The length of the run of free blocks that begins at `start`. It looks no further than `limit`.
fn FreeSpace.count_from(self, start: Size, limit: Size) -> Int {
  require start <= @block_count

  claim never panics
  claim 0 <= result <= min(limit, @block_count - start)
  claim @is_all_free(Extent { start, count: result })
  claim result == limit or not @is_free(start + result)

  wanted = Extent { start, count: min(limit, @block_count - start) }
  for leaf in wanted.first_word()..wanted.end_word() {
    invariant every block: Int {
      if wanted.has(block) and block < leaf * 64 { @is_free(block) }
    }

    in_use = ~@blocks.leaf(leaf) & wanted.mask_in(leaf)
    if in_use != 0 { return leaf * 64 + bits.lowest(in_use) - start }
  }

  wanted.count
}

fn FreeSpace.take_extent(edit self, extent: Extent) {
  require is_on_disk(extent, @block_count)
  proved require @is_all_free(extent)

  claim never panics
  claim @count == old @count - extent.count
  claim every block: Int {
    @is_free(block) == ((old self).is_free(block) and not extent.has(block))
  }

  for leaf in extent.first_word()..extent.end_word() {
    invariant @count == old @count - (leaf * 64 - extent.start).clamp(0, extent.count)
    invariant every block: Int {
      @is_free(block)
        == ((old self).is_free(block) and not (extent.has(block) and block < leaf * 64))
    }

    prove every at in 0..64 {
      if extent.has(leaf * 64 + at) { @is_free(leaf * 64 + at) and has_bit(@blocks.leaf(leaf), at) }
    }

    @take_from_leaf(leaf, extent.mask_in(leaf))
  }
}

pub fn FreeSpace.return_extent(edit self, extent: Extent) {
  require is_on_disk(extent, @block_count)
  require not @overlaps(extent)

  claim never panics
  claim @count == old @count + extent.count
  claim every block: Int {
    @is_free(block) == ((old self).is_free(block) or extent.has(block))
  }

  for leaf in extent.first_word()..extent.end_word() {
    invariant @count == old @count + (leaf * 64 - extent.start).clamp(0, extent.count)
    invariant every block: Int {
      @is_free(block) == ((old self).is_free(block) or (extent.has(block) and block < leaf * 64))
    }

    prove every at in 0..64 {
      not (has_bit(@blocks.leaf(leaf), at) and extent.has(leaf * 64 + at))
    }

    @return_to_leaf(leaf, extent.mask_in(leaf))
  }
}

// Whether any of an extent's blocks is free. It has to be on the disk.
pub fn FreeSpace.overlaps(self, extent: Extent) -> Bool {
  claim result == any block: Int { extent.has(block) and @is_free(block) }

  for leaf in extent.first_word()..extent.end_word() {
    invariant every block: Int {
      if extent.has(block) and block < leaf * 64 { not @is_free(block) }
    }

    if @blocks.leaf(leaf) & extent.mask_in(leaf) != 0 { return true }
  }

  false
}

fn FreeSpace.take_from_leaf(edit self, leaf: Int, mask: u64) {
  require 0 <= leaf < @blocks.leaf_count(), @blocks.leaf(leaf) & mask == mask

  claim never panics
  claim @count == old @count - mask.count_ones()
  claim every block: Int {
    @is_free(block) == ((old self).is_free(block) and not has_bit(mask, block - leaf * 64))
  }

  proof count_is_exact(self)
  free = @blocks.leaf(leaf) & ~mask
  proof fewer_blocks_have_less_room(free, @blocks.leaf(leaf), @group_shift)
  @blocks.set_leaf(leaf, free)
  @count -= mask.count_ones()
  if bits.full_fields(free, @group_shift) == 0 { @roomy_leaves.remove(leaf) }
}

fn FreeSpace.return_to_leaf(edit self, leaf: Int, mask: u64) {
  require 0 <= leaf < @blocks.leaf_count(), @blocks.leaf(leaf) & mask == 0
  require mask <= bits.first(min(@block_count - leaf * 64, 64))

  claim never panics
  claim @count == old @count + mask.count_ones()
  claim every block: Int {
    @is_free(block) == ((old self).is_free(block) or has_bit(mask, block - leaf * 64))
  }

  proof count_is_exact(self)
  prove every at in 0..64 {
    if has_bit(mask, at) { at < min(@block_count - leaf * 64, 64) }
  }

  free = @blocks.leaf(leaf) | mask
  proof fewer_blocks_have_less_room(@blocks.leaf(leaf), free, @group_shift)
  @blocks.set_leaf(leaf, free)
  @count += mask.count_ones()
  if bits.full_fields(free, @group_shift) != 0 { @roomy_leaves.add(leaf) }
}

// The claims are written in these terms.

pub spec fn FreeSpace.is_free(self, block: Int) -> Bool { @blocks.has(block) }

pub spec fn FreeSpace.is_wholly_free(self, group: Int) -> Bool {
  every block in group << @group_shift..(group + 1) << @group_shift { @is_free(block) }
}

// These are all the blocks that were free in one span. They've been taken, and no other has.
spec fn FreeSpace.has_taken_span(self, before: FreeSpace, taken: GroupBlocks) -> Bool {
  0 < taken.mask <= bits.first(1 << @group_shift)
    and @count == before.count - taken.mask.count_ones()
    and every block: Int {
      taken.has(block, @group_shift)
          == (before.is_free(block) and block >> @group_shift == taken.group)
        and @is_free(block) == (before.is_free(block) and block >> @group_shift != taken.group)
    }
}

pub spec fn FreeSpace.is_all_free(self, extent: Extent) -> Bool {
  every block: Int {
    if extent.has(block) { @is_free(block) }
  }
}

// These extents could be handed out together.
spec fn FreeSpace.could_give(self, extents: [Extent]) -> Bool {
  are_spaced_in_order(extents)
    and every extent in extents { extent.count > 0 and @is_all_free(extent) }
}

// However `count` free blocks are chosen, they take at least this many extents.
pub spec fn FreeSpace.needs_extents(self, count: Int, least: Int) -> Bool {
  every choice: List<Extent> {
    if @could_give(choice) and choice.sum(extent => extent.count) >= count { choice.size >= least }
  }
}

// All but one of the extents are the longest runs, and that one is as low as those leave room for.
pub spec fn FreeSpace.takes_longest_first(self, extents: [Extent]) -> Bool {
  extents.is_empty() or any rest in extents {
    @are_longest_runs(extents, rest) and @is_lowest_fit(extents, rest)
  }
}

// Apart from the rest, each is a whole run, and anything else that's free is shorter, or else as
// long and higher.
spec fn FreeSpace.are_longest_runs(self, extents: [Extent], rest: Extent?) -> Bool {
  every run in extents {
    run == rest
      or (@is_whole_run(run) and every other: Extent {
        if @is_left_by(extents, rest, other) {
          other.count < run.count or (other.count == run.count and run.start < other.start)
        }
      })
  }
}

spec fn FreeSpace.is_lowest_fit(self, extents: [Extent], rest: Extent) -> Bool {
  every other: Extent {
    if @is_left_by(extents, rest, other) and other.count >= rest.count { rest.start <= other.start }
  }
}

// These blocks are free, and aren't in any of the extents that come before the rest.
spec fn FreeSpace.is_left_by(self, extents: [Extent], rest: Extent?, blocks: Extent) -> Bool {
  blocks.count > 0
    and @is_all_free(blocks)
    and every run in extents { run == rest or not run.has(blocks.start) }
}

// These blocks are free, and the run can't be made longer at either end.
spec fn FreeSpace.is_whole_run(self, extent: Extent) -> Bool {
  @is_all_free(extent)
    and not @is_free(extent.start - 1)
    and not @is_free(extent.start + extent.count)
}

pub spec fn GroupBlocks.has(self, block: Int, group_shift: FieldShift) -> Bool {
  has_bit(@mask, block - (@group << group_shift))
}

spec fn has_room(leaves: [u64], leaf: Int, group_shift: FieldShift) -> Bool {
  0 <= leaf < leaves.size and bits.full_fields(leaves[leaf], group_shift) != 0
}
