// Lemmas that relate an Allocator's record numbers, masks and blocks.
part of allocator

// A number is backed exactly if its block holds records.
pub proof fn backed_by_its_block(allocator: Allocator, number: RecordNumber) {
  spec shift = allocator.geometry.record_shift

  claim allocator.is_backed(number) == allocator.holds_records(Int(number) >> shift)
  claim if allocator.is_backed(number) { allocator.geometry.covers(number) }

  block_is_in_its_span(allocator.geometry, number)
}

pub proof fn live_record_has_its_block(allocator: Allocator, number: RecordNumber) {
  claim if allocator.is_live(number) {
    allocator.holds_records(allocator.geometry.locate(number).block)
  }

  backed_by_its_block(allocator, number)
  if allocator.is_live(number) { prove allocator.is_backed(number) }
}

// No mask marks a number that's outside the volume.
pub proof fn used_record_is_live(allocator: Allocator, number: RecordNumber) {
  claim allocator.is_live(number) == allocator.is_used(number)

  backed_by_its_block(allocator, number)
}

// What the claims call a whole group has a block behind each of its numbers.
pub proof fn whole_group_has_no_gap(allocator: Allocator, index: Size) {
  claim allocator.has_whole_group(index)
    == every slot in 0..64 { allocator.is_backed(number_in(index, slot)) }

  if allocator.groups.get(index) is some(group) {
    prove every slot in 0..64 {
      has_bit(group.backed, slot) == allocator.is_backed(number_in(index, slot))
    }
  }
}

proof fn second_tree_shows_free_records(allocator: Allocator) {
  claim (allocator.groups_with_free.lowest() is none) == not allocator.has_free_record()

  if allocator.groups_with_free.lowest() is some(index)
      and allocator.groups.get(index) is some(group) {
    prove allocator.is_free_record(number_in(index, bits.lowest(group.backed & ~group.used)))
  }
}

proof fn group_holds_its_blocks(allocator: Allocator, index: Size) {
  spec shift = allocator.geometry.record_shift

  claim if allocator.groups.get(index) is some(group) {
    every at in 0..64 {
      if group.has_block(at, shift) {
        at < 1 << allocator.geometry.group_shift()
          and allocator.holds_records(allocator.geometry.block_in(index, at))
      }
    }
  }
}

// A number's block lies in the span of the number's group.
proof fn block_is_in_its_span(sizes: Geometry, number: RecordNumber) {
  spec shift = sizes.record_shift
  spec block = Int(number) >> shift

  // Unlike `group_of`, this rounds a negative number down.
  spec index = Int(number).floor_div(64)

  claim sizes.span_of(block) == index
  claim block == sizes.block_in(index, Int(number).floor_mod(64) >> shift)
  claim every count: Int { (0 <= block < count) == (0 <= Int(number) < count << shift) }
}

proof fn blocks_lie_in_their_span(blocks: GroupBlocks, group_shift: bits.FieldShift) {
  require blocks.mask <= bits.first(1 << group_shift)

  claim every block: Int {
    if blocks.has(block, group_shift) { block >> group_shift == blocks.group }
  }
}

// The first slot of the lowest of some blocks is the lowest of all their slots.
proof fn first_slot_of_blocks(sizes: Geometry, mask: u64) {
  require 0 < mask <= bits.first(1 << sizes.group_shift())

  spec shift = sizes.record_shift
  spec slot = bits.lowest(mask) << shift
  claim slot < 64 and has_bit(mask, slot >> shift)
  claim every at in 0..slot { not has_bit(mask, at >> shift) }
}

// Backing the slots of some blocks gives a group those blocks, and no others.
proof fn grows_by_blocks(sizes: Geometry, before: Group, after: Group, mask: u64) {
  spec shift = sizes.record_shift

  require before.is_in_whole_blocks(shift), mask <= bits.first(sizes.span_size())
  require every slot in 0..64 {
    has_bit(after.backed, slot) == (has_bit(before.backed, slot) or has_bit(mask, slot >> shift))
  }

  claim every at: Int {
    after.has_block(at, shift) == (before.has_block(at, shift) or has_bit(mask, at))
  }

  claim after.is_in_whole_blocks(shift)
}

// The mask that a released group returns is of its own blocks.
proof fn narrows_to_blocks(sizes: Geometry, group: Group, mask: u64) {
  spec shift = sizes.record_shift

  require group.is_in_whole_blocks(shift),
    every at in 0..64 { has_bit(mask, at) == group.has_block(at, shift) }

  claim every at: Int { has_bit(mask, at) == group.has_block(at, shift) }
  claim mask <= bits.first(1 << sizes.group_shift())
  claim group.backed.count_ones() == mask.count_ones() << shift

  bits.nothing_above(mask, sizes.span_size())
  bits.wide_count(group.backed, mask, shift)
}
