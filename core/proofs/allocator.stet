// Lemmas that relate an Allocator's record numbers, masks and blocks.
part of allocator

// A number is backed exactly if its block holds records.
pub proof fn backed_by_its_block(allocator: Allocator, number: RecordNumber) {
  spec shift = allocator.geometry.record_shift

  claim allocator.is_backed(number) == allocator.holds_records(Int(number) >> shift)
  claim if allocator.is_backed(number) { allocator.geometry.covers(number) }

  split_number(Int(number), shift)
}

pub proof fn live_record_has_its_block(allocator: Allocator, number: RecordNumber) {
  claim if allocator.is_live(number) {
    allocator.holds_records(allocator.geometry.locate(number).block)
  }

  backed_by_its_block(allocator, number)
  if allocator.is_live(number) { prove allocator.is_backed(number) }
}

// What the claims call a whole group has a block behind each of its numbers.
pub proof fn whole_group_has_no_gap(allocator: Allocator, index: Size) {
  claim allocator.has_whole_group(index)
    == every slot in 0..64 { allocator.is_backed(RecordNumber(index * 64 + slot)) }

  if allocator.groups.get(index) is some(group) {
    prove every slot in 0..64 {
      has_bit(group.backed, slot) == allocator.is_backed(RecordNumber(index * 64 + slot))
    }
  }
}

proof fn second_tree_shows_free_records(allocator: Allocator) {
  claim (allocator.groups_with_free.lowest() is none) == not allocator.has_free_record()

  if allocator.groups_with_free.lowest() is some(index)
      and allocator.groups.get(index) is some(group) {
    prove allocator.is_free_record(
      RecordNumber(index * 64 + bits.lowest(group.backed & ~group.used))
    )
  }
}

proof fn group_holds_its_blocks(allocator: Allocator, index: Size) {
  spec shift = allocator.geometry.record_shift

  claim if allocator.groups.get(index) is some(group) {
    every at in 0..64 {
      if group.has_block(at, shift) {
        at < 1 << (6 - shift) and allocator.holds_records((index << (6 - shift)) + at)
      }
    }
  }
}

// A number's block lies in the span of the number's group.
proof fn split_number(number: Int, shift: bits.RunShift) {
  spec block = number >> shift

  claim block >> (6 - shift) == number >> 6
  claim block - ((number >> 6) << (6 - shift)) == (number - (number >> 6) * 64) >> shift

  claim every count: Int { (0 <= block < count) == (0 <= number < count << shift) }
}

proof fn blocks_lie_in_their_span(blocks: GroupBlocks, group_shift: bits.RunShift) {
  require blocks.mask <= bits.first(1 << group_shift)

  claim every block: Int {
    if blocks.has(block, group_shift) { block >> group_shift == blocks.group }
  }
}

// The first slot of the lowest of some blocks is the lowest of all their slots.
proof fn first_slot_of_blocks(mask: u64, shift: bits.RunShift) {
  require 0 < mask <= bits.first(1 << (6 - shift))

  spec slot = bits.lowest(mask) << shift
  claim slot < 64 and has_bit(mask, slot >> shift)
  claim every at in 0..slot { not has_bit(mask, at >> shift) }
}

// Backing the slots of some blocks gives a group those blocks, and no others.
proof fn grows_by_blocks(before: Group, after: Group, mask: u64, shift: bits.RunShift) {
  require before.is_in_whole_blocks(shift), mask <= bits.first(64 >> shift)
  require every slot in 0..64 {
    has_bit(after.backed, slot) == (has_bit(before.backed, slot) or has_bit(mask, slot >> shift))
  }

  claim every at: Int {
    after.has_block(at, shift) == (before.has_block(at, shift) or has_bit(mask, at))
  }

  claim after.is_in_whole_blocks(shift)
}

// The mask that a released group returns is of its own blocks.
proof fn narrows_to_blocks(group: Group, mask: u64, shift: bits.RunShift) {
  require group.is_in_whole_blocks(shift),
    every at in 0..64 { has_bit(mask, at) == group.has_block(at, shift) }

  claim every at: Int { has_bit(mask, at) == group.has_block(at, shift) }
  claim mask <= bits.first(1 << (6 - shift))
  claim group.backed.count_ones() == mask.count_ones() << shift

  bits.nothing_above(mask, 64 >> shift)
  bits.wide_count(group.backed, mask, shift)
}
