// Lemmas about the leaves of a FreeSpace.
part of free_space

proof fn fewer_blocks_have_less_room(fewer: u64, more: u64, group_shift: FieldShift) {
  require fewer & ~more == 0

  claim if bits.full_fields(more, group_shift) == 0 {
    bits.full_fields(fewer, group_shift) == 0
  } by bits
}

// The leaves of a disk on which every block is free.
proof fn count_of_full_leaves(leaves: [u64], block_count: Int) {
  require block_count >= 0
  require every at, leaf in leaves { leaf == bits.first((block_count - at * 64).clamp(0, 64)) }
  decreases leaves.size

  claim leaves.sum(leaf => leaf.count_ones()) == min(block_count, leaves.size * 64)

  if leaves.size > 0 { count_of_full_leaves(leaves[..leaves.size - 1], block_count) }
}

// A last leaf has room unless the end of the disk leaves it less than a span.
proof fn room_in_first_blocks(count: bits.Count, group_shift: FieldShift) {
  claim (bits.full_fields(bits.first(count), group_shift) != 0) == (count >= 1 << group_shift)

  prove has_bit(bits.full_fields(bits.first(count), group_shift), 0)
    == (count >= 1 << group_shift) by bits
  prove if count < 1 << group_shift {
    bits.full_fields(bits.first(count), group_shift) == 0
  } by bits
}

// A span lies within one leaf.
pub proof fn span_is_aligned(group: Int, group_shift: FieldShift) {
  spec start = group << group_shift

  claim start % 64 + (1 << group_shift) <= 64
  claim every block: Int {
    (block >> group_shift == group) == (start <= block < start + (1 << group_shift))
  }
}

// Moves a span's mask to its place in a leaf.
proof fn shift_keeps_bits(mask: u64, size: bits.Count, offset: Int) {
  require mask <= bits.first(size), 0 <= offset < 64, offset + size <= 64
  decreases offset

  claim mask << offset == mask <<% offset
  claim (mask <<% offset).count_ones() == mask.count_ones()
  claim every at: Int { has_bit(mask <<% offset, at) == has_bit(mask, at - offset) }
  claim every at: Int {
    if has_bit(mask, at) { at < size }
  }

  if offset > 0 {
    shift_keeps_bits(mask, size, offset - 1)
    prove mask <<% offset == (mask <<% (offset - 1)) <<% 1
      and mask <<% (offset - 1) < 1 << 63 by bits
  }
}

pub proof fn count_is_zero(space: FreeSpace) {
  claim space.count >= 0
  claim (space.count == 0) == every block: Int { not space.is_free(block) }

  spec leaves = space.blocks.leaves()
  if leaves.find_where(leaf => leaf != 0) is some(at) {
    prove space.is_free(at * 64 + bits.lowest(leaves[at]))
    prove leaves[at].count_ones() > 0
    sum_without(leaves, at, leaf => leaf.count_ones())
  } else {
    prove every leaf in leaves { leaf.count_ones() == 0 }
  }
}

// The count is of the blocks that are free.
pub proof fn count_is_exact(space: FreeSpace) {
  claim space.count == range_list(0, space.block_count).count(block => space.is_free(block))

  bits.masks_count(
    space.blocks.leaves(),
    leaf => leaf,
    space.block_count,
    block => space.is_free(block),
  )
}

// A span is wholly free exactly if its leaf has a full field there.
proof fn whole_span_is_full_field(space: FreeSpace, group: Int) {
  spec start = group << space.group_shift

  claim space.is_wholly_free(group)
    == (0 <= start < space.blocks.leaves().size * 64
      and has_bit(
        bits.full_fields(space.blocks.leaves()[start / 64], space.group_shift),
        start % 64,
      ))

  span_is_aligned(group, space.group_shift)
  if 0 <= start < space.blocks.leaves().size * 64 {
    spec word = space.blocks.leaves()[start / 64]
    prove start % 64 % (1 << space.group_shift) == 0
    field_is_full(word, start % 64, 1 << space.group_shift)
    prove every at in 0..64 { has_bit(word, at) == space.is_free(start / 64 * 64 + at) }
  }
}

proof fn field_is_full(word: u64, offset: bits.Position, size: bits.Count) {
  require offset + size <= 64

  claim ((word >> offset) & bits.first(size) == bits.first(size)) == every at in 0..64 {
    if offset <= at < offset + size { has_bit(word, at) }
  } by bits
}
