// Lemmas that show an Allocator's counters to be right.
part of allocator

spec data Totals { used: Int, backed: Int, groups: Int, whole_groups: Int }

// The slots and groups among the first `count` groups.
spec fn totals(groups: RadixTree<Group>, count: Size) -> Totals {
  opaque

  all = listed(groups, count)
  Totals {
    used: all.sum(group => group.used.count_ones()),
    backed: all.sum(group => group.backed.count_ones()),
    groups: all.count(group => group.backed != 0),
    whole_groups: all.count(group => group.is_whole()),
  }
}

// The groups in order, including the absent ones.
spec fn listed(groups: RadixTree<Group>, count: Size) -> [Group] {
  range_list(0, count).map(index => groups.get(index) else Group.absent())
}

// What `usage` reports is what a count of every number, block and group would find.
pub proof fn usage_is_exact(allocator: Allocator) {
  spec usage = allocator.usage()
  spec numbers = range_list(0, allocator.geometry.number_count())
  spec blocks = range_list(0, allocator.geometry.block_count)
  spec groups = range_list(0, allocator.geometry.group_count())

  claim usage.records == numbers.count(n => allocator.is_used(RecordNumber(n)))
  claim usage.free_records == numbers.count(n => allocator.is_free_record(RecordNumber(n)))
  claim usage.groups == groups.count(index => allocator.has_group(index))
  claim usage.partial_groups
    == groups.count(index => allocator.has_group(index) and not allocator.has_whole_group(index))
  claim usage.record_blocks == blocks.count(block => allocator.holds_records(block))
  claim usage.data_blocks == blocks.count(block => allocator.holds_data(block))
  claim usage.free_blocks == blocks.count(block => allocator.is_free(block))

  free_space.count_is_exact(allocator.space)
  count_backed(allocator, allocator.geometry.block_count, allocator.geometry.number_count())
  counts_are_of_numbers(allocator)
  counts_are_of_groups(allocator, allocator.geometry.group_count())
  unfold totals(allocator.groups, allocator.geometry.group_count())
  count_of_rest(
    allocator.geometry.number_count(),
    n => allocator.is_backed(RecordNumber(n)),
    n => allocator.is_used(RecordNumber(n)),
  )
  count_of_rest(
    allocator.geometry.group_count(),
    index => allocator.has_group(index),
    index => allocator.has_whole_group(index),
  )
  prove allocator.record_block_count == blocks.count(block => allocator.holds_records(block)) by {
    cases allocator.geometry.record_shift
  }

  one_owner_each(allocator, allocator.geometry.block_count)
}

// Whether there's a free record or a free block can be seen from `usage`.
pub proof fn usage_shows_room(allocator: Allocator) {
  claim allocator.usage().free_records >= 0 and allocator.usage().free_blocks >= 0
  claim (allocator.usage().free_records > 0) == allocator.has_free_record()
  claim (allocator.usage().free_blocks > 0) == allocator.has_free_block()

  spec numbers = range_list(0, allocator.geometry.number_count())
  usage_is_exact(allocator)
  free_space.count_is_zero(allocator.space)
  count_range(numbers, n => allocator.is_free_record(RecordNumber(n)))
  prove every number: RecordNumber {
    if allocator.is_free_record(number) {
      0 <= Int(number) < numbers.size
        and numbers[Int(number)] == Int(number)
        and allocator.usage().free_records > 0
    }
  } by {
    backed_by_its_block(allocator, number)
  }
}

// So changing a counter can't overflow.
proof fn counters_are_small(allocator: Allocator) {
  claim 0 <= allocator.record_count <= 1 << 38 and 0 <= allocator.record_block_count <= 1 << 38
  claim 0 <= allocator.group_count <= 1 << 32 and 0 <= allocator.whole_group_count <= 1 << 32
  claim 0 <= allocator.space.count <= 1 << 32

  spec count = allocator.geometry.group_count()
  sum_bounds(listed(allocator.groups, count), group => group.used.count_ones(), 0, 64)
  sum_bounds(listed(allocator.groups, count), group => group.backed.count_ones(), 0, 64)
  free_space.count_is_exact(allocator.space)
}

proof fn one_owner_each(allocator: Allocator, count: Size) {
  require count <= allocator.geometry.block_count
  decreases count

  spec blocks = range_list(0, count)
  claim blocks.count(block => allocator.is_free(block))
      + blocks.count(block => allocator.holds_records(block))
      + blocks.count(block => allocator.holds_data(block))
    == count

  if count > 0 { one_owner_each(allocator, count - 1) }
}

// Each block of records backs all of its numbers.
proof fn count_backed(allocator: Allocator, block_count: Int, limit: Size) {
  spec shift = allocator.geometry.record_shift

  require 0 <= block_count <= allocator.geometry.block_count, limit == block_count << shift
  decreases block_count

  claim range_list(0, limit).count(n => allocator.is_backed(RecordNumber(n)))
    == range_list(0, block_count).count(block => allocator.holds_records(block)) << shift

  if block_count > 0 {
    spec last = block_count - 1
    spec start = last << shift
    prove limit - start == 1 << shift and start >= 0
    count_backed(allocator, last, start)
    prove every n in start..limit {
      allocator.is_backed(RecordNumber(n)) == allocator.holds_records(last)
    } by {
      backed_by_its_block(allocator, RecordNumber(n))
    }

    count_same_answer(
      start,
      limit,
      n => allocator.is_backed(RecordNumber(n)),
      allocator.holds_records(last),
    )
  }
}

proof fn count_same_answer(start: Size, end: Size, passes: fn(Int) -> Bool, answer: Bool) {
  require start <= end, every n in start..end { passes(n) == answer }
  decreases end

  claim range_list(0, end).count(passes)
    == range_list(0, start).count(passes) + if answer { end - start } else { 0 }

  if end > start { count_same_answer(start, end - 1, passes, answer) }
}

proof fn count_of_rest(size: Size, whole: fn(Int) -> Bool, piece: fn(Int) -> Bool) {
  require every n in 0..size { whole(n) or not piece(n) }
  decreases size

  spec all = range_list(0, size)
  claim all.count(n => whole(n) and not piece(n)) == all.count(whole) - all.count(piece)

  if size > 0 { count_of_rest(size - 1, whole, piece) }
}

// A group is on the disk, since its blocks are.
proof fn group_is_on_disk(allocator: Allocator, index: Size) {
  claim if allocator.has_group(index) { 0 <= index < allocator.geometry.group_count() }

  if allocator.groups.get(index) is some(group) {
    spec slot = bits.lowest(group.backed)
    spec shift = allocator.geometry.record_shift
    spec block = allocator.geometry.block_in(index, slot >> shift)
    prove allocator.geometry.span_of(block) == index
    prove allocator.holds_records(block)
  }
}

proof fn counts_are_of_numbers(allocator: Allocator) {
  spec limit = allocator.geometry.number_count()
  spec shift = allocator.geometry.record_shift
  spec groups = listed(allocator.groups, allocator.geometry.group_count())

  claim allocator.record_count
    == range_list(0, limit).count(n => allocator.is_used(RecordNumber(n)))
  claim allocator.record_block_count << shift
    == range_list(0, limit).count(n => allocator.is_backed(RecordNumber(n)))

  unfold totals(allocator.groups, allocator.geometry.group_count())
  prove limit <= groups.size * 64 <= 1 << 40 by { cases shift }
  prove every n in 0..groups.size * 64 {
    has_bit(groups[n / 64].backed, n % 64) == (n < limit and allocator.is_backed(RecordNumber(n)))
      and has_bit(groups[n / 64].used, n % 64) == (n < limit and allocator.is_used(RecordNumber(n)))
  } by {
    backed_by_its_block(allocator, RecordNumber(n))
  }

  bits.masks_count(groups, group => group.used, limit, n => allocator.is_used(RecordNumber(n)))
  bits.masks_count(groups, group => group.backed, limit, n => allocator.is_backed(RecordNumber(n)))
}

proof fn no_groups(groups: RadixTree<Group>, count: Size) {
  require every index: Int { groups.get(index) is none }

  claim totals(groups, count) == Totals { used: 0, backed: 0, groups: 0, whole_groups: 0 }

  prove every group in listed(groups, count) { group.used == 0 and group.backed == 0 }
}

// How the totals move when a group is made, changed or released.
proof fn one_group_changed(
  before: RadixTree<Group>,
  after: RadixTree<Group>,
  count: Size,
  index: Int,
) {
  require 0 <= index < count,
    every other: Int { other == index or after.get(other) == before.get(other) }

  spec gone = before.get(index) else Group.absent()
  spec come = after.get(index) else Group.absent()
  spec start = totals(before, count)
  claim totals(after, count) == Totals {
    used: start.used - gone.used.count_ones() + come.used.count_ones(),
    backed: start.backed - gone.backed.count_ones() + come.backed.count_ones(),
    groups: start.groups - Int(gone.backed != 0) + Int(come.backed != 0),
    whole_groups: start.whole_groups - Int(gone.is_whole()) + Int(come.is_whole()),
  }

  prove identical(listed(after, count), listed(before, count).with_item_at(index, come))
  unfold totals(before, count)
  unfold totals(after, count)
}

proof fn counts_are_of_groups(allocator: Allocator, count: Size) {
  decreases count

  claim listed(allocator.groups, count).count(group => group.backed != 0)
    == range_list(0, count).count(index => allocator.has_group(index))
  claim listed(allocator.groups, count).count(group => group.is_whole())
    == range_list(0, count).count(index => allocator.has_whole_group(index))

  if count > 0 {
    counts_are_of_groups(allocator, count - 1)
    prove if allocator.groups.get(count - 1) is some(group) {
      group.used != 0 and group.backed != 0
    }

    prove identical(
      listed(allocator.groups, count),
      listed(allocator.groups, count - 1) + [allocator.groups.get(count - 1) else Group.absent()],
    )
  }
}
