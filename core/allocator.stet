// Decides who owns each record and block. It never touches the disk.
import ./bit_tree { BitTree }
import ./bits
import ./extent { Extent, any_has, are_nonempty_and_disjoint, are_spaced_in_order, is_on_disk }
import ./free_space { FreeSpace, GroupBlocks }
import ./geometry {
  Geometry, Location, RecordNumber, group_of, join_number, number_in, slot_of, split_number,
}
import ./group { Group }
import ./radix_tree { RadixTree }

part proofs/allocator, proofs/usage

// There's no room for what was asked.
pub data Full {}

Full is Shown {
  fn text(self) -> Text { "the volume is full" }
}

// Why a number isn't that of a record, or can't be given to a new one.
pub type BadNumber = out_of_range | no_group | gap | not_in_use | in_use | free_records_first

BadNumber is Shown {
  fn text(self) -> Text {
    match self {
      :out_of_range => "the record number is outside the volume"
      :no_group => "there's no group at that record number"
      :gap => "the record number is in a part of its group that has no blocks"
      :not_in_use => "the record is free"
      :in_use => "the record is in use"
      :free_records_first => "free records have to be used before a group is made"
    }
  }
}

// Why some blocks aren't data that the caller allocated.
pub type BadBlock = out_of_range | not_in_use | holds_records | belongs_to_file

BadBlock is Shown {
  fn text(self) -> Text {
    match self {
      :out_of_range => "the block is outside the volume"
      :not_in_use => "the block is free"
      :holds_records => "the block holds records"
      :belongs_to_file => "the block belongs to a file"
    }
  }
}

pub data Usage {
  records: Int,
  free_records: Int,
  groups: Int,
  partial_groups: Int,
  record_blocks: Int,
  data_blocks: Int,
  free_blocks: Int,
}

pub type Allocator {
  pub readonly geometry: Geometry,
  space: FreeSpace,
  // The first tree has every group, and the second has those with a free record.
  groups: RadixTree<Group>,
  groups_with_free: BitTree,
  record_count: Int = 0,
  group_count: Int = 0,
  whole_group_count: Int = 0,
  record_block_count: Int = 0,
}
  claim @space.block_count == @geometry.block_count
    and @space.group_shift == @geometry.group_shift()
  claim @groups_with_free.leaves().size * 64 >= @geometry.group_count()
  // The second tree is up to date.
  claim every index: Int {
    @groups_with_free.has(index)
      == (@groups.get(index) is some(group) and group.used != group.backed)
  }
  // No empty group is kept.
  claim every index: Int {
    if @groups.get(index) is some(group) {
      group.used != 0 and group.is_in_whole_blocks(@geometry.record_shift)
    }
  }
  // A group's blocks are on the disk, and nobody else can be given them.
  claim every block: Int {
    if @holds_records(block) { 0 <= block < @geometry.block_count and not @is_free(block) }
  }
  // The counters are right.
  claim totals(@groups, @geometry.group_count()) == Totals {
    used: @record_count,
    backed: @record_block_count << @geometry.record_shift,
    groups: @group_count,
    whole_groups: @whole_group_count,
  }

pub fn Allocator.new(geometry: Geometry) -> Allocator {
  claim result.geometry == geometry
  claim every block: Int { result.is_free(block) == (0 <= block < geometry.block_count) }
  claim every number: RecordNumber { not result.is_backed(number) }

  groups = RadixTree<Group>.new()
  proof no_groups(groups, geometry.group_count())
  Allocator {
    geometry,
    space: FreeSpace.new(geometry),
    groups,
    groups_with_free: BitTree.empty(geometry.group_count()),
  }
}

pub fn Allocator.usage(self) -> Usage {
  claim never panics

  proof counters_are_small(self)
  Usage {
    records: @record_count,
    free_records: @record_block_count * @geometry.records_per_block() - @record_count,
    groups: @group_count,
    partial_groups: @group_count - @whole_group_count,
    record_blocks: @record_block_count,
    data_blocks: @geometry.block_count - @record_block_count - @space.count,
    free_blocks: @space.count,
  }
}

// Only the masks decide. A gap's blocks may hold a file's data, which could imitate a record.
pub fn Allocator.locate(self, number: RecordNumber) -> Location fails BadNumber {
  claim succeeds == @is_live(number)
  claim if @is_in_gap(number) { fails BadNumber.gap }
  claim if fails BadNumber(why) { @explains_number(why, number) }
  claim if succeeds { result == @geometry.locate(number) }
  claim if succeeds { @holds_records(result.block) } by { live_record_has_its_block(self, number) }

  if not @geometry.covers(number) { fail :out_of_range }
  (index, slot) = split_number(number)
  group = @groups.get(index) else fail :no_group
  match group.state(slot) {
    :gap => fail :gap
    :free => fail :not_in_use
    :used => @geometry.locate(number)
  }
}

// Takes the lowest free record, and makes more only if there's none.
pub fn Allocator.allocate_record(edit self) -> RecordNumber fails Full {
  claim never panics
  claim succeeds == ((old self).has_free_record() or (old self).has_free_block())
  claim if (old self).has_free_record() {
    succeeds and (old self).is_backed(result) and @has_same_owners(old self)
  }

  claim every block: Int { @holds_data(block) == (old self).holds_data(block) }
  claim every block: Int {
    @is_free(block) == (old self).is_free(block)
      or (succeeds and @holds_records(block) and @geometry.span_of(block) == group_of(result))
  }

  claim if not (old self).has_free_record() and (old self).has_free_span() {
    succeeds and @has_whole_group(group_of(result))
  }

  claim if succeeds { @is_lowest_record(result) }
  claim if succeeds and not (old self).has_free_record() {
    (old self).is_lowest_span(group_of(result))
  }

  // No number is handed out twice, and no other record comes or goes.
  claim if succeeds { not (old self).is_used(result) and @is_used(result) }
  claim if succeeds {
    every other: RecordNumber {
      other == result or @is_used(other) == (old self).is_used(other)
    }
  }

  claim if fails { identical(self, old self) }

  proof counters_are_small(self)
  index = @groups_with_free.lowest() else return @allocate_in_new_blocks()
  proof group_is_on_disk(self, index)
  edit group = @groups.get(index) else panic("a group with free records is in the first tree")
  prove (old self).is_free_record(number_in(index, bits.lowest(group.backed & ~group.used)))
  slot = group.allocate()
  if not group.has_free() { @groups_with_free.remove(index) }
  @record_count += 1
  proof one_group_changed(old @groups, @groups, @geometry.group_count(), index)

  // Any record that's still free is in a later group, or later in this one.
  prove every other: RecordNumber {
    if @is_free_record(other) {
      @groups_with_free.has(group_of(other))
        and (index < group_of(other) or (index == group_of(other) and slot < slot_of(other)))
    }
  }

  join_number(index, slot)
}

// Takes the record with this number, even if a lower one is free. If it has no group, that's made
// from all the free blocks of its span.
pub fn Allocator.allocate_record_at(edit self, number: RecordNumber) fails BadNumber {
  claim never panics
  claim succeeds == (old self).is_available(number)
  claim if fails { identical(self, old self) }
  claim if succeeds { not (old self).is_used(number) and @is_live(number) }
  claim every other: RecordNumber {
    other == number or @is_used(other) == (old self).is_used(other)
  }

  claim if (old self).has_free_record() { @has_same_owners(old self) }
  claim every block: Int { @holds_data(block) == (old self).holds_data(block) }
  claim every block: Int {
    @is_free(block)
      == ((old self).is_free(block)
        and not (succeeds
          and not (old self).has_group(group_of(number))
          and @geometry.span_of(block) == group_of(number)))
  }

  @check_is_available(number)
  (index, slot) = split_number(number)
  proof counters_are_small(self)
  proof block_is_in_its_span(@geometry, number)
  proof backed_by_its_block(self, number)
  proof second_tree_shows_free_records(self)
  edit group = @groups.get(index) else {
    blocks = @space.take_span_of(@geometry.locate(number).block)
    return @allocate_in_blocks(blocks, slot)
  }

  group.allocate_at(slot)
  if not group.has_free() { @groups_with_free.remove(index) }
  @record_count += 1
  proof one_group_changed(old @groups, @groups, @geometry.group_count(), index)
}

// A new record can have the number of a free one, or one whose group can be made.
pub fn Allocator.check_is_available(self, number: RecordNumber) fails BadNumber {
  claim never panics
  claim succeeds == @is_available(number)
  claim if fails BadNumber(why) { @explains_unavailable(why, number) }

  proof backed_by_its_block(self, number)
  _ = @locate(number) catch why {
    if why == :not_in_use { return }
    if why == :no_group { return @check_can_make_group_for(number) }
    fail why
  }

  fail :in_use
}

// No blocks are taken for records while one is free, even for a number that's asked for.
fn Allocator.check_can_make_group_for(self, number: RecordNumber) fails BadNumber {
  require @geometry.covers(number)

  claim never panics
  claim if not @is_free(@geometry.locate(number).block) {
    fails BadNumber.no_group
  } else if @has_free_record() {
    fails BadNumber.free_records_first
  } else {
    succeeds
  }

  proof second_tree_shows_free_records(self)
  if not @space.has(@geometry.locate(number).block) { fail :no_group }
  if @groups_with_free.lowest() is not none { fail :free_records_first }
}

// Turns free blocks into records, and takes the first of them. If the blocks lie in the gaps of a
// partial group, they join it.
fn Allocator.allocate_in_new_blocks(edit self) -> RecordNumber fails Full {
  require @groups_with_free.lowest() is none

  claim never panics
  claim succeeds == (old self).has_free_block()
  claim if fails { identical(self, old self) }
  claim if succeeds { not (old self).is_used(result) and @is_used(result) }
  claim if succeeds {
    every other: RecordNumber {
      other == result or @is_used(other) == (old self).is_used(other)
    }
  }

  claim every block: Int { @holds_data(block) == (old self).holds_data(block) }
  claim every block: Int {
    @is_free(block) == (old self).is_free(block)
      or (succeeds and @holds_records(block) and @geometry.span_of(block) == group_of(result))
  }

  claim if (old self).has_free_span() { succeeds and @has_whole_group(group_of(result)) }
  claim if succeeds { @is_lowest_record(result) }
  claim if succeeds { (old self).is_lowest_span(group_of(result)) }

  proof free_space.count_is_zero(@space)
  blocks = @space.take_for_group() else fail Full {}
  spec shift = @geometry.record_shift
  slot = bits.lowest(blocks.mask) << @geometry.record_shift
  proof first_slot_of_blocks(@geometry, blocks.mask)
  @allocate_in_blocks(blocks, slot)
  proof free_space.span_is_aligned(blocks.group, @geometry.group_shift())

  // If any span was wholly free, this one was, so every slot is now backed.
  prove if (old self).has_free_span() { @has_whole_group(blocks.group) } by {
    prove (old @space).is_wholly_free(blocks.group)
    prove @geometry.block_in(blocks.group + 1, 0)
        == @geometry.block_in(blocks.group, @geometry.span_size()) by {
      cases shift
    }

    prove every at in 0..@geometry.span_size() {
      (old @space).is_free(@geometry.block_in(blocks.group, at))
        and blocks.has(@geometry.block_in(blocks.group, at), @geometry.group_shift())
        and has_bit(blocks.mask, at)
    }

    prove @groups.get(blocks.group) is some(group)
      and every at in 0..64 { has_bit(group.backed, at) }
  }

  // No group had a free record, so the lowest of the new ones is the lowest of all.
  prove every index: Int {
    if (old @groups).get(index) is some(other) {
      not (old @groups_with_free).has(index) and other.used == other.backed
    }
  }

  prove @groups.get(blocks.group) is some(group)
    and every at in 0..slot { group.state(at) != :free }

  join_number(blocks.group, slot)
}

// Gives a group some blocks that have just been taken, and takes one of the records in them.
fn Allocator.allocate_in_blocks(edit self, blocks: GroupBlocks, slot: bits.Position) {
  spec shift = (old @geometry).record_shift
  spec before = (old @groups).get(blocks.group) else Group.absent()

  // This is the only place where a group gets blocks, so none does while a record is free.
  proved require @groups_with_free.lowest() is none
  proved require blocks.mask <= bits.first(@geometry.span_size())
    and has_bit(blocks.mask, slot >> shift)
  proved require every block: Int {
    if blocks.has(block, @geometry.group_shift()) { @holds_data(block) }
  }

  claim never panics
  claim identical(@space, old @space)
  claim every other: Int {
    other == blocks.group or @groups.get(other) == (old @groups).get(other)
  }

  claim before.state(slot) == :gap
  claim @groups.get(blocks.group) is some(group) and every at in 0..64 {
    has_bit(group.backed, at) == (has_bit(before.backed, at) or has_bit(blocks.mask, at >> shift))
      and (group.state(at) == :used) == (at == slot or before.state(at) == :used)
  }

  claim every block: Int {
    @holds_records(block)
      == ((old self).holds_records(block) or blocks.has(block, @geometry.group_shift()))
  }

  proof counters_are_small(self)
  var group = @groups.get(blocks.group) else Group.absent()
  if group.is_empty() { @group_count += 1 }
  prove blocks.has(
    @geometry.block_in(blocks.group, bits.lowest(blocks.mask)),
    @geometry.group_shift(),
  )
  prove @geometry.block_in(blocks.group, 0) < @geometry.block_count
  prove blocks.group < @geometry.group_count()
  slots = bits.widen(blocks.mask, @geometry.record_shift)
  proof bits.wide_count(slots, blocks.mask, shift)

  // The new blocks held no records, so their slots were gaps.
  prove every at in 0..64 { not (has_bit(slots, at) and has_bit(group.backed, at)) } by {
    spec block = @geometry.block_in(blocks.group, at >> shift)
    prove @geometry.span_of(block) == blocks.group
    prove has_bit(slots, at) == blocks.has(block, @geometry.group_shift())
    prove has_bit(group.backed, at) == (old self).holds_records(block)
  }

  prove slots != 0 and slots & group.backed == 0
  group.back(slots)
  group.allocate_at(slot)
  proof grows_by_blocks(@geometry, before, group, blocks.mask)
  @groups.put(blocks.group, group)
  proof blocks_lie_in_their_span(blocks, @geometry.group_shift())
  prove every block: Int {
    @holds_records(block)
      == ((old self).holds_records(block) or blocks.has(block, @geometry.group_shift()))
  }

  if group.has_free() { @groups_with_free.add(blocks.group) }
  if group.is_whole() { @whole_group_count += 1 }
  @record_block_count += blocks.mask.count_ones()
  @record_count += 1
  proof one_group_changed(old @groups, @groups, @geometry.group_count(), blocks.group)
}

// If that empties the group, returns the blocks that are now free.
pub fn Allocator.release_record(edit self, number: RecordNumber) -> ignorable GroupBlocks?
    fails BadNumber {
  claim never panics
  claim succeeds == (old self).is_live(number)
  claim if (old self).is_in_gap(number) { fails BadNumber.gap }
  claim if fails BadNumber(why) { (old self).explains_number(why, number) }
  claim if fails { identical(self, old self) }
  claim if succeeds { not @is_used(number) }
  claim every other: RecordNumber {
    other == number or @is_used(other) == (old self).is_used(other)
  }

  // A group goes with its last record, and never before.
  claim if succeeds {
    (result is not none) == (@groups.get(group_of(number)) is none)
  }

  claim if succeeds { (result is not none) == @has_no_records(group_of(number)) }

  // Exactly the group's own blocks come free, and the data in its gaps stays.
  claim if succeeds and result is none { @has_same_owners(old self) }
  claim if succeeds and result is some(returned) {
    every block: Int {
      returned.has(block, @geometry.group_shift())
          == ((old self).holds_records(block) and @geometry.span_of(block) == group_of(number))
        and @is_free(block)
          == ((old self).is_free(block) or returned.has(block, @geometry.group_shift()))
        and @holds_data(block) == (old self).holds_data(block)
    }
  }

  proof counters_are_small(self)
  _ = @locate(number)
  (index, slot) = split_number(number)
  proof group_is_on_disk(self, index)
  edit group = @groups.get(index) else panic("a record that was located has a group")
  if group.has_only(slot) { return @release_group(index) }
  group.release(slot)
  prove group.used != 0 and group.state(bits.lowest(group.used)) == :used
  @record_count -= 1
  @groups_with_free.add(index)
  proof one_group_changed(old @groups, @groups, @geometry.group_count(), index)
  prove @groups.get(index) is some(kept) and @is_used(number_in(index, bits.lowest(kept.used)))
  none
}

// Frees a group together with its last record.
fn Allocator.release_group(edit self, index: Size) -> GroupBlocks {
  require @groups.get(index) is some(group) and group.used.count_ones() == 1

  claim never panics
  claim @groups.get(index) is none
  claim every other: Int {
    other == index or @groups.get(other) == (old @groups).get(other)
  }

  claim every block: Int {
    result.has(block, @geometry.group_shift())
        == ((old self).holds_records(block) and @geometry.span_of(block) == index)
      and @is_free(block)
        == ((old self).is_free(block) or result.has(block, @geometry.group_shift()))
      and @holds_data(block) == (old self).holds_data(block)
  }

  proof group_is_on_disk(self, index)
  proof counters_are_small(self)
  group = @groups.get(index) else panic("a record that was located has a group")
  blocks = GroupBlocks { group: index, mask: bits.narrow(group.backed, @geometry.record_shift) }
  proof narrows_to_blocks(@geometry, group, blocks.mask)
  proof free_space.span_is_aligned(index, @geometry.group_shift())
  proof group_holds_its_blocks(self, index)
  spec start = @geometry.block_in(index, 0)
  prove every at in 0..64 {
    if has_bit(blocks.mask, at) {
      @holds_records(start + at)
        and at < min(1 << @geometry.group_shift(), @geometry.block_count - start)
    }
  }

  prove has_bit(blocks.mask, bits.lowest(blocks.mask))
  prove every at in 0..64 {
    not (has_bit(blocks.mask, at) and has_bit(@space.free_in_span(index), at))
  } by {
    prove if has_bit(blocks.mask, at) { @holds_records(start + at) and not @is_free(start + at) }
  }

  @space.return_from_group(blocks)
  @groups.remove(index)
  @groups_with_free.remove(index)
  @record_count -= 1
  @group_count -= 1
  if group.is_whole() { @whole_group_count -= 1 }
  @record_block_count -= blocks.mask.count_ones()
  proof one_group_changed(old @groups, @groups, @geometry.group_count(), index)
  prove group.backed != 0
    and Group.absent().used.count_ones() == 0
    and Group.absent().backed.count_ones() == 0
  prove @record_block_count << @geometry.record_shift
    == (old @record_block_count << @geometry.record_shift) - group.backed.count_ones()

  blocks
}

// Takes blocks for data, in as few extents as the free space allows.
pub fn Allocator.allocate_blocks(edit self, count: Int) -> List<Extent> fails Full {
  require count >= 0

  claim never panics
  claim fails == (count > old @space.count)
  claim if succeeds {
    @space.count == old @space.count - count and are_nonempty_and_disjoint(result)
  }

  claim if fails { identical(self, old self) }
  claim identical(self, Allocator { ..old self, space: @space })
  claim if succeeds {
    result.sum(extent => extent.count) == count and every block: Int {
      if any_has(result, block) {
        (old self).is_free(block) and @holds_data(block)
      } else {
        @is_free(block) == (old self).is_free(block)
      }
    }
  }

  claim if succeeds {
    are_spaced_in_order(result) and (old self).needs_extents(count, result.size)
  }

  claim if succeeds { (old self).takes_longest_first(result) }
  claim every start: Int {
    if succeeds and count > 0 and (old self).is_all_free(Extent { start, count }) {
      result.size == 1 and result[0].start <= start
    }
  }

  if count > @space.count { fail Full {} }
  @space.take_extents(count)
}

// Takes blocks for a file to grow by, in the file's order. `next` is the block after its last one.
// The free blocks from there on come first, and the rest are placed as `allocate_blocks` would.
pub fn Allocator.allocate_growth(edit self, next: Size, count: Int) -> List<Extent> fails Full {
  require count >= 0, next <= @geometry.block_count

  claim never panics
  claim fails == (count > old @space.count)
  claim if fails { identical(self, old self) }
  claim identical(self, Allocator { ..old self, space: @space })
  claim if succeeds {
    @space.count == old @space.count - count
      and result.sum(extent => extent.count) == count
      and are_nonempty_and_disjoint(result)
  }

  claim if succeeds {
    every block: Int {
      if any_has(result, block) {
        (old self).is_free(block) and @holds_data(block)
      } else {
        @is_free(block) == (old self).is_free(block)
      }
    }
  }

  if count > @space.count { fail Full {} }
  adjoining = @space.take_from(next, count)
  var extents = @space.take_extents(count - adjoining.count)
  if adjoining.count == 0 { return extents }
  prove every extent in extents {
    any_has(extents, extent.start)
      and not adjoining.has(extent.start)
      and not extent.has(adjoining.start)
  }

  extents.insert(0, adjoining)
  extents
}

pub fn Allocator.release_blocks(edit self, extent: Extent) fails BadBlock {
  claim never panics
  claim succeeds == (old self).is_all_data(extent)
  claim if fails BadBlock(why) { (old self).explains_extent(why, extent) }
  claim if fails { identical(self, old self) }
  claim identical(@groups, old @groups)
  claim if succeeds {
    every block: Int {
      @is_free(block) == ((old self).is_free(block) or extent.has(block))
    }
  }

  @check_is_data(extent)
  @space.return_extent(extent)
}

// A block holds data if it's neither free nor a group's.
pub fn Allocator.check_is_data(self, extent: Extent) fails BadBlock {
  claim succeeds == @is_all_data(extent)
  claim if fails BadBlock(why) { @explains_extent(why, extent) }

  if not is_on_disk(extent, @geometry.block_count) { fail :out_of_range }
  if @space.overlaps(extent) { fail :not_in_use }
  if @overlaps_records(extent) { fail :holds_records }
}

fn Allocator.overlaps_records(self, extent: Extent) -> Bool {
  claim result == any block: Int { extent.has(block) and @holds_records(block) }

  shift = @geometry.record_shift

  // The groups' masks are the words of a bitmap of slots, so the blocks are turned into slots.
  slots = Extent { start: extent.start << shift, count: extent.count << shift }
  for index in slots.first_word()..slots.end_word() {
    invariant every block: Int {
      if extent.has(block) and @geometry.span_of(block) < index { not @holds_records(block) }
    }

    group = @groups.get(index) else continue
    overlap = group.backed & slots.mask_in(index)
    if overlap != 0 {
      spec number = number_in(index, bits.lowest(overlap))
      prove slots.has(Int(number)) and @is_backed(number)
      proof backed_by_its_block(self, number)
      return true
    }
  }

  false
}

// The claims are written in these terms.

// The number is a record's. This agrees with `is_used` for every number, as `used_record_is_live`
// shows, but it also tells a proof that the number is on the volume, and so can be located.
pub spec fn Allocator.is_live(self, number: RecordNumber) -> Bool {
  @geometry.covers(number) and @is_used(number)
}

// The number is marked as used in its group's mask.
pub spec fn Allocator.is_used(self, number: RecordNumber) -> Bool {
  Int(number) >= 0
    and @groups.get(group_of(number)) is some(group)
    and group.state(slot_of(number)) == :used
}

pub spec fn Allocator.is_in_gap(self, number: RecordNumber) -> Bool {
  @geometry.covers(number)
    and @groups.get(group_of(number)) is some(group)
    and (group.backed >> slot_of(number)) % 2 == 0
}

// The number has a block behind it, whether or not it's in use.
pub spec fn Allocator.is_backed(self, number: RecordNumber) -> Bool {
  Int(number) >= 0
    and @groups.get(group_of(number)) is some(group)
    and has_bit(group.backed, slot_of(number))
}

pub spec fn Allocator.is_free_record(self, number: RecordNumber) -> Bool {
  @is_backed(number) and not @is_used(number)
}

pub spec fn Allocator.has_free_record(self) -> Bool {
  any number: RecordNumber { @is_free_record(number) }
}

pub spec fn Allocator.is_available(self, number: RecordNumber) -> Bool {
  @is_free_record(number) or (not @has_free_record() and @only_lacks_group(number))
}

// The number is on the volume, and has a free block and no group.
pub spec fn Allocator.only_lacks_group(self, number: RecordNumber) -> Bool {
  @geometry.covers(number)
    and @is_free(@geometry.locate(number).block)
    and not @has_group(group_of(number))
}

pub spec fn Allocator.has_group(self, index: Int) -> Bool { @groups.get(index) is not none }

pub spec fn Allocator.has_no_records(self, index: Int) -> Bool {
  every slot in 0..64 { not @is_used(number_in(index, slot)) }
}

pub spec fn Allocator.has_whole_group(self, index: Int) -> Bool {
  @groups.get(index) is some(group) and group.is_whole()
}

pub spec fn Allocator.is_free(self, block: Int) -> Bool { @space.is_free(block) }

pub spec fn Allocator.is_all_free(self, extent: Extent) -> Bool { @space.is_all_free(extent) }

pub spec fn Allocator.needs_extents(self, count: Int, least: Int) -> Bool {
  @space.needs_extents(count, least)
}

pub spec fn Allocator.takes_longest_first(self, extents: [Extent]) -> Bool {
  @space.takes_longest_first(extents)
}

pub spec fn Allocator.has_free_block(self) -> Bool {
  any block: Int { @is_free(block) }
}

// There's room for a whole group.
pub spec fn Allocator.has_free_span(self) -> Bool {
  any index: Int { @space.is_wholly_free(index) }
}

// No free record comes before this number.
pub spec fn Allocator.is_lowest_record(self, number: RecordNumber) -> Bool {
  every other: RecordNumber {
    if @is_free_record(other) { Int(number) <= Int(other) }
  }
}

// No wholly free span comes before this one, or if there's none anywhere, no free block does.
pub spec fn Allocator.is_lowest_span(self, index: Int) -> Bool {
  if @has_free_span() {
    every other: Int {
      if @space.is_wholly_free(other) { index <= other }
    }
  } else {
    every block: Int {
      if @is_free(block) { index <= @geometry.span_of(block) }
    }
  }
}

pub spec fn Allocator.holds_records(self, block: Int) -> Bool {
  index = @geometry.span_of(block)
  @groups.get(index) is some(group)
    and group.has_block(block - @geometry.block_in(index, 0), @geometry.record_shift)
}

pub spec fn Allocator.holds_data(self, block: Int) -> Bool {
  0 <= block < @geometry.block_count and not @is_free(block) and not @holds_records(block)
}

pub spec fn Allocator.is_all_data(self, extent: Extent) -> Bool {
  extent.count >= 0
    and 0 <= extent.start <= @geometry.block_count - extent.count
    and every block: Int {
      if extent.has(block) { @holds_data(block) }
    }
}

// Whether a reason for rejecting this number is true of it.
pub spec fn Allocator.explains_number(self, why: BadNumber, number: RecordNumber) -> Bool {
  match why {
    :out_of_range => not @geometry.covers(number)
    :no_group => @geometry.covers(number) and not @has_group(group_of(number))
    :gap => @is_in_gap(number)
    :not_in_use => @is_free_record(number)
    :in_use | :free_records_first => false  // Only a restore gives these reasons.
  }
}

// Whether this is the reason that a new record can't have this number.
pub spec fn Allocator.explains_unavailable(self, why: BadNumber, number: RecordNumber) -> Bool {
  if @is_live(number) {
    why == :in_use
  } else if @has_free_record() and @only_lacks_group(number) {
    why == :free_records_first
  } else {
    @explains_number(why, number)
  }
}

// Whether a reason for refusing these blocks is true of them. More than one may be.
pub spec fn Allocator.explains_extent(self, why: BadBlock, extent: Extent) -> Bool {
  match why {
    :out_of_range => not 0 <= extent.start <= extent.start + extent.count <= @geometry.block_count
    :not_in_use => any block: Int { extent.has(block) and @is_free(block) }
    :holds_records => any block: Int { extent.has(block) and @holds_records(block) }
    :belongs_to_file => false  // An Allocator can't tell a file's blocks from other data.
  }
}

pub spec fn Allocator.has_same_groups(self, other: Allocator) -> Bool {
  identical(@groups, other.groups) and @geometry == other.geometry
}

pub spec fn Allocator.has_same_owners(self, other: Allocator) -> Bool {
  every block: Int {
    @is_free(block) == other.is_free(block) and @holds_records(block) == other.holds_records(block)
  }
}
