// Decides who owns each record and block. It never touches the disk.
import ./bit_tree { BitTree }
import ./bits
import ./free_space { Extent, FreeSpace, GroupBlocks }
import ./geometry { Geometry, Location, RecordNumber }
import ./group { Group }
import ./radix_tree { RadixTree }

// There's no room for what was asked.
pub data Full {}

Full is Shown {
  fn text(self) -> Text { "the volume is full" }
}

// Why a number isn't that of a record.
pub type BadNumber = out_of_range | no_group | gap | not_in_use

BadNumber is Shown {
  fn text(self) -> Text {
    match self {
      :out_of_range => "the record number is outside the volume"
      :no_group => "there's no group at that record number"
      :gap => "the record number is in a part of its group that has no blocks"
      :not_in_use => "the record is free"
    }
  }
}

// Why some blocks aren't a file's data.
pub type BadBlock = out_of_range | not_in_use | holds_records

BadBlock is Shown {
  fn text(self) -> Text {
    match self {
      :out_of_range => "the block is outside the volume"
      :not_in_use => "the block is free"
      :holds_records => "the block holds records"
    }
  }
}

pub data Usage {
  records: Int,
  free_records: Int,
  groups: Int,
  partial_groups: Int,
  record_blocks: Int,
  data_blocks: Int,
  free_blocks: Int,
}

pub type Allocator {
  pub readonly geometry: Geometry,
  space: FreeSpace,
  // The first tree has every group, and the second has those with a free record.
  groups: RadixTree<Group>,
  groups_with_free: BitTree,
  record_count: Int = 0,
  group_count: Int = 0,
  whole_group_count: Int = 0,
  record_block_count: Int = 0,
}

pub fn Allocator.new(geometry: Geometry) -> Allocator {
  Allocator {
    geometry,
    space: FreeSpace.new(geometry),
    groups: RadixTree<Group>.new(),
    groups_with_free: BitTree.empty(geometry.group_count()),
  }
}

pub fn Allocator.usage(self) -> Usage {
  Usage {
    records: @record_count,
    free_records: @record_block_count * @geometry.records_per_block() - @record_count,
    groups: @group_count,
    partial_groups: @group_count - @whole_group_count,
    record_blocks: @record_block_count,
    data_blocks: @geometry.block_count - @record_block_count - @space.count,
    free_blocks: @space.count,
  }
}

// Only the masks decide. A gap's blocks may hold a file's data, which could imitate a record.
pub fn Allocator.locate(self, number: RecordNumber) -> Location fails BadNumber {
  claim succeeds == @is_live(number)
  claim if @is_in_gap(number) { fails BadNumber.gap }
  claim if succeeds { result == @geometry.locate(number) }

  if not @geometry.covers(number) { fail :out_of_range }
  group = @groups.get(Int(number) >> 6) else fail :no_group
  match group.state(Int(number) & 63) {
    :gap => fail :gap
    :free => fail :not_in_use
    :used => @geometry.locate(number)
  }
}

// Takes the lowest free record, and makes more only if there's none.
pub fn Allocator.allocate_record(edit self) -> RecordNumber fails Full {
  claim if (old @groups_with_free).lowest() is not none {
    succeeds and identical(@space, old @space)
  }

  // No number is handed out twice, and no other record comes or goes.
  claim if succeeds { not (old self).is_used(result) and @is_used(result) }
  claim if succeeds {
    every other: RecordNumber {
      other == result or @is_used(other) == (old self).is_used(other)
    }
  }

  claim if fails { identical(self, old self) }

  index = @groups_with_free.lowest() else { @add_records() }
  edit group = @groups.get(index) else panic("a group with free records is in the first tree")
  slot = group.allocate()
  if not group.has_free() { @groups_with_free.remove(index) }
  @record_count += 1
  RecordNumber(index * 64 + slot)
}

// Turns free blocks into free records, and returns the index of their group. If the blocks lie in
// the gaps of a partial group, they join it.
fn Allocator.add_records(edit self) -> Int fails Full {
  blocks = @space.take_for_group() else fail Full {}
  slots = bits.widen(blocks.mask, @geometry.record_shift)
  if @groups.get(blocks.group) is none {
    @groups.put(blocks.group, Group.new(0))
    @group_count += 1
  }

  edit group = @groups.get(blocks.group) else panic("the group was just made")
  group.back(slots)
  if group.is_whole() { @whole_group_count += 1 }
  @record_block_count += blocks.mask.count_ones()
  @groups_with_free.add(blocks.group)
  blocks.group
}

// If that empties the group, returns the blocks that are now free.
pub fn Allocator.release_record(edit self, number: RecordNumber) -> ignorable GroupBlocks?
    fails BadNumber {
  claim succeeds == (old self).is_live(number)
  claim if (old self).is_in_gap(number) { fails BadNumber.gap }
  claim if fails { identical(self, old self) }
  claim if succeeds { not @is_used(number) }
  claim every other: RecordNumber {
    other == number or @is_used(other) == (old self).is_used(other)
  }

  // A group goes with its last record, and never before.
  claim if succeeds {
    (result is not none) == (@groups.get(Int(number) / 64) is none)
  }

  claim if succeeds {
    (result is not none)
      == every slot in 0..64 { not @is_used(RecordNumber(Int(number) / 64 * 64 + slot)) }
  }

  _ = @locate(number)
  index = Int(number) >> 6
  edit group = @groups.get(index) else panic("a record that was located has a group")
  group.release(Int(number) & 63)
  @record_count -= 1
  if group.is_empty() { return @release_group(index, copy group) }
  @groups_with_free.add(index)
  none
}

fn Allocator.release_group(edit self, index: Size, group: Group) -> GroupBlocks {
  blocks = GroupBlocks { group: index, mask: bits.narrow(group.backed, @geometry.record_shift) }
  @space.return_from_group(blocks)
  @groups.remove(index)
  @groups_with_free.remove(index)
  @group_count -= 1
  if group.is_whole() { @whole_group_count -= 1 }
  @record_block_count -= blocks.mask.count_ones()
  blocks
}

pub fn Allocator.allocate_blocks(edit self, count: Int) -> List<Extent> fails Full {
  require count >= 0

  claim fails == (count > old @space.count)
  claim if fails { identical(self, old self) }

  if count > @space.count { fail Full {} }
  @space.take_extents(count)
}

pub fn Allocator.release_blocks(edit self, extent: Extent) fails BadBlock {
  claim if fails { identical(self, old self) }

  @check_is_data(extent)
  @space.return_extent(extent)
}

// A block holds data if it's neither free nor a group's.
pub fn Allocator.check_is_data(self, extent: Extent) fails BadBlock {
  if extent.count < 0 or not 0 <= extent.start <= @geometry.block_count - extent.count {
    fail :out_of_range
  }

  if @space.overlaps(extent) { fail :not_in_use }
  if @overlaps_records(extent) { fail :holds_records }
}

fn Allocator.overlaps_records(self, extent: Extent) -> Bool {
  shift = @geometry.record_shift
  slots = Extent { start: extent.start << shift, count: extent.count << shift }
  for index in (slots.start >> 6)..(slots.start + slots.count).ceil_div(64) {
    group = @groups.get(index) else continue
    if group.backed & free_space.mask_within(slots, index * 64, 64) != 0 { return true }
  }

  false
}

// The claims are written in these terms.

pub spec fn Allocator.is_live(self, number: RecordNumber) -> Bool {
  @geometry.covers(number) and @is_used(number)
}

pub spec fn Allocator.is_used(self, number: RecordNumber) -> Bool {
  Int(number) >= 0
    and @groups.get(Int(number) / 64) is some(group)
    and group.state(Int(number) % 64) == :used
}

pub spec fn Allocator.is_in_gap(self, number: RecordNumber) -> Bool {
  @geometry.covers(number)
    and @groups.get(Int(number) / 64) is some(group)
    and (group.backed >> (Int(number) % 64)) % 2 == 0
}
