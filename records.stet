// A file system core that makes its tables of file records as they're needed.
//
// Records and data blocks share one simulated disk. Records come in groups of 64, which take blocks
// when there's no free record and give them back when they're empty. Each record owns a file, which
// is empty at first. A call that fails changes nothing.
//
// This file has the public calls, each with its claims and then its code. Their private steps, and
// the terms that the claims use, are in core/volume/.

pub module

import ./core/allocator { Allocator }
import ./core/bits
import ./core/disk { Disk, counter_is_full, padded }
import ./core/extent { any_has, are_nonempty_and_disjoint, are_spaced_in_order, is_on_disk }
import ./core/file { Length, are_extents_of }
import ./core/file_bytes { ReadSize, blocks_touched, byte_at, max_read_size }
import ./core/files { Files }
import ./core/geometry { group_of }

part core/volume/checks, core/volume/file_steps, core/volume/record_steps, core/volume/terms
part core/proofs/volume

pub type RecordNumber = geometry.RecordNumber
pub type Location = geometry.Location
pub type Extent = extent.Extent
pub type Usage = allocator.Usage

pub type BadGeometry = geometry.BadGeometry
pub type BadNumber = allocator.BadNumber
pub type BadBlock = allocator.BadBlock
pub type Full = allocator.Full

// The contents don't fit in a record or a block, or a file's bytes don't fit in one read.
pub data TooLarge { size: Int, limit: Int }

TooLarge is Shown {
  fn text(self) -> Text { "{@size} bytes don't fit in {@limit}" }
}

pub type Volume { allocator: Allocator, disk: Disk, files: Files }
  claim every pub method { @allocator.geometry == old @allocator.geometry }
  claim @disk.block_size == @allocator.geometry.block_size
  // No volume has a block larger than 16 MiB.
  claim @disk.block_size <= 16 * 1024 * 1024
  // A free block has nothing left of its last owner, and takes no memory.
  claim every block: Int {
    if @allocator.is_free(block) { @disk.is_blank(block) and not @disk.stores(block) }
  }
  claim @files.disk_size() == @allocator.geometry.block_count
  // A file's blocks aren't free, or a group's. `Files` claims that they aren't another file's.
  claim every block: Int {
    if @files.owns(block) { @allocator.holds_data(block) }
  }
  // Only a live record has a file, which has just enough blocks for its length.
  claim every number: RecordNumber {
    (@files.length(number) == 0 or @allocator.is_live(number))
      and @file_blocks(number).size == @files.length(number).ceil_div(@disk.block_size)
  }
  // Nothing is left past a file's end, where a growth would show it.
  claim every number: RecordNumber {
    every at: Int { at < @files.length(number) or @file_byte(number, at) == 0 }
  }

// Makes an empty volume. The sizes are in bytes, and have to be powers of two that put from 1 to 64
// records in a block of at most 16 MiB.
pub fn Volume.new(block_count: Int, block_size: Int = 4096, record_size: Int = 256) -> Volume
    fails BadGeometry {
  claim never panics
  claim terminates
  claim succeeds == geometry.is_valid(block_count, block_size, record_size)
  claim if fails BadGeometry(why) { why.explains(block_count, block_size, record_size) }
  claim if succeeds {
    result.block_size() == block_size
      and result.record_size() == record_size
      and result.reads() == 0
      and result.writes() == 0
      and (every block: Int { result.is_free(block) == (0 <= block < block_count) })
      and every number: RecordNumber {
        result.record(number) is none and result.file_length_or_zero(number) == 0
      }
  }

  sizes = geometry.Geometry.new(block_count, block_size, record_size)
  Volume {
    allocator: Allocator.new(sizes),
    disk: Disk.new(block_size),
    files: Files.new(sizes.block_count),
  }
}

pub fn Volume.block_size(self) -> Int { @allocator.geometry.block_size }

pub fn Volume.record_size(self) -> Int { @allocator.geometry.record_size }

pub fn Volume.records_per_block(self) -> Int {
  claim never panics
  claim terminates
  claim result * @record_size() == @block_size()

  @allocator.geometry.records_per_block()
}

pub fn Volume.usage(self) -> Usage {
  claim never panics
  claim terminates
  claim result == @allocator.usage()  // `usage_is_exact` says what that is.

  @allocator.usage()
}

// How many times the disk has been read. Each read is within one block.
pub fn Volume.reads(self) -> Int { @disk.reads }

// How many times the disk has been written. Each write is within one block.
pub fn Volume.writes(self) -> Int { @disk.writes }

// Stores a new record, padded with zeros. The number may be one that a removed record had.
pub fn Volume.create(edit self, contents: [u8]) -> RecordNumber fails TooLarge | Full {
  claim never panics except [counter_is_full]
  claim before counter_is_full() { (old self).writes() == Int.max_value() }
  claim terminates

  // It's refused only if the contents don't fit, or there's neither a free record nor a free block.
  claim if contents.size > (old self).record_size() {
    fails TooLarge
  } else if (old self).usage().free_records > 0 or (old self).usage().free_blocks > 0 {
    succeeds
  } else {
    fails Full
  }

  claim if fails TooLarge(why) { why.explains(contents, @record_size()) }

  // No block is taken while a record is free.
  claim if (old self).usage().free_records > 0 { @allocator.has_same_owners(old @allocator) }

  // Otherwise they're taken for this record's group, which is whole if there's room for that.
  claim every block: Int {
    @is_free(block) == (old self).is_free(block)
      or (succeeds and @allocator.holds_records(block) and @span_of(block) == group_of(result))
  }

  claim if succeeds and (old self).usage().free_records == 0 and (old @allocator).has_free_span() {
    @allocator.has_whole_group(group_of(result))
  }

  // The lowest comes first.
  claim if succeeds { @allocator.is_lowest_record(result) }
  claim if succeeds and (old self).usage().free_records == 0 {
    (old @allocator).is_lowest_span(group_of(result))
  }

  // The number was nobody's, and no other record changes, comes or goes.
  claim if succeeds {
    not (old @allocator).is_live(result) and @allocator.is_live(result)
  }

  claim if succeeds { @record(result) == padded(contents, @record_size()) }
  claim every other: RecordNumber {
    (succeeds and other == result) or @record(other) == (old self).record(other)
  }

  claim @has_same_data(old self) and @has_same_files(old self)
  claim if succeeds { @file_length_or_zero(result) == 0 }
  claim @reads() == (old self).reads() and @writes() == (old self).writes() + Int(succeeds)
  claim if fails { identical(self, old self) }

  check_fits(contents, @record_size())
  proof allocator.usage_shows_room(@allocator)
  number = @allocator.allocate_record()
  proof allocator.backed_by_its_block(@allocator, number)
  prove @allocator.is_backed(number) and @allocator.is_live(number)
  @write_record(number, contents)
  number
}

// Stores a new record under exactly this number, padded with zeros and with an empty file. If the
// number has no group, one is made, provided that its block is free and that no record is.
pub fn Volume.restore(edit self, number: RecordNumber, contents: [u8]) fails BadNumber | TooLarge {
  claim never panics except [counter_is_full]
  claim before counter_is_full() { (old self).writes() == Int.max_value() }
  claim terminates
  claim if not (old @allocator).is_available(number) {
    fails BadNumber
  } else if contents.size > (old self).record_size() {
    fails TooLarge
  } else {
    succeeds
  }

  claim if (old @allocator).is_in_gap(number) { fails BadNumber.gap }
  claim (fails BadNumber.free_records_first)
    == ((old self).usage().free_records > 0 and (old @allocator).only_lacks_group(number))
  claim if fails BadNumber(why) { (old @allocator).explains_unavailable(why, number) }
  claim if fails TooLarge(why) { why.explains(contents, @record_size()) }
  claim if fails { identical(self, old self) }

  // Nothing of a removed record or its file comes back.
  claim if succeeds {
    @record(number) == padded(contents, @record_size()) and @file_length_or_zero(number) == 0
  }

  // No record is overwritten, and none comes or goes but this one.
  claim every other: RecordNumber {
    (other == number and (old self).record(other) is none)
      or @record(other) == (old self).record(other)
  }

  claim @has_same_data(old self) and @has_same_files(old self)
  claim @reads() == (old self).reads() and @writes() == (old self).writes() + Int(succeeds)

  // No block is taken while a record is free.
  claim if (old self).usage().free_records > 0 { @allocator.has_same_owners(old @allocator) }

  // A group that's made gets all the free blocks of its span. No other block is taken or freed.
  spec makes_group = succeeds and not (old @allocator).has_group(group_of(number))
  claim every block: Int {
    if makes_group and (old self).is_free(block) and @span_of(block) == group_of(number) {
      @allocator.holds_records(block)
    } else {
      @is_free(block) == (old self).is_free(block)
    }
  }

  proof allocator.usage_shows_room(@allocator)

  // The number is judged first, but nothing is taken until the contents are known to fit.
  @allocator.check_is_available(number)
  check_fits(contents, @record_size())
  @allocator.allocate_record_at(number)
  @write_record(number, contents)
}

// Says where a record is, without reading the disk.
pub fn Volume.locate(self, number: RecordNumber) -> Location fails BadNumber {
  claim never panics
  claim terminates
  claim succeeds == @allocator.is_live(number)
  claim if @allocator.is_in_gap(number) { fails BadNumber.gap }
  claim if fails BadNumber(why) { @allocator.explains_number(why, number) }
  claim if succeeds {
    result.block == Int(number) / @records_per_block()
      and result.offset == Int(number) % @records_per_block() * @record_size()
      and @allocator.holds_records(result.block)
  }

  @allocator.locate(number)
}

// Returns all of a record's bytes, including its padding.
pub fn Volume.find(edit self, number: RecordNumber) -> List<u8> fails BadNumber {
  claim never panics except [counter_is_full]
  claim before counter_is_full() { (old self).reads() == Int.max_value() }
  claim terminates
  claim succeeds == (old @allocator).is_live(number)
  claim if (old @allocator).is_in_gap(number) { fails BadNumber.gap }
  claim if fails BadNumber(why) { (old @allocator).explains_number(why, number) }
  claim if succeeds { @reads() == (old self).reads() + 1 } else { identical(self, old self) }
  claim if succeeds { (old self).record(number) == result }
  claim if succeeds { result.size <= read_limit() }  // Every read claims this, however small it is.
  claim @has_same_contents(old self) and @writes() == (old self).writes()
  claim before Disk.read(_, block, offset, size) {
    block == Int(number) / (old self).records_per_block()
      and size == (old self).record_size()
      and offset == Int(number) % (old self).records_per_block() * size
  }

  location = @locate(number)
  @disk.read(location.block, location.offset, @record_size())
}

// Replaces all of a record's bytes, and pads them with zeros.
pub fn Volume.update(edit self, number: RecordNumber, contents: [u8]) fails BadNumber | TooLarge {
  claim never panics except [counter_is_full]
  claim before counter_is_full() { (old self).writes() == Int.max_value() }
  claim terminates
  claim succeeds == ((old @allocator).is_live(number) and contents.size <= (old self).record_size())
  claim if (old @allocator).is_in_gap(number) { fails BadNumber.gap }
  claim if fails BadNumber(why) { (old @allocator).explains_number(why, number) }
  claim if fails TooLarge(why) { why.explains(contents, @record_size()) }
  claim if fails { identical(self, old self) }
  claim if succeeds { @record(number) == padded(contents, @record_size()) }
  claim every other: RecordNumber {
    other == number or @record(other) == (old self).record(other)
  }

  claim @has_same_data(old self)
    and @has_same_files(old self)
    and identical(@allocator, old @allocator)
  claim @reads() == (old self).reads() and @writes() == (old self).writes() + Int(succeeds)

  _ = @locate(number)
  check_fits(contents, @record_size())
  @write_record(number, contents)
}

// Frees a record and its file, and its group's blocks if it was the last one there. Blocks that you
// allocated by hand are yours to release.
pub fn Volume.remove(edit self, number: RecordNumber) fails BadNumber {
  claim never panics
  claim terminates
  claim succeeds == (old @allocator).is_live(number)
  claim if (old @allocator).is_in_gap(number) { fails BadNumber.gap }
  claim if fails BadNumber(why) { (old @allocator).explains_number(why, number) }
  claim if fails { identical(self, old self) }
  claim every other: RecordNumber {
    @allocator.is_live(other) == (other != number and (old @allocator).is_live(other))
  }

  claim every other: RecordNumber {
    other == number or @record(other) == (old self).record(other)
  } by {
    allocator.live_record_has_its_block(@allocator, other)
  }

  claim @has_same_data(old self)
    and @reads() == (old self).reads()
    and @writes() == (old self).writes()

  claim @file_length_or_zero(number) == 0 and @has_same_other_files(old self, number)

  // All of its file's blocks come free, and so do a group's with its last record. No other does.
  claim if succeeds {
    every block: Int {
      @is_free(block)
        == ((old self).is_free(block)
          or (old self).file_blocks(number).has(block)
          or ((old @allocator).holds_records(block)
            and @span_of(block) == group_of(number)
            and @allocator.has_no_records(group_of(number))))
    }
  }

  // Only a live record has a file, so a wrong number still changes nothing.
  if @files.length(number) > 0 { @cut_file(number, 0) }
  spec emptied = self

  // The next owner of these blocks mustn't see the old records.
  returned = @allocator.release_record(number) else return
  start = @allocator.geometry.span_start(returned.group)
  for position in bits.positions(returned.mask) {
    invariant @disk.block_size == old @disk.block_size
      and @disk.reads == old @disk.reads
      and @disk.writes == old @disk.writes
    invariant _rest.left & ~returned.mask == 0
    invariant every block: Int {
      if has_bit(returned.mask, block - start) {
        has_bit(_rest.left, block - start) or not @disk.stores(block)
      } else {
        @disk.has_same_block(emptied.disk, block)
      }
    }

    @disk.discard(start + position)
  }

  proof no_file_was_written(@disk, emptied)
}

// Stores a new record together with its file. The file's blocks are placed first.
pub fn Volume.save(edit self, contents: [u8], file: [u8]) -> RecordNumber fails TooLarge | Full {
  spec needed = file.size.ceil_div((old self).block_size())

  claim never panics except [counter_is_full]
  claim before counter_is_full() { (old self).writes() + 1 + needed > Int.max_value() }
  claim terminates

  // It's only full if there are too few blocks for the file, and for the record if none is free.
  claim if contents.size > (old self).record_size() {
    fails TooLarge
  } else if (old self).usage().free_blocks >= needed + Int((old self).usage().free_records == 0) {
    succeeds
  } else {
    fails Full
  }

  claim if fails TooLarge(why) { why.explains(contents, @record_size()) }
  claim if fails { identical(self, old self) }
  claim if succeeds {
    (old self).record(result) is none
      and @record(result) == padded(contents, @record_size())
      and @allocator.is_lowest_record(result)
  }

  claim if succeeds {
    @file_length_or_zero(result) == file.size
      and every at, byte in file { @file_byte(result, at) == byte }
  }

  claim if succeeds {
    @has_same_data(old self)
      and @has_same_other_files(old self, result)
      and every other: RecordNumber {
        other == result or @record(other) == (old self).record(other)
      }
  }

  // Blocks are only taken for the file, and for the record's group if no record was free.
  claim if succeeds {
    every block: Int {
      @is_free(block) == (old self).is_free(block)
        or @file_blocks(result).has(block)
        or ((old self).usage().free_records == 0
          and @allocator.holds_records(block)
          and @span_of(block) == group_of(result))
    }
  }

  claim if succeeds {
    @reads() == (old self).reads() and @writes() == (old self).writes() + 1 + needed
  }

  proof allocator.usage_shows_room(@allocator)
  check_fits(contents, @record_size())
  count = file.size.ceil_div(@block_size())
  room = @usage()
  if count + Int(room.free_records == 0) > room.free_blocks { fail Full {} }

  extents = @allocator.allocate_blocks(count)
  number = @create(contents)
  if file.is_empty() { return number }
  @attach_blocks(number, file.size, extents)
  @overwrite_file(number, 0, file)
  number
}

// The length of a record's file, in bytes.
pub fn Volume.file_length(self, number: RecordNumber) -> Int fails BadNumber {
  claim never panics
  claim terminates
  claim succeeds == @allocator.is_live(number)
  claim if @allocator.is_in_gap(number) { fails BadNumber.gap }
  claim if fails BadNumber(why) { @allocator.explains_number(why, number) }
  claim if succeeds { result == @file_length_or_zero(number) }

  _ = @locate(number)
  @files.length(number)
}

// Where a record's file lies, in the file's order. An extent that ends at the next one's start is
// joined to it.
pub fn Volume.file_extents(self, number: RecordNumber) -> List<Extent> fails BadNumber {
  claim never panics
  claim terminates
  claim succeeds == @allocator.is_live(number)
  claim if @allocator.is_in_gap(number) { fails BadNumber.gap }
  claim if fails BadNumber(why) { @allocator.explains_number(why, number) }
  claim if succeeds { are_extents_of(result, @file_blocks(number)) }

  _ = @locate(number)
  @files.get(number)?.extents() else []
}

// Returns `count` bytes of a record's file, or as many as there are before its end. It's
// refused if that comes to more than 2^30 bytes, so read a larger file in pieces.
pub fn Volume.read_file(edit self, number: RecordNumber, offset: Int, count: Int) -> List<u8>
    fails BadNumber | TooLarge {
  require (offset >= 0 and count >= 0) or @is_rejected(number)

  spec size = max(min(count, (old self).file_length_or_zero(number) - offset), 0)
  spec touched = blocks_touched(offset, size, (old self).block_size())

  claim never panics except [counter_is_full]
  claim before counter_is_full() { (old self).reads() + touched > Int.max_value() }
  claim terminates
  claim if not (old @allocator).is_live(number) {
    fails BadNumber
  } else if size > read_limit() {
    fails TooLarge
  } else {
    succeeds
  }

  claim if (old @allocator).is_in_gap(number) { fails BadNumber.gap }
  claim if fails BadNumber(why) { (old @allocator).explains_number(why, number) }
  claim if fails TooLarge(why) { why.size == size and why.limit == read_limit() }
  claim if succeeds {
    result.size == size and every at, byte in result { byte == @file_byte(number, offset + at) }
  }

  claim if succeeds { result.size <= read_limit() }
  claim if succeeds { @reads() == (old self).reads() + touched } else { identical(self, old self) }
  claim @has_same_contents(old self) and @writes() == (old self).writes()

  _ = @locate(number)
  file = @files.get(number) else return []
  if offset >= file.length { return [] }
  proof file_bytes.blocks_for(file.length, @block_size())
  wanted = min(count, file.length - offset)
  allowed = ReadSize.of(wanted) else fail TooLarge { size: wanted, limit: max_read_size }
  file_bytes.read(edit @disk, file, offset, allowed)
}

// Puts bytes in a record's file, and lengthens it if they pass its end. Any that are skipped
// read as zeros.
pub fn Volume.write_file(edit self, number: RecordNumber, offset: Int, bytes: [u8])
    fails BadNumber | Full {
  require offset >= 0 or @is_rejected(number)

  spec new_length = max(
    (old self).file_length_or_zero(number),
    if bytes.is_empty() { 0 } else { offset + bytes.size },
  )
  spec touched = blocks_touched(offset, bytes.size, (old self).block_size())

  claim never panics except [counter_is_full]
  claim before counter_is_full() { (old self).writes() + touched > Int.max_value() }
  claim terminates
  claim if not (old @allocator).is_live(number) {
    fails BadNumber
  } else if (old self).has_room_for(number, new_length) {
    succeeds
  } else {
    fails Full
  }

  claim if (old @allocator).is_in_gap(number) { fails BadNumber.gap }
  claim if fails BadNumber(why) { (old @allocator).explains_number(why, number) }
  claim if fails or bytes.is_empty() { identical(self, old self) }
  claim if succeeds {
    @file_length_or_zero(number) == new_length and @has_put(old self, number, offset, bytes)
  }

  claim @has_only_changed_file(old self, number)
  claim if succeeds {
    @reads() == (old self).reads() and @writes() == (old self).writes() + touched
  }

  length = @file_length(number)
  proof has_room_for_itself(self, number)
  if bytes.is_empty() { return }
  end = offset.checked_add(bytes.size) else fail Full {}
  if end > length { @lengthen_file(number, end) }
  @overwrite_file(number, offset, bytes)
}

// Cuts a record's file, or lengthens it with zeros.
pub fn Volume.set_file_length(edit self, number: RecordNumber, length: Int) fails BadNumber | Full {
  require length >= 0 or @is_rejected(number)

  claim never panics except [counter_is_full]
  claim before counter_is_full() { (old self).writes() == Int.max_value() }
  claim terminates
  claim if not (old @allocator).is_live(number) {
    fails BadNumber
  } else if (old self).has_room_for(number, length) {
    succeeds
  } else {
    fails Full
  }

  claim if (old @allocator).is_in_gap(number) { fails BadNumber.gap }
  claim if fails BadNumber(why) { (old @allocator).explains_number(why, number) }
  claim if fails { identical(self, old self) }
  claim if succeeds { @has_resized(old self, number, length) }
  claim @has_only_changed_file(old self, number)
  claim @reads() == (old self).reads()
    and (old self).writes() <= @writes() <= (old self).writes() + 1

  old_length = @file_length(number)
  proof has_room_for_itself(self, number)
  if length < old_length { @cut_file(number, length) }
  if length > old_length { @lengthen_file(number, length) }
}

// Takes `count` free blocks for you to use by hand, in as few extents as the free space allows.
// They read as zeros until they're written.
pub fn Volume.allocate_blocks(edit self, count: Int) -> List<Extent> fails Full {
  require count >= 0

  claim never panics
  claim terminates
  claim fails == (count > (old self).usage().free_blocks)
  claim if fails { identical(self, old self) }
  claim if succeeds {
    result.sum(extent => extent.count) == count and every block: Int {
      if any_has(result, block) {
        (old self).is_free(block) and @data(block) == padded([], @block_size())
      } else {
        @is_free(block) == (old self).is_free(block) and @data(block) == (old self).data(block)
      }
    }
  }

  // So no block is in two of the extents.
  claim if succeeds {
    @usage().free_blocks == (old self).usage().free_blocks - count
      and every extent in result { extent.count > 0 }
  }

  // They're in order, and neighbors come as one extent.
  claim if succeeds { are_spaced_in_order(result) }

  // No other choice of free blocks has fewer extents.
  claim if succeeds { (old @allocator).needs_extents(count, result.size) }

  // They're the longest runs, the lowest of equals, and then the rest from the lowest that holds
  // it.
  claim if succeeds { (old @allocator).takes_longest_first(result) }

  // If a run holds them all, they come from the start of the lowest such run.
  claim every start: Int {
    if succeeds and count > 0 and (old @allocator).is_all_free(Extent { start, count }) {
      result.size == 1 and result[0].start <= start
    }
  }

  claim @has_same_records(old self) and @has_same_files(old self) and identical(@disk, old @disk)

  @allocator.allocate_blocks(count)
}

// Frees any run of blocks that were allocated by hand, even if it's only part of what was
// allocated.
pub fn Volume.release_blocks(edit self, extent: Extent) fails BadBlock {
  claim never panics
  claim terminates
  claim succeeds
    == ((old @allocator).is_all_data(extent) and not (old self).overlaps_a_file(extent))
  claim if fails BadBlock(why) { (old self).explains_extent(why, extent) }
  claim if fails { identical(self, old self) }
  claim if succeeds {
    every block: Int {
      if extent.has(block) {
        @is_free(block)
      } else {
        @is_free(block) == (old self).is_free(block) and @data(block) == (old self).data(block)
      }
    }
  }

  claim @has_same_files(old self) and @allocator.has_same_groups(old @allocator)
  claim @has_same_records(old self)
    and @reads() == (old self).reads()
    and @writes() == (old self).writes()

  @check_is_in_no_file(extent)
  @allocator.release_blocks(extent)
  for block in extent.start..extent.start + extent.count {
    invariant every other: Int {
      if extent.start <= other < block {
        not @disk.stores(other)
      } else {
        @disk.has_same_block(old @disk, other)
      }
    }

    @disk.discard(block)
  }

  proof no_file_was_written(@disk, old self)
  prove every number: RecordNumber { @record(number) == (old self).record(number) } by {
    allocator.live_record_has_its_block(old @allocator, number)
  }
}

// Returns all the bytes of a block that was allocated by hand.
pub fn Volume.read_block(edit self, block: Int) -> List<u8> fails BadBlock {
  claim never panics except [counter_is_full]
  claim before counter_is_full() { (old self).reads() == Int.max_value() }
  claim terminates
  claim if (old self).data(block) is some(bytes) { succeeds and result == bytes } else { fails }
  claim if succeeds { result.size <= read_limit() }  // Every read claims this, however small it is.
  claim if fails BadBlock(why) {
    (old self).explains_extent(why, Extent { start: block, count: 1 })
  }

  claim @has_same_contents(old self)
  claim @reads() == (old self).reads() + Int(succeeds) and @writes() == (old self).writes()
  claim if fails { identical(self, old self) }

  @check_is_in_no_file(Extent { start: block, count: 1 })
  @allocator.check_is_data(Extent { start: block, count: 1 })
  @disk.read(block, 0, @block_size())
}

// Replaces all of a data block's bytes, and pads them with zeros.
pub fn Volume.write_block(edit self, block: Int, contents: [u8]) fails BadBlock | TooLarge {
  claim never panics except [counter_is_full]
  claim before counter_is_full() { (old self).writes() == Int.max_value() }
  claim terminates
  claim succeeds
    == ((old self).data(block) is not none and contents.size <= (old self).block_size())
  claim if fails BadBlock(why) {
    (old self).explains_extent(why, Extent { start: block, count: 1 })
  }

  claim if fails TooLarge(why) { why.explains(contents, @block_size()) }
  claim if succeeds { @data(block) == padded(contents, @block_size()) }
  claim every other: Int { other == block or @data(other) == (old self).data(other) }
  claim @has_same_records(old self)
    and @has_same_files(old self)
    and identical(@allocator, old @allocator)
  claim @reads() == (old self).reads() and @writes() == (old self).writes() + Int(succeeds)
  claim if fails { identical(self, old self) }

  @check_is_in_no_file(Extent { start: block, count: 1 })
  @allocator.check_is_data(Extent { start: block, count: 1 })
  check_fits(contents, @block_size())
  @disk.write(block, 0, @block_size(), contents)
  proof no_file_was_written(@disk, old self)
  prove every number: RecordNumber { @record(number) == (old self).record(number) } by {
    allocator.live_record_has_its_block(old @allocator, number)
  }
}
