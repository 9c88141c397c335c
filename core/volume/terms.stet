// The terms in which a Volume's claims are written. An importer's claims can use the `pub` ones.
part of records

// The bytes of the record with this number, if there is one.
pub spec fn Volume.record(self, number: RecordNumber) -> [u8]? {
  if not @allocator.is_live(number) { return none }
  location = @allocator.geometry.locate(number)
  @disk.bytes(location.block)[location.offset..location.offset + @record_size()]
}

// The bytes of this block, if it was allocated by hand.
pub spec fn Volume.data(self, block: Int) -> [u8]? {
  if @is_by_hand(block) { @disk.bytes(block) } else { none }
}

spec fn Volume.is_by_hand(self, block: Int) -> Bool {
  @allocator.holds_data(block) and not @files.owns(block)
}

// What `file_length` returns, or zero for a number that it rejects.
pub spec fn Volume.file_length_or_zero(self, number: RecordNumber) -> Int { @files.length(number) }

// The earlier name of `file_length_or_zero`, which importers' claims may still use.
pub spec fn Volume.file_size(self, number: RecordNumber) -> Int { @file_length_or_zero(number) }

// A byte of this number's file, or zero outside it.
pub spec fn Volume.file_byte(self, number: RecordNumber, at: Int) -> u8 {
  byte_at(@disk, @file_blocks(number), at)
}

// Each block of this number's file in turn.
pub spec fn Volume.file_blocks(self, number: RecordNumber) -> [Int] { @files.blocks(number) }

pub spec fn Volume.is_free(self, block: Int) -> Bool { @allocator.is_free(block) }

// No read returns more bytes than this. Only `read_file` has to refuse any, since a record or a
// block is far smaller. But `find` and `read_block` claim the limit too, so that the rule is proved
// of every read, and a change that allowed larger blocks couldn't break it unnoticed.
spec fn read_limit() -> Int { 1 << 30 }

spec fn TooLarge.explains(self, contents: [u8], limit: Int) -> Bool {
  @size == contents.size and @limit == limit and contents.size > limit
}

// Whether a reason for refusing these blocks is true of them. More than one may be.
spec fn Volume.explains_extent(self, why: BadBlock, extent: Extent) -> Bool {
  if why == :belongs_to_file {
    @overlaps_a_file(extent)
  } else {
    @allocator.explains_extent(why, extent)
  }
}

spec fn Volume.overlaps_a_file(self, extent: Extent) -> Bool {
  any block: Int { extent.has(block) and @files.owns(block) }
}

// The blocks that this file has, and all that are free, would hold so many bytes.
spec fn Volume.has_room_for(self, number: RecordNumber, length: Int) -> Bool {
  length <= (@file_blocks(number).size + @usage().free_blocks) * @block_size()
}

// The group whose span of the disk has this block.
spec fn Volume.span_of(self, block: Int) -> Int { @allocator.geometry.span_of(block) }

spec fn Volume.has_same_records(self, other: Volume) -> Bool {
  every number: RecordNumber { @record(number) == other.record(number) }
}

spec fn Volume.has_same_data(self, other: Volume) -> Bool {
  every block: Int { @data(block) == other.data(block) }
}

spec fn Volume.has_same_contents(self, other: Volume) -> Bool {
  identical(@allocator, other.allocator)
    and @has_same_records(other)
    and @has_same_data(other)
    and @has_same_files(other)
}

spec fn Volume.has_same_files(self, other: Volume) -> Bool {
  identical(@files, other.files) and every number: RecordNumber { @has_same_bytes(other, number) }
}

spec fn Volume.has_same_other_files(self, other: Volume, changed: RecordNumber) -> Bool {
  @files.differs_only_in(other.files, changed)
    and every number: RecordNumber { number == changed or @has_same_bytes(other, number) }
}

spec fn Volume.has_same_bytes(self, other: Volume, number: RecordNumber) -> Bool {
  every at: Int { @file_byte(number, at) == other.file_byte(number, at) }
}

// Blocks have only passed between this file's end and the free space, and nobody else's bytes have
// changed.
spec fn Volume.has_only_changed_file(self, before: Volume, number: RecordNumber) -> Bool {
  @has_same_records(before)
    and @has_same_data(before)
    and @has_same_other_files(before, number)
    and (before.file_blocks(number).is_prefix_of(@file_blocks(number))
      or @file_blocks(number).is_prefix_of(before.file_blocks(number)))
    and every block: Int {
      (@is_free(block) or @file_blocks(number).has(block))
        == (before.is_free(block) or before.file_blocks(number).has(block))
    }
}

// These extents have come free, and nothing else has changed.
spec fn Volume.has_released(self, before: Volume, extents: [Extent]) -> Bool {
  @has_same_files(before)
    and @has_same_records(before)
    and @allocator.has_same_groups(before.allocator)
    and @reads() == before.reads()
    and @writes() == before.writes()
    and every block: Int {
      if any_has(extents, block) {
        @is_free(block)
      } else {
        @is_free(block) == before.is_free(block) and @data(block) == before.data(block)
      }
    }
}

// The file has this length, with the bytes that it had and then zeros.
spec fn Volume.has_resized(self, before: Volume, number: RecordNumber, length: Int) -> Bool {
  @file_length_or_zero(number) == length and every at: Int {
    @file_byte(number, at)
      == if at < min(length, before.file_length_or_zero(number)) {
        before.file_byte(number, at)
      } else {
        0
      }
  }
}

// The file has these bytes at this offset, and elsewhere what it had, which past its end is zeros.
spec fn Volume.has_put(
  self,
  before: Volume,
  number: RecordNumber,
  offset: Int,
  bytes: [u8],
) -> Bool {
  every at: Int {
    @file_byte(number, at)
      == if offset <= at < offset + bytes.size {
        bytes[at - offset]
      } else {
        before.file_byte(number, at)
      }
  }
}
