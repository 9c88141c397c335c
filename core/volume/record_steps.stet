// The step by which a Volume writes a record, whether it's new, restored or updated.
part of records

inline fn Volume.write_record(edit self, number: RecordNumber, contents: [u8]) {
  proved require @allocator.is_live(number) and contents.size <= @record_size()

  claim never panics except [counter_is_full]
  claim identical(@allocator, old @allocator)
  claim @record(number) == padded(contents, @record_size())
  claim every other: RecordNumber {
    other == number or @record(other) == (old self).record(other)
  } by {
    if @allocator.is_live(other) and other != number {
      geometry.records_never_overlap(@allocator.geometry, number, other)
    }
  }

  claim @has_same_data(old self) and @has_same_files(old self)
  claim @reads() == (old self).reads() and @writes() == (old self).writes() + 1

  proof allocator.live_record_has_its_block(@allocator, number)
  location = @allocator.geometry.locate(number)
  @disk.write(location.block, location.offset, @record_size(), contents)
  proof no_file_was_written(@disk, old self)
}
