// The checks that several of a Volume's calls make of their arguments.
part of records

// A wrong number is rejected even if the call also has a negative argument.
fn Volume.is_rejected(self, number: RecordNumber) -> Bool {
  claim result == not @allocator.is_live(number)

  _ = @locate(number) catch _ { return true }
  false
}

// To the allocator, a file's blocks are data like any other.
fn Volume.check_is_in_no_file(self, extent: Extent) fails BadBlock {
  if is_on_disk(extent, @allocator.geometry.block_count) and @files.overlaps(extent) {
    fail :belongs_to_file
  }
}

fn check_fits(contents: [u8], limit: Int) {
  if contents.size > limit { fail TooLarge { size: contents.size, limit } }
}
