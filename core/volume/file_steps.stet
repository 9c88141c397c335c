// The steps by which a Volume lengthens, writes and cuts a file, once the number has been accepted.
part of records

fn Volume.lengthen_file(edit self, number: RecordNumber, length: Int) fails Full {
  proved require @allocator.is_live(number) and length > @file_length_or_zero(number)

  claim never panics
  claim succeeds == (old self).has_room_for(number, length)
  claim if succeeds { @has_resized(old self, number, length) } else { identical(self, old self) }
  claim @has_only_changed_file(old self, number) and identical(@disk, old @disk)

  proof file_bytes.blocks_for(length, @block_size())
  proof file_bytes.blocks_for(@file_length_or_zero(number), @block_size())
  proof allocator.usage_shows_room(@allocator)
  count = length.ceil_div(@block_size()) - @files.block_count(number)
  prove count >= 0
  prove @has_room_for(number, length) == (count <= @usage().free_blocks)
  prove if @files.get(number) is some(file) and file.next_block() is some(next) {
    @files.has(number, next - 1) and 0 <= next <= @allocator.geometry.block_count
  }

  extents = match @files.get(number)?.next_block() {
    some(next) => @allocator.allocate_growth(next, count)
    none => @allocator.allocate_blocks(count)
  }

  prove @has_same_records(old self) and @has_same_files(old self)
  @attach_blocks(number, length, extents)
}

// Lengthens a file with blocks that have just been allocated. They're blank, and so is the rest of
// its last block, so there's nothing to write.
fn Volume.attach_blocks(edit self, number: RecordNumber, length: Length, extents: [Extent]) {
  proved require @allocator.is_live(number) and length > @file_length_or_zero(number)
  proved require @file_blocks(number).size + extents.sum(extent => extent.count)
    == length.ceil_div(@block_size())
  proved require are_nonempty_and_disjoint(extents) and every block: Int {
    if any_has(extents, block) { @is_by_hand(block) and @disk.is_blank(block) }
  }

  claim never panics
  claim identical(@allocator, old @allocator) and identical(@disk, old @disk)
  claim @has_resized(old self, number, length) and @has_same_other_files(old self, number)
  claim (old self).file_blocks(number).is_prefix_of(@file_blocks(number))
  claim every block: Int {
    @files.has(number, block) == ((old @files).has(number, block) or any_has(extents, block))
      and @files.owns(block) == ((old @files).owns(block) or any_has(extents, block))
  }

  spec fewer = @file_blocks(number)
  @files.lengthen(number, length)
  for at, extent in extents {
    invariant @files.disk_size() == (old @files).disk_size()
      and @files.differs_only_in(old @files, number)
    invariant @files.length(number) == length and fewer.is_prefix_of(@files.blocks(number))
    invariant @files.blocks(number).size == fewer.size + extents[..at].sum(each => each.count)
    invariant every block: Int {
      @files.has(number, block)
          == ((old @files).has(number, block) or any_has(extents[..at], block))
        and @files.owns(block) == ((old @files).owns(block) or any_has(extents[..at], block))
    }

    prove any_has(extents, extent.start)
    prove any_has(extents, min(extent.start + extent.count - 1, @allocator.geometry.block_count))
    prove every block: Int {
      if extent.has(block) {
        any_has(extents, block) and not any_has(extents[..at], block) and not @files.owns(block)
      }
    }

    // allow(slow-guard): It reads a word for each 64 new blocks, as marking them does.
    @files.append(number, extent)
  }

  spec more = @files.blocks(number)
  prove every i in fewer.size..more.size {
    @files.has(number, more[i]) and not fewer.has(more[i]) and any_has(extents, more[i])
  }

  proof file_bytes.blank_blocks_add_zeros(@disk, fewer, more)
}

fn Volume.overwrite_file(edit self, number: RecordNumber, offset: Length, bytes: [u8]) {
  proved require bytes.size > 0 and offset + bytes.size <= @file_length_or_zero(number)

  claim never panics except [counter_is_full]
  claim @has_put(old self, number, offset, bytes) and @has_only_changed_file(old self, number)
  claim identical(@allocator, old @allocator) and identical(@files, old @files)
  claim @reads() == (old self).reads()
  claim @writes() == (old self).writes() + blocks_touched(offset, bytes.size, @block_size())

  file = @files.get(number) else panic("the file reaches the end of the bytes")
  proof has_room_for_itself(self, number)
  file_bytes.write(edit @disk, file, offset, bytes)
  proof only_its_blocks_were_written(@disk, old self, number)
}

fn Volume.cut_file(edit self, number: RecordNumber, length: Length) {
  proved require length < @file_length_or_zero(number)

  claim @has_resized(old self, number, length) and @has_only_changed_file(old self, number)
  claim @allocator.has_same_groups(old @allocator) and @reads() == (old self).reads()
  claim @writes() == (old self).writes() + Int(length % @block_size() > 0)

  dropped = @detach_blocks(number, length)
  @release_each(dropped)
}

// Cuts a file, and returns the blocks that it no longer needs, which are still allocated.
fn Volume.detach_blocks(edit self, number: RecordNumber, length: Length) -> List<Extent> {
  proved require length < @file_length_or_zero(number)

  claim @has_resized(old self, number, length) and @has_same_other_files(old self, number)
  claim @has_same_records(old self) and identical(@allocator, old @allocator)
  claim @file_blocks(number).is_prefix_of((old self).file_blocks(number))
  claim are_nonempty_and_disjoint(result) and every block: Int {
    any_has(result, block) == ((old @files).has(number, block) and not @files.has(number, block))
  }

  claim every block: Int {
    if any_has(result, block) { @is_by_hand(block) } else { @data(block) == (old self).data(block) }
  }

  claim @reads() == (old self).reads()
  claim @writes() == (old self).writes() + Int(length % @block_size() > 0)

  proof file_bytes.blocks_for(length, @block_size())
  proof file_bytes.blocks_for(@file_length_or_zero(number), @block_size())
  count = length.ceil_div(@block_size())
  file = @files.get(number) else panic("a file that's cut isn't empty")
  file_bytes.clear_rest_of_block(edit @disk, file, length)
  proof only_its_blocks_were_written(@disk, old self, number)
  proof file_bytes.first_blocks_have_first_bytes(@disk, file.blocks(), count)
  @files.cut(number, length, count)
}

fn Volume.release_each(edit self, extents: [Extent]) {
  proved require are_nonempty_and_disjoint(extents) and every block: Int {
    if any_has(extents, block) { @is_by_hand(block) }
  }

  claim never panics
  claim terminates
  claim @has_released(old self, extents)

  for at, extent in extents {
    invariant @has_released(old self, extents[..at])

    prove every block: Int {
      if extent.has(block) {
        any_has(extents, block) and not any_has(extents[..at], block) and @is_by_hand(block)
      }
    }

    prove extent.has(extent.start)
      and extent.has(min(extent.start + extent.count - 1, @allocator.geometry.block_count))
    @release_blocks(extent) catch _ { panic("the blocks that a file gives up are data") }
  }
}
