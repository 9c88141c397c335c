// Lemmas about what a change to one file leaves alone.
part of records

// A file's blocks are its alone, so what's written there changes nothing else.
proof fn only_its_blocks_were_written(disk: Disk, before: Volume, number: RecordNumber) {
  require disk.block_size == before.disk.block_size,
    every block: Int {
      before.file_blocks(number).has(block) or disk.bytes(block) == before.disk.bytes(block)
    }

  claim every other: RecordNumber {
    if before.allocator.is_live(other) {
      not before.file_blocks(number).has(before.allocator.geometry.locate(other).block)
    }
  } by {
    allocator.live_record_has_its_block(before.allocator, other)
  }

  claim every other: RecordNumber {
    if other != number {
      every at: Int {
        byte_at(disk, before.file_blocks(other), at) == before.file_byte(other, at)
      }
    }
  } by {
    file_bytes.same_blocks_same_bytes(disk, before.disk, before.file_blocks(other))
  }
}

// What's written anywhere else changes no file.
proof fn no_file_was_written(disk: Disk, before: Volume) {
  require disk.block_size == before.disk.block_size
  require every block: Int {
    if before.files.owns(block) { disk.bytes(block) == before.disk.bytes(block) }
  }

  claim every number: RecordNumber {
    every at: Int {
      byte_at(disk, before.file_blocks(number), at) == before.file_byte(number, at)
    }
  } by {
    file_bytes.same_blocks_same_bytes(disk, before.disk, before.file_blocks(number))
  }
}

// A file's blocks hold its length, and no growth could take it anywhere near the limit of an Int.
proof fn has_room_for_itself(volume: Volume, number: RecordNumber) {
  spec room = volume.file_blocks(number).size * volume.block_size()

  claim volume.file_length_or_zero(number) <= room <= 1 << 56
  claim every length: Int {
    if length <= volume.file_length_or_zero(number) { volume.has_room_for(number, length) }
  }

  claim not volume.has_room_for(number, Int.max_value())

  allocator.usage_is_exact(volume.allocator)
  prove volume.file_blocks(number).size <= 1 << 32 and volume.usage().free_blocks <= 1 << 32
}
