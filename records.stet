// A file system core that makes its tables of file records as they're needed.
//
// Records and data blocks share one simulated disk. Records come in groups of 64, which take blocks
// when there's no free record and give them back when they're empty. A call that fails changes
// nothing.

pub module

import ./core/allocator { Allocator }
import ./core/bits
import ./core/disk { Disk }
import ./core/free_space
import ./core/geometry

pub type RecordNumber = geometry.RecordNumber
pub type Location = geometry.Location
pub type Extent = free_space.Extent
pub type Usage = allocator.Usage

pub type BadGeometry = geometry.BadGeometry
pub type BadNumber = allocator.BadNumber
pub type BadBlock = allocator.BadBlock
pub type Full = allocator.Full

// The contents don't fit in a record or a block.
pub data TooLarge { size: Int, limit: Int }

TooLarge is Shown {
  fn text(self) -> Text { "{@size} bytes don't fit in {@limit}" }
}

pub type Volume { allocator: Allocator, disk: Disk }

// Makes an empty volume. The sizes are in bytes, and have to be powers of two that put from 1 to 64
// records in a block.
pub fn Volume.new(block_count: Int, block_size: Int = 4096, record_size: Int = 256) -> Volume
    fails BadGeometry {
  sizes = geometry.Geometry.new(block_count, block_size, record_size)
  Volume { allocator: Allocator.new(sizes), disk: Disk.new(block_size) }
}

pub fn Volume.block_size(self) -> Int { @allocator.geometry.block_size }

pub fn Volume.record_size(self) -> Int { @allocator.geometry.record_size }

pub fn Volume.records_per_block(self) -> Int { @allocator.geometry.records_per_block() }

pub fn Volume.usage(self) -> Usage { @allocator.usage() }

// How many times the disk has been read. Each read is within one block.
pub fn Volume.reads(self) -> Int { @disk.reads }

// How many times the disk has been written. Each write is within one block.
pub fn Volume.writes(self) -> Int { @disk.writes }

// Stores a new record, padded with zeros. The number may be one that a removed record had.
pub fn Volume.create(edit self, contents: [u8]) -> RecordNumber fails TooLarge | Full {
  claim if succeeds {
    not (old @allocator).is_live(result) and @allocator.is_live(result)
  }

  claim every other: RecordNumber {
    (succeeds and other == result) or @allocator.is_live(other) == (old @allocator).is_live(other)
  }

  claim if fails { identical(self, old self) }

  check_fits(contents, @record_size())
  number = @allocator.allocate_record()
  @write_at(@allocator.geometry.locate(number), contents)
  number
}

// Says where a record is, without reading the disk.
pub fn Volume.locate(self, number: RecordNumber) -> Location fails BadNumber {
  @allocator.locate(number)
}

// Returns all of a record's bytes, including its padding.
pub fn Volume.find(edit self, number: RecordNumber) -> List<u8> fails BadNumber {
  claim succeeds == (old @allocator).is_live(number)
  claim if (old @allocator).is_in_gap(number) { fails BadNumber.gap }
  claim if succeeds { @reads() == (old self).reads() + 1 } else { identical(self, old self) }
  claim before Disk.read(_, block, offset, size) {
    block == Int(number) / (old self).records_per_block()
      and size == (old self).record_size()
      and offset == Int(number) % (old self).records_per_block() * size
  }

  location = @locate(number)
  @disk.read(location.block, location.offset, @record_size())
}

// Replaces all of a record's bytes, and pads them with zeros.
pub fn Volume.update(edit self, number: RecordNumber, contents: [u8]) fails BadNumber | TooLarge {
  claim succeeds == ((old @allocator).is_live(number) and contents.size <= (old self).record_size())
  claim if (old @allocator).is_in_gap(number) { fails BadNumber.gap }
  claim if fails { identical(self, old self) }

  location = @locate(number)
  check_fits(contents, @record_size())
  @write_at(location, contents)
}

// Frees a record, and its group's blocks if it was the last one there. The volume doesn't know
// which data blocks a record refers to, so release those yourself.
pub fn Volume.remove(edit self, number: RecordNumber) fails BadNumber {
  claim succeeds == (old @allocator).is_live(number)
  claim if (old @allocator).is_in_gap(number) { fails BadNumber.gap }
  claim if fails { identical(self, old self) }
  claim every other: RecordNumber {
    @allocator.is_live(other) == (other != number and (old @allocator).is_live(other))
  }

  // The next owner of these blocks mustn't see the old records.
  returned = @allocator.release_record(number) else return
  start = returned.group << @allocator.geometry.group_shift()
  for position in bits.positions(returned.mask) { @disk.discard(start + position) }
}

// Takes the lowest `count` free blocks for a file's data. They read as zeros until they're written.
pub fn Volume.allocate_blocks(edit self, count: Int) -> List<Extent> fails Full {
  require count >= 0

  claim fails == (count > (old self).usage().free_blocks)
  claim if fails { identical(self, old self) }

  @allocator.allocate_blocks(count)
}

// Frees any run of data blocks, even if it's only part of what was allocated.
pub fn Volume.release_blocks(edit self, extent: Extent) fails BadBlock {
  claim if fails { identical(self, old self) }

  @allocator.release_blocks(extent)
  for block in extent.start..extent.start + extent.count { @disk.discard(block) }
}

pub fn Volume.read_block(edit self, block: Int) -> List<u8> fails BadBlock {
  claim if fails { identical(self, old self) }

  @allocator.check_is_data(Extent { start: block, count: 1 })
  @disk.read(block, 0, @block_size())
}

// Replaces all of a data block's bytes, and pads them with zeros.
pub fn Volume.write_block(edit self, block: Int, contents: [u8]) fails BadBlock | TooLarge {
  claim if fails { identical(self, old self) }

  @allocator.check_is_data(Extent { start: block, count: 1 })
  check_fits(contents, @block_size())
  @disk.write(block, 0, @block_size(), contents)
}

fn Volume.write_at(edit self, location: Location, contents: [u8]) {
  @disk.write(location.block, location.offset, @record_size(), contents)
}

fn check_fits(contents: [u8], limit: Int) {
  if contents.size > limit { fail TooLarge { size: contents.size, limit } }
}
