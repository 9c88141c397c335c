// The length and the blocks of every record's file. It never touches the disk.
import ./block_set { BlockSet }
import ./file { File, Length }
import ./extent { Extent, any_has, are_nonempty_and_disjoint, is_on_disk }
import ./geometry { BlockCount, RecordNumber }
import ./high_water { HighWater }

pub type Files {
  // An empty file has no entry, so a record that doesn't use its file pays nothing for it. Numbers
  // go up to 2^38, which is too sparse for a RadixTree.
  by_number: Map<RecordNumber, File> = Map(),
  high_water: HighWater = HighWater.new(),
  in_files: BlockSet,
}
  claim every number: RecordNumber {
    if @by_number.get(number) is some(file) { file.length > 0 }
  }
  // No block is in two files.
  claim every number: RecordNumber {
    every other: RecordNumber {
      every block: Int {
        other == number or not (@has(number, block) and @has(other, block))
      }
    }
  }
  // The set has just the files' blocks.
  claim every number: RecordNumber {
    every block: Int {
      if @has(number, block) { @owns(block) and block < @disk_size() }
    }
  }
  claim every block: Int {
    if @owns(block) {
      any number: RecordNumber { @has(number, block) }
    }
  }

pub fn Files.new(block_count: BlockCount) -> Files {
  claim result.disk_size() == block_count and every block: Int { not result.owns(block) }
  claim every number: RecordNumber { result.get(number) is none }

  Files { in_files: BlockSet.empty(block_count) }
}

// Returns none if the file is empty.
pub fn Files.get(self, number: RecordNumber) -> read File? { @by_number.get(number) }

pub fn Files.length(self, number: RecordNumber) -> Length { @get(number)?.length else 0 }

pub fn Files.block_count(self, number: RecordNumber) -> Int { @get(number)?.block_count() else 0 }

// Whether any of an extent's blocks is a file's. It has to be on the disk.
pub fn Files.overlaps(self, extent: Extent) -> Bool {
  require is_on_disk(extent, @in_files.block_count)

  claim result == any block: Int { extent.has(block) and @owns(block) }

  @in_files.overlaps(extent)
}

// Gives a file a greater length. Any blocks that it needs for that are appended afterward.
pub fn Files.lengthen(edit self, number: RecordNumber, length: Length) {
  require length > @length(number)

  claim never panics
  claim identical(@in_files, old @in_files) and @differs_only_in(old self, number)
  claim @length(number) == length and @blocks(number) == (old self).blocks(number)

  @by_number.get_or_insert(number, File.new()).set_length(length)
}

pub fn Files.append(edit self, number: RecordNumber, extent: Extent) {
  require extent.count > 0, is_on_disk(extent, @in_files.block_count), not @overlaps(extent)
  require @length(number) > 0

  claim never panics
  claim @disk_size() == (old self).disk_size() and @differs_only_in(old self, number)
  claim @length(number) == (old self).length(number)
  claim @blocks(number)
    == (old self).blocks(number) + range_list(extent.start, extent.start + extent.count)
  claim every block: Int {
    @has(number, block) == ((old self).has(number, block) or extent.has(block))
      and @owns(block) == ((old self).owns(block) or extent.has(block))
  }

  edit file = @by_number.get(number) else panic("the file has been given its length")
  file.append(extent)
  @in_files.add(extent)
}

// Gives a file a smaller length, and returns all but its first `block_count` blocks.
pub fn Files.cut(
  edit self,
  number: RecordNumber,
  length: Length,
  block_count: Size,
) -> List<Extent> {
  require block_count <= @block_count(number),
    length < @length(number),
    length > 0 or block_count == 0

  claim never panics
  claim terminates
  claim @disk_size() == (old self).disk_size() and @differs_only_in(old self, number)
  claim @length(number) == length and @blocks(number) == (old self).blocks(number)[..block_count]
  claim are_nonempty_and_disjoint(result)
  claim every block: Int {
    any_has(result, block) == ((old self).has(number, block) and not @has(number, block))
      and @owns(block) == ((old self).owns(block) and not any_has(result, block))
  }

  edit file = @by_number.get(number) else panic("a file that's cut isn't empty")
  file.set_length(length)
  dropped = file.cut(block_count)
  if length == 0 {
    file_count = @by_number.size
    @by_number.swap_remove(number)
    if @high_water.should_shrink(file_count, @by_number.size) { @by_number.shrink_to_fit() }
  }

  for at, extent in dropped {
    invariant @in_files.block_count == old @in_files.block_count
    invariant every block: Int {
      @in_files.has(block) == ((old self).owns(block) and not any_has(dropped[..at], block))
    }

    prove any_has(dropped, extent.start)
    prove any_has(dropped, min(extent.start + extent.count - 1, @in_files.block_count))
    @in_files.remove(extent)
  }

  dropped
}

// The claims are written in these terms.

pub spec fn Files.disk_size(self) -> Int { @in_files.block_count }

// Each of a file's blocks in turn.
pub spec fn Files.blocks(self, number: RecordNumber) -> [Int] {
  if @by_number.get(number) is some(file) { file.blocks() } else { [] }
}

pub spec fn Files.has(self, number: RecordNumber, block: Int) -> Bool { @blocks(number).has(block) }

// The block is some file's.
pub spec fn Files.owns(self, block: Int) -> Bool { @in_files.has(block) }

pub spec fn Files.differs_only_in(self, other: Files, changed: RecordNumber) -> Bool {
  every number: RecordNumber {
    number == changed or identical(@by_number.get(number), other.by_number.get(number))
  }
}
