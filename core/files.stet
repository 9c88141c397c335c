// The length and the blocks of every record's file. It never touches the disk.
import ./block_set { BlockSet }
import ./file { File }
import ./free_space { Extent }
import ./geometry { BlockCount, RecordNumber }

pub type Files {
  // An empty file has no entry, so a record that doesn't use its file pays nothing for it. Numbers
  // go up to 2^38, which is too sparse for a RadixTree.
  by_number: Map<RecordNumber, File> = Map(),
  in_files: BlockSet,
}

pub fn Files.new(block_count: BlockCount) -> Files {
  Files { in_files: BlockSet.empty(block_count) }
}

// Returns none if the file is empty.
pub fn Files.get(self, number: RecordNumber) -> read File? { @by_number.get(number) }

pub fn Files.length(self, number: RecordNumber) -> Size { @get(number)?.length else 0 }

pub fn Files.block_count(self, number: RecordNumber) -> Int { @get(number)?.block_count() else 0 }

// Whether any of an extent's blocks is a file's. It has to be on the disk.
pub fn Files.overlaps(self, extent: Extent) -> Bool { @in_files.overlaps(extent) }

// Gives a file a greater length, and the blocks that it needs for that.
pub fn Files.lengthen(edit self, number: RecordNumber, length: Size, extents: [Extent]) {
  require length > 0

  edit file = @by_number.get_or_insert(number, File.new())
  file.length = length
  for extent in extents {
    file.append(extent)
    @in_files.add(extent)
  }
}

// Gives a file a smaller length, and returns all but its first `block_count` blocks.
pub fn Files.cut(edit self, number: RecordNumber, length: Size, block_count: Size) -> List<Extent> {
  edit file = @by_number.get(number) else return []
  file.length = length
  dropped = file.cut(block_count)
  if length == 0 { @by_number.swap_remove(number) }
  for extent in dropped { @in_files.remove(extent) }
  dropped
}
