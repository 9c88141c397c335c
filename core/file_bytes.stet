// Reads and writes a file's bytes in the blocks that it has, one block at a time.
import ./disk { Disk }
import ./file { File }

pub fn read(edit disk: Disk, file: File, offset: Size, count: Size) -> List<u8> {
  require offset + count <= file.block_count() * disk.block_size

  var bytes = List<u8>()
  bytes.reserve(count)
  while bytes.size < count {
    at = offset + bytes.size
    size = min(count - bytes.size, disk.block_size - at % disk.block_size)
    bytes.extend(disk.read(file.block(at / disk.block_size), at % disk.block_size, size))
  }

  bytes
}

pub fn write(edit disk: Disk, file: File, offset: Size, bytes: [u8]) {
  require offset + bytes.size <= file.block_count() * disk.block_size

  var done = 0
  while done < bytes.size {
    at = offset + done
    size = min(bytes.size - done, disk.block_size - at % disk.block_size)
    block = file.block(at / disk.block_size)
    disk.write(block, at % disk.block_size, size, bytes[done..done + size])
    done += size
  }
}

// Clears what a cut at this length would leave in the last block, or a later growth would show it.
pub fn clear_rest_of_block(edit disk: Disk, file: File, length: Size) {
  require length <= file.block_count() * disk.block_size

  kept = length % disk.block_size
  if kept > 0 { disk.clear_from(file.block(length / disk.block_size), kept) }
}
