// A trail website's disk fills up with maps, and then with comments in the space that's left
// between them. A comment fits in its record, and a map's record lists the blocks that hold it.
import records { Extent, RecordNumber, Volume }

fn save_map(edit volume: Volume, image: [u8]) -> RecordNumber {
  extents = volume.allocate_blocks(image.size.ceil_div(volume.block_size()))
  number = volume.create(encode(extents)) catch e {
    for extent in extents { volume.release_blocks(extent) }
    fail e
  }

  var rest = image
  for extent in extents {
    for block in extent.start..extent.start + extent.count {
      piece = rest.first_items(volume.block_size())
      volume.write_block(block, piece)
      rest = rest[piece.size..]
    }
  }

  number
}

fn delete_map(edit volume: Volume, number: RecordNumber) {
  for extent in decode(volume.find(number)) { volume.release_blocks(extent) }
  volume.remove(number)
}

fn encode(extents: [Extent]) -> List<u8> {
  var record = List<u8>()
  for extent in extents {
    record.put_le32(u32(extent.start))
    record.put_le32(u32(extent.count))
  }

  record
}

// The record's padding reads as empty extents.
fn decode(record: [u8]) -> List<Extent> {
  require record.size % 8 == 0

  record.chunks(8)
    .map(pair => Extent { start: pair.load_le32(0), count: pair.load_le32(4) })
    .filter(extent => extent.count > 0)
}

fn report(title: Str, volume: Volume) {
  usage = volume.usage()
  Console.print(title)
  Console.print(
    "  {usage.records} records in {usage.groups} groups ({usage.partial_groups} partial)"
  )
  Console.print(
    "  blocks: {usage.record_blocks} of records, {usage.data_blocks} of data, {usage.free_blocks} free"
  )
}

fn main() {
  var volume = Volume.new(1000), maps = List<RecordNumber>(), comments = List<RecordNumber>()
  image = "contour ".repeat(1500)
  loop {
    maps.push(save_map(edit volume, image) catch records.Full(_) { break })
  }

  report("Maps fill the disk:", volume)

  for i in 0..maps.size by 2 { delete_map(edit volume, maps[i]) }
  report("Every other map is deleted, which leaves holes too small for a whole group:", volume)

  loop {
    comments.push(volume.create("Muddy at mile {comments.size}") catch records.Full(_) { break })
  }

  report("Comments fill every hole:", volume)

  number = comments[2000]
  reads = volume.reads()
  comment = volume.find(number).utf8_lossy().trim_chars("\0")
  Console.print("Record {number} says \"{comment}\", and took {volume.reads() - reads} read.")

  in_a_map = RecordNumber(Int(number) + 32)  // This is in the same group, two blocks on.
  _ = volume.find(in_a_map) catch e { Console.print("Record {in_a_map} is rejected: {e}.") }

  for each_comment in comments { volume.remove(each_comment) }
  report("The comments are deleted, and their groups return their blocks:", volume)
}
