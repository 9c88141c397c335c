// A trail website's disk fills up with maps, and then with comments in the space that's left
// between them. A comment fits in its record, and a map is its record's file.
import records { RecordNumber, Volume }

fn report(title: Str, volume: Volume) {
  usage = volume.usage()
  Console.print(title)
  Console.print(
    "  {usage.records} records in {usage.groups} groups ({usage.partial_groups} partial)"
  )
  Console.print(
    "  blocks: {usage.record_blocks} of records, {usage.data_blocks} of data, {usage.free_blocks} free"
  )
}

fn main() {
  var volume = Volume.new(1000), maps = List<RecordNumber>(), comments = List<RecordNumber>()
  image = "contour ".repeat(1500)
  loop {
    maps.push(volume.save("Map {maps.size}", image) catch records.Full(_) { break })
  }

  report("Maps fill the disk:", volume)

  for i in 0..maps.size by 2 { volume.remove(maps[i]) }
  report("Every other map is deleted, which leaves holes too small for a whole group:", volume)

  loop {
    comments.push(volume.create("Muddy at mile {comments.size}") catch records.Full(_) { break })
  }

  report("Comments fill every hole:", volume)

  number = comments[2000]
  reads = volume.reads()
  comment = volume.find(number).utf8_lossy().trim_chars("\0")
  Console.print("Record {number} says \"{comment}\", and took {volume.reads() - reads} read.")

  in_a_map = RecordNumber(Int(number) + 32)  // This is in the same group, two blocks on.
  _ = volume.find(in_a_map) catch e { Console.print("Record {in_a_map} is rejected: {e}.") }

  map = maps[1]
  title = volume.find(map).utf8_lossy().trim_chars("\0")
  start = volume.read_file(map, 0, 7).utf8_lossy()
  Console.print("{title} still has its {volume.file_length(map)} bytes, and starts \"{start}\".")

  for each_comment in comments { volume.remove(each_comment) }
  report("The comments are deleted, and their groups return their blocks:", volume)
}
