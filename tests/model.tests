// Compares a Volume with a plain version, which lists the owner of every block and searches from
// the start for everything. It has no trees, masks or counters, and calls nothing of the package's.
import random
import records { BadBlock, BadNumber, Extent, Full, RecordNumber, TooLarge, Usage, Volume }

// A block holds a record or none for each of its slots, or else data.
type Block = free | by_hand(List<u8>) | in_file | slots(List<List<u8>?>)

// A file's bytes are kept whole, and not in its blocks.
type File { bytes: List<u8> = [], blocks: List<Int> = [] }

type Model { record_size: Int, per_block: Int, blocks: List<Block>, files: Map<Int, File> = Map() }

fn padded(contents: [u8], size: Int) -> List<u8> {
  List.filled_by(size, at => contents.get(at) else 0)
}

fn Model.block_size(self) -> Int { @record_size * @per_block }

fn Model.span(self, group: Int) -> List<Int> {
  size = 64 / @per_block
  List.filled_by(size, i => group * size + i).filter(block => block < @blocks.size)
}

fn Model.groups(self) -> List<Int> {
  List.filled_by((@blocks.size * @per_block).ceil_div(64), group => group)
}

fn Model.record_blocks(self, group: Int) -> List<Int> {
  @span(group).filter(block => @blocks[block] is :slots(_))
}

fn Model.free_blocks(self, group: Int) -> List<Int> {
  @span(group).filter(block => @blocks[block] is :free)
}

fn Model.numbers(self, are_in_use: Bool) -> List<Int> {
  var numbers = List<Int>()
  for at, block in @blocks {
    :slots(slots) = block else continue
    for i, slot in slots {
      if (slot is not none) == are_in_use { numbers.push(at * @per_block + i) }
    }
  }

  numbers
}

fn Model.set(edit self, number: Int, take value: List<u8>?) {
  if edit @blocks[number / @per_block] is :slots(slots) { slots[number % @per_block] = value }
}

fn Model.take_for_records(edit self, group: Int) {
  for block in @free_blocks(group) {
    @blocks[block] = :slots(List<List<u8>?>.filled(@per_block, none))
  }
}

// The numbers that the next records will get. It takes blocks for more if none is free.
fn Model.next_numbers(edit self) -> List<Int> {
  if @numbers(false).is_empty() {
    whole = @groups().find_where(group => @free_blocks(group).size * @per_block == 64)
    group = whole else @groups().find_where(each => @free_blocks(each).size > 0) else return []
    @take_for_records(group)
  }

  @numbers(false)
}

type Answer = found(List<u8>) | rejected(BadNumber)

fn Model.find(self, number: Int) -> Answer {
  if not 0 <= number < @blocks.size * @per_block { return :rejected(:out_of_range) }
  :slots(slots) = @blocks[number / @per_block]
    else return :rejected(if @record_blocks(number / 64).is_empty() { :no_group } else { :gap })

  if slots[number % @per_block] is some(value) { :found(value) } else { :rejected(:not_in_use) }
}

fn Model.refusal_to_restore(self, number: Int) -> BadNumber? {
  match @find(number) {
    :found(_) => :in_use
    :rejected(:not_in_use) => none
    :rejected(:no_group) if @blocks[number / @per_block] is :free => if @numbers(false).is_empty() {
      none
    } else {
      :free_records_first
    }
    :rejected(reason) => reason
  }
}

fn Model.remove(edit self, number: Int) {
  @set(number, none)
  if @files.swap_remove(number) is some(file) {
    for block in file.blocks { @blocks[block] = :free }
  }

  first = number / 64 * 64
  for other in first..first + 64 {
    if @find(other) is :found(_) { return }
  }

  for block in @record_blocks(number / 64) { @blocks[block] = :free }
}

fn Model.free_runs(self) -> List<Extent> {
  var runs = List<Extent>()
  for at, block in @blocks {
    if block is not :free { continue }
    if at == 0 or @blocks[at - 1] is not :free { runs.push(Extent { start: at, count: 0 }) }
    runs[runs.size - 1].count += 1
  }

  runs
}

// Where the next `count` blocks of data will go. That many have to be free.
fn Model.next_extents(self, count: Int) -> List<Extent> {
  var runs = @free_runs(), extents = List<Extent>(), left = count
  while left > 0 {
    if runs.first_where(run => run.count >= left) is some(run) {
      extents.push(Extent { start: run.start, count: left })
      break
    }

    longest = runs.find_min_by(run => (-run.count, run.start)) else panic("too few are free")
    left -= runs[longest].count
    extents.push(runs.remove(longest))
  }

  extents.sorted_by(extent => extent.start)
}

fn Model.free_count(self) -> Int { @blocks.count(block => block is :free) }

fn Model.file(self, number: Int) -> File { @files.get(number) else File {} }

fn Model.has_room(self, file: File, length: Int) -> Bool {
  length <= (file.blocks.size + @free_count()) * @block_size()
}

// There has to be room.
fn Model.resized(edit self, take file: File, length: Int) -> File {
  count = length.ceil_div(@block_size())
  for block in file.blocks.split_off(min(count, file.blocks.size)) { @blocks[block] = :free }
  while file.blocks.size < count and file.blocks.last() is some(last) {
    if @blocks.get(last + 1) != Block.free { break }
    @blocks[last + 1] = :in_file
    file.blocks.push(last + 1)
  }

  for extent in @next_extents(count - file.blocks.size) {
    for block in extent.start..extent.start + extent.count {
      @blocks[block] = :in_file
      file.blocks.push(block)
    }
  }

  File { bytes: padded(file.bytes, length), blocks: file.blocks }
}

fn File.extents(self) -> List<Extent> {
  var extents = List<Extent>()
  for at, block in @blocks {
    if at == 0 or @blocks[at - 1] != block - 1 { extents.push(Extent { start: block, count: 0 }) }
    extents[extents.size - 1].count += 1
  }

  extents
}

fn Model.blocks_touched(self, offset: Int, count: Int) -> Int {
  Set.of(List.filled_by(count, i => (offset + i) / @block_size())).size
}

fn Model.refusal(self, start: Int, count: Int) -> BadBlock? {
  if start < 0 or start + count > @blocks.size { return :out_of_range }
  blocks = @blocks[start..start + count]
  if blocks.any(block => block is :in_file) { return :belongs_to_file }
  if blocks.any(block => block is :free) { return :not_in_use }
  if blocks.any(block => block is :slots(_)) { :holds_records } else { none }
}

fn Model.usage(self) -> Usage {
  sizes = @groups().map(group => @record_blocks(group).size * @per_block)
  Usage {
    records: @numbers(true).size,
    free_records: @numbers(false).size,
    groups: sizes.count(size => size > 0),
    partial_groups: sizes.count(size => 0 < size < 64),
    record_blocks: @blocks.count(block => block is :slots(_)),
    data_blocks: @blocks.count(block => block is :by_hand(_) | :in_file),
    free_blocks: @blocks.count(block => block is :free),
  }
}

// Each method takes a step in both, and compares what they answer.
// It also counts the reads and writes that the steps should have taken.
type Pair { volume: Volume, model: Model, reads: Int = 0, writes: Int = 0 }

fn Pair.new(block_count: Int, per_block: Int, record_size: Int) -> Pair {
  Pair {
    volume: Volume.new(block_count, per_block * record_size, record_size),
    model: Model { record_size, per_block, blocks: List.filled(block_count, Block.free) },
  }
}

// Creates `count` records, or as many as there's room for.
fn Pair.create(edit self, count: Int, edit rng: random.Rng) {
  size = @model.record_size
  expect @volume.create(List.filled(size + 1, u8(1))) fails TooLarge(_)

  var left = count
  while left > 0 {
    before = @volume.usage()
    numbers = @model.next_numbers()
    if numbers.is_empty() {
      expect before.free_records == 0 and before.free_blocks == 0
      expect @volume.create([]) fails Full {}
      return
    }

    for number in numbers.first_items(left) {
      contents = random_contents(edit rng, size).first_items(size)
      expect @volume.create(contents) == RecordNumber(number)
      @model.set(number, padded(contents, size))
      @writes += 1
      left -= 1
      if before.free_records > 0 { expect @volume.usage().free_blocks == before.free_blocks }
    }
  }
}

fn Pair.restore(edit self, number: Int, contents: [u8]) {
  if @model.refusal_to_restore(number) is some(reason) {
    expect @volume.restore(RecordNumber(number), contents) fails BadNumber(why) and why == reason
  } else if contents.size > @model.record_size {
    expect @volume.restore(RecordNumber(number), contents) fails TooLarge(_)
  } else {
    @volume.restore(RecordNumber(number), contents)
    if @model.find(number) is :rejected(:no_group) { @model.take_for_records(number / 64) }
    @model.set(number, padded(contents, @model.record_size))
    @writes += 1
  }
}

fn Pair.update(edit self, number: Int, contents: [u8]) {
  if @model.find(number) is :rejected(reason) {
    expect @volume.update(RecordNumber(number), contents) fails BadNumber(why) and why == reason
  } else if contents.size > @model.record_size {
    expect @volume.update(RecordNumber(number), contents) fails TooLarge(_)
  } else {
    @volume.update(RecordNumber(number), contents)
    @model.set(number, padded(contents, @model.record_size))
    @writes += 1
  }
}

fn Pair.remove(edit self, number: Int) {
  if @model.find(number) is :rejected(reason) {
    expect @volume.update(RecordNumber(number), []) fails BadNumber(why) and why == reason
    expect @volume.remove(RecordNumber(number)) fails reason
  } else {
    @volume.remove(RecordNumber(number))
    @model.remove(number)
  }
}

fn Pair.allocate_blocks(edit self, count: Size) {
  if count > @model.blocks.count(block => block is :free) {
    expect @volume.allocate_blocks(count) fails Full {}
    return
  }

  extents = @model.next_extents(count)
  expect @volume.allocate_blocks(count) == extents
  for extent in extents {
    for block in extent.start..extent.start + extent.count {
      @model.blocks[block] = :by_hand(padded([], @model.block_size()))
    }
  }
}

fn Pair.release_blocks(edit self, start: Int, count: Int) {
  if @model.refusal(start, count) is some(reason) {
    expect @volume.release_blocks(Extent { start, count }) fails reason
  } else {
    @volume.release_blocks(Extent { start, count })
    for block in start..start + count { @model.blocks[block] = :free }
  }
}

fn Pair.write_block(edit self, block: Int, contents: [u8]) {
  if @model.refusal(block, 1) is some(reason) {
    expect @volume.write_block(block, contents) fails BadBlock(why) and why == reason
  } else if contents.size > @model.block_size() {
    expect @volume.write_block(block, contents) fails TooLarge(_)
  } else {
    @volume.write_block(block, contents)
    @model.blocks[block] = :by_hand(padded(contents, @model.block_size()))
    @writes += 1
  }
}

fn Pair.save(edit self, contents: [u8], bytes: [u8]) {
  count = bytes.size.ceil_div(@model.block_size())
  if contents.size > @model.record_size {
    expect @volume.save(contents, bytes) fails TooLarge(_)
  } else if @model.free_count() < count + Int(@model.numbers(false).is_empty()) {
    expect @volume.save(contents, bytes) fails Full {}
  } else {
    blocks = @model.resized(File {}, bytes.size).blocks
    number = @model.next_numbers()[0]
    expect @volume.save(contents, bytes) == RecordNumber(number)
    @model.set(number, padded(contents, @model.record_size))
    @model.files[number] = File { bytes, blocks }
    @writes += 1 + count
  }
}

fn Pair.read_file(edit self, number: Int, offset: Int, count: Int) {
  if @model.find(number) is :rejected(reason) {
    expect @volume.read_file(RecordNumber(number), offset, count) fails BadNumber(why)
      and why == reason
  } else {
    file = @model.file(number)
    bytes = file.bytes[min(offset, file.bytes.size)..].first_items(count)
    expect @volume.read_file(RecordNumber(number), offset, count) == bytes
    @reads += @model.blocks_touched(offset, bytes.size)
  }
}

fn Pair.write_file(edit self, number: Int, offset: Int, bytes: [u8]) {
  record = RecordNumber(number)
  var file = @model.file(number)
  if @model.find(number) is :rejected(reason) {
    expect @volume.write_file(record, offset, bytes) fails BadNumber(why) and why == reason
  } else if bytes.is_empty() {
    @volume.write_file(record, offset, bytes)
  } else if not @model.has_room(file, offset + bytes.size) {
    expect @volume.write_file(record, offset, bytes) fails Full {}
  } else {
    @volume.write_file(record, offset, bytes)
    file = @model.resized(file, max(file.bytes.size, offset + bytes.size))
    for at, byte in bytes { file.bytes[offset + at] = byte }
    @model.files[number] = file
    @writes += @model.blocks_touched(offset, bytes.size)
  }
}

fn Pair.set_file_length(edit self, number: Int, length: Int) {
  record = RecordNumber(number)
  file = @model.file(number)
  if @model.find(number) is :rejected(reason) {
    expect @volume.set_file_length(record, length) fails BadNumber(why) and why == reason
  } else if not @model.has_room(file, length) {
    expect @volume.set_file_length(record, length) fails Full {}
  } else {
    @volume.set_file_length(record, length)
    @model.files[number] = @model.resized(file, length)
    @writes += Int(length < file.bytes.size and length % @model.block_size() != 0)
  }
}

fn Pair.compare_file(edit self, number: Int) {
  file = @model.file(number)
  expect @volume.file_length(RecordNumber(number)) == file.bytes.size
  expect @volume.file_extents(RecordNumber(number)) == file.extents()
  @read_file(number, 0, Int.max_value())
}

// Looks up every number and block, and one past each end.
fn Pair.compare_everything(edit self) {
  expect @volume.usage() == @model.usage()
  for number in -1..=@model.blocks.size * @model.per_block {
    match @model.find(number) {
      :found(bytes) => {
        expect @volume.find(RecordNumber(number)) == bytes
        location = @volume.locate(RecordNumber(number))
        expect location.block * @model.block_size() + location.offset == number * @model.record_size
        @reads += 1
        @compare_file(number)
      }
      :rejected(reason) => {
        expect @volume.find(RecordNumber(number)) fails reason
        expect @volume.locate(RecordNumber(number)) fails reason
        expect @volume.file_length(RecordNumber(number)) fails reason
        expect @volume.file_extents(RecordNumber(number)) fails reason
      }
    }

    expect @volume.reads() == @reads
  }

  for block in -1..=@model.blocks.size {
    if @model.refusal(block, 1) is some(reason) {
      expect @volume.read_block(block) fails reason
    } else {
      expect @model.blocks[block] == :by_hand(@volume.read_block(block))
      @reads += 1
    }
  }

  expect @volume.reads() == @reads and @volume.writes() == @writes
}

// Bytes that can't be mistaken for padding, from none to one more than fits.
fn random_contents(edit rng: random.Rng, limit: Int) -> List<u8> {
  List.filled_by(rng.below(limit + 2), _ => u8(1 + rng.below(255)))
}

// Most steps come in bursts, so that groups fill up and empty out.
fn Pair.take_random_step(edit self, edit rng: random.Rng) {
  block_count = @model.blocks.size
  number_count = block_count * @model.per_block
  record_size = @model.record_size
  live = @model.numbers(true)
  run = live[rng.below(live.size + 1)..].first_items(100)
  match rng.below(8) {
    0 => @create(rng.below(100), edit rng)
    1 => for number in run { @remove(number) }
    2 => for number in run { @update(number, random_contents(edit rng, record_size)) }
    3 => @remove(rng.below(number_count + 2) - 1)
    4 => @update(rng.below(number_count + 2) - 1, random_contents(edit rng, record_size))
    5 => @allocate_blocks(rng.below(@model.usage().free_blocks + 2))
    6 => for _ in 0..8 {
      @release_blocks(rng.below(block_count + 2) - 1, rng.below(1 << rng.below(10)))
    }
    else => for block in -1..=block_count {
      if rng.below(2) == 0 {
        @write_block(block, random_contents(edit rng, @model.block_size()))
      }
    }
  }
}

test "a volume agrees with the plain version through random steps" (seed: u32) {
  var rng = random.new(seed)
  per_block = 1 << rng.below(7)
  var pair = Pair.new(rng.below(400 / per_block + 8), per_block, 1 << rng.below(4))
  for _ in 0..45 {
    pair.take_random_step(edit rng)
    pair.compare_everything()
  }
}

// A few files get most of the steps, so that they grow around each other.
fn Pair.take_random_file_step(edit self, edit rng: random.Rng) {
  stray = rng.below(@model.blocks.size * @model.per_block + 2) - 1
  number = rng.choice(@model.numbers(true).first_items(5) + [stray]) else stray

  // Sizes run from a byte to just more than all the room that's left.
  room = @model.free_count() * @model.block_size()
  length = @model.file(number).bytes.size
  size = if rng.below(8) == 0 { room + rng.below(2) } else { rng.below((room >> rng.below(6)) + 3) }
  offset = if rng.below(2) == 0 { length } else { rng.below(length + size + 1) }
  bytes = List.filled_by(size, _ => u8(1 + rng.below(255)))
  match rng.below(8) {
    0 => @save(random_contents(edit rng, @model.record_size), bytes)
    1 => @read_file(number, rng.below(length + 2), rng.below(length + 2))
    2 | 3 => @write_file(number, offset, bytes)
    4 => @set_file_length(number, length + size)
    5 | 6 => @set_file_length(number, rng.below(length + 1))
    else => @remove(number)
  }
}

test "files agree with the plain version, among records and blocks that come and go" (seed: u32) {
  var rng = random.new(seed)
  per_block = 1 << rng.below(7)
  var pair = Pair.new(rng.below(300 / per_block + 30), per_block, 1 << rng.below(3))
  for _ in 0..16 {
    pair.take_random_step(edit rng)
    for _ in 0..5 { pair.take_random_file_step(edit rng) }
    pair.compare_everything()
  }
}

// Half the time the free records are used up first, so that a group can be made.
fn Pair.restore_at_random(edit self, edit rng: random.Rng) {
  if rng.below(2) == 0 { @create(@model.numbers(false).size, edit rng) }
  for _ in 0..8 {
    number = rng.below(@model.blocks.size * @model.per_block + 2) - 1
    @restore(number, random_contents(edit rng, @model.record_size))
  }
}

test "restored records agree with the plain version, among all the other steps" (seed: u32) {
  var rng = random.new(seed)
  per_block = 1 << rng.below(7)
  var pair = Pair.new(rng.below(600 / per_block + 8), per_block, 1 << rng.below(3))
  for _ in 0..16 {
    pair.restore_at_random(edit rng)
    pair.take_random_step(edit rng)
    for _ in 0..2 { pair.take_random_file_step(edit rng) }
    pair.compare_everything()
  }
}

// Why a copy of the volume refuses to restore this number.
fn refusal_to_restore(take volume: Volume, number: Int) -> BadNumber? {
  volume.restore(RecordNumber(number), "") catch BadNumber(why) { return why }
  none
}

// This tries README.md's way round the refusal, and doesn't ask the plain version for the reason.
test "a restore blames free records exactly if stand-ins would let it work" (seed: u32) {
  var rng = random.new(seed)
  per_block = 1 << rng.below(7)
  var pair = Pair.new(rng.below(400 / per_block + 8), per_block, 1)
  for _ in 0..8 {
    pair.take_random_step(edit rng)
    pair.take_random_file_step(edit rng)

    var filled = copy pair.volume
    for _ in 0..filled.usage().free_records { _ = filled.create("") }
    for _ in 0..20 {
      number = rng.below(pair.model.blocks.size * per_block + 2) - 1
      why = refusal_to_restore(pair.volume, number) else continue
      expect (why == :free_records_first) == (refusal_to_restore(filled, number) is none)
    }
  }
}

// Nine blocks are two spans of four, and one that's cut short.
test "however the free blocks are scattered, a restore takes what the plain version does" {
  free = each(0..1 << 9)
  var scattered = Pair.new(9, 16, 1)
  scattered.allocate_blocks(9)
  for block in 0..9 {
    scattered.write_block(block, "a map")
    if (free >> block) & 1 == 1 { scattered.release_blocks(block, 1) }
  }

  for block in 0..9 {
    var pair = copy scattered
    pair.restore(block * 16 + (free + block) % 16, "r")
    pair.compare_everything()
  }
}

// The file's first block is the last but three of a leaf, and some of the eight around it are free.
test "however the free blocks are scattered, a file grows as in the plain version" {
  free = each(0..1 << 8)
  var scattered = Pair.new(67, 1, 1)
  scattered.allocate_blocks(67)
  for start in [60, 66] { scattered.release_blocks(start, 1) }
  scattered.save([], [1])
  for i, start in [57, 58, 59, 61, 62, 63, 64, 65] {
    if (free >> i) & 1 == 1 { scattered.release_blocks(start, 1) }
  }

  for length in 0..=10 {
    var pair = copy scattered
    pair.set_file_length(66, length)
    pair.compare_file(66)
    expect pair.volume.usage() == pair.model.usage()
  }
}

// The free blocks take three levels of their tree, and the groups more than one leaf of theirs.
test "a large, scattered volume agrees with the plain version" {
  set_time_limit(120s)
  (block_count, per_block) = each((20_000, 1), (9000, 4), (4200, 16))
  var rng = random.new(per_block), pair = Pair.new(block_count, per_block, 2)
  pair.allocate_blocks(block_count)
  for _ in 0..2 {
    for block in 0..block_count {
      pair.write_block(block, random_contents(edit rng, pair.model.block_size()))
    }

    // Records take holes all over the disk, and a few runs that are long enough for whole groups.
    for _ in 0..3 { pair.release_blocks(rng.below(block_count), 200) }
    for _ in 0..700 { pair.release_blocks(rng.below(block_count), 1) }
    pair.create(block_count * per_block, edit rng)
    expect pair.volume.usage().groups > 256
    pair.compare_everything()

    // Some groups are emptied and others thinned, and long extents are freed where they can be.
    for number in pair.model.numbers(true) {
      if number / 1000 % 2 == 0 or rng.below(3) == 0 { pair.remove(number) }
    }

    for _ in 0..50 {
      pair.release_blocks(rng.below(block_count), rng.below(1 << rng.below(14)))
    }

    for _ in 0..8 { pair.take_random_step(edit rng) }
    pair.allocate_blocks(pair.model.usage().free_blocks)
    pair.compare_everything()
  }
}

// The ten blocks lie on both sides of the edge of a leaf.
test "however the free blocks are scattered, data goes where the plain version puts it" {
  free = each(0..1 << 10)
  var scattered = Pair.new(69, 1, 1)
  scattered.allocate_blocks(69)
  for i in 0..10 {
    if (free >> i) & 1 == 1 { scattered.release_blocks(59 + i, 1) }
  }

  for count in 0..=11 {
    var pair = copy scattered
    pair.allocate_blocks(count)
  }
}

test "extents of every size are allocated and released as in the plain version" (seed: u32) {
  var rng = random.new(seed)
  block_count = 1 + rng.below(10_000)
  var pair = Pair.new(block_count, 1, 1)
  pair.allocate_blocks(block_count)
  for _ in 0..10 {
    for _ in 0..20 {
      pair.release_blocks(rng.below(block_count), rng.below(1 << rng.below(13)))
    }

    for _ in 0..3 { pair.allocate_blocks(rng.below(1 << rng.below(13))) }
  }
}
