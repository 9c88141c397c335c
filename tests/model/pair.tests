// A Volume and its plain version side by side. Each method takes a step in both, and compares what
// they answer.
import random
import records { BadBlock, BadNumber, Extent, Full, RecordNumber, TooLarge, Volume }
import ./plain { Block, File, Model, padded }

// The counts are of the reads and writes that the steps should have taken.
pub data Pair { volume: Volume, model: Model, reads: Int = 0, writes: Int = 0 }

pub fn Pair.new(block_count: Int, per_block: Int, record_size: Int) -> Pair {
  Pair {
    volume: Volume.new(block_count, per_block * record_size, record_size),
    model: Model { record_size, per_block, blocks: List.filled(block_count, Block.free) },
  }
}

// Creates `count` records, or as many as there's room for.
pub fn Pair.create(edit self, count: Int, edit rng: random.Rng) {
  size = @model.record_size
  expect @volume.create(List.filled(size + 1, u8(1))) fails TooLarge(_)

  var left = count
  while left > 0 {
    before = @volume.usage()
    numbers = @model.next_numbers()
    if numbers.is_empty() {
      expect before.free_records == 0 and before.free_blocks == 0
      expect @volume.create([]) fails Full {}
      return
    }

    for number in numbers.first_items(left) {
      contents = random_contents(edit rng, size).first_items(size)
      expect @volume.create(contents) == RecordNumber(number)
      @model.set(number, padded(contents, size))
      @writes += 1
      left -= 1
      if before.free_records > 0 { expect @volume.usage().free_blocks == before.free_blocks }
    }
  }
}

pub fn Pair.restore(edit self, number: Int, contents: [u8]) {
  if @model.refusal_to_restore(number) is some(reason) {
    expect @volume.restore(RecordNumber(number), contents) fails BadNumber(why) and why == reason
  } else if contents.size > @model.record_size {
    expect @volume.restore(RecordNumber(number), contents) fails TooLarge(_)
  } else {
    @volume.restore(RecordNumber(number), contents)
    if @model.find(number) is :rejected(:no_group) { @model.take_for_records(number / 64) }
    @model.set(number, padded(contents, @model.record_size))
    @writes += 1
  }
}

fn Pair.update(edit self, number: Int, contents: [u8]) {
  if @model.find(number) is :rejected(reason) {
    expect @volume.update(RecordNumber(number), contents) fails BadNumber(why) and why == reason
  } else if contents.size > @model.record_size {
    expect @volume.update(RecordNumber(number), contents) fails TooLarge(_)
  } else {
    @volume.update(RecordNumber(number), contents)
    @model.set(number, padded(contents, @model.record_size))
    @writes += 1
  }
}

pub fn Pair.remove(edit self, number: Int) {
  if @model.find(number) is :rejected(reason) {
    expect @volume.update(RecordNumber(number), []) fails BadNumber(why) and why == reason
    expect @volume.remove(RecordNumber(number)) fails reason
  } else {
    @volume.remove(RecordNumber(number))
    @model.remove(number)
  }
}

pub fn Pair.allocate_blocks(edit self, count: Size) {
  if count > @model.blocks.count(block => block is :free) {
    expect @volume.allocate_blocks(count) fails Full {}
    return
  }

  extents = @model.next_extents(count)
  expect @volume.allocate_blocks(count) == extents
  for extent in extents {
    for block in extent.start..extent.start + extent.count {
      @model.blocks[block] = :by_hand(padded([], @model.block_size()))
    }
  }
}

pub fn Pair.release_blocks(edit self, start: Int, count: Int) {
  if @model.refusal(start, count) is some(reason) {
    expect @volume.release_blocks(Extent { start, count }) fails reason
  } else {
    @volume.release_blocks(Extent { start, count })
    for block in start..start + count { @model.blocks[block] = :free }
  }
}

pub fn Pair.write_block(edit self, block: Int, contents: [u8]) {
  if @model.refusal(block, 1) is some(reason) {
    expect @volume.write_block(block, contents) fails BadBlock(why) and why == reason
  } else if contents.size > @model.block_size() {
    expect @volume.write_block(block, contents) fails TooLarge(_)
  } else {
    @volume.write_block(block, contents)
    @model.blocks[block] = :by_hand(padded(contents, @model.block_size()))
    @writes += 1
  }
}

pub fn Pair.save(edit self, contents: [u8], bytes: [u8]) {
  count = bytes.size.ceil_div(@model.block_size())
  if contents.size > @model.record_size {
    expect @volume.save(contents, bytes) fails TooLarge(_)
  } else if @model.free_count() < count + Int(@model.numbers(false).is_empty()) {
    expect @volume.save(contents, bytes) fails Full {}
  } else {
    blocks = @model.resized(File {}, bytes.size).blocks
    number = @model.next_numbers()[0]
    expect @volume.save(contents, bytes) == RecordNumber(number)
    @model.set(number, padded(contents, @model.record_size))
    @model.files[number] = File { bytes, blocks }
    @writes += 1 + count
  }
}

fn Pair.read_file(edit self, number: Int, offset: Int, count: Int) {
  if @model.find(number) is :rejected(reason) {
    expect @volume.read_file(RecordNumber(number), offset, count) fails BadNumber(why)
      and why == reason
  } else {
    file = @model.file(number)
    bytes = file.bytes[min(offset, file.bytes.size)..].first_items(count)
    expect @volume.read_file(RecordNumber(number), offset, count) == bytes
    @reads += @model.blocks_touched(offset, bytes.size)
  }
}

fn Pair.write_file(edit self, number: Int, offset: Int, bytes: [u8]) {
  record = RecordNumber(number)
  var file = @model.file(number)
  if @model.find(number) is :rejected(reason) {
    expect @volume.write_file(record, offset, bytes) fails BadNumber(why) and why == reason
  } else if bytes.is_empty() {
    @volume.write_file(record, offset, bytes)
  } else if not @model.has_room(file, offset + bytes.size) {
    expect @volume.write_file(record, offset, bytes) fails Full {}
  } else {
    @volume.write_file(record, offset, bytes)
    file = @model.resized(file, max(file.bytes.size, offset + bytes.size))
    for at, byte in bytes { file.bytes[offset + at] = byte }
    @model.files[number] = file
    @writes += @model.blocks_touched(offset, bytes.size)
  }
}

pub fn Pair.set_file_length(edit self, number: Int, length: Int) {
  record = RecordNumber(number)
  file = @model.file(number)
  if @model.find(number) is :rejected(reason) {
    expect @volume.set_file_length(record, length) fails BadNumber(why) and why == reason
  } else if not @model.has_room(file, length) {
    expect @volume.set_file_length(record, length) fails Full {}
  } else {
    @volume.set_file_length(record, length)
    @model.files[number] = @model.resized(file, length)
    @writes += Int(length < file.bytes.size and length % @model.block_size() != 0)
  }
}

pub fn Pair.compare_file(edit self, number: Int) {
  file = @model.file(number)
  expect @volume.file_length(RecordNumber(number)) == file.bytes.size
  expect @volume.file_extents(RecordNumber(number)) == file.extents()
  @read_file(number, 0, Int.max_value())
}

// Looks up every number and block, and one past each end.
pub fn Pair.compare_everything(edit self) {
  expect @volume.usage() == @model.usage()
  for number in -1..=@model.blocks.size * @model.per_block {
    match @model.find(number) {
      :found(bytes) => {
        expect @volume.find(RecordNumber(number)) == bytes
        location = @volume.locate(RecordNumber(number))
        expect location.block * @model.block_size() + location.offset == number * @model.record_size
        @reads += 1
        @compare_file(number)
      }
      :rejected(reason) => {
        expect @volume.find(RecordNumber(number)) fails reason
        expect @volume.locate(RecordNumber(number)) fails reason
        expect @volume.file_length(RecordNumber(number)) fails reason
        expect @volume.file_extents(RecordNumber(number)) fails reason
      }
    }

    expect @volume.reads() == @reads
  }

  for block in -1..=@model.blocks.size {
    if @model.refusal(block, 1) is some(reason) {
      expect @volume.read_block(block) fails reason
    } else {
      expect @model.blocks[block] == :by_hand(@volume.read_block(block))
      @reads += 1
    }
  }

  expect @volume.reads() == @reads and @volume.writes() == @writes
}

// Bytes that can't be mistaken for padding, from none to one more than fits.
pub fn random_contents(edit rng: random.Rng, limit: Int) -> List<u8> {
  List.filled_by(rng.below(limit + 2), _ => u8(1 + rng.below(255)))
}

// Most steps come in bursts, so that groups fill up and empty out.
pub fn Pair.take_random_step(edit self, edit rng: random.Rng) {
  block_count = @model.blocks.size
  number_count = block_count * @model.per_block
  record_size = @model.record_size
  live = @model.numbers(true)
  burst = live[rng.below(live.size + 1)..].first_items(100)
  match rng.below(8) {
    0 => @create(rng.below(100), edit rng)
    1 => for number in burst { @remove(number) }
    2 => for number in burst { @update(number, random_contents(edit rng, record_size)) }
    3 => @remove(rng.below(number_count + 2) - 1)
    4 => @update(rng.below(number_count + 2) - 1, random_contents(edit rng, record_size))
    5 => @allocate_blocks(rng.below(@model.usage().free_blocks + 2))
    6 => for _ in 0..8 {
      @release_blocks(rng.below(block_count + 2) - 1, rng.below(1 << rng.below(10)))
    }
    else => for block in -1..=block_count {
      if rng.below(2) == 0 {
        @write_block(block, random_contents(edit rng, @model.block_size()))
      }
    }
  }
}

// A few files get most of the steps, so that they grow around each other.
pub fn Pair.take_random_file_step(edit self, edit rng: random.Rng) {
  stray = rng.below(@model.blocks.size * @model.per_block + 2) - 1
  number = rng.choice(@model.numbers(true).first_items(5) + [stray]) else stray

  // Sizes run from a byte to just more than all the room that's left.
  room = @model.free_count() * @model.block_size()
  length = @model.file(number).bytes.size
  size = if rng.below(8) == 0 { room + rng.below(2) } else { rng.below((room >> rng.below(6)) + 3) }
  offset = if rng.below(2) == 0 { length } else { rng.below(length + size + 1) }
  bytes = List.filled_by(size, _ => u8(1 + rng.below(255)))
  match rng.below(8) {
    0 => @save(random_contents(edit rng, @model.record_size), bytes)
    1 => @read_file(number, rng.below(length + 2), rng.below(length + 2))
    2 | 3 => @write_file(number, offset, bytes)
    4 => @set_file_length(number, length + size)
    5 | 6 => @set_file_length(number, rng.below(length + 1))
    else => @remove(number)
  }
}

// Half the time the free records are used up first, so that a group can be made.
pub fn Pair.restore_at_random(edit self, edit rng: random.Rng) {
  if rng.below(2) == 0 { @create(@model.numbers(false).size, edit rng) }
  for _ in 0..8 {
    number = rng.below(@model.blocks.size * @model.per_block + 2) - 1
    @restore(number, random_contents(edit rng, @model.record_size))
  }
}
