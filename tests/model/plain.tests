// A plain version of a Volume, which lists the owner of every block and searches from the start for
// everything. It has no trees, masks or counters, and calls nothing of the package's.
import records { BadBlock, BadNumber, Extent, Usage }

// A block holds a record or none for each of its slots, or else data.
pub type Block = free | by_hand(List<u8>) | in_file | slots(List<List<u8>?>)

// A file's bytes are kept whole, and not in its blocks.
pub data File { bytes: List<u8> = [], blocks: List<Int> = [] }

pub data Model {
  record_size: Int,
  per_block: Int,
  blocks: List<Block>,
  files: Map<Int, File> = Map(),
}

pub fn padded(contents: [u8], size: Int) -> List<u8> {
  List.filled_by(size, at => contents.get(at) else 0)
}

pub fn Model.block_size(self) -> Int { @record_size * @per_block }

fn Model.span(self, group: Int) -> List<Int> {
  size = 64 / @per_block
  List.filled_by(size, i => group * size + i).filter(block => block < @blocks.size)
}

fn Model.groups(self) -> List<Int> {
  List.filled_by((@blocks.size * @per_block).ceil_div(64), group => group)
}

fn Model.record_blocks(self, group: Int) -> List<Int> {
  @span(group).filter(block => @blocks[block] is :slots(_))
}

fn Model.free_blocks(self, group: Int) -> List<Int> {
  @span(group).filter(block => @blocks[block] is :free)
}

pub fn Model.numbers(self, are_in_use: Bool) -> List<Int> {
  var numbers = List<Int>()
  for at, block in @blocks {
    :slots(slots) = block else continue
    for i, slot in slots {
      if (slot is not none) == are_in_use { numbers.push(at * @per_block + i) }
    }
  }

  numbers
}

pub fn Model.set(edit self, number: Int, take value: List<u8>?) {
  if edit @blocks[number / @per_block] is :slots(slots) { slots[number % @per_block] = value }
}

pub fn Model.take_for_records(edit self, group: Int) {
  for block in @free_blocks(group) {
    @blocks[block] = :slots(List<List<u8>?>.filled(@per_block, none))
  }
}

// The numbers that the next records will get. It takes blocks for more if none is free.
pub fn Model.next_numbers(edit self) -> List<Int> {
  if @numbers(false).is_empty() {
    whole = @groups().find_where(group => @free_blocks(group).size * @per_block == 64)
    group = whole else @groups().find_where(each => @free_blocks(each).size > 0) else return []
    @take_for_records(group)
  }

  @numbers(false)
}

pub type Answer = found(List<u8>) | rejected(BadNumber)

pub fn Model.find(self, number: Int) -> Answer {
  if not 0 <= number < @blocks.size * @per_block { return :rejected(:out_of_range) }
  :slots(slots) = @blocks[number / @per_block]
    else return :rejected(if @record_blocks(number / 64).is_empty() { :no_group } else { :gap })

  if slots[number % @per_block] is some(value) { :found(value) } else { :rejected(:not_in_use) }
}

pub fn Model.refusal_to_restore(self, number: Int) -> BadNumber? {
  match @find(number) {
    :found(_) => :in_use
    :rejected(:not_in_use) => none
    :rejected(:no_group) if @blocks[number / @per_block] is :free => if @numbers(false).is_empty() {
      none
    } else {
      :free_records_first
    }
    :rejected(reason) => reason
  }
}

pub fn Model.remove(edit self, number: Int) {
  @set(number, none)
  if @files.swap_remove(number) is some(file) {
    for block in file.blocks { @blocks[block] = :free }
  }

  first = number / 64 * 64
  for other in first..first + 64 {
    if @find(other) is :found(_) { return }
  }

  for block in @record_blocks(number / 64) { @blocks[block] = :free }
}

fn Model.free_runs(self) -> List<Extent> {
  var runs = List<Extent>()
  for at, block in @blocks {
    if block is not :free { continue }
    if at == 0 or @blocks[at - 1] is not :free { runs.push(Extent { start: at, count: 0 }) }
    runs[runs.size - 1].count += 1
  }

  runs
}

// Where the next `count` blocks of data will go. That many have to be free.
pub fn Model.next_extents(self, count: Int) -> List<Extent> {
  var runs = @free_runs(), extents = List<Extent>(), left = count
  while left > 0 {
    if runs.first_where(run => run.count >= left) is some(run) {
      extents.push(Extent { start: run.start, count: left })
      break
    }

    longest = runs.find_min_by(run => (-run.count, run.start)) else panic("too few are free")
    left -= runs[longest].count
    extents.push(runs.remove(longest))
  }

  extents.sorted_by(extent => extent.start)
}

pub fn Model.free_count(self) -> Int { @blocks.count(block => block is :free) }

pub fn Model.file(self, number: Int) -> File { @files.get(number) else File {} }

pub fn Model.has_room(self, file: File, length: Int) -> Bool {
  length <= (file.blocks.size + @free_count()) * @block_size()
}

// There has to be room.
pub fn Model.resized(edit self, take file: File, length: Int) -> File {
  count = length.ceil_div(@block_size())
  for block in file.blocks.split_off(min(count, file.blocks.size)) { @blocks[block] = :free }
  while file.blocks.size < count and file.blocks.last() is some(last) {
    if @blocks.get(last + 1) != Block.free { break }
    @blocks[last + 1] = :in_file
    file.blocks.push(last + 1)
  }

  for extent in @next_extents(count - file.blocks.size) {
    for block in extent.start..extent.start + extent.count {
      @blocks[block] = :in_file
      file.blocks.push(block)
    }
  }

  File { bytes: padded(file.bytes, length), blocks: file.blocks }
}

pub fn File.extents(self) -> List<Extent> {
  var extents = List<Extent>()
  for at, block in @blocks {
    if at == 0 or @blocks[at - 1] != block - 1 { extents.push(Extent { start: block, count: 0 }) }
    extents[extents.size - 1].count += 1
  }

  extents
}

pub fn Model.blocks_touched(self, offset: Int, count: Int) -> Int {
  Set.of(List.filled_by(count, i => (offset + i) / @block_size())).size
}

pub fn Model.refusal(self, start: Int, count: Int) -> BadBlock? {
  if start < 0 or start + count > @blocks.size { return :out_of_range }
  blocks = @blocks[start..start + count]
  if blocks.any(block => block is :in_file) { return :belongs_to_file }
  if blocks.any(block => block is :free) { return :not_in_use }
  if blocks.any(block => block is :slots(_)) { :holds_records } else { none }
}

pub fn Model.usage(self) -> Usage {
  sizes = @groups().map(group => @record_blocks(group).size * @per_block)
  Usage {
    records: @numbers(true).size,
    free_records: @numbers(false).size,
    groups: sizes.count(size => size > 0),
    partial_groups: sizes.count(size => 0 < size < 64),
    record_blocks: @blocks.count(block => block is :slots(_)),
    data_blocks: @blocks.count(block => block is :by_hand(_) | :in_file),
    free_blocks: @blocks.count(block => block is :free),
  }
}
