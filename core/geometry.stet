// The sizes of a volume, and how a record's number encodes its location.
//
// A number is the record's position if the whole disk were records. Its low bits are its place in
// its block, and the rest are the block. Read another way, its low six bits are its slot in its
// group, and the rest are the group. A group's span is the blocks that its numbers lie in.
import ./bits { Position, FieldShift }

// A group has a slot for each bit of its masks.
pub const records_per_group = 64

// How many of a number's bits give its slot.
const slot_bits = 6

// Block addresses have 32 bits.
pub const max_blocks = 1 << 32

// A block that's read or written takes its full size in memory.
const max_block_size = 1 << 24

pub type BlockCount = Int where 0 <= it <= max_blocks
pub type BlockSize = Int where 0 < it <= max_block_size
pub type RecordNumber = distinct Int

// The offset is in bytes, from the start of the block.
pub data Location { block: Int, offset: Int }

pub type BadGeometry = block_count | block_size | record_size

BadGeometry is Shown {
  fn text(self) -> Text {
    match self {
      :block_count => "a volume has from 0 to 2^32 blocks"
      :block_size => "the block size has to be a power of two, up to 2^24 bytes (16 MiB)"
      :record_size => "a block has to hold exactly 1, 2, 4, 8, 16, 32 or 64 records"
    }
  }
}

pub type Geometry {
  pub readonly block_count: BlockCount,
  pub readonly block_size: BlockSize,
  pub readonly record_size: Int,
  // A block holds 2^record_shift records.
  pub readonly record_shift: FieldShift,
}
  claim @record_size > 0 and @record_size * (1 << @record_shift) == @block_size

pub fn Geometry.new(block_count: Int, block_size: Int, record_size: Int) -> Geometry {
  claim succeeds == is_valid(block_count, block_size, record_size)
  claim if fails BadGeometry(why) { why.explains(block_count, block_size, record_size) }
  claim if succeeds {
    result.block_count == block_count
      and result.block_size == block_size
      and result.record_size == record_size
  }

  count = BlockCount.of(block_count) else fail BadGeometry.block_count
  if BlockSize.of(block_size) is none or not block_size.is_power_of_two() {
    fail BadGeometry.block_size
  }

  for record_shift in 0..=slot_bits {
    if record_size > 0 and record_size.checked_mul(1 << record_shift) == block_size {
      return Geometry { block_count: count, block_size, record_size, record_shift }
    }
  }

  fail BadGeometry.record_size
}

pub fn Geometry.records_per_block(self) -> Int {
  claim result * @record_size == @block_size

  1 << @record_shift
}

// A whole group has 2^group_shift blocks.
pub fn Geometry.group_shift(self) -> FieldShift {
  claim @records_per_block() << result == records_per_group

  slot_bits - @record_shift
}

// The first block of a group's span.
pub fn Geometry.span_start(self, group: Int) -> Int { group << @group_shift() }

// The last group is counted even if the end of the disk cuts it short.
pub fn Geometry.group_count(self) -> Size { @block_count.ceil_div(1 << @group_shift()) }

pub fn Geometry.number_count(self) -> Size { @block_count << @record_shift }

pub fn Geometry.covers(self, number: RecordNumber) -> Bool {
  claim result == (0 <= Int(number) < @block_count * @records_per_block())

  0 <= Int(number) < @number_count()
}

pub fn Geometry.locate(self, number: RecordNumber) -> Location {
  require @covers(number)

  claim result.block == Int(number) / @records_per_block()
  claim result.offset == Int(number) % @records_per_block() * @record_size
  claim 0 <= result.block < @block_count and 0 <= result.offset <= @block_size - @record_size

  Location {
    block: Int(number) >> @record_shift,
    offset: (Int(number) & (@records_per_block() - 1)) * @record_size,
  }
}

// Returns a number's group, and its slot in that group.
pub inline fn split_number(number: RecordNumber) -> (Int, Position) {
  claim if Int(number) >= 0 { result == (group_of(number), slot_of(number)) }

  (Int(number) >> slot_bits, Int(number) & (records_per_group - 1))
}

// Undoes `split_number`.
pub inline fn join_number(group: Int, slot: Position) -> RecordNumber {
  claim result == number_in(group, slot)

  RecordNumber(group * records_per_group + slot)
}

// The claims are written in these terms. They give the encoding again without the code's helpers,
// so that a slip in one doesn't change both.

pub spec fn group_of(number: RecordNumber) -> Int { Int(number) / 64 }

pub spec fn slot_of(number: RecordNumber) -> Int { Int(number) % 64 }

pub spec fn number_in(group: Int, slot: Int) -> RecordNumber { RecordNumber(group * 64 + slot) }

// The group whose span has this block.
pub spec fn Geometry.span_of(self, block: Int) -> Int { block >> @group_shift() }

// The block at this position in a group's span.
pub spec fn Geometry.block_in(self, group: Int, position: Int) -> Int {
  (group << @group_shift()) + position
}

// How many blocks a span has, unless the end of the disk cuts it short.
pub spec fn Geometry.span_size(self) -> Int { 64 >> @record_shift }

// The sizes that a volume may have.
pub spec fn is_valid(block_count: Int, block_size: Int, record_size: Int) -> Bool {
  0 <= block_count <= 1 << 32
    and 0 < block_size <= 1 << 24
    and block_size.is_power_of_two()
    and any shift in 0..=6 { record_size << shift == block_size }
}

// Whether this size is one that's at fault.
pub spec fn BadGeometry.explains(
  self,
  block_count: Int,
  block_size: Int,
  record_size: Int,
) -> Bool {
  match self {
    :block_count => not is_valid(block_count, 1, 1)
    :block_size => not is_valid(0, block_size, block_size)
    :record_size => is_valid(0, block_size, block_size) and not is_valid(0, block_size, record_size)
  }
}

// Two numbers never share a byte of the disk.
pub proof fn records_never_overlap(geometry: Geometry, a: RecordNumber, b: RecordNumber) {
  require geometry.covers(a), geometry.covers(b), a != b

  claim geometry.locate(a).block != geometry.locate(b).block
    or (geometry.locate(a).offset - geometry.locate(b).offset).abs() >= geometry.record_size
}
