// Masks of up to 64 things, in which bit i stands for thing i.
part proofs/bits

pub type Position = Int where 0 <= it < 64
pub type Count = Int where 0 <= it <= 64

// A mask can be seen as fields of 2^shift bits, each of which starts at a multiple of its length.
pub type FieldShift = Int where 0 <= it <= 6

pub fn bit(position: Position) -> u64 { u64(1) << position }

pub fn has(mask: u64, position: Position) -> Bool { (mask >> position) & 1 == 1 }

pub fn lowest(mask: u64) -> Position {
  require mask != 0

  claim has_bit(mask, result) and every lower in 0..result { not has_bit(mask, lower) }

  mask.trailing_zeros()
}

// Visits each set bit, lowest first. A loop's invariant can name those that are left.
pub data Positions { left: u64 }

pub Positions is Iterator {
  fn next(edit self) -> Position? {
    claim (result is none) == (old @left == 0)
    claim if result is some(at) { has_bit(old @left, at) and @left < old @left }
    claim every at in 0..64 {
      has_bit(@left, at) == (has_bit(old @left, at) and result != at)
    }

    if @left == 0 { return none }
    position = lowest(@left)
    @left &= @left - 1
    position
  }
}

pub fn positions(mask: u64) -> Positions { Positions { left: mask } }

// The mask of the first `count` positions.
pub fn first(count: Count) -> u64 {
  claim every position in 0..64 { has(result, position) == (position < count) }
  claim result.count_ones() == count

  if count == 64 { u64.max_value() } else { bit(count) - 1 }
}

// The first bit of each field, for each FieldShift.
const field_starts: [u64; 7] = [
  0xffff_ffff_ffff_ffff,
  0x5555_5555_5555_5555,
  0x1111_1111_1111_1111,
  0x0101_0101_0101_0101,
  0x0001_0001_0001_0001,
  0x0000_0001_0000_0001,
  0x0000_0000_0000_0001,
]

// Returns the first bit of each field whose bits are all set.
pub fn full_fields(mask: u64, shift: FieldShift) -> u64 {
  claim every at in 0..64 {
    has_bit(result, at)
      == (at % (1 << shift) == 0 and (mask >> at) & first(1 << shift) == first(1 << shift))
  }

  var folded = mask
  for step in 0..shift {
    // A bit is left where a run of 2^step set bits starts.
    invariant every at in 0..64 {
      has_bit(folded, at) == ((mask >> at) & first(1 << step) == first(1 << step))
    }

    folded &= folded >> (1 << step)
  }

  folded & field_starts[shift]
}

// Turns bit i into all of field i, as from a mask of blocks to a mask of the records in them.
pub fn widen(mask: u64, shift: FieldShift) -> u64 {
  require mask <= first(64 >> shift)

  claim never panics
  claim every at in 0..64 { has_bit(result, at) == has_bit(mask, at >> shift) }

  var wide: u64 = 0
  for field in positions(mask) {
    invariant _rest.left & ~mask == 0
    invariant every at in 0..64 {
      has_bit(wide, at) == has_bit(mask & ~_rest.left, at >> shift)
    }

    prove field < 64 >> shift
    proof field_fits(1 << shift, field << shift)
    wide |= first(1 << shift) << (field << shift)
  }

  wide
}

// Undoes `widen`.
pub fn narrow(wide: u64, shift: FieldShift) -> u64 {
  claim every field in 0..64 { has_bit(result, field) == has_bit(wide, field << shift) }

  var mask: u64 = 0
  for field in 0..(64 >> shift) {
    invariant every at in 0..64 {
      has_bit(mask, at) == (at < field and has_bit(wide, at << shift))
    }

    mask |= ((wide >> (field << shift)) & 1) << field
  }

  mask
}
