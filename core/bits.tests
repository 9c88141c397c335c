test first {
  0  => 0
  3  => 0b111
  64 => 0xffff_ffff_ffff_ffff
}

test full_fields {
  0b0110, 0                => 0b0110
  0b0110, 1                => 0
  0b1101, 1                => 0b0100
  0xff0f_f0ff, 3           => 0x0100_0001
  0xffff_ffff_ffff_fffe, 6 => 0
  0xffff_ffff_ffff_ffff, 6 => 1
}

test "a field is full unless it has a hole" {
  shift = each(0..=6)
  size = 1 << shift
  for hole in 0..64 {
    fields = full_fields(~bit(hole), shift)
    for at in 0..64 {
      expect has(fields, at) == (at % size == 0 and at / size != hole / size)
    }
  }
}

test "widen repeats each bit, and narrow undoes it" (any_mask: u64, shift: FieldShift) {
  mask = any_mask & first(64 >> shift)
  wide = widen(mask, shift)
  for at in 0..64 { expect has(wide, at) == has(mask, at / (1 << shift)) }
  expect narrow(wide, shift) == mask
}
