// Lemmas about counting the bits of masks.
part of bits

// If some items' masks, laid end to end, mark the numbers that pass a test, their bits count those.
pub proof fn masks_count<T: Exact>(
  items: [T],
  mask: fn(T) -> u64,
  limit: Int,
  passes: fn(Int) -> Bool,
) {
  require 0 <= limit <= items.size * 64 <= 1 << 56
  require every n in 0..items.size * 64 {
    has_bit(mask(items[n / 64]), n % 64) == (n < limit and passes(n))
  }

  decreases items.size

  claim items.sum(item => mask(item).count_ones()) == range_list(0, limit).count(passes)

  if items.size > 0 {
    spec last = items.size - 1
    spec start = min(last * 64, limit)
    masks_count(items[..last], mask, start, passes)
    prove every at in 0..64 {
      has_bit(mask(items[last]), at) == (last * 64 + at < limit and passes(last * 64 + at))
    }

    mask_counts(mask(items[last]), start, limit, passes)
    nothing_above(mask(items[last]), limit - start)
  }
}

proof fn mask_counts(mask: u64, start: Size, end: Size, passes: fn(Int) -> Bool) {
  require 0 <= end - start <= 64,
    every at in 0..end - start { has_bit(mask, at) == passes(start + at) }
  decreases end

  claim range_list(0, end).count(passes)
    == range_list(0, start).count(passes) + (mask & first(end - start)).count_ones()

  if end > start {
    mask_counts(mask, start, end - 1, passes)
    count_one_more(mask, end - 1 - start)
  }
}

proof fn count_one_more(mask: u64, at: Position) {
  claim (mask & first(at + 1)).count_ones()
    == (mask & first(at)).count_ones() + Int(has_bit(mask, at)) by bits
}

pub proof fn nothing_above(mask: u64, size: Count) {
  require every at in 0..64 { at < size or not has_bit(mask, at) }

  claim mask & first(size) == mask and mask <= first(size) by bits
}

// A mask that repeats each bit of another has that many times its bits.
pub proof fn wide_count(wide: u64, mask: u64, shift: FieldShift) {
  require mask <= first(64 >> shift),
    every at in 0..64 { has_bit(wide, at) == has_bit(mask, at >> shift) }

  claim wide.count_ones() == mask.count_ones() << shift

  wide_count_of_fields(wide, mask, shift, 64 >> shift)
  prove wide & first(64) == wide and mask & first(64 >> shift) == mask by bits
}

proof fn wide_count_of_fields(wide: u64, mask: u64, shift: FieldShift, fields: Int) {
  require 0 <= fields <= 64 >> shift,
    every at in 0..64 { has_bit(wide, at) == has_bit(mask, at >> shift) }
  decreases fields

  claim fields << shift <= 64
    and (wide & first(fields << shift)).count_ones() == (mask & first(fields)).count_ones() << shift

  if fields > 0 {
    wide_count_of_fields(wide, mask, shift, fields - 1)
    count_one_more(mask, fields - 1)
    prove fields << shift <= 64
    prove every at in (fields - 1) << shift..fields << shift { at >> shift == fields - 1 }

    count_one_field(wide, (fields - 1) << shift, fields << shift, has_bit(mask, fields - 1))
  }
}

proof fn count_one_field(mask: u64, from: Int, to: Int, is_set: Bool) {
  require 0 <= from <= to <= 64, every at in from..to { has_bit(mask, at) == is_set }
  decreases to

  claim (mask & first(to)).count_ones()
    == (mask & first(from)).count_ones() + if is_set { to - from } else { 0 }

  if to > from {
    count_one_field(mask, from, to - 1, is_set)
    count_one_more(mask, to - 1)
  }
}

pub proof fn field_fits(size: Count, start: Position) {
  require start + size <= 64

  claim first(size) << start <= u64.max_value() by { cases start }
}
