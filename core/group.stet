// A group of 64 record slots, of which only some may have blocks behind them.
import ./bits { Position, FieldShift }

pub type SlotState = gap | free | used

pub type Group { pub readonly backed: u64, pub readonly used: u64 }
  // No record lives in a gap.
  claim @used & ~@backed == 0

pub fn Group.new(backed: u64) -> Group {
  claim every slot in 0..64 {
    result.state(slot) == if bits.has(backed, slot) { SlotState.free } else { SlotState.gap }
  }

  claim result.backed == backed and result.used == 0

  Group { backed, used: 0 }
}

// Stands in where there's no group. Every slot is a gap, so it has no records and no blocks.
pub fn Group.absent() -> Group { Group.new(0) }

pub fn Group.state(self, slot: Position) -> SlotState {
  claim (result == :gap) == ((@backed >> slot) % 2 == 0)
  claim (result == :used) == ((@used >> slot) % 2 == 1)

  if bits.has(@used, slot) { :used } else if bits.has(@backed, slot) { :free } else { :gap }
}

pub fn Group.has_free(self) -> Bool {
  claim result == any slot in 0..64 { @state(slot) == :free }

  @used != @backed
}

pub fn Group.is_whole(self) -> Bool { @backed == u64.max_value() }

pub fn Group.is_empty(self) -> Bool {
  claim result == every slot in 0..64 { @state(slot) != :used }

  @used == 0
}

// Whether the record in this slot is the only one.
pub fn Group.has_only(self, slot: Position) -> Bool {
  claim result == every other in 0..64 { (@state(other) == :used) == (other == slot) }
  claim result == (@state(slot) == :used and @used.count_ones() == 1)

  @used == bits.bit(slot)
}

// Takes the lowest free slot.
pub fn Group.allocate(edit self) -> Position {
  require @has_free()

  claim (old self).state(result) == :free and @state(result) == :used
  claim every slot in 0..result { @state(slot) != :free }
  claim @backed == old @backed and @used == old @used | bits.bit(result)
  claim @used.count_ones() == (old @used).count_ones() + 1
  claim every slot in 0..64 { slot == result or @state(slot) == (old self).state(slot) }

  slot = bits.lowest(@backed & ~@used)
  @allocate_at(slot)
  slot
}

pub fn Group.allocate_at(edit self, slot: Position) {
  require @state(slot) == :free

  claim @backed == old @backed and @used == old @used | bits.bit(slot)
  claim @used.count_ones() == (old @used).count_ones() + 1
  claim every other in 0..64 {
    @state(other) == if other == slot { SlotState.used } else { (old self).state(other) }
  }

  @used |= bits.bit(slot)
}

pub fn Group.release(edit self, slot: Position) {
  require @state(slot) == :used

  claim @state(slot) == :free
  claim @backed == old @backed and @used | bits.bit(slot) == old @used
  claim @used.count_ones() == (old @used).count_ones() - 1
  claim every other in 0..64 { other == slot or @state(other) == (old self).state(other) }

  @used &= ~bits.bit(slot)
}

// Turns gaps into free slots, now that they have blocks.
pub fn Group.back(edit self, slots: u64) {
  require slots & @backed == 0

  claim every slot in 0..64 {
    @state(slot) == if bits.has(slots, slot) { SlotState.free } else { (old self).state(slot) }
  }

  claim @backed == old @backed | slots and @used == old @used
  claim @backed.count_ones() == (old @backed).count_ones() + slots.count_ones()

  @backed |= slots
}

// Whether the group has the block at this position in its span.
pub spec fn Group.has_block(self, position: Int, record_shift: FieldShift) -> Bool {
  has_bit(@backed, position << record_shift)
}

// A block's slots are all backed, or all gaps.
pub spec fn Group.is_in_whole_blocks(self, record_shift: FieldShift) -> Bool {
  every slot in 0..64 {
    has_bit(@backed, slot) == @has_block(slot >> record_shift, record_shift)
  }
}
