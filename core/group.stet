// A group of 64 record slots, of which only some may have blocks behind them.
import ./bits { Position }

pub type SlotState = gap | free | used

pub type Group { pub readonly backed: u64, pub readonly used: u64 }
  // No record lives in a gap.
  claim @used & ~@backed == 0

pub fn Group.new(backed: u64) -> Group {
  claim every slot in 0..64 {
    result.state(slot) == if bits.has(backed, slot) { SlotState.free } else { SlotState.gap }
  }

  Group { backed, used: 0 }
}

pub fn Group.state(self, slot: Position) -> SlotState {
  claim (result == :gap) == ((@backed >> slot) % 2 == 0)
  claim (result == :used) == ((@used >> slot) % 2 == 1)

  if bits.has(@used, slot) { :used } else if bits.has(@backed, slot) { :free } else { :gap }
}

pub fn Group.has_free(self) -> Bool {
  claim result == any slot in 0..64 { @state(slot) == :free }

  @used != @backed
}

pub fn Group.is_whole(self) -> Bool { @backed == u64.max_value() }

pub fn Group.is_empty(self) -> Bool {
  claim result == every slot in 0..64 { @state(slot) != :used }

  @used == 0
}

// Takes the lowest free slot.
pub fn Group.allocate(edit self) -> Position {
  require @has_free()

  claim (old self).state(result) == :free and @state(result) == :used
  claim every slot in 0..64 { slot == result or @state(slot) == (old self).state(slot) }

  slot = bits.lowest(@backed & ~@used)
  @used |= bits.bit(slot)
  slot
}

pub fn Group.release(edit self, slot: Position) {
  require @state(slot) == :used

  claim @state(slot) == :free
  claim every other in 0..64 { other == slot or @state(other) == (old self).state(other) }

  @used &= ~bits.bit(slot)
}

// Turns gaps into free slots, now that they have blocks.
pub fn Group.back(edit self, slots: u64) {
  require slots & @backed == 0

  claim every slot in 0..64 {
    @state(slot) == if bits.has(slots, slot) { SlotState.free } else { (old self).state(slot) }
  }

  @backed |= slots
}
