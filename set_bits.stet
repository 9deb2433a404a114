// Loops over the bits of a mask, and over the slots that they stand for.

import masks { Lane64, clear_first_set_bit, first_set_bit }
import ./group { bits_per_word }

// The position of each bit that's set, from the lowest.
internal data SetBits { mask: u64 }

internal inline fn SetBits.new(mask: u64) -> SetBits { SetBits { mask } }

pub SetBits is Iterator {
  inline fn next(edit self) -> Lane64? {
    claim if result is some(bit) {
      has_bit(old @mask, bit)
    } else {
      every k in 0..64 { not has_bit(old @mask, k) }
    }

    claim every k in 0..64 { has_bit(@mask, k) == (has_bit(old @mask, k) and result != k) }

    if @mask == 0 { return none }

    bit = Lane64(first_set_bit(@mask))
    @mask = clear_first_set_bit(@mask)
    bit
  }
}

internal inline fn is_bit_set(mask: u64, bit: Lane64) -> Bool {
  claim result == has_bit(mask, bit)

  (mask >> bit) & 1 != 0
}

internal inline fn with_bit_if(mask: u64, bit: Lane64, is_set: Bool) -> u64 {
  claim every k in 0..64 {
    has_bit(result, k) == (has_bit(mask, k) or (is_set and k == bit))
  }

  mask | (u64(is_set) << bit)
}

// Slots that are 64 apart share a bit.
internal inline fn slot_bit(slot: Size) -> u64 {
  claim every k in 0..64 { has_bit(result, k) == (k == slot % bits_per_word) }

  u64(1) << (slot % bits_per_word)
}

internal inline fn has_slot_bit(mask: u64, slot: Size) -> Bool {
  claim result == has_slot(mask, slot)

  mask & slot_bit(slot) != 0
}

internal spec fn has_slot(mask: u64, slot: Int) -> Bool { has_bit(mask, slot % bits_per_word) }

internal inline fn first_bits(count: Int) -> u64 {
  claim every k in 0..64 { has_bit(result, k) == (k < count) }

  if count >= bits_per_word { u64.max_value() } else { (u64(1) << count) - 1 }
}

// Every slot that has one of a mask's bits. `rest` is what's left of the 64 from `first` on.
internal type Slots { mask: u64, slot_count: u32, first: Size, rest: SetBits }
  claim @first % bits_per_word == 0
  claim every k in 0..64 {
    if has_bit(@rest.mask, k) { @first + k < @slot_count }
  }

internal inline fn Slots.new(mask: u64, slot_count: u32) -> Slots {
  claim every slot: Int {
    result.is_left(slot) == (0 <= slot < slot_count and has_slot(mask, slot))
  }

  Slots { mask, slot_count, first: 0, rest: SetBits(mask & first_bits(slot_count)) }
}

pub Slots is Iterator {
  inline fn next(edit self) -> Size? {
    claim if result is some(slot) {
      (old self).is_left(slot)
    } else {
      every slot: Int { not (old self).is_left(slot) }
    }

    claim every slot: Int {
      @is_left(slot) == ((old self).is_left(slot) and result != slot)
    }

    loop {
      invariant every slot: Int { @is_left(slot) == (old self).is_left(slot) }

      if @rest.next() is some(bit) { return @first + bit }
      if @first + bits_per_word >= @slot_count { return none }

      @first += bits_per_word
      @rest = SetBits(@mask & first_bits(@slot_count - @first))
    }
  }
}

internal spec fn Slots.is_left(self, slot: Int) -> Bool {
  opaque
  @first <= slot < @slot_count
    and if slot < @first + bits_per_word {
      has_bit(@rest.mask, slot - @first)
    } else {
      has_slot(@mask, slot)
    }
}
