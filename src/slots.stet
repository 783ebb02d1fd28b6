// Packs a count for 0, 1, 2… hits into one number, with a slot of `bits` bits for each. So one
// addition adds them all, and a shift adds hits.
//
// A count may outgrow its slot, and carry into those above. So a number is only ever said
// to *agree* with another in its lowest slots, which nothing above them can disturb.
import big { Nat, power }

// What a 1 in this slot is worth.
pub spec fn unit(bits: Int, slot: Int) -> Int {
  claim result > 0

  power(2, slot * bits)
}

// Whether two numbers are the same in every slot up to `last`.
pub spec fn agree(bits: Int, last: Int, one: Int, other: Int) -> Bool {
  one >= 0 and other >= 0 and one % unit(bits, last + 1) == other % unit(bits, last + 1)
}

pub spec fn in_slot(bits: Int, slot: Int, number: Int) -> Int {
  number / unit(bits, slot) % unit(bits, 1)
}

// Returns `base` plus `moved`, whose counts are each moved up by some slots. What would land above
// the slot `last` is left out.
pub fn add_moved(base: Nat, moved: Nat, by_slots: Size, bits: Size, last: Size) -> Nat {
  claim agree(bits, last, result.value(), base.value() + unit(bits, by_slots) * moved.value())

  // Cutting before the shift, and not after it, halves the memory that the result holds on to.
  kept_slots = max(last + 1 - by_slots, 0)
  kept = moved.low_bits(kept_slots * bits)
  proof cut_is_unseen(bits, last, base.value(), moved.value(), by_slots, kept_slots)
  kept.shl(by_slots * bits).add(base)
}

pub fn read(packed: Nat, slot: Size, bits: Size) -> Nat {
  claim result.value() == in_slot(bits, slot, packed.value())

  packed.shr(slot * bits).low_bits(bits)
}

pub proof fn units_multiply(bits: Int, one: Int, other: Int) {
  require bits >= 0, one >= 0, other >= 0
  claim unit(bits, one + other) == unit(bits, one) * unit(bits, other)

  big.exponents_add(2, one * bits, other * bits)
}

proof fn multiple_is_unseen(number: Int, times: Int, modulus: Int) {
  require number >= 0, times >= 0, modulus > 0
  claim (number + times * modulus) % modulus == number % modulus
  claim (number + times * modulus) / modulus == number / modulus + times
}

// Adding to the slots above `last` changes none up to it.
proof fn above_is_unseen(bits: Int, last: Int, number: Int, added: Int, slot: Int) {
  require bits >= 0, 0 <= last < slot, number >= 0, added >= 0
  claim agree(bits, last, number, number + added * unit(bits, slot))

  units_multiply(bits, slot - last - 1, last + 1)
}

proof fn cut_is_unseen(bits: Int, last: Int, base: Int, moved: Int, by_slots: Int, kept: Int) {
  require bits >= 0,
    last >= 0,
    base >= 0,
    moved >= 0,
    by_slots >= 0,
    kept >= 0,
    by_slots + kept > last
  claim agree(
    bits,
    last,
    base + unit(bits, by_slots) * (moved % unit(bits, kept)),
    base + unit(bits, by_slots) * moved,
  )

  units_multiply(bits, by_slots, kept)
  cut = base + unit(bits, by_slots) * (moved % unit(bits, kept))
  above_is_unseen(bits, last, cut, moved / unit(bits, kept), by_slots + kept)
}

pub proof fn agree_in_fewer(bits: Int, last: Int, lower: Int, one: Int, other: Int) {
  require bits >= 0, 0 <= lower <= last, agree(bits, last, one, other)
  claim agree(bits, lower, one, other)

  above = unit(bits, last + 1)
  above_is_unseen(bits, lower, one % above, one / above, last + 1)
  above_is_unseen(bits, lower, other % above, other / above, last + 1)
}

proof fn slot_is_in_lowest(bits: Int, slot: Int, number: Int) {
  require bits >= 0, slot >= 0, number >= 0
  claim in_slot(bits, slot, number) == in_slot(bits, slot, number % unit(bits, slot + 1))

  units_multiply(bits, slot, 1)
  low = number % unit(bits, slot + 1)
  high = number / unit(bits, slot + 1)
  multiple_is_unseen(low / unit(bits, slot), high, unit(bits, 1))
}

pub proof fn same_in_slot(bits: Int, last: Int, slot: Int, one: Int, other: Int) {
  require bits >= 0, 0 <= slot <= last, agree(bits, last, one, other)
  claim in_slot(bits, slot, one) == in_slot(bits, slot, other)

  agree_in_fewer(bits, last, slot, one, other)
  slot_is_in_lowest(bits, slot, one)
}
