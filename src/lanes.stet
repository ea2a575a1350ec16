// A word as eight lanes of one byte, one for each slot of the frontier. A lane holds either a
// population or a set of slots, and in the second case the word is an 8 by 8 table of bits.
import masks

pub const slot_count = 8

pub type Slot = Int where 0 <= it < slot_count

// A set of slots, with bit i for slot i.
pub type Slots = u8

const lowest_bits: u64 = 0x0101_0101_0101_0101
const highest_bits: u64 = 0x8080_8080_8080_8080

// The table in which each slot is paired with itself.
pub const diagonal: u64 = 0x8040_2010_0804_0201

pub inline fn only(slot: Slot) -> Slots { u8(1) << slot }

pub inline fn only_if(slot: Slot, is_wanted: Bool) -> Slots { u8(Int(is_wanted)) << slot }

pub inline fn has(slots: Slots, slot: Slot) -> Bool { (slots >> slot) & 1 == 1 }

// Visits the slots in order. `visit` takes an Int, so that its invariants can name the next slot.
pub inline fn each(slots: Slots, visit: fn(Int)) {
  var left = slots
  while left != 0 {
    invariant every s in 0..8 {
      has_bit(left, s) == (has_bit(slots, s) and s >= left.trailing_zeros())
    } by bits

    visit(left.trailing_zeros())
    left &= left - 1
  }
}

pub inline fn each_bit<E>(word: u64, visit: fn(Int) fails E) {
  var left = word
  while left != 0 {
    invariant every k in 0..64 {
      has_bit(left, k) == (has_bit(word, k) and k >= masks.first_set_bit(left))
    }

    visit(masks.first_set_bit(left))
    left = masks.clear_first_set_bit(left)
  }
}

pub inline fn with_bit_if(word: u64, bit: masks.Lane64, is_set: Bool) -> u64 {
  claim every k in 0..64 {
    has_bit(result, k) == (has_bit(word, k) or (is_set and k == bit))
  } by bits

  word | (u64(Int(is_set)) << bit)
}

pub inline fn get(word: u64, slot: Slot) -> u8 { u8.wrap(word >> (8 * slot)) }

pub inline fn repeated(byte: u8) -> u64 {
  claim every slot in 0..8 { get(result, slot) == byte } by bits

  u64(byte) * lowest_bits
}

// Returns the word whose bits are all set in these slots' lanes, and clear in the others.
pub inline fn mask(slots: Slots) -> u64 {
  claim every slot in 0..8 {
    get(result, slot) == if has(slots, slot) { 255 } else { 0 }
  } by bits

  // Lane i keeps only bit i of the set, and adding 127 carries that up to the lane's top bit.
  tops = ((repeated(slots) & diagonal) + ~highest_bits) & highest_bits
  (tops >> 7) * 255
}

// Returns the table that pairs each slot of one set with each slot of the other, both ways round.
pub inline fn pairs(first: Slots, second: Slots) -> u64 {
  claim every i in 0..8 {
    every j in 0..8 {
      has(get(result, i), j)
        == ((has(first, i) and has(second, j)) or (has(second, i) and has(first, j)))
    }
  } by bits

  (mask(first) & repeated(second)) | (mask(second) & repeated(first))
}

pub inline fn with_pairs(table: u64, first: Slots, second: Slots) -> u64 {
  claim every i in 0..8 {
    every j in 0..8 {
      has(get(result, i), j)
        == (has(get(table, i), j)
          or (has(first, i) and has(second, j))
          or (has(second, i) and has(first, j)))
    }
  } by bits

  table | pairs(first, second)
}

pub inline fn sum(word: u64) -> Int {
  claim result
    == Int(get(word, 0))
      + get(word, 1)
      + get(word, 2)
      + get(word, 3)
      + get(word, 4)
      + get(word, 5)
      + get(word, 6)
      + get(word, 7)

  // The multiplication adds four 16-bit sums into the top one.
  halves = (word & 0x00ff_00ff_00ff_00ff) + ((word >> 8) & 0x00ff_00ff_00ff_00ff)
  Int((halves *% 0x0001_0001_0001_0001) >> 48)
}

expect mask(0b1000_0101) == 0xff00_0000_00ff_00ff
expect pairs(0b001, 0b110) == 0x01_01_06
expect sum(0x0100_0000_0000_0302) == 6 and sum(u64.max_value()) == 8 * 255
