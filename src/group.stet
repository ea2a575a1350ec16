// The states that have the same pieces and the same number of districts left.
//
// A state is a few bytes. It has the population of each piece, and then a *flag* for each pair of
// pieces, which is set if they must stay apart. A pair that's apart in the whole group has no flag.
// States are stored 64 to a *block*, with a row for each of their bytes, to be worked on in
// vectors.
import masks
import ./frontier { Shape }
import ./lanes { Slot, Slots }

pub const block_size = 64

pub type Row = [u8; block_size]

// A set of a layout's flags, with bit i for flag i.
pub type Flags = u32

// Where a state keeps what. Pieces are in the order of their first slots, which are the `leaders`,
// and `flagged` is a table of bits with one for each pair of leaders that has a flag.
pub type Layout { pub readonly shape: Shape, pub readonly leaders: Slots, flagged: u64 }

// The table that pairs each slot with those after it.
const ascending: u64 = 0x0080_c0e0_f0f8_fcfe

pub fn Layout.of(shape: Shape) -> Layout {
  claim result.shape == shape and result.leaders == shape.leaders()
  claim every a in 0..8 {
    every b in 0..8 {
      result.has_flag(a, b)
        == (a < b
          and has_bit(result.leaders, a)
          and has_bit(result.leaders, b)
          and not shape.is_apart(a, b))
    }
  } by bits

  leaders = shape.leaders()
  Layout { shape, leaders, flagged: lanes.pairs(leaders, leaders) & ascending & ~shape.apart }
}

pub inline fn Layout.pieces(self) -> Int { @leaders.count_ones() }

// Returns the number of bytes in a state.
pub inline fn Layout.width(self) -> Int { @pieces() + @flagged.count_ones().ceil_div(8) }

// Returns the row that has the population of the piece that this slot leads.
pub inline fn Layout.row_of(self, leader: Slot) -> Int {
  (@leaders & (lanes.only(leader) - 1)).count_ones()
}

pub spec fn Layout.has_flag(self, a: Slot, b: Slot) -> Bool { has_bit(@flagged, 8 * a + b) }

// Returns the leaders of each pair that has a flag, in the order of the flags.
pub fn Layout.pairs(self) -> List<(Slot, Slot)> {
  claim every a in 0..8 {
    every b in 0..8 {
      if @has_flag(a, b) {
        any pair in result { pair.0 == a and pair.1 == b }
      }
    }
  }

  var found = List<(Slot, Slot)>(), left = @flagged
  found.reserve_exact(left.count_ones())
  while left != 0 {
    invariant every a in 0..8 {
      every b in 0..8 {
        if @has_flag(a, b) {
          has_bit(left, 8 * a + b) or any pair in found { pair.0 == a and pair.1 == b }
        }
      }
    }

    bit = masks.first_set_bit(left)
    found.push((bit / 8, bit % 8))
    left = masks.clear_first_set_bit(left)
  }

  found
}

// Returns the flags of the pairs that have one piece in each of these sets.
pub inline fn Layout.flags_between(self, first: Slots, second: Slots) -> Flags {
  var flags: Flags = 0, wanted = lanes.pairs(first, second) & @flagged
  while wanted != 0 {
    flags |= Flags(1) << (@flagged & (wanted - 1) & ~wanted).count_ones()
    wanted &= wanted - 1
  }

  flags
}

pub spec fn is_flagged(rows: [Row], flag: Int, lane: Int) -> Bool {
  0 <= flag
    and flag / 8 < rows.size
    and 0 <= lane < block_size
    and has_bit(rows[flag / 8][lane], flag % 8)
}

// Returns a row that's not zero for the states that have any of these flags set.
pub inline fn any_set(rows: [Row], flags: Flags) -> Row { any_unlike(false, rows, flags) }

pub inline fn any_clear(rows: [Row], flags: Flags) -> Row { any_unlike(true, rows, flags) }

inline fn any_unlike(usual: Bool, rows: [Row], flags: Flags) -> Row {
  claim every k in 0..block_size {
    (result[k] == 0) == every flag in 0..32 {
      not has_bit32(flags, flag) or is_flagged(rows, flag, k) == usual
    }
  }

  var found: Row = [0; block_size], left = flags, at = 0
  while left != 0 {
    invariant 0 <= at <= 4 and u64(left) == u64(flags) >> (8 * at)
    invariant every k in 0..block_size {
      (found[k] == 0) == every flag in 0..8 * at {
        not has_bit32(flags, flag) or is_flagged(rows, flag, k) == usual
      }
    }

    prove every i in 0..8 { has_bit(u8.wrap(left), i) == has_bit32(flags, 8 * at + i) } by bits
    row = rows[at]
    prove every k in 0..block_size {
      every i in 0..8 { is_flagged(rows, 8 * at + i, k) == has_bit(row[k], i) }
    }

    mark_unlike(edit found, usual, row, u8.wrap(left))
    (left, at) = (left >> 8, at + 1)
  }

  found
}

inline fn mark_unlike(edit found: Row, usual: Bool, row: Row, flags: u8) {
  claim every k in 0..block_size {
    (found[k] == 0)
      == ((old found)[k] == 0
        and every i in 0..8 { not has_bit(flags, i) or has_bit(row[k], i) == usual })
  }

  flip: u8 = if usual { 255 } else { 0 }
  for k in 0..block_size { found[k] |= (row[k] ^ flip) & flags }
}

// The last block's spare lanes are zeros.
pub data Group { layout: Layout, size: Size, rows: List<Row> }

pub inline fn Group.block(self, number: Int) -> [Row] { @rows.chunk(number, @layout.width()) }

pub fn blocks_for(states: Size) -> Size { states.ceil_div(block_size) }

// Returns a bit for each of a block's lanes that's in use, if this many states are left.
pub inline fn first_lanes(states: Int) -> u64 {
  require states > 0
  claim every k in 0..64 { has_bit(result, k) == (k < states) } by bits

  u64.max_value() >> max(block_size - states, 0)
}

// Returns the group of these states, each of which has its bytes packed into words.
pub simd fn Group.of<words>(layout: Layout, keys: [[u64; words]]) -> Group {
  width = layout.width()
  var rows = List.filled(blocks_for(keys.size) * width, [u8(0); block_size])
  whole = keys.size / block_size
  for block in 0..whole {
    unpack(keys.chunk(block, block_size), edit rows.chunk(block, width))
  }

  if keys.size % block_size != 0 {
    var last = [[u64(0); words]; block_size]
    last[..keys.size % block_size].copy_from(keys[whole * block_size..])
    unpack(last, edit rows.chunk(whole, width))
  }

  Group { layout, size: keys.size, rows }
}

inline fn unpack<words>(keys: [[u64; words]], edit rows: [Row]) {
  require keys.size == block_size

  var packed = [u8(0); 8 * block_size], all = [[u8(0); block_size]; 8 * words]
  for word in 0..words {
    for k in 0..block_size { packed.store_le64(8 * k, keys[k][word]) }
    for k in 0..block_size {
      for byte in 0..8 { all[8 * word + byte][k] = packed[8 * k + byte] }
    }
  }

  for byte, edit row in rows { row = all[byte] }
}
