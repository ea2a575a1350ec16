// What one branch does to the states of one group. It's planned once, and then run on each block.
import masks
import ./frontier { Shape }
import ./group { Flags, Group, Layout, Row, block_size }
import ./lanes { Slots }
import ./sieve { Sieve }

// A piece as the branch leaves it: a set of the old rows, and the people who have just arrived.
// `row` is where it goes in the new state, or none if it's a finished district.
data Piece { sources: u8, arriving: u8, row: Int? }

// A new state's flag is set if the branch sets it, or if any of the old ones that it inherits is.
data Flag { is_set: Bool, inherits: Flags }

pub type Move {
  pieces: List<Piece>,

  // The old flags that forbid this branch's joins.
  conflicts: Flags,
  flags: List<Flag>,
  fewest: u8,
  most: u8,
}
  claim every piece in @pieces { piece.arriving <= @most }

// `whole` is the branch's shape. Returns none if it rules out every state.
pub fn Move.plan(from: Layout, whole: Shape, leaving: Slots, sieve: Sieve) -> Move? {
  (to, headcount) = (sieve.layout, sieve.headcount)
  var move = Move {
    pieces: [],
    conflicts: 0,
    flags: [],
    fewest: headcount.fewest,
    most: headcount.most,
  }

  leaders = whole.leaders()
  for leader in 0..lanes.slot_count {
    if not lanes.has(leaders, leader) { continue }
    slots = whole.piece(leader)
    arriving = lanes.sum(headcount.arriving & lanes.mask(slots))
    if arriving > headcount.most { return none }

    var sources: u8 = 0
    lanes.each(slots & from.leaders, slot => { sources |= u8(1) << from.row_of(slot) })
    staying = slots & ~leaving
    row = if staying == 0 { none } else { to.row_of(staying.trailing_zeros()) }
    move.pieces.push(Piece { sources, arriving: u8(arriving), row })
    move.conflicts |= from.flags_between(slots, slots)
  }

  move.flags = to.pairs().map(((a, b)) => Flag {
    is_set: whole.is_apart(a, b),
    inherits: from.flags_between(whole.piece(a), whole.piece(b)),
  })

  move
}

// Adds the states that this move leads to, and returns a bit for each old one that leads to any.
pub simd fn Move.apply<words>(
  self,
  from: Group,
  sieve: Sieve,
  edit keys: List<[u64; words]>,
) -> List<u64> {
  var survivors = List<u64>.filled(group.blocks_for(from.size), 0)
  var rows = [[u8(0); block_size]; 8 * words], packed = [[u8(0); 8 * block_size]; words]
  (old_pieces, new_pieces) = (from.layout.pieces(), sieve.layout.pieces())
  for number, edit alive in survivors {
    block = from.block(number)
    old_flags = block[old_pieces..]
    for row in 0..block.size { from.rows.prefetch((number + 2) * block.size + row) }
    var broken = group.any_set(old_flags, @conflicts)
    @add_up(block, edit rows, edit broken)
    @inherit(old_flags, edit rows[new_pieces..])
    sieve.apply(edit rows, edit broken)

    alive =
      masks.bitmask_x64(k => broken[k] == 0) & group.first_lanes(from.size - number * block_size)
    if alive == 0 { continue }
    for word in 0..words {
      for k in 0..block_size {
        for byte in 0..8 { packed[word][8 * k + byte] = rows[8 * word + byte][k] }
      }
    }

    var left = alive
    while left != 0 {
      lane = masks.first_set_bit(left)
      left = masks.clear_first_set_bit(left)
      var key = [u64(0); words]
      for word in 0..words { key[word] = packed[word].load_le64(8 * lane) }
      keys.push(key)
    }
  }

  survivors
}

// The people who have just arrived, and those from the first `count` rows, with no limit of a byte.
spec fn Piece.people(self, block: [Row], lane: Int, count: Int) -> Int {
  if count <= 0 { return @arriving }
  more = if has_bit(@sources, count - 1) { block.get(count - 1)?.get(lane) else 0 } else { 0 }
  @people(block, lane, count - 1) + more
}

spec fn Move.allows(self, piece: Piece, block: [Row], lane: Int) -> Bool {
  piece.people(block, lane, 8) <= @most
    and (piece.row is not none or piece.people(block, lane, 8) >= @fewest)
}

// Writes the new populations. A state is broken by too many people in a piece, or too few in a
// finished one. `a.saturating_sub(b)` is how far a is above b, if it is.
inline fn Move.add_up(self, block: [Row], edit rows: [Row], edit broken: Row) {
  claim every k in 0..block_size {
    (broken[k] == 0)
      == ((old broken)[k] == 0 and every piece in @pieces { @allows(piece, block, k) })
  }

  (fewest, most) = (@fewest, @most)
  for done, piece in @pieces {
    invariant every k in 0..block_size {
      (broken[k] == 0)
        == ((old broken)[k] == 0 and every i in 0..done { @allows(@pieces[i], block, k) })
    }

    people = piece.add_up(block, most, edit broken)
    if piece.row is some(row) {
      rows[row] = people
    } else {
      for k in 0..block_size { broken[k] |= fewest.saturating_sub(people[k]) }
    }
  }
}

inline fn Piece.add_up(self, block: [Row], most: u8, edit broken: Row) -> Row {
  proved require @arriving <= most
  claim every k in 0..block_size {
    result[k] == min(@people(block, k, 8), 255)
      and (broken[k] == 0) == ((old broken)[k] == 0 and @people(block, k, 8) <= most)
  }

  var people: Row = [@arriving; block_size]
  lanes.each(@sources, source => {
    invariant every k in 0..block_size {
      people[k] == min(@people(block, k, source), 255)
        and (broken[k] == 0) == ((old broken)[k] == 0 and @people(block, k, source) <= most)
    }

    add_row(edit people, block[source], most, edit broken)
  })

  people
}

inline fn add_row(edit people: Row, more: Row, most: u8, edit broken: Row) {
  claim every k in 0..block_size {
    sum = Int((old people)[k]) + more[k]
    people[k] == min(sum, 255)
      and (broken[k] == 0) == ((old broken)[k] == 0 and (more[k] == 0 or sum <= most))
  }

  for k in 0..block_size {
    broken[k] |= more[k].saturating_sub(most.saturating_sub(people[k]))
    people[k] = people[k].saturating_add(more[k])
  }
}

proof fn other_rows_add_nobody(piece: Piece, block: [Row], lane: Int, from: Int, to: Int) {
  about piece.people(block, lane, from), piece.people(block, lane, to)
  claim if from <= to and every row in from..to { not has_bit(piece.sources, row) } {
    piece.people(block, lane, from) == piece.people(block, lane, to)
  }
}

inline fn Move.inherit(self, old_flags: [Row], edit rows: [Row]) {
  var flags: Row = [0; block_size]
  for i, flag in @flags {
    bit = u8(1) << (i % 8)
    if bit == 1 { flags = [0; block_size] }
    apart = group.any_set(old_flags, flag.inherits)
    always = u8(Int(flag.is_set))
    for k in 0..block_size {
      flags[k] |= if apart[k] | always == 0 { 0 } else { bit }
    }

    rows[i / 8] = flags
  }
}
