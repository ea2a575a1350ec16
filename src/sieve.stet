// Looks ahead from a group's states, to drop those that lead to no map, and to make those that
// lead to the same maps equal. It leaves about a quarter as many.
//
// - Two pieces are flagged as apart if they have too many people to be joined anyway.
// - A piece that's apart from all the others is *alone*. If it has several populations that can be
//   made legal by just the same gains, it's given the highest of them.
import ./frontier { Shape }
import ./group { Flags, Layout, Row, block_size }
import ./lanes { slot_count }
import ./outlook { Gains, Gaps, Outlook, gain_limit }

// What a stage does to the populations, whichever way it's decided. `arriving` has the people of
// the parishes that enter, in their lanes, and `beyond` counts those who have yet to arrive.
pub data Census { arriving: u64, beyond: Int, fewest: u8, most: u8 }

// The rows of two pieces that have a flag, and the most people that they can have and be joined.
data Pair { first: Int, second: Int, most: u8 }

// For a piece that's alone and has room for n more people, item n is how many to give it. The last
// item is for any more room than that.
type Raises = [u8; gain_limit + 1]

const hopeless: u8 = 255

// `flags` are those of the pairs that the piece is in.
data Piece { flags: Flags, raises: Raises }

pub type Sieve {
  pub readonly layout: Layout,
  pub readonly census: Census,
  pairs: List<Pair>,
  pieces: List<Piece>,

  // The pieces must hold this many people in all, or those beyond can't make up the districts.
  total: (u16, u16),
}

// Returns none if there are too many people beyond for any state of this shape.
pub fn Sieve.plan(shape: Shape, ahead: Outlook, census: Census) -> Sieve? {
  total = (
    u16(max(shape.districts_left * census.fewest - census.beyond, 0)),
    try u16.of(shape.districts_left * census.most - census.beyond),
  )

  gaps = gaps_between_pieces(shape, ahead)
  var narrowed = shape
  lanes.each(shape.leaders(), a => lanes.each(shape.leaders(), b => {
    if a < b and gaps[a][b] > census.most {
      narrowed.apart |= lanes.pairs(shape.piece(a), shape.piece(b))
    }
  }))

  layout = Layout.of(narrowed)
  var pairs = List<Pair>(), pieces = List<Piece>()
  layout.each_pair((a, b) => pairs.push(Pair {
    first: layout.row_of(a),
    second: layout.row_of(b),
    most: census.most - gaps[a][b],
  }))

  lanes.each(layout.leaders, leader => pieces.push(Piece {
    flags: layout.flags_between(lanes.only(leader), layout.leaders),
    raises: raises_for(ahead.gains_of(shape.piece(leader)), census),
  }))

  Sieve { layout, census, pairs, pieces, total }
}

// A path between two pieces may go by way of others, but never between two that are apart.
fn gaps_between_pieces(shape: Shape, ahead: Outlook) -> Gaps {
  var gaps = ahead.gaps
  for a in 0..slot_count {
    lanes.each(shape.piece(a), b => { gaps[a][b] = 0 })
    lanes.each(lanes.get(shape.apart, a), b => { gaps[a][b] = 255 })
  }

  for slot in 0..slot_count { outlook.pass_through(edit gaps, slot, 0) }
  gaps
}

fn raises_for(gains: Gains, census: Census) -> Raises {
  var raises: Raises = [0; gain_limit + 1], last: Gains = 0
  for room in 0..gain_limit {
    // These are the gains that would make it a legal district.
    least = (room - (Int(census.most) - census.fewest)).clamp(0, gain_limit)
    legal = gains & ((Gains(2) << room) - 1) & ~((Gains(1) << least) - 1)
    raises[room] = if legal == 0 {
      hopeless
    } else if legal == last {
      raises[room - 1] + 1
    } else {
      0
    }

    last = legal
  }

  raises
}

// Sifts one block. A state is dropped by making its lane of `broken` anything but zero.
pub inline fn Sieve.apply(self, edit rows: [Row], edit broken: Row) {
  count = @pieces.size
  @separate(rows[..count], edit rows[count..])
  @settle(edit rows[..count], rows[count..], edit broken)
}

inline fn Sieve.separate(self, people: [Row], edit flags: [Row]) {
  for byte in 0..@pairs.size.ceil_div(8) {
    var row = flags[byte], bit: u8 = 1
    for pair in @pairs.chunk_up_to(byte, 8) {
      (first, second, most) = (people[pair.first], people[pair.second], pair.most)
      for k in 0..block_size {
        row[k] |= if first[k].saturating_add(second[k]) > most { bit } else { 0 }
      }

      bit <<%= 1
    }

    flags[byte] = row
  }
}

inline fn Sieve.settle(self, edit people: [Row], flags: [Row], edit broken: Row) {
  (fewest, most) = (@census.fewest, @census.most)

  // A piece that's alone takes up a district, and can't share out the people it has to spare.
  var alone: Row = [0; block_size], some_may_join: Row = [0; block_size]
  var useful = [u16(0); block_size], total = [u16(0); block_size]
  for i, piece in @pieces {
    may_join = group.any_clear(flags, piece.flags)
    raises = piece.raises
    edit row = people[i]
    var counted: Row = [0; block_size]
    for k in 0..block_size {
      room = min(most.saturating_sub(row[k]), gain_limit)
      found = raises[Int(room)]
      raise = if may_join[k] == 0 { found } else { 0 }
      broken[k] |= if raise == hopeless { 1 } else { 0 }
      counted[k] = if may_join[k] == 0 { min(row[k], fewest) } else { row[k] }
      row[k] = row[k].saturating_add(raise)
      alone[k] += if may_join[k] == 0 { 1 } else { 0 }
      some_may_join[k] |= may_join[k]
    }

    for k in 0..block_size { useful[k] += counted[k] }
    for k in 0..block_size { total[k] += row[k] }
  }

  (low, high) = @total
  districts = u8(@layout.shape.districts_left)
  for k in 0..block_size {
    broken[k] |= if alone[k] + min(some_may_join[k], 1) > districts { 1 } else { 0 }
  }

  for k in 0..block_size {
    broken[k] |= if (useful[k] < low) | (total[k] > high) { 1 } else { 0 }
  }
}
