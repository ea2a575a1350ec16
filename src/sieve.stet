// Looks ahead from a group's states, to drop those that lead to no map, and to make those that
// lead to the same maps equal. It leaves about a quarter as many.
//
// - Two pieces are flagged as apart if they have too many people to be joined anyway.
// - A piece that's apart from all the others is *alone*. If it has several populations that can be
//   made legal by just the same gains, it's given the highest of them.
part proofs/sieve

import ./frontier { Shape }
import ./group { Flags, Layout, Row, block_size }
import ./kingdom { max_districts }
import ./lanes { Slot, slot_count }
import ./outlook { Gains, Gaps, Outlook, gain_limit }

// What a stage does to the populations, whichever way it's decided. `arriving` has the people of
// the parishes that enter, in their lanes, and `beyond` counts those who have yet to arrive.
pub data Headcount { arriving: u64, beyond: Int, fewest: u8, most: u8 }

// The rows of two pieces that have a flag, and the most people that they can have and be joined.
data Pair { first: Int, second: Int, most: u8 }

// For a piece that's alone and has room for n more people, item n is how many to give it. The last
// item is for any more room than that.
type Raises = [u8; gain_limit + 1]

const hopeless: u8 = 255

// `flags` are those of the pairs that the piece is in.
data Piece { flags: Flags, gains: Gains, raises: Raises }

pub type Sieve {
  pub readonly layout: Layout,
  pub readonly headcount: Headcount,
  pairs: List<Pair>,
  pieces: List<Piece>,

  // The pieces must hold this many people in all, or those beyond can't make up the districts.
  total: (u16, u16),
}
  claim @pairs.size <= 32
    and every row, piece in @pieces { piece.is_planned(row, @pairs, @headcount) }
  claim @total.0 == max(@layout.shape.districts_left * @headcount.fewest - @headcount.beyond, 0)
  claim @total.1 == @layout.shape.districts_left * @headcount.most - @headcount.beyond

// One lane of a block: the people in each piece, and whether each pair is flagged as apart.
spec data State { people: List<Int>, flags: List<Bool> }

// How a map might be finished, as far as a state is concerned: the district that each piece ends up
// in, and how many of the people beyond each district gains.
spec data Ending { districts: List<Int>, gains: List<Int> }

// The ending is possible, and gives every district a legal number of people.
spec fn Sieve.has_ending(self, state: State, ending: Ending) -> Bool {
  @allows(state.flags, ending) and every d, gain in ending.gains {
    @headcount.allows(ending.share(state.people, d, state.people.size) + gain)
  }
}

// It shares out everyone, joins no pieces that are apart, and isn't ruled out by the outlook.
spec fn Sieve.allows(self, flags: [Bool], ending: Ending) -> Bool {
  ending.has_pieces(@pieces.size)
    and ending.gains.size == @layout.shape.districts_left
    and ending.gains.sum() == @headcount.beyond
    and every row, d in ending.districts {
      (not ending.is_sole(row) or outlook.may_gain(@pieces[row].gains, ending.gains[d]))
        and every earlier in 0..row {
          ending.districts[earlier] != d or any flag, pair in @pairs {
            pair.first == earlier
              and pair.second == row
              and flags.get(flag) == false
              and ending.joins(pair, @headcount)
          }
        }
    }
}

spec fn Headcount.allows(self, people: Int) -> Bool { @fewest <= people <= @most }

spec fn Ending.has_pieces(self, count: Int) -> Bool {
  @districts.size == count
    and (every d in @districts { 0 <= d < @gains.size })
    and every gain in @gains { gain >= 0 }
}

spec fn Ending.is_sole(self, row: Int) -> Bool {
  every other, d in @districts { other == row or @districts.get(row) != d }
}

// The two pieces end up together, with at least the people that it takes to link them.
spec fn Ending.joins(self, pair: Pair, headcount: Headcount) -> Bool {
  d = @districts.get(pair.first) else return false
  @districts.get(pair.second) == d
    and @gains.get(d) is some(gain)
    and gain >= Int(headcount.most) - pair.most
}

// What a district gets from the first `count` pieces.
spec fn Ending.share(self, amounts: [Int], district: Int, count: Int) -> Int {
  if count <= 0 { return 0 }
  @share(amounts, district, count - 1) + @share_of(amounts, district, count - 1)
}

spec fn Ending.share_of(self, amounts: [Int], district: Int, row: Int) -> Int {
  if @districts.get(row) == district { amounts.get(row) else 0 } else { 0 }
}

// Returns none if there are too many people beyond for any state of this shape.
pub fn Sieve.plan(shape: Shape, ahead: Outlook, headcount: Headcount) -> Sieve? {
  claim if result is none and headcount.beyond >= 0 and shape.districts_left <= max_districts {
    headcount.beyond > shape.districts_left * headcount.most
  }

  claim if result is some(sieve) {
    sieve.headcount == headcount
      and sieve.layout.shape.districts_left == shape.districts_left
      and sieve.follows(shape, ahead)
  }

  total = (
    u16(max(shape.districts_left * headcount.fewest - headcount.beyond, 0)),
    try u16.of(shape.districts_left * headcount.most - headcount.beyond),
  )

  gaps = gaps_between_pieces(shape, ahead)
  layout = Layout.of(narrowed(shape, gaps, headcount.most))
  pairs = pairs_of(layout, gaps, headcount.most)
  Sieve { layout, headcount, pieces: pieces_of(layout, pairs, ahead, headcount), pairs, total }
}

// Each piece has the outlook's gains, and each two that might be joined are a pair, with their gap.
spec fn Sieve.follows(self, shape: Shape, ahead: Outlook) -> Bool {
  gaps = gaps_between_pieces(shape, ahead)
  @layout.leaders == shape.leaders() and every a in 0..slot_count {
    if has_bit(@layout.leaders, a) {
      @pieces.get(@layout.row_of(a))?.gains == ahead.gains_of(shape.piece(a))
        and every b in a + 1..slot_count {
          if shape.is_valid()
              and has_bit(@layout.leaders, b)
              and not shape.is_apart(a, b)
              and gaps[a][b] <= @headcount.most {
            has_pair(@pairs, @layout, a, b, Int(@headcount.most) - gaps[a][b])
          }
        }
    }
  }
}

spec fn has_pair(pairs: [Pair], layout: Layout, a: Slot, b: Slot, most: Int) -> Bool {
  any pair in pairs {
    pair.first == layout.row_of(a) and pair.second == layout.row_of(b) and pair.most == most
  }
}

// Sets apart the pieces that are too far from each other to be joined in any state.
fn narrowed(shape: Shape, gaps: Gaps, most: u8) -> Shape {
  claim result.together == shape.together and result.districts_left == shape.districts_left
  claim if shape.is_valid() { is_narrowed(result, shape, gaps, most) }

  var found = shape
  leaders = shape.leaders()
  lanes.each(leaders, a => {
    invariant if shape.is_valid() { is_narrowed(found, shape, gaps, most) }

    lanes.each(leaders, b => {
      invariant if shape.is_valid() { is_narrowed(found, shape, gaps, most) }

      if a < b and gaps[a][b] > most {
        found.apart = lanes.with_pairs(found.apart, shape.piece(a), shape.piece(b))
      }
    })
  })

  found
}

spec fn is_narrowed(narrow: Shape, shape: Shape, gaps: Gaps, most: u8) -> Bool {
  every a in 0..slot_count {
    every b in a + 1..slot_count {
      if has_bit(shape.leaders(), a) and has_bit(shape.leaders(), b) and narrow.is_apart(a, b) {
        shape.is_apart(a, b) or gaps[a][b] > most
      }
    }
  }
}

// They're in the order of their flags.
fn pairs_of(layout: Layout, gaps: Gaps, most: u8) -> List<Pair> {
  claim every a in 0..slot_count {
    every b in 0..slot_count {
      if layout.has_flag(a, b) { has_pair(result, layout, a, b, Int(most) - gaps[a][b]) }
    }
  }

  layout.pairs().map(((a, b)) => Pair {
    first: layout.row_of(a),
    second: layout.row_of(b),
    most: most - gaps[a][b],
  })
}

fn pieces_of(layout: Layout, pairs: [Pair], ahead: Outlook, headcount: Headcount) -> List<Piece> {
  require pairs.size <= 32
  claim every row, piece in result { piece.is_planned(row, pairs, headcount) }
  claim every a in 0..slot_count {
    if has_bit(layout.leaders, a) {
      result.get(layout.row_of(a))?.gains == ahead.gains_of(layout.shape.piece(a))
    }
  }

  var pieces = List<Piece>()
  for leader in 0..slot_count {
    invariant leader == slot_count or pieces.size == layout.row_of(leader)

    if not lanes.has(layout.leaders, leader) { continue }
    gains = ahead.gains_of(layout.shape.piece(leader))
    pieces.push(Piece {
      flags: flags_of(pairs, pieces.size),
      gains,
      raises: raises_for(gains, headcount),
    })
  }

  pieces
}

fn flags_of(pairs: [Pair], row: Int) -> Flags {
  require pairs.size <= 32
  claim every flag, pair in pairs {
    has_bit32(result, flag) == (pair.first == row or pair.second == row)
  }

  var flags: Flags = 0
  for done, pair in pairs {
    is_in_it = pair.first == row or pair.second == row
    flags |= if is_in_it { Flags(1) <<% done } else { 0 }
  }

  flags
}

// A path between two pieces may go by way of others, but never between two that are apart.
fn gaps_between_pieces(shape: Shape, ahead: Outlook) -> Gaps {
  // So no gap is more than the sum of the hops on any such path.
  claim every a in 0..slot_count {
    every b in 0..slot_count {
      result[a][b] <= hop(shape, ahead, a, b)
        and every via in 0..slot_count { result[a][b] <= Int(result[a][via]) + result[via][b] }
    }
  }

  var gaps = ahead.gaps
  for a, edit row in gaps {
    for b in 0..slot_count { row[b] = hop(shape, ahead, a, b) }
  }

  for slot in 0..slot_count {
    invariant every a in 0..slot_count {
      every b in 0..slot_count {
        gaps[a][b] <= hop(shape, ahead, a, b)
          and every via in 0..slot { gaps[a][b] <= Int(gaps[a][via]) + gaps[via][b] }
      }
    }

    outlook.pass_through(edit gaps, slot, 0)
  }

  gaps
}

// Returns the fewest people that it takes to link two slots directly.
inline fn hop(shape: Shape, ahead: Outlook, a: Slot, b: Slot) -> u8 {
  if shape.is_apart(a, b) { 255 } else if shape.is_together(a, b) { 0 } else { ahead.gaps[a][b] }
}

fn raises_for(gains: Gains, headcount: Headcount) -> Raises {
  claim every room, raise in result { is_fair_raise(gains, headcount, room, raise) }

  var raises: Raises = [0; gain_limit + 1], last: Gains = 0
  for room in 0..gain_limit {
    invariant every gain in 0..gain_limit {
      has_bit(last, gain) == is_legal_gain(gains, headcount, room - 1, gain)
    }

    legal = legal_gains(gains, headcount, room)
    raises[room] = if legal == 0 {
      hopeless
    } else if legal == last {
      raises[room - 1] + 1
    } else {
      0
    }

    last = legal
  }

  raises
}

// Returns the gains that would make a legal district of a piece with this much room.
fn legal_gains(gains: Gains, headcount: Headcount, room: Size) -> Gains {
  require room < gain_limit
  claim every gain in 0..15 {
    has_bit(result, gain) == is_legal_gain(gains, headcount, room, gain)
  }

  least = min(max(room - (Int(headcount.most) - headcount.fewest), 0), gain_limit)
  gains & ((Gains(2) << room) - 1) & ~((Gains(1) << least) - 1)
}

// Sifts one block. A state is dropped by making its lane of `broken` anything but zero.
pub inline fn Sieve.apply(self, edit rows: [Row], edit broken: Row) {
  claim every k in 0..block_size { (old broken)[k] == 0 or broken[k] != 0 }

  // A state is only dropped if it has no ending, and otherwise it keeps just the ones that it had.
  claim every k in 0..block_size {
    every ending: Ending {
      if (old broken)[k] == 0 {
        @has_ending(@state_in(old rows, k), ending)
          == (broken[k] == 0 and @has_ending(@state_in(rows, k), ending))
      }
    }
  }

  count = @pieces.size
  @separate(rows[..count], edit rows[count..])
  @settle(edit rows[..count], rows[count..], edit broken)
  prove every k in 0..block_size {
    every ending: Ending {
      apart = @separated(@state_in(old rows, k))
      @has_ending(@state_in(old rows, k), ending)
        == (not @drops(apart) and @has_ending(@settled(apart), ending))
    }
  } by {
    sifting_keeps_endings(self, @state_in(old rows, k), ending)
  }
}

spec fn Sieve.state_in(self, rows: [Row], lane: Int) -> State {
  count = min(@pieces.size, rows.size)
  State.of(rows[..count], rows[count..], lane)
}

inline fn Sieve.separate(self, people: [Row], edit flags: [Row]) {
  claim every k in 0..block_size {
    State.of(people, flags, k) == @separated(State.of(people, old flags, k))
  }

  for done, pair in @pairs {
    invariant every k in 0..block_size {
      every flag in 0..32 {
        group.is_flagged(flags, flag, k)
          == (group.is_flagged(old flags, flag, k)
            or (flag < done and @pairs[flag].is_too_large(State.of(people, old flags, k).people)))
      }
    }

    flag_if_over(edit flags[done / 8], done % 8, people[pair.first], people[pair.second], pair.most)
  }
}

inline fn flag_if_over(edit flags: Row, flag: Slot, first: Row, second: Row, most: u8) {
  claim every k in 0..block_size {
    every i in 0..8 {
      has_bit(flags[k], i)
        == (has_bit((old flags)[k], i)
          or (i == flag and min(Int(first[k]) + second[k], 255) > most))
    }
  }

  bit = lanes.only(flag)
  for k in 0..block_size {
    flags[k] |= if first[k].saturating_add(second[k]) > most { bit } else { 0 }
  }
}

// What a block's pieces come to. A piece that's alone takes up a district, and can't share out the
// people it has to spare, so those aren't `useful`.
type Sums {
  alone: Row = [0; block_size],
  some_may_join: Row = [0; block_size],
  useful: [u16; block_size] = [0; block_size],
  total: [u16; block_size] = [0; block_size],
}

inline fn Sieve.settle(self, edit people: [Row], flags: [Row], edit broken: Row) {
  proved require people.size == @pieces.size
  claim every k in 0..block_size {
    state = State.of(old people, flags, k)
    State.of(people, flags, k) == @settled(state)
      and (broken[k] != 0) == ((old broken)[k] != 0 or @drops(state))
  }

  var sums = Sums {}
  for done, piece in @pieces {
    invariant every row in done..people.size { people[row] == (old people)[row] }
    invariant every k in 0..block_size {
      sums.are_of(self, State.of(old people, flags, k), k, done)
    }

    invariant every k in 0..block_size {
      every row in 0..done {
        people[row][k] == @settled(State.of(old people, flags, k)).people[row]
      }
    }

    invariant every k in 0..block_size {
      (broken[k] != 0)
        == ((old broken)[k] != 0
          or any row in 0..done { @raise(State.of(old people, flags, k), row) == hopeless })
    }

    may_join = group.any_clear(flags, piece.flags)
    prove every k in 0..block_size {
      (may_join[k] == 0) == @is_alone(State.of(old people, flags, k), done)
    }

    sums.settle(edit people[done], may_join, piece.raises, @headcount, edit broken)
  }

  (low, high) = @total
  districts = u8(@layout.shape.districts_left)
  sums.check(districts, low, high, edit broken)
}

// Raises one piece, and adds it in.
inline fn Sums.settle(
  edit self,
  edit row: Row,
  may_join: Row,
  raises: Raises,
  headcount: Headcount,
  edit broken: Row,
) {
  claim every k in 0..block_size {
    (people, is_alone) = (Int((old row)[k]), may_join[k] == 0)
    raise = if is_alone {
      Int(raises[max(min(headcount.most - people, gain_limit), 0)])
    } else {
      0
    }

    row[k] == min(people + raise, 255)
      and (broken[k] != 0) == ((old broken)[k] != 0 or raise == hopeless)
      and @alone[k] == (old @alone)[k] + Int(is_alone)
      and (@some_may_join[k] != 0) == ((old @some_may_join)[k] != 0 or not is_alone)
      and @useful[k]
        == (old @useful)[k] + (if is_alone { min(people, headcount.fewest) } else { people })
      and @total[k] == (old @total)[k] + row[k]
  }

  (fewest, most) = (headcount.fewest, headcount.most)
  var counted: Row = [0; block_size]
  for k in 0..block_size {
    room = min(most.saturating_sub(row[k]), gain_limit)
    found = raises[Int(room)]
    raise = if may_join[k] == 0 { found } else { 0 }
    broken[k] |= if raise == hopeless { 1 } else { 0 }
    counted[k] = if may_join[k] == 0 { min(row[k], fewest) } else { row[k] }
    row[k] = row[k].saturating_add(raise)
    @alone[k] += if may_join[k] == 0 { 1 } else { 0 }
    @some_may_join[k] |= may_join[k]
  }

  for k in 0..block_size { @useful[k] += counted[k] }
  for k in 0..block_size { @total[k] += row[k] }
}

inline fn Sums.check(self, districts: u8, low: u16, high: u16, edit broken: Row) {
  claim every k in 0..block_size {
    (broken[k] != 0)
      == ((old broken)[k] != 0
        or @alone[k] + Int(@some_may_join[k] != 0) > districts
        or @useful[k] < low
        or @total[k] > high)
  }

  for k in 0..block_size {
    broken[k] |= if @alone[k] + min(@some_may_join[k], 1) > districts { 1 } else { 0 }
  }

  for k in 0..block_size {
    broken[k] |= if (@useful[k] < low) | (@total[k] > high) { 1 } else { 0 }
  }
}
