// How the Rose stands in one map that's partly decided, in exact numbers. It's for the claims about
// crowd's tallies and the contest's standings, and none of it is built into the program.
import ./course { Turn }
import ./diagram { Diagram }
import ./lanes { Slot, Slots }
import ./numbering

// One end of a border.
pub type End = Int where 0 <= it < 2

// Each slot has the set of slots in its piece, and some of that piece's margin, which is the Rose's
// voters less the Thistle's. `won` counts the finished districts that the Rose has won.
pub spec data Reckoning { pieces: [u8; 8], margins: [Int; 8], won: Int }

pub spec fn by_slot<T: Exact>(item: fn(Slot) -> T) -> [T; 8] {
  [item(0), item(1), item(2), item(3), item(4), item(5), item(6), item(7)]
}

pub spec fn Reckoning.piece(self, slot: Int) -> u8 {
  if 0 <= slot < 8 { @pieces[slot] } else { 0 }
}

pub spec fn Reckoning.margin(self, slot: Int) -> Int {
  if 0 <= slot < 8 { @margins[slot] } else { 0 }
}

// The next three say what each part of a turn does.
pub spec fn Reckoning.has_entered(self, before: Reckoning, slot: Slot, margin: Int) -> Bool {
  @won == before.won and every s in 0..8 {
    @piece(s) == (if s == slot { lanes.only(slot) } else { before.piece(s) })
      and @margin(s) == if s == slot { margin } else { before.margin(s) }
  }
}

pub spec fn Reckoning.has_joined(
  self,
  before: Reckoning,
  ends: [Slot; 2],
  joins: Bool,
  occupied: Slots,
) -> Bool {
  merged = if joins { before.piece(ends[0]) | before.piece(ends[1]) } else { 0 }
  @won == before.won and every s in 0..8 {
    @margin(s) == before.margin(s)
      and @piece(s)
        == if has_bit(occupied, s) { grown(before.piece(s), merged) } else { before.piece(s) }
  }
}

pub spec fn grown(piece: u8, merged: u8) -> u8 {
  if piece & merged == 0 { piece } else { piece | merged }
}

pub spec fn Reckoning.has_left(self, before: Reckoning, slot: Slot, staying: Slots) -> Bool {
  (heirs, margin) = (before.piece(slot) & staying, before.margin(slot))
  @won == before.won + Int(heirs == 0 and margin > 0) and every s in 0..8 {
    if has_bit(staying, s) {
      @piece(s) == before.piece(s) & staying
        and @margin(s) == before.margin(s) + if s == heirs.trailing_zeros() { margin } else { 0 }
    }
  }
}

// The contest takes a turn in these ways, which keep a piece's whole margin in its first slot.
pub spec fn Reckoning.entered(self, turn: Turn, end: End) -> Reckoning {
  slot = turn.slots[end]
  if not has_bit(turn.entering, slot) { return self }
  var next = self
  next.pieces[slot] = lanes.only(slot)
  next.margins[slot] = Int(turn.voters[end].0) - Int(turn.voters[end].1)
  next
}

pub spec fn Reckoning.joined(self, a: Slot, b: Slot) -> Reckoning {
  (first, second) = (@pieces[a].trailing_zeros(), @pieces[b].trailing_zeros())
  Reckoning {
    ..@handed(max(first, second), min(first, second)),
    pieces: by_slot(s => grown(@pieces[s], @pieces[a] | @pieces[b])),
  }
}

pub spec fn Reckoning.left(self, slot: Slot, staying: Slots) -> Reckoning {
  heirs = @pieces[slot] & staying
  var next = @handed(slot, heirs.trailing_zeros())
  next.won += Int(heirs == 0 and @margins[slot] > 0)
  next.margins[slot] = 0
  next.pieces = by_slot(s => @pieces[s] & staying)
  next.pieces[slot] = 0
  next
}

pub proof fn left_has_left(before: Reckoning, slot: Slot, staying: Slots) {
  claim has_bit(staying, slot) or before.left(slot, staying).has_left(before, slot, staying)
}

pub spec fn Reckoning.handed(self, from: Int, to: Int) -> Reckoning {
  if from == to or not (0 <= from < 8 and 0 <= to < 8) { return self }
  var next = self
  next.margins[to] += @margins[from]
  next.margins[from] = 0
  next
}

pub spec fn Reckoning.after(self, turn: Turn, joins: Bool) -> Reckoning {
  opaque
  [a, b] = turn.slots
  var next = @entered(turn, 0).entered(turn, 1)
  if joins { next = next.joined(a, b) }
  if has_bit(turn.leaving, a) { next = next.left(a, turn.occupied & ~lanes.only(a)) }
  if has_bit(turn.leaving, b) { next = next.left(b, turn.occupied & ~turn.leaving) }
  next
}

// How the map with this number stands after its first turns.
pub spec fn of_map(maps: Diagram, turns: [Turn], islands: Int, rank: Int, depth: Int) -> Reckoning {
  if not (0 < depth <= turns.size) {
    return Reckoning { pieces: [0; 8], margins: [0; 8], won: islands }
  }

  of_map(maps, turns, islands, rank, depth - 1)
    .after(turns[depth - 1], numbering.joins(maps, rank, depth - 1))
}

// It has a seat in hand for each slot in which it's behind.
pub spec fn Reckoning.covers(self, other: Reckoning) -> Bool {
  opaque
  @pieces == other.pieces and @won - @behind(other, 8) >= other.won
}

pub spec fn Reckoning.behind(self, other: Reckoning, slots: Int) -> Int {
  claim result >= 0

  if slots <= 0 { return 0 }
  @behind(other, slots - 1) + Int(@margin(slots - 1) < other.margin(slots - 1))
}

proof fn behind_is(a: Reckoning, b: Reckoning) {
  about a.behind(b, 8)
  claim a.behind(b, 8)
    == Int(a.margins[0] < b.margins[0])
      + Int(a.margins[1] < b.margins[1])
      + Int(a.margins[2] < b.margins[2])
      + Int(a.margins[3] < b.margins[3])
      + Int(a.margins[4] < b.margins[4])
      + Int(a.margins[5] < b.margins[5])
      + Int(a.margins[6] < b.margins[6])
      + Int(a.margins[7] < b.margins[7])
}

pub proof fn covers_by_way_of(a: Reckoning, b: Reckoning, c: Reckoning) {
  about a.covers(b), b.covers(c)
  claim if a.covers(b) and b.covers(c) { a.covers(c) }
}

// So a map that's covered can never come to win more seats.
pub proof fn cover_lasts(ours: Reckoning, theirs: Reckoning, turn: Turn, joins: Bool) {
  require ours.covers(theirs)
  claim ours.after(turn, joins).covers(theirs.after(turn, joins))

  [a, b] = turn.slots
  (x, y) = (ours.entered(turn, 0).entered(turn, 1), theirs.entered(turn, 0).entered(turn, 1))
  cover_survives_joining(x, y, a, b)
  (joined_x, joined_y) = if joins { (x.joined(a, b), y.joined(a, b)) } else { (x, y) }
  (others, staying) = (turn.occupied & ~lanes.only(a), turn.occupied & ~turn.leaving)
  cover_survives_leaving(joined_x, joined_y, b, staying)
  cover_survives_leaving(joined_x.left(a, others), joined_y.left(a, others), b, staying)
}

proof fn cover_survives_handing(x: Reckoning, y: Reckoning, from: Int, to: Int) {
  require x.covers(y)
  claim x.handed(from, to).covers(y.handed(from, to))
}

proof fn cover_survives_joining(x: Reckoning, y: Reckoning, a: Slot, b: Slot) {
  require x.covers(y)
  claim x.joined(a, b).covers(y.joined(a, b))

  (first, second) = (x.pieces[a].trailing_zeros(), x.pieces[b].trailing_zeros())
  cover_survives_handing(x, y, max(first, second), min(first, second))
}

proof fn cover_survives_leaving(x: Reckoning, y: Reckoning, slot: Slot, staying: Slots) {
  require x.covers(y)
  claim x.left(slot, staying).covers(y.left(slot, staying))

  cover_survives_handing(x, y, slot, (x.pieces[slot] & staying).trailing_zeros())
}
