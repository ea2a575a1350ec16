// How the Rose stands in one map whose borders have been decided as far as some level. This is
// crowd's tally for a single map, in a form that lets two maps be compared.
import ./course { Turn }
import ./lanes { Slot, Slots, slot_count }
import ./reckoning { End, Reckoning, by_slot }

// For each slot, the set of slots in its piece. That's empty if the slot is.
pub type Pieces = [Slots; slot_count]

// `seats` counts the finished districts that the Rose has won. A piece's first slot has its margin,
// which is the Rose's voters less the Thistle's. `rank` is the number of the first map that begins
// in this way.
pub data Standing { seats: u8, margins: [i16; slot_count] = [0; slot_count], rank: Int = 0 }

pub spec fn Standing.on(self, pieces: Pieces) -> Reckoning {
  Reckoning { pieces, margins: by_slot(s => Int(@margins[s])), won: @seats }
}

// Whether this is sure to win as many seats as `other`, if they have the same pieces and go on in
// the same way. Each piece in which it's behind can cost it one seat at most.
pub inline fn Standing.covers(self, other: Standing) -> Bool {
  claim every pieces: Pieces { result == @on(pieces).covers(other.on(pieces)) }

  var behind = 0
  for slot in 0..slot_count {
    invariant every pieces: Pieces { behind == @on(pieces).behind(other.on(pieces), slot) }

    behind += Int(@margins[slot] < other.margins[slot])
  }

  Int(@seats) - behind >= other.seats
}

// Decides one border, for some maps that have the same pieces.
pub inline fn take_turn(edit pieces: Pieces, edit standings: [Standing], turn: Turn, joins: Bool) {
  claim every i, now in standings {
    now.on(pieces) == (old standings)[i].on(old pieces).after(turn, joins)
  }

  [a, b] = turn.slots
  enter(edit pieces, edit standings, turn, 0)
  enter(edit pieces, edit standings, turn, 1)
  if joins { join(edit pieces, edit standings, a, b) }
  if lanes.has(turn.leaving, a) {
    leave(edit pieces, edit standings, a, turn.occupied & ~lanes.only(a))
  }

  if lanes.has(turn.leaving, b) {
    leave(edit pieces, edit standings, b, turn.occupied & ~turn.leaving)
  }
}

inline fn enter(edit pieces: Pieces, edit standings: [Standing], turn: Turn, end: End) {
  claim every i, now in standings {
    now.on(pieces) == (old standings)[i].on(old pieces).entered(turn, end)
  }

  (slot, (roses, thistles)) = (turn.slots[end], turn.voters[end])
  if not lanes.has(turn.entering, slot) { return }
  pieces[slot] = lanes.only(slot)
  for edit standing in standings { standing.margins[slot] = i16(roses) - i16(thistles) }
}

inline fn join(edit pieces: Pieces, edit standings: [Standing], a: Slot, b: Slot) {
  claim every i, now in standings {
    now.on(pieces) == (old standings)[i].on(old pieces).joined(a, b)
  }

  (first, second) = (pieces[a].trailing_zeros(), pieces[b].trailing_zeros())
  merged = pieces[a] | pieces[b]
  for edit piece in pieces {
    piece |= if piece & merged == 0 { 0 } else { merged }
  }

  if first != second {
    hand_over(edit standings, max(first, second), min(first, second))
  }
}

// A piece whose last parish leaves the frontier is a finished district.
inline fn leave(edit pieces: Pieces, edit standings: [Standing], slot: Slot, staying: Slots) {
  claim every i, now in standings {
    now.on(pieces) == (old standings)[i].on(old pieces).left(slot, staying)
  }

  heirs = pieces[slot] & staying
  for edit piece in pieces { piece &= staying }
  pieces[slot] = 0
  if heirs != 0 {
    return hand_over(edit standings, slot, heirs.trailing_zeros())
  }

  for edit standing in standings {
    standing.seats += u8(Int(standing.margins[slot] > 0))
    standing.margins[slot] = 0
  }
}

inline fn hand_over(edit standings: [Standing], from: Slot, to: Slot) {
  for edit standing in standings {
    standing.margins[to] += standing.margins[from]
    standing.margins[from] = 0
  }
}
