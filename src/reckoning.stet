// How the Rose stands in one map that's partly decided, in exact numbers. It's for the claims about
// crowd's tallies and the contest's standings, and none of it is built into the program.
import ./lanes { Slot, Slots }

// Each slot has the set of slots in its piece, and some of that piece's margin, which is the Rose's
// voters less the Thistle's. `won` counts the finished districts that the Rose has won.
pub spec data Reckoning { pieces: [u8; 8], margins: [Int; 8], won: Int }

pub spec fn Reckoning.piece(self, slot: Int) -> u8 {
  if 0 <= slot < 8 { @pieces[slot] } else { 0 }
}

pub spec fn Reckoning.margin(self, slot: Int) -> Int {
  if 0 <= slot < 8 { @margins[slot] } else { 0 }
}

// The next three say what each part of a turn does.
pub spec fn Reckoning.has_entered(self, before: Reckoning, slot: Slot, margin: Int) -> Bool {
  @won == before.won and every s in 0..8 {
    @piece(s) == (if s == slot { lanes.only(slot) } else { before.piece(s) })
      and @margin(s) == if s == slot { margin } else { before.margin(s) }
  }
}

pub spec fn Reckoning.has_joined(
  self,
  before: Reckoning,
  ends: [Slot; 2],
  joins: Bool,
  occupied: Slots,
) -> Bool {
  merged = if joins { before.piece(ends[0]) | before.piece(ends[1]) } else { 0 }
  @won == before.won and every s in 0..8 {
    @margin(s) == before.margin(s)
      and @piece(s)
        == if has_bit(occupied, s) { grown(before.piece(s), merged) } else { before.piece(s) }
  }
}

pub spec fn grown(piece: u8, merged: u8) -> u8 {
  if piece & merged == 0 { piece } else { piece | merged }
}

pub spec fn Reckoning.has_left(self, before: Reckoning, slot: Slot, staying: Slots) -> Bool {
  (heirs, margin) = (before.piece(slot) & staying, before.margin(slot))
  @won == before.won + Int(heirs == 0 and margin > 0) and every s in 0..8 {
    if has_bit(staying, s) {
      @piece(s) == before.piece(s) & staying
        and @margin(s) == before.margin(s) + if s == heirs.trailing_zeros() { margin } else { 0 }
    }
  }
}
