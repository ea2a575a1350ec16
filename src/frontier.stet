// All that the undecided borders need to know about the decided ones.
//
// Each border is either joined, so that it lies inside a district, or cut. The joins so far have
// gathered the frontier's parishes into *pieces*. A state is a Shape, which says how the frontier
// is connected, and one more word, which has the population of each slot's piece. Unused slots are
// all zeros and pieces have no names, so equal states have equal bits.
//
// Millions of states share a few thousand shapes. So a decision is worked out once for each shape,
// as a Move, which then takes a few instructions for each state.
import ./lanes { Slot, Slots, slot_count }
import ./route { Step }

pub data Shape {
  // Lane i has the slots that are in the same piece as slot i, including i.
  together: u64 = 0,

  // Lane i has the slots whose pieces have a cut border with slot i's piece, and so can never join
  // it. Without this, a district could have a cut inside it, and its map would be counted twice.
  apart: u64 = 0,

  // The districts that are still growing or haven't begun.
  districts_left: Int,
}

pub type Decision = cut | join

// What one step does to the populations, whichever way it's decided. `arriving` has the people of
// the parishes that enter, in their lanes, and `beyond` counts those who have yet to arrive.
pub data Census { arriving: u64, beyond: Int, fewest: Int, most: u8 }

// What one decision does to the populations of the states that have one shape.
pub type Move {
  arriving: u64,
  slots: (Slot, Slot),

  // The lanes of the two pieces that become one, if any do.
  merged: u64,
  most: u8,

  // The fewest people that each end's piece may have, which is 0 unless its district is finished.
  fewest: (Int, Int),

  // The lanes that stay on the frontier, and among those, one lane for each piece.
  kept: u64,
  leaders: u64,

  // The pieces must hold this many people in all, or those beyond can't make up the districts.
  total: (Int, Int),
}

// Returns none if the decision breaks a rule, whatever the populations are.
pub fn Shape.after(self, step: Step, decision: Decision, census: Census) -> (Shape, Move)? {
  (a, b) = step.slots
  var next = self, merged: Slots = 0
  next.together |= lanes.mask(step.entering) & lanes.diagonal
  (piece_a, piece_b) = (lanes.get(next.together, a), lanes.get(next.together, b))
  match decision {
    :cut if piece_a == piece_b => return none
    :cut => next.apart |= lanes.pairs(piece_a, piece_b)
    :join if lanes.has(lanes.get(@apart, a), b) => return none
    :join if piece_a == piece_b => {}
    :join => {
      merged = piece_a | piece_b
      next.together |= lanes.pairs(merged, merged)
      next.apart |= lanes.pairs(merged, lanes.get(@apart, a) | lanes.get(@apart, b))
    }
  }

  finishes_a = lanes.has(step.leaving, a) and next.vacate(a)
  finishes_b = lanes.has(step.leaving, b) and next.vacate(b)
  left = next.districts_left
  if left < next.districts_needed() { return none }

  move = Move {
    arriving: census.arriving,
    slots: step.slots,
    merged: lanes.mask(merged),
    most: census.most,
    fewest: (
      if finishes_a { census.fewest } else { 0 },
      if finishes_b { census.fewest } else { 0 },
    ),
    kept: lanes.mask(~step.leaving),
    leaders: lanes.mask(next.leaders()),
    total: (left * census.fewest - census.beyond, left * census.most - census.beyond),
  }

  (next, move)
}

// Takes a parish off the frontier. If it was the last of its piece, nothing more can join that
// piece, so it's a finished district, and this returns true.
fn Shape.vacate(edit self, slot: Slot) -> Bool {
  was_last = lanes.get(@together, slot) == lanes.only(slot)
  if was_last { @districts_left -= 1 }
  others = ~lanes.pairs(lanes.only(slot), 0xff)
  @together &= others
  @apart &= others
  was_last
}

// Returns a lower bound on how many districts the frontier's pieces will end up in.
fn Shape.districts_needed(self) -> Int {
  if @apart != 0 { 2 } else if @together != 0 { 1 } else { 0 }
}

// Returns the first slot of each piece.
fn Shape.leaders(self) -> Slots {
  var found: Slots = 0
  for slot in 0..slot_count {
    if lanes.get(@together, slot).trailing_zeros() == slot { found |= lanes.only(slot) }
  }

  found
}

// Returns the populations after this move, or none if they rule out every legal map.
pub inline fn Move.apply(self, before: u64) -> u64? {
  (a, b) = @slots
  var people = before | @arriving
  if @merged != 0 {
    sum = Int(lanes.get(people, a)) + Int(lanes.get(people, b))
    if sum > @most { return none }
    people = (people & ~@merged) | (lanes.repeated(u8(sum)) & @merged)
  }

  if lanes.get(people, a) < @fewest.0 or lanes.get(people, b) < @fewest.1 { return none }
  if not (@total.0 <= lanes.sum(people & @leaders) <= @total.1) { return none }
  people & @kept
}
