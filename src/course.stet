// What the crowd and the contest both need to count seats along the route: a turn for each border,
// and the islands that no turn visits.
import ./atlas { Atlas }
import ./kingdom { Kingdom }
import ./lanes { Slot, Slots }
import ./route { Step, has_entered, occupant }

// A step's slots, with all those that are in use during it, and the Rose's and the Thistle's voters
// at each end of its border, in the kingdom's units. A kingdom that has any maps has no more of
// those in a parish than fit a byte.
pub data Turn {
  slots: [Slot; 2],
  entering: Slots,
  leaving: Slots,
  occupied: Slots,
  voters: [(u8, u8); 2],
}

pub fn turns_of(maps: Atlas) -> List<Turn> {
  spec steps = maps.diagram.steps()
  spec margins = margins_of(maps.kingdom)
  claim result.size == steps.size and every d, turn in result { turn.is_for(steps, d, margins) }

  var turns = List<Turn>(), staying: Slots = 0
  turns.reserve_exact(maps.diagram.levels.size)
  for depth, level in maps.diagram.levels {
    invariant turns.size == depth and every d, turn in turns { turn.is_for(steps, d, margins) }
    invariant every s in 0..8 {
      has_bit(staying, s) == (occupant(steps[..depth], s) is not none)
    }

    proof route.parishes_wait(steps, depth, depth)
    Step { border: (a, b), slots, entering, leaving } = level.step
    voters = [voters_in(maps.kingdom, a), voters_in(maps.kingdom, b)]
    occupied = staying | entering
    turns.push(Turn { slots: [slots.0, slots.1], entering, leaving, occupied, voters })
    staying = occupied & ~leaving
  }

  turns
}

fn voters_in(realm: Kingdom, number: Int) -> (u8, u8) {
  parish = realm.parishes[number]
  (u8(realm.units(parish.roses)), u8(realm.units(parish.thistles)))
}

// A parish with no borders is a district in every map.
pub fn island_seats(maps: Atlas) -> u8 {
  spec steps = maps.diagram.steps()
  spec margins = margins_of(maps.kingdom)
  claim result == islands_won(steps, margins, margins.size)

  var is_won = maps.kingdom.parishes.map(parish => parish.roses > parish.thistles)
  for depth, level in maps.diagram.levels {
    invariant every p in 0..is_won.size {
      is_won[p] == (margins[p] > 0 and not has_entered(steps[..depth], p))
    }

    (a, b) = level.step.border
    (is_won[a], is_won[b]) = (false, false)
  }

  u8(is_won.count(won => won))
}

// These are the kingdom's turns, and the seats that the Rose wins on parishes with no borders.
pub spec fn is_course(maps: Atlas, turns: [Turn], islands: Int) -> Bool {
  (steps, margins) = (maps.diagram.steps(), margins_of(maps.kingdom))
  turns.size == steps.size
    and islands == islands_won(steps, margins, margins.size)
    and every d, turn in turns { turn.is_for(steps, d, margins) }
}

pub spec fn margins_of(realm: Kingdom) -> [Int] {
  realm.parishes.map(parish => realm.units(parish.roses) - realm.units(parish.thistles))
}

// How many of the first `count` parishes have no borders, and are won by the Rose.
pub spec fn islands_won(steps: [Step], margins: [Int], count: Int) -> Int {
  if count <= 0 or count > margins.size { return 0 }
  islands_won(steps, margins, count - 1)
    + Int(margins[count - 1] > 0 and not has_entered(steps, count - 1))
}

pub spec fn Turn.margin(self, end: Int) -> Int {
  if 0 <= end < 2 { Int(@voters[end].0) - Int(@voters[end].1) } else { 0 }
}

pub spec fn Turn.is_for(self, steps: [Step], depth: Int, margins: [Int]) -> Bool {
  step = steps.get(depth) else return false
  @slots[0] == step.slots.0
    and @slots[1] == step.slots.1
    and @entering == step.entering
    and @leaving == step.leaving
    and margins.get(step.border.0) == @margin(0)
    and margins.get(step.border.1) == @margin(1)
    and every s in 0..8 {
      has_bit(@occupied, s) == (has_bit(@entering, s) or occupant(steps[..depth], s) is not none)
    }
}
