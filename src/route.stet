// Gives the parishes their slots, for one order of the borders. sweep.stet chooses that order.
//
// The frontier is the parishes that have some of their borders decided, but not all. Each holds one
// slot for as long as it's there.
import ./kingdom { Border, Kingdom }
import ./lanes { Slot, Slots }

// The decision on one border, whose parishes are in `slots`. Those in `entering` have had no border
// decided yet, and those in `leaving` have no other left.
pub data Step { border: Border, slots: (Slot, Slot), entering: Slots, leaving: Slots }

// Returns the border's two parishes, each with its slot.
pub fn Step.ends(self) -> [(Int, Slot); 2] { [(@border.0, @slots.0), (@border.1, @slots.1)] }

// The parish that's in a slot once these steps have been taken.
pub spec fn occupant(steps: [Step], slot: Int) -> Int? {
  claim if result is some(parish) { has_entered(steps, parish) }

  step = steps.last() else return none
  if has_bit(step.leaving, slot) { return none }
  if slot == step.slots.0 { return step.border.0 }
  if slot == step.slots.1 { return step.border.1 }
  occupant(steps[..steps.size - 1], slot)
}

// The parish that's in a slot while this step is being taken.
pub spec fn Step.occupant(self, earlier: [Step], slot: Int) -> Int? {
  if slot == @slots.0 {
    @border.0
  } else if slot == @slots.1 {
    @border.1
  } else {
    occupant(earlier, slot)
  }
}

pub spec fn Step.is_between(self, a: Int, b: Int) -> Bool {
  (@border.0 == a and @border.1 == b) or (@border.0 == b and @border.1 == a)
}

pub spec fn has_entered(steps: [Step], parish: Int) -> Bool {
  any step in steps { step.border.0 == parish or step.border.1 == parish }
}

// A parish enters a free slot at its first border, and is still there for each of its others.
pub spec fn Step.follows(self, earlier: [Step]) -> Bool {
  @border.0 != @border.1
    and @slots.0 != @slots.1
    and is_seated(earlier, @border.0, @slots.0, has_bit(@entering, @slots.0))
    and is_seated(earlier, @border.1, @slots.1, has_bit(@entering, @slots.1))
    and every slot in 0..8 {
      slot == @slots.0
        or slot == @slots.1
        or not (has_bit(@entering, slot) or has_bit(@leaving, slot))
    }
}

spec fn is_seated(earlier: [Step], parish: Int, slot: Int, is_entering: Bool) -> Bool {
  if not is_entering {
    return occupant(earlier, slot) is some(there) and there == parish
  }

  occupant(earlier, slot) is none and not has_entered(earlier, parish)
}

// No two parishes are ever in the same slot, and none is left there at the end.
pub spec fn is_valid(steps: [Step]) -> Bool {
  opaque
  (every i in 0..steps.size { steps[i].follows(steps[..i]) })
    and every slot in 0..8 { occupant(steps, slot) is none }
}

// A parish that has entered is on the frontier for as long as a later step needs it.
pub proof fn parishes_wait(steps: [Step], depth: Int, later: Int) {
  require is_valid(steps), 0 <= depth <= later < steps.size
  claim steps[later].follows(steps[..later])
  claim if has_entered(steps[..depth], steps[later].border.0) {
    occupant(steps[..depth], steps[later].slots.0) == steps[later].border.0
  }

  claim if has_entered(steps[..depth], steps[later].border.1) {
    occupant(steps[..depth], steps[later].slots.1) == steps[later].border.1
  }

  occupant_was_there(steps, depth, later, steps[later].slots.0)
  occupant_was_there(steps, depth, later, steps[later].slots.1)
}

pub proof fn parishes_have_one_slot(steps: [Step], depth: Int) {
  require is_valid(steps), 0 <= depth < steps.size
  decreases depth
  claim steps[depth].slots.0 != steps[depth].slots.1
  claim every a in 0..8 {
    every b in 0..8 {
      parish = steps[depth].occupant(steps[..depth], a)
      a == b or parish is none or parish != steps[depth].occupant(steps[..depth], b)
    }
  }

  if depth > 0 {
    parishes_have_one_slot(steps, depth - 1)
    prove every slot in 0..8 {
      parish = occupant(steps[..depth], slot)
      parish is none or parish == steps[depth - 1].occupant(steps[..depth - 1], slot)
    }
  }
}

proof fn occupant_was_there(steps: [Step], depth: Int, later: Int, slot: Int) {
  require is_valid(steps), 0 <= depth <= later <= steps.size
  decreases later
  claim if occupant(steps[..later], slot) is some(parish) and has_entered(steps[..depth], parish) {
    occupant(steps[..depth], slot) == parish
  }

  if depth < later { occupant_was_there(steps, depth, later - 1, slot) }
}

// The steps decide each of the kingdom's borders just once.
pub spec fn is_route_of(steps: [Step], realm: Kingdom) -> Bool {
  is_valid(steps)
    and is_permutation(steps.map(step => step.border), realm.borders)
    and every step in steps {
      0 <= step.border.0 < realm.parishes.size and 0 <= step.border.1 < realm.parishes.size
    }
}

// The most borders that a stage has.
pub const max_stage = 6

// Some steps in a row, in which parishes only enter at the first. That's usually one parish's
// borders with those before it. `end` counts the route's steps up to the end of the stage.
pub data Stage { steps: [Step], end: Size, entering: Slots, leaving: Slots }

pub fn stages(steps: [Step]) -> List<Stage> {
  var found = List<Stage>(), start = 0, leaving: Slots = 0
  for i, step in steps {
    leaving |= step.leaving
    end = i + 1
    if end < steps.size and steps[end].entering == 0 and end - start < max_stage { continue }
    found.push(Stage { steps: steps[start..end], end, entering: steps[start].entering, leaving })
    (start, leaving) = (end, 0)
  }

  found
}

// `cost` is a rough guess at the number of states, for comparing one route with another.
pub data Route { steps: List<Step>, cost: Int }

const growth_per_parish = 5

// Returns the route that takes the borders in this order, or none if it runs out of slots.
pub fn along(parish_count: Size, borders: [Border]) -> Route? {
  claim if result is some(found) {
    is_valid(found.steps)
      and found.steps.map(step => step.border) == borders
      and every border in borders {
        0 <= border.0 < parish_count and 0 <= border.1 < parish_count
      }
  }

  var undecided = List.filled(parish_count, 0), slot_of = List<Slot?>.filled(parish_count, none)
  for done, (a, b) in borders {
    invariant every border in borders[..done] {
      border.0 != border.1 and 0 <= border.0 < parish_count and 0 <= border.1 < parish_count
    }

    if a == b { panic("no parish borders itself") }
    undecided[a] += 1
    undecided[b] += 1
  }

  var route = Route { steps: [], cost: 0 }, taken: Slots = 0
  for done, (a, b) in borders {
    invariant route.steps.size == done and every i in 0..done {
      route.steps[i].border == borders[i] and route.steps[i].follows(route.steps[..i])
    }

    invariant every p in 0..parish_count { undecided[p] == borders_of(borders[done..], p) }

    prove every p in 0..parish_count {
      undecided[p] == borders_of(borders[done + 1..], p) + Int(p == a or p == b)
    }

    step = try next_step(route.steps, (a, b), edit undecided, edit slot_of, edit taken)
    route.steps.push(step)
    route.cost += Int(growth_per_parish).pow(taken.count_ones())
  }

  route
}

spec fn borders_of(borders: [Border], parish: Int) -> Int {
  claim result >= 0

  borders.count(border => border.0 == parish or border.1 == parish)
}

// A parish is in its slot for as long as it has any undecided borders.
spec fn is_seating(steps: [Step], undecided: [Int], slot_of: [Slot?], taken: Slots) -> Bool {
  undecided.size == slot_of.size
    and (every slot in 0..8 {
      has_bit(taken, slot) == (occupant(steps, slot) is not none)
        and if occupant(steps, slot) is some(p) {
          0 <= p < slot_of.size and slot_of[p] is some(own) and own == slot and undecided[p] > 0
        }
    })
    and every p in 0..slot_of.size {
      if slot_of[p] is some(slot) {
        undecided[p] <= 0 or (occupant(steps, slot) is some(there) and there == p)
      } else {
        not has_entered(steps, p)
      }
    }
}

// Returns none if there's no slot for a parish that has to enter.
inline fn next_step(
  _earlier: [Step],
  border: Border,
  edit undecided: [Int],
  edit slot_of: [Slot?],
  edit taken: Slots,
) -> Step? {
  proved require is_seating(_earlier, undecided, slot_of, taken), border.0 != border.1
  proved require (undecided.get(border.0) else 0) > 0, (undecided.get(border.1) else 0) > 0
  claim if result is some(step) {
    step.border == border
      and step.follows(_earlier)
      and is_seating(_earlier + [step], undecided, slot_of, taken)
      and every p in 0..undecided.size {
        undecided[p] == (old undecided)[p] - Int(p == border.0 or p == border.1)
      }
  }

  (a, b) = border
  before = taken
  slots = (try seat(edit slot_of[a], edit taken), try seat(edit slot_of[b], edit taken))
  undecided[a] -= 1
  undecided[b] -= 1
  leaving = lanes.only_if(slots.0, undecided[a] == 0) | lanes.only_if(slots.1, undecided[b] == 0)
  step = Step { border, slots, entering: taken & ~before, leaving }

  taken &= ~leaving
  step
}

// Returns a parish's slot, which is the first free one if it has none yet.
inline fn seat(edit own: Slot?, edit taken: Slots) -> Slot? {
  claim if result is some(slot) {
    own == slot
      and (if old own is none { not has_bit(old taken, slot) } else { old own == slot })
      and every s in 0..8 { has_bit(taken, s) == (s == slot or has_bit(old taken, s)) }
  }

  slot = own else try Slot.of((~taken).trailing_zeros())
  own = slot
  taken |= lanes.only(slot)
  slot
}
