// Chooses the order in which the borders are decided.
//
// The frontier is the parishes that have some of their borders decided, but not all. Each holds one
// slot for as long as it's there. One more parish on the frontier means about five times as many
// states, so the order matters more than anything else does.
import ./kingdom { Border, Kingdom }
import ./lanes { Slot, Slots }

// The decision on one border, whose parishes are in `slots`. Those in `entering` have had no border
// decided yet, and those in `leaving` have no other left.
pub data Step { border: Border, slots: (Slot, Slot), entering: Slots, leaving: Slots }

// Returns the border's two parishes, each with its slot.
pub fn Step.ends(self) -> [(Int, Slot); 2] { [(@border.0, @slots.0), (@border.1, @slots.1)] }

// The most borders that a stage has.
pub const max_stage = 6

// Some steps in a row, in which parishes only enter at the first. That's usually one parish's
// borders with those before it.
pub data Stage { steps: [Step], entering: Slots, leaving: Slots }

pub fn stages(steps: [Step]) -> List<Stage> {
  var found = List<Stage>(), start = 0, leaving: Slots = 0
  for i, step in steps {
    leaving |= step.leaving
    end = i + 1
    if end < steps.size and steps[end].entering == 0 and end - start < max_stage { continue }
    found.push(Stage { steps: steps[start..end], entering: steps[start].entering, leaving })
    (start, leaving) = (end, 0)
  }

  found
}

// `cost` is a rough guess at the number of states, for comparing one route with another.
pub data Route { steps: List<Step>, cost: Int }

const growth_per_parish = 5

// Returns the route that takes the borders in this order, or none if it runs out of slots.
pub fn along(parish_count: Size, borders: [Border]) -> Route? {
  var undecided = List.filled(parish_count, 0), slot_of = List<Slot?>.filled(parish_count, none)
  for (a, b) in borders {
    undecided[a] += 1
    undecided[b] += 1
  }

  var route = Route { steps: [], cost: 0 }, taken: Slots = 0
  for (a, b) in borders {
    var slots: [Slot; 2] = [0, 0], entering: Slots = 0, leaving: Slots = 0
    for end, parish in [a, b] {
      slots[end] = slot_of[parish] else try Slot.of((~taken).trailing_zeros())
      bit = lanes.only(slots[end])
      if slot_of[parish] is none { entering |= bit }
      slot_of[parish] = slots[end]
      taken |= bit
      undecided[parish] -= 1
      if undecided[parish] == 0 { leaving |= bit }
    }

    taken &= ~leaving
    route.steps.push(Step { border: (a, b), slots: (slots[0], slots[1]), entering, leaving })
    route.cost += Int(growth_per_parish).pow(taken.count_ones())
  }

  route
}

// Sweeps a line over the kingdom in many ways, and returns the cheapest route that fits.
pub fn choose(kingdom: Kingdom) -> Route? {
  var best: Route? = none
  keep_cheaper(edit best, sweep(kingdom, parish => (parish.row, parish.left)))
  keep_cheaper(edit best, sweep(kingdom, parish => (parish.row, -parish.left)))

  // From the west, a line meets a parish at its west wall, its middle or its east wall. The slant
  // is how many columns the line leans by in each row.
  for slant in -6..=6 {
    for weight in 0..=2 {
      keep_cheaper(edit best, sweep(kingdom, parish => {
        (weight * parish.left + (2 - weight) * parish.right + 2 * slant * parish.row, parish.row)
      }))
    }
  }

  best
}

fn keep_cheaper(edit best: Route?, take other: Route?) {
  cost = other?.cost else return
  if best?.cost is some(lowest) and lowest <= cost { return }
  best = other
}

// Visits the parishes in the order of their keys, and decides each one's borders with those before.
fn sweep(realm: Kingdom, key: fn(kingdom.Parish) -> (Int, Int)) -> Route? {
  count = realm.parishes.size
  var turns = List.filled(count, 0)
  for turn, number in List.filled_by(count, i => i).sorted_by(i => key(realm.parishes[i])) {
    turns[number] = turn
  }

  along(
    count,
    realm.borders.sorted_by(((a, b)) => (max(turns[a], turns[b]), min(turns[a], turns[b]))),
  )
}
