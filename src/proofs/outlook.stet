// Why an outlook rules out nothing that's possible.
part of outlook

// The view while a step is being taken, with both of its parishes on the frontier.
spec fn View.during(realm: Kingdom, steps: [Step], depth: Int) -> View {
  step = steps.get(depth) else return View.at(realm, steps, depth)
  View {
    ..View.at(realm, steps, depth),
    seated: range_list(0, 8).map(slot => step.occupant(steps[..depth], slot) else -1),
    beyond: View.at(realm, steps, depth + 1).beyond,
  }
}

spec fn View.before_entry(self, slot: Int) -> View {
  View {
    ..self,
    seated: range_list(0, 8).map(s => if s == slot { -1 } else { @parish_in(s) }),
    beyond: range_list(0, @beyond.size).map(p => p == @parish_in(slot) or @is_beyond(p)),
  }
}

proof fn border_is_a_way(realm: Kingdom, steps: [Step], depth: Int, later: Gaps, gaps: Gaps) {
  require route.is_route_of(steps, realm), 0 <= depth < steps.size
  require View.at(realm, steps, depth + 1).has_gaps(later)
  require every a in 0..8 {
    every b in 0..8 {
      (first, second) = steps[depth].slots
      gaps[a][b]
        == if (a == first and b == second) or (a == second and b == first) {
          0
        } else {
          later[a][b]
        }
    }
  }

  claim View.during(realm, steps, depth).has_gaps(gaps)

  (view, next) = (View.during(realm, steps, depth), View.at(realm, steps, depth + 1))
  prove every walk: Walk {
    if view.has_walk(walk) { gaps[walk.from][walk.to] <= view.toll(walk) }
  } by {
    walk_is_later(realm, steps, depth, walk)
  }
}

// A walk either is this step's border, or doesn't use it.
proof fn walk_is_later(realm: Kingdom, steps: [Step], depth: Int, walk: Walk) {
  require route.is_route_of(steps, realm),
    0 <= depth < steps.size,
    View.during(realm, steps, depth).has_walk(walk)
  claim View.at(realm, steps, depth + 1).has_walk(walk)
    or steps[depth].slots == (walk.from, walk.to)
    or steps[depth].slots == (walk.to, walk.from)

  (view, next) = (View.during(realm, steps, depth), View.at(realm, steps, depth + 1))
  (parishes, last) = (walk.parishes, walk.parishes.size - 1)
  unfold view.has_walk(walk)
  route.parishes_have_one_slot(steps, depth)

  if last == 1 and steps[depth].is_between(parishes[0], parishes[1]) {
    prove view.parish_in(steps[depth].slots.0) == steps[depth].border.0
    prove view.parish_in(steps[depth].slots.1) == steps[depth].border.1
    return
  }

  prove not view.is_beyond(steps[depth].border.0) and not view.is_beyond(steps[depth].border.1)
  prove every i in 0..last { next.has_border(parishes[i], parishes[i + 1]) }
  parish_stays(realm, steps, depth, walk.from, parishes[0], parishes[1])
  parish_stays(realm, steps, depth, walk.to, parishes[last], parishes[last - 1])
}

proof fn parish_stays(
  realm: Kingdom,
  steps: [Step],
  depth: Int,
  slot: Slot,
  parish: Int,
  other: Int,
) {
  spec next = View.at(realm, steps, depth + 1)

  require route.is_valid(steps), 0 <= depth < steps.size
  require steps[depth].occupant(steps[..depth], slot) is some(there) and there == parish
  require next.has_border(parish, other) or next.has_border(other, parish)

  claim next.parish_in(slot) == parish

  route.parishes_have_one_slot(steps, depth)
  prove has_entered(steps[..depth + 1], parish)
  if steps[depth + 1..].find_where(step => step.is_between(parish, other)) is some(later) {
    route.parishes_wait(steps, depth + 1, depth + 1 + later)
  }
}

proof fn gap_is_within(view: View, gaps: Gaps, walk: Walk) {
  require view.has_gaps(gaps), view.has_walk(walk)
  claim gaps[walk.from][walk.to] <= view.toll(walk)
}

proof fn parish_is_a_way(view: View, slot: Slot, later: Gaps, gaps: Gaps, walk: Walk) {
  spec earlier = view.before_entry(slot)

  require view.has_gaps(later), view.parish_in(slot) >= 0, earlier.has_walk(walk)
  require walk.from == slot
    or walk.to == slot
    or is_shortened(gaps, later, walk.from, walk.to, slot, view.people_in(view.parish_in(slot)))

  claim gaps[walk.from][walk.to] <= earlier.toll(walk)

  (parishes, last) = (walk.parishes, walk.parishes.size - 1)
  unfold earlier.has_walk(walk)
  if parishes[1..last].find_where(parish => parish == view.parish_in(slot)) is some(found) {
    at = found + 1
    there = Walk { from: walk.from, to: slot, parishes: parishes[..at + 1] }
    onward = Walk { from: slot, to: walk.to, parishes: parishes[at..] }
    prove view.has_walk(there)
    prove view.has_walk(onward)
    gap_is_within(view, later, there)
    gap_is_within(view, later, onward)
  } else {
    gap_is_within(view, later, walk)
  }
}

spec fn Land.people_in(self, parish: Int) -> Int { max(@people.get(parish) else 0, 0) }

spec fn Land.touch(self, parish: Int, other: Int) -> Bool {
  0 <= parish < @neighbors.size and @neighbors[parish].has(other)
}

// A scout that has just taken `parish`, and has tried the first `tried` of those within its reach,
// has yet to try this growth.
spec fn Land.is_untried(
  self,
  growth: Growth,
  depth: Int,
  reach: [Int],
  tried: Int,
  parish: Int,
) -> Bool {
  opaque
  taken = growth.parishes
  are_distinct(taken) and every i, next in taken {
    (@entries.get(next) is some(entry) and entry >= depth)
      and (every j in 0..min(tried, reach.size) { reach[j] != next })
      and (reach.has(next) or @touch(parish, next) or any j in 0..i { @touch(taken[j], next) })
  }
}

spec fn Scout.has_found(self, land: Land, people: Int, growth: Growth) -> Bool {
  @tries_left < 0 or may_gain(@found, people + land.gain(growth))
}

spec fn Land.gain(self, growth: Growth) -> Int {
  claim result >= 0

  growth.parishes.sum(parish => @people_in(parish))
}

spec fn Scout.keeps(self, earlier: Scout) -> Bool {
  @depth == earlier.depth and @tries_left <= earlier.tries_left and every people in 0..gain_limit {
    not has_bit(earlier.found, people) or has_bit(@found, people)
  }
}

spec fn Growth.without(self, parish: Int) -> Growth {
  at = @parishes.find_where(other => other == parish) else return self
  Growth { parishes: @parishes.without(at) }
}

// A growth either leaves out the next parish that's within reach, or can begin with it.
proof fn next_is_taken_or_not(land: Land, growth: Growth, depth: Int, reach: [Int], tried: Int) {
  require 0 <= tried < reach.size, land.is_untried(growth, depth, reach, tried, -1)
  claim land.is_untried(growth, depth, reach, tried + 1, -1)
    or (land.is_untried(growth.without(reach[tried]), depth, reach, tried + 1, reach[tried])
      and land.gain(growth)
        == land.people_in(reach[tried]) + land.gain(growth.without(reach[tried])))
}

spec fn Land.widens(self, before: [Int], reach: [Int], depth: Int, parish: Int) -> Bool {
  before.is_prefix_of(reach)
    and 0 <= parish < @neighbors.size
    and every other in @neighbors[parish] {
      reach.has(other) or (@entries.get(other) is some(entry) and entry < depth)
    }
}

proof fn nothing_is_left(land: Land, growth: Growth, depth: Int, reach: [Int]) {
  claim if land.is_untried(growth, depth, reach, reach.size, -1) { land.gain(growth) == 0 }
}

spec fn Land.is_of(self, realm: Kingdom, steps: [Step]) -> Bool {
  @people == realm.parishes.map(parish => realm.units(parish.people()))
    and (every border in realm.borders {
      @touch(border.0, border.1) and @touch(border.1, border.0)
    })
    and @entries.size == @people.size
    and every parish, entry in @entries { is_entry(steps, parish, entry) }
}

spec fn is_entry(steps: [Step], parish: Int, entry: Int) -> Bool {
  entry == steps.size
    or (steps.get(entry) is some(step) and (step.border.0 == parish or step.border.1 == parish))
}

proof fn growth_is_untried(
  land: Land,
  realm: Kingdom,
  steps: [Step],
  depth: Int,
  parish: Int,
  growth: Growth,
) {
  spec view = View.at(realm, steps, depth)

  require route.is_route_of(steps, realm),
    land.is_of(realm, steps),
    0 <= depth <= steps.size,
    view.has_growth(parish, growth)

  claim land.is_untried(growth, depth, [], 0, parish)
    and land.gain(growth) == view.people_of(growth.parishes)

  prove every i, step in steps { realm.borders.has(step.border) } by {
    prove steps.map(other => other.border)[i] == step.border
  }
}
