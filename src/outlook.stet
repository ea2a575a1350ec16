// What the parishes that have yet to arrive can do for those on the frontier. Each answer errs on
// the side of what's possible, so nothing that it rules out is part of any legal map. People
// are counted in the kingdom's units.
part proofs/outlook

import parallel
import ./kingdom { Kingdom }
import ./lanes { Slot, Slots, slot_count }
import ./route { Step, has_entered, occupant }

// For each two slots, the fewest people on a path that links them through parishes yet to arrive.
// 255 stands for that many or more, or for no path at all.
pub type Gaps = [[u8; slot_count]; slot_count]

pub const no_gaps: Gaps = [[255; slot_count]; slot_count]

// A set of numbers of people below `gain_limit`, with bit n for n people.
pub type Gains = u16

pub const gain_limit = 15
const any_gain: Gains = (1 << gain_limit) - 1

// A set says nothing of the numbers that are too large for it.
pub spec fn may_gain(gains: Gains, people: Int) -> Bool {
  people >= gain_limit or has_bit(gains, people)
}

// `gains` has, for each slot, the numbers of people that could be added to its district by way of
// its own borders.
pub data Outlook { gaps: Gaps, gains: [Gains; slot_count] }

// The kingdom, part of the way along a route: the parish in each slot or else -1, and which
// parishes have yet to arrive.
spec data View { people: List<Int>, undecided: List<Step>, seated: List<Int>, beyond: List<Bool> }

spec fn View.at(realm: Kingdom, steps: [Step], depth: Int) -> View {
  taken = steps[..max(0, min(depth, steps.size))]
  View {
    people: realm.parishes.map(parish => realm.units(parish.people())),
    undecided: steps[taken.size..],
    seated: range_list(0, 8).map(slot => occupant(taken, slot) else -1),
    beyond: range_list(0, realm.parishes.size).map(parish => not has_entered(taken, parish)),
  }
}

spec fn View.parish_in(self, slot: Int) -> Int { @seated.get(slot) else -1 }

spec fn View.is_beyond(self, parish: Int) -> Bool { @beyond.get(parish) == true }

spec fn View.people_in(self, parish: Int) -> Int { @people.get(parish) else 0 }

spec fn View.people_of(self, parishes: [Int]) -> Int { parishes.sum(parish => @people_in(parish)) }

spec fn View.has_border(self, a: Int, b: Int) -> Bool {
  any step in @undecided { step.is_between(a, b) }
}

spec fn are_distinct(parishes: [Int]) -> Bool {
  every j in 0..parishes.size {
    every i in 0..j { parishes[i] != parishes[j] }
  }
}

// A way from one slot's parish to another's, through parishes that have yet to arrive.
spec data Walk { from: Slot, to: Slot, parishes: List<Int> }

spec fn Walk.middle(self) -> [Int] {
  if @parishes.size < 2 { [] } else { @parishes[1..@parishes.size - 1] }
}

spec fn View.has_walk(self, walk: Walk) -> Bool {
  opaque
  (parishes, last) = (walk.parishes, walk.parishes.size - 1)
  last > 0
    and are_distinct(parishes)
    and 0 <= parishes[0]
    and parishes[0] == @parish_in(walk.from)
    and 0 <= parishes[last]
    and parishes[last] == @parish_in(walk.to)
    and (every i in 1..last { @is_beyond(parishes[i]) })
    and every i in 0..last { @has_border(parishes[i], parishes[i + 1]) }
}

spec fn View.toll(self, walk: Walk) -> Int { @people_of(walk.middle()) }

// No walk has fewer people than its gap.
spec fn View.has_gaps(self, gaps: Gaps) -> Bool {
  opaque
  every walk: Walk {
    if @has_walk(walk) { gaps[walk.from][walk.to] <= @toll(walk) }
  }
}

// Some parishes that have yet to arrive, each of which borders a given parish or an earlier one.
spec data Growth { parishes: List<Int> }

spec fn View.has_growth(self, parish: Int, growth: Growth) -> Bool {
  taken = growth.parishes
  are_distinct(taken) and every i, next in taken {
    @is_beyond(next)
      and (@has_border(parish, next) or any j in 0..i { @has_border(taken[j], next) })
  }
}

// However the parish's district grows from it, the set has the number of people that it gains.
spec fn View.has_gains(self, parish: Int, gains: Gains) -> Bool {
  opaque
  every growth: Growth {
    if @has_growth(parish, growth) { may_gain(gains, @people_of(growth.parishes)) }
  }
}

// Returns the outlook after each of these numbers of steps, which are in order.
pub fn along(realm: Kingdom, steps: [Step], depths: [Size]) -> List<Outlook> {
  require every i in 1..depths.size { depths[i - 1] <= depths[i] }
  require every depth in depths { depth <= steps.size }
  proved require route.is_route_of(steps, realm)
  claim result.size == depths.size and every i, ahead in result {
    view = View.at(realm, steps, depths[i])
    view.has_gaps(ahead.gaps) and every slot in 0..slot_count {
      if occupant(steps[..depths[i]], slot) is some(parish) {
        view.has_gains(parish, ahead.gains[slot])
      }
    }
  }

  land = Land.of(realm, steps)
  frontiers = frontiers_along(steps, depths)
  gaps = gaps_along(realm, steps, depths)
  parallel.filled_by(depths.size, i => {
    Outlook { gaps: gaps[i], gains: land.frontier_gains(realm, steps, frontiers[i], depths[i]) }
  })
}

// Returns what a piece that's in these slots could gain.
pub fn Outlook.gains_of(self, slots: Slots) -> Gains {
  claim every shares: [Size; slot_count] {
    if @allows(shares, slots) { may_gain(result, sum_of(shares, slot_count)) }
  }

  var sums: Gains = 1
  for slot in 0..slot_count {
    invariant every shares: [Size; slot_count] {
      if @allows(shares, slots) { may_gain(sums, sum_of(shares, slot)) }
    }

    if lanes.has(slots, slot) { sums = plus_any(sums, @gains[slot]) }
  }

  sums & any_gain
}

// Each of these slots might gain its share, and the others have none.
spec fn Outlook.allows(self, shares: [Size; slot_count], slots: Slots) -> Bool {
  every slot, share in shares {
    share == 0 or (has_bit(slots, slot) and may_gain(@gains[slot], share))
  }
}

spec fn sum_of(shares: [Size; slot_count], count: Int) -> Int {
  claim result >= 0

  if 0 < count <= slot_count { sum_of(shares, count - 1) + shares[count - 1] } else { 0 }
}

fn plus_any(gains: Gains, more: Gains) -> Gains {
  claim every a in 0..gain_limit {
    every b in 0..gain_limit {
      if has_bit(gains, a) and (b == 0 or has_bit(more, b)) { may_gain(result, a + b) }
    }
  }

  var sums = gains
  for people in 1..gain_limit {
    if (more >> people) & 1 == 1 { sums |= gains <<% people }
  }

  sums
}

pub spec fn is_shortened(
  gaps: Gaps,
  before: Gaps,
  a: Slot,
  b: Slot,
  slot: Slot,
  toll: Int,
) -> Bool {
  gaps[a][b] == min(Int(before[a][b]), Int(before[a][slot]) + toll + before[slot][b])
}

// Shortens the gaps by the paths through one slot, which costs `toll` people.
pub fn pass_through(edit gaps: Gaps, slot: Slot, toll: u8) {
  claim every a in 0..slot_count {
    every b in 0..slot_count { is_shortened(gaps, old gaps, a, b, slot, toll) }
  }

  onward = gaps[slot]
  for edit row in gaps {
    so_far = row[slot].saturating_add(toll)
    for other in 0..slot_count {
      row[other] = min(row[other], so_far.saturating_add(onward[other]))
    }
  }
}

// Works back from the end.
fn gaps_along(realm: Kingdom, steps: [Step], depths: [Size]) -> List<Gaps> {
  proved require route.is_route_of(steps, realm), are_in_order(depths, steps.size)
  claim result.size == depths.size
    and every i, gaps in result { View.at(realm, steps, depths[i]).has_gaps(gaps) }

  var found = List.filled(depths.size, no_gaps), gaps = no_gaps, end = steps.size

  for number, start in reverse depths {
    invariant end == (depths.get(number) else steps.size)
      and View.at(realm, steps, end).has_gaps(gaps)

    for depth in reverse start..end { step_back(edit gaps, realm, steps, depth) }

    (found[number], end) = (gaps, start)
  }

  found
}

spec fn are_in_order(depths: [Size], limit: Int) -> Bool {
  (every i in 1..depths.size { depths[i - 1] <= depths[i] })
    and every depth in depths { depth <= limit }
}

fn step_back(edit gaps: Gaps, realm: Kingdom, steps: [Step], depth: Size) {
  proved require route.is_route_of(steps, realm), View.at(realm, steps, depth + 1).has_gaps(gaps)
  claim View.at(realm, steps, depth).has_gaps(gaps)

  Step { border: (first, second), slots: (a, b), entering, leaving: _ } = steps[depth]
  (gaps[a][b], gaps[b][a]) = (0, 0)
  proof route.parishes_wait(steps, depth, depth)
  proof border_is_a_way(realm, steps, depth, old gaps, gaps)
  spec var view = View.during(realm, steps, depth)
  if lanes.has(entering, a) {
    unseat(edit gaps, a, u8(realm.units(realm.parishes[first].people())), proof_only(view))
    spec view = view.before_entry(a)
  }

  if lanes.has(entering, b) {
    unseat(edit gaps, b, u8(realm.units(realm.parishes[second].people())), proof_only(view))
    spec view = view.before_entry(b)
  }

  prove steps[..depth + 1] == steps[..depth] + [steps[depth]]
  prove view.seated == View.at(realm, steps, depth).seated
  prove view.beyond == View.at(realm, steps, depth).beyond
}

// Before a parish enters, it's only a way between the others.
fn unseat(edit gaps: Gaps, slot: Slot, people: u8, view: ProofOnly<View>) {
  proved require view.has_gaps(gaps),
    view.parish_in(slot) >= 0,
    people == view.people_in(view.parish_in(slot))
  claim view.before_entry(slot).has_gaps(gaps)

  pass_through(edit gaps, slot, people)
  gaps[slot] = [255; slot_count]
  for edit row in gaps { row[slot] = 255 }
  prove every walk: Walk {
    if view.before_entry(slot).has_walk(walk) {
      gaps[walk.from][walk.to] <= view.before_entry(slot).toll(walk)
    }
  } by {
    parish_is_a_way(view, slot, old gaps, gaps, walk)
  }
}

// The parish in each slot.
type Frontier = [Int?; slot_count]

fn frontiers_along(steps: [Step], depths: [Size]) -> List<Frontier> {
  proved require are_in_order(depths, steps.size)
  claim result.size == depths.size
    and every i, frontier in result { is_frontier(frontier, steps[..depths[i]]) }

  var found = List<Frontier>(), frontier: Frontier = [none; slot_count], start: Size = 0
  for number, end in depths {
    invariant start == (depths.get(number - 1) else 0) and is_frontier(frontier, steps[..start])

    for depth in start..end {
      step = steps[depth]
      frontier[step.slots.1] = step.border.1
      frontier[step.slots.0] = step.border.0
      for slot, edit parish in frontier {
        if lanes.has(step.leaving, slot) { parish = none }
      }
    }

    found.push(frontier)
    start = end
  }

  found
}

spec fn is_frontier(frontier: Frontier, taken: [Step]) -> Bool {
  every slot, parish in frontier { parish == occupant(taken, slot) }
}

// Each parish's people, its neighbors and the step that it enters at.
type Land { people: List<Int>, neighbors: List<List<Int>>, entries: List<Int> }
  claim every count in @people { count >= 0 }

fn Land.of(realm: Kingdom, steps: [Step]) -> Land {
  claim result.is_of(realm, steps)

  var neighbors = List<List<Int>>.filled(realm.parishes.size, [])
  for done, (a, b) in realm.borders {
    invariant every i in 0..done {
      (x, y) = realm.borders[i]
      0 <= x < neighbors.size
        and 0 <= y < neighbors.size
        and neighbors[x].has(y)
        and neighbors[y].has(x)
    }

    neighbors[a].push(b)
    neighbors[b].push(a)
  }

  var entries = List<Int>.filled(realm.parishes.size, steps.size)
  for depth, step in reverse steps {
    (entries[step.border.0], entries[step.border.1]) = (depth, depth)
  }

  Land { people: realm.parishes.map(parish => realm.units(parish.people())), neighbors, entries }
}

fn Land.frontier_gains(
  self,
  _realm: Kingdom,
  _steps: [Step],
  frontier: Frontier,
  depth: Size,
) -> [Gains; slot_count] {
  spec view = View.at(_realm, _steps, depth)
  proved require route.is_route_of(_steps, _realm), @is_of(_realm, _steps), depth <= _steps.size
  claim every slot, seat in frontier {
    if seat is some(parish) { view.has_gains(parish, result[slot]) }
  }

  var gains = [Gains(1); slot_count]
  for slot, seat in frontier {
    parish = seat else continue
    gains[slot] = @gains(parish, depth)
    prove every growth: Growth {
      if view.has_growth(parish, growth) { may_gain(gains[slot], view.people_of(growth.parishes)) }
    } by {
      growth_is_untried(self, _realm, _steps, depth, parish, growth)
    }
  }

  gains
}

// Tries the connected sets of parishes that haven't entered after `depth` steps. `within_reach` has
// the neighbors of those that it has taken.
type Scout { depth: Int, within_reach: List<Int> = [], found: Gains = 0, tries_left: Int = 64 }

// A scout gives up at a parish with more neighbors than this, so its work doesn't grow with theirs.
const max_neighbors = 32

fn Land.gains(self, parish: Int, depth: Int) -> Gains {
  claim every growth: Growth {
    if @is_untried(growth, depth, [], 0, parish) { may_gain(result, @gain(growth)) }
  }

  var scout = Scout { depth }
  scout.take(self, parish, 0, 0)
  if scout.tries_left < 0 { any_gain } else { scout.found }
}

// Adds a parish, which brings the set to this many people. Those before `next` have been tried.
fn Scout.take(edit self, land: Land, parish: Int, people: Size, next: Size) {
  proved require next <= @within_reach.size, people < gain_limit
  claim @keeps(old self) and @within_reach == old @within_reach
  claim every growth: Growth {
    if land.is_untried(growth, @depth, @within_reach, next, parish) {
      @has_found(land, people, growth)
    }
  }

  if land.neighbors[parish].size > max_neighbors {
    @tries_left = min(@tries_left, -1)
    return
  }

  @tries_left -= 1
  @found |= Gains(1) << people

  before = @within_reach.size
  land.widen(edit @within_reach, @depth, parish)
  spec reach = @within_reach
  prove every growth: Growth {
    if land.is_untried(growth, @depth, old @within_reach, next, parish) {
      land.is_untried(growth, @depth, reach, next, -1)
    }
  }

  for i in next..@within_reach.size {
    invariant @keeps(old self) and @within_reach == reach and has_bit(@found, people)
    invariant every growth: Growth {
      if land.is_untried(growth, @depth, reach, next, -1) {
        @has_found(land, people, growth) or land.is_untried(growth, @depth, reach, i, -1)
      }
    }

    other = @within_reach[i]
    more = people + land.people[other]
    if lacks_any_from(@found, more) and @tries_left >= 0 { @take(land, other, more, i + 1) }
    prove every growth: Growth {
      if land.is_untried(growth, @depth, reach, i, -1) {
        @has_found(land, people, growth) or land.is_untried(growth, @depth, reach, i + 1, -1)
      }
    } by {
      next_is_taken_or_not(land, growth, @depth, reach, i)
    }
  }

  prove every growth: Growth {
    if land.is_untried(growth, @depth, reach, next, -1) { @has_found(land, people, growth) }
  } by {
    nothing_is_left(land, growth, @depth, reach)
  }

  @within_reach.truncate(before)
}

fn Land.widen(self, edit reach: List<Int>, depth: Int, parish: Int) {
  claim @widens(old reach, reach, depth, parish)

  for neighbor in @neighbors[parish] {
    if @entries[neighbor] >= depth { reach.push_unique(neighbor) }
  }
}

fn lacks_any_from(gains: Gains, least: Size) -> Bool {
  claim if result { least < gain_limit }
  claim every people in 0..15 { result or people < least or has_bit(gains, people) } by bits

  least < gain_limit and (any_gain & ~gains) >> least != 0
}
