// What the parishes that have yet to arrive can do for those on the frontier. Each answer errs on
// the side of what's possible, so nothing that it rules out is part of any legal map.
import parallel
import ./kingdom { Kingdom }
import ./lanes { Slots, slot_count }
import ./route { Stage }

// For each two slots, the fewest people on a path that links them through parishes yet to arrive.
// 255 stands for that many or more, or for no path at all.
pub type Gaps = [[u8; slot_count]; slot_count]

pub const no_gaps: Gaps = [[255; slot_count]; slot_count]

// A set of numbers of people below `gain_limit`, with bit n for n people.
pub type Gains = u16

pub const gain_limit = 15
const any_gain: Gains = (1 << gain_limit) - 1

// A set says nothing of the numbers that are too large for it.
pub spec fn may_gain(gains: Gains, people: Int) -> Bool {
  people >= gain_limit or has_bit(gains, people)
}

// `gains` has, for each slot, the numbers of people that could be added to its district by way of
// its own borders.
pub data Outlook { gaps: Gaps, gains: [Gains; slot_count] }

// Returns the outlook after each stage.
pub fn along(realm: Kingdom, stages: [Stage]) -> List<Outlook> {
  land = Land.of(realm, stages)
  gaps = gaps_along(realm, stages)
  parallel.filled_by(stages.size, stage => {
    var gains = [Gains(1); slot_count]
    for slot, parish in land.frontiers[stage] {
      if parish is some(number) { gains[slot] = land.gains(number, stage) }
    }

    Outlook { gaps: gaps[stage], gains }
  })
}

// Returns what a piece that's in these slots could gain.
pub fn Outlook.gains_of(self, slots: Slots) -> Gains {
  var sums: Gains = 1
  lanes.each(slots, slot => {
    before = sums
    for people in 1..gain_limit {
      if (@gains[slot] >> people) & 1 == 1 { sums |= before <<% people }
    }
  })

  sums & any_gain
}

// Shortens the gaps by the paths through one slot, which costs `toll` people.
pub fn pass_through(edit gaps: Gaps, slot: lanes.Slot, toll: u8) {
  onward = gaps[slot]
  for edit row in gaps {
    so_far = row[slot].saturating_add(toll)
    for other in 0..slot_count {
      row[other] = min(row[other], so_far.saturating_add(onward[other]))
    }
  }
}

// Works back from the end. Before a parish enters, it's only a way between the others.
fn gaps_along(realm: Kingdom, stages: [Stage]) -> List<Gaps> {
  var found = List.filled(stages.size, no_gaps), gaps = no_gaps
  for number, stage in reverse stages {
    found[number] = gaps
    for step in stage.steps {
      (a, b) = step.slots
      (gaps[a][b], gaps[b][a]) = (0, 0)
    }

    for (parish, slot) in stage.steps[0].ends() {
      if not lanes.has(stage.entering, slot) { continue }
      pass_through(edit gaps, slot, u8(realm.parishes[parish].people()))
      for other in 0..slot_count { (gaps[slot][other], gaps[other][slot]) = (255, 255) }
    }
  }

  found
}

// Each parish's people, its neighbors and the stage that it enters at, and the parish in each slot
// after each stage.
type Land {
  people: List<Int>,
  neighbors: List<List<Int>>,
  entries: List<Int>,
  frontiers: List<[Int?; slot_count]>,
}

fn Land.of(realm: Kingdom, stages: [Stage]) -> Land {
  var neighbors = List<List<Int>>.filled(realm.parishes.size, [])
  for (a, b) in realm.borders {
    neighbors[a].push(b)
    neighbors[b].push(a)
  }

  var entries = List.filled(realm.parishes.size, 0), frontiers = List<[Int?; slot_count]>()
  var frontier: [Int?; slot_count] = [none; slot_count]
  for number, stage in stages {
    for (parish, slot) in stage.steps[0].ends() {
      if lanes.has(stage.entering, slot) { (entries[parish], frontier[slot]) = (number, parish) }
    }

    lanes.each(stage.leaving, slot => { frontier[slot] = none })
    frontiers.push(frontier)
  }

  Land { people: realm.parishes.map(parish => parish.people()), neighbors, entries, frontiers }
}

// Tries the connected sets of parishes that enter after `stage`. `within_reach` has the neighbors
// of those that it has taken.
type Scout { stage: Int, within_reach: List<Int> = [], found: Gains = 0, tries_left: Int = 64 }

fn Land.gains(self, parish: Int, stage: Int) -> Gains {
  var scout = Scout { stage }
  scout.take(self, parish, 0, 0)
  if scout.tries_left < 0 { any_gain } else { scout.found }
}

// Adds a parish, which brings the set to this many people. Those before `next` have been tried.
fn Scout.take(edit self, land: Land, parish: Int, people: Int, next: Int) {
  @tries_left -= 1
  @found |= Gains(1) << people
  before = @within_reach.size
  for neighbor in land.neighbors[parish] {
    if land.entries[neighbor] > @stage { @within_reach.push_unique(neighbor) }
  }

  for i in next..@within_reach.size {
    other = @within_reach[i]
    more = people + land.people[other]
    has_more_to_find = more < gain_limit and (any_gain & ~@found) >> more != 0
    if has_more_to_find and @tries_left >= 0 { @take(land, other, more, i + 1) }
  }

  @within_reach.truncate(before)
}
