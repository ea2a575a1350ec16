// Decides the borders in turn, and records where each decision leads from each state.
//
// The states are merged after each stage, since most borders within one leave no choice. A group of
// the next layer pulls in its states from the few groups that lead to it, and merges the equal ones
// in a hash table of its own. So a key is a word or two, a table is small enough for the cache, and
// the groups run on all cores with no locks.
//
// The states, and all that works on them, count people in the kingdom's units.
import parallel
import ./budget { Budget, Refusal }
import ./frontier { Branch, Shape }
import ./group { Group, Layout, block_size }
import ./kingdom { Kingdom, max_units }
import ./lanes
import ./merger { Merger }
import ./move { Move }
import ./outlook { Outlook }
import ./route { Stage, Step }
import ./sieve { Headcount, Sieve }

// Where one way of deciding a layer's borders takes a group's states. `joins` has a bit for each
// border that it joins, and `survivors` for each state that it doesn't rule out. For each survivor,
// `links` has the position of a state in the next layer's `group`.
pub data Exit { joins: u32, group: Int, survivors: List<u64>, links: List<u32> }

// A group's exits are in the order of their maps, so a border's cut comes before its join.
pub data Junction { size: Size, exits: List<Exit> }

// A border's place in its layer, or the number of borders there.
pub type Depth = Int where 0 <= it <= route.max_stage

pub data Layer { borders: Depth, groups: List<Junction> }

// There's a layer for each stage. After the last, each group has one state, and `is_complete` says
// whether it has the right number of districts. The first layer has one group, with one state,
// unless there are plainly no maps.
pub data Search { layers: List<Layer>, is_complete: List<Bool> }

type Inflow { source: Int, branch: Branch }

// A group of the next layer, before its states are known. `arriving` is the most that it can have.
type Target { shape: Shape, inflows: List<Inflow>, arriving: Size }

// What the budget is charged. The shares of groups and exits are generous, and cover their lists'
// own overhead. A link has 4 bytes, but their lists were measured to cost up to a fifth more.
const bytes_per_link = 5
const bytes_per_group = 64
const bytes_per_exit = 96
const bytes_per_inflow = 512

pub fn Layer.bytes(self) -> Size {
  @groups.sum(junction => bytes_per_group + junction.exits.sum(exit => exit.bytes()))
}

fn Exit.bytes(self) -> Size {
  bytes_per_exit + @survivors.size * 8 + @links.size * bytes_per_link
}

fn state_bytes(states: Group) -> Size { bytes_per_group + states.rows.size * block_size }

pub fn explore(kingdom: Kingdom, steps: [Step], edit budget: Budget) -> Search {
  proved require route.is_route_of(steps, kingdom)

  most = most_units(kingdom)
  mainland = Mainland.of(kingdom, steps, most) else return Search { layers: [], is_complete: [] }
  run_stages(kingdom, steps, mainland, edit budget)
}

// Returns the most units that a district may have, or refuses a kingdom where that's over a byte.
fn most_units(kingdom: Kingdom) -> u8 {
  // No district can have more people than the whole kingdom has, whatever the law allows.
  largest = min(kingdom.law.most, kingdom.people())
  u8.of(kingdom.units(largest))
    else fail Refusal.districts_too_populous(largest, max_units * kingdom.unit)
}

// The parishes that have borders. Their `people` have to make this many `districts`, each of
// `fewest` to `most`.
data Mainland { districts: Int, people: Int, fewest: u8, most: u8 }

// No step visits a parish that has no borders, so each of those is made a district here. Returns
// none if there are plainly no maps.
fn Mainland.of(kingdom: Kingdom, steps: [Step], most: u8) -> Mainland? {
  law = kingdom.law.in_units(kingdom.unit)
  var mainland = Mainland {
    districts: law.districts,
    people: kingdom.units(kingdom.people()),
    fewest: try u8.of(law.fewest),
    most,
  }

  ashore = Set.of(steps.flat_map(step => [step.border.0, step.border.1]))
  for number, parish in kingdom.parishes {
    people = kingdom.units(parish.people())
    if people > most { return none }
    if ashore.has(number) { continue }
    if people < law.fewest { return none }
    mainland.districts -= 1
    mainland.people -= people
  }

  mainland
}

fn run_stages(kingdom: Kingdom, steps: [Step], mainland: Mainland, edit budget: Budget) -> Search {
  proved require route.is_route_of(steps, kingdom)

  layout = Layout.of(Shape { districts_left: mainland.districts })
  var groups: List<Group> = [Group { layout, size: 1, rows: [] }]
  var layers = List<Layer>(), beyond = mainland.people
  budget.spend(groups.sum(state_bytes))
  stages = route.stages(steps)
  outlooks = outlook.along(kingdom, steps, stages.map(stage => stage.end))
  for number, stage in stages {
    arriving = arrivals(kingdom, stage.steps[0])
    beyond -= lanes.sum(arriving)
    headcount = Headcount { arriving, beyond, fewest: mainland.fewest, most: mainland.most }
    layers.push(advance(edit groups, stage, outlooks[number], headcount, edit budget))
  }

  budget.refund(groups.sum(state_bytes))
  Search { layers, is_complete: groups.map(states => states.layout.shape.districts_left == 0) }
}

fn arrivals(kingdom: Kingdom, step: Step) -> u64 {
  var people: u64 = 0
  for (parish, slot) in step.ends() {
    units = kingdom.units(kingdom.parishes[parish].people())
    people |= lanes.repeated(u8(units)) & lanes.mask(lanes.only(slot))
  }

  people & lanes.mask(step.entering)
}

// Replaces the groups with those that follow this stage.
fn advance(
  edit groups: List<Group>,
  stage: Stage,
  ahead: Outlook,
  headcount: Headcount,
  edit budget: Budget,
) -> Layer {
  targets = targets_of(groups, stage, edit budget)
  if targets.any(target => target.arriving > merger.max_states) { fail Refusal.too_many_nodes }
  budget.spend(groups.size * bytes_per_group)
  var junctions = groups.map(states => Junction { size: states.size, exits: [] })
  var next = List<Group>()
  budget.run_jobs(targets.map(target => target.worst_bytes()), (start, end) => {
    gathered = parallel.map(targets[start..end], target => {
      sieve = Sieve.plan(target.shape, ahead, headcount) else return none
      if sieve.layout.width() <= 8 {
        gather<1>(target, sieve, groups, stage)
      } else {
        gather<2>(target, sieve, groups, stage)
      }
    })

    var kept = List<Size>.filled(end - start, 0)
    for i, found in take gathered {
      (states, exits) = take found else continue
      if states.size == 0 { continue }
      kept[i] = state_bytes(states)
      for (source, exit) in take exits {
        kept[i] += exit.bytes()
        junctions[source].exits.push(Exit { ..exit, group: next.size })
      }

      next.push(states)
    }

    kept
  })

  budget.refund(
    groups.sum(state_bytes) + targets.sum(target => target.inflows.size) * bytes_per_inflow
  )
  groups = next
  for edit junction in junctions { junction.exits.sort_by(exit => exit.joins.reverse_bits()) }
  Layer { borders: stage.steps.size, groups: junctions }
}

// Returns the groups that follow this stage, with the largest first so that the cores end together.
// The largest would still take too long, so a parish that joins nothing gets groups of its own. It
// has fewer people than a piece that it joined would have, so those states are seldom equal anyway.
fn targets_of(groups: [Group], stage: Stage, edit budget: Budget) -> List<Target> {
  var targets = List<Target>(), positions = Map<(u64, Int, Bool), Int>()
  for source, states in groups {
    for branch in states.layout.shape.branches(stage) {
      shape = branch.whole.without(stage.leaving) else continue
      budget.spend(bytes_per_inflow)
      position = positions.get_or_insert(
        (shape.together, shape.districts_left, branch.joins == 0),
        targets.size,
      )
      if position == targets.size { targets.push(Target { shape, inflows: [], arriving: 0 }) }
      edit target = targets[position]
      target.shape.apart &= shape.apart
      target.inflows.push(Inflow { source, branch })
      target.arriving += states.size
    }
  }

  targets.sorted_by(target => -target.arriving)
}

// At worst, every state survives, and no two lead to the same one.
fn Target.worst_bytes(self) -> Size {
  width = Layout.of(@shape).width()
  words = max(width, 1).ceil_div(8)
  (@inflows.size + 1) * (bytes_per_exit + 8)
    + (@arriving + block_size) * (1 + bytes_per_link + width + 8 * words)
    + merger.bytes_for(@arriving, words)
}

// Returns a target's states, and the exits that lead to them, each with the group that it leaves.
fn gather<words>(
  target: Target,
  sieve: Sieve,
  sources: [Group],
  stage: Stage,
) -> (Group, List<(Int, Exit)>) {
  var keys = List<[u64; words]>(), arrivals = List<(Inflow, List<u64>, Size)>()
  keys.reserve_exact(target.arriving)
  for inflow in target.inflows {
    from = sources[inflow.source]
    planned = Move.plan(from.layout, inflow.branch.whole, stage.leaving, sieve) else continue
    before = keys.size
    survivors = planned.apply(from, sieve, edit keys)
    if keys.size > before { arrivals.push((inflow, survivors, keys.size - before)) }
  }

  var merged = Merger<words>.new(keys.size), start = 0, exits = List<(Int, Exit)>()
  for (inflow, survivors, count) in take arrivals {
    links = merged.add(keys[start..start + count])
    start += count
    exits.push((inflow.source, Exit { joins: inflow.branch.joins, group: 0, survivors, links }))
  }

  (Group.of(sieve.layout, merged.distinct), exits)
}
