// Decides the borders one at a time, and records where each decision leads from each state.
//
// The states that have one shape make a *group*. A group of the next layer pulls in its states from
// the few groups that lead to it, and merges the equal ones in a hash table of its own. So a key is
// one word, a table is small enough for the cache, and the groups run on all cores with no locks.
import parallel
import ./budget { Budget, Refusal }
import ./frontier { Census, Decision, Move, Shape }
import ./kingdom { Kingdom }
import ./lanes
import ./route { Step }

// The most borders that one layer decides.
pub const max_borders = 1

// States are handled this many at a time, with a bit for each in a word.
pub const block_size = 64

// Where one way of deciding a layer's borders takes a group's states. `joins` has a bit for each
// border that it joins, and `survivors` for each state that it doesn't rule out. For each survivor,
// `links` has the position of a state in the next layer's `group`.
pub data Exit { joins: u32, group: Int, survivors: List<u64>, links: List<u32> }

// The exits are in the order of their maps, so a border's cut comes before its join.
pub data Group { size: Size, exits: List<Exit> }

pub data Layer { borders: Int, groups: List<Group> }

// There's a layer for each step. After the last, each group has one state at most, and
// `is_complete` says whether it has the right number of districts. The first layer has one group,
// with one state, unless there are plainly no maps.
pub data Search { layers: List<Layer>, is_complete: List<Bool> }

// The states between two steps. `people[i]` has the populations that go with `shapes[i]`.
type States { shapes: List<Shape>, people: List<List<u64>> }

type Inflow { source: Int, decision: Decision, move: Move }

// What the budget is charged. A group's share is generous, and covers its lists' own overhead.
const bytes_per_link = 4
const bytes_per_state = 8
const bytes_per_group = 32
const bytes_per_exit = 96
const bytes_to_plan_group = 1024

pub fn Layer.bytes(self) -> Size {
  @groups.sum(group => {
    bytes_per_group + group.exits.sum(exit => exit_bytes(group.size, exit.links.size))
  })
}

fn exit_bytes(states: Size, links: Size) -> Size {
  bytes_per_exit + states.ceil_div(block_size) * 8 + links * bytes_per_link
}

fn States.bytes(self) -> Size {
  @people.sum(group => group.size * bytes_per_state + bytes_per_group)
}

pub fn explore(kingdom: Kingdom, steps: [Step], edit budget: Budget) -> Search {
  law = kingdom.law

  // No district can have more people than the whole kingdom has, whatever the law allows.
  largest = min(law.most, kingdom.people())
  most = u8.of(largest) else fail Refusal.districts_too_populous(largest)

  // No step visits a parish that has no borders, so each of those is made a district here.
  ashore = Set.of(steps.flat_map(step => [step.border.0, step.border.1]))
  var districts_left: Int = law.districts, beyond = kingdom.people()
  for number, parish in kingdom.parishes {
    if parish.people() > most { return Search { layers: [], is_complete: [] } }
    if ashore.has(number) { continue }
    if parish.people() < law.fewest { return Search { layers: [], is_complete: [] } }
    districts_left -= 1
    beyond -= parish.people()
  }

  var states = States { shapes: [Shape { districts_left }], people: [[0]] }, layers = List<Layer>()
  budget.spend(states.bytes())
  for step in steps {
    arriving = arrivals(kingdom, step)
    beyond -= lanes.sum(arriving)
    census = Census { arriving, beyond, fewest: law.fewest, most }
    layers.push(states.advance(step, census, edit budget))
  }

  budget.refund(states.bytes())
  Search { layers, is_complete: states.shapes.map(shape => shape.districts_left == 0) }
}

fn arrivals(kingdom: Kingdom, step: Step) -> u64 {
  var people: u64 = 0
  for (parish, slot) in [(step.border.0, step.slots.0), (step.border.1, step.slots.1)] {
    people |= lanes.repeated(u8(kingdom.parishes[parish].people())) & lanes.mask(lanes.only(slot))
  }

  people & lanes.mask(step.entering)
}

// Replaces the states with those that follow this step.
fn States.advance(edit self, step: Step, census: Census, edit budget: Budget) -> Layer {
  planning_bytes = @shapes.size * bytes_to_plan_group
  budget.spend(planning_bytes)
  targets = @inflows(step, census)

  // At worst, every state survives, and no two links lead to the same state.
  inflows = targets.values()
  var scratch_bytes = 0
  for own in inflows {
    arriving = own.sum(inflow => @people[inflow.source].size)
    if arriving > u32.max_value() { fail Refusal.too_many_nodes }
    scratch_bytes += own.sum(inflow => exit_bytes(@people[inflow.source].size, 0))
      + arriving * (bytes_per_link + bytes_per_state)
      + table_size(arriving) * 4
      + bytes_per_group
  }

  budget.spend(scratch_bytes)
  gathered = parallel.filled_by(inflows.size, target => gather(target, inflows[target], @people))
  var groups = @people.map(people => Group { size: people.size, exits: [] })
  var people = List<List<u64>>()
  for target, (found, exits) in take gathered {
    people.push(found)
    for i, exit in take exits { groups[inflows[target][i].source].exits.push(exit) }
  }

  for edit group in groups { group.exits.sort_by(exit => exit.joins.reverse_bits()) }
  layer = Layer { borders: 1, groups }
  budget.refund(@bytes() + planning_bytes + scratch_bytes)
  self = States { shapes: targets.keys(), people }
  budget.spend(@bytes() + layer.bytes())
  layer
}

// Returns the shapes that follow this step, each with the ways to reach it.
fn States.inflows(self, step: Step, census: Census) -> Map<Shape, List<Inflow>> {
  var targets = Map<Shape, List<Inflow>>()
  for source, shape in @shapes {
    if @people[source].is_empty() { continue }
    for decision in Decision.all {
      (target, move) = shape.after(step, decision, census) else continue
      targets.get_or_insert(target, []).push(Inflow { source, decision, move })
    }
  }

  targets
}

// Returns a power of two that leaves over half of a table empty.
pub fn table_size(keys: Size) -> Size { 2 << u64(keys).bit_width() }

// Returns the distinct states of one group, and the exits that lead to them.
fn gather(group: Int, inflows: [Inflow], sources: [List<u64>]) -> (List<u64>, List<Exit>) {
  arriving = inflows.sum(inflow => sources[inflow.source].size)
  var found = List<u64>(), table = List<u32>.filled(table_size(arriving), 0), exits = List<Exit>()
  found.reserve_exact(arriving)
  for inflow in inflows {
    (move, states) = (inflow.move, sources[inflow.source][..])
    var survivors = List<u64>.filled(states.size.ceil_div(block_size), 0), links = List<u32>()
    links.reserve_exact(states.size)
    for state, before in states {
      people = move.apply(before) else continue
      var slot = home_slot(people, table.size)
      while table[slot] != 0 and found[table[slot] - 1] != people {
        slot = (slot + 1) & (table.size - 1)
      }

      if table[slot] == 0 {
        found.push(people)
        table[slot] = u32(found.size)
      }

      survivors[state / block_size] |= u64(1) << (state % block_size)
      links.push(table[slot] - 1)
    }

    links.shrink_to_fit()
    exits.push(Exit { joins: u32(Int(inflow.decision is :join)), group, survivors, links })
  }

  found.shrink_to_fit()
  (found, exits)
}

// Takes the top bits of a product, which are the well-mixed ones. The factor is 2^64 over the
// golden ratio.
pub inline fn home_slot(key: u64, size: Size) -> Int {
  Int(((key ^ (key >> 29)) *% 0x9e37_79b9_7f4a_7c15).mul_high(u64(size)))
}
