// Decides the borders one at a time, and records where each decision leads from each state.
//
// The states that have one shape make a *group*. A group of the next layer pulls in its states from
// the few groups that lead to it, and merges the equal ones in a hash table of its own. So a key is
// one word, a table is small enough for the cache, and the groups run on all cores with no locks.
import parallel
import ./budget { Budget, Refusal }
import ./frontier { Census, Decision, Move, Shape }
import ./kingdom { Kingdom }
import ./lanes
import ./route { Step }

// Where one decision takes a group's states. Its state i has the link `links[start + i]`.
pub data Exit { group: u32, start: u32 }

// A decision that the group's shape rules out has no exit.
pub data Group { size: u32, cut: Exit? = none, join: Exit? = none }

// The decisions on one border. A link is `dead_end`, or else 1 more than the position of a state in
// the exit's group, in the next layer.
pub data Layer { groups: List<Group>, links: List<u32> }

pub const dead_end: u32 = 0

// There's a layer for each step. After the last, each group has one state at most, and
// `is_complete` says whether it has the right number of districts. The first layer has one group,
// with one state, unless there are plainly no maps.
pub data Search { layers: List<Layer>, is_complete: List<Bool> }

// The states between two steps. `people[i]` has the populations that go with `shapes[i]`.
type States { shapes: List<Shape>, people: List<List<u64>> }

type Inflow { source: Int, decision: Decision, move: Move }

// What the budget is charged. A group's share is generous, and covers its lists' own overhead.
const bytes_per_link = 4
const bytes_per_state = 8
const bytes_per_group = 32
const bytes_to_plan_group = 1024

pub fn Layer.bytes(self) -> Size {
  @links.size * bytes_per_link + @groups.size * bytes_per_group
}

fn States.bytes(self) -> Size {
  @people.sum(group => group.size * bytes_per_state + bytes_per_group)
}

pub fn explore(kingdom: Kingdom, steps: [Step], edit budget: Budget) -> Search {
  law = kingdom.law

  // No district can have more people than the whole kingdom has, whatever the law allows.
  largest = min(law.most, kingdom.people())
  most = u8.of(largest) else fail Refusal.districts_too_populous(largest)

  // No step visits a parish that has no borders, so each of those is made a district here.
  ashore = Set.of(steps.flat_map(step => [step.border.0, step.border.1]))
  var districts_left: Int = law.districts, beyond = kingdom.people()
  for number, parish in kingdom.parishes {
    if parish.people() > most { return Search { layers: [], is_complete: [] } }
    if ashore.has(number) { continue }
    if parish.people() < law.fewest { return Search { layers: [], is_complete: [] } }
    districts_left -= 1
    beyond -= parish.people()
  }

  var states = States { shapes: [Shape { districts_left }], people: [[0]] }, layers = List<Layer>()
  budget.spend(states.bytes())
  for step in steps {
    arriving = arrivals(kingdom, step)
    beyond -= lanes.sum(arriving)
    census = Census { arriving, beyond, fewest: law.fewest, most }
    layers.push(states.advance(step, census, edit budget))
  }

  budget.refund(states.bytes())
  Search { layers, is_complete: states.shapes.map(shape => shape.districts_left == 0) }
}

fn arrivals(kingdom: Kingdom, step: Step) -> u64 {
  var people: u64 = 0
  for (parish, slot) in [(step.border.0, step.slots.0), (step.border.1, step.slots.1)] {
    people |= lanes.repeated(u8(kingdom.parishes[parish].people())) & lanes.mask(lanes.only(slot))
  }

  people & lanes.mask(step.entering)
}

// Replaces the states with those that follow this step.
fn States.advance(edit self, step: Step, census: Census, edit budget: Budget) -> Layer {
  planning_bytes = @shapes.size * bytes_to_plan_group
  budget.spend(planning_bytes)
  targets = @inflows(step, census)

  // The links are in the order of their targets, so that each target writes one run of them.
  var groups = @people.map(people => Group { size: u32(people.size) })
  var bounds: List<Int> = [0], link_count: u32 = 0, scratch_bytes = 0
  for target, inflows in targets.values() {
    for inflow in inflows {
      edit source = groups[inflow.source]
      exit = Exit { group: u32(target), start: link_count }
      match inflow.decision {
        :cut => source.cut = exit
        :join => source.join = exit
      }

      link_count = link_count.checked_add(source.size) else fail Refusal.too_many_nodes
    }

    // At worst, no two links lead to the same state.
    arriving = link_count - bounds[target]
    scratch_bytes += arriving * bytes_per_state + table_size(arriving) * 4 + bytes_per_group
    bounds.push(link_count)
  }

  budget.spend(Int(link_count) * bytes_per_link + groups.size * bytes_per_group + scratch_bytes)
  var links = List.filled(link_count, dead_end)
  inflows = targets.values()
  people = parallel.map_parts(edit links, bounds, (target, edit run) => {
    gather(inflows[target], @people, edit run)
  })

  budget.refund(@bytes() + planning_bytes + scratch_bytes)
  self = States { shapes: targets.keys(), people }
  budget.spend(@bytes())
  Layer { groups, links }
}

// Returns the shapes that follow this step, each with the ways to reach it.
fn States.inflows(self, step: Step, census: Census) -> Map<Shape, List<Inflow>> {
  var targets = Map<Shape, List<Inflow>>()
  for source, shape in @shapes {
    if @people[source].is_empty() { continue }
    for decision in Decision.all {
      (target, move) = shape.after(step, decision, census) else continue
      targets.get_or_insert(target, []).push(Inflow { source, decision, move })
    }
  }

  targets
}

// Returns a power of two that leaves over half of a table empty.
pub fn table_size(keys: Size) -> Size { 2 << u64(keys).bit_width() }

// Returns the distinct states of one group, and writes the links that lead to them.
fn gather(inflows: [Inflow], sources: [List<u64>], edit links: [u32]) -> List<u64> {
  var found = List<u64>(), table = List.filled(table_size(links.size), dead_end), at = 0
  found.reserve_exact(links.size)
  for inflow in inflows {
    move = inflow.move
    for before in sources[inflow.source] {
      if move.apply(before) is some(people) {
        var slot = home_slot(people, table.size)
        while table[slot] != dead_end and found[table[slot] - 1] != people {
          slot = (slot + 1) & (table.size - 1)
        }

        if table[slot] == dead_end {
          found.push(people)
          table[slot] = u32(found.size)
        }

        links[at] = table[slot]
      }

      at += 1
    }
  }

  found.shrink_to_fit()
  found
}

// Takes the top bits of a product, which are the well-mixed ones. The factor is 2^64 over the
// golden ratio.
pub inline fn home_slot(key: u64, size: Size) -> Int {
  Int(((key ^ (key >> 29)) *% 0x9e37_79b9_7f4a_7c15).mul_high(u64(size)))
}
