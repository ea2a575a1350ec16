// Counts the maps below each node of a diagram. That gives the exact total, and numbers the maps
// from 0, so a uniform random number picks a uniform random map.
import graph
import random
import ./budget { Budget, Refusal }
import ./diagram { Diagram, Level, NodeId }
import ./frontier { Decision }
import ./kingdom { Border, Kingdom }
import ./rules { District, Plan }

pub type Atlas { pub readonly kingdom: Kingdom, pub readonly diagram: Diagram, all: Selection }

// Some of a diagram's maps. It has a gate for each level, and for each node, the number of paths to
// `accept` that get through the gates.
pub type Selection { gates: List<Gate>, counts: List<Int>, pub readonly total: Int }

// The smallest ids that a level's two branches may lead to. A smaller id is further down, so this
// stops a path from skipping a border that it has to join.
data Gate { cut: NodeId, join: NodeId }

// No node has an id this large.
const shut = NodeId.max_value()

const bytes_per_count = 8
const nodes_per_chunk = 1 << 14

pub fn Atlas.of(take realm: Kingdom, edit memory: Budget) -> Atlas {
  built = Diagram.of(realm, edit memory)

  // This also pays for one call of `fitting` at a time.
  memory.spend(2 * Int(built.size) * bytes_per_count)
  all = select(built, _ => none)
  Atlas { kingdom: realm, diagram: built, all }
}

// Returns the legal maps that keep the borders drawn on an unfinished one. A border is drawn if
// both of its parishes are painted, or if it's the edge of a district that's already legal.
pub fn Atlas.fitting(self, plan: Plan) -> Selection {
  flaws = rules.flaws(@kingdom, plan)
  select(@diagram, ((a, b)) => match (plan[a], plan[b]) {
    (some(first), some(second)) => if first == second { :join } else { :cut }
    (some(district), none) | (none, some(district)) if flaws[district] is none => :cut
    else => none
  }) catch _ {
    panic("some of the maps can't outnumber all of them")
  }
}

fn select(maps: Diagram, required: fn(Border) -> Decision?) -> Selection {
  var counts = List.filled(maps.size, 0), gates = List<Gate>(), lowest = diagram.reject
  counts[diagram.accept] = 1
  for level in reverse maps.levels {
    decision = required(level.border)
    gate = Gate {
      cut: if decision == :join { shut } else { lowest },
      join: if decision == :cut { shut } else { lowest },
    }

    first = Int(level.first)
    count_level(level, gate, counts[..first], edit counts[first..first + level.nodes.size])
    gates.push(gate)
    if gate.cut == shut { lowest = level.first }
  }

  gates.reverse()
  total = paths(counts, maps.root, lowest)
  Selection { gates, counts, total }
}

inline fn paths(counts: [Int], id: NodeId, lowest: NodeId) -> Int {
  if id >= lowest { counts[id] } else { 0 }
}

// Every node can be reached from the root, so if one count overflows, the total would too.
fn count_level(level: Level, gate: Gate, below: [Int], edit counts: [Int]) {
  counts.parallel_chunks(nodes_per_chunk, (start, edit chunk) => {
    for i, node in level.nodes[start..start + chunk.size] {
      sum = paths(below, node.cut, gate.cut).checked_add(paths(below, node.join, gate.join))
      chunk[i] = sum else fail Refusal.too_many_maps
    }
  })
}

// Returns the number of legal maps.
pub fn Atlas.total(self) -> Int { @all.total }

// Returns the selection's map that has this number. Its districts are numbered in the order of
// their first parishes.
fn Atlas.map_at(self, among: Selection, rank: Int) -> Plan {
  require 0 <= rank < among.total

  var id = @diagram.root, rest = rank, joined = graph.UnionFind.new()
  for depth, level in @diagram.levels {
    if id < level.first { continue }
    node = level.nodes[id - level.first]

    // The maps that cut this border come before those that join it.
    cutting = paths(among.counts, node.cut, among.gates[depth].cut)
    if rest < cutting {
      id = node.cut
    } else {
      rest -= cutting
      id = node.join
      _ = joined.union(level.border.0, level.border.1)
    }
  }

  // Each parish is labeled with the first parish of its district.
  var plan = List<District?>(), districts = 0
  for parish, first in joined.labels(@kingdom.parishes.size) {
    plan.push(if first == parish { districts } else { plan[first] })
    districts += Int(first == parish)
  }

  plan
}

// Returns none if there are no legal maps.
pub fn Atlas.random_map(self, edit rng: random.Rng) -> Plan? { @random_among(@all, edit rng) }

// Returns none if the selection is empty.
pub fn Atlas.random_among(self, among: Selection, edit rng: random.Rng) -> Plan? {
  if among.total == 0 { none } else { @map_at(among, rng.below(among.total)) }
}
