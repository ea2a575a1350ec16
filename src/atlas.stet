// Counts the maps below each node of a diagram. That gives the exact total, and numbers the maps
// from 0, so a uniform random number picks a uniform random map.
import graph
import random
import ./budget { Budget, Refusal }
import ./diagram { Diagram, Level }
import ./kingdom { Kingdom }
import ./rules { Plan }

pub type Atlas {
  pub readonly kingdom: Kingdom,
  pub readonly diagram: Diagram,

  // For each node, the number of paths from it to `accept`.
  counts: List<Int>,
}

const bytes_per_count = 8
const nodes_per_chunk = 1 << 14

pub fn Atlas.of(take realm: Kingdom, edit memory: Budget) -> Atlas {
  built = Diagram.of(realm, edit memory)
  memory.spend(Int(built.size) * bytes_per_count)
  var counts = List.filled(built.size, 0)
  counts[diagram.accept] = 1
  for level in reverse built.levels {
    first = Int(level.first)
    count_level(level, counts[..first], edit counts[first..first + level.nodes.size])
  }

  Atlas { kingdom: realm, diagram: built, counts }
}

// Every node can be reached from the root, so if one count overflows, the total would too.
fn count_level(level: Level, below: [Int], edit counts: [Int]) {
  counts.parallel_chunks(nodes_per_chunk, (start, edit chunk) => {
    for i, node in level.nodes[start..start + chunk.size] {
      chunk[i] = below[node.cut].checked_add(below[node.join]) else fail Refusal.too_many_maps
    }
  })
}

// Returns the number of legal maps.
pub fn Atlas.total(self) -> Int { @counts[@diagram.root] }

// Returns the map with this number. Its districts are numbered in the order of their first
// parishes.
pub fn Atlas.map_at(self, rank: Int) -> Plan {
  require 0 <= rank < @total()

  var id = @diagram.root, rest = rank, joined = graph.UnionFind.new()
  for level in @diagram.levels {
    if id < level.first { continue }
    node = level.nodes[id - level.first]

    // The maps that cut this border come before those that join it.
    if rest < @counts[node.cut] {
      id = node.cut
    } else {
      rest -= @counts[node.cut]
      id = node.join
      _ = joined.union(level.border.0, level.border.1)
    }
  }

  // Each parish is labeled with the first parish of its district.
  var plan = List<rules.District?>(), districts = 0
  for parish, first in joined.labels(@kingdom.parishes.size) {
    plan.push(if first == parish { districts } else { plan[first] })
    districts += Int(first == parish)
  }

  plan
}

// Returns none if there are no legal maps.
pub fn Atlas.random_map(self, edit rng: random.Rng) -> Plan? {
  if @total() == 0 { none } else { @map_at(rng.below(@total())) }
}
