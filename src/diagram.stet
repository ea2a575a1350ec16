// Every legal map of a kingdom, as a zero-suppressed decision diagram.
//
// A map is the set of borders that lie inside its districts. Each node asks about one border, and a
// path from the root to `accept` is a map. A border that the path skips is cut.
import parallel
import ./budget { Budget, Refusal }
import ./kingdom { Border, Kingdom }
import ./route { Step }
import ./search { Exit, Group, Layer, Search }

// Nodes are numbered from the last level up, so a node's children have smaller ids than it has.
pub type NodeId = u32

pub const reject: NodeId = 0
pub const accept: NodeId = 1

pub data Node { cut: NodeId, join: NodeId }

// The nodes that ask about one border. `nodes[i]` has the id `first + i`.
pub data Level { border: Border, first: NodeId, nodes: List<Node> }

// It's fully reduced: no node's `join` is `reject`, and no two nodes of a level are equal. `size`
// counts the ids, including those of `reject` and `accept`.
pub type Diagram {
  pub readonly levels: List<Level>,
  pub readonly root: NodeId,
  pub readonly size: NodeId,
}

const bytes_per_node = 8
const bytes_per_id = 4

// For each parish and border, this covers the route and the lists that have an item for each step.
const bytes_per_place = 256

// A state that needs a node, by its position in its group.
type Fork { state: u32, node: Node }

const bytes_per_fork = 12

pub fn Diagram.of(realm: Kingdom, edit memory: Budget) -> Diagram {
  memory.spend((realm.parishes.size + realm.borders.size) * bytes_per_place)
  chosen = route.choose(realm) else fail Refusal.frontier_too_wide
  Diagram.along(realm, chosen.steps, edit memory)
}

// Reduces the search from its last layer up, and frees each layer once it's done with.
pub fn Diagram.along(realm: Kingdom, steps: [Step], edit memory: Budget) -> Diagram {
  Search { layers: found, is_complete } = take search.explore(realm, steps, edit memory)
  var layers = found, levels = List<Level>(), size = accept + 1

  // For each group of the layer below, the node that each link to it stands for.
  var below =
    is_complete.map(is_map => List.filled_by(2, link => NodeId(Int(link == 1 and is_map))))
  memory.spend(id_bytes(below))
  while layers.pop() is some(layer) {
    // At worst, each state needs a node of its own.
    states = layer.groups.sum(group => Int(group.size))
    scratch_bytes = (states + layer.groups.size) * (bytes_per_id + bytes_per_fork)
    memory.spend(scratch_bytes)
    resolved = parallel.map(layer.groups, group => resolve(layer, group, below))
    memory.refund(id_bytes(below))

    var level = Level { border: steps[layers.size].border, first: size, nodes: [] }
    below = level.share_nodes(resolved, edit memory)
    memory.refund(scratch_bytes + layer.bytes())
    memory.spend(id_bytes(below))
    size += u32(level.nodes.size)
    levels.push(level)
  }

  memory.refund(id_bytes(below))
  levels.reverse()
  Diagram { levels, root: if below.is_empty() { reject } else { below[0][1] }, size }
}

fn id_bytes(groups: [List<NodeId>]) -> Size { groups.sum(ids => ids.size * bytes_per_id) }

// What each link to a group stands for. The entries for its forks have yet to be filled in.
type Resolved { ids: List<NodeId>, forks: List<Fork> }

// A state from which no map joins the border needs no node. That's the zero suppression, and it
// also removes the states that lead to no map at all, which are most of them.
fn resolve(layer: Layer, group: Group, below: [List<NodeId>]) -> Resolved {
  var ids = List.filled(Int(group.size) + 1, reject), forks = List<Fork>()
  each_child(layer, group.size, group.cut, below, (state, cut) => { ids[state + 1] = cut })
  each_child(layer, group.size, group.join, below, (state, join) => {
    if join != reject {
      forks.push(Fork { state: u32(state), node: Node { cut: ids[state + 1], join } })
    }
  })

  forks.shrink_to_fit()
  Resolved { ids, forks }
}

inline fn each_child(
  layer: Layer,
  size: u32,
  exit: Exit?,
  below: [List<NodeId>],
  visit: fn(Int, NodeId),
) {
  Exit { group, start } = exit else return
  ids = below[group][..]
  for state, link in layer.links[start..start + size] { visit(state, ids[link]) }
}

// Gives each fork a node, with one node for all that are equal, and returns the finished ids.
fn Level.share_nodes(
  edit self,
  take groups: List<Resolved>,
  edit memory: Budget,
) -> List<List<NodeId>> {
  forks = groups.sum(group => group.forks.size)
  if forks > NodeId.max_value() - @first { fail Refusal.too_many_nodes }
  scratch_bytes = search.table_size(forks) * bytes_per_id + forks * bytes_per_node
  memory.spend(scratch_bytes)

  var table = List.filled(search.table_size(forks), reject), finished = List<List<NodeId>>()
  @nodes.reserve_exact(forks)
  for group in take groups {
    var ids = take group.ids
    for i, fork in group.forks {
      if group.forks.get(i + prefetch_distance) is some(later) {
        table.prefetch(home(table, later.node))
      }

      ids[fork.state + 1] = @find_or_add(edit table, fork.node)
    }

    finished.push(ids)
  }

  @nodes.shrink_to_fit()
  memory.refund(scratch_bytes)
  memory.spend(@nodes.size * bytes_per_node)
  finished
}

const prefetch_distance = 16

inline fn home(table: [NodeId], node: Node) -> Int {
  search.home_slot((u64(node.cut) << 32) | u64(node.join), table.size)
}

inline fn Level.find_or_add(edit self, edit table: [NodeId], node: Node) -> NodeId {
  var slot = home(table, node)
  while table[slot] != reject {
    if @nodes[table[slot] - @first] == node { return table[slot] }
    slot = (slot + 1) & (table.size - 1)
  }

  table[slot] = @first + u32(@nodes.size)
  @nodes.push(node)
  table[slot]
}
