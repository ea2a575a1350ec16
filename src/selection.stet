// The maps of a diagram that decide some of its borders in a given way.
//
// A player changes a few borders at a time, so a selection can be revised. The counts below the
// deepest change still hold. And where the changes only add to what's required, as painting does, a
// node that had no maps still has none.
part proofs/selection

import masks
import ./diagram { Arc, Diagram, Level, Node, dead_end, page_size }
import ./frontier { Decision }
import ./group
import ./lanes
import ./numbering { count, onward }

// For each level, there's a gate, and a sheet for each page of nodes. One more level stands for the
// end of every map.
pub type Selection { gates: List<Gate>, sheets: List<List<Sheet>>, pub readonly total: Int }

// What's required of the arcs that start at one level, with bits as in their paths.
data Gate { drawn: u32, joined: u32 }

// The number of the selected maps below each node, and a bit for each node that has any.
type Sheet { counts: List<Int>, live: List<u64> }

const bytes_per_count = 9
const bytes_per_sheet = 64

pub fn bytes_for(maps: Diagram) -> Size {
  maps.levels.sum(level => level.size() * bytes_per_count + level.pages.size * bytes_per_sheet)
}

// What it requires at each level.
pub spec fn Selection.required(self) -> [Decision?] { decisions_of(@gates) }

// Its counts are those of this diagram's paths that are as it requires.
pub spec fn Selection.is_of(self, maps: Diagram) -> Bool {
  @has_shape_of(maps)
    and @total == numbering.total(maps, @required())
    and every depth, sheets in @sheets { is_counted(maps.levels, @required(), depth, sheets) }
}

spec fn Selection.has_shape_of(self, maps: Diagram) -> Bool {
  end = maps.levels.size
  numbering.is_sound(maps)
    and @gates.size == end + 1
    and are_chained(@gates)
    and @sheets.size == end + 1
    and @sheets[end].size == 1
    and @sheets[end][0].counts == [1]
    and every depth in 0..end { @sheets[depth].size == maps.levels[depth].pages.size }
}

// `required` has what's required at each level.
pub fn Selection.of(maps: Diagram, required: [Decision?]) -> Selection {
  proved require numbering.is_sound(maps)
  claim result.is_of(maps) and result.required() == required + [none]

  blank = Sheet { counts: [], live: [] }
  var sheets = maps.levels.map(level => List.filled(level.pages.size, blank))
  sheets.push([Sheet { ..blank, counts: [1] }])
  var made = Selection { gates: gates_for(maps, required), sheets, total: 0 }
  made.recount(maps, maps.levels.size, maps.levels.size)
  made
}

// Makes this what `of` would return. `maps` must be the diagram that it was made from.
pub fn Selection.revise(edit self, maps: Diagram, required: [Decision?]) {
  claim if (old self).is_of(maps) { @is_of(maps) }
  claim @required() == required + [none]

  before = replace(edit @gates, gates_for(maps, required))
  (changed, loosened) = extent_of_change(before, @gates)
  proof if (old self).is_of(maps) {
    prove every depth in loosened..maps.levels.size {
      are_ready(maps.levels, @required(), depth, @sheets[depth])
        and (depth < changed or is_counted(maps.levels, @required(), depth, @sheets[depth]))
    } by {
      dead_nodes_stay_dead(maps.levels, decisions_of(before), @required(), depth, @sheets[depth])
    }
  }

  @recount(maps, changed, loosened)
}

// Returns how many levels there are down to the last change, and to the last that drops a demand.
fn extent_of_change(before: [Gate], now: [Gate]) -> (Size, Size) {
  require before.size == now.size
  claim result.1 <= result.0
  claim is_stricter(decisions_of(before), decisions_of(now), result.1)
  claim is_stricter(decisions_of(now), decisions_of(before), result.0)

  var changed = 0, loosened = 0
  for depth, gate in before {
    if gate.decision() == now[depth].decision() { continue }
    changed = depth + 1
    if gate.decision() is not none { loosened = depth + 1 }
  }

  (changed, loosened)
}

fn gates_for(maps: Diagram, required: [Decision?]) -> List<Gate> {
  require required.size == maps.levels.size
  claim are_chained(result) and decisions_of(result) == required + [none]

  var gates = List.filled(required.size + 1, Gate { drawn: 0, joined: 0 })
  for depth, decision in reverse required {
    invariant every d in depth + 1..gates.size { gates[d - 1].leads_to(gates[d]) }
    invariant every d in depth..required.size { gates[d].decision() == required[d] }

    gates[depth] = Gate {
      drawn: (gates[depth + 1].drawn <<% 1) | u32(Int(decision is not none)),
      joined: (gates[depth + 1].joined <<% 1) | u32(Int(decision == :join)),
    }
  }

  gates
}

// Returns what's required of the gate's own border.
fn Gate.decision(self) -> Decision? {
  if @drawn & 1 == 0 { none } else if @joined & 1 == 0 { :cut } else { :join }
}

inline fn Gate.admits(self, arc: Arc, length: Int) -> Bool {
  ((arc.path() ^ @joined) & @drawn).trailing_zeros() >= length
}

// Counts the first `changed` levels again. In the first `loosened`, any node may have maps now.
fn Selection.recount(edit self, maps: Diagram, changed: Size, loosened: Size) {
  spec wanted = (old self).required()
  spec is_ready = (old self).has_shape_of(maps)
    and (every d in loosened..maps.levels.size {
      are_ready(maps.levels, wanted, d, (old @sheets)[d])
    })
    and every d in changed..maps.levels.size {
      is_counted(maps.levels, wanted, d, (old @sheets)[d])
    }

  claim if is_ready { @is_of(maps) }
  claim @gates == old @gates

  for depth in reverse 0..changed {
    invariant if is_ready {
      @has_shape_of(maps) and every d in min(depth, maps.levels.size)..@sheets.size {
        is_counted(maps.levels, wanted, d, @sheets[d])
      }
    }

    (pages, gate) = (maps.levels[depth].pages[..], @gates[depth])
    var sheets = @sheets[depth].take()
    spec task = Task { levels: maps.levels, gates: @gates, depth }
    recount_level(edit sheets, pages, gate, @sheets[depth..], depth < loosened, proof_only(task))
    @sheets[depth] = sheets
  }

  @total = @count(maps, 0, maps.root)
}

fn recount_level(
  edit sheets: [Sheet],
  pages: [List<Node>],
  gate: Gate,
  below: [List<Sheet>],
  is_loosened: Bool,
  task: ProofOnly<Task>,
) {
  proved require 0 <= task.depth < task.levels.size and pages == task.levels[task.depth].pages
  claim if sheets.size == pages.size
      and task.can_read(below, gate, 1)
      and (is_loosened or are_ready(task.levels, task.required(), task.depth, old sheets)) {
    is_counted(task.levels, task.required(), task.depth, sheets)
  }

  prove if task.can_read(below, gate, 1) {
    every nodes in pages { task.can_count(nodes, gate, below) }
  }

  sheets.parallel_each((page, edit sheet) => {
    if is_loosened { sheet.revive(pages[page].size) }
    sheet.recount(pages[page], gate, below, task)
  })
}

fn Sheet.revive(edit self, nodes: Size) {
  claim @counts.size == nodes and every i in 0..nodes { @is_live(i) }

  if @counts.size != nodes { @counts = List.filled(nodes, 0) }
  @live = List.filled_by(nodes.ceil_div(64), word => group.first_lanes(nodes - 64 * word))
}

simd fn Sheet.recount(
  edit self,
  nodes: [Node],
  gate: Gate,
  below: [List<Sheet>],
  task: ProofOnly<Task>,
) {
  spec is_ready = task.can_count(nodes, gate, below)
    and (old self).is_ready(task.levels, task.required(), task.depth, nodes)
  claim if is_ready { @is_right(task.levels, task.required(), task.depth, nodes) }

  for word, edit live in @live {
    invariant every i in 64 * word..@counts.size { @counts[i] == (old @counts)[i] }
    invariant if is_ready {
      every i in 0..min(64 * word, nodes.size) {
        @counts[i] == task.count(nodes[i]) and (@counts[i] == 0 or @is_live(i))
      }
    }

    live = recount_word(edit @counts, nodes, 64 * word, live, gate, below, task)
  }
}

// Counts the `live` ones of the 64 nodes from `first`, and returns those that still have any maps.
inline fn recount_word(
  edit counts: [Int],
  nodes: [Node],
  first: Size,
  live: u64,
  gate: Gate,
  below: [List<Sheet>],
  task: ProofOnly<Task>,
) -> u64 {
  spec is_ready = task.can_count(nodes, gate, below) and old counts.size == nodes.size
  claim every i in 0..counts.size { has_bit(live, i - first) or counts[i] == (old counts)[i] }
  claim every i in 0..nodes.size {
    if is_ready and has_bit(live, i - first) {
      counts[i] == task.count(nodes[i]) and (counts[i] == 0 or has_bit(result, i - first))
    }
  }

  var still_live: u64 = 0, left = live
  while left != 0 {
    invariant every k in 0..64 {
      if has_bit(left, k) { has_bit(live, k) }
    }

    invariant every i in 0..nodes.size {
      if is_ready and has_bit(live, i - first) and not has_bit(left, i - first) {
        counts[i] == task.count(nodes[i]) and (counts[i] == 0 or has_bit(still_live, i - first))
      }
    }

    bit = masks.first_set_bit(left)
    node = nodes[first + bit]
    found = paths(below, gate, node.cut(), task) + paths(below, gate, node.join(), task)
    counts[first + bit] = found
    still_live = lanes.with_bit_if(still_live, bit, found != 0)
    left = masks.clear_first_set_bit(left)
  }

  still_live
}

// Returns how many of the selected maps an arc from this level leads to.
pub fn Selection.count(self, _maps: Diagram, depth: Int, arc: Arc) -> Int {
  claim if @has_shape_of(_maps)
      and every d, sheets in @sheets { is_counted(_maps.levels, @required(), d, sheets) } {
    result == count(_maps.levels, @required(), depth, arc)
  }

  (sheets, gate) = (@sheets[depth..], @gates[depth])
  spec task = Task { levels: _maps.levels, gates: @gates, depth }
  paths(sheets, gate, arc, proof_only(task))
}

inline fn paths(sheets: [List<Sheet>], gate: Gate, arc: Arc, task: ProofOnly<Task>) -> Int {
  spec can_read = task.can_read(sheets, gate, Int(arc.path() != 1))
  claim if can_read {
    result == count(task.levels, task.required(), task.depth, arc)
  }

  if arc == dead_end { return 0 }
  length = arc.length()
  sheet = sheets[length][arc.node() / page_size]
  found = sheet.counts[arc.node() % page_size]
  proof if can_read {
    arc_is_looked_up(task, sheets, gate, arc, length, Int(arc.path() != 1))
  }

  found & -Int(gate.admits(arc, length))
}
