// The maps of a diagram that decide some of its borders in a given way.
//
// A player changes a few borders at a time, so a selection can be revised. The counts below the
// deepest change still hold. And where the changes only add to what's required, as painting does, a
// node that had no maps still has none.
import ./diagram { Arc, Diagram, Node, dead_end }
import ./frontier { Decision }
import ./group
import ./kingdom { Border }
import ./lanes

// For each level, there's a gate, and a sheet for each page of nodes. One more level stands for the
// end of every map.
pub type Selection { gates: List<Gate>, sheets: List<List<Sheet>>, pub readonly total: Int }

// What's required of the arcs that start at one level, with bits as in their paths.
data Gate { drawn: u32, joined: u32 }

// The number of the selected maps below each node, and a bit for each node that has any.
type Sheet { counts: List<Int>, live: List<u64> }

const bytes_per_count = 9
const bytes_per_sheet = 64

pub fn bytes_for(maps: Diagram) -> Size {
  maps.levels.sum(level => level.size() * bytes_per_count + level.pages.size * bytes_per_sheet)
}

pub fn Selection.of(maps: Diagram, required: fn(Border) -> Decision?) -> Selection {
  blank = Sheet { counts: [], live: [] }
  var sheets = maps.levels.map(level => List.filled(level.pages.size, blank))
  sheets.push([Sheet { ..blank, counts: [1] }])
  var made = Selection { gates: gates_for(maps, required), sheets, total: 0 }
  made.recount(maps, maps.levels.size, maps.levels.size)
  made
}

// Makes this what `of` would return. `maps` must be the diagram that it was made from.
pub fn Selection.revise(edit self, maps: Diagram, required: fn(Border) -> Decision?) {
  var changed = 0, loosened = 0
  for depth, before in replace(edit @gates, gates_for(maps, required)) {
    if before.decision() == @gates[depth].decision() { continue }
    changed = depth + 1
    if before.decision() is not none { loosened = depth + 1 }
  }

  @recount(maps, changed, loosened)
}

fn gates_for(maps: Diagram, required: fn(Border) -> Decision?) -> List<Gate> {
  var gates = List.filled(maps.levels.size + 1, Gate { drawn: 0, joined: 0 })
  for depth, level in reverse maps.levels {
    decision = required(level.step.border)
    gates[depth] = Gate {
      drawn: (gates[depth + 1].drawn <<% 1) | u32(Int(decision is not none)),
      joined: (gates[depth + 1].joined <<% 1) | u32(Int(decision == :join)),
    }
  }

  gates
}

// Returns what's required of the gate's own border.
fn Gate.decision(self) -> Decision? {
  if @drawn & 1 == 0 { none } else if @joined & 1 == 0 { :cut } else { :join }
}

// Counts the first `changed` levels again. In the first `loosened`, any node may have maps now.
fn Selection.recount(edit self, maps: Diagram, changed: Size, loosened: Size) {
  for depth in reverse 0..changed {
    (pages, gate) = (maps.levels[depth].pages[..], @gates[depth])
    var sheets = @sheets[depth].take()
    below = @sheets[depth..]
    sheets.parallel_each((page, edit sheet) => {
      if depth < loosened { sheet.revive(pages[page].size) }
      sheet.recount(pages[page], gate, below)
    })

    @sheets[depth] = sheets
  }

  @total = @count(0, maps.root)
}

fn Sheet.revive(edit self, nodes: Size) {
  if @counts.size != nodes { @counts = List.filled(nodes, 0) }
  @live = List.filled_by(nodes.ceil_div(64), word => group.first_lanes(nodes - 64 * word))
}

simd fn Sheet.recount(edit self, nodes: [Node], gate: Gate, below: [List<Sheet>]) {
  edit counts = @counts[..]
  for word, edit live in @live {
    var still_live: u64 = 0
    lanes.each_bit(live, bit => {
      node = nodes[64 * word + bit]
      count = paths(below, gate, node.cut()) + paths(below, gate, node.join())
      counts[64 * word + bit] = count
      still_live |= u64(Int(count != 0)) << bit
    })

    live = still_live
  }
}

// Returns how many of the selected maps an arc from this level leads to.
pub fn Selection.count(self, depth: Int, arc: Arc) -> Int {
  paths(@sheets[depth..], @gates[depth], arc)
}

inline fn paths(sheets: [List<Sheet>], gate: Gate, arc: Arc) -> Int {
  if arc == dead_end { return 0 }
  length = arc.length()
  is_kept = ((arc.path() ^ gate.joined) & gate.drawn).trailing_zeros() >= length
  sheet = sheets[length][arc.node() / diagram.page_size]
  sheet.counts[arc.node() % diagram.page_size] & -Int(is_kept)
}
