// The maps of a diagram that decide some of its borders in a given way.
import parallel
import ./diagram { Arc, Diagram, dead_end }
import ./frontier { Decision }
import ./kingdom { Border }

// For each level, there's a gate, and the number of the selected maps below each node. One more
// level stands for the end of every map.
pub type Selection { gates: List<Gate>, counts: List<List<List<Int>>>, pub readonly total: Int }

// What's required of the arcs that start at one level, with bits as in their paths.
data Gate { drawn: u32, joined: u32 }

const bytes_per_count = 8
const bytes_per_page = 48

pub fn bytes_for(maps: Diagram) -> Size {
  maps.levels.sum(level => level.size() * bytes_per_count + level.pages.size * bytes_per_page)
}

pub fn Selection.of(maps: Diagram, required: fn(Border) -> Decision?) -> Selection {
  var gates = List.filled(maps.levels.size + 1, Gate { drawn: 0, joined: 0 })
  var counts = List<List<List<Int>>>.filled(maps.levels.size, [])
  counts.push([[1]])
  for depth, level in reverse maps.levels {
    decision = required(level.step.border)
    gate = Gate {
      drawn: (gates[depth + 1].drawn <<% 1) | u32(Int(decision is not none)),
      joined: (gates[depth + 1].joined <<% 1) | u32(Int(decision == :join)),
    }

    gates[depth] = gate
    counts[depth] = parallel.map(level.pages, page => {
      below = counts[depth..]
      page.map(node => paths(below, gate, node.cut()) + paths(below, gate, node.join()))
    })
  }

  total = paths(counts, gates[0], maps.root)
  Selection { gates, counts, total }
}

// Returns how many of the selected maps an arc from this level leads to.
pub fn Selection.count(self, depth: Int, arc: Arc) -> Int {
  paths(@counts[depth..], @gates[depth], arc)
}

inline fn paths(counts: [List<List<Int>>], gate: Gate, arc: Arc) -> Int {
  if arc.path() == dead_end.path() { return 0 }
  length = arc.length()
  is_kept = ((arc.path() ^ gate.joined) & gate.drawn).trailing_zeros() >= length
  diagram.item(counts[length], arc.node()) * Int(is_kept)
}
