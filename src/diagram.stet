// Every legal map of a kingdom, as a zero-suppressed decision diagram.
//
// A map is the set of borders that lie inside its districts. Each node asks about one border, and a
// path from the root past the last level is a map. A border that the path skips is cut.
//
// Two nodes in three would offer no choice, since no map below them cuts their border. Those take
// no room: each is just a bit in the arcs that run through it.
import ./kingdom { Border }
import ./numbering
import ./route { Step }
import ./selection { Selection }

// The way from one level to the next node that's stored: a path in the low half of a word, and that
// node's id in the high half. The path's highest bit says how many levels down the node is, and
// each bit below that says whether the border that far down is joined.
pub data Arc { bits: u64 }

pub inline fn Arc.of(path: u32, node: NodeId) -> Arc { Arc { bits: (u64(node) << 32) | u64(path) } }

pub inline fn Arc.path(self) -> u32 { u32.wrap(@bits) }

pub inline fn Arc.node(self) -> NodeId { NodeId(@bits >> 32) }

pub const dead_end = Arc { bits: 0 }

// No arc passes this many levels.
pub const reach = 32

pub inline fn Arc.length(self) -> Int { reach - 1 - @path().leading_zeros() }

// Returns the rest of an arc, once it has passed some levels.
pub inline fn Arc.after(self, levels: Int) -> Arc {
  require 0 <= levels < reach

  @with_path(@path() >> levels)
}

pub inline fn Arc.with_path(self, path: u32) -> Arc {
  Arc { bits: (@bits & ~0xffff_ffff) | u64(path) }
}

// Returns the start of an arc, as far as a node that's some levels down.
pub inline fn Arc.ending_at(self, levels: Int, node: NodeId) -> Arc {
  end = u32(1) << levels
  Arc.of((@path() & (end - 1)) | end, node)
}

// The first arc cuts the node's border and the second joins it. Both start at the node's own level.
// `cutting` counts the maps that take the first.
pub data Node { cutting: Int, arcs: [Arc; 2] }

pub inline fn Node.cut(self) -> Arc { @arcs[0] }

pub inline fn Node.join(self) -> Arc { @arcs[1] }

// A node's page, and its place there. Pages needn't be full, so that each core can fill its own.
pub type NodeId = u32

pub const page_size = 1 << 10

pub inline fn item<T>(pages: [List<T>], id: NodeId) -> read T {
  pages[id / page_size][id % page_size]
}

// The nodes that ask about one border.
pub data Level { step: Step, pages: List<List<Node>> }

pub fn Level.size(self) -> Int { @pages.sum(page => page.size) }

// What the budget is charged for a level.
pub const bytes_per_node = 24
pub const bytes_per_page = 48

pub fn Level.bytes(self) -> Size { @size() * bytes_per_node + @pages.size * bytes_per_page }

// `total` is the number of maps.
pub data Diagram { levels: List<Level>, root: Arc, total: Int }

pub spec fn Diagram.steps(self) -> [Step] { @levels.map(level => level.step) }

// Returns the borders that the map with this number joins, among all the maps or a selection of
// them. At each node, the maps that cut its border come before those that join it.
pub fn Diagram.joins_at(self, rank: Int, among: read Selection? = none) -> List<Border> {
  spec required = if among is some(chosen) { chosen.required() } else { [] }
  spec is_valid = 0 <= rank < numbering.total(self, required)
    and if among is some(chosen) { chosen.is_of(self) } else { numbering.is_sound(self) }
  claim if is_valid {
    result == numbering.joined(self, required, rank, @levels.size)
  }

  var arc = @root, rest = rank, joins = List<Border>()
  for depth, level in @levels {
    invariant if is_valid {
      numbering.is_at(self, required, rank, depth, arc, rest)
        and joins == numbering.joined(self, required, rank, depth)
    }

    if arc.length() == 0 {
      node = item(level.pages, arc.node())
      proof numbering.at_a_node(@levels, depth, arc, node)
      before = if among is some(chosen) {
        chosen.count(self, depth, node.cut())
      } else {
        node.cutting
      }

      (arc, rest) = if rest < before { (node.cut(), rest) } else { (node.join(), rest - before) }
    }

    proof numbering.along_an_arc(@levels, depth, arc)
    if arc.path() & 1 == 1 { joins.push(level.step.border) }
    arc = arc.after(1)
  }

  joins
}
