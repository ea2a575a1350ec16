// Why a selection's counts are right, however often it's revised.
part of selection

spec fn decisions_of(gates: [Gate]) -> [Decision?] { gates.map(gate => gate.decision()) }

// Each gate has the bits of the next, one place further up.
spec fn are_chained(gates: [Gate]) -> Bool {
  every depth in 1..gates.size { gates[depth - 1].leads_to(gates[depth]) }
}

spec fn Gate.leads_to(self, next: Gate) -> Bool {
  @drawn >> 1 == next.drawn & 0x7fff_ffff and @joined >> 1 == next.joined & 0x7fff_ffff
}

spec fn below_node(levels: [Level], required: [Decision?], depth: Int, node: Node) -> Int {
  count(levels, required, depth, node.cut()) + count(levels, required, depth, node.join())
}

spec fn Sheet.is_live(self, node: Int) -> Bool {
  0 <= node and node / 64 < @live.size and has_bit(@live[node / 64], node % 64)
}

spec fn Sheet.is_right(
  self,
  levels: [Level],
  required: [Decision?],
  depth: Int,
  nodes: [Node],
) -> Bool {
  opaque
  @counts.size == nodes.size and every i, node in nodes {
    @counts[i] == below_node(levels, required, depth, node) and (@counts[i] == 0 or @is_live(i))
  }
}

// Only the live nodes need counting.
spec fn Sheet.is_ready(
  self,
  levels: [Level],
  required: [Decision?],
  depth: Int,
  nodes: [Node],
) -> Bool {
  @counts.size == nodes.size and every i, node in nodes {
    @is_live(i) or (@counts[i] == 0 and below_node(levels, required, depth, node) == 0)
  }
}

spec fn is_counted(levels: [Level], required: [Decision?], depth: Int, sheets: [Sheet]) -> Bool {
  opaque
  if not (0 <= depth < levels.size) { return sheets.size == 1 and sheets[0].counts == [1] }
  sheets.size == levels[depth].pages.size and every page, sheet in sheets {
    sheet.is_right(levels, required, depth, levels[depth].pages[page])
  }
}

// The count that's under way, at one of its levels.
spec data Task { levels: List<Level>, gates: List<Gate>, depth: Int }

spec fn Task.required(self) -> [Decision?] { decisions_of(@gates) }

// `sheets` starts at the task's level, and is right from `skipped` levels further down.
spec fn Task.can_read(self, sheets: [List<Sheet>], gate: Gate, skipped: Int) -> Bool {
  opaque
  numbering.are_sound(@levels)
    and 0 <= @depth <= @levels.size
    and @gates.size == @levels.size + 1
    and are_chained(@gates)
    and gate == @gates[@depth]
    and sheets.size == @gates.size - @depth
    and every i in max(skipped, 0)..sheets.size {
      is_counted(@levels, @required(), @depth + i, sheets[i])
    }
}

spec fn Task.can_count(self, nodes: [Node], gate: Gate, below: [List<Sheet>]) -> Bool {
  @can_read(below, gate, 1) and every node in nodes { numbering.is_in_order(node) }
}

spec fn Task.count(self, node: Node) -> Int { below_node(@levels, @required(), @depth, node) }

// An arc that gets through its gate leads to the paths of the node that it ends at.
proof fn arc_meets_its_gate(levels: [Level], gates: [Gate], depth: Int, arc: Arc, length: Int) {
  require gates.size == levels.size + 1, are_chained(gates)
  require 0 <= depth,
    0 <= length < diagram.reach,
    depth + length <= levels.size,
    arc.path() >> length == 1
  decreases length
  claim count(levels, decisions_of(gates), depth, arc)
    == if gates[depth].admits(arc, length) {
      count(levels, decisions_of(gates), depth + length, Arc.of(1, arc.node()))
    } else {
      0
    }

  if length == 0 {} else {
    gate_checks_one_border(gates[depth], gates[depth + 1], arc, length)
    arc_meets_its_gate(levels, gates, depth + 1, arc.after(1), length - 1)
  }
}

proof fn gate_checks_one_border(gate: Gate, next: Gate, arc: Arc, length: Int) {
  require gate.leads_to(next), 0 < length < diagram.reach, arc.path() >> length == 1
  claim arc.path() > 1 and arc.after(1).path() >> (length - 1) == 1 by bits
  claim arc.after(1).node() == arc.node() by bits
  claim gate.admits(arc, length)
      == (next.admits(arc.after(1), length - 1)
        and (gate.drawn & 1 == 0 or gate.joined & 1 == arc.path() & 1)) by {
    cases length
  }
}

proof fn arc_is_looked_up(
  task: Task,
  sheets: [List<Sheet>],
  gate: Gate,
  arc: Arc,
  length: Int,
  skipped: Int,
) {
  spec page = Int(arc.node()) / page_size
  spec place = Int(arc.node()) % page_size

  require task.can_read(sheets, gate, skipped), 0 <= skipped <= length < sheets.size
  require length < diagram.reach, arc.path() >> length == 1
  require page < sheets[length].size, place < sheets[length][page].counts.size

  claim count(task.levels, task.required(), task.depth, arc)
    == if gate.admits(arc, length) { sheets[length][page].counts[place] } else { 0 }

  unfold task.can_read(sheets, gate, skipped)
  (levels, end) = (task.levels, task.depth + length)
  arc_meets_its_gate(levels, task.gates, task.depth, arc, length)
  prove is_counted(levels, task.required(), end, sheets[length])
  unfold is_counted(levels, task.required(), end, sheets[length])
  prove Arc.of(1, arc.node()).path() == 1 and Arc.of(1, arc.node()).node() == arc.node() by bits
  if end < levels.size {
    unfold sheets[length][page].is_right(levels, task.required(), end, levels[end].pages[page])
    numbering.at_a_node(levels, end, Arc.of(1, arc.node()), levels[end].pages[page][place])
  }
}

// Asking for more from some level down selects no more paths there, and asking the same selects
// just as many.
proof fn stricter_selects_fewer(
  levels: [Level],
  before: [Decision?],
  now: [Decision?],
  depth: Int,
  arc: Arc,
) {
  require 0 <= depth, is_stricter(before, now, depth)
  decreases levels.size - depth
  claim count(levels, now, depth, arc) <= count(levels, before, depth, arc)

  if depth < levels.size {
    stricter_selects_fewer(levels, before, now, depth + 1, onward(levels[depth], arc, :cut))
    stricter_selects_fewer(levels, before, now, depth + 1, onward(levels[depth], arc, :join))
  }
}

spec fn is_stricter(before: [Decision?], now: [Decision?], from: Int) -> Bool {
  before.size == now.size and every depth in max(from, 0)..now.size {
    before[depth] is none or before[depth] == now[depth]
  }
}

proof fn dead_nodes_stay_dead(
  levels: [Level],
  before: [Decision?],
  now: [Decision?],
  depth: Int,
  sheets: [Sheet],
) {
  require 0 <= depth < levels.size,
    is_stricter(before, now, depth),
    is_counted(levels, before, depth, sheets)
  claim are_ready(levels, now, depth, sheets)
  claim if is_stricter(now, before, depth) { is_counted(levels, now, depth, sheets) }

  prove every arc: Arc {
    count(levels, now, depth, arc) <= count(levels, before, depth, arc)
  } by {
    stricter_selects_fewer(levels, before, now, depth, arc)
  }

  prove every page, sheet in sheets {
    sheet.is_ready(levels, now, depth, levels[depth].pages[page])
  }
}

spec fn are_ready(levels: [Level], required: [Decision?], depth: Int, sheets: [Sheet]) -> Bool {
  opaque
  0 <= depth < levels.size
    and sheets.size == levels[depth].pages.size
    and every page, sheet in sheets {
      sheet.is_ready(levels, required, depth, levels[depth].pages[page])
    }
}
