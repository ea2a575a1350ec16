// What a diagram means, for the claims about the code that reads one: which paths it has, and how
// they're numbered. None of this is built into the program.
import ./diagram { Arc, Diagram, Level, Node, dead_end, page_size }
import ./frontier { Decision }
import ./kingdom { Border }

// How each level's border has to be decided, if that matters. An empty list selects every map.
pub type Required = List<Decision?>

pub spec fn allows(required: [Decision?], depth: Int, decision: Decision) -> Bool {
  not (0 <= depth < required.size) or required[depth] is none or required[depth] == decision
}

pub spec fn node_at(pages: [List<Node>], id: Int) -> Node? {
  (page, place) = (id / page_size, id % page_size)
  if 0 <= id and page < pages.size and place < pages[page].size { pages[page][place] } else { none }
}

// Whether an arc passes its first level, and decides that border in this way.
pub spec fn begins_with(arc: Arc, decision: Decision) -> Bool {
  arc.path() > 1 and (arc.path() & 1 == 1) == (decision is :join)
}

// The arc that a path is on after it has decided a level's border.
pub spec fn onward(level: Level, arc: Arc, decision: Decision) -> Arc {
  taken = if arc.path() == 1 and node_at(level.pages, arc.node()) is some(node) {
    if decision is :join { node.join() } else { node.cut() }
  } else {
    arc
  }

  if begins_with(taken, decision) { taken.after(1) } else { dead_end }
}

// The arc that a path is on after its first decisions.
spec fn follow(maps: Diagram, path: [Decision], depth: Int) -> Arc {
  if depth <= 0 or depth > min(path.size, maps.levels.size) { return maps.root }
  onward(maps.levels[depth - 1], follow(maps, path, depth - 1), path[depth - 1])
}

// Whether these decisions lead from the root past the last level, and are as required.
pub spec fn has_path(maps: Diagram, required: [Decision?], path: [Decision]) -> Bool {
  path.size == maps.levels.size
    and follow(maps, path, path.size).path() == 1
    and every depth, decision in path { allows(required, depth, decision) }
}

// The number of selected paths that go on from an arc at this level.
pub spec fn count(levels: [Level], required: [Decision?], depth: Int, arc: Arc) -> Int {
  decreases levels.size - depth
  claim result >= 0
  claim if arc.path() == 0 { result == 0 }

  if arc == dead_end { return 0 }
  if not (0 <= depth < levels.size) { return Int(arc.path() == 1) }
  cutting = count(levels, required, depth + 1, onward(levels[depth], arc, :cut))
  joining = count(levels, required, depth + 1, onward(levels[depth], arc, :join))
  (if allows(required, depth, :cut) { cutting } else { 0 })
    + if allows(required, depth, :join) { joining } else { 0 }
}

// How many of those cut the level's border. They're numbered before those that join it.
pub spec fn cuts(levels: [Level], required: [Decision?], depth: Int, arc: Arc) -> Int {
  if not (0 <= depth < levels.size) or not allows(required, depth, :cut) { return 0 }
  count(levels, required, depth + 1, onward(levels[depth], arc, :cut))
}

// The arc that a path is on, and its number among those that go on from there.
pub spec data Place { arc: Arc, rest: Int }

pub spec fn place(maps: Diagram, required: [Decision?], rank: Int, depth: Int) -> Place {
  if depth <= 0 or depth > maps.levels.size { return Place { arc: maps.root, rest: rank } }
  Place { arc, rest } = place(maps, required, rank, depth - 1)
  before = cuts(maps.levels, required, depth - 1, arc)
  if rest < before {
    Place { arc: onward(maps.levels[depth - 1], arc, :cut), rest }
  } else {
    Place { arc: onward(maps.levels[depth - 1], arc, :join), rest: rest - before }
  }
}

// How the path with this number decides a level's border.
pub spec fn decision_at(maps: Diagram, required: [Decision?], rank: Int, depth: Int) -> Decision {
  Place { arc, rest } = place(maps, required, rank, depth)
  if rest < cuts(maps.levels, required, depth, arc) { :cut } else { :join }
}

pub spec fn joins(maps: Diagram, rank: Int, depth: Int) -> Bool {
  decision_at(maps, [], rank, depth) is :join
}

pub spec fn path_at(maps: Diagram, required: [Decision?], rank: Int) -> [Decision] {
  range_list(0, maps.levels.size).map(depth => decision_at(maps, required, rank, depth))
}

// The borders that the path with this number joins, in the first `depth` levels.
pub spec fn joined(maps: Diagram, required: [Decision?], rank: Int, depth: Int) -> [Border] {
  if depth <= 0 or depth > maps.levels.size { return [] }
  above = joined(maps, required, rank, depth - 1)
  if decision_at(maps, required, rank, depth - 1) is :cut { return above }
  above + [maps.levels[depth - 1].step.border]
}

// A path's number among those that share its first `depth` decisions.
spec fn rank_of(maps: Diagram, required: [Decision?], path: [Decision], depth: Int) -> Int {
  decreases path.size - depth

  if not (0 <= depth < path.size) { return 0 }
  before = cuts(maps.levels, required, depth, follow(maps, path, depth))
  rank_of(maps, required, path, depth + 1) + if path[depth] is :join { before } else { 0 }
}

pub spec fn total(maps: Diagram, required: [Decision?]) -> Int {
  count(maps.levels, required, 0, maps.root)
}

// Each number below the total picks a path, and no other number picks the same one.
pub proof fn each_number_has_its_own_path(maps: Diagram, required: Required, rank: Int) {
  require 0 <= rank < total(maps, required)
  claim has_path(maps, required, path_at(maps, required, rank))
  claim rank_of(maps, required, path_at(maps, required, rank), 0) == rank

  path = path_at(maps, required, rank)
  prove every depth in 0..path.size + 1 {
    here = place(maps, required, rank, depth)
    here.arc == follow(maps, path, depth)
      and 0 <= here.rest < count(maps.levels, required, depth, here.arc)
  }

  prove every left in 0..path.size + 1 {
    rank_of(maps, required, path, path.size - left)
      == place(maps, required, rank, path.size - left).rest
  }
}

// No path is left without a number. So the total is exact, and a uniform number is a uniform path.
pub proof fn each_path_has_a_number(maps: Diagram, required: Required, path: [Decision]) {
  require has_path(maps, required, path)
  claim 0 <= rank_of(maps, required, path, 0) < total(maps, required)
  claim path_at(maps, required, rank_of(maps, required, path, 0)) == path

  prove every depth in 0..path.size + 1 {
    0
      <= rank_of(maps, required, path, depth)
      < count(maps.levels, required, depth, follow(maps, path, depth))
  } by {
    rank_is_in_range(maps, required, path, depth)
  }

  prove every depth in 0..path.size + 1 {
    here = place(maps, required, rank_of(maps, required, path, 0), depth)
    here.arc == follow(maps, path, depth) and here.rest == rank_of(maps, required, path, depth)
  }

  prove every depth in 0..path.size {
    decision_at(maps, required, rank_of(maps, required, path, 0), depth) == path[depth]
  }
}

proof fn rank_is_in_range(maps: Diagram, required: Required, path: [Decision], depth: Int) {
  require has_path(maps, required, path), 0 <= depth <= path.size
  decreases path.size - depth
  claim 0
    <= rank_of(maps, required, path, depth)
    < count(maps.levels, required, depth, follow(maps, path, depth))

  if depth < path.size { rank_is_in_range(maps, required, path, depth + 1) }
}

// A node's arcs are the right way round.
pub spec fn is_in_order(node: Node) -> Bool {
  (node.cut() == dead_end or begins_with(node.cut(), :cut))
    and (node.join() == dead_end or begins_with(node.join(), :join))
}

pub spec fn is_sound_node(levels: [Level], depth: Int, node: Node) -> Bool {
  is_in_order(node) and node.cutting == count(levels, [], depth, node.cut())
}

pub spec fn are_sound(levels: [Level]) -> Bool {
  every depth, level in levels {
    every page in level.pages {
      every node in page { is_sound_node(levels, depth, node) }
    }
  }
}

// The counts that a diagram stores are right.
pub spec fn is_sound(maps: Diagram) -> Bool {
  maps.total == total(maps, []) and are_sound(maps.levels)
}

pub proof fn count_ignores_above(above: [Level], levels: [Level], depth: Int, arc: Arc) {
  require 0 <= depth <= levels.size
  decreases levels.size - depth
  claim count(above + levels, [], above.size + depth, arc) == count(levels, [], depth, arc)

  if depth < levels.size {
    count_ignores_above(above, levels, depth + 1, onward(levels[depth], arc, :cut))
    count_ignores_above(above, levels, depth + 1, onward(levels[depth], arc, :join))
  }
}

pub proof fn at_a_node(levels: [Level], depth: Int, arc: Arc, node: Node) {
  require 0 <= depth < levels.size, arc.path() == 1
  require node_at(levels[depth].pages, arc.node()) == node
  claim if are_sound(levels) { is_sound_node(levels, depth, node) }
  claim if is_in_order(node) {
    onward(levels[depth], arc, :cut) == onward(levels[depth], node.cut(), :cut)
      and onward(levels[depth], arc, :join) == onward(levels[depth], node.join(), :join)
  }

  claim if is_in_order(node) {
    every required: Required {
      cutting = count(levels, required, depth, node.cut())
      joining = count(levels, required, depth, node.join())
      cuts(levels, required, depth, arc) == cutting
        and count(levels, required, depth, arc) == cutting + joining
    }
  }
}

pub proof fn along_an_arc(levels: [Level], depth: Int, arc: Arc) {
  require 0 <= depth < levels.size
  claim if begins_with(arc, :cut) {
    onward(levels[depth], arc, :cut) == arc.after(1)
      and onward(levels[depth], arc, :join) == dead_end
  }

  claim if begins_with(arc, :join) {
    onward(levels[depth], arc, :join) == arc.after(1)
      and onward(levels[depth], arc, :cut) == dead_end
  }
}

// The path with this number is on this arc, and has the number `rest` from there.
pub spec fn is_at(
  maps: Diagram,
  required: [Decision?],
  rank: Int,
  depth: Int,
  arc: Arc,
  rest: Int,
) -> Bool {
  here = place(maps, required, rank, depth)
  here.arc == arc and here.rest == rest and 0 <= rest < count(maps.levels, required, depth, arc)
}

// Of the paths from `arc`, those that come after the first `skipped` take the arc `taken`.
pub spec fn goes_by(levels: [Level], depth: Int, arc: Arc, taken: Arc, skipped: Int) -> Bool {
  decision = if taken.path() & 1 == 1 { Decision.join } else { Decision.cut }
  0 <= depth < levels.size
    and taken.path() > 1
    and onward(levels[depth], arc, decision) == taken.after(1)
    and skipped == if decision is :join { cuts(levels, [], depth, arc) } else { 0 }
}
