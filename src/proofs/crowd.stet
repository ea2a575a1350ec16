// Why each map of a crowd takes the path that its number stands for.
part of crowd

spec fn Squad.arc(self, lane: Int) -> Arc {
  if 0 <= lane < squad_size { Arc.of(@paths[lane], @nodes[lane]) } else { dead_end }
}

// The number of the map in one lane of one squad.
spec fn rank_in(ranks: [Int], squad: Int, lane: Int) -> Int {
  ranks.get(squad * squad_size + lane) else 0
}

spec fn Squad.knows_arrivals(self) -> Bool {
  every k in 0..squad_size { has_bit(@arrived, k) == (@paths[k] == 1) }
}

spec fn Squad.is_at(self, maps: Diagram, ranks: [Int], squad: Int, depth: Int) -> Bool {
  opaque
  @knows_arrivals() and every k in 0..squad_size {
    numbering.is_at(maps, [], rank_in(ranks, squad, k), depth, @arc(k), @ranks[k])
  }
}

// The word has a bit for each of the squad's maps that joins this level's border.
spec fn has_joins(word: u64, maps: Diagram, ranks: [Int], squad: Int, depth: Int) -> Bool {
  opaque
  every k in 0..squad_size {
    has_bit(word, k) == numbering.joins(maps, rank_in(ranks, squad, k), depth)
  }
}

spec fn word_at(joins: [u64], stride: Int, squad: Int, depth: Int) -> u64 {
  opaque
  joins.get(squad * stride + depth) else 0
}

// One lane has taken the arc that its number picks, if it was at a node.
spec fn Squad.has_chosen(self, before: Squad, pages: [List<Node>], k: Int) -> Bool {
  if not (0 <= k < squad_size) { return false }
  if not has_bit(before.arrived, k) { return @is_still(before, k) }
  node = numbering.node_at(pages, before.nodes[k]) else return false
  is_cut = before.ranks[k] < node.cutting
  arc = if is_cut { node.cut() } else { node.join() }
  @paths[k] == arc.path()
    and @nodes[k] == arc.node()
    and @ranks[k] == before.ranks[k] - if is_cut { 0 } else { node.cutting }
}

spec fn Squad.is_still(self, before: Squad, k: Int) -> Bool {
  0 <= k < squad_size
    and @paths[k] == before.paths[k]
    and @nodes[k] == before.nodes[k]
    and @ranks[k] == before.ranks[k]
}

// A squad that has chosen its arcs, and has only to move along them.
spec fn Squad.is_leaving(self, maps: Diagram, ranks: [Int], squad: Int, depth: Int) -> Bool {
  opaque
  every k in 0..squad_size {
    is_leaving_by(maps, rank_in(ranks, squad, k), depth, @paths[k], @nodes[k], @ranks[k])
  }
}

spec fn is_leaving_by(
  maps: Diagram,
  rank: Int,
  depth: Int,
  path: u32,
  node: u32,
  rest: Int,
) -> Bool {
  numbering.joins(maps, rank, depth) == (path & 1 == 1)
    and numbering.is_at(maps, [], rank, depth + 1, Arc.of(path >> 1, node), rest)
}

proof fn arcs_are_chosen(
  before: Squad,
  now: Squad,
  maps: Diagram,
  ranks: [Int],
  squad: Int,
  depth: Int,
) {
  require numbering.is_sound(maps),
    0 <= depth < maps.levels.size,
    before.is_at(maps, ranks, squad, depth)
  require every k in 0..squad_size { now.has_chosen(before, maps.levels[depth].pages, k) }
  claim now.is_leaving(maps, ranks, squad, depth)

  unfold before.is_at(maps, ranks, squad, depth)
  prove every k in 0..squad_size {
    is_leaving_by(maps, rank_in(ranks, squad, k), depth, now.paths[k], now.nodes[k], now.ranks[k])
  } by {
    prove before.arc(k).path() == before.paths[k]
      and before.arc(k).node() == before.nodes[k] by bits
    prove now.arc(k).path() == now.paths[k]
      and now.arc(k).after(1) == Arc.of(now.paths[k] >> 1, now.nodes[k]) by bits
    if before.paths[k] == 1
        and numbering.node_at(maps.levels[depth].pages, before.nodes[k]) is some(node) {
      numbering.at_a_node(maps.levels, depth, before.arc(k), node)
      prove Arc.of(node.cut().path(), node.cut().node()) == node.cut() by bits
      prove Arc.of(node.join().path(), node.join().node()) == node.join() by bits
    }

    numbering.along_an_arc(maps.levels, depth, now.arc(k))
  }
}

spec fn Squad.has_moved(self, before: Squad, joins: u64) -> Bool {
  @knows_arrivals()
    and @nodes == before.nodes
    and @ranks == before.ranks
    and every k in 0..squad_size {
      @paths[k] == before.paths[k] >> 1 and has_bit(joins, k) == (before.paths[k] & 1 == 1)
    }
}
