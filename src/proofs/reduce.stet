// Why the counts that are stored in the diagram are right.
part of reduce

// What's known of a group's nodes before they're in the diagram. `totals` has the number of paths
// from each, by its level in the layer, and `lower` is the levels below that layer.
spec data Ledger { first: Int, totals: List<List<Int>>, lower: List<Level> }

// The number of paths from an arc, or 0 if it ends at a node that hasn't been made.
spec fn Ledger.count(self, depth: Int, arc: Arc) -> Int {
  decreases @totals.size - depth

  if arc.path() == 0 or depth < 0 { return 0 }
  if depth >= @totals.size { return numbering.count(@lower, [], 0, arc) }
  if arc.path() == 1 { return @totals[depth].get(Int(arc.node()) - @first) else 0 }
  @count(depth + 1, arc.after(1))
}

spec fn Ledger.has_way(self, way: Way) -> Bool {
  way.count == 0 or (way.count > 0 and @count(0, way.arc) == way.count)
}

spec fn Ledger.has_arc(self, depth: Int, arc: Arc, decision: Decision, count: Int) -> Bool {
  if arc == dead_end { return count == 0 }
  begins_with(arc, decision) and count > 0 and @count(depth, arc) == count
}

spec fn Ledger.has_node(self, depth: Int, node: Node, total: Int) -> Bool {
  @has_arc(depth, node.cut(), :cut, node.cutting)
    and @has_arc(depth, node.join(), :join, total - node.cutting)
}

spec fn Ledger.has_nodes(self, nodes: [List<Node>]) -> Bool {
  opaque
  nodes.size == @totals.size and every depth in 0..nodes.size {
    nodes[depth].size == @totals[depth].size
      and every i in 0..nodes[depth].size { @has_node(depth, nodes[depth][i], @totals[depth][i]) }
  }
}

spec fn Ledger.extends(self, earlier: Ledger) -> Bool {
  @first == earlier.first
    and @lower == earlier.lower
    and @totals.size == earlier.totals.size
    and every way: Way {
      if earlier.has_way(way) { @has_way(way) }
    }
}

// Notes the node at this place, unless it's one that's already there.
spec fn Ledger.with_node(self, depth: Int, place: Int, total: Int) -> Ledger {
  if not (0 <= depth < @totals.size) or place != @totals[depth].size { return self }
  Ledger { ..self, totals: @totals.with_item_at(depth, @totals[depth] + [total]) }
}

// A way has the right count, and starts with `lift` borders that are yet to be filled in.
spec fn is_lifted(way: Way, lift: Int, levels: [Level]) -> Bool {
  way.count == 0
    or (is_blank(way, lift) and numbering.count(levels, [], 0, way.arc.after(lift)) == way.count)
}

spec fn Ledger.has_lifted(self, way: Way, lift: Int) -> Bool {
  way.count == 0 or (is_blank(way, lift) and @count(0, way.arc.after(lift)) == way.count)
}

spec fn is_blank(way: Way, lift: Int) -> Bool {
  way.count > 0 and 0 <= lift <= route.max_stage and way.arc.path().trailing_zeros() >= lift
}

spec fn are_lifted(groups: [List<Way>], lift: Int, levels: [Level]) -> Bool {
  every ways in groups {
    every way in ways { is_lifted(way, lift, levels) }
  }
}

proof fn count_skips_levels(ledger: Ledger, arc: Arc, levels: Int) {
  require 0 <= levels <= ledger.totals.size, levels < diagram.reach, arc.after(levels).path() != 0
  claim ledger.count(0, arc) == ledger.count(levels, arc.after(levels))

  if levels > 0 {
    prove arc.after(levels - 1).after(1) == arc.after(levels) by bits
    count_skips_levels(ledger, arc, levels - 1)
  } else {
    prove arc.after(0) == arc by bits
  }
}

proof fn count_is_kept(ledger: Ledger, at: Int, place: Int, total: Int, depth: Int, arc: Arc) {
  require ledger.count(depth, arc) > 0
  decreases ledger.totals.size - depth
  claim ledger.with_node(at, place, total).count(depth, arc) == ledger.count(depth, arc)

  if 0 <= depth < ledger.totals.size and arc.path() > 1 {
    count_is_kept(ledger, at, place, total, depth + 1, arc.after(1))
  }
}

proof fn joins_fill_the_blank(ledger: Ledger, way: Way, joins: u32) {
  require is_lifted(way, ledger.totals.size, ledger.lower)
  require ledger.totals.size <= route.max_stage, joins >> ledger.totals.size == 0
  claim ledger.has_way(Way { arc: Arc { bits: way.arc.bits | u64(joins) }, count: way.count })

  if way.count != 0 {
    arc = Arc { bits: way.arc.bits | u64(joins) }
    prove arc.after(ledger.totals.size) == way.arc.after(ledger.totals.size) by bits
    count_skips_levels(ledger, arc, ledger.totals.size)
  }
}

// `node` is now at `place` in its level, whether it has just been pushed or was there before.
proof fn node_is_noted(
  ledger: Ledger,
  before: [List<Node>],
  now: [List<Node>],
  depth: Int,
  node: Node,
  place: Int,
  total: Int,
) {
  require ledger.has_nodes(before), 0 <= depth < before.size, ledger.has_node(depth, node, total)
  require now.size == before.size, every d in 0..now.size { d == depth or now[d] == before[d] }
  require is_shared(before[depth], now[depth], node, place)
  claim ledger.with_node(depth, place, total).has_nodes(now)
  claim ledger.with_node(depth, place, total).extends(ledger)
  claim ledger.totals.size == before.size
    and ledger.with_node(depth, place, total).totals[depth].get(place) == total

  next = ledger.with_node(depth, place, total)
  prove every d in 0..now.size {
    every arc: Arc {
      if ledger.count(d, arc) > 0 { next.count(d, arc) == ledger.count(d, arc) }
    }
  } by {
    count_is_kept(ledger, depth, place, total, d, arc)
  }
}

spec fn is_shared(before: [Node], now: [Node], node: Node, place: Int) -> Bool {
  if place == before.size { return now == before + [node] }
  now == before
    and 0 <= place < now.size
    and now[place].cut() == node.cut()
    and now[place].join() == node.join()
}

proof fn arc_ends_at_node(ledger: Ledger, arc: Arc, depth: Int, id: NodeId) {
  require 0 <= depth < ledger.totals.size, depth <= route.max_stage
  claim ledger.count(0, arc.ending_at(depth, id))
    == (ledger.totals[depth].get(Int(id) - ledger.first) else 0)

  count_skips_levels(ledger, arc.ending_at(depth, id), depth)
}

// Each of the ledger's nodes is in these pages, from the one with the id `first`.
spec fn Ledger.is_in_pages(self, depth: Int, pages: [List<Node>], first: Int) -> Bool {
  0 <= depth < @totals.size and every i in 0..@totals[depth].size {
    node_at(pages, first + i) is some(node) and @has_node(depth, node, @totals[depth][i])
  }
}

spec fn Ledger.is_in_levels(self, levels: [Level]) -> Bool {
  levels.size == @totals.size
    and every depth in 0..levels.size { @is_in_pages(depth, levels[depth].pages, @first) }
}

// Once its nodes are in the diagram, a ledger's counts are the real ones.
proof fn count_is_real(ledger: Ledger, levels: [Level], depth: Int, arc: Arc) {
  require ledger.is_in_levels(levels), 0 <= depth <= levels.size, ledger.count(depth, arc) > 0
  decreases (levels.size - depth, Int(arc.path() == 1))
  claim numbering.count(levels + ledger.lower, [], depth, arc) == ledger.count(depth, arc)

  if depth == levels.size {
    numbering.count_ignores_above(levels, ledger.lower, 0, arc)
  } else {
    if arc.path() > 1 {
      count_is_real(ledger, levels, depth + 1, arc.after(1))
    } else {
      place = Int(arc.node()) - ledger.first
      if node_at(levels[depth].pages, ledger.first + place) is some(node) {
        if node.cut() != dead_end { count_is_real(ledger, levels, depth, node.cut()) }
        if node.join() != dead_end { count_is_real(ledger, levels, depth, node.join()) }
      }
    }
  }
}

// Its pages have the ledger's nodes, and no others.
spec fn Resolved.is_right(self, first: Int, borders: Int, lift: Int, lower: [Level]) -> Bool {
  opaque
  @ledger.first == first
    and @ledger.lower == lower
    and @ledger.totals.size == borders
    and @pages.size == borders
    and (every way in @ways { @ledger.has_lifted(way, lift) })
    and every depth in 0..borders { @ledger.fills(depth, @pages[depth]) }
}

spec fn are_right(
  groups: [Resolved],
  first_pages: [Int],
  borders: Int,
  lift: Int,
  lower: [Level],
) -> Bool {
  groups.size <= first_pages.size and every i, group in groups {
    group.is_right(first_pages[i] * page_size, borders, lift, lower)
  }
}

spec fn Ledger.fills(self, depth: Int, pages: [List<Node>]) -> Bool {
  @is_in_pages(depth, pages, 0) and every number, page in pages {
    page.size <= page_size and number * page_size + page.size <= @totals[depth].size
  }
}

spec fn is_filed(own: [List<Node>], first_page: Int, before: Level, now: Level) -> Bool {
  if own.size == 0 { return now == before }
  now.step == before.step
    and before.pages.size <= first_page
    and now.pages.size == first_page + own.size
    and (every i in 0..before.pages.size { now.pages[i] == before.pages[i] })
    and (every i in before.pages.size..first_page { now.pages[i].size == 0 })
    and every i in first_page..now.pages.size { now.pages[i] == own[i - first_page] }
}

spec fn grows_into(levels: [Level], later: [Level]) -> Bool {
  later.size == levels.size and every depth in 0..levels.size {
    later[depth].step == levels[depth].step
      and levels[depth].pages.size <= later[depth].pages.size
      and every i in 0..levels[depth].pages.size { later[depth].pages[i] == levels[depth].pages[i] }
  }
}

spec fn are_sound_in(levels: [Level], all: [Level]) -> Bool {
  every depth, level in levels {
    every page in level.pages {
      every node in page { numbering.is_sound_node(all, depth, node) }
    }
  }
}

// The nodes and ways so far have the right counts, whatever pages the other groups add.
spec fn will_be_sound(levels: [Level], lower: [Level], ways: [List<Way>], lift: Int) -> Bool {
  opaque
  every later: Levels {
    if grows_into(levels, later.list) {
      are_sound_in(levels, later.list + lower) and are_lifted(ways, lift, later.list + lower)
    }
  }
}

spec data Levels { list: List<Level> }

proof fn layer_is_begun(levels: [Level], lower: [Level], lift: Int) {
  require every level in levels { level.pages.size == 0 }
  claim will_be_sound(levels, lower, [], lift)
}

proof fn is_sound_later(
  levels: [Level],
  lower: [Level],
  ways: [List<Way>],
  lift: Int,
  later: Levels,
) {
  require will_be_sound(levels, lower, ways, lift), grows_into(levels, later.list)
  claim are_sound_in(levels, later.list + lower) and are_lifted(ways, lift, later.list + lower)
}

proof fn layer_is_finished(levels: [Level], lower: [Level], ways: [List<Way>], lift: Int) {
  require will_be_sound(levels, lower, ways, lift), numbering.are_sound(lower)
  claim numbering.are_sound(levels + lower) and are_lifted(ways, lift, levels + lower)

  is_sound_later(levels, lower, ways, lift, Levels { list: levels })
  prove every depth, level in lower {
    every page in level.pages {
      every node in page {
        numbering.is_sound_node(levels + lower, levels.size + depth, node)
      }
    }
  } by {
    numbering.count_ignores_above(levels, lower, depth, node.cut())
  }
}

proof fn group_is_filed(
  group: Resolved,
  first_page: Int,
  before: [Level],
  now: [Level],
  lower: [Level],
  ways: [List<Way>],
  lift: Int,
) {
  require group.is_right(first_page * page_size, now.size, lift, lower)
  require before.size == now.size, will_be_sound(before, lower, ways, lift)
  require every depth in 0..now.size {
    is_filed(group.pages[depth], first_page, before[depth], now[depth])
  }

  claim grows_into(before, now)
  claim will_be_sound(now, lower, ways + [group.ways], lift)

  prove every later: Levels {
    if grows_into(now, later.list) {
      are_sound_in(now, later.list + lower)
        and are_lifted(ways + [group.ways], lift, later.list + lower)
    }
  } by {
    group_is_sound(group, first_page, later.list, lift)
  }
}

proof fn group_is_sound(group: Resolved, first_page: Int, levels: [Level], lift: Int) {
  spec all = levels + group.ledger.lower

  require group.is_right(first_page * page_size, levels.size, lift, group.ledger.lower)
  require every depth in 0..levels.size {
    every number, page in group.pages[depth] {
      levels[depth].pages.get(first_page + number) == page
    }
  }

  claim every way in group.ways { is_lifted(way, lift, all) }
  claim every depth in 0..levels.size {
    every page in group.pages[depth] {
      every node in page { numbering.is_sound_node(all, depth, node) }
    }
  }

  ledger = group.ledger

  prove ledger.is_in_levels(levels)
  prove every way in group.ways { is_lifted(way, lift, all) } by {
    if way.count != 0 { count_is_real(ledger, levels, 0, way.arc.after(lift)) }
  }

  prove every depth in 0..levels.size {
    every number, page in group.pages[depth] {
      every i, node in page { numbering.is_sound_node(all, depth, node) }
    }
  } by {
    place = number * page_size + i
    prove node_at(group.pages[depth], place) == node
  }
}
