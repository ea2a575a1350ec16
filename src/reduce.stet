// Turns the search into the diagram, from its last layer up, and counts the maps on the way.
//
// A state needs a node only where two of its exits both lead to maps. Most states need none, and
// are just an arc to a node further down.
part proofs/reduce

import masks
import parallel
import ./budget { Budget, Refusal }
import ./diagram {
  Arc, Diagram, Level, Node, NodeId, bytes_per_node, bytes_per_page, dead_end, page_size,
}
import ./frontier { Decision }
import ./group { block_size, blocks_for }
import ./kingdom { Kingdom }
import ./merger
import ./numbering { begins_with, node_at }
import ./route { Step }
import ./search { Depth, Exit, Junction, Layer, Search }
import ./sweep

// The arc that a state stands for, and the number of maps that it leads to.
data Way { arc: Arc, count: Int }

// The way from each state of a layer, by group. Those start `lift` levels further up, with the
// layer above, whose exits have only to set the bits of their joins. They lead into `levels`.
type Landing { ways: List<List<Way>>, lift: Depth, levels: ProofOnly<List<Level>> }
  claim are_lifted(@ways, @lift, @levels)

fn Landing.bytes(self) -> Size { @ways.sum(ways => ways.size * bytes_per_way) }

const no_way = Way { arc: dead_end, count: 0 }

// For each parish and border, this covers the route and the lists that have an item for each step.
const bytes_per_place = 256
const bytes_per_way = 16

// At worst, each link needs a node, a copy of that, and room in a hash table.
const bytes_to_resolve_link = 2 * bytes_per_node + 16

pub fn diagram_of(realm: Kingdom, edit memory: Budget) -> Diagram {
  // The total, and the count at each node, are exactly the number of paths.
  claim if succeeds { numbering.is_sound(result) }
  claim if succeeds { route.is_route_of(result.steps(), realm) }

  memory.spend((realm.parishes.size + realm.borders.size) * bytes_per_place)
  chosen = sweep.choose(realm) else fail Refusal.frontier_too_wide
  diagram_along(realm, chosen.steps, edit memory)
}

pub fn diagram_along(realm: Kingdom, steps: [Step], edit memory: Budget) -> Diagram {
  proved require route.is_route_of(steps, realm)
  claim if succeeds { numbering.is_sound(result) and result.steps() == steps }

  Search { layers: found, is_complete } = take search.explore(realm, steps, edit memory)
  var layers = found, levels = steps.map(step => Level { step, pages: [] })
  lift = layers.last()?.borders else 0
  finished = Way { arc: Arc.of(u32(1) << lift, 0), count: 1 }
  ends = is_complete.map(is_map => List.filled(1, if is_map { finished } else { no_way }))
  var below = Landing { ways: ends, lift, levels: proof_only([]) }
  memory.spend(below.bytes())

  var end = levels.size
  while layers.pop() is some(layer) {
    invariant 0 <= end <= levels.size and every level in levels[..end] { level.pages.size == 0 }
    invariant below.levels == levels[end..] and numbering.are_sound(levels[end..])
    invariant levels.size == steps.size and every i, level in levels { level.step == steps[i] }
    invariant below.lift == (layers.last()?.borders else 0)

    (start, bytes) = (end - layer.borders, layer.bytes())
    above = resolve_layer(
      layer,
      below,
      layers.last()?.borders else 0,
      edit levels[start..end],
      edit memory,
    )
    memory.refund(below.bytes() + bytes)
    (below, end) = (above, start)
  }

  memory.refund(below.bytes())
  if end > 0 and not below.ways.is_empty() { panic("a search with maps has decided every border") }
  root = if below.ways.is_empty() { no_way } else { below.ways[0][0] }
  prove if end == 0 { levels[end..] == levels }
  prove root.arc.after(0) == root.arc by bits
  prove numbering.are_sound(levels) by {
    layer_is_begun(levels[..end], levels[end..], 0)
    layer_is_finished(levels[..end], levels[end..], [], 0)
    prove levels[..end] + levels[end..] == levels
  }

  Diagram { levels, root: if root.count == 0 { dead_end } else { root.arc }, total: root.count }
}

// Fills in a layer's levels, and returns the way from each of its states.
fn resolve_layer(
  take layer: Layer,
  below: Landing,
  lift: Depth,
  edit levels: [Level],
  edit memory: Budget,
) -> Landing {
  proved require levels.size == below.lift, every level in levels { level.pages.size == 0 }
  proved require numbering.are_sound(below.levels)
  claim if succeeds {
    result.lift == lift and result.levels == levels + below.levels
  }

  claim if succeeds {
    grows_into(old levels, levels) and numbering.are_sound(result.levels)
  }

  links = layer.groups.map(group => Size(group.exits.sum(exit => exit.links.size)))
  first_pages = allot_pages(links)
  var worst = List<Size>()
  for i, group in layer.groups {
    pages = first_pages[i + 1] - first_pages[i]

    // One more list of ways may be needed for each border at which the exits part.
    way_lists = min(levels.size, max(group.exits.size - 1, 1))
    worst.push(
      links[i] * bytes_to_resolve_link
        + way_lists * group.size * (bytes_per_way + 1)
        + levels.size * (pages + 1) * bytes_per_page
    )
  }

  page_count = first_pages[layer.groups.size]
  memory.spend(levels.size * page_count * bytes_per_page)
  var junctions = take layer.groups, above = List<List<Way>>()
  memory.run_jobs(worst, (start, end) => {
    // A group's counts stay right as later groups add their pages to the same levels.
    invariant grows_into(old levels, levels) and will_be_sound(levels, below.levels, above, lift)

    resolved = resolve_groups(edit junctions[start..end], first_pages[start..end], below, lift)
    kept = resolved.map(group => group.bytes())
    file_groups(resolved, first_pages[start..end], edit levels, edit above, lift, below.levels)
    kept
  })

  proof layer_is_finished(levels, below.levels, above, lift)
  shrink_pages(edit levels)
  for level in levels {
    memory.refund((page_count - level.pages.size) * bytes_per_page)
  }

  Landing { ways: above, lift, levels: proof_only(levels + below.levels) }
}

fn shrink_pages(edit levels: [Level]) {
  claim levels == old levels

  for edit level in levels { level.pages.shrink_to_fit() }
}

// Frees each group's links on the core that's done with them.
fn resolve_groups(
  edit groups: [Junction],
  first_pages: [Int],
  below: Landing,
  lift: Depth,
) -> List<Resolved> {
  claim if succeeds {
    are_right(result, first_pages, below.lift, lift, below.levels)
  }

  var resolved = List.filled_by(first_pages.size, _ => Resolved { ways: [], pages: [] })
  parallel.each_index(first_pages.size, i => {
    first = NodeId(first_pages[i] * page_size)
    resolved[i] = resolve_group(groups[i], below, first, lift)
    groups[i].exits = []
  })

  resolved
}

// Adds the groups' pages to the levels, and their ways to `above`.
fn file_groups(
  take groups: List<Resolved>,
  first_pages: [Int],
  edit levels: [Level],
  edit above: List<List<Way>>,
  _lift: Depth,
  lower: ProofOnly<List<Level>>,
) {
  spec is_ready = are_right(old groups, first_pages, old levels.size, _lift, lower)
    and will_be_sound(old levels, lower, old above, _lift)
  claim if is_ready {
    grows_into(old levels, levels) and will_be_sound(levels, lower, above, _lift)
  }

  for i, group in take groups {
    spec (earlier, whole) = (levels, group)
    Resolved { ways, pages, ledger: _ } = take group
    file_pages(pages, first_pages[i], edit levels)
    proof if is_ready {
      group_is_filed(whole, first_pages[i], earlier, levels, lower, above, _lift)
    }

    above.push(ways)
  }
}

// Puts a group's pages for each level in the place that was allotted to them.
fn file_pages(take pages: List<List<List<Node>>>, first_page: Int, edit levels: [Level]) {
  require pages.size == levels.size
  claim every depth in 0..levels.size {
    is_filed((old pages)[depth], first_page, (old levels)[depth], levels[depth])
  }

  for depth, own in take pages {
    if own.is_empty() { continue }
    if levels[depth].pages.size > first_page { panic("a group has no more nodes than links") }
    levels[depth].pages.grow_to(first_page, [])
    levels[depth].pages.append(own)
  }
}

// Gives each group its own pages in every level, with room for a node for each of its links.
// Returns the first page of each, and then the number of pages.
fn allot_pages(links: [Size]) -> List<Int> {
  claim fails == (links.sum(count => count.ceil_div(page_size)) * page_size >= 1 << 32)

  // No id wraps around, or is given to two groups.
  claim if succeeds {
    result.size == links.size + 1 and every i in 0..links.size {
      0 <= result[i] and result[i] * page_size + links[i] <= result[i + 1] * page_size < 1 << 32
    }
  }

  var first_pages: List<Int> = [0]
  for i, count in links {
    invariant first_pages[i] == links[..i].sum(count => count.ceil_div(page_size))

    first_pages.push(first_pages[i] + count.ceil_div(page_size))
  }

  if first_pages[links.size] * page_size > NodeId.max_value() { fail Refusal.too_many_nodes }
  first_pages
}

// The way from each state of a group, and the pages that it adds to each level of its layer.
type Resolved {
  ways: List<Way>,
  pages: List<List<List<Node>>>,
  ledger: ProofOnly<Ledger> = proof_only(Ledger { first: 0, totals: [], lower: [] }),
}

fn Resolved.bytes(self) -> Size {
  @ways.size * bytes_per_way + @pages.sum(own => own.sum(page => page.size)) * bytes_per_node
}

// The nodes that one group has made, for each level of its layer. Ids start from `first` in each.
type Workshop { first: NodeId, nodes: List<List<Node>>, ledger: ProofOnly<Ledger> }
  claim @ledger.first == @first and @ledger.totals.size == @nodes.size <= route.max_stage
  claim @ledger.has_nodes(@nodes)
  claim every method { @ledger.extends(old @ledger) }

// The way from each of a group's states by some of its exits. `reached` has a bit for each state
// that survives any of them.
type Ways { ways: List<Way>, reached: List<u64> }

fn resolve_group(group: Junction, below: Landing, first: NodeId, lift: Depth) -> Resolved {
  claim if succeeds { result.is_right(first, below.lift, lift, below.levels) }

  nodes = List<List<Node>>.filled(below.lift, [])
  spec blank = Ledger { first, totals: nodes.map(_ => range_list(0, 0)), lower: below.levels }
  var shop = Workshop { first, nodes, ledger: proof_only(blank) }
  var ways = take shop.resolve(group.exits, group.size, below.ways).ways
  shop.lift(edit ways, lift)
  pages = shop.nodes.map(level => paged(level))
  Resolved { ways, pages, ledger: shop.ledger }
}

fn paged(nodes: [Node]) -> List<List<Node>> {
  claim every i in 0..nodes.size { node_at(result, i) == nodes[i] }
  claim every number, page in result {
    page.size <= page_size and number * page_size + page.size <= nodes.size
  }

  List.filled_by(
    nodes.size.ceil_div(page_size),
    number => copy nodes.chunk_up_to(number, page_size),
  )
}

// The exits are in the order of their maps.
simd fn Workshop.resolve(edit self, exits: [Exit], size: Size, below: [List<Way>]) -> Ways {
  proved require are_lifted(below, @nodes.size, @ledger.lower)
  claim if succeeds {
    every way in result.ways { @ledger.has_way(way) }
  }

  if exits.size <= 1 {
    var found = Ways { ways: List.filled(size, no_way), reached: List.filled(blocks_for(size), 0) }
    for exit in exits { @follow(edit found, exit, below[exit.group], 0) }
    return found
  }

  // The exits part at the first border that they disagree about.
  depth = (exits[0].joins ^ exits[exits.size - 1].joins).trailing_zeros()
  cuts = exits.count(exit => (exit.joins >> depth) & 1 == 0)
  var found = @resolve(exits[..cuts], size, below)
  if exits[cuts..] is [exit] {
    @follow(edit found, exit, below[exit.group], depth)
  } else {
    joining = @resolve(exits[cuts..], size, below)
    @add(edit found, joining.reached, depth, (state, _) => joining.ways[state])
  }

  found
}

const prefetch_distance = 32

simd fn Workshop.follow(edit self, edit found: Ways, exit: Exit, targets: [Way], depth: Depth) {
  require exit.joins >> @nodes.size == 0
  proved require every way in targets { is_lifted(way, @nodes.size, @ledger.lower) }
  proved require every way in found.ways { @ledger.has_way(way) }
  claim if succeeds {
    every way in found.ways { @ledger.has_way(way) }
  }

  (links, joins) = (exit.links[..], exit.joins)
  prove every way in targets {
    @ledger.has_way(Way { arc: Arc { bits: way.arc.bits | u64(joins) }, count: way.count })
  } by {
    joins_fill_the_blank(@ledger, way, joins)
  }

  @add(edit found, exit.survivors, depth, (_, link) => {
    if links.get(link + prefetch_distance) is some(later) { targets.prefetch(later) }
    Way { arc, count } = targets[links[link]]
    Way { arc: Arc { bits: arc.bits | u64(joins) }, count }
  })
}

// Adds the ways that join the border at `depth` to those that cut it. `way_from` is given one of
// the `states`, and how many of them come before it.
inline fn Workshop.add(
  edit self,
  edit found: Ways,
  states: [u64],
  depth: Depth,
  way_from: fn(Int, Int) -> Way,
) {
  proved require every way in found.ways { @ledger.has_way(way) }
  proved require every state: Int {
    every link: Int {
      if way_from(state, link) returns way { @ledger.has_way(way) }
    }
  }

  claim if succeeds {
    every way in found.ways { @ledger.has_way(way) }
  }

  var forks = 0
  for block, joining in states { forks += (joining & found.reached[block]).count_ones() }
  edit nodes = @nodes[depth]
  nodes.reserve_exact(forks + 1)
  var table = merger.new_table(2 * forks), before = 0
  edit ways = found.ways[..]
  first = @first
  for block, joining in states {
    // New nodes leave the counts of the old ones alone. The proof is much slower without this.
    invariant @ledger.extends(old @ledger) and @ledger.has_nodes(@nodes)

    cutting = found.reached[block]
    found.reached[block] |= joining
    var left = joining & ~cutting
    while left != 0 {
      invariant every way in ways { @ledger.has_way(way) }

      state = block * block_size + masks.first_set_bit(left)
      ways[state] = way_from(state, before + (joining & ~left & (left - 1)).count_ones())
      left = masks.clear_first_set_bit(left)
    }

    left = joining & cutting
    while left != 0 {
      invariant @ledger.extends(old @ledger) and @ledger.has_nodes(@nodes)
      invariant every way in ways { @ledger.has_way(way) }

      state = block * block_size + masks.first_set_bit(left)
      join = way_from(state, before + (joining & ~left & (left - 1)).count_ones())
      left = masks.clear_first_set_bit(left)
      edit way = ways[state]
      if join.count == 0 { continue }
      if way.count == 0 {
        way = join
        continue
      }

      // Every state can be reached from the root, so if one count overflows, the total would too.
      count = way.count.checked_add(join.count) else fail Refusal.too_many_maps
      node = fork(way.arc.after(depth), join.arc.after(depth), way.count)
      prove begins_with(node.cut(), :cut) and begins_with(node.join(), :join)
      proof count_skips_levels(@ledger, way.arc, depth)
      proof count_skips_levels(@ledger, join.arc, depth)
      spec earlier = @nodes
      place = share(node, edit nodes, edit table)
      proof node_is_noted(@ledger, earlier, @nodes, depth, node, place, count)
      @ledger = proof_only(@ledger.with_node(depth, place, count))
      id = first + place
      proof arc_ends_at_node(@ledger, way.arc, depth, id)
      way = Way { arc: way.arc.ending_at(depth, id), count }
    }

    before += joining.count_ones()
  }
}

// The arcs would be the wrong way round if the search had left a group's exits out of order.
inline fn fork(cut: Arc, join: Arc, cutting: Int) -> Node {
  require min(cut.path(), join.path()) > 1, ~cut.path() & join.path() & 1 == 1
  claim result.cutting == cutting and result.cut() == cut and result.join() == join

  Node { cutting, arcs: [cut, join] }
}

// Returns the position of a node, which it shares with an equal one if that's still in the table.
// Either is about as likely, so this takes no branch.
inline fn share(node: Node, edit nodes: List<Node>, edit table: [u32]) -> u32 {
  claim is_shared(old nodes, nodes, node, result)

  (cut, join) = (node.cut().bits, node.join().bits)
  edit place = table[merger.home_slot(merger.digest([cut, join]), u32(table.size))]
  new = u32(nodes.size)
  nodes.push(node)
  old_node = nodes[place]
  is_known = ((old_node.cut().bits ^ cut) | (old_node.join().bits ^ join) == 0) & (place != new)
  nodes.truncate(nodes.size - Int(is_known))
  place = if is_known { place } else { new }
  place
}

// Makes the ways start some levels further up. An arc that would then be too long is broken first,
// by a node that offers no choice.
simd fn Workshop.lift(edit self, edit ways: [Way], levels: Depth) {
  proved require every way in ways { @ledger.has_way(way) }
  claim every way in ways { @ledger.has_lifted(way, levels) }

  too_long = u64(1) << (diagram.reach - levels)
  for done, edit way in ways {
    invariant @ledger.extends(old @ledger)
    invariant every i in 0..done {
      (ways[i].count == 0 or is_blank(ways[i], levels))
        and @ledger.has_way(Way { ..ways[i], arc: ways[i].arc.after(levels) })
    }

    if u64(way.arc.path()) >= too_long { way.arc = @break_arc(way) }
    way.arc = lifted(way.arc, levels)
  }
}

inline fn lifted(arc: Arc, levels: Depth) -> Arc {
  claim result.after(levels) == arc and result.path().trailing_zeros() >= levels

  arc.with_path(u32(u64(arc.path()) << levels))
}

fn Workshop.break_arc(edit self, way: Way) -> Arc {
  proved require way.arc.path() > 1, @ledger.has_way(way)
  claim @ledger.has_way(Way { arc: result, count: way.count })

  if way.count == 0 { return dead_end }
  place = @nodes[0].size
  id = @first + u32(place)
  node = if way.arc.path() & 1 == 0 {
    Node { cutting: way.count, arcs: [way.arc, dead_end] }
  } else {
    Node { cutting: 0, arcs: [dead_end, way.arc] }
  }

  spec earlier = @nodes
  @nodes[0].push(node)
  proof node_is_noted(@ledger, earlier, @nodes, 0, node, place, way.count)
  @ledger = proof_only(@ledger.with_node(0, place, way.count))
  way.arc.ending_at(0, id)
}
