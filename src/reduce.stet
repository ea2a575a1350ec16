// Turns the search into the diagram, from its last layer up, and counts the maps on the way.
//
// A state needs a node only where two of its exits both lead to maps. Most states need none, and
// are just an arc to a node further down.
import masks
import parallel
import ./budget { Budget, Refusal }
import ./diagram {
  Arc, Diagram, Level, Node, NodeId, bytes_per_node, bytes_per_page, dead_end, page_size,
}
import ./group { block_size, blocks_for }
import ./kingdom { Kingdom }
import ./merger
import ./route { Step }
import ./search { Exit, Junction, Layer, Search }

// The arc that a state stands for, and the number of maps that it leads to.
data Way { arc: Arc, count: Int }

// A border's place in its layer, or the number of borders there.
type Depth = Int where 0 <= it <= route.max_stage

const no_way = Way { arc: dead_end, count: 0 }

// For each parish and border, this covers the route and the lists that have an item for each step.
const bytes_per_place = 256
const bytes_per_way = 16

// At worst, each link needs a node, a copy of that, and room in a hash table.
const bytes_to_resolve_link = 2 * bytes_per_node + 16

pub fn diagram_of(realm: Kingdom, edit memory: Budget) -> Diagram {
  memory.spend((realm.parishes.size + realm.borders.size) * bytes_per_place)
  chosen = route.choose(realm) else fail Refusal.frontier_too_wide
  diagram_along(realm, chosen.steps, edit memory)
}

pub fn diagram_along(realm: Kingdom, steps: [Step], edit memory: Budget) -> Diagram {
  Search { layers: found, is_complete } = take search.explore(realm, steps, edit memory)
  var layers = found, levels = steps.map(step => Level { step, pages: [] })
  finished = Way { arc: Arc.of(u32(1) << (layers.last()?.borders else 0), 0), count: 1 }
  var below = is_complete.map(is_map => List.filled(1, if is_map { finished } else { no_way }))
  memory.spend(way_bytes(below))

  var end = levels.size
  while layers.pop() is some(layer) {
    (start, bytes) = (end - layer.borders, layer.bytes())
    above = resolve_layer(
      layer,
      below,
      layers.last()?.borders else 0,
      edit levels[start..end],
      edit memory,
    )
    memory.refund(way_bytes(below) + bytes)
    (below, end) = (above, start)
  }

  memory.refund(way_bytes(below))
  root = if below.is_empty() { no_way } else { below[0][0] }
  Diagram { levels, root: if root.count == 0 { dead_end } else { root.arc }, total: root.count }
}

fn way_bytes(groups: [List<Way>]) -> Size { groups.sum(ways => ways.size * bytes_per_way) }

// Fills in a layer's levels, and returns the way from each of its states. Those start `lift` levels
// further up, with the layer above, whose exits have only to set the bits of their joins.
fn resolve_layer(
  take layer: Layer,
  below: [List<Way>],
  lift: Depth,
  edit levels: [Level],
  edit memory: Budget,
) -> List<List<Way>> {
  links = layer.groups.map(group => Size(group.exits.sum(exit => exit.links.size)))
  first_pages = allot_pages(links)
  var worst = List<Size>()
  for i, group in layer.groups {
    pages = first_pages[i + 1] - first_pages[i]

    // One more list of ways may be needed for each border at which the exits part.
    way_lists = min(levels.size, max(group.exits.size - 1, 1))
    worst.push(
      links[i] * bytes_to_resolve_link
        + way_lists * group.size * (bytes_per_way + 1)
        + levels.size * (pages + 1) * bytes_per_page
    )
  }

  page_count = first_pages[layer.groups.size]
  memory.spend(levels.size * page_count * bytes_per_page)
  borders = layer.borders
  var junctions = take layer.groups, above = List<List<Way>>()
  memory.run_jobs(worst, (start, end) => {
    var resolved = List.filled_by(end - start, _ => Resolved { ways: [], pages: [] })
    edit groups = junctions[start..end]
    parallel.each_index(groups.size, i => {
      first = NodeId(first_pages[start + i] * page_size)
      resolved[i] = resolve_group(groups[i], below, borders, first, lift)
      groups[i].exits = []
    })

    var kept = List<Size>()
    for i, group in take resolved {
      Resolved { ways, pages } = take group
      kept.push(ways.size * bytes_per_way)
      for depth, own in take pages {
        if own.is_empty() { continue }
        kept[i] += own.sum(page => page.size) * bytes_per_node
        levels[depth].pages.grow_to(first_pages[start + i], [])
        levels[depth].pages.append(own)
      }

      above.push(ways)
    }

    kept
  })

  for edit level in levels {
    level.pages.shrink_to_fit()
    memory.refund((page_count - level.pages.size) * bytes_per_page)
  }

  above
}

// Gives each group its own pages in every level, with room for a node for each of its links.
// Returns the first page of each, and then the number of pages.
fn allot_pages(links: [Size]) -> List<Int> {
  claim fails == (links.sum(count => count.ceil_div(page_size)) * page_size >= 1 << 32)

  // No id wraps around, or is given to two groups.
  claim if succeeds {
    result.size == links.size + 1 and every i in 0..links.size {
      0 <= result[i] and result[i] * page_size + links[i] <= result[i + 1] * page_size < 1 << 32
    }
  }

  var first_pages: List<Int> = [0]
  for i, count in links {
    invariant first_pages.size == i + 1
    invariant first_pages[i] == links[..i].sum(count => count.ceil_div(page_size))
    invariant every j in 0..i {
      0 <= first_pages[j]
        and first_pages[j] * page_size + links[j] <= first_pages[j + 1] * page_size
        and first_pages[j + 1] <= first_pages[i]
    }

    first_pages.push(first_pages[i] + count.ceil_div(page_size))
  }

  if first_pages[links.size] * page_size > NodeId.max_value() { fail Refusal.too_many_nodes }
  first_pages
}

// The way from each state of a group, and the pages that it adds to each level of its layer.
type Resolved { ways: List<Way>, pages: List<List<List<Node>>> }

// The nodes that one group has made, for each level of its layer. Ids start from `first` in each.
type Workshop { first: NodeId, nodes: List<List<Node>> }

// The way from each of a group's states by some of its exits. `reached` has a bit for each state
// that survives any of them.
type Ways { ways: List<Way>, reached: List<u64> }

fn resolve_group(
  group: Junction,
  below: [List<Way>],
  borders: Int,
  first: NodeId,
  lift: Depth,
) -> Resolved {
  var shop = Workshop { first, nodes: List.filled(borders, []) }
  var ways = take shop.resolve(group.exits, group.size, below).ways
  shop.lift(edit ways, lift)
  Resolved { ways, pages: shop.nodes.map(nodes => nodes.chunks(page_size).map(page => copy page)) }
}

// The exits are in the order of their maps.
simd fn Workshop.resolve(edit self, exits: [Exit], size: Size, below: [List<Way>]) -> Ways {
  if exits.size <= 1 {
    var found = Ways { ways: List.filled(size, no_way), reached: List.filled(blocks_for(size), 0) }
    for exit in exits { @follow(edit found, exit, below[exit.group], 0) }
    return found
  }

  // The exits part at the first border that they disagree about.
  depth = (exits[0].joins ^ exits[exits.size - 1].joins).trailing_zeros()
  cuts = exits.count(exit => (exit.joins >> depth) & 1 == 0)
  var found = @resolve(exits[..cuts], size, below)
  if exits[cuts..] is [exit] {
    @follow(edit found, exit, below[exit.group], depth)
  } else {
    joining = @resolve(exits[cuts..], size, below)
    @add(edit found, joining.reached, depth, (state, _) => joining.ways[state])
  }

  found
}

const prefetch_distance = 32

simd fn Workshop.follow(edit self, edit found: Ways, exit: Exit, targets: [Way], depth: Depth) {
  (links, joins) = (exit.links[..], exit.joins)
  @add(edit found, exit.survivors, depth, (_, link) => {
    if links.get(link + prefetch_distance) is some(later) { targets.prefetch(later) }
    Way { arc, count } = targets[links[link]]
    Way { arc: Arc { bits: arc.bits | u64(joins) }, count }
  })
}

// Adds the ways that join the border at `depth` to those that cut it. `way_from` is given one of
// the `states`, and how many of them come before it.
inline fn Workshop.add(
  edit self,
  edit found: Ways,
  states: [u64],
  depth: Depth,
  way_from: fn(Int, Int) -> Way,
) {
  var forks = 0
  for block, joining in states { forks += (joining & found.reached[block]).count_ones() }
  edit nodes = @nodes[depth]
  nodes.reserve_exact(forks + 1)
  var table = merger.new_table(2 * forks), before = 0
  edit ways = found.ways[..]
  first = @first
  for block, joining in states {
    cutting = found.reached[block]
    found.reached[block] |= joining
    var left = joining & ~cutting
    while left != 0 {
      state = block * block_size + masks.first_set_bit(left)
      ways[state] = way_from(state, before + (joining & ~left & (left - 1)).count_ones())
      left = masks.clear_first_set_bit(left)
    }

    left = joining & cutting
    while left != 0 {
      state = block * block_size + masks.first_set_bit(left)
      join = way_from(state, before + (joining & ~left & (left - 1)).count_ones())
      left = masks.clear_first_set_bit(left)
      edit way = ways[state]
      if join.count == 0 { continue }
      if way.count == 0 {
        way = join
        continue
      }

      node = Node { cutting: way.count, arcs: [way.arc.after(depth), join.arc.after(depth)] }
      place = share(node, edit nodes, edit table)

      // Every state can be reached from the root, so if one count overflows, the total would too.
      count = way.count.checked_add(join.count) else fail Refusal.too_many_maps
      way = Way { arc: way.arc.ending_at(depth, first + place), count }
    }

    before += joining.count_ones()
  }
}

// Returns the position of a node, which it shares with an equal one if that's still in the table.
// Either is about as likely, so this takes no branch.
inline fn share(node: Node, edit nodes: List<Node>, edit table: [u32]) -> u32 {
  (cut, join) = (node.cut().bits, node.join().bits)
  edit place = table[merger.home_slot(merger.digest([cut, join]), u32(table.size))]
  new = u32(nodes.size)
  nodes.push(node)
  old_node = nodes[place]
  is_known = ((old_node.cut().bits ^ cut) | (old_node.join().bits ^ join) == 0) & (place != new)
  nodes.truncate(nodes.size - Int(is_known))
  place = if is_known { place } else { new }
  place
}

// Makes the ways start some levels further up. An arc that would then be too long is broken first,
// by a node that offers no choice.
simd fn Workshop.lift(edit self, edit ways: [Way], levels: Depth) {
  too_long = u64(1) << (diagram.reach - levels)
  for edit way in ways {
    if u64(way.arc.path()) >= too_long { way.arc = @break_arc(way) }
    way.arc = way.arc.with_path(u32(u64(way.arc.path()) << levels))
  }
}

fn Workshop.break_arc(edit self, way: Way) -> Arc {
  if way.count == 0 { return dead_end }
  id = @first + u32(@nodes[0].size)
  @nodes[0].push(
    if way.arc.path() & 1 == 0 {
      Node { cutting: way.count, arcs: [way.arc, dead_end] }
    } else {
      Node { cutting: 0, arcs: [dead_end, way.arc] }
    }
  )

  way.arc.ending_at(0, id)
}
