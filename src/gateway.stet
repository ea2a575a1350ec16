// A list of every way through a diagram's first levels, so that one lookup takes a map past them.
import ./diagram { Arc, Diagram, dead_end }
import ./numbering

// One way to decide the first borders, with a bit in `joins` for each. The maps that begin like
// that are numbered from `first`, and go on by `arc`.
pub data Opening { first: Int, arc: Arc, joins: u32 }

// `depth` is the number of levels that it passes. The openings are in order, and one more marks the
// end. A search for map n starts at the opening `guide[n >> shift]`.
pub type Gateway { pub readonly depth: Size, openings: List<Opening>, guide: List<u32>, shift: Int }

// The maps that come through an opening end before this number.
spec fn Opening.end(self, maps: Diagram, depth: Int) -> Int {
  @first + numbering.count(maps.levels, [], depth, @arc)
}

// The map with this number begins as the opening does.
pub spec fn Opening.has(self, maps: Diagram, depth: Int, rank: Int) -> Bool {
  numbering.is_at(maps, [], rank, depth, @arc, rank - @first) and every d in 0..max_depth {
    has_bit32(@joins, d) == (d < depth and numbering.joins(maps, rank, d))
  }
}

spec fn Opening.is_right(self, maps: Diagram, depth: Int) -> Bool {
  opaque
  every rank in @first..@end(maps, depth) { @has(maps, depth, rank) }
}

// These openings have all of the first `count` maps.
spec fn cover(openings: [Opening], maps: Diagram, depth: Int, count: Int) -> Bool {
  start_of(openings, openings.size, maps, depth) == count and every i, opening in openings {
    opening.is_right(maps, depth) and opening.first == start_of(openings, i, maps, depth)
  }
}

spec fn start_of(openings: [Opening], at: Int, maps: Diagram, depth: Int) -> Int {
  if 0 < at <= openings.size { openings[at - 1].end(maps, depth) } else { 0 }
}

pub spec fn Gateway.is_of(self, maps: Diagram) -> Bool {
  last = @openings.size - 1
  last >= 0
    and 0 <= @shift < 64
    and @depth <= min(maps.levels.size, max_depth)
    and cover(@openings[..last], maps, @depth, @openings[last].first)
    and every i, at in @guide { at < last and (@openings[at].first - 1) >> @shift < i }
}

const max_depth = 32

// A longer list wouldn't stay in the cache.
const max_openings = 1 << 14

// Goes as deep as it can with about this many openings.
pub fn Gateway.of(maps: Diagram, wanted: Size) -> Gateway {
  proved require numbering.is_sound(maps)
  claim result.is_of(maps)

  var openings: List<Opening> = [Opening { first: 0, arc: maps.root, joins: 0 }], depth = 0
  while depth < min(maps.levels.size, max_depth) and openings.size < min(wanted, max_openings) {
    // Every map comes through just one of the openings.
    invariant cover(openings, maps, depth, maps.total)

    (openings, depth) = (deepened(openings, maps, depth), depth + 1)
  }

  shift = max(u64(maps.total).bit_width() - u64(2 * openings.size).bit_width(), 0)
  openings.push(Opening { first: maps.total, arc: dead_end, joins: 0 })
  guide = guide_to(openings, shift)
  Gateway { depth, openings, guide, shift }
}

// Takes the openings through one more level.
fn deepened(openings: [Opening], maps: Diagram, depth: Size) -> List<Opening> {
  require depth < min(maps.levels.size, max_depth)
  proved require numbering.is_sound(maps), cover(openings, maps, depth, maps.total)
  claim cover(result, maps, depth + 1, maps.total)

  var longer = List<Opening>()
  longer.reserve_exact(2 * openings.size + 1)
  for done, opening in openings {
    invariant cover(longer, maps, depth + 1, start_of(openings, done, maps, depth))

    if opening.arc.length() != 0 {
      longer.push(opening.along(maps, opening.arc, depth, 0))
      continue
    }

    node = diagram.item(maps.levels[depth].pages, opening.arc.node())
    proof numbering.at_a_node(maps.levels, depth, opening.arc, node)
    if node.cut() != dead_end { longer.push(opening.along(maps, node.cut(), depth, 0)) }
    if node.join() != dead_end {
      longer.push(opening.along(maps, node.join(), depth, node.cutting))
    }
  }

  longer
}

inline fn Opening.along(self, _maps: Diagram, arc: Arc, depth: Size, skipped: Int) -> Opening {
  proved require depth < min(_maps.levels.size, max_depth), @is_right(_maps, depth)
  proved require arc.path() == 0 or numbering.goes_by(_maps.levels, depth, @arc, arc, skipped)
  claim result.first == @first + skipped and result.is_right(_maps, depth + 1)
  claim result.end(_maps, depth + 1) == result.first + numbering.count(_maps.levels, [], depth, arc)

  next = Opening {
    first: @first + skipped,
    arc: arc.after(1),
    joins: @joins | ((arc.path() & 1) << depth),
  }

  proof numbering.along_an_arc(_maps.levels, depth, arc)
  prove if arc.path() == 0 { next.arc.path() == 0 } by bits
  prove every rank in next.first..next.end(_maps, depth + 1) {
    next.has(_maps, depth + 1, rank)
  } by {
    unfold @is_right(_maps, depth)
  }

  next
}

fn guide_to(openings: [Opening], shift: Int) -> List<u32> {
  require 0 <= shift < 64
  proved require openings.size > 0 and openings[0].first == 0
  claim every i, at in result {
    at < openings.size - 1 and (openings[at].first - 1) >> shift < i
  }

  var guide = List<u32>()
  for done, next in openings[1..] {
    invariant (openings[done].first - 1) >> shift < guide.size

    guide.grow_to(((next.first - 1) >> shift) + 1, u32(done))
  }

  guide
}

// Returns the opening of the map with this number.
pub inline fn Gateway.opening_for(self, _maps: Diagram, rank: Int) -> Opening {
  claim if @is_of(_maps) { result.has(_maps, @depth, rank) }

  var at = Int(@guide[rank >> @shift])
  at += Int(@openings[at + 1].first <= rank)
  while @openings[at + 1].first <= rank { at += 1 }

  @openings[at]
}
