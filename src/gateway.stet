// A list of every way through a diagram's first levels, so that one lookup takes a map past them.
import ./diagram { Arc, Diagram, dead_end }

// One way to decide the first borders, with a bit in `joins` for each. The maps that begin like
// that are numbered from `first`, and go on by `arc`.
pub data Opening { first: Int, arc: Arc, joins: u32 }

// `depth` is the number of levels that it passes. The openings are in order, and one more marks the
// end. A search for map n starts at the opening `guide[n >> shift]`.
pub type Gateway { pub readonly depth: Size, openings: List<Opening>, guide: List<u32>, shift: Int }

const max_depth = 32

// A longer list wouldn't stay in the cache.
const max_openings = 1 << 14

// Goes as deep as it can with about this many openings.
pub fn Gateway.of(maps: Diagram, wanted: Size) -> Gateway {
  var openings: List<Opening> = [Opening { first: 0, arc: maps.root, joins: 0 }], depth = 0
  while depth < min(maps.levels.size, max_depth) and openings.size < min(wanted, max_openings) {
    var longer = List<Opening>()
    longer.reserve_exact(2 * openings.size + 1)
    for opening in openings {
      if opening.arc.length() != 0 {
        longer.push(opening.along(opening.arc, depth, 0))
        continue
      }

      node = diagram.item(maps.levels[depth].pages, opening.arc.node())
      if node.cut() != dead_end { longer.push(opening.along(node.cut(), depth, 0)) }
      if node.join() != dead_end { longer.push(opening.along(node.join(), depth, node.cutting)) }
    }

    (openings, depth) = (longer, depth + 1)
  }

  shift = max(u64(maps.total).bit_width() - u64(2 * openings.size).bit_width(), 0)
  openings.push(Opening { first: maps.total, arc: dead_end, joins: 0 })
  var guide = List<u32>()
  for i, next in openings[1..] { guide.grow_to(((next.first - 1) >> shift) + 1, u32(i)) }
  Gateway { depth, openings, guide, shift }
}

inline fn Opening.along(self, arc: Arc, depth: Int, skipped: Int) -> Opening {
  Opening {
    first: @first + skipped,
    arc: arc.after(1),
    joins: @joins | ((arc.path() & 1) << depth),
  }
}

// Returns the opening of the map with this number.
pub inline fn Gateway.opening_for(self, rank: Int) -> Opening {
  var at = Int(@guide[rank >> @shift])
  at += Int(@openings[at + 1].first <= rank)
  while @openings[at + 1].first <= rank { at += 1 }
  @openings[at]
}
