// Finds the seats that many maps win, given their numbers.
//
// The maps go down the diagram together, a level at a time. So their reads don't wait for each
// other, and a level is fetched once for all of them. Their votes are added up afterward, in
// vectors, so that those don't crowd the level out of the cache.
part proofs/crowd, proofs/tally

import masks
import ./atlas { Atlas }
import ./course { Turn, islands_won, margins_of }
import ./diagram { Arc, Diagram, Node, NodeId, dead_end, page_size }
import ./gateway { Gateway }
import ./kingdom { Border, Kingdom, max_districts }
import ./lanes { Slot, Slots, slot_count }
import ./linkage { are_linked }
import ./numbering
import ./reckoning { Reckoning, by_slot, grown }
import ./route { Step, has_entered, occupant }
import ./rules { Plan }

const squad_size = 64

type Row = [u8; squad_size]

// Some maps that are part of the way down, with one in each lane.
type Squad {
  // The rest of the arc that each is on, and its number among the maps that the arc leads to.
  paths: [u32; squad_size] = [0; squad_size],
  nodes: [NodeId; squad_size] = [0; squad_size],
  ranks: [Int; squad_size] = [0; squad_size],

  // A bit for each map whose arc ends at this level.
  arrived: u64 = 0,
}

// A squad's districts, as far as they've been drawn. Each slot has the set of slots in its piece,
// and some of that piece's voters.
type Tally {
  together: [Row; slot_count] = [[0; squad_size]; slot_count],
  roses: [Row; slot_count] = [[0; squad_size]; slot_count],
  thistles: [Row; slot_count] = [[0; squad_size]; slot_count],
  seats: Row = [0; squad_size],
}

// Returns how many maps to judge at once. A larger crowd shares more of what it reads, but has to
// leave that some room in the cache, and each of its maps takes a bit for each level.
pub fn best_size(maps: Atlas) -> Size {
  ((1 << 22) / max(maps.diagram.levels.size, 1)).clamp(squad_size, 1 << 14)
}

// The map with this number has this many districts where the Rose has the most voters.
pub spec fn wins(maps: Atlas, rank: Int, count: Int) -> Bool {
  opaque
  every plan: Plan {
    if maps.is_map_at([], rank, plan) {
      count == range_list(0, max_districts).count(d => rules.is_won(maps.kingdom, plan, d))
    }
  }
}

// Returns how many seats the Rose wins in each of the maps with these numbers.
pub fn seats(maps: Atlas, gateway: Gateway, ranks: [Int]) -> List<u8> {
  proved require gateway.is_of(maps.diagram)
  claim result.size == ranks.size
  claim every i, rank in ranks { wins(maps, rank, result[i]) }

  if ranks.is_empty() { return [] }
  depth = maps.diagram.levels.size
  joins = descend(maps.diagram, gateway, ranks)
  islands = course.island_seats(maps)
  turns = course.turns_of(maps)
  var won = List<u8>()
  for squad in 0..ranks.size.ceil_div(squad_size) {
    invariant won.size == squad * squad_size
    invariant every i, count in won { wins(maps, ranks.get(i) else 0, count) }

    words = joins.chunk(squad, depth)
    prove every d in 0..depth { words[d] == word_at(joins, depth, squad, d) }

    counts = count_seats(turns, words, islands)
    prove every k in 0..squad_size { wins(maps, rank_in(ranks, squad, k), counts[k]) } by {
      lane_is_judged(maps, rank_in(ranks, squad, k), k, turns, words, islands, counts[k])
    }

    won.extend(counts)
  }

  won.truncate(ranks.size)
  won
}

// Returns a word for each squad and level, with a bit for each map that joins the level's border.
fn descend(maps: Diagram, gateway: Gateway, ranks: [Int]) -> List<u64> {
  spec count = ranks.size.ceil_div(squad_size)
  proved require numbering.is_sound(maps), gateway.is_of(maps)
  claim every squad in 0..count {
    every d in 0..maps.levels.size {
      has_joins(word_at(result, maps.levels.size, squad, d), maps, ranks, squad, d)
    }
  }

  stride = maps.levels.size
  var joins = List<u64>.filled(ranks.size.ceil_div(squad_size) * stride, 0), squads = List<Squad>()
  squads.reserve_exact(ranks.size.ceil_div(squad_size))
  for number in 0..ranks.size.ceil_div(squad_size) {
    invariant squads.size == number
      and every i, squad in squads { squad.is_at(maps, ranks, i, gateway.depth) }

    squads.push(Squad.through(maps, gateway, ranks, number, edit joins))
  }

  for depth in gateway.depth..stride {
    invariant every i in 0..squads.size {
      every d in 0..depth { has_joins(word_at(joins, stride, i, d), maps, ranks, i, d) }
    }

    pass(maps, ranks, depth, edit squads, edit joins)
  }

  joins
}

inline fn write_joins(edit joins: [u64], stride: Size, squad: Size, depth: Size, word: u64) {
  proved require depth < stride
  claim every i: Size {
    every d in 0..stride {
      word_at(joins, stride, i, d)
        == if i == squad and d == depth { word } else { word_at(old joins, stride, i, d) }
    }
  }

  joins[squad * stride + depth] = word
}

// Returns a squad that has come through the gateway, and writes what it joined on the way. A lane
// that's left over follows map 0.
simd fn Squad.through(
  maps: Diagram,
  gateway: Gateway,
  ranks: [Int],
  number: Size,
  edit joins: [u64],
) -> Squad {
  spec stride = maps.levels.size
  proved require gateway.is_of(maps)
  claim result.is_at(maps, ranks, number, gateway.depth)
  claim every d in 0..gateway.depth {
    has_joins(word_at(joins, stride, number, d), maps, ranks, number, d)
  }

  claim every i in 0..number {
    every d in 0..stride {
      word_at(joins, stride, i, d) == word_at(old joins, stride, i, d)
    }
  }

  var squad = Squad {}, joined = [u32(0); squad_size]
  for lane in 0..squad_size {
    invariant every k in 0..lane {
      every d in 0..gateway.depth {
        has_bit32(joined[k], d) == numbering.joins(maps, rank_in(ranks, number, k), d)
      }
    }

    rank = ranks.get(number * squad_size + lane) else 0
    opening = gateway.opening_for(maps, rank)
    prove Arc.of(opening.arc.path(), opening.arc.node()) == opening.arc by bits
    (squad.paths[lane], squad.nodes[lane]) = (opening.arc.path(), opening.arc.node())
    (squad.ranks[lane], joined[lane]) = (rank - opening.first, opening.joins)
  }

  for depth in 0..gateway.depth {
    invariant every d in 0..depth {
      has_joins(word_at(joins, stride, number, d), maps, ranks, number, d)
    }

    bit = u32(1) << depth
    word = masks.bitmask_x64(k => joined[k] & bit != 0)
    write_joins(edit joins, maps.levels.size, number, depth, word)
  }

  squad.arrived = masks.bitmask_x64(k => squad.paths[k] == 1)
  squad
}

// A level with more nodes than this is unlikely to be in the cache.
const cached_nodes = 2048

// Takes each map down one level. Three squads are at work at once, so that none waits for memory.
simd fn pass(maps: Diagram, _ranks: [Int], depth: Size, edit squads: [Squad], edit joins: [u64]) {
  require depth < maps.levels.size
  proved require numbering.is_sound(maps),
    every i, squad in squads { squad.is_at(maps, _ranks, i, depth) }
  claim every i, squad in squads {
    squad.is_at(maps, _ranks, i, depth + 1)
      and has_joins(word_at(joins, maps.levels.size, i, depth), maps, _ranks, i, depth)
  }

  claim every i in 0..squads.size {
    every d in 0..depth {
      word_at(joins, maps.levels.size, i, d) == word_at(old joins, maps.levels.size, i, d)
    }
  }

  (pages, stride) = (maps.levels[depth].pages[..], maps.levels.size)
  is_large = maps.levels[depth].size() > cached_nodes
  for i in 0..squads.size + 1 {
    invariant every j in i..squads.size { squads[j].is_at(maps, _ranks, j, depth) }
    invariant if 0 < i <= squads.size { squads[i - 1].is_leaving(maps, _ranks, i - 1, depth) }
    invariant every j in 0..i - 1 {
      squads[j].is_at(maps, _ranks, j, depth + 1)
        and has_joins(word_at(joins, stride, j, depth), maps, _ranks, j, depth)
    }

    if is_large and squads.get(i + 1) is some(next) { next.prefetch(pages) }
    if i < squads.size {
      spec before = squads[i]
      squads[i].choose(pages)
      proof arcs_are_chosen(before, squads[i], maps, _ranks, i, depth)
    }

    if i > 0 {
      word = squads[i - 1].move_on()
      write_joins(edit joins, stride, i - 1, depth, word)
    }
  }
}

inline fn Squad.prefetch(self, pages: [List<Node>]) {
  lanes.each_bit(@arrived, lane => {
    pages[@nodes[lane] / page_size].prefetch(@nodes[lane] % page_size)
  })
}

// Puts each map that has come to a node on one of its arcs. That's as hard to predict as a coin, so
// it takes no branch.
inline fn Squad.choose(edit self, pages: [List<Node>]) {
  claim every k in 0..squad_size { @has_chosen(old self, pages, k) }

  var left = @arrived
  while left != 0 {
    invariant every k in 0..squad_size {
      if has_bit(left, k) {
        has_bit(@arrived, k) and @is_still(old self, k)
      } else {
        @has_chosen(old self, pages, k)
      }
    }

    lane = masks.first_set_bit(left)
    node = diagram.item(pages, @nodes[lane])
    (cut, join, rank) = (node.cut().bits, node.join().bits, @ranks[lane])
    rest = rank - node.cutting
    arc = Arc { bits: if rest < 0 { cut } else { join } }
    @ranks[lane] = if rest < 0 { rank } else { rest }
    (@paths[lane], @nodes[lane]) = (arc.path(), arc.node())
    left = masks.clear_first_set_bit(left)
  }
}

inline fn Squad.move_on(edit self) -> u64 {
  claim @has_moved(old self, result)

  joins = masks.bitmask_x64(k => @paths[k] & 1 == 1)
  for k in 0..squad_size { @paths[k] >>= 1 }
  @arrived = masks.bitmask_x64(k => @paths[k] == 1)
  joins
}

simd fn count_seats(turns: [Turn], joins: [u64], islands: u8) -> Row {
  claim every case: Case {
    if case.is_of(turns, joins, islands) { result[case.lane] == case.seats() }
  }

  var tally = Tally { seats: [islands; squad_size] }
  prove every case: Case {
    if case.is_of(turns, joins, islands) { case.is_tallied(case.scene(0), tally.lane(case.lane)) }
  } by {
    tally_begins(case, tally.lane(case.lane))
  }

  for depth, turn in turns {
    invariant every case: Case {
      if case.is_of(turns, joins, islands) {
        case.is_tallied(case.scene(depth), tally.lane(case.lane))
      }
    }

    tally.take_turn(turn, joins[depth])
  }

  prove every case: Case {
    if case.is_of(turns, joins, islands) { tally.won(case.lane) == case.seats() }
  } by {
    tally_ends(case, tally.lane(case.lane))
  }

  tally.seats
}

inline fn Tally.take_turn(edit self, turn: Turn, joins: u64) {
  claim every case: Case {
    every depth: Size {
      if case.is_ready(depth, (old self).lane(case.lane), turn, joins) {
        case.is_tallied(case.scene(depth + 1), @lane(case.lane))
      }
    }
  }

  [a, b] = turn.slots
  if lanes.has(turn.entering, a) { @enter(a, turn.voters[0]) }
  spec with_first = self
  if lanes.has(turn.entering, b) { @enter(b, turn.voters[1]) }
  spec with_both = self
  @join(turn.slots, joins, turn.occupied)
  spec joined = self
  if lanes.has(turn.leaving, a) { @leave(a, turn.occupied & ~lanes.only(a)) }
  spec without_first = self
  if lanes.has(turn.leaving, b) { @leave(b, turn.occupied & ~turn.leaving) }
  prove every case: Case {
    every depth: Size {
      if case.is_ready(depth, (old self).lane(case.lane), turn, joins) {
        case.is_tallied(case.scene(depth + 1), @lane(case.lane))
      }
    }
  } by {
    turn_is_taken(
      case,
      depth,
      turn,
      joins,
      (old self).lane(case.lane),
      with_first.lane(case.lane),
      with_both.lane(case.lane),
      joined.lane(case.lane),
      joined.lane(case.lane),
      without_first.lane(case.lane),
      @lane(case.lane),
    )
  }
}

inline fn Tally.enter(edit self, slot: Slot, voters: (u8, u8)) {
  claim every k in 0..squad_size {
    @lane(k).has_entered((old self).lane(k), slot, Int(voters.0) - Int(voters.1))
  }

  @together[slot] = [lanes.only(slot); squad_size]
  @roses[slot] = [voters.0; squad_size]
  @thistles[slot] = [voters.1; squad_size]
}

inline fn Tally.join(edit self, ends: [Slot; 2], joins: u64, occupied: Slots) {
  claim every k in 0..squad_size {
    @lane(k).has_joined((old self).lane(k), ends, has_bit(joins, k), occupied)
  }

  var merged: Row = [0; squad_size]
  for k in 0..squad_size {
    merged[k] = if (joins >> k) & 1 == 0 {
      0
    } else {
      @together[ends[0]][k] | @together[ends[1]][k]
    }
  }

  lanes.each(occupied, slot => {
    invariant every s in 0..8 {
      every k in 0..squad_size {
        before = (old @together)[s][k]
        @together[s][k]
          == if s < slot and has_bit(occupied, s) { grown(before, merged[k]) } else { before }
      }
    }

    absorb(edit @together[slot], merged)
  })
}

inline fn absorb(edit piece: Row, merged: Row) {
  claim every k in 0..squad_size { piece[k] == grown((old piece)[k], merged[k]) }

  for k in 0..squad_size {
    piece[k] |= if piece[k] & merged[k] == 0 { 0 } else { merged[k] }
  }
}

// A parish hands its voters to the first slot that's left of its piece. If there's none, they're
// all the voters of a district.
inline fn Tally.leave(edit self, slot: Slot, staying: Slots) {
  claim every k in 0..squad_size { @lane(k).has_left((old self).lane(k), slot, staying) }

  var heirs: Row = [0; squad_size], roses = @roses[slot], thistles = @thistles[slot]
  for k in 0..squad_size { heirs[k] = @together[slot][k] & staying }
  for k in 0..squad_size {
    @seats[k] += if (heirs[k] == 0) & (roses[k] > thistles[k]) { 1 } else { 0 }
  }

  lanes.each(staying, other => {
    invariant every s in 0..8 {
      every k in 0..squad_size {
        is_done = s < other and has_bit(staying, s)
        gift = if is_done and s == heirs[k].trailing_zeros() {
          (old self).margin(slot, k)
        } else {
          0
        }

        @margin(s, k) == (old self).margin(s, k) + gift
          and @together[s][k]
            == if is_done { (old @together)[s][k] & staying } else { (old @together)[s][k] }
      }
    }

    @inherit(other, heirs, roses, thistles, staying)
  })
}

inline fn Tally.inherit(
  edit self,
  slot: Slot,
  heirs: Row,
  roses: Row,
  thistles: Row,
  staying: Slots,
) {
  claim @seats == old @seats
  claim every s in 0..8 {
    every k in 0..squad_size {
      gift = if s == slot and s == heirs[k].trailing_zeros() {
        Int(roses[k]) - Int(thistles[k])
      } else {
        0
      }

      @margin(s, k) == (old self).margin(s, k) + gift
        and @together[s][k]
          == if s == slot { (old @together)[s][k] & staying } else { (old @together)[s][k] }
    }
  }

  add_if_first(edit @roses[slot], roses, heirs, slot)
  add_if_first(edit @thistles[slot], thistles, heirs, slot)
  for edit piece in @together[slot] { piece &= staying }
}

inline fn add_if_first(edit voters: Row, more: Row, heirs: Row, slot: Slot) {
  claim every k in 0..squad_size {
    voters[k] == (old voters)[k] + if slot == heirs[k].trailing_zeros() { more[k] } else { 0 }
  }

  bit = lanes.only(slot)
  so_far = bit | (bit - 1)
  for k in 0..squad_size {
    voters[k] += if heirs[k] & so_far == bit { more[k] } else { 0 }
  }
}
