// Finds the seats that many maps win, given their numbers.
//
// The maps go down the diagram together, a level at a time. So their reads don't wait for each
// other, a level is fetched once for all of them, and their votes are added up in vectors.
import masks
import ./atlas { Atlas }
import ./diagram { Level, Node }
import ./kingdom { Parish }
import ./lanes { Slot, Slots, slot_count }
import ./route { Step }

const squad_size = 64

type Row = [u8; squad_size]

// Some maps that are part of the way down, with one in each lane.
type Squad {
  // The rest of the arc that each is on, and its number among the maps that the arc leads to.
  paths: [u32; squad_size] = [0; squad_size],
  nodes: [u32; squad_size] = [0; squad_size],
  ranks: [Int; squad_size] = [0; squad_size],

  // A bit for each map whose arc ends at this level.
  arrived: u64 = 0,
}

// A squad's districts, as far as they've been drawn. Each slot has the set of slots in its piece,
// and some of that piece's voters.
type Tally {
  together: [Row; slot_count] = [[0; squad_size]; slot_count],
  roses: [Row; slot_count] = [[0; squad_size]; slot_count],
  thistles: [Row; slot_count] = [[0; squad_size]; slot_count],
  seats: Row = [0; squad_size],
}

// Returns how many seats the Rose wins in each of the maps with these numbers.
pub fn seats(maps: Atlas, ranks: [Int]) -> List<u8> {
  require every rank in ranks { 0 <= rank < maps.total() }

  // A lane that's left over follows map 0.
  root = maps.diagram.root
  var squads = ranks.chunks(squad_size).map(some_ranks => {
    var squad = Squad { paths: [root.path; squad_size], nodes: [root.node; squad_size] }
    squad.ranks[..some_ranks.size].copy_from(some_ranks)
    squad.arrived = if root.length() == 0 { u64.max_value() } else { 0 }
    squad
  })

  var tallies = List.filled(squads.size, Tally { seats: [island_seats(maps); squad_size] })
  var occupied: Slots = 0
  for level in maps.diagram.levels {
    step = level.step
    (a, b) = step.border
    occupied |= step.entering
    choose(level.pages, edit squads)
    pass(
      step,
      occupied,
      [maps.kingdom.parishes[a], maps.kingdom.parishes[b]],
      edit squads,
      edit tallies,
    )
    occupied &= ~step.leaving
  }

  var won = List<u8>()
  for tally in tallies { won.extend(tally.seats) }
  won.truncate(ranks.size)
  won
}

// A parish with no borders is a district in every map.
fn island_seats(maps: Atlas) -> u8 {
  var wins = maps.kingdom.parishes.map(parish => parish.roses > parish.thistles)
  for (a, b) in maps.kingdom.borders { (wins[a], wins[b]) = (false, false) }
  u8(wins.count(is_won => is_won))
}

// Puts each map that has come to a node on one of its arcs. That's as hard to predict as a coin, so
// it takes no branch.
simd fn choose(pages: [List<Node>], edit squads: [Squad]) {
  for i in 0..squads.size {
    if squads.get(i + 1) is some(next) {
      lanes.each_bit(next.arrived, lane => {
        id = next.nodes[lane]
        pages[id / diagram.page_size].prefetch(id % diagram.page_size)
      })
    }

    edit squad = squads[i]
    var waiting = squad.arrived
    while waiting != 0 {
      lane = masks.first_set_bit(waiting)
      waiting = masks.clear_first_set_bit(waiting)
      node = diagram.item(pages, squad.nodes[lane])
      joins = Int(squad.ranks[lane] >= node.cutting)
      arc = node.arcs[joins]
      squad.ranks[lane] -= node.cutting & -joins
      (squad.paths[lane], squad.nodes[lane]) = (arc.path, arc.node)
    }
  }
}

// Takes each map down one level.
simd fn pass(
  step: Step,
  occupied: Slots,
  ends: [Parish; 2],
  edit squads: [Squad],
  edit tallies: [Tally],
) {
  slots = [step.slots.0, step.slots.1]
  for i, edit squad in squads {
    var joins: Row = [0; squad_size]
    for k in 0..squad_size { joins[k] = u8(squad.paths[k] & 1) }
    for k in 0..squad_size { squad.paths[k] >>= 1 }
    squad.arrived = masks.bitmask_x64(k => squad.paths[k] == 1)

    edit tally = tallies[i]
    for end, slot in slots {
      if lanes.has(step.entering, slot) { tally.enter(slot, ends[end]) }
    }

    tally.join(step.slots, joins, occupied)
    var staying = occupied
    for slot in slots {
      if not lanes.has(step.leaving, slot) { continue }
      staying &= ~lanes.only(slot)
      tally.leave(slot, staying)
    }
  }
}

inline fn Tally.enter(edit self, slot: Slot, parish: Parish) {
  @together[slot] = [lanes.only(slot); squad_size]
  @roses[slot] = [u8(parish.roses); squad_size]
  @thistles[slot] = [u8(parish.thistles); squad_size]
}

inline fn Tally.join(edit self, ends: (Slot, Slot), joins: Row, occupied: Slots) {
  var merged: Row = [0; squad_size]
  for k in 0..squad_size {
    merged[k] = if joins[k] == 0 { 0 } else { @together[ends.0][k] | @together[ends.1][k] }
  }

  lanes.each(occupied, slot => {
    edit piece = @together[slot]
    for k in 0..squad_size {
      piece[k] |= if piece[k] & merged[k] == 0 { 0 } else { merged[k] }
    }
  })
}

// A parish hands its voters to the first slot that's left of its piece. If there's none, they're
// all the voters of a district.
inline fn Tally.leave(edit self, slot: Slot, staying: Slots) {
  var heirs: Row = [0; squad_size], roses = @roses[slot], thistles = @thistles[slot]
  for k in 0..squad_size { heirs[k] = @together[slot][k] & staying }
  for k in 0..squad_size {
    @seats[k] += if (heirs[k] == 0) & (roses[k] > thistles[k]) { 1 } else { 0 }
  }

  lanes.each(staying, other => {
    bit = lanes.only(other)
    so_far = bit | (bit - 1)
    for k in 0..squad_size {
      inherits = heirs[k] & so_far == bit
      @roses[other][k] += if inherits { roses[k] } else { 0 }
      @thistles[other][k] += if inherits { thistles[k] } else { 0 }
      @together[other][k] &= staying
    }
  })
}
