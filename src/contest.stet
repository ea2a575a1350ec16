// Finds a map that wins the Rose the most seats, among those that keep some borders.
//
// Every map goes down the diagram at once, a level at a time. Those that are on the same arc with
// the same pieces can end in just the same ways, so any that can't beat another there drops out. Of
// billions, that leaves about three in each place.
part proofs/contest

import ./atlas { Atlas }
import ./budget { Budget, Refusal }
import ./course { Turn }
import ./crowd
import ./diagram { Arc, Diagram, Level }
import ./frontier { Decision }
import ./kingdom { max_districts }
import ./lanes { slot_count }
import ./numbering { onward }
import ./reckoning { Reckoning }
import ./rules { District, Plan }
import ./selection { Selection }
import ./standing { Pieces, Standing }

pub data Best { seats: Size, plan: Plan }

// What one search may use. A step is about as much work as comparing two standings.
pub data Allowance { memory: Budget, steps: Size = max_steps }

// This takes some seconds. The hardest of kingdoms 1 to 800 needs 830 million.
const max_steps = 3_000_000_000
const steps_per_spot = 50
const steps_per_standing = 4

// What the budget is charged. A spot's share covers its hash table while that's doubling.
const bytes_per_spot = 160
const bytes_per_standing = 40

fn Allowance.work(edit self, steps: Size) {
  if steps > @steps { fail Refusal.best_too_slow }
  @steps -= steps
}

fn Allowance.spend(edit self, bytes: Size) {
  @memory.spend(bytes) catch _ { fail Refusal.best_too_large(@memory.limit) }
}

data Spot { arc: Arc, pieces: Pieces }

// The maps that are still in the contest at one level.
type Field = Map<Spot, List<Standing>>

// The path with this number decides its borders as required.
spec fn is_selected(maps: Diagram, required: [Decision?], rank: Int) -> Bool {
  0 <= rank < numbering.total(maps, []) and every depth in 0..maps.levels.size {
    numbering.allows(required, depth, numbering.decision_at(maps, [], rank, depth))
  }
}

// None of the diagram's maps that are as required wins the Rose more than this many seats.
pub spec fn is_unbeaten(maps: Atlas, required: [Decision?], seats: Int) -> Bool {
  opaque
  every rank: Int {
    every plan: Plan {
      if is_selected(maps.diagram, required, rank) and maps.is_map_at([], rank, plan) {
        range_list(0, max_districts).count(d => rules.is_won(maps.kingdom, plan, d)) <= seats
      }
    }
  }
}

// Returns none if there are no legal maps.
pub fn best_of_all(maps: Atlas, allowance: Allowance) -> Best? {
  claim if succeeds and result is some(best) { is_unbeaten(maps, [], best.seats) }

  best_keeping(maps, List<District?>.filled(maps.kingdom.parishes.size, none), allowance)
}

// Returns the best of the legal maps that keep a plan's drawn borders, or none if there aren't any.
// The allowance has no say in which map that is. This makes a Selection, which the atlas paid for.
pub fn best_keeping(maps: Atlas, drawn: Plan, allowance: Allowance) -> Best? {
  claim if succeeds {
    (result is none) == (numbering.total(maps.diagram, maps.drawn_on(drawn) + [none]) == 0)
  }

  claim if succeeds and result is some(best) {
    is_unbeaten(maps, maps.drawn_on(drawn) + [none], best.seats)
  }

  claim if succeeds and result is some(best) {
    rules.is_legal(maps.kingdom, best.plan)
      and rules.seats(maps.kingdom, best.plan) == best.seats
      and maps.keeps_borders(drawn, best.plan)
  }

  fitting = maps.fitting(drawn)
  if fitting.total == 0 { return none }
  Standing { seats, rank, margins: _ } = winner_among(maps, fitting, allowance)
  plan = maps.map_at(rank)
  is_confirmed = rules.is_legal(maps.kingdom, plan)
    and rules.seats(maps.kingdom, plan) == seats
    and maps.keeps_borders(drawn, plan)
  if not is_confirmed { panic("the judge agrees with the contest") }
  Best { seats, plan }
}

fn winner_among(maps: Atlas, among: Selection, allowance: Allowance) -> Standing {
  proved require among.is_of(maps.diagram)
  claim if succeeds { is_unbeaten(maps, among.required(), result.seats) }

  (turns, islands) = (course.turns_of(maps), course.island_seats(maps))
  var left = allowance, field = Field()
  field[Spot { arc: maps.diagram.root, pieces: [0; slot_count] }] = [Standing { seats: islands }]
  for depth, turn in turns {
    invariant holds_selected(field, maps.diagram, among.required(), turns, islands, depth)

    spec before = field
    held = left.memory.used - allowance.memory.used
    field = advance(field, maps.diagram, among, depth, turn, edit left)
    left.memory.refund(held)
    proof selected_maps_go_on(before, field, maps.diagram, among.required(), turns, islands, depth)
  }

  finalists = field.values().flatten()
  winner = finalists.max_by(standing => standing.seats)
    else panic("one of the selected maps reaches the end")
  proof leader_is_unbeaten(field, maps, among.required(), turns, islands, winner.seats)
  winner
}

// Takes the field down one level.
simd fn advance(
  take field: Field,
  maps: Diagram,
  among: Selection,
  depth: Size,
  turn: Turn,
  edit left: Allowance,
) -> Field {
  proved require among.is_of(maps), depth < maps.levels.size
  claim every entrant: Entrant {
    if succeeds and entrant.is_in(old field) and entrant.can_finish(maps, among.required(), depth) {
      entrant.has_reached(result, maps.levels[depth], turn)
    }
  }

  var next = Field()
  for i in 0..field.size {
    invariant every entrant: Entrant {
      if entrant.is_in(old field)
          and entrant.can_finish(maps, among.required(), depth)
          and (old field).position(Spot { arc: entrant.arc, pieces: entrant.reckoning.pieces })
            is some(at)
          and at < i {
        entrant.has_reached(next, maps.levels[depth], turn)
      }
    }

    spot = copy field.key_at(i)
    branch(edit next, spot, field.value_at(i).take(), maps, among, depth, turn, edit left)
  }

  next
}

// Sends the maps at one spot down each of its arcs that leads to a selected map.
inline fn branch(
  edit next: Field,
  spot: Spot,
  take standings: List<Standing>,
  maps: Diagram,
  among: Selection,
  depth: Size,
  turn: Turn,
  edit left: Allowance,
) {
  proved require among.is_of(maps), depth < maps.levels.size
  claim if succeeds { holds_all_of(next, old next) }
  claim every entrant: Entrant {
    if succeeds
        and entrant.arc == spot.arc
        and any_covers(old standings, spot.pieces, entrant.reckoning)
        and entrant.can_finish(maps, among.required(), depth) {
      entrant.has_reached(next, maps.levels[depth], turn)
    }
  }

  if spot.arc.length() != 0 { return send(edit next, spot, standings, turn, edit left) }

  node = diagram.item(maps.levels[depth].pages, spot.arc.node())
  proof numbering.at_a_node(maps.levels, depth, spot.arc, node)
  if among.count(maps, depth, node.join()) > 0 {
    joining = standings.map(standing => Standing { ..standing, rank: standing.rank + node.cutting })
    prove every i, standing in standings { joining[i].on(spot.pieces) == standing.on(spot.pieces) }
    send(edit next, Spot { ..spot, arc: node.join() }, joining, turn, edit left)
  }

  if among.count(maps, depth, node.cut()) > 0 {
    send(edit next, Spot { ..spot, arc: node.cut() }, standings, turn, edit left)
  }
}

// Moves some maps one level along their arc.
inline fn send(
  edit next: Field,
  from: Spot,
  take standings: List<Standing>,
  turn: Turn,
  edit left: Allowance,
) {
  claim if succeeds { holds_all_of(next, old next) }
  claim every theirs: Reckoning {
    if succeeds and any_covers(old standings, from.pieces, theirs) {
      holds(next, from.arc.after(1), theirs.after(turn, from.arc.path() & 1 == 1))
    }
  }

  left.work(steps_per_spot + standings.size * steps_per_standing)
  left.spend(bytes_per_spot + standings.size * bytes_per_standing)
  joins = from.arc.path() & 1 == 1
  var pieces = from.pieces
  standing.take_turn(edit pieces, edit standings, turn, joins)
  proof covers_last(old standings, from.pieces, standings, pieces, turn, joins)
  edit rivals = next.get_or_insert(Spot { arc: from.arc.after(1), pieces }, [])
  merge(edit rivals, standings, edit left)
}

// Adds some maps to those that are at a spot already, and refunds what that saves.
inline fn merge(edit rivals: List<Standing>, take arrivals: List<Standing>, edit left: Allowance) {
  claim every theirs: Reckoning {
    if succeeds
        and (any_covers(old rivals, theirs.pieces, theirs)
          or any_covers(old arrivals, theirs.pieces, theirs)) {
      any_covers(rivals, theirs.pieces, theirs)
    }
  }

  if rivals.is_empty() {
    rivals = arrivals
    return
  }

  paid_for = rivals.size + arrivals.size
  for arrival in arrivals {
    left.work(rivals.size)
    admit(edit rivals, arrival)
  }

  rivals.shrink_to_fit()
  left.memory.refund(bytes_per_spot + (paid_for - rivals.size) * bytes_per_standing)
}

inline fn admit(edit rivals: List<Standing>, arrival: Standing) {
  claim every theirs: Reckoning {
    if any_covers(old rivals, theirs.pieces, theirs) or arrival.on(theirs.pieces).covers(theirs) {
      any_covers(rivals, theirs.pieces, theirs)
    }
  }

  if rivals.any(rival => rival.covers(arrival)) { return }
  rivals.retain(rival => not arrival.covers(rival))
  rivals.push(arrival)
}
