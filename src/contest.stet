// Finds a map that wins the Rose the most seats, among those that keep some borders.
//
// Every map goes down the diagram at once, a level at a time. Those that are on the same arc with
// the same pieces can end in just the same ways, so any that can't beat another there drops out. Of
// billions, that leaves about three in each place.
import ./atlas { Atlas }
import ./budget { Budget, Refusal }
import ./crowd { Turn }
import ./diagram { Arc, Diagram }
import ./lanes { slot_count }
import ./rules { District, Plan }
import ./selection { Selection }
import ./standing { Pieces, Standing }

pub data Best { seats: Size, plan: Plan }

// What one search may use. A step is about as much work as comparing two standings.
pub data Allowance { memory: Budget, steps: Size = max_steps }

// This takes some seconds. The hardest of kingdoms 1 to 800 needs 830 million.
const max_steps = 3_000_000_000
const steps_per_spot = 50
const steps_per_standing = 4

// What the budget is charged. A spot's share covers its hash table while that's doubling.
const bytes_per_spot = 160
const bytes_per_standing = 40

fn Allowance.work(edit self, steps: Size) {
  if steps > @steps { fail Refusal.best_too_slow }
  @steps -= steps
}

fn Allowance.spend(edit self, bytes: Size) {
  @memory.spend(bytes) catch _ { fail Refusal.best_too_large(@memory.limit) }
}

data Spot { arc: Arc, pieces: Pieces }

// The maps that are still in the contest at one level.
type Field = Map<Spot, List<Standing>>

// Returns none if there are no legal maps.
pub fn best_of_all(maps: Atlas, allowance: Allowance) -> Best? {
  best_keeping(maps, List<District?>.filled(maps.kingdom.parishes.size, none), allowance)
}

// Returns the best of the legal maps that keep a plan's drawn borders, or none if there aren't any.
// The allowance has no say in which map that is. This makes a Selection, which the atlas paid for.
pub fn best_keeping(maps: Atlas, drawn: Plan, allowance: Allowance) -> Best? {
  fitting = maps.fitting(drawn)
  if fitting.total == 0 { return none }
  Standing { seats, rank, margins: _ } = winner_among(maps, fitting, allowance)
  plan = maps.map_at(rank)
  is_confirmed = rules.is_legal(maps.kingdom, plan)
    and rules.seats(maps.kingdom, plan) == seats
    and maps.keeps_borders(drawn, plan)
  if not is_confirmed { panic("the judge agrees with the contest") }
  Best { seats, plan }
}

fn winner_among(maps: Atlas, among: Selection, allowance: Allowance) -> Standing {
  var left = allowance, field = Field()
  start = Spot { arc: maps.diagram.root, pieces: [0; slot_count] }
  field[start] = [Standing { seats: crowd.island_seats(maps) }]
  for depth, turn in crowd.turns_of(maps) {
    held = left.memory.used - allowance.memory.used
    field = advance(field, maps.diagram, among, depth, turn, edit left)
    left.memory.refund(held)
  }

  field.values().flat_map(standings => standings).max_by(standing => standing.seats)
    else panic("one of the selected maps reaches the end")
}

// Takes the field down one level.
simd fn advance(
  take field: Field,
  maps: Diagram,
  among: Selection,
  depth: Size,
  turn: Turn,
  edit left: Allowance,
) -> Field {
  var next = Field()
  for spot, standings in take field {
    if spot.arc.length() != 0 {
      send(edit next, spot, standings, turn, edit left)
      continue
    }

    node = diagram.item(maps.levels[depth].pages, spot.arc.node())
    if among.count(maps, depth, node.join()) > 0 {
      joining =
        standings.map(standing => Standing { ..standing, rank: standing.rank + node.cutting })
      send(edit next, Spot { ..spot, arc: node.join() }, joining, turn, edit left)
    }

    if among.count(maps, depth, node.cut()) > 0 {
      send(edit next, Spot { ..spot, arc: node.cut() }, standings, turn, edit left)
    }
  }

  next
}

// Moves some maps one level along their arc.
inline fn send(
  edit next: Field,
  from: Spot,
  take standings: List<Standing>,
  turn: Turn,
  edit left: Allowance,
) {
  left.work(steps_per_spot + standings.size * steps_per_standing)
  left.spend(bytes_per_spot + standings.size * bytes_per_standing)
  var pieces = from.pieces
  standing.take_turn(edit pieces, edit standings, turn, from.arc.path() & 1 == 1)
  edit rivals = next.get_or_insert(Spot { arc: from.arc.after(1), pieces }, [])
  if rivals.is_empty() {
    rivals = standings
    return
  }

  most = rivals.size + standings.size
  for standing in standings {
    left.work(rivals.size)
    if rivals.any(rival => rival.covers(standing)) { continue }
    rivals.retain(rival => not standing.covers(rival))
    rivals.push(standing)
  }

  rivals.shrink_to_fit()
  left.memory.refund(bytes_per_spot + (most - rivals.size) * bytes_per_standing)
}
