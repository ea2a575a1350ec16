// Why no map that drops out of the contest could have won it.
part of contest

spec fn any_covers(standings: [Standing], pieces: Pieces, theirs: Reckoning) -> Bool {
  any standing in standings { standing.on(pieces).covers(theirs) }
}

// A map that's on this arc is still in the contest, or one that covers it is.
spec fn holds(field: Field, arc: Arc, theirs: Reckoning) -> Bool {
  field.get(Spot { arc, pieces: theirs.pieces }) is some(standings)
    and any_covers(standings, theirs.pieces, theirs)
}

spec fn holds_all_of(field: Field, earlier: Field) -> Bool {
  every arc: Arc {
    every theirs: Reckoning {
      if holds(earlier, arc, theirs) { holds(field, arc, theirs) }
    }
  }
}

proof fn covers_last(
  before: [Standing],
  was: Pieces,
  now: [Standing],
  pieces: Pieces,
  turn: Turn,
  joins: Bool,
) {
  require before.size == now.size,
    every i, standing in now { standing.on(pieces) == before[i].on(was).after(turn, joins) }
  claim every theirs: Reckoning {
    if any_covers(before, was, theirs) {
      any_covers(now, pieces, theirs.after(turn, joins))
        and theirs.after(turn, joins).pieces == pieces
    }
  } by {
    prove every i, standing in before {
      if standing.on(was).covers(theirs) { now[i].on(pieces).covers(theirs.after(turn, joins)) }
    } by {
      reckoning.cover_lasts(standing.on(was), theirs, turn, joins)
    }
  }
}

// A map that's about to decide a level's border.
spec data Entrant { arc: Arc, reckoning: Reckoning, decision: Decision }

spec fn Entrant.can_finish(self, maps: Diagram, required: [Decision?], depth: Int) -> Bool {
  0 <= depth < maps.levels.size
    and numbering.allows(required, depth, @decision)
    and numbering.count(
      maps.levels,
      required,
      depth + 1,
      onward(maps.levels[depth], @arc, @decision),
    ) > 0
}

spec fn Entrant.has_reached(self, next: Field, level: Level, turn: Turn) -> Bool {
  holds(next, onward(level, @arc, @decision), @reckoning.after(turn, @decision is :join))
}

spec fn entrant_at(maps: Diagram, turns: [Turn], islands: Int, rank: Int, depth: Int) -> Entrant {
  Entrant {
    arc: numbering.place(maps, [], rank, depth).arc,
    reckoning: reckoning.of_map(maps, turns, islands, rank, depth),
    decision: numbering.decision_at(maps, [], rank, depth),
  }
}

spec fn Entrant.is_in(self, field: Field) -> Bool { holds(field, @arc, @reckoning) }

proof fn selected_map_can_finish(maps: Diagram, required: [Decision?], rank: Int, depth: Int) {
  require is_selected(maps, required, rank), 0 <= depth <= maps.levels.size
  decreases maps.levels.size - depth
  claim numbering.count(maps.levels, required, depth, numbering.place(maps, [], rank, depth).arc)
    > 0

  if depth < maps.levels.size {
    selected_map_can_finish(maps, required, rank, depth + 1)
    return
  }

  prove every d in 0..depth + 1 {
    here = numbering.place(maps, [], rank, d)
    0 <= here.rest < numbering.count(maps.levels, [], d, here.arc)
  }
}

spec fn holds_selected(
  field: Field,
  maps: Diagram,
  required: [Decision?],
  turns: [Turn],
  islands: Int,
  depth: Int,
) -> Bool {
  every rank: Int {
    if is_selected(maps, required, rank) {
      entrant_at(maps, turns, islands, rank, depth).is_in(field)
    }
  }
}

proof fn selected_maps_go_on(
  field: Field,
  next: Field,
  maps: Diagram,
  required: [Decision?],
  turns: [Turn],
  islands: Int,
  depth: Int,
) {
  require 0 <= depth < turns.size,
    turns.size == maps.levels.size,
    holds_selected(field, maps, required, turns, islands, depth)
  require every entrant: Entrant {
    if entrant.is_in(field) and entrant.can_finish(maps, required, depth) {
      entrant.has_reached(next, maps.levels[depth], turns[depth])
    }
  }

  claim holds_selected(next, maps, required, turns, islands, depth + 1)

  prove every rank: Int {
    if is_selected(maps, required, rank) {
      entrant_at(maps, turns, islands, rank, depth + 1).is_in(next)
    }
  } by {
    selected_map_can_finish(maps, required, rank, depth + 1)
  }
}

proof fn leader_is_unbeaten(
  field: Field,
  maps: Atlas,
  required: [Decision?],
  turns: [Turn],
  islands: Int,
  seats: Int,
) {
  require course.is_course(maps, turns, islands),
    holds_selected(field, maps.diagram, required, turns, islands, turns.size)
  require every _, standings in field {
    every standing in standings { standing.seats <= seats }
  }

  claim is_unbeaten(maps, required, seats)

  prove every rank: Int {
    every plan: Plan {
      if is_selected(maps.diagram, required, rank) and maps.is_map_at([], rank, plan) {
        range_list(0, max_districts).count(d => rules.is_won(maps.kingdom, plan, d)) <= seats
      }
    }
  } by {
    entrant = entrant_at(maps.diagram, turns, islands, rank, turns.size)
    crowd.reckoning_is_judged(maps, turns, islands, rank)
    prove entrant.is_in(field)
  }
}
