// A kingdom's legal maps, by number, so that a uniform random number picks a uniform random map.
import random
import ./budget { Budget }
import ./diagram { Diagram }
import ./frontier { Decision }
import ./kingdom { Border, Kingdom }
import ./linkage { are_linked }
import ./numbering
import ./reduce
import ./route
import ./rules { District, Flaw, Plan }
import ./selection { Selection }

pub type Atlas { pub readonly kingdom: Kingdom, pub readonly diagram: Diagram }
  claim numbering.is_sound(@diagram) and route.is_route_of(@diagram.steps(), @kingdom)

pub fn Atlas.of(take realm: Kingdom, edit memory: Budget) -> Atlas {
  built = reduce.diagram_of(realm, edit memory)

  // This pays for one Selection at a time.
  memory.spend(selection.bytes_for(built))
  Atlas { kingdom: realm, diagram: built }
}

// Returns the legal maps that keep the borders drawn on an unfinished one.
pub fn Atlas.fitting(self, plan: Plan) -> Selection {
  claim result.is_of(@diagram) and result.required() == @drawn_on(plan) + [none]

  Selection.of(@diagram, @drawn_on(plan))
}

// Turns the maps that fit one plan into those that fit another, which is quicker if they're alike.
pub fn Atlas.refit(self, edit fitting: Selection, plan: Plan) {
  claim if (old fitting).is_of(@diagram) { fitting.is_of(@diagram) }
  claim fitting.required() == @drawn_on(plan) + [none]

  fitting.revise(@diagram, @drawn_on(plan))
}

// Returns whether a whole map keeps the borders drawn on an unfinished one.
pub fn Atlas.keeps_borders(self, plan: Plan, whole: Plan) -> Bool {
  @broken_border(plan, whole) is none
}

// Returns a border that's drawn on an unfinished map, and that a whole one doesn't keep.
pub fn Atlas.broken_border(self, plan: Plan, whole: Plan) -> Border? {
  for depth, decision in @drawn_on(plan) {
    (a, b) = @diagram.levels[depth].step.border
    if decision is not none and (decision == :join) != (whole[a] == whole[b]) { return (a, b) }
  }

  none
}

// Returns how each level's border is drawn, if it is.
pub fn Atlas.drawn_on(self, plan: Plan) -> List<Decision?> {
  flaws = rules.flaws(@kingdom, plan)
  @diagram.levels.map(level => drawn(plan, flaws, level.step.border))
}

// A border is drawn if both of its parishes are painted, or if it's the edge of a district that's
// already legal.
fn drawn(plan: Plan, flaws: [Flaw?], border: Border) -> Decision? {
  match (plan[border.0], plan[border.1]) {
    (some(first), some(second)) => if first == second { :join } else { :cut }
    (some(district), none) | (none, some(district)) if flaws[district] is none => :cut
    else => none
  }
}

// Returns the number of legal maps.
pub fn Atlas.total(self) -> Int {
  claim result == numbering.total(@diagram, [])

  @diagram.total
}

// The plan's districts are what the path with this number joins together.
pub spec fn Atlas.is_map_at(self, required: [Decision?], rank: Int, plan: [District?]) -> Bool {
  plan.size == @kingdom.parishes.size
    and is_joined_by(plan, numbering.joined(@diagram, required, rank, @diagram.levels.size))
}

spec fn is_joined_by(plan: [District?], joins: [Border]) -> Bool {
  every a in 0..plan.size {
    plan[a] is not none
      and every b in 0..plan.size { (plan[a] == plan[b]) == are_linked(joins, a, b) }
  }
}

pub fn Atlas.map_at(self, rank: Int) -> Plan {
  require 0 <= rank < @total()
  claim @is_map_at([], rank, result)

  @plan_for(@diagram.joins_at(rank))
}

fn Atlas.map_among(self, among: Selection, rank: Int) -> Plan {
  require 0 <= rank < among.total
  claim if among.is_of(@diagram) { @is_map_at(among.required(), rank, result) }

  @plan_for(@diagram.joins_at(rank, among))
}

// Returns the map that joins these borders. Its districts are numbered in the order of their first
// parishes.
fn Atlas.plan_for(self, joins: [Border]) -> Plan {
  claim result.size == @kingdom.parishes.size and is_joined_by(result, joins)

  firsts = linkage.firsts(@kingdom.parishes.size, joins)
  var plan = List<District?>(), districts = 0
  for parish, first in firsts {
    invariant plan.size == parish
    invariant every a in 0..parish { plan[a] is some(district) and district < districts }

    plan.push(if first == parish { districts } else { plan[first] })
    districts += Int(first == parish)
  }

  plan
}

// Returns none if the selection is empty.
pub fn Atlas.random_among(self, among: Selection, edit rng: random.Rng) -> Plan? {
  claim (result is none) == (among.total == 0)
  claim if result is some(plan) and among.is_of(@diagram) {
    random.Rng.below.calls.size == 1
      and last random.Rng.below(n: among.total) returned rank
      and @is_map_at(among.required(), rank, plan)
  }

  if among.total == 0 { none } else { @map_among(among, rng.below(among.total)) }
}
