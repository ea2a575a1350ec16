// Help for a player who's stuck: one district of a sly map, or the rest of a legal one.
import random { Rng }
import ./atlas { Atlas }
import ./kingdom { Kingdom }
import ./rules { District, Plan }
import ./selection { Selection }

// The player's map, with one district redrawn.
pub data Hint { plan: Plan, district: District, wins_seat: Bool }

// Copies a district from `target`, a legal map, or returns none if the player has them all. The
// Rose's seats come first, and then whichever the player has come closest to. A district that's
// already right is never disturbed, so hints alone will finish the map.
pub fn hint(realm: Kingdom, plan: Plan, target: Plan) -> Hint? {
  copied(realm, plan, target, try choices(realm, plan, target).first())
}

// The same, for a `target` that keeps the drawn borders. It still does afterward, and of the hints
// that it could give, this is the first that erases the least paint.
pub fn careful_hint(maps: Atlas, plan: Plan, target: Plan) -> Hint? {
  claim if result is some(given) { maps.keeps_borders(given.plan, target) }

  var best: Hint? = none
  for choice in choices(maps.kingdom, plan, target) {
    var given = copied(maps.kingdom, plan, target, choice)

    // What's left of a split district may now be legal, and then its whole edge counts as drawn.
    while maps.broken_border(given.plan, target) is some((a, b)) {
      remnant = given.plan[a] else given.plan[b]
      given.plan = given.plan.map(place => if place == remnant { none } else { place })
    }

    erased = damage(plan, given.plan).erased
    if erased == 0 { return given }
    if best is some(kept) and damage(plan, kept.plan).erased <= erased { continue }
    best = given
  }

  best
}

// Returns the districts that a hint could copy, each under each number, with the most useful first.
fn choices(realm: Kingdom, plan: Plan, target: Plan) -> List<Pairing> {
  all = pairings(realm, plan, target)
  exact = all.filter(pair => pair.is_exact)
  totals = rules.votes(realm, target)
  all
    .filter(pair => not exact.any(done => done.clashes_with(pair)))
    .sorted_by(pair => (not totals[pair.theirs].elect_rose(), -pair.shared, pair.lost))
}

fn copied(realm: Kingdom, plan: Plan, target: Plan, chosen: Pairing) -> Hint {
  var redrawn = copy plan
  for parish, edit place in redrawn {
    if target[parish] == chosen.theirs {
      place = chosen.ours
    } else if place == chosen.ours {
      place = none
    }
  }

  wins_seat = rules.votes(realm, target)[chosen.theirs].elect_rose()
  Hint { plan: redrawn, district: chosen.ours, wins_seat }
}

// How many of the player's painted parishes a change leaves blank, and how many get another number.
data Damage { erased: Int = 0, repainted: Int = 0 }

fn damage(before: Plan, after: Plan) -> Damage {
  var done = Damage {}
  for parish, place in before {
    if place is none or after[parish] == place { continue }
    if after[parish] is none { done.erased += 1 } else { done.repainted += 1 }
  }

  done
}

const finishing_tries = 200

// Returns one of the legal maps that fit an unfinished one, or none if there aren't any.
//
// The diagram only knows about borders, so two painted parishes that don't touch may be put
// together or apart against the player's wishes. This tries several maps, and takes the one that
// repaints the fewest.
pub fn finish(maps: Atlas, fitting: Selection, plan: Plan, edit rng: Rng) -> Plan? {
  var best: Plan? = none
  for _ in 0..finishing_tries {
    candidate = renumbered(maps.kingdom, try maps.random_among(fitting, edit rng), plan)
    repainted = damage(plan, candidate).repainted
    if best is some(kept) and damage(plan, kept).repainted <= repainted { continue }
    best = candidate
  }

  best
}

// Gives each district of `target` the number of the player's that it overlaps most.
fn renumbered(realm: Kingdom, target: Plan, plan: Plan) -> Plan {
  var matched = List<Pairing>(), numbers = List<District?>.filled(realm.law.districts, none)
  for pair in pairings(realm, plan, target).sorted_by(pair => -pair.shared) {
    if matched.any(earlier => earlier.clashes_with(pair)) { continue }
    matched.push(pair)
    numbers[pair.theirs] = pair.ours
  }

  target.map(place => numbers[try place])
}

// How one of the player's districts compares with one of another map's. `shared` counts the
// parishes that are in both, and `lost` those that are only in the player's.
data Pairing { ours: District, theirs: District, shared: Int, lost: Int, is_exact: Bool }

fn Pairing.clashes_with(self, other: Pairing) -> Bool {
  @ours == other.ours or @theirs == other.theirs
}

fn pairings(realm: Kingdom, plan: Plan, target: Plan) -> List<Pairing> {
  var all = List<Pairing>()
  for ours in 0..realm.law.districts {
    for theirs in 0..realm.law.districts {
      var shared = 0, lost = 0, missing = 0
      for parish, place in plan {
        (is_ours, is_theirs) = (place == ours, target[parish] == theirs)
        shared += Int(is_ours and is_theirs)
        lost += Int(is_ours and not is_theirs)
        missing += Int(is_theirs and not is_ours)
      }

      all.push(Pairing { ours, theirs, shared, lost, is_exact: lost == 0 and missing == 0 })
    }
  }

  all
}
