import random
import ./fixtures { atlas_of, every_map, plenty, scribble }
import ./gateway { Gateway }
import ./kingdom { Kingdom }
import ./model
import ./plain

test "the most seats for some borders are those that enumeration finds" (seed: u32, marks: u32) {
  realm = model.tiny_kingdom(seed)
  var rng = random.new(marks)
  share = rng.float()
  sketch = scribble(realm, edit rng, share)
  expected = model.most_seats(realm, model.legal_plans(realm), sketch)
  best = best_keeping(atlas_of(realm), sketch, plenty) else {
    expect expected is none
    return
  }

  expect expected == best.seats and model.seats(realm, best.plan) == best.seats
  expect model.is_legal(realm, best.plan) and model.keeps_borders(realm, sketch, best.plan)
}

test "so are the most seats of a census" (seed: u32, law: u32) {
  realm = model.in_census(model.tiny_kingdom(seed), each(2, 10, 250, 2_000_000_000), law)
  expect best_of_all(atlas_of(realm), plenty).map(best => Int(best.seats))
    == model.legal_plans(realm).map(plan => model.seats(realm, plan)).max()
}

// Every one of a larger kingdom's maps is judged, unless it has more than this.
const most_judged = 50_000

test "no map of a larger kingdom beats its best" (seed: u32) {
  set_time_limit(120s)
  maps = atlas_of(plain.any_kingdom(seed, 22))
  best = best_of_all(maps, plenty) else return
  count = min(maps.total(), most_judged)
  ranks = List.filled_by(count, i => i * maps.total() / count)
  expect crowd.seats(maps, Gateway.of(maps.diagram, 0), ranks).all(seats => seats <= best.seats)
  expect model.seats(maps.kingdom, best.plan) == best.seats
}

test "nor does one that keeps a part of a legal map" (seed: u32) {
  set_time_limit(120s)
  realm = plain.any_kingdom(seed, 12)
  maps = atlas_of(realm)
  var rng = random.new(seed), sketch = maps.random_among(every_map(maps), edit rng) else return
  for edit place in sketch {
    if rng.chance(0.7) { place = none }
  }

  plans = List.filled_by(maps.total(), rank => maps.map_at(rank))
  expect best_keeping(maps, sketch, plenty).map(best => Int(best.seats))
    == model.most_seats(realm, plans, sketch)
}

test "islands, ties and the largest districts are counted" {
  (drawing, seats) = each(
    ("districts 3\npeople 1 to 2\n|1:0|~|1:1|~|2:0|", 2),
    ("districts 3\npeople 1 to 4\n|1:0|~|2:1|0:1|1:0|", 2),
    ("districts 2\npeople 0 to 255\n|200:0|55:0|0:200|", 1),
    ("districts 2\npeople 0 to 255\n|199:0|56:0|0:200|", 1),
    ("districts 2\npeople 0 to 255\n|0:255|0:127|128:0|", 1),
    ("districts 2\npeople 0 to 255\n|127:0|128:0|0:127|", 2),
  )
  expect best_of_all(atlas_of(Kingdom.parse(drawing)), plenty) is some(best) and best.seats == seats
}

test "a search with too little memory or too few steps is refused" {
  maps = atlas_of(model.grid(4, 4, 4))
  expect best_of_all(maps, Allowance { memory: Budget.new(999) }) fails Refusal.best_too_large(999)
  expect best_of_all(maps, Allowance { ..plenty, steps: 999 }) fails Refusal.best_too_slow
}

test "a smaller allowance gives the same map, if it gives any" (seed: u32, bytes: u16, steps: u16) {
  maps = atlas_of(plain.any_kingdom(seed))
  found = best_of_all(maps, Allowance { memory: Budget.new(bytes), steps }) catch _ { return }
  expect found == best_of_all(maps, plenty)
}
