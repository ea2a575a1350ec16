// Plain enumeration, written from SPEC.md's words, and tiny kingdoms to try it on. It takes only
// the law and the parishes from a Kingdom, and works out for itself which of them touch.
import random
import ./kingdom { Kingdom, Law, Parish }
import ./rules { Plan }

// Reads a plan such as "11.2", in which a period is a parish with no district.
pub fn plan_of(digits: Str) -> Plan {
  digits.bytes.map(digit => if digit == '.' { none } else { rules.District.of(Int(digit - '1')) })
}

// Returns a grid of squares with one person each, to be cut into equal districts.
pub fn grid(rows: Int, columns: Int, districts: Int) -> Kingdom {
  size = rows * columns / districts
  row = "|1:0".repeat(columns) + "|\n"
  Kingdom.parse("districts {districts}\npeople {size} to {size}\n{row.repeat(rows)}")
}

// Nobody lives there, so any 8 of its borders can be cut.
pub fn empty_strip(parishes: Int) -> Kingdom {
  Kingdom.parse("districts 9\npeople 0 to 0\n{"|0:0".repeat(parishes)}|")
}

// Returns a kingdom of up to 8 parishes. It may have lakes, islands and parishes where nobody
// lives, and its law may be impossible.
pub fn tiny_kingdom(seed: u32) -> Kingdom {
  var rng = random.new(seed), parishes = List<Parish>(), row = 0, left = 0
  per_row = rng.between(1, 4)
  for number in 0..max(rng.between(1, 8), rng.between(1, 8)) {
    if number > 0 and number % per_row == 0 { (row, left) = (row + 1, 2 * rng.below(2)) }
    if rng.chance(0.1) { left += 4 }
    right = left + 2 * rng.between(2, 4)
    parishes.push(Parish {
      row,
      left,
      right,
      roses: u32(rng.below(3)),
      thistles: u32(rng.below(3)),
    })

    left = right
  }

  districts = rng.between(1, 4)
  share = parishes.sum(parish => Int(parish.roses + parish.thistles)) / districts
  law = Law { districts, fewest: max(share - rng.below(5), 0), most: share + rng.below(6) }
  Kingdom.new(law, parishes)
}

// Returns a kingdom with `unit` people for each of this one's. Its law's figures have up to a unit
// more, so they're seldom round, and may have no round number between them.
pub fn in_census(realm: Kingdom, unit: Int, seed: u32) -> Kingdom {
  var rng = random.new(seed)
  (low, high) = (realm.law.fewest * unit + rng.below(unit), realm.law.most * unit + rng.below(unit))
  law = Law { ..realm.law, fewest: min(low, high), most: max(low, high) }
  Kingdom.new(law, multiplied(realm, unit).parishes)
}

// Multiplies the voters and the law's figures.
pub fn multiplied(realm: Kingdom, factor: Int) -> Kingdom {
  law = Law { ..realm.law, fewest: realm.law.fewest * factor, most: realm.law.most * factor }
  Kingdom.new(law, realm.parishes.map(parish => Parish {
    ..parish,
    roses: u32(factor * parish.roses),
    thistles: u32(factor * parish.thistles),
  }))
}

// Multiplies the indents and the distances between walls by `above / below`.
pub fn stretched(realm: Kingdom, above: Int, below: Int = 1) -> Kingdom {
  expect realm.parishes.all(parish => parish.left % below == 0 and parish.right % below == 0)
  Kingdom.new(realm.law, realm.parishes.map(parish => Parish {
    ..parish,
    left: parish.left / below * above,
    right: parish.right / below * above,
  }))
}

pub fn touch(a: Parish, b: Parish) -> Bool {
  if a.row == b.row { return a.right == b.left or b.right == a.left }
  (a.row - b.row).abs() == 1 and a.left < b.right and b.left < a.right
}

fn is_connected(members: [Parish]) -> Bool {
  var reached: List<Parish> = [members.first() else return false], next = 0
  while next < reached.size {
    for other in members {
      if touch(reached[next], other) { reached.push_unique(other) }
    }

    next += 1
  }

  reached.size == members.size
}

fn members(realm: Kingdom, plan: Plan, district: Int) -> List<Parish> {
  var found = List<Parish>()
  for number, parish in realm.parishes {
    if plan[number] is some(place) and place == district { found.push(parish) }
  }

  found
}

pub fn is_legal_district(realm: Kingdom, plan: Plan, district: Int) -> Bool {
  found = members(realm, plan, district)
  people = found.sum(parish => Int(parish.roses) + Int(parish.thistles))
  realm.law.fewest <= people <= realm.law.most and is_connected(found)
}

pub fn is_legal(realm: Kingdom, plan: Plan) -> Bool {
  for district in 0..realm.law.districts {
    if not is_legal_district(realm, plan, district) { return false }
  }

  not plan.has(none)
}

// Returns whether a whole map agrees with an unfinished one wherever two painted parishes meet, and
// all around each district that's already legal.
pub fn keeps_borders(realm: Kingdom, sketch: Plan, plan: Plan) -> Bool {
  for a, place in sketch {
    district = place else continue
    for b, other in sketch {
      if not touch(realm.parishes[a], realm.parishes[b]) { continue }
      if other is none and not is_legal_district(realm, sketch, district) { continue }
      if (place == other) != (plan[a] == plan[b]) { return false }
    }
  }

  true
}

pub fn seats(realm: Kingdom, plan: Plan) -> Int {
  List.filled_by(realm.law.districts, district => members(realm, plan, district)).count(found => {
    found.sum(parish => Int(parish.roses) - Int(parish.thistles)) > 0
  })
}

// Returns every way to share out the parishes, legal or not. Renumbering the districts doesn't make
// another map, so they're numbered in the order of their first parishes.
pub fn all_plans(realm: Kingdom) -> List<Plan> {
  var plans: List<(Plan, Int)> = [([], 0)]
  for _ in realm.parishes {
    var longer = List<(Plan, Int)>()
    for (plan, used) in plans {
      for district in 0..min(used + 1, realm.law.districts) {
        var next = copy plan
        next.push(district)
        longer.push((next, max(used, district + 1)))
      }
    }

    plans = longer
  }

  plans.map(pair => pair.0)
}

pub fn legal_plans(realm: Kingdom) -> List<Plan> {
  all_plans(realm).filter(plan => is_legal(realm, plan))
}

// Returns the most seats that any of these maps wins while keeping a sketch's borders.
pub fn most_seats(realm: Kingdom, plans: [Plan], sketch: Plan) -> Int? {
  plans.filter(plan => keeps_borders(realm, sketch, plan)).map(plan => seats(realm, plan)).max()
}

test "enumeration finds the ten ways to cut a 3 by 3 grid into thirds" {
  expect legal_plans(grid(3, 3, 3)).size == 10
}

test "many tiny kingdoms have a choice of maps, and some have none" {
  counts = List.filled_by(60, seed => legal_plans(tiny_kingdom(u32(seed))).size)
  expect counts.count(n => n > 1) >= 20 and counts.has(0)
}

// Returns the borders that lie inside a map's districts, in order.
pub fn inner_borders(realm: Kingdom, plan: Plan) -> List<(Int, Int)> {
  var inner = List<(Int, Int)>()
  for a in 0..plan.size {
    for b in a + 1..plan.size {
      if plan[a] == plan[b] and touch(realm.parishes[a], realm.parishes[b]) { inner.push((a, b)) }
    }
  }

  inner
}
