// Counts a kingdom's maps by carving out a district at a time. It has no frontier and no order of
// borders, so it shares no idea with the diagram, and it reaches kingdoms of a few dozen parishes.
import masks
import ./kingdom { Kingdom, Law }
import ./model

// Sets of parishes have a bit for each. `known` has the counts so far, by what was left to divide.
type Carver {
  law: Law,
  people: List<Int>,
  neighbors: List<u64>,
  known: Map<(u64, Int), Int> = Map(),
}

pub fn count_maps(realm: Kingdom) -> Int {
  neighbors = realm.parishes.map(parish => {
    masks.bitmask_x64(i => realm.parishes.get(i) is some(other) and model.touch(parish, other))
  })

  people = realm.parishes.map(parish => Int(parish.roses) + Int(parish.thistles))
  var carver = Carver { law: realm.law, people, neighbors }
  carver.divide((u64(1) << people.size) - 1, people.sum(), realm.law.districts)
}

// A district that's being grown from the parishes that are `left`. It may not take those that are
// `barred`, since it has been tried with them.
data Growth { left: u64, taken: u64 = 0, near: u64 = 0, barred: u64 = 0, people: Int = 0 }

// `people` counts those in the parishes that are left.
fn Carver.divide(edit self, left: u64, people: Int, districts: Int) -> Int {
  if left == 0 or districts == 0 { return Int(left == 0 and districts == 0) }
  if not (districts * @law.fewest <= people <= districts * @law.most) { return 0 }
  if @known.get((left, districts)) is some(count) { return count }
  count = @grow(Growth { left }, left.trailing_zeros(), people, districts)
  @known[(left, districts)] = count
  count
}

fn Carver.grow(edit self, smaller: Growth, parish: Int, people: Int, districts: Int) -> Int {
  var district = smaller, count = 0
  district.taken |= u64(1) << parish
  district.near |= @neighbors[parish]
  district.people += @people[parish]
  if district.people > @law.most { return 0 }

  rest = district.left & ~district.taken
  if district.people >= @law.fewest {
    count += @divide(rest, people - district.people, districts - 1)
  }

  while district.near & rest & ~district.barred != 0 {
    next = (district.near & rest & ~district.barred).trailing_zeros()
    count += @grow(district, next, people, districts)
    district.barred |= u64(1) << next
  }

  count
}

test "it finds as many maps as enumeration does" (seed: u32) {
  realm = model.tiny_kingdom(seed)
  expect count_maps(realm) == model.legal_plans(realm).size
}

expect count_maps(model.grid(5, 5, 5)) == 4006
