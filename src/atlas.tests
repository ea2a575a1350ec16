import ./fixtures { atlas_of, every_map, scribble }
import ./invent
import ./model
import ./plain

test "the numbered maps are those of plain enumeration, each once" (seed: u32) {
  realm = model.tiny_kingdom(seed)
  atlas = atlas_of(realm)
  expected = model.legal_plans(realm)
  expect atlas.total() == expected.size
  expect Set.of(List.filled_by(atlas.total(), rank => atlas.map_at(rank))) == Set.of(expected)
}

test "so are those of a larger kingdom, which rings a lake" {
  realm = Kingdom.parse("""
    districts 3
    people 4 to 9
    |1:1|2:1  |0:1|
    |1:0|~~~|0:2|1:0|
      |2:0|1:2|0:1|
    |0:2    |1:0  |
    """)
  atlas = atlas_of(realm)
  expected = model.legal_plans(realm)
  expect atlas.total() == expected.size and expected.size > 20
  expect Set.of(List.filled_by(atlas.total(), rank => atlas.map_at(rank))) == Set.of(expected)
}

test "so are those of a census, whatever its law's figures" (seed: u32, law: u32) {
  realm = model.in_census(model.tiny_kingdom(seed), each(2, 10, 37, 250, 2_000_000_000), law)
  atlas = atlas_of(realm)
  expected = model.legal_plans(realm)
  expect atlas.total() == expected.size
  expect Set.of(List.filled_by(atlas.total(), rank => atlas.map_at(rank))) == Set.of(expected)
}

type Factor = Int where 2 <= it <= 50

test "multiplying every figure changes neither the diagram nor its memory" (seed: u32, by: Factor) {
  realm = plain.any_kingdom(seed)
  var small = Budget.new(1 << 30), large = Budget.new(1 << 30)
  expect Atlas.of(model.multiplied(realm, by), edit large).diagram
    == Atlas.of(realm, edit small).diagram
  expect large.peak == small.peak
}

test "each map has the number that the plain diagram gives it" (seed: u32) {
  realm = plain.any_kingdom(seed)
  (atlas, expected) = (atlas_of(realm), plain.Diagram.of(realm))
  expect atlas.total() == expected.total()
  for rank in 0..atlas.total() by 1 + atlas.total() / 50 {
    expect atlas.map_at(rank) == expected.map_at(rank)
  }
}

test "random maps of an invented kingdom's first three rows are legal" {
  parishes = invent.kingdom_for(1).parishes.filter(parish => parish.row < 3)
  realm = Kingdom.new(kingdom.Law { districts: 4, fewest: 13, most: 17 }, parishes)
  atlas = atlas_of(realm)
  all = every_map(atlas)
  var rng = random.new(1)
  for _ in 0..500 {
    expect atlas.random_among(all, edit rng) is some(plan) and model.is_legal(realm, plan)
  }
}

// These are the published numbers, which are A172477 in the OEIS.
test "square grids have their known counts" {
  for (side, count) in [(1, 1), (2, 2), (3, 10), (4, 117), (5, 4006)] {
    expect atlas_of(model.grid(side, side, side)).total() == count
  }
}

test "random maps come up evenly, among all the maps or those that keep some borders" {
  (realm, sketch) = (model.grid(3, 3, 3), model.plan_of(each(".........", "11.......")))
  expected = model.legal_plans(realm).filter(plan => model.keeps_borders(realm, sketch, plan))
  atlas = atlas_of(realm)
  fitting = atlas.fitting(sketch)
  var rng = random.new(1), draws = Map<Plan?, Int>()
  for _ in 0..1000 * expected.size { draws.increment(atlas.random_among(fitting, edit rng)) }

  // The standard deviation is 30 at most.
  expect draws.size == expected.size and expected.size > 1
  expect expected.all(plan => draws.get(plan) is some(count) and 900 <= count <= 1100)
}

test "there's no random map if there are no maps" {
  atlas = atlas_of(model.grid(1, 3, 2))
  var rng = random.new(1)
  expect atlas.random_among(every_map(atlas), edit rng) is none
}

test "a count just under 2^63 is exact, and one just over is refused" {
  atlas = atlas_of(model.empty_strip(888))
  expect atlas.total() == 9_207_044_098_280_898_870  // 887 choose 8
  expect rules.is_legal(atlas.kingdom, atlas.map_at(atlas.total() - 1))
  expect atlas_of(model.empty_strip(889)) fails budget.Refusal.too_many_maps
}

test "the maps that fit an unfinished one are those that keep its borders" (seed: u32, marks: u32) {
  realm = model.tiny_kingdom(seed)
  var rng = random.new(marks)
  sketch = scribble(realm, edit rng, pens: 2)
  atlas = atlas_of(realm)
  fitting = atlas.fitting(sketch)
  expected = model.legal_plans(realm).filter(plan => model.keeps_borders(realm, sketch, plan))
  expect fitting.total == expected.size
  expect model.legal_plans(realm).filter(plan => atlas.keeps_borders(sketch, plan)) == expected
  expect Set.of(List.filled_by(fitting.total, rank => atlas.map_among(fitting, rank)))
    == Set.of(expected)
}

test "revising the maps that fit is the same as starting afresh" (seed: u32, marks: u32) {
  realm = plain.any_kingdom(seed)
  atlas = atlas_of(realm)
  var rng = random.new(marks), sketch = List<District?>.filled(realm.parishes.size, none)
  target = atlas.random_among(every_map(atlas), edit rng) else return
  var fitting = atlas.fitting(sketch)

  // Most strokes are toward a legal map, so that there's usually something to count.
  for _ in 0..20 {
    parish = rng.below(sketch.size)
    sketch[parish] = match rng.below(8) {
      0 => rng.below(realm.law.districts)
      1 | 2 => none
      else => target[parish]
    }

    atlas.refit(edit fitting, sketch)
    expect fitting == atlas.fitting(sketch)
  }
}

test "a border is kept however far it is from the nearest choice" {
  atlas = atlas_of(model.grid(1, 100, 2))
  var plan = List<District?>.filled(100, none)
  parish = each(0..99)
  (plan[parish], plan[parish + 1]) = (0, 1)
  expect atlas.fitting(plan).total == Int(parish == 49)
}

test "a whole legal map fits only itself, and an illegal one fits nothing" {
  atlas = atlas_of(model.grid(3, 3, 3))
  expect atlas.fitting(model.plan_of("112122333")).total == 1
  expect atlas.fitting(model.plan_of("111122333")).total == 0
}
