import ./fixtures { atlas_of, hamlet_puzzle, puzzle_for, scribble }
import ./model { plan_of }

test "a hint gives a seat for the Rose first, under the number that the player began it with" {
  expect hint(hamlet_puzzle().maps.kingdom, plan_of("..3.11"), plan_of("112233"))
    == Hint { plan: plan_of("..3311"), district: 2, wins_seat: true }
}

test "a hint doesn't wipe out other work while there's a number to spare" {
  expect hint(hamlet_puzzle().maps.kingdom, plan_of("....1."), plan_of("112233"))?.plan
    == plan_of("22..1.")
}

test "from any map, a hint for each district is enough to reach the slyest one" (
  seed: u32,
  marks: u32,
) {
  realm = model.tiny_kingdom(seed)
  target = (puzzle_for(realm) else return).survey.slyest
  var rng = random.new(marks), plan = scribble(realm, edit rng)
  for _ in 0..realm.law.districts {
    if hint(realm, plan, target) is some(given) { plan = given.plan }
  }

  expect hint(realm, plan, target) is none and model.is_legal(realm, plan)
  expect model.inner_borders(realm, plan) == model.inner_borders(realm, target)
}

test "a careful hint gives a seat away before it erases anything" {
  realm = Kingdom.parse("districts 2\npeople 3 to 3\n|1:0|2:0|0:1|0:1|0:1|")
  maps = atlas_of(realm)
  expect careful_hint(maps, plan_of("..1.2"), plan_of("11222"))?.plan == plan_of("..111")
}

test "a careful hint leaves no remnant that would be a wrong district" {
  realm = Kingdom.parse("districts 2\npeople 1 to 3\n|1:0|1:0|1:0|1:0|")
  maps = atlas_of(realm)
  expect careful_hint(maps, plan_of("1..1"), plan_of("1122"))?.plan == plan_of("11..")
  expect careful_hint(maps, plan_of("1..1"), plan_of("1112"))?.plan == plan_of("2221")
}

fn finish_afresh(maps: Atlas, plan: Plan, edit rng: Rng) -> Plan? {
  finish(maps, maps.fitting(plan), plan, edit rng)
}

test "finishing keeps the player's numbers" {
  var rng = random.new(1)
  expect finish_afresh(hamlet_puzzle().maps, plan_of("31...."), edit rng) == plan_of("313122")

  // These two don't touch, and only one of the three legal maps puts them together.
  strip = atlas_of(Kingdom.parse("districts 2\npeople 1 to 3\n|1:0|1:0|1:0|1:0|"))
  expect finish_afresh(strip, plan_of("2.2."), edit rng) == plan_of("2221")
}

test "a finished map is legal and keeps the borders that were drawn" (seed: u32, marks: u32) {
  realm = model.tiny_kingdom(seed)
  maps = (puzzle_for(realm) else return).maps
  var rng = random.new(marks)
  plan = scribble(realm, edit rng)
  finished = finish_afresh(maps, plan, edit rng) else {
    expect maps.fitting(plan).total == 0
    return
  }

  expect model.is_legal(realm, finished)
  expect model.keeps_borders(realm, plan, finished)
}

test "finishing adds nothing to a district that's already legal" (seed: u32) {
  strip = atlas_of(Kingdom.parse("districts 2\npeople 1 to 3\n|1:0|0:1|0:1|0:1|"))
  var rng = random.new(seed)
  expect finish_afresh(strip, plan_of("1..."), edit rng) == plan_of("1222")
}
