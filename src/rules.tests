import ./model { plan_of }

fn strip() -> Kingdom {
  Kingdom.parse("districts 2\npeople 3 to 5\n|2:0|0:2|1:0|1:2|")
}

test "each district's flaw is named" {
  expect flaws(strip(), plan_of("1122")) == [none, none]
  expect flaws(strip(), plan_of("1...")) == [:too_small, :empty]
  expect flaws(strip(), plan_of("1222")) == [:too_small, :too_large]
  expect flaws(strip(), plan_of("1221")) == [:in_pieces, none]
}

test "a map with a parish left out isn't legal, though its districts are" {
  expect flaws(strip(), plan_of("11.2")) == [none, none]
  expect not is_legal(strip(), plan_of("11.2"))
}

test "a tie isn't a win" {
  expect seats(strip(), plan_of("1122")) == 0
  expect seats(strip(), plan_of("1112")) == 1
}

test "maps are judged as the model judges them" (seed: u32) {
  realm = model.tiny_kingdom(seed)
  plans = model.all_plans(realm)
  for at in 0..plans.size by 1 + plans.size / 100 {
    expect is_legal(realm, plans[at]) == model.is_legal(realm, plans[at])
    expect seats(realm, plans[at]) == model.seats(realm, plans[at])
  }
}
