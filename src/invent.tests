test "an invented kingdom is as the spec describes" (seed: u64) {
  realm = kingdom_for(seed)
  expect 40 <= realm.parishes.size <= 50
  expect realm.parishes.all(parish => 1 <= parish.people() <= 4 and parish.right <= max_columns)
  expect realm.people() == 105 and realm.roses() == 44
  expect Kingdom.parse(realm.drawing()) == realm
}

test "a seed always gives the same kingdom, and another seed gives another" {
  expect kingdom_for(1) == kingdom_for(1) and kingdom_for(1) != kingdom_for(2)
}
