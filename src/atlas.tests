import ./model

fn atlas_of(realm: Kingdom) -> Atlas {
  var memory = Budget.new(1 << 30)
  Atlas.of(realm, edit memory)
}

test "the numbered maps are those of plain enumeration, each once" (seed: u32) {
  realm = model.tiny_kingdom(seed)
  atlas = atlas_of(realm)
  expected = model.legal_plans(realm)
  expect atlas.total() == expected.size
  expect Set.of(List.filled_by(atlas.total(), rank => atlas.map_at(rank))) == Set.of(expected)
}

// These are the published numbers, which are A172477 in the OEIS.
test "square grids have their known counts" {
  for (side, count) in [(1, 1), (2, 2), (3, 10), (4, 117), (5, 4006)] {
    expect atlas_of(model.grid(side, side, side)).total() == count
  }
}

test "random maps come up evenly" {
  atlas = atlas_of(model.grid(3, 3, 3))
  var rng = random.new(1), draws = Map<Plan?, Int>()
  for _ in 0..10_000 { draws.increment(atlas.random_map(edit rng)) }

  // The standard deviation is 30.
  expect draws.size == 10 and draws.all((_, count) => 900 <= count <= 1100)
}

test "there's no random map if there are no maps" {
  var rng = random.new(1)
  expect atlas_of(model.grid(1, 3, 2)).random_map(edit rng) is none
}

// Nobody lives there, so any 8 of its borders can be cut.
fn empty_strip(parishes: Int) -> Kingdom {
  Kingdom.parse("districts 9\npeople 0 to 0\n{"|0:0".repeat(parishes)}|")
}

test "a count just under 2^63 is exact, and one just over is refused" {
  atlas = atlas_of(empty_strip(888))
  expect atlas.total() == 9_207_044_098_280_898_870  // 887 choose 8
  expect rules.is_legal(atlas.kingdom, atlas.map_at(atlas.total() - 1))
  expect atlas_of(empty_strip(889)) fails Refusal.too_many_maps
}
