import random

fn expect_merged<words>(batches: [List<[u64; words]>]) {
  all = batches.flatten()
  var merged = Merger<words>.new(all.size)
  for batch in batches {
    links = merged.add(batch)
    expect links.map(link => merged.distinct[link]) == batch
  }

  expect merged.distinct.sorted() == Set.of(all).keys().sorted()
}

test "each state is linked to its equal, and only one of each is kept" (seed: u32, kinds: u8) {
  var rng = random.new(seed), batches = List<List<[u64; 2]>>()
  pool = List.filled_by(Int(kinds) + 1, _ => [u64(rng.below(3)), rng.next()])
  for _ in 0..3 {
    batches.push(List.filled_by(rng.below(150), _ => pool[rng.below(pool.size)]))
  }

  expect_merged(batches)
  expect_merged(batches.map(batch => batch.map(state => [state[1]])))
}
