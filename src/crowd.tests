import ./fixtures { atlas_of }
import ./kingdom { Kingdom }
import ./model
import ./plain

fn expect_seats_as_judged(realm: Kingdom) {
  maps = atlas_of(realm)
  ranks = List.filled_by(min(maps.total(), 150), i => i * maps.total() / min(maps.total(), 150))
  gateway = Gateway.of(maps.diagram, each(0, 5, 1000))
  expect seats(maps, gateway, ranks) == ranks.map(rank => u8(model.seats(realm, maps.map_at(rank))))
}

test "each map wins the seats that it does when it's judged alone" (seed: u32) {
  expect_seats_as_judged(model.tiny_kingdom(seed))
  expect_seats_as_judged(plain.any_kingdom(seed))
}

test "in thousands, each number picks the same map, which wins the same seats" (seed: u32) {
  realm = plain.any_kingdom(seed)
  small = atlas_of(realm)
  large = atlas_of(model.multiplied(realm, 1000))
  expect large.total() == small.total()

  count = min(small.total(), 150)
  ranks = List.filled_by(count, i => i * small.total() / count)
  plans = ranks.map(rank => small.map_at(rank))
  expect ranks.map(rank => large.map_at(rank)) == plans
  expect seats(large, Gateway.of(large.diagram, 0), ranks)
    == plans.map(plan => u8(model.seats(realm, plan)))
}

test "islands, ties and the largest districts are judged too" {
  expect_seats_as_judged(
    Kingdom.parse(
      each(
        "districts 3\npeople 1 to 2\n|1:0|~|1:1|~|2:0|",
        "districts 3\npeople 1 to 4\n|1:0|~|2:1|0:1|1:0|",
        "districts 2\npeople 0 to 255\n|200:0|55:0|0:200|",
        "districts 2\npeople 0 to 255\n|199:0|56:0|0:200|",
        "districts 2\npeople 0 to 255\n|128:0|0:127|0:128|",
        "districts 2\npeople 0 to 2550\n|1280:0|0:1270|0:1280|",
      )
    )
  )
}
