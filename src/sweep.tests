import random
import ./invent
import ./kingdom { Law }
import ./model

test "a route decides each border once" (seed: u32) {
  realm = model.tiny_kingdom(seed)
  chosen = choose(realm) else panic("eight parishes always fit")
  expect chosen.steps.map(step => step.border).sorted() == realm.borders.sorted()
}

test "a long kingdom is swept along its length, whichever way it lies" {
  expect choose(model.grid(7, 20, 2)) is not none
  expect choose(model.grid(20, 7, 2)) is not none
}

test "there's no route through a kingdom that's wide both ways" {
  expect choose(model.grid(8, 8, 2)) is none
}

// Returns an oval of 4 to 10 rows, up to twice as many parishes across, whose walls are all in even
// columns. Its parishes are 4 columns wide, or up to 4 more if it's `ragged`.
fn oval(seed: u32, ragged: Bool) -> Kingdom {
  var rng = random.new(seed), parishes = List<Parish>()
  rows = rng.between(4, 10)
  for row in 0..rows {
    size = 2 * min(row + 1, rows - row) + rng.below(2)
    var left = 2 * (rows + 2 - size + rng.below(2))
    for _ in 0..size {
      right = left + if ragged { 2 * rng.between(2, 4) } else { 4 }
      parishes.push(Parish { row, left, right, roses: 1, thistles: 0 })
      left = right
    }
  }

  Kingdom.new(Law { districts: 1, fewest: 0, most: 255 }, parishes)
}

type Halves = Int where 3 <= it <= 40

test "stretching a drawing evenly doesn't change its route" (seed: u32, ragged: Bool, by: Halves) {
  realm = oval(seed, ragged)
  stretched = model.stretched(realm, by, below: 2)
  expect outline_of(stretched.parishes) == outline_of(realm.parishes)
  expect choose(stretched) == choose(realm)
}

fn scales_of(realm: Kingdom) -> List<Int> { scales(outline_of(realm.parishes)) }

test "a drawing is swept at the scale of its narrow drawings, and an invented one at its own" {
  expect scales_of(model.grid(2, 2, 1)) == [4, 5, 6, 7, 8]
  expect scales_of(model.grid(2, 1000, 1)) == [4]
  expect scales_of(model.stretched(oval(0, false), 5)) == [2, 3, 4]
  expect scales_of(Kingdom.parse("districts 1\npeople 0 to 9\n|1:0     |1:0      |")) == [1]
  for seed in 0..300 {
    realm = invent.kingdom_for(u64(seed))
    expect grain_of(realm.parishes) == 2 and scales_of(realm) == [2]
  }
}

test "a route is found that only a finer slant than a narrow drawing's columns can give" {
  realm = Kingdom.parse("""
    districts 7
    people 12 to 15
            |1:2|1:2|0:1|1:2|1:2|
      |0:2|1:1|0:1|0:1|0:1|0:2|1:2|1:1|
    |0:1|1:1|0:1|0:1|1:2|0:2|1:1|1:2|0:1|1:1|
      |0:2|1:1|0:1|0:2|0:1|0:1|1:1|1:2|1:1|
    |0:1|1:2|0:1|0:1|1:2|0:2|0:1|0:1|0:1|0:1|
          |1:1|1:2|0:2|0:1|0:1|0:1|1:1|1:1|
                    |0:2|1:1|0:1|
    """)

  // A route's cost adds up 5 to the power of the frontier's size after each step. This one is
  // the lowest that any of the sweeps finds, as it was measured.
  lowest_cost = 2_251_926
  expect choose(realm)?.cost == lowest_cost

  // As it's drawn here, a grain has 2 columns, and no sweep at that scale does as well.
  as_drawn = cheapest(realm, outline_of(realm.parishes), row_sweeps + slanted_sweeps(2))
  expect grain_of(realm.parishes) == 2 and as_drawn?.cost is some(cost) and cost > lowest_cost
}
