// Three parishes that all touch, with 1, 2 and 3 people. The first two meet at the first border.
const steps = [
  Step { border: (0, 1), slots: (0, 1), entering: 0b011, leaving: 0b000 },
  Step { border: (0, 2), slots: (0, 2), entering: 0b100, leaving: 0b001 },
  Step { border: (1, 2), slots: (1, 2), entering: 0b000, leaving: 0b110 },
]

const arrivals: [(u64, Int); 3] = [(0x02_01, 3), (0x03_00_00, 0), (0, 0)]

fn state_after(decisions: [Decision], districts: Int, fewest: Int, most: u8) -> (Shape, u64)? {
  var shape = Shape { districts_left: districts }, people: u64 = 0
  for i, decision in decisions {
    (arriving, beyond) = arrivals[i]
    (next, move) = try shape.after(steps[i], decision, Census { arriving, beyond, fewest, most })
    (shape, people) = (next, try move.apply(people))
  }

  (shape, people)
}

test "a join makes one piece, whose population is in each of its lanes" {
  expect state_after([:join], 2, 1, 6) == (Shape { together: 0x03_03, districts_left: 2 }, 0x03_03)
}

test "a cut keeps two pieces apart, even after its own parish has left" {
  expect state_after([:cut, :join], 2, 1, 6)
    == (Shape { together: 0x04_02_00, apart: 0x02_04_00, districts_left: 2 }, 0x04_02_00)
}

test "a district never has a cut inside it" {
  expect state_after([:cut, :join, :join], each(1, 2), 0, 6) is none
  expect state_after([:join, :join, :cut], each(1, 2), 0, 6) is none
  expect state_after([:join, :join, :join], 1, 0, 6) == (Shape { districts_left: 0 }, 0)
}

test "a piece may reach the most people allowed, but not pass it" {
  expect state_after([:cut, :join], 2, 1, 4) is not none
  expect state_after([:cut, :join], 2, 1, 3) is none
}

test "a district can't be finished with too few people" {
  expect state_after([:cut, :cut], 2, 1, 6) is not none
  expect state_after([:cut, :cut], 2, 2, 6) is none
}

test "a state is dropped as soon as the districts can't come out right" {
  expect state_after([:cut], 1, 0, 6) is none
  expect state_after([:join], 3, 3, 6) is none
  expect state_after([:cut, :cut], 2, 1, 4) is none
}
