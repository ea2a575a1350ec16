// Three parishes that all touch. The first two meet at the first border, and the third has the
// rest.
const triangle = [
  Step { border: (0, 1), slots: (0, 1), entering: 0b011, leaving: 0b000 },
  Step { border: (0, 2), slots: (0, 2), entering: 0b100, leaving: 0b001 },
  Step { border: (1, 2), slots: (1, 2), entering: 0b000, leaving: 0b110 },
]

fn first_branches(districts: Int) -> List<Branch> {
  Shape { districts_left: districts }.branches(route.stages(triangle)[0])
}

test "a cut keeps two pieces apart, and a join makes one" {
  expect first_branches(2) == [
    Branch { joins: 0, whole: Shape { together: 0x02_01, apart: 0x01_02, districts_left: 2 } },
    Branch { joins: 1, whole: Shape { together: 0x03_03, districts_left: 2 } },
  ]
}

test "a cut keeps two pieces apart, even after its own parish has left" {
  cut = first_branches(2)[0].whole
  joined = cut.branches(route.stages(triangle)[1]).first_where(branch => branch.joins == 0b01)
  expect joined?.whole.without(0b001)
    == Shape { together: 0x04_02_00, apart: 0x02_04_00, districts_left: 2 }
}

test "a district never has a cut inside it" {
  [cut, joined] = first_branches(2) else panic("a border is cut or joined")
  expect cut.whole.branches(route.stages(triangle)[1]).map(branch => branch.joins)
    == [0b00, 0b10, 0b01]
  expect joined.whole.branches(route.stages(triangle)[1]).map(branch => branch.joins)
    == [0b00, 0b11]
}

test "a piece that leaves the frontier is a district" {
  expect first_branches(2)[0].whole.without(0b11) == Shape { districts_left: 0 }
  expect first_branches(2)[1].whole.without(0b11) == Shape { districts_left: 1 }
}

test "a shape is dropped as soon as it needs too many districts" {
  expect first_branches(1)[0].whole.without(0) is none
}
