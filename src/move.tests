import ./route
import ./outlook

// Three parishes that all touch, with 1, 2 and 3 people. Each border is a stage of its own.
const steps = [
  route.Step { border: (0, 1), slots: (0, 1), entering: 0b011, leaving: 0b000 },
  route.Step { border: (0, 2), slots: (0, 2), entering: 0b100, leaving: 0b001 },
  route.Step { border: (1, 2), slots: (1, 2), entering: 0b000, leaving: 0b110 },
]

const arrivals: [(u64, Int); 3] = [(0x02_01, 3), (0x03_00_00, 0), (0, 0)]
const anything = outlook.Outlook { gaps: [[0; 8]; 8], gains: [0x7fff; 8] }
const cut: u32 = 0
const join: u32 = 1

// Returns the bytes of the one state, in which every pair of pieces has a flag.
fn state_after(decisions: [u32], districts: Int, fewest: u8, most: u8) -> u64? {
  var from = Group { layout: Layout.of(Shape { districts_left: districts }), size: 1, rows: [] }
  var keys = List<[u64; 1]>()
  for i, joins in decisions {
    stage = route.Stage {
      steps: steps[i..i + 1],
      end: i + 1,
      entering: steps[i].entering,
      leaving: steps[i].leaving,
    }

    branch = try from.layout.shape.branches(stage).first_where(branch => branch.joins == joins)
    shape = Shape { ..try branch.whole.without(stage.leaving), apart: 0 }
    headcount = sieve.Headcount { arriving: arrivals[i].0, beyond: arrivals[i].1, fewest, most }
    to = try Sieve.plan(shape, anything, headcount)
    keys.clear()
    _ = (try Move.plan(from.layout, branch.whole, stage.leaving, to)).apply(from, to, edit keys)
    from = Group.of(to.layout, keys)
  }

  (try keys.first())[0]
}

test "a join makes one piece, with the people of both" {
  expect state_after([join], 2, 1, 6) == 0x03
}

test "a cut sets a flag, which outlasts its own parish" {
  expect state_after([cut], 2, 1, 6) == 0x01_02_01
  expect state_after([cut, join], 2, 1, 6) == 0x01_04_02
}

test "a district never has a cut inside it" {
  expect state_after([cut, join, join], each(1, 2), 0, 6) is none
  expect state_after([join, join, cut], each(1, 2), 0, 6) is none
  expect state_after([join, join, join], 1, 0, 6) == 0
}

test "a piece may reach the most people allowed, but not pass it" {
  expect state_after([cut, join], 2, 1, 4) is not none
  expect state_after([cut, join], 2, 1, 3) is none
}

test "a district can't be finished with too few people" {
  expect state_after([cut, cut], 2, 1, 6) is not none
  expect state_after([cut, cut], 2, 2, 6) is none
}

test "a state is dropped as soon as the districts can't come out right" {
  expect state_after([cut], 1, 0, 6) is none
  expect state_after([join], 3, 3, 6) is none
  expect state_after([cut, cut], 2, 1, 4) is none
}
