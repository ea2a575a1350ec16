// The parishes enter from left to right, and the borders between them are all that there is.
fn outlook_after(stage: Int, people: [Int], borders: [kingdom.Border]) -> Outlook {
  row = people.map(count => "|{count}:0").join("")
  realm = Kingdom.parse("districts 1\npeople 0 to 255\n{row}|")
  chosen = route.along(people.size, borders) else panic("it's narrow")
  along(realm, chosen.steps, route.stages(chosen.steps).map(found => found.end))[stage]
}

fn members(gains: Gains) -> List<Int> {
  List.filled_by(gain_limit, n => n).filter(n => (gains >> n) & 1 == 1)
}

test "a gap is the cheapest way round" {
  borders = [(0, 1), (0, 2), (1, 2), (0, 3), (3, 4), (1, 4)]
  expect outlook_after(0, [1, 1, 9, 2, 3], borders).gaps[0][1] == 5
  expect outlook_after(0, [1, 1, 4, 2, 3], borders).gaps[1][0] == 4
  expect outlook_after(0, [1, 1, 255, 200, 200], borders).gaps[0][1] == 255
}

test "a parish gains only what's connected to it" {
  ahead = outlook_after(0, [1, 1, 2, 0, 5, 7, 1], List.filled_by(6, i => (i, i + 1)))
  expect members(ahead.gains_of(0b10)) == [0, 2, 7, 14]
}

test "a piece may gain through each of its slots" {
  ahead = Outlook { gaps: no_gaps, gains: [0b1001, 0b11, 1, 1, 1, 1, 1, 1] }
  expect members(ahead.gains_of(0b11)) == [0, 1, 3, 4]
}

test "any gain is possible beyond where the scout gives up" {
  people = List.filled_by(100, i => Int(i == 99))
  expect outlook_after(0, people, List.filled_by(99, i => (i, i + 1))).gains[1] == any_gain
}
