import ./model
import ./sweep

fn explored(realm: Kingdom, limit: Size = 1 << 30) -> (Search, Budget) {
  var memory = Budget.new(limit)
  chosen = sweep.choose(realm) else panic("it's too wide")
  search = explore(realm, chosen.steps, edit memory)
  (search, memory)
}

// Counts the ways to reach a complete map by trying each of them.
fn paths(search: Search, depth: Int = 0, group: Int = 0, state: Int = 0) -> Int {
  if depth == search.layers.size { return Int(search.is_complete.get(group) == true) }
  search.layers[depth].groups[group].exits.sum(exit => {
    survives = List.filled_by(state + 1, i => (exit.survivors[i / 64] >> (i % 64)) & 1 == 1)
    if not survives[state] { return 0 }
    paths(search, depth + 1, exit.group, exit.links[survives.count(bit => bit) - 1])
  })
}

test "there are as many complete paths as plain enumeration finds maps" (seed: u32) {
  realm = model.tiny_kingdom(seed)
  expect paths(explored(realm).0) == model.legal_plans(realm).size
}

test "equal states are merged, so a long strip's layers stay small" {
  (search, _) = explored(model.grid(2, 40, 4))
  expect search.layers.all(layer => {
    layer.groups.sum(group => group.size * group.exits.size) < 200
  })
}

test "only the layers are still paid for at the end" {
  (search, memory) = explored(model.grid(4, 4, 4))
  expect memory.used == search.layers.sum(layer => layer.bytes())
}

test "a budget of the peak is enough, and a byte less is refused" {
  peak = explored(model.grid(4, 4, 4)).1.peak
  expect paths(explored(model.grid(4, 4, 4), peak).0) == 117
  expect explored(model.grid(4, 4, 4), peak - 1) fails Refusal.out_of_memory(_)
}

test "a district of 255 people is counted, and one that may have 256 is refused" {
  expect paths(explored(Kingdom.parse("districts 2\npeople 0 to 255\n|199:0|56:0|199:0|")).0) == 2
  expect explored(
    Kingdom.parse("districts 2\npeople 0 to 256\n|199:0|56:0|199:0|")
  ) fails Refusal.districts_too_populous(256, 255)
}

test "so are 255 and 256 thousands, and a part of a thousand doesn't count" {
  rows = "|199000:0|56000:0|199000:0|"
  expect paths(explored(Kingdom.parse("districts 2\npeople 0 to 255999\n{rows}")).0) == 2
  expect explored(
    Kingdom.parse("districts 2\npeople 0 to 256000\n{rows}")
  ) fails Refusal.districts_too_populous(256_000, 255_000)
}

test "a generous law is no trouble if there are few people" {
  expect paths(explored(Kingdom.parse("districts 2\npeople 0 to 9999\n|2:0|5:0|2:0|")).0) == 2
  expect paths(explored(Kingdom.parse("districts 2\npeople 0 to 999999\n|200:0|500:0|200:0|")).0)
    == 2
}

test "there are no maps if a parish is too large for any district" {
  expect paths(explored(Kingdom.parse("districts 2\npeople 0 to 9\n|1:0|257:0|")).0) == 0
  expect paths(explored(Kingdom.parse("districts 2\npeople 0 to 900\n|100:0|25700:0|")).0) == 0
}

// The group only says that it has this many states, which is all that's read before it's refused.
fn advance_from(states: Size) -> Layer {
  steps = [Step { border: (0, 1), slots: (0, 1), entering: 0b11, leaving: 0 }]
  layout = Layout.of(Shape { districts_left: 2 })
  var groups: List<Group> = [Group { layout, size: states, rows: [] }], memory = Budget.new(1 << 30)
  ahead = Outlook { gaps: outlook.no_gaps, gains: [1; 8] }
  headcount = Headcount { arriving: 0, beyond: 0, fewest: 0, most: 0 }
  advance(edit groups, route.stages(steps)[0], ahead, headcount, edit memory)
}

test "a group is refused if it could have more states than a link can number" {
  expect advance_from((1 << 32) - 2) fails Refusal.out_of_memory(_)
  expect advance_from((1 << 32) - 1) fails Refusal.too_many_nodes
}
