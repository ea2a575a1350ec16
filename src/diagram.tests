import random
import ./model

fn built(realm: Kingdom) -> Diagram {
  var memory = Budget.new(1 << 30)
  Diagram.of(realm, edit memory)
}

// Returns the joined borders of each path from a node to `accept`.
fn Diagram.sets(self, id: NodeId) -> List<List<Border>> {
  if id == reject { return [] }
  if id == accept { return [[]] }
  level = @levels.first_where(level => level.first <= id) else panic("each id has a level")
  node = level.nodes[id - level.first]
  @sets(node.cut) + @sets(node.join).map(set => (set + [level.border]).sorted())
}

fn legal_sets(realm: Kingdom) -> List<List<Border>> {
  model.legal_plans(realm).map(plan => model.inner_borders(realm, plan)).sorted()
}

test "each legal map is there exactly once, and no other is" (seed: u32) {
  realm = model.tiny_kingdom(seed)
  diagram = built(realm)
  expect diagram.sets(diagram.root).sorted() == legal_sets(realm)
}

// A shuffled order makes a wide frontier of a tiny kingdom, with pieces that cross and nest.
test "that holds in any order of the borders" (seed: u32, shuffle: u32) {
  realm = model.tiny_kingdom(seed)
  var borders = copy realm.borders, rng = random.new(shuffle), memory = Budget.new(1 << 30)
  rng.shuffle(edit borders)
  shuffled = route.along(realm.parishes.size, borders) else panic("eight parishes always fit")
  diagram = Diagram.along(realm, shuffled.steps, edit memory)
  expect diagram.sets(diagram.root).sorted() == legal_sets(realm)
}

test "a kingdom with no borders has one map or none" {
  expect built(Kingdom.parse("districts 2\npeople 1 to 1\n|1:0|~|0:1|")).root == accept
  expect built(Kingdom.parse("districts 1\npeople 1 to 2\n|1:0|~|0:1|")).root == reject
}

test "the diagram is fully reduced" {
  for level in built(model.grid(4, 4, 4)).levels {
    expect level.nodes.all(node => node.join != reject and max(node.cut, node.join) < level.first)
    expect Set.of(level.nodes.map(node => (node.cut, node.join))).size == level.nodes.size
  }
}

test "only the nodes and the 16 parishes and 24 borders are still paid for at the end" {
  var memory = Budget.new(1 << 30)
  diagram = Diagram.of(model.grid(4, 4, 4), edit memory)
  expect memory.used == (Int(diagram.size) - 2) * bytes_per_node + 40 * bytes_per_place
}

test "a kingdom that's too wide is refused" {
  expect built(model.grid(8, 8, 2)) fails Refusal.frontier_too_wide
}
