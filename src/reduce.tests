import random
import ./carving
import ./kingdom { Border, Law, Parish }
import ./model
import ./plain
import ./register
import ./sweep

fn built(realm: Kingdom) -> Diagram {
  var memory = Budget.new(1 << 30)
  diagram_of(realm, edit memory)
}

// Returns the joined borders of each path that begins with this arc.
fn sets(maps: Diagram, arc: Arc, depth: Int = 0) -> List<List<Border>> {
  if arc == dead_end { return [] }
  if depth == maps.levels.size { return [[]] }
  level = maps.levels[depth]
  if arc.path() == 1 {
    node = diagram.item(level.pages, arc.node())
    return sets(maps, node.cut(), depth) + sets(maps, node.join(), depth)
  }

  rest = sets(maps, arc.after(1), depth + 1)
  if arc.path() & 1 == 0 { rest } else { rest.map(set => (set + [level.step.border]).sorted()) }
}

fn legal_sets(realm: Kingdom) -> List<List<Border>> {
  model.legal_plans(realm).map(plan => model.inner_borders(realm, plan)).sorted()
}

test "each legal map is there exactly once, and no other is" (seed: u32) {
  realm = model.tiny_kingdom(seed)
  maps = built(realm)
  expect sets(maps, maps.root).sorted() == legal_sets(realm)
}

// A shuffled order makes a wide frontier of a tiny kingdom, with pieces that cross and nest.
test "that holds in any order of the borders" (seed: u32, shuffle: u32) {
  realm = model.tiny_kingdom(seed)
  var borders = copy realm.borders, rng = random.new(shuffle), memory = Budget.new(1 << 30)
  rng.shuffle(edit borders)
  shuffled = route.along(realm.parishes.size, borders) else panic("eight parishes always fit")
  maps = diagram_along(realm, shuffled.steps, edit memory)
  expect sets(maps, maps.root).sorted() == legal_sets(realm)
}

// With its first row decided first, each of those parishes may be a piece of its own.
test "a state that takes two words leads to the same maps" {
  columns = 7
  row = "|1:0".repeat(columns)
  realm = Kingdom.parse("districts {each(7, 8)}\npeople 1 to 2\n{row}|\n{row}|")
  along_top = realm.borders.filter(((_, b)) => b < columns)
  across = realm.borders.filter(((a, b)) => a < columns and b >= columns)
  along_bottom = realm.borders.filter(((a, _)) => a >= columns)
  wide = route.along(2 * columns, along_top + across + along_bottom) else panic("it fits")
  var memory = Budget.new(1 << 30)
  maps = diagram_along(realm, wide.steps, edit memory)
  narrow = built(realm)
  expect sets(maps, maps.root).sorted() == sets(narrow, narrow.root).sorted()
  expect maps.total == plain.Diagram.of(realm).total() and maps.total > 0
}

test "a larger kingdom has as many maps as carving it finds" (seed: u32) {
  set_time_limit(120s)
  realm = plain.any_kingdom(seed, 22)
  expect built(realm).total == carving.count_maps(realm)
}

// Returns a kingdom whose districts may have close to 255 people, with a few parishes that have
// hardly any, so that what those can add matters.
fn crowded_kingdom(seed: u32) -> Kingdom {
  var rng = random.new(seed), parishes = copy plain.any_kingdom(seed).parishes
  share = 255 * rng.between(2, 4) / parishes.size
  for edit parish in parishes {
    parish.roses =
      u32(if rng.chance(0.3) { rng.below(4) } else { rng.between(share, share * 3 / 2) })
    parish.thistles = 0
  }

  people = parishes.sum(parish => parish.people())
  districts = people / 235 + 1
  fewest = max(people / districts - rng.between(10, 100), 0)
  Kingdom.new(Law { districts, fewest, most: 255 - rng.below(3) }, parishes)
}

test "so does one whose districts nearly fill their counters" (seed: u32) {
  realm = crowded_kingdom(seed)
  expect built(realm).total == carving.count_maps(realm)
}

test "so does one that nearly fills them with thousands" (seed: u32, law: u32) {
  realm = model.in_census(crowded_kingdom(seed), 1000, law)
  expect built(realm).total == carving.count_maps(realm)
}

// Swaps borders at random for as long as the route fits and gets no cheaper, which fills the slots.
fn widest_route(realm: Kingdom, seed: u32) -> route.Route {
  var rng = random.new(seed), widest = sweep.choose(realm) else panic("it's narrow")
  for _ in 0..10 * widest.steps.size {
    var borders = widest.steps.map(step => step.border)
    borders.swap(rng.below(borders.size), rng.below(borders.size))
    if route.along(realm.parishes.size, borders) is some(other) and other.cost >= widest.cost {
      widest = other
    }
  }

  widest
}

test "so does one whose frontier is as wide as it can be" (seed: u32) {
  set_time_limit(120s)
  realm = plain.any_kingdom(seed)
  var memory = Budget.new(1 << 30)
  maps = diagram_along(realm, widest_route(realm, seed).steps, edit memory)
  expect maps.total == carving.count_maps(realm)
}

test "those kingdoms often have maps, and those routes often use every slot" {
  seeds = List.filled_by(30, seed => u32(seed))
  expect seeds.count(seed => built(plain.any_kingdom(seed, 22)).total > 10) >= 10
  expect seeds.count(seed => built(crowded_kingdom(seed)).total > 0) >= 10
  expect seeds.count(
    seed => widest_route(plain.any_kingdom(seed), seed).steps.any(step => step.entering >= 128)
  ) >= 10
}

test "a kingdom with no borders has one map or none" {
  expect built(Kingdom.parse("districts 2\npeople 1 to 1\n|1:0|~|0:1|")).total == 1
  expect built(Kingdom.parse("districts 1\npeople 1 to 2\n|1:0|~|0:1|")).total == 0
}

test "each node that's stored offers a choice, and counts the maps that cut its border" {
  maps = built(model.grid(4, 4, 4))
  for depth, level in maps.levels {
    for node in level.pages.flatten() {
      expect node.cutting == sets(maps, node.cut(), depth).size and node.cutting > 0
      expect node.join() != dead_end
    }
  }
}

fn reduced_size(realm: Kingdom) -> Int {
  var memory = Budget.new(1 << 30)
  register.reduced_size(diagram_of(realm, edit memory), edit memory)
}

test "fully reduced, it has as many nodes as the plain diagram" (seed: u32) {
  realm = plain.any_kingdom(seed)
  expect reduced_size(realm) == plain.Diagram.of(realm).size()
}

test "a run of borders with no choice may be longer than an arc" {
  realm = each(model.grid(1, 100, 2), model.grid(1, 99, 9), model.grid(2, 30, 1))
  maps = built(realm)
  expected = plain.Diagram.of(realm)
  expect sets(maps, maps.root) == [model.inner_borders(realm, expected.map_at(0))]
  expect reduced_size(realm) == expected.size()
}

test "only the nodes and the 16 parishes and 24 borders are still paid for at the end" {
  var memory = Budget.new(1 << 30)
  maps = diagram_of(model.grid(4, 4, 4), edit memory)
  expect memory.used == maps.levels.sum(level => level.bytes()) + 40 * bytes_per_place
}

test "the least budget that's enough gives the same diagram, and a byte less is refused" {
  realm = model.grid(5, 5, 5)
  var ample = Budget.new(1 << 30)
  expected = diagram_of(realm, edit ample)
  var least = Budget.new(ample.peak), less = Budget.new(ample.peak - 1)
  expect diagram_of(realm, edit least) == expected
  expect diagram_of(realm, edit less) fails Refusal.out_of_memory(_)
}

test "a kingdom that's too wide is refused" {
  expect built(model.grid(8, 8, 2)) fails Refusal.frontier_too_wide
}

test "a layer is refused if its nodes' ids could reach 2^32" {
  half = 1 << 31
  expect allot_pages([half, half - 1024]) == [0, 1 << 21, (1 << 22) - 1]
  expect allot_pages([half, half - 1023]) fails Refusal.too_many_nodes
  expect "{Refusal.too_many_nodes}" == "its diagram has more nodes than 32 bits can number"
}
