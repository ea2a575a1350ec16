// The diagram, built in the plain way: a border and a state at a time, with nothing packed and no
// looking ahead. It reaches kingdoms that are too large to enumerate, and it fixes the number of
// each map, and so which random maps a seed gives.
import graph
import random
import ./kingdom { Border, Kingdom, Law, Parish }
import ./model
import ./rules { District, Plan }
import ./sweep

// `pieces` are the parishes that have been joined, with their people, and `apart` the pairs of
// parishes that can't be. A parish is left out of both once all of its borders are decided.
data State { pieces: List<(List<Int>, Int)>, apart: List<(Int, Int)>, districts: Int }

data Node { depth: Int, cut: Int, join: Int }

// The ids 0 and 1 stand for no map and for a finished one.
pub type Diagram {
  realm: Kingdom,
  borders: List<Border>,
  nodes: List<Node>,
  counts: List<Int> = [0, 1],
  root: Int = 0,
  ids: Map<Node, Int> = Map(),
  seen: Map<(Int, State), Int> = Map(),
}

pub fn Diagram.of(realm: Kingdom) -> Diagram {
  chosen = sweep.choose(realm) else panic("it's too wide")
  borders = chosen.steps.map(step => step.border)
  end = Node { depth: borders.size, cut: 0, join: 0 }
  var built = Diagram { realm, borders, nodes: [end, end] }
  pieces = List.filled_by(realm.parishes.size, i => (List.filled(1, i), realm.parishes[i].people()))
  built.root = built.id_of(0, State { pieces, apart: [], districts: 0 })
  built
}

fn Diagram.id_of(edit self, depth: Int, before: State) -> Int {
  state = before.without_decided(@realm.law, @borders[depth..]) else return 0
  if depth == @borders.size { return Int(state.districts == @realm.law.districts) }
  if @seen.get((depth, state)) is some(id) { return id }

  var children = [0, 0]
  for i, joins in [false, true] {
    if state.after(@borders[depth], joins) is some(next) { children[i] = @id_of(depth + 1, next) }
  }

  [cut, join] = children
  node = Node { depth, cut, join }
  id = if join == 0 { cut } else { @ids.get_or_insert(node, @nodes.size) }
  if id == @nodes.size {
    @nodes.push(node)
    @counts.push(@counts[cut] + @counts[join])
  }

  @seen[(depth, state)] = id
  id
}

fn State.after(self, border: Border, joins: Bool) -> State? {
  first = @pieces.first_where(piece => piece.0.has(border.0)) else panic("it's undecided")
  second = @pieces.first_where(piece => piece.0.has(border.1)) else panic("it's undecided")
  if first == second {
    return if joins { self } else { none }
  }

  if joins and @apart.has(border) { return none }

  var pieces = copy @pieces, apart = Set.of(@apart)
  if joins {
    pieces.retain(piece => piece != first and piece != second)
    pieces.push(((first.0 + second.0).sorted(), first.1 + second.1))
  } else {
    apart.add(border)
  }

  // What holds for a parish holds for its whole piece.
  var pairs = Set<(Int, Int)>()
  for (a, b) in apart {
    for i in pieces.filter(piece => piece.0.has(a))[0].0 {
      for j in pieces.filter(piece => piece.0.has(b))[0].0 { pairs.extend([(i, j), (j, i)]) }
    }
  }

  State { pieces, apart: pairs.keys(), districts: @districts }
}

fn State.without_decided(self, law: Law, undecided: [Border]) -> State? {
  open = Set.of(undecided.flat_map(((a, b)) => [a, b]))
  var pieces = List<(List<Int>, Int)>(), districts = @districts
  for (members, people) in @pieces {
    left = members.filter(parish => open.has(parish))
    if people > law.most or (left.is_empty() and people < law.fewest) { return none }
    if left.is_empty() { districts += 1 } else { pieces.push((left, people)) }
  }

  if districts > law.districts { return none }
  apart = @apart.filter(((a, b)) => open.has(a) and open.has(b))
  State { pieces: pieces.sorted(), apart: apart.sorted(), districts }
}

pub fn Diagram.size(self) -> Int { @nodes.size }

pub fn Diagram.total(self) -> Int { @counts[@root] }

// At each node, the maps that cut its border come before those that join it.
pub fn Diagram.map_at(self, rank: Int) -> Plan {
  var id = @root, rest = rank, joined = graph.UnionFind.new()
  while id > 1 {
    Node { depth, cut, join } = @nodes[id]
    if rest < @counts[cut] {
      id = cut
    } else {
      (id, rest) = (join, rest - @counts[cut])
      _ = joined.union(@borders[depth].0, @borders[depth].1)
    }
  }

  labels = joined.labels(@realm.parishes.size)
  firsts = Set.of(labels).keys()
  labels.map(label => District.of(try firsts.find(label)))
}

// Returns how many random maps won each number of seats, and the first that won the most.
pub fn Diagram.survey(self, samples: Int, seed: u64) -> (List<Size>, Plan) {
  var tally = List<Size>.filled(@realm.law.districts + 1, 0), slyest: Plan = [], best = -1
  for batch in 0..64 {
    var rng = random.stream(seed, batch)
    for _ in batch..samples by 64 {
      plan = @map_at(rng.below(@total()))
      seats = rules.seats(@realm, plan)
      tally[seats] += 1
      if seats > best { (best, slyest) = (seats, plan) }
    }
  }

  (tally, slyest)
}

// Returns a kingdom of up to `most_parishes`, which is often long and thin. Its parishes may be
// empty or crowded, and its law strict or lax.
pub fn any_kingdom(seed: u32, most_parishes: Int = 14) -> Kingdom {
  var rng = random.new(seed), parishes = List<Parish>(), row = 0, left = 0
  per_row = rng.between(2, 7)
  crowding = [2, 2, 3, 4, 12, 24][rng.below(6)]
  for number in 0..rng.between(most_parishes / 2, most_parishes) {
    if number > 0 and number % per_row == 0 { (row, left) = (row + 1, 2 * rng.below(3)) }
    if rng.chance(0.05) { left += 4 }
    right = left + [4, 4, 6, 8, 16][rng.below(5)]
    (roses, thistles) = (u32(rng.below(crowding)), u32(rng.below(crowding)))
    parishes.push(Parish { row, left, right, roses, thistles })
    left = right
  }

  districts = rng.between(2, 6)
  share = parishes.sum(parish => parish.people()) / districts
  fewest = max(share - rng.below(2 * crowding), 0)
  most = min(share + rng.below(2 * crowding), 255)
  Kingdom.new(Law { districts, fewest: min(fewest, most), most }, parishes)
}

test "it has the maps that enumeration finds" (seed: u32) {
  realm = model.tiny_kingdom(seed)
  built = Diagram.of(realm)
  expected = model.legal_plans(realm)
  expect built.total() == expected.size
  expect Set.of(List.filled_by(built.total(), rank => built.map_at(rank))) == Set.of(expected)
}
