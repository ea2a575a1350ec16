// Which parishes are linked by a chain of some given borders.
import ./kingdom { Border }

spec fn agrees_across(borders: [Border], colors: [Int]) -> Bool {
  every border in borders { colors.get(border.0) == colors.get(border.1) }
}

// Two parishes are linked if they can't be given different colors, unless one of the borders has
// different colors on its two sides.
pub spec fn are_linked(borders: [Border], a: Int, b: Int) -> Bool {
  opaque
  every colors: List<Int> {
    if agrees_across(borders, colors) { colors.get(a) == colors.get(b) }
  }
}

pub proof fn linked_have_one_color(borders: [Border], colors: List<Int>) {
  require colors.size <= 1 << 48, every color in colors { -1 <= color <= 1 << 48 }
  require every border in borders { colors.get(border.0) == colors.get(border.1) }
  claim every a in 0..colors.size {
    every b in 0..colors.size {
      if are_linked(borders, a, b) { colors[a] == colors[b] }
    }
  }
}

proof fn linked_to_itself(borders: [Border], a: Int) {
  about are_linked(borders, a, a)
  claim are_linked(borders, a, a)
}

proof fn linked_both_ways(borders: [Border], a: Int, b: Int) {
  about are_linked(borders, a, b)
  claim are_linked(borders, a, b) == are_linked(borders, b, a)
}

proof fn linked_by_way_of(borders: [Border], a: Int, b: Int, c: Int) {
  require are_linked(borders, a, b), are_linked(borders, b, c)
  claim are_linked(borders, a, c)
}

pub spec fn are_within(borders: [Border], parishes: Int) -> Bool {
  every border in borders { 0 <= border.0 < parishes and 0 <= border.1 < parishes }
}

// If no border leaves a set of parishes, then nothing inside it is linked to anything outside.
pub proof fn links_stay_inside(borders: [Border], is_inside: [Bool]) {
  require is_inside.size <= 1 << 48, are_within(borders, is_inside.size)
  require every border in borders { is_inside[border.0] == is_inside[border.1] }
  claim every a in 0..is_inside.size {
    every b in 0..is_inside.size {
      if are_linked(borders, a, b) { is_inside[a] == is_inside[b] }
    }
  }

  linked_have_one_color(borders, is_inside.map(inside => Int(inside)))
}

pub proof fn linked_across(borders: [Border], a: Int, border: Border) {
  require borders.has(border)
  claim are_linked(borders, a, border.0) == are_linked(borders, a, border.1)
}

pub proof fn more_borders_link_more(fewer: [Border], more: [Border], a: Int, b: Int) {
  require are_linked(fewer, a, b), every border in fewer { more.has(border) }
  claim are_linked(more, a, b)
}

pub spec fn reaches(borders: [Border], a: Int, border: Border) -> Bool {
  are_linked(borders, a, border.0) or are_linked(borders, a, border.1)
}

pub proof fn linked_reach_the_same(borders: [Border], a: Int, b: Int, border: Border) {
  claim if are_linked(borders, a, b) { reaches(borders, a, border) == reaches(borders, b, border) }
}

pub proof fn one_more_border(borders: [Border], border: Border, parishes: Int, a: Int, b: Int) {
  spec more = borders + [border]

  require parishes <= 1 << 48, are_within(more, parishes), 0 <= a < parishes, 0 <= b < parishes

  claim are_linked(more, a, b)
    == (are_linked(borders, a, b) or (reaches(borders, a, border) and reaches(borders, b, border)))

  piece = range_list(0, parishes).map(p => {
    if reaches(borders, a, border) {
      reaches(borders, p, border)
    } else {
      are_linked(borders, a, p)
    }
  })

  links_stay_inside(more, piece)
}

// Returns, for each parish, the first one that it's linked to.
pub fn firsts(parishes: Size, borders: [Border]) -> List<Int> {
  claim result.size == parishes
  claim every a in 0..parishes { 0 <= result[a] <= a and result[result[a]] == result[a] }
  claim every a in 0..parishes {
    every b in 0..parishes { (result[a] == result[b]) == are_linked(borders, a, b) }
  }

  var parents = List.filled_by(parishes, parish => parish)
  spec var roots = parents
  for done, (a, b) in borders {
    // A tree has only linked parishes, and no border so far lies between two trees.
    invariant is_forest(borders, parents, roots)
    invariant every i in 0..done { roots.get(borders[i].0) == roots.get(borders[i].1) }

    first = root_of(edit parents, a, borders, proof_only(roots))
    second = root_of(edit parents, b, borders, proof_only(roots))
    proof linked_by_way_of(borders, first, a, b)
    (low, high) = (min(first, second), max(first, second))
    parents[high] = low
    spec roots = roots.map(root => if root == high { low } else { root })
  }

  for parish in 0..parishes {
    invariant is_forest(borders, parents, roots)
    invariant every i in 0..parish { parents[i] == roots[i] }

    parents[parish] = parents[parents[parish]]
  }

  proof linked_have_one_color(borders, parents)

  parents
}

// Each parish points to an earlier one that it's linked to, or else is the root of its tree.
spec fn is_forest(borders: [Border], parents: [Int], roots: [Int]) -> Bool {
  roots.size == parents.size and every i in 0..parents.size {
    0 <= parents[i] <= i
      and are_linked(borders, i, parents[i])
      and roots[i] == if parents[i] == i { i } else { roots[parents[i]] }
  }
}

// Halves the way to the root as it goes, to keep the trees shallow.
fn root_of(
  edit parents: [Int],
  parish: Int,
  _borders: [Border],
  roots: ProofOnly<List<Int>>,
) -> Int {
  require 0 <= parish < parents.size
  proved require is_forest(_borders, parents, roots)
  claim is_forest(_borders, parents, roots)
  claim 0 <= result <= parish and result == roots[parish] and parents[result] == result
  claim are_linked(_borders, parish, result)

  var at = parish
  while parents[at] != at {
    next = parents[parents[at]]
    parents[at] = next
    at = next
  }

  at
}

expect firsts(6, [(4, 5), (1, 3), (5, 3)]) == [0, 1, 2, 1, 1, 1]
