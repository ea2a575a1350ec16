// What makes a map legal, and who wins its seats. This judges one map at a time, in the plain way,
// and knows nothing of the diagram.
import ./kingdom { Border, Kingdom, Law, Parish, max_districts }
import ./linkage { are_linked }

// Districts are numbered from 0, and shown to the player from 1.
pub type District = Int where 0 <= it < max_districts

// A map, which may be unfinished: the district of each parish.
pub type Plan = List<District?>

pub data Votes { roses: Int = 0, thistles: Int = 0 }

pub fn Votes.people(self) -> Int { @roses + @thistles }

// A tie wins the seat for nobody.
pub fn Votes.elect_rose(self) -> Bool { @roses > @thistles }

pub table Outcome | word: Str {
  rose            | "Rose"
  thistle         | "Thistle"
  tie             | "tied"
}

pub fn Votes.outcome(self) -> Outcome {
  if @elect_rose() { :rose } else if @roses == @thistles { :tie } else { :thistle }
}

// The Rose's voters in one district, among the first `count` parishes.
pub spec fn roses_in(parishes: [Parish], plan: [District?], district: Int, count: Int) -> Int {
  if count <= 0 or count > min(parishes.size, plan.size) { return 0 }
  is_inside = plan[count - 1] is some(place) and place == district
  roses_in(parishes, plan, district, count - 1)
    + if is_inside { Int(parishes[count - 1].roses) } else { 0 }
}

pub spec fn thistles_in(parishes: [Parish], plan: [District?], district: Int, count: Int) -> Int {
  if count <= 0 or count > min(parishes.size, plan.size) { return 0 }
  is_inside = plan[count - 1] is some(place) and place == district
  thistles_in(parishes, plan, district, count - 1)
    + if is_inside { Int(parishes[count - 1].thistles) } else { 0 }
}

// Returns the votes in each of the law's districts.
pub fn votes(kingdom: Kingdom, plan: [District?]) -> List<Votes> {
  require plan.size == kingdom.parishes.size
  claim result.size == kingdom.law.districts
  claim every d in 0..result.size {
    result[d].roses == roses_in(kingdom.parishes, plan, d, plan.size)
  }

  claim every d in 0..result.size {
    result[d].thistles == thistles_in(kingdom.parishes, plan, d, plan.size)
  }

  var totals = List.filled(kingdom.law.districts, Votes {})
  for number, parish in kingdom.parishes {
    if plan[number] is some(district) {
      totals[district].roses += parish.roses
      totals[district].thistles += parish.thistles
    }
  }

  totals
}

pub spec fn is_won(kingdom: Kingdom, plan: [District?], district: Int) -> Bool {
  roses_in(kingdom.parishes, plan, district, plan.size)
    > thistles_in(kingdom.parishes, plan, district, plan.size)
}

// Returns how many seats the Rose wins.
pub fn seats(kingdom: Kingdom, plan: [District?]) -> Size {
  claim result == range_list(0, kingdom.law.districts).count(d => is_won(kingdom, plan, d))

  votes(kingdom, plan).count(district => district.elect_rose())
}

spec fn is_in(plan: [District?], parish: Int, district: Int) -> Bool {
  0 <= parish < plan.size and plan[parish] is some(place) and place == district
}

// The borders that aren't the edge of any district.
spec fn inner_borders(kingdom: Kingdom, plan: [District?]) -> [Border] {
  kingdom.borders.filter(border => plan.get(border.0) == plan.get(border.1))
}

// The district has a parish, and each two of its parishes are linked without leaving it.
spec fn is_connected(kingdom: Kingdom, plan: [District?], district: Int) -> Bool {
  (any a in 0..plan.size { is_in(plan, a, district) }) and every a in 0..plan.size {
    every b in 0..plan.size {
      if is_in(plan, a, district) and is_in(plan, b, district) {
        are_linked(inner_borders(kingdom, plan), a, b)
      }
    }
  }
}

// Returns how many connected pieces each district is in.
fn pieces(kingdom: Kingdom, plan: [District?]) -> List<Int> {
  claim result.size == kingdom.law.districts
  claim every d in 0..result.size { (result[d] == 1) == is_connected(kingdom, plan, d) }

  inner = kingdom.borders.filter(border => plan.get(border.0) == plan.get(border.1))
  firsts = linkage.firsts(plan.size, inner)
  spec colors = plan.map(place => if place is some(district) { Int(district) } else { -1 })
  proof linkage.linked_have_one_color(inner, colors)

  // A piece is counted at its first parish.
  var counts = List.filled(kingdom.law.districts, 0)
  spec var latest = List.filled(kingdom.law.districts, 0)
  spec var previous = List.filled(kingdom.law.districts, 0)
  for parish, place in plan {
    invariant every d in 0..counts.size {
      counts[d] >= 0
        and (counts[d] < 1
          or (is_in(plan, latest[d], d) and firsts[latest[d]] == latest[d] and latest[d] < parish))
        and (counts[d] < 2 or (is_in(plan, previous[d], d) and previous[d] < latest[d]))
    }

    invariant every a in 0..parish {
      if plan[a] is some(d) { counts[d] > 1 or (counts[d] == 1 and firsts[a] == latest[d]) }
    }

    if place is some(district) and firsts[parish] == parish {
      counts[district] += 1
      spec previous[district] = latest[district]
      spec latest[district] = parish
    }
  }

  counts
}

pub type Flaw = empty | too_large | in_pieces | too_small

fn flaw(law: Law, people: Int, piece_count: Int) -> Flaw? {
  if piece_count == 0 { return :empty }
  if people > law.most { return :too_large }
  if piece_count != 1 { return :in_pieces }
  if people < law.fewest { return :too_small }
  none
}

spec fn is_legal_district(kingdom: Kingdom, plan: [District?], district: Int) -> Bool {
  people = roses_in(kingdom.parishes, plan, district, plan.size)
    + thistles_in(kingdom.parishes, plan, district, plan.size)
  is_connected(kingdom, plan, district) and kingdom.law.fewest <= people <= kingdom.law.most
}

// Returns what's wrong with each district, if anything is.
pub fn flaws(kingdom: Kingdom, plan: [District?]) -> List<Flaw?> {
  claim result.size == kingdom.law.districts
  claim every d in 0..result.size { (result[d] is none) == is_legal_district(kingdom, plan, d) }

  totals = votes(kingdom, plan)
  counts = pieces(kingdom, plan)
  List.filled_by(kingdom.law.districts, i => flaw(kingdom.law, totals[i].people(), counts[i]))
}

pub fn is_legal(kingdom: Kingdom, plan: [District?]) -> Bool {
  claim result
    == (not plan.has(none)
      and every d in 0..kingdom.law.districts { is_legal_district(kingdom, plan, d) })

  // No legal map leaves a parish out, or has an extra district.
  claim if result { plan.size == kingdom.parishes.size }
  claim if result {
    every place in plan { place is some(d) and d < kingdom.law.districts }
  }

  plan.all(place => place is not none) and flaws(kingdom, plan).all(found => found is none)
}

// `large` is `small` with each figure multiplied by `factor`.
spec fn is_multiple(large: Kingdom, small: Kingdom, factor: Int) -> Bool {
  large.law.districts == small.law.districts
    and large.law.fewest == small.law.fewest * factor
    and large.law.most == small.law.most * factor
    and large.borders == small.borders
    and large.parishes.size == small.parishes.size
    and every number, parish in small.parishes {
      large.parishes[number].roses == Int(parish.roses) * factor
        and large.parishes[number].thistles == Int(parish.thistles) * factor
    }
}

// Writing every figure in thousands, or in any other unit, changes neither which districts are
// legal nor who wins them. Those are all that `is_legal` and `seats` go by.
pub proof fn scale_is_ignored(large: Kingdom, small: Kingdom, factor: Int, plan: Plan, d: Int) {
  require factor >= 1, is_multiple(large, small, factor)
  claim is_legal_district(large, plan, d) == is_legal_district(small, plan, d)
  claim is_won(large, plan, d) == is_won(small, plan, d)

  votes_are_multiplied(large, small, factor, plan, d, plan.size)
}

proof fn votes_are_multiplied(
  large: Kingdom,
  small: Kingdom,
  factor: Int,
  plan: Plan,
  d: Int,
  count: Int,
) {
  require is_multiple(large, small, factor), count >= 0
  decreases count
  claim roses_in(large.parishes, plan, d, count)
    == roses_in(small.parishes, plan, d, count) * factor
  claim thistles_in(large.parishes, plan, d, count)
    == thistles_in(small.parishes, plan, d, count) * factor

  if count > 0 {
    votes_are_multiplied(large, small, factor, plan, d, count - 1)
  }
}
