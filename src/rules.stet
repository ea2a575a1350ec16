// What makes a map legal, and who wins its seats. This judges one map at a time, in the plain way,
// and knows nothing of the diagram.
import graph
import ./kingdom { Kingdom, Law, Parish, max_districts }

// Districts are numbered from 0, and shown to the player from 1.
pub type District = Int where 0 <= it < max_districts

// A map, which may be unfinished: the district of each parish.
pub type Plan = List<District?>

pub data Votes { roses: Int = 0, thistles: Int = 0 }

pub fn Votes.people(self) -> Int { @roses + @thistles }

// A tie wins the seat for nobody.
pub fn Votes.elect_rose(self) -> Bool { @roses > @thistles }

// The Rose's voters in one district, among the first `count` parishes.
spec fn roses_in(parishes: [Parish], plan: [District?], district: Int, count: Int) -> Int {
  if count <= 0 or count > min(parishes.size, plan.size) { return 0 }
  is_inside = plan[count - 1] is some(place) and place == district
  roses_in(parishes, plan, district, count - 1)
    + if is_inside { Int(parishes[count - 1].roses) } else { 0 }
}

spec fn thistles_in(parishes: [Parish], plan: [District?], district: Int, count: Int) -> Int {
  if count <= 0 or count > min(parishes.size, plan.size) { return 0 }
  is_inside = plan[count - 1] is some(place) and place == district
  thistles_in(parishes, plan, district, count - 1)
    + if is_inside { Int(parishes[count - 1].thistles) } else { 0 }
}

// Returns the votes in each of the law's districts.
pub fn votes(kingdom: Kingdom, plan: [District?]) -> List<Votes> {
  require plan.size == kingdom.parishes.size
  claim result.size == kingdom.law.districts
  claim every d in 0..result.size {
    result[d].roses == roses_in(kingdom.parishes, plan, d, plan.size)
  }

  claim every d in 0..result.size {
    result[d].thistles == thistles_in(kingdom.parishes, plan, d, plan.size)
  }

  var totals = List.filled(kingdom.law.districts, Votes {})
  for number, parish in kingdom.parishes {
    if plan[number] is some(district) {
      totals[district].roses += parish.roses
      totals[district].thistles += parish.thistles
    }
  }

  totals
}

// Returns how many seats the Rose wins.
pub fn seats(kingdom: Kingdom, plan: [District?]) -> Size {
  votes(kingdom, plan).count(district => district.elect_rose())
}

// Returns how many connected pieces each district is in.
pub fn pieces(kingdom: Kingdom, plan: [District?]) -> List<Int> {
  var joined = graph.UnionFind.new(), counts = List.filled(kingdom.law.districts, 0)
  for place in plan {
    if place is some(district) { counts[district] += 1 }
  }

  for (a, b) in kingdom.borders {
    if plan[a] is some(district) and plan[b] == district and joined.union(a, b) {
      counts[district] -= 1
    }
  }

  counts
}

pub type Flaw = empty | too_large | in_pieces | too_small

fn flaw(law: Law, people: Int, piece_count: Int) -> Flaw? {
  if piece_count == 0 { return :empty }
  if people > law.most { return :too_large }
  if piece_count != 1 { return :in_pieces }
  if people < law.fewest { return :too_small }
  none
}

// Returns what's wrong with each district, if anything is.
pub fn flaws(kingdom: Kingdom, plan: [District?]) -> List<Flaw?> {
  totals = votes(kingdom, plan)
  counts = pieces(kingdom, plan)
  List.filled_by(kingdom.law.districts, i => flaw(kingdom.law, totals[i].people(), counts[i]))
}

pub fn is_legal(kingdom: Kingdom, plan: [District?]) -> Bool {
  // No legal map leaves a parish out, or has a district with too few people or too many.
  claim if result { not plan.has(none) }
  claim if result {
    every d in 0..kingdom.law.districts {
      kingdom.law.fewest
        <= roses_in(kingdom.parishes, plan, d, plan.size)
          + thistles_in(kingdom.parishes, plan, d, plan.size)
        <= kingdom.law.most
    }
  }

  plan.all(place => place is not none) and flaws(kingdom, plan).all(found => found is none)
}
