// Atlases, sketches and puzzles for tests to start from. They're made by the program's own code, so
// the slow models mustn't use them.
import random { Rng }
import ./atlas { Atlas }
import ./budget { Budget }
import ./contest { Allowance }
import ./kingdom { Kingdom, max_districts }
import ./puzzle { Puzzle }
import ./rules { District, Plan }
import ./selection { Selection }
import ./survey { Survey }

// The tests' kingdoms need far less than this.
const ample = Budget.new(1 << 30)

pub const plenty = Allowance { memory: ample }

pub fn atlas_of(realm: Kingdom) -> Atlas {
  var memory = ample
  Atlas.of(realm, edit memory)
}

// Returns the selection of all the legal maps.
pub fn every_map(maps: Atlas) -> Selection {
  maps.fitting(List<District?>.filled(maps.kingdom.parishes.size, none))
}

// Paints about this share of the parishes, each at random with one of the first `pens` districts.
pub fn scribble(
  realm: Kingdom,
  edit rng: Rng,
  share: F64 = 0.5,
  pens: Int = max_districts,
) -> Plan {
  var plan = List<District?>()
  for _ in realm.parishes {
    plan.push(if rng.chance(share) { rng.below(min(pens, realm.law.districts)) } else { none })
  }

  plan
}

// It has three legal maps: 112233 and 121233 win the Rose two seats, and 112323 wins it one.
pub const hamlet = "districts 3\npeople 6 to 6\n|2:1  |2:1  |\n|2:1  |2:1  |\n|0:3  |0:3  |\n"

pub fn puzzle_for(realm: Kingdom) -> Puzzle? {
  maps = atlas_of(realm)
  survey = try Survey.take(maps, 300, 1)
  Puzzle.new("Hamlet", maps, survey, plenty)
}

pub fn hamlet_puzzle() -> Puzzle { puzzle_for(Kingdom.parse(hamlet)) else panic("it has maps") }

// The hamlet, with no memory to spare for finding its best.
pub fn unsolved_hamlet() -> Puzzle {
  puzzle = hamlet_puzzle()
  Puzzle.new(puzzle.title, puzzle.maps, puzzle.survey, Allowance { memory: Budget.new(0) })
}
