// Small puzzles for the tests of the game and its screen.
import ./atlas { Atlas }
import ./budget { Budget }
import ./contest { Allowance }
import ./kingdom { Kingdom }
import ./puzzle { Puzzle }
import ./survey { Survey }

// It has three legal maps: 112233 and 121233 win the Rose two seats, and 112323 wins it one.
pub const hamlet = "districts 3\npeople 6 to 6\n|2:1  |2:1  |\n|2:1  |2:1  |\n|0:3  |0:3  |\n"

pub fn puzzle_for(realm: Kingdom) -> Puzzle? {
  var memory = Budget.new(1 << 30)
  maps = Atlas.of(realm, edit memory)
  survey = try Survey.take(maps, 300, 1)
  Puzzle.new("Hamlet", maps, survey, Allowance { memory })
}

pub fn hamlet_puzzle() -> Puzzle { puzzle_for(Kingdom.parse(hamlet)) else panic("it has maps") }

// The hamlet, with no memory to spare for finding its best.
pub fn unsolved_hamlet() -> Puzzle {
  puzzle = hamlet_puzzle()
  Puzzle.new(puzzle.title, puzzle.maps, puzzle.survey, Allowance { memory: Budget.new(0) })
}
