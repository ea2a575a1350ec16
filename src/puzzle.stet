// A kingdom that's ready to be played, and how a map of it is scored.
import ./atlas { Atlas }
import ./contest { Allowance, Best }
import ./rules { Plan }
import ./survey { Slyness, Survey }

// All that stays the same during a game. `best` is none if it was too hard to find.
pub data Puzzle { title: Text, maps: Atlas, survey: Survey, best: Best?, allowance: Allowance }

pub fn Puzzle.new(
  title: Str,
  take maps: Atlas,
  take sampled: Survey,
  allowance: Allowance,
) -> Puzzle {
  best = contest.best_of_all(maps, allowance) catch _ { none }
  Puzzle { title, maps, survey: sampled, best, allowance }
}

// Whether it's known that no map wins more seats than this.
pub fn Puzzle.is_best(self, seats: Size) -> Bool { @best?.seats == seats }

// Returns what's said to a legal map with this many seats, after its odds.
pub fn Puzzle.challenge(self, seats: Size) -> Text {
  if seats < (@best?.seats else @survey.best()) { return " Can you win {seats + 1}?" }
  if @best is none { "" } else { " No map does better." }
}

pub fn Puzzle.goal(self) -> Text {
  best = @best else return "The best random map gave the Rose {@survey.best().with_noun("seat")}."
  "The best map gives the Rose {best.seats.with_noun("seat")}."
}

pub data Score { seats: Size, slyness: Slyness }

// Only a legal map has a score.
pub fn Puzzle.score(self, plan: Plan) -> Score? {
  claim (result is not none) == rules.is_legal(@maps.kingdom, plan)
  claim if result is some(score) {
    score.seats == rules.seats(@maps.kingdom, plan)
      and score.slyness == @survey.slyness(score.seats)
  }

  if not rules.is_legal(@maps.kingdom, plan) { return none }
  seats = rules.seats(@maps.kingdom, plan)
  Score { seats, slyness: @survey.slyness(seats) }
}
