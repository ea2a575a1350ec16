// The work that the clerks and the spymaster do on the player's map, and what they remember of it.
// They change no map, and game.stet words what they find.
import random { Rng }
import ./advice { Hint }
import ./atlas { Atlas }
import ./contest { Best }
import ./puzzle { Puzzle }
import ./rules { Plan }
import ./selection { Selection }

pub type Court {
  count: Memo<Int>,
  search: Memo<Prospect> = Memo {},
  desk: Desk = Desk {},

  // The map that hints come from, which is a best map if any is known.
  aim: Plan,
  rng: Rng,
}

pub fn Court.new(puzzle: Puzzle, blank: Plan, seed: u64) -> Court {
  Court {
    count: Memo { last: (blank, puzzle.maps.total()) },
    aim: puzzle.best?.plan else puzzle.survey.slyest,
    rng: random.new(seed),
  }
}

// Returns how many legal maps keep the borders that have been drawn.
pub fn Court.fitting(edit self, maps: Atlas, plan: Plan) -> Int {
  @count.recall(plan, () => @desk.with_fitting(maps, plan, fitting => fitting.total))
}

// Returns one of those maps, by lot, or none if there aren't any.
pub fn Court.finish(edit self, maps: Atlas, plan: Plan) -> Plan? {
  if @fitting(maps, plan) == 0 { return none }
  @desk.with_fitting(maps, plan, fitting => advice.finish(maps, fitting, plan, edit @rng))
}

// What can still be made of the borders that have been drawn.
pub type Prospect = at_most(Best) | no_map | unknown

pub fn Court.prospect(edit self, puzzle: Puzzle, plan: Plan) -> Prospect {
  known = puzzle.best else return :unknown
  if puzzle.maps.keeps_borders(plan, @aim) {
    return :at_most(Best { seats: known.seats, plan: @aim })
  }

  @search.recall(plan, () => @desk.search(puzzle, plan))
}

// What the spymaster offers when she's asked for a hint.
pub type Counsel =
  | hint(Hint)
  | setback(Hint)  // No best map keeps the borders that were drawn before it.
  | already_best
  | already_hers  // The best is too hard to find, and the player has the map that she aims at.

pub fn Court.counsel(edit self, puzzle: Puzzle, plan: Plan) -> Counsel {
  if puzzle.score(plan) is some(score) and puzzle.is_best(score.seats) { return :already_best }

  realm = puzzle.maps.kingdom
  match @prospect(puzzle, plan) {
    :at_most(found) if puzzle.is_best(found.seats) => {
      @aim = found.plan
      :hint(advice.careful_hint(puzzle.maps, plan, @aim) else panic("it isn't a best map yet"))
    }
    :at_most(_) | :no_map =>
      :setback(advice.hint(realm, plan, @aim) else panic("it isn't a best map yet"))
    :unknown => :hint(advice.hint(realm, plan, @aim) else return :already_hers)
  }
}

// The last map that some slow work was done on, and what came of it.
type Memo<T: Copy> { last: (Plan, T)? = none }

// Returns what `work` gives for this map, and only does it if the last map was another.
fn Memo.recall(edit self, plan: Plan, work: fn() -> T) -> T {
  if @last is some((known, outcome)) and known == plan { return outcome }
  outcome = work()
  @last = (plan, outcome)
  outcome
}

// The budget has room for only one Selection, so all the work that needs one is done here. The last
// is kept, since revising it is quicker than making another.
type Desk { kept: Selection? = none }

// Lends `work` the legal maps that keep a plan's drawn borders.
fn Desk.with_fitting<R: Owned>(edit self, maps: Atlas, plan: Plan, work: fn(Selection) -> R) -> R {
  var fitting = @kept.take() else maps.fitting(plan)
  maps.refit(edit fitting, plan)
  outcome = work(fitting)
  @kept = fitting
  outcome
}

fn Desk.search(edit self, puzzle: Puzzle, plan: Plan) -> Prospect {
  // The contest makes its own.
  @kept = none
  found = contest.best_keeping(puzzle.maps, plan, puzzle.allowance) catch _ { return :unknown }
  :at_most(found else return :no_map)
}
