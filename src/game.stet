// A game in progress, and what the court says of it. This module knows nothing about the screen.
import random { Rng }
import ./advice { Hint }
import ./atlas { Atlas }
import ./contest { Best }
import ./cursor { Cursor, Direction }
import ./kingdom { Kingdom }
import ./puzzle { Puzzle }
import ./remarks { Remarks }
import ./rules { District, Plan }
import ./selection { Selection }
import ./sketch { Sketch }

// `pen` is the district that the player is painting.
pub type Game {
  pub readonly sketch: Sketch,
  pub readonly cursor: Cursor,
  pub pen: District = 0,

  // A map, and how many legal maps fit it. Those maps are kept, to make the next count quicker.
  counted: (Plan, Int),
  selected: Selection? = none,

  // The map that hints come from, which is a best map if any is known.
  aim: Plan,

  // The map that was last searched, and what came of it. A search can take seconds.
  searched: (Plan, Prospect)? = none,

  remarks: Remarks = Remarks.new(),
  rng: Rng,
}
  // Whatever changes the map saves it first, and that includes hints and finishing.
  claim every method except [undo] {
    @sketch == old @sketch or @sketch.past == old @sketch.past + [old @sketch.plan]
  }

pub fn Game.new(puzzle: Puzzle, seed: u64) -> Game {
  realm = puzzle.maps.kingdom
  blank = Sketch.blank(realm.parishes.size)
  Game {
    sketch: blank,
    cursor: Cursor.on(realm, 0),
    counted: (blank.plan, puzzle.maps.total()),
    aim: puzzle.best?.plan else puzzle.survey.slyest,
    rng: random.new(seed),
  }
}

pub fn Game.move(edit self, realm: Kingdom, direction: Direction) {
  @cursor = @cursor.moved(realm, direction)
}

pub fn Game.point_at(edit self, realm: Kingdom, parish: Int) { @cursor = Cursor.on(realm, parish) }

// The parish at the cursor is now in this district, and no other has changed.
spec fn Game.has_stroke(self, before: Game, district: District?) -> Bool {
  @sketch.plan.size == before.sketch.plan.size and every parish, place in @sketch.plan {
    place == if parish == before.cursor.parish { district } else { before.sketch.plan[parish] }
  }
}

pub fn Game.paint(edit self) {
  claim @has_stroke(old self, old @pen)

  @sketch.paint(@cursor.parish, @pen)
}

pub fn Game.erase(edit self) {
  claim @has_stroke(old self, none)

  @sketch.paint(@cursor.parish, none)
}

pub fn Game.clear(edit self) { @sketch.redraw(Sketch.blank(@sketch.plan.size).plan) }

pub fn Game.undo(edit self) {
  claim if old @sketch.past.size > 0 {
    old @sketch.past == @sketch.past + [@sketch.plan]
  } else {
    @sketch == old @sketch
  }

  _ = @sketch.undo()
}

pub fn Game.take_hint(edit self, puzzle: Puzzle) {
  (realm, plan) = (puzzle.maps.kingdom, @sketch.plan)
  best = puzzle.best else {
    hint = advice.hint(realm, plan, @aim)
      else return @say("The spymaster has nothing to add: this is her own map.")

    return @follow(hint)
  }

  if puzzle.score(plan)?.seats == best.seats {
    return @say("The spymaster has nothing to add: no map does better.")
  }

  (hint, is_setback) = match @prospect(puzzle) {
    :at_most(found) if found.seats == best.seats => {
      @aim = found.plan
      (advice.careful_hint(puzzle.maps, plan, @aim), false)
    }
    :at_most(_) | :no_map => (advice.hint(realm, plan, @aim), true)
    :unknown => (advice.hint(realm, plan, @aim), false)
  }

  @follow(hint else panic("a map that isn't a best one lacks a district of each"), is_setback)
}

// A hint is a setback if no best map kept the borders that were drawn before it.
fn Game.follow(edit self, hint: Hint, is_setback: Bool = false) {
  @sketch.redraw(hint.plan)
  deed = "The spymaster draws district {hint.district + 1}"
  if is_setback {
    return @say("{deed}: those borders couldn't reach the best.")
  }

  purpose = if hint.wins_seat { "a seat for the Rose" } else { "a seat to give away" }
  @say("{deed} from her slyest map: {purpose}.")
}

pub fn Game.finish(edit self, puzzle: Puzzle) {
  if puzzle.score(@sketch.plan) is not none { return @say("The clerks find nothing left to do.") }
  if @fitting(puzzle.maps) == 0 {
    return @say("The clerks can't finish this map. Erase or undo some of it.")
  }

  // The budget has room for only one selection, and the clerks make their own.
  @selected = none
  finished = advice.finish(puzzle.maps, @sketch.plan, edit @rng) else panic("a map fits")
  @sketch.redraw(finished)
  @say("The clerks finish your map by lot.")
}

pub fn Game.ask_for_best(edit self, puzzle: Puzzle) {
  claim @sketch == old @sketch

  words = match @prospect(puzzle) {
    :at_most(best) => "With these borders, the Rose can win {best.seats.with_noun("seat")}."
    :no_map => "No legal map keeps these borders."
    :unknown => "The spymaster can't tell."
  }

  @remarks.say_in_passing(@sketch, words)
}

// What can still be made of the borders that have been drawn.
type Prospect = at_most(Best) | no_map | unknown

fn Game.prospect(edit self, puzzle: Puzzle) -> Prospect {
  known = puzzle.best else return :unknown
  if puzzle.maps.keeps_borders(@sketch.plan, @aim) {
    return :at_most(Best { seats: known.seats, plan: @aim })
  }

  if @searched is some((plan, found)) and plan == @sketch.plan { return found }

  // The budget has room for only one selection, and the contest makes its own.
  @selected = none
  found = search(puzzle, @sketch.plan)
  @searched = (@sketch.plan, found)
  found
}

fn search(puzzle: Puzzle, plan: Plan) -> Prospect {
  found = contest.best_keeping(puzzle.maps, plan, puzzle.allowance) catch _ { return :unknown }
  :at_most(found else return :no_map)
}

fn Game.say(edit self, words: Str) { @remarks.say(@sketch, words) }

// Returns what an adviser has said about the map as it now stands, if anything.
pub fn Game.notice(self) -> Str { @remarks.current(@sketch) }

// Returns how many legal maps keep the borders that have been drawn.
pub fn Game.fitting(edit self, maps: Atlas) -> Int {
  if @counted.0 == @sketch.plan { return @counted.1 }
  var fitting = @selected.take() else maps.fitting(@sketch.plan)
  maps.refit(edit fitting, @sketch.plan)
  @counted = (@sketch.plan, fitting.total)
  @selected = fitting
  @counted.1
}

// Returns a headline and a line of detail.
pub fn Game.verdict(edit self, puzzle: Puzzle) -> (Text, Text) {
  if puzzle.score(@sketch.plan) is some(score) {
    seats = "{score.seats} of {Int(puzzle.maps.kingdom.law.districts).with_noun("seat")}"
    return (
      "A legal map! The Rose wins {seats}. You are named {score.slyness.title()}.",
      "Random maps that do as well: {score.slyness.odds()}.{puzzle.challenge(score.seats)}",
    )
  }

  blank = @sketch.plan.count(place => place is none)
  task = if blank > 0 {
    "{blank.with_noun("parish", "parishes")} to go."
  } else {
    "This map isn't legal."
  }

  fitting = @fitting(puzzle.maps)
  (
    "{task} {puzzle.goal()}",
    match fitting {
      0 => "No legal map keeps the borders that you've drawn."
      1 => "Just one legal map keeps the borders that you've drawn."
      else => "{fitting.with_commas()} legal maps keep the borders that you've drawn."
    },
  )
}
