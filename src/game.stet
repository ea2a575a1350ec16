// A game in progress, and what the court says of it. This module knows nothing about the screen.
import ./advice { Hint }
import ./court { Court }
import ./cursor { Cursor, Direction }
import ./kingdom { Kingdom }
import ./puzzle { Puzzle }
import ./remarks { Remarks }
import ./rules { District }
import ./sketch { Sketch }

// `pen` is the district that the player is painting.
pub type Game {
  pub readonly sketch: Sketch,
  pub readonly cursor: Cursor,
  pub pen: District = 0,
  court: Court,
  remarks: Remarks = Remarks.new(),
}
  // Whatever changes the map saves it first, and that includes hints and finishing.
  claim every method except [undo] {
    @sketch == old @sketch or @sketch.past == old @sketch.past + [old @sketch.plan]
  }

pub fn Game.new(puzzle: Puzzle, seed: u64) -> Game {
  realm = puzzle.maps.kingdom
  blank = Sketch.blank(realm.parishes.size)
  Game { sketch: blank, cursor: Cursor.on(realm, 0), court: Court.new(puzzle, blank.plan, seed) }
}

pub fn Game.move(edit self, realm: Kingdom, direction: Direction) {
  @cursor = @cursor.moved(realm, direction)
}

pub fn Game.point_at(edit self, realm: Kingdom, parish: Int) { @cursor = Cursor.on(realm, parish) }

// The parish at the cursor is now in this district, and no other has changed.
spec fn Game.has_stroke(self, before: Game, district: District?) -> Bool {
  @sketch.plan.size == before.sketch.plan.size and every parish, place in @sketch.plan {
    place == if parish == before.cursor.parish { district } else { before.sketch.plan[parish] }
  }
}

pub fn Game.paint(edit self) {
  claim @has_stroke(old self, old @pen)

  @sketch.paint(@cursor.parish, @pen)
}

pub fn Game.erase(edit self) {
  claim @has_stroke(old self, none)

  @sketch.paint(@cursor.parish, none)
}

pub fn Game.clear(edit self) { @sketch.redraw(Sketch.blank(@sketch.plan.size).plan) }

pub fn Game.undo(edit self) {
  claim if old @sketch.past.size > 0 {
    old @sketch.past == @sketch.past + [@sketch.plan]
  } else {
    @sketch == old @sketch
  }

  _ = @sketch.undo()
}

pub fn Game.take_hint(edit self, puzzle: Puzzle) {
  match @court.counsel(puzzle, @sketch.plan) {
    :hint(hint) => {
      purpose = if hint.wins_seat { "a seat for the Rose" } else { "a seat to give away" }
      @follow(hint, " from her slyest map: {purpose}.")
    }
    :setback(hint) => @follow(hint, ": those borders couldn't reach the best.")
    :already_best => @say("The spymaster has nothing to add: no map does better.")
    :already_hers => @say("The spymaster has nothing to add: this is her own map.")
  }
}

fn Game.follow(edit self, hint: Hint, explanation: Str) {
  @sketch.redraw(hint.plan)
  @say("The spymaster draws district {hint.district + 1}{explanation}")
}

pub fn Game.finish(edit self, puzzle: Puzzle) {
  if puzzle.score(@sketch.plan) is not none { return @say("The clerks find nothing left to do.") }
  finished = @court.finish(puzzle.maps, @sketch.plan)
    else return @say("The clerks can't finish this map. Erase or undo some of it.")

  @sketch.redraw(finished)
  @say("The clerks finish your map by lot.")
}

pub fn Game.ask_for_best(edit self, puzzle: Puzzle) {
  claim @sketch == old @sketch

  words = match @court.prospect(puzzle, @sketch.plan) {
    :at_most(best) => "With these borders, the Rose can win {best.seats.with_noun("seat")}."
    :no_map => "No legal map keeps these borders."
    :unknown => "The spymaster can't tell."
  }

  @remarks.say_in_passing(@sketch, words)
}

fn Game.say(edit self, words: Str) { @remarks.say(@sketch, words) }

// Returns what an adviser has said about the map as it now stands, if anything.
pub fn Game.notice(self) -> Str { @remarks.current(@sketch) }

// Returns a headline and a line of detail.
pub fn Game.verdict(edit self, puzzle: Puzzle) -> (Text, Text) {
  if puzzle.score(@sketch.plan) is some(score) {
    seats = "{score.seats} of {Int(puzzle.maps.kingdom.law.districts).with_noun("seat")}"
    return (
      "A legal map! The Rose wins {seats}. You are named {score.slyness.title()}.",
      "Random maps that do as well: {score.slyness.odds()}.{puzzle.challenge(score.seats)}",
    )
  }

  blank = @sketch.plan.count(place => place is none)
  task = if blank > 0 {
    "{blank.with_noun("parish", "parishes")} to go."
  } else {
    "This map isn't legal."
  }

  fitting = @court.fitting(puzzle.maps, @sketch.plan)
  (
    "{task} {puzzle.goal()}",
    match fitting {
      0 => "No legal map keeps the borders that you've drawn."
      1 => "Just one legal map keeps the borders that you've drawn."
      else => "{fitting.with_commas()} legal maps keep the borders that you've drawn."
    },
  )
}
