// A game in progress, and what the court says of it. This module knows nothing about the screen.
import ./atlas { Atlas }
import ./cursor { Cursor, Direction }
import ./kingdom { Kingdom }
import ./rules { District, Plan }
import ./sketch { Sketch }
import ./survey { Slyness, Survey }

// All that stays the same during a game.
pub data Puzzle { title: Text, maps: Atlas, survey: Survey }

pub data Score { seats: Size, slyness: Slyness }

// Only a legal map has a score.
pub fn Puzzle.score(self, plan: Plan) -> Score? {
  claim (result is not none) == rules.is_legal(@maps.kingdom, plan)

  if not rules.is_legal(@maps.kingdom, plan) { return none }
  seats = rules.seats(@maps.kingdom, plan)
  Score { seats, slyness: @survey.slyness(seats) }
}

// `pen` is the district that the player is painting.
pub type Game {
  pub readonly sketch: Sketch,
  pub readonly cursor: Cursor,
  pub pen: District = 0,

  // A map, and how many legal maps fit it. Counting them takes a pass over the whole diagram.
  counted: (Plan, Int),
}

pub fn Game.new(puzzle: Puzzle) -> Game {
  realm = puzzle.maps.kingdom
  blank = Sketch.blank(realm.parishes.size)
  Game { sketch: blank, cursor: Cursor.on(realm, 0), counted: (blank.plan, puzzle.maps.total()) }
}

pub fn Game.move(edit self, realm: Kingdom, direction: Direction) {
  @cursor = @cursor.moved(realm, direction)
}

pub fn Game.point_at(edit self, realm: Kingdom, parish: Int) { @cursor = Cursor.on(realm, parish) }

pub fn Game.paint(edit self) { @sketch.paint(@cursor.parish, @pen) }

pub fn Game.erase(edit self) { @sketch.paint(@cursor.parish, none) }

pub fn Game.clear(edit self) { @sketch.redraw(Sketch.blank(@sketch.plan.size).plan) }

pub fn Game.undo(edit self) { _ = @sketch.undo() }

// Returns how many legal maps keep the borders that have been drawn.
pub fn Game.fitting(edit self, maps: Atlas) -> Int {
  if @counted.0 != @sketch.plan { @counted = (@sketch.plan, maps.fitting(@sketch.plan).total) }
  @counted.1
}

// Returns a headline and a line of detail.
pub fn Game.verdict(edit self, puzzle: Puzzle) -> (Text, Text) {
  best = puzzle.survey.best()
  if puzzle.score(@sketch.plan) is some(score) {
    seats = "{score.seats} of {Int(puzzle.maps.kingdom.law.districts).with_noun("seat")}"
    challenge = if score.seats < best { " Can you win {score.seats + 1}?" } else { "" }
    return (
      "A legal map! The Rose wins {seats}. You are named {score.slyness.title()}.",
      "Random maps that do as well: {score.slyness.odds()}.{challenge}",
    )
  }

  blank = @sketch.plan.count(place => place is none)
  task = if blank > 0 {
    "{blank.with_noun("parish", "parishes")} to go."
  } else {
    "This map isn't legal."
  }

  fitting = @fitting(puzzle.maps)
  (
    "{task} The slyest random map won the Rose {best.with_noun("seat")}.",
    match fitting {
      0 => "No legal map keeps the borders that you've drawn."
      1 => "Just one legal map keeps the borders that you've drawn."
      else => "{fitting.with_commas()} legal maps keep the borders that you've drawn."
    },
  )
}
