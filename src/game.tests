import ./model { plan_of }
import ./puzzles { hamlet_puzzle, puzzle_for, unsolved_hamlet }

fn game_at(puzzle: Puzzle, digits: Str) -> Game {
  var game = Game.new(puzzle, 1)
  game.sketch.redraw(plan_of(digits))
  game
}

fn verdict_on(digits: Str, puzzle: Puzzle = hamlet_puzzle()) -> (Text, Text) {
  var game = game_at(puzzle, digits)
  game.verdict(puzzle)
}

test "an unfinished map is told how many legal maps fit it" {
  expect verdict_on("......")
    == (
      "6 parishes to go. The best map gives the Rose 2 seats.",
      "3 legal maps keep the borders that you've drawn.",
    )
  expect verdict_on("12....").1 == "Just one legal map keeps the borders that you've drawn."
  expect verdict_on("111...").1 == "No legal map keeps the borders that you've drawn."
}

test "a whole map that breaks the law isn't scored" {
  expect verdict_on(each("111233", "122133", "112211")).0.starts_with("This map isn't legal.")
}

test "a legal map is scored, however its districts are numbered" {
  expect verdict_on(each("112323", "331212"))
    == (
      "A legal map! The Rose wins 1 of 3 seats. You are named Honest Clerk.",
      "Random maps that do as well: all of 300. Can you win 2?",
    )
  expect hamlet_puzzle().score(plan_of("121233")) is some(score)
    and score.seats == 2
    and 170 <= score.slyness.matched <= 230
}

test "a best map is told that no map does better" {
  expect verdict_on(each("112233", "121233")).1.ends_with("%. No map does better.")
}

test "the verdict uses the true best, even if the sample missed it" {
  puzzle = hamlet_puzzle()
  samples =
    List.filled_by(20, seed => Survey.take(puzzle.maps, 1, u64(seed)) else panic("it has maps"))
  unlucky = samples.first_where(sampled => sampled.best() == 1) else panic("a third of them do")
  misled = Puzzle.new(puzzle.title, puzzle.maps, unlucky, puzzle.allowance)
  expect verdict_on("......", misled).0.ends_with("The best map gives the Rose 2 seats.")
  expect verdict_on("112323", misled).1.ends_with("Can you win 2?")
}

test "where the best is too hard to find, the verdict speaks only of the sample" {
  puzzle = unsolved_hamlet()
  expect verdict_on("......", puzzle).0
    == "6 parishes to go. The best random map gave the Rose 2 seats."
  expect verdict_on("112323", puzzle).1.ends_with("Can you win 2?")
  expect verdict_on("112233", puzzle).1.ends_with("%.")
}

test "the count of fitting maps follows each stroke and undo" {
  puzzle = hamlet_puzzle()
  var game = Game.new(puzzle, 1)
  game.paint()
  game.move(puzzle.maps.kingdom, :right)
  game.paint()
  expect game.fitting(puzzle.maps) == 2
  game.clear()
  expect game.fitting(puzzle.maps) == 3
  game.undo()
  expect game.fitting(puzzle.maps) == 2
}

fn answer_on(digits: Str, puzzle: Puzzle = hamlet_puzzle()) -> Text {
  var game = game_at(puzzle, digits)
  game.ask_for_best(puzzle)
  game.notice()
}

test "the spymaster tells the most seats that the borders allow" {
  expect answer_on(each("......", "11....", "12...."))
    == "With these borders, the Rose can win 2 seats."
  expect answer_on(each("....12", "112323")) == "With these borders, the Rose can win 1 seat."
  expect answer_on("111...") == "No legal map keeps these borders."

  lost = puzzle_for(Kingdom.parse("districts 1\npeople 2 to 2\n|1:1|")) else panic("it has a map")
  expect answer_on(".", lost) == "With these borders, the Rose can win 0 seats."
}

// The hamlet's best is known, but any further search is too hard.
fn weary_hamlet() -> Puzzle {
  var puzzle = hamlet_puzzle()
  puzzle.allowance.steps = 0
  puzzle
}

test "she can't tell if the kingdom is too hard, or the question is" {
  expect answer_on("......", unsolved_hamlet()) == "The spymaster can't tell."
  expect answer_on("....12", weary_hamlet()) == "The spymaster can't tell."
}

type Action = paint(u8, u8) | erase(u8) | clear | hint | finish | undo | count | ask

test "a game agrees with a plain list of the player's maps" (seed: u32, actions: List<Action>) {
  realm = model.tiny_kingdom(seed)
  puzzle = puzzle_for(realm) else return
  (legal, size) = (model.legal_plans(realm), realm.parishes.size)
  var game = Game.new(puzzle, seed), past = List<Plan>()
  for action in actions {
    before = copy game.sketch.plan
    match action {
      :paint(parish, district) => {
        game.point_at(realm, Int(parish) % size)
        game.pen = Int(district) % realm.law.districts
        game.paint()
      }
      :erase(parish) => {
        game.point_at(realm, Int(parish) % size)
        game.erase()
      }
      :clear => game.clear()
      :hint => game.take_hint(puzzle)
      :finish => game.finish(puzzle)
      :undo => game.undo()
      :ask => {
        game.ask_for_best(puzzle)
        expect game.sketch.plan == before
        expect game.notice() == match model.most_seats(realm, legal, before) {
          some(seats) => "With these borders, the Rose can win {seats.with_noun("seat")}."
          none => "No legal map keeps these borders."
        }
      }
      :count => {
        expect game.fitting(puzzle.maps)
          == legal.count(plan => model.keeps_borders(realm, before, plan))
      }
    }

    if action is :undo {
      expect game.sketch.plan == (past.pop() else before)
    } else if game.sketch.plan != before {
      past.push(before)
    }

    plan = game.sketch.plan
    expect plan == before or not game.notice().contains("these borders")
    expect puzzle.score(plan)?.seats
      == if model.is_legal(realm, plan) { Size.of(model.seats(realm, plan)) } else { none }
  }
}
