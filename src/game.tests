import ./model { plan_of }
import ./puzzles { hamlet_puzzle }

fn verdict_on(digits: Str) -> (Text, Text) {
  puzzle = hamlet_puzzle()
  var game = Game.new(puzzle, 1)
  game.sketch.redraw(plan_of(digits))
  game.verdict(puzzle)
}

test "an unfinished map is told how many legal maps fit it" {
  expect verdict_on("......")
    == (
      "6 parishes to go. The best random map gave the Rose 2 seats.",
      "3 legal maps keep the borders that you've drawn.",
    )
  expect verdict_on("12....").1 == "Just one legal map keeps the borders that you've drawn."
  expect verdict_on("111...").1 == "No legal map keeps the borders that you've drawn."
}

test "a whole map that breaks the law isn't scored" {
  expect verdict_on(each("111233", "122133", "112211")).0.starts_with("This map isn't legal.")
}

test "a legal map is scored, however its districts are numbered" {
  expect verdict_on(each("112323", "331212"))
    == (
      "A legal map! The Rose wins 1 of 3 seats. You are named Honest Clerk.",
      "Random maps that do as well: all of 300. Can you win 2?",
    )
  expect hamlet_puzzle().score(plan_of("121233")) is some(score)
    and score.seats == 2
    and 170 <= score.slyness.matched <= 230
}

test "the count of fitting maps follows each stroke and undo" {
  puzzle = hamlet_puzzle()
  var game = Game.new(puzzle, 1)
  game.paint()
  game.move(puzzle.maps.kingdom, :right)
  game.paint()
  expect game.fitting(puzzle.maps) == 2
  game.clear()
  expect game.fitting(puzzle.maps) == 3
  game.undo()
  expect game.fitting(puzzle.maps) == 2
}
