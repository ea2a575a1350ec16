import random { Rng }
import ./fixtures { hamlet_puzzle, puzzle_for, unsolved_hamlet }
import ./model { plan_of }
import ./plain
import ./rules { Plan }
import ./survey { Survey }

fn game_at(puzzle: Puzzle, digits: Str) -> Game {
  var game = Game.new(puzzle, 1)
  game.sketch.redraw(plan_of(digits))
  game
}

fn verdict_on(digits: Str, puzzle: Puzzle = hamlet_puzzle()) -> (Text, Text) {
  var game = game_at(puzzle, digits)
  game.verdict(puzzle)
}

test "an unfinished map is told how many legal maps fit it" {
  expect verdict_on("......")
    == (
      "6 parishes to go. The best map gives the Rose 2 seats.",
      "3 legal maps keep the borders that you've drawn.",
    )
  expect verdict_on("12....").1 == "Just one legal map keeps the borders that you've drawn."
  expect verdict_on("111...").1 == "No legal map keeps the borders that you've drawn."
}

test "a whole map that breaks the law isn't scored" {
  expect verdict_on(each("111233", "122133", "112211")).0.starts_with("This map isn't legal.")
}

test "a legal map is scored, however its districts are numbered" {
  expect verdict_on(each("112323", "331212"))
    == (
      "A legal map! The Rose wins 1 of 3 seats. You are named Honest Clerk.",
      "Random maps that do as well: all of 300. Can you win 2?",
    )
  expect hamlet_puzzle().score(plan_of("121233")) is some(score)
    and score.seats == 2
    and 170 <= score.slyness.matched <= 230
}

test "a best map is told that no map does better" {
  expect verdict_on(each("112233", "121233")).1.ends_with("%. No map does better.")
}

test "the verdict uses the true best, even if the sample missed it" {
  puzzle = hamlet_puzzle()
  samples =
    List.filled_by(20, seed => Survey.take(puzzle.maps, 1, u64(seed)) else panic("it has maps"))
  unlucky = samples.first_where(sampled => sampled.best() == 1) else panic("a third of them do")
  misled = Puzzle.new(puzzle.title, puzzle.maps, unlucky, puzzle.allowance)
  expect verdict_on("......", misled).0.ends_with("The best map gives the Rose 2 seats.")
  expect verdict_on("112323", misled).1.ends_with("Can you win 2?")
}

test "where the best is too hard to find, the verdict speaks only of the sample" {
  puzzle = unsolved_hamlet()
  expect verdict_on("......", puzzle).0
    == "6 parishes to go. The best random map gave the Rose 2 seats."
  expect verdict_on("112323", puzzle).1.ends_with("Can you win 2?")
  expect verdict_on("112233", puzzle).1.ends_with("%.")
}

fn Game.fitting(edit self, puzzle: Puzzle) -> Int { @court.fitting(puzzle.maps, @sketch.plan) }

test "the count of fitting maps follows each stroke and undo" {
  puzzle = hamlet_puzzle()
  var game = Game.new(puzzle, 1)
  game.paint()
  game.move(puzzle.maps.kingdom, :right)
  game.paint()
  expect game.fitting(puzzle) == 2
  game.clear()
  expect game.fitting(puzzle) == 3
  game.undo()
  expect game.fitting(puzzle) == 2
}

fn answer_on(digits: Str, puzzle: Puzzle = hamlet_puzzle()) -> Text {
  var game = game_at(puzzle, digits)
  game.ask_for_best(puzzle)
  game.notice()
}

test "the spymaster tells the most seats that the borders allow" {
  expect answer_on(each("......", "11....", "12...."))
    == "With these borders, the Rose can win 2 seats."
  expect answer_on(each("....12", "112323")) == "With these borders, the Rose can win 1 seat."
  expect answer_on("111...") == "No legal map keeps these borders."

  lost = puzzle_for(Kingdom.parse("districts 1\npeople 2 to 2\n|1:1|")) else panic("it has a map")
  expect answer_on(".", lost) == "With these borders, the Rose can win 0 seats."
}

// The hamlet's best is known, but any further search is too hard.
fn weary_hamlet() -> Puzzle {
  var puzzle = hamlet_puzzle()
  puzzle.allowance.steps = 0
  puzzle
}

test "she can't tell if the kingdom is too hard, or the question is" {
  expect answer_on("......", unsolved_hamlet()) == "The spymaster can't tell."
  expect answer_on("....12", weary_hamlet()) == "The spymaster can't tell."
}

// A second search would show, since it's given an allowance that would change the answer.
test "she answers again without a search until the map changes, even if she can't tell" {
  (first, second, words) = each(
    (hamlet_puzzle(), weary_hamlet(), "With these borders, the Rose can win 1 seat."),
    (weary_hamlet(), hamlet_puzzle(), "The spymaster can't tell."),
  )
  var game = game_at(first, "....12")
  game.ask_for_best(first)
  game.ask_for_best(second)
  expect game.notice() == words

  game.point_at(first.maps.kingdom, 5)
  game.erase()
  game.ask_for_best(hamlet_puzzle())
  expect game.notice() == "With these borders, the Rose can win 2 seats."
}

// Returns the map and what's said of it, after some hints.
fn hinted(digits: Str, presses: Int = 1, puzzle: Puzzle = hamlet_puzzle()) -> (Plan, Text) {
  var game = game_at(puzzle, digits)
  for _ in 0..presses { game.take_hint(puzzle) }
  (game.sketch.plan, game.notice())
}

test "hints finish whichever best map the player has begun" {
  expect hinted("33....", 2).0 == plan_of("331122") and hinted("3.3...", 2).0 == plan_of("313122")
}

test "a hint changes no best map" {
  digits = each("112233", "232311")
  expect hinted(digits)
    == (plan_of(digits), "The spymaster has nothing to add: no map does better.")
}

test "the spymaster says so if the borders couldn't reach the best" {
  expect hinted(each("112323", "....12", "111...")).1
    .ends_with(": those borders couldn't reach the best.")
}

test "where the best is too hard to find, hints come from the sample" {
  puzzle = unsolved_hamlet()
  (plan, words) = hinted("112323", 4, puzzle)
  expect puzzle.maps.keeps_borders(plan, puzzle.survey.slyest) and not plan.has(none)
  expect words == "The spymaster has nothing to add: this is her own map."
}

test "a hint that's too hard says nothing of the borders, and still leads to a best map" {
  expect hinted("....12", 1, weary_hamlet()).1.contains("from her slyest map")
  expect hinted("....12", 4, weary_hamlet()).1.ends_with("no map does better.")
}

// Returns part of a legal map, in which some districts share a number and some strokes are wild.
fn muddled(legal: [Plan], districts: Int, edit rng: Rng) -> Plan {
  numbers =
    List.filled_by(districts, own => if rng.chance(0.3) { rng.below(districts) } else { own })
  (blanks, slips) = (rng.float(), [0.0, 0.0, 0.2, 1.0][rng.below(4)])
  var plan = copy legal[rng.below(legal.size)]
  for edit place in plan {
    place = numbers[place else panic("it's legal")]
    if rng.chance(slips) { place = rng.below(districts) }
    if rng.chance(blanks) { place = none }
  }

  plan
}

fn expect_hints_to_reach_the_best(puzzle: Puzzle, bests: [Plan], start: Plan) {
  realm = puzzle.maps.kingdom
  var game = Game.new(puzzle, 1), promising = List<Plan>()
  game.sketch.redraw(start)
  for _ in 0..realm.law.districts {
    before = copy game.sketch.plan
    game.take_hint(puzzle)
    plan = game.sketch.plan
    changed = List.filled_by(plan.size, i => i).filter(i => plan[i] != before[i])
    expect Set.of(changed.filter_map(i => plan[i])).size <= 1

    could_reach = bests.any(best => model.keeps_borders(realm, before, best))
    expect game.notice().contains("couldn't reach the best") != could_reach
    if not could_reach { continue }
    promising.push(before)
    expect bests.any(
      best => model.keeps_borders(realm, before, best) and model.keeps_borders(realm, plan, best)
    )
    for district in changed.filter_map(i => before[i]) + changed.filter_map(i => plan[i]) {
      expect not model.is_legal_district(realm, before, district)
    }
  }

  end = game.sketch.plan
  expect model.is_legal(realm, end) and model.seats(realm, end) == model.seats(realm, bests[0])
  expect promising.all(earlier => model.keeps_borders(realm, earlier, end))
}

test "from any position, a hint for each district ends on a best map, and none spoils good work" (
  seed: u32,
) {
  set_time_limit(120s)
  var rng = random.new(seed)
  for realm in [model.tiny_kingdom(seed), plain.any_kingdom(seed, 11)] {
    puzzle = puzzle_for(realm) else continue
    legal = List.filled_by(puzzle.maps.total(), rank => puzzle.maps.map_at(rank))
    most = legal.map(plan => model.seats(realm, plan)).max()
    bests = legal.filter(plan => model.seats(realm, plan) == most)
    for _ in 0..10 {
      expect_hints_to_reach_the_best(puzzle, bests, muddled(legal, realm.law.districts, edit rng))
    }
  }
}

type Pastime = ask | count | point(u8) | repaint | finish

test "whatever is done that leaves the map alone, it's searched only once" (
  seed: u32,
  is_too_hard: Bool,
  pastimes: List<Pastime>,
) {
  var rng = random.new(seed)
  able = puzzle_for(plain.any_kingdom(seed, 11)) else return
  (realm, maps) = (able.maps.kingdom, able.maps)
  var weary = copy able
  weary.allowance.steps = 0

  // Any later search would have the other outcome.
  (first, later) = if is_too_hard { (weary, able) } else { (able, weary) }
  legal = List.filled_by(maps.total(), rank => maps.map_at(rank))
  plan = muddled(legal, realm.law.districts, edit rng)
  var game = Game.new(first, 1)
  game.sketch.redraw(plan)
  game.ask_for_best(first)
  var fresh = Game.new(first, 1)
  fresh.sketch.redraw(plan)
  words: Text = game.notice()
  for pastime in pastimes {
    match pastime {
      :ask => game.ask_for_best(later)
      :count => _ = game.verdict(later)
      :point(parish) => game.point_at(realm, Int(parish) % plan.size)
      :repaint => game.sketch.paint(game.cursor.parish, plan[game.cursor.parish])
      :finish => if not legal.any(map => maps.keeps_borders(plan, map)) { game.finish(later) }
    }
  }

  game.ask_for_best(later)
  expect game.notice() == words
  game.take_hint(later)
  fresh.take_hint(first)
  expect (game.sketch.plan, game.notice()) == (fresh.sketch.plan, fresh.notice())
}

type Action = paint(u8, u8) | erase(u8) | clear | hint | finish | undo | count | ask

test "a game agrees with a plain list of the player's maps" (seed: u32, actions: List<Action>) {
  realm = model.tiny_kingdom(seed)
  puzzle = puzzle_for(realm) else return
  (legal, size) = (model.legal_plans(realm), realm.parishes.size)
  var game = Game.new(puzzle, seed), past = List<Plan>()
  for action in actions {
    before = copy game.sketch.plan
    match action {
      :paint(parish, district) => {
        game.point_at(realm, Int(parish) % size)
        game.pen = Int(district) % realm.law.districts
        game.paint()
      }
      :erase(parish) => {
        game.point_at(realm, Int(parish) % size)
        game.erase()
      }
      :clear => game.clear()
      :hint => game.take_hint(puzzle)
      :finish => game.finish(puzzle)
      :undo => game.undo()
      :ask => {
        game.ask_for_best(puzzle)
        expect game.sketch.plan == before
        expect game.notice() == match model.most_seats(realm, legal, before) {
          some(seats) => "With these borders, the Rose can win {seats.with_noun("seat")}."
          none => "No legal map keeps these borders."
        }
      }
      :count => {
        expect game.fitting(puzzle) == legal.count(plan => model.keeps_borders(realm, before, plan))
      }
    }

    if action is :undo {
      expect game.sketch.plan == (past.pop() else before)
    } else if game.sketch.plan != before {
      past.push(before)
    }

    plan = game.sketch.plan
    expect plan == before or not game.notice().contains("these borders")
    expect puzzle.score(plan)?.seats
      == if model.is_legal(realm, plan) { Size.of(model.seats(realm, plan)) } else { none }
  }
}
