// A Session runs the view with no terminal.
import random
import extra/tui { Frame }
import ./fixtures { hamlet_puzzle }
import ./invent
import ./model { plan_of }

const down = "\x1b[B"
const left = "\x1b[D"
const right = "\x1b[C"
const shift_right = "\x1b[1;2C"

fn render(edit session: ui.Session, puzzle: Puzzle, edit screen: Screen) -> Frame {
  session.render((edit provider) => with ui.View = edit provider { show(puzzle, edit screen) })
}

// Returns the map and the text on the screen after these keys are typed.
fn after(typed: Str) -> (rules.Plan, Text) { played(hamlet_puzzle(), typed) }

fn played(puzzle: Puzzle, typed: Str) -> (rules.Plan, Text) {
  var screen = Screen { game: Game.new(puzzle, 1) }, session = ui.Session.new((80, 24))
  _ = render(edit session, puzzle, edit screen)
  session.send_keys(typed)
  text = render(edit session, puzzle, edit screen).text()
  (screen.game.sketch.plan, text)
}

test "the game opens with the commission, which can be read again" {
  expect after("").1.contains("Of our 18 subjects, 8 back the Rose")
  expect not after("\r").1.contains("Mapmaker!")
  expect after("\r?").1.contains("Mapmaker!")
  expect after("\ro").1.contains("As many or more")
}

test "a whole map is painted and scored" {
  row = "{shift_right}{down}{left}"
  (plan, text) = after("\r{row}2{row}3{row}")
  expect plan == plan_of("112233")
  expect text.contains("A legal map! The Rose wins 2 of 3 seats.")
  expect text.count("ROSE") == 2 and text.contains("0●+6○=6")
}

test "each district says what it lacks" {
  expect after("\r ").1.contains("needs 3")
  expect after("\r{shift_right}{down} ").1.contains("3 over")
  expect after("\r {down}{down} ").1.contains("split")
}

test "a legal district's card says who wins it" {
  realm = Kingdom.parse("districts 3\npeople 2 to 2\n|2:0|1:1|0:2|")
  puzzle = fixtures.puzzle_for(realm) else panic("it has a map")
  expect cards(puzzle, plan_of("123")).1 == ["ROSE", "tied", "Thistle"]
}

test "the heading, the help, the parishes and the cards keep a census's figures" {
  drawing = "districts 2\npeople 4000 to 6000\n|2000:1000|0:2000   |\n|1000:1000|1000:2000|"
  puzzle = fixtures.puzzle_for(Kingdom.parse(drawing)) else panic("it has maps")
  help = played(puzzle, "").1
  expect help.contains("Of our 10000 subjects, 4000 back") and help.contains("have 4000 to 6000")

  text = played(puzzle, "\r ").1
  expect text.contains("draw 2 districts of 4000 to 6000 people") and text.contains("1000:2000")
  expect text.contains("2000●+1000○=3000") and text.contains("needs 1000")
  expect played(puzzle, "\r{shift_right}{down} ").1.contains("2000 over")
  expect played(puzzle, "\rhh").1.contains("The Rose wins 1 of 2 seats.")
}

test "the heading and the help have room for the largest figures" {
  (fewest, most) = (2 * Int(u32.max_value()), 1 << 56)
  row = "|{u32.max_value()}:{u32.max_value()}".repeat(9)
  realm = Kingdom.parse("districts 9\npeople {fewest} to {most}\n{row}|")
  text = played(fixtures.puzzle_for(realm) else panic("it has a map"), "").1
  expect text.lines()[0].contains("{fewest} to {most} people")
  expect text.contains("Of our {9 * fewest} subjects") and text.count("{most}") == 2
  expect key_guide.all(line => text.contains(line))
}

test "the screen's edge cuts no figure short in kingdom 13, in thousands and twice as wide" {
  census = model.stretched(model.multiplied(invent.kingdom_for(13), 1000), 2)

  // One district is quicker to count, and is drawn the same.
  realm = Kingdom.new(Law { districts: 1, fewest: 0, most: census.people() }, census.parishes)
  puzzle = fixtures.puzzle_for(realm) else panic("it has a map")
  expect played(puzzle, "\r").1.lines()[2].ends_with("│ 1000:2000 │      …")
  expect played(puzzle, "\r{right.repeat(4)}").1.lines()[2].contains("│ 1000:2000 │    0:1000 ")
  text = played(puzzle, "\r{right.repeat(5)}").1
  expect text.lines()[2].starts_with("…     │ 1000:2000 │") and not text.contains("1000:100\n")
}

// Returns the words on the two lower lines of the districts' cards, on a screen of 80 by 24.
fn cards(puzzle: Puzzle, plan: rules.Plan) -> (List<Text>, List<Text>) {
  var screen = Screen { game: Game.new(puzzle, 1), page: none }, session = ui.Session.new((80, 24))
  for parish, place in plan {
    screen.game.pen = place else continue
    screen.game.point_at(puzzle.maps.kingdom, parish)
    screen.game.paint()
  }

  text = render(edit session, puzzle, edit screen).text()
  lines = text.lines()
  (lines[18].words().map(word => copy word), lines[19].words().map(word => copy word))
}

test "nine districts' cards have room for their voters" {
  realm = Kingdom.parse("districts 9\npeople 200 to 255\n{"|100:101".repeat(9)}|")
  puzzle = fixtures.puzzle_for(realm) else panic("it has a map")
  expect cards(puzzle, plan_of("123456789")).0 == List.filled(9, "100:101")
}

const status_words = [
  "empty", "split", "over", "too", "big", "few", "needs", "add", "ROSE", "Thistle", "tied",
]

test "each card can be read in full, whatever the law and the map" (seed: u32) {
  var rng = random.new(seed)
  (districts, people) = (rng.between(6, 9), [3, 15, 99, 255][rng.below(4)])
  row = List.filled_by(districts, _ => rng.between(0, people)).map(n => "|{n}:{people - n}")
  realm = Kingdom.parse("districts {districts}\npeople {people} to {people}\n{row.join("")}|0:0|")
  pens = rng.between(1, districts)
  plan = realm.parishes.map(_ => rules.District.of(rng.below(pens)))
  (figures, words) = cards(fixtures.puzzle_for(realm) else panic("it has a map"), plan)

  expect figures.size == districts
  for district, votes in rules.votes(realm, plan) {
    (roses, thistles, all) = (votes.roses, votes.thistles, votes.people())
    expect figures[district] == "{roses}●+{thistles}○={all}"
      or figures[district] == "{roses}:{thistles}"
      or (all > 255 and figures[district] == "{all}")
  }

  for word in words { expect status_words.has(word) or word.to_int() is not none }
}

// Returns what the first of nine cards says, if its district lacks 254 of its 255 units.
fn lacking_card(unit: Int) -> (Text, List<Text>) {
  row = "|{unit}:0|{254 * unit}:0{"|{255 * unit}:0".repeat(8)}|"
  realm = Kingdom.parse("districts 9\npeople {255 * unit} to {255 * unit}\n{row}")
  (figures, words) =
    cards(fixtures.puzzle_for(realm) else panic("it has a map"), plan_of("1........."))
  (figures[0], words.filter(word => word != "empty"))
}

test "a card says less as its figures grow, and never cuts one short" {
  expect lacking_card(1) == ("1●+0○=1", ["add", "254"])
  expect lacking_card(1000) == ("1000:0", ["+254000"])
  expect lacking_card(1_000_000) == ("1000000", ["too", "few"])
  expect lacking_card(10_000_000) == ("…", ["too", "few"])
}

test "each figure on a census's cards is whole, whatever the unit and the map" (seed: u32) {
  var rng = random.new(seed)
  (districts, unit) = (rng.between(6, 9), [10, 250, 1000, 50_000, 16_000_000][rng.below(5)])
  people = 255 * unit
  row = List
    .filled_by(districts, _ => rng.between(0, 254) * unit)
    .map(n => { "|{n}:0|0:{people - n}" })

  realm = Kingdom.parse("districts {districts}\npeople {people} to {people}\n{row.join("")}|")
  plan = realm.parishes.map(_ => rules.District.of(rng.below(2 * districts) - districts))
  (figures, words) = cards(fixtures.puzzle_for(realm) else panic("it has a map"), plan)

  expect figures.size == districts
  totals = rules.votes(realm, plan)
  for district, votes in totals {
    (roses, thistles, all) = (votes.roses, votes.thistles, votes.people())
    expect figures[district] == "{roses}●+{thistles}○={all}"
      or figures[district] == "{roses}:{thistles}"
      or figures[district] == "{all}"
      or (all >= 10_000_000 and figures[district] == "…")
  }

  gaps = totals.map(votes => (votes.people() - people).abs())
  for word in words {
    expect status_words.has(word) or (word.to_int() is some(n) and gaps.has(n))
  }
}

test "a parish is erased, the map is cleared, and both are undone" {
  expect after("\r{shift_right}x").0 == plan_of("1.....")
  expect after("\r{shift_right}xc").0 == plan_of("......")
  expect after("\r{shift_right}xcuu").0 == plan_of("11....")
}

test "hints draw the slyest map a district at a time, and can be undone" {
  expect after("\rh").1.contains("draws district 1 from her slyest map: a seat for the Rose.")
  expect after("\rhhh").1.contains("The Rose wins 2 of 3 seats.")
  expect after("\rhhhh").1.contains("nothing to add")
  expect after("\rhu").0 == plan_of("......") and not after("\rhu").1.contains("spymaster")
}

test "the answer to b stays until the map changes, and isn't a change itself" {
  answer = "With these borders, the Rose can win 2 seats."
  expect after(each("\rb", "\r b ", "\r b{down}", "\rhb")).1.contains(answer)
  expect not after("\rb ").1.contains(answer) and not after("\rb u").1.contains(answer)
  expect after("\r b").0 == plan_of("1.....") and after("\r bu").0 == plan_of("......")
  expect after("\rfbf").1.contains("nothing left to do")
}

test "after a stroke and an undo, a hint's words come back, and the answer to b doesn't" {
  (hint, answer) = ("The spymaster draws district 1", "With these borders")
  expect not after("\rhx").1.contains(hint) and not after("\rhb").1.contains(hint)

  text = after(each("\rhxu", "\rhbxu", "\rhbbxu", "\rhxbu", "\rhx ")).1
  expect text.contains(hint) and not text.contains(answer)

  // Only the latest of the hints and the clerks' remarks comes back.
  expect not after(each("\rhhu", "\rhfu")).1.contains(hint)
}

test "the help has the key b, and fits a screen of 80 by 24" {
  text = after("").1
  expect text.contains("By order of the Crown") and text.contains("to the map")
  expect key_guide.all(line => text.contains(line)) and text.contains("b             ask")
  expect after("\r").1.contains("b best") and after("\r").1.contains("q quit")
}

test "the clerks finish a map if it can be finished" {
  expect after("\r{shift_right}f").1.contains("A legal map!")
  expect after("\r{shift_right}fu").0 == plan_of("11....")
  expect after("\r{shift_right}{down} f").1.contains("can't finish")
  expect after("\rff").1.contains("nothing left to do")
}

test "a key for a district that the kingdom doesn't have does nothing" {
  expect after("\r24 ").0 == plan_of("2.....")
}

test "the mouse picks a district, paints by dragging, and erases" {
  pick_third = "\x1b[<0;70;18M\x1b[<0;70;18m"
  drag = "\x1b[<0;37;6M\x1b[<32;43;6M\x1b[<32;79;6M\x1b[<0;79;6m"
  expect after("\r{pick_third}{drag}").0 == plan_of("33....")
  expect after("\r{drag}\x1b[<2;37;6M").0 == plan_of(".1....")
}

// Returns what a terminal sends for a press or a drag at a column and a line of the screen.
fn mouse(button: Int, column: Int, line: Int) -> Text { "\x1b[<{button};{column + 1};{line + 1}M" }

const left_press = 0
const middle_press = 1
const right_press = 2
const left_drag = 32
const right_drag = 34

// Returns what a terminal sends for a drag straight down column 40, from line 16 to `last`.
fn drag_down(press: Int, drag: Int, last: Int) -> Text {
  mouse(press, 39, 15) + List.filled_by(last - 16, i => mouse(drag, 39, 16 + i)).join("")
}

test "a drag below a tall map paints and erases nothing that's out of sight" {
  puzzle = fixtures.puzzle_for(model.grid(8, 1, 2)) else panic("it has a map")
  (plan, text) = played(puzzle, "\r{drag_down(left_press, left_drag, 20)}")
  expect plan == plan_of("....11..") and text.contains("2●+0○=2")
  expect played(puzzle, "\rf{drag_down(right_press, right_drag, 24)}").0 == plan_of("1111..22")
}

test "a click that slips by a column paints one parish, in a kingdom that's taller than the screen" {
  puzzle = fixtures.puzzle_for(model.grid(9, 2, 2)) else panic("it has maps")
  var screen = Screen { game: Game.new(puzzle, 1), page: none }, session = ui.Session.new((80, 24))
  for event in [mouse(left_press, 36, 14), mouse(left_drag, 37, 14)] {
    _ = render(edit session, puzzle, edit screen)
    session.send_keys(event)
  }

  _ = render(edit session, puzzle, edit screen)
  expect screen.game.sketch.plan == plan_of("........1.........")
}

// It's too large for most screens both ways, and no two of its parishes have the same voters.
fn archipelago() -> Kingdom {
  rows = List.filled_by(8, row => {
    List.filled_by(4, island => "|{row + 1}:{island + 3}|").join("~".repeat(25))
  })

  Kingdom.parse("districts 4\npeople 0 to 255\n{rows.join("\n")}")
}

// Returns each parish whose voters can be read on the screen, with their column and line.
fn parishes_in_sight(realm: Kingdom, text: Str) -> List<(Int, Int, Int)> {
  var found = List<(Int, Int, Int)>()
  for number, parish in realm.parishes {
    for line, shown in text.lines() {
      (before, some(_)) = shown.cut_text("{parish.roses}:{parish.thistles}") else continue
      found.push((number, before.char_count(), line))
    }
  }

  found
}

test "the arrows bring the cursor into sight, and the mouse paints just what was aimed at" (
  size: (u8, u8),
  moves: List<Direction>,
  strokes: List<(Bool, u8)>,
) {
  realm = archipelago()
  puzzle = fixtures.puzzle_for(realm) else panic("it has a map")
  var screen = Screen { game: Game.new(puzzle, 1), page: none }
  var session = ui.Session.new((70 + size.0 % 40, 16 + size.1 % 20))
  var text = render(edit session, puzzle, edit screen).text()
  for direction in moves.first_items(12) {
    session.send_keys("\x1b[{["A", "B", "D", "C"][Int(direction)]}")
    text = render(edit session, puzzle, edit screen).text()
    expect text.contains("[ ]")
  }

  targets = parishes_in_sight(realm, text)
  var expected = copy screen.game.sketch.plan
  for (is_drag, choice) in strokes.first_items(6) {
    (parish, column, line) = targets[choice % targets.size]
    session.send_keys(mouse(if is_drag { left_drag } else { left_press }, column, line))
    _ = render(edit session, puzzle, edit screen)
    expected[parish] = 0
    expect screen.game.sketch.plan == expected
  }
}

// It's all land, and too large for most screens both ways. No two parishes have the same voters.
fn mainland() -> Kingdom {
  rows = List.filled_by(8, row => {
    List.filled_by(4, place => "|{row + 1}000:{place + 1}000".pad_end(30)).join("")
  })

  Kingdom.parse("districts 1\npeople 0 to 255000\n{rows.join("|\n")}|")
}

// Works out from the screen's text which of the mainland's parishes is at a place, if any is. The
// map lies between the heading and the cards.
fn parish_under(realm: Kingdom, text: Str, columns: Int, column: Int, line: Int) -> Int? {
  cards = text.lines().find_where(shown => shown.contains("▶")) else panic("one has the pen")
  if not (0 <= column < columns and 1 <= line < cards) { return none }
  (number, start, top) = parishes_in_sight(realm, text)[0]
  known = realm.parishes[number]
  realm.parish_at(known.row + (line - top + 1).floor_div(3), known.left + 11 + column - start)
}

test "wherever a drag goes, it changes just the parish that's on the screen under the pointer" (
  seed: u32,
) {
  var rng = random.new(seed)
  realm = mainland()
  puzzle = fixtures.puzzle_for(realm) else panic("it has a map")
  (columns, lines) = (rng.between(60, 110), rng.between(16, 30))
  button: tui.Button = if rng.chance(0.5) { :left } else { :right }
  var screen = Screen { game: Game.new(puzzle, 1), page: none, focus: rng.below(32) }
  var session = ui.Session.new((columns, lines))
  if button is :right { screen.game.finish(puzzle) }
  var text = render(edit session, puzzle, edit screen).text()
  for step in 0..12 {
    // It begins on the map, and may go past any side of the screen.
    (act, column, row) = if step == 0 {
      (tui.MouseAction.press(button), 30, 5)
    } else {
      (tui.MouseAction.drag(button), rng.between(-3, columns + 2), rng.between(-1, lines))
    }

    var expected = copy screen.game.sketch.plan, cursor = screen.game.cursor.parish
    if parish_under(realm, text, columns, column, row) is some(parish) {
      expected[parish] = if button is :left { 0 } else { none }
      cursor = parish
    }

    session.send_event(:mouse(tui.MouseEvent { act, column, row, mods: :plain }))
    text = render(edit session, puzzle, edit screen).text()
    expect screen.game.sketch.plan == expected and screen.game.cursor.parish == cursor
  }
}

test "a drag that's begun changes nothing behind a page" {
  opening = "\r{mouse(left_press, 36, 5)}{each("?", "o")}"
  expect after("{opening}{mouse(left_drag, 42, 8)}").0 == plan_of("1.....")
}

test "the help and the odds cut no parish's voters short" (columns: u8, focus: u8) {
  puzzle = fixtures.puzzle_for(mainland()) else panic("it has a map")
  var screen = Screen { game: Game.new(puzzle, 1), page: each(Page.all), focus: focus % 32 }
  var session = ui.Session.new((70 + columns % 61, 24))
  text = render(edit session, puzzle, edit screen).text()
  whole = puzzle.maps.kingdom.parishes.map(parish => "{parish.roses}:{parish.thistles}")
  lines = text.lines().map(line => line.char_list())
  top = lines.find_where(line => line.has('╭')) else panic("a page is open")
  bottom = lines.find_where(line => line.has('╰')) else panic("a page is open")
  (west, east) =
    (lines[top].find('╭') else panic("it's there"), lines[top].find('╮') else panic("so is that"))
  for line in 1..17 {
    var figures = ""
    for column, glyph in lines[line] {
      is_on_page = top <= line <= bottom and west <= column <= east
      figures.push_char(if glyph is '0'..='9' | ':' and not is_on_page { glyph } else { ' ' })
    }

    for word in figures.words() { expect whole.has(word) }
  }
}

test "the middle button scrolls to a parish, and paints nothing" {
  realm = archipelago()
  puzzle = fixtures.puzzle_for(realm) else panic("it has a map")
  var screen = Screen { game: Game.new(puzzle, 1), page: none }, session = ui.Session.new((80, 24))
  before = render(edit session, puzzle, edit screen).text()
  (_, column, line) = parishes_in_sight(realm, before).last() else panic("some are in sight")
  session.send_keys(mouse(middle_press, column, line))
  expect not before.contains("7:6")
    and render(edit session, puzzle, edit screen).text().contains("7:6")
  expect screen.game.sketch.past.is_empty()
}

test "any play on any screen can be undone to a blank map" (
  seed: u32,
  size: (u8, u8),
  choices: List<u8>,
) {
  puzzle = fixtures.puzzle_for(model.tiny_kingdom(seed)) else return
  var screen = Screen { game: Game.new(puzzle, 1), page: none }
  var session = ui.Session.new((size.0 % 100, size.1 % 30))
  for choice in choices.first_items(20) {
    _ = render(edit session, puzzle, edit screen)
    events = session.active_events()
    session.send_event(events[choice % events.size])
  }

  _ = render(edit session, puzzle, edit screen)
  for _ in 0..screen.game.sketch.past.size { screen.game.undo() }
  expect screen.game.sketch.plan.all(place => place is none)
}
