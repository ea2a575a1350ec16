import random
import extra/tui { MouseAction, MouseEvent }
import ./fixtures { hamlet_puzzle, puzzle_for, scribble }
import ./invent
import ./model { plan_of }
import ./rules { Plan }

const down = "\x1b[B"
const left = "\x1b[D"
const right = "\x1b[C"
const shift_right = "\x1b[1;2C"

// Someone at a game that runs with no terminal. `text` is what's on the screen.
type Player { puzzle: Puzzle, screen: Screen, session: ui.Session, text: Text = "" }

fn Player.new(
  take puzzle: Puzzle,
  size: (Int, Int) = (80, 24),
  page: Page? = none,
  focus: Int = 0,
) -> Player {
  screen = Screen { game: Game.new(puzzle, 1), page, focus }
  var player = Player { puzzle, screen, session: ui.Session.new(size) }
  player.look()
  player
}

// Lets the game take the events that have been sent, and reads the screen.
fn Player.look(edit self) {
  frame =
    @session.render((edit provider) => with ui.View = edit provider { show(@puzzle, edit @screen) })

  @text = frame.text()
}

fn Player.press(edit self, keys: Str) {
  @session.send_keys(keys)
  @look()
}

// The screen's columns and lines count from 0.
fn Player.mouse(edit self, act: MouseAction, column: Int, line: Int) {
  @session.send_event(:mouse(MouseEvent { act, column, row: line, mods: :plain }))
  @look()
}

fn Player.plan(self) -> Plan { @screen.game.sketch.plan }

fn playable(realm: Kingdom) -> Puzzle { puzzle_for(realm) else panic("it has a legal map") }

// Returns the map and the text on the screen after these keys are typed in a new game.
fn after(typed: Str, puzzle: Puzzle = hamlet_puzzle()) -> (Plan, Text) {
  var player = Player.new(puzzle, page: :help)
  player.press(typed)
  (player.plan(), player.text)
}

test "the game opens with the commission, which can be read again" {
  expect Screen { game: Game.new(hamlet_puzzle(), 1) }.page == :help
  expect after("").1.contains("Of our 18 subjects, 8 back the Rose")
  expect not after("\r").1.contains("Mapmaker!")
  expect after("\r?").1.contains("Mapmaker!")
  expect after("\ro").1.contains("As many or more")
}

test "a whole map is painted and scored" {
  row = "{shift_right}{down}{left}"
  (plan, text) = after("\r{row}2{row}3{row}")
  expect plan == plan_of("112233")
  expect text.contains("A legal map! The Rose wins 2 of 3 seats.")
  expect text.count("ROSE") == 2 and text.contains("0●+6○=6")
}

test "each district says what it lacks" {
  expect after("\r ").1.contains("needs 3")
  expect after("\r{shift_right}{down} ").1.contains("3 over")
  expect after("\r {down}{down} ").1.contains("split")
}

test "a legal district's card says who wins it" {
  realm = Kingdom.parse("districts 3\npeople 2 to 2\n|2:0|1:1|0:2|")
  puzzle = playable(realm)
  expect cards(puzzle, plan_of("123")).1 == ["ROSE", "tied", "Thistle"]
}

test "the heading, the help, the parishes and the cards keep a census's figures" {
  drawing = "districts 2\npeople 4000 to 6000\n|2000:1000|0:2000   |\n|1000:1000|1000:2000|"
  puzzle = playable(Kingdom.parse(drawing))
  help = after("", puzzle).1
  expect help.contains("Of our 10000 subjects, 4000 back") and help.contains("have 4000 to 6000")

  text = after("\r ", puzzle).1
  expect text.contains("draw 2 districts of 4000 to 6000 people") and text.contains("1000:2000")
  expect text.contains("2000●+1000○=3000") and text.contains("needs 1000")
  expect after("\r{shift_right}{down} ", puzzle).1.contains("2000 over")
  expect after("\rhh", puzzle).1.contains("The Rose wins 1 of 2 seats.")
}

test "the heading and the help have room for the largest figures" {
  (fewest, most) = (2 * Int(u32.max_value()), 1 << 56)
  row = "|{u32.max_value()}:{u32.max_value()}".repeat(9)
  realm = Kingdom.parse("districts 9\npeople {fewest} to {most}\n{row}|")
  text = after("", playable(realm)).1
  expect text.lines()[0].contains("{fewest} to {most} people")
  expect text.contains("Of our {9 * fewest} subjects") and text.count("{most}") == 2
  expect key_guide.all(line => text.contains(line))
}

test "the screen's edge cuts no figure short in kingdom 13, in thousands and twice as wide" {
  census = model.stretched(model.multiplied(invent.kingdom_for(13), 1000), 2)

  // One district is quicker to count, and is drawn the same.
  realm = Kingdom.new(Law { districts: 1, fewest: 0, most: census.people() }, census.parishes)
  puzzle = playable(realm)
  expect after("\r", puzzle).1.lines()[2].ends_with("│ 1000:2000 │      …")
  expect after("\r{right.repeat(4)}", puzzle).1.lines()[2].contains("│ 1000:2000 │    0:1000 ")
  text = after("\r{right.repeat(5)}", puzzle).1
  expect text.lines()[2].starts_with("…     │ 1000:2000 │") and not text.contains("1000:100\n")
}

// Returns the words on the two lower lines of the districts' cards, on a screen of 80 by 24.
fn cards(puzzle: Puzzle, plan: Plan) -> (List<Text>, List<Text>) {
  var player = Player.new(puzzle)
  edit play = player.screen.game
  for parish, place in plan {
    play.pen = place else continue
    play.point_at(puzzle.maps.kingdom, parish)
    play.paint()
  }

  player.look()
  lines = player.text.lines()
  (lines[18].words().map(word => copy word), lines[19].words().map(word => copy word))
}

test "nine districts' cards have room for their voters" {
  realm = Kingdom.parse("districts 9\npeople 200 to 255\n{"|100:101".repeat(9)}|")
  puzzle = playable(realm)
  expect cards(puzzle, plan_of("123456789")).0 == List.filled(9, "100:101")
}

const status_words = [
  "empty", "split", "over", "too", "big", "few", "needs", "add", "ROSE", "Thistle", "tied",
]

// Returns a row of 6 to 9 districts that each have just this many units of people. A district's two
// sides may be in one parish, or in one each.
fn row_of_districts(units: Int, unit: Int, edit rng: random.Rng) -> Kingdom {
  (districts, people) = (rng.between(6, 9), units * unit)
  row = List.filled_by(districts, _ => {
    roses = rng.between(0, units) * unit
    if rng.chance(0.5) { "|{roses}:{people - roses}" } else { "|{roses}:0|0:{people - roses}" }
  })

  Kingdom.parse("districts {districts}\npeople {people} to {people}\n{row.join("")}|0:0|")
}

test "each card can be read in full, whatever the law, the unit and the map" (seed: u32) {
  var rng = random.new(seed)
  unit = each(1, 10, 250, 1000, 50_000, 16_000_000)
  units = if unit == 1 { [3, 15, 99, 255][rng.below(4)] } else { 255 }
  realm = row_of_districts(units, unit, edit rng)
  pens = rng.between(1, realm.law.districts)
  plan = each(scribble(realm, edit rng), scribble(realm, edit rng, 1.0, pens))
  (figures, words) = cards(playable(realm), plan)

  expect figures.size == realm.law.districts
  totals = rules.votes(realm, plan)
  for district, votes in totals {
    (roses, thistles, all) = (votes.roses, votes.thistles, votes.people())
    expect figures[district] == "{roses}●+{thistles}○={all}"
      or figures[district] == "{roses}:{thistles}"
      or (all > 255 and figures[district] == "{all}")
      or (all >= 10_000_000 and figures[district] == "…")
  }

  gaps = totals.map(votes => (votes.people() - units * unit).abs())
  for word in words {
    expect status_words.has(word) or (word.to_int() is some(n) and gaps.has(n))
  }
}

// Returns what the first of nine cards says, if its district lacks 254 of its 255 units.
fn lacking_card(unit: Int) -> (Text, List<Text>) {
  row = "|{unit}:0|{254 * unit}:0{"|{255 * unit}:0".repeat(8)}|"
  realm = Kingdom.parse("districts 9\npeople {255 * unit} to {255 * unit}\n{row}")
  (figures, words) = cards(playable(realm), plan_of("1........."))
  (figures[0], words.filter(word => word != "empty"))
}

test "a card says less as its figures grow, and never cuts one short" {
  expect lacking_card(1) == ("1●+0○=1", ["add", "254"])
  expect lacking_card(1000) == ("1000:0", ["+254000"])
  expect lacking_card(1_000_000) == ("1000000", ["too", "few"])
  expect lacking_card(10_000_000) == ("…", ["too", "few"])
}

test "a parish is erased, the map is cleared, and both are undone" {
  expect after("\r{shift_right}x").0 == plan_of("1.....")
  expect after("\r{shift_right}xc").0 == plan_of("......")
  expect after("\r{shift_right}xcuu").0 == plan_of("11....")
}

test "hints draw the slyest map a district at a time, and can be undone" {
  expect after("\rh").1.contains("draws district 1 from her slyest map: a seat for the Rose.")
  expect after("\rhhh").1.contains("The Rose wins 2 of 3 seats.")
  expect after("\rhhhh").1.contains("nothing to add")
  expect after("\rhu").0 == plan_of("......") and not after("\rhu").1.contains("spymaster")
}

test "the answer to b stays until the map changes, and isn't a change itself" {
  answer = "With these borders, the Rose can win 2 seats."
  expect after(each("\rb", "\r b ", "\r b{down}", "\rhb")).1.contains(answer)
  expect not after("\rb ").1.contains(answer) and not after("\rb u").1.contains(answer)
  expect after("\r b").0 == plan_of("1.....") and after("\r bu").0 == plan_of("......")
  expect after("\rfbf").1.contains("nothing left to do")
}

test "after a stroke and an undo, a hint's words come back, and the answer to b doesn't" {
  (hint, answer) = ("The spymaster draws district 1", "With these borders")
  expect not after("\rhx").1.contains(hint) and not after("\rhb").1.contains(hint)

  text = after(each("\rhxu", "\rhbxu", "\rhbbxu", "\rhxbu", "\rhx ")).1
  expect text.contains(hint) and not text.contains(answer)

  // Only the latest of the hints and the clerks' remarks comes back.
  expect not after(each("\rhhu", "\rhfu")).1.contains(hint)
}

test "the help has the key b, and fits a screen of 80 by 24" {
  text = after("").1
  expect text.contains("By order of the Crown") and text.contains("to the map")
  expect key_guide.all(line => text.contains(line)) and text.contains("b             ask")
  expect after("\r").1.contains("b best") and after("\r").1.contains("q quit")
}

test "the clerks finish a map if it can be finished" {
  expect after("\r{shift_right}f").1.contains("A legal map!")
  expect after("\r{shift_right}fu").0 == plan_of("11....")
  expect after("\r{shift_right}{down} f").1.contains("can't finish")
  expect after("\rff").1.contains("nothing left to do")
}

test "a key for a district that the kingdom doesn't have does nothing" {
  expect after("\r24 ").0 == plan_of("2.....")
}

test "the mouse picks a district, paints by dragging, and erases" {
  (picks_third, painted, erased) = each((true, "33....", ".3...."), (false, "11....", ".1...."))
  var player = Player.new(hamlet_puzzle())
  if picks_third {
    player.mouse(:press(:left), 69, 17)
    player.mouse(:release(:left), 69, 17)
  }

  player.mouse(:press(:left), 36, 5)
  for column in [42, 78] { player.mouse(:drag(:left), column, 5) }
  player.mouse(:release(:left), 78, 5)
  expect player.plan() == plan_of(painted)
  player.mouse(:press(:right), 36, 5)
  expect player.plan() == plan_of(erased)
}

// Drags straight down the middle of the screen, from the last parish in sight as far as a line.
fn Player.drag_down(edit self, button: tui.Button, last: Int) {
  @mouse(:press(button), 39, 15)
  for line in 16..=last { @mouse(:drag(button), 39, line) }
}

test "a drag below a tall map paints and erases nothing that's out of sight" {
  puzzle = playable(model.grid(8, 1, 2))
  var painter = Player.new(puzzle), eraser = Player.new(puzzle)
  painter.drag_down(:left, 19)
  expect painter.plan() == plan_of("....11..") and painter.text.contains("2●+0○=2")

  eraser.press("f")
  eraser.drag_down(:right, 23)
  expect eraser.plan() == plan_of("1111..22")
}

test "a click that slips by a column paints one parish, in a kingdom that's taller than the screen" {
  var player = Player.new(playable(model.grid(9, 2, 2)))
  player.mouse(:press(:left), 36, 14)
  player.mouse(:drag(:left), 37, 14)
  expect player.plan() == plan_of("........1.........")
}

// It's too large for most screens both ways, and no two of its parishes have the same voters.
fn archipelago() -> Kingdom {
  rows = List.filled_by(8, row => {
    List.filled_by(4, island => "|{row + 1}:{island + 3}|").join("~".repeat(25))
  })

  Kingdom.parse("districts 4\npeople 0 to 255\n{rows.join("\n")}")
}

// Returns each parish whose voters can be read on the screen, with their column and line.
fn parishes_in_sight(realm: Kingdom, text: Str) -> List<(Int, Int, Int)> {
  var found = List<(Int, Int, Int)>()
  for number, parish in realm.parishes {
    for line, shown in text.lines() {
      (before, some(_)) = shown.cut_text("{parish.roses}:{parish.thistles}") else continue
      found.push((number, before.char_count(), line))
    }
  }

  found
}

test "the arrows bring the cursor into sight, and the mouse paints just what was aimed at" (
  size: (u8, u8),
  moves: List<Direction>,
  strokes: List<(Bool, u8)>,
) {
  realm = archipelago()
  var player = Player.new(playable(realm), (70 + size.0 % 40, 16 + size.1 % 20))
  for direction in moves.first_items(12) {
    player.press("\x1b[{["A", "B", "D", "C"][Int(direction)]}")
    expect player.text.contains("[ ]")
  }

  targets = parishes_in_sight(realm, player.text)
  var expected = player.plan()
  for (is_drag, choice) in strokes.first_items(6) {
    (parish, column, line) = targets[choice % targets.size]
    player.mouse(if is_drag { :drag(:left) } else { :press(:left) }, column, line)
    expected[parish] = 0
    expect player.plan() == expected
  }
}

const mainland_parish_width = 30

// It's all land, and too large for most screens both ways. No two parishes have the same voters.
fn mainland() -> Kingdom {
  rows = List.filled_by(8, row => {
    List
      .filled_by(4, place => "|{row + 1}000:{place + 1}000".pad_end(mainland_parish_width))
      .join("")
  })

  Kingdom.parse("districts 1\npeople 0 to 255000\n{rows.join("|\n")}|")
}

// Works out from the screen's text which of the mainland's parishes is at a place, if any is. The
// map lies between the heading and the cards.
fn parish_under(realm: Kingdom, text: Str, columns: Int, column: Int, line: Int) -> Int? {
  cards = text.lines().find_where(shown => shown.contains("▶")) else panic("one has the pen")
  if not (0 <= column < columns and 1 <= line < cards) { return none }
  (number, start, top) = parishes_in_sight(realm, text)[0]
  known = realm.parishes[number]

  // A parish's voters are centered between its walls, on the line below its north wall, and each
  // row takes three lines.
  west_wall = start - 1 - (mainland_parish_width - 1 - "1000:1000".size) / 2
  north_wall = top - 1
  realm.parish_at(known.row + (line - north_wall).floor_div(3), known.left + column - west_wall)
}

test "wherever a drag goes, it changes just the parish that's on the screen under the pointer" (
  seed: u32,
) {
  var rng = random.new(seed)
  realm = mainland()
  (columns, lines) = (rng.between(60, 110), rng.between(16, 30))
  button: tui.Button = if rng.chance(0.5) { :left } else { :right }
  var player = Player.new(playable(realm), (columns, lines), focus: rng.below(32))
  if button is :right { player.press("f") }
  for step in 0..12 {
    // It begins on the map, and may go past any side of the screen.
    (act, column, line) = if step == 0 {
      (MouseAction.press(button), 30, 5)
    } else {
      (MouseAction.drag(button), rng.between(-3, columns + 2), rng.between(-1, lines))
    }

    var expected = player.plan(), cursor = player.screen.game.cursor.parish
    if parish_under(realm, player.text, columns, column, line) is some(parish) {
      expected[parish] = if button is :left { 0 } else { none }
      cursor = parish
    }

    player.mouse(act, column, line)
    expect player.plan() == expected and player.screen.game.cursor.parish == cursor
  }
}

test "a drag that's begun changes nothing behind a page" {
  var player = Player.new(hamlet_puzzle())
  player.mouse(:press(:left), 36, 5)
  player.press(each("?", "o"))
  player.mouse(:drag(:left), 42, 8)
  expect player.plan() == plan_of("1.....")
}

test "the help and the odds cut no parish's voters short" (columns: u8, focus: u8) {
  puzzle = playable(mainland())
  text = Player.new(puzzle, (70 + columns % 61, 24), each(Page.all), focus % 32).text
  whole = puzzle.maps.kingdom.parishes.map(parish => "{parish.roses}:{parish.thistles}")
  lines = text.lines().map(line => line.char_list())
  top = lines.find_where(line => line.has('╭')) else panic("a page is open")
  bottom = lines.find_where(line => line.has('╰')) else panic("a page is open")
  (west, east) =
    (lines[top].find('╭') else panic("it's there"), lines[top].find('╮') else panic("so is that"))
  for line in 1..17 {
    var figures = ""
    for column, glyph in lines[line] {
      is_on_page = top <= line <= bottom and west <= column <= east
      figures.push_char(if glyph is '0'..='9' | ':' and not is_on_page { glyph } else { ' ' })
    }

    for word in figures.words() { expect whole.has(word) }
  }
}

test "the middle button scrolls to a parish, and paints nothing" {
  realm = archipelago()
  var player = Player.new(playable(realm))
  expect not player.text.contains("7:6")
  (_, column, line) = parishes_in_sight(realm, player.text).last() else panic("some are in sight")
  player.mouse(:press(:middle), column, line)
  expect player.text.contains("7:6") and player.screen.game.sketch.past.is_empty()
}

test "any play on any screen can be undone to a blank map" (
  seed: u32,
  size: (u8, u8),
  choices: List<u8>,
) {
  puzzle = puzzle_for(model.tiny_kingdom(seed)) else return
  var player = Player.new(puzzle, (size.0 % 100, size.1 % 30))
  for choice in choices.first_items(20) {
    events = player.session.active_events()
    player.session.send_event(events[choice % events.size])
    player.look()
  }

  for _ in 0..player.screen.game.sketch.past.size { player.screen.game.undo() }
  expect player.plan().all(place => place is none)
}
