// What the screen shows, and what each key and click does.
import extra/term_ui as ui
import extra/tui { Event, Key, Run, Style }
import ./cursor { Direction }
import ./game { Game }
import ./kingdom { Kingdom, Law }
import ./picture { Easel, Viewport }
import ./puzzle { Puzzle }
import ./rules { Flaw, Votes }

pub type Page = help | odds

// `page` is what's open in front of the map, and `focus` is the parish that a large map is scrolled
// to. Painting with the mouse leaves that alone, or the map would move from under the pointer.
pub data Screen { game: Game, page: Page? = :help, focus: Int = 0, easel: Easel = Easel.new() }

const arrows: [(Key, Direction); 4] = [(:up, :up), (:down, :down), (:left, :left), (:right, :right)]

pub fn show(puzzle: Puzzle, edit screen: Screen) {
  realm = puzzle.maps.kingdom
  law = realm.law
  heading = "{puzzle.title}: draw {Int(law.districts).with_noun("district")} of {law.fewest} to {law.most} people"
  ui.styled_text(
    [
      Run { text: "{heading}, to favour the ", style: Style { bold: true } },
      Run { text: "Rose ●", style: Style { bold: true, color: picture.rose_color } },
    ],
    wraps: false,
    align: :center,
  )

  map_area(realm, edit screen)
  district_cards(realm, edit screen.game)
  (headline, detail) = screen.game.verdict(puzzle)
  ui.label(headline, style: Style { bold: true }, align: :center)
  ui.label(detail, align: :center)
  ui.label(screen.game.notice(), style: Style { italic: true }, align: :center)
  keys(puzzle, edit screen)
  ui.key_help()

  if screen.page is some(page) { page_dialog(puzzle, page, edit screen) }
}

fn keys(puzzle: Puzzle, edit screen: Screen) {
  realm = puzzle.maps.kingdom
  for (key, direction) in arrows {
    if ui.is_pressed(key) { screen.move(realm, direction) }
    if ui.is_pressed(key, mods: :shift) {
      screen.game.paint()
      screen.move(realm, direction)
      screen.game.paint()
    }
  }

  edit play = screen.game
  for district in 0..realm.law.districts {
    if ui.is_pressed(:char(Char(u8('1') + u8(district)))) { play.pen = district }
  }

  if ui.is_pressed(:char(' '), help: "paint") { play.paint() }
  if ui.is_pressed(:char('x')) or ui.is_pressed(:backspace) { play.erase() }
  if ui.is_pressed(:char('c')) { play.clear() }
  if ui.is_pressed(:char('u'), help: "undo") { play.undo() }
  if ui.is_pressed(:char('h'), help: "hint") { play.take_hint(puzzle) }
  if ui.is_pressed(:char('b'), help: "best") { play.ask_for_best(puzzle) }
  if ui.is_pressed(:char('f'), help: "finish") { play.finish(puzzle) }
  if ui.is_pressed(:char('o'), help: "odds") { screen.page = :odds }
  if ui.is_pressed(:char('?'), help: "help") { screen.page = :help }
  if ui.is_pressed(:char('q'), help: "quit") { ui.quit() }
}

fn Screen.move(edit self, realm: Kingdom, direction: Direction) {
  @game.move(realm, direction)
  @focus = @game.cursor.parish
}

fn map_area(realm: Kingdom, edit screen: Screen) {
  ui.with_size((columns, lines) => {
    sides = screen.page.map(_ => page_sides(columns))
    viewport = Viewport.of(realm, screen.focus, columns, lines, sides)
    ui.on_event(event => handle_mouse(event, realm, viewport, edit screen))
    ui.canvas((edit frame) => {
      screen.easel.draw(
        edit frame,
        viewport,
        realm,
        screen.game.sketch.plan,
        screen.game.cursor.parish,
      )
    })
  })
}

fn handle_mouse(event: Event, realm: Kingdom, viewport: Viewport, edit screen: Screen) -> Bool {
  :mouse(mouse) = event else return false
  (:press(button) | :drag(button)) = mouse.act else return false

  // A drag that began before a page was opened still comes here.
  if screen.page is not none { return true }
  if viewport.parish_at(realm, mouse.column, mouse.row) is some(parish) {
    screen.game.point_at(realm, parish)
    if button is :left { screen.game.paint() }
    if button is :right { screen.game.erase() }
    if button is :middle { screen.focus = parish }
  }

  true
}

fn district_cards(realm: Kingdom, edit play: Game) {
  totals = rules.votes(realm, play.sketch.plan)
  flaws = rules.flaws(realm, play.sketch.plan)
  ui.row(() => {
    for district in 0..realm.law.districts {
      votes = totals[district]
      ui.column(width: :fill, () => {
        name = if district == play.pen { "▶ {district + 1} ◀" } else { "{district + 1}" }
        ui.row(
          style: picture.district_style(district),
          () => ui.label(name, align: :center, width: :fill),
        )
        card_line(figures(votes), Style {})
        (wordings, style) = status(realm.law, votes, flaws[district])
        card_line(wordings, style)
        if ui.is_clicked() { play.pen = district }
      })
    }
  })
}

// Shows the first wording that leaves a gap before the next card, or else the last. That may be cut
// short, so it mustn't have a figure in it.
fn card_line(wordings: [Text], style: Style) {
  ui.with_size(height: :fixed(1), (columns, _) => {
    text =
      wordings.first_where(text => text.char_count() < columns) else wordings[wordings.size - 1]
    ui.label(text, style: style, align: :center)
  })
}

fn figures(votes: Votes) -> List<Text> {
  (roses, thistles, people) = (votes.roses, votes.thistles, votes.people())
  ["{roses}●+{thistles}○={people}", "{roses}:{thistles}", "{people}", "…"]
}

// Says what a district lacks, or else who wins it.
fn status(law: Law, votes: Votes, flaw: Flaw?) -> (List<Text>, Style) {
  warning = Style { color: :yellow }
  (excess, lack) = (votes.people() - law.most, law.fewest - votes.people())
  match flaw {
    some(:empty) => (["empty"], Style { dim: true })
    some(:in_pieces) => (["split"], warning)
    some(:too_large) => (["{excess} over", "too big"], warning)
    some(:too_small) => (["needs {lack}", "add {lack}", "+{lack}", "too few"], warning)
    none if votes.outcome() is :rose => (["ROSE"], Style { color: picture.rose_color, bold: true })
    none => ([votes.outcome().word], Style {})
  }
}

const key_guide = [
  "arrows        move            numbers  pick a district",
  "space, click  paint           x        erase (or right-click)",
  "shift-arrows  paint a trail   u, c     undo, clear the map",
  "h             take a hint     f        finish the map by lot",
  "b             ask for the most seats that your borders allow",
]

const page_width = 68

// Returns the columns at which a page begins and ends. It's a dialog, so it's in the middle of the
// screen.
fn page_sides(columns: Size) -> [Int; 2] {
  margin = (columns - page_width) / 2
  [margin, margin + page_width]
}

fn page_dialog(puzzle: Puzzle, page: Page, edit screen: Screen) {
  title = match page {
    :help => "By order of the Crown"
    :odds => "What chance would do"
  }

  ui.dialog(page.name, title, width: :fixed(page_width), gap: 1, () => {
    match page {
      :help => {
        ui.text(commission(puzzle))
        ui.column(() => for line in key_guide { ui.label(line) })
      }
      :odds => ui.column(() => for line in puzzle.survey.chart() { ui.label(line) })
    }

    if ui.is_pressed(:enter, help: "to the map")
        or ui.is_pressed(:escape)
        or ui.is_pressed(:char(' ')) {
      screen.page = none
    }

    if ui.is_pressed(:char('q'), help: "quit") { ui.quit() }
    ui.key_help()
  })
}

fn commission(puzzle: Puzzle) -> Text {
  realm = puzzle.maps.kingdom
  """
    Mapmaker! Of our {realm.people()} subjects, {realm.roses()} back the Rose ● and the rest the Thistle ○. Win the Rose all the seats that you can.

    Put each parish in a district. A district must be in one piece and have {realm.law.fewest} to {realm.law.most} people, and its seat goes to the side with more of them.

    Our clerks have counted {puzzle.maps.total().with_noun("legal map")}. The fewer of those that do as well as yours, the slyer you are.
    """
}
