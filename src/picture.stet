// Draws a map. A column of the kingdom's drawing is a column of the screen, and a row of parishes
// takes a line of wall and two lines inside it. Color is never the only sign of anything.
import extra/tui { Color, Frame, Style }
import ./kingdom { Kingdom, Parish }
import ./rules { District, Plan }

const lines_per_row = 3

pub const rose_color: Color = :numbered(205)
const district_colors: [u8; 9] = [24, 22, 94, 54, 30, 58, 52, 239, 60]

pub fn district_style(district: District?) -> Style {
  number = district else return Style {}
  Style { color: :numbered(255), background: :numbered(district_colors[number]) }
}

// The column and line of the kingdom that are at the top left of the frame, and the frame's size.
// `page_sides` are the frame's columns at which an open page begins and ends.
pub data Viewport {
  column: Int,
  line: Int,
  columns: Size,
  lines: Size,
  page_sides: [Int; 2]? = none,
}

// Centers a kingdom that fits in the frame. A larger one is scrolled to show the parish `focus`.
pub fn Viewport.of(
  realm: Kingdom,
  focus: Int,
  columns: Size,
  lines: Size,
  page_sides: [Int; 2]? = none,
) -> Viewport {
  parish = realm.parishes[focus]
  width = 1 + (realm.parishes.map(each => each.right).max() else 0)
  centered = scroll(width, columns, (parish.left + parish.right) / 2)
  Voters { start, end, .. } = Voters.of(parish)
  Viewport {
    column: if end - start <= columns { centered.clamp(end - columns, start) } else { centered },
    line: scroll(height(realm), lines, parish.row * lines_per_row + 2),
    columns,
    lines,
    page_sides,
  }
}

pub fn height(realm: Kingdom) -> Size { realm.rows() * lines_per_row + 1 }

fn scroll(content: Int, room: Int, focus: Int) -> Int {
  if content <= room { (content - room) / 2 } else { (focus - room / 2).clamp(0, content - room) }
}

// Returns the parish that's drawn at a place in the frame. Its north and west walls count as its
// own. Nothing is drawn outside the frame, where a drag may go.
pub fn Viewport.parish_at(self, realm: Kingdom, column: Int, line: Int) -> Int? {
  if not (0 <= column < @columns and 0 <= line < @lines) { return none }
  realm.parish_at((@line + line).floor_div(lines_per_row), @column + column)
}

// Whether some of these voters are past a side of the frame, or run under a side of a page.
fn Viewport.cuts(self, voters: Voters) -> Bool {
  (start, end) = (voters.start - @column, voters.end - @column)
  if start == end { return false }
  if start < 0 or end > @columns { return true }
  @page_sides is some(sides) and sides.any(side => start < side < end)
}

pub fn draw(edit frame: Frame, view: Viewport, realm: Kingdom, plan: Plan, cursor: Int) {
  for line in 0..frame.rows {
    // Cells that have one style are put together.
    var start = 0, run = "", run_style = Style {}
    for column in 0..frame.columns {
      (glyph, style) = ground(realm, plan, view.column + column, view.line + line)
      if style != run_style {
        frame.put(start, line, run, run_style)
        run.clear()
        (start, run_style) = (column, style)
      }

      run.push_char(glyph)
    }

    frame.put(start, line, run, run_style)
  }

  for number, parish in realm.parishes {
    draw_parish(edit frame, view, parish, plan[number], number == cursor)
  }
}

// The last picture that was drawn, and all that it depended on apart from the kingdom.
pub type Easel { subject: (Viewport, Plan, Int)? = none, frame: Frame = Frame.new((0, 0)) }

pub fn Easel.new() -> Easel { Easel {} }

// Draws as `draw` does. The screen is drawn twice for each key, and most keys don't change the map.
pub fn Easel.draw(
  edit self,
  edit frame: Frame,
  view: Viewport,
  realm: Kingdom,
  plan: Plan,
  cursor: Int,
) {
  if @subject != (view, plan, cursor) {
    (@subject, @frame) = ((view, plan, cursor), Frame.new((view.columns, view.lines)))
    draw(edit @frame, view, realm, plan, cursor)
  }

  frame.put_frame(0, 0, @frame)
}

// What stands between two tiles, from the faintest to the boldest.
table Wall | glyphs: Str {
  open     | "                "
  parish   | " ╵╷│╴┘┐┤╶└┌├─┴┬┼"
  district | " ╹╻┃╸┛┓┫╺┗┏┣━┻┳╋"
}

const wall_glyphs = Wall.all.map(kind => kind.glyphs.char_list())

fn district_of(plan: Plan, tile: Int?) -> District? { plan[try tile] }

fn wall(plan: Plan, a: Int?, b: Int?) -> Wall {
  if a == b { return :open }
  if district_of(plan, a) == district_of(plan, b) { :parish } else { :district }
}

// Returns the wall, land or water at one place. It looks at the four tiles that meet there, and
// draws the boldest of the walls between them.
fn ground(realm: Kingdom, plan: Plan, column: Int, line: Int) -> (Char, Style) {
  (above, below) = ((line - 1).floor_div(lines_per_row), line.floor_div(lines_per_row))
  (north_west, north_east) = (realm.parish_at(above, column - 1), realm.parish_at(above, column))
  (south_west, south_east) = (realm.parish_at(below, column - 1), realm.parish_at(below, column))
  arms = [
    wall(plan, north_west, north_east),
    wall(plan, south_west, south_east),
    wall(plan, north_west, south_west),
    wall(plan, north_east, south_east),
  ]

  var boldest = Wall.open, shape = 0
  for arm in arms {
    if Int(arm) > Int(boldest) { boldest = arm }
  }

  for bit, arm in arms { shape |= Int(arm == boldest) << bit }
  glyph = wall_glyphs[Int(boldest)][shape]
  land = district_style(district_of(plan, south_east))
  match boldest {
    :district => (glyph, Style { bold: true })
    :parish => (glyph, Style { ..land, color: :numbered(244) })
    :open if south_east is not none => (glyph, land)
    :open =>
      (if (column + 3 * line) % 7 == 0 { '~' } else { ' ' }, Style { color: :blue, dim: true })
  }
}

// How a parish's voters are written, from the kingdom's column `start` up to `end`.
data Voters { roses: Text, thistles: Text, start: Int, end: Int }

fn Voters.of(parish: Parish) -> Voters {
  room = parish.right - parish.left - 1
  (roses, thistles) = if parish.people() <= room {
    ("●".repeat(parish.roses), "○".repeat(parish.thistles))
  } else {
    ("{parish.roses}", ":{parish.thistles}")
  }

  width = roses.char_count() + thistles.char_count()
  start = parish.left + 1 + (room - width) / 2
  Voters { roses, thistles, start, end: start + width }
}

// Writes a parish's voters on its first line, and its district on the second.
fn draw_parish(
  edit frame: Frame,
  view: Viewport,
  parish: Parish,
  district: District?,
  has_cursor: Bool,
) {
  room = parish.right - parish.left - 1
  left = parish.left + 1 - view.column
  top = parish.row * lines_per_row + 1 - view.line
  style = district_style(district)
  middle = left + (room - 1) / 2
  voters = Voters.of(parish)
  if view.cuts(voters) {
    nearest = max(min(middle, view.columns - 1), 0)
    if left <= nearest < left + room { frame.put(nearest, top, "…", style) }
  } else {
    start = voters.start - view.column
    frame.put(start, top, voters.roses, Style { ..style, color: rose_color })
    frame.put(start + voters.roses.char_count(), top, voters.thistles, style)
  }

  name = if district is some(number) { "{number + 1}" } else { " " }
  if has_cursor {
    frame.put(middle - 1, top + 1, "[{name}]", Style { ..style, reverse: true, bold: true })
  } else {
    frame.put(middle, top + 1, name, style)
  }
}
