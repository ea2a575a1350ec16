import random
import ./model { plan_of }

fn drawn(realm: Kingdom, plan: Plan, cursor: Int, columns: Size, lines: Size) -> Text {
  var frame = Frame.new((columns, lines))
  draw(edit frame, Viewport.of(realm, cursor, columns, lines), realm, plan, cursor)
  frame.text()
}

test "a district has a bold outline, and a crowded parish has figures in place of dots" {
  realm = Kingdom.parse("districts 2\npeople 1 to 9\n|2:1  |0:1  |\n|1:0|7:2|0:2|")
  expect drawn(realm, plan_of("112.."), 2, 13, 7).lines() == [
    "┏━━━━━━━━━━━┓",
    "┃ ●●○ │  ○  ┃",
    "┃  1  │  1  ┃",
    "┣━━━┳━━━━━━━┛",
    "┃ ● ┃7:2│○○ │",
    "┃[2]┃   │   │",
    "┗━━━┛───┴───┘",
  ]
}

test "a large kingdom scrolls to the cursor, and a click there finds its parish" (cursor: u8) {
  realm = model.grid(16, 16, 2)
  lines = drawn(realm, List<District?>.filled(256, none), cursor, 20, 8).lines()
  line = lines.find_where(text => text.contains("[ ]")) else panic("the cursor isn't shown")
  column = lines[line].cut('[').0.char_count()
  expect Viewport.of(realm, cursor, 20, 8).parish_at(realm, column, line) == Int(cursor)
}

// Returns rows of parishes of many widths, whose voters are dots, figures or nobody.
fn motley_kingdom(edit rng: random.Rng) -> Kingdom {
  var rows = ""
  for _ in 0..rng.between(1, 4) {
    rows += " ".repeat(rng.below(5))
    for _ in 0..rng.between(1, 6) {
      scale = [1, 1, 1000][rng.below(3)]
      rows += "|{scale * rng.below(5)}:{scale * rng.below(5)}".pad_end(rng.between(4, 16))
    }

    rows += "|\n"
  }

  Kingdom.parse("districts 1\npeople 0 to 0\n{rows}")
}

// Returns what's written on a parish's first line, or none if that's out of sight.
fn voters_seen(realm: Kingdom, view: Viewport, parish: Parish) -> Text? {
  var frame = Frame.new((view.columns, view.lines))
  draw(edit frame, view, realm, realm.parishes.map(_ => rules.District.of(0)), 0)
  line = (try frame.text().lines().get(3 * parish.row + 1 - view.line)).char_list()
  (from, to) = (parish.left + 1 - view.column, parish.right - view.column)
  if max(from, 0) >= min(to, view.columns) { return none }

  var seen = ""
  for column in from..to {
    if line.get(column) is some(glyph) and glyph != ' ' { seen.push_char(glyph) }
  }

  seen
}

test "on any screen, a parish shows all of its voters or an ellipsis, and the focus shows all" (
  seed: u32,
) {
  var rng = random.new(seed)
  realm = motley_kingdom(edit rng)
  focus = rng.below(realm.parishes.size)
  whole = Viewport { column: 0, line: 0, columns: 100, lines: 13 }
  voters = realm.parishes.map(parish => voters_seen(realm, whole, parish) else panic("all fit"))
  for columns in [voters[focus].char_count(), rng.between(1, 12), rng.between(1, 60)] {
    view = Viewport.of(realm, focus, max(columns, 1), rng.between(2, 10))
    if voters[focus].char_count() <= columns {
      expect voters_seen(realm, view, realm.parishes[focus]) == voters[focus]
    }

    for number, parish in realm.parishes {
      seen = voters_seen(realm, view, parish) else continue
      (roses, thistles) = (parish.roses, parish.thistles)
      is_clear = view.column <= parish.left + 1 and parish.right <= view.column + view.columns
      expect seen == "{roses}:{thistles}"
        or seen == "●".repeat(roses) + "○".repeat(thistles)
        or (seen == "…" and not is_clear)
    }
  }
}

test "an easel draws what's asked for, whatever it drew last" (requests: List<(Bool, Bool, Bool)>) {
  realm = model.grid(2, 3, 2)
  var easel = Easel.new()
  for (is_painted, is_moved, is_wide) in requests.first_items(8) {
    (plan, cursor) = (plan_of(if is_painted { "11.2.." } else { "......" }), Int(is_moved))
    var frame = Frame.new((if is_wide { 15 } else { 14 }, 7))
    var expected = Frame.new((frame.columns, 7))
    view = Viewport { column: 0, line: 0, columns: frame.columns, lines: 7 }
    easel.draw(edit frame, view, realm, plan, cursor)
    draw(edit expected, view, realm, plan, cursor)
    expect frame.runs() == expected.runs()
  }
}
