import ./model { plan_of }

fn drawn(realm: Kingdom, plan: Plan, cursor: Int, columns: Size, lines: Size) -> Text {
  var frame = Frame.new((columns, lines))
  draw(edit frame, Viewport.of(realm, cursor, columns, lines), realm, plan, cursor)
  frame.text()
}

test "a district has a bold outline, and a crowded parish has figures in place of dots" {
  realm = Kingdom.parse("districts 2\npeople 1 to 9\n|2:1  |0:1  |\n|1:0|7:2|0:2|")
  expect drawn(realm, plan_of("112.."), 2, 13, 7).lines() == [
    "┏━━━━━━━━━━━┓",
    "┃ ●●○ │  ○  ┃",
    "┃  1  │  1  ┃",
    "┣━━━┳━━━━━━━┛",
    "┃ ● ┃7:2│○○ │",
    "┃[2]┃   │   │",
    "┗━━━┛───┴───┘",
  ]
}

test "a large kingdom scrolls to the cursor, and a click there finds its parish" (cursor: u8) {
  realm = model.grid(16, 16, 2)
  lines = drawn(realm, List<District?>.filled(256, none), cursor, 20, 8).lines()
  line = lines.find_where(text => text.contains("[ ]")) else panic("the cursor isn't shown")
  column = lines[line].cut('[').0.char_count()
  expect Viewport.of(realm, cursor, 20, 8).parish_at(realm, column, line) == Int(cursor)
}

test "an easel draws what's asked for, whatever it drew last" (requests: List<(Bool, Bool, Bool)>) {
  realm = model.grid(2, 3, 2)
  var easel = Easel.new()
  for (is_painted, is_moved, is_wide) in requests.first_items(8) {
    (plan, cursor) = (plan_of(if is_painted { "11.2.." } else { "......" }), Int(is_moved))
    var frame = Frame.new((if is_wide { 15 } else { 14 }, 7))
    var expected = Frame.new((frame.columns, 7))
    view = Viewport { column: 0, line: 0, columns: frame.columns, lines: 7 }
    easel.draw(edit frame, view, realm, plan, cursor)
    draw(edit expected, view, realm, plan, cursor)
    expect frame.runs() == expected.runs()
  }
}
