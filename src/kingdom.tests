const lakeland = "districts 2\npeople 4 to 6\n|2:0  |0:1|1:2|\n  |1:1|~~~|0:2  |\n"

fn with_rows(rows: Str) -> Kingdom { Kingdom.parse("districts 1\npeople 0 to 9\n{rows}") }

test "a drawing gives the law and the voters" {
  kingdom = Kingdom.parse(lakeland)
  expect kingdom.law == Law { districts: 2, fewest: 4, most: 6 }
  expect kingdom.parishes.map(parish => parish.people()) == [2, 1, 3, 2, 2]
  expect kingdom.people() == 10 and kingdom.roses() == 4
  expect kingdom.parish_at(1, 2) == 3 and kingdom.parish_at(1, 6) is none
}

test "the unit is the largest that divides the voters, whatever the law" {
  (most, rows, unit) = each(
    (6000, "|2000:1000|0:2000|", 1000),
    (1777, "|500:0|0:0|0:750|", 250),
    (6000, "|2000:1000|1999:1|", 1),
    (256, "|200:0|0:200|", 200),
    (255, "|200:0|0:200|", 200),
    (6000, "|200:0|0:55|", 5),
    (6000, "|0:0|", 1),
    (6000, "|4294967295:4294967295|", 4294967295),
  )
  expect Kingdom.parse("districts 1\npeople 0 to {most}\n{rows}").unit == unit
}

test "parishes border each other along a wall, but not at a corner or over water" {
  expect Kingdom.parse(lakeland).borders.sorted() == [(0, 1), (0, 3), (1, 2), (2, 4)]
  expect with_rows("|1:0|1:0|\n|1:0|1:0|").borders.sorted() == [(0, 1), (0, 2), (1, 3), (2, 3)]
  expect with_rows("|1:0|1:0|\n   |1:0|").borders.sorted() == [(0, 1), (0, 2), (1, 2)]
  expect with_rows("|1:0|\n|~~~|\n|1:0|").borders.is_empty()
}

test "a kingdom is drawn as it was read" {
  expect Kingdom.parse(lakeland).drawing() == lakeland
  expect with_rows("|1:0|\n|~|\n |0:0||1:1|").drawing().ends_with("\n|1:0|\n|~|\n |0:0||1:1|\n")
}

test "comments, blank lines and CR LF are passed over" {
  expect with_rows("\r\n# | a note\r\n| 1:0 |  # another\r\n").parishes
    == [Parish { row: 0, left: 0, right: 6, roses: 1, thistles: 0 }]
}

test "a mistake is reported with its line" {
  expect with_rows("hello") fails ParseError { mistake: :unknown_line, line: some(3) }
  expect with_rows(each("districts 2", "people 1 to 2")) fails ParseError { mistake: :repeated, .. }
  expect with_rows(each("|", "|1:0", "1:0|", "\t|1:0|")) fails ParseError { mistake: :bad_row, .. }
  expect with_rows(
    each("|1|", "|1:|", "|-1:2|", "|1:2:3|", "|4294967296:0|", "|é|")
  ) fails ParseError { mistake: :bad_parish, .. }
}

test "the law has to be whole and sensible" {
  expect Kingdom.parse("districts {each(0, 10)}") fails ParseError { mistake: :bad_districts, .. }
  expect Kingdom.parse("people 3 to 2") fails ParseError { mistake: :bad_people, .. }
  expect Kingdom.parse("") fails ParseError { mistake: :no_districts, .. }
  expect Kingdom.parse("districts 2") fails ParseError { mistake: :no_people, .. }
  expect with_rows("|~|") fails ParseError { mistake: :no_parishes, .. }
}

test "a damaged drawing is refused, or else reads back from its own drawing" (at: u8, byte: u8) {
  var bytes = copy lakeland.bytes
  bytes[at % bytes.size] = byte
  kingdom = Kingdom.parse(bytes.utf8_lossy()) catch _ { return }
  expect Kingdom.parse(kingdom.drawing()) == kingdom
}
