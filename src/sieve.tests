// Two pieces that are 3 people from each other. Each can gain 3 people, 4, or none.
fn sifted(first: u8, second: u8, is_apart: Bool, districts: Int = 7, beyond: Int = 70) -> [u8; 3]? {
  var gaps = outlook.no_gaps
  (gaps[0][1], gaps[1][0]) = (3, 3)
  sieve = try Sieve.plan(
    Shape { together: 0x02_01, districts_left: districts },
    Outlook { gaps, gains: [0b11001; slot_count] },
    Headcount { arriving: 0, beyond, fewest: 13, most: 17 },
  )

  var rows = [[first; block_size], [second; block_size], [u8(Int(is_apart)); block_size]]
  var broken: Row = [0; block_size]
  sieve.apply(edit rows, edit broken)
  if broken[0] == 0 { [rows[0][0], rows[1][0], rows[2][0]] } else { none }
}

test "pieces that can just be joined are left as they are" {
  expect sifted(10, 4, false, beyond: 80) == [10, 4, 0]
}

test "pieces that are too large to join are flagged" {
  expect sifted(9, 9, false, beyond: 80) == [9, 9, 1]
}

test "populations that need the same gains are made equal" {
  expect sifted(each(15, 16, 17), each(10, 11, 12), true) == [17, 12, 1]
  expect sifted(13, 14, true) == [13, 14, 1]
}

test "a piece that's alone is dropped if no gain makes it legal" {
  expect sifted(8, 13, true) is none
}

test "a piece that's alone can't give its spare people to another district" {
  expect sifted(17, 13, true, beyond: 65) is not none
  expect sifted(17, 13, true, beyond: 64) is none
}

test "a state is dropped if there's no room for the people beyond" {
  expect sifted(17, 13, true, beyond: 89) is not none
  expect sifted(17, 13, true, beyond: 90) is none
}

test "pieces that are alone need a district each" {
  expect sifted(5, 5, false, districts: 1, beyond: 4) is not none
  expect sifted(2, 2, true, districts: 1, beyond: 13) is none
}
