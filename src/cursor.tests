import ./model

const lakeland = "districts 1\npeople 0 to 9\n|1:0|1:0|1:0|\n|1:0        |\n|~|\n|1:0|~~~|1:0|"

fn parish_after(start: Int, moves: [Direction]) -> Int {
  realm = Kingdom.parse(lakeland)
  var cursor = Cursor.on(realm, start)
  for direction in moves { cursor = cursor.moved(realm, direction) }
  cursor.parish
}

test "it stops at the coast, and crosses a lake" {
  expect parish_after(0, [:up, :left]) == 0
  expect parish_after(0, [:right, :right, :right]) == 2
  expect parish_after(4, [:right]) == 5
}

test "it keeps its column through a wide parish" {
  expect parish_after(2, [:down, :down]) == 5
  expect parish_after(0, [:down, :up]) == 0
}

test "the arrows reach every parish" (seed: u32) {
  realm = model.tiny_kingdom(seed)
  var reached: List<Cursor> = [Cursor.on(realm, 0)], next = 0
  while next < reached.size {
    for direction in Direction.all { reached.push_unique(reached[next].moved(realm, direction)) }
    next += 1
  }

  expect Set.of(reached.map(cursor => cursor.parish)).size == realm.parishes.size
}
