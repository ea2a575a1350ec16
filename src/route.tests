test "a slot is used again once its parish has left" {
  route = along(4, [(0, 1), (1, 2), (2, 3)]) else panic("a line fits")
  expect route.steps == [
    Step { border: (0, 1), slots: (0, 1), entering: 0b11, leaving: 0b01 },
    Step { border: (1, 2), slots: (1, 0), entering: 0b01, leaving: 0b10 },
    Step { border: (2, 3), slots: (0, 1), entering: 0b10, leaving: 0b11 },
  ]
}

test "a stage ends where a parish enters, or when it's full" {
  hub = List.filled_by(7, spoke => (spoke, 7))
  route = along(8, List.filled_by(6, spoke => (spoke, spoke + 1)) + hub) else panic("eight fit")
  expect stages(route.steps).map(stage => stage.steps.size) == [1, 1, 1, 1, 1, 1, 6, 1]
}
