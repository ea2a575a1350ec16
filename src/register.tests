test "the reduced diagram is refused before its numbers reach 2^32" {
  register = Register { entries: [Entry {}, Entry {}], stored: [] }
  var memory = Budget.new(1 << 40)
  expect register.make_room((1 << 32) - 3, edit memory) succeeds
  expect register.make_room((1 << 32) - 2, edit memory) fails Refusal.too_many_nodes
}
