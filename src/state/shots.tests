test "there's room for 10,000 groups, and an empty one still counts" {
  var state = State {}
  for i in 0..10_000 { state.groups.put("g{i}", Group.new()) }
  expect state.add_shots("extra", ["s"]) fails Rejection.full
  state.groups.remove("g0")
  expect state.add_shots("extra", ["s"]) == 0
  expect state.add_shots("g1", ["t"]) == 0
}
