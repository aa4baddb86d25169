test "a shot that left is remembered in just its own group, until that's trimmed" {
  var state = State {}
  _ = state.add_shots("a", ["a1", "a2"])
  state.remove_shot("a2", :noted)
  _ = state.add_shots("b", ["b1"])
  _ = state.trim_look("b", 0, trim_of(:set, 2.0), Moment.epoch())
  expect state.may_have_shown("a", "a1") and state.may_have_shown("a", "a2")
  expect not state.may_have_shown("a", "b1") and not state.may_have_shown("b", "a2")

  if each(false, true) {
    nudge(edit state, 0)
  } else {
    _ = state.balance_shots("a", 0, [0.5; 7], ["a1"], Moment.epoch())
  }

  expect state.may_have_shown("a", "a1") and not state.may_have_shown("a", "a2")
}

test "once a shot has left unnoted, only a rename that can't clash is accepted until a trim" {
  var state = State {}
  _ = state.add_shots("a", ["a1", "a2", "a3"])
  _ = state.balance_shots("a", 0, [0.5; 7], ["a1"], Moment.epoch())
  state.remove_shot("a2", :unnoted)
  expect state.departures.size() == 0

  expect state.rename_shot("a1", "a2") fails Rejection.recently_used("a2", "a")
  expect state.rename_shot("a3", "a4") == 1
  nudge(edit state, 1)
  expect state.rename_shot("a1", "a2") == 2
}
