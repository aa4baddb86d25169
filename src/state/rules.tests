// These tests break each rule on purpose, which the commands never do.

// Returns the rule that refuses this edit, when the group "a" is at version 1 with the shot "a1".
fn rule_broken_by(make_edit: fn(edit State) fails Rejection) -> Text? {
  var before = State {}
  _ = before.add_shots("a", ["a1"])
  _ = before.trim_look("a", 0, trim_of(:set, 2.0), Moment.epoch())

  var after = copy before, tx = saved_state.fake_tx("", Moment.epoch())
  make_edit(edit after)
  saved_state.run_rules(before, after, edit tx)
  tx.broken_rule.map(rule => "{rule.text()}")
}

fn is_allowed(make_edit: fn(edit State) fails Rejection) -> Bool {
  rule_broken_by(make_edit) is none
}

test "a version can't skip, go back or be reused" {
  expect is_allowed(state => nudge(edit state, 1))

  rule = "a version never skips, goes back or is reused"
  expect rule_broken_by(state => for seen in 1..3 { nudge(edit state, seen) }) == rule
  expect rule_broken_by(state => state.groups.put("a", Group.new())) == rule
  expect rule_broken_by(state => state.groups.remove("a")) == rule
  expect rule_broken_by(state => {
    var other = Group.new()
    other.trim_look(0, trim_of(:set, 3.0))
    state.groups.put("a", other)
  }) == rule
}

test "a trim can't be left out of the log, or taken out of it" {
  expect not is_allowed(state => {
    nudge(edit state, 1)
    state.session_log.remove(("a", 2))
  })

  expect not is_allowed(state => state.session_log.remove(("a", 1)))
}

fn balance(edit state: State) {
  _ = state.balance_shots("a", 1, [0.5; 7], ["a1"], Moment.epoch())
}

test "a balance can't change without a version of its own, or for another group's shot" {
  expect is_allowed(state => balance(edit state))

  rule = "only a BALANCE or a RENAME changes a balance"
  expect rule_broken_by(state => state.balances.put(("a", "a1"), Balance.neutral())) == rule
  expect rule_broken_by(state => {
    nudge(edit state, 1)
    state.balances.put(("a", "a1"), Balance.neutral())
  }) == rule

  expect rule_broken_by(state => {
    balance(edit state)
    state.balances.put(("a", "gone"), Balance.neutral())
  }) == rule
}

test "a new name can only get the balance of a shot that leaves" {
  expect is_allowed(state => _ = state.rename_shot("a1", "a2"))

  rule = "only a BALANCE or a RENAME changes a balance"
  expect rule_broken_by(state => {
    _ = state.rename_shot("a1", "a2")
    state.balances.put(("a", "a2"), Balance.from_numbers([0.5; 7]) else panic("it's in range"))
  }) == rule

  expect rule_broken_by(state => {
    _ = state.add_shots("a", ["a2"])
    state.balances.put(("a", "a2"), Balance.neutral())
  }) == rule
}

test "a shot can't be added or moved to a group that doesn't exist" {
  expect is_allowed(state => _ = state.add_shots("b", ["b1"]))
  expect rule_broken_by(state => state.shots.put(each("a1", "a2"), Shot { group: "b" }))
    == "a shot is only put in a group that exists"
}

test "a shot can't join or leave a group without its subscribers hearing" {
  expect is_allowed(state => _ = state.add_shots("a", ["a1", "a2"]))
  expect is_allowed(state => state.remove_shot("a1", :noted))

  rule = "a shot that joins or leaves raises the revision"
  expect rule_broken_by(state => state.shots.put("a2", Shot { group: "a" })) == rule
  expect rule_broken_by(state => state.shots.remove("a1")) == rule
  expect rule_broken_by(state => {
    _ = state.add_shots("b", ["b1"])
    state.shots.put("a1", Shot { group: "b" })
  }) == rule
}

test "a shot can't leave a group without being remembered" {
  expect rule_broken_by(state => {
    state.remove_shot("a1", :noted)
    state.departures.remove(("a", "a1"))
  }) == "a shot that leaves a group is remembered"
}

test "a revision can't go back, even if the look and the version stay" {
  expect rule_broken_by(state => {
    var other = Group.new()
    other.trim_look(0, trim_of(:set, 2.0))
    state.groups.put("a", other)
  }) == "each edit of a group raises its revision"
}
