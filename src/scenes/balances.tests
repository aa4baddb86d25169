// Matching shots' cameras with BALANCE, and reading their balances with SHOW.
import tasks
import server/scenarios { send_sigterm, start }
import ./helpers {
  exported_shots, neutral, neutral_balance, nudge_red, receive, send, set_up_three_cameras,
  subscribe_to_sc12, update, values, with_server,
}

with scenarios

test "a balance reaches just the shots that it names, and stays through a later trim" {
  with_server(() => {
    expect send("dit", "ADD sc12 12A 12B 12C") == "OK 0"
    expect send("ann", "SET sc12 0 1.2 1 0.8 0.01 0 -0.02 1 1 1.1 1.5") == "OK 1"
    expect send("monitor", "SUBSCRIBE sc12").starts_with("OK\n")

    expect send("ann", "BALANCE sc12 1 1.1 1 0.95 0.02 0 -0.01 0.9 12C 12B 12C") == "OK 2"
    expect receive("monitor").lines() == [
      "UPDATE sc12 2 3",
      "12A sc12 2 {values("1.2 1 0.8 0.01 0 -0.02 1 1 1.1 1.5")}",
      "12B sc12 2 {values("1.32 1 0.76 0.034 0 -0.028 1 1 1.1 1.35")}",
      "12C sc12 2 {values("1.32 1 0.76 0.034 0 -0.028 1 1 1.1 1.35")}",
    ]

    expect send("bo", nudge_red("sc12", 1, "0.3")) == "ERR stale 2"
    expect send("bo", nudge_red("sc12", 2, "0.3")) == "OK 3"
    plain = values("1.5 1 0.8 0.01 0 -0.02 1 1 1.1 1.5")
    matched = values("1.65 1 0.76 0.04 0 -0.028 1 1 1.1 1.35")
    expect send("bo", "GET 12A 12B") == "OK 2\n12A sc12 3 {plain}\n12B sc12 3 {matched}"
    expect exported_shots() == ["12A {plain}", "12B {matched}", "12C {matched}"]
  })
}

test "a BALANCE gets the first refusal that applies, and changes nothing" {
  with_server(() => {
    set_up_three_cameras()
    expect send("dit", "ADD sc13 13A") == "OK 0"
    expect send("monitor", "SUBSCRIBE sc12").starts_with("OK\nUPDATE sc12 3 3\n")
    reads = "GET 12A 12B 12C 13A\nSHOW sc12\nLOG sc12 0"
    before = send("post", reads)

    refusals: List<(Text, Text)> = [
      ("sc99 0 1 1 1 0 0 0 1 12A", "no_group sc99"),
      ("sc12 2 11 1 1 0 0 0 1 99Z", "stale 3"),
      ("sc12 4 2 1 1 0 0 0 1 12A", "stale 3"),
      ("sc12 3 11 1 1 0 0 0 1 12A 13A 99Z", "taken 13A sc13"),
      ("sc12 3 2 1 1 0 0 0 1 12A 99Z 13A", "no_shot 99Z"),
      ("sc12 3 1 1 1 0 -1.000001 0 1 12A", "range"),
      ("sc12 3 1 1 1 0 0 0 1", "args"),
      ("sc12 3 1 1 1 0 0 0 1{" 12A".repeat(101)}", "args"),
    ]
    for (arguments, reason) in refusals {
      expect send("ann", "BALANCE {arguments}") == "ERR {reason}"
      expect send("post", reads) == before
    }

    expect receive("monitor") == ""
  })
}

test "a shot's saturation stops at 4, and that doesn't wear its balance down" {
  with_server(() => {
    expect send("dit", "ADD sc12 12A 12B 12C") == "OK 0"
    expect send("ann", "SET sc12 0 1.2 1 0.8 0.01 0 -0.02 1 1 1.1 1.5") == "OK 1"
    expect send("ann", "BALANCE sc12 1 1.1 1 0.95 0.02 0 -0.01 0.9 12C 12B 12C") == "OK 2"
    expect send("ann", "BALANCE sc12 2 1 1 1 0 0 0 3 12C") == "OK 3"
    expect send("ann", "GET 12C") == "OK 1\n12C sc12 3 {values("1.2 1 0.8 0.01 0 -0.02 1 1 1.1 4")}"

    expect send("ann", "NUDGE sc12 3 0 0 0 0 0 0 0 0 0 -0.5") == "OK 4"
    reply = send("ann", "GET 12A 12B 12C")
    expect reply.lines()[1..].filter_map(line => line.words().last()).join(" ") == values("1 0.9 3")
  })
}

test "a BALANCE that changes no value still raises the version" {
  with_server(() => {
    subscribe_to_sc12()
    expect send("ann", "BALANCE sc12 0 1 1 1 0 0 0 1 12A") == "OK 1"
    expect receive("monitor") == update("sc12", 1, neutral, ["12A"])
  })
}

test "SHOW gives the group's own look, and the balance of each shot that's in it now" {
  with_server(() => {
    set_up_three_cameras()
    own = "sc12 3 {values("1.5 1 0.8 0.01 0 -0.02 1 1 1.1 1")}"
    a = "12A {neutral_balance}"
    b = "12B {values("1.1 1 0.95 0.02 0 -0.01 0.9")}"
    c = "12C {values("1 1 1 0 0 0 3")}"
    expect send("ann", "SHOW sc12") == "OK 4\n{own}\n{a}\n{b}\n{c}"

    expect send("dit", "REMOVE 12B\nADD sc13 12B") == "OK\nOK 0"
    expect send("ann", "SHOW sc12") == "OK 3\n{own}\n{a}\n{c}"
    expect send("ann", "SHOW sc13") == "OK 2\nsc13 0 {neutral}\n12B {neutral_balance}"
    expect send("dit", "REMOVE 12B") == "OK"
    expect send("ann", "SHOW sc13") == "OK 1\nsc13 0 {neutral}"

    expect send("ann", "SHOW sc99") == "ERR no_group sc99"
    expect send("ann", "SHOW\nSHOW sc12 sc13\nSHOW <a>") == "ERR args\nERR args\nERR bad_name"
  })
}

test "a shot starts neutral in another group, and has its balance again when it comes back" {
  with_server(() => {
    set_up_three_cameras()
    expect send("dit", "ADD sc13 13A\nREMOVE 12B\nADD sc13 12B") == "OK 0\nOK\nOK 0"
    expect send("dit", "GET 12B") == "OK 1\n12B sc13 0 {neutral}"
    expect send("dit", "BALANCE sc13 0 2 2 2 0 0 0 2 12B\nREMOVE 12B") == "OK 1\nOK"
    expect send("dit", "BALANCE sc12 3 2 2 2 0 0 0 2 12B") == "ERR no_shot 12B"

    send_sigterm()
    start([])
    expect send("later", "ADD sc12 12B") == "OK 3"
    expect send("later", "GET 12B")
      == "OK 1\n12B sc12 3 {values("1.65 1 0.76 0.04 0 -0.028 1 1 1.1 0.9")}"
  })
}

test "a balance is rounded before it's checked, and may take a shot past a million" {
  with_server(() => {
    expect send("dit", "ADD sc13 13A") == "OK 0"
    expect send("ann", "SET sc13 0 1000000 0.333333 1 0 0 0 1 1 1 1") == "OK 1"
    expect send("ann", "BALANCE sc13 1 10.0000004 0.333333 0 -1 -0.000001 0 1 13A") == "OK 2"
    expect send("ann", "GET 13A")
      == "OK 1\n13A sc13 2 {values("10000000 0.111111 0 -1000000 0 0 1 1 1 1")}"
    expect send("ann", nudge_red("sc13", 2, "-1")) == "OK 3"
  })
}

test "when a BALANCE and a NUDGE name one version at once, one is told to redo it" {
  with_server(() => {
    expect send("dit", "ADD sc12 12A 12B") == "OK 0"
    (balanced, nudged) = simulate(
      only: [],
      () => tasks.all(
        () => send("ann", "BALANCE sc12 0 2 1 1 0 0 0 1 12B"),
        () => send("bo", nudge_red("sc12", 0, "0.5")),
      ),
    )
    expect [balanced, nudged].sorted() == ["ERR stale 1", "OK 1"]

    (red_a, red_b) = if balanced == "OK 1" { ("1", "2") } else { ("1.5", "1.5") }
    expect send("monitor", "GET 12A 12B").lines() == [
      "OK 2",
      "12A sc12 1 {values("{red_a} 1 1 0 0 0 1 1 1 1")}",
      "12B sc12 1 {values("{red_b} 1 1 0 0 0 1 1 1 1")}",
    ]
  })
}

test "a shot that's moved as it's balanced takes no balance with it" {
  with_server(() => {
    expect send("dit", "ADD sc12 12A 12B") == "OK 0"
    (balanced, moved) = simulate(
      only: [],
      () => tasks.all(
        () => send("ann", "BALANCE sc12 0 2 1 1 0 0 0 1 12A 12B"),
        () => send("dit", "REMOVE 12B\nADD sc13 12B"),
      ),
    )
    expect moved == "OK\nOK 0"
    expect balanced is "OK 1" | "ERR no_shot 12B" | "ERR taken 12B sc13"
    expect send("monitor", "GET 12B") == "OK 1\n12B sc13 0 {neutral}"

    shown = if balanced == "OK 1" { "1 {values("2 1 1 0 0 0 1 1 1 1")}" } else { "0 {neutral}" }
    expect send("dit", "REMOVE 12B\nADD sc12 12B").starts_with("OK\nOK ")
    expect send("monitor", "GET 12A 12B") == "OK 2\n12A sc12 {shown}\n12B sc12 {shown}"
  })
}
