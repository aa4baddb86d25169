// Giving a shot a new name, with RENAME.
import tasks
import server/scenarios { power_loss, send_sigterm, start, wait }
import ./helpers {
  exported_shots, neutral, neutral_balance, nudge_red, receive, send, set_up_three_cameras, values,
  with_server,
}

with scenarios

test "a renamed shot keeps its values, and takes its new name's place in the order" {
  with_server(() => {
    set_up_three_cameras()
    expect send("dit", "ADD sc13 13A") == "OK 0"
    expect send("ann", "SET sc13 0 1000000 0.333333 1 0 0 0 1 1 1 1") == "OK 1"
    expect send("ann", "BALANCE sc13 1 10.0000004 0.333333 0 -1 -0.000001 0 1 13A") == "OK 2"
    expect send("monitor", "SUBSCRIBE sc12").starts_with("OK\n")

    expect send("dit", "RENAME 12B B002C014") == "OK 3"

    a = values("1.5 1 0.8 0.01 0 -0.02 1 1 1.1 1")
    b = values("1.65 1 0.76 0.04 0 -0.028 1 1 1.1 0.9")
    c = values("1.5 1 0.8 0.01 0 -0.02 1 1 1.1 3")
    expect receive("monitor").lines()
      == ["UPDATE sc12 3 3", "12A sc12 3 {a}", "12C sc12 3 {c}", "B002C014 sc12 3 {b}"]
    expect send("ann", "GET 12B") == "ERR no_shot 12B"

    other = values("10000000 0.111111 0 -1000000 0 0 1 1 1 1")
    expect exported_shots() == ["12A {a}", "12C {c}", "13A {other}", "B002C014 {b}"]
  })
}

test "a shot that has been in another group and come back keeps its values when it's renamed" {
  with_server(() => {
    set_up_three_cameras()
    expect send("dit", "REMOVE 12B\nADD sc13 12B") == "OK\nOK 0"
    expect send("dit", "REMOVE 12B\nADD sc12 12B") == "OK\nOK 3"

    expect send("dit", "RENAME 12B B002C014") == "OK 3"
    expect send("ann", "GET B002C014")
      == "OK 1\nB002C014 sc12 3 {values("1.65 1 0.76 0.04 0 -0.028 1 1 1.1 0.9")}"
  })
}

test "the colorist carries on from the same version, and the log keeps the old name" {
  with_server(() => {
    set_up_three_cameras()
    expect send("dit", "RENAME 12B B002C014") == "OK 3"
    expect send("ann", nudge_red("sc12", 3, "0.5")) == "OK 4"

    expect send("ann", "GET B002C014")
      == "OK 1\nB002C014 sc12 4 {values("2.2 1 0.76 0.05 0 -0.028 1 1 1.1 0.9")}"
    expect send("ann", "SHOW sc12").lines() == [
      "OK 4",
      "sc12 4 {values("2 1 0.8 0.01 0 -0.02 1 1 1.1 1")}",
      "12A {neutral_balance}",
      "12C {values("1 1 1 0 0 0 3")}",
      "B002C014 {values("1.1 1 0.95 0.02 0 -0.01 0.9")}",
    ]

    log = send("ann", "LOG sc12 1")
    expect log.starts_with("OK 3\n") and log.lines()[1].ends_with(" 12B")
    expect log.lines()[1..].map(line => line.cut(' ').0) == ["2", "3", "4"]
  })
}

test "a RENAME gets the first refusal that applies, and changes nothing" {
  with_server(() => {
    set_up_three_cameras()
    expect send("dit", "ADD sc13 13A") == "OK 0"
    expect send("monitor", "SUBSCRIBE sc12").starts_with("OK\nUPDATE sc12 3 3\n")
    reads = "SHOW sc12\nSHOW sc13\nLOG sc12 0\nEXPORT"
    before = send("post", reads)

    refusals: List<(Text, Text)> = [
      ("12A", "args"),
      ("12A x y", "args"),
      ("99Z 12/A", "bad_name"),
      ("12/A x", "bad_name"),
      ("99Z 12A", "no_shot 99Z"),
      ("99Z 99Z", "no_shot 99Z"),
      ("12A 13A", "taken 13A sc13"),
      ("12A 12C", "taken 12C sc12"),
      ("12A 12A", "taken 12A sc12"),
    ]
    for (arguments, reason) in refusals {
      expect send("dit", "RENAME {arguments}") == "ERR {reason}"
      expect send("post", reads) == before
    }

    expect receive("monitor") == ""
  })
}

test "a shot can take a removed shot's name, and its own old name is left as if removed" {
  with_server(() => {
    set_up_three_cameras()
    expect send("dit", "RENAME 12B B002C014") == "OK 3"
    expect send("ann", nudge_red("sc12", 3, "0.5")) == "OK 4"
    expect send("dit", "REMOVE 12C") == "OK"
    expect send("ann", "NUDGE sc12 4 0 0 0 0 0 0 0 0 0 0.2") == "OK 5"
    expect send("dit", "RENAME 12A 12C") == "OK 5"

    matched = "sc12 5 {values("2.2 1 0.76 0.05 0 -0.028 1 1 1.1 1.08")}"
    both = "OK 2\n12C sc12 5 {values("2 1 0.8 0.01 0 -0.02 1 1 1.1 1.2")}\nB002C014 {matched}"
    expect send("ann", "GET 12C B002C014") == both
    send_sigterm()
    start([])
    expect send("later", "GET 12C B002C014") == both
    expect send("later", "GET 12A") == "ERR no_shot 12A"

    expect send("later", "ADD sc12 12B") == "OK 5"
    expect send("later", "GET 12B") == "OK 1\n12B {matched}"
    expect send("later", "GET 12C B002C014") == both
  })
}

test "a shot in a full group can be renamed" {
  with_server(() => {
    shots = List.filled_by(1000, i => "s{i.zero_pad(3)}")
    expect send("dit", "ADD big {shots.join(" ")}") == "OK 0"
    expect send("dit", "ADD big t") == "ERR full"
    expect send("dit", "RENAME s000 t") == "OK 0"

    lines = (shots[1..] + ["t"]).map(shot => "{shot} {neutral_balance}")
    expect send("ann", "SHOW big") == "OK 1001\nbig 0 {neutral}\n{lines.join("\n")}"
  })
}

test "a name that had other values at this version is refused until a trim, even after a restart" {
  with_server(() => {
    set_up_three_cameras()
    freed = each("12A", "12C")  // One has never been balanced.
    expect send("dit", each("REMOVE {freed}", "RENAME {freed} other")).starts_with("OK")
    expect send("dit", "ADD sc13 {freed}\nREMOVE {freed}") == "OK 0\nOK"
    power_loss()
    start([])

    before = exported_shots()
    expect send("later", "RENAME 12B {freed}") == "ERR recently_used {freed} sc12"
    expect exported_shots() == before

    expect send("later", nudge_red("sc12", 3, "0")) == "OK 4"
    expect send("later", "RENAME 12B {freed}") == "OK 4"
    expect send("later", "GET {freed}")
      == "OK 1\n{freed} sc12 4 {values("1.65 1 0.76 0.04 0 -0.028 1 1 1.1 0.9")}"
  })
}

test "a name can be used again at once, if it will show the values that it had" {
  with_server(() => {
    set_up_three_cameras()
    before = exported_shots()
    expect send("dit", "RENAME 12B typo\nRENAME typo 12B") == "OK 3\nOK 3"
    expect exported_shots() == before

    // With no saturation, 12A and 12C look alike, though their balances differ.
    expect send("ann", "NUDGE sc12 3 0 0 0 0 0 0 0 0 0 -1") == "OK 4"
    expect send("dit", "REMOVE 12A\nRENAME 12C 12A") == "OK\nOK 4"
    expect send("ann", "SHOW sc12").contains("\n12A {values("1 1 1 0 0 0 3")}\n")
  })
}

// README.md's way to swap two names at version 1, with the reply to each request.
const swap_steps: List<(Text, Text)> = [
  ("RENAME 12A x", "OK 1"),
  ("RENAME 12B y", "OK 1"),
  ("NUDGE sc12 1 0 0 0 0 0 0 0 0 0 0", "OK 2"),
  ("RENAME x 12B", "OK 2"),
  ("RENAME y 12A", "OK 2"),
]

test "two cameras swap names with one trim" {
  with_server(() => {
    expect send("dit", "ADD sc12 12A 12B\nBALANCE sc12 0 2 1 1 0 0 0 1 12B") == "OK 0\nOK 1"
    for (request, reply) in swap_steps { expect send("dit", request) == reply }
    expect send("monitor", "GET 12A 12B")
      == "OK 2\n12A sc12 2 {values("2 1 1 0 0 0 1 1 1 1")}\n12B sc12 2 {neutral}"
    expect send("ann", "BALANCE sc12 1 3 1 1 0 0 0 1 12B") == "ERR stale 2"
  })
}

test "a BALANCE that arrives during a swap of neutral shots doesn't land on the wrong camera" {
  with_server(() => {
    expect send("dit", "ADD sc12 12A 12B\n{nudge_red("sc12", 0, "0")}") == "OK 0\nOK 1"
    for at, (request, reply) in swap_steps {
      expect send("dit", request) == reply
      expect send("ann", "BALANCE sc12 1 3 1 1 0 0 0 1 12A")
        == if at < 2 { "ERR no_shot 12A" } else { "ERR stale 2" }
    }

    expect exported_shots() == ["12A {neutral}", "12B {neutral}"]
  })
}

test "a RENAME leaves the balances that other groups keep under either name" {
  with_server(() => {
    expect send("dit", "ADD a x y\nBALANCE a 0 2 1 1 0 0 0 1 x") == "OK 0\nOK 1"
    expect send("dit", "BALANCE a 1 3 1 1 0 0 0 1 y\nREMOVE x\nREMOVE y") == "OK 2\nOK\nOK"
    expect send("dit", "ADD b x\nBALANCE b 0 4 1 1 0 0 0 1 x\nRENAME x y") == "OK 0\nOK 1\nOK 1"
    expect send("ann", "GET y") == "OK 1\ny b 1 {values("4 1 1 0 0 0 1 1 1 1")}"

    expect send("dit", "REMOVE y\nADD a x y") == "OK\nOK 2"
    expect send("ann", "GET x y")
      == "OK 2\nx a 2 {values("2 1 1 0 0 0 1 1 1 1")}\ny a 2 {values("3 1 1 0 0 0 1 1 1 1")}"
  })
}

// This leaves sc12 at version 1, where 12A has twice the red slope of 12B.
fn balance_one_of_two() {
  expect send("dit", "ADD sc12 12A 12B\nBALANCE sc12 0 2 1 1 0 0 0 1 12A") == "OK 0\nOK 1"
}

test "whatever fails, a shot has just one of its names, with its balance" {
  with_server(() => {
    balance_one_of_two()
    reply = simulate(() => send("colorist", "RENAME 12A 12C"))
    wait(10s)  // A rename whose connection was lost may still be on its way to the disk.
    power_loss()
    start([])

    renamed = ["12B {neutral}", "12C {values("2 1 1 0 0 0 1 1 1 1")}"]
    was_saved = exported_shots() == renamed
    expect was_saved or exported_shots() == ["12A {values("2 1 1 0 0 0 1 1 1 1")}", "12B {neutral}"]
    if reply == "OK 1" { expect was_saved }
    if reply == "ERR not_saved" { expect not was_saved }

    expect send("again", "RENAME 12A 12C") == if was_saved { "ERR no_shot 12A" } else { "OK 1" }
    expect exported_shots() == renamed
  })
}

test "when two shots ask for one name at once, only one gets it, and a trim isn't made stale" {
  with_server(() => {
    balance_one_of_two()
    requests = ["RENAME 12A new", "RENAME 12B new", nudge_red("sc12", 1, "1")]
    replies = simulate(only: [], () => tasks.map_index(3, i => send("client-{i}", requests[i])))
    expect replies[2] == "OK 2"

    (a, b) = (values("4 1 1 0 0 0 1 1 1 1"), values("2 1 1 0 0 0 1 1 1 1"))
    if replies[0] is "OK 1" | "OK 2" {
      expect replies[1] == "ERR taken new sc12"
      expect exported_shots() == ["12B {b}", "new {a}"]
    } else {
      expect replies[0] == "ERR taken new sc12" and replies[1] is "OK 1" | "OK 2"
      expect exported_shots() == ["12A {a}", "new {b}"]
    }
  })
}

test "a shot that's renamed as it's balanced has the balance just if that was accepted" {
  with_server(() => {
    balance_one_of_two()
    replies = simulate(
      only: [],
      () => tasks.all(
        () => send("ann", "BALANCE sc12 1 3 1 1 0 0 0 1 12A"),
        () => send("dit", "RENAME 12A new"),
      ),
    )
    expect replies == ("OK 2", "OK 2") or replies == ("ERR no_shot 12A", "OK 1")

    red = if replies.0 == "OK 2" { "3" } else { "2" }
    expect exported_shots() == ["12B {neutral}", "new {values("{red} 1 1 0 0 0 1 1 1 1")}"]
  })
}
