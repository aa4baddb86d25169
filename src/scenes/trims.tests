// Trimming a group's own look, with SET and NUDGE.
import tasks
import server/scenarios
import ./helpers { neutral, nudge_red, send, values, with_server }

with scenarios

test "a trim reaches every shot of its group, even one that joins later, and no others" {
  with_server(() => {
    for request in ["ADD sc12 12A 12B", "ADD sc13 13A"] { expect send("dit", request) == "OK 0" }
    expect send("colorist", "SET sc12 0 1.1 1.2 1.3 -.1 -.2 -.3 0.7 0.8 0.9 1.5") == "OK 1"
    expect send("colorist", "NUDGE sc12 1 -2 0 +1e-2 0 0 0 0 -1 0 9") == "OK 2"
    expect send("dit", "ADD sc12 12C") == "OK 2"

    look = values("0 1.2 1.31 -0.1 -0.2 -0.3 0.7 0 0.9 4")
    expect send("monitor", "GET 12A 13A 12B 12C").lines() == [
      "OK 4",
      "12A sc12 2 {look}",
      "13A sc13 0 {neutral}",
      "12B sc12 2 {look}",
      "12C sc12 2 {look}",
    ]
  })
}

test "a trim that's refused changes nothing" {
  with_server(() => {
    expect send("dit", "ADD sc12 12A") == "OK 0"
    expect send("ann", nudge_red("sc12", 0, "0.25")) == "OK 1"

    expect send("bo", nudge_red("sc12", 0, "0.5")) == "ERR stale 1"
    expect send("bo", "SET sc12 0 {neutral}") == "ERR stale 1"
    expect send("bo", nudge_red("sc12", 2, "0.5")) == "ERR stale 1"
    expect send("bo", nudge_red("sc99", 1, "0.5")) == "ERR no_group sc99"
    expect send("bo", "SET sc12 1 -0.1 1 1 0 0 0 1 1 1 1") == "ERR range"
    expect send("bo", nudge_red("sc12", 1, "1e308")) == "ERR range"
    for number in ["nan", "inf", "1e999", "0,5"] {
      expect send("bo", nudge_red("sc12", 1, number)) == "ERR bad_number"
    }

    for version in ["-1", "1.0", "18446744073709551617"] {
      expect send("bo", "SET sc12 {version} {neutral}") == "ERR bad_number"
    }

    for request in ["SET sc12", "SET sc12 1 1 1 1", "SET sc12 1 {neutral} 1"] {
      expect send("bo", request) == "ERR args"
    }

    expect send("bo", "GET 12A") == "OK 1\n12A sc12 1 {values("1.25 1 1 0 0 0 1 1 1 1")}"
  })
}

test "when two colorists trim one version at once, one is told to redo it" {
  with_server(() => {
    expect send("dit", "ADD sc12 12A") == "OK 0"
    replies = simulate(
      only: [],
      () => tasks.map(["0.1", "0.2"], change => send(change, nudge_red("sc12", 0, change))),
    )
    expect replies.sorted() == ["ERR stale 1", "OK 1"]

    red = if replies[0] == "OK 1" { "1.1" } else { "1.2" }
    expect send("monitor", "GET 12A") == "OK 1\n12A sc12 1 {values("{red} 1 1 0 0 0 1 1 1 1")}"
  })
}
