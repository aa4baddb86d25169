// The updates that are pushed to a monitor.
import tasks
import server/scenarios { wait, write_bytes }
import ./helpers { neutral, nudge_red, receive, send, update, values, with_server }

with scenarios

test "a subscriber is sent its group at once, and again for each trim or new shot" {
  with_server(() => {
    for request in ["ADD sc12 12B", "ADD sc13 13A"] { expect send("dit", request) == "OK 0" }
    expect send("monitor", "SUBSCRIBE sc99") == "ERR no_group sc99"
    expect send("monitor", "SUBSCRIBE sc12") == "OK\n{update("sc12", 0, neutral, ["12B"])}"

    expect send("colorist", nudge_red("sc12", 0, "0.5")) == "OK 1"
    expect receive("monitor") == update("sc12", 1, values("1.5 1 1 0 0 0 1 1 1 1"), ["12B"])
    expect send("dit", "ADD sc12 12A") == "OK 1"
    expect receive("monitor") == update("sc12", 1, values("1.5 1 1 0 0 0 1 1 1 1"), ["12A", "12B"])

    // None of these changes the group.
    expect send("dit", "ADD sc12 12A") == "OK 1"
    expect send("colorist", nudge_red("sc12", 0, "0.5")) == "ERR stale 1"
    expect send("colorist", nudge_red("sc13", 0, "0.5")) == "OK 1"
    expect receive("monitor") == ""
  })
}

test "a subscriber stops showing a removed shot, though others remain" {
  with_server(() => {
    expect send("dit", "ADD sc12 12A 12B") == "OK 0"
    expect send("monitor", "SUBSCRIBE sc12").starts_with("OK\n")
    expect send("dit", "REMOVE 12A") == "OK"
    expect receive("monitor") == update("sc12", 0, neutral, ["12B"])

    // The group ends up with the same version and as many shots, but not the same ones.
    expect send("dit", "REMOVE 12B\nADD sc12 12C") == "OK\nOK 0"
    expect receive("monitor").ends_with(update("sc12", 0, neutral, ["12C"]))
  })
}

test "a colorist can follow several groups while trimming, and stop following one" {
  with_server(() => {
    for group in ["a", "b"] {
      expect send("dit", "ADD {group} {group}1") == "OK 0"
      expect send("ann", "SUBSCRIBE {group}").starts_with("OK\nUPDATE {group} 0 1\n")
    }

    expect send("ann", nudge_red("a", 0, "1"))
      == "OK 1\n{update("a", 1, values("2 1 1 0 0 0 1 1 1 1"), ["a1"])}"
    expect send("ann", "UNSUBSCRIBE a") == "OK"
    expect send("bo", nudge_red("a", 1, "1")) == "OK 2"
    expect send("bo", nudge_red("b", 0, "2")) == "OK 1"
    expect receive("ann") == update("b", 1, values("3 1 1 0 0 0 1 1 1 1"), ["b1"])
  })
}

test "subscribing again sends the update again, and doesn't double the later ones" {
  with_server(() => {
    expect send("dit", "ADD sc12 12A") == "OK 0"
    for _ in 0..2 {
      expect send("monitor", "SUBSCRIBE sc12") == "OK\n{update("sc12", 0, neutral, ["12A"])}"
    }

    expect send("colorist", nudge_red("sc12", 0, "0.5")) == "OK 1"
    expect receive("monitor") == update("sc12", 1, values("1.5 1 1 0 0 0 1 1 1 1"), ["12A"])
    expect send("monitor", "UNSUBSCRIBE sc12") == "OK"
    expect send("colorist", nudge_red("sc12", 1, "0.5")) == "OK 2"
    expect receive("monitor") == ""
  })
}

test "requests that are sent all at once get their replies and updates in order" {
  with_server(() => {
    expect send("dit", "ADD sc12 12A") == "OK 0"
    requests = [
      "UNSUBSCRIBE sc99",
      "SUBSCRIBE sc12",
      nudge_red("sc12", 0, "1"),
      "UNSUBSCRIBE sc12",
      nudge_red("sc12", 1, "1"),
    ]
    expect send("ann", requests.join("\n")).lines() == [
      "OK",
      "OK",
      "UPDATE sc12 0 1",
      "12A sc12 0 {neutral}",
      "OK 1",
      "UPDATE sc12 1 1",
      "12A sc12 1 {values("2 1 1 0 0 0 1 1 1 1")}",
      "OK",
      "OK 2",
    ]
    expect receive("ann") == ""
  })
}

test "a connection with 256 subscriptions can repeat one or swap one, but not add one" {
  with_server(() => {
    adds = List.filled_by(257, i => "ADD g{i} s{i}")
    expect send("dit", adds.join("\n")).count("OK 0") == 257
    subscribes = List.filled_by(256, i => "SUBSCRIBE g{i}")
    expect send("monitor", subscribes.join("\n")).count("OK\nUPDATE") == 256

    expect send("monitor", "SUBSCRIBE g256") == "ERR full"
    expect send("monitor", "SUBSCRIBE g7") == "OK\n{update("g7", 0, neutral, ["s7"])}"
    expect send("other", "SUBSCRIBE g256").starts_with("OK\n")
    expect send("monitor", "UNSUBSCRIBE g7") == "OK"
    expect send("monitor", "SUBSCRIBE g256") == "OK\n{update("g256", 0, neutral, ["s256"])}"
  })
}

test "a trim that lands as a monitor subscribes isn't missed" {
  with_server(() => {
    expect send("dit", "ADD sc12 12A") == "OK 0"
    (first, _) = simulate(
      only: [],
      () => tasks.all(
        () => send("monitor", "SUBSCRIBE sc12"),
        () => send("colorist", nudge_red("sc12", 0, "0.5")),
      ),
    )
    expect "{first}{receive("monitor")}".ends_with(
      update("sc12", 1, values("1.5 1 1 0 0 0 1 1 1 1"), ["12A"])
    )
  })
}

// The look at this version, if every trim has added 1 to the red slope.
fn nudged_by_ones(version: Int) -> Text { values("{version + 1} 1 1 0 0 0 1 1 1 1") }

test "while trims land, each reply and update shows one whole version" {
  with_server(() => {
    shots: List<Str> = ["12A", "12B", "12C"]
    expect send("dit", "ADD sc12 12A 12B 12C") == "OK 0"
    expect send("monitor", "SUBSCRIBE sc12").starts_with("OK\n")
    updates = List.filled_by(3, version => update("sc12", version, nudged_by_ones(version), shots))
    (confirmed, asked) = simulate(
      only: [],
      () => tasks.all(
        () => send("colorist", "{nudge_red("sc12", 0, "1")}\n{nudge_red("sc12", 1, "1")}"),
        () => tasks.map_index(2, i => send("asker-{i}", "GET 12A 12B 12C")),
      ),
    )

    expect confirmed == "OK 1\nOK 2"
    for reply in asked {
      expect updates.any(it => reply == "OK 3\n{it.cut('\n').1 else ""}")
    }

    pushed = receive("monitor")
    expect pushed == "{updates[1]}\n{updates[2]}" or pushed == updates[2]
  })
}

test "a silent subscriber stays connected, and a silent colorist doesn't" {
  with_server(() => {
    expect send("colorist", "ADD sc12 12A") == "OK 0"
    expect send("monitor", "SUBSCRIBE sc12").starts_with("OK\n")
    wait(3h)
    expect write_bytes("colorist", [], 1s).is_closed()
    expect send("back", nudge_red("sc12", 0, "0.5")) == "OK 1"
    expect receive("monitor") == update("sc12", 1, values("1.5 1 1 0 0 0 1 1 1 1"), ["12A"])
  })
}

test "a monitor that stops reading holds nobody up, and then skips to the latest look" {
  with_server(() => {
    shots = List.filled_by(300, i => "s{i.zero_pad(3)}")
    expect send("dit", "ADD big {shots.join(" ")}") == "OK 0"
    for name in ["stuck", "live"] { expect send(name, "SUBSCRIBE big").starts_with("OK\n") }

    names = shots.map(shot => shot[..])
    for seen in 0..8 {
      expect send("colorist", nudge_red("big", seen, "1")) == "OK {seen + 1}"
      expect receive("live") == update("big", seen + 1, nudged_by_ones(seen + 1), names)
    }

    backlog = receive("stuck")
    expect backlog.count("UPDATE") < 8
    expect backlog.ends_with(update("big", 8, nudged_by_ones(8), names))
  })
}
