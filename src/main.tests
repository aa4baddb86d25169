// These tests run the real main on a simulated network, disk and clock.
import tasks
import server/scenarios {
  checkpoint, close, kill, power_loss, send_sigterm, set_disk_fault, start, wait, write_bytes,
}

with scenarios

fn with_server(scenario: fn()) {
  scenarios.run(main, settings: ["--listen", "127.0.0.1:8090"], scenario)
}

// Sends a request on the named connection, which stays open. Returns what arrives, without its last
// newline.
fn send(connection: Str, request: Str) -> Text {
  write_bytes(connection, "{request}\n", 10s).bytes().utf8_lossy().trim_suffix("\n")
}

// Returns what has been pushed to the named connection, or is within a second.
fn receive(connection: Str) -> Text {
  write_bytes(connection, [], 1s).bytes().utf8_lossy().trim_suffix("\n")
}

const neutral =
  "1.000000 1.000000 1.000000 0.000000 0.000000 0.000000 1.000000 1.000000 1.000000 1.000000"

// ## Shots and groups

test "a monitor gets the shots that it asks for, in its own order" {
  with_server(() => {
    expect send("dit", "ADD sc12 12A 12B") == "OK 0"
    expect send("dit", "ADD sc13 13A") == "OK 0"
    expect send("monitor", "GET 13A 12B") == "OK 2\n13A sc13 0 {neutral}\n12B sc12 0 {neutral}"
    expect send("monitor", "GET 12A 12a") == "ERR no_shot 12a"
    expect send("monitor", "GET") == "ERR args"
  })
}

test "a shot is in one group, even after a power failure" {
  with_server(() => {
    expect send("dit", "ADD sc12 12A 12B") == "OK 0"
    expect send("dit", "ADD sc12 12B 12C 12C") == "OK 0"

    power_loss()
    start([])
    expect send("later", "ADD sc13 12C") == "ERR taken 12C sc12"
  })
}

test "an ADD that's refused partway adds nothing" {
  with_server(() => {
    expect send("dit", "ADD sc12 12A") == "OK 0"
    expect send("dit", "ADD sc13 13A 12A") == "ERR taken 12A sc12"
    expect send("dit", "ADD sc14 13A") == "OK 0"
  })
}

test "an ADD at the quota is refused for the first shot that can't join, and a repeat needs no room" {
  with_server(() => {
    expect send("dit", "ADD sc12 12A") == "OK 0"
    expect send("dit", "ADD big {List.filled_by(999, i => "s{i}").join(" ")}") == "OK 0"

    expect send("dit", "ADD big x y 12A") == "ERR full"
    expect send("dit", "ADD big x 12A y") == "ERR taken 12A sc12"
    expect send("dit", "GET x") == "ERR no_shot x"
    expect send("dit", "ADD big x x s0") == "OK 0"
    expect send("dit", "SHOW big").starts_with("OK 1001\n")
  })
}

test "a shot may have a group's name" {
  with_server(() => {
    for request in ["ADD sc12 12A", "ADD same same", "RENAME same sc12"] {
      expect send("dit", request) == "OK 0"
    }

    expect send("dit", "GET sc12 sc12") == "OK 2\nsc12 same 0 {neutral}\nsc12 same 0 {neutral}"
    expect send("dit", "SHOW sc12") == "OK 2\nsc12 0 {neutral}\n12A {six("1 1 1 0 0 0 1")}"
  })
}

test "when two groups ask for one shot at once, only one gets it" {
  with_server(() => {
    replies = simulate(only: [], () => tasks.map(["a", "b"], name => send(name, "ADD {name} 12A")))
    expect replies == ["OK 0", "ERR taken 12A a"] or replies == ["ERR taken 12A b", "OK 0"]
  })
}

// ## Trims

// A nudge of just the red slope, and the neutral look with that slope changed.
fn nudge_red(group: Str, seen: Int, change: Str) -> Text {
  "NUDGE {group} {seen} {change} 0 0 0 0 0 0 0 0 0"
}

fn with_red(slope: Str) -> Text { "{slope}{neutral.trim_prefix("1.000000")}" }

test "a trim reaches every shot of its group, even one that joins later, and no others" {
  with_server(() => {
    for request in ["ADD sc12 12A 12B", "ADD sc13 13A"] { expect send("dit", request) == "OK 0" }
    expect send("colorist", "SET sc12 0 1.1 1.2 1.3 -.1 -.2 -.3 0.7 0.8 0.9 1.5") == "OK 1"
    expect send("colorist", "NUDGE sc12 1 -2 0 +1e-2 0 0 0 0 -1 0 9") == "OK 2"
    expect send("dit", "ADD sc12 12C") == "OK 2"

    look =
      "0.000000 1.200000 1.310000 -0.100000 -0.200000 -0.300000 0.700000 0.000000 0.900000 4.000000"
    expect send("monitor", "GET 12A 13A 12B 12C").lines() == [
      "OK 4",
      "12A sc12 2 {look}",
      "13A sc13 0 {neutral}",
      "12B sc12 2 {look}",
      "12C sc12 2 {look}",
    ]
  })
}

test "a trim that's refused changes nothing" {
  with_server(() => {
    expect send("dit", "ADD sc12 12A") == "OK 0"
    expect send("ann", nudge_red("sc12", 0, "0.25")) == "OK 1"

    expect send("bo", nudge_red("sc12", 0, "0.5")) == "ERR stale 1"
    expect send("bo", "SET sc12 0 {neutral}") == "ERR stale 1"
    expect send("bo", nudge_red("sc12", 2, "0.5")) == "ERR stale 1"
    expect send("bo", nudge_red("sc99", 1, "0.5")) == "ERR no_group sc99"
    expect send("bo", "SET sc12 1 {with_red("-0.1")}") == "ERR range"
    expect send("bo", nudge_red("sc12", 1, "1e308")) == "ERR range"
    for number in ["nan", "inf", "1e999", "0,5"] {
      expect send("bo", nudge_red("sc12", 1, number)) == "ERR bad_number"
    }

    for version in ["-1", "1.0", "18446744073709551617"] {
      expect send("bo", "SET sc12 {version} {neutral}") == "ERR bad_number"
    }

    for request in ["SET sc12", "SET sc12 1 1 1 1", "SET sc12 1 {neutral} 1"] {
      expect send("bo", request) == "ERR args"
    }

    expect send("bo", "GET 12A") == "OK 1\n12A sc12 1 {with_red("1.250000")}"
  })
}

test "when two colorists trim one version at once, one is told to redo it" {
  with_server(() => {
    expect send("dit", "ADD sc12 12A") == "OK 0"
    replies = simulate(
      only: [],
      () => tasks.map(["0.1", "0.2"], change => send(change, nudge_red("sc12", 0, change))),
    )
    expect replies.sorted() == ["ERR stale 1", "OK 1"]

    slope = if replies[0] == "OK 1" { "1.100000" } else { "1.200000" }
    expect send("monitor", "GET 12A") == "OK 1\n12A sc12 1 {with_red(slope)}"
  })
}

test "a trim that can't be saved is never shown" {
  with_server(() => {
    expect send("dit", "ADD sc12 12A") == "OK 0"
    set_disk_fault(:full)
    expect send("colorist", nudge_red("sc12", 0, "0.5")) == "ERR not_saved"
    expect send("monitor", "GET 12A") == "OK 1\n12A sc12 0 {neutral}"

    set_disk_fault(:ok)
    expect send("colorist", nudge_red("sc12", 0, "0.5")) == "OK 1"
  })
}

// This runs many times, with a crash, a power loss or a bad disk at each write and sync in turn.
test "whatever fails, a trim lands whole or not at all, and sending it again is safe" {
  with_server(() => {
    expect send("dit", "ADD sc12 12A 12B") == "OK 0"
    reply = simulate(() => send("colorist", nudge_red("sc12", 0, "0.5")))

    trimmed = "OK 2\n12A sc12 1 {with_red("1.500000")}\n12B sc12 1 {with_red("1.500000")}"
    var shown = send("monitor", "GET 12A 12B")
    untrimmed = "OK 2\n12A sc12 0 {neutral}\n12B sc12 0 {neutral}"
    if reply == "" and shown == untrimmed {
      wait(10s)  // A trim whose connection was lost may still be on its way to the disk.
      shown = send("monitor", "GET 12A 12B")
    }

    was_saved = shown == trimmed
    expect was_saved or shown == untrimmed
    if reply == "OK 1" { expect was_saved }
    if reply == "ERR not_saved" { expect not was_saved }

    expect send("again", nudge_red("sc12", 0, "0.5"))
      == if was_saved { "ERR stale 1" } else { "OK 1" }
    expect send("monitor", "GET 12A 12B") == trimmed
  })
}

test "a trim that's sent again while the first is still being saved lands only once" {
  with_server(() => {
    expect send("dit", "ADD sc12 12A") == "OK 0"
    set_disk_fault(:slow(5s))
    expect write_bytes("lost", "{nudge_red("sc12", 0, "0.5")}\n", 1s).bytes() == ""
    close("lost")
    expect send("again", "LOG sc12 0") == "OK 0"

    expect send("again", nudge_red("sc12", 0, "0.5")) == "ERR stale 1"
    expect send("again", "LOG sc12 0").starts_with("OK 1\n")
    expect send("again", "GET 12A") == "OK 1\n12A sc12 1 {with_red("1.500000")}"
  })
}

// ## Subscriptions

// The update for a group whose look is neutral but for its red slope.
fn update(group: Str, version: Int, red: Str, shots: [Str]) -> Text {
  lines = shots.map(shot => "\n{shot} {group} {version} {with_red(red)}")
  "UPDATE {group} {version} {shots.size}{lines.join("")}"
}

test "a subscriber is sent its group at once, and again for each trim or new shot" {
  with_server(() => {
    for request in ["ADD sc12 12B", "ADD sc13 13A"] { expect send("dit", request) == "OK 0" }
    expect send("monitor", "SUBSCRIBE sc99") == "ERR no_group sc99"
    expect send("monitor", "SUBSCRIBE sc12") == "OK\n{update("sc12", 0, "1.000000", ["12B"])}"

    expect send("colorist", nudge_red("sc12", 0, "0.5")) == "OK 1"
    expect receive("monitor") == update("sc12", 1, "1.500000", ["12B"])
    expect send("dit", "ADD sc12 12A") == "OK 1"
    expect receive("monitor") == update("sc12", 1, "1.500000", ["12A", "12B"])

    // None of these changes the group.
    expect send("dit", "ADD sc12 12A") == "OK 1"
    expect send("colorist", nudge_red("sc12", 0, "0.5")) == "ERR stale 1"
    expect send("colorist", nudge_red("sc13", 0, "0.5")) == "OK 1"
    expect receive("monitor") == ""
  })
}

test "a shot can be moved out of the wrong group, which keeps its version" {
  with_server(() => {
    expect send("dit", "ADD sc12 13A") == "OK 0"
    expect send("colorist", nudge_red("sc12", 0, "0.5")) == "OK 1"
    expect send("monitor", "SUBSCRIBE sc12").starts_with("OK\n")

    expect send("dit", "REMOVE 13A") == "OK"
    expect receive("monitor") == "UPDATE sc12 1 0"
    for request in ["REMOVE 13A", "GET 13A"] { expect send("dit", request) == "ERR no_shot 13A" }
    expect send("dit", "ADD sc13 13A") == "OK 0"
    expect send("dit", "GET 13A") == "OK 1\n13A sc13 0 {neutral}"
    expect send("dit", "ADD sc12 12A") == "OK 1"
    expect receive("monitor") == update("sc12", 1, "1.500000", ["12A"])
  })
}

test "a subscriber stops showing a removed shot, though others remain" {
  with_server(() => {
    expect send("dit", "ADD sc12 12A 12B") == "OK 0"
    expect send("monitor", "SUBSCRIBE sc12").starts_with("OK\n")
    expect send("dit", "REMOVE 12A") == "OK"
    expect receive("monitor") == update("sc12", 0, "1.000000", ["12B"])

    // The group ends up with the same version and as many shots, but not the same ones.
    expect send("dit", "REMOVE 12B\nADD sc12 12C") == "OK\nOK 0"
    expect receive("monitor").ends_with(update("sc12", 0, "1.000000", ["12C"]))
  })
}

test "a colorist can follow several groups while trimming, and stop following one" {
  with_server(() => {
    for group in ["a", "b"] {
      expect send("dit", "ADD {group} {group}1") == "OK 0"
      expect send("ann", "SUBSCRIBE {group}").starts_with("OK\nUPDATE {group} 0 1\n")
    }

    expect send("ann", nudge_red("a", 0, "1")) == "OK 1\n{update("a", 1, "2.000000", ["a1"])}"
    expect send("ann", "UNSUBSCRIBE a") == "OK"
    expect send("bo", nudge_red("a", 1, "1")) == "OK 2"
    expect send("bo", nudge_red("b", 0, "2")) == "OK 1"
    expect receive("ann") == update("b", 1, "3.000000", ["b1"])
  })
}

test "subscribing again sends the update again, and doesn't double the later ones" {
  with_server(() => {
    expect send("dit", "ADD sc12 12A") == "OK 0"
    for _ in 0..2 {
      expect send("monitor", "SUBSCRIBE sc12") == "OK\n{update("sc12", 0, "1.000000", ["12A"])}"
    }

    expect send("colorist", nudge_red("sc12", 0, "0.5")) == "OK 1"
    expect receive("monitor") == update("sc12", 1, "1.500000", ["12A"])
    expect send("monitor", "UNSUBSCRIBE sc12") == "OK"
    expect send("colorist", nudge_red("sc12", 1, "0.5")) == "OK 2"
    expect receive("monitor") == ""
  })
}

test "requests that are sent all at once get their replies and updates in order" {
  with_server(() => {
    expect send("dit", "ADD sc12 12A") == "OK 0"
    requests = [
      "UNSUBSCRIBE sc99",
      "SUBSCRIBE sc12",
      nudge_red("sc12", 0, "1"),
      "UNSUBSCRIBE sc12",
      nudge_red("sc12", 1, "1"),
    ]
    expect send("ann", requests.join("\n")).lines() == [
      "OK",
      "OK",
      "UPDATE sc12 0 1",
      "12A sc12 0 {neutral}",
      "OK 1",
      "UPDATE sc12 1 1",
      "12A sc12 1 {with_red("2.000000")}",
      "OK",
      "OK 2",
    ]
    expect receive("ann") == ""
  })
}

test "a connection with 256 subscriptions can repeat one or swap one, but not add one" {
  with_server(() => {
    adds = List.filled_by(257, i => "ADD g{i} s{i}")
    expect send("dit", adds.join("\n")).count("OK 0") == 257
    subscribes = List.filled_by(256, i => "SUBSCRIBE g{i}")
    expect send("monitor", subscribes.join("\n")).count("OK\nUPDATE") == 256

    expect send("monitor", "SUBSCRIBE g256") == "ERR full"
    expect send("monitor", "SUBSCRIBE g7") == "OK\n{update("g7", 0, "1.000000", ["s7"])}"
    expect send("other", "SUBSCRIBE g256").starts_with("OK\n")
    expect send("monitor", "UNSUBSCRIBE g7") == "OK"
    expect send("monitor", "SUBSCRIBE g256") == "OK\n{update("g256", 0, "1.000000", ["s256"])}"
  })
}

test "a trim that lands as a monitor subscribes isn't missed" {
  with_server(() => {
    expect send("dit", "ADD sc12 12A") == "OK 0"
    (first, _) = simulate(
      only: [],
      () => tasks.all(
        () => send("monitor", "SUBSCRIBE sc12"),
        () => send("colorist", nudge_red("sc12", 0, "0.5")),
      ),
    )
    expect "{first}{receive("monitor")}".ends_with(update("sc12", 1, "1.500000", ["12A"]))
  })
}

test "while trims land, each reply and update shows one whole version" {
  with_server(() => {
    shots: List<Str> = ["12A", "12B", "12C"]
    expect send("dit", "ADD sc12 12A 12B 12C") == "OK 0"
    expect send("monitor", "SUBSCRIBE sc12").starts_with("OK\n")
    updates = List.filled_by(3, version => update("sc12", version, "{version + 1}.000000", shots))
    (confirmed, asked) = simulate(
      only: [],
      () => tasks.all(
        () => send("colorist", "{nudge_red("sc12", 0, "1")}\n{nudge_red("sc12", 1, "1")}"),
        () => tasks.map_index(2, i => send("asker-{i}", "GET 12A 12B 12C")),
      ),
    )

    expect confirmed == "OK 1\nOK 2"
    for reply in asked {
      expect updates.any(it => reply == "OK 3\n{it.cut('\n').1 else ""}")
    }

    pushed = receive("monitor")
    expect pushed == "{updates[1]}\n{updates[2]}" or pushed == updates[2]
  })
}

test "a silent subscriber stays connected, and a silent colorist doesn't" {
  with_server(() => {
    expect send("colorist", "ADD sc12 12A") == "OK 0"
    expect send("monitor", "SUBSCRIBE sc12").starts_with("OK\n")
    wait(3h)
    expect write_bytes("colorist", [], 1s).is_closed()
    expect send("back", nudge_red("sc12", 0, "0.5")) == "OK 1"
    expect receive("monitor") == update("sc12", 1, "1.500000", ["12A"])
  })
}

test "a monitor that stops reading holds nobody up, and then skips to the latest look" {
  with_server(() => {
    shots = List.filled_by(300, i => "s{i.zero_pad(3)}")
    expect send("dit", "ADD big {shots.join(" ")}") == "OK 0"
    for name in ["stuck", "live"] { expect send(name, "SUBSCRIBE big").starts_with("OK\n") }

    names = shots.map(shot => shot[..])
    for seen in 0..8 {
      expect send("colorist", nudge_red("big", seen, "1")) == "OK {seen + 1}"
      expect receive("live") == update("big", seen + 1, "{seen + 2}.000000", names)
    }

    backlog = receive("stuck")
    expect backlog.count("UPDATE") < 8
    expect backlog.ends_with(update("big", 8, "9.000000", names))
  })
}

// ## Subscribers and a bad disk

fn subscribe_to_sc12() {
  expect send("dit", "ADD sc12 12A") == "OK 0"
  expect send("monitor", "SUBSCRIBE sc12") == "OK\n{update("sc12", 0, "1.000000", ["12A"])}"
}

test "nobody is shown a trim while it waits for a slow disk" {
  with_server(() => {
    subscribe_to_sc12()
    exported = send("post", "EXPORT")
    set_disk_fault(:slow(20s))
    expect write_bytes("colorist", "{nudge_red("sc12", 0, "0.5")}\n", 1s).bytes() == ""

    expect receive("monitor") == ""
    expect send("late", "SUBSCRIBE sc12") == "OK\n{update("sc12", 0, "1.000000", ["12A"])}"
    expect send("asker", "GET 12A") == "OK 1\n12A sc12 0 {neutral}"
    expect send("post", "LOG sc12 0") == "OK 0"
    expect send("post", "EXPORT") == exported

    wait(20s)
    expect receive("colorist") == "OK 1"
    for name in ["monitor", "late"] {
      expect receive(name) == update("sc12", 1, "1.500000", ["12A"])
    }
  })
}

test "a subscriber isn't sent a trim that a full disk refused, and still gets the next" {
  with_server(() => {
    subscribe_to_sc12()
    set_disk_fault(:full)
    expect send("colorist", nudge_red("sc12", 0, "0.5")) == "ERR not_saved"
    expect receive("monitor") == ""

    set_disk_fault(:ok)
    expect send("colorist", nudge_red("sc12", 0, "0.25")) == "OK 1"
    expect receive("monitor") == update("sc12", 1, "1.250000", ["12A"])
  })
}

test "a subscriber isn't sent a trim whose sync failed" {
  with_server(() => {
    subscribe_to_sc12()
    set_disk_fault(:error)
    expect send("colorist", nudge_red("sc12", 0, "0.5")) == "ERR maybe_saved"
    expect receive("monitor") == ""
  })
}

test "whatever fails, what a subscriber was shown survives a power failure" {
  with_server(() => {
    subscribe_to_sc12()
    (request, changed) = each(
      (nudge_red("sc12", 0, "0.5"), update("sc12", 1, "1.500000", ["12A"])),
      ("BALANCE sc12 0 2 1 1 0 0 0 1 12A", update("sc12", 1, "2.000000", ["12A"])),
      ("ADD sc12 12B", update("sc12", 0, "1.000000", ["12A", "12B"])),
      ("REMOVE 12A", update("sc12", 0, "1.000000", [])),
      ("RENAME 12A 12B", update("sc12", 0, "1.000000", ["12B"])),
    )
    (reply, during) = simulate(
      () => tasks.all(() => send("colorist", request), () => write_bytes("monitor", [], 1s))
    )
    later = write_bytes("monitor", [], 1s)
    pushed = Text((during.bytes() + later.bytes()).utf8_lossy().trim_suffix("\n"))
    was_dropped = during.is_closed() or later.is_closed()
    expect pushed == "" or pushed == changed
    if reply.starts_with("OK") and not was_dropped { expect pushed == changed }

    power_loss()
    start([])
    saved = send("restarted", "SUBSCRIBE sc12").trim_prefix("OK\n")
    expect saved == changed or saved == update("sc12", 0, "1.000000", ["12A"])
    if pushed == changed or reply.starts_with("OK") { expect saved == changed }
    if reply == "ERR not_saved" { expect saved != changed }
  })
}

// ## The session log

test "the log has each of a group's accepted trims, with its time and the look that it left" {
  with_server(() => {
    for request in ["ADD sc1 1A", "ADD sc12 12A"] { expect send("dit", request) == "OK 0" }
    expect send("dit", "LOG sc1 0") == "OK 0"
    expect send("ann", "SET sc1 0 {with_red("2")}") == "OK 1"
    expect send("bo", nudge_red("sc1", 0, "1")) == "ERR stale 1"
    expect send("bo", nudge_red("sc12", 0, "1")) == "OK 1"
    wait(30m)
    expect send("bo", nudge_red("sc1", 1, "-3")) == "OK 2"

    power_loss()
    start([])
    lines = send("later", "LOG sc1 0").lines().map(line => Text(line))
    expect lines.size == 3 and lines[0] == "OK 2"
    expect lines[1].starts_with("1 2027-03-01T09:00:")
    expect lines[1].ends_with("Z set {with_red("2.000000")}")
    expect lines[2].starts_with("2 2027-03-01T09:30:")
    expect lines[2].ends_with("Z nudge {with_red("0.000000")}")

    expect send("later", "LOG sc1 1") == "OK 1\n{lines[2]}"
    expect send("later", "LOG sc1 9223372036854775807") == "OK 0"
    expect send("later", "LOG sc99 0") == "ERR no_group sc99"
  })
}

test "updates, SHOW and the export list shots in byte order, and leave out a removed one" {
  with_server(() => {
    expect send("dit", "ADD sc1 b a9 gone B a10 _ 9 -") == "OK 0"
    expect send("dit", "REMOVE gone") == "OK"

    in_order: List<Str> = ["-", "9", "B", "_", "a10", "a9", "b"]
    expect send("monitor", "SUBSCRIBE sc1") == "OK\n{update("sc1", 0, "1.000000", in_order)}"
    shown = send("ann", "SHOW sc1")
    expect shown.lines()[2..].map(line => line.cut(' ').0) == in_order
    file = send("post", "EXPORT")
    expect file.split_text("id=\"").list()[1..].map(rest => rest.cut('"').0) == in_order
  })
}

test "the export has every shot's final look" {
  with_server(() => {
    expect send("dit", "EXPORT").starts_with("OK 3\n")
    for request in ["ADD sc13 13A", "ADD sc12 12A"] { expect send("dit", request) == "OK 0" }
    expect send("ann", "SET sc12 0 1.1 1.2 1.3 -0.1 -0.2 -0.3 0.7 0.8 0.9 1.5") == "OK 1"
    expect send("ann", nudge_red("sc12", 1, "0.05")) == "OK 2"

    send_sigterm()
    start([])
    expect send("post", "EXPORT") == """
      OK 25
      <?xml version="1.0" encoding="UTF-8"?>
      <ColorCorrectionCollection xmlns="urn:ASC:CDL:v1.01">
        <ColorCorrection id="12A">
          <SOPNode>
            <Description>group sc12, version 2</Description>
            <Slope>1.150000 1.200000 1.300000</Slope>
            <Offset>-0.100000 -0.200000 -0.300000</Offset>
            <Power>0.700000 0.800000 0.900000</Power>
          </SOPNode>
          <SatNode>
            <Saturation>1.500000</Saturation>
          </SatNode>
        </ColorCorrection>
        <ColorCorrection id="13A">
          <SOPNode>
            <Description>group sc13, version 0</Description>
            <Slope>1.000000 1.000000 1.000000</Slope>
            <Offset>0.000000 0.000000 0.000000</Offset>
            <Power>1.000000 1.000000 1.000000</Power>
          </SOPNode>
          <SatNode>
            <Saturation>1.000000</Saturation>
          </SatNode>
        </ColorCorrection>
      </ColorCorrectionCollection>
      """
  })
}

// ## Balances

// Writes each of these numbers with six decimals, as a reply does.
fn six(numbers: Str) -> Text {
  numbers.words()
    .map(number => {
      (whole, fraction) = number.cut('.')
      "{whole}.{(fraction else "").pad_end(6, '0')}"
    })
    .join(" ")
}

fn match_a_camera() {
  expect send("dit", "ADD sc12 12A 12B 12C") == "OK 0"
  expect send("ann", "SET sc12 0 1.2 1 0.8 0.01 0 -0.02 1 1 1.1 1.5") == "OK 1"
  expect send("monitor", "SUBSCRIBE sc12").starts_with("OK\n")
  expect send("ann", "BALANCE sc12 1 1.1 1 0.95 0.02 0 -0.01 0.9 12C 12B 12C") == "OK 2"
}

// This leaves sc12 at version 5, with a different balance for each shot.
fn balance_and_trim_a_scene() {
  match_a_camera()
  expect send("ann", nudge_red("sc12", 2, "0.3")) == "OK 3"
  expect send("ann", "BALANCE sc12 3 1 1 1 0 0 0 3 12C") == "OK 4"
  expect send("ann", "GET 12C") == "OK 1\n12C sc12 4 {six("1.5 1 0.8 0.01 0 -0.02 1 1 1.1 4")}"
  expect send("ann", "NUDGE sc12 4 0 0 0 0 0 0 0 0 0 -0.5") == "OK 5"
}

test "a balance reaches just the shots that it names, and stays through a later trim" {
  with_server(() => {
    match_a_camera()
    expect receive("monitor").lines() == [
      "UPDATE sc12 2 3",
      "12A sc12 2 {six("1.2 1 0.8 0.01 0 -0.02 1 1 1.1 1.5")}",
      "12B sc12 2 {six("1.32 1 0.76 0.034 0 -0.028 1 1 1.1 1.35")}",
      "12C sc12 2 {six("1.32 1 0.76 0.034 0 -0.028 1 1 1.1 1.35")}",
    ]

    expect send("bo", nudge_red("sc12", 1, "0.3")) == "ERR stale 2"
    expect send("bo", nudge_red("sc12", 2, "0.3")) == "OK 3"
    plain = six("1.5 1 0.8 0.01 0 -0.02 1 1 1.1 1.5")
    matched = six("1.65 1 0.76 0.04 0 -0.028 1 1 1.1 1.35")
    expect send("bo", "GET 12A 12B") == "OK 2\n12A sc12 3 {plain}\n12B sc12 3 {matched}"

    file = send("post", "EXPORT")
    exported = file.lines()
      .filter(
        line => ["<Slope>", "<Offset>", "<Power>", "<Saturation>"].any(it => line.contains(it))
      )
      .map(line => (line.cut('>').1 else "").cut('<').0)
    expect exported.join(" ") == "{plain} {matched} {matched}"
  })
}

test "a BALANCE gets the first refusal that applies, and changes nothing" {
  with_server(() => {
    match_a_camera()
    expect send("ann", nudge_red("sc12", 2, "0.3")) == "OK 3"
    expect send("dit", "ADD sc13 13A") == "OK 0"
    expect receive("monitor").contains("UPDATE sc12 3 3")
    reads = "GET 12A 12B 12C 13A\nSHOW sc12\nLOG sc12 0"
    before = send("post", reads)

    refusals: List<(Text, Text)> = [
      ("sc99 0 1 1 1 0 0 0 1 12A", "no_group sc99"),
      ("sc12 2 11 1 1 0 0 0 1 99Z", "stale 3"),
      ("sc12 4 2 1 1 0 0 0 1 12A", "stale 3"),
      ("sc12 3 11 1 1 0 0 0 1 12A 13A 99Z", "taken 13A sc13"),
      ("sc12 3 2 1 1 0 0 0 1 12A 99Z 13A", "no_shot 99Z"),
      ("sc12 3 1 1 1 0 -1.000001 0 1 12A", "range"),
      ("sc12 3 1 1 1 0 0 0 1", "args"),
      ("sc12 3 1 1 1 0 0 0 1{" 12A".repeat(101)}", "args"),
    ]
    for (arguments, reason) in refusals {
      expect send("ann", "BALANCE {arguments}") == "ERR {reason}"
      expect send("post", reads) == before
    }

    expect receive("monitor") == ""
  })
}

test "a shot's saturation stops at 4, and that doesn't wear its balance down" {
  with_server(() => {
    balance_and_trim_a_scene()
    reply = send("ann", "GET 12A 12B 12C")
    expect reply.lines()[1..].filter_map(line => line.words().last()).join(" ") == six("1 0.9 3")
  })
}

test "a BALANCE that changes no value still raises the version" {
  with_server(() => {
    subscribe_to_sc12()
    expect send("ann", "BALANCE sc12 0 1 1 1 0 0 0 1 12A") == "OK 1"
    expect receive("monitor") == update("sc12", 1, "1.000000", ["12A"])
  })
}

test "SHOW gives the group's own look, and the balance of each shot that's in it now" {
  with_server(() => {
    balance_and_trim_a_scene()
    own = "sc12 5 {six("1.5 1 0.8 0.01 0 -0.02 1 1 1.1 1")}"
    a = "12A {six("1 1 1 0 0 0 1")}"
    b = "12B {six("1.1 1 0.95 0.02 0 -0.01 0.9")}"
    c = "12C {six("1 1 1 0 0 0 3")}"
    expect send("ann", "SHOW sc12") == "OK 4\n{own}\n{a}\n{b}\n{c}"

    expect send("dit", "REMOVE 12B\nADD sc13 12B") == "OK\nOK 0"
    expect send("ann", "SHOW sc12") == "OK 3\n{own}\n{a}\n{c}"
    expect send("ann", "SHOW sc13") == "OK 2\nsc13 0 {neutral}\n12B {six("1 1 1 0 0 0 1")}"
    expect send("dit", "REMOVE 12B") == "OK"
    expect send("ann", "SHOW sc13") == "OK 1\nsc13 0 {neutral}"

    expect send("ann", "SHOW sc99") == "ERR no_group sc99"
    expect send("ann", "SHOW\nSHOW sc12 sc13\nSHOW <a>") == "ERR args\nERR args\nERR bad_name"
  })
}

test "the log lists a BALANCE among the other trims, with its shots once each in byte order" {
  with_server(() => {
    balance_and_trim_a_scene()
    power_loss()
    start([])
    reply = send("post", "LOG sc12 1")
    expect reply.count(" 2027-03-01T09:") == 4
    expect reply.split(' ').filter(word => not word.starts_with("2027-")).join(" ").lines() == [
      "OK 4",
      "2 balance {six("1.1 1 0.95 0.02 0 -0.01 0.9")} 12B 12C",
      "3 nudge {six("1.5 1 0.8 0.01 0 -0.02 1 1 1.1 1.5")}",
      "4 balance {six("1 1 1 0 0 0 3")} 12C",
      "5 nudge {six("1.5 1 0.8 0.01 0 -0.02 1 1 1.1 1")}",
    ]
  })
}

test "a shot starts neutral in another group, and has its balance again when it comes back" {
  with_server(() => {
    balance_and_trim_a_scene()
    expect send("dit", "ADD sc13 13A\nREMOVE 12B\nADD sc13 12B") == "OK 0\nOK\nOK 0"
    expect send("dit", "GET 12B") == "OK 1\n12B sc13 0 {neutral}"
    expect send("dit", "BALANCE sc13 0 2 2 2 0 0 0 2 12B\nREMOVE 12B") == "OK 1\nOK"
    expect send("dit", "BALANCE sc12 5 2 2 2 0 0 0 2 12B") == "ERR no_shot 12B"

    send_sigterm()
    start([])
    expect send("later", "ADD sc12 12B") == "OK 5"
    expect send("later", "GET 12B")
      == "OK 1\n12B sc12 5 {six("1.65 1 0.76 0.04 0 -0.028 1 1 1.1 0.9")}"
  })
}

test "a balance is rounded before it's checked, and may take a shot past a million" {
  with_server(() => {
    expect send("dit", "ADD sc13 13A") == "OK 0"
    expect send("ann", "SET sc13 0 1000000 0.333333 1 0 0 0 1 1 1 1") == "OK 1"
    expect send("ann", "BALANCE sc13 1 10.0000004 0.333333 0 -1 -0.000001 0 1 13A") == "OK 2"
    expect send("ann", "GET 13A")
      == "OK 1\n13A sc13 2 {six("10000000 0.111111 0 -1000000 0 0 1 1 1 1")}"
    expect send("ann", nudge_red("sc13", 2, "-1")) == "OK 3"
  })
}

test "when a BALANCE and a NUDGE name one version at once, one is told to redo it" {
  with_server(() => {
    expect send("dit", "ADD sc12 12A 12B") == "OK 0"
    (balanced, nudged) = simulate(
      only: [],
      () => tasks.all(
        () => send("ann", "BALANCE sc12 0 2 1 1 0 0 0 1 12B"),
        () => send("bo", nudge_red("sc12", 0, "0.5")),
      ),
    )
    expect [balanced, nudged].sorted() == ["ERR stale 1", "OK 1"]

    (a, b) = if balanced == "OK 1" { ("1.000000", "2.000000") } else { ("1.500000", "1.500000") }
    expect send("monitor", "GET 12A 12B")
      == "OK 2\n12A sc12 1 {with_red(a)}\n12B sc12 1 {with_red(b)}"
  })
}

test "a shot that's moved as it's balanced takes no balance with it" {
  with_server(() => {
    expect send("dit", "ADD sc12 12A 12B") == "OK 0"
    (balanced, moved) = simulate(
      only: [],
      () => tasks.all(
        () => send("ann", "BALANCE sc12 0 2 1 1 0 0 0 1 12A 12B"),
        () => send("dit", "REMOVE 12B\nADD sc13 12B"),
      ),
    )
    expect moved == "OK\nOK 0"
    expect balanced is "OK 1" | "ERR no_shot 12B" | "ERR taken 12B sc13"
    expect send("monitor", "GET 12B") == "OK 1\n12B sc13 0 {neutral}"

    shown = if balanced == "OK 1" { "1 {with_red("2.000000")}" } else { "0 {neutral}" }
    expect send("dit", "REMOVE 12B\nADD sc12 12B").starts_with("OK\nOK ")
    expect send("monitor", "GET 12A 12B") == "OK 2\n12A sc12 {shown}\n12B sc12 {shown}"
  })
}

// ## Renames

// Each exported shot's name and values, in the export's order.
fn exported_shots() -> List<Text> {
  file = send("post", "EXPORT")
  file.split_text("id=\"").list()[1..].map(correction => {
    values = ["<Slope>", "<Offset>", "<Power>", "<Saturation>"].map(
      tag => (correction.cut_text(tag).1 else "").cut('<').0
    )
    "{correction.cut('"').0} {values.join(" ")}"
  })
}

// This leaves sc12 at version 5, as above, and sc13 with just 13A.
fn set_up_two_scenes() {
  balance_and_trim_a_scene()
  expect send("dit", "ADD sc13 13A\nREMOVE 12B\nADD sc13 12B") == "OK 0\nOK\nOK 0"
  expect send("dit", "REMOVE 12B\nADD sc12 12B") == "OK\nOK 5"
  expect send("ann", "SET sc13 0 1000000 0.333333 1 0 0 0 1 1 1 1") == "OK 1"
  expect send("ann", "BALANCE sc13 1 10.0000004 0.333333 0 -1 -0.000001 0 1 13A") == "OK 2"
  expect receive("monitor").contains("UPDATE sc12 5 3")
}

// This goes on to version 6, with 12B renamed.
fn rename_and_trim() {
  set_up_two_scenes()
  expect send("dit", "RENAME 12B B002C014") == "OK 5"
  expect send("ann", nudge_red("sc12", 5, "0.5")) == "OK 6"
}

test "a renamed shot keeps its values, and takes its new name's place in the order" {
  with_server(() => {
    set_up_two_scenes()
    expect send("dit", "RENAME 12B B002C014") == "OK 5"

    a = six("1.5 1 0.8 0.01 0 -0.02 1 1 1.1 1")
    b = six("1.65 1 0.76 0.04 0 -0.028 1 1 1.1 0.9")
    c = six("1.5 1 0.8 0.01 0 -0.02 1 1 1.1 3")
    expect receive("monitor").lines()
      == ["UPDATE sc12 5 3", "12A sc12 5 {a}", "12C sc12 5 {c}", "B002C014 sc12 5 {b}"]
    expect send("ann", "GET 12B") == "ERR no_shot 12B"

    other = six("10000000 0.111111 0 -1000000 0 0 1 1 1 1")
    expect exported_shots() == ["12A {a}", "12C {c}", "13A {other}", "B002C014 {b}"]
  })
}

test "the colorist carries on from the same version, and the log keeps the old name" {
  with_server(() => {
    rename_and_trim()
    expect send("ann", "GET B002C014")
      == "OK 1\nB002C014 sc12 6 {six("2.2 1 0.76 0.05 0 -0.028 1 1 1.1 0.9")}"
    expect send("ann", "SHOW sc12").lines() == [
      "OK 4",
      "sc12 6 {six("2 1 0.8 0.01 0 -0.02 1 1 1.1 1")}",
      "12A {six("1 1 1 0 0 0 1")}",
      "12C {six("1 1 1 0 0 0 3")}",
      "B002C014 {six("1.1 1 0.95 0.02 0 -0.01 0.9")}",
    ]

    log = send("ann", "LOG sc12 1")
    expect log.starts_with("OK 5\n") and log.lines()[1].ends_with(" 12B 12C")
    expect log.lines()[1..].map(line => line.cut(' ').0) == ["2", "3", "4", "5", "6"]
  })
}

test "a RENAME gets the first refusal that applies, and changes nothing" {
  with_server(() => {
    rename_and_trim()
    expect receive("monitor").contains("UPDATE sc12 6 3")
    reads = "SHOW sc12\nSHOW sc13\nLOG sc12 0\nEXPORT"
    before = send("post", reads)

    refusals: List<(Text, Text)> = [
      ("12A", "args"),
      ("12A x y", "args"),
      ("99Z 12/A", "bad_name"),
      ("12/A x", "bad_name"),
      ("99Z 12A", "no_shot 99Z"),
      ("99Z 99Z", "no_shot 99Z"),
      ("12A 13A", "taken 13A sc13"),
      ("12A 12C", "taken 12C sc12"),
      ("12A 12A", "taken 12A sc12"),
    ]
    for (arguments, reason) in refusals {
      expect send("dit", "RENAME {arguments}") == "ERR {reason}"
      expect send("post", reads) == before
    }

    expect receive("monitor") == ""
  })
}

test "a shot can take a removed shot's name, and its own old name is left as if removed" {
  with_server(() => {
    rename_and_trim()
    expect send("dit", "REMOVE 12C") == "OK"
    expect send("ann", "NUDGE sc12 6 0 0 0 0 0 0 0 0 0 0.2") == "OK 7"
    expect send("dit", "RENAME 12A 12C") == "OK 7"

    matched = "sc12 7 {six("2.2 1 0.76 0.05 0 -0.028 1 1 1.1 1.08")}"
    both = "OK 2\n12C sc12 7 {six("2 1 0.8 0.01 0 -0.02 1 1 1.1 1.2")}\nB002C014 {matched}"
    expect send("ann", "GET 12C B002C014") == both
    send_sigterm()
    start([])
    expect send("later", "GET 12C B002C014") == both
    expect send("later", "GET 12A") == "ERR no_shot 12A"

    expect send("later", "ADD sc12 12B") == "OK 7"
    expect send("later", "GET 12B") == "OK 1\n12B {matched}"
    expect send("later", "GET 12C B002C014") == both
  })
}

test "a shot in a full group can be renamed" {
  with_server(() => {
    shots = List.filled_by(1000, i => "s{i.zero_pad(3)}")
    expect send("dit", "ADD big {shots.join(" ")}") == "OK 0"
    expect send("dit", "ADD big t") == "ERR full"
    expect send("dit", "RENAME s000 t") == "OK 0"

    lines = (shots[1..] + ["t"]).map(shot => "{shot} {six("1 1 1 0 0 0 1")}")
    expect send("ann", "SHOW big") == "OK 1001\nbig 0 {neutral}\n{lines.join("\n")}"
  })
}

test "a name that had other values at this version is refused until a trim, even after a restart" {
  with_server(() => {
    set_up_two_scenes()
    freed = each("12A", "12C")  // One has never been balanced.
    expect send("dit", each("REMOVE {freed}", "RENAME {freed} other")).starts_with("OK")
    expect send("dit", "ADD sc13 {freed}\nREMOVE {freed}") == "OK 2\nOK"
    power_loss()
    start([])

    before = exported_shots()
    expect send("later", "RENAME 12B {freed}") == "ERR recently_used {freed} sc12"
    expect exported_shots() == before

    expect send("later", nudge_red("sc12", 5, "0")) == "OK 6"
    expect send("later", "RENAME 12B {freed}") == "OK 6"
    expect send("later", "GET {freed}")
      == "OK 1\n{freed} sc12 6 {six("1.65 1 0.76 0.04 0 -0.028 1 1 1.1 0.9")}"
  })
}

test "a name can be used again at once, if it will show the values that it had" {
  with_server(() => {
    set_up_two_scenes()
    before = exported_shots()
    expect send("dit", "RENAME 12B typo\nRENAME typo 12B") == "OK 5\nOK 5"
    expect exported_shots() == before

    // With no saturation, 12A and 12C look alike, though their balances differ.
    expect send("ann", "NUDGE sc12 5 0 0 0 0 0 0 0 0 0 -1") == "OK 6"
    expect send("dit", "REMOVE 12A\nRENAME 12C 12A") == "OK\nOK 6"
    expect send("ann", "SHOW sc12").contains("\n12A {six("1 1 1 0 0 0 3")}\n")
  })
}

// README.md's way to swap two names at version 1, with the reply to each request.
const swap_steps: List<(Text, Text)> = [
  ("RENAME 12A x", "OK 1"),
  ("RENAME 12B y", "OK 1"),
  ("NUDGE sc12 1 0 0 0 0 0 0 0 0 0 0", "OK 2"),
  ("RENAME x 12B", "OK 2"),
  ("RENAME y 12A", "OK 2"),
]

test "two cameras swap names with one trim" {
  with_server(() => {
    expect send("dit", "ADD sc12 12A 12B\nBALANCE sc12 0 2 1 1 0 0 0 1 12B") == "OK 0\nOK 1"
    for (request, reply) in swap_steps { expect send("dit", request) == reply }
    expect send("monitor", "GET 12A 12B")
      == "OK 2\n12A sc12 2 {with_red("2.000000")}\n12B sc12 2 {neutral}"
    expect send("ann", "BALANCE sc12 1 3 1 1 0 0 0 1 12B") == "ERR stale 2"
  })
}

test "a BALANCE that arrives during a swap of neutral shots doesn't land on the wrong camera" {
  with_server(() => {
    expect send("dit", "ADD sc12 12A 12B\n{nudge_red("sc12", 0, "0")}") == "OK 0\nOK 1"
    for at, (request, reply) in swap_steps {
      expect send("dit", request) == reply
      expect send("ann", "BALANCE sc12 1 3 1 1 0 0 0 1 12A")
        == if at < 2 { "ERR no_shot 12A" } else { "ERR stale 2" }
    }

    expect exported_shots() == ["12A {neutral}", "12B {neutral}"]
  })
}

test "a RENAME leaves the balances that other groups keep under either name" {
  with_server(() => {
    expect send("dit", "ADD a x y\nBALANCE a 0 2 1 1 0 0 0 1 x") == "OK 0\nOK 1"
    expect send("dit", "BALANCE a 1 3 1 1 0 0 0 1 y\nREMOVE x\nREMOVE y") == "OK 2\nOK\nOK"
    expect send("dit", "ADD b x\nBALANCE b 0 4 1 1 0 0 0 1 x\nRENAME x y") == "OK 0\nOK 1\nOK 1"
    expect send("ann", "GET y") == "OK 1\ny b 1 {with_red("4.000000")}"

    expect send("dit", "REMOVE y\nADD a x y") == "OK\nOK 2"
    expect send("ann", "GET x y")
      == "OK 2\nx a 2 {with_red("2.000000")}\ny a 2 {with_red("3.000000")}"
  })
}

// This leaves sc12 at version 1, where 12A has twice the red slope of 12B.
fn balance_one_of_two() {
  expect send("dit", "ADD sc12 12A 12B\nBALANCE sc12 0 2 1 1 0 0 0 1 12A") == "OK 0\nOK 1"
}

test "whatever fails, a shot has just one of its names, with its balance" {
  with_server(() => {
    balance_one_of_two()
    reply = simulate(() => send("colorist", "RENAME 12A 12C"))
    wait(10s)  // A rename whose connection was lost may still be on its way to the disk.
    power_loss()
    start([])

    renamed = ["12B {neutral}", "12C {with_red("2.000000")}"]
    was_saved = exported_shots() == renamed
    expect was_saved or exported_shots() == ["12A {with_red("2.000000")}", "12B {neutral}"]
    if reply == "OK 1" { expect was_saved }
    if reply == "ERR not_saved" { expect not was_saved }

    expect send("again", "RENAME 12A 12C") == if was_saved { "ERR no_shot 12A" } else { "OK 1" }
    expect exported_shots() == renamed
  })
}

test "when two shots ask for one name at once, only one gets it, and a trim isn't made stale" {
  with_server(() => {
    balance_one_of_two()
    requests = ["RENAME 12A new", "RENAME 12B new", nudge_red("sc12", 1, "1")]
    replies = simulate(only: [], () => tasks.map_index(3, i => send("client-{i}", requests[i])))
    expect replies[2] == "OK 2"

    (a, b) = (with_red("4.000000"), with_red("2.000000"))
    if replies[0] is "OK 1" | "OK 2" {
      expect replies[1] == "ERR taken new sc12"
      expect exported_shots() == ["12B {b}", "new {a}"]
    } else {
      expect replies[0] == "ERR taken new sc12" and replies[1] is "OK 1" | "OK 2"
      expect exported_shots() == ["12A {a}", "new {b}"]
    }
  })
}

test "a shot that's renamed as it's balanced has the balance just if that was accepted" {
  with_server(() => {
    balance_one_of_two()
    replies = simulate(
      only: [],
      () => tasks.all(
        () => send("ann", "BALANCE sc12 1 3 1 1 0 0 0 1 12A"),
        () => send("dit", "RENAME 12A new"),
      ),
    )
    expect replies == ("OK 2", "OK 2") or replies == ("ERR no_shot 12A", "OK 1")

    red = if replies.0 == "OK 2" { "3.000000" } else { "2.000000" }
    expect exported_shots() == ["12B {neutral}", "new {with_red(red)}"]
  })
}

// ## Changes in doubt

const red_nudge = "NUDGE sc12 0 0.5 0 0 0 0 0 0 0 0 0"

// The request is left in doubt, and the disk stays failed.
fn fail_to_sync(request: Str) {
  expect send("dit", "ADD sc12 12A") == "OK 0"
  set_disk_fault(:error)
  expect send("colorist", request) == "ERR maybe_saved"
}

fn restart_on_working_disk() {
  kill()
  set_disk_fault(:ok)
  start([])
}

test "a trim stays in doubt on every connection while the disk stays failed" {
  with_server(() => {
    fail_to_sync(red_nudge)
    for name in ["colorist", "other"] { expect send(name, red_nudge) == "ERR maybe_saved" }
    expect send("monitor", "GET 12A") == "OK 1\n12A sc12 0 {neutral}"

    restart_on_working_disk()
    expect send("later", red_nudge) is "OK 1" | "ERR stale 1"
    expect send("later", "LOG sc12 0").starts_with("OK 1\n")
    expect send("later", "GET 12A") == "OK 1\n12A sc12 1 {with_red("1.500000")}"
  })
}

test "the next change that's saved ends the doubt" {
  with_server(() => {
    fail_to_sync(red_nudge)
    set_disk_fault(:ok)
    expect send("dit", "ADD sc13 13A") == "OK 0"
    set_disk_fault(:full)
    expect send("colorist", red_nudge) == "ERR not_saved"

    restart_on_working_disk()
    expect send("later", "LOG sc12 0") == "OK 0"
  })
}

test "a rename stays in doubt too, and lands once" {
  with_server(() => {
    fail_to_sync("RENAME 12A 12X")
    expect send("colorist", "RENAME 12A 12X") == "ERR maybe_saved"

    restart_on_working_disk()
    expect send("later", "RENAME 12A 12X") is "OK 0" | "ERR no_shot 12A"
    expect exported_shots() == ["12X {neutral}"]
  })
}

type Change = add | add_again | remove | rename | set | nudge | balance
type DiskState = works | is_full | fails_to_sync
type Mishap = change(Change, on_new_connection: Bool) | disk(DiskState) | restart
type Mishaps = List<Mishap> where it.size <= 16

fn Change.request(self, version: Int) -> Text {
  match self {
    :add => "ADD sc12 12B"
    :add_again => "ADD sc12 12A"
    :remove => "REMOVE 12B"
    :rename => "RENAME 12A 12B"
    :set => "SET sc12 {version} {with_red("2")}"
    :nudge => nudge_red("sc12", version, "0.5")
    :balance => "BALANCE sc12 {version} 2 1 1 0 0 0 1 12A"
  }
}

fn DiskState.fault(self) -> scenarios.DiskFault {
  match self {
    :works => :ok
    :is_full => :full
    :fails_to_sync => :error
  }
}

fn whole_day(connection: Str) -> Text { send(connection, "SHOW sc12\nLOG sc12 0\nEXPORT") }

test "not_saved never comes while a change is in doubt, and maybe_saved always has a cause" (
  first: Change,
  mishaps: Mishaps,
) {
  with_server(() => {
    expect send("dit", "ADD sc12 12A 12B\nREMOVE 12B") == "OK 0\nOK"
    var disk = DiskState.works, is_in_doubt = false, version = 0, client = 0
    for mishap in [Mishap.disk(:fails_to_sync), :change(first, false)] + mishaps {
      match mishap {
        :disk(state) => {
          disk = state
          set_disk_fault(disk.fault(), optional: true)
        }
        :change(change, on_new_connection) => {
          if on_new_connection { client += 1 }
          reply = send("client-{client}", change.request(version))
          if reply == "ERR not_saved" { expect disk is :is_full and not is_in_doubt }
          if reply == "ERR maybe_saved" {
            expect disk is :fails_to_sync or (disk is :is_full and is_in_doubt)
            is_in_doubt = true
          }

          if reply.starts_with("OK") { is_in_doubt = false }
          if reply.cut(' ').1?.to_int() is some(number) { version = number }
        }
        :restart => {
          shown = whole_day("client-{client}")
          restart_on_working_disk()
          client += 1
          if not is_in_doubt { expect whole_day("client-{client}") == shown }
          disk = :works
          is_in_doubt = false
        }
      }
    }
  })
}

test "a repeat that's sent before the first try has been answered is in doubt with it" {
  with_server(() => {
    expect send("dit", "ADD sc12 12A 12B") == "OK 0"
    set_disk_fault(:error)
    request = each(Change.add, Change.remove, Change.nudge).request(0)
    replies = simulate(only: [], () => tasks.map_index(4, i => send("try-{i}", request)))
    expect replies.all(reply => reply == "ERR maybe_saved")
  })
}

test "a change that was saved just before the disk failed doesn't end the doubt" {
  with_server(() => {
    set_disk_fault(:error_after(1), optional: true)
    requests = List.filled_by(3, i => "ADD group-{i} shot-{i}")
    replies = simulate(only: [], () => tasks.map(requests, request => send(request, request)))
    for at, reply in replies {
      if reply == "OK 0" { continue }
      expect reply == "ERR maybe_saved"
      expect send("again", requests[at]) == "ERR maybe_saved"
    }
  })
}

test "a full disk leaves nothing in doubt, however many changes it refuses at once" {
  with_server(() => {
    expect send("dit", "ADD sc12 12A") == "OK 0"
    set_disk_fault(:full)
    replies = simulate(only: [], () => tasks.map_index(3, i => send("try-{i}", red_nudge)))
    expect replies.all(reply => reply == "ERR not_saved")
  })
}

// ## Connections

test "a bad argument keeps the connection, and a line that isn't a command closes it" {
  with_server(() => {
    expect send("client", "ADD sc12") == "ERR args"
    expect send("client", "ADD sc12 <12A>") == "ERR bad_name"

    reply = write_bytes("client", "HELLO\nADD sc12 12A\n", 1s)
    expect reply.bytes() == "ERR unknown\n"
    expect reply.is_closed()
    expect send("other", "ADD sc13 12A") == "OK 0"
  })
}

test "a reply isn't held back while a later request waits for the disk" {
  with_server(() => {
    expect send("dit", "ADD sc12 12A") == "OK 0"
    set_disk_fault(:slow(2s))
    write = each(
      "ADD sc12 12B",
      "REMOVE 12A",
      "RENAME 12A 12B",
      "SET sc12 0 {neutral}",
      "BALANCE sc12 0 2 1 1 0 0 0 1 12A",
    )
    expect write_bytes("dit", "GET 12A\n{write}\n", 1s).bytes() == "OK 1\n12A sc12 0 {neutral}\n"
  })
}

test "a trim that's cut off in its last number isn't applied" {
  with_server(() => {
    expect send("colorist", "ADD sc12 12A") == "OK 0"
    if each(false, true) {
      expect send("colorist", "SUBSCRIBE sc12").starts_with("OK\n")
    }

    expect write_bytes("colorist", "SET sc12 0 1 1 1 0 0 0 1 1 1 0", 1s).bytes() == ""
    close("colorist")
    wait(1s)
    expect send("monitor", "GET 12A") == "OK 1\n12A sc12 0 {neutral}"
  })
}

test "a request may have extra spaces and tabs, and end in CR LF, but a reply's lines end in LF" {
  with_server(() => {
    expect write_bytes("client", "  ADD\tsc12   12A \r\n", 1s).bytes() == "OK 0\n"
    expect write_bytes("client", "GET 12A\r\n", 1s).bytes() == "OK 1\n12A sc12 0 {neutral}\n"
  })
}

test "a line may have 65,130 bytes, not counting its ending, and no more" {
  with_server(() => {
    ending = each("\n", "\r\n")
    expect send("client", "ADD sc12 12A") == "OK 0"
    expect write_bytes("client", "GET 12A".pad_end(65_130) + ending, 1s).bytes()
      == "OK 1\n12A sc12 0 {neutral}\n"

    reply = write_bytes("client", "GET 12A".pad_end(65_131) + ending, 1s)
    expect reply.bytes() == "ERR too_long\n"
    expect reply.is_closed()
  })
}

test "a line that's too long closes the connection" {
  with_server(() => {
    reply = write_bytes("client", "ADD sc12 {"a".repeat(66_000)}\n", 1s)
    expect reply.bytes() == "ERR too_long\n"
    expect reply.is_closed()
  })
}

// Reads whatever the named connection has been sent, to see whether the server has closed it.
fn is_closed(connection: Str) -> Bool { write_bytes(connection, [], 100ms).is_closed() }

test "a connection with no subscription is closed after an hour of silence, and no sooner" {
  with_server(() => {
    expect send("client", "ADD sc12 12A") == "OK 0"
    match each("never subscribed", "was refused", "unsubscribed") {
      "was refused" => expect send("client", "SUBSCRIBE sc99") == "ERR no_group sc99"
      "unsubscribed" => {
        expect send("client", "SUBSCRIBE sc12").starts_with("OK\n")
        wait(2h)
        expect send("client", "UNSUBSCRIBE sc12") == "OK"
      }
      else => {}
    }

    wait(59m)
    expect not is_closed("client")
    wait(2m)
    expect is_closed("client")
  })
}

type Client = colorist | quiet_monitor | busy_monitor

test "a request has 30 seconds to arrive, whether it stalls or trickles" {
  with_server(() => {
    client = each(Client.all)
    trickles = each(false, true)
    expect send("client", "ADD sc12 12A") == "OK 0"
    if client is not :colorist { expect send("client", "SUBSCRIBE sc12").starts_with("OK\n") }

    expect write_bytes("client", "GET 12A", 100ms).bytes() == ""
    for seen in 0..4 {
      wait(6500ms)
      if client is :busy_monitor {
        expect send("ann", nudge_red("sc12", seen, "1")) == "OK {seen + 1}"
      }

      expect not write_bytes("client", if trickles { " " } else { "" }, 100ms).is_closed()
    }

    wait(6s)
    expect is_closed("client")
  })
}

test "a monitor that leaves its updates unread is closed after a minute, and no sooner" {
  with_server(() => {
    shots = List.filled_by(1000, i => "s{i}")
    expect send("dit", "ADD big {shots.join(" ")}") == "OK 0"
    expect send("monitor", "SUBSCRIBE big").starts_with("OK\n")
    expect send("colorist", nudge_red("big", 0, "1")) == "OK 1"

    unread_for = each(55s, 65s)
    wait(unread_for)
    expect is_closed("monitor") == (unread_for > 1m)
  })
}

test "a shutdown doesn't wait for an idle client or a subscriber" {
  with_server(() => {
    expect send("dit", "ADD sc12 12A") == "OK 0"
    expect send("monitor", "SUBSCRIBE sc12").starts_with("OK\n")
    since = checkpoint()
    send_sigterm()
    expect since.exit_codes() == [0]
    expect checkpoint().at - since.at < 1000
  })
}
