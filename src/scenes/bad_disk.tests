// What colorists and monitors see when the disk is slow, full or failing, or the power goes.
import tasks
import server/scenarios { close, power_loss, set_disk_fault, start, wait, write_bytes }
import ./helpers {
  neutral, nudge_red, receive, send, subscribe_to_sc12, update, values, with_server,
}

with scenarios

// The trim that most of these tests try to save, and the look that it gives.
const nudge: Text = nudge_red("sc12", 0, "0.5")
const nudged: Text = values("1.5 1 1 0 0 0 1 1 1 1")

test "a trim that can't be saved is never shown" {
  with_server(() => {
    expect send("dit", "ADD sc12 12A") == "OK 0"
    set_disk_fault(:full)
    expect send("colorist", nudge) == "ERR not_saved"
    expect send("monitor", "GET 12A") == "OK 1\n12A sc12 0 {neutral}"

    set_disk_fault(:ok)
    expect send("colorist", nudge) == "OK 1"
  })
}

// This runs many times, with a crash, a power loss or a bad disk at each write and sync in turn.
test "whatever fails, a trim lands whole or not at all, and sending it again is safe" {
  with_server(() => {
    expect send("dit", "ADD sc12 12A 12B") == "OK 0"
    reply = simulate(() => send("colorist", nudge))

    trimmed = "OK 2\n12A sc12 1 {nudged}\n12B sc12 1 {nudged}"
    var shown = send("monitor", "GET 12A 12B")
    untrimmed = "OK 2\n12A sc12 0 {neutral}\n12B sc12 0 {neutral}"
    if reply == "" and shown == untrimmed {
      wait(10s)  // A trim whose connection was lost may still be on its way to the disk.
      shown = send("monitor", "GET 12A 12B")
    }

    was_saved = shown == trimmed
    expect was_saved or shown == untrimmed
    if reply == "OK 1" { expect was_saved }
    if reply == "ERR not_saved" { expect not was_saved }

    expect send("again", nudge) == if was_saved { "ERR stale 1" } else { "OK 1" }
    expect send("monitor", "GET 12A 12B") == trimmed
  })
}

test "a trim that's sent again while the first is still being saved lands only once" {
  with_server(() => {
    expect send("dit", "ADD sc12 12A") == "OK 0"
    set_disk_fault(:slow(5s))
    expect write_bytes("lost", "{nudge}\n", 1s).bytes() == ""
    close("lost")
    expect send("again", "LOG sc12 0") == "OK 0"

    expect send("again", nudge) == "ERR stale 1"
    expect send("again", "LOG sc12 0").starts_with("OK 1\n")
    expect send("again", "GET 12A") == "OK 1\n12A sc12 1 {nudged}"
  })
}

test "nobody is shown a trim while it waits for a slow disk" {
  with_server(() => {
    subscribe_to_sc12()
    exported = send("post", "EXPORT")
    set_disk_fault(:slow(20s))
    expect write_bytes("colorist", "{nudge}\n", 1s).bytes() == ""

    expect receive("monitor") == ""
    expect send("late", "SUBSCRIBE sc12") == "OK\n{update("sc12", 0, neutral, ["12A"])}"
    expect send("asker", "GET 12A") == "OK 1\n12A sc12 0 {neutral}"
    expect send("post", "LOG sc12 0") == "OK 0"
    expect send("post", "EXPORT") == exported

    wait(20s)
    expect receive("colorist") == "OK 1"
    for name in ["monitor", "late"] { expect receive(name) == update("sc12", 1, nudged, ["12A"]) }
  })
}

test "a subscriber isn't sent a trim that a full disk refused, and still gets the next" {
  with_server(() => {
    subscribe_to_sc12()
    set_disk_fault(:full)
    expect send("colorist", nudge) == "ERR not_saved"
    expect receive("monitor") == ""

    set_disk_fault(:ok)
    expect send("colorist", nudge_red("sc12", 0, "0.25")) == "OK 1"
    expect receive("monitor") == update("sc12", 1, values("1.25 1 1 0 0 0 1 1 1 1"), ["12A"])
  })
}

test "a subscriber isn't sent a trim whose sync failed" {
  with_server(() => {
    subscribe_to_sc12()
    set_disk_fault(:error)
    expect send("colorist", nudge) == "ERR maybe_saved"
    expect receive("monitor") == ""
  })
}

test "whatever fails, what a subscriber was shown survives a power failure" {
  with_server(() => {
    subscribe_to_sc12()
    (request, changed) = each(
      (nudge, update("sc12", 1, nudged, ["12A"])),
      (
        "BALANCE sc12 0 2 1 1 0 0 0 1 12A",
        update("sc12", 1, values("2 1 1 0 0 0 1 1 1 1"), ["12A"]),
      ),
      ("ADD sc12 12B", update("sc12", 0, neutral, ["12A", "12B"])),
      ("REMOVE 12A", update("sc12", 0, neutral, [])),
      ("RENAME 12A 12B", update("sc12", 0, neutral, ["12B"])),
    )
    (reply, during) = simulate(
      () => tasks.all(() => send("colorist", request), () => write_bytes("monitor", [], 1s))
    )
    later = write_bytes("monitor", [], 1s)
    pushed = Text((during.bytes() + later.bytes()).utf8_lossy().trim_suffix("\n"))
    was_dropped = during.is_closed() or later.is_closed()
    expect pushed == "" or pushed == changed
    if reply.starts_with("OK") and not was_dropped { expect pushed == changed }

    power_loss()
    start([])
    saved = send("restarted", "SUBSCRIBE sc12").trim_prefix("OK\n")
    expect saved == changed or saved == update("sc12", 0, neutral, ["12A"])
    if pushed == changed or reply.starts_with("OK") { expect saved == changed }
    if reply == "ERR not_saved" { expect saved != changed }
  })
}
