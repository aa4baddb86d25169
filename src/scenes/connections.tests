// How lines are read, and when a connection is closed.
import server/scenarios { checkpoint, close, send_sigterm, set_disk_fault, wait, write_bytes }
import ./helpers { neutral, nudge_red, send, with_server }

with scenarios

test "a bad argument keeps the connection, and a line that isn't a command closes it" {
  with_server(() => {
    expect send("client", "ADD sc12") == "ERR args"
    expect send("client", "ADD sc12 <12A>") == "ERR bad_name"

    reply = write_bytes("client", "HELLO\nADD sc12 12A\n", 1s)
    expect reply.bytes() == "ERR unknown\n"
    expect reply.is_closed()
    expect send("other", "ADD sc13 12A") == "OK 0"
  })
}

test "a reply isn't held back while a later request waits for the disk" {
  with_server(() => {
    expect send("dit", "ADD sc12 12A") == "OK 0"
    set_disk_fault(:slow(2s))
    write = each(
      "ADD sc12 12B",
      "REMOVE 12A",
      "RENAME 12A 12B",
      "SET sc12 0 {neutral}",
      "BALANCE sc12 0 2 1 1 0 0 0 1 12A",
    )
    expect write_bytes("dit", "GET 12A\n{write}\n", 1s).bytes() == "OK 1\n12A sc12 0 {neutral}\n"
  })
}

test "a trim that's cut off in its last number isn't applied" {
  with_server(() => {
    expect send("colorist", "ADD sc12 12A") == "OK 0"
    if each(false, true) {
      expect send("colorist", "SUBSCRIBE sc12").starts_with("OK\n")
    }

    expect write_bytes("colorist", "SET sc12 0 1 1 1 0 0 0 1 1 1 0", 1s).bytes() == ""
    close("colorist")
    wait(1s)
    expect send("monitor", "GET 12A") == "OK 1\n12A sc12 0 {neutral}"
  })
}

test "a request may have extra spaces and tabs, and end in CR LF, but a reply's lines end in LF" {
  with_server(() => {
    expect write_bytes("client", "  ADD\tsc12   12A \r\n", 1s).bytes() == "OK 0\n"
    expect write_bytes("client", "GET 12A\r\n", 1s).bytes() == "OK 1\n12A sc12 0 {neutral}\n"
  })
}

test "a line may have 65,130 bytes, not counting its ending, and no more" {
  with_server(() => {
    ending = each("\n", "\r\n")
    expect send("client", "ADD sc12 12A") == "OK 0"
    expect write_bytes("client", "GET 12A".pad_end(65_130) + ending, 1s).bytes()
      == "OK 1\n12A sc12 0 {neutral}\n"

    reply = write_bytes("client", "GET 12A".pad_end(65_131) + ending, 1s)
    expect reply.bytes() == "ERR too_long\n"
    expect reply.is_closed()
  })
}

test "a line that's too long closes the connection" {
  with_server(() => {
    reply = write_bytes("client", "ADD sc12 {"a".repeat(66_000)}\n", 1s)
    expect reply.bytes() == "ERR too_long\n"
    expect reply.is_closed()
  })
}

// Reads whatever the named connection has been sent, to see whether the server has closed it.
fn is_closed(connection: Str) -> Bool { write_bytes(connection, [], 100ms).is_closed() }

test "a connection with no subscription is closed after an hour of silence, and no sooner" {
  with_server(() => {
    expect send("client", "ADD sc12 12A") == "OK 0"
    match each("never subscribed", "was refused", "unsubscribed") {
      "was refused" => expect send("client", "SUBSCRIBE sc99") == "ERR no_group sc99"
      "unsubscribed" => {
        expect send("client", "SUBSCRIBE sc12").starts_with("OK\n")
        wait(2h)
        expect send("client", "UNSUBSCRIBE sc12") == "OK"
      }
      else => {}
    }

    wait(59m)
    expect not is_closed("client")
    wait(2m)
    expect is_closed("client")
  })
}

type Client = colorist | quiet_monitor | busy_monitor

test "a request has 30 seconds to arrive, whether it stalls or trickles" {
  with_server(() => {
    client = each(Client.all)
    trickles = each(false, true)
    expect send("client", "ADD sc12 12A") == "OK 0"
    if client is not :colorist { expect send("client", "SUBSCRIBE sc12").starts_with("OK\n") }

    expect write_bytes("client", "GET 12A", 100ms).bytes() == ""
    for seen in 0..4 {
      wait(6500ms)
      if client is :busy_monitor {
        expect send("ann", nudge_red("sc12", seen, "1")) == "OK {seen + 1}"
      }

      expect not write_bytes("client", if trickles { " " } else { "" }, 100ms).is_closed()
    }

    wait(6s)
    expect is_closed("client")
  })
}

test "a monitor that leaves its updates unread is closed after a minute, and no sooner" {
  with_server(() => {
    shots = List.filled_by(1000, i => "s{i}")
    expect send("dit", "ADD big {shots.join(" ")}") == "OK 0"
    expect send("monitor", "SUBSCRIBE big").starts_with("OK\n")
    expect send("colorist", nudge_red("big", 0, "1")) == "OK 1"

    unread_for = each(55s, 65s)
    wait(unread_for)
    expect is_closed("monitor") == (unread_for > 1m)
  })
}

test "a shutdown doesn't wait for an idle client or a subscriber" {
  with_server(() => {
    expect send("dit", "ADD sc12 12A") == "OK 0"
    expect send("monitor", "SUBSCRIBE sc12").starts_with("OK\n")
    since = checkpoint()
    send_sigterm()
    expect since.exit_codes() == [0]
    expect checkpoint().at - since.at < 1000
  })
}
