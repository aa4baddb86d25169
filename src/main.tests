// These tests run the real main on a simulated network, disk and clock.
import tasks
import server/scenarios { checkpoint, power_loss, send_sigterm, start, write_bytes }

with scenarios

fn with_server(scenario: fn()) {
  scenarios.run(main, settings: ["--listen", "127.0.0.1:8090"], scenario)
}

// Sends a request on the named connection, which stays open. Returns what arrives, without its last
// newline.
fn send(connection: Str, request: Str) -> Text {
  write_bytes(connection, "{request}\n", 10s).bytes().utf8_lossy().trim_suffix("\n")
}

const neutral =
  "1.000000 1.000000 1.000000 0.000000 0.000000 0.000000 1.000000 1.000000 1.000000 1.000000"

// ## Shots and groups

test "a monitor gets the shots that it asks for, in its own order" {
  with_server(() => {
    expect send("dit", "ADD sc12 12A 12B") == "OK 0"
    expect send("dit", "ADD sc13 13A") == "OK 0"
    expect send("monitor", "GET 13A 12B") == "OK 2\n13A sc13 0 {neutral}\n12B sc12 0 {neutral}"
    expect send("monitor", "GET 12A 12a") == "ERR no_shot 12a"
    expect send("monitor", "GET") == "ERR args"
  })
}

test "a shot is in one group, even after a power failure" {
  with_server(() => {
    expect send("dit", "ADD sc12 12A 12B") == "OK 0"
    expect send("dit", "ADD sc12 12B 12C 12C") == "OK 0"

    power_loss()
    start([])
    expect send("later", "ADD sc13 12C") == "ERR taken 12C sc12"
  })
}

test "an ADD that's refused partway adds nothing" {
  with_server(() => {
    expect send("dit", "ADD sc12 12A") == "OK 0"
    expect send("dit", "ADD sc13 13A 12A") == "ERR taken 12A sc12"
    expect send("dit", "ADD sc14 13A") == "OK 0"
  })
}

test "when two groups ask for one shot at once, only one gets it" {
  with_server(() => {
    replies = simulate(only: [], () => tasks.map(["a", "b"], name => send(name, "ADD {name} 12A")))
    expect replies == ["OK 0", "ERR taken 12A a"] or replies == ["ERR taken 12A b", "OK 0"]
  })
}

// ## Connections

test "a bad argument keeps the connection, and a line that isn't a command closes it" {
  with_server(() => {
    expect send("client", "ADD sc12") == "ERR args"
    expect send("client", "ADD sc12 <12A>") == "ERR bad_name"

    reply = write_bytes("client", "HELLO\nADD sc12 12A\n", 1s)
    expect reply.bytes() == "ERR unknown\n"
    expect reply.is_closed()
    expect send("other", "ADD sc13 12A") == "OK 0"
  })
}

test "a line that's too long closes the connection" {
  with_server(() => {
    reply = write_bytes("client", "ADD sc12 {"a".repeat(66_000)}\n", 1s)
    expect reply.bytes() == "ERR too_long\n"
    expect reply.is_closed()
  })
}

test "a shutdown doesn't wait for an idle client" {
  with_server(() => {
    expect send("dit", "ADD sc12 12A") == "OK 0"
    since = checkpoint()
    send_sigterm()
    expect since.exit_codes() == [0]
    expect checkpoint().at - since.at < 1000
  })
}
