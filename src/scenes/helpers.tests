// What the scenes share. A scene runs the real main on a simulated network, disk and clock.
import server/scenarios { write_bytes }
import ../main

pub fn with_server(scenario: fn()) {
  scenarios.run(main.main, settings: ["--listen", "127.0.0.1:8090"], scenario)
}

// Sends a request on the named connection, which stays open. Returns what arrives, without its last
// newline.
pub fn send(connection: Str, request: Str) -> Text {
  write_bytes(connection, "{request}\n", 10s).bytes().utf8_lossy().trim_suffix("\n")
}

// Returns what has been pushed to the named connection, or is within a second.
pub fn receive(connection: Str) -> Text {
  write_bytes(connection, [], 1s).bytes().utf8_lossy().trim_suffix("\n")
}

// Writes each of these numbers with six decimals, as a reply does.
pub fn values(numbers: Str) -> Text {
  numbers.words()
    .map(number => {
      (whole, fraction) = number.cut('.')
      "{whole}.{(fraction else "").pad_end(6, '0')}"
    })
    .join(" ")
}

pub const neutral: Text = values("1 1 1 0 0 0 1 1 1 1")
pub const neutral_balance: Text = values("1 1 1 0 0 0 1")

// The request that nudges just the red slope.
pub fn nudge_red(group: Str, seen: Int, change: Str) -> Text {
  "NUDGE {group} {seen} {change} 0 0 0 0 0 0 0 0 0"
}

// The update for a group whose shots all show this look.
pub fn update(group: Str, version: Int, look: Str, shots: [Str]) -> Text {
  lines = shots.map(shot => "\n{shot} {group} {version} {look}")
  "UPDATE {group} {version} {shots.size}{lines.join("")}"
}

pub fn subscribe_to_sc12() {
  expect send("dit", "ADD sc12 12A") == "OK 0"
  expect send("monitor", "SUBSCRIBE sc12") == "OK\n{update("sc12", 0, neutral, ["12A"])}"
}

// Leaves sc12 at version 3, with a different balance for each shot. Under the SET's look, 12B shows
// 1.65 1 0.76 0.04 0 -0.028 1 1 1.1 0.9, and 12C has a saturation of 3.
pub fn set_up_three_cameras() {
  expect send("dit", "ADD sc12 12A 12B 12C") == "OK 0"
  expect send("ann", "SET sc12 0 1.5 1 0.8 0.01 0 -0.02 1 1 1.1 1") == "OK 1"
  expect send("ann", "BALANCE sc12 1 1.1 1 0.95 0.02 0 -0.01 0.9 12B") == "OK 2"
  expect send("ann", "BALANCE sc12 2 1 1 1 0 0 0 3 12C") == "OK 3"
}

// Each exported shot's name and values, in the export's order.
pub fn exported_shots() -> List<Text> {
  file = send("post", "EXPORT")
  file.split_text("id=\"").list()[1..].map(correction => {
    numbers = ["<Slope>", "<Offset>", "<Power>", "<Saturation>"].map(
      tag => (correction.cut_text(tag).1 else "").cut('<').0
    )
    "{correction.cut('"').0} {numbers.join(" ")}"
  })
}
