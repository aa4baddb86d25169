// What the scenes share. A scene runs the real main on a simulated network, disk and clock.
import server/scenarios { write_bytes }
import ../main

pub fn with_server(scenario: fn()) {
  scenarios.run(main.main, settings: ["--listen", "127.0.0.1:8090"], scenario)
}

// Sends a request on the named connection, which stays open. Returns what arrives, without its last
// newline.
pub fn send(connection: Str, request: Str) -> Text {
  write_bytes(connection, "{request}\n", 10s).bytes().utf8_lossy().trim_suffix("\n")
}

// Returns what has been pushed to the named connection, or is within a second.
pub fn receive(connection: Str) -> Text {
  write_bytes(connection, [], 1s).bytes().utf8_lossy().trim_suffix("\n")
}

// Writes each of these numbers with six decimals, as a reply does.
pub fn values(numbers: Str) -> Text {
  numbers.words()
    .map(number => {
      (whole, fraction) = number.cut('.')
      "{whole}.{(fraction else "").pad_end(6, '0')}"
    })
    .join(" ")
}

pub const neutral: Text = values("1 1 1 0 0 0 1 1 1 1")
pub const neutral_balance: Text = values("1 1 1 0 0 0 1")

// The request that nudges just the red slope.
pub fn nudge_red(group: Str, seen: Int, change: Str) -> Text {
  "NUDGE {group} {seen} {change} 0 0 0 0 0 0 0 0 0"
}

// The update for a group whose shots all show this look.
pub fn update(group: Str, version: Int, look: Str, shots: [Str]) -> Text {
  lines = shots.map(shot => "\n{shot} {group} {version} {look}")
  "UPDATE {group} {version} {shots.size}{lines.join("")}"
}

pub fn subscribe_to_sc12() {
  expect send("dit", "ADD sc12 12A") == "OK 0"
  expect send("monitor", "SUBSCRIBE sc12") == "OK\n{update("sc12", 0, neutral, ["12A"])}"
}

pub fn match_a_camera() {
  expect send("dit", "ADD sc12 12A 12B 12C") == "OK 0"
  expect send("ann", "SET sc12 0 1.2 1 0.8 0.01 0 -0.02 1 1 1.1 1.5") == "OK 1"
  expect send("monitor", "SUBSCRIBE sc12").starts_with("OK\n")
  expect send("ann", "BALANCE sc12 1 1.1 1 0.95 0.02 0 -0.01 0.9 12C 12B 12C") == "OK 2"
}

// This leaves sc12 at version 5, with a different balance for each shot.
pub fn balance_and_trim_a_scene() {
  match_a_camera()
  expect send("ann", nudge_red("sc12", 2, "0.3")) == "OK 3"
  expect send("ann", "BALANCE sc12 3 1 1 1 0 0 0 3 12C") == "OK 4"
  expect send("ann", "GET 12C") == "OK 1\n12C sc12 4 {values("1.5 1 0.8 0.01 0 -0.02 1 1 1.1 4")}"
  expect send("ann", "NUDGE sc12 4 0 0 0 0 0 0 0 0 0 -0.5") == "OK 5"
}

// Each exported shot's name and values, in the export's order.
pub fn exported_shots() -> List<Text> {
  file = send("post", "EXPORT")
  file.split_text("id=\"").list()[1..].map(correction => {
    numbers = ["<Slope>", "<Offset>", "<Power>", "<Saturation>"].map(
      tag => (correction.cut_text(tag).1 else "").cut('<').0
    )
    "{correction.cut('"').0} {numbers.join(" ")}"
  })
}
