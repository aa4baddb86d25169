// The text of the replies that have several lines.
import time
import ./ccc
import ./groups { Version }
import ./memory
import ./names { Name }
import ./state { LogEntry, ShotLook, State }

const log_page_size = 1_000

pub fn looks(state: State, shots: [Name]) -> Text {
  // A reply has a line for each look that was gathered, in order, and its header counts them.
  claim if state.looks_of(shots) returns shown {
    succeeds and result == "OK {shown.size}\n" + shot_lines(shown)
  }

  shot_listing("OK", state.looks_of(shots))
}

pub fn update(state: State, group: Name) -> Text {
  // An update has the group's version, and a line for each of its shots.
  claim if state.group(group) returns row and state.looks_in(group) returns shown {
    succeeds and result == "UPDATE {group} {row.version} {shown.size}\n" + shot_lines(shown)
  }

  header = "UPDATE {group} {state.group(group).version}"
  shot_listing(header, state.looks_in(group))
}

// The group's own look, and then each of its shots' balances.
pub fn show(state: State, group: Name) -> Text {
  row = state.group(group)
  var lines: List<Text> = ["{group} {row.version} {row.look.text()}"]
  for (shot, balance) in state.balances_in(group) { lines.push("{shot} {balance.text()}") }
  listing("OK", lines)
}

// The trims that a LOG will list, and the memory that writing them takes. The log's entries never
// change, so both stay right if more trims land before the page is written.
pub data LogPage { group: Name, after: Version, size: Size, memory_needed: Int }

pub fn choose_log_page(state: State, group: Name, after: Version) -> LogPage {
  costs = state.log_after(group, after, log_page_size).map(row => row.read(memory.for_log_line))
  LogPage { group, after, size: costs.size, memory_needed: costs.sum() }
}

// A page can name 100,000 shots, so each line goes straight into the reply.
pub fn log_page(state: State, page: LogPage) -> Text {
  var reply = "OK {page.size}\n"
  for row in state.log_after(page.group, page.after, page.size) {
    entry = row.value()
    reply.add("{row.key().1} {time.format(entry.at)} {describe(entry)}\n")
  }

  reply
}

fn describe(entry: LogEntry) -> Text {
  match entry.kind {
    :set => "set {entry.look.text()}"
    :nudge => "nudge {entry.look.text()}"
    :balance(balance, shots) => "balance {balance.text()} {shots.join(" ")}"
  }
}

pub fn export(state: State) -> Text {
  // The export is the collection of every shot's look, after a count of its lines.
  claim if state.all_looks() returns shown {
    succeeds and result == "OK {ccc.collection(shown).count("\n")}\n{ccc.collection(shown)}"
  }

  file = ccc.collection(state.all_looks())
  "OK {file.count("\n")}\n{file}"
}

spec fn shot_lines(shots: [ShotLook]) -> [u8] {
  shots.flat_map(it => "{it.shot} {it.group} {it.version} {it.values.text()}\n".bytes)
}

fn shot_listing(header: Str, shots: [ShotLook]) -> Text {
  claim result == "{header} {shots.size}\n" + shot_lines(shots)

  listing(header, shots.map(it => "{it.shot} {it.group} {it.version} {it.values.text()}"))
}

// The first line ends with the number of lines that follow it.
fn listing(header: Str, lines: [Text]) -> Text {
  claim result == "{header} {lines.size}\n" + lines.flat_map(line => line + "\n")

  var reply = "{header} {lines.size}\n"
  for line in lines { reply.add("{line}\n") }
  reply
}
