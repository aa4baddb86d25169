// The text of the replies that have several lines.
import time
import ./ccc
import ./groups { Version }
import ./names { Name }
import ./state { ShotLook, State }

// A line has two names, a version and ten numbers, and is copied as the reply grows.
pub const memory_per_line = 1024

pub const log_page_size = 1_000

pub fn looks(state: State, shots: [Name]) -> Text { shot_listing("OK", state.looks_of(shots)) }

pub fn update(state: State, group: Name) -> Text {
  header = "UPDATE {group} {state.group(group).version}"
  shot_listing(header, state.looks_in(group))
}

pub fn log_page(state: State, group: Name, after: Version) -> Text {
  lines = state.log_after(group, after, log_page_size).map(((version, entry)) => {
    "{version} {time.format(entry.at)} {entry.kind.name} {entry.look.text()}"
  })

  listing("OK", lines)
}

pub fn export(state: State) -> Text {
  file = ccc.collection(state.all_looks())
  "OK {file.count("\n")}\n{file}"
}

fn shot_listing(header: Str, shots: [ShotLook]) -> Text {
  listing(header, shots.map(it => "{it.shot} {it.group} {it.version} {it.look.text()}"))
}

// The first line ends with the number of lines that follow it.
fn listing(header: Str, lines: [Text]) -> Text {
  var reply = "{header} {lines.size}\n"
  for line in lines { reply.add("{line}\n") }
  reply
}
