// The text of the replies that have several lines.
import ./state { ShotLook }

// A line has two names, a version and ten numbers, and is copied as the reply grows.
pub const memory_per_line = 1024

pub fn shot_listing(header: Str, shots: [ShotLook]) -> Text {
  listing(header, shots.map(it => "{it.shot} {it.group} {it.version} {it.look.text()}"))
}

// The first line ends with the number of lines that follow it.
fn listing(header: Str, lines: [Text]) -> Text {
  var reply = "{header} {lines.size}\n"
  for line in lines { reply.add("{line}\n") }
  reply
}
