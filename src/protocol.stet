// Parses a line into a request. README.md lists the commands.
import ./names { Name, max_name_size }
import ./rejection { Rejection }
import ./state { max_shots_per_group }

// One request can name every shot of the largest group.
const max_shots_per_request = max_shots_per_group
pub const max_line_size = (max_shots_per_request + 2) * (max_name_size + 1)

pub type Request = add(group: Name, shots: List<Name>) | get(shots: List<Name>)

pub fn parse(line: [u8]) -> Request {
  words = (line.utf8() else fail Rejection.unknown).words().list()
  match words[..] {
    ["ADD", group, _, ..] => :add(parse_name(group), parse_shots(words[2..]))
    ["GET", _, ..] => :get(parse_shots(words[1..]))
    ["ADD" | "GET", ..] => fail Rejection.args
    else => fail Rejection.unknown
  }
}

fn parse_name(word: Str) -> Name { Name.of(word) else fail Rejection.bad_name }

fn parse_shots(words: [Str]) -> List<Name> {
  if words.size > max_shots_per_request { fail Rejection.args }
  words.map(word => parse_name(word))
}
