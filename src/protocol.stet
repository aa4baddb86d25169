// Parses a line into a request. README.md lists the commands.
import ./balances { BalanceNumbers }
import ./groups { Version }
import ./looks { Cdl, LookTrim, LookTrimKind }
import ./names { Name, max_name_size }
import ./rejection { Rejection }
import ./state { max_shots_per_group }

// One request can name every shot of the largest group.
const max_shots_per_request = max_shots_per_group
pub const max_line_size = (max_shots_per_request + 2) * (max_name_size + 1)

const max_shots_per_balance = 100

pub type Request =
  | add(group: Name, shots: List<Name>)
  | remove(shot: Name)
  | rename(shot: Name, new_name: Name)
  | get(shots: List<Name>)
  | show(group: Name)
  | trim_look(group: Name, seen: Version, trim: LookTrim)
  | balance(group: Name, seen: Version, numbers: BalanceNumbers, shots: List<Name>)
  | subscribe(group: Name)
  | unsubscribe(group: Name)
  | log(group: Name, after: Version)
  | export

pub fn Request.is_write(self) -> Bool {
  match self {
    :add(_, _) | :remove(_) | :rename(_, _) | :trim_look(_, _, _) | :balance(_, _, _, _) => true
    :get(_) | :show(_) | :subscribe(_) | :unsubscribe(_) | :log(_, _) | :export => false
  }
}

pub fn parse(line: [u8]) -> Request {
  words = (line.utf8() else fail Rejection.unknown).words().list()
  match words[..] {
    ["ADD", group, _, ..] => :add(parse_name(group), parse_shots(words[2..]))
    ["REMOVE", shot] => :remove(parse_name(shot))
    ["RENAME", shot, new_name] => :rename(parse_name(shot), parse_name(new_name))
    ["GET", _, ..] => :get(parse_shots(words[1..]))
    ["SHOW", group] => :show(parse_name(group))
    ["SET", group, seen, ..] => parse_look_trim(:set, group, seen, words[3..])
    ["NUDGE", group, seen, ..] => parse_look_trim(:nudge, group, seen, words[3..])
    ["BALANCE", group, seen, ..] => parse_balance(group, seen, words[3..])
    ["SUBSCRIBE", group] => :subscribe(parse_name(group))
    ["UNSUBSCRIBE", group] => :unsubscribe(parse_name(group))
    ["LOG", group, after] => :log(parse_name(group), parse_version(after))
    ["EXPORT"] => :export
    [word, ..] if is_command(word) => fail Rejection.args
    else => fail Rejection.unknown
  }
}

fn is_command(word: Str) -> Bool {
  word is "ADD" | "REMOVE" | "RENAME" | "GET" | "SHOW" | "SET" | "NUDGE" | "BALANCE" | "SUBSCRIBE"
    | "UNSUBSCRIBE" | "LOG" | "EXPORT"
}

fn parse_name(word: Str) -> Name { Name.of(word) else fail Rejection.bad_name }

fn parse_shots(words: [Str]) -> List<Name> {
  if words.size > max_shots_per_request { fail Rejection.args }
  words.map(word => parse_name(word))
}

fn parse_version(word: Str) -> Version {
  Version.of(word.parse_digits(10) else fail Rejection.bad_number) else fail Rejection.bad_number
}

fn parse_number(word: Str) -> F64 { word.to_float() else fail Rejection.bad_number }

fn parse_look_trim(kind: LookTrimKind, group: Str, seen: Str, words: [Str]) -> Request {
  var numbers = [0.0; 10]
  if words.size != numbers.size { fail Rejection.args }
  for at, word in words { numbers[at] = parse_number(word) }
  trim = LookTrim { kind, values: Cdl.from_numbers(numbers) }
  :trim_look(parse_name(group), parse_version(seen), trim)
}

fn parse_balance(group: Str, seen: Str, words: [Str]) -> Request {
  var numbers = [0.0; 7]
  if not (1 <= words.size - numbers.size <= max_shots_per_balance) { fail Rejection.args }
  for at, word in words[..numbers.size] { numbers[at] = parse_number(word) }
  :balance(parse_name(group), parse_version(seen), numbers, parse_shots(words[numbers.size..]))
}
