// Colorists race on the real store, over a simulated disk that fails, while the text that a monitor
// would be sent is checked at every step.
import sim
import system { FakeDisk }
import tasks
import server/rules
import server/saved_state
import ./looks { Cdl, Trim }
import ./state { database }

with Fs, Disk, FileInfo, FileControl = FakeDisk.new()

const group_names: List<Name> = ["a", "b"]
const first_shots: List<Name> = ["a1", "b1", "a2", "b2"]

// Nudges the red slope by one, from the latest version, and returns whether that was confirmed.
fn nudge(group: Name) -> Bool {
  trim = Trim {
    kind: :nudge,
    values: Cdl.from_numbers([1.0, 0.0, 0.0, 0.0, 0.0, 0.0, 0.0, 0.0, 0.0, 0.0]),
  }

  seen = database.state().group(group).version
  _ = database.change(
    rules.no_caller(),
    (state, tx) => state.trim(group, seen, trim, tx.now),
  ) catch _ {
    return false
  }

  true
}

fn add(group: Name, shots: [Name]) {
  _ = database.change(rules.no_caller(), (state, _) => state.add_shots(group, shots))
}

// Whether each group has one version throughout these replies, and each shot has had just that many
// nudges.
fn is_unmixed(text: Str) -> Bool {
  var versions = Map<Text, Text>()
  text.lines().all(line => match line.words().list()[..] {
    ["OK", _] => true
    ["UPDATE", group, version, _] => versions.get_or_insert(group, version) == version
    [_, group, version, red_slope, ..] => versions.get_or_insert(group, version) == version
      and version.to_int() is some(nudges)
      and red_slope == "{nudges + 1}.000000"
    else => false
  })
}

fn nothing_is_mixed() -> Bool {
  state = database.state()
  is_unmixed(looks(state, first_shots) + update(state, "a") + update(state, "b")) catch _ { false }
}

expect not is_unmixed("OK 2\na1 a 1 2.000000\na2 a 0 1.000000")
expect not is_unmixed("OK 2\na1 a 1 2.000000\na2 a 1 1.000000")

test "at no step does a group show mixed versions" {
  with saved_state.Store = database.open_in("day") {
    add("a", ["a1", "a2"])
    add("b", ["b1", "b2"])
    always(nothing_is_mixed, () => simulate(() => {
      _ = tasks.all(
        () => tasks.map(group_names, group => nudge(group) and nudge(group)),
        () => nudge("a"),
        () => add("a", ["a3"]) catch _ {},
      )
    }))
  }
}
