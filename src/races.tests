// Colorists race on the real store, over a simulated disk that fails, while the text that a monitor
// would be sent, or the export, is checked at every step.
import sim
import system { FakeDisk }
import tasks
import server/rules
import server/saved_state
import ./groups { Version }
import ./looks { Cdl, LookTrim }
import ./names { Name }
import ./rejection { Rejection }
import ./replies { export, show, update }
import ./state { database, State }

with Fs, Disk, FileInfo, FileControl = FakeDisk.new()

// Returns whether the change was confirmed.
fn save(apply: fn(edit State, Moment) -> Version fails Rejection) -> Bool {
  _ = database.change(rules.no_caller(), (state, tx) => apply(edit state, tx.now)) catch _ {
    return false
  }

  true
}

fn add(group: Name, shots: [Name]) -> Bool { save((state, _) => state.add_shots(group, shots)) }

// Nudges the red slope by one, from the latest version.
fn nudge(group: Name) -> Bool {
  values = Cdl.from_numbers([1.0, 0.0, 0.0, 0.0, 0.0, 0.0, 0.0, 0.0, 0.0, 0.0])
  seen = database.state().group(group).version
  save((state, now) => state.trim_look(group, seen, LookTrim { kind: :nudge, values }, now))
}

// Gives these shots of the group "a" a red gain.
fn balance(seen: Version, gain: F64, shots: [Name]) -> Bool {
  numbers = [gain, 1.0, 1.0, 0.0, 0.0, 0.0, 1.0]
  save((state, now) => state.balance_shots("a", seen, numbers, shots, now))
}

fn rename(shot: Name, new_name: Name) -> Bool {
  save((state, _) => state.rename_shot(shot, new_name))
}

// The text of each of the export's corrections, from the shot's name in quotes.
fn corrections(state: State) -> List<Text> {
  export(state).split_text("<ColorCorrection id=").list()[1..].map(text => Text(text))
}

fn has_lines_starting(text: Str, starts: [Text]) -> Bool {
  lines = text.lines()
  lines.size == starts.size and every at, start in starts { lines[at].starts_with(start) }
}

// ## Versions

const group_names: List<Name> = ["a", "b"]
const first_shots: List<Name> = ["a1", "b1", "a2", "b2"]

// Whether each group has one version throughout these replies, and each shot has had just that many
// nudges. This runs at every step, so it splits only the start of each line.
fn is_unmixed(text: Str) -> Bool {
  var versions = Map<Text, Text>()
  text.lines().all(line => match line.first_bytes(24).words().list()[..] {
    ["OK", _] => true
    ["UPDATE", group, version, _] => versions.get_or_insert(group, version) == version
    [_, group, version, red_slope, ..] => versions.get_or_insert(group, version) == version
      and version.to_int() is some(nudges)
      and red_slope == "{nudges + 1}.000000"
    else => false
  })
}

fn nothing_is_mixed() -> Bool {
  state = database.state()
  {
    is_unmixed(replies.looks(state, first_shots) + update(state, "a") + update(state, "b"))
  } catch _ {
    false
  }
}

expect not is_unmixed("OK 2\na1 a 1 2.000000\na2 a 0 1.000000")
expect not is_unmixed("OK 2\na1 a 1 2.000000\na2 a 1 1.000000")

// Whether the export has each shot once, at its group's version, and with just that many nudges.
fn export_is_unmixed() -> Bool {
  state = database.state()
  {
    exported = corrections(state)
    shots = if state.count_shots() == 4 {
      ["a1", "a2", "b1", "b2"]
    } else {
      ["a1", "a2", "a3", "b1", "b2"]
    }

    if exported.size != shots.size { return false }
    for at, shot in shots {
      group = Name(shot[..1])
      version = state.group(group).version
      text = exported[at]
      if not (text.starts_with("\"{shot}\"")
          and text.contains(">group {group}, version {version}<")
          and text.contains("<Slope>{version + 1}.000000 ")) {
        return false
      }
    }

    true
  } catch _ {
    false
  }
}

fn race_while_checking(check: concurrent fn() -> Bool) {
  expect add("a", ["a1", "a2"]) and add("b", ["b1", "b2"])
  always(check, () => simulate(() => {
    _ = tasks.all(
      () => tasks.map(group_names, group => nudge(group) and nudge(group)),
      () => nudge("a"),
      () => add("a", ["a3"]),
    )
  }))
}

// These are two tests, since one that checked both would be too slow to get every fault.
test "at no step does a group show mixed versions" {
  with saved_state.Store = database.open_in("day") { race_while_checking(nothing_is_mixed) }
}

test "at no step does the export mix versions or leave out a shot" {
  with saved_state.Store = database.open_in("day") { race_while_checking(export_is_unmixed) }
}

// ## Balances

// From an even version this nudges. From an odd one it gives a1 and a2 the next version as their
// red gain. So the version says what every shot has to show.
fn nudge_or_balance() -> Bool {
  seen = database.state().group("a").version
  if seen % 2 == 0 { nudge("a") } else { balance(seen, F64(seen + 1), ["a1", "a2"]) }
}

fn every_shot_matches_its_version() -> Bool {
  state = database.state()
  {
    version = state.group("a").version
    slope = 1 + (version + 1) / 2
    gain = max(version - version % 2, 1)
    has_lines_starting(update(state, "a") + show(state, "a"), [
      "UPDATE a {version} 3",
      "a1 a {version} {gain * slope}.000000 ",
      "a2 a {version} {gain * slope}.000000 ",
      "a3 a {version} {slope}.000000 ",
      "OK 4",
      "a {version} {slope}.000000 ",
      "a1 {gain}.000000 ",
      "a2 {gain}.000000 ",
      "a3 1.000000 ",
    ])
  } catch _ {
    false
  }
}

test "at no step is a scene half balanced" {
  with saved_state.Store = database.open_in("day") {
    expect add("a", ["a1", "a2", "a3"]) and nudge("a")
    always(every_shot_matches_its_version, () => simulate(() => {
      _ = tasks.map_index(2, _ => nudge_or_balance() and nudge_or_balance() and nudge_or_balance())
    }))
  }
}

// ## Renames

// Whether an update, SHOW and the export all have a1, and one other shot with a red gain of 2.
fn has_just_one_name() -> Bool {
  state = database.state()
  {
    pushed = update(state, "a")
    name = (pushed.lines().last() else "").cut(' ').0
    exported = corrections(state)
    has_lines_starting(pushed + show(state, "a"), [
      "UPDATE a 1 2",
      "a1 a 1 1.000000 ",
      "{name} a 1 2.000000 ",
      "OK 3",
      "a 1 1.000000 ",
      "a1 1.000000 ",
      "{name} 2.000000 ",
    ])
      and exported.size == 2
      and exported[1].starts_with("\"{name}\"")
      and exported[1].contains("<Slope>2.000000 ")
  } catch _ {
    false
  }
}

test "at no step does a shot have two names or none, or lose its balance" {
  with saved_state.Store = database.open_in("day") {
    expect add("a", ["a1", "a2"]) and balance(0, 2.0, ["a2"])

    renames: List<(Name, Name)> = [("a2", "a3"), ("a2", "a4"), ("a3", "a2")]
    always(has_just_one_name, () => simulate(() => {
      _ = tasks.map(renames, ((shot, new_name)) => rename(shot, new_name))
    }))
  }
}
