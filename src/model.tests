// Generated requests go through the parser, the state and the replies, and are compared with a
// plain model. The model keeps a look and a version for every shot. It counts in whole tenths, and
// in hundredths once a balance has been applied.
import server/scenarios { close, power_loss, start, write_bytes }
import ./names { Name }
import ./protocol { Request, parse }
import ./replies
import ./scenes/helpers { with_server }
import ./state { State }

type GroupName = a | b
type ShotName = x | y | z
type Tenths = Int where -12 <= it <= 45
type Seen = older | current | newer

// Only the factor may be out of range, so that most balances are accepted.
type Gain = Int where 0 <= it <= 100
type Lift = Int where -10 <= it <= 10
data GivenBalance { gains: [Gain; 3], lifts: [Lift; 3], factor: Tenths }

type Step =
  | add(GroupName, ShotName)
  | add_two(GroupName, ShotName, ShotName)
  | remove(ShotName)
  | rename(ShotName, ShotName)
  | set(GroupName, Seen, Tenths)
  | nudge(GroupName, Seen, [Tenths; 10])
  | balance(GroupName, Seen, GivenBalance, ShotName, ShotName?)

data ModelLook { version: Int = 0, tenths: [Int; 10] = [10, 10, 10, 0, 0, 0, 10, 10, 10, 10] }
data ModelShot { group: GroupName, look: ModelLook }
data ModelTrim { group: GroupName, version: Int, words: Text }

data Model {
  groups: Map<GroupName, ModelLook> = Map(),
  shots: Map<ShotName, ModelShot> = Map(),
  trims: List<ModelTrim> = [],
  balances: Map<(GroupName, ShotName), List<Int>> = Map(),

  // The values that each shot has had, in each group and at each version.
  history: Map<(ShotName, GroupName, Int), List<Int>> = Map(),

  // The groups that haven't been trimmed since a build from before RENAME wrote them.
  older_groups: Set<GroupName> = Set(),
}

fn words_of(tenths: [Int]) -> Text { words_of_hundredths(tenths.map(n => n * 10)) }

fn words_of_hundredths(hundredths: [Int]) -> Text {
  hundredths
    .map(n => "{if n < 0 { "-" } else { "" }}{n.abs() / 100}.{(n.abs() % 100).zero_pad(2)}0000")
    .join(" ")
}

fn bounded(at: Int, tenths: Int) -> Int {
  match at {
    3..=5 => tenths
    9 => min(max(tenths, 0), 40)
    else => max(tenths, 0)
  }
}

// Returns the request, and the reply that it should get.
fn Model.take_step(edit self, step: Step) -> (Text, Text) {
  for name, shot in copy @shots {
    @history[(name, shot.group, shot.look.version)] = @shown(name, shot)
  }

  match step {
    :add(group, shot) => @add(group, [shot])
    :add_two(group, first, second) => @add(group, [first, second])
    :remove(shot) => {
      was_there = @shots.swap_remove(shot) is not none
      ("REMOVE {shot.name}", if was_there { "OK\n" } else { "ERR no_shot {shot.name}\n" })
    }
    :rename(shot, new_name) => @rename(shot, new_name)
    :set(group, seen, value) => @trim("SET", group, seen, [Int(value); 10])
    :nudge(group, seen, values) => @trim("NUDGE", group, seen, values.map(value => Int(value)))
    :balance(group, seen, given, first, second) => {
      tenths = given.gains.map(it => Int(it)) + given.lifts.map(it => Int(it)) + [Int(given.factor)]
      var shots: List<ShotName> = [first]
      if second is some(shot) { shots.push(shot) }
      @balance(group, seen, tenths, shots)
    }
  }
}

fn Model.add(edit self, group: GroupName, shots: [ShotName]) -> (Text, Text) {
  request = "ADD {group.name} {shots.map(shot => shot.name).join(" ")}"
  for shot in shots {
    if @shots.get(shot) is some(found) and found.group != group {
      return (request, "ERR taken {shot.name} {found.group.name}\n")
    }
  }

  look = @groups.get_or_insert(group, ModelLook {})
  for shot in shots { @shots[shot] = ModelShot { group, look } }
  (request, "OK {look.version}\n")
}

fn Model.rename(edit self, name: ShotName, new_name: ShotName) -> (Text, Text) {
  request = "RENAME {name.name} {new_name.name}"
  shot = @shots.get(name) else return (request, "ERR no_shot {name.name}\n")
  if @shots.get(new_name) is some(found) {
    return (request, "ERR taken {new_name.name} {found.group.name}\n")
  }

  had = if @older_groups.has(shot.group) {
    some(@shown(new_name, shot))
  } else {
    copy @history.get((new_name, shot.group, shot.look.version))
  }

  if had is some(earlier) and earlier != @shown(name, shot) {
    return (request, "ERR recently_used {new_name.name} {shot.group.name}\n")
  }

  @balances[(shot.group, new_name)] = @balance_of(shot.group, name)
  @shots[new_name] = shot
  @shots.swap_remove(name)
  (request, "OK {shot.look.version}\n")
}

fn Seen.version(self, current: Int) -> Int {
  match self {
    :older => max(current - 1, 0)
    :current => current
    :newer => current + 1
  }
}

fn Model.trim(edit self, verb: Str, group: GroupName, seen: Seen, values: [Int]) -> (Text, Text) {
  var look = @groups.get(group) else ModelLook {}
  named = seen.version(look.version)
  request = "{verb} {group.name} {named} {words_of(values)}"
  if not @groups.has(group) { return (request, "ERR no_group {group.name}\n") }
  if named != look.version { return (request, "ERR stale {look.version}\n") }
  for at, value in values {
    if verb == "SET" and bounded(at, value) != value { return (request, "ERR range\n") }
    look.tenths[at] = if verb == "SET" { value } else { bounded(at, look.tenths[at] + value) }
  }

  (request, @accept(group, look, "{verb.lower_ascii()} {words_of(look.tenths)}"))
}

fn Model.balance(
  edit self,
  group: GroupName,
  seen: Seen,
  tenths: List<Int>,
  shots: [ShotName],
) -> (Text, Text) {
  look = @groups.get(group) else ModelLook {}
  named = seen.version(look.version)
  request = "BALANCE {group.name} {named} {words_of(tenths)} {shots.map(it => it.name).join(" ")}"
  if not @groups.has(group) { return (request, "ERR no_group {group.name}\n") }
  if named != look.version { return (request, "ERR stale {look.version}\n") }
  for shot in shots {
    found = @shots.get(shot) else return (request, "ERR no_shot {shot.name}\n")
    if found.group != group {
      return (request, "ERR taken {shot.name} {found.group.name}\n")
    }
  }

  if tenths[6] < 0 or tenths[6] > 40 { return (request, "ERR range\n") }
  for shot in shots { @balances[(group, shot)] = tenths }
  listed = ShotName.all.filter(it => shots.has(it)).map(it => it.name).join(" ")
  (request, @accept(group, look, "balance {words_of(tenths)} {listed}"))
}

// Gives the group and each of its shots this look at the next version, and returns the reply.
fn Model.accept(edit self, group: GroupName, take look: ModelLook, words: Str) -> Text {
  look.version += 1
  @groups[group] = look
  @older_groups.swap_remove(group)
  @trims.push(ModelTrim { group, version: look.version, words })
  for name in @shots.keys() {
    if @shots.get(name)?.group == group { @shots[name] = ModelShot { group, look } }
  }

  "OK {look.version}\n"
}

fn Model.balance_of(self, group: GroupName, shot: ShotName) -> List<Int> {
  @balances.get((group, shot)) else [10, 10, 10, 0, 0, 0, 10]
}

// The ten values that a shot shows, in hundredths.
fn Model.shown(self, name: ShotName, shot: ModelShot) -> List<Int> {
  balance = @balance_of(shot.group, name)
  look = shot.look.tenths
  List.filled_by(10, at => match at {
    0..=2 => balance[at] * look[at]
    3..=5 => balance[at] * look[at - 3] + 10 * look[at]
    6..=8 => 10 * look[at]
    else => min(balance[6] * look[9], 400)
  })
}

fn Model.shot_line(self, name: ShotName, shot: ModelShot) -> Text {
  "{name.name} {shot.group.name} {shot.look.version} {words_of_hundredths(@shown(name, shot))}\n"
}

fn Model.reply_to_show(self, group: GroupName) -> Text {
  look = @groups.get(group) else return "ERR no_group {group.name}\n"
  lines = ShotName.all
    .filter(name => @shots.get(name)?.group == group)
    .map(name => "{name.name} {words_of(@balance_of(group, name))}\n")
  "OK {lines.size + 1}\n{group.name} {look.version} {words_of(look.tenths)}\n{lines.join("")}"
}

fn Model.reply_to_get(self, name: ShotName) -> Text {
  shot = @shots.get(name) else return "ERR no_shot {name.name}\n"
  "OK 1\n{@shot_line(name, shot)}"
}

fn Model.update(self, group: GroupName) -> Text? {
  version = (try @groups.get(group)).version
  var lines = List<Text>()
  for name in ShotName.all {
    if @shots.get(name) is some(shot) and shot.group == group { lines.push(@shot_line(name, shot)) }
  }

  "UPDATE {group.name} {version} {lines.size}\n{lines.join("")}"
}

// The model has no clock, so its lines have no times.
fn Model.reply_to_log(self, group: GroupName, after: Int) -> Text {
  if not @groups.has(group) { return "ERR no_group {group.name}\n" }
  lines = @trims
    .filter(it => it.group == group and it.version > after)
    .map(it => "{it.version} {it.words}\n")
  "OK {lines.size}\n{lines.join("")}"
}

fn without_times(reply: Str) -> Text {
  reply.split(' ').filter(word => not (word.contains(":") and word.ends_with("Z"))).join(" ")
}

fn Model.reply_to_export(self) -> Text {
  var lines: List<Text> = [
    `<?xml version="1.0" encoding="UTF-8"?>`,
    `<ColorCorrectionCollection xmlns="urn:ASC:CDL:v1.01">`,
  ]
  for name in ShotName.all {
    ModelShot { group, look } = @shots.get(name) else continue
    shown = @shown(name, ModelShot { group, look })
    lines.append([
      "  <ColorCorrection id=\"{name.name}\">",
      "    <SOPNode>",
      "      <Description>group {group.name}, version {look.version}</Description>",
      "      <Slope>{words_of_hundredths(shown[0..3])}</Slope>",
      "      <Offset>{words_of_hundredths(shown[3..6])}</Offset>",
      "      <Power>{words_of_hundredths(shown[6..9])}</Power>",
      "    </SOPNode>",
      "    <SatNode>",
      "      <Saturation>{words_of_hundredths(shown[9..])}</Saturation>",
      "    </SatNode>",
      "  </ColorCorrection>",
    ])
  }

  lines.push("</ColorCorrectionCollection>")
  "OK {lines.size}\n{lines.join("\n")}\n"
}

// Returns requests that between them read everything, each with the reply that it should get.
fn Model.reads(self) -> List<(Text, Text)> {
  var reads = ShotName.all.map(shot => ("GET {shot.name}", @reply_to_get(shot)))
  for group in GroupName.all {
    reads.push(("SHOW {group.name}", @reply_to_show(group)))
    for after in [0, 2] {
      reads.push(("LOG {group.name} {after}", @reply_to_log(group, after)))
    }
  }

  reads.push(("EXPORT", @reply_to_export()))
  reads
}

// ## Without a network, which is quick enough for many long runs

// Runs a request as talk.stet does, on a draft that's dropped if the request is refused.
fn run(edit saved: State, line: Str) -> Text {
  var draft = copy saved
  reply = run_on_draft(edit draft, parse(line)) catch reason { return reason.reply() }
  saved = draft
  reply
}

fn run_on_draft(edit draft: State, request: Request) -> Text {
  match request {
    :add(group, shots) => "OK {draft.add_shots(group, shots)}\n"
    :trim_look(group, seen, trim) => "OK {draft.trim_look(group, seen, trim, Moment.epoch())}\n"
    :balance(group, seen, numbers, shots) =>
      "OK {draft.balance_shots(group, seen, numbers, shots, Moment.epoch())}\n"
    :rename(shot, new_name) => "OK {draft.rename_shot(shot, new_name)}\n"
    :get(shots) => replies.looks(draft, shots)
    :show(group) => replies.show(draft, group)
    :log(group, after) => replies.log_page(draft, replies.choose_log_page(draft, group, after))
    :export => replies.export(draft)
    :remove(shot) => {
      draft.remove_shot(shot, :noted)
      "OK\n"
    }
    :subscribe(_) | :unsubscribe(_) => panic("this request needs a connection")
  }
}

// Today's build takes over a day that a build from before RENAME began.
fn upgrade(edit saved: State, edit model: Model) {
  state.forget_departures(edit saved)
  model.older_groups = Set.of(model.groups.keys())
}

// With `upgrade_at`, the steps before that one are taken by a build from before RENAME.
fn expect_model_agrees(steps: [Step], upgrade_at: Size? = none) {
  var saved = State.new(), model = Model {}
  for at, step in steps {
    if upgrade_at == at { upgrade(edit saved, edit model) }
    (request, reply) = model.take_step(step)
    expect run(edit saved, request) == reply
    for (read, expected) in model.reads() {
      expect without_times(run(edit saved, read)) == expected
    }

    for group in GroupName.all {
      update = model.update(group) else continue
      expect replies.update(saved, Name(group.name)) == update
    }
  }
}

test "replies agree with a model that keeps a look for each shot" (steps: List<Step>) {
  expect_model_agrees([Step.add(:a, :x)] + steps)
}

// This doesn't use the model's replies. The harm would be a monitor that keeps a shot's values
// until its version moves, and is left showing the wrong ones.
fn expect_values_are_stable(steps: [Step], upgrade_at: Size? = none) {
  var saved = State.new(), model = Model {}, first_lines = Map<Text, Text>()
  for at, step in steps {
    if upgrade_at == at { upgrade(edit saved, edit model) }
    _ = run(edit saved, model.take_step(step).0)
    for shot in ShotName.all {
      reply = run(edit saved, "GET {shot.name}")
      ["OK", _, name, group, version, ..] = reply.words().list()[..] else continue
      expect first_lines.get_or_insert("{name} {group} {version}", reply) == reply
    }
  }
}

test "a shot, a group and a version always mean the same values" (steps: List<Step>) {
  expect_values_are_stable([Step.add_two(:a, :x, :y)] + steps)
}

// These steps keep freeing names and using them again, mostly with no trim between.
type Shuffle = add(ShotName) | remove(ShotName) | rename(ShotName, ShotName) | trim
type FewShuffles = List<Shuffle> where it.size <= 6

fn Shuffle.step(self) -> Step {
  match self {
    :add(shot) => :add(:a, shot)
    :remove(shot) => :remove(shot)
    :rename(shot, new_name) => :rename(shot, new_name)
    :trim => :nudge(:a, :current, [0; 10])
  }
}

fn shuffled_scene(shuffles: [Shuffle]) -> List<Step> {
  warm = GivenBalance { gains: [20, 10, 10], lifts: [0, 0, 0], factor: 10 }
  [Step.add_two(:a, :x, :y), :balance(:a, :current, warm, :x, none)] + shuffles.map(it => it.step())
}

test "replies agree with the model as a balanced scene's names are shuffled" (
  shuffles: List<Shuffle>,
) {
  expect_model_agrees(shuffled_scene(shuffles))
}

test "no name shows two sets of values at one version as a balanced scene's names are shuffled" (
  shuffles: List<Shuffle>,
) {
  expect_values_are_stable(shuffled_scene(shuffles))
}

// Returns the steps of a day that a build from before RENAME began, and how many that build took.
// Today's build starts with each possible rename in turn.
fn upgraded_day(earlier: [Shuffle], later: [Shuffle]) -> (List<Step>, Size) {
  older_steps = shuffled_scene(earlier.filter(it => it is not :rename(_, _)))
  first_rename = Step.rename(each(ShotName.all), each(ShotName.all))
  (older_steps + [first_rename] + later.map(it => it.step()), older_steps.size)
}

test "replies agree with the model on a day that a build from before RENAME began" (
  earlier: FewShuffles,
  later: FewShuffles,
) {
  (steps, upgrade_at) = upgraded_day(earlier, later)
  expect_model_agrees(steps, upgrade_at)
}

test "no name shows two sets of values at one version on a day that an older build began" (
  earlier: FewShuffles,
  later: FewShuffles,
) {
  (steps, upgrade_at) = upgraded_day(earlier, later)
  expect_values_are_stable(steps, upgrade_at)
}

// ## The whole server, with a monitor that subscribes and a power supply that fails

type Event = request(Step) | subscribe(GroupName) | unsubscribe(GroupName) | power_loss
type Events = List<Event> where it.size <= 24

fn send(connection: Str, request: Str) -> Text {
  write_bytes(connection, "{request}\n", 10s).bytes().utf8_lossy()
}

fn pushed() -> Text { write_bytes("monitor", [], 100ms).bytes().utf8_lossy() }

// The monitor is pushed an update just when a group that it follows would look different.
fn expect_step(edit model: Model, step: Step, followed: Set<GroupName>) {
  before = copy model
  (request, reply) = model.take_step(step)
  expect send("colorist", request) == reply

  changed = followed.filter(group => model.update(group) != before.update(group))
  expect pushed() == changed.filter_map(group => model.update(group)).join("")
}

test "the server and its pushed updates agree with the model" (events: Events) with scenarios {
  with_server(() => {
    var model = Model {}, followed = Set<GroupName>()
    for event in [Event.request(:add_two(:a, :y, :x)), :subscribe(:a)] + events {
      match event {
        :request(step) => expect_step(edit model, step, followed)
        :subscribe(group) => {
          reply = send("monitor", "SUBSCRIBE {group.name}")
          if model.update(group) is some(update) {
            expect reply == "OK\n{update}"
            followed.add(group)
          } else {
            expect reply == "ERR no_group {group.name}\n"
          }
        }
        :unsubscribe(group) => {
          expect send("monitor", "UNSUBSCRIBE {group.name}") == "OK\n"
          followed.swap_remove(group)
        }
        :power_loss => {
          power_loss()
          start([])
          for name in ["colorist", "monitor"] { close(name) }
          followed = Set()
        }
      }

      reads = model.reads()
      expect without_times(send("colorist", reads.map(it => it.0).join("\n")))
        == reads.map(it => it.1).join("")
      expect pushed() == ""
    }
  })
}
