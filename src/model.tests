// Generated requests go through the parser, the state and the replies, and are compared with a
// plain model. The model keeps a look and a version for every shot, and counts in whole tenths.
import server/scenarios { close, power_loss, start, write_bytes }
import ./main
import ./names { Name }
import ./protocol { Request, parse }
import ./replies
import ./state { State }

type GroupName = a | b
type ShotName = x | y | z
type Tenths = Int where -12 <= it <= 45
type Seen = older | current | newer

type Step =
  | add(GroupName, ShotName)
  | add_two(GroupName, ShotName, ShotName)
  | remove(ShotName)
  | set(GroupName, Seen, Tenths)
  | nudge(GroupName, Seen, [Tenths; 10])

data ModelLook { version: Int = 0, tenths: [Int; 10] = [10, 10, 10, 0, 0, 0, 10, 10, 10, 10] }
data ModelShot { group: GroupName, look: ModelLook }
data ModelTrim { group: GroupName, kind: Text, look: ModelLook }

data Model {
  groups: Map<GroupName, ModelLook> = Map(),
  shots: Map<ShotName, ModelShot> = Map(),
  trims: List<ModelTrim> = [],
}

fn words_of(tenths: [Int]) -> Text {
  tenths.map(n => "{if n < 0 { "-" } else { "" }}{n.abs() / 10}.{n.abs() % 10}00000").join(" ")
}

fn bounded(at: Int, tenths: Int) -> Int {
  match at {
    3..=5 => tenths
    9 => min(max(tenths, 0), 40)
    else => max(tenths, 0)
  }
}

// Returns the request, and the reply that it should get.
fn Model.take_step(edit self, step: Step) -> (Text, Text) {
  match step {
    :add(group, shot) => @add(group, [shot])
    :add_two(group, first, second) => @add(group, [first, second])
    :remove(shot) => {
      was_there = @shots.swap_remove(shot) is not none
      ("REMOVE {shot.name}", if was_there { "OK\n" } else { "ERR no_shot {shot.name}\n" })
    }
    :set(group, seen, value) => @trim("SET", group, seen, [Int(value); 10])
    :nudge(group, seen, values) => @trim("NUDGE", group, seen, values.map(value => Int(value)))
  }
}

fn Model.add(edit self, group: GroupName, shots: [ShotName]) -> (Text, Text) {
  request = "ADD {group.name} {shots.map(shot => shot.name).join(" ")}"
  for shot in shots {
    if @shots.get(shot) is some(found) and found.group != group {
      return (request, "ERR taken {shot.name} {found.group.name}\n")
    }
  }

  look = @groups.get_or_insert(group, ModelLook {})
  for shot in shots { @shots[shot] = ModelShot { group, look } }
  (request, "OK {look.version}\n")
}

fn Model.trim(edit self, verb: Str, group: GroupName, seen: Seen, values: [Int]) -> (Text, Text) {
  var look = @groups.get(group) else ModelLook {}
  named = match seen {
    :older => max(look.version - 1, 0)
    :current => look.version
    :newer => look.version + 1
  }

  request = "{verb} {group.name} {named} {words_of(values)}"
  if not @groups.has(group) { return (request, "ERR no_group {group.name}\n") }
  if named != look.version { return (request, "ERR stale {look.version}\n") }
  for at, value in values {
    if verb == "SET" and bounded(at, value) != value { return (request, "ERR range\n") }
    look.tenths[at] = if verb == "SET" { value } else { bounded(at, look.tenths[at] + value) }
  }

  look.version += 1
  @groups[group] = look
  @trims.push(ModelTrim { group, kind: verb.lower_ascii(), look })
  for name in @shots.keys() {
    if @shots.get(name)?.group == group { @shots[name] = ModelShot { group, look } }
  }

  (request, "OK {look.version}\n")
}

fn shot_line(name: ShotName, shot: ModelShot) -> Text {
  "{name.name} {shot.group.name} {shot.look.version} {words_of(shot.look.tenths)}\n"
}

fn Model.reply_to_get(self, name: ShotName) -> Text {
  shot = @shots.get(name) else return "ERR no_shot {name.name}\n"
  "OK 1\n{shot_line(name, shot)}"
}

fn Model.update(self, group: GroupName) -> Text? {
  version = (try @groups.get(group)).version
  var lines = List<Text>()
  for name in ShotName.all {
    if @shots.get(name) is some(shot) and shot.group == group { lines.push(shot_line(name, shot)) }
  }

  "UPDATE {group.name} {version} {lines.size}\n{lines.join("")}"
}

// The model has no clock, so its lines have no times.
fn Model.reply_to_log(self, group: GroupName, after: Int) -> Text {
  if not @groups.has(group) { return "ERR no_group {group.name}\n" }
  lines = @trims
    .filter(it => it.group == group and it.look.version > after)
    .map(it => "{it.look.version} {it.kind} {words_of(it.look.tenths)}\n")
  "OK {lines.size}\n{lines.join("")}"
}

fn without_times(reply: Str) -> Text {
  reply.split(' ').filter(word => not (word.contains(":") and word.ends_with("Z"))).join(" ")
}

fn Model.reply_to_export(self) -> Text {
  var lines: List<Text> = [
    `<?xml version="1.0" encoding="UTF-8"?>`,
    `<ColorCorrectionCollection xmlns="urn:ASC:CDL:v1.01">`,
  ]
  for name in ShotName.all {
    ModelShot { group, look } = @shots.get(name) else continue
    lines.append([
      "  <ColorCorrection id=\"{name.name}\">",
      "    <SOPNode>",
      "      <Description>group {group.name}, version {look.version}</Description>",
      "      <Slope>{words_of(look.tenths[0..3])}</Slope>",
      "      <Offset>{words_of(look.tenths[3..6])}</Offset>",
      "      <Power>{words_of(look.tenths[6..9])}</Power>",
      "    </SOPNode>",
      "    <SatNode>",
      "      <Saturation>{words_of(look.tenths[9..])}</Saturation>",
      "    </SatNode>",
      "  </ColorCorrection>",
    ])
  }

  lines.push("</ColorCorrectionCollection>")
  "OK {lines.size}\n{lines.join("\n")}\n"
}

// Returns requests that between them read everything, each with the reply that it should get.
fn Model.reads(self) -> List<(Text, Text)> {
  var reads = ShotName.all.map(shot => ("GET {shot.name}", @reply_to_get(shot)))
  for group in GroupName.all {
    for after in [0, 2] {
      reads.push(("LOG {group.name} {after}", @reply_to_log(group, after)))
    }
  }

  reads.push(("EXPORT", @reply_to_export()))
  reads
}

// ## Without a network, which is quick enough for many long runs

// Runs a request as talk.stet does, on a draft that's dropped if the request is refused.
fn run(edit saved: State, line: Str) -> Text {
  var draft = copy saved
  reply = run_on_draft(edit draft, parse(line)) catch reason { return reason.reply() }
  saved = draft
  reply
}

fn run_on_draft(edit draft: State, request: Request) -> Text {
  match request {
    :add(group, shots) => "OK {draft.add_shots(group, shots)}\n"
    :trim(group, seen, trim) => "OK {draft.trim(group, seen, trim, Moment.epoch())}\n"
    :balance(group, seen, numbers, shots) =>
      "OK {draft.balance(group, seen, numbers, shots, Moment.epoch())}\n"
    :get(shots) => replies.looks(draft, shots)
    :show(group) => replies.show(draft, group)
    :log(group, after) => replies.log_page(draft, group, after)
    :export => replies.export(draft)
    :remove(shot) => {
      draft.remove_shot(shot)
      "OK\n"
    }
    :subscribe(_) | :unsubscribe(_) => panic("this request needs a connection")
  }
}

test "replies agree with a model that keeps a look for each shot" (steps: List<Step>) {
  var saved = State.new(), model = Model {}
  for step in [Step.add(:a, :x)] + steps {
    (request, reply) = model.take_step(step)
    expect run(edit saved, request) == reply
    for (read, expected) in model.reads() {
      expect without_times(run(edit saved, read)) == expected
    }

    for group in GroupName.all {
      update = model.update(group) else continue
      expect replies.update(saved, Name(group.name)) == update
    }
  }
}

// ## The whole server, with a monitor that subscribes and a power supply that fails

type Event = request(Step) | subscribe(GroupName) | unsubscribe(GroupName) | power_loss
type Events = List<Event> where it.size <= 24

fn send(connection: Str, request: Str) -> Text {
  write_bytes(connection, "{request}\n", 10s).bytes().utf8_lossy()
}

fn pushed() -> Text { write_bytes("monitor", [], 100ms).bytes().utf8_lossy() }

// The monitor is pushed an update just when a group that it follows would look different.
fn expect_step(edit model: Model, step: Step, followed: Set<GroupName>) {
  before = copy model
  (request, reply) = model.take_step(step)
  expect send("colorist", request) == reply

  changed = followed.filter(group => model.update(group) != before.update(group))
  expect pushed() == changed.filter_map(group => model.update(group)).join("")
}

test "the server and its pushed updates agree with the model" (events: Events) with scenarios {
  scenarios.run(main.main, settings: ["--listen", "127.0.0.1:8090"], () => {
    var model = Model {}, followed = Set<GroupName>()
    for event in [Event.request(:add_two(:a, :y, :x)), :subscribe(:a)] + events {
      match event {
        :request(step) => expect_step(edit model, step, followed)
        :subscribe(group) => {
          reply = send("monitor", "SUBSCRIBE {group.name}")
          if model.update(group) is some(update) {
            expect reply == "OK\n{update}"
            followed.add(group)
          } else {
            expect reply == "ERR no_group {group.name}\n"
          }
        }
        :unsubscribe(group) => {
          expect send("monitor", "UNSUBSCRIBE {group.name}") == "OK\n"
          followed.swap_remove(group)
        }
        :power_loss => {
          power_loss()
          start([])
          for name in ["colorist", "monitor"] { close(name) }
          followed = Set()
        }
      }

      reads = model.reads()
      expect without_times(send("colorist", reads.map(it => it.0).join("\n")))
        == reads.map(it => it.1).join("")
      expect pushed() == ""
    }
  })
}
