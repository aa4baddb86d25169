// Generated requests go through the parser, the state and the replies, and are compared with a
// plain model. The model keeps a look and a version for every shot, and counts in whole tenths.
import ./replies
import ./state { State }

type GroupName = a | b
type ShotName = x | y | z
type Tenths = Int where -12 <= it <= 45
type Seen = older | current | newer

type Step =
  | add(GroupName, ShotName)
  | remove(ShotName)
  | set(GroupName, Seen, Tenths)
  | nudge(GroupName, Seen, [Tenths; 10])

data ModelLook { version: Int = 0, tenths: [Int; 10] = [10, 10, 10, 0, 0, 0, 10, 10, 10, 10] }
data ModelShot { group: GroupName, look: ModelLook }
data Model { groups: Map<GroupName, ModelLook> = Map(), shots: Map<ShotName, ModelShot> = Map() }

fn words_of(tenths: [Int]) -> Text {
  tenths.map(n => "{if n < 0 { "-" } else { "" }}{n.abs() / 10}.{n.abs() % 10}00000").join(" ")
}

fn bounded(at: Int, tenths: Int) -> Int {
  match at {
    3..=5 => tenths
    9 => min(max(tenths, 0), 40)
    else => max(tenths, 0)
  }
}

// Returns the request, and the reply that it should get.
fn Model.take_step(edit self, step: Step) -> (Text, Text) {
  match step {
    :add(group, shot) => {
      request = "ADD {group.name} {shot.name}"
      if @shots.get(shot) is some(found) and found.group != group {
        return (request, "ERR taken {shot.name} {found.group.name}\n")
      }

      look = @groups.get_or_insert(group, ModelLook {})
      @shots[shot] = ModelShot { group, look }
      (request, "OK {look.version}\n")
    }
    :remove(shot) => {
      was_there = @shots.swap_remove(shot) is not none
      ("REMOVE {shot.name}", if was_there { "OK\n" } else { "ERR no_shot {shot.name}\n" })
    }
    :set(group, seen, value) => @trim("SET", group, seen, [Int(value); 10])
    :nudge(group, seen, values) => @trim("NUDGE", group, seen, values.map(value => Int(value)))
  }
}

fn Model.trim(edit self, verb: Str, group: GroupName, seen: Seen, values: [Int]) -> (Text, Text) {
  var look = @groups.get(group) else ModelLook {}
  named = match seen {
    :older => max(look.version - 1, 0)
    :current => look.version
    :newer => look.version + 1
  }

  request = "{verb} {group.name} {named} {words_of(values)}"
  if not @groups.has(group) { return (request, "ERR no_group {group.name}\n") }
  if named != look.version { return (request, "ERR stale {look.version}\n") }
  for at, value in values {
    if verb == "SET" and bounded(at, value) != value { return (request, "ERR range\n") }
    look.tenths[at] = if verb == "SET" { value } else { bounded(at, look.tenths[at] + value) }
  }

  look.version += 1
  @groups[group] = look
  for name in @shots.keys() {
    if @shots.get(name)?.group == group { @shots[name] = ModelShot { group, look } }
  }

  (request, "OK {look.version}\n")
}

fn Model.reply_to_get(self, name: ShotName) -> Text {
  shot = @shots.get(name) else return "ERR no_shot {name.name}\n"
  "OK 1\n{name.name} {shot.group.name} {shot.look.version} {words_of(shot.look.tenths)}\n"
}

// Runs a request as talk.stet does, on a draft that's dropped if the request is refused.
fn run(edit saved: State, line: Str) -> Text {
  var draft = copy saved
  reply = run_on_draft(edit draft, parse(line)) catch reason { return reason.reply() }
  saved = draft
  reply
}

fn run_on_draft(edit draft: State, request: Request) -> Text {
  match request {
    :add(group, shots) => "OK {draft.add_shots(group, shots)}\n"
    :trim(group, seen, trim) => "OK {draft.trim(group, seen, trim, Moment.epoch())}\n"
    :get(shots) => replies.looks(draft, shots)
    :remove(shot) => {
      draft.remove_shot(shot)
      "OK\n"
    }
    else => panic("the model doesn't make this request")
  }
}

test "replies agree with a model that keeps a look for each shot" (steps: List<Step>) {
  var saved = State.new(), model = Model {}
  for step in [Step.add(:a, :x)] + steps {
    (request, reply) = model.take_step(step)
    expect run(edit saved, request) == reply
    for shot in ShotName.all {
      expect run(edit saved, "GET {shot.name}") == model.reply_to_get(shot)
    }
  }
}

test "no text after a command makes it an unknown one" (rest: Text) {
  verb = each("ADD", "REMOVE", "GET", "SET", "NUDGE", "SUBSCRIBE", "UNSUBSCRIBE", "LOG", "EXPORT")
  _ = parse("{verb} {rest}") catch reason { expect reason is not :unknown }
}
