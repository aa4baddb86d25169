// The groups that one connection has subscribed to. There's no queue of updates: a client that
// falls behind is sent each group as it is by then, so it takes no memory and holds nobody up.
import server/listener
import ./memory
import ./names { Name }
import ./rejection { Rejection }
import ./replies
import ./state { database, State }

const max_subscriptions = 256

// The revision of each group that the client was last sent, or none if it hasn't been sent one yet.
pub type Subscriptions { sent: Map<Name, Int?> }

pub fn Subscriptions.new() -> Subscriptions { Subscriptions { sent: Map() } }

pub fn Subscriptions.is_empty(self) -> Bool { @sent.is_empty() }

// The group is due an update, even if it was subscribed to already.
pub fn Subscriptions.add(edit self, state: State, group: Name) {
  // A connection may follow any 256 groups, and subscribing again doesn't count as another.
  claim if state.group(group) returns _ {
    succeeds == ((old @sent).has(group) or (old @sent).size < 256)
  }

  claim if succeeds { @is_due(state, group) and @differs_only_at(old self, group) }
  claim if fails { identical(self, old self) }

  _ = state.group(group)
  if @sent.size >= max_subscriptions and not @sent.has(group) { fail Rejection.full }
  @sent[group] = none
}

pub fn Subscriptions.remove(edit self, group: Name) {
  claim not @sent.has(group) and @differs_only_at(old self, group)

  _ = @sent.swap_remove(group)
}

pub fn Subscriptions.has_news(self, state: State) -> Bool {
  // No group's news is overlooked, and a connection with none isn't woken.
  claim result == any group, _ in @sent { @is_due(state, group) }

  @sent.any((group, sent) => sent != revision(state, group))
}

// Sends one update for each group that has changed.
pub fn Subscriptions.send_updates(edit self, edit connection: listener.Connection) {
  for group in @sent.keys() {
    if @sent.get(group) == some(revision(database.state(), group)) { continue }
    connection.reserve_memory(memory.for_lines(database.state().count_shots_in(group)))
    connection.send(@take_update(database.state(), group))
    connection.mark_idle()
  }
}

// The update and the revision that's noted come from one State, so no change can slip between them.
fn Subscriptions.take_update(edit self, state: State, group: Name) -> Text {
  claim if replies.update(state, group) returns update { result == update }
  claim @sent.has(group) and not @is_due(state, group) and @differs_only_at(old self, group)

  @sent[group] = revision(state, group)
  replies.update(state, group) catch _ { panic("a subscribed group and its shots exist") }
}

fn revision(state: State, group: Name) -> Int? {
  (state.group(group) catch _ { panic("a group is never removed") }).revision()
}

// Whether the group is subscribed to, and the client hasn't been sent its latest revision.
spec fn Subscriptions.is_due(self, state: State, group: Name) -> Bool {
  @sent.get(group) is some(sent) and state.group(group) returns row and sent != some(row.revision())
}

spec fn Subscriptions.differs_only_at(self, was: Subscriptions, group: Name) -> Bool {
  every other: Name { other == group or @sent.get(other) == was.sent.get(other) }
}
