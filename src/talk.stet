// Handles one connection. A write gets its reply only once it's on disk.
import net
import server/listener
import server/saved_state
import ./memory
import ./protocol { Request }
import ./rejection { Rejection }
import ./replies
import ./saving { Unsaved }
import ./state { database }
import ./subscriptions { Subscriptions }

pub const options: listener.Options = listener.Options {
  idle_timeout: 1h,  // A colorist may wait for a whole lighting setup between two trims.
  read_timeout: 30s,
  request_read_timeout: 30s,
  shutdown_timeout: 4s,
  files_per_connection: 0,
  memory_per_connection: memory.per_connection,
}

pub fn handle_connection(edit connection: listener.Connection) {
  // No change can be left in doubt without `saving` knowing.
  claim never uses saved_state.Database.change except [saving.change]

  var subscriptions = Subscriptions.new()
  loop {
    connection.mark_idle()  // A shutdown doesn't wait for a connection that is between requests.
    subscriptions.send_updates(edit connection)
    line = read_request(edit connection, subscriptions) else continue
    reply = respond(edit connection, edit subscriptions, protocol.parse(line)) catch e {
      match e {
        // The client may be speaking another protocol, so its later lines mustn't run as commands.
        Rejection(:unknown) => return connection.send(Rejection.unknown.reply())
        Rejection(reason) => reason.reply()
        Unsaved(outcome) => outcome.reply()
        listener.EndReason(reason) => fail reason
      }
    }

    connection.send(reply)
  }
}

// Waits for the next line, but returns none if a subscribed group changes first.
fn read_request(edit connection: listener.Connection, subscriptions: Subscriptions) -> List<u8>? {
  if subscriptions.is_empty() {
    connection.idle_timeout = options.idle_timeout
    return connection.read_line(protocol.max_line_size)
  }

  connection.idle_timeout = forever  // A monitor may only listen. TCP keepalive drops a dead one.
  news = database.watch(state => subscriptions.has_news(state)) catch e {
    Log.line("can't watch for changes: {e}")
    fail listener.EndReason.aborted
  }

  connection.read_line_or(protocol.max_line_size, news.key, () => news.is_due())
}

fn respond(
  edit connection: listener.Connection,
  edit subscriptions: Subscriptions,
  request: Request,
) -> Text {
  // Earlier replies and updates may still be buffered, and mustn't wait for the disk with this one.
  if request.is_write() { connection.flush() }

  match request {
    :add(group, shots) => {
      version = saving.change((state, _) => state.add_shots(group, shots))
      "OK {version}\n"
    }
    :remove(shot) => {
      departure = memory.choose_departure(database.state())
      saving.change((state, _) => state.remove_shot(shot, departure))
      "OK\n"
    }
    :rename(shot, new_name) => {
      has_room = memory.has_room_for_old_name(database.state())
      version = saving.change_if(has_room, (state, _) => state.rename_shot(shot, new_name))
      "OK {version}\n"
    }
    :trim_look(group, seen, trim) => {
      has_room = memory.has_room_for_trim()
      version = saving.change_if(has_room, (state, now) => state.trim_look(group, seen, trim, now))
      "OK {version}\n"
    }
    :balance(group, seen, numbers, shots) => {
      has_room = memory.has_room_for_trim()
      version = saving.change_if(
        has_room,
        (state, now) => state.balance_shots(group, seen, numbers, shots, now),
      )
      "OK {version}\n"
    }
    :get(shots) => {
      connection.reserve_memory(memory.for_lines(shots.size))
      replies.looks(database.state(), shots)
    }
    :show(group) => {
      connection.reserve_memory(memory.for_lines(database.state().count_shots_in(group)))
      replies.show(database.state(), group)
    }
    :log(group, after) => {
      page = replies.choose_log_page(database.state(), group, after)
      connection.reserve_memory(page.memory_needed)
      replies.log_page(database.state(), page)
    }
    :export => {
      connection.reserve_memory(memory.for_export(database.state()))
      replies.export(database.state())
    }
    :subscribe(group) => {
      subscriptions.add(database.state(), group)
      "OK\n"
    }
    :unsubscribe(group) => {
      subscriptions.remove(group)
      "OK\n"
    }
  }
}

// The listener calls this whenever a connection ends, unless handle_connection returned normally.
pub fn send_goodbye(socket: net.Conn, reason: listener.EndReason) {
  match reason {
    :full => _ = Net.write(socket, "ERR busy\n")
    :too_long => _ = Net.write(socket, "ERR too_long\n")
    :draining | :idle | :stopped(_) | :closed | :aborted => {}
  }
}
