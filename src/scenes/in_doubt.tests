// When a change that wasn't saved gets ERR not_saved, and when it gets ERR maybe_saved.
import tasks
import server/scenarios { kill, set_disk_fault, start }
import ./helpers { exported_shots, neutral, nudge_red, send, values, with_server }

with scenarios

// The request is left in doubt, and the disk stays failed.
fn fail_to_sync(request: Str) {
  expect send("dit", "ADD sc12 12A") == "OK 0"
  set_disk_fault(:error)
  expect send("colorist", request) == "ERR maybe_saved"
}

fn restart_on_working_disk() {
  kill()
  set_disk_fault(:ok)
  start([])
}

test "a trim stays in doubt on every connection while the disk stays failed" {
  with_server(() => {
    nudge = nudge_red("sc12", 0, "0.5")
    fail_to_sync(nudge)
    for name in ["colorist", "other"] { expect send(name, nudge) == "ERR maybe_saved" }
    expect send("monitor", "GET 12A") == "OK 1\n12A sc12 0 {neutral}"

    restart_on_working_disk()
    expect send("later", nudge) is "OK 1" | "ERR stale 1"
    expect send("later", "LOG sc12 0").starts_with("OK 1\n")
    expect send("later", "GET 12A") == "OK 1\n12A sc12 1 {values("1.5 1 1 0 0 0 1 1 1 1")}"
  })
}

test "the next change that's saved ends the doubt" {
  with_server(() => {
    nudge = nudge_red("sc12", 0, "0.5")
    fail_to_sync(nudge)
    set_disk_fault(:ok)
    expect send("dit", "ADD sc13 13A") == "OK 0"
    set_disk_fault(:full)
    expect send("colorist", nudge) == "ERR not_saved"

    restart_on_working_disk()
    expect send("later", "LOG sc12 0") == "OK 0"
  })
}

test "a rename stays in doubt too, and lands once" {
  with_server(() => {
    fail_to_sync("RENAME 12A 12X")
    expect send("colorist", "RENAME 12A 12X") == "ERR maybe_saved"

    restart_on_working_disk()
    expect send("later", "RENAME 12A 12X") is "OK 0" | "ERR no_shot 12A"
    expect exported_shots() == ["12X {neutral}"]
  })
}

type Change = add | add_again | remove | rename | set | nudge | balance
type DiskState = works | is_full | fails_to_sync
type Mishap = change(Change, on_new_connection: Bool) | disk(DiskState) | restart
type Mishaps = List<Mishap> where it.size <= 16

fn Change.request(self, version: Int) -> Text {
  match self {
    :add => "ADD sc12 12B"
    :add_again => "ADD sc12 12A"
    :remove => "REMOVE 12B"
    :rename => "RENAME 12A 12B"
    :set => "SET sc12 {version} 2 1 1 0 0 0 1 1 1 1"
    :nudge => nudge_red("sc12", version, "0.5")
    :balance => "BALANCE sc12 {version} 2 1 1 0 0 0 1 12A"
  }
}

fn DiskState.fault(self) -> scenarios.DiskFault {
  match self {
    :works => :ok
    :is_full => :full
    :fails_to_sync => :error
  }
}

fn whole_day(connection: Str) -> Text { send(connection, "SHOW sc12\nLOG sc12 0\nEXPORT") }

test "not_saved never comes while a change is in doubt, and maybe_saved always has a cause" (
  first: Change,
  mishaps: Mishaps,
) {
  with_server(() => {
    expect send("dit", "ADD sc12 12A 12B\nREMOVE 12B") == "OK 0\nOK"
    var disk = DiskState.works, is_in_doubt = false, version = 0, client = 0
    for mishap in [Mishap.disk(:fails_to_sync), :change(first, false)] + mishaps {
      match mishap {
        :disk(state) => {
          disk = state
          set_disk_fault(disk.fault(), optional: true)
        }
        :change(change, on_new_connection) => {
          if on_new_connection { client += 1 }
          reply = send("client-{client}", change.request(version))
          if reply == "ERR not_saved" { expect disk is :is_full and not is_in_doubt }
          if reply == "ERR maybe_saved" {
            expect disk is :fails_to_sync or (disk is :is_full and is_in_doubt)
            is_in_doubt = true
          }

          if reply.starts_with("OK") { is_in_doubt = false }
          if reply.cut(' ').1?.to_int() is some(number) { version = number }
        }
        :restart => {
          shown = whole_day("client-{client}")
          restart_on_working_disk()
          client += 1
          if not is_in_doubt { expect whole_day("client-{client}") == shown }
          disk = :works
          is_in_doubt = false
        }
      }
    }
  })
}

test "a repeat that's sent before the first try has been answered is in doubt with it" {
  with_server(() => {
    expect send("dit", "ADD sc12 12A 12B") == "OK 0"
    set_disk_fault(:error)
    request = each(Change.add, Change.remove, Change.nudge).request(0)
    replies = simulate(only: [], () => tasks.map_index(4, i => send("try-{i}", request)))
    expect replies.all(reply => reply == "ERR maybe_saved")
  })
}

test "a change that was saved just before the disk failed doesn't end the doubt" {
  with_server(() => {
    set_disk_fault(:error_after(1), optional: true)
    requests = List.filled_by(3, i => "ADD group-{i} shot-{i}")
    replies = simulate(only: [], () => tasks.map(requests, request => send(request, request)))
    for at, reply in replies {
      if reply == "OK 0" { continue }
      expect reply == "ERR maybe_saved"
      expect send("again", requests[at]) == "ERR maybe_saved"
    }
  })
}

test "a full disk leaves nothing in doubt, however many changes it refuses at once" {
  with_server(() => {
    expect send("dit", "ADD sc12 12A") == "OK 0"
    set_disk_fault(:full)
    nudge = nudge_red("sc12", 0, "0.5")
    replies = simulate(only: [], () => tasks.map_index(3, i => send("try-{i}", nudge)))
    expect replies.all(reply => reply == "ERR not_saved")
  })
}
