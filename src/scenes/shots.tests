// Putting shots in groups and taking them out, with ADD and REMOVE, and reading them with GET.
import tasks
import server/scenarios { power_loss, start }
import ./helpers { neutral, neutral_balance, nudge_red, receive, send, update, values, with_server }

with scenarios

test "a monitor gets the shots that it asks for, in its own order" {
  with_server(() => {
    expect send("dit", "ADD sc12 12A 12B") == "OK 0"
    expect send("dit", "ADD sc13 13A") == "OK 0"
    expect send("monitor", "GET 13A 12B") == "OK 2\n13A sc13 0 {neutral}\n12B sc12 0 {neutral}"
    expect send("monitor", "GET 12A 12a") == "ERR no_shot 12a"
    expect send("monitor", "GET") == "ERR args"
  })
}

test "a shot is in one group, even after a power failure" {
  with_server(() => {
    expect send("dit", "ADD sc12 12A 12B") == "OK 0"
    expect send("dit", "ADD sc12 12B 12C 12C") == "OK 0"

    power_loss()
    start([])
    expect send("later", "ADD sc13 12C") == "ERR taken 12C sc12"
  })
}

test "an ADD that's refused partway adds nothing" {
  with_server(() => {
    expect send("dit", "ADD sc12 12A") == "OK 0"
    expect send("dit", "ADD sc13 13A 12A") == "ERR taken 12A sc12"
    expect send("dit", "ADD sc14 13A") == "OK 0"
  })
}

test "an ADD at the quota is refused for the first shot that can't join, and repeats take no room" {
  with_server(() => {
    expect send("dit", "ADD sc12 12A") == "OK 0"
    expect send("dit", "ADD big {List.filled_by(999, i => "s{i}").join(" ")}") == "OK 0"

    expect send("dit", "ADD big x y 12A") == "ERR full"
    expect send("dit", "ADD big x 12A y") == "ERR taken 12A sc12"
    expect send("dit", "GET x") == "ERR no_shot x"
    expect send("dit", "ADD big x x s0") == "OK 0"
    expect send("dit", "SHOW big").starts_with("OK 1001\n")
  })
}

test "a shot may have a group's name" {
  with_server(() => {
    for request in ["ADD sc12 12A", "ADD same same", "RENAME same sc12"] {
      expect send("dit", request) == "OK 0"
    }

    expect send("dit", "GET sc12 sc12") == "OK 2\nsc12 same 0 {neutral}\nsc12 same 0 {neutral}"
    expect send("dit", "SHOW sc12") == "OK 2\nsc12 0 {neutral}\n12A {neutral_balance}"
  })
}

test "when two groups ask for one shot at once, only one gets it" {
  with_server(() => {
    replies = simulate(only: [], () => tasks.map(["a", "b"], name => send(name, "ADD {name} 12A")))
    expect replies == ["OK 0", "ERR taken 12A a"] or replies == ["ERR taken 12A b", "OK 0"]
  })
}

test "a shot can be moved out of the wrong group, which keeps its version" {
  with_server(() => {
    expect send("dit", "ADD sc12 13A") == "OK 0"
    expect send("colorist", nudge_red("sc12", 0, "0.5")) == "OK 1"
    expect send("monitor", "SUBSCRIBE sc12").starts_with("OK\n")

    expect send("dit", "REMOVE 13A") == "OK"
    expect receive("monitor") == "UPDATE sc12 1 0"
    for request in ["REMOVE 13A", "GET 13A"] { expect send("dit", request) == "ERR no_shot 13A" }
    expect send("dit", "ADD sc13 13A") == "OK 0"
    expect send("dit", "GET 13A") == "OK 1\n13A sc13 0 {neutral}"
    expect send("dit", "ADD sc12 12A") == "OK 1"
    expect receive("monitor") == update("sc12", 1, values("1.5 1 1 0 0 0 1 1 1 1"), ["12A"])
  })
}
