// Listing a group's trims, with LOG.
import server/scenarios { power_loss, start, wait }
import ./helpers { nudge_red, send, values, with_server }

with scenarios

test "the log has each of a group's accepted trims, with its time and the look that it left" {
  with_server(() => {
    for request in ["ADD sc1 1A", "ADD sc12 12A"] { expect send("dit", request) == "OK 0" }
    expect send("dit", "LOG sc1 0") == "OK 0"
    expect send("ann", "SET sc1 0 2 1 1 0 0 0 1 1 1 1") == "OK 1"
    expect send("bo", nudge_red("sc1", 0, "1")) == "ERR stale 1"
    expect send("bo", nudge_red("sc12", 0, "1")) == "OK 1"
    wait(30m)
    expect send("bo", nudge_red("sc1", 1, "-3")) == "OK 2"

    power_loss()
    start([])
    lines = send("later", "LOG sc1 0").lines().map(line => Text(line))
    expect lines.size == 3 and lines[0] == "OK 2"
    expect lines[1].starts_with("1 2027-03-01T09:00:")
    expect lines[1].ends_with("Z set {values("2 1 1 0 0 0 1 1 1 1")}")
    expect lines[2].starts_with("2 2027-03-01T09:30:")
    expect lines[2].ends_with("Z nudge {values("0 1 1 0 0 0 1 1 1 1")}")

    expect send("later", "LOG sc1 1") == "OK 1\n{lines[2]}"
    expect send("later", "LOG sc1 9223372036854775807") == "OK 0"
    expect send("later", "LOG sc99 0") == "ERR no_group sc99"
  })
}

test "the log lists a BALANCE among the other trims, with its shots once each in byte order" {
  with_server(() => {
    expect send("dit", "ADD sc12 12A 12B 12C") == "OK 0"
    expect send("ann", "SET sc12 0 1.2 1 0.8 0.01 0 -0.02 1 1 1.1 1.5") == "OK 1"
    expect send("ann", "BALANCE sc12 1 1.1 1 0.95 0.02 0 -0.01 0.9 12C 12B 12C") == "OK 2"
    expect send("ann", nudge_red("sc12", 2, "0.3")) == "OK 3"
    expect send("ann", "BALANCE sc12 3 1 1 1 0 0 0 3 12C") == "OK 4"
    expect send("ann", "NUDGE sc12 4 0 0 0 0 0 0 0 0 0 -0.5") == "OK 5"

    power_loss()
    start([])
    reply = send("post", "LOG sc12 1")
    expect reply.count(" 2027-03-01T09:") == 4
    expect reply.split(' ').filter(word => not word.starts_with("2027-")).join(" ").lines() == [
      "OK 4",
      "2 balance {values("1.1 1 0.95 0.02 0 -0.01 0.9")} 12B 12C",
      "3 nudge {values("1.5 1 0.8 0.01 0 -0.02 1 1 1.1 1.5")}",
      "4 balance {values("1 1 1 0 0 0 3")} 12C",
      "5 nudge {values("1.5 1 0.8 0.01 0 -0.02 1 1 1.1 1")}",
    ]
  })
}
