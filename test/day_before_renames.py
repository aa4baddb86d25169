#!/usr/bin/env python3
# Renames shots in a data folder that was written before there were renames, by these requests:
#   ADD sc12 12A 12B 12C 12D
#   BALANCE sc12 0 2 1 1 0 0 0 1 12B
#   BALANCE sc12 1 3 1 1 0 0 0 1 12C
#   REMOVE 12C
#   REMOVE 12D
from harness import Client, expect, running_server, unpack_day, values

NEUTRAL_LOOK = values("1 1 1 0 0 0 1 1 1 1")
DOUBLED_RED = values("2 1 1 0 0 0 1 1 1 1")


def expect_wait(client, shot, name):
    expect(client.ask(f"RENAME {shot} {name}"), f"ERR recently_used {name} sc12")


unpack_day("day_before_renames.tar.gz")

# That build didn't note who left. 12D left no trace at all, so it can't be told from a fresh name.
with running_server("day"):
    client = Client()
    for name in ["12D", "B002", "12C"]:
        expect_wait(client, "12B", name)
    expect_wait(client, "12A", "12C")
    expect(client.ask("RENAME 12A A001"), "OK 2")

with running_server("day"):
    client = Client()
    expect(client.listing("GET A001 12B"), [f"A001 sc12 2 {NEUTRAL_LOOK}", f"12B sc12 2 {DOUBLED_RED}"])
    for name in ["12D", "12C", "12A"]:
        expect_wait(client, "12B", name)

    expect(client.ask("NUDGE sc12 2 0 0 0 0 0 0 0 0 0 0"), "OK 3")
    for shot, name in [("12B", "12D"), ("12D", "12C"), ("12C", "B002")]:
        expect(client.ask(f"RENAME {shot} {name}"), "OK 3")
        expect(client.listing(f"GET {name}"), [f"{name} sc12 3 {DOUBLED_RED}"])
