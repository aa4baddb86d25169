#!/usr/bin/env python3
# Opens a data folder in which an earlier build noted one shot's departure, and had no memory to
# note another's. It was written by these requests:
#   ADD sc12 12A 12B
#   BALANCE sc12 0 2 1 1 0 0 0 1 12B
#   REMOVE 12A
#   ADD sc13 13A 13B
#   BALANCE sc13 0 2 1 1 0 0 0 1 13B
#   REMOVE 13A, after a restart with STET_MEMORY=36M
from harness import Client, expect, running_server, unpack_day

unpack_day("day_with_departures.tar.gz")

with running_server("day"):
    client = Client()
    expect(client.ask("RENAME 12B 12A"), "ERR recently_used 12A sc12")
    expect(client.ask("RENAME 12B B002"), "OK 1")

    for name in ["13A", "B003"]:
        expect(client.ask(f"RENAME 13B {name}"), f"ERR recently_used {name} sc13")
    expect(client.ask("NUDGE sc13 1 0 0 0 0 0 0 0 0 0 0"), "OK 2")
    expect(client.ask("RENAME 13B 13A"), "OK 2")
