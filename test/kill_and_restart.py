#!/usr/bin/env python3
# Kills the built server after a trim, and starts it again on a real disk.
from signal import SIGKILL

from harness import Client, expect, running_server, values

with running_server("day", ended_by=SIGKILL):
    client = Client()
    expect(client.ask("ADD sc12 12A 12B"), "OK 0")
    expect(client.ask("NUDGE sc12 0 0.1 0 0 0 0 -0.02 0 -5 0 0.5"), "OK 1")

with running_server("day"):
    client = Client()
    expect(client.ask("ADD sc13 12B"), "ERR taken 12B sc12")
    expect(client.ask("SET sc12 0 1 1 1 0 0 0 1 1 1 1"), "ERR stale 1")
    look = values("1.1 1 1 0 0 -0.02 1 0 1 1.5")
    expect(client.ask("GET 12A 12B"), "OK 2")
    expect([client.line(), client.line()], [f"12A sc12 1 {look}", f"12B sc12 1 {look}"])
