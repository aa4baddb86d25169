#!/usr/bin/env python3
# Takes all the connections that README.md says the memory allows, which a scene can't do.
import time

from harness import Client, expect, expect_refused_as_busy, running_server


def served_client():
    client = Client()
    expect(len(client.listing("GET 12A")), 1)
    return client


def expect_room_soon():
    """The server may see a new client before it sees that another has left."""
    deadline = time.monotonic() + 10
    while (reply := Client().ask("GET 12A")) == "ERR busy" and time.monotonic() < deadline:
        time.sleep(0.1)
    expect(reply, "OK 1")


for megabytes in [64, 100]:
    with running_server(f"day-{megabytes}", STET_MEMORY=f"{megabytes}M"):
        first = Client()
        expect(first.ask("ADD sc12 12A"), "OK 0")
        others = [served_client() for _ in range(2 * megabytes - 1)]
        for request in ["GET 12A", "EXPORT", "REMOVE 12A"]:
            expect_refused_as_busy(request)

        expect(first.ask("NUDGE sc12 0 0.5 0 0 0 0 0 0 0 0 0"), "OK 1")
        for client in others:
            expect(client.listing("GET 12A")[0].split()[:4], ["12A", "sc12", "1", "1.500000"])

        others.pop().close()
        expect_room_soon()
