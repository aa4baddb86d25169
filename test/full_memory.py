#!/usr/bin/env python3
# Trims until the session log has filled the server's memory, which a scene can't do.
from concurrent.futures import ThreadPoolExecutor
from itertools import count

from harness import WIDEST, Client, expect, long_name, running_server

MEMORY = "64M"
GROUPS = {long_name(f"g{g}"): [long_name(f"s{g}-{s:03}") for s in range(1000)] for g in range(10)}


def add_shots():
    client = Client()
    for group, shots in GROUPS.items():
        expect(client.ask(f"ADD {group} {' '.join(shots)}"), "OK 0")


def trim_until_refused(group):
    """Returns the group's last version."""
    client = Client()
    for version in count():
        reply = client.ask(f"SET {group} {version} {WIDEST}")
        if reply == "ERR not_saved":
            return version
        expect(reply, f"OK {version + 1}")
        assert version < 100_000, "the memory never filled"


def fill_the_log():
    with ThreadPoolExecutor(len(GROUPS)) as pool:
        return dict(zip(GROUPS, pool.map(trim_until_refused, GROUPS)))


with running_server("day", STET_MEMORY=MEMORY):
    add_shots()
    fill_the_log()
    expect(Client().ask("EXPORT"), "OK 110003")
