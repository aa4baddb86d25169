#!/usr/bin/env python3
# Trims until the session log has filled the server's memory, which a scene can't do. Trims are then
# refused, but every other request has to work as before, at its largest.
from concurrent.futures import ThreadPoolExecutor
from itertools import count
from xml.etree import ElementTree

from harness import WIDEST, Client, expect, long_name, running_server

MEMORY = "64M"
GROUPS = {long_name(f"g{g}"): [long_name(f"s{g}-{s:03}") for s in range(1000)] for g in range(10)}


def add_shots(count_each):
    client = Client()
    for group, shots in GROUPS.items():
        expect(client.ask(f"ADD {group} {' '.join(shots[:count_each])}")[:3], "OK ")


def add_empty_groups():
    client = Client()
    for g in range(10_000 - len(GROUPS)):
        expect(client.ask(f"ADD {long_name(f'empty{g}')} spare"), "OK 0")
        expect(client.ask("REMOVE spare"), "OK")


def trim_until_refused(group, first_version):
    """Returns the group's last version."""
    client = Client()
    for version in count(first_version):
        reply = client.ask(f"SET {group} {version} {WIDEST}")
        if reply == "ERR not_saved":
            return version
        expect(reply, f"OK {version + 1}")
        assert version < 100_000, "the memory never filled"


def fill_the_log(versions):
    with ThreadPoolExecutor(len(GROUPS)) as pool:
        return dict(zip(GROUPS, pool.map(trim_until_refused, GROUPS, versions.values())))


def expect_every_read(versions):
    client = Client()
    for group, shots in GROUPS.items():
        version = versions[group]
        lines = [f"{shot} {group} {version} {WIDEST}" for shot in shots]
        expect(client.listing(f"GET {' '.join(shots)}"), lines)
        expect(client.ask(f"SUBSCRIBE {group}"), "OK")
        expect(client.lines_after(client.line()), lines)
        page = client.listing(f"LOG {group} {version - 1000}")
        expect([int(line.split()[0]) for line in page], list(range(version - 999, version + 1)))

        # A colorist who repeats a trim still learns that it landed.
        expect(client.ask(f"SET {group} {version - 1} {WIDEST}"), f"ERR stale {version}")

    root = ElementTree.fromstring("\n".join(client.listing("EXPORT")))
    expect([correction.get("id") for correction in root], sum(GROUPS.values(), []))


# The other tables reach their quotas last, since that leaves the least memory.
with running_server("day", STET_MEMORY=MEMORY):
    add_shots(1)
    last_versions = fill_the_log(dict.fromkeys(GROUPS, 0))
    add_empty_groups()
    add_shots(1000)
    expect_every_read(last_versions)

with running_server("day", STET_MEMORY=MEMORY):
    expect_every_read(last_versions)
    expect_every_read(fill_the_log(last_versions))
