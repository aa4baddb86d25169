#!/usr/bin/env python3
# Renames a shot until its old names have filled the memory that a full log leaves them. ADD and
# REMOVE have to go on working then, and the largest day has to fit and be exported.
from itertools import count
from xml.etree import ElementTree

from harness import WIDEST, WIDEST_BALANCE, WIDEST_BALANCED, Client, expect, long_name, running_server

MEMORY = "48M"
GROUPS = {long_name(f"g{g}"): [long_name(f"s{g}-{s:03}") for s in range(1000)] for g in range(10)}
BUSY = next(iter(GROUPS))


def fill_the_log(client, shot):
    """Returns the busy group's last version."""
    expect(client.ask(f"ADD {BUSY} {shot}"), "OK 0")
    expect(client.ask(f"BALANCE {BUSY} 0 {WIDEST_BALANCE} {shot}"), "OK 1")
    for version in count(1):
        reply = client.ask(f"SET {BUSY} {version} {WIDEST}")
        if reply == "ERR not_saved":
            return version
        expect(reply, f"OK {version + 1}")
        assert version < 100_000, "the memory never filled"


def rename_until_refused(client, prefix, version):
    """Renames the busy group's first shot, and returns how many times."""
    for done in count():
        shot, new_name = GROUPS[BUSY][0], long_name(f"{prefix}{done}")
        reply = client.ask(f"RENAME {shot} {new_name}")
        if reply == "ERR not_saved":
            expect(client.ask(f"RENAME {shot} {shot}"), f"ERR taken {shot} {BUSY}")
            return done
        expect(reply, f"OK {version}")
        assert done < 100_000, "the memory never filled"
        GROUPS[BUSY][0] = new_name


def fill_the_quotas(client):
    for g in range(10_000 - len(GROUPS)):
        expect(client.ask(f"ADD {long_name(f'empty{g}')} spare"), "OK 0")
        expect(client.ask("REMOVE spare"), "OK")
    for group, shots in GROUPS.items():
        expect(client.ask(f"ADD {group} {' '.join(shots)}")[:3], "OK ")


def expect_whole_day(shot, version):
    client = Client()
    expect(client.listing(f"GET {shot}"), [f"{shot} {BUSY} {version} {WIDEST_BALANCED}"])
    root = ElementTree.fromstring("\n".join(client.listing("EXPORT")))
    expect([correction.get("id") for correction in root], sorted(sum(GROUPS.values(), [])))


with running_server("day", STET_MEMORY=MEMORY):
    dit = Client()
    last_version = fill_the_log(dit, GROUPS[BUSY][0])
    assert rename_until_refused(dit, "early", last_version) >= 1_000
    fill_the_quotas(dit)
    assert rename_until_refused(dit, "late", last_version) >= 1_000
    last_name, gone = GROUPS[BUSY][:2]
    expect_whole_day(last_name, last_version)

with running_server("day", STET_MEMORY=MEMORY):
    expect_whole_day(last_name, last_version)

# This REMOVE has no memory to note its name. So later, any name has to wait for a trim.
with running_server("day", STET_MEMORY="36M"):
    expect(Client().ask(f"REMOVE {gone}"), "OK")

with running_server("day"):
    dit = Client()
    for name in [gone, "unused"]:
        expect(dit.ask(f"RENAME {last_name} {name}"), f"ERR recently_used {name} {BUSY}")
    expect(dit.ask(f"SET {BUSY} {last_version} {WIDEST}"), f"OK {last_version + 1}")
    expect(dit.ask(f"RENAME {last_name} {gone}"), f"OK {last_version + 1}")
