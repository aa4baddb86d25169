#!/usr/bin/env python3
# Renames a shot until its old names have filled the memory that a full log leaves them. ADD and
# REMOVE have to go on working then, and the largest day has to fit and be exported.
from full_day import (
    FIRST_GROUP, GROUPS, SHOTS, WIDEST_BALANCE, WIDEST_BALANCED_LOOK, WIDEST_LOOK,
    add_empty_groups, add_shots, fill_the_log, long_name, send_until_not_saved,
)
from harness import Client, expect, exported_shots, running_server

MEMORY = "48M"


def rename_until_refused(client, shot, prefix, version):
    """Renames a shot of the first group again and again, and returns its last name."""

    def name_after(renames):
        return long_name(f"{prefix}{renames}") if renames else shot

    renames = ((f"RENAME {name_after(n)} {name_after(n + 1)}", f"OK {version}") for n in range(100_000))
    saved = send_until_not_saved(client, renames)
    assert saved >= 1_000
    name = name_after(saved)
    expect(client.ask(f"RENAME {name} {name}"), f"ERR taken {name} {FIRST_GROUP}")
    return name


def expect_whole_day(renamed, version):
    client = Client()
    expect(client.listing(f"GET {renamed}"), [f"{renamed} {FIRST_GROUP} {version} {WIDEST_BALANCED_LOOK}"])
    expect([shot for shot, _ in exported_shots(client.listing("EXPORT"))], sorted([renamed] + SHOTS[1:]))


with running_server("day", STET_MEMORY=MEMORY):
    dit, renamed = Client(), SHOTS[0]
    expect(dit.ask(f"ADD {FIRST_GROUP} {renamed}"), "OK 0")
    expect(dit.ask(f"BALANCE {FIRST_GROUP} 0 {WIDEST_BALANCE} {renamed}"), "OK 1")
    version = fill_the_log({FIRST_GROUP: 1})[FIRST_GROUP]
    renamed = rename_until_refused(dit, renamed, "early", version)

    add_empty_groups(dit)
    add_shots(dit, GROUPS | {FIRST_GROUP: [renamed] + GROUPS[FIRST_GROUP][1:]}, {FIRST_GROUP: version})
    renamed = rename_until_refused(dit, renamed, "late", version)
    expect_whole_day(renamed, version)

with running_server("day", STET_MEMORY=MEMORY):
    expect_whole_day(renamed, version)

# This REMOVE has no memory to note its name. So later, any name has to wait for a trim.
removed = SHOTS[1]
with running_server("day", STET_MEMORY="36M"):
    expect(Client().ask(f"REMOVE {removed}"), "OK")

with running_server("day"):
    dit = Client()
    for name in [removed, "unused"]:
        expect(dit.ask(f"RENAME {renamed} {name}"), f"ERR recently_used {name} {FIRST_GROUP}")
    expect(dit.ask(f"SET {FIRST_GROUP} {version} {WIDEST_LOOK}"), f"OK {version + 1}")
    expect(dit.ask(f"RENAME {renamed} {removed}"), f"OK {version + 1}")
