#!/usr/bin/env python3
# Trims until the session log has filled the server's memory, which a scene can't do. Trims are then
# refused, but every other request has to work as before, at its largest.
from full_day import GROUPS, SHOTS, WIDEST_LOOK, add_empty_groups, add_shots, expect_group_shows, fill_the_log
from harness import Client, expect, exported_shots, running_server

MEMORY = "64M"


def expect_every_read(versions):
    client = Client()
    for group, version in versions.items():
        expect_group_shows(client, group, version, WIDEST_LOOK)
        page = client.listing(f"LOG {group} {version - 1000}")
        expect([int(line.split()[0]) for line in page], list(range(version - 999, version + 1)))

        # A colorist who repeats a trim still learns that it landed.
        expect(client.ask(f"SET {group} {version - 1} {WIDEST_LOOK}"), f"ERR stale {version}")

    expect(exported_shots(client.listing("EXPORT")), [(shot, WIDEST_LOOK) for shot in SHOTS])


# The other tables reach their quotas last, since that leaves the least memory.
with running_server("day", STET_MEMORY=MEMORY):
    dit = Client()
    add_shots(dit, {group: shots[:1] for group, shots in GROUPS.items()})
    last_versions = fill_the_log(dict.fromkeys(GROUPS, 0))
    add_empty_groups(dit)
    add_shots(dit, GROUPS, last_versions)
    expect_every_read(last_versions)

with running_server("day", STET_MEMORY=MEMORY):
    expect_every_read(last_versions)
    expect_every_read(fill_the_log(last_versions))
