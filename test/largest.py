#!/usr/bin/env python3
# Sends the built server its largest requests, and races colorists against monitors on real
# sockets.
import socket
from concurrent.futures import ThreadPoolExecutor

from full_day import GROUPS, SHOTS, WIDEST_LOOK, expect_group_shows, long_name
from harness import Client, expect, exported_shots, running_server, values


def race_colorists_against_monitors(trims_each=600):
    """Each trim adds one to the red slope, so a line's values show whether its version is right."""
    shots = [f"race{i:02}" for i in range(20)]
    last = 2 * trims_each
    dit = Client()
    expect(dit.ask(f"ADD race {' '.join(shots)}"), "OK 0")

    def checked_version(lines):
        version = int(lines[0].split()[2])
        look = values(f"{version + 1} 1 1 0 0 0 1 1 1 1")
        expect(lines, [f"{shot} race {version} {look}" for shot in shots])
        return version

    def colorist():
        client, seen, accepted = Client(), 0, []
        while len(accepted) < trims_each:
            *status, version = client.ask(f"NUDGE race {seen} 1 0 0 0 0 0 0 0 0 0").split()
            if status == ["OK"]:
                expect(int(version), seen + 1)
                accepted.append(int(version))
            else:
                expect(status, ["ERR", "stale"])
            seen = int(version)
        return accepted

    def subscriber():
        client, shown = Client(), -1
        expect(client.ask("SUBSCRIBE race"), "OK")
        while shown < last:
            header = client.line()
            version = checked_version(client.lines_after(header))
            expect(header, f"UPDATE race {version} {len(shots)}")
            assert version > shown, "an update went back"
            shown = version

    def asker():
        client = Client()
        for _ in range(trims_each):
            checked_version(client.listing(f"GET {' '.join(shots)}"))

    with ThreadPoolExecutor(32) as pool:
        monitors = [pool.submit(monitor) for monitor in [subscriber] * 20 + [asker] * 2]
        ann, bo = pool.submit(colorist), pool.submit(colorist)
        expect(sorted(ann.result() + bo.result()), list(range(1, last + 1)))
        for monitor in monitors:
            monitor.result()

    pages = [dit.listing("LOG race 0"), dit.listing("LOG race 1000")]
    expect([len(page) for page in pages], [1000, last - 1000])
    expect([int(line.split()[0]) for line in pages[0] + pages[1]], list(range(1, last + 1)))
    for shot in shots:
        expect(dit.ask(f"REMOVE {shot}"), "OK")


def fill_with_shots():
    client = Client()
    for group, shots in GROUPS.items():
        expect(client.ask(f"ADD {group} {' '.join(shots)}"), "OK 0")
        expect(client.ask(f"ADD {group} extra"), "ERR full")
        expect(client.ask(f"SET {group} 0 {WIDEST_LOOK}"), "OK 1")
        expect_group_shows(client, group, 1, WIDEST_LOOK)
    expect(client.ask("ADD race extra"), "ERR full")
    expect(client.ask("GET" + " a" * 1001), "ERR args")


def rename_a_full_group():
    """Renames the last 1,000 of a full day's shots, and returns the day's names."""
    client, group = Client(), long_name("g9")
    new_names = [long_name(f"t{s:03}") for s in range(1000)]
    for shot, new_name in zip(GROUPS[group], reversed(new_names)):
        expect(client.ask(f"RENAME {shot} {new_name}"), "OK 1")
    expect(client.ask(f"SUBSCRIBE {group}"), "OK")
    expect(client.lines_after(client.line()), [f"{shot} {group} 1 {WIDEST_LOOK}" for shot in new_names])
    return SHOTS[:-1000] + new_names


def export_at_once(shots):
    def export(_):
        client = Client()
        client.socket.sendall(b"EXPORT\n")
        client.socket.shutdown(socket.SHUT_WR)  # as a pipe into netcat may
        expect(exported_shots(client.lines_after(client.line())), [(shot, WIDEST_LOOK) for shot in shots])

    with ThreadPoolExecutor(4) as pool:
        list(pool.map(export, range(4)))


def subscribe_to_the_most_groups(spare_shot):
    dit, monitor = Client(), Client()
    expect(dit.ask(f"REMOVE {spare_shot}"), "OK")
    for group in range(257):
        expect(dit.ask(f"ADD empty{group} spare"), "OK 0")
        expect(dit.ask("REMOVE spare"), "OK")
    for group in range(256):
        expect(monitor.ask(f"SUBSCRIBE empty{group}"), "OK")
        expect(monitor.line(), f"UPDATE empty{group} 0 0")
    expect(monitor.ask("SUBSCRIBE empty256"), "ERR full")
    expect(dit.ask("SET empty255 0 1 1 1 0 0 0 1 1 1 1"), "OK 1")
    expect(monitor.line(), "UPDATE empty255 1 0")


with running_server("day"):
    race_colorists_against_monitors()
    fill_with_shots()
    all_shots = rename_a_full_group()
    export_at_once(all_shots)
    subscribe_to_the_most_groups(all_shots[0])
