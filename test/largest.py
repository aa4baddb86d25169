#!/usr/bin/env python3
# Sends the built server its largest requests, and races colorists against monitors on real
# sockets.
import socket
from concurrent.futures import ThreadPoolExecutor
from xml.etree import ElementTree

from harness import WIDEST, Client, expect, long_name, running_server

NEUTRAL = " ".join(["1.000000"] * 3 + ["0.000000"] * 3 + ["1.000000"] * 4)


def race_colorists_against_monitors(trims_each=600):
    """Each trim adds one to the red slope, so a line's values show whether its version is right."""
    shots = [f"race{i:02}" for i in range(20)]
    last = 2 * trims_each
    dit = Client()
    expect(dit.ask(f"ADD race {' '.join(shots)}"), "OK 0")

    def checked_version(lines):
        version = int(lines[0].split()[2])
        expect(lines, [f"{shot} race {version} {version + 1}{NEUTRAL[1:]}" for shot in shots])
        return version

    def colorist():
        client, seen, accepted = Client(), 0, []
        while len(accepted) < trims_each:
            *status, version = client.ask(f"NUDGE race {seen} 1 0 0 0 0 0 0 0 0 0").split()
            if status == ["OK"]:
                expect(int(version), seen + 1)
                accepted.append(int(version))
            else:
                expect(status, ["ERR", "stale"])
            seen = int(version)
        return accepted

    def subscriber():
        client, shown = Client(), -1
        expect(client.ask("SUBSCRIBE race"), "OK")
        while shown < last:
            header = client.line()
            version = checked_version(client.lines_after(header))
            expect(header, f"UPDATE race {version} {len(shots)}")
            assert version > shown, "an update went back"
            shown = version

    def asker():
        client = Client()
        for _ in range(trims_each):
            checked_version(client.listing(f"GET {' '.join(shots)}"))

    with ThreadPoolExecutor(32) as pool:
        monitors = [pool.submit(monitor) for monitor in [subscriber] * 20 + [asker] * 2]
        ann, bo = pool.submit(colorist), pool.submit(colorist)
        expect(sorted(ann.result() + bo.result()), list(range(1, last + 1)))
        for monitor in monitors:
            monitor.result()

    pages = [dit.listing("LOG race 0"), dit.listing("LOG race 1000")]
    expect([len(page) for page in pages], [1000, last - 1000])
    expect([int(line.split()[0]) for line in pages[0] + pages[1]], list(range(1, last + 1)))
    for shot in shots:
        expect(dit.ask(f"REMOVE {shot}"), "OK")


def fill_with_shots():
    client = Client()
    groups = {
        long_name(f"g{g}"): [long_name(f"s{g}-{s:03}") for s in range(1000)] for g in range(10)
    }
    for group, shots in groups.items():
        expect(client.ask(f"ADD {group} {' '.join(shots)}"), "OK 0")
        expect(client.ask(f"ADD {group} extra"), "ERR full")
        expect(client.ask(f"SET {group} 0 {WIDEST}"), "OK 1")
        lines = [f"{shot} {group} 1 {WIDEST}" for shot in shots]
        expect(client.listing(f"GET {' '.join(shots)}"), lines)
        expect(client.ask(f"SUBSCRIBE {group}"), "OK")
        expect(client.lines_after(client.line()), lines)
    expect(client.ask("ADD race extra"), "ERR full")
    expect(client.ask("GET" + " a" * 1001), "ERR args")
    return [shot for shots in groups.values() for shot in shots]


def rename_a_full_group(shots):
    """Renames the last 1,000 of a full day's shots, and returns the day's names."""
    client, group = Client(), long_name("g9")
    new_names = [long_name(f"t{s:03}") for s in range(1000)]
    for shot, new_name in zip(shots[-1000:], reversed(new_names)):
        expect(client.ask(f"RENAME {shot} {new_name}"), "OK 1")
    expect(client.ask(f"SUBSCRIBE {group}"), "OK")
    expect(client.lines_after(client.line()), [f"{shot} {group} 1 {WIDEST}" for shot in new_names])
    return shots[:-1000] + new_names


def export_at_once(shots):
    def export(_):
        client = Client()
        client.socket.sendall(b"EXPORT\n")
        client.socket.shutdown(socket.SHUT_WR)  # as a pipe into netcat may
        root = ElementTree.fromstring("\n".join(client.lines_after(client.line())))
        expect([correction.get("id") for correction in root], shots)
        for correction in root:
            tags = ["Slope", "Offset", "Power", "Saturation"]
            expect(" ".join(correction.findtext(f".//{{*}}{tag}") for tag in tags), WIDEST)

    with ThreadPoolExecutor(4) as pool:
        list(pool.map(export, range(4)))


def subscribe_to_the_most_groups(spare_shot):
    dit, monitor = Client(), Client()
    expect(dit.ask(f"REMOVE {spare_shot}"), "OK")
    for group in range(257):
        expect(dit.ask(f"ADD empty{group} spare"), "OK 0")
        expect(dit.ask("REMOVE spare"), "OK")
    for group in range(256):
        expect(monitor.ask(f"SUBSCRIBE empty{group}"), "OK")
        expect(monitor.line(), f"UPDATE empty{group} 0 0")
    expect(monitor.ask("SUBSCRIBE empty256"), "ERR full")
    expect(dit.ask(f"SET empty255 0 {NEUTRAL}"), "OK 1")
    expect(monitor.line(), "UPDATE empty255 1 0")


with running_server("day"):
    race_colorists_against_monitors()
    all_shots = rename_a_full_group(fill_with_shots())
    export_at_once(all_shots)
    subscribe_to_the_most_groups(all_shots[0])
