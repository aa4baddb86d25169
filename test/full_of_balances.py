#!/usr/bin/env python3
# Sends the largest BALANCE until the server's memory is full. Every read has to work then, and the
# largest of them is a page of the log that names 100,000 shots.
from concurrent.futures import ThreadPoolExecutor
from itertools import count
from xml.etree import ElementTree

from harness import WIDEST, WIDEST_BALANCE, WIDEST_BALANCED, Client, expect, long_name, running_server

MEMORY = "80M"
GROUPS = {long_name(f"g{g}"): [long_name(f"s{g}-{s:03}") for s in range(1000)] for g in range(10)}
BUSY = next(iter(GROUPS))


def hundred(group, version):
    """The shots that are balanced from this version. Ten versions in a row cover the group."""
    start = version % 10 * 100
    return GROUPS[group][start : start + 100]


def balance(client, group, version):
    shots = " ".join(reversed(hundred(group, version)))
    return client.ask(f"BALANCE {group} {version} {WIDEST_BALANCE} {shots}")


def balance_every_shot():
    client = Client()
    for group, shots in GROUPS.items():
        expect(client.ask(f"ADD {group} {' '.join(shots)}"), "OK 0")
        expect(client.ask(f"SET {group} 0 {WIDEST}"), "OK 1")
        for version in range(1, 11):
            expect(balance(client, group, version), f"OK {version + 1}")


def balance_until_refused(first_version):
    """Returns the busy group's last version."""
    client = Client()
    for version in count(first_version):
        reply = balance(client, BUSY, version)
        if reply == "ERR not_saved":
            return version
        expect(reply, f"OK {version + 1}")
        assert version < 20_000, "the memory never filled"


def expect_last_page(last):
    page = [line.split(" ", 2) for line in Client().listing(f"LOG {BUSY} {last - 1000}")]
    expect([int(version) for version, _, _ in page], list(range(last - 999, last + 1)))
    for version, _, trim in page:
        expect(trim, f"balance {WIDEST_BALANCE} {' '.join(hundred(BUSY, int(version) - 1))}")


def expect_every_read(last):
    client = Client()
    for group, shots in GROUPS.items():
        version = last if group == BUSY else 11
        lines = [f"{shot} {group} {version} {WIDEST_BALANCED}" for shot in shots]
        expect(client.listing(f"GET {' '.join(shots)}"), lines)
        expect(client.ask(f"SUBSCRIBE {group}"), "OK")
        expect(client.lines_after(client.line()), lines)
        balances = [f"{shot} {WIDEST_BALANCE}" for shot in shots]
        expect(client.listing(f"SHOW {group}"), [f"{group} {version} {WIDEST}"] + balances)

        # A colorist who repeats a BALANCE still learns that it landed.
        expect(balance(client, group, version - 1), f"ERR stale {version}")

    root = ElementTree.fromstring("\n".join(client.listing("EXPORT")))
    expect([correction.get("id") for correction in root], sum(GROUPS.values(), []))
    for correction in root:
        tags = ["Slope", "Offset", "Power", "Saturation"]
        expect(" ".join(correction.findtext(f".//{{*}}{tag}") for tag in tags), WIDEST_BALANCED)

    with ThreadPoolExecutor(8) as pool:
        list(pool.map(expect_last_page, [last] * 8))


with running_server("day", STET_MEMORY=MEMORY):
    balance_every_shot()
    last_version = balance_until_refused(11)
    expect_every_read(last_version)

with running_server("day", STET_MEMORY=MEMORY):
    expect_every_read(last_version)
    expect_every_read(balance_until_refused(last_version))
