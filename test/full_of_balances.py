#!/usr/bin/env python3
# Sends the largest BALANCE until the server's memory is full. Every read has to work then, and the
# largest of them is a page of the log that names 100,000 shots.
from concurrent.futures import ThreadPoolExecutor

from full_day import (
    FIRST_GROUP, GROUPS, SHOTS, WIDEST_BALANCE, WIDEST_BALANCED_LOOK, WIDEST_LOOK,
    add_shots, expect_group_shows, send_until_not_saved,
)
from harness import Client, expect, exported_shots, running_server

MEMORY = "80M"


def hundred(group, version):
    """The shots that are balanced from this version. Ten versions in a row cover the group."""
    start = version % 10 * 100
    return GROUPS[group][start : start + 100]


def balance_request(group, version):
    return f"BALANCE {group} {version} {WIDEST_BALANCE} {' '.join(reversed(hundred(group, version)))}"


def balance_every_shot():
    """Leaves every group at version 11."""
    client = Client()
    add_shots(client, GROUPS)
    for group in GROUPS:
        expect(client.ask(f"SET {group} 0 {WIDEST_LOOK}"), "OK 1")
        for version in range(1, 11):
            expect(client.ask(balance_request(group, version)), f"OK {version + 1}")


def balance_until_refused(first):
    """Returns the first group's last version."""
    balances = ((balance_request(FIRST_GROUP, seen), f"OK {seen + 1}") for seen in range(first, 20_000))
    return first + send_until_not_saved(Client(), balances)


def expect_last_page(last):
    page = [line.split(" ", 2) for line in Client().listing(f"LOG {FIRST_GROUP} {last - 1000}")]
    expect([int(version) for version, _, _ in page], list(range(last - 999, last + 1)))
    for version, _, trim in page:
        expect(trim, f"balance {WIDEST_BALANCE} {' '.join(hundred(FIRST_GROUP, int(version) - 1))}")


def expect_every_read(last):
    client = Client()
    for group, shots in GROUPS.items():
        version = last if group == FIRST_GROUP else 11
        expect_group_shows(client, group, version, WIDEST_BALANCED_LOOK)
        balances = [f"{shot} {WIDEST_BALANCE}" for shot in shots]
        expect(client.listing(f"SHOW {group}"), [f"{group} {version} {WIDEST_LOOK}"] + balances)

        # A colorist who repeats a BALANCE still learns that it landed.
        expect(client.ask(balance_request(group, version - 1)), f"ERR stale {version}")

    expect(exported_shots(client.listing("EXPORT")), [(shot, WIDEST_BALANCED_LOOK) for shot in SHOTS])

    with ThreadPoolExecutor(8) as pool:
        list(pool.map(expect_last_page, [last] * 8))


with running_server("day", STET_MEMORY=MEMORY):
    balance_every_shot()
    last_version = balance_until_refused(11)
    expect_every_read(last_version)

with running_server("day", STET_MEMORY=MEMORY):
    expect_every_read(last_version)
    expect_every_read(balance_until_refused(last_version))
