#!/usr/bin/env python3
# Opens a data folder that was written before there were balances, where sc12 has 12A and 12B at
# version 2. day_before_balances.txt has the replies that the server of that time gave to READS.
from shutil import copytree
from signal import SIGKILL

from harness import TEST_FOLDER, Client, expect, running_server, unpack_day, values

READS = ["GET 12A 12B 13A", "LOG sc12 0", "LOG sc13 0", "EXPORT"]
LOOK = values("1.5 1 0.8 0.01 0 -0.02 1 0 1.1 1.5")
BALANCED_LOOK = values("3 1 0.8 0.01 0 -0.02 1 0 1.1 1.5")
NEUTRAL_BALANCE = values("1 1 1 0 0 0 1")
BALANCE = values("2 1 1 0 0 0 1")

unpack_day("day_before_balances.tar.gz")
copytree("day", "renamed-day")

with running_server("day"):
    client, replies = Client(), []
    for request in READS:
        header = client.ask(request)
        replies += [header] + client.lines_after(header)
    expect(replies, (TEST_FOLDER / "day_before_balances.txt").read_text().splitlines())

    expect(client.listing("SHOW sc12"), [f"sc12 2 {LOOK}", f"12A {NEUTRAL_BALANCE}", f"12B {NEUTRAL_BALANCE}"])
    expect(client.listing("SHOW sc13")[1:], [f"13A {NEUTRAL_BALANCE}"])
    earlier_log = client.listing("LOG sc12 0")
    expect(client.ask(f"BALANCE sc12 2 {BALANCE} 12B"), "OK 3")

with running_server("day"):
    client = Client()
    expect(client.listing("GET 12A 12B"), [f"12A sc12 3 {LOOK}", f"12B sc12 3 {BALANCED_LOOK}"])
    *earlier, last = client.listing("LOG sc12 0")
    expect(earlier, earlier_log)
    expect(last.split(" ", 2)[2], f"balance {BALANCE} 12B")

with running_server("renamed-day", ended_by=SIGKILL):
    client = Client()
    expect(client.ask("RENAME 12A A001"), "OK 2")
    for request in ["BALANCE sc12 2 2 1 1 0 0 0 1 12B", "RENAME 12B 12A", "RENAME A001 z"]:
        expect(client.ask(request), "OK 3")

with running_server("renamed-day"):
    client = Client()
    expect(client.ask("RENAME 12A A001"), "ERR recently_used A001 sc12")
    expect(client.listing("GET 12A"), [f"12A sc12 3 {BALANCED_LOOK}"])
