#!/usr/bin/env python3
# Opens a data folder that was written before there were balances. earlier_day.txt has the replies
# that the server of that time gave to READS.
import tarfile
from pathlib import Path

from harness import Client, expect, running_server

HERE = Path(__file__).parent
READS = ["GET 12A 12B 13A", "LOG sc12 0", "LOG sc13 0", "EXPORT"]
NEUTRAL = "1.000000 1.000000 1.000000 0.000000 0.000000 0.000000 1.000000"
DOUBLE = "2.000000 1.000000 1.000000 0.000000 0.000000 0.000000 1.000000"
REST = "1.000000 0.800000 0.010000 0.000000 -0.020000 1.000000 0.000000 1.100000 1.500000"

with tarfile.open(HERE / "earlier_day.tar.gz") as archive:
    archive.extractall()

with running_server("day"):
    client, replies = Client(), []
    for request in READS:
        header = client.ask(request)
        replies += [header] + client.lines_after(header)
    expect(replies, (HERE / "earlier_day.txt").read_text().splitlines())

    expect(client.listing("SHOW sc12"), [f"sc12 2 1.500000 {REST}", f"12A {NEUTRAL}", f"12B {NEUTRAL}"])
    expect(client.listing("SHOW sc13")[1:], [f"13A {NEUTRAL}"])
    earlier_log = client.listing("LOG sc12 0")
    expect(client.ask(f"BALANCE sc12 2 {DOUBLE} 12B"), "OK 3")

with running_server("day"):
    client = Client()
    expect(client.listing("GET 12A 12B"), [f"12A sc12 3 1.500000 {REST}", f"12B sc12 3 3.000000 {REST}"])
    *earlier, last = client.listing("LOG sc12 0")
    expect(earlier, earlier_log)
    expect(last.split(" ", 2)[2], f"balance {DOUBLE} 12B")
