#!/usr/bin/env python3
# Renames shots in a data folder that was written before there were renames, by these requests:
#   ADD sc12 12A 12B 12C 12D
#   BALANCE sc12 0 2 1 1 0 0 0 1 12B
#   BALANCE sc12 1 3 1 1 0 0 0 1 12C
#   REMOVE 12C
#   REMOVE 12D
import tarfile
from pathlib import Path

from harness import Client, expect, running_server

REST = "1.000000 1.000000 0.000000 0.000000 0.000000 1.000000 1.000000 1.000000 1.000000"

with tarfile.open(Path(__file__).parent / "day_before_renames.tar.gz") as archive:
    archive.extractall()

with running_server("day"):
    client = Client()
    expect(client.ask("RENAME 12B B002"), "OK 2")
    expect(client.ask("RENAME 12A A001"), "OK 2")

with running_server("day"):
    client = Client()
    expect(client.listing("GET A001 B002"), [f"A001 sc12 2 1.000000 {REST}", f"B002 sc12 2 2.000000 {REST}"])

    # That build didn't note when 12C left, and it may have been shown at this version.
    for name in ["12C", "12A"]:
        expect(client.ask(f"RENAME B002 {name}"), f"ERR recently_used {name} sc12")
    expect(client.ask("NUDGE sc12 2 0 0 0 0 0 0 0 0 0 0"), "OK 3")
    expect(client.ask("RENAME B002 12C"), "OK 3")
    expect(client.listing("GET 12C"), [f"12C sc12 3 2.000000 {REST}"])
