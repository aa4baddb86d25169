#!/usr/bin/env python3
# Carries on a day in the ways that README.md calls safe.
import os
import shutil
from signal import SIGKILL, SIGTERM

from harness import Client, expect, expect_no_start, running_server, values


def expect_version(version):
    look = values(f"{version + 1} 1 1 0 0 0 1 1 1 1")
    expect(Client().listing("GET 12A"), [f"12A sc12 {version} {look}"])


with running_server("day-01"):
    expect(Client().ask("ADD sc12 12A"), "OK 0")

expect_no_start("dya-01", 2, DATA_THERE="1")
assert not os.path.exists("dya-01")
os.mkdir("unmounted")
expect_no_start("unmounted", 2, DATA_THERE="1")

with running_server("day-01", DATA_THERE="1"):
    expect_version(0)
    expect_no_start("day-01", 3, DATA_THERE="1")

# A whole copy of a stopped day has every confirmed trim, however it was stopped.
folder = "day-01"
for version, stop in enumerate([SIGTERM, SIGKILL]):
    with running_server(folder, ended_by=stop, DATA_THERE="1"):
        expect(Client().ask(f"NUDGE sc12 {version} 1 0 0 0 0 0 0 0 0 0"), f"OK {version + 1}")
    folder = shutil.copytree(folder, f"copy-{version}")
    with running_server(folder, DATA_THERE="1"):
        expect_version(version + 1)
