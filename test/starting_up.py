#!/usr/bin/env python3
# Starts the server with an option left out, and on a port that's taken.
import os
import stat

from harness import Client, expect, expect_no_start, running_server

expect_no_start("day", 2, listen=None)

with running_server(folder=None):
    expect(Client().ask("ADD sc12 12A"), "OK 0")
    expect(stat.S_IMODE(os.stat("data").st_mode), 0o700)

    expect_no_start("another-day", 1)
    expect(Client().ask("GET 12A"), "OK 1")

with running_server("data"):
    expect(Client().ask("GET 12A"), "OK 1")
