#!/usr/bin/env python3
# Starts a full day again in too little memory for its export, and then as README.md advises.
from full_day import SHOTS, fill_the_day
from harness import Client, expect, expect_refused_as_busy, running_server

with running_server("day", STET_MEMORY="56M"):
    fill_the_day()
    export = Client().listing("EXPORT")

with running_server("day", STET_MEMORY="32M"):
    expect_refused_as_busy("EXPORT")
    expect(Client().ask(f"GET {SHOTS[0]}"), "OK 1")

with running_server("day", STET_MEMORY="56M"):
    expect(Client().listing("EXPORT"), export)
