#!/usr/bin/env python3
# Fails the built server's syncs and truncations, with strace. A scene's disk can always truncate,
# so only here does a change that's in doubt really turn up after a restart.
import os
import shutil
import subprocess
import sys
from contextlib import contextmanager
from pathlib import Path
from signal import SIGKILL

from harness import Client, expect, running_server, values

RED = "NUDGE sc12 0 0.5 0 0 0 0 0 0 0 0 0"


def skip(reason):
    Path(os.environ["SKIP_FILE"]).write_text(reason)
    sys.exit(0)


@contextmanager
def failed_disk(server):
    if not shutil.which("strace"):
        skip("strace isn't installed")
    fault = "inject=fsync,fdatasync,ftruncate:error=EIO"
    command = ["strace", "-f", "-o", os.devnull, "-p", str(server.pid), "-e", fault]
    with subprocess.Popen(command, stderr=subprocess.PIPE, text=True) as strace:
        try:
            greeting = strace.stderr.readline()
            if "attached" not in greeting:
                skip(greeting)
            yield
        finally:
            strace.terminate()


with running_server("day", ended_by=SIGKILL) as server:
    colorist = Client()
    expect(colorist.ask("ADD sc12 12A"), "OK 0")
    with failed_disk(server):
        for client in [colorist, colorist, Client()]:
            expect(client.ask(RED), "ERR maybe_saved")
        expect(colorist.listing("GET 12A"), [f"12A sc12 0 {values('1 1 1 0 0 0 1 1 1 1')}"])

with running_server("day"):
    colorist = Client()
    assert colorist.ask(RED) in ["OK 1", "ERR stale 1"]
    expect(len(colorist.listing("LOG sc12 0")), 1)
    expect(colorist.listing("GET 12A"), [f"12A sc12 1 {values('1.5 1 1 0 0 0 1 1 1 1')}"])

# A full memory refuses a trim before it reaches the disk, which says nothing of an earlier change.
# This is too little memory for any trim, and enough for an ADD.
with running_server("day", STET_MEMORY="36M") as server:
    colorist, trim = Client(), RED.replace("sc12 0", "sc12 1")
    expect(colorist.ask(trim), "ERR not_saved")
    with failed_disk(server):
        expect(colorist.ask("ADD sc13 13A"), "ERR maybe_saved")
    expect(colorist.ask(trim), "ERR maybe_saved")
    expect(colorist.ask(RED), "ERR stale 1")
    expect(colorist.ask(trim), "ERR maybe_saved")
    expect(colorist.ask("ADD sc14 14A"), "OK 0")
    expect(colorist.ask(trim), "ERR not_saved")
