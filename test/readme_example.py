#!/usr/bin/env python3
# Runs README.md's example as it's shown, but for the port, and checks all that it prints and saves.
import shlex
import subprocess
from pathlib import Path

from harness import PORT, expect, exported_shots, readme_example, running_server, values


def blocks_in(wanted):
    return "".join(text for language, text in readme_example() if language == wanted)


*command, folder = shlex.split(blocks_in("sh"))
expect(command, ["tmp/main", "--listen", "127.0.0.1:9000", "--data"])

with running_server(folder):
    commands = blocks_in("bash").replace("9000", str(PORT))
    expect(subprocess.check_output(["bash", "-e", "-c", commands], text=True, timeout=60), blocks_in("text"))

expect(
    exported_shots(Path("day-01.ccc").read_text().splitlines()),
    [("12A", values("1.1 1 0.9 0.01 0 0 1 1 1 1.2")), ("12B", values("1.21 1 0.9 0.01 0 0 1 1 1 0.6"))],
)
