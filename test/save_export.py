#!/usr/bin/env python3
# Runs README.md's commands for saving the day's looks, over a file that was saved earlier. They
# have to save the whole export, or else fail and leave that file as it was.
import socket
import subprocess
from pathlib import Path

from harness import PORT, Client, expect, readme_example, running_server

_, COMMANDS = readme_example()[-1]
SAVED = Path("day-01.ccc")
EARLIER = "the export from lunchtime\n"


def save_from_stand_in(reply):
    """Returns whether the commands succeeded and what they left, if a server sends just this."""
    SAVED.write_text(EARLIER)
    with socket.create_server(("127.0.0.1", 0)) as stand_in:
        stand_in.settimeout(60)
        commands = COMMANDS.replace("9000", str(stand_in.getsockname()[1]))
        bash = subprocess.Popen(["bash", "-c", commands], stderr=subprocess.DEVNULL)
        connection, _ = stand_in.accept()
        with connection, connection.makefile("r") as requests:
            expect(requests.readline(), "EXPORT\n")
            connection.sendall(reply.encode())
    return bash.wait(60) == 0, SAVED.read_text()


with running_server("day"):
    client = Client()
    expect(client.ask("ADD sc12 12A"), "OK 0")
    lines = client.listing("EXPORT")
    export = "".join(f"{line}\n" for line in lines)
    SAVED.write_text(EARLIER)
    subprocess.run(["bash", "-c", COMMANDS.replace("9000", str(PORT))], check=True, timeout=60)
    expect(SAVED.read_text(), export)

whole_reply = f"OK {len(lines)}\n{export}"
expect(save_from_stand_in(whole_reply), (True, export))
for bad_reply in [whole_reply[:size] for size in range(len(whole_reply))] + ["ERR busy\n"]:
    expect((bad_reply, *save_from_stand_in(bad_reply)), (bad_reply, False, EARLIER))
