# Runs the built server, and talks to it. The test runner sets PROGRAM and PORT.
import os
import re
import signal
import socket
import subprocess
import tarfile
from contextlib import contextmanager
from decimal import Decimal
from pathlib import Path
from xml.etree import ElementTree

PORT = int(os.environ["PORT"])
TEST_FOLDER = Path(__file__).parent


def launch(folder, listen=f"127.0.0.1:{PORT}", **settings):
    """Starts the server, and leaves out an option that's None."""
    command = [os.environ["PROGRAM"]]
    for option, value in [("--listen", listen), ("--data", folder)]:
        if value is not None:
            command += [option, value]
    return subprocess.Popen(command, stdout=subprocess.PIPE, env=os.environ | settings)


@contextmanager
def running_server(folder, ended_by=signal.SIGTERM, **settings):
    server = launch(folder, **settings)
    try:
        assert server.stdout.readline(), "the server didn't start"
        yield server
    finally:
        server.send_signal(ended_by)
    expect(server.wait(30), 0 if ended_by == signal.SIGTERM else -ended_by)


def expect_no_start(folder, exit_code, **settings):
    with launch(folder, **settings) as server:
        try:
            expect(server.stdout.readline(), b"")  # It prints a line if it listens.
            expect(server.wait(30), exit_code)
        finally:
            server.kill()


def unpack_day(archive_name):
    """Makes the folder "day" from one that an earlier build wrote."""
    with tarfile.open(TEST_FOLDER / archive_name) as archive:
        archive.extractall()


class Client:
    def __init__(self):
        self.socket = socket.create_connection(("127.0.0.1", PORT), timeout=120)
        self.input = self.socket.makefile("r")

    def line(self):
        line = self.input.readline()
        assert line.endswith("\n"), "the server closed the connection"
        return line[:-1]

    def ask(self, request):
        self.socket.sendall(f"{request}\n".encode())
        return self.line()

    def lines_after(self, header):
        return [self.line() for _ in range(int(header.split()[-1]))]

    def listing(self, request):
        return self.lines_after(self.ask(request))

    def close(self):
        self.input.close()
        self.socket.close()


def expect(actual, expected):
    assert actual == expected, f"got {str(actual)[:300]}, and not {str(expected)[:300]}"


def values(numbers):
    """Writes each of these numbers with six decimals, as a reply does."""
    return " ".join(f"{Decimal(number):.6f}" for number in numbers.split())


def readme_example():
    """Returns the language and the text of each block of code under README.md's "Running a day"."""
    readme = (TEST_FOLDER.parent / "README.md").read_text()
    section = readme.split("\n## Running a day\n")[1].split("\n## ")[0]
    return re.findall(r"```(\w+)\n(.*?)```", section, re.DOTALL)


def exported_shots(lines):
    """Returns the name and the values of each shot in these lines of an export, in order."""
    tags = ["Slope", "Offset", "Power", "Saturation"]
    return [
        (correction.get("id"), " ".join(correction.findtext(f".//{{*}}{tag}") for tag in tags))
        for correction in ElementTree.fromstring("\n".join(lines))
    ]


def expect_refused_as_busy(request):
    client = Client()
    expect(client.ask(request), "ERR busy")
    expect(client.input.readline(), "")
