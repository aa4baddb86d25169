# What the Python scripts share. The test runner sets PROGRAM and PORT.
import os
import signal
import socket
import subprocess
from concurrent.futures import ThreadPoolExecutor
from contextlib import contextmanager

PORT = int(os.environ["PORT"])
WIDEST = " ".join(["1000000.000000"] * 3 + ["-1000000.000000"] * 3 + ["1000000.000000"] * 3 + ["4.000000"])
WIDEST_BALANCE = " ".join(["10.000000"] * 3 + ["-1.000000"] * 3 + ["4.000000"])
WIDEST_BALANCED = " ".join(["10000000.000000"] * 3 + ["-2000000.000000"] * 3 + ["1000000.000000"] * 3 + ["4.000000"])


def launch(folder, **settings):
    command = [os.environ["PROGRAM"], "--listen", f"127.0.0.1:{PORT}", "--data", folder]
    return subprocess.Popen(command, stdout=subprocess.PIPE, env=os.environ | settings)


@contextmanager
def running_server(folder, ended_by=signal.SIGTERM, **settings):
    server = launch(folder, **settings)
    try:
        assert server.stdout.readline(), "the server didn't start"
        yield server
    finally:
        server.send_signal(ended_by)
    expect(server.wait(30), 0 if ended_by == signal.SIGTERM else -ended_by)


class Client:
    def __init__(self):
        self.socket = socket.create_connection(("127.0.0.1", PORT), timeout=120)
        self.input = self.socket.makefile("r")

    def line(self):
        line = self.input.readline()
        assert line.endswith("\n"), "the server closed the connection"
        return line[:-1]

    def ask(self, request):
        self.socket.sendall(f"{request}\n".encode())
        return self.line()

    def lines_after(self, header):
        return [self.line() for _ in range(int(header.split()[-1]))]

    def listing(self, request):
        return self.lines_after(self.ask(request))

    def close(self):
        self.input.close()
        self.socket.close()


def expect(actual, expected):
    assert actual == expected, f"got {str(actual)[:300]}, and not {str(expected)[:300]}"


def long_name(name):
    return name.ljust(64, "_")


def fill_the_day():
    """Adds 10,000 shots, and trims until the log has used its share of the memory."""
    groups = {long_name(f"g{g}"): [long_name(f"s{g}-{s:03}") for s in range(1000)] for g in range(10)}

    def fill(group):
        client = Client()
        expect(client.ask(f"ADD {group} {' '.join(groups[group])}"), "OK 0")
        for version in range(100_000):
            reply = client.ask(f"SET {group} {version} {WIDEST}")
            if reply == "ERR not_saved":
                return
            expect(reply, f"OK {version + 1}")
        assert False, "the memory never filled"

    with ThreadPoolExecutor(len(groups)) as pool:
        list(pool.map(fill, groups))


def expect_refused_as_busy(request):
    client = Client()
    expect(client.ask(request), "ERR busy")
    expect(client.input.readline(), "")
