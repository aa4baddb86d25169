#!/usr/bin/env python3
# Leaves twelve exports of a full day unread, and then closes their clients as README.md advises.
import socket

from harness import Client, expect, fill_the_day, long_name, running_server

with running_server("day", STET_MEMORY="64M"):
    fill_the_day()
    post = Client()
    export = post.listing("EXPORT")

    stuck = [Client() for _ in range(12)]
    for client in stuck:
        client.socket.sendall(b"EXPORT\n")
    expect(len(post.listing(f"GET {long_name('s0-000')}")), 1)

    # The server drops some stuck clients, so one that waited might get its turn. This one can't wait.
    piped = Client()
    piped.socket.sendall(b"EXPORT\n")
    piped.socket.shutdown(socket.SHUT_WR)
    expect(piped.input.read(100), "ERR busy\n")

    for client in stuck:
        client.close()
    expect(Client().listing("EXPORT"), export)
