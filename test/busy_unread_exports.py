#!/usr/bin/env python3
# Leaves twelve exports of a full day unread, and then closes their clients as README.md advises.
import socket

from full_day import SHOTS, fill_the_day
from harness import Client, expect, running_server

with running_server("day", STET_MEMORY="64M"):
    fill_the_day()
    post = Client()
    export = post.listing("EXPORT")

    # Each is served once first. Until then, a later connection's export could overtake its own.
    stuck = [Client() for _ in range(12)]
    for client in stuck:
        expect(len(client.listing(f"GET {SHOTS[0]}")), 1)
    for client in stuck:
        client.socket.sendall(b"EXPORT\n")
    expect(len(post.listing(f"GET {SHOTS[0]}")), 1)

    # The server drops some stuck clients, so one that waited might get its turn. This one can't wait.
    piped = Client()
    piped.socket.sendall(b"EXPORT\n")
    piped.socket.shutdown(socket.SHUT_WR)
    expect(piped.input.read(100), "ERR busy\n")

    for client in stuck:
        client.close()
    expect(Client().listing("EXPORT"), export)
