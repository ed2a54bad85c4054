#!/usr/bin/env python3
"""Fills the built server, which is given little memory, with players who flood it and never read.

It mustn't let in more of them than it has memory for, or it would have to stop some connection's
work, and that could be anyone's.
"""
import os
import select
import socket
import tempfile

from harness import running_server, take_place, wait_for_place

# With small buffers in the network, replies soon back up into the server.
SMALL_BUFFERS = [
    (socket.SOL_SOCKET, socket.SO_RCVBUF, 2048),
    (socket.IPPROTO_TCP, socket.TCP_MAXSEG, 1024),
]


def flood(players, line):
    """Sends this line until the server has stopped reading from all of them."""
    sockets = [player.socket for player in players]
    while ready := select.select([], sockets, [], 1)[1]:
        for writable in ready:
            writable.sendall(f"{line}\n".encode() * 200)


def visit(studio):
    """Makes about 300 bytes of news for the players in this studio."""
    visitor = wait_for_place(SMALL_BUFFERS)
    visitor.ask(f"join visitor00000 s{studio}\nquit", "Goodbye.")
    visitor.close()


def check_full_memory(line):
    honest = take_place(SMALL_BUFFERS)
    honest.ask("join ann", "walks in")
    players = []
    while player := take_place(SMALL_BUFFERS):
        player.ask(f"join player{len(players):06} s{len(players) // 5}", "walks in")
        players.append(player)
    assert len(players) >= 20
    players.pop().close()  # This leaves a place for visitors.

    flood(players, line)
    for _ in range(250):  # That's enough to fill an outbox.
        for studio in range(len(players) // 5):
            visit(studio)
    honest.ask("look", "In the studio: ann.")


# These get a short reply through the outbox, a long one that skips it, and a refusal.
for line in ["look", "rules", "x"]:
    with tempfile.TemporaryFile("w+") as log:
        try:
            with running_server(stderr=log, env=os.environ | {"STET_MEMORY": "16M"}):
                check_full_memory(line)
        finally:
            log.seek(0)
            logged = log.read()
            assert "task stopped" not in logged, logged
