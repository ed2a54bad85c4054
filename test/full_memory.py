#!/usr/bin/env python3
"""Fills the built server, which is given little memory, with players who flood it and never read.

It mustn't let in more of them than it has memory for, or it would have to stop some connection's
work, and that could be anyone's.
"""
import os
import select
import socket
import subprocess
import tempfile
import time

PORT = int(os.environ["PORT"])


def connect():
    """Returns None if the server is full."""
    client = socket.socket()
    # With small buffers in the network, replies soon back up into the server.
    client.setsockopt(socket.SOL_SOCKET, socket.SO_RCVBUF, 2048)
    client.setsockopt(socket.IPPROTO_TCP, socket.TCP_MAXSEG, 1024)
    client.settimeout(30)
    client.connect(("127.0.0.1", PORT))
    if client.recv(4096).startswith(b"THE VANISHING"):
        return client
    client.close()


def ask(client, line, marker):
    client.sendall(f"{line}\n".encode())
    heard = b""
    while marker.encode() not in heard:
        more = client.recv(4096)
        assert more, f"{line}: no {marker!r} in {heard!r}"
        heard += more


def flood(players, line):
    """Sends this line until the server has stopped reading from all of them."""
    while ready := select.select([], players, [], 1)[1]:
        for player in ready:
            player.sendall(f"{line}\n".encode() * 200)


def visit(studio):
    """Makes about 300 bytes of news for the players in this studio."""
    give_up = time.monotonic() + 30
    while not (visitor := connect()):  # The last visitor's place takes a moment to come free.
        assert time.monotonic() < give_up
    with visitor:
        ask(visitor, f"join visitor00000 s{studio}\nquit", "Goodbye.")


def check_full_memory(line):
    honest = connect()
    ask(honest, "join ann", "walks in")
    players = []
    while player := connect():
        ask(player, f"join player{len(players):06} s{len(players) // 5}", "walks in")
        players.append(player)
    assert len(players) >= 20
    players.pop().close()  # This leaves a place for visitors.

    flood(players, line)
    for _ in range(250):  # That's enough to fill an outbox.
        for studio in range(len(players) // 5):
            visit(studio)
    ask(honest, "look", "In the studio: ann.")


def run_server(line):
    with tempfile.TemporaryFile("w+") as log:
        server = subprocess.Popen(
            [os.environ["PROGRAM"], "--listen", f"127.0.0.1:{PORT}"], stdout=subprocess.PIPE,
            stderr=log, text=True, env=os.environ | {"STET_MEMORY": "16M"})
        try:
            assert server.stdout.readline().startswith("listening on")
            check_full_memory(line)
        finally:
            server.kill()
            server.wait()
            log.seek(0)
            logged = log.read()
            assert "task stopped" not in logged, logged


# These get a short reply through the outbox, a long one that skips it, and a refusal.
for line in ["look", "rules", "x"]:
    run_server(line)
