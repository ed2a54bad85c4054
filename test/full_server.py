#!/usr/bin/env python3
"""Fills the built server, which is given few file descriptors so that it has few places.

A newcomer is told that it's full, those inside play on, and a place that's given up is free again.
"""
import os
import resource
import socket
import subprocess
import time

PORT = int(os.environ["PORT"])
DESCRIPTORS = 128
WELCOME = "THE VANISHING FORECASTER\n"
FULL = "The server is full. Try again later.\n"


class Client:
    def __init__(self):
        self.socket = socket.create_connection(("127.0.0.1", PORT), timeout=30)
        self.lines = self.socket.makefile()
        self.greeting = self.lines.readline()

    def ask(self, line, marker):
        self.socket.sendall(f"{line}\n".encode())
        assert any(marker in reply for reply in self.lines), f"{line}: no {marker!r}"

    def close(self):
        self.lines.close()
        self.socket.close()


def check_full_server():
    players = []
    while (client := Client()).greeting == WELCOME:
        client.ask(f"join p{len(players)} s{len(players) // 3}", "walks in")
        players.append(client)
        assert len(players) < DESCRIPTORS
    assert client.greeting == FULL and client.lines.read() == ""
    client.close()

    # Nobody was put out to make room.
    for player in players:
        player.ask("look", "In the studio")
    players[0].ask("start", "YOUR TURN")

    # The server takes a moment to notice that a connection has closed.
    players.pop().close()
    give_up = time.monotonic() + 30
    while (client := Client()).greeting != WELCOME:
        assert client.greeting == FULL and time.monotonic() < give_up
        client.close()
        time.sleep(0.1)
    client.ask("join late upstairs", "walks in")


server = subprocess.Popen(
    [os.environ["PROGRAM"], "--listen", f"127.0.0.1:{PORT}"], stdout=subprocess.PIPE, text=True,
    preexec_fn=lambda: resource.setrlimit(resource.RLIMIT_NOFILE, (DESCRIPTORS, DESCRIPTORS)))
try:
    assert server.stdout.readline().startswith("listening on")
    check_full_server()
finally:
    server.kill()
