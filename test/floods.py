#!/usr/bin/env python3
"""Floods a slow reader's studio with comings and goings, in several ways, on the built server.

He has to keep his seat and end up with the right roll call, and a newcomer has to get in.
"""
import concurrent.futures
import contextlib
import os
import re
import select
import socket
import struct
import threading
import time

from harness import HOST, PORT, running_server

SECONDS = int(os.environ.get("FLOOD_SECONDS", 5))


def connect():
    return socket.create_connection((HOST, PORT))


class Player:
    """Reads in the background, 1,000 bytes at a time, with this pause after each read."""

    def __init__(self, name, studio, pause=0):
        self.socket, self.heard = connect(), bytearray()
        self.reader = threading.Thread(target=self.read, args=[pause], daemon=True)
        self.reader.start()
        self.socket.sendall(f"join {name} {studio}\n".encode())
        self.wait_for(f"{name} walks in.")

    def read(self, pause):
        with contextlib.suppress(ConnectionError):
            while more := self.socket.recv(1000):
                self.heard += more
                time.sleep(pause)

    def wait_for(self, pattern):
        give_up = time.monotonic() + 20
        while not (found := re.search(pattern, self.heard.decode())):
            assert time.monotonic() < give_up, f"no {pattern!r}, after {bytes(self.heard[-200:])}"
            time.sleep(0.02)
        return found


def invite_and_dismiss(studio, end):
    mal, unsent = Player("mal", studio), b""
    while time.monotonic() < end:
        if select.select([], [mal.socket], [], 0.1)[1]:
            unsent = unsent or b"invite\ndismiss careful-1\n" * 100
            unsent = unsent[mal.socket.send(unsent, socket.MSG_DONTWAIT):]
    mal.socket.shutdown(socket.SHUT_RDWR)
    mal.reader.join()
    mal.socket.close()


def join_and_quit(studio, end):
    while time.monotonic() < end:
        with connect() as mal, mal.makefile() as lines:
            mal.sendall(f"join mal {studio}\nquit\n".encode())
            assert "mal walks in." in lines.read()


def join_and_reset(studio, end):
    """mal waits for no reply, and the server has one left to send when it finds him gone."""
    while time.monotonic() < end:
        with connect() as mal:
            mal.recv(1000)
            mal.setsockopt(socket.SOL_SOCKET, socket.SO_LINGER, struct.pack("ii", 1, 0))
            mal.sendall(f"help\njoin mal {studio}\nquit\n".encode())


def check(flood):
    studio = flood.__name__.split("_")[-1]
    bob = Player("bob", studio, pause=0.1)
    flood(studio, time.monotonic() + SECONDS)

    # mal may have been cut off between inviting a computer and dismissing it.
    cy = Player("cy", studio)
    roll_call = cy.wait_for(r"In the studio: bob, (?!.*mal).*\n")[0]
    cy.socket.sendall(b"quit\n")
    bob.wait_for(re.escape("cy has left. " + roll_call.replace(", cy", "")))
    assert bob.heard.count(b" walks in.") == bob.heard.count(b" has left.") + roll_call.count(",")


with running_server(), concurrent.futures.ThreadPoolExecutor() as pool:
    list(pool.map(check, [invite_and_dismiss, join_and_quit, join_and_reset]))
