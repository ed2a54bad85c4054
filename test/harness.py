"""Starts the built server and connects to it, for the scripts in this folder.

It has no #! line, so `stet test --scripts` doesn't take it for one of them.
"""
import contextlib
import os
import socket
import subprocess
import time

HOST, PORT = "127.0.0.1", int(os.environ["PORT"])
WELCOME = "THE VANISHING FORECASTER\n"
FULL = "The server is full. Try again later.\n"


@contextlib.contextmanager
def running_server(**popen_options):
    """Gives the server's process once it's listening, and ends it afterwards."""
    command = [os.environ["PROGRAM"], "--listen", f"{HOST}:{PORT}"]
    with subprocess.Popen(command, stdout=subprocess.PIPE, text=True, **popen_options) as server:
        try:
            assert server.stdout.readline().startswith("listening on")
            yield server
        finally:
            server.kill()


class Client:
    """Reads only while it's waiting for a reply."""

    def __init__(self, socket_options):
        self.socket = socket.socket()
        for option in socket_options:
            self.socket.setsockopt(*option)
        self.socket.settimeout(30)
        self.socket.connect((HOST, PORT))
        self.lines = self.socket.makefile()

    def ask(self, line, marker):
        """Sends this line, and reads up to the first that has the marker."""
        self.socket.sendall(f"{line}\n".encode())
        heard = ""
        while marker not in heard:
            more = self.lines.readline()
            assert more, f"{line}: no {marker!r} in {heard!r}"
            heard += more

    def close(self):
        self.lines.close()
        self.socket.close()


def take_place(socket_options=()):
    """Returns a client that's been welcomed, or None if the server says that it's full."""
    client = Client(socket_options)
    greeting = client.lines.readline()
    if greeting == WELCOME:
        return client
    assert greeting == FULL and client.lines.read() == "", greeting
    client.close()
    return None


def wait_for_place(socket_options=()):
    """The server takes a moment to notice that a connection has closed, so this keeps trying."""
    give_up = time.monotonic() + 30
    while not (client := take_place(socket_options)):
        assert time.monotonic() < give_up, "no place came free"
        time.sleep(0.001)
    return client
