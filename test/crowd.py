#!/usr/bin/env python3
"""Plays against the built server, over real sockets, with as many birds as it allows."""
import os
import socket
import string
import subprocess

PORT = int(os.environ["PORT"])
MAX_BIRDS = 200


class Bird:
    def __init__(self, name):
        self.socket = socket.create_connection(("127.0.0.1", PORT), timeout=60)
        self.lines = self.socket.makefile("r", encoding="utf-8")
        assert "Welcome" in self.ask(name)

    def ask(self, line):
        """Sends a line, and returns its reply without any news."""
        # `who` follows it, to mark where the reply ends.
        self.socket.sendall(f"{line}\nwho\n".encode())
        reply = ""
        for got in self.lines:
            if got.startswith("In the tree: "):
                self.company = got.count(",") + 1
                return reply
            if not got.startswith("* "):
                reply += got
        raise AssertionError(f"the server hung up after {line!r}")


def play():
    letters = string.ascii_lowercase
    birds = [Bird(letters[i // 26] + letters[i % 26]) for i in range(MAX_BIRDS)]
    assert birds[-1].company == MAX_BIRDS
    for bird in birds:
        assert bird.ask("say " + "a" * 500).startswith("You say")


command = [os.environ["PROGRAM"], "--listen", f"127.0.0.1:{PORT}"]
server = subprocess.Popen(command, stdout=subprocess.PIPE)
try:
    assert server.stdout.readline().startswith(b"listening on")
    play()
    server.terminate()
    assert server.wait(20) == 0
finally:
    server.kill()
