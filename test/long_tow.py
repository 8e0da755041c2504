#!/usr/bin/env python3
"""Tows the longest line that the lake allows, of 100 traders, on the built server."""
import os
import socket
import subprocess

PORT = int(os.environ["PORT"])
NAMES = [f"x{a}{b}" for a in "abcdefghij" for b in "abcdefghij"]


class Client:
    def __init__(self, name):
        self.stream = socket.create_connection(("127.0.0.1", PORT), timeout=60).makefile("rw")
        self.ask(f"join {name}", "how to play.")

    def ask(self, command, awaited):
        """Returns the first line that has the awaited text."""
        print(command, file=self.stream, flush=True)
        return next(line for line in self.stream if awaited in line)


server = subprocess.Popen(
    [os.environ["PROGRAM"], "--listen", f"127.0.0.1:{PORT}", "--turn", "500ms"],
    stdout=subprocess.PIPE)
try:
    assert server.stdout.readline().startswith(b"listening")
    *towed, front = [Client(name) for name in NAMES]
    for client, ahead in zip(towed, NAMES[1:]):
        client.ask(f"tie {ahead}", "You tie up")

    front.ask("go p10", "You reach P10.")
    for client, ahead in zip(towed, NAMES[1:]):
        seen = client.ask("look", "You're at")
        assert seen.endswith(f"You're at P10, tied to {ahead}.\n"), seen
finally:
    server.kill()
    server.wait()
