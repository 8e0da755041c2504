#!/usr/bin/env python3
"""Tows the longest line that the lake allows, of 100 traders, on the built server."""
import socket

from harness import ADDRESS, NAMES, running_server


class Client:
    def __init__(self, name):
        self.stream = socket.create_connection(ADDRESS, timeout=60).makefile("rw")
        self.ask(f"join {name}", "how to play.")

    def ask(self, command, awaited):
        """Returns the first line that has the awaited text."""
        print(command, file=self.stream, flush=True)
        return next(line for line in self.stream if awaited in line)


with running_server(turn="500ms"):
    *towed, front = [Client(name) for name in NAMES]
    for client, ahead in zip(towed, NAMES[1:]):
        client.ask(f"tie {ahead}", "You tie up")

    front.ask("go p10", "You reach P10.")
    for client, ahead in zip(towed, NAMES[1:]):
        seen = client.ask("look", "You're at")
        assert seen.endswith(f"You're at P10, tied to {ahead}.\n"), seen
