"""What the scripts in this folder share. It has no #! line, so it isn't run as one of them."""
import contextlib
import os
import subprocess

ADDRESS = ("127.0.0.1", int(os.environ["PORT"]))

# As many traders as the lake holds.
NAMES = [f"x{a}{b}" for a in "abcdefghij" for b in "abcdefghij"]


@contextlib.contextmanager
def running_server(turn):
    """Starts the built server, waits until it listens, and kills it when the block ends."""
    host, port = ADDRESS
    command = [os.environ["PROGRAM"], "--listen", f"{host}:{port}", "--turn", turn]
    with subprocess.Popen(command, stdout=subprocess.PIPE) as server:
        try:
            assert server.stdout.readline().startswith(b"listening")
            yield server
        finally:
            server.kill()
