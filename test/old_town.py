#!/usr/bin/env python3
"""Opens a town that the last build without a boatyard (52f641b) saved as it was killed.

Ann is afloat with cargo, an offer and a meeting, and cy's canoe has left the lake.
"""
import os
import socket
import zipfile
from pathlib import Path

from harness import ADDRESS, running_server

RESUME_ANN = "resume ann 3b25c936c14fe8a51a07b9b2c1034393"
RESUME_CY = "resume cy 1c4c8cc8c3b16a7d67bb87707048bb54"

ANN = """Day 1, 07:10. You're at C2, resting.
You have 24 cowries, and carry 4 fish (40 of 100 kg, laden).
Your canoe is a dugout, with 4 strokes a turn.
Alongside: acadja.
You'll meet bob at C2 at 12:00.
You're offering to sell 2 fish to bob at 30.
"""

CY = """Day 1, 07:10. You're at C2, resting.
You have 42 cowries, and carry 2 fish (20 of 100 kg, light).
Your canoe is a dugout, with 6 strokes a turn.
"""

REPORT = """Report for day 1: 6 baskets sold for 54 cowries. Best gains: cy -18, ann -36.
Trades: 2
  06:10 acadja sold 2 fish to cy for 18.
  06:20 acadja sold 4 fish to ann for 36.
Missed connections: 1
  06:25 ann called off meeting bob.
"""


def visit(resume):
    with socket.create_connection(ADDRESS, timeout=60) as connection:
        connection.sendall(f"{resume}\nreport\nquit\n".encode())
        return connection.makefile().read()


os.umask(0o077)
zipfile.ZipFile(Path(__file__).parent / "towns/before_the_yard.zip").extractall("data")

# The second start reads what this build wrote over the old data.
for start, seen_by_ann in enumerate([ANN, ANN.replace("acadja.", "acadja, cy.")]):
    with running_server(turn="1h"):
        for resume, look in [(RESUME_ANN, seen_by_ann), (RESUME_CY, CY)]:
            seen = visit(resume)
            assert look in seen and seen.endswith(f"{REPORT}Goodbye.\n"), (start, seen)
