#!/usr/bin/env python3
"""Plays a day on the built server with a full lake, then kills it and checks what was kept."""
import asyncio
import re
import time

from harness import ADDRESS, NAMES, running_server


class Client:
    async def open(self, first_line):
        self.reader, self.writer = await asyncio.open_connection(*ADDRESS, limit=1 << 24)
        self.send(first_line)
        return self

    def send(self, line):
        self.writer.write(f"{line}\n".encode())

    async def read_through(self, text):
        return (await self.reader.readuntil(text.encode())).decode()


async def trade_until_dusk(client, position):
    """Fills the trader's quotas of offers and proposals, in one crowd at the acadja."""
    client.send("go acadja")
    await client.read_through("You reach C2.")  # Tying up sooner would stop the canoe short.
    client.send("buy 999 fish at 1" if position % 2 else "sell 999 fish at 1")
    for step in range(1, 5):
        ahead, behind = NAMES[(position + step) % 100], NAMES[position - step]
        client.send(f"sell 999 fish to {ahead} at 1\nbuy 999 fish from {behind} at 1")
        client.send(f"buy 3 fish from acadja\nmeet {ahead} after 15:00\naccept {behind}\ntie {ahead}")
    await client.read_through("Dusk falls.\n")
    return await client.read_through("\n")


async def play():
    with running_server(turn="100ms"):
        clients = [await Client().open(f"join {name}") for name in NAMES]
        welcomes = [await client.read_through("how to play.\n") for client in clients]
        await (await Client().open("join latecomer")).read_through("! The lake is full.")

        began = time.monotonic()
        summaries = await asyncio.gather(*map(trade_until_dusk, clients, range(100)))
        print(f"{time.monotonic() - began:.1f} s to dusk. {summaries[0]}", end="")
        assert len(set(summaries)) == 1
        assert int(re.search(r"(\d+) baskets", summaries[0].replace(",", ""))[1]) > 1000

        resumes = [re.search(r"resume x\w+ \w+", welcome)[0] for welcome in welcomes]
        newer = [await Client().open(resume) for resume in resumes[2:] for _ in range(4)]
        for client in newer:
            await client.read_through("Welcome back")
        for client in clients[2:]:
            assert (await client.reader.read()).endswith(b"! You've signed in elsewhere. Goodbye.\n")

        clients[1].send("x" * 300)
        await clients[1].read_through("! That line is too long.")

    with running_server(turn="100ms") as server:
        client = await Client().open(resumes[0])
        client.send("report 1")
        await client.read_through(summaries[0])

        server.terminate()
        assert await asyncio.to_thread(server.wait) == 0


asyncio.run(asyncio.wait_for(play(), 180))
