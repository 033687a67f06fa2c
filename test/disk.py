#!/usr/bin/env python3
"""A limit on the size of the server's files leaves no room at all, and then room for a star but not
for a piece, which a simulated disk's faults can't do."""
import resource
import sys
import time

sys.dont_write_bytecode = True
from client import Phone, Scorer, Server, file_bytes, piece

FRAME_SIZE = {"north": 200_000, "south": 300_000}


def limit_files(server, size):
    resource.prlimit(server.process.pid, resource.RLIMIT_FSIZE, (size, resource.RLIM_INFINITY))


def visit(name):
    phone = Phone(name)
    time.sleep(0.3)
    assert phone.hang_up() == b"", f"{name} was asked for a piece"


for room in [0, 200_000]:
    with Server(FRAME_SIZE) as server:
        scorer = Scorer()
        for name, size in FRAME_SIZE.items():
            phone = Phone(name)
            phone.request("ALLOW 1000000")
            phone.request("INDEX 0 0" + f" K1000:{size}" * 9)
            phone.close()
        scorer.request("MARK goal 0 2000")

        limit_files(server, room)
        north = Phone("north")
        assert north.next_ask() == (0, 262_144)
        north.socket.sendall(piece("north", 0, 262_144))
        assert north.read_words() == ["ERR", "down"]
        if room:
            scorer.request("STAR goal")

        # This takes long enough for the server to try the disk meanwhile.
        for name in ["north", "south"] * 10:
            visit(name)

        north = Phone("north")
        limit_files(server, resource.RLIM_INFINITY)
        north.socket.settimeout(30)
        assert [north.upload(), north.upload()] == [(0, 262_144), (262_144, 137_856)]
        assert scorer.clip("goal") == [("north", 0, 2_000, file_bytes("north", 0, 400_000))]
        assert scorer.usage() == {"north": (400_000, 0), "south": (0, 0)}
