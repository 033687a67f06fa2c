#!/usr/bin/env python3
"""The longest moment, in as many parts as it can have: three phones take turns to film one frame
each, and are never all connected together. One phone's index is at its quota of lines."""
import sys

sys.dont_write_bytecode = True
from client import Phone, Scorer, Server, timed

NAMES = ["north", "south", "east"]
TURNS = 25_000


def send_index(phone, first_start, line_count):
    for first in range(0, line_count, 500):
        lines = range(first, first + 500)
        text = "".join(f"INDEX {first_start + 12 * i} {i} K4:1\n" for i in lines)
        phone.socket.sendall(text.encode())
        assert all(phone.read_words() == ["OK"] for _ in lines)


with Server(NAMES):
    scorer = Scorer()
    for turn, name in enumerate(NAMES):
        phone = Phone(name)
        send_index(phone, 4 * turn, 50_000 if name == "east" else TURNS)
        phone.close()
    scorer.request(f"MARK rally 0 {12 * TURNS}")

    # Each of the 25,000 stretches is in two parts.
    with timed("begin"):
        phones = [Phone("north"), Phone("south")]
        assert scorer.statuses() == ["waiting"]
    for phone in phones:
        assert phone.upload() == (0, TURNS)
        phone.close()

    with timed("finish"):
        east = Phone("east")
        assert scorer.statuses() == ["uploading"]
    assert east.upload() == (0, TURNS)
    parts = [(name, start, end) for name, start, end, _ in scorer.clip("rally")]
    assert parts == [(NAMES[i % 3], 4 * i, 4 * i + 4) for i in range(3 * TURNS)]

    # The last line of the longest index takes longest to find.
    scorer.request(f"MARK late {12 * 50_000 - 4} {12 * 50_000}")
    with timed("lose"):
        east.lose()
    assert scorer.statuses() == ["ready", "missing"]
