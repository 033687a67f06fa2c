#!/usr/bin/env python3
"""A phone that repeats a line and never pauses isn't cut off, but can't hold a clip up for ever."""
import sys

sys.dont_write_bytecode = True
from client import Phone, Scorer, Server

with Server(["north", "south"]):
    scorer, north, south = Scorer(), Phone("north"), Phone("south")
    north.request("INDEX 0 0 K1000:100")
    south.request("INDEX 0 0 K1000:300")
    scorer.request("MARK goal 0 1000")
    assert north.read_words() == ["SEND", "0", "100"]

    north.request_all(["INDEX 0 0 K1000:100"] * 99_999)
    assert scorer.usage() == {"north": (0, 100), "south": (0, 0)}
    north.request("INDEX 0 0 K1000:100")
    assert south.next_ask() == (0, 300)
    assert north.upload() == (0, 100) and scorer.statuses() == ["ready"]
