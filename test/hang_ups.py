#!/usr/bin/env python3
"""Connections end on a match that's slow to plan: 16 phones, and 500 moments that are each 8,000
frames from a keyframe. Times are compared with one plan's, so the machine's speed doesn't matter."""
import sys

sys.dont_write_bytecode = True
from client import Phone, Scorer, Server, timed

NAMES = [f"phone{i:02}" for i in range(16)]

with Server(NAMES) as server:
    scorer = Scorer()
    for i in range(500):
        scorer.request(f"MARK m{i} 32000 32700")

    phones = [Phone(name) for name in NAMES]
    for phone in phones:
        phone.request("INDEX 0 0 K4:1" + " 4:1" * 8_179)
    with timed("one plan") as one_plan:
        scorer.request("MARK m0 32000 32700")

    limit = 2 + 4 * one_plan.seconds
    with timed("30 scorers who hang up", limit=limit):
        for _ in range(30):
            visitor = Scorer()
            assert visitor.statuses() == ["uploading"] * 500
            visitor.close()
    with timed("shutdown", limit=limit):
        server.shut_down(timeout=120)
