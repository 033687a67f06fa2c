#!/usr/bin/env python3
"""Connections end on a match that's slow to plan: 16 phones, and 500 moments that are each 8,000
frames from a keyframe. Times are compared with one plan's, so the machine's speed doesn't matter."""
import sys
import time

sys.dont_write_bytecode = True
from client import Phone, Scorer, Server

NAMES = [f"phone{i:02}" for i in range(16)]


def seconds(action):
    began = time.monotonic()
    action()
    return time.monotonic() - began


def poll():
    for _ in range(30):
        visitor = Scorer()
        assert visitor.statuses() == ["uploading"] * 500
        visitor.close()


def shut_down():
    server.shut_down(timeout=120)


with Server(NAMES) as server:
    scorer = Scorer()
    for i in range(500):
        scorer.request(f"MARK m{i} 32000 32700")

    phones = [Phone(name) for name in NAMES]
    for phone in phones:
        phone.request("INDEX 0 0 K4:1" + " 4:1" * 8_179)
    one_plan = seconds(lambda: scorer.request("MARK m0 32000 32700"))

    polls, shutdown = seconds(poll), seconds(shut_down)
    print(f"one plan: {one_plan:.2f} s, 30 polls: {polls:.2f} s, shutdown: {shutdown:.2f} s")
    assert polls < 2 + 4 * one_plan, "a scorer who hangs up holds up the server"
    assert shutdown < 2 + 4 * one_plan, "the shutdown is slow"
