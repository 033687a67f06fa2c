#!/usr/bin/env python3
"""A match at its quotas: 16 phones at 250 frames a second for two hours, with the longest index
lines, and 500 moments that cover all of that time."""
import sys
import time

sys.dont_write_bytecode = True
from client import Phone, Scorer, Server, file_bytes

NAMES = [f"phone{i:02}" for i in range(16)]
FRAMES_PER_LINE = 8_180
LINES = 221


def timed(what, action):
    began = time.monotonic()
    result = action()
    print(f"{what}: {time.monotonic() - began:.2f} s")
    return result


def send_index(phone):
    frames = " K4:1" + " 4:1" * (FRAMES_PER_LINE - 1)
    for line in range(LINES):
        phone.request(f"INDEX {line * FRAMES_PER_LINE * 4} {line * FRAMES_PER_LINE}{frames}")


with Server(NAMES):
    scorer = Scorer()
    phones = [Phone(name) for name in NAMES]
    timed("index", lambda: [send_index(phone) for phone in phones])
    marks = [f"MARK m{i} {i * 14_400} {(i + 1) * 14_400}" for i in range(500)]
    timed("mark", lambda: [scorer.request(mark) for mark in marks])

    # Every moment is planned again when a phone goes, and when one comes.
    phones[0].close()
    timed("switch", phones[1].upload)
    phones.append(timed("sign in again", lambda: Phone(NAMES[2])))

    while scorer.statuses() != ["ready"] * 500:
        phones[1].upload()
    [(name, start, end, body)] = scorer.clip("m499")
    assert (name, start, end) == (NAMES[1], 219 * FRAMES_PER_LINE * 4, 7_200_000)
    assert body == file_bytes(name, start // 4, (end - start) // 4)
