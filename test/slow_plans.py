#!/usr/bin/env python3
"""Matches in which each of 23 five-minute moments is planned in parts over and over, as one phone
after another is left out. There are 16 phones, at 250 frames a second.

To save time on the index, the moments are all the same five minutes, which is as slow to plan.
slow/two_hours.py runs this with them end to end, and times it by the clock."""
import sys
import time

sys.dont_write_bytecode = True
from client import Phone, Scorer, Server, file_bytes

NAMES = [f"p{k:02}" for k in range(16)]
FRAMES = " K4:500" + " 4:500" * 249
IS_FULL_SIZE = __name__ == "two_hours"
SECONDS, STEP = (7_200, 300_000) if IS_FULL_SIZE else (300, 0)
INDEXED = SECONDS // 300 * 299 * 125_000
MARKS = [f"MARK m{i} {i * STEP} {i * STEP + 300_000} p00" for i in range(23)]


def now():
    return time.monotonic() if IS_FULL_SIZE else server.work_done()


def promptly(what, action):
    began = now()
    result = action()
    seconds = now() - began
    print(f"{what}: {seconds:.2f} s")
    assert seconds < 10
    return result


def film(has_second):
    phones = [Phone(name) for name in NAMES]
    for k, phone in enumerate(phones):
        seconds = [second for second in range(SECONDS) if has_second(k, second % 300)]
        lines = [f"INDEX {at * 1_000} {i * 125_000}{FRAMES}" for i, at in enumerate(seconds)]
        phone.request_all(["ALLOW 1000000"] + lines)
    return phones


with Server(NAMES) as server:
    scorer = Scorer()
    phones = film(lambda k, second: (k == 0) == (second == 0))
    scorer.request("MARK first 0 1000")
    phones[0].upload()
    scorer.request_all(MARKS)

    server.kill_and_restart()
    scorer = Scorer()
    clip = promptly("clip", lambda: scorer.clip("first"))
    assert clip == [("p00", 0, 1_000, file_bytes("p00", 0, 125_000))]
    assert promptly("list", scorer.statuses) == ["ready"] + ["capped"] * 23
    assert promptly("sign in", lambda: Phone("p01")).indexed == INDEXED

with Server(NAMES) as server:
    scorer = Scorer()
    phones = film(lambda k, second: second != (200 if k % 2 else 100))
    scorer.request_all(MARKS)

    phones[15].close()
    phones[15] = promptly("sign in again", lambda: Phone("p15"))
    assert phones[15].indexed == INDEXED
    phones[0].close()
    promptly("mark", lambda: scorer.request("MARK goal 5000 6000"))
    assert promptly("ask", phones[1].read_words) == ["SEND", "625000", "125000"]
    assert promptly("usage", lambda: scorer.request("USAGE")) == ["16"]
    usage = [" ".join(scorer.read_words()) for _ in NAMES]
    assert usage[:2] == ["p00 away 0 0 1000000", "p01 here 0 125000 1000000"]
    promptly("upload", phones[1].upload)
    clip = promptly("clip", lambda: scorer.clip("goal"))
    assert clip == [("p01", 5_000, 6_000, file_bytes("p01", 625_000, 125_000))]
