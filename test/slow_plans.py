#!/usr/bin/env python3
"""Matches in which each of 23 five-minute moments is planned in parts over and over, as one phone
after another is left out. There are 16 phones, at 250 frames a second.

To save time on the index, the moments are all the same five minutes, which is as slow to plan.
slow/two_hours.py runs this with them end to end, and times it by the clock."""
import sys
from functools import partial

sys.dont_write_bytecode = True
from client import Phone, Scorer, Server, file_bytes, timed

NAMES = [f"p{k:02}" for k in range(16)]
FRAMES = " K4:500" + " 4:500" * 249


def film(filmed_seconds, has_second):
    phones = [Phone(name) for name in NAMES]
    for k, phone in enumerate(phones):
        seconds = [second for second in range(filmed_seconds) if has_second(k, second % 300)]
        lines = [f"INDEX {at * 1_000} {i * 125_000}{FRAMES}" for i, at in enumerate(seconds)]
        phone.request_all(["ALLOW 1000000"] + lines)
    return phones


def run(filmed_seconds, millis_apart, clock=None):
    """Requests are timed by `clock`, or else by the server's processor time."""
    marks = [f"MARK m{i} {i * millis_apart} {i * millis_apart + 300_000} p00" for i in range(23)]
    indexed = filmed_seconds // 300 * 299 * 125_000
    server = Server(NAMES)
    promptly = partial(timed, clock=clock or server.work_done, limit=10)

    # A ready clip can be fetched after a restart.
    with server:
        scorer = Scorer()
        phones = film(filmed_seconds, lambda k, second: (k == 0) == (second == 0))
        scorer.request("MARK first 0 1000")
        phones[0].upload()
        scorer.request_all(marks)

        server.kill_and_restart()
        scorer = Scorer()
        with promptly("clip"):
            assert scorer.clip("first") == [("p00", 0, 1_000, file_bytes("p00", 0, 125_000))]
        with promptly("list"):
            assert scorer.statuses() == ["ready"] + ["capped"] * 23
        with promptly("sign in"):
            phones[1] = Phone("p01")
        assert phones[1].indexed == indexed

    # Another phone takes over from one that leaves.
    with server:
        scorer = Scorer()
        phones = film(filmed_seconds, lambda k, second: second != (200 if k % 2 else 100))
        scorer.request_all(marks)

        phones[15].close()
        with promptly("sign in again"):
            phones[15] = Phone("p15")
        assert phones[15].indexed == indexed
        phones[0].close()
        with promptly("mark"):
            scorer.request("MARK goal 5000 6000")
        with promptly("ask"):
            assert phones[1].read_words() == ["SEND", "625000", "125000"]
        with promptly("usage"):
            assert scorer.request("USAGE") == ["16"]
        usage = [" ".join(scorer.read_words()) for _ in NAMES]
        assert usage[:2] == ["p00 away 0 0 1000000", "p01 here 0 125000 1000000"]
        with promptly("upload"):
            phones[1].upload()
        with promptly("clip"):
            clip = scorer.clip("goal")
        assert clip == [("p01", 5_000, 6_000, file_bytes("p01", 625_000, 125_000))]


if __name__ == "__main__":
    run(filmed_seconds=300, millis_apart=0)
