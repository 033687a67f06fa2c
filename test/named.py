#!/usr/bin/env python3
"""The match of limits.py, with a phone named for each of its 500 moments. The last phone can't
afford its moments and the one before it leaves, so others stand in for those two."""
import sys
import time

sys.dont_write_bytecode = True
from client import Phone, Scorer, Server, file_bytes

NAMES = [f"phone{i:02}" for i in range(16)]
FRAMES_PER_LINE = 8_180
LINES = 221


def timed(what, action):
    began = time.monotonic()
    result = action()
    print(f"{what}: {time.monotonic() - began:.2f} s")
    return result


def send_index(phone):
    frames = " K4:1" + " 4:1" * (FRAMES_PER_LINE - 1)
    for line in range(LINES):
        phone.request(f"INDEX {line * FRAMES_PER_LINE * 4} {line * FRAMES_PER_LINE}{frames}")


def upload_all():
    while owing := [name for name, (_, owed) in scorer.usage().items() if owed]:
        phones[owing[0]].upload()


def check_clips():
    for i in range(500):
        [(name, start, end, body)] = scorer.clip(f"m{i}")
        assert name == NAMES[i % 16] if i % 16 < 14 else name in NAMES[:14]
        assert start <= i * 14_400 and (i + 1) * 14_400 == end
        assert body == file_bytes(name, start // 4, (end - start) // 4)


with Server(NAMES) as server:
    scorer = Scorer()
    phones = {name: Phone(name) for name in NAMES}
    for phone in phones.values():
        send_index(phone)
    phones[NAMES[15]].request("ALLOW 0")
    phones[NAMES[14]].close()
    marks = [f"MARK m{i} {i * 14_400} {(i + 1) * 14_400} {NAMES[i % 16]}" for i in range(500)]
    timed("mark", lambda: [scorer.request(mark) for mark in marks])
    assert timed("list", scorer.statuses) == ["uploading"] * 500
    phones[NAMES[15]] = timed("sign in again", lambda: Phone(NAMES[15]))
    timed("upload", upload_all)
    timed("clips", check_clips)

    server.kill_and_restart()
    scorer = Scorer()
    phones[NAMES[14]] = timed("sign in after a restart", lambda: Phone(NAMES[14]))
    assert scorer.statuses() == ["ready"] * 500
    check_clips()
