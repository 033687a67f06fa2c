#!/usr/bin/env python3
"""The match of limits.py, with allowances that cover under half of its 500 moments. Every mark,
star and piece makes all the moments take turns again."""
import sys
import time

sys.dont_write_bytecode = True
from client import Phone, Scorer, Server

NAMES = [f"phone{i:02}" for i in range(16)]
FRAMES_PER_LINE = 8_180
LINES = 221
ALLOWANCE = 50_000


def timed(what, action):
    began = time.monotonic()
    action()
    seconds = time.monotonic() - began
    print(f"{what}: {seconds:.2f} s")
    return seconds


def film(phone):
    phone.request(f"ALLOW {ALLOWANCE}")
    frames = " K4:1" + " 4:1" * (FRAMES_PER_LINE - 1)
    for line in range(LINES):
        phone.request(f"INDEX {line * FRAMES_PER_LINE * 4} {line * FRAMES_PER_LINE}{frames}")


def upload_all():
    while owing := [name for name, (_, owed) in scorer.usage().items() if owed]:
        sent[owing[0]] += phones[owing[0]].upload()[1]


def sign_in(name):
    phones[name] = Phone(name)


with Server(NAMES) as server:
    scorer = Scorer()
    phones, sent = {name: Phone(name) for name in NAMES}, dict.fromkeys(NAMES, 0)
    for phone in phones.values():
        film(phone)
    marks = [f"MARK m{i} {i * 14_400} {(i + 1) * 14_400}" for i in range(500)]
    marking = timed("mark", lambda: [scorer.request(mark) for mark in marks])
    one_plan = timed("sign in again", lambda: sign_in(NAMES[2]))
    assert marking < 2 + 30 * one_plan, "each mark plans the whole match again"

    assert scorer.statuses()[499] == "capped"
    timed("allow", lambda: phones[NAMES[0]].request(f"ALLOW {ALLOWANCE - 1}"))
    timed("star", lambda: scorer.request("STAR m499"))
    timed("usage", scorer.usage)
    timed("upload", upload_all)
    statuses = scorer.statuses()
    assert set(statuses) == {"ready", "capped"} and statuses[499] == "ready"
    assert all(ALLOWANCE - 12_000 < size <= ALLOWANCE for size in sent.values())

    server.kill_and_restart()
    scorer = Scorer()
    timed("plan with every phone away", scorer.statuses)
    assert scorer.statuses() == statuses
    assert scorer.usage() == {name: (size, 0) for name, size in sent.items()}
