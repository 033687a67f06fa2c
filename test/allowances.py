#!/usr/bin/env python3
"""The match of quota_match.py, with allowances that cover under half of its 500 moments. Every
mark, star and piece makes all the moments take turns again."""
import sys

sys.dont_write_bytecode = True
from client import Phone, Scorer, Server, timed, upload_all
from quota_match import NAMES, mark_all, send_indexes

ALLOWANCE = 50_000

with Server(NAMES) as server:
    scorer = Scorer()
    phones = {name: Phone(name) for name in NAMES}
    for phone in phones.values():
        phone.request(f"ALLOW {ALLOWANCE}")
    send_indexes(phones)
    with timed("mark") as marking:
        mark_all(scorer)
    with timed("sign in again") as one_plan:
        phones[NAMES[2]] = Phone(NAMES[2])
    assert marking.seconds < 2 + 30 * one_plan.seconds, "each mark plans the whole match again"

    assert scorer.statuses()[499] == "capped"
    with timed("allow"):
        phones[NAMES[0]].request(f"ALLOW {ALLOWANCE - 1}")
    with timed("star"):
        scorer.request("STAR m499")
    with timed("usage"):
        scorer.usage()
    with timed("upload"):
        sent = upload_all(scorer, phones)
    statuses = scorer.statuses()
    assert set(statuses) == {"ready", "capped"} and statuses[499] == "ready"
    assert all(ALLOWANCE - 12_000 < size <= ALLOWANCE for size in sent.values())

    server.kill_and_restart()
    scorer = Scorer()
    with timed("plan with every phone away"):
        scorer.statuses()
    assert scorer.statuses() == statuses
    assert scorer.usage() == {name: (size, 0) for name, size in sent.items()}
