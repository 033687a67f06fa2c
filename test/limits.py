#!/usr/bin/env python3
"""The match of quota_match.py, with no allowances or named phones. The first phone leaves, and the
second uploads every clip."""
import sys

sys.dont_write_bytecode = True
from client import Phone, Scorer, Server, timed
from quota_match import LINE_MILLIS, NAMES, checked_clip, mark_all, send_indexes

with Server(NAMES):
    scorer = Scorer()
    phones = {name: Phone(name) for name in NAMES}
    with timed("index"):
        send_indexes(phones)
    with timed("mark"):
        mark_all(scorer)

    # Every moment is planned again when a phone goes, and when one comes.
    phones[NAMES[0]].close()
    with timed("switch"):
        phones[NAMES[1]].upload()
    with timed("sign in again"):
        again = Phone(NAMES[2])

    while scorer.statuses() != ["ready"] * 500:
        phones[NAMES[1]].upload()
    assert checked_clip(scorer, 499) == (NAMES[1], 219 * LINE_MILLIS, 7_200_000)
