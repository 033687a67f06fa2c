#!/usr/bin/env python3
"""The match of quota_match.py, with a phone named for each of its 500 moments. The last phone can't
afford its moments and the one before it leaves, so others stand in for those two."""
import sys

sys.dont_write_bytecode = True
from client import Phone, Scorer, Server, timed, upload_all
from quota_match import MOMENTS, NAMES, checked_clip, mark_all, send_indexes


def check_clips(scorer):
    for i, (start, end) in enumerate(MOMENTS):
        name, clip_start, clip_end = checked_clip(scorer, i)
        assert name == NAMES[i % 16] if i % 16 < 14 else name in NAMES[:14]
        assert clip_start <= start and clip_end == end


with Server(NAMES) as server:
    scorer = Scorer()
    phones = {name: Phone(name) for name in NAMES}
    send_indexes(phones)
    phones[NAMES[15]].request("ALLOW 0")
    phones[NAMES[14]].close()
    with timed("mark"):
        mark_all(scorer, phone_for=lambda i: NAMES[i % 16])
    with timed("list"):
        assert scorer.statuses() == ["uploading"] * 500
    with timed("sign in again"):
        phones[NAMES[15]] = Phone(NAMES[15])
    with timed("upload"):
        upload_all(scorer, phones)
    with timed("clips"):
        check_clips(scorer)

    server.kill_and_restart()
    scorer = Scorer()
    with timed("sign in after a restart"):
        phones[NAMES[14]] = Phone(NAMES[14])
    assert scorer.statuses() == ["ready"] * 500
    check_clips(scorer)
