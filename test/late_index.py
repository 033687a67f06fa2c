#!/usr/bin/env python3
"""A phone sends two hours of index after it has all been marked, in five-minute moments that need
the seven phones which have left."""
import sys
import time

sys.dont_write_bytecode = True
from client import Phone, Scorer, start_server

NAMES = [f"p{k:02}" for k in range(8)]


def index_of(k):
    size = 5_000 + 500 * k
    frames = f" K20:{size}" + f" 20:{size}" * 49
    seconds = [second for second in range(7_200) if second % 60 != 7 * k]
    return [f"INDEX {second * 1_000} {i * 50 * size}{frames}" for i, second in enumerate(seconds)]


server = start_server(NAMES)
try:
    scorer = Scorer()
    for k, name in enumerate(NAMES[:7]):
        phone = Phone(name)
        phone.request_all(["ALLOW 100000000"] + index_of(k))
        phone.close()
    scorer.request_all([f"MARK m{i} {i * 300_000} {(i + 1) * 300_000}" for i in range(24)])

    began = time.monotonic()
    late = Phone("p07")
    late.request_all(["ALLOW 100000000"] + index_of(7))
    _, size = late.upload()
    seconds = time.monotonic() - began
    print(f"index: {seconds:.2f} s")
    assert seconds < 20 and scorer.usage()["p07"][0] == size
    late.hang_up()
    assert scorer.statuses() == ["waiting"] * 24
finally:
    server.kill()
