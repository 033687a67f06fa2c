#!/usr/bin/env python3
"""A phone sends two hours of index after it has all been marked, in five-minute moments that need
the seven phones which have left."""
import sys
from concurrent.futures import ThreadPoolExecutor

sys.dont_write_bytecode = True
from client import Phone, Scorer, Server, timed

NAMES = [f"p{k:02}" for k in range(8)]


def index_of(k):
    size = 5_000 + 500 * k
    frames = f" K20:{size}" + f" 20:{size}" * 49
    seconds = [second for second in range(7_200) if second % 60 != 7 * k]
    return [f"INDEX {second * 1_000} {i * 50 * size}{frames}" for i, second in enumerate(seconds)]


def send_index(phones, waits):
    def send(phone):
        lines = index_of(NAMES.index(phone.name))
        if waits:
            for line in lines:
                phone.request(line)
        else:
            phone.request_all(lines)

    with ThreadPoolExecutor() as pool:
        list(pool.map(send, phones))


# It's as quick for a phone that waits for each reply and owes no piece, and for several at once.
for late_count, allowance, waits in [(1, 100_000_000, False), (1, 0, True), (3, 0, False)]:
    with Server(NAMES) as server:
        scorer = Scorer()
        for k, name in enumerate(NAMES[:-late_count]):
            phone = Phone(name)
            phone.request_all(["ALLOW 100000000"] + index_of(k))
            phone.close()
        scorer.request_all([f"MARK m{i} {i * 300_000} {(i + 1) * 300_000}" for i in range(24)])

        with timed(f"{late_count} late", server.work_done, limit=20 * late_count):
            phones = [Phone(name) for name in NAMES[-late_count:]]
            for phone in phones:
                phone.request(f"ALLOW {allowance}")
            send_index(phones, waits)
            spent = phones[-1].upload()[1] if allowance else 0
        assert scorer.usage()["p07"][0] == spent

        for phone in phones:
            phone.hang_up()
        assert scorer.statuses() == ["waiting"] * 24

# A plan that was put off is still made if nobody sends anything more.
with Server(NAMES) as server:
    marks = [f"MARK m{i} 6900000 7200000" for i in range(23)] + ["MARK last 7199000 7200000"]
    Scorer().request_all(marks)
    phone = Phone("p00")
    phone.request_all(index_of(0))
    assert phone.next_ask() == (7_079 * 250_000, 250_000)
