#!/usr/bin/env python3
"""A whole match at its real size. One phone disappears, and the server is killed partway."""
import os
import sys
import time

sys.dont_write_bytecode = True
from client import Phone, Scorer, Server, file_bytes

# Each phone films an hour at 25 frames a second, with a keyframe every two seconds.
KICKOFF = 1_800_000_000_000
FRAME_SIZE = {"north": 16_000, "south": 20_000}
CLOCK_OFFSET = {"north": -4_321, "south": 86_400_000}

# Twenty pairs of overlapping highlights.
MOMENTS = {
    f"m{i}-{j}": (KICKOFF + i * 170_000 + j * 5_300, KICKOFF + i * 170_000 + j * 5_300 + 8_010)
    for i in range(20)
    for j in range(2)
}


def send_index(phone):
    size = FRAME_SIZE[phone.name]
    frames = (f" K40:{size}" + f" 40:{size}" * 49) * 30
    for minute in range(60):
        start = KICKOFF + minute * 60_000 - CLOCK_OFFSET[phone.name]
        phone.request(f"INDEX {start} {minute * 1_500 * size}{frames}")


def check_clip(scorer, name):
    """Returns the clip's phone, and the frames that it holds."""
    start, end = MOMENTS[name]
    first, after = (start - KICKOFF) // 2_000 * 50, -((KICKOFF - end) // 40)
    [(phone, clip_start, clip_end, body)] = scorer.clip(name)
    size = FRAME_SIZE[phone]
    assert (clip_start, clip_end) == (KICKOFF + first * 40, KICKOFF + after * 40), name
    assert body == file_bytes(phone, first * size, (after - first) * size), name
    return phone, range(first, after)


def data_size(server):
    size = 0
    for folder, _, names in os.walk(server.data):
        for name in names:
            try:
                size += os.path.getsize(os.path.join(folder, name))
            except FileNotFoundError:
                pass  # The server has just removed it.
    return size


with Server(FRAME_SIZE) as server:
    scorer = Scorer()
    north, south = (Phone(name, CLOCK_OFFSET[name]) for name in FRAME_SIZE)
    send_index(north)
    send_index(south)
    for name, (start, end) in MOMENTS.items():
        scorer.request(f"MARK {name} {start} {end}")
    scorer.request(f"MARK overtime {KICKOFF + 3_599_000} {KICKOFF + 3_601_000}")

    while scorer.statuses().count("ready") < 10:
        north.upload()
    north.close()
    from_south = [south.upload() for _ in range(50)]

    server.kill_and_restart()
    scorer, south = Scorer(), Phone("south", CLOCK_OFFSET["south"])
    while "uploading" in scorer.statuses():
        from_south.append(south.upload())
    assert scorer.statuses() == ["ready"] * 40 + ["missing"]

    clips = [check_clip(scorer, name) for name in MOMENTS]
    assert [phone for phone, _ in clips] == ["north"] * 10 + ["south"] * 30
    needed = {frame for phone, frames in clips if phone == "south" for frame in frames}
    assert sum(size for _, size in from_south) == len(needed) * FRAME_SIZE["south"]

    # The space is freed even if the server is killed before it has begun on that.
    full_size = data_size(server)
    scorer.request("DELETE")
    server.kill_and_restart()
    deadline = time.monotonic() + 50
    while data_size(server) > full_size / 2:
        assert time.monotonic() < deadline, "the deleted match still takes up its space"
        time.sleep(0.5)

    server.shut_down(timeout=20)
