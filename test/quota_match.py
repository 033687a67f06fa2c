"""A match at its quotas: 16 phones at 250 frames a second for two hours, with the longest index
lines, and 500 moments that cover all of that time. Each frame is one byte."""
from client import file_bytes

NAMES = [f"phone{i:02}" for i in range(16)]
FRAMES_PER_LINE = 8_180
LINE_MILLIS = FRAMES_PER_LINE * 4
LINES = 221
MOMENTS = [(i * 14_400, (i + 1) * 14_400) for i in range(500)]


def send_indexes(phones):
    frames = " K4:1" + " 4:1" * (FRAMES_PER_LINE - 1)
    for phone in phones.values():
        for line in range(LINES):
            phone.request(f"INDEX {line * LINE_MILLIS} {line * FRAMES_PER_LINE}{frames}")


def mark_all(scorer, phone_for=lambda i: ""):
    """Marks m0 to m499, one at a time. `phone_for` gives the phone that each is to name."""
    for i, (start, end) in enumerate(MOMENTS):
        scorer.request(f"MARK m{i} {start} {end} {phone_for(i)}".rstrip())


def checked_clip(scorer, i):
    """Checks that a clip is one part with the right bytes, and returns its phone, start and end."""
    [(name, start, end, body)] = scorer.clip(f"m{i}")
    assert body == file_bytes(name, start // 4, (end - start) // 4)
    return name, start, end
