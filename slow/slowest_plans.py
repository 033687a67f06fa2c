#!/usr/bin/env python3
"""However long a plan takes, everyone gets their replies and takeovers, in that match and another.
Here every frame is a keyframe, so each is a place to change camera. It takes some minutes. Run it
in an empty folder, with the built server in PROGRAM and a free port in PORT."""
import pathlib
import sys
import time

sys.dont_write_bytecode = True
sys.path.append(str(pathlib.Path(__file__).resolve().parent.parent / "test"))
import client
from client import Client, Phone, Scorer, Server, file_bytes, piece, timed, token

client.TIMEOUT = 900
NAMES = [f"p{k:02}" for k in range(16)]
LARGE = 30_000_000


def film(phone, seconds):
    lines = [f"INDEX {at * 1_000} {i * 125_000}{' K4:500' * 250}" for i, at in enumerate(seconds)]
    phone.request_all(lines)


with Server(NAMES):
    other = Scorer("semi")
    bystanders = [Phone(name, match="semi") for name in NAMES[:4]]
    for k, phone in enumerate(bystanders):
        phone.request(f"INDEX {k * 1_000} 0 K1000:{1_000 if k else LARGE}")
    other.request("MARK large 0 1000")
    while other.statuses() != ["ready"]:
        bystanders[0].upload()

    scorer = Scorer()
    phones = [Phone(name) for name in NAMES]
    for k, phone in enumerate(phones):
        phone.request("ALLOW 1000000")
        if k:
            film(phone, range(1, 300))
    scorer.request_all([f"MARK m{i} 0 300000 p00" for i in range(23)])
    film(phones[0], [0])
    scorer.request("MARK goal 5000 6000")
    assert phones[1].next_ask() == (500_000, 125_000)

    # Each of these is partway through something when p01's leaving holds the server up.
    other.request_all([f"MARK m{k} {k * 1_000} {k * 1_000 + 1}" for k in [1, 2, 3]])
    answers = [(phone, piece(phone.name, *phone.next_ask())) for phone in bystanders[1:]]
    for (phone, answer), sent in zip(answers, [0, 10, 500]):
        phone.socket.sendall(answer[:sent])
    other.request("CLIP large")
    callers = [Client()]
    time.sleep(1)

    with timed("one plan"):
        phones[1].close()
        time.sleep(1)
        callers += [Client(address=f"127.0.0.{i}") for i in range(1, 20)]
        for caller in callers[1:]:
            caller.socket.sendall(f"SCORER {token('scorer')} semi\nSTAR large\n".encode())
        for caller in callers[10:]:
            caller.close()
        assert phones[2].read_words() == ["SEND", "500000", "125000"]

    time.sleep(20)
    callers[0].request(f"SCORER {token('scorer')} semi")
    assert all([caller.read_words(), caller.read_words()] == [["OK"]] * 2 for caller in callers[1:10])
    for (phone, answer), sent in zip(answers, [0, 10, 500]):
        phone.socket.sendall(answer[sent:])
        phone.read_reply("PIECE")
    assert other.read_words()[0] == "PART" and other.input.read(LARGE) == file_bytes("p00", 0, LARGE)
    phones[2].upload()
    assert scorer.clip("goal") == [("p02", 5_000, 6_000, file_bytes("p02", 500_000, 125_000))]
