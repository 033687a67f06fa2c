"""What the scripts share: the built server, a scorer and a phone to talk to it, and a timer."""
import contextlib
import hashlib
import os
import shutil
import socket
import subprocess
import tempfile
import threading
import time
import types

PORT = int(os.environ["PORT"])
TIMEOUT = 60


def token(name):
    return f"{name}-0123456789abcdef"


@contextlib.contextmanager
def timed(what, clock=time.monotonic, limit=float("inf")):
    """Prints how many seconds a `with` block takes, and leaves that in its value's `seconds`."""
    timing = types.SimpleNamespace()
    began = clock()
    yield timing
    timing.seconds = clock() - began
    print(f"{what}: {timing.seconds:.2f} s")
    assert timing.seconds < limit, f"{what} should take under {limit} s"


class Server:
    """Runs the built server for the length of a `with` block, on a new data folder."""

    def __init__(self, phone_names):
        self.tokens = {
            "SCORERS": f"scorer:{token('scorer')}",
            "PHONES": ",".join(f"{name}:{token(name)}" for name in phone_names),
        }

    def __enter__(self):
        self.data = tempfile.mkdtemp(prefix="data-", dir=".")
        self._start()
        return self

    def __exit__(self, *_):
        self._kill()
        shutil.rmtree(self.data)

    def _start(self):
        command = [os.environ["PROGRAM"], "--listen", f"127.0.0.1:{PORT}", "--data", self.data]
        env = os.environ | self.tokens
        self.process = subprocess.Popen(command, env=env, stdout=subprocess.PIPE)
        assert self.process.stdout.readline().startswith(b"listening"), "the server didn't start"

    def _kill(self):
        self.process.kill()
        self.process.wait()

    def kill_and_restart(self):
        self._kill()
        self._start()

    def shut_down(self, timeout):
        self.process.terminate()
        assert self.process.wait(timeout) == 0

    def work_done(self):
        """Its processor time in seconds, which scripts that run beside it don't add to."""
        with open(f"/proc/{self.process.pid}/stat") as file:
            user, system = file.read().rpartition(")")[2].split()[11:13]
        return (int(user) + int(system)) / os.sysconf("SC_CLK_TCK")


class Client:
    def __init__(self, address="127.0.0.1"):
        self.socket = socket.create_connection(("127.0.0.1", PORT), TIMEOUT, (address, 0))
        self.input = self.socket.makefile("rb")
        self.asked = None

    def request(self, line):
        """Returns the words that follow OK in the reply."""
        self.socket.sendall(line.encode() + b"\n")
        return self.read_reply(line)

    def request_all(self, lines):
        """Writes the lines without waiting for their replies."""
        text = "".join(f"{line}\n" for line in lines).encode()
        threading.Thread(target=self.socket.sendall, args=[text], daemon=True).start()
        for line in lines:
            self.read_reply(line)

    def read_reply(self, line):
        while (words := self.read_words())[0] == "SEND":
            pass
        assert words[0] == "OK", f"{line[:40]} gave {words}"
        return words[1:]

    def read_words(self):
        words = self.input.readline().decode().split()
        assert words, "the server closed the connection"
        if words[0] == "SEND":
            self.asked = (int(words[1]), int(words[2]))
        return words

    def hang_up(self):
        """Closes the connection, and returns what the server sent before it noticed."""
        self.socket.shutdown(socket.SHUT_WR)
        rest = self.input.read()
        self.close()
        return rest

    def close(self):
        self.input.close()
        self.socket.close()


class Scorer(Client):
    def __init__(self, match="final"):
        super().__init__()
        self.request(f"SCORER {token('scorer')} {match}")

    def statuses(self):
        [count] = self.request("LIST")
        return [self.read_words()[3] for _ in range(int(count))]

    def usage(self):
        """Returns what each phone has spent, and what it owes."""
        [count] = self.request("USAGE")
        lines = [self.read_words() for _ in range(int(count))]
        return {name: (int(spent), int(owed)) for name, _, spent, owed, _ in lines}

    def clip(self, name):
        """Returns each part's phone, start, end and bytes."""
        [count] = self.request(f"CLIP {name}")
        parts = []
        for _ in range(int(count)):
            _, phone, start, end, size = self.read_words()
            parts.append((phone, int(start), int(end), self.input.read(int(size))))
        return parts


class Phone(Client):
    def __init__(self, name, clock_offset=0, match="final"):
        super().__init__()
        self.name = name
        self.indexed = int(self.request(f"PHONE {token(name)} {match} {clock_offset}")[0])

    def next_ask(self):
        while not self.asked:
            self.read_words()
        asked, self.asked = self.asked, None
        return asked

    def lose(self):
        """Waits to be asked for a piece, and reports it lost."""
        offset, size = self.next_ask()
        self.request(f"LOST {offset} {size}")

    def upload(self):
        """Waits to be asked for a piece, sends it, and returns its offset and size."""
        offset, size = self.next_ask()
        self.socket.sendall(piece(self.name, offset, size))
        self.read_reply("PIECE")
        return offset, size


def upload_all(scorer, phones):
    """Has the phones, by name, upload all that they owe. Returns how many bytes each sent."""
    sent = dict.fromkeys(phones, 0)
    while owing := [name for name, (_, owed) in scorer.usage().items() if owed]:
        sent[owing[0]] += phones[owing[0]].upload()[1]
    return sent


def piece(name, offset, size):
    body = file_bytes(name, offset, size)
    return f"PIECE {offset} {size} {hashlib.sha256(body).hexdigest()}\n".encode() + body


def file_bytes(name, offset, size):
    """Part of a phone's file, which is noise that never repeats."""
    block = 4096
    blocks = range(offset // block, (offset + size) // block + 1)
    noise = b"".join(hashlib.shake_128(f"{name} {i}".encode()).digest(block) for i in blocks)
    return noise[offset % block:][:size]
