"""What the scripts here share: starting the built server, and talking to it.

PROGRAM is the server's path, and PORT is a free port. It keeps its data in the current folder.
"""
import datetime
import os
import socket
import subprocess
import time

PORT = int(os.environ["PORT"])
CUSTOMERS = [f"paper{n}" for n in range(100)]
LEAVES = [f"t{n}" for n in range(1999)]  # With the world, that's as many as there can be.
SOME = range(1, 1001)


def token(user):
    return f"{user}-token-0123456789"


def launch(data="data", **settings):
    return subprocess.Popen(
        [os.environ["PROGRAM"], "--listen", f"127.0.0.1:{PORT}", "--data", data],
        env={
            "STAFF_TOKENS": f"desk:{token('desk')}",
            "CUSTOMER_TOKENS": ",".join(f"{name}:{token(name)}" for name in CUSTOMERS),
            **settings,
        },
        stdout=subprocess.PIPE,
    )


def start_server(data="data", **settings):
    server = launch(data, **settings)
    assert server.stdout.readline().startswith(b"listening")
    return server


class Client:
    def __init__(self, user):
        self.socket = socket.create_connection(("127.0.0.1", PORT), timeout=120)
        self.input = self.socket.makefile(encoding="utf-8")
        self.run(f"LOGIN {token(user)}")

    def ask(self, request):
        self.send(request)
        return self.read_reply()

    def send(self, request):
        self.socket.sendall(f"{request}\n".encode())

    def read_reply(self):
        """Returns the reply's rows and its last line."""
        rows = []
        while (line := self.input.readline().rstrip("\n")).startswith("* "):
            rows.append(line[2:])
        return rows, line

    def run(self, *requests):
        for request in requests:
            _, status = self.ask(request)
            assert status.startswith("OK"), (request[:80], status)

    def run_together(self, requests):
        lines = "\n".join(requests).split("\n")
        self.send("\n".join(lines))
        for line in lines:
            _, status = self.read_reply()
            assert status.startswith("OK"), (line[:80], status)

    def timed(self, request, rows, status):
        """Expects that many rows, or with SOME, as many as an explanation that's cut short has."""
        began = time.monotonic()
        reply = self.ask(request)
        seconds = time.monotonic() - began
        print(f"{seconds:6.2f} s  {request[:60]}", flush=True)
        assert reply[1] == status, (request[:80], reply[1])
        assert len(reply[0]) in (SOME if rows is SOME else [rows]), (request[:80], len(reply[0]))
        return seconds


def day(n):
    return datetime.date(2027, 1, 1) + datetime.timedelta(n)


def scattered(n):
    """Returns 50 territories, of which no two are neighbors."""
    return ",".join(LEAVES[(n + 39 * i) % len(LEAVES)] for i in range(50))


def add_tangled_picture(desk, name):
    # Some grants set every territory apart, and the rest reach all of those territories.
    desk.run(f"PICTURE {name} puzzle Maze")
    for n in range(199):
        desk.run(f"GRANT {name} {scattered(n) if n % 2 else 'world'} all {day(2 * n)}")


def fill_store(desk):
    """There's often room again after the first refusal, so this goes on until there isn't."""
    refusals = 0
    for n in range(50_000):
        _, status = desk.ask(f"PICTURE n{n} filler {os.urandom(1000).hex()}")
        assert status in ("OK", "ERR full the server has no room to save it"), status
        refusals = 0 if status == "OK" else refusals + 1
        if refusals == 3_000:
            return
    raise AssertionError("the store is still not full")
