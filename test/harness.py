"""What the scripts here share: running the built server, talking to it, and giving it data.

PROGRAM is the server's path, and PORT is a free port. It keeps its data in the current folder.
"""
import base64
import contextlib
import datetime
import lzma
import os
import pathlib
import socket
import subprocess
import time
from concurrent.futures import ThreadPoolExecutor

PORT = int(os.environ["PORT"])
CUSTOMERS = [f"paper{n}" for n in range(100)]
LEAVES = [f"t{n}" for n in range(1999)]  # With the world, that's as many as there can be.
LONGEST_NAME = "p" * 64
SOME = range(1, 1001)


# Running the server

def token(user):
    return f"{user}-token-0123456789"


@contextlib.contextmanager
def server_process(data="data", **settings):
    """Starts the server with these variables, and kills it at the end."""
    server = subprocess.Popen(
        [os.environ["PROGRAM"], "--listen", f"127.0.0.1:{PORT}", "--data", data],
        env={
            "STAFF_TOKENS": f"desk:{token('desk')}",
            "CUSTOMER_TOKENS": ",".join(f"{name}:{token(name)}" for name in CUSTOMERS),
            **settings,
        },
        stdout=subprocess.PIPE,
    )
    try:
        yield server
    finally:
        server.kill()
        server.wait()


@contextlib.contextmanager
def running_server(data="data", memory_mb=None, **settings):
    """Like `server_process`, but it waits until the server listens."""
    if memory_mb:
        settings["STET_MEMORY"] = str(memory_mb << 20)
    with server_process(data, **settings) as server:
        assert server.stdout.readline().startswith(b"listening")
        yield server


def unpack_old_store(name):
    """Makes the data folder from the files in old_stores/ that an earlier release saved."""
    data = pathlib.Path("data")
    data.mkdir(mode=0o700)
    for packed in (pathlib.Path(__file__).parent / "old_stores" / name).iterdir():
        contents = lzma.decompress(base64.b64decode(packed.read_bytes()))
        (data / packed.name.removesuffix(".xz.base64")).write_bytes(contents)


# Talking to it

class Client:
    def __init__(self, user):
        self.socket = socket.create_connection(("127.0.0.1", PORT), timeout=120)
        self.input = self.socket.makefile(encoding="utf-8")
        self.run(f"LOGIN {token(user)}")

    def ask(self, request):
        self.send(request)
        return self.read_reply()

    def send(self, request):
        self.socket.sendall(f"{request}\n".encode())

    def read_reply(self):
        """Returns the reply's rows and its last line."""
        rows = []
        while (line := self.input.readline().rstrip("\n")).startswith("* "):
            rows.append(line[2:])
        return rows, line

    def run(self, *requests):
        for request in requests:
            _, status = self.ask(request)
            assert status.startswith("OK"), (request[:80], status)

    def run_together(self, requests):
        lines = "\n".join(requests).split("\n")
        self.send("\n".join(lines))
        for line in lines:
            _, status = self.read_reply()
            assert status.startswith("OK"), (line[:80], status)

    def timed(self, request, rows, status):
        """Expects that many rows, or with SOME, as many as an explanation that's cut short has."""
        began = time.monotonic()
        reply = self.ask(request)
        seconds = time.monotonic() - began
        print(f"{seconds:6.2f} s  {request[:60]}", flush=True)
        assert reply[1] == status, (request[:80], reply[1])
        assert len(reply[0]) in (SOME if rows is SOME else [rows]), (request[:80], len(reply[0]))
        return seconds


def is_busy(reply):
    rows, status = reply
    return not rows and status.startswith("ERR busy ")


def in_parallel(work, items):
    with ThreadPoolExecutor(50) as pool:
        return list(pool.map(work, items))


# Giving it data

def day(n):
    return datetime.date(2027, 1, 1) + datetime.timedelta(n)


def scattered(n):
    """Returns 50 territories, of which no two are neighbors."""
    return ",".join(LEAVES[(n + 39 * i) % len(LEAVES)] for i in range(50))


def divide_world(desk):
    desk.run(f"DIVIDE world {','.join(LEAVES)}")


def add_leak(desk, name, granted, embargoed):
    """Adds a picture with grant 1, everywhere for that period, and embargo 2, for that scope."""
    desk.run(f"PICTURE {name} news Leak")
    desk.run(f"GRANT {name} world all {granted}", f"EMBARGO {name} {embargoed}")


def add_tangled_grants(desk, name):
    """Some of them set every territory apart, and the rest reach all of those territories."""
    for n in range(199):
        desk.run(f"GRANT {name} {scattered(n) if n % 2 else 'world'} all {day(2 * n)}")


def add_tangled_picture(desk, name):
    desk.run(f"PICTURE {name} puzzle Maze")
    add_tangled_grants(desk, name)


def record_uses(customer, order, picks):
    """Commits the picks as order-0, order-100 and so on, and returns each use's picture and number.

    Each pick is a picture and a scope.
    """
    client, uses = Client(customer), []
    for first in range(0, len(picks), 100):
        client.run_together(f"WANT {scope}\nPICK {picture}" for picture, scope in picks[first:first + 100])
        rows, status = client.ask(f"COMMIT {order}-{first}")
        assert status.startswith("OK"), status
        uses += ["{1} {0}".format(*row.split()) for row in rows]
    return uses


def record_for_each(customers, picture, scopes):
    """Gives each customer a use for each scope. Returns a map from customers to their uses."""
    picks = [(picture, scope) for scope in scopes]
    return {customer: record_uses(customer, "a", picks) for customer in customers}


def answer_all(uses):
    """Has each customer in the map read the notices of their uses, and acknowledge them."""
    def answer(customer):
        client = Client(customer)
        for use in uses[customer]:
            client.run(f"NOTICE {use}", f"ACK {use}")

    in_parallel(answer, uses)


def answer_then_embargo(desk, picture, embargoes, uses, period_of_2):
    """Leaves a picture from `add_leak` with these embargoes too, and with its uses answered.

    They're answered while embargo 2 alone bars them. Such notices are simple, so it takes seconds
    and not minutes. Each embargo is an area and a period.
    """
    numbers = [desk.ask(f"EMBARGO {picture} {area} 2020-01-01")[1].split()[1] for area, _ in embargoes]
    desk.run(f"REDATE {picture} 2 2026-01-01..")
    answer_all(uses)
    desk.run(*(f"REDATE {picture} {number} {period}" for number, (_, period) in zip(numbers, embargoes)))
    desk.run(f"REDATE {picture} 2 {period_of_2}")


def fill_store(desk):
    """There's often room again after the first refusal, so this goes on until there isn't."""
    refusals = 0
    for n in range(50_000):
        _, status = desk.ask(f"PICTURE n{n} filler {os.urandom(1000).hex()}")
        assert status in ("OK", "ERR full the server has no room to save it"), status
        refusals = 0 if status == "OK" else refusals + 1
        if refusals == 3_000:
            return
    raise AssertionError("the store is still not full")
