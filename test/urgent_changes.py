#!/usr/bin/env python3
"""Whatever came before, EMBARGO, REDATE and REVOKE work with the store full, and notices are quick.

The uses, the rights and the changes are drawn, and the picture is near its quotas of the largest
rights. A full server has to give the replies that one with no limit does. SEED draws others.
"""
import os
import random
import shutil
import time
from concurrent.futures import ThreadPoolExecutor

from harness import (
    CUSTOMERS, LONGEST_NAME, Client, add_leak, answer_then_embargo, day, divide_world, fill_store,
    record_uses, running_server, scattered,
)

P = LONGEST_NAME
rng = random.Random(int(os.environ.get("SEED", 1)))


def any_area():
    return f"{scattered(rng.randrange(1999))} {rng.choice(['all', 'all', 'web', 'print,web'])}"


def any_period():
    first = rng.randrange(700)
    return f"{day(first)}..{day(first + rng.randrange(200))}"


def add_answered_uses():
    """Returns the numbers of the grants and of the embargoes, apart from the first of each."""
    desk = Client("desk")
    divide_world(desk)
    add_leak(desk, P, "2026-01-01..", "world all 2025-01-01")
    uses = {
        customer: record_uses(customer, "a", [
            (P, f"{rng.choice([any_area(), 'world all', 'world all'])} {day(n // 2)}..{day(n)}")
            for n in rng.sample(range(1000), 1000)
        ])
        for customer in CUSTOMERS[:4]
    }

    # It takes forty of these together to bar a use of the world.
    embargoes = [(f"{scattered(n)} all", f"{day(0)}..{day(500)}") for n in range(40)]
    embargoes += [(any_area(), any_period()) for _ in range(150)]
    answer_then_embargo(desk, P, embargoes, uses, "2025-01-01")
    for n in range(199):
        desk.run(f"GRANT {P} {any_area()} {day(n)}..")
    return range(4193, 4392), range(4003, 4193)


def draw_requests(grants, embargoes):
    requests = []
    for step, (grant, embargo) in enumerate(zip(rng.sample(grants, 8), rng.sample(embargoes[40:], 8))):
        requests += [
            f"REDATE {P} 2 {day(0)}..{day(500 + 50 * step)}",
            "NOTICES",
            f"REDATE {P} 2 {day(400)}",
            f"REDATE {P} {embargo} {any_period()}",
            f"NOTICES {rng.randrange(4000)}",
            f"RIGHTS {P} {rng.randrange(4000)}",
        ]
        if step >= 4:
            requests += [f"EMBARGO {P} {any_area()} {day(rng.randrange(100))}", f"REVOKE {P} {grant}"]
    return requests + [f"REVOKE {P} 3", f"REVOKE {P} 1", "NOTICES"]


def send_all(requests):
    desk, replies = Client("desk"), []
    for request in requests:
        began = time.monotonic()
        replies.append(desk.ask(request))
        seconds = time.monotonic() - began
        assert replies[-1][1].startswith("OK"), (request, replies[-1][1])
        assert seconds < (2 if request.startswith("NOTICES") else 5), (request, seconds)
    return replies


def redate_among_readers():
    """Each of these reads takes what memory it can."""
    def read(client):
        for _ in range(5):
            client.ask(f"CHECK {P}")

    readers, desk = [Client(CUSTOMERS[0]) for _ in range(40)], Client("desk")
    for client in readers:
        client.run("WANT world all 2027-01-01..")
    with ThreadPoolExecutor(len(readers)) as pool:
        reads = pool.map(read, readers)
        for n in range(10):
            desk.run(f"REDATE {P} 2 {day(0)}..{day(900 * (n % 2))}")
        list(reads)


with running_server("roomy"):
    requests = draw_requests(*add_answered_uses())

shutil.copytree("roomy", "full")
with running_server("full", memory_mb=64):
    fill_store(Client("desk"))
    replies = send_all(requests)
    redate_among_readers()
with running_server("roomy"):
    assert send_all(requests) == replies
