#!/usr/bin/env python3
"""REDATE on the built server, with memory full, many acknowledgements and many other rights."""
from harness import (
    CUSTOMERS, LEAVES, LONGEST_NAME, Client, add_leak, answer_all, day, divide_world, fill_store,
    record_for_each, running_server, scattered,
)


def redate_when_memory_is_full(name, others):
    """The picture also gets a grant and an embargo in each of the other lists of territories."""
    desk = Client("desk")
    divide_world(desk)
    add_leak(desk, name, "2027-01-01..", "world all 2026-01-01")
    customers = CUSTOMERS[:3]
    uses = record_for_each(customers, name, [f"world web {day(n)}..{day(1000)}" for n in range(1000)])
    desk.run(f"REDATE {name} 2 {day(1000)}", f"EMBARGO {name} world web {day(900)}..")
    answer_all(uses)
    for n, territories in enumerate(others):
        desk.run(f"GRANT {name} {territories} all {day(2 * n)}")
        desk.run(f"EMBARGO {name} {territories} print,social,broadcast,outdoor {day(2 * n + 1)}")

    fill_store(desk)
    overlaps = "OK 2 overlaps 3,000 uses"
    desk.timed(f"REDATE {name} 2 {day(900)}..", 0, overlaps)
    desk.timed("NOTICES", 0, "OK end")

    # This bars more of each use, apart from each customer's last 100.
    desk.timed(f"REDATE {name} 2 {day(0)}..", 0, overlaps)
    for order, word in [("a-0", "pulled"), ("a-800", "pulled"), ("a-900", "acknowledged")]:
        for customer in customers:
            rows, _ = Client(customer).ask(f"ORDER {order}")
            assert [row.split()[-1] for row in rows] == [word] * 100, (customer, order)
    desk.timed(f"REDATE {name} 2 2026-01-01", 0, "OK 2")


def run(data, name, others):
    with running_server(data, memory_mb=32):
        redate_when_memory_is_full(name, others)


# A long name takes the most memory.
run("wide", "n", [scattered(n) for n in range(20)])
run("narrow", "n", LEAVES[-198:])
run("tangled", LONGEST_NAME, [scattered(n) for n in range(198)])
