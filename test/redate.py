#!/usr/bin/env python3
"""REDATE on the built server, with memory full, many acknowledgements and many other rights."""
from harness import CUSTOMERS, LEAVES, Client, day, fill_store, scattered
from notices import answer, in_parallel, on_new_server, record_uses


def redate_when_memory_is_full(name, others):
    """The picture also gets a grant and an embargo in each of the other lists of territories."""
    desk = Client("desk")
    desk.run(f"DIVIDE world {','.join(LEAVES)}", f"PICTURE {name} news Leak")
    desk.run(f"GRANT {name} world all 2027-01-01..", f"EMBARGO {name} world all 2026-01-01")
    customers = CUSTOMERS[:3]
    picks = [(name, f"world web {day(n)}..{day(1000)}") for n in range(1000)]
    uses = [record_uses(customer, "a", picks) for customer in customers]
    desk.run(f"REDATE {name} 2 {day(1000)}", f"EMBARGO {name} world web {day(900)}..")
    in_parallel(lambda at: answer(customers[at], uses[at]), range(len(customers)))
    for n, territories in enumerate(others):
        desk.run(f"GRANT {name} {territories} all {day(2 * n)}")
        desk.run(f"EMBARGO {name} {territories} print,social,broadcast,outdoor {day(2 * n + 1)}")

    fill_store(desk)
    overlaps = "OK 2 overlaps 3,000 uses"
    desk.timed(f"REDATE {name} 2 {day(900)}..", 0, overlaps)
    desk.timed("NOTICES", 0, "OK end")

    # This bars more of each use, apart from each customer's last 100.
    desk.timed(f"REDATE {name} 2 {day(0)}..", 0, overlaps)
    for order, word in [("a-0", "pulled"), ("a-800", "pulled"), ("a-900", "acknowledged")]:
        for customer in customers:
            rows, _ = Client(customer).ask(f"ORDER {order}")
            assert [row.split()[-1] for row in rows] == [word] * 100, (customer, order)
    desk.timed(f"REDATE {name} 2 2026-01-01", 0, "OK 2")


def run(data, name, others):
    on_new_server(data, lambda: redate_when_memory_is_full(name, others), STET_MEMORY=str(32 << 20))


# A long name takes the most memory.
run("wide", "n", [scattered(n) for n in range(20)])
run("narrow", "n", LEAVES[-198:])
run("tangled", "n" * 64, [scattered(n) for n in range(198)])
