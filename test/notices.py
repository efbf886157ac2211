#!/usr/bin/env python3
"""Notices on the built server: many uses, a full store, and a notice that's cut short.

slow/many_notices.py lists 100,000 uses in the same way, and times the pages.
"""
from concurrent.futures import ThreadPoolExecutor

from harness import (
    CUSTOMERS, LONGEST_NAME, SOME, Client, add_tangled_picture, answer_all, day, divide_world,
    fill_store, in_parallel, record_for_each, record_uses, running_server, scattered,
)


def add_picture(desk, name):
    """It takes all three grants to cover a use, and each embargo only just misses it."""
    desk.run_together([
        f"PICTURE {name} famous Icon",
        f"GRANT {name} world print,web 2027-01-01..2040-12-31",
        f"GRANT {name} world print,web 2041-01-01..",
        f"GRANT {name} world social,broadcast,outdoor 2027-01-01..",
        *(f"EMBARGO {name} {scattered(n)} all 2027-01-01.." for n in (20, 22, 24)),
    ])


def list_many_uses(count, picture_count):
    desk = Client("desk")
    divide_world(desk)
    pictures = [f"p{n}" for n in range(picture_count)]

    def add_pictures(first):
        staff = Client("desk")
        for name in pictures[first::50]:
            add_picture(staff, name)

    def record(at):
        numbers = range(at, count, len(CUSTOMERS))
        picks = [(pictures[n % picture_count], f"{scattered(n % 19)} all {day(n // 100)}..") for n in numbers]
        return record_uses(CUSTOMERS[at], "a", picks)

    print(f"{count} uses of {picture_count} pictures")
    in_parallel(add_pictures, range(50))
    uses = dict(zip(CUSTOMERS, in_parallel(record, range(len(CUSTOMERS)))))
    times = [desk.timed("NOTICES", 0, "OK end")]  # This has to judge every use.

    def pull(first):
        Client("desk").run(*(f"EMBARGO {name} world web 2050-01-01" for name in pictures[first::50]))

    in_parallel(pull, range(50))
    times.append(desk.timed("NOTICES", 100, "OK more"))
    answer_all(uses)
    times.append(desk.timed("NOTICES", 0, "OK end"))
    times.append(Client("paper0").timed("NOTICES", 0, "OK end"))

    overlaps = desk.ask("EMBARGO p0 world web 2050-01-01")[1]
    pulled = count // picture_count
    assert f" overlaps {pulled:,} use" in overlaps, overlaps
    times.append(desk.timed("NOTICES", min(pulled, 100), "OK more" if pulled > 100 else "OK end"))
    return max(times)


def refuse_a_notice_that_is_cut_short():
    desk, client = Client("desk"), Client("paper0")
    divide_world(desk)
    add_tangled_picture(desk, "maze")
    assert desk.ask("GRANT maze world all 2027-01-01..") == ([], "OK 200")
    record_uses("paper0", "a", [("maze", f"world all 2027-01-01..{day(2000 + n)}") for n in range(100)])

    # Only the open rows are cut short here.
    for n in range(200):
        desk.run(f"EMBARGO maze {scattered(2 * n)} all {day(2 * n + 1)}")
    client.timed("NOTICE maze 201", SOME, "OK pulled more")
    client.timed("ACK maze 201", 0, "OK")

    for number in range(301, 501):
        desk.run(f"REVOKE maze {number}")
    client.timed("ORDER a-0", 100, "OK 100")
    desk.run("REVOKE maze 200")
    client.timed("NOTICE maze 201", SOME, "OK pulled more")
    client.timed("ACK maze 201", 0, "ERR first see all that's barred with NOTICE maze 201")
    client.timed("NOTICES", 100, "OK end")
    desk.timed("RIGHTS maze 200", 100, "OK end")


def pull_again_when_memory_is_full():
    desk, name = Client("desk"), LONGEST_NAME
    divide_world(desk)
    desk.run(f"PICTURE {name} news Leak", f"GRANT {name} world all 2027-01-01..")
    uses = record_for_each(CUSTOMERS[:5], name, [f"world web {day(n)}" for n in range(1000)])
    assert desk.ask(f"EMBARGO {name} world all 2027-01-01..") == ([], "OK 5002 overlaps 5,000 uses")
    answer_all(uses)
    fill_store(desk)
    assert Client("paper0").ask(f"ACK {uses['paper0'][0]}") == ([], "OK")
    desk.timed("NOTICES", 0, "OK end")

    desk.timed(f"EMBARGO {name} world all {day(999)}", 0, "OK 5003 overlaps 5 uses")
    client = Client("paper0")
    client.run(f"NOTICE {uses['paper0'][999]}")
    assert client.ask(f"ACK {uses['paper0'][999]}") == ([], "ERR full the server has no room to save it")
    desk.timed("NOTICES", 5, "OK end")

    # This is the largest that an embargo can be.
    desk.timed(f"EMBARGO {name} {scattered(0)} all {day(500)}..", 0, "OK 5004 overlaps 2,500 uses")
    assert Client("paper0").ask("NOTICES")[0][0].startswith("502 ")
    desk.timed(f"REVOKE {name} 1", 0, "OK")
    assert Client("paper0").ask("NOTICES")[0][0].startswith("2 ")
    desk.run(f"REVOKE {name} 2", f"REVOKE {name} 5002")


if __name__ == "__main__":
    with running_server("one"):
        list_many_uses(1_000, 1)
    with running_server("many"):
        list_many_uses(1_000, 1_000)
    with running_server("tangled"):
        refuse_a_notice_that_is_cut_short()
    with running_server("small", memory_mb=32):
        pull_again_when_memory_is_full()
