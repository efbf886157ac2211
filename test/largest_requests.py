#!/usr/bin/env python3
"""Runs the built server on real sockets, with many clients and with the largest requests.

For a larger run, PICTURES sets how many pictures are searched, and RIVALS how many customers (up
to 10) use up their quota for one picture.
"""
import os
from concurrent.futures import ThreadPoolExecutor

from harness import (
    CUSTOMERS, SOME, Client, add_tangled_picture, day, divide_world, fill_store, in_parallel,
    record_uses, running_server, scattered,
)


def race_for_one_exclusive(desk):
    desk.run("PICTURE scoop news Scoop", "GRANT scoop world all 2027-01-01..")
    clients = [Client(name) for name in CUSTOMERS]
    for client in clients:
        client.run("WANT world web 2027-03-01 exclusive", "PICK scoop")
    with ThreadPoolExecutor(len(clients)) as pool:
        statuses = sorted(pool.map(lambda client: client.ask("COMMIT race")[1], clients))
    assert statuses == ["ERR blocked nothing was recorded"] * 99 + ["OK 1"], statuses


def page_through_many_pictures(count):
    def add(first):
        desk = Client("desk")
        for n in range(first, count, 50):
            desk.run(f"PICTURE n{n:07} sport Goal", f"GRANT n{n:07} t{n % 3} all 2027-01-01..")

    in_parallel(add, range(50))

    client = Client("paper0")
    client.run("WANT t0 all 2027-03-01..2027-03-31")
    found, status = client.ask("SEARCH sport")
    while status == "OK more":
        rows, status = client.ask("NEXT")
        found += rows
    assert found == [f"n{n:07} cleared Goal" for n in range(0, count, 3)]

    client.run("WANT world all 2027-03-01..2027-03-31")
    client.timed("SEARCH sport cleared", 0, "OK end")  # This has to judge every picture.


def use_the_most_tangled_picture(desk):
    add_tangled_picture(desk, "maze")
    client = Client("paper0")
    client.run("WANT world all 2027-01-01..")
    client.timed("CHECK maze", SOME, "OK partial more")
    client.timed("SEARCH puzzle", 1, "OK end")

    for n in range(100):
        client.run(f"WANT world all 2027-01-01..{day(2000 + n)} exclusive", "PICK maze")
    client.timed("COMMIT big", SOME, "ERR blocked nothing was recorded more")

    # The last grant clears everything, so no gap ends the search for one.
    desk.run("GRANT maze world all 2027-01-01..")
    client.timed("SELECTION", 100, "OK 100")
    client.timed("COMMIT big", 100, "OK 100")

    # It has all the grants that it may, and can still take as many embargoes.
    for n in range(199):
        desk.run(f"EMBARGO maze {scattered(2 * n)} all {day(2 * n + 1)}")
    client.run("PICK maze")
    client.timed("CHECK maze", SOME, "OK partial more")
    client.timed("SEARCH puzzle", 1, "OK end")
    desk.run("EMBARGO maze world all 2027-01-01..")
    client.timed("SEARCH puzzle", 0, "OK end")
    client.timed("COMMIT late", SOME, "ERR blocked nothing was recorded")
    desk.timed("RIGHTS maze", 100, "OK more")
    desk.timed("TERRITORIES", 1, "OK")


def use_up_quota(customer, picture, first_day):
    picks = [(picture, f"{scattered(n)} all {day(first_day + 2 * n)}") for n in range(1000)]
    record_uses(customer, picture, picks)


def use_the_most_popular_picture(desk, rivals):
    desk.run("PICTURE icon famous Icon", "GRANT icon world all 2027-01-01..")
    for at, name in enumerate(CUSTOMERS[:rivals]):
        use_up_quota(name, "icon", first_day=2000 * at)

    client = Client("paper10")
    client.run("WANT world all 2027-01-01.. exclusive")
    client.timed("CHECK icon", 1000, "OK partial more")
    for n in range(100):
        client.run(f"WANT {scattered(n)} all {day(2 * n + 1)} exclusive", "PICK icon")
    client.timed("COMMIT between", 100, "OK 100")
    refusal = "ERR blocked nothing was recorded more"
    desk.timed("DEAL icon paper11 world all 2027-01-01..", 1000, refusal)


def pull_a_picture_when_memory_is_full(desk):
    desk.run("PICTURE leak news Leak", "GRANT leak world all 2027-01-01..")
    divide_world(desk)

    # The picture has many rights of each kind, and a copy of them won't fit in what's left.
    for name in CUSTOMERS[:3]:
        use_up_quota(name, "leak", first_day=0)
    for n in range(199):
        desk.run(f"GRANT leak {scattered(n)} all {day(n)}")
        desk.run(f"EMBARGO leak {scattered(n)} all {day(n)}")

    fill_store(desk)
    assert desk.ask("GRANT leak world all 2027-01-01..") == ([], "OK 1 already granted")
    assert desk.ask("EMBARGO leak world all 2027-01-01..") == ([], "OK 3400 overlaps 3,000 uses")
    desk.timed("RIGHTS leak", 100, "OK more")
    desk.run("REVOKE leak 1", "REVOKE leak 3400")
    Client("paper0").timed("ORDER leak-0", 100, "OK 100")


with running_server():
    desk = Client("desk")
    divide_world(desk)
    race_for_one_exclusive(desk)
    page_through_many_pictures(int(os.environ.get("PICTURES", 5_000)))
    use_the_most_tangled_picture(desk)
    use_the_most_popular_picture(desk, int(os.environ.get("RIVALS", 2)))

with running_server() as server:
    Client("paper10").timed("ORDER between", 100, "OK 100")
    server.terminate()
    assert server.wait(10) == 0

with running_server("small", memory_mb=32):
    pull_a_picture_when_memory_is_full(Client("desk"))
