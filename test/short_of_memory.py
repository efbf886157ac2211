#!/usr/bin/env python3
"""However little memory is left, a request gets its usual answer or ERR busy, and keeps its session.

The usual answers come from a server with no limit. The requests are then sent with less and less
room, so that they run short at different points, and at last from many connections at once.
"""
import os
from concurrent.futures import ThreadPoolExecutor

from harness import (
    Client, add_tangled_grants, day, divide_world, fill_store, is_busy, record_uses, running_server,
    scattered,
)

WORLD = "WANT world all 2027-01-01.. exclusive"
MANY = ",".join("a" * 8000)
CUSTOMER_REQUESTS = [
    "CHECK icon", "CHECK maze", "CHECK grid", "SEARCH famous", "SEARCH puzzle", "COMMIT big",
    "SELECTION", "ORDER a-0", "NOTICES", "NOTICE maze 2", "ACK maze 2", "SHOW icon", "TERRITORIES",
    f"SEARCH {MANY}", f"GRANT icon {MANY} all 2027-01-01", f"SHOW {MANY.replace(',', ' ')}",
]
STAFF_REQUESTS = [
    "DEAL icon paper9 world all 2027-01-01..", "RIGHTS icon", "RIGHTS maze", "NOTICES",
    "NOTICE maze 2", "TERRITORIES",
]


def add_maze(desk):
    divide_world(desk)
    desk.run("PICTURE maze puzzle Maze", "GRANT maze world all 2027-01-01..")
    record_uses("paper0", "a", [("maze", "world all 2027-01-01..")])
    desk.run("REVOKE maze 1")
    add_tangled_grants(desk, "maze")


def add_data():
    """The icon takes much memory to judge, the maze to explain, and the grid to send."""
    desk = Client("desk")
    add_maze(desk)
    desk.run("PICTURE grid puzzle Grid", "GRANT grid world web 2027-01-01..")
    desk.run(*(f"EMBARGO grid {scattered(0)} web {day(2 * n)}" for n in range(200)))
    desk.run("PICTURE icon famous Icon", "GRANT icon world all 2027-01-01..")
    record_uses("paper1", "a", [("icon", f"{scattered(i)} all {day(i)}") for i in range(1000)])
    for n in range(21):
        desk.run(f"PICTURE s{n:02} snow Snow", f"GRANT s{n:02} world all 2027-01-01..")


def editor():
    """Returns a client with terms, a search that has a page left, and a selection of 100 picks."""
    client = Client("paper0")
    client.run_together(f"WANT {scattered(n)} all {day(n)} exclusive\nPICK s00" for n in range(99))
    client.run(WORLD, "PICK icon", "SEARCH snow")
    return client


def ask(client, request):
    """A search that succeeds takes the place of the editor's, so that one is begun again."""
    reply = client.ask(request)
    if request.startswith(("SEARCH", "NEXT")) and not is_busy(reply):
        assert any(client.ask("SEARCH snow")[1] == "OK more" for _ in range(1000))
    return reply


def check_session(client):
    assert ask(client, "NEXT") == (["s20 cleared Snow"], "OK end")
    assert ask(client, "PICK icon") == ([], "OK 100")
    assert ask(client, "ORDER big") == ([], "ERR missing there's no order big")


def ask_everything(client):
    desk = Client("desk")
    replies = [ask(client, request) for request in CUSTOMER_REQUESTS]
    check_session(client)
    return replies + [desk.ask(request) for request in STAFF_REQUESTS]


def compare(client, usual):
    """Returns how many requests got ERR busy."""
    replies = ask_everything(client)
    for request, reply, expected in zip(CUSTOMER_REQUESTS + STAFF_REQUESTS, replies, usual):
        assert reply == expected or is_busy(reply), (request, reply[1])
    return sum(map(is_busy, replies))


def ask_at_once(clients, usual):
    def ask_some(client):
        for request, expected in zip(CUSTOMER_REQUESTS[:7], usual):
            reply = ask(client, request)
            assert reply == expected or is_busy(reply), (request, reply[1])

    with ThreadPoolExecutor(len(clients)) as pool:
        list(pool.map(ask_some, clients))
    for client in clients:
        check_session(client)


def pick_until_refused(meanwhile):
    """Selections take memory too, and one that can't grow has to stay as it is."""
    clients = [Client("paper0") for _ in range(60)]
    sizes = [0] * len(clients)
    for at, client in enumerate(clients):
        for n in range(100):
            if is_busy(client.ask(f"WANT {scattered(n)} all {day(n)}")):
                break
            reply = client.ask("PICK s00")
            if is_busy(reply):
                break
            sizes[at] += 1
            assert reply == ([], f"OK {sizes[at]}")

    assert sizes[0] > 0 and sizes[-1] < 100, sizes
    meanwhile()
    for client, size in zip(clients, sizes):
        assert client.ask("DROP s00")[1] == ("OK 0" if size else "ERR missing s00 isn't selected")


def run_short(usual):
    # The first editor keeps a large notice from when there was room for it.
    desk, editors, busy = Client("desk"), [editor() for _ in range(12)], []
    for batch in range(100):
        busy.append(compare(editors[0], usual))
        statuses = [desk.ask(f"PICTURE f{batch}-{n} filler {os.urandom(1000).hex()}")[1] for n in range(700)]
        if statuses[-1] != "OK":
            break

    fill_store(desk)
    busy.append(compare(editors[0], usual))
    print("requests that got ERR busy at each step:", busy)
    assert busy[-1] > busy[0], "memory never ran short"
    ask_at_once(editors, usual)
    pick_until_refused(lambda: [compare(client, usual) for client in editors[:3]])


def hold_a_large_notice():
    """It's more than a connection may hold once the store is full."""
    desk = Client("desk")
    add_maze(desk)
    desk.run(*(f"EMBARGO maze {scattered(n)} all {day(n)}" for n in range(199)))
    desk.run("PICTURE grid puzzle Grid", "GRANT grid world web 2027-01-01..")
    desk.run(*(f"EMBARGO grid {scattered(0)} web {day(n)}.." for n in range(200)))

    # Each size of selection leaves a connection different room to spare.
    clients = {size: Client("paper0") for size in range(40, 101, 15)}
    for size, client in clients.items():
        client.run("NOTICE maze 2")
        client.run_together(f"WANT {scattered(n)} all {day(n)} exclusive\nPICK grid" for n in range(size))

    fill_store(desk)
    for size, client in clients.items():
        for request in ["WANT world web 2027-01-01..", "CHECK grid", "TERRITORIES", "COMMIT big"]:
            reply = client.ask(request)
            assert is_busy(reply) or reply[1].startswith(("OK", "ERR blocked")), (request, reply[1])
        assert client.ask("SELECTION")[1] == f"OK {size}"


with running_server("notice", memory_mb=32):
    hold_a_large_notice()

with running_server():
    add_data()
with running_server():
    usual = ask_everything(editor())
    assert not any(map(is_busy, usual))
with running_server(memory_mb=32):
    run_short(usual)
