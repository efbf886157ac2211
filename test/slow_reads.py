#!/usr/bin/env python3
"""A search, a check, a review, a commit and NOTICES each give up after 30 seconds, and not sooner.

Work takes no time in a scene, so this needs the built server. It starts reads that take some
seconds, and suspends the server while the clock runs on, so it doesn't need 30 seconds of work.
"""
import select
import signal
import time

from harness import (
    Client, add_tangled_picture, day, divide_world, record_uses, running_server, scattered,
)


def suspend_until(server, moment):
    server.send_signal(signal.SIGSTOP)
    time.sleep(max(moment - time.monotonic(), 0))
    server.send_signal(signal.SIGCONT)


def let_readers_take_turns(desk):
    """Other clients are served during the reads, and by then each read has had a turn."""
    desk.run(*["SHOW maze0"] * 3)


def add_tangled_uses(desk):
    """They're recorded before the picture is tangled, which is much quicker."""
    desk.run("PICTURE knot other Knot")
    first_grant = desk.ask("GRANT knot world all 2027-01-01..")[1].split()[1]
    record_uses("paper0", "knot", [("knot", f"world all 2027-01-01..{day(2000 + n)}") for n in range(1000)])
    desk.run(f"REVOKE knot {first_grant}")
    for n in range(199):
        desk.run(f"GRANT knot {scattered(n)} all {day(2 * n)}")
    desk.run("GRANT knot world all 2027-01-01..")


def reader():
    client = Client("paper0")
    for n in range(100):
        client.run(f"WANT world all 2027-01-01..{day(2000 + n)}", "PICK maze0")
    client.run("WANT world all 2027-01-01..")
    return client


with running_server() as server:
    desk = Client("desk")
    divide_world(desk)
    for n in range(20):
        add_tangled_picture(desk, f"maze{n}")
        desk.run(f"GRANT maze{n} world all 2027-01-01..")  # So no gap ends the search for one.

    add_tangled_uses(desk)

    # The reads share a core, so the extra reviews slow the others down.
    requests = ["SELECTION"] * 10 + ["NOTICES", "COMMIT late", "SEARCH puzzle", "CHECK maze0"]
    readers = [reader() for _ in requests]
    first_sent = time.monotonic()
    for client, request in zip(readers, requests):
        client.send(request)
    let_readers_take_turns(desk)
    all_begun = time.monotonic()

    suspend_until(server, first_sent + 27)
    let_readers_take_turns(desk)
    answered, _, _ = select.select([client.socket for client in readers], [], [], 0)
    assert not answered, f"a read ended within {time.monotonic() - first_sent:.1f} s"

    suspend_until(server, all_begun + 30.5)
    for client, request in zip(readers, requests):
        reply = client.read_reply()
        assert reply == ([], "ERR busy that took too long, so try again or ask for less"), request

    # The commit recorded nothing, and kept its selection.
    assert readers[-3].ask("ORDER late") == ([], "ERR missing there's no order late")
    assert readers[-3].ask("PICK maze1") == ([], "ERR full a selection has at most 100 picks")

    # The session is still there, and the same read succeeds when it has the time.
    readers[-2].timed("SEARCH puzzle", 20, "OK end")
