#!/usr/bin/env python3
"""An editor wants an exclusive on a much used picture, and the server has little memory.

slow/crowded_picture.py does the same with 10,000 uses.
"""
from harness import (
    CUSTOMERS, Client, day, divide_world, is_busy, record_for_each, running_server, scattered,
)

EVERYWHERE = "world print,web,social,broadcast,outdoor 2027-01-01.."
BLOCKED = "ERR blocked nothing was recorded"


def record_many_uses(customers):
    desk = Client("desk")
    divide_world(desk)
    for name in ["aare", "icon"]:
        desk.run(f"PICTURE {name} news A picture", f"GRANT {name} world all 2027-01-01..")
    record_for_each(CUSTOMERS[:customers], "icon", [f"{scattered(i)} all {day(i)}" for i in range(1000)])


def want_an_exclusive(may_be_busy):
    desk, editor = Client("desk"), Client("paper10")
    editor.run("WANT world all 2027-01-01.. exclusive", "PICK icon")

    def in_order(territories):
        return ",".join(sorted(territories.split(","), key=lambda name: int(name[1:])))

    media = "print,web,social,broadcast,outdoor"
    in_use = [f"icon in-use {in_order(scattered(i))} {media} {day(i)}..{day(i)}" for i in range(1000)]
    for client, request, expected in [
        (editor, "SEARCH news", (["aare cleared A picture", "icon partial A picture"], "OK end")),
        (editor, "CHECK icon", (in_use, "OK partial more")),
        (editor, "COMMIT x", (in_use, BLOCKED)),
        (desk, "DEAL icon paper11 world all 2027-01-01..", (in_use, BLOCKED)),
        (editor, "SELECTION", ([f"icon partial {EVERYWHERE} exclusive"], "OK 1")),
    ]:
        reply = client.ask(request)
        assert reply == expected or (may_be_busy and is_busy(reply)), (request, reply[1])

    assert editor.ask("PICK aare") == ([], "OK 2")
    assert editor.ask("ORDER x") == ([], "ERR missing there's no order x")
    desk.run("SHOW icon")


def run(data, customers, enough_mb, too_little_mb):
    with running_server(data, memory_mb=64):
        record_many_uses(customers)
    with running_server(data, memory_mb=too_little_mb):
        want_an_exclusive(may_be_busy=True)
    with running_server(data, memory_mb=enough_mb):
        want_an_exclusive(may_be_busy=False)


if __name__ == "__main__":
    run("data", customers=4, enough_mb=32, too_little_mb=16)
