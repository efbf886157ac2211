#!/usr/bin/env python3
"""Staff can pull a picture while another customer's commits are being refused.

Work takes no time in a scene, so this needs the built server. It compares the order of the replies
and not their times, so that it holds on a slow machine too.
"""
import select

from harness import Client, day, divide_world, record_uses, running_server, scattered


def add_crowded_picture(desk):
    desk.run("PICTURE icon famous Icon", "GRANT icon world all 2027-01-01..")
    record_uses("paper0", "icon", [("icon", f"{scattered(n)} all 2027-01-01..") for n in range(1000)])


def blocked_editor():
    """Every one of the rival's uses is in the way of every pick."""
    client = Client("paper1")
    for n in range(100):
        client.run(f"WANT world all 2027-01-01..{day(2000 + n)} exclusive", "PICK icon")
    return client


with running_server():
    desk = Client("desk")
    divide_world(desk)
    desk.run("PICTURE leak news Leak")
    add_crowded_picture(desk)
    editors = [blocked_editor() for _ in range(2)]
    for editor in editors:
        editor.send("COMMIT all-of-it")
    desk.run(*["SHOW leak"] * 3)  # By now the server has read the commits.

    desk.run("EMBARGO leak world all 2027-01-01..")
    answered, _, _ = select.select([editor.socket for editor in editors], [], [], 0)
    assert not answered, "the embargo had to wait for a commit that was refused"

    everywhere = "world print,web,social,broadcast,outdoor"
    rows = [f"icon in-use {everywhere} 2027-01-01..{day(2000 + n)}" for n in range(100)]
    for editor in editors:
        assert editor.read_reply() == (rows, "ERR blocked nothing was recorded")
