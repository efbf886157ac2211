#!/usr/bin/env python3
"""A missing data folder starts an empty server, unless DATA_THERE=1 is set."""
import shutil

from harness import Client, launch
from notices import on_new_server


def add_seine():
    desk = Client("desk")
    desk.run("DIVIDE world europe,us", "DIVIDE europe fr,de,uk")
    desk.run("PICTURE seine flood The Seine", "GRANT seine europe all 2027-01-01..")


def show_seine():
    return Client("desk").ask("SHOW seine")


on_new_server("data", add_seine)
assert on_new_server("data", show_seine, DATA_THERE="1") == ([], "OK flood The Seine")

shutil.rmtree("data")
server = launch(DATA_THERE="1")
try:
    assert server.stdout.readline() == b"", "it listened"
    assert server.wait(10) == 2
finally:
    server.kill()

assert on_new_server("data", show_seine) == ([], "ERR missing there's no picture seine")
