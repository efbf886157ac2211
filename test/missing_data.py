#!/usr/bin/env python3
"""A missing data folder starts an empty server, unless DATA_THERE=1 is set."""
import shutil

from harness import Client, running_server, server_process

with running_server():
    desk = Client("desk")
    desk.run("DIVIDE world europe,us", "DIVIDE europe fr,de,uk")
    desk.run("PICTURE seine flood The Seine", "GRANT seine europe all 2027-01-01..")
with running_server(DATA_THERE="1"):
    assert Client("desk").ask("SHOW seine") == ([], "OK flood The Seine")

shutil.rmtree("data")
with server_process(DATA_THERE="1") as server:
    assert server.stdout.readline() == b"", "it listened"
    assert server.wait(10) == 2
with running_server():
    assert Client("desk").ask("SHOW seine") == ([], "ERR missing there's no picture seine")
