#!/usr/bin/env python3
"""A use that was pulled before there were notices is listed, and can be acknowledged."""
from harness import CUSTOMERS, Client, running_server, unpack_old_store

# The release before notices saved this. It was given seine's grant and uses, as in `with_uses` in
# src/scenes/notices.tests, and then `EMBARGO seine fr all 2027-03-10..`.
unpack_old_store("before_notices")

CUSTOMERS.append("herald")
with running_server():
    herald = Client("herald")
    row = "2 seine fr,uk print 2027-03-01..2027-03-31 shared-use herald march"
    assert herald.ask("NOTICES") == ([f"{row} pulled"], "OK end")
    herald.run("NOTICE seine 2", "ACK seine 2")
    assert herald.ask("ORDER march") == ([f"{row} acknowledged"], "OK 1")
