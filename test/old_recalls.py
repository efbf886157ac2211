#!/usr/bin/env python3
"""Uses stand as they did in the release that cancelled acknowledgements with recalls."""
from harness import Client, day, running_server, unpack_old_store


def expect_standings(acknowledged):
    client = Client("paper0")
    rows = [row for order in ["a-0", "a-100", "a-200"] for row in client.ask(f"ORDER {order}")[0]]
    words = [" acknowledged" if n in acknowledged else " pulled" for n in range(235)] + [""] * 5
    assert rows == [
        f"{n + 3} n world web {day(n)}..{day(n)} shared-use paper0 a-{n // 100 * 100}{words[n]}"
        for n in range(240)
    ]


# That release saved this, with a recall of each kind. The picture n has grant 1, embargo 2, and
# paper0's uses 3 to 242, for the web on day(0) to day(239). Then:
# - Staff embargoed days 225 to 229, and moved embargo 2 onto every day. All the uses were answered.
# - They embargoed days 0 to 109, and the uses for days 104 and 105 were answered again.
# - They moved embargo 2 away, and then onto days 110 to 234.
unpack_old_store("with_recalls")

with running_server():
    expect_standings([104, 105, *range(225, 230)])
    Client("desk").run(f"EMBARGO n world web {day(104)}")
with running_server():
    expect_standings([105, *range(225, 230)])
