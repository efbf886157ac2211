#!/usr/bin/env python3
"""Staff pull pictures that have thousands of answered uses and hundreds of large rights.

slow/pull_answered_uses.py does the same, but has the uses answered under those rights.
"""
from harness import (
    CUSTOMERS, LONGEST_NAME, Client, add_leak, answer_all, answer_then_embargo, day, divide_world,
    fill_store, record_for_each, running_server, scattered,
)

P = LONGEST_NAME


def embargo_then_answer(desk, picture, embargoes, uses, _period_of_2):
    """The slow way to what `answer_then_embargo` leaves."""
    desk.run(*(f"EMBARGO {picture} {area} {period}" for area, period in embargoes))
    answer_all(uses)


def expect_pulled(client, request, first, status):
    rows, last_line = client.ask(request)
    assert last_line == status, (request, last_line)
    listed = [(int(row.split()[0]), row.split()[-1]) for row in rows]
    assert listed == [(number, "pulled") for number in range(first, first + 100)], request


def embargo_after_a_redate(add_embargoes):
    desk = Client("desk")
    divide_world(desk)
    add_leak(desk, P, "2027-01-01..", "world all 2026-01-01")
    uses = record_for_each(CUSTOMERS[:7], P, [f"world web 2027-01-01..{day(400 + i)}" for i in range(1000)])
    add_embargoes(desk, P, [(f"{scattered(2 * i)} web", f"{day(i)}..") for i in range(25)], uses, "2026-01-01")
    desk.run(*(f"GRANT {P} {scattered(i)} all {day(i)}.." for i in range(199)))
    desk.run(*(f"EMBARGO {P} {scattered(i)} print {day(i)}.." for i in range(160)))
    assert desk.ask("NOTICES") == ([], "OK end")
    desk.timed(f"REDATE {P} 2 2027-01-01..2027-12-31", 0, "OK 2 overlaps 7,000 uses")
    fill_store(desk)

    customer = Client(CUSTOMERS[6])
    expect_pulled(desk, f"RIGHTS {P} 6900", 6901, "OK more")
    expect_pulled(customer, "NOTICES", 6003, "OK more")
    expect_pulled(customer, "ORDER a-900", 6903, "OK 100")
    desk.timed(f"EMBARGO {P} world all 2027-01-01..", 0, "OK 7387 overlaps 7,000 uses")
    customer.run("WANT t1 social 2031-01-05")
    assert customer.ask(f"CHECK {P}") == ([f"{P} embargo t1 social 2031-01-05..2031-01-05"], "OK blocked")
    assert desk.ask(f"REVOKE {P} 1") == ([], "OK")


def tangle_answered_uses():
    desk = Client("desk")
    divide_world(desk)
    add_leak(desk, "n", "2027-01-01..", f"{scattered(0)} all 2026-01-01")
    uses = record_for_each(CUSTOMERS[:3], "n", [f"world web {day(i)}..2035-12-31" for i in range(1000)])
    desk.run("REDATE n 2 2031-02-01")
    answer_all(uses)
    for i in range(198):
        places = scattered(39 * (i % 40))
        desk.run(f"GRANT n {places} all {day(2 * i)}..", f"EMBARGO n {places} print {day(2 * i + 1)}..")


def redate_and_check():
    """Returns the rows of the CHECK."""
    desk, customer = Client("desk"), Client(CUSTOMERS[0])
    period = "2031-01-01..2031-03-31"
    desk.timed(f"REDATE n 2 {period}", 0, "OK 2 overlaps 3,000 uses")
    assert desk.ask("RIGHTS n 1")[0][0].endswith(f" {period} embargo")
    expect_pulled(desk, "NOTICES", 3, "OK more")

    rows, status = customer.ask("NOTICE n 3")
    assert status == "OK pulled", status
    assert rows[0] == f"n embargo {scattered(0)} web {period}"
    assert [row.split()[1] for row in rows[1:]] == ["open"] * 3

    customer.run("WANT world all 2027-01-01..")
    rows, status = customer.ask("CHECK n")
    assert status == "OK partial", status
    assert customer.ask("SEARCH news") == (["n partial Leak"], "OK end")
    return rows


def list_notices():
    desk = Client("desk")
    assert desk.timed("NOTICES", 100, "OK more") < 2
    expect_pulled(desk, "NOTICES", 6003, "OK more")
    assert Client(CUSTOMERS[0]).timed("NOTICES", 0, "OK end") < 2


def redate_onto_barred_days(add_embargoes):
    desk = Client("desk")
    divide_world(desk)
    add_leak(desk, P, "2026-01-01..", "world all 2025-01-01")
    uses = record_for_each(CUSTOMERS[:6], P, [f"world all 2027-01-01..{day(400 + i)}" for i in range(1000)])
    uses |= record_for_each(CUSTOMERS[6:10], P, [f"t0 web 2026-12-31..{day(i)}" for i in range(1000)])
    embargoes = [(f"{scattered(2 * i)} all", day(2 * i + 1)) for i in range(196)]
    embargoes += [(f"world {media}", "2027-01-01..") for media in ["print,web", "social,broadcast,outdoor"]]
    add_embargoes(desk, P, embargoes, uses, "2025-01-01")
    assert desk.ask("NOTICES") == ([], "OK end")
    assert desk.timed(f"REDATE {P} 2 2026-12-31..", 0, "OK 2 overlaps 10,000 uses") < 5
    list_notices()


def run(add_embargoes):
    with running_server("full", memory_mb=64):
        tangle_answered_uses()
        fill_store(Client("desk"))
        rows = redate_and_check()
    with running_server("full", memory_mb=64):
        assert redate_and_check() == rows
    with running_server("full"):
        assert redate_and_check() == rows

    with running_server("redated", memory_mb=64):
        embargo_after_a_redate(add_embargoes)

    with running_server("barred"):
        redate_onto_barred_days(add_embargoes)
    with running_server("barred"):
        Client("desk").run(f"REVOKE {P} 2")
        list_notices()


if __name__ == "__main__":
    run(answer_then_embargo)
