#!/usr/bin/env python3
"""Staff pull pictures that have thousands of answered uses and hundreds of large rights.

slow/pull_answered_uses.py does the same, but has the uses answered under those rights.
"""
from harness import CUSTOMERS, LEAVES, Client, day, fill_store, scattered
from notices import answer, in_parallel, on_new_server, record_uses

P = "p" * 64
SMALL = {"STET_MEMORY": str(64 << 20)}


def add_leak(name, granted, embargoed):
    desk = Client("desk")
    desk.run(f"DIVIDE world {','.join(LEAVES)}", f"PICTURE {name} news Leak")
    desk.run(f"GRANT {name} world all {granted}", f"EMBARGO {name} {embargoed}")
    return desk


def record_for(customers, name, scopes):
    return [record_uses(customer, "a", [(name, scope) for scope in scopes]) for customer in customers]


def answer_all(uses):
    in_parallel(lambda at: answer(CUSTOMERS[at], uses[at]), range(len(uses)))


def embargo_then_answer(desk, embargoes, uses, _period_of_2):
    desk.run(*(f"EMBARGO {P} {area} {period}" for area, period in embargoes))
    answer_all(uses)


def answer_then_embargo(desk, embargoes, uses, period_of_2):
    """It ends in the same way, but the notices are simple, so it takes seconds and not minutes."""
    numbers = [desk.ask(f"EMBARGO {P} {area} 2020-01-01")[1].split()[1] for area, _ in embargoes]
    desk.run(f"REDATE {P} 2 2026-01-01..")
    answer_all(uses)
    desk.run(*(f"REDATE {P} {number} {period}" for number, (_, period) in zip(numbers, embargoes)))
    desk.run(f"REDATE {P} 2 {period_of_2}")


def expect_pulled(client, request, first, status):
    rows, last_line = client.ask(request)
    assert last_line == status, (request, last_line)
    listed = [(int(row.split()[0]), row.split()[-1]) for row in rows]
    assert listed == [(number, "pulled") for number in range(first, first + 100)], request


def embargo_after_a_redate(add_embargoes):
    desk = add_leak(P, "2027-01-01..", "world all 2026-01-01")
    uses = record_for(CUSTOMERS[:7], P, [f"world web 2027-01-01..{day(400 + i)}" for i in range(1000)])
    add_embargoes(desk, [(f"{scattered(2 * i)} web", f"{day(i)}..") for i in range(25)], uses, "2026-01-01")
    desk.run(*(f"GRANT {P} {scattered(i)} all {day(i)}.." for i in range(199)))
    desk.run(*(f"EMBARGO {P} {scattered(i)} print {day(i)}.." for i in range(160)))
    assert desk.ask("NOTICES") == ([], "OK end")
    desk.timed(f"REDATE {P} 2 2027-01-01..2027-12-31", 0, "OK 2 overlaps 7,000 uses")
    fill_store(desk)

    customer = Client(CUSTOMERS[6])
    expect_pulled(desk, f"RIGHTS {P} 6900", 6901, "OK more")
    expect_pulled(customer, "NOTICES", 6003, "OK more")
    expect_pulled(customer, "ORDER a-900", 6903, "OK 100")
    desk.timed(f"EMBARGO {P} world all 2027-01-01..", 0, "OK 7387 overlaps 7,000 uses")
    customer.run("WANT t1 social 2031-01-05")
    assert customer.ask(f"CHECK {P}") == ([f"{P} embargo t1 social 2031-01-05..2031-01-05"], "OK blocked")
    assert desk.ask(f"REVOKE {P} 1") == ([], "OK")


def tangle_answered_uses():
    desk = add_leak("n", "2027-01-01..", f"{scattered(0)} all 2026-01-01")
    uses = record_for(CUSTOMERS[:3], "n", [f"world web {day(i)}..2035-12-31" for i in range(1000)])
    desk.run("REDATE n 2 2031-02-01")
    answer_all(uses)
    for i in range(198):
        places = scattered(39 * (i % 40))
        desk.run(f"GRANT n {places} all {day(2 * i)}..", f"EMBARGO n {places} print {day(2 * i + 1)}..")


def redate_and_check():
    """Returns the rows of the CHECK."""
    desk, customer = Client("desk"), Client(CUSTOMERS[0])
    period = "2031-01-01..2031-03-31"
    desk.timed(f"REDATE n 2 {period}", 0, "OK 2 overlaps 3,000 uses")
    assert desk.ask("RIGHTS n 1")[0][0].endswith(f" {period} embargo")
    expect_pulled(desk, "NOTICES", 3, "OK more")

    rows, status = customer.ask("NOTICE n 3")
    assert status == "OK pulled", status
    assert rows[0] == f"n embargo {scattered(0)} web {period}"
    assert [row.split()[1] for row in rows[1:]] == ["open"] * 3

    customer.run("WANT world all 2027-01-01..")
    rows, status = customer.ask("CHECK n")
    assert status == "OK partial", status
    assert customer.ask("SEARCH news") == (["n partial Leak"], "OK end")
    return rows


def redate_when_full():
    tangle_answered_uses()
    fill_store(Client("desk"))
    return redate_and_check()


def list_notices():
    desk = Client("desk")
    assert desk.timed("NOTICES", 100, "OK more") < 2
    expect_pulled(desk, "NOTICES", 6003, "OK more")
    assert Client(CUSTOMERS[0]).timed("NOTICES", 0, "OK end") < 2


def redate_onto_barred_days(add_embargoes):
    desk = add_leak(P, "2026-01-01..", "world all 2025-01-01")
    uses = record_for(CUSTOMERS[:6], P, [f"world all 2027-01-01..{day(400 + i)}" for i in range(1000)])
    uses += record_for(CUSTOMERS[6:10], P, [f"t0 web 2026-12-31..{day(i)}" for i in range(1000)])
    embargoes = [(f"{scattered(2 * i)} all", day(2 * i + 1)) for i in range(196)]
    embargoes += [(f"world {media}", "2027-01-01..") for media in ["print,web", "social,broadcast,outdoor"]]
    add_embargoes(desk, embargoes, uses, "2025-01-01")
    assert desk.ask("NOTICES") == ([], "OK end")
    assert desk.timed(f"REDATE {P} 2 2026-12-31..", 0, "OK 2 overlaps 10,000 uses") < 5
    list_notices()


def revoke_and_list():
    Client("desk").run(f"REVOKE {P} 2")
    list_notices()


def run(add_embargoes):
    rows = on_new_server("full", redate_when_full, **SMALL)
    assert on_new_server("full", redate_and_check, **SMALL) == rows
    assert on_new_server("full", redate_and_check) == rows

    on_new_server("redated", lambda: embargo_after_a_redate(add_embargoes), **SMALL)

    on_new_server("barred", lambda: redate_onto_barred_days(add_embargoes))
    on_new_server("barred", revoke_and_list)


if __name__ == "__main__":
    run(answer_then_embargo)
