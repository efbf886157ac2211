// The grants, embargoes and deals that staff add, list and revoke.
import tasks
import server/scenarios
import ./harness {
  lines, restart, send, send_all, sign_in, status, with_both_granted, with_pictures,
  with_seine_granted,
}

with scenarios

test "staff add, list and revoke a picture's rights" {
  with_pictures(() => {
    expect send("desk", "GRANT seine uk,fr,de web,print 2027-01-01..") == "OK 1"
    expect send("desk", "GRANT ouse us web 2027-01-01..") == "OK 2"
    expect send("desk", "EMBARGO seine fr print 2027-03-01..2027-03-09") == "OK 3"
    expect send("desk", "GRANT nile us web 2027-01-01..") == "ERR missing there's no picture nile"
    expect send("desk", "EMBARGO nile us web 2027-01-01..") == "ERR missing there's no picture nile"
    expect send("desk", "RIGHTS seine") == lines([
      "* 1 seine europe print,web 2027-01-01.. grant",
      "* 3 seine fr print 2027-03-01..2027-03-09 embargo",
      "OK end",
    ])

    expect send("desk", "REVOKE seine 2") == "ERR missing seine has no right 2"
    expect send("desk", "REVOKE seine 3") == "OK"
    expect send("desk", "RIGHTS seine 1") == "OK end"
  })
}

test "RIGHTS says more only when a right is left for another page" {
  with_pictures(() => {
    for year in 2000..=2100 { send_all("desk", ["GRANT seine fr web {year}-01-01.."]) }

    send_all("desk", ["GRANT ouse fr web 2027-01-01.."])
    rows = List.filled_by(101, i => "* {i + 1} seine fr web {2000 + i}-01-01.. grant")
    expect send("desk", "RIGHTS seine") == lines(rows[..100] + ["OK more"])
    expect send("desk", "RIGHTS seine 1") == lines(rows[1..] + ["OK end"])
    expect send("desk", "RIGHTS seine 100") == lines(rows[100..] + ["OK end"])
  })
}

test "a grant that's sent again is stored once, so revoking it blocks the picture" {
  with_seine_granted(() => {
    respelled = "GRANT seine uk,fr,de print,web,social,broadcast,outdoor 2027-01-01.."
    expect send("desk", respelled) == "OK 1 already granted"

    restart()
    expect send("staff", respelled) == "OK 1 already granted"
    expect send("staff", "REVOKE seine 1") == "OK"
    send_all("editor", ["WANT fr print 2027-03-01"])
    expect status(send("editor", "CHECK seine")) == "OK blocked"
    expect send("staff", "GRANT seine europe all 2027-01-01..") == "OK 2"
  })
}

test "a grant inside another is a right of its own, and so is a repeated embargo or deal" {
  with_seine_granted(() => {
    expect send("desk", "GRANT seine fr all 2027-01-01..") == "OK 2"
    expect send("desk", "EMBARGO seine fr all 2027-01-01..") == "OK 3"
    expect send("desk", "EMBARGO seine fr all 2027-01-01..") == "OK 4"
    send_all("desk", ["DIVIDE fr paris,rest-of-fr"])
    expect send("desk", "GRANT seine paris,rest-of-fr all 2027-01-01..") == "OK 2 already granted"
    expect send("desk", "GRANT seine fr,paris all 2027-01-01..9999-12-31") == "OK 2 already granted"

    expect send("desk", "DEAL seine herald us all 2027-01-01..") == "OK 5"
    expect send("desk", "DEAL seine herald us all 2027-01-01..") == "OK 6"
    expect send("desk", "GRANT seine us all 2027-01-01..") == "OK 7"
  })
}

test "when a grant is sent on two connections at once, it's stored once" {
  with_seine_granted(() => {
    sign_in("colleague", "desk")
    replies = simulate(
      only: [],
      () => tasks.map(["desk", "colleague"], name => send(name, "GRANT seine us web 2027-01-01..")),
    )
    expect replies.sorted() == ["OK 2", "OK 2 already granted"]
    expect send("desk", "RIGHTS seine 1") == "* 2 seine us web 2027-01-01.. grant\nOK end"
  })
}

test "whatever fails, a grant that's called already granted is saved, and a retry isn't a second" {
  with_seine_granted(() => {
    sign_in("colleague", "desk")
    grant = "GRANT seine us web 2027-01-01.."
    replies = simulate(() => tasks.map(["desk", "colleague"], name => send(name, grant)))

    restart()
    retried = send("staff", grant)
    if replies.any(reply => reply.starts_with("OK")) { expect retried == "OK 2 already granted" }
    expect send("staff", "RIGHTS seine 1") == "* 2 seine us web 2027-01-01.. grant\nOK end"
  })
}

test "a picture that has 200 grants can be embargoed, 200 times" {
  with_seine_granted(() => {
    for n in 2..=200 {
      expect send("desk", "GRANT seine us web {2000 + n}-01-01") == "OK {n}"
    }

    extras = ["GRANT seine us print 2027-01-01", "DEAL seine herald us print 2027-01-01"]
    for extra in extras { expect send("desk", extra).starts_with("ERR full ") }

    expect send("desk", "GRANT seine europe all 2027-01-01..") == "OK 1 already granted"

    embargo = "EMBARGO seine world all 2027-01-01.."
    expect send("desk", embargo) == "OK 201"
    send_all("herald", ["WANT fr print 2027-03-01", "PICK seine"])
    expect status(send("herald", "COMMIT march")) == "ERR blocked nothing was recorded"

    for n in 202..=400 { expect send("desk", embargo) == "OK {n}" }

    expect send("desk", embargo) == "ERR full a picture has at most 200 embargoes"
    for extra in extras {
      expect send("desk", extra) == "ERR full a picture has at most 200 grants and deals"
    }

    expect send("desk", "REVOKE seine 2") == "OK"
    expect send("desk", embargo) == "ERR full a picture has at most 200 embargoes"
    expect send("desk", "GRANT seine us print 2027-01-01") == "OK 401"
  })
}

test "a late embargo stops a commit, and staff hear of the uses that were already recorded" {
  with_both_granted(() => {
    send_all("globe", ["WANT uk web 2027-03-01", "PICK seine", "COMMIT a", "PICK seine"])
    expect send("desk", "EMBARGO seine fr all 2027-01-01..") == "OK 4"
    expect send("desk", "EMBARGO seine europe all 2027-01-01..") == "OK 5 overlaps 1 use"
    expect send("globe", "COMMIT b")
      == "* seine embargo uk web 2027-03-01..2027-03-01\nERR blocked nothing was recorded"
    expect status(send("globe", "ORDER a")) == "OK 1"
  })
}

test "a deal shuts out other customers until it's revoked, and can't overlap their uses" {
  with_both_granted(() => {
    send_all("globe", ["WANT uk web 2027-03-01..2027-03-10", "PICK seine", "COMMIT a"])
    expect send("desk", "DEAL seine harold europe all 2027-03-10..")
      == "ERR missing there's no customer harold"
    expect send("desk", "DEAL seine herald europe all 2027-03-10..")
      == "* seine in-use uk web 2027-03-10..2027-03-10\nERR blocked nothing was recorded"
    expect send("desk", "DEAL seine herald europe all 2027-03-11..") == "OK 4"
    expect send("desk", "DEAL seine globe world print 2027-01-01..")
      == "* seine exclusive europe print 2027-03-11..\nERR blocked nothing was recorded"

    for customer in ["herald", "globe"] { send_all(customer, ["WANT fr web 2027-04-01"]) }

    expect status(send("herald", "CHECK seine")) == "OK cleared"
    expect send("globe", "CHECK seine")
      == "* seine exclusive fr web 2027-04-01..2027-04-01\nOK blocked"
    send_all("desk", ["REVOKE seine 4"])
    expect status(send("globe", "CHECK seine")) == "OK cleared"
  })
}

test "a deal and another customer's commit that come at once don't both succeed" {
  with_both_granted(() => {
    send_all("globe", ["WANT uk web 2027-03-01", "PICK seine"])
    (deal, commit) = simulate(
      only: [],
      () => tasks.all(
        () => send("desk", "DEAL seine herald europe all 2027-01-01.."),
        () => send("globe", "COMMIT a"),
      ),
    )
    expect [status(deal), status(commit)] is ["OK 3", "ERR blocked nothing was recorded"]
      | ["ERR blocked nothing was recorded", "OK 1"]
  })
}
