// These tests run the real main on a simulated network, disk and clock.
import random
import tasks
import time
import server/scenarios { checkpoint, send_sigterm, set_disk_fault, start, wait, write_bytes }
import ./scenes/harness {
  answer, herald_row, lines, no_terms, restart, send, send_all, settings, sign_in, status, unseen,
  with_both_granted, with_heralds_use, with_pictures, with_seine_granted, with_server,
}

with scenarios

test "a picture is added once, can be corrected, and survives a power failure" {
  with_server(() => {
    expect send("desk", "PICTURE p1 Flood,PARIS,flood The Sein in flood") == "OK"
    expect send("desk", "show p1") == "OK flood,paris The Sein in flood"
    expect send("desk", "PICTURE p1 fire A fire") == "ERR exists there's already a picture p1"
    expect send("desk", "CAPTION p1 flood,Évry The Seine in flood") == "OK"
    expect send("desk", "CAPTION p2 fire A fire") == "ERR missing there's no picture p2"

    restart()
    expect send("editor", "SHOW p1") == "OK flood,évry The Seine in flood"
  })
}

test "a caption keeps its direction marks, and they survive a power failure" {
  with_seine_granted(() => {
    caption = "שלום{each("\u{200f}", "\u{200e}", "\u{61c}")} 2027"
    expect send("desk", "CAPTION seine flood {caption}") == "OK"
    expect send("desk", "PICTURE nile flood {caption}") == "OK"
    expect send("desk", "CAPTION seine flood שלום\u{202e} 2027").starts_with("ERR bad a caption")
    expect send("desk", "CAPTION seine flood שלום\u{2067} 2027").starts_with("ERR bad a caption")
    expect send("desk", "CAPTION seine flo\u{200f}od שלום 2027").starts_with("ERR bad a tag")
    expect_caption("herald", caption)

    restart()
    expect_caption("editor", caption)
  })
}

fn expect_caption(connection: Str, caption: Str) {
  for name in ["seine", "nile"] {
    expect send(connection, "SHOW {name}") == "OK flood {caption}"
  }

  send_all(connection, ["WANT fr print 2027-03-01"])
  expect send(connection, "SEARCH flood") == "* seine cleared {caption}\nOK end"
}

test "a write that can't be saved isn't visible to later reads" {
  with_server(() => {
    set_disk_fault(:full)
    expect send("desk", "PICTURE p1 flood A flood") == "ERR full the server has no room to save it"
    expect send("desk", "SHOW p1") == "ERR missing there's no picture p1"

    set_disk_fault(:ok)
    expect send("desk", "PICTURE p1 flood A flood") == "OK"
  })
}

test "a line that's too long closes the connection" {
  with_server(() => {
    reply = write_bytes("desk", "SHOW {"x".repeat(16_384)}\n", 1s)
    expect reply.bytes() == "ERR bad that line is too long\n"
    expect reply.is_closed()
  })
}

test "a client that doesn't sign in is turned away, and its later lines aren't run" {
  with_server(() => {
    for (first_line, expected) in [
      ("LOGIN desk-token", "ERR denied that token isn't known\n"),
      ("SHOW p1", "ERR denied begin with: LOGIN token\n"),
    ] {
      reply = write_bytes(first_line, "{first_line}\nPICTURE p1 flood A flood\n", 1s)
      expect reply.bytes() == expected
      expect reply.is_closed()
    }

    expect send("desk", "SHOW p1") == "ERR missing there's no picture p1"
  })
}

test "a customer can't use the staff's commands" {
  with_server(() => {
    for request in [
      "PICTURE p1 flood A flood",
      "CAPTION p1 flood A flood",
      "DIVIDE world a,b",
      "GRANT p1 world all 2027-01-01..",
      "EMBARGO p1 world all 2027-01-01..",
      "REDATE p1 1 2027-01-01..",
      "DEAL p1 herald world all 2027-01-01..",
      "REVOKE p1 1",
      "RIGHTS p1",
    ] {
      expect send("herald", request) == "ERR denied that's for staff"
    }
  })
}

test "a typing mistake keeps the session, and QUIT ends it" {
  with_server(() => {
    expect send("herald", "SHWO p1") == "ERR unknown there's no such command"
    reply = write_bytes("herald", "QUIT\r\n", 1s)
    expect reply.bytes() == "OK bye\n"
    expect reply.is_closed()
  })
}

test "the server doesn't start with a token that has two roles, or a name that can't be typed" {
  scenarios.run(main, autostart: false, settings: settings, () => {
    since = checkpoint()
    start([
      each("STAFF_TOKENS=desk:globe-token-0123456789", "STAFF_TOKENS=Desk:desk-token-0123456789"),
    ])
    expect since.exit_codes() == [2]
  })
}

test "territories are divided, and a division that's rejected partway changes nothing" {
  with_server(() => {
    expect send("desk", "DIVIDE world europe,us") == "OK"
    expect send("desk", "DIVIDE europe fr,us") == "ERR exists there's already a territory us"
    expect send("desk", "DIVIDE europe fr,de") == "OK"
    expect send("herald", "TERRITORIES") == "* world europe,us\n* europe fr,de\nOK"
  })
}

test "staff add, list and revoke a picture's rights" {
  with_pictures(() => {
    expect send("desk", "GRANT seine uk,fr,de web,print 2027-01-01..") == "OK 1"
    expect send("desk", "GRANT ouse us web 2027-01-01..") == "OK 2"
    expect send("desk", "EMBARGO seine fr print 2027-03-01..2027-03-09") == "OK 3"
    expect send("desk", "GRANT nile us web 2027-01-01..") == "ERR missing there's no picture nile"
    expect send("desk", "EMBARGO nile us web 2027-01-01..") == "ERR missing there's no picture nile"
    expect send("desk", "RIGHTS seine") == lines([
      "* 1 seine europe print,web 2027-01-01.. grant",
      "* 3 seine fr print 2027-03-01..2027-03-09 embargo",
      "OK end",
    ])

    expect send("desk", "REVOKE seine 2") == "ERR missing seine has no right 2"
    expect send("desk", "REVOKE seine 3") == "OK"
    expect send("desk", "RIGHTS seine 1") == "OK end"
  })
}

test "a grant that's sent again is stored once, so revoking it blocks the picture" {
  with_seine_granted(() => {
    respelled = "GRANT seine uk,fr,de print,web,social,broadcast,outdoor 2027-01-01.."
    expect send("desk", respelled) == "OK 1 already granted"

    restart()
    expect send("staff", respelled) == "OK 1 already granted"
    expect send("staff", "REVOKE seine 1") == "OK"
    send_all("editor", ["WANT fr print 2027-03-01"])
    expect status(send("editor", "CHECK seine")) == "OK blocked"
    expect send("staff", "GRANT seine europe all 2027-01-01..") == "OK 2"
  })
}

test "a grant inside another is a right of its own, and so is a repeated embargo or deal" {
  with_seine_granted(() => {
    expect send("desk", "GRANT seine fr all 2027-01-01..") == "OK 2"
    expect send("desk", "EMBARGO seine fr all 2027-01-01..") == "OK 3"
    expect send("desk", "EMBARGO seine fr all 2027-01-01..") == "OK 4"
    send_all("desk", ["DIVIDE fr paris,rest-of-fr"])
    expect send("desk", "GRANT seine paris,rest-of-fr all 2027-01-01..") == "OK 2 already granted"
    expect send("desk", "GRANT seine fr,paris all 2027-01-01..9999-12-31") == "OK 2 already granted"

    expect send("desk", "DEAL seine herald us all 2027-01-01..") == "OK 5"
    expect send("desk", "DEAL seine herald us all 2027-01-01..") == "OK 6"
    expect send("desk", "GRANT seine us all 2027-01-01..") == "OK 7"
  })
}

test "when a grant is sent on two connections at once, it's stored once" {
  with_seine_granted(() => {
    sign_in("colleague", "desk")
    replies = simulate(
      only: [],
      () => tasks.map(["desk", "colleague"], name => send(name, "GRANT seine us web 2027-01-01..")),
    )
    expect replies.sorted() == ["OK 2", "OK 2 already granted"]
    expect send("desk", "RIGHTS seine 1") == "* 2 seine us web 2027-01-01.. grant\nOK end"
  })
}

test "whatever fails, a grant that's called already granted is saved, and a retry isn't a second" {
  with_seine_granted(() => {
    sign_in("colleague", "desk")
    grant = "GRANT seine us web 2027-01-01.."
    replies = simulate(() => tasks.map(["desk", "colleague"], name => send(name, grant)))

    restart()
    retried = send("staff", grant)
    if replies.any(reply => reply.starts_with("OK")) { expect retried == "OK 2 already granted" }
    expect send("staff", "RIGHTS seine 1") == "* 2 seine us web 2027-01-01.. grant\nOK end"
  })
}

test "a picture that has 200 grants can be embargoed, 200 times" {
  with_seine_granted(() => {
    for n in 2..=200 {
      expect send("desk", "GRANT seine us web {2000 + n}-01-01") == "OK {n}"
    }

    extras = ["GRANT seine us print 2027-01-01", "DEAL seine herald us print 2027-01-01"]
    for extra in extras { expect send("desk", extra).starts_with("ERR full ") }

    expect send("desk", "GRANT seine europe all 2027-01-01..") == "OK 1 already granted"

    embargo = "EMBARGO seine world all 2027-01-01.."
    expect send("desk", embargo) == "OK 201"
    send_all("herald", ["WANT fr print 2027-03-01", "PICK seine"])
    expect status(send("herald", "COMMIT march")) == "ERR blocked nothing was recorded"

    for n in 202..=400 { expect send("desk", embargo) == "OK {n}" }

    expect send("desk", embargo) == "ERR full a picture has at most 200 embargoes"
    for extra in extras {
      expect send("desk", extra) == "ERR full a picture has at most 200 grants and deals"
    }

    expect send("desk", "REVOKE seine 2") == "OK"
    expect send("desk", embargo) == "ERR full a picture has at most 200 embargoes"
    expect send("desk", "GRANT seine us print 2027-01-01") == "OK 401"
  })
}

test "RIGHTS says more only when a right is left for another page" {
  with_pictures(() => {
    for year in 2000..=2100 { send_all("desk", ["GRANT seine fr web {year}-01-01.."]) }

    send_all("desk", ["GRANT ouse fr web 2027-01-01.."])
    rows = List.filled_by(101, i => "* {i + 1} seine fr web {2000 + i}-01-01.. grant")
    expect send("desk", "RIGHTS seine") == lines(rows[..100] + ["OK more"])
    expect send("desk", "RIGHTS seine 1") == lines(rows[1..] + ["OK end"])
    expect send("desk", "RIGHTS seine 100") == lines(rows[100..] + ["OK end"])
  })
}

test "CHECK says what's blocked and what remains, in the fewest territories" {
  with_pictures(() => {
    send_all("desk", [
      "GRANT seine fr,de print,web 2027-01-01..",
      "GRANT seine uk print,web 2027-01-01..2027-03-20",
      "EMBARGO seine world web 2027-02-01..2027-03-04",
    ])
    expect send("herald", "CHECK seine") == no_terms
    expect send("desk", "CHECK seine") == "ERR denied that's for customers"

    expect send("herald", "WANT europe print 2027-03-01..2027-03-20")
      == "OK europe print 2027-03-01..2027-03-20 shared"
    expect send("herald", "CHECK seine")
      == "* seine open europe print 2027-03-01..2027-03-20\nOK cleared"
    expect send("herald", "CHECK ouse")
      == "* ouse no-grant europe print 2027-03-01..2027-03-20\nOK blocked"
    expect send("herald", "CHECK nile") == "ERR missing there's no picture nile"

    send_all("herald", ["WANT europe print,web 2027-03-01..2027-03-31"])
    expect send("herald", "CHECK seine") == lines([
      "* seine no-grant uk print,web 2027-03-21..2027-03-31",
      "* seine embargo europe web 2027-03-01..2027-03-04",
      "* seine open uk print 2027-03-01..2027-03-20",
      "* seine open fr,de print 2027-03-01..2027-03-31",
      "* seine open uk web 2027-03-05..2027-03-20",
      "* seine open fr,de web 2027-03-05..2027-03-31",
      "OK partial",
    ])
  })
}

test "a search shows the pictures that have all its tags and are at least partly cleared" {
  with_pictures(() => {
    send_all("desk", [
      "PICTURE p1 flood,paris The Seine in flood",
      "PICTURE p2 flood,york The Ouse in flood",
      "PICTURE p3 flood,paris No rights yet",
      "GRANT p1 europe all 2027-01-01..",
      "GRANT p2 uk all 2027-01-01..",
    ])
    expect send("herald", "SEARCH flood") == no_terms

    send_all("herald", ["WANT fr,uk web 2027-03-01"])
    expect send("herald", "SEARCH flood")
      == lines(["* p1 cleared The Seine in flood", "* p2 partial The Ouse in flood", "OK end"])
    expect send("herald", "SEARCH flood cleared") == "* p1 cleared The Seine in flood\nOK end"
    expect send("herald", "SEARCH York,FLOOD") == "* p2 partial The Ouse in flood\nOK end"
    expect send("herald", "SEARCH york,paris") == "OK end"

    send_all("desk", ["CAPTION p2 river The Ouse"])
    expect send("herald", "SEARCH york") == "OK end"
    expect send("herald", "SEARCH river") == "* p2 partial The Ouse\nOK end"
  })
}

test "each page goes on from the last, with the rights as they are by then" {
  with_server(() => {
    for n in 10..=50 {
      send_all("desk", ["PICTURE p{n} sport Goal", "GRANT p{n} world all 2027-01-01.."])
    }

    send_all("herald", ["WANT world web 2027-03-01"])
    expect send("herald", "SEARCH sport")
      == lines(List.filled_by(20, i => "* p{10 + i} cleared Goal") + ["OK more"])

    send_all("desk", ["EMBARGO p10 world all 2027-01-01..", "EMBARGO p30 world all 2027-01-01.."])
    expect send("herald", "NEXT")
      == lines(List.filled_by(20, i => "* p{31 + i} cleared Goal") + ["OK end"])
    expect send("herald", "NEXT") == "ERR first no SEARCH has pages left"
  })
}

test "the next page is judged by the terms that are wanted by then" {
  with_pictures(() => {
    for n in 10..=32 {
      send_all("desk", ["PICTURE p{n} sport Goal", "GRANT p{n} fr all 2027-01-01.."])
    }

    send_all("desk", [
      "GRANT p10 us all 2027-01-01..",
      "GRANT p31 us all 2027-01-01..",
      "GRANT p32 us,de all 2027-01-01..",
    ])
    send_all("herald", ["WANT fr web 2027-03-01"])
    expect send("herald", "SEARCH sport")
      == lines(List.filled_by(20, i => "* p{10 + i} cleared Goal") + ["OK more"])

    // A search that's refused doesn't take the place of the one that's under way.
    expect send("herald", "SEARCH flood,").starts_with("ERR bad ")

    // By the first terms, p30 to p32 would all be cleared.
    send_all("herald", ["WANT us,de web 2027-03-01"])
    expect send("herald", "NEXT") == lines(["* p31 partial Goal", "* p32 cleared Goal", "OK end"])
  })
}

test "a refused WANT leaves no terms, so the lines that were sent with it license nothing" {
  with_seine_granted(() => {
    usage = "bad usage: WANT territories media period [shared|exclusive]"
    mistakes: List<(List<u8>, Text)> = [
      (concat(["WANT uk web 2027-04-01..2027-04-31"]), "bad a day is a real date, as YYYY-MM-DD"),
      (concat(["WANT uk web 2027-04-02..2027-04-01"]), "bad the period ends before it starts"),
      (concat(["WANT uk web 2027-04-01 sole"]), usage),
      (concat(["want"]), usage),
      (concat(["WANT uk web"]), usage),
      (concat(["WANT mars web 2027-04-01"]), "missing there's no territory mars"),
      (concat(["WANT ", [0xff, 0xfe]]), "bad a request has to be UTF-8"),
    ]

    for (mistake, complaint) in mistakes {
      requests = concat([
        "WANT fr print 2027-03-01..2027-03-31 exclusive\n",
        mistake,
        "\nPICK seine\nCHECK seine\nCOMMIT april",
      ])

      expect send("herald", requests) == lines([
        "OK fr print 2027-03-01..2027-03-31 exclusive",
        "ERR {complaint}",
        no_terms,
        no_terms,
        "ERR first choose some pictures with PICK",
      ])
    }

    expect send("desk", "RIGHTS seine")
      == "* 1 seine europe print,web,social,broadcast,outdoor 2027-01-01.. grant\nOK end"
  })
}

test "earlier picks outlast a refused WANT, and can be reviewed, dropped and committed" {
  with_seine_granted(() => {
    send_all("herald", ["WANT fr print 2027-03-01"])
    expect send("herald", "PICK seine\nPICK ouse") == "OK 1\nOK 2"
    expect send("herald", "WANT uk radio 2027-04-01").starts_with("ERR bad ")
    expect send("herald", "PICK seine") == no_terms
    expect send("herald", "DROP ouse") == "OK 1"
    expect send("herald", "SELECTION")
      == "* seine cleared fr print 2027-03-01..2027-03-01 shared\nOK 1"
    expect send("herald", "COMMIT march")
      == "* 2 seine fr print 2027-03-01..2027-03-01 shared-use herald march\nOK 1"
  })
}

test "a search waits out a refused WANT, and then goes on from the last page shown" {
  with_seine_granted(() => {
    pictures = List.filled_by(21, i => "p{(i + 1).zero_pad(2)}")
    for name in pictures {
      send_all("desk", ["PICTURE {name} snow Snow", "GRANT {name} world all 2027-01-01.."])
    }

    send_all("herald", ["WANT fr print 2027-03-01"])
    expect send("herald", "PICK nothing") == "ERR missing there's no picture nothing"
    expect send("herald", "SEARCH snow")
      == lines(pictures[..20].map(name => "* {name} cleared Snow") + ["OK more"])

    expect send("herald", "WANT mars print 2027-03-01") == "ERR missing there's no territory mars"
    expect send("herald", "NEXT\nSEARCH snow") == lines([no_terms, no_terms])
    send_all("herald", ["WANT us web 2027-03-01"])
    expect send("herald", "NEXT") == "* p21 cleared Snow\nOK end"
  })
}

test "a mistake cancels the terms just when the line's first word is WANT" {
  with_seine_granted(() => {
    cancels = each(true, false)
    starts: List<Text> = if cancels {
      ["WANT", "want", "wAnT", " \tWANT"]
    } else {
      ["WNAT", "WANTED", "WAN", "WANT,", "WANT\u{a0}", "x WANT", "", "PICK", "SEARCH", "GRANT"]
    }

    rests: List<List<u8>> = [
      [],
      concat([" mars web 2027-04-01"]),
      concat(["\tUK web 2027-04-01"]),
      concat(["\r uk web 2027-04-01 shared please"]),
      concat([" {"uk,".repeat(50)}uk web 2027-04-01"]),
      concat([" uk web 2027-04-01", [0]]),
      concat([" uk web 2027-04-01 ", [0xc3]]),
    ]

    cleared = "* seine open fr print 2027-03-01..2027-03-01\nOK cleared"
    for start in starts {
      for rest in rests {
        send_all("herald", ["WANT fr print 2027-03-01"])
        expect send("herald", concat([start, rest])).starts_with("ERR ")
        expect send("herald", "CHECK seine") == if cancels { no_terms } else { cleared }
      }
    }
  })
}

test "each pick keeps its own terms, and a selection belongs to one connection" {
  with_pictures(() => {
    send_all("desk", ["GRANT seine fr all 2027-01-01.."])
    expect send("herald", "PICK seine") == no_terms

    send_all("herald", ["WANT fr web 2027-03-01"])
    expect send("herald", "PICK seine\nPICK seine\nPICK ouse") == "OK 1\nOK 1\nOK 2"
    expect send("herald", "PICK nile") == "ERR missing there's no picture nile"
    send_all("herald", ["WANT europe print 2027-04-01.. exclusive", "PICK seine"])
    expect send("herald", "SELECTION") == lines([
      "* seine cleared fr web 2027-03-01..2027-03-01 shared",
      "* ouse blocked fr web 2027-03-01..2027-03-01 shared",
      "* seine partial europe print 2027-04-01.. exclusive",
      "OK 3",
    ])

    sign_in("colleague", "herald")
    expect send("colleague", "SELECTION") == "OK 0"
    expect send("herald", "DROP seine\nDROP seine") == "OK 1\nERR missing seine isn't selected"
  })
}

test "a selection holds a hundred picks" {
  with_pictures(() => {
    for year in 2001..=2100 { send_all("herald", ["WANT fr web {year}-01-01\nPICK seine"]) }

    expect send("herald", "PICK seine") == "OK 100"
    expect send("herald", "PICK ouse") == "ERR full a selection has at most 100 picks"
  })
}

test "a blocked commit says exactly where and when, records nothing and keeps the selection" {
  with_both_granted(() => {
    send_all("globe", [
      "WANT de,us print 2027-03-31..2027-04-30 exclusive",
      "PICK ouse",
      "COMMIT g1",
    ])
    send_all("herald", ["WANT europe all 2027-03-01..2027-03-31", "PICK seine", "PICK ouse"])
    expect send("herald", "COMMIT h1")
      == "* ouse exclusive de print 2027-03-31..2027-03-31\nERR blocked nothing was recorded"
    expect send("herald", "ORDER h1") == "ERR missing there's no order h1"
    expect send("desk", "RIGHTS seine 1") == "OK end"

    send_all("herald", ["DROP ouse", "WANT de print 2027-03-01..2027-03-30 exclusive", "PICK ouse"])
    receipt = lines([
      "* 4 seine europe print,web,social,broadcast,outdoor 2027-03-01..2027-03-31 shared-use herald h1",
      "* 5 ouse de print 2027-03-01..2027-03-30 exclusive-use herald h1",
      "OK 2",
    ])
    expect send("herald", "COMMIT h1") == receipt
    expect send("herald", "ORDER h1") == receipt
    expect send("herald", "SELECTION") == "OK 0"
    expect send("herald", "COMMIT h2") == "ERR first choose some pictures with PICK"
  })
}

test "an order's name is the customer's own, and is never recorded twice" {
  with_both_granted(() => {
    for customer in ["herald", "globe"] {
      expect send(customer, "ORDER monday") == "ERR missing there's no order monday"
      send_all(customer, ["WANT fr web 2027-03-01", "PICK seine", "COMMIT monday", "PICK seine"])
      expect send(customer, "COMMIT monday") == "ERR exists order monday is already recorded"
    }

    send_all("desk", ["REVOKE seine 3"])
    expect send("herald", "ORDER monday") == "OK 0"
    expect send("herald", "COMMIT monday") == "ERR exists order monday is already recorded"
  })
}

test "when two customers commit at once and one wants exclusivity, only one gets anything" {
  with_both_granted(() => {
    send_all("herald", ["WANT europe web 2027-03-01.. exclusive", "PICK seine", "PICK ouse"])
    send_all("globe", ["WANT fr all 2027-02-01..2027-03-01", "PICK ouse", "PICK seine"])
    replies = simulate(
      only: [],
      () => tasks.map(["herald", "globe"], customer => send(customer, "COMMIT a")),
    )
    expect replies.map(reply => status(reply)).sorted()
      == ["ERR blocked nothing was recorded", "OK 2"]
    for picture in ["seine", "ouse"] { expect send("desk", "RIGHTS {picture}").count("-use") == 1 }
  })
}

test "when an order is sent on two connections at once, it's recorded once" {
  with_both_granted(() => {
    sign_in("colleague", "herald")
    connections: [Str] = ["herald", "colleague"]
    for connection in connections {
      send_all(connection, ["WANT fr web 2027-03-01", "PICK seine"])
    }

    replies = simulate(only: [], () => tasks.map(connections, name => send(name, "COMMIT a")))
    expect replies.map(reply => status(reply)).sorted()
      == ["ERR exists order a is already recorded", "OK 1"]
    expect send("desk", "RIGHTS seine").count("-use") == 1
  })
}

// Such a request can be repeated for nothing, so it mustn't take the turn that all writes share.
// One that did would be stuck here, behind a write that's waiting for the disk.
test "a customer's request that records nothing doesn't queue with the writes" {
  with_both_granted(() => {
    send_all("desk", ["EMBARGO ouse de all 2027-01-01..", "DEAL ouse globe uk all 2027-01-01.."])
    send_all("globe", ["WANT us web 2027-03-01", "PICK ouse", "COMMIT a"])
    send_all("herald", ["WANT fr web 2027-03-01", "PICK seine", "COMMIT a", "PICK seine"])
    (preparation, request, expected) = each(
      ("WANT fr web 2026-03-01\nPICK ouse", "COMMIT b", "ERR blocked nothing was recorded"),
      ("WANT de web 2027-03-01\nPICK ouse", "COMMIT b", "ERR blocked nothing was recorded"),
      ("WANT uk web 2027-03-01\nPICK ouse", "COMMIT b", "ERR blocked nothing was recorded"),
      (
        "WANT us web 2027-03-01 exclusive\nPICK ouse",
        "COMMIT b",
        "ERR blocked nothing was recorded",
      ),
      ("PICK ouse", "COMMIT a", "ERR exists order a is already recorded"),
      ("DROP seine", "COMMIT b", "ERR first choose some pictures with PICK"),
      ("PICK ouse", "SEARCH flood", "OK end"),
      ("PICK ouse", "CHECK ouse", "OK cleared"),
      ("PICK ouse", "SELECTION", "OK 2"),
      ("PICK ouse", "ORDER a", "OK 1"),
      ("PICK ouse", "NOTICES", "OK end"),
      ("PICK ouse", "NOTICE seine 6", "OK cleared"),
      (
        "NOTICE seine 6",
        "ACK seine 6",
        "ERR missing use 6 is cleared, so there's nothing to acknowledge",
      ),
    )
    send_all("herald", [preparation])

    set_disk_fault(:slow(20s))
    expect write_bytes("desk", "PICTURE nile fire A fire\n", 1s).bytes().is_empty()
    expect status(send("herald", request)) == expected
  })
}

// This runs many times, each with a different fault inside `simulate`: a crash, a power loss, a
// full disk or a failed sync, at each write and sync in turn.
test "whatever fails, a commit happens whole or not at all, and a retry doesn't repeat it" {
  with_both_granted(() => {
    choices = ["WANT fr web 2027-03-01 exclusive", "PICK seine", "PICK ouse"]
    send_all("herald", choices)
    reply = simulate(() => send("herald", "COMMIT a"))

    sign_in("audit", "desk")
    recorded = send("audit", "RIGHTS seine").count("-use")
    expect send("audit", "RIGHTS ouse").count("-use") == recorded
    if reply.ends_with("OK 2") { expect recorded == 1 }
    if reply.starts_with("ERR") and not reply.starts_with("ERR unsure") { expect recorded == 0 }

    sign_in("retry", "herald")
    send_all("retry", choices)
    _ = send("retry", "COMMIT a")
    restart()
    for picture in ["seine", "ouse"] { expect send("staff", "RIGHTS {picture}").count("-use") == 1 }
  })
}

test "a commit whose reply was lost may be saved after ORDER misses it, and a retry is safe" {
  with_both_granted(() => {
    choices = ["WANT fr web 2027-03-01", "PICK seine"]
    send_all("herald", choices)
    set_disk_fault(:slow(5s))
    expect write_bytes("herald", "COMMIT a\n", 1s).bytes().is_empty()
    scenarios.close("herald")

    sign_in("retry", "herald")
    expect send("retry", "ORDER a") == "ERR missing there's no order a"
    send_all("retry", choices)
    expect send("retry", "COMMIT a") == "ERR exists order a is already recorded"
    expect send("retry", "ORDER a")
      == "* 3 seine fr web 2027-03-01..2027-03-01 shared-use herald a\nOK 1"
  })
}

const march = "2027-03-01..2027-03-31"
const march_exists = "ERR exists order march is already recorded"

test "the picks of a commit that's sent again aren't recorded by the next order" {
  with_both_granted(() => {
    choices = ["WANT fr print {march} exclusive", "PICK seine"]
    send_all("herald", choices + ["COMMIT march"])
    sign_in("retry", "herald")
    send_all("retry", choices)
    expect send("retry", "COMMIT march") == march_exists
    expect send("retry", "SELECTION") == "OK 0"
    expect send("retry", "PICK ouse") == "OK 1"
    expect send("retry", "COMMIT april")
      == "* 4 ouse fr print {march} exclusive-use herald april\nOK 1"
  })
}

test "a commit that's sent again keeps a pick whose use was revoked, or has other terms" {
  with_both_granted(() => {
    send_all("herald", ["WANT europe print {march}", "PICK seine", "PICK ouse", "COMMIT march"])
    send_all("desk", ["REVOKE ouse 4", "EMBARGO seine fr all 2027-03-10"])
    send_all("herald", ["WANT fr,de,uk print {march}", "PICK seine", "PICK ouse"])
    send_all("herald", ["WANT fr,de,uk print {march} exclusive"])
    expect send("herald", "PICK seine") == "OK 3"
    expect status(send("herald", "COMMIT april")) == "ERR blocked nothing was recorded"
    expect status(send("herald", "SELECTION")) == "OK 3"
    expect send("herald", "COMMIT march") == march_exists
    expect send("herald", "SELECTION") == lines([
      "* ouse cleared europe print {march} shared",
      "* seine partial europe print {march} exclusive",
      "OK 2",
    ])
  })
}

// Each spelling is paired with the terms that SELECTION shows for it. Those differ in just one of
// their places, media and days.
const spellings: [(Str, Str)] = [
  ("europe web 2027-03-01", "europe web 2027-03-01..2027-03-01"),
  ("uk,fr,de web,web 2027-03-01..2027-03-01", "europe web 2027-03-01..2027-03-01"),
  ("fr web 2027-03-01", "fr web 2027-03-01..2027-03-01"),
  ("europe web,print 2027-03-01", "europe print,web 2027-03-01..2027-03-01"),
  ("europe web 2027-03-01..2027-03-02", "europe web 2027-03-01..2027-03-02"),
]

// Makes some picks, and adds each that's new to the list, as a picture and its terms.
fn pick_some(edit rng: random.Rng, edit picks: List<Text>) {
  for _ in 0..=rng.below(8) {
    (typed, shown) = spellings[rng.below(spellings.size)]
    picture = if rng.below(2) == 0 { "seine" } else { "ouse" }
    kind = if rng.below(2) == 0 { "shared" } else { "exclusive" }
    send_all("herald", ["WANT {typed} {kind}", "PICK {picture}"])
    _ = picks.push_unique("{picture} {shown} {kind}")
  }
}

fn selection(connection: Str) -> List<Text> {
  send(connection, "SELECTION").lines().filter_map(line => {
    ["*", picture, _, places, media, period, kind] = line.words().list() else return none
    some("{picture} {places} {media} {period} {kind}")
  })
}

test "after any commit, the selection has just the picks that its order doesn't hold" {
  with_both_granted(() => {
    var rng = random.new(each(0..20)), picks = List<Text>()
    var held = Map<Text, Set<Text>>(), uses = List<(Text, Text)>()  // The first use is right 3.
    for _ in 0..12 {
      pick_some(edit rng, edit picks)
      order = "order-{rng.below(4)}"
      if held.has(order) {
        expect send("herald", "COMMIT {order}") == "ERR exists order {order} is already recorded"
      } else {
        expect status(send("herald", "COMMIT {order}")) == "OK {picks.size}"
        held[order] = Set.of(picks)
        for pick in picks { uses.push((order, pick)) }
      }

      picks.retain(pick => not held[order].has(pick))
      expect selection("herald") == picks

      at = rng.below(uses.size)
      (owner, use) = uses[at]
      if held[owner].swap_remove(use) { send_all("desk", ["REVOKE {use.cut(' ').0} {at + 3}"]) }
    }
  })
}

test "a retry leaves none of its order's uses selected, even while the first is being saved" {
  with_both_granted(() => {
    sign_in("retry", "herald")
    connections: [Str] = ["herald", "retry"]
    for name in connections { send_all(name, ["WANT fr web {march}", "PICK seine"]) }

    set_disk_fault(:slow(each(0s, 3s)))
    replies = simulate(only: [], () => tasks.map(connections, name => send(name, "COMMIT march")))
    expect replies.map(reply => status(reply)).sorted() == [march_exists, "OK 1"]
    for name in connections { expect send(name, "SELECTION") == "OK 0" }
  })
}

test "a receipt is sent once it's saved, and doesn't wait for the requests behind it" {
  with_both_granted(() => {
    send_all("herald", ["WANT fr web 2027-03-01", "PICK seine"])
    set_disk_fault(:slow(5s))
    expect send("herald", "COMMIT a\nPICK ouse\nCOMMIT b\nPICK ouse\nCOMMIT c")
      == lines(["* 3 seine fr web 2027-03-01..2027-03-01 shared-use herald a", "OK 1", "OK 1"])
  })
}

test "a deal shuts out other customers until it's revoked, and can't overlap their uses" {
  with_both_granted(() => {
    send_all("globe", ["WANT uk web 2027-03-01..2027-03-10", "PICK seine", "COMMIT a"])
    expect send("desk", "DEAL seine harold europe all 2027-03-10..")
      == "ERR missing there's no customer harold"
    expect send("desk", "DEAL seine herald europe all 2027-03-10..")
      == "* seine in-use uk web 2027-03-10..2027-03-10\nERR blocked nothing was recorded"
    expect send("desk", "DEAL seine herald europe all 2027-03-11..") == "OK 4"
    expect send("desk", "DEAL seine globe world print 2027-01-01..")
      == "* seine exclusive europe print 2027-03-11..\nERR blocked nothing was recorded"

    for customer in ["herald", "globe"] { send_all(customer, ["WANT fr web 2027-04-01"]) }

    expect status(send("herald", "CHECK seine")) == "OK cleared"
    expect send("globe", "CHECK seine")
      == "* seine exclusive fr web 2027-04-01..2027-04-01\nOK blocked"
    send_all("desk", ["REVOKE seine 4"])
    expect status(send("globe", "CHECK seine")) == "OK cleared"
  })
}

test "a deal and another customer's commit that come at once don't both succeed" {
  with_both_granted(() => {
    send_all("globe", ["WANT uk web 2027-03-01", "PICK seine"])
    (deal, commit) = simulate(
      only: [],
      () => tasks.all(
        () => send("desk", "DEAL seine herald europe all 2027-01-01.."),
        () => send("globe", "COMMIT a"),
      ),
    )
    expect [status(deal), status(commit)] is ["OK 3", "ERR blocked nothing was recorded"]
      | ["ERR blocked nothing was recorded", "OK 1"]
  })
}

test "a late embargo stops a commit, and staff hear of the uses that were already recorded" {
  with_both_granted(() => {
    send_all("globe", ["WANT uk web 2027-03-01", "PICK seine", "COMMIT a", "PICK seine"])
    expect send("desk", "EMBARGO seine fr all 2027-01-01..") == "OK 4"
    expect send("desk", "EMBARGO seine europe all 2027-01-01..") == "OK 5 overlaps 1 use"
    expect send("globe", "COMMIT b")
      == "* seine embargo uk web 2027-03-01..2027-03-01\nERR blocked nothing was recorded"
    expect status(send("globe", "ORDER a")) == "OK 1"
  })
}

// ## Pulled uses

const globe_row = "* 3 seine de web 2027-03-01..2027-03-31 exclusive-use globe spring"
const kill = "EMBARGO seine fr all 2027-03-10.."

// Begins with a use of seine by each customer.
fn with_uses(scenario: fn()) {
  with_heralds_use(() => {
    send_all("globe", ["WANT de web 2027-03-01..2027-03-31 exclusive", "PICK seine"])
    expect send("globe", "COMMIT spring") == lines([globe_row, "OK 1"])
    scenario()
  })
}

test "ORDER and RIGHTS call a use pulled while it's embargoed" {
  with_uses(() => {
    expect send("desk", kill) == "OK 4 overlaps 1 use"
    expect send("herald", "ORDER march") == lines(["{herald_row} pulled", "OK 1"])
    expect send("globe", "ORDER spring") == lines([globe_row, "OK 1"])
    expect send("desk", "RIGHTS seine") == lines([
      "* 1 seine europe print,web,social,broadcast,outdoor 2027-01-01.. grant",
      "{herald_row} pulled",
      globe_row,
      "* 4 seine fr print,web,social,broadcast,outdoor 2027-03-10.. embargo",
      "OK end",
    ])

    send_all("desk", ["REVOKE seine 4"])
    expect send("herald", "ORDER march") == lines([herald_row, "OK 1"])
  })
}

test "a use that has lost its grant is pulled, and a deal never is" {
  with_uses(() => {
    send_all("desk", ["DEAL seine globe us web 2027-03-01", "REVOKE seine 1"])
    expect send("desk", "RIGHTS seine") == lines([
      "{herald_row} pulled",
      "{globe_row} pulled",
      "* 4 seine us web 2027-03-01..2027-03-01 deal globe",
      "OK end",
    ])
  })
}

test "NOTICES gives customers their own pulled uses, and staff everyone's" {
  with_uses(() => {
    for user in ["desk", "herald", "globe"] { expect send(user, "NOTICES") == "OK end" }

    send_all("desk", [kill])
    for user in ["desk", "herald"] {
      expect send(user, "NOTICES") == lines(["{herald_row} pulled", "OK end"])
      expect send(user, "NOTICES 2") == "OK end"
    }

    expect send("globe", "NOTICES") == "OK end"
    expect send("herald", "NOTICES x") == "ERR bad a right is named by its number"
  })
}

// Gives herald the uses 5 to 104 of the picture aare, and pulls every use. Returns their rows.
fn pull_many_uses() -> List<Text> {
  send_all("desk", ["PICTURE aare flood The Aare"])
  expect send("desk", "GRANT aare world all 2027-01-01..") == "OK 4"
  first_day = time.Date { year: 2027, month: 4, day: 1 }.day_number()
  days = List.filled_by(100, i => time.Date.from_day_number(first_day + i))
  for day in days { send_all("herald", ["WANT fr web {day}\nPICK aare"]) }

  expect status(send("herald", "COMMIT summer")) == "OK 100"
  for picture in ["seine", "aare"] {
    send_all("desk", ["EMBARGO {picture} world all 2027-01-01.."])
  }

  List.filled_by(
    100,
    i => "* {i + 5} aare fr web {days[i]}..{days[i]} shared-use herald summer pulled",
  )
}

test "notices come in order of number across all pictures, 100 to a page" {
  with_uses(() => {
    aare = pull_many_uses()
    (herald, globe) = ("{herald_row} pulled", "{globe_row} pulled")
    expect send("herald", "NOTICES") == lines([herald] + aare[..99] + ["OK more"])
    expect send("herald", "NOTICES 103") == lines([aare[99], "OK end"])
    expect send("herald", "NOTICES 2") == lines(aare + ["OK end"])
    expect send("desk", "NOTICES") == lines([herald, globe] + aare[..98] + ["OK more"])
    expect send("globe", "NOTICES") == lines([globe, "OK end"])

    // Only the last NOTICE counts.
    send_all("herald", ["NOTICE seine 2", "NOTICE aare 5"])
    expect send("herald", "ACK seine 2") == unseen
    answer("herald")
    expect send("herald", "NOTICES") == lines(aare + ["OK end"])
  })
}

const kill_rows: [Text] = [
  "* seine embargo fr print 2027-03-10..2027-03-31",
  "* seine open fr print 2027-03-01..2027-03-09",
  "* seine open uk print 2027-03-01..2027-03-31",
]

test "NOTICE explains a use on its own terms, to its customer or to staff, and sets no terms" {
  with_uses(() => {
    expect send("herald", "NOTICE seine 2")
      == "* seine open fr,uk print 2027-03-01..2027-03-31\nOK cleared"

    send_all("desk", [kill])
    sign_in("colleague", "herald")
    for connection in ["colleague", "desk"] {
      expect send(connection, "NOTICE seine 2") == lines(kill_rows + ["OK pulled"])
    }

    expect send("colleague", "PICK seine") == no_terms
    expect send("herald", "NOTICE seine") == "ERR bad usage: NOTICE picture number"
  })
}

test "someone else's use is missing, just as a number that isn't a use is" {
  with_uses(() => {
    send_all("desk", [kill, "PICTURE aare flood The Aare", "DEAL seine globe us web 2027-03-01"])
    verb = each("NOTICE", "ACK")
    for id in [2, 1, 4, 5, 99] {
      expect send("globe", "{verb} seine {id}") == "ERR missing seine has no use {id}"
    }

    for picture in ["aare", "nothing"] {
      expect send("globe", "{verb} {picture} 3") == "ERR missing {picture} has no use 3"
    }

    expect send("desk", "NOTICE seine 1") == "ERR missing seine has no use 1"
    send_all("desk", ["REVOKE seine 2"])
    expect send("globe", "{verb} seine 2") == "ERR missing seine has no use 2"
  })
}

test "an ACK follows a NOTICE on the same connection, survives a crash and permits nothing" {
  with_uses(() => {
    send_all("desk", [kill])
    expect send("herald", "ACK seine 2") == unseen
    sign_in("colleague", "herald")
    send_all("colleague", ["NOTICE seine 2"])
    expect send("herald", "ACK seine 2") == unseen
    answer("herald")

    restart()
    for connection in ["staff", "editor"] { expect send(connection, "NOTICES") == "OK end" }

    expect send("editor", "ORDER march") == lines(["{herald_row} acknowledged", "OK 1"])
    expect send("staff", "RIGHTS seine 1")
      .starts_with(lines(["{herald_row} acknowledged", globe_row, ""]))
    expect send("editor", "ACK seine 2") == "OK"
    expect send("editor", "NOTICE seine 2") == lines(kill_rows + ["OK acknowledged"])

    send_all("editor", ["WANT fr print 2027-03-10", "PICK seine"])
    expect status(send("editor", "COMMIT more")) == "ERR blocked nothing was recorded"
    expect status(send("staff", "DEAL seine globe fr print 2027-03-15"))
      == "ERR blocked nothing was recorded"
  })
}

test "an ACK needs a NOTICE that showed all that's barred now, though it may have shown more" {
  with_uses(() => {
    send_all("herald", ["NOTICE seine 2"])
    send_all("desk", [kill])
    expect send("herald", "ACK seine 2") == unseen

    send_all("herald", ["NOTICE seine 2"])
    expect send("desk", "EMBARGO seine uk print 2027-03-31") == "OK 5 overlaps 1 use"
    expect send("herald", "ACK seine 2") == unseen

    send_all("herald", ["NOTICE seine 2"])
    send_all("desk", ["REVOKE seine 5"])
    expect send("herald", "NOTICE seine 99") == "ERR missing seine has no use 99"
    expect send("herald", "ACK seine 2") == "OK"
  })
}

test "staff can't acknowledge a use, and nor can another customer" {
  with_uses(() => {
    send_all("desk", [kill, "NOTICE seine 2"])
    expect send("desk", "ACK seine 2") == "ERR denied that's for customers"
    expect send("globe", "ACK seine 2") == "ERR missing seine has no use 2"
    expect send("herald", "ACK seine two") == "ERR bad a right is named by its number"
    expect send("herald", "NOTICES") == lines(["{herald_row} pulled", "OK end"])
  })
}

test "the notice commands leave the terms, the search and the selection alone" {
  with_uses(() => {
    for n in 10..=30 {
      send_all("desk", ["PICTURE p{n} snow Snow", "GRANT p{n} us all 2027-01-01.."])
    }

    send_all("desk", [kill])
    send_all("herald", ["WANT us web 2027-04-01", "SEARCH snow", "PICK p10", "NOTICES"])
    answer("herald")
    expect send("herald", "NEXT") == "* p30 cleared Snow\nOK end"
    expect send("herald", "SELECTION") == "* p10 cleared us web 2027-04-01..2027-04-01 shared\nOK 1"
  })
}

test "an ACK that can't be saved leaves the use pulled, and a repeat needs no room" {
  with_uses(() => {
    send_all("desk", [kill])
    send_all("herald", ["NOTICE seine 2"])
    set_disk_fault(:full)
    expect send("herald", "ACK seine 2") == "ERR full the server has no room to save it"
    expect send("herald", "NOTICES") == lines(["{herald_row} pulled", "OK end"])

    set_disk_fault(:ok)
    answer("herald")
    set_disk_fault(:full, optional: true)  // Nothing should be written.
    expect send("herald", "ACK seine 2") == "OK"
  })
}

test "whatever fails, an ACK that's confirmed on either of two connections is saved" {
  with_uses(() => {
    send_all("desk", [kill])
    sign_in("colleague", "herald")
    connections: [Str] = ["herald", "colleague"]
    for connection in connections { send_all(connection, ["NOTICE seine 2"]) }

    replies = simulate(() => tasks.map(connections, name => send(name, "ACK seine 2")))
    restart()
    standing = status(send("editor", "NOTICE seine 2"))
    if replies.has("OK") { expect standing == "OK acknowledged" }
    if replies.all(reply => reply.starts_with("ERR") and not reply.starts_with("ERR unsure")) {
      expect standing == "OK pulled"
    }
  })
}

test "each embargo that overlaps a use cancels its acknowledgement, even if no more is barred" {
  with_uses(() => {
    send_all("desk", [kill])
    answer("herald")
    expect send("desk", "EMBARGO seine de all 2027-03-01") == "OK 5 overlaps 1 use"
    expect send("desk", "NOTICES") == lines(["{globe_row} pulled", "OK end"])

    send_all("desk", ["REVOKE seine 4"])
    expect send("herald", "ORDER march") == lines([herald_row, "OK 1"])
    expect send("herald", "NOTICE seine 2")
      == "* seine open fr,uk print 2027-03-01..2027-03-31\nOK cleared"
    expect send("herald", "ACK seine 2").starts_with("ERR missing ")

    pulled = lines(["{herald_row} pulled", "OK end"])
    expect send("desk", kill) == "OK 6 overlaps 1 use"
    expect send("herald", "NOTICES") == pulled
    answer("herald")
    expect send("desk", kill) == "OK 7 overlaps 1 use"
    expect send("herald", "NOTICES") == pulled
    restart()
    expect send("editor", "NOTICES") == pulled
  })
}

test "revoking a grant pulls the uses that no other covers, and revoking a use ends its notice" {
  with_uses(() => {
    expect send("desk", "GRANT seine fr,de all 2027-01-01..") == "OK 4"
    expect send("desk", "GRANT seine uk print 2027-03-01..2027-03-20") == "OK 5"
    expect send("desk", "REVOKE seine 1") == "OK"
    expect send("desk", "NOTICES") == lines(["{herald_row} pulled", "OK end"])
    expect send("herald", "NOTICE seine 2").lines().filter(row => not row.contains(" open "))
      == ["* seine no-grant uk print 2027-03-21..2027-03-31", "OK pulled"]
    answer("herald")

    expect send("desk", "GRANT seine uk print 2027-03-21..") == "OK 6"
    expect send("herald", "ORDER march") == lines([herald_row, "OK 1"])
    send_all("desk", ["REVOKE seine 6"])
    expect send("herald", "ORDER march") == lines(["{herald_row} pulled", "OK 1"])

    if each(false, true) { answer("herald") }
    send_all("desk", ["REVOKE seine 2"])
    expect send("desk", "NOTICES") == "OK end"
    expect send("herald", "NOTICE seine 2") == "ERR missing seine has no use 2"
    expect send("desk", kill) == "OK 7"
  })
}

test "cancelling many acknowledgements survives a crash, and doesn't cancel a later one" {
  with_uses(() => {
    aare = pull_many_uses()
    send_all("desk", ["REVOKE aare 106"])
    for day in 10..30 { send_all("globe", ["WANT us web 2027-04-{day}\nPICK aare"]) }

    send_all("globe", ["COMMIT april"])
    send_all("desk", ["EMBARGO aare world all 2027-01-01.."])
    for id in 107..=126 { send_all("globe", ["NOTICE aare {id}\nACK aare {id}"]) }

    for id in 5..=104 { send_all("herald", ["NOTICE aare {id}\nACK aare {id}"]) }

    answer("herald")
    expect send("herald", "NOTICES") == "OK end"
    send_all("desk", [
      each(
        "REVOKE aare 4",
        "EMBARGO aare world web 2027-01-01..",
        "REDATE aare 127 2027-01-01\nREDATE aare 127 2027-01-01..",
      ),
    ])
    send_all("herald", ["NOTICE aare 5", "ACK aare 5"])
    restart()
    expect send("editor", "NOTICES") == lines(aare[1..] + ["OK end"])
    for id in 107..=126 {
      expect status(send("staff", "NOTICE aare {id}")) == "OK pulled"
    }
  })
}

test "when an ACK comes at once with a change that bars more, the use stays pulled" {
  with_uses(() => {
    send_all("desk", [kill])
    send_all("herald", ["NOTICE seine 2"])
    pull =
      each("EMBARGO seine uk print 2027-03-31", "REVOKE seine 1", "REDATE seine 4 2027-03-09..")
    (pulled, acknowledged) = simulate(
      only: [],
      () => tasks.all(() => send("desk", pull), () => send("herald", "ACK seine 2")),
    )
    expect pulled.starts_with("OK") and (acknowledged == "OK" or acknowledged == unseen)
    expect send("herald", "NOTICES") == lines(["{herald_row} pulled", "OK end"])
  })
}

test "an ACK is judged again in its turn, after an embargo that was still being saved" {
  with_uses(() => {
    send_all("desk", [kill])
    send_all("herald", ["NOTICE seine 2"])
    set_disk_fault(:slow(3s))
    expect write_bytes("desk", "EMBARGO seine uk print 2027-03-31\n", 1s).bytes().is_empty()
    expect send("herald", "ACK seine 2") == unseen
  })
}

// ## Changing an embargo's dates

const one_use = "OK 3 overlaps 1 use"

// Begins with herald's use of seine, and embargo 3, which has pulled it.
fn with_embargo(scenario: fn()) {
  with_heralds_use(() => {
    expect send("desk", "EMBARGO seine fr all 2027-03-10..2027-04-10") == one_use
    scenario()
  })
}

// What RIGHTS lists after herald's use.
fn embargo_listing(period: Str) -> Text {
  "* 3 seine fr print,web,social,broadcast,outdoor {period} embargo\nOK end"
}

fn expect_standing(word: Str) {
  expect send("herald", "ORDER march") == lines(["{herald_row} {word}", "OK 1"])
  expect send("desk", "NOTICES")
    == if word == "pulled" { "{herald_row} pulled\nOK end" } else { "OK end" }
}

test "a redated embargo keeps its number, territories and media, and survives a crash" {
  with_embargo(() => {
    expect send("desk", "REDATE seine 3 2027-03-10..2027-03-20") == one_use
    restart()
    expect send("staff", "RIGHTS seine 2") == embargo_listing("2027-03-10..2027-03-20")
    send_all("editor", ["WANT fr web 2027-03-20..2027-03-21"])
    expect send("editor", "CHECK seine") == lines([
      "* seine embargo fr web 2027-03-20..2027-03-20",
      "* seine open fr web 2027-03-21..2027-03-21",
      "OK partial",
    ])

    expect send("editor", "ORDER march") == lines(["{herald_row} pulled", "OK 1"])
    expect send("staff", "GRANT seine us web 2027-01-01..") == "OK 4"
  })
}

test "an embargo that ends sooner needs no new answer, and a repeated REDATE saves nothing" {
  with_embargo(() => {
    answer("herald")
    expect send("desk", "REDATE seine 3 2027-03-10..2027-03-20") == one_use
    set_disk_fault(:full, optional: true)  // Nothing should be written.
    expect send("desk", "REDATE seine 3 2027-03-10..2027-03-20") == one_use
    expect_standing("acknowledged")
    expect send("herald", "NOTICE seine 2") == lines([
      "* seine embargo fr print 2027-03-10..2027-03-20",
      "* seine open fr print 2027-03-01..2027-03-09",
      "* seine open uk print 2027-03-01..2027-03-31",
      "* seine open fr print 2027-03-21..2027-03-31",
      "OK acknowledged",
    ])
  })
}

test "an embargo that grows only outside a use needs no new answer" {
  with_embargo(() => {
    answer("herald")
    expect send("desk", "REDATE seine 3 2027-03-10..") == one_use
    expect_standing("acknowledged")
    send_all("herald", ["WANT fr web 2030-01-01"])
    expect send("herald", "CHECK seine")
      == "* seine embargo fr web 2030-01-01..2030-01-01\nOK blocked"
  })
}

test "an embargo can be moved off a use and back, until it's revoked" {
  with_embargo(() => {
    expect send("desk", "REDATE seine 3 2027-04-01..") == "OK 3"
    expect send("desk", "NOTICES") == "OK end"
    expect send("herald", "ORDER march") == lines([herald_row, "OK 1"])
    expect send("desk", "REDATE seine 3 2027-03-31") == one_use
    expect_standing("pulled")
    send_all("desk", ["REVOKE seine 3"])
    expect send("desk", "REDATE seine 3 2027-03-31") == "ERR missing seine has no embargo 3"
  })
}

test "REDATE works at the quota of embargoes, and stops a commit of an earlier pick" {
  with_embargo(() => {
    send_all("herald", ["WANT fr web 2027-03-05", "PICK seine"])
    for _ in 0..199 { send_all("desk", ["EMBARGO seine us all 2027-01-01"]) }

    expect send("desk", "EMBARGO seine us all 2027-01-01").starts_with("ERR full ")
    expect send("desk", "REDATE seine 3 2027-03-01..2027-04-10") == one_use
    expect send("herald", "COMMIT late")
      == "* seine embargo fr web 2027-03-05..2027-03-05\nERR blocked nothing was recorded"
  })
}

test "a REDATE that's refused changes nothing" {
  with_embargo(() => {
    expect send("desk", "DEAL seine globe de web 2027-03-01") == "OK 4"
    send_all("desk", ["PICTURE aare flood The Aare"])
    listed = send("desk", "RIGHTS seine")
    for (picture, id) in [
      ("seine", 1),
      ("seine", 2),
      ("seine", 4),
      ("seine", 99),
      ("aare", 3),
      ("nile", 3),
    ] {
      expect send("desk", "REDATE {picture} {id} 2027-05-01")
        == "ERR missing {picture} has no embargo {id}"
    }

    expect send("herald", "REDATE seine 3 2027-05-01") == "ERR denied that's for staff"
    for (arguments, complaint) in [
      ("seine 3", "usage: REDATE picture number period"),
      ("seine three 2027-05-01", "a right is named by its number"),
      ("seine 3 2027-03-20..2027-03-10", "the period ends before it starts"),
      ("seine 3 fr all 2027-05-01", "usage: REDATE picture number period"),
    ] {
      expect send("desk", "REDATE {arguments}") == "ERR bad {complaint}"
    }

    expect send("desk", "RIGHTS seine") == listed
  })
}

test "a REDATE that bars more of a use pulls it again, and its old notice can't be acknowledged" {
  with_embargo(() => {
    send_all("desk", ["REDATE seine 3 2027-03-10..2027-03-20"])
    answer("herald")
    period = each("2027-03-09..2027-03-20", "2027-03-10..2027-03-21", "2027-02-01..", "2027-03-01")
    expect send("desk", "REDATE seine 3 {period}") == one_use
    expect_standing("pulled")
    expect send("herald", "ACK seine 2") == unseen

    answer("herald")
    expect send("desk", "REDATE seine 3 {period}") == one_use
    expect_standing("acknowledged")
  })
}

test "a REDATE onto days that were barred already needs no new answer" {
  with_embargo(() => {
    send_all("desk", [
      each(
        "EMBARGO seine fr print 2027-03-05..2027-03-09",
        "GRANT seine europe all 2027-03-01..2027-03-04\nREVOKE seine 1",
      ),
    ])
    answer("herald")
    expect send("desk", "REDATE seine 3 2027-03-05..") == one_use
    expect_standing("acknowledged")
    expect send("desk", "REDATE seine 3 2027-03-04..") == one_use
    expect_standing("pulled")
  })
}

test "days that are freed and then barred again pull a use again, and its last notice still counts" {
  with_embargo(() => {
    answer("herald")
    send_all("desk", ["REDATE seine 3 {each("2027-03-10..2027-03-20", "2027-04-01")}"])
    expect send("desk", "REDATE seine 3 2027-03-10..2027-04-10") == one_use
    expect_standing("pulled")
    expect send("herald", "ACK seine 2") == "OK"
    expect_standing("acknowledged")
  })
}

test "whatever fails, an embargo has its old period or its new one, along with its notices" {
  with_embargo(() => {
    answer("herald")
    reply = simulate(() => send("desk", "REDATE seine 3 2027-03-05..2027-03-20"))
    restart()
    found = (send("staff", "RIGHTS seine 2"), status(send("editor", "NOTICE seine 2")))
    unchanged = (embargo_listing("2027-03-10..2027-04-10"), "OK acknowledged")
    changed = (embargo_listing("2027-03-05..2027-03-20"), "OK pulled")
    expect found == unchanged or found == changed
    if reply.starts_with("OK") { expect found == changed }
    if reply.starts_with("ERR") and not reply.starts_with("ERR unsure") {
      expect found == unchanged
    }
  })
}

test "a day that's in both periods is never free, whoever asks while the dates are changed" {
  with_embargo(() => {
    sign_in("colleague", "desk")
    for name in ["herald", "globe"] { send_all(name, ["WANT fr web 2027-03-15", "PICK seine"]) }

    requests: [(Str, Str)] = [
      ("desk", "REDATE seine 3 2027-03-01..2027-03-15"),
      ("herald", "COMMIT sneak"),
      ("colleague", "REDATE seine 3 2027-03-15.."),
      ("globe", "CHECK seine"),
    ]
    replies =
      simulate(only: [], () => tasks.map(requests, ((name, line)) => status(send(name, line))))
    expect replies == [one_use, "ERR blocked nothing was recorded", one_use, "OK blocked"]
  })
}

test "a connection closes after 30 idle minutes and no sooner, and its selection goes with it" {
  with_pictures(() => {
    send_all("herald", ["WANT fr web 2027-03-01", "PICK seine"])

    // Each request starts the half hour again.
    wait(30m - 1s)
    expect send("herald", "PICK ouse") == "OK 2"
    wait(30m - 1s)
    expect not write_bytes("herald", "", 100ms).is_closed()
    wait(1s)
    expect write_bytes("herald", "", 100ms).is_closed()

    sign_in("again", "herald")
    expect send("again", "SELECTION") == "OK 0"
  })
}

test "a shutdown doesn't wait for idle clients" {
  with_server(() => {
    since = checkpoint()
    send_sigterm()
    expect since.exit_codes() == [0]
    expect checkpoint().at - since.at < 1_000
  })
}

// ## Answers that are easy to change by accident

test "an order may be named pulled, so a use's standing is the word after its order's name" {
  with_seine_granted(() => {
    row = "* 2 seine fr web 2027-03-01..2027-03-01 shared-use herald pulled"
    send_all("herald", ["WANT fr web 2027-03-01", "PICK seine", "COMMIT pulled"])
    expect send("herald", "ORDER pulled") == lines([row, "OK 1"])
    expect send("herald", "NOTICES") == "OK end"

    send_all("desk", ["EMBARGO seine fr all 2027-03-01"])
    expect send("herald", "NOTICES") == lines(["{row} pulled", "OK end"])
  })
}

test "tags are shown as they're compared, and the 64 bytes apply to that form" {
  with_seine_granted(() => {
    send_all("desk", ["CAPTION seine Straße,STRASSE,Évry The Seine"])
    expect send("desk", "SHOW seine") == "OK strasse,évry The Seine"

    send_all("herald", ["WANT fr web 2027-03-01"])
    expect send("herald", "SEARCH straße,ÉVRY") == "* seine cleared The Seine\nOK end"
    expect send("herald", "SEARCH evry") == "OK end"

    expect send("desk", "CAPTION seine {"İ".repeat(21)} The Seine") == "OK"
    expect send("desk", "CAPTION seine {"İ".repeat(22)} The Seine")
      == "ERR bad a tag is 1 to 64 bytes of printable text"
  })
}

test "a customer whose token is taken away can't answer, so their use stays on staff's list" {
  with_seine_granted(() => {
    send_all("herald", [
      "WANT fr web 2027-03-01..2027-03-02 exclusive",
      "PICK seine",
      "COMMIT march",
    ])
    send_all("desk", ["EMBARGO seine fr all 2027-03-01"])

    send_sigterm()
    start(["CUSTOMER_TOKENS=globe:globe-token-0123456789"])
    expect send("editor", "LOGIN herald-token-0123456789") == "ERR denied that token isn't known"
    sign_in("staff", "desk")
    expect send("staff", "NOTICES")
      == "* 2 seine fr web 2027-03-01..2027-03-02 exclusive-use herald march pulled\nOK end"
    sign_in("rival", "globe")
    send_all("rival", ["WANT fr web 2027-03-02"])
    expect send("rival", "CHECK seine")
      == "* seine exclusive fr web 2027-03-02..2027-03-02\nOK blocked"

    send_all("staff", ["REVOKE seine 2"])
    expect send("staff", "NOTICES") == "OK end"
    expect status(send("rival", "CHECK seine")) == "OK cleared"
  })
}

test "rows are joined within a period, but not across periods that touch" {
  with_seine_granted(() => {
    send_all("desk", [
      "EMBARGO seine fr web 2027-03-01..2027-03-07",
      "EMBARGO seine fr web 2027-03-08..2027-03-14",
      "EMBARGO seine de web 2027-03-01..2027-03-07",
    ])
    send_all("herald", ["WANT fr,de web 2027-03-01..2027-03-14"])
    expect send("herald", "CHECK seine") == lines([
      "* seine embargo fr,de web 2027-03-01..2027-03-07",
      "* seine embargo fr web 2027-03-08..2027-03-14",
      "* seine open de web 2027-03-08..2027-03-14",
      "OK partial",
    ])
  })
}

test "no word of a long line is ignored" {
  with_seine_granted(() => {
    for ending in ["now", "now and for ever"] {
      expect send("desk", "DEAL seine globe fr web 2027-03-01 {ending}")
        == "ERR bad usage: DEAL picture customer territories media period"
    }

    expect send("desk", "RIGHTS seine 1") == "OK end"
    send_all("desk", ["CAPTION seine flood The Seine bursts its banks in   central Paris"])
    expect send("desk", "SHOW seine") == "OK flood The Seine bursts its banks in central Paris"
  })
}

test "a pick matches its order's use after its territory is divided" {
  with_seine_granted(() => {
    send_all("herald", ["WANT fr web 2027-03-01", "PICK seine", "COMMIT march", "PICK seine"])
    send_all("desk", ["DIVIDE fr paris,rest-of-fr"])
    for territories in ["paris", "rest-of-fr,paris"] {
      send_all("herald", ["WANT {territories} web 2027-03-01"])
      expect send("herald", "PICK seine") == "OK 2"
    }

    expect send("herald", "COMMIT march") == march_exists
    expect send("herald", "SELECTION")
      == "* seine cleared paris web 2027-03-01..2027-03-01 shared\nOK 1"
  })
}
