// Pulled uses, their notices and their acknowledgements.
import tasks
import time
import server/scenarios { send_sigterm, set_disk_fault, start, write_bytes }
import ./harness {
  answer, herald_row, lines, no_terms, restart, send, send_all, sign_in, status, unseen,
  with_heralds_use, with_seine_granted,
}

with scenarios

const globe_row = "* 3 seine de web 2027-03-01..2027-03-31 exclusive-use globe spring"
const kill = "EMBARGO seine fr all 2027-03-10.."

const kill_rows: [Text] = [
  "* seine embargo fr print 2027-03-10..2027-03-31",
  "* seine open fr print 2027-03-01..2027-03-09",
  "* seine open uk print 2027-03-01..2027-03-31",
]

// Begins with a use of seine by each customer.
fn with_uses(scenario: fn()) {
  with_heralds_use(() => {
    send_all("globe", ["WANT de web 2027-03-01..2027-03-31 exclusive", "PICK seine"])
    expect send("globe", "COMMIT spring") == lines([globe_row, "OK 1"])
    scenario()
  })
}

// Gives herald the uses 5 to 104 of the picture aare, and pulls every use. Returns their rows.
fn pull_many_uses() -> List<Text> {
  send_all("desk", ["PICTURE aare flood The Aare"])
  expect send("desk", "GRANT aare world all 2027-01-01..") == "OK 4"
  first_day = time.Date { year: 2027, month: 4, day: 1 }.day_number()
  days = List.filled_by(100, i => time.Date.from_day_number(first_day + i))
  for day in days { send_all("herald", ["WANT fr web {day}\nPICK aare"]) }

  expect status(send("herald", "COMMIT summer")) == "OK 100"
  for picture in ["seine", "aare"] {
    send_all("desk", ["EMBARGO {picture} world all 2027-01-01.."])
  }

  List.filled_by(
    100,
    i => "* {i + 5} aare fr web {days[i]}..{days[i]} shared-use herald summer pulled",
  )
}

// ## Being told

test "ORDER and RIGHTS call a use pulled while it's embargoed" {
  with_uses(() => {
    expect send("desk", kill) == "OK 4 overlaps 1 use"
    expect send("herald", "ORDER march") == lines(["{herald_row} pulled", "OK 1"])
    expect send("globe", "ORDER spring") == lines([globe_row, "OK 1"])
    expect send("desk", "RIGHTS seine") == lines([
      "* 1 seine europe print,web,social,broadcast,outdoor 2027-01-01.. grant",
      "{herald_row} pulled",
      globe_row,
      "* 4 seine fr print,web,social,broadcast,outdoor 2027-03-10.. embargo",
      "OK end",
    ])

    send_all("desk", ["REVOKE seine 4"])
    expect send("herald", "ORDER march") == lines([herald_row, "OK 1"])
  })
}

test "a use that has lost its grant is pulled, and a deal never is" {
  with_uses(() => {
    send_all("desk", ["DEAL seine globe us web 2027-03-01", "REVOKE seine 1"])
    expect send("desk", "RIGHTS seine") == lines([
      "{herald_row} pulled",
      "{globe_row} pulled",
      "* 4 seine us web 2027-03-01..2027-03-01 deal globe",
      "OK end",
    ])
  })
}

test "an order may be named pulled, so a use's standing is the word after its order's name" {
  with_seine_granted(() => {
    row = "* 2 seine fr web 2027-03-01..2027-03-01 shared-use herald pulled"
    send_all("herald", ["WANT fr web 2027-03-01", "PICK seine", "COMMIT pulled"])
    expect send("herald", "ORDER pulled") == lines([row, "OK 1"])
    expect send("herald", "NOTICES") == "OK end"

    send_all("desk", ["EMBARGO seine fr all 2027-03-01"])
    expect send("herald", "NOTICES") == lines(["{row} pulled", "OK end"])
  })
}

test "NOTICES gives customers their own pulled uses, and staff everyone's" {
  with_uses(() => {
    for user in ["desk", "herald", "globe"] { expect send(user, "NOTICES") == "OK end" }

    send_all("desk", [kill])
    for user in ["desk", "herald"] {
      expect send(user, "NOTICES") == lines(["{herald_row} pulled", "OK end"])
      expect send(user, "NOTICES 2") == "OK end"
    }

    expect send("globe", "NOTICES") == "OK end"
    expect send("herald", "NOTICES x") == "ERR bad a right is named by its number"
  })
}

test "notices come in order of number across all pictures, 100 to a page" {
  with_uses(() => {
    aare = pull_many_uses()
    (herald, globe) = ("{herald_row} pulled", "{globe_row} pulled")
    expect send("herald", "NOTICES") == lines([herald] + aare[..99] + ["OK more"])
    expect send("herald", "NOTICES 103") == lines([aare[99], "OK end"])
    expect send("herald", "NOTICES 2") == lines(aare + ["OK end"])
    expect send("desk", "NOTICES") == lines([herald, globe] + aare[..98] + ["OK more"])
    expect send("globe", "NOTICES") == lines([globe, "OK end"])

    // Only the last NOTICE counts.
    send_all("herald", ["NOTICE seine 2", "NOTICE aare 5"])
    expect send("herald", "ACK seine 2") == unseen
    answer("herald")
    expect send("herald", "NOTICES") == lines(aare + ["OK end"])
  })
}

test "NOTICE explains a use on its own terms, to its customer or to staff, and sets no terms" {
  with_uses(() => {
    expect send("herald", "NOTICE seine 2")
      == "* seine open fr,uk print 2027-03-01..2027-03-31\nOK cleared"

    send_all("desk", [kill])
    sign_in("colleague", "herald")
    for connection in ["colleague", "desk"] {
      expect send(connection, "NOTICE seine 2") == lines(kill_rows + ["OK pulled"])
    }

    expect send("colleague", "PICK seine") == no_terms
    expect send("herald", "NOTICE seine") == "ERR bad usage: NOTICE picture number"
  })
}

test "someone else's use is missing, just as a number that isn't a use is" {
  with_uses(() => {
    send_all("desk", [kill, "PICTURE aare flood The Aare", "DEAL seine globe us web 2027-03-01"])
    verb = each("NOTICE", "ACK")
    for id in [2, 1, 4, 5, 99] {
      expect send("globe", "{verb} seine {id}") == "ERR missing seine has no use {id}"
    }

    for picture in ["aare", "nothing"] {
      expect send("globe", "{verb} {picture} 3") == "ERR missing {picture} has no use 3"
    }

    expect send("desk", "NOTICE seine 1") == "ERR missing seine has no use 1"
    send_all("desk", ["REVOKE seine 2"])
    expect send("globe", "{verb} seine 2") == "ERR missing seine has no use 2"
  })
}

test "the notice commands leave the terms, the search and the selection alone" {
  with_uses(() => {
    for n in 10..=30 {
      send_all("desk", ["PICTURE p{n} snow Snow", "GRANT p{n} us all 2027-01-01.."])
    }

    send_all("desk", [kill])
    send_all("herald", ["WANT us web 2027-04-01", "SEARCH snow", "PICK p10", "NOTICES"])
    answer("herald")
    expect send("herald", "NEXT") == "* p30 cleared Snow\nOK end"
    expect send("herald", "SELECTION") == "* p10 cleared us web 2027-04-01..2027-04-01 shared\nOK 1"
  })
}

// ## Acknowledging

test "an ACK follows a NOTICE on the same connection, survives a crash and permits nothing" {
  with_uses(() => {
    send_all("desk", [kill])
    expect send("herald", "ACK seine 2") == unseen
    sign_in("colleague", "herald")
    send_all("colleague", ["NOTICE seine 2"])
    expect send("herald", "ACK seine 2") == unseen
    answer("herald")

    restart()
    for connection in ["staff", "editor"] { expect send(connection, "NOTICES") == "OK end" }

    expect send("editor", "ORDER march") == lines(["{herald_row} acknowledged", "OK 1"])
    expect send("staff", "RIGHTS seine 1")
      .starts_with(lines(["{herald_row} acknowledged", globe_row, ""]))
    expect send("editor", "ACK seine 2") == "OK"
    expect send("editor", "NOTICE seine 2") == lines(kill_rows + ["OK acknowledged"])

    send_all("editor", ["WANT fr print 2027-03-10", "PICK seine"])
    expect status(send("editor", "COMMIT more")) == "ERR blocked nothing was recorded"
    expect status(send("staff", "DEAL seine globe fr print 2027-03-15"))
      == "ERR blocked nothing was recorded"
  })
}

test "an ACK needs a NOTICE that showed all that's barred now, though it may have shown more" {
  with_uses(() => {
    send_all("herald", ["NOTICE seine 2"])
    send_all("desk", [kill])
    expect send("herald", "ACK seine 2") == unseen

    send_all("herald", ["NOTICE seine 2"])
    expect send("desk", "EMBARGO seine uk print 2027-03-31") == "OK 5 overlaps 1 use"
    expect send("herald", "ACK seine 2") == unseen

    send_all("herald", ["NOTICE seine 2"])
    send_all("desk", ["REVOKE seine 5"])
    expect send("herald", "NOTICE seine 99") == "ERR missing seine has no use 99"
    expect send("herald", "ACK seine 2") == "OK"
  })
}

test "staff can't acknowledge a use, and nor can another customer" {
  with_uses(() => {
    send_all("desk", [kill, "NOTICE seine 2"])
    expect send("desk", "ACK seine 2") == "ERR denied that's for customers"
    expect send("globe", "ACK seine 2") == "ERR missing seine has no use 2"
    expect send("herald", "ACK seine two") == "ERR bad a right is named by its number"
    expect send("herald", "NOTICES") == lines(["{herald_row} pulled", "OK end"])
  })
}

test "a customer whose token is taken away can't answer, so their use stays on staff's list" {
  with_seine_granted(() => {
    send_all("herald", [
      "WANT fr web 2027-03-01..2027-03-02 exclusive",
      "PICK seine",
      "COMMIT march",
    ])
    send_all("desk", ["EMBARGO seine fr all 2027-03-01"])

    send_sigterm()
    start(["CUSTOMER_TOKENS=globe:globe-token-0123456789"])
    expect send("editor", "LOGIN herald-token-0123456789") == "ERR denied that token isn't known"
    sign_in("staff", "desk")
    expect send("staff", "NOTICES")
      == "* 2 seine fr web 2027-03-01..2027-03-02 exclusive-use herald march pulled\nOK end"
    sign_in("rival", "globe")
    send_all("rival", ["WANT fr web 2027-03-02"])
    expect send("rival", "CHECK seine")
      == "* seine exclusive fr web 2027-03-02..2027-03-02\nOK blocked"

    send_all("staff", ["REVOKE seine 2"])
    expect send("staff", "NOTICES") == "OK end"
    expect status(send("rival", "CHECK seine")) == "OK cleared"
  })
}

test "an ACK that can't be saved leaves the use pulled, and a repeat needs no room" {
  with_uses(() => {
    send_all("desk", [kill])
    send_all("herald", ["NOTICE seine 2"])
    set_disk_fault(:full)
    expect send("herald", "ACK seine 2") == "ERR full the server has no room to save it"
    expect send("herald", "NOTICES") == lines(["{herald_row} pulled", "OK end"])

    set_disk_fault(:ok)
    answer("herald")
    set_disk_fault(:full, optional: true)  // Nothing should be written.
    expect send("herald", "ACK seine 2") == "OK"
  })
}

test "whatever fails, an ACK that's confirmed on either of two connections is saved" {
  with_uses(() => {
    send_all("desk", [kill])
    sign_in("colleague", "herald")
    connections: [Str] = ["herald", "colleague"]
    for connection in connections { send_all(connection, ["NOTICE seine 2"]) }

    replies = simulate(() => tasks.map(connections, name => send(name, "ACK seine 2")))
    restart()
    standing = status(send("editor", "NOTICE seine 2"))
    if replies.has("OK") { expect standing == "OK acknowledged" }
    if replies.all(reply => reply.starts_with("ERR") and not reply.starts_with("ERR unsure")) {
      expect standing == "OK pulled"
    }
  })
}

// ## Being pulled again

test "each embargo that overlaps a use cancels its acknowledgement, even if no more is barred" {
  with_uses(() => {
    send_all("desk", [kill])
    answer("herald")
    expect send("desk", "EMBARGO seine de all 2027-03-01") == "OK 5 overlaps 1 use"
    expect send("desk", "NOTICES") == lines(["{globe_row} pulled", "OK end"])

    send_all("desk", ["REVOKE seine 4"])
    expect send("herald", "ORDER march") == lines([herald_row, "OK 1"])
    expect send("herald", "NOTICE seine 2")
      == "* seine open fr,uk print 2027-03-01..2027-03-31\nOK cleared"
    expect send("herald", "ACK seine 2").starts_with("ERR missing ")

    pulled = lines(["{herald_row} pulled", "OK end"])
    expect send("desk", kill) == "OK 6 overlaps 1 use"
    expect send("herald", "NOTICES") == pulled
    answer("herald")
    expect send("desk", kill) == "OK 7 overlaps 1 use"
    expect send("herald", "NOTICES") == pulled
    restart()
    expect send("editor", "NOTICES") == pulled
  })
}

test "revoking a grant pulls the uses that no other covers, and revoking a use ends its notice" {
  with_uses(() => {
    expect send("desk", "GRANT seine fr,de all 2027-01-01..") == "OK 4"
    expect send("desk", "GRANT seine uk print 2027-03-01..2027-03-20") == "OK 5"
    expect send("desk", "REVOKE seine 1") == "OK"
    expect send("desk", "NOTICES") == lines(["{herald_row} pulled", "OK end"])
    expect send("herald", "NOTICE seine 2").lines().filter(row => not row.contains(" open "))
      == ["* seine no-grant uk print 2027-03-21..2027-03-31", "OK pulled"]
    answer("herald")

    expect send("desk", "GRANT seine uk print 2027-03-21..") == "OK 6"
    expect send("herald", "ORDER march") == lines([herald_row, "OK 1"])
    send_all("desk", ["REVOKE seine 6"])
    expect send("herald", "ORDER march") == lines(["{herald_row} pulled", "OK 1"])

    if each(false, true) { answer("herald") }
    send_all("desk", ["REVOKE seine 2"])
    expect send("desk", "NOTICES") == "OK end"
    expect send("herald", "NOTICE seine 2") == "ERR missing seine has no use 2"
    expect send("desk", kill) == "OK 7"
  })
}

test "cancelling many acknowledgements survives a crash, and doesn't cancel a later one" {
  with_uses(() => {
    aare = pull_many_uses()
    send_all("desk", ["REVOKE aare 106"])
    for day in 10..30 { send_all("globe", ["WANT us web 2027-04-{day}\nPICK aare"]) }

    send_all("globe", ["COMMIT april"])
    send_all("desk", ["EMBARGO aare world all 2027-01-01.."])
    for id in 107..=126 { send_all("globe", ["NOTICE aare {id}\nACK aare {id}"]) }

    for id in 5..=104 { send_all("herald", ["NOTICE aare {id}\nACK aare {id}"]) }

    answer("herald")
    expect send("herald", "NOTICES") == "OK end"
    send_all("desk", [
      each(
        "REVOKE aare 4",
        "EMBARGO aare world web 2027-01-01..",
        "REDATE aare 127 2027-01-01\nREDATE aare 127 2027-01-01..",
      ),
    ])
    send_all("herald", ["NOTICE aare 5", "ACK aare 5"])
    restart()
    expect send("editor", "NOTICES") == lines(aare[1..] + ["OK end"])
    for id in 107..=126 {
      expect status(send("staff", "NOTICE aare {id}")) == "OK pulled"
    }
  })
}

test "when an ACK comes at once with a change that bars more, the use stays pulled" {
  with_uses(() => {
    send_all("desk", [kill])
    send_all("herald", ["NOTICE seine 2"])
    pull =
      each("EMBARGO seine uk print 2027-03-31", "REVOKE seine 1", "REDATE seine 4 2027-03-09..")
    (pulled, acknowledged) = simulate(
      only: [],
      () => tasks.all(() => send("desk", pull), () => send("herald", "ACK seine 2")),
    )
    expect pulled.starts_with("OK") and (acknowledged == "OK" or acknowledged == unseen)
    expect send("herald", "NOTICES") == lines(["{herald_row} pulled", "OK end"])
  })
}

test "an ACK is judged again in its turn, after an embargo that was still being saved" {
  with_uses(() => {
    send_all("desk", [kill])
    send_all("herald", ["NOTICE seine 2"])
    set_disk_fault(:slow(3s))
    expect write_bytes("desk", "EMBARGO seine uk print 2027-03-31\n", 1s).bytes().is_empty()
    expect send("herald", "ACK seine 2") == unseen
  })
}
