// Changing an embargo's dates.
import tasks
import server/scenarios { set_disk_fault }
import ./harness {
  answer, herald_row, lines, restart, send, send_all, sign_in, status, unseen, with_heralds_use,
}

with scenarios

const one_use = "OK 3 overlaps 1 use"

// Begins with herald's use of seine, and embargo 3, which has pulled it.
fn with_embargo(scenario: fn()) {
  with_heralds_use(() => {
    expect send("desk", "EMBARGO seine fr all 2027-03-10..2027-04-10") == one_use
    scenario()
  })
}

// What RIGHTS lists after herald's use.
fn embargo_listing(period: Str) -> Text {
  "* 3 seine fr print,web,social,broadcast,outdoor {period} embargo\nOK end"
}

fn expect_standing(word: Str) {
  expect send("herald", "ORDER march") == lines(["{herald_row} {word}", "OK 1"])
  expect send("desk", "NOTICES")
    == if word == "pulled" { "{herald_row} pulled\nOK end" } else { "OK end" }
}

test "a redated embargo keeps its number, territories and media, and survives a crash" {
  with_embargo(() => {
    expect send("desk", "REDATE seine 3 2027-03-10..2027-03-20") == one_use
    restart()
    expect send("staff", "RIGHTS seine 2") == embargo_listing("2027-03-10..2027-03-20")
    send_all("editor", ["WANT fr web 2027-03-20..2027-03-21"])
    expect send("editor", "CHECK seine") == lines([
      "* seine embargo fr web 2027-03-20..2027-03-20",
      "* seine open fr web 2027-03-21..2027-03-21",
      "OK partial",
    ])

    expect send("editor", "ORDER march") == lines(["{herald_row} pulled", "OK 1"])
    expect send("staff", "GRANT seine us web 2027-01-01..") == "OK 4"
  })
}

test "an embargo that ends sooner needs no new answer, and a repeated REDATE saves nothing" {
  with_embargo(() => {
    answer("herald")
    expect send("desk", "REDATE seine 3 2027-03-10..2027-03-20") == one_use
    set_disk_fault(:full, optional: true)  // Nothing should be written.
    expect send("desk", "REDATE seine 3 2027-03-10..2027-03-20") == one_use
    expect_standing("acknowledged")
    expect send("herald", "NOTICE seine 2") == lines([
      "* seine embargo fr print 2027-03-10..2027-03-20",
      "* seine open fr print 2027-03-01..2027-03-09",
      "* seine open uk print 2027-03-01..2027-03-31",
      "* seine open fr print 2027-03-21..2027-03-31",
      "OK acknowledged",
    ])
  })
}

test "an embargo that grows only outside a use needs no new answer" {
  with_embargo(() => {
    answer("herald")
    expect send("desk", "REDATE seine 3 2027-03-10..") == one_use
    expect_standing("acknowledged")
    send_all("herald", ["WANT fr web 2030-01-01"])
    expect send("herald", "CHECK seine")
      == "* seine embargo fr web 2030-01-01..2030-01-01\nOK blocked"
  })
}

test "an embargo can be moved off a use and back, until it's revoked" {
  with_embargo(() => {
    expect send("desk", "REDATE seine 3 2027-04-01..") == "OK 3"
    expect send("desk", "NOTICES") == "OK end"
    expect send("herald", "ORDER march") == lines([herald_row, "OK 1"])
    expect send("desk", "REDATE seine 3 2027-03-31") == one_use
    expect_standing("pulled")
    send_all("desk", ["REVOKE seine 3"])
    expect send("desk", "REDATE seine 3 2027-03-31") == "ERR missing seine has no embargo 3"
  })
}

test "REDATE works at the quota of embargoes, and stops a commit of an earlier pick" {
  with_embargo(() => {
    send_all("herald", ["WANT fr web 2027-03-05", "PICK seine"])
    for _ in 0..199 { send_all("desk", ["EMBARGO seine us all 2027-01-01"]) }

    expect send("desk", "EMBARGO seine us all 2027-01-01").starts_with("ERR full ")
    expect send("desk", "REDATE seine 3 2027-03-01..2027-04-10") == one_use
    expect send("herald", "COMMIT late")
      == "* seine embargo fr web 2027-03-05..2027-03-05\nERR blocked nothing was recorded"
  })
}

test "a REDATE that's refused changes nothing" {
  with_embargo(() => {
    expect send("desk", "DEAL seine globe de web 2027-03-01") == "OK 4"
    send_all("desk", ["PICTURE aare flood The Aare"])
    listed = send("desk", "RIGHTS seine")
    for (picture, id) in [
      ("seine", 1),
      ("seine", 2),
      ("seine", 4),
      ("seine", 99),
      ("aare", 3),
      ("nile", 3),
    ] {
      expect send("desk", "REDATE {picture} {id} 2027-05-01")
        == "ERR missing {picture} has no embargo {id}"
    }

    expect send("herald", "REDATE seine 3 2027-05-01") == "ERR denied that's for staff"
    for (arguments, complaint) in [
      ("seine 3", "usage: REDATE picture number period"),
      ("seine three 2027-05-01", "a right is named by its number"),
      ("seine 3 2027-03-20..2027-03-10", "the period ends before it starts"),
      ("seine 3 fr all 2027-05-01", "usage: REDATE picture number period"),
    ] {
      expect send("desk", "REDATE {arguments}") == "ERR bad {complaint}"
    }

    expect send("desk", "RIGHTS seine") == listed
  })
}

test "a REDATE that bars more of a use pulls it again, and its old notice can't be acknowledged" {
  with_embargo(() => {
    send_all("desk", ["REDATE seine 3 2027-03-10..2027-03-20"])
    answer("herald")
    period = each("2027-03-09..2027-03-20", "2027-03-10..2027-03-21", "2027-02-01..", "2027-03-01")
    expect send("desk", "REDATE seine 3 {period}") == one_use
    expect_standing("pulled")
    expect send("herald", "ACK seine 2") == unseen

    answer("herald")
    expect send("desk", "REDATE seine 3 {period}") == one_use
    expect_standing("acknowledged")
  })
}

test "a REDATE onto days that were barred already needs no new answer" {
  with_embargo(() => {
    send_all("desk", [
      each(
        "EMBARGO seine fr print 2027-03-05..2027-03-09",
        "GRANT seine europe all 2027-03-01..2027-03-04\nREVOKE seine 1",
      ),
    ])
    answer("herald")
    expect send("desk", "REDATE seine 3 2027-03-05..") == one_use
    expect_standing("acknowledged")
    expect send("desk", "REDATE seine 3 2027-03-04..") == one_use
    expect_standing("pulled")
  })
}

test "days that are freed and then barred again pull a use again, and its last notice still counts" {
  with_embargo(() => {
    answer("herald")
    send_all("desk", ["REDATE seine 3 {each("2027-03-10..2027-03-20", "2027-04-01")}"])
    expect send("desk", "REDATE seine 3 2027-03-10..2027-04-10") == one_use
    expect_standing("pulled")
    expect send("herald", "ACK seine 2") == "OK"
    expect_standing("acknowledged")
  })
}

test "whatever fails, an embargo has its old period or its new one, along with its notices" {
  with_embargo(() => {
    answer("herald")
    reply = simulate(() => send("desk", "REDATE seine 3 2027-03-05..2027-03-20"))
    restart()
    found = (send("staff", "RIGHTS seine 2"), status(send("editor", "NOTICE seine 2")))
    unchanged = (embargo_listing("2027-03-10..2027-04-10"), "OK acknowledged")
    changed = (embargo_listing("2027-03-05..2027-03-20"), "OK pulled")
    expect found == unchanged or found == changed
    if reply.starts_with("OK") { expect found == changed }
    if reply.starts_with("ERR") and not reply.starts_with("ERR unsure") {
      expect found == unchanged
    }
  })
}

test "a day that's in both periods is never free, whoever asks while the dates are changed" {
  with_embargo(() => {
    sign_in("colleague", "desk")
    for name in ["herald", "globe"] { send_all(name, ["WANT fr web 2027-03-15", "PICK seine"]) }

    requests: [(Str, Str)] = [
      ("desk", "REDATE seine 3 2027-03-01..2027-03-15"),
      ("herald", "COMMIT sneak"),
      ("colleague", "REDATE seine 3 2027-03-15.."),
      ("globe", "CHECK seine"),
    ]
    replies =
      simulate(only: [], () => tasks.map(requests, ((name, line)) => status(send(name, line))))
    expect replies == [one_use, "ERR blocked nothing was recorded", one_use, "OK blocked"]
  })
}
