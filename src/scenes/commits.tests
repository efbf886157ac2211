// Committing a selection, and sending a commit again.
import random
import tasks
import server/scenarios { set_disk_fault, write_bytes }
import ./harness {
  lines, restart, send, send_all, sign_in, status, with_both_granted, with_seine_granted,
}

with scenarios

const march = "2027-03-01..2027-03-31"
const march_exists = "ERR exists order march is already recorded"

// Each spelling is paired with the terms that SELECTION shows for it. Those differ in just one of
// their places, media and days.
const spellings: [(Str, Str)] = [
  ("europe web 2027-03-01", "europe web 2027-03-01..2027-03-01"),
  ("uk,fr,de web,web 2027-03-01..2027-03-01", "europe web 2027-03-01..2027-03-01"),
  ("fr web 2027-03-01", "fr web 2027-03-01..2027-03-01"),
  ("europe web,print 2027-03-01", "europe print,web 2027-03-01..2027-03-01"),
  ("europe web 2027-03-01..2027-03-02", "europe web 2027-03-01..2027-03-02"),
]

// Makes some picks, and adds each that's new to the list, as a picture and its terms.
fn pick_some(edit rng: random.Rng, edit picks: List<Text>) {
  for _ in 0..=rng.below(8) {
    (typed, shown) = spellings[rng.below(spellings.size)]
    picture = if rng.below(2) == 0 { "seine" } else { "ouse" }
    kind = if rng.below(2) == 0 { "shared" } else { "exclusive" }
    send_all("herald", ["WANT {typed} {kind}", "PICK {picture}"])
    _ = picks.push_unique("{picture} {shown} {kind}")
  }
}

fn selection(connection: Str) -> List<Text> {
  send(connection, "SELECTION").lines().filter_map(line => {
    ["*", picture, _, places, media, period, kind] = line.words().list() else return none
    some("{picture} {places} {media} {period} {kind}")
  })
}

// ## Committing

test "a blocked commit says exactly where and when, records nothing and keeps the selection" {
  with_both_granted(() => {
    send_all("globe", [
      "WANT de,us print 2027-03-31..2027-04-30 exclusive",
      "PICK ouse",
      "COMMIT g1",
    ])
    send_all("herald", ["WANT europe all 2027-03-01..2027-03-31", "PICK seine", "PICK ouse"])
    expect send("herald", "COMMIT h1")
      == "* ouse exclusive de print 2027-03-31..2027-03-31\nERR blocked nothing was recorded"
    expect send("herald", "ORDER h1") == "ERR missing there's no order h1"
    expect send("desk", "RIGHTS seine 1") == "OK end"

    send_all("herald", ["DROP ouse", "WANT de print 2027-03-01..2027-03-30 exclusive", "PICK ouse"])
    receipt = lines([
      "* 4 seine europe print,web,social,broadcast,outdoor 2027-03-01..2027-03-31 shared-use herald h1",
      "* 5 ouse de print 2027-03-01..2027-03-30 exclusive-use herald h1",
      "OK 2",
    ])
    expect send("herald", "COMMIT h1") == receipt
    expect send("herald", "ORDER h1") == receipt
    expect send("herald", "SELECTION") == "OK 0"
    expect send("herald", "COMMIT h2") == "ERR first choose some pictures with PICK"
  })
}

test "an order's name is the customer's own, and is never recorded twice" {
  with_both_granted(() => {
    for customer in ["herald", "globe"] {
      expect send(customer, "ORDER monday") == "ERR missing there's no order monday"
      send_all(customer, ["WANT fr web 2027-03-01", "PICK seine", "COMMIT monday", "PICK seine"])
      expect send(customer, "COMMIT monday") == "ERR exists order monday is already recorded"
    }

    send_all("desk", ["REVOKE seine 3"])
    expect send("herald", "ORDER monday") == "OK 0"
    expect send("herald", "COMMIT monday") == "ERR exists order monday is already recorded"
  })
}

test "when two customers commit at once and one wants exclusivity, only one gets anything" {
  with_both_granted(() => {
    send_all("herald", ["WANT europe web 2027-03-01.. exclusive", "PICK seine", "PICK ouse"])
    send_all("globe", ["WANT fr all 2027-02-01..2027-03-01", "PICK ouse", "PICK seine"])
    replies = simulate(
      only: [],
      () => tasks.map(["herald", "globe"], customer => send(customer, "COMMIT a")),
    )
    expect replies.map(reply => status(reply)).sorted()
      == ["ERR blocked nothing was recorded", "OK 2"]
    for picture in ["seine", "ouse"] { expect send("desk", "RIGHTS {picture}").count("-use") == 1 }
  })
}

test "when an order is sent on two connections at once, it's recorded once" {
  with_both_granted(() => {
    sign_in("colleague", "herald")
    connections: [Str] = ["herald", "colleague"]
    for connection in connections {
      send_all(connection, ["WANT fr web 2027-03-01", "PICK seine"])
    }

    replies = simulate(only: [], () => tasks.map(connections, name => send(name, "COMMIT a")))
    expect replies.map(reply => status(reply)).sorted()
      == ["ERR exists order a is already recorded", "OK 1"]
    expect send("desk", "RIGHTS seine").count("-use") == 1
  })
}

// Such a request can be repeated for nothing, so it mustn't take the turn that all writes share.
// One that did would be stuck here, behind a write that's waiting for the disk.
test "a customer's request that records nothing doesn't queue with the writes" {
  with_both_granted(() => {
    send_all("desk", ["EMBARGO ouse de all 2027-01-01..", "DEAL ouse globe uk all 2027-01-01.."])
    send_all("globe", ["WANT us web 2027-03-01", "PICK ouse", "COMMIT a"])
    send_all("herald", ["WANT fr web 2027-03-01", "PICK seine", "COMMIT a", "PICK seine"])
    (preparation, request, expected) = each(
      ("WANT fr web 2026-03-01\nPICK ouse", "COMMIT b", "ERR blocked nothing was recorded"),
      ("WANT de web 2027-03-01\nPICK ouse", "COMMIT b", "ERR blocked nothing was recorded"),
      ("WANT uk web 2027-03-01\nPICK ouse", "COMMIT b", "ERR blocked nothing was recorded"),
      (
        "WANT us web 2027-03-01 exclusive\nPICK ouse",
        "COMMIT b",
        "ERR blocked nothing was recorded",
      ),
      ("PICK ouse", "COMMIT a", "ERR exists order a is already recorded"),
      ("DROP seine", "COMMIT b", "ERR first choose some pictures with PICK"),
      ("PICK ouse", "SEARCH flood", "OK end"),
      ("PICK ouse", "CHECK ouse", "OK cleared"),
      ("PICK ouse", "SELECTION", "OK 2"),
      ("PICK ouse", "ORDER a", "OK 1"),
      ("PICK ouse", "NOTICES", "OK end"),
      ("PICK ouse", "NOTICE seine 6", "OK cleared"),
      (
        "NOTICE seine 6",
        "ACK seine 6",
        "ERR missing use 6 is cleared, so there's nothing to acknowledge",
      ),
    )
    send_all("herald", [preparation])

    set_disk_fault(:slow(20s))
    expect write_bytes("desk", "PICTURE nile fire A fire\n", 1s).bytes().is_empty()
    expect status(send("herald", request)) == expected
  })
}

test "a receipt is sent once it's saved, and doesn't wait for the requests behind it" {
  with_both_granted(() => {
    send_all("herald", ["WANT fr web 2027-03-01", "PICK seine"])
    set_disk_fault(:slow(5s))
    expect send("herald", "COMMIT a\nPICK ouse\nCOMMIT b\nPICK ouse\nCOMMIT c")
      == lines(["* 3 seine fr web 2027-03-01..2027-03-01 shared-use herald a", "OK 1", "OK 1"])
  })
}

// ## Sending it again

// This runs many times, each with a different fault inside `simulate`: a crash, a power loss, a
// full disk or a failed sync, at each write and sync in turn.
test "whatever fails, a commit happens whole or not at all, and a retry doesn't repeat it" {
  with_both_granted(() => {
    choices = ["WANT fr web 2027-03-01 exclusive", "PICK seine", "PICK ouse"]
    send_all("herald", choices)
    reply = simulate(() => send("herald", "COMMIT a"))

    sign_in("audit", "desk")
    recorded = send("audit", "RIGHTS seine").count("-use")
    expect send("audit", "RIGHTS ouse").count("-use") == recorded
    if reply.ends_with("OK 2") { expect recorded == 1 }
    if reply.starts_with("ERR") and not reply.starts_with("ERR unsure") { expect recorded == 0 }

    sign_in("retry", "herald")
    send_all("retry", choices)
    _ = send("retry", "COMMIT a")
    restart()
    for picture in ["seine", "ouse"] { expect send("staff", "RIGHTS {picture}").count("-use") == 1 }
  })
}

test "a commit whose reply was lost may be saved after ORDER misses it, and a retry is safe" {
  with_both_granted(() => {
    choices = ["WANT fr web 2027-03-01", "PICK seine"]
    send_all("herald", choices)
    set_disk_fault(:slow(5s))
    expect write_bytes("herald", "COMMIT a\n", 1s).bytes().is_empty()
    scenarios.close("herald")

    sign_in("retry", "herald")
    expect send("retry", "ORDER a") == "ERR missing there's no order a"
    send_all("retry", choices)
    expect send("retry", "COMMIT a") == "ERR exists order a is already recorded"
    expect send("retry", "ORDER a")
      == "* 3 seine fr web 2027-03-01..2027-03-01 shared-use herald a\nOK 1"
  })
}

test "the picks of a commit that's sent again aren't recorded by the next order" {
  with_both_granted(() => {
    choices = ["WANT fr print {march} exclusive", "PICK seine"]
    send_all("herald", choices + ["COMMIT march"])
    sign_in("retry", "herald")
    send_all("retry", choices)
    expect send("retry", "COMMIT march") == march_exists
    expect send("retry", "SELECTION") == "OK 0"
    expect send("retry", "PICK ouse") == "OK 1"
    expect send("retry", "COMMIT april")
      == "* 4 ouse fr print {march} exclusive-use herald april\nOK 1"
  })
}

test "a commit that's sent again keeps a pick whose use was revoked, or has other terms" {
  with_both_granted(() => {
    send_all("herald", ["WANT europe print {march}", "PICK seine", "PICK ouse", "COMMIT march"])
    send_all("desk", ["REVOKE ouse 4", "EMBARGO seine fr all 2027-03-10"])
    send_all("herald", ["WANT fr,de,uk print {march}", "PICK seine", "PICK ouse"])
    send_all("herald", ["WANT fr,de,uk print {march} exclusive"])
    expect send("herald", "PICK seine") == "OK 3"
    expect status(send("herald", "COMMIT april")) == "ERR blocked nothing was recorded"
    expect status(send("herald", "SELECTION")) == "OK 3"
    expect send("herald", "COMMIT march") == march_exists
    expect send("herald", "SELECTION") == lines([
      "* ouse cleared europe print {march} shared",
      "* seine partial europe print {march} exclusive",
      "OK 2",
    ])
  })
}

test "a pick matches its order's use after its territory is divided" {
  with_seine_granted(() => {
    send_all("herald", ["WANT fr web 2027-03-01", "PICK seine", "COMMIT march", "PICK seine"])
    send_all("desk", ["DIVIDE fr paris,rest-of-fr"])
    for territories in ["paris", "rest-of-fr,paris"] {
      send_all("herald", ["WANT {territories} web 2027-03-01"])
      expect send("herald", "PICK seine") == "OK 2"
    }

    expect send("herald", "COMMIT march") == march_exists
    expect send("herald", "SELECTION")
      == "* seine cleared paris web 2027-03-01..2027-03-01 shared\nOK 1"
  })
}

test "after any commit, the selection has just the picks that its order doesn't hold" {
  with_both_granted(() => {
    var rng = random.new(each(0..20)), picks = List<Text>()
    var held = Map<Text, Set<Text>>(), uses = List<(Text, Text)>()  // The first use is right 3.
    for _ in 0..12 {
      pick_some(edit rng, edit picks)
      order = "order-{rng.below(4)}"
      if held.has(order) {
        expect send("herald", "COMMIT {order}") == "ERR exists order {order} is already recorded"
      } else {
        expect status(send("herald", "COMMIT {order}")) == "OK {picks.size}"
        held[order] = Set.of(picks)
        for pick in picks { uses.push((order, pick)) }
      }

      picks.retain(pick => not held[order].has(pick))
      expect selection("herald") == picks

      at = rng.below(uses.size)
      (owner, use) = uses[at]
      if held[owner].swap_remove(use) { send_all("desk", ["REVOKE {use.cut(' ').0} {at + 3}"]) }
    }
  })
}

test "a retry leaves none of its order's uses selected, even while the first is being saved" {
  with_both_granted(() => {
    sign_in("retry", "herald")
    connections: [Str] = ["herald", "retry"]
    for name in connections { send_all(name, ["WANT fr web {march}", "PICK seine"]) }

    set_disk_fault(:slow(each(0s, 3s)))
    replies = simulate(only: [], () => tasks.map(connections, name => send(name, "COMMIT march")))
    expect replies.map(reply => status(reply)).sorted() == [march_exists, "OK 1"]
    for name in connections { expect send(name, "SELECTION") == "OK 0" }
  })
}
