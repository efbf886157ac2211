// What an editor does before a commit: setting terms, checking, searching and picking.
import server/scenarios
import ./harness {
  lines, no_terms, send, send_all, sign_in, with_pictures, with_seine_granted, with_server,
}

with scenarios

test "CHECK says what's blocked and what remains, in the fewest territories" {
  with_pictures(() => {
    send_all("desk", [
      "GRANT seine fr,de print,web 2027-01-01..",
      "GRANT seine uk print,web 2027-01-01..2027-03-20",
      "EMBARGO seine world web 2027-02-01..2027-03-04",
    ])
    expect send("herald", "CHECK seine") == no_terms
    expect send("desk", "CHECK seine") == "ERR denied that's for customers"

    expect send("herald", "WANT europe print 2027-03-01..2027-03-20")
      == "OK europe print 2027-03-01..2027-03-20 shared"
    expect send("herald", "CHECK seine")
      == "* seine open europe print 2027-03-01..2027-03-20\nOK cleared"
    expect send("herald", "CHECK ouse")
      == "* ouse no-grant europe print 2027-03-01..2027-03-20\nOK blocked"
    expect send("herald", "CHECK nile") == "ERR missing there's no picture nile"

    send_all("herald", ["WANT europe print,web 2027-03-01..2027-03-31"])
    expect send("herald", "CHECK seine") == lines([
      "* seine no-grant uk print,web 2027-03-21..2027-03-31",
      "* seine embargo europe web 2027-03-01..2027-03-04",
      "* seine open uk print 2027-03-01..2027-03-20",
      "* seine open fr,de print 2027-03-01..2027-03-31",
      "* seine open uk web 2027-03-05..2027-03-20",
      "* seine open fr,de web 2027-03-05..2027-03-31",
      "OK partial",
    ])
  })
}

test "rows are joined within a period, but not across periods that touch" {
  with_seine_granted(() => {
    send_all("desk", [
      "EMBARGO seine fr web 2027-03-01..2027-03-07",
      "EMBARGO seine fr web 2027-03-08..2027-03-14",
      "EMBARGO seine de web 2027-03-01..2027-03-07",
    ])
    send_all("herald", ["WANT fr,de web 2027-03-01..2027-03-14"])
    expect send("herald", "CHECK seine") == lines([
      "* seine embargo fr,de web 2027-03-01..2027-03-07",
      "* seine embargo fr web 2027-03-08..2027-03-14",
      "* seine open de web 2027-03-08..2027-03-14",
      "OK partial",
    ])
  })
}

test "a search shows the pictures that have all its tags and are at least partly cleared" {
  with_pictures(() => {
    send_all("desk", [
      "PICTURE p1 flood,paris The Seine in flood",
      "PICTURE p2 flood,york The Ouse in flood",
      "PICTURE p3 flood,paris No rights yet",
      "GRANT p1 europe all 2027-01-01..",
      "GRANT p2 uk all 2027-01-01..",
    ])
    expect send("herald", "SEARCH flood") == no_terms

    send_all("herald", ["WANT fr,uk web 2027-03-01"])
    expect send("herald", "SEARCH flood")
      == lines(["* p1 cleared The Seine in flood", "* p2 partial The Ouse in flood", "OK end"])
    expect send("herald", "SEARCH flood cleared") == "* p1 cleared The Seine in flood\nOK end"
    expect send("herald", "SEARCH York,FLOOD") == "* p2 partial The Ouse in flood\nOK end"
    expect send("herald", "SEARCH york,paris") == "OK end"

    send_all("desk", ["CAPTION p2 river The Ouse"])
    expect send("herald", "SEARCH york") == "OK end"
    expect send("herald", "SEARCH river") == "* p2 partial The Ouse\nOK end"
  })
}

test "each page goes on from the last, with the rights as they are by then" {
  with_server(() => {
    for n in 10..=50 {
      send_all("desk", ["PICTURE p{n} sport Goal", "GRANT p{n} world all 2027-01-01.."])
    }

    send_all("herald", ["WANT world web 2027-03-01"])
    expect send("herald", "SEARCH sport")
      == lines(List.filled_by(20, i => "* p{10 + i} cleared Goal") + ["OK more"])

    send_all("desk", ["EMBARGO p10 world all 2027-01-01..", "EMBARGO p30 world all 2027-01-01.."])
    expect send("herald", "NEXT")
      == lines(List.filled_by(20, i => "* p{31 + i} cleared Goal") + ["OK end"])
    expect send("herald", "NEXT") == "ERR first no SEARCH has pages left"
  })
}

test "the next page is judged by the terms that are wanted by then" {
  with_pictures(() => {
    for n in 10..=32 {
      send_all("desk", ["PICTURE p{n} sport Goal", "GRANT p{n} fr all 2027-01-01.."])
    }

    send_all("desk", [
      "GRANT p10 us all 2027-01-01..",
      "GRANT p31 us all 2027-01-01..",
      "GRANT p32 us,de all 2027-01-01..",
    ])
    send_all("herald", ["WANT fr web 2027-03-01"])
    expect send("herald", "SEARCH sport")
      == lines(List.filled_by(20, i => "* p{10 + i} cleared Goal") + ["OK more"])

    // A search that's refused doesn't take the place of the one that's under way.
    expect send("herald", "SEARCH flood,").starts_with("ERR bad ")

    // By the first terms, p30 to p32 would all be cleared.
    send_all("herald", ["WANT us,de web 2027-03-01"])
    expect send("herald", "NEXT") == lines(["* p31 partial Goal", "* p32 cleared Goal", "OK end"])
  })
}

test "a refused WANT leaves no terms, so the lines that were sent with it license nothing" {
  with_seine_granted(() => {
    usage = "bad usage: WANT territories media period [shared|exclusive]"
    mistakes: List<(List<u8>, Text)> = [
      (concat(["WANT uk web 2027-04-01..2027-04-31"]), "bad a day is a real date, as YYYY-MM-DD"),
      (concat(["WANT uk web 2027-04-02..2027-04-01"]), "bad the period ends before it starts"),
      (concat(["WANT uk web 2027-04-01 sole"]), usage),
      (concat(["want"]), usage),
      (concat(["WANT uk web"]), usage),
      (concat(["WANT mars web 2027-04-01"]), "missing there's no territory mars"),
      (concat(["WANT ", [0xff, 0xfe]]), "bad a request has to be UTF-8"),
    ]

    for (mistake, complaint) in mistakes {
      requests = concat([
        "WANT fr print 2027-03-01..2027-03-31 exclusive\n",
        mistake,
        "\nPICK seine\nCHECK seine\nCOMMIT april",
      ])

      expect send("herald", requests) == lines([
        "OK fr print 2027-03-01..2027-03-31 exclusive",
        "ERR {complaint}",
        no_terms,
        no_terms,
        "ERR first choose some pictures with PICK",
      ])
    }

    expect send("desk", "RIGHTS seine")
      == "* 1 seine europe print,web,social,broadcast,outdoor 2027-01-01.. grant\nOK end"
  })
}

test "earlier picks outlast a refused WANT, and can be reviewed, dropped and committed" {
  with_seine_granted(() => {
    send_all("herald", ["WANT fr print 2027-03-01"])
    expect send("herald", "PICK seine\nPICK ouse") == "OK 1\nOK 2"
    expect send("herald", "WANT uk radio 2027-04-01").starts_with("ERR bad ")
    expect send("herald", "PICK seine") == no_terms
    expect send("herald", "DROP ouse") == "OK 1"
    expect send("herald", "SELECTION")
      == "* seine cleared fr print 2027-03-01..2027-03-01 shared\nOK 1"
    expect send("herald", "COMMIT march")
      == "* 2 seine fr print 2027-03-01..2027-03-01 shared-use herald march\nOK 1"
  })
}

test "a search waits out a refused WANT, and then goes on from the last page shown" {
  with_seine_granted(() => {
    pictures = List.filled_by(21, i => "p{(i + 1).zero_pad(2)}")
    for name in pictures {
      send_all("desk", ["PICTURE {name} snow Snow", "GRANT {name} world all 2027-01-01.."])
    }

    send_all("herald", ["WANT fr print 2027-03-01"])
    expect send("herald", "PICK nothing") == "ERR missing there's no picture nothing"
    expect send("herald", "SEARCH snow")
      == lines(pictures[..20].map(name => "* {name} cleared Snow") + ["OK more"])

    expect send("herald", "WANT mars print 2027-03-01") == "ERR missing there's no territory mars"
    expect send("herald", "NEXT\nSEARCH snow") == lines([no_terms, no_terms])
    send_all("herald", ["WANT us web 2027-03-01"])
    expect send("herald", "NEXT") == "* p21 cleared Snow\nOK end"
  })
}

test "a mistake cancels the terms just when the line's first word is WANT" {
  with_seine_granted(() => {
    cancels = each(true, false)
    starts: List<Text> = if cancels {
      ["WANT", "want", "wAnT", " \tWANT"]
    } else {
      ["WNAT", "WANTED", "WAN", "WANT,", "WANT\u{a0}", "x WANT", "", "PICK", "SEARCH", "GRANT"]
    }

    rests: List<List<u8>> = [
      [],
      concat([" mars web 2027-04-01"]),
      concat(["\tUK web 2027-04-01"]),
      concat(["\r uk web 2027-04-01 shared please"]),
      concat([" {"uk,".repeat(50)}uk web 2027-04-01"]),
      concat([" uk web 2027-04-01", [0]]),
      concat([" uk web 2027-04-01 ", [0xc3]]),
    ]

    cleared = "* seine open fr print 2027-03-01..2027-03-01\nOK cleared"
    for start in starts {
      for rest in rests {
        send_all("herald", ["WANT fr print 2027-03-01"])
        expect send("herald", concat([start, rest])).starts_with("ERR ")
        expect send("herald", "CHECK seine") == if cancels { no_terms } else { cleared }
      }
    }
  })
}

test "each pick keeps its own terms, and a selection belongs to one connection" {
  with_pictures(() => {
    send_all("desk", ["GRANT seine fr all 2027-01-01.."])
    expect send("herald", "PICK seine") == no_terms

    send_all("herald", ["WANT fr web 2027-03-01"])
    expect send("herald", "PICK seine\nPICK seine\nPICK ouse") == "OK 1\nOK 1\nOK 2"
    expect send("herald", "PICK nile") == "ERR missing there's no picture nile"
    send_all("herald", ["WANT europe print 2027-04-01.. exclusive", "PICK seine"])
    expect send("herald", "SELECTION") == lines([
      "* seine cleared fr web 2027-03-01..2027-03-01 shared",
      "* ouse blocked fr web 2027-03-01..2027-03-01 shared",
      "* seine partial europe print 2027-04-01.. exclusive",
      "OK 3",
    ])

    sign_in("colleague", "herald")
    expect send("colleague", "SELECTION") == "OK 0"
    expect send("herald", "DROP seine\nDROP seine") == "OK 1\nERR missing seine isn't selected"
  })
}

test "a selection holds a hundred picks" {
  with_pictures(() => {
    for year in 2001..=2100 { send_all("herald", ["WANT fr web {year}-01-01\nPICK seine"]) }

    expect send("herald", "PICK seine") == "OK 100"
    expect send("herald", "PICK ouse") == "ERR full a selection has at most 100 picks"
  })
}
