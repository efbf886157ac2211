// Signing in, mistaken lines, and how a connection or the server ends.
import server/scenarios { checkpoint, send_sigterm, start, wait, write_bytes }
import /src/main
import ./harness {
  send, send_all, settings, sign_in, with_pictures, with_seine_granted, with_server,
}

with scenarios

test "the server doesn't start with a token that has two roles, or a name that can't be typed" {
  scenarios.run(main.main, autostart: false, settings: settings, () => {
    since = checkpoint()
    start([
      each("STAFF_TOKENS=desk:globe-token-0123456789", "STAFF_TOKENS=Desk:desk-token-0123456789"),
    ])
    expect since.exit_codes() == [2]
  })
}

test "a client that doesn't sign in is turned away, and its later lines aren't run" {
  with_server(() => {
    for (first_line, expected) in [
      ("LOGIN desk-token", "ERR denied that token isn't known\n"),
      ("SHOW p1", "ERR denied begin with: LOGIN token\n"),
    ] {
      reply = write_bytes(first_line, "{first_line}\nPICTURE p1 flood A flood\n", 1s)
      expect reply.bytes() == expected
      expect reply.is_closed()
    }

    expect send("desk", "SHOW p1") == "ERR missing there's no picture p1"
  })
}

test "a customer can't use the staff's commands" {
  with_server(() => {
    for request in [
      "PICTURE p1 flood A flood",
      "CAPTION p1 flood A flood",
      "DIVIDE world a,b",
      "GRANT p1 world all 2027-01-01..",
      "EMBARGO p1 world all 2027-01-01..",
      "REDATE p1 1 2027-01-01..",
      "DEAL p1 herald world all 2027-01-01..",
      "REVOKE p1 1",
      "RIGHTS p1",
    ] {
      expect send("herald", request) == "ERR denied that's for staff"
    }
  })
}

test "a typing mistake keeps the session, and QUIT ends it" {
  with_server(() => {
    expect send("herald", "SHWO p1") == "ERR unknown there's no such command"
    reply = write_bytes("herald", "QUIT\r\n", 1s)
    expect reply.bytes() == "OK bye\n"
    expect reply.is_closed()
  })
}

test "a line that's too long closes the connection" {
  with_server(() => {
    reply = write_bytes("desk", "SHOW {"x".repeat(16_384)}\n", 1s)
    expect reply.bytes() == "ERR bad that line is too long\n"
    expect reply.is_closed()
  })
}

test "no word of a long line is ignored" {
  with_seine_granted(() => {
    for ending in ["now", "now and for ever"] {
      expect send("desk", "DEAL seine globe fr web 2027-03-01 {ending}")
        == "ERR bad usage: DEAL picture customer territories media period"
    }

    expect send("desk", "RIGHTS seine 1") == "OK end"
    send_all("desk", ["CAPTION seine flood The Seine bursts its banks in   central Paris"])
    expect send("desk", "SHOW seine") == "OK flood The Seine bursts its banks in central Paris"
  })
}

test "a connection closes after 30 idle minutes and no sooner, and its selection goes with it" {
  with_pictures(() => {
    send_all("herald", ["WANT fr web 2027-03-01", "PICK seine"])

    // Each request starts the half hour again.
    wait(30m - 1s)
    expect send("herald", "PICK ouse") == "OK 2"
    wait(30m - 1s)
    expect not write_bytes("herald", "", 100ms).is_closed()
    wait(1s)
    expect write_bytes("herald", "", 100ms).is_closed()

    sign_in("again", "herald")
    expect send("again", "SELECTION") == "OK 0"
  })
}

test "a shutdown doesn't wait for idle clients" {
  with_server(() => {
    since = checkpoint()
    send_sigterm()
    expect since.exit_codes() == [0]
    expect checkpoint().at - since.at < 1_000
  })
}
