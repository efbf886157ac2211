// What the scenes in this folder share. A scene runs the real main on a simulated network, disk and
// clock.
import server/scenarios { power_loss, start, write_bytes }
import /src/main

pub const settings: [Str] = [
  "--listen",
  "127.0.0.1:8090",
  "STAFF_TOKENS=desk:desk-token-0123456789",
  "CUSTOMER_TOKENS=herald:herald-token-0123456789,globe:globe-token-0123456789",
]

pub const no_terms = "ERR first say where, how and when with WANT"

// ## Talking to the server

pub fn sign_in(connection: Str, user: Str) {
  role = if user == "desk" { "staff" } else { "customer" }
  expect send(connection, "LOGIN {user}-token-0123456789") == "OK {role} {user}"
}

// Sends a request on the named connection, which stays open. Returns the reply, which is empty if
// there wasn't one.
pub fn send(connection: Str, request: [u8]) -> Text {
  write_bytes(connection, concat([request, "\n"]), 10s).bytes().utf8_lossy().trim_end()
}

pub fn lines(expected: [Text]) -> Text { expected.join("\n") }

pub fn status(reply: Str) -> Text { reply.lines().last() else "" }

// Sends requests that all have to succeed.
pub fn send_all(connection: Str, requests: [Str]) {
  for request in requests { expect status(send(connection, request)).starts_with("OK") }
}

// Restarts the server after a power failure, and signs in as staff and as editor, for herald.
pub fn restart() {
  power_loss()
  start([])
  sign_in("staff", "desk")
  sign_in("editor", "herald")
}

// ## Where a scene begins

// Starts the server, and signs each user in on a connection of the same name.
pub fn with_server(scenario: fn()) {
  scenarios.run(main.main, settings: settings, () => {
    for user in ["desk", "herald", "globe"] { sign_in(user, user) }

    scenario()
  })
}

// Begins with some territories, and the pictures seine and ouse, which have no rights.
pub fn with_pictures(scenario: fn()) {
  with_server(() => {
    send_all("desk", ["DIVIDE world europe,us", "DIVIDE europe fr,de,uk"])
    expect send("desk", "PICTURE seine flood The Seine") == "OK"
    expect send("desk", "PICTURE ouse flood The Ouse") == "OK"
    scenario()
  })
}

// Begins with those, and grant 1, for seine in Europe.
pub fn with_seine_granted(scenario: fn()) {
  with_pictures(() => {
    expect send("desk", "GRANT seine europe all 2027-01-01..") == "OK 1"
    scenario()
  })
}

// Begins with grant 1 for seine and grant 2 for ouse, both for the whole world.
pub fn with_both_granted(scenario: fn()) {
  with_pictures(() => {
    send_all("desk", ["GRANT seine world all 2027-01-01..", "GRANT ouse world all 2027-01-01.."])
    scenario()
  })
}

// ## Herald's use

pub const herald_row = "* 2 seine fr,uk print 2027-03-01..2027-03-31 shared-use herald march"

// Begins with seine granted in Europe, and with that use of it.
pub fn with_heralds_use(scenario: fn()) {
  with_seine_granted(() => {
    send_all("herald", ["WANT fr,uk print 2027-03-01..2027-03-31", "PICK seine"])
    expect send("herald", "COMMIT march") == lines([herald_row, "OK 1"])
    scenario()
  })
}

pub const unseen = "ERR first see all that's barred with NOTICE seine 2"

// Reads the notice of herald's use, and acknowledges it.
pub fn answer(connection: Str) {
  expect status(send(connection, "NOTICE seine 2")) == "OK pulled"
  expect send(connection, "ACK seine 2") == "OK"
}
