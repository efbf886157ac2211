// These tests run the real main on a simulated network, disk and clock.
import server/scenarios { power_loss, set_disk_fault, start, write_bytes }

with scenarios

fn with_server(scenario: fn()) {
  scenarios.run(main, settings: ["--listen", "127.0.0.1:8090"], scenario)
}

// Sends a request on the named connection, which stays open. Returns the reply, which is empty if
// there wasn't one.
fn send(connection: Str, request: Str) -> Text {
  write_bytes(connection, "{request}\n", 10s).bytes().utf8_lossy().trim_end()
}

test "a picture is added once, can be corrected, and survives a power failure" {
  with_server(() => {
    expect send("desk", "PICTURE p1 Flood,PARIS,flood The Sein in flood") == "OK"
    expect send("desk", "show p1") == "OK flood,paris The Sein in flood"
    expect send("desk", "PICTURE p1 fire A fire") == "ERR exists there's already a picture p1"
    expect send("desk", "CAPTION p1 flood,Évry The Seine in flood") == "OK"
    expect send("desk", "CAPTION p2 fire A fire") == "ERR missing there's no picture p2"

    power_loss()
    start([])
    expect send("later", "SHOW p1") == "OK flood,évry The Seine in flood"
  })
}

test "a write that can't be saved isn't visible to later reads" {
  with_server(() => {
    set_disk_fault(:full)
    expect send("desk", "PICTURE p1 flood A flood") == "ERR full the server has no room to save it"
    expect send("desk", "SHOW p1") == "ERR missing there's no picture p1"

    set_disk_fault(:ok)
    expect send("desk", "PICTURE p1 flood A flood") == "OK"
  })
}

test "a line that's too long closes the connection" {
  with_server(() => {
    reply = write_bytes("desk", "SHOW {"x".repeat(16_384)}\n", 1s)
    expect reply.bytes() == "ERR bad a line has at most 16384 bytes\n"
    expect reply.is_closed()
  })
}
