// Pictures, their tags and captions, and territories.
import server/scenarios { set_disk_fault }
import ./harness { restart, send, send_all, with_seine_granted, with_server }

with scenarios

fn expect_caption(connection: Str, caption: Str) {
  for name in ["seine", "nile"] {
    expect send(connection, "SHOW {name}") == "OK flood {caption}"
  }

  send_all(connection, ["WANT fr print 2027-03-01"])
  expect send(connection, "SEARCH flood") == "* seine cleared {caption}\nOK end"
}

test "a picture is added once, can be corrected, and survives a power failure" {
  with_server(() => {
    expect send("desk", "PICTURE p1 Flood,PARIS,flood The Sein in flood") == "OK"
    expect send("desk", "show p1") == "OK flood,paris The Sein in flood"
    expect send("desk", "PICTURE p1 fire A fire") == "ERR exists there's already a picture p1"
    expect send("desk", "CAPTION p1 flood,Évry The Seine in flood") == "OK"
    expect send("desk", "CAPTION p2 fire A fire") == "ERR missing there's no picture p2"

    restart()
    expect send("editor", "SHOW p1") == "OK flood,évry The Seine in flood"
  })
}

test "a caption keeps its direction marks, and they survive a power failure" {
  with_seine_granted(() => {
    caption = "שלום{each("\u{200f}", "\u{200e}", "\u{61c}")} 2027"
    expect send("desk", "CAPTION seine flood {caption}") == "OK"
    expect send("desk", "PICTURE nile flood {caption}") == "OK"
    expect send("desk", "CAPTION seine flood שלום\u{202e} 2027").starts_with("ERR bad a caption")
    expect send("desk", "CAPTION seine flood שלום\u{2067} 2027").starts_with("ERR bad a caption")
    expect send("desk", "CAPTION seine flo\u{200f}od שלום 2027").starts_with("ERR bad a tag")
    expect_caption("herald", caption)

    restart()
    expect_caption("editor", caption)
  })
}

test "tags are shown as they're compared, and the 64 bytes apply to that form" {
  with_seine_granted(() => {
    send_all("desk", ["CAPTION seine Straße,STRASSE,Évry The Seine"])
    expect send("desk", "SHOW seine") == "OK strasse,évry The Seine"

    send_all("herald", ["WANT fr web 2027-03-01"])
    expect send("herald", "SEARCH straße,ÉVRY") == "* seine cleared The Seine\nOK end"
    expect send("herald", "SEARCH evry") == "OK end"

    expect send("desk", "CAPTION seine {"İ".repeat(21)} The Seine") == "OK"
    expect send("desk", "CAPTION seine {"İ".repeat(22)} The Seine")
      == "ERR bad a tag is 1 to 64 bytes of printable text"
  })
}

test "a write that can't be saved isn't visible to later reads" {
  with_server(() => {
    set_disk_fault(:full)
    expect send("desk", "PICTURE p1 flood A flood") == "ERR full the server has no room to save it"
    expect send("desk", "SHOW p1") == "ERR missing there's no picture p1"

    set_disk_fault(:ok)
    expect send("desk", "PICTURE p1 flood A flood") == "OK"
  })
}

test "territories are divided, and a division that's rejected partway changes nothing" {
  with_server(() => {
    expect send("desk", "DIVIDE world europe,us") == "OK"
    expect send("desk", "DIVIDE europe fr,us") == "ERR exists there's already a territory us"
    expect send("desk", "DIVIDE europe fr,de") == "OK"
    expect send("herald", "TERRITORIES") == "* world europe,us\n* europe fr,de\nOK"
  })
}
