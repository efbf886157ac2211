// Returns what's wrong with a line, or "" if it parses.
fn complaint(line: [u8]) -> Text {
  _ = parse(line) catch reason { return "{reason.code.name} {reason.detail}" }
  ""
}

test "a malformed request is told why" {
  for (line, expected) in [
    ("", "unknown there's no such command"),
    ("FETCH p1", "unknown there's no such command"),
    ("SHOW", "bad usage: SHOW picture"),
    ("SHOW P1", "bad a name is 1 to 64 of a-z 0-9 - _ ."),
    ("PICTURE p1 flood", "bad usage: PICTURE picture tags caption"),
    ("PICTURE p1 flood,,paris A flood", "bad a tag is 1 to 64 bytes of printable text"),
    ("PICTURE p1 flood A \u{1b}[2J", "bad a caption is 1 to 2000 bytes of printable text"),
  ] {
    expect complaint(line) == expected
  }

  expect complaint([0xff]) == "bad a request has to be UTF-8"
}

test "names, tags and captions may reach their limits, and no further" {
  expect complaint("PICTURE {"n".repeat(64)} {"t,".repeat(49)}{"t".repeat(64)} {"c".repeat(2_000)}")
    == ""
  expect complaint("SHOW {"n".repeat(65)}").starts_with("bad a name")
  expect complaint("PICTURE p1 {"t,".repeat(50)}t c") == "bad a list has at most 50 tags"
  expect complaint("PICTURE p1 {"t".repeat(65)} c").starts_with("bad a tag")
  expect complaint("PICTURE p1 t {"c".repeat(2_001)}").starts_with("bad a caption")
}

test "a direction mark counts toward a caption's bytes, and is refused anywhere in a tag" {
  mark = each("\u{200e}", "\u{200f}", "\u{61c}")
  expect complaint("PICTURE p1 t {mark}{"c".repeat(2_000 - mark.size)}") == ""
  expect complaint("PICTURE p1 t {mark}{"c".repeat(2_001 - mark.size)}")
    .starts_with("bad a caption")
  for tag in ["{mark}t", "t{mark}t", "t{mark}"] {
    expect complaint("PICTURE p1 {tag} c").starts_with("bad a tag")
    expect complaint("SEARCH {tag}").starts_with("bad a tag")
  }
}

test "no arguments make the parser panic, or break its complaint into lines" (
  verb: Verb,
  words: List<Text>,
) {
  expect not complaint("{verb.name} {words.join(" ")}").has('\n')
}
