fn sample() -> Atlas {
  var atlas = Atlas()
  atlas.divide("world", ["europe", "us", "elsewhere"])
  atlas.divide("europe", ["fr", "de", "uk"])
  atlas.divide("uk", ["england", "scotland"])
  atlas
}

fn Atlas.shortest(self, territories: [Name]) -> Text {
  @names_of(@places_of(territories)).join(",")
}

test "places are named by the fewest territories" {
  atlas = sample()
  expect atlas.shortest(["scotland", "fr"]) == "fr,scotland"
  expect atlas.shortest(["scotland", "england"]) == "uk"
  expect atlas.shortest(["fr", "europe", "fr"]) == "europe"
  expect atlas.shortest(["us", "uk", "de"]) == "de,uk,us"
  expect atlas.shortest(["elsewhere", "us", "uk", "de", "fr"]) == "world"
  expect Atlas().shortest(["world"]) == "world"
}

test "dividing a territory doesn't change what its places mean" {
  var atlas = sample()
  places = atlas.places_of(["us"])
  atlas.divide("us", ["east", "west"])
  expect atlas.places_of(["east", "west"]) == places
  expect atlas.names_of(places) == ["us"]
}

test "a division needs a whole territory and new names" {
  var atlas = sample()
  expect atlas.divide("mars", ["a", "b"]) fails Rejection { code: :missing, .. }
  expect atlas.divide("uk", ["a", "b"]) fails Rejection { code: :exists, .. }
  expect atlas.divide("us", ["a"]) fails Rejection { code: :bad, .. }
  expect atlas.divide("us", ["a", each("a", "us", "fr", "world")]) fails Rejection {
    code: :exists,
    ..,
  }
}

test "there's a limit to the number of territories, and to their depth" {
  var wide = Atlas()
  wide.divide("world", List.filled_by(1_997, i => "t{i}"))
  wide.divide("t0", ["a", "b"])
  expect wide.divide("t1", ["c", "d"]) fails Rejection { code: :full, .. }

  var deep = Atlas(), last: Name = "world"
  for level in 0..62 {
    deep.divide(last, ["a{level}", "b{level}"])
    last = "a{level}"
  }

  expect deep.shortest([last]) == "a61"
  expect deep.divide(last, ["c", "d"]) fails Rejection { code: :full, .. }
}
