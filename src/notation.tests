// Reads a scope and writes it again, or returns what's wrong with it.
fn rewritten(territories: Str, media: Str, period: Str) -> Text {
  var atlas = Atlas()
  atlas.divide("world", ["fr", "de", "us"])
  scope = parse_scope(territories, media, period).resolve(atlas) catch reason {
    return reason.detail
  }

  scope_text(atlas, scope)
}

test "a scope is written in one standard way" {
  expect rewritten("us,fr,us", "web,print,web", "2028-02-29")
    == "fr,us print,web 2028-02-29..2028-02-29"
  expect rewritten("us,de,fr", "all", "0000-01-01..")
    == "world print,web,social,broadcast,outdoor 0000-01-01.."
  expect rewritten("fr", "web", "1969-12-31..9999-12-30") == "fr web 1969-12-31..9999-12-30"
  expect rewritten("fr", "web", "9999-12-31") == "fr web 9999-12-31.."
  expect rewritten("{"fr,".repeat(49)}de", "web", "2027-01-01..") == "fr,de web 2027-01-01.."
}

test "a scope that makes no sense is refused" {
  expect rewritten("mars", "web", "2027-01-01") == "there's no territory mars"
  expect rewritten("fr,", "web", "2027-01-01").starts_with("a name is")
  expect rewritten("{"fr,".repeat(50)}de", "web", "2027-01-01")
    == "a list has at most 50 territories"
  expect rewritten("fr", each("radio", "web,", "all,web"), "2027-01-01")
    .starts_with("the media are")
  expect rewritten("fr", "web", "2027-01-02..2027-01-01") == "the period ends before it starts"
  for period in ["2027-02-29", "..2027-01-01", "2027-01-01...", "10000-01-01", "2027-1-1"] {
    expect rewritten("fr", "web", period) == "a day is a real date, as YYYY-MM-DD"
  }
}
