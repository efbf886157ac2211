// How a scope is written in requests and replies: `fr,de print,web 2027-03-01..2027-03-31`.
import time
import ./atlas { Atlas }
import ./names { Name }
import ./rejection { Rejection }
import ./rights { Proposal }
import ./scopes { Medium, Scope }
import ./spans { is_in_any, Span }

const max_territories = 50

// A period with no last day runs to the end of the calendar.
const end_of_time = time.Date { year: 9999, month: 12, day: 31 }.day_number() + 1

// A scope whose territories haven't been looked up yet.
pub type NamedScope { territories: List<Name>, media: List<Medium>, days: Span }

pub fn parse_scope(territories: Str, media: Str, period: Str) -> NamedScope {
  var listed = List<Name>()
  for word in territories.split(',') {
    name = names.parse_name(word)

    // There may be no memory for thousands.
    if listed.size <= max_territories { listed.push(name) }
  }

  if listed.size > max_territories {
    fail Rejection(:bad, "a list has at most {max_territories} territories")
  }

  NamedScope { territories: listed, media: parse_media(media), days: parse_period(period) }
}

fn parse_media(word: Str) -> List<Medium> {
  if word == "all" { return Medium.all }
  listed = word.split(',').map(name => {
    Medium.from_name(name)
      else fail Rejection(:bad, "the media are {media_text(Medium.all)}, or all")
  })

  Medium.all.filter(medium => listed.has(medium))
}

// Both the first day and the last are included.
pub fn parse_period(word: Str) -> Span {
  (first, last) = word.cut_text("..")
  start = parse_day(first)
  end = match last {
    none => start + 1
    some("") => end_of_time
    some(day) => parse_day(day) + 1
  }

  if end <= start { fail Rejection(:bad, "the period ends before it starts") }
  Span { start, end }
}

fn parse_day(word: Str) -> Int {
  date = time.Date.parse(word) else fail Rejection(:bad, "a day is a real date, as YYYY-MM-DD")
  date.day_number()
}

pub spec fn NamedScope.is_known(self, atlas: Atlas) -> Bool {
  every name in @territories { atlas.knows(name) }
}

// Whether the scope has just these territories' places, in these media and on these days.
pub spec fn NamedScope.means(self, atlas: Atlas, scope: Scope) -> Bool {
  scope.media == @media and scope.days == @days and every place: Int {
    is_in_any(place, scope.places) == atlas.any_has_place(@territories, place)
  }
}

pub fn NamedScope.resolve(self, atlas: Atlas) -> Scope {
  claim succeeds == @is_known(atlas)
  claim if succeeds { @means(atlas, result) }

  Scope { places: atlas.places_of(@territories), media: @media, days: @days }
}

pub fn scope_text(atlas: Atlas, scope: Scope) -> Text {
  "{atlas.names_of(scope.places).join(",")} {media_text(scope.media)} {period_text(scope.days)}"
}

pub fn terms_text(atlas: Atlas, proposal: Proposal) -> Text {
  "{scope_text(atlas, proposal.scope)} {if proposal.is_exclusive { "exclusive" } else { "shared" }}"
}

fn media_text(media: [Medium]) -> Text { media.map(medium => medium.name).join(",") }

fn period_text(days: Span) -> Text {
  first = time.Date.from_day_number(days.start)
  if days.end == end_of_time { return "{first}.." }
  "{first}..{time.Date.from_day_number(days.end - 1)}"
}
