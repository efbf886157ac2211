// Where, how and when: the reach of a right or of a request.
import ./spans { is_in, is_in_any, Span }

pub type Medium = print | web | social | broadcast | outdoor

// Every combination of one of these places, one of these media and one of these days. The atlas
// gives each territory its span of places, and days are counted from 1970.
pub data Scope { places: List<Span>, media: List<Medium>, days: Span }
  where places.size > 0 and media.size > 0

// One place, in one medium, on one day. Claims say what a scope means in terms of these.
pub data Point { place: Int, medium: Medium, day: Int }

pub spec fn Scope.has(self, point: Point) -> Bool {
  is_in_any(point.place, @places) and @media.has(point.medium) and is_in(point.day, @days)
}

pub spec fn covers(scopes: [Scope], point: Point) -> Bool {
  any scope in scopes { scope.has(point) }
}

// No scope is empty, and this is the point that shows it.
pub spec fn Scope.first_point(self) -> Point {
  claim @has(result)

  Point { place: @places[0].start, medium: @media[0], day: @days.start }
}

// Returns what's in both scopes.
pub fn Scope.overlap(self, other: Scope) -> Scope? {
  claim every point: Point {
    (result is some(both) and both.has(point)) == (@has(point) and other.has(point))
  }

  days = try @days.overlap(other.days)
  media = @media.filter(medium => other.media.has(medium))
  if media.is_empty() { return none }
  places = spans.overlaps(@places, other.places)
  if places.is_empty() { return none }
  Scope { places, media, days }
}

// Returns the parts of `wanted` that are in one of the `allowed` scopes and in none of the
// `blocked` ones. It may stop early once it has more than `limit` of them.
pub fn remainder(wanted: Scope, allowed: [Scope], blocked: [Scope], limit: Size) -> List<Scope> {
  claim every point: Point {
    if covers(result, point) { remains(wanted, allowed, blocked, point) }
  }

  claim every point: Point {
    if result.size <= limit and remains(wanted, allowed, blocked, point) { covers(result, point) }
  }

  var found = List<Scope>()
  for at, territory in wanted.places {
    invariant every point: Point {
      covers(found, point)
        == (remains(wanted, allowed, blocked, point)
          and is_in_any(point.place, wanted.places[..at]))
    }

    // Sweep across the territory in strips, each of which ends where some scope begins or ends.
    var start = territory.start
    while start < territory.end {
      invariant territory.start <= start <= territory.end
      invariant every point: Point {
        covers(found, point)
          == (remains(wanted, allowed, blocked, point)
            and (is_in_any(point.place, wanted.places[..at])
              or territory.start <= point.place < start))
      }

      end = next_edge(blocked, start, next_edge(allowed, start, territory.end))
      found.append(remainder_in_strip(wanted, allowed, blocked, Span { start, end }))
      if found.size > limit { return found }
      start = end
    }
  }

  found
}

pub spec fn remains(wanted: Scope, allowed: [Scope], blocked: [Scope], point: Point) -> Bool {
  wanted.has(point) and covers(allowed, point) and not covers(blocked, point)
}

// Whether each scope has either all of the strip's places or none of them.
spec fn is_uniform(scopes: [Scope], start: Int, end: Int) -> Bool {
  every scope in scopes {
    every span in scope.places { not start < span.start < end and not start < span.end < end }
  }
}

// Returns the first place after `start` where a scope begins or ends, or else `end`.
fn next_edge(scopes: [Scope], start: Int, end: Int) -> Int {
  require start < end
  claim start < result <= end and is_uniform(scopes, start, result)

  var edge = end
  for i, scope in scopes {
    invariant start < edge <= end and is_uniform(scopes[..i], start, edge)

    spec before = edge
    for j, span in scope.places {
      invariant start < edge <= before
      invariant every earlier in scope.places[..j] {
        not start < earlier.start < edge and not start < earlier.end < edge
      }

      if start < span.start < edge { edge = span.start }
      if start < span.end < edge { edge = span.end }
    }
  }

  edge
}

// Within a uniform strip and one medium, only the days are left to work out.
fn remainder_in_strip(
  wanted: Scope,
  allowed: [Scope],
  blocked: [Scope],
  strip: Span,
) -> List<Scope> {
  proved require is_uniform(allowed, strip.start, strip.end)
    and is_uniform(blocked, strip.start, strip.end)
  proved require every place: Int {
    if is_in(place, strip) { is_in_any(place, wanted.places) }
  }

  claim every point: Point {
    covers(result, point)
      == (remains(wanted, allowed, blocked, point) and is_in(point.place, strip))
  }

  var found = List<Scope>()
  for at, medium in wanted.media {
    invariant every point: Point {
      covers(found, point)
        == (remains(wanted, allowed, blocked, point)
          and is_in(point.place, strip)
          and wanted.media[..at].has(point.medium))
    }

    gaps = wanted.days.without(days_in_strip(allowed, strip, medium))
    periods = wanted.days.without(gaps + days_in_strip(blocked, strip, medium))
    found.append(scopes_in_strip(strip, medium, periods))
  }

  found
}

fn scopes_in_strip(strip: Span, medium: Medium, periods: [Span]) -> List<Scope> {
  claim every point: Point {
    covers(result, point)
      == (is_in(point.place, strip) and point.medium == medium and is_in_any(point.day, periods))
  }

  periods.map(days => Scope { places: [strip], media: [medium], days })
}

// Returns the days on which the scopes cover this medium in a uniform strip.
fn days_in_strip(scopes: [Scope], strip: Span, medium: Medium) -> List<Span> {
  proved require is_uniform(scopes, strip.start, strip.end)
  claim every point: Point {
    if is_in(point.place, strip) and point.medium == medium {
      is_in_any(point.day, result) == covers(scopes, point)
    }
  }

  scopes.filter_map(
    scope => if scope.media.has(medium) and scope.places.any(span => span.has(strip.start)) {
      some(scope.days)
    } else {
      none
    }
  )
}
