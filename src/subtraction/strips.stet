// A strip is a span of places. It's uniform if no scope begins or ends inside it, and then all of
// its places fare alike. Subtraction halves each strip until that's so.
part of subtraction

// Cuts the strip where one of the scopes begins or ends, if any does inside it.
fn halves(strip: Span, allowed: [read Scope], blocked: [read Scope]) -> (Span, Span)? {
  claim match result {
    some((first, second)) =>
      first.start == strip.start and first.end == second.start and second.end == strip.end
    none => are_uniform(allowed, blocked, strip)
  }

  edge = try middle_edge(blocked, strip, middle_edge(allowed, strip, none))
  (Span { start: strip.start, end: edge }, Span { start: edge, end: strip.end })
}

fn reaching(scopes: [read Scope], strip: Span) -> List<read Scope> {
  claim every scope in result { scope.reaches(strip) }
  claim every point: Point {
    if is_in(point.place, strip) { covers(result, point) == covers(scopes, point) }
  }

  scopes.filter(scope => scope.reaches(strip))
}

// Whether each scope has either all of the strip's places or none of them.
spec fn is_uniform(scopes: [Scope], start: Int, end: Int) -> Bool {
  every scope in scopes {
    every span in scope.places { not start < span.start < end and not start < span.end < end }
  }
}

spec fn are_uniform(allowed: [Scope], blocked: [Scope], strip: Span) -> Bool {
  is_uniform(allowed, strip.start, strip.end) and is_uniform(blocked, strip.start, strip.end)
}

// Of `so_far` and the places inside the strip where a scope begins or ends, returns the one that's
// nearest to its middle.
fn middle_edge(scopes: [read Scope], strip: Span, so_far: Int?) -> Int? {
  require if so_far is some(edge) { strip.start < edge < strip.end }
  claim if result is some(edge) { strip.start < edge < strip.end }
  claim if result is none {
    so_far is none and is_uniform(scopes, strip.start, strip.end)
  }

  middle = strip.start + (strip.end - strip.start) / 2
  var best = so_far
  for scope in scopes {
    for span in scope.places {
      if strip.start < span.start < strip.end { best = nearer(middle, span.start, best) }
      if strip.start < span.end < strip.end { best = nearer(middle, span.end, best) }
    }
  }

  best
}

fn nearer(target: Int, first: Int, second: Int?) -> Int {
  if second is some(other) and (other - target).abs() < (first - target).abs() {
    other
  } else {
    first
  }
}

// ## The days that are left

// Returns those of the days on which the medium is allowed and isn't blocked. This ignores the
// scopes' places.
fn days_left(
  days: Span,
  allowed: [read Scope],
  blocked: [read Scope],
  medium: Medium,
) -> List<Span> {
  claim spans.are_in_order(result)
  claim every day: Int {
    is_in_any(day, result)
      == (is_in(day, days)
        and any_has_medium_on(allowed, medium, day)
        and not any_has_medium_on(blocked, medium, day))
  }

  gaps = days.without(days_in(allowed, medium))
  days.without(gaps + days_in(blocked, medium))
}

fn days_in(scopes: [read Scope], medium: Medium) -> List<Span> {
  claim every day: Int {
    is_in_any(day, result) == any_has_medium_on(scopes, medium, day)
  }

  scopes.filter_map(scope => if scope.media.has(medium) { some(scope.days) } else { none })
}

spec fn any_has_medium_on(scopes: [Scope], medium: Medium, day: Int) -> Bool {
  any scope in scopes { scope.has_medium_on(medium, day) }
}
