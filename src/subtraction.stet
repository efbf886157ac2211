// Takes scopes away from a scope. There are three ways, and each suits a different question:
// - What's left? Use `remainder`, or `anything_remains` or `cover_all_of` for a yes or a no. Choose
//   these unless you have a reason not to. They go through the places a strip at a time, which
//   bounds the work however tangled the scopes are, but they need all of those in memory.
// - What's left, when that's asked of every use, or there's memory for just one right at a time?
//   Use `cut_out` for each hole. It's much quicker on ordinary rights, but its pieces can multiply,
//   so go back to the first way if they `are_tangled`.
// - Which of many uses overlap what's left? Use `which_overlap_remainder`, which never lists it.
part subtraction/strips, subtraction/many_uses

import ./scopes { covers, Medium, Point, Scope }
import ./spans { is_in, is_in_any, Span }

const max_spans_left = 10_000  // in the pieces that `cut_out` leaves

pub spec fn remains(wanted: Scope, allowed: [Scope], blocked: [Scope], point: Point) -> Bool {
  wanted.has(point) and covers(allowed, point) and not covers(blocked, point)
}

// ## A strip at a time

// One span of places in one medium. A request may hold thousands of these, and each takes a quarter
// of a Scope's memory.
pub data Piece { strip: Span, medium: Medium, days: Span }

pub spec fn Piece.has(self, point: Point) -> Bool {
  is_in(point.place, @strip) and point.medium == @medium and is_in(point.day, @days)
}

pub spec fn any_piece_has(pieces: [Piece], point: Point) -> Bool {
  any piece in pieces { piece.has(point) }
}

pub fn Piece.scope(self) -> Scope {
  claim every point: Point { result.has(point) == @has(point) }

  var scope = Scope { places: [@strip], media: [@medium], days: @days }
  scope.places.shrink_to_fit()
  scope
}

// This frees the pieces.
pub fn into_scopes(take pieces: List<Piece>) -> List<Scope> {
  claim result.size == old pieces.size
  claim every point: Point { covers(result, point) == any_piece_has(old pieces, point) }

  pieces.map(piece => piece.scope())
}

// Returns the parts of `wanted` that are in one of the `allowed` scopes and in none of the
// `blocked` ones. It may stop early once it has more than `limit` of them.
pub fn remainder(
  wanted: Scope,
  allowed: [read Scope],
  blocked: [read Scope],
  limit: Size,
) -> List<Piece> {
  claim every point: Point {
    if any_piece_has(result, point) { remains(wanted, allowed, blocked, point) }
  }

  claim every point: Point {
    if result.size <= limit and remains(wanted, allowed, blocked, point) {
      any_piece_has(result, point)
    }
  }

  allowed_then = at_same_time(allowed, wanted)
  blocked_then = at_same_time(blocked, wanted)
  var found = List<Piece>()
  for strip in wanted.places {
    add_remainder(edit found, wanted, allowed_then, blocked_then, strip, limit)
    if found.size > limit { return found }
  }

  found
}

pub fn anything_remains(wanted: Scope, allowed: [read Scope], blocked: [read Scope]) -> Bool {
  claim result == any point: Point { remains(wanted, allowed, blocked, point) }

  found = remainder(wanted, allowed, blocked, limit: 0)
  prove if found.first() is some(piece) {
    any_piece_has(found, Point {
      place: piece.strip.start,
      medium: piece.medium,
      day: piece.days.start,
    })
  }

  not found.is_empty()
}

pub fn cover_all_of(scopes: [read Scope], wanted: Scope) -> Bool {
  claim result == every point: Point {
    if wanted.has(point) { covers(scopes, point) }
  }

  not anything_remains(wanted, allowed: [wanted], blocked: scopes)
}

// Halves the places until no scope begins or ends inside them. Each half looks only at the scopes
// that reach it, so many small territories cost little more than a few large ones.
fn add_remainder(
  edit found: List<Piece>,
  wanted: Scope,
  allowed: [read Scope],
  blocked: [read Scope],
  strip: Span,
  limit: Size,
) {
  proved require wanted.has_all_of(strip)
  claim found.size >= old found.size
  claim every point: Point {
    is_due = is_in(point.place, strip) and remains(wanted, allowed, blocked, point)
    if any_piece_has(old found, point) or (is_due and found.size <= limit) {
      any_piece_has(found, point)
    } else {
      is_due or not any_piece_has(found, point)
    }
  }

  allowed_here = reaching(allowed, strip)
  blocked_here = reaching(blocked, strip)
  (first, second) = halves(strip, allowed_here, blocked_here)
    else return found.append(remainder_in_strip(wanted, allowed_here, blocked_here, strip))

  // allow(may-not-terminate): two cuts halve the span or use up its edges, so this stays shallow
  add_remainder(edit found, wanted, allowed_here, blocked_here, first, limit)
  if found.size > limit { return }

  // allow(may-not-terminate): as above
  add_remainder(edit found, wanted, allowed_here, blocked_here, second, limit)
}

// Returns the scopes that share a day and a medium with `wanted`.
fn at_same_time(scopes: [read Scope], wanted: Scope) -> List<read Scope> {
  from scopes
  claim every point: Point {
    if wanted.has(point) { covers(result, point) == covers(scopes, point) }
  }

  scopes.filter(scope => {
    scope.days.meets(wanted.days) and scope.media.any(medium => wanted.media.has(medium))
  })
}

// Within a uniform strip and one medium, only the days are left to work out.
fn remainder_in_strip(
  wanted: Scope,
  allowed: [read Scope],
  blocked: [read Scope],
  strip: Span,
) -> List<Piece> {
  proved require are_uniform(allowed, blocked, strip) and wanted.has_all_of(strip)
  proved require every scope in allowed { scope.reaches(strip) }
  proved require every scope in blocked { scope.reaches(strip) }
  claim every point: Point {
    any_piece_has(result, point)
      == (remains(wanted, allowed, blocked, point) and is_in(point.place, strip))
  }

  var found = List<Piece>()
  for at, medium in wanted.media {
    invariant every point: Point {
      any_piece_has(found, point)
        == (remains(wanted, allowed, blocked, point)
          and is_in(point.place, strip)
          and wanted.media[..at].has(point.medium))
    }

    periods = days_left(wanted.days, allowed, blocked, medium)
    found.append(pieces_in_strip(strip, medium, periods))
  }

  found
}

fn pieces_in_strip(strip: Span, medium: Medium, periods: [Span]) -> List<Piece> {
  claim every point: Point {
    any_piece_has(result, point)
      == (is_in(point.place, strip) and point.medium == medium and is_in_any(point.day, periods))
  }

  periods.map(days => Piece { strip, medium, days })
}

// ## A hole at a time

pub fn cut_out(take pieces: List<Scope>, hole: Scope) -> List<Scope> {
  claim every point: Point {
    covers(result, point) == (covers(old pieces, point) and not hole.has(point))
  }

  var left = List<Scope>()
  for piece in take pieces { left.append(around_hole(piece, hole)) }

  left
}

// Whether so many pieces are left that it's quicker to go by territory after all, with `remainder`.
pub fn are_tangled(pieces: [Scope]) -> Bool {
  pieces.sum(piece => piece.places.size) > max_spans_left
}

// Returns what's left of the scope: the days before and after the hole's, then its other media on
// those days, and then its other places in those media.
fn around_hole(take scope: Scope, hole: Scope) -> List<Scope> {
  claim every point: Point {
    covers(result, point) == ((old scope).has(point) and not hole.has(point))
  }

  days = scope.days.overlap(hole.days) else return [scope]
  media = scope.media.filter(medium => hole.media.has(medium))
  if media.is_empty() { return [scope] }

  var left = scope.days.without([days]).map(other_days => Scope { ..scope, days: other_days })
  other_media = scope.media.filter(medium => not hole.media.has(medium))
  if not other_media.is_empty() {
    left.push(Scope { places: scope.places, media: other_media, days })
  }

  other_places = spans.difference(scope.places, hole.places)
  if not other_places.is_empty() { left.push(Scope { places: other_places, media, days }) }
  left
}
