// Where, how and when: the reach of a right or of a request.
import ./spans { is_in, is_in_any, Span }

const max_spans_left = 10_000  // in the pieces that `cut_out` leaves

pub type Medium = print | web | social | broadcast | outdoor

// Every combination of one of these places, one of these media and one of these days. The atlas
// gives each territory its span of places, and days are counted from 1970.
pub data Scope { places: List<Span>, media: List<Medium>, days: Span }
  where places.size > 0 and media.size > 0

// One place, in one medium, on one day. Claims say what a scope means in terms of these.
pub data Point { place: Int, medium: Medium, day: Int }

pub spec fn Scope.has(self, point: Point) -> Bool {
  is_in_any(point.place, @places) and @media.has(point.medium) and is_in(point.day, @days)
}

pub spec fn covers(scopes: [Scope], point: Point) -> Bool {
  any scope in scopes { scope.has(point) }
}

pub spec fn are_same(first: Scope, second: Scope) -> Bool {
  every point: Point { first.has(point) == second.has(point) }
}

pub spec fn share_a_point(first: Scope, second: Scope) -> Bool {
  any point: Point { first.has(point) and second.has(point) }
}

// No scope is empty, and this is the point that shows it.
pub spec fn Scope.first_point(self) -> Point {
  claim @has(result)

  Point { place: @places[0].start, medium: @media[0], day: @days.start }
}

pub fn Scope.on_days(self, days: Span) -> Scope { Scope { ..self, days } }

// Roughly how much memory it takes, with what it's usually kept in.
pub fn Scope.bytes_held(self) -> Int { 150 + 16 * @places.size }

// Returns what's in both scopes.
pub fn Scope.overlap(self, other: Scope) -> Scope? {
  claim every point: Point {
    (result is some(both) and both.has(point)) == (@has(point) and other.has(point))
  }

  days = try @days.overlap(other.days)
  media = @media.filter(medium => other.media.has(medium))
  if media.is_empty() { return none }
  places = spans.overlaps(@places, other.places)
  if places.is_empty() { return none }
  Scope { places, media, days }
}

pub fn Scope.meets(self, other: Scope) -> Bool {
  claim result == share_a_point(self, other)

  prove every place: Int, medium: Medium {
    point = Point { place, medium, day: max(@days.start, other.days.start) }
    if @days.overlap(other.days) is not none
        and @media.has(medium)
        and other.media.has(medium)
        and is_in_any(place, @places)
        and is_in_any(place, other.places) {
      @has(point) and other.has(point)
    }
  }

  @days.overlap(other.days) is not none
    and @media.any(medium => other.media.has(medium))
    and spans.meet(@places, other.places)
}

pub fn cut_out(take pieces: List<Scope>, hole: Scope) -> List<Scope> {
  claim every point: Point {
    covers(result, point) == (covers(old pieces, point) and not hole.has(point))
  }

  var left = List<Scope>()
  for piece in take pieces { left.append(piece.without(hole)) }

  left
}

// Whether so many pieces are left that it's quicker to go by territory after all, with `remainder`.
pub fn are_tangled(pieces: [Scope]) -> Bool {
  pieces.sum(piece => piece.places.size) > max_spans_left
}

// Returns what's left of the scope: the days before and after the hole's, then its other media on
// those days, and then its other places in those media.
fn Scope.without(take self, hole: Scope) -> List<Scope> {
  claim every point: Point {
    covers(result, point) == ((old self).has(point) and not hole.has(point))
  }

  days = @days.overlap(hole.days) else return [self]
  media = @media.filter(medium => hole.media.has(medium))
  if media.is_empty() { return [self] }

  var left = @days.without([days]).map(other_days => Scope { ..self, days: other_days })
  other_media = @media.filter(medium => not hole.media.has(medium))
  if not other_media.is_empty() {
    left.push(Scope { places: @places, media: other_media, days })
  }

  other_places = spans.difference(@places, hole.places)
  if not other_places.is_empty() { left.push(Scope { places: other_places, media, days }) }
  left
}

// Whether the two have just the same places, media and days, however those are listed.
pub fn Scope.is_same_as(self, other: Scope) -> Bool {
  claim result == are_same(self, other)

  @is_within(other) and other.is_within(self)
}

pub fn Scope.is_within(self, other: Scope) -> Bool {
  claim result == every point: Point {
    if @has(point) { other.has(point) }
  }

  // Each way of not being within has a point that shows it.
  spec first = @first_point()
  prove @has(Point { ..first, day: @days.end - 1 })
  prove every medium in @media { @has(Point { ..first, medium }) }
  prove every place: Int {
    if is_in_any(place, @places) { @has(Point { ..first, place }) }
  }

  other.days.start <= @days.start
    and @days.end <= other.days.end
    and @media.all(medium => other.media.has(medium))
    and @places.all(span => span.is_within(other.places))
}

// A picture's rights may take most of the memory that a request has, so they're lent and not
// copied.
pub fn lend(scopes: [Scope]) -> List<read Scope> {
  claim every point: Point { covers(result, point) == covers(scopes, point) }

  scopes.map(scope => scope)
}

// One span of places in one medium. A request may hold thousands of these, and each takes a quarter
// of a Scope's memory.
pub data Piece { strip: Span, medium: Medium, days: Span }

pub spec fn Piece.has(self, point: Point) -> Bool {
  is_in(point.place, @strip) and point.medium == @medium and is_in(point.day, @days)
}

pub spec fn hold(pieces: [Piece], point: Point) -> Bool {
  any piece in pieces { piece.has(point) }
}

pub fn Piece.scope(self) -> Scope {
  claim every point: Point { result.has(point) == @has(point) }

  var scope = Scope { places: [@strip], media: [@medium], days: @days }
  scope.places.shrink_to_fit()
  scope
}

// This frees the pieces.
pub fn of(take pieces: List<Piece>) -> List<Scope> {
  claim result.size == old pieces.size
  claim every point: Point { covers(result, point) == hold(old pieces, point) }

  pieces.map(piece => piece.scope())
}

// Returns the parts of `wanted` that are in one of the `allowed` scopes and in none of the
// `blocked` ones. It may stop early once it has more than `limit` of them.
pub fn remainder(
  wanted: Scope,
  allowed: [read Scope],
  blocked: [read Scope],
  limit: Size,
) -> List<Piece> {
  claim every point: Point {
    if hold(result, point) { remains(wanted, allowed, blocked, point) }
  }

  claim every point: Point {
    if result.size <= limit and remains(wanted, allowed, blocked, point) { hold(result, point) }
  }

  allowed_then = at_same_time(allowed, wanted)
  blocked_then = at_same_time(blocked, wanted)
  var found = List<Piece>()
  for strip in wanted.places {
    add_remainder(edit found, wanted, allowed_then, blocked_then, strip, limit)
    if found.size > limit { return found }
  }

  found
}

pub fn has_remainder(wanted: Scope, allowed: [read Scope], blocked: [read Scope]) -> Bool {
  claim result == any point: Point { remains(wanted, allowed, blocked, point) }

  found = remainder(wanted, allowed, blocked, limit: 0)
  prove if found.first() is some(piece) {
    hold(found, Point { place: piece.strip.start, medium: piece.medium, day: piece.days.start })
  }

  not found.is_empty()
}

pub fn cover_all_of(scopes: [read Scope], wanted: Scope) -> Bool {
  claim result == every point: Point {
    if wanted.has(point) { covers(scopes, point) }
  }

  not has_remainder(wanted, allowed: [wanted], blocked: scopes)
}

// Halves the places until no scope begins or ends inside them. Each half looks only at the scopes
// that reach it, so many small territories cost little more than a few large ones.
fn add_remainder(
  edit found: List<Piece>,
  wanted: Scope,
  allowed: [read Scope],
  blocked: [read Scope],
  strip: Span,
  limit: Size,
) {
  proved require wanted.has_all_of(strip)
  claim found.size >= old found.size
  claim every point: Point {
    is_due = is_in(point.place, strip) and remains(wanted, allowed, blocked, point)
    if hold(old found, point) or (is_due and found.size <= limit) {
      hold(found, point)
    } else {
      is_due or not hold(found, point)
    }
  }

  allowed_here = reaching(allowed, strip)
  blocked_here = reaching(blocked, strip)
  (first, second) = halves(strip, allowed_here, blocked_here)
    else return found.append(remainder_in_strip(wanted, allowed_here, blocked_here, strip))

  // allow(may-not-terminate): two cuts halve the span or use up its edges, so this stays shallow
  add_remainder(edit found, wanted, allowed_here, blocked_here, first, limit)
  if found.size > limit { return }

  // allow(may-not-terminate): as above
  add_remainder(edit found, wanted, allowed_here, blocked_here, second, limit)
}

spec fn Scope.has_all_of(self, strip: Span) -> Bool {
  every place: Int {
    if is_in(place, strip) { is_in_any(place, @places) }
  }
}

// Cuts the strip where one of the scopes begins or ends, if any does inside it.
fn halves(strip: Span, allowed: [read Scope], blocked: [read Scope]) -> (Span, Span)? {
  claim match result {
    some((first, second)) =>
      first.start == strip.start and first.end == second.start and second.end == strip.end
    none => are_uniform(allowed, blocked, strip)
  }

  edge = try middle_edge(blocked, strip, middle_edge(allowed, strip, none))
  (Span { start: strip.start, end: edge }, Span { start: edge, end: strip.end })
}

// Returns the scopes that share a day and a medium with `wanted`.
fn at_same_time(scopes: [read Scope], wanted: Scope) -> List<read Scope> {
  from scopes
  claim every point: Point {
    if wanted.has(point) { covers(result, point) == covers(scopes, point) }
  }

  scopes.filter(scope => {
    scope.days.meets(wanted.days) and scope.media.any(medium => wanted.media.has(medium))
  })
}

fn reaching(scopes: [read Scope], strip: Span) -> List<read Scope> {
  claim every scope in result { scope.reaches(strip) }
  claim every point: Point {
    if is_in(point.place, strip) { covers(result, point) == covers(scopes, point) }
  }

  scopes.filter(scope => scope.reaches(strip))
}

fn Scope.reaches(self, strip: Span) -> Bool { @places.any(span => span.meets(strip)) }

pub spec fn remains(wanted: Scope, allowed: [Scope], blocked: [Scope], point: Point) -> Bool {
  wanted.has(point) and covers(allowed, point) and not covers(blocked, point)
}

// Whether each scope has either all of the strip's places or none of them.
spec fn is_uniform(scopes: [Scope], start: Int, end: Int) -> Bool {
  every scope in scopes {
    every span in scope.places { not start < span.start < end and not start < span.end < end }
  }
}

spec fn are_uniform(allowed: [Scope], blocked: [Scope], strip: Span) -> Bool {
  is_uniform(allowed, strip.start, strip.end) and is_uniform(blocked, strip.start, strip.end)
}

// Of `so_far` and the places inside the strip where a scope begins or ends, returns the one that's
// nearest to its middle.
fn middle_edge(scopes: [read Scope], strip: Span, so_far: Int?) -> Int? {
  require if so_far is some(edge) { strip.start < edge < strip.end }
  claim if result is some(edge) { strip.start < edge < strip.end }
  claim if result is none {
    so_far is none and is_uniform(scopes, strip.start, strip.end)
  }

  middle = strip.start + (strip.end - strip.start) / 2
  var best = so_far
  for scope in scopes {
    for span in scope.places {
      if strip.start < span.start < strip.end { best = nearer(middle, span.start, best) }
      if strip.start < span.end < strip.end { best = nearer(middle, span.end, best) }
    }
  }

  best
}

fn nearer(target: Int, first: Int, second: Int?) -> Int {
  if second is some(other) and (other - target).abs() < (first - target).abs() {
    other
  } else {
    first
  }
}

// Within a uniform strip and one medium, only the days are left to work out.
fn remainder_in_strip(
  wanted: Scope,
  allowed: [read Scope],
  blocked: [read Scope],
  strip: Span,
) -> List<Piece> {
  proved require are_uniform(allowed, blocked, strip) and wanted.has_all_of(strip)
  claim every point: Point {
    hold(result, point) == (remains(wanted, allowed, blocked, point) and is_in(point.place, strip))
  }

  var found = List<Piece>()
  for at, medium in wanted.media {
    invariant every point: Point {
      hold(found, point)
        == (remains(wanted, allowed, blocked, point)
          and is_in(point.place, strip)
          and wanted.media[..at].has(point.medium))
    }

    gaps = wanted.days.without(days_in_strip(allowed, strip, medium))
    periods = wanted.days.without(gaps + days_in_strip(blocked, strip, medium))
    found.append(pieces_in_strip(strip, medium, periods))
  }

  found
}

fn pieces_in_strip(strip: Span, medium: Medium, periods: [Span]) -> List<Piece> {
  claim every point: Point {
    hold(result, point)
      == (is_in(point.place, strip) and point.medium == medium and is_in_any(point.day, periods))
  }

  periods.map(days => Piece { strip, medium, days })
}

// Returns the days on which the scopes cover this medium in a uniform strip.
fn days_in_strip(scopes: [read Scope], strip: Span, medium: Medium) -> List<Span> {
  proved require is_uniform(scopes, strip.start, strip.end)
  claim every point: Point {
    if is_in(point.place, strip) and point.medium == medium {
      is_in_any(point.day, result) == covers(scopes, point)
    }
  }

  scopes.filter_map(
    scope => if scope.media.has(medium) and scope.places.any(span => span.has(strip.start)) {
      some(scope.days)
    } else {
      none
    }
  )
}

// ## Many uses at once

pub spec fn has_remains(use: Scope, wanted: Scope, allowed: [Scope], blocked: [Scope]) -> Bool {
  any point: Point { use.has(point) and remains(wanted, allowed, blocked, point) }
}

// Says for each use whether it overlaps what `remainder` would return. That can be millions of
// pieces, so they're never listed, and the uses share one pass over the places.
pub fn meet_remainder(
  uses: [Scope],
  wanted: Scope,
  allowed: [read Scope],
  blocked: [read Scope],
) -> List<Bool> {
  claim result.size == uses.size
  claim every at, use in uses { result[at] == has_remains(use, wanted, allowed, blocked) }

  everyone = List.filled_by(uses.size, at => Int(at))
  var found = List.filled(uses.size, false)
  for done, strip in wanted.places {
    invariant found.size == uses.size and every at, use in uses {
      found[at]
        == any span in wanted.places[..done] { has_remains_in(span, use, wanted, allowed, blocked) }
    }

    mark_in_span(edit found, uses, everyone, wanted, allowed, blocked, strip)
  }

  found
}

spec fn has_remains_in(
  strip: Span,
  use: Scope,
  wanted: Scope,
  allowed: [Scope],
  blocked: [Scope],
) -> Bool {
  any point: Point {
    is_in(point.place, strip) and use.has(point) and remains(wanted, allowed, blocked, point)
  }
}

// Halves the places as `add_remainder` does, for as long as some suspect may overlap what
// remains of them.
fn mark_in_span(
  edit found: List<Bool>,
  uses: [Scope],
  suspects: [Int],
  wanted: Scope,
  allowed: [read Scope],
  blocked: [read Scope],
  strip: Span,
) {
  proved require found.size == uses.size and wanted.has_all_of(strip)
  claim found.size == uses.size
  claim every at, use in uses {
    found[at]
      == ((old found)[at]
        or (suspects.has(at) and has_remains_in(strip, use, wanted, allowed, blocked)))
  }

  here = suspects.filter(at => not found[at] and uses[at].reaches(strip))

  if here.is_empty() { return }

  allowed_here = reaching(allowed, strip)
  blocked_here = reaching(blocked, strip)

  left = may_remain(uses, here, wanted, allowed_here, blocked_here, strip)
  (first, second) = halves(strip, allowed_here, blocked_here) else return mark(edit found, left)

  // Whatever remains of a use is in one half or the other.
  prove every use in uses {
    has_remains_in(strip, use, wanted, allowed_here, blocked_here)
      == (has_remains_in(first, use, wanted, allowed_here, blocked_here)
        or has_remains_in(second, use, wanted, allowed_here, blocked_here))
  }

  // allow(may-not-terminate): two cuts halve the span or use up its edges, so this stays shallow
  mark_in_span(edit found, uses, left, wanted, allowed_here, blocked_here, first)

  // allow(may-not-terminate): as above
  mark_in_span(edit found, uses, left, wanted, allowed_here, blocked_here, second)
}

fn mark(edit found: List<Bool>, positions: [Int]) {
  claim found.size == old found.size
  claim every at in 0..found.size { found[at] == ((old found)[at] or positions.has(at)) }

  for position in positions { found[position] = true }
}

// Returns the suspects that have a medium and a day which is allowed somewhere in the strip, and
// which no scope blocks all across it.
fn may_remain(
  uses: [Scope],
  suspects: [Int],
  wanted: Scope,
  allowed: [read Scope],
  blocked: [read Scope],
  strip: Span,
) -> List<Int> {
  proved require wanted.has_all_of(strip) and every scope in allowed { scope.reaches(strip) }
  claim every at in result { suspects.has(at) }
  claim every at, use in uses {
    if suspects.has(at) and has_remains_in(strip, use, wanted, allowed, blocked) { result.has(at) }
  }

  claim every at, use in uses {
    if result.has(at) and use.reaches(strip) and are_uniform(allowed, blocked, strip) {
      has_remains_in(strip, use, wanted, allowed, blocked)
    }
  }

  open = open_times(wanted, allowed, blocked, strip)
  prove every use in uses {
    if use.reaches(strip) and are_uniform(allowed, blocked, strip) and use.is_at_any(open) {
      has_remains_in(strip, use, wanted, allowed, blocked)
    }
  } by {
    meets_in_strip(use, strip, open)
  }

  suspects.filter(at => uses[at].meets_times(open))
}

// One medium on some days.
type Times { medium: Medium, days: List<Span> }
  claim spans.are_in_order(@days)

spec fn is_at(open: [Times], medium: Medium, day: Int) -> Bool {
  any times in open { times.medium == medium and is_in_any(day, times.days) }
}

spec fn Scope.is_at_any(self, open: [Times]) -> Bool {
  any medium: Medium, day: Int { @has_time(medium, day) and is_at(open, medium, day) }
}

spec fn Scope.has_time(self, medium: Medium, day: Int) -> Bool {
  @media.has(medium) and is_in(day, @days)
}

fn Scope.meets_times(self, open: [Times]) -> Bool {
  claim result == @is_at_any(open)

  open.any(times => @media.has(times.medium) and @days.meets_any(times.days))
}

proof fn meets_in_strip(use: Scope, strip: Span, open: [Times]) {
  require use.reaches(strip) and use.is_at_any(open)
  claim any point: Point {
    is_in(point.place, strip) and use.has(point) and is_at(open, point.medium, point.day)
  }

  if use.places.first_where(span => span.meets(strip)) is some(span) {
    spec place = max(span.start, strip.start)
    prove every medium: Medium, day: Int {
      if use.has_time(medium, day) { use.has(Point { place, medium, day }) }
    }
  }
}

fn open_times(
  wanted: Scope,
  allowed: [read Scope],
  blocked: [read Scope],
  strip: Span,
) -> List<Times> {
  proved require wanted.has_all_of(strip) and every scope in allowed { scope.reaches(strip) }
  claim every point: Point {
    if is_in(point.place, strip) and remains(wanted, allowed, blocked, point) {
      is_at(result, point.medium, point.day)
    }
  }

  claim every point: Point {
    if is_in(point.place, strip)
        and are_uniform(allowed, blocked, strip)
        and is_at(result, point.medium, point.day) {
      remains(wanted, allowed, blocked, point)
    }
  }

  across = blocked.filter(scope => scope.is_across(strip))
  prove every point: Point {
    if is_in(point.place, strip) {
      (if covers(allowed, point) { have_time(allowed, point.medium, point.day) })
        and if have_time(across, point.medium, point.day) { covers(blocked, point) }
    }
  }

  times_left(wanted, allowed, across)
}

fn Scope.is_across(self, strip: Span) -> Bool {
  @places.any(span => span.start <= strip.start and strip.end <= span.end)
}

spec fn have_time(scopes: [Scope], medium: Medium, day: Int) -> Bool {
  any scope in scopes { scope.has_time(medium, day) }
}

// This ignores the scopes' places.
fn times_left(wanted: Scope, allowed: [read Scope], blocked: [read Scope]) -> List<Times> {
  claim every medium: Medium, day: Int {
    is_at(result, medium, day)
      == (wanted.has_time(medium, day)
        and have_time(allowed, medium, day)
        and not have_time(blocked, medium, day))
  }

  wanted.media.map(medium => {
    gaps = wanted.days.without(days_in(allowed, medium))
    Times { medium, days: wanted.days.without(gaps + days_in(blocked, medium)) }
  })
}

fn days_in(scopes: [read Scope], medium: Medium) -> List<Span> {
  claim every day: Int { is_in_any(day, result) == have_time(scopes, medium, day) }

  scopes.filter_map(scope => if scope.media.has(medium) { some(scope.days) } else { none })
}
