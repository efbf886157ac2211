// Where, how and when: the reach of a right or of a request.
import ./spans { is_in, is_in_any, Span }

pub type Medium = print | web | social | broadcast | outdoor

// Every combination of one of these places, one of these media and one of these days. The atlas
// gives each territory its span of places, and days are counted from 1970.
pub data Scope { places: List<Span>, media: List<Medium>, days: Span }
  where places.size > 0 and media.size > 0

// One place, in one medium, on one day. Claims say what a scope means in terms of these.
pub data Point { place: Int, medium: Medium, day: Int }

pub spec fn Scope.has(self, point: Point) -> Bool {
  is_in_any(point.place, @places) and @media.has(point.medium) and is_in(point.day, @days)
}

pub spec fn covers(scopes: [Scope], point: Point) -> Bool {
  any scope in scopes { scope.has(point) }
}

pub spec fn are_same(first: Scope, second: Scope) -> Bool {
  every point: Point { first.has(point) == second.has(point) }
}

pub spec fn share_a_point(first: Scope, second: Scope) -> Bool {
  any point: Point { first.has(point) and second.has(point) }
}

// No scope is empty, and this is the point that shows it.
pub spec fn Scope.first_point(self) -> Point {
  claim @has(result)

  Point { place: @places[0].start, medium: @media[0], day: @days.start }
}

pub fn Scope.on_days(self, days: Span) -> Scope { Scope { ..self, days } }

// Roughly how much memory it takes, with what it's usually kept in.
pub fn Scope.bytes_held(self) -> Int { 150 + 16 * @places.size }

// Returns what's in both scopes.
pub fn Scope.overlap(self, other: Scope) -> Scope? {
  claim every point: Point {
    (result is some(both) and both.has(point)) == (@has(point) and other.has(point))
  }

  days = try @days.overlap(other.days)
  media = @media.filter(medium => other.media.has(medium))
  if media.is_empty() { return none }
  places = spans.overlaps(@places, other.places)
  if places.is_empty() { return none }
  Scope { places, media, days }
}

pub fn Scope.meets(self, other: Scope) -> Bool {
  claim result == share_a_point(self, other)

  prove every place: Int, medium: Medium {
    point = Point { place, medium, day: max(@days.start, other.days.start) }
    if @days.overlap(other.days) is not none
        and @media.has(medium)
        and other.media.has(medium)
        and is_in_any(place, @places)
        and is_in_any(place, other.places) {
      @has(point) and other.has(point)
    }
  }

  @days.overlap(other.days) is not none
    and @media.any(medium => other.media.has(medium))
    and spans.meet(@places, other.places)
}

// Whether the two have just the same places, media and days, however those are listed.
pub fn Scope.is_same_as(self, other: Scope) -> Bool {
  claim result == are_same(self, other)

  @is_within(other) and other.is_within(self)
}

pub fn Scope.is_within(self, other: Scope) -> Bool {
  claim result == every point: Point {
    if @has(point) { other.has(point) }
  }

  // Each way of not being within has a point that shows it.
  spec first = @first_point()
  prove @has(Point { ..first, day: @days.end - 1 })
  prove every medium in @media { @has(Point { ..first, medium }) }
  prove every place: Int {
    if is_in_any(place, @places) { @has(Point { ..first, place }) }
  }

  other.days.start <= @days.start
    and @days.end <= other.days.end
    and @media.all(medium => other.media.has(medium))
    and @places.all(span => span.is_within(other.places))
}

// A picture's rights may take most of the memory that a request has, so they're lent and not
// copied.
pub fn lend(scopes: [Scope]) -> List<read Scope> {
  claim every point: Point { covers(result, point) == covers(scopes, point) }

  scopes.map(scope => scope)
}

// ## Just where, or just how and when

// Whether it has any of these places.
pub fn Scope.reaches(self, strip: Span) -> Bool { @places.any(span => span.meets(strip)) }

pub spec fn Scope.has_all_of(self, strip: Span) -> Bool {
  every place: Int {
    if is_in(place, strip) { is_in_any(place, @places) }
  }
}

// Whether one of its spans has all of these places.
pub fn Scope.is_across(self, strip: Span) -> Bool {
  @places.any(span => span.start <= strip.start and strip.end <= span.end)
}

// Whether it has this medium on this day, wherever that is.
pub spec fn Scope.has_medium_on(self, medium: Medium, day: Int) -> Bool {
  @media.has(medium) and is_in(day, @days)
}
