// Judges many uses against one remainder, as a REDATE has to.
part of subtraction

pub spec fn overlaps_remainder(
  use: Scope,
  wanted: Scope,
  allowed: [Scope],
  blocked: [Scope],
) -> Bool {
  any point: Point { use.has(point) and remains(wanted, allowed, blocked, point) }
}

// Says for each use whether it overlaps what `remainder` would return. That can be millions of
// pieces, so they're never listed, and the uses share one pass over the places.
pub fn which_overlap_remainder(
  uses: [Scope],
  wanted: Scope,
  allowed: [read Scope],
  blocked: [read Scope],
) -> List<Bool> {
  claim result.size == uses.size
  claim every at, use in uses {
    result[at] == overlaps_remainder(use, wanted, allowed, blocked)
  }

  everyone = List.filled_by(uses.size, at => Int(at))
  var found = List.filled(uses.size, false)
  for done, strip in wanted.places {
    invariant found.size == uses.size and every at, use in uses {
      found[at] == any span in wanted.places[..done] {
        overlaps_remainder_in(span, use, wanted, allowed, blocked)
      }
    }

    mark_in_span(edit found, uses, everyone, wanted, allowed, blocked, strip)
  }

  found
}

spec fn overlaps_remainder_in(
  strip: Span,
  use: Scope,
  wanted: Scope,
  allowed: [Scope],
  blocked: [Scope],
) -> Bool {
  any point: Point {
    is_in(point.place, strip) and use.has(point) and remains(wanted, allowed, blocked, point)
  }
}

// Halves the places as `add_remainder` does, for as long as some suspect may overlap what
// remains of them.
fn mark_in_span(
  edit found: List<Bool>,
  uses: [Scope],
  suspects: [Int],
  wanted: Scope,
  allowed: [read Scope],
  blocked: [read Scope],
  strip: Span,
) {
  proved require found.size == uses.size and wanted.has_all_of(strip)
  claim found.size == uses.size
  claim every at, use in uses {
    found[at]
      == ((old found)[at]
        or (suspects.has(at) and overlaps_remainder_in(strip, use, wanted, allowed, blocked)))
  }

  here = suspects.filter(at => not found[at] and uses[at].reaches(strip))

  if here.is_empty() { return }

  allowed_here = reaching(allowed, strip)
  blocked_here = reaching(blocked, strip)

  left = may_remain(uses, here, wanted, allowed_here, blocked_here, strip)
  (first, second) = halves(strip, allowed_here, blocked_here) else return mark(edit found, left)

  // Whatever remains of a use is in one half or the other.
  prove every use in uses {
    overlaps_remainder_in(strip, use, wanted, allowed_here, blocked_here)
      == (overlaps_remainder_in(first, use, wanted, allowed_here, blocked_here)
        or overlaps_remainder_in(second, use, wanted, allowed_here, blocked_here))
  }

  // allow(may-not-terminate): two cuts halve the span or use up its edges, so this stays shallow
  mark_in_span(edit found, uses, left, wanted, allowed_here, blocked_here, first)

  // allow(may-not-terminate): as above
  mark_in_span(edit found, uses, left, wanted, allowed_here, blocked_here, second)
}

fn mark(edit found: List<Bool>, positions: [Int]) {
  claim found.size == old found.size
  claim every at in 0..found.size { found[at] == ((old found)[at] or positions.has(at)) }

  for position in positions { found[position] = true }
}

// Returns the suspects that have a medium and a day which is allowed somewhere in the strip, and
// which no scope blocks all across it.
fn may_remain(
  uses: [Scope],
  suspects: [Int],
  wanted: Scope,
  allowed: [read Scope],
  blocked: [read Scope],
  strip: Span,
) -> List<Int> {
  proved require wanted.has_all_of(strip) and every scope in allowed { scope.reaches(strip) }
  claim every at in result { suspects.has(at) }
  claim every at, use in uses {
    if suspects.has(at) and overlaps_remainder_in(strip, use, wanted, allowed, blocked) {
      result.has(at)
    }
  }

  claim every at, use in uses {
    if result.has(at) and use.reaches(strip) and are_uniform(allowed, blocked, strip) {
      overlaps_remainder_in(strip, use, wanted, allowed, blocked)
    }
  }

  open = open_times(wanted, allowed, blocked, strip)
  prove every use in uses {
    if use.reaches(strip) and are_uniform(allowed, blocked, strip) and is_at_any(use, open) {
      overlaps_remainder_in(strip, use, wanted, allowed, blocked)
    }
  } by {
    meets_in_strip(use, strip, open)
  }

  suspects.filter(at => meets_times(uses[at], open))
}

// One medium on some days.
type Times { medium: Medium, days: List<Span> }
  claim spans.are_in_order(@days)

spec fn is_at(open: [Times], medium: Medium, day: Int) -> Bool {
  any times in open { times.medium == medium and is_in_any(day, times.days) }
}

spec fn is_at_any(use: Scope, open: [Times]) -> Bool {
  any medium: Medium, day: Int { use.has_medium_on(medium, day) and is_at(open, medium, day) }
}

fn meets_times(use: Scope, open: [Times]) -> Bool {
  claim result == is_at_any(use, open)

  open.any(times => use.media.has(times.medium) and use.days.meets_any(times.days))
}

proof fn meets_in_strip(use: Scope, strip: Span, open: [Times]) {
  require use.reaches(strip) and is_at_any(use, open)
  claim any point: Point {
    is_in(point.place, strip) and use.has(point) and is_at(open, point.medium, point.day)
  }

  if use.places.first_where(span => span.meets(strip)) is some(span) {
    spec place = max(span.start, strip.start)
    prove every medium: Medium, day: Int {
      if use.has_medium_on(medium, day) { use.has(Point { place, medium, day }) }
    }
  }
}

fn open_times(
  wanted: Scope,
  allowed: [read Scope],
  blocked: [read Scope],
  strip: Span,
) -> List<Times> {
  proved require wanted.has_all_of(strip) and every scope in allowed { scope.reaches(strip) }
  claim every point: Point {
    if is_in(point.place, strip) and remains(wanted, allowed, blocked, point) {
      is_at(result, point.medium, point.day)
    }
  }

  claim every point: Point {
    if is_in(point.place, strip)
        and are_uniform(allowed, blocked, strip)
        and is_at(result, point.medium, point.day) {
      remains(wanted, allowed, blocked, point)
    }
  }

  across = blocked.filter(scope => scope.is_across(strip))
  prove every point: Point {
    if is_in(point.place, strip) {
      (if covers(allowed, point) { any_has_medium_on(allowed, point.medium, point.day) })
        and if any_has_medium_on(across, point.medium, point.day) { covers(blocked, point) }
    }
  }

  times_left(wanted, allowed, across)
}

// This ignores the scopes' places.
fn times_left(wanted: Scope, allowed: [read Scope], blocked: [read Scope]) -> List<Times> {
  claim every medium: Medium, day: Int {
    is_at(result, medium, day)
      == (wanted.has_medium_on(medium, day)
        and any_has_medium_on(allowed, medium, day)
        and not any_has_medium_on(blocked, medium, day))
  }

  wanted.media.map(medium => Times {
    medium,
    days: days_left(wanted.days, allowed, blocked, medium),
  })
}
