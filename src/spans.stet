// Runs of whole numbers. Periods are spans of days, and territories are spans of places.

// The numbers from `start` up to `end`, but not `end` itself.
pub data Span { start: Int, end: Int } where start < end

const everything = Span { start: Int.min_value(), end: Int.max_value() }

pub spec fn is_in(n: Int, span: Span) -> Bool { span.start <= n < span.end }

pub spec fn is_in_any(n: Int, spans: [Span]) -> Bool {
  any span in spans { is_in(n, span) }
}

pub fn Span.meets(self, other: Span) -> Bool { @start < other.end and other.start < @end }

// Returns the numbers that are in both spans.
pub fn Span.overlap(self, other: Span) -> Span? {
  claim every n: Int {
    (result is some(both) and is_in(n, both)) == (is_in(n, self) and is_in(n, other))
  }

  start = max(@start, other.start)
  end = min(@end, other.end)
  if start < end { Span { start, end } } else { none }
}

// Returns the numbers that are in both lists.
pub fn overlaps(first: [Span], second: [Span]) -> List<Span> {
  claim every n: Int {
    is_in_any(n, result) == (is_in_any(n, first) and is_in_any(n, second))
  }

  var found = List<Span>()
  for i, a in first {
    for j, b in second {
      invariant every n: Int {
        is_in_any(n, found)
          == ((is_in_any(n, first[..i]) and is_in_any(n, second))
            or (is_in(n, a) and is_in_any(n, second[..j])))
      }

      if a.overlap(b) is some(both) { found.push(both) }
    }
  }

  found.shrink_to_fit()  // A request may hold thousands of these.
  found
}

// Whether some number is in both lists. It's quicker than `overlaps` if both are long.
pub fn meet(first: [Span], second: [Span]) -> Bool {
  claim result == any n: Int { is_in_any(n, first) and is_in_any(n, second) }

  a = first.sorted_by(span => span.start)
  b = second.sorted_by(span => span.start)
  var i = 0, j = 0
  while i < a.size and j < b.size {
    invariant every p in 0..a.size {
      every q in 0..b.size {
        if p < i or q < j { a[p].end <= b[q].start or b[q].end <= a[p].start }
      }
    }

    if a[i].end <= b[j].start {
      i += 1
    } else if b[j].end <= a[i].start {
      j += 1
    } else {
      spec shared = max(a[i].start, b[j].start)
      prove is_in_any(shared, first) and is_in_any(shared, second)
      return true
    }
  }

  false
}

pub spec fn are_in_order(spans: [Span]) -> Bool {
  every j in 0..spans.size {
    every i in 0..j { spans[i].end <= spans[j].start }
  }
}

pub fn Span.meets_any(self, spans: [Span]) -> Bool {
  proved require are_in_order(spans)
  claim result == any n: Int { is_in(n, self) and is_in_any(n, spans) }

  next = spans.get(spans.partition_point(span => span.end <= @start)) else return false
  prove if next.start < @end {
    is_in(max(next.start, @start), self) and is_in_any(max(next.start, @start), spans)
  }

  next.start < @end
}

// Returns what's left of the span, in order and in as few pieces as possible.
pub fn Span.without(self, holes: [Span]) -> List<Span> {
  claim every n: Int {
    is_in_any(n, result) == (is_in(n, self) and not is_in_any(n, holes))
  }

  claim are_in_order(result)

  in_order = holes.sorted_by(hole => hole.start)
  var left = List<Span>(), next = @start
  for at, hole in in_order {
    invariant next >= @start
    invariant every n: Int {
      if n >= next { not is_in_any(n, in_order[..at]) }
    }

    invariant every n: Int {
      is_in_any(n, left) == (is_in(n, self) and n < next and not is_in_any(n, in_order))
    }

    end = min(hole.start, @end)
    if next < end { left.push(Span { start: next, end }) }
    next = max(next, hole.end)
  }

  if next < @end { left.push(Span { start: next, end: @end }) }
  left
}

pub fn Span.is_within(self, spans: [Span]) -> Bool {
  claim result == every n: Int {
    if is_in(n, self) { is_in_any(n, spans) }
  }

  left = @without(spans)
  prove if left.size > 0 { is_in_any(left[0].start, left) }
  left.is_empty()
}

// Returns the same numbers, in order and in as few spans as possible.
pub fn merged(spans: [Span]) -> List<Span> {
  claim every n: Int { is_in_any(n, result) == is_in_any(n, spans) }

  everything.without(everything.without(spans))
}

// Returns the numbers that are in the spans and not in the holes.
pub fn difference(spans: [Span], holes: [Span]) -> List<Span> {
  claim every n: Int {
    is_in_any(n, result) == (is_in_any(n, spans) and not is_in_any(n, holes))
  }

  // Most often one hole takes them all, and this is much quicker.
  if holes.any(hole => spans.all(span => hole.start <= span.start and span.end <= hole.end)) {
    return []
  }

  everything.without(everything.without(spans) + holes)
}
