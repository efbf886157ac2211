fn span(start: Int, end: Int) -> Span { Span { start, end } }

test "spans that only touch don't overlap" {
  expect span(1, 3).overlap(span(3, 5)) is none
  expect overlaps([span(1, 4), span(6, 9)], [span(3, 7)]) == [span(3, 4), span(6, 7)]
}

test "holes may be unsorted, nested, adjacent or outside" {
  holes = [span(20, 30), span(4, 6), span(2, 8), span(8, 9), span(-5, 0)]
  expect span(0, 10).without(holes) == [span(0, 2), span(9, 10)]
  expect span(0, 10).without([]) == [span(0, 10)]
  expect span(3, 9).without(holes).is_empty()
}

test "merged spans are in order, with a gap after each" (spans: List<Span>) {
  joined = merged(spans)
  for i in 1..joined.size { expect joined[i - 1].end < joined[i].start }
}

test "two lists meet just when they overlap, in whatever order" (a: List<Span>, b: List<Span>) {
  expect meet(a, b) == not overlaps(a, b).is_empty()
}

test "a difference leaves out the holes" {
  expect difference([span(6, 9), span(0, 4)], [span(3, 7), span(1, 2)])
    == [span(0, 1), span(2, 3), span(7, 9)]
  expect difference([span(6, 9), span(0, 4)], [span(0, 9)]).is_empty()
}
