fn on_day(atlas: Atlas, day: Int) -> Piece {
  Piece {
    strip: atlas.places_of(["world"])[0],
    medium: :web,
    days: Span { start: day, end: day + 1 },
  }
}

test "an explanation says so if it had too many rows" {
  atlas = Atlas()
  count = each(1_000, 1_001)
  var explanation = Explanation()
  explanation.add_openings("p1", List.filled_by(count, day => on_day(atlas, day)))
  expect explanation.rows(atlas).size == 1_000
  expect explanation.summary("partial") == if count == 1_000 { "partial" } else { "partial more" }
}

test "an explanation says so if clearance may have stopped early" {
  atlas = Atlas()
  count = each(max_pieces, max_pieces + 1)
  var explanation = Explanation()
  explanation.add_obstacles("p1", List.filled(count, Obstacle {
    reason: :in_use,
    scope: on_day(atlas, 0).scope(),
  }))

  expect explanation.rows(atlas) == ["p1 in-use world web 1970-01-01..1970-01-01"]
  expect explanation.summary("blocked")
    == if count == max_pieces { "blocked" } else { "blocked more" }
}
