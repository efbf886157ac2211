import ./spans { Span }

const scope = Scope {
  places: [Span { start: 0, end: 1 }],
  media: [:web],
  days: Span { start: 0, end: 9 },
}

// Each day gives another scope, and none of them is `scope`.
fn on_day(day: Int) -> Scope { Scope { ..scope, days: Span { start: day, end: day + 1 } } }

test "a picture's quota is its own, and revoking a right makes room under a new number" {
  var register = Register()
  for day in 0..200 { _ = register.grant("p1", on_day(day)) }

  expect register.grant("p1", scope) fails Rejection { code: :full, .. }
  expect register.grant("p10", scope) == RightId(201)

  _ = register.revoke("p1", RightId(200))
  expect register.grant("p1", scope) == RightId(202)
  expect register.entries_of("p1", RightId(198), 9).map(entry => Int(entry.id)) == [199, 202]
}

// The claim about this quota counts rows in an index, and doesn't say which rows are put there.
test "grants and deals count toward one quota, and embargoes toward another" {
  var register = Register()
  for _ in 0..200 { _ = register.embargo("p1", scope) }

  for day in 0..199 { _ = register.grant("p1", on_day(day)) }

  _ = register.deal("p1", "herald", scope)
  expect register.deal("p1", "herald", scope) fails Rejection { code: :full, .. }
  expect register.grant("p1", scope) fails Rejection { code: :full, .. }
  expect register.embargo("p1", scope) fails Rejection { code: :full, .. }
  expect register.embargo("p10", scope) == RightId(401)

  _ = register.revoke("p1", RightId(1))
  expect register.grant("p1", scope) fails Rejection { code: :full, .. }
  expect register.embargo("p1", scope) == RightId(402)
}

test "a customer's quota for a picture counts the whole selection, and leaves room for others" {
  var register = Register()
  _ = register.grant("p1", scope)
  pick = Pick { picture: "p1", scope, is_exclusive: false }
  register.commit("herald", "a", List.filled(999, pick))
  expect register.commit("herald", "b", [pick, pick]) fails Rejection { code: :full, .. }
  register.commit("herald", "b", [pick])
  register.commit("globe", "a", [pick])
  _ = register.embargo("p1", scope)
}

test "repeats that an earlier release saved stay, and the lowest that's left is named" {
  var register = Register()
  for _ in 0..200 { _ = register.add("p1", Right { kind: :grant, scope }) }

  expect register.grant("p1", scope) fails AlreadyGranted { id: RightId(1) }
  _ = register.revoke("p1", RightId(1))
  expect register.grant("p1", scope) fails AlreadyGranted { id: RightId(2) }
  expect register.permissions_of("p1").size == 199
}

test "only an embargo or a gap between the grants bars a use" {
  var register = Register()
  for day in 0..8 { _ = register.grant("p1", on_day(day)) }

  _ = register.grant("p10", scope)
  _ = register.deal("p1", "globe", scope)
  expect register.bars_part_of("p1", scope)

  _ = register.grant("p1", on_day(8))
  _ = register.embargo("p1", on_day(9))
  _ = register.embargo("p10", scope)
  expect not register.bars_part_of("p1", scope)

  _ = register.embargo("p1", on_day(8))
  expect register.bars_part_of("p1", scope)
}

test "a use that tangled grants cut into many pieces is judged in the same way" {
  var register = Register()
  wide = Scope {
    ..scope,
    places: [Span { start: 0, end: 1_000 }],
    days: Span { start: 0, end: 400 },
  }

  for day in 0..150 {
    places = List.filled_by(100, i => Span { start: 2 * i, end: 2 * i + 1 })
    _ = register.grant("p1", Scope { ..on_day(2 * day), places })
  }

  expect register.bars_part_of("p1", wide)
  _ = register.grant("p1", Scope { ..wide, places: [Span { start: 1, end: 1_000 }] })
  expect register.bars_part_of("p1", wide)
  _ = register.grant("p1", Scope { ..wide, places: scope.places })
  expect not register.bars_part_of("p1", wide)
}
