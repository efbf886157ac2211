import ./spans { Span }

const scope = Scope {
  places: [Span { start: 0, end: 1 }],
  media: [:web],
  days: Span { start: 0, end: 9 },
}

test "a picture's quota is its own, and revoking a right makes room under a new number" {
  var register = Register()
  for _ in 0..200 { _ = register.grant("p1", scope) }

  expect register.grant("p1", scope) fails Rejection { code: :full, .. }
  expect register.embargo("p1", scope) fails Rejection { code: :full, .. }
  expect register.grant("p10", scope) == RightId(201)

  register.revoke("p1", RightId(200))
  expect register.embargo("p1", scope) == RightId(202)
  expect register.entries_of("p1", RightId(198), 9).map(entry => Int(entry.id)) == [199, 202]
}

// The claims about quotas count rows in an index, and don't say which rows are put there.
test "grants, embargoes and deals all count toward a picture's quota" {
  var register = Register()
  for _ in 0..198 { _ = register.grant("p1", scope) }

  _ = register.embargo("p1", scope)
  _ = register.deal("p1", "herald", scope)
  expect register.deal("p1", "herald", scope) fails Rejection { code: :full, .. }
}

test "a customer's quota for a picture counts the whole selection, and leaves room for others" {
  var register = Register()
  _ = register.grant("p1", scope)
  pick = Pick { picture: "p1", scope, is_exclusive: false }
  register.commit("herald", "a", List.filled(999, pick))
  expect register.commit("herald", "b", [pick, pick]) fails Rejection { code: :full, .. }
  register.commit("herald", "b", [pick])
  register.commit("globe", "a", [pick])
  _ = register.embargo("p1", scope)
}
