import ./spans { Span }

// These scopes differ only in their days.
fn days(start: Int, end: Int) -> Scope {
  Scope { places: [Span { start: 0, end: 1 }], media: [:web], days: Span { start, end } }
}

fn right(kind: Kind, start: Int, end: Int) -> Right { Right { kind, scope: days(start, end) } }

const shared = Proposal { customer: "herald", scope: days(0, 10), is_exclusive: false }
const sole = Proposal { ..shared, is_exclusive: true }

test "two grants clear together what neither does alone, unless a day is missing" {
  expect verdict([right(:grant, 5, 10), right(:grant, 0, 5)], shared) is :cleared
  expect verdict([right(:grant, 6, 10), right(:grant, 0, 5)], shared) is :partial
  expect verdict([right(:grant, 10, 20)], shared) is :blocked
  expect verdict([], shared) is :blocked
}

test "each kind of right, against a shared use and an exclusive one" {
  cases: List<(Kind, Verdict, Verdict)> = [
    (:embargo, :blocked, :blocked),
    (:deal("globe"), :blocked, :blocked),
    (:deal("herald"), :cleared, :cleared),
    (:use("globe", true, "a"), :blocked, :blocked),
    (:use("globe", false, "a"), :cleared, :blocked),
    (:use("herald", true, "a"), :cleared, :cleared),
    (:use("herald", false, "a"), :cleared, :cleared),
  ]
  for (kind, for_shared, for_sole) in cases {
    rights = [right(:grant, 0, 10), right(kind, 0, 10)]
    expect verdict(rights, shared) == for_shared
    expect verdict(rights, sole) == for_sole
  }
}

test "a deal or an earlier use isn't a grant" {
  expect verdict([right(each(:deal("herald"), :use("herald", true, "a")), 0, 10)], shared)
    is :blocked
}

test "obstacles and openings are cut to the days that were asked for" {
  rights = [right(:grant, -9, 8), right(:embargo, -9, 2), right(:use("globe", false, "a"), 7, 99)]
  expect obstacles(rights, sole, 100) == [
    Obstacle { reason: :no_grant, scope: days(8, 10) },
    Obstacle { reason: :embargo, scope: days(0, 2) },
    Obstacle { reason: :in_use, scope: days(7, 10) },
  ]
  expect subtraction.into_scopes(openings(rights, sole, 100)) == [days(2, 7)]
}

// Each span is its first number and the one after its last.
fn on_web(kind: Kind, places: [(Int, Int)], days: (Int, Int)) -> Right {
  scope = Scope {
    places: places.map(((start, end)) => Span { start, end }),
    media: [:web],
    days: Span { start: days.0, end: days.1 },
  }

  Right { kind, scope }
}

test "a part is left only where there's a grant and no embargo, however tangled they are" {
  scope = on_web(:grant, [(0, 1_000)], (0, 400)).scope
  alternate = List.filled_by(100, i => (2 * i + 1, 2 * i + 2))
  var held = List.filled_by(each(0, 150), i => on_web(:embargo, alternate, (2 * i, 2 * i + 1)))
  expect not which_are_partly_unbarred(held, scope, [scope])[0]

  held.push(on_web(:grant, [(0, 2_000)], (0, 300)))
  held.push(on_web(:embargo, [(1, 1_000)], (0, 300)))
  held.push(on_web(:embargo, [(0, 1)], (0, 299)))
  held.push(on_web(:deal("globe"), [(0, 1_000)], (0, 400)))
  expect which_are_partly_unbarred(held, scope, [scope])[0]

  held.push(on_web(:embargo, [(0, 1)], (299, 300)))
  expect not which_are_partly_unbarred(held, scope, [scope])[0]
}
