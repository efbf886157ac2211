import random
import ./register { Pick, RightId }
import ./spans { Span }

fn days(start: Int, end: Int) -> Scope {
  Scope { places: [Span { start: 0, end: 1 }], media: [:web], days: Span { start, end } }
}

const use_count = 250

// The grant is right 1, and then there's a use for each day.
fn key_of(day: Int) -> Key { ("p1", RightId(day + 2)) }

fn register_with_daily_uses() -> Register {
  var register = Register()
  _ = register.grant("p1", days(0, use_count))
  register.commit("herald", "a", List.filled_by(use_count, day => Pick {
    picture: "p1",
    scope: days(day, day + 1),
    is_exclusive: false,
  }))

  register
}

test "a few acknowledgements are removed, and more are cancelled by one row" {
  register = register_with_daily_uses()
  var given = Acknowledgements()
  for day in 0..use_count { given.add(key_of(day)) }

  given.cancel(register, "p1", days(0, 100))
  expect (given.rows.size(), given.recalls.size()) == (150, 0)

  // Pulling the picture again saves nothing more.
  for _ in 0..3 {
    given.cancel(register, "p1", days(100, 220))
    expect (given.rows.size(), given.recalls.size()) == (49, 1)
  }
}

test "however they're cancelled, the same acknowledgements stand as in a plain list" {
  register = register_with_daily_uses()
  var rng = random.new(each(0..10)), given = Acknowledgements()
  var expected = List.filled(use_count, false)
  for _ in 0..40 {
    start = rng.below(use_count / 2)
    end = start + 1 + rng.below(use_count - start)
    is_given = rng.below(2) == 0
    if not is_given { given.cancel(register, "p1", days(start, end)) }
    for day in start..end {
      expected[day] = is_given
      if is_given { given.add(key_of(day)) }
    }

    given.cancel(register, "p10", days(0, use_count))
    expect List.filled_by(use_count, day => given.has(key_of(day), days(day, day + 1))) == expected
  }

  expect given.recalls.size() > 0
}

test "given earlier rights, only the uses that they didn't bar are cancelled, however many" {
  register = register_with_daily_uses()
  var given = Acknowledgements()
  for day in 0..use_count { given.add(key_of(day)) }

  // The spared uses don't count toward the 100 that can be removed.
  (end, saved) = each((130, (150, 0)), (200, (140, 1)))
  earlier: List<Right> = [
    Right { kind: :grant, scope: days(10, use_count) },
    Right { kind: :embargo, scope: days(50, 70) },
  ]
  given.cancel(register, "p1", days(0, end), earlier)
  expect (given.rows.size(), given.recalls.size()) == saved
  for day in 0..use_count {
    expect given.has(key_of(day), days(day, day + 1)) == (day < 10 or 50 <= day < 70 or day >= end)
  }

  // A later recall spares nothing.
  for day in 0..use_count { given.add(key_of(day)) }

  given.cancel(register, "p1", days(0, use_count))
  for day in 0..use_count { expect not given.has(key_of(day), days(day, day + 1)) }
}
