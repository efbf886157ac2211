import random
import ./register { Pick }
import ./spans { Span }

fn days(start: Int, end: Int) -> Scope {
  Scope { places: [Span { start: 0, end: 1 }], media: [:web], days: Span { start, end } }
}

// That's more than are judged together.
const use_count = 700

// The uses' numbers begin just before the end of a block, and then there's one for each day.
const first_use = number_sets.limit - 20

fn key_of(day: Int) -> Key { ("p1", RightId(first_use + day)) }

fn register_with_daily_uses() -> Register {
  var register = Register()
  for _ in 2..first_use {
    _ = register.revoke("p2", register.embargo("p2", days(0, 1)))
  }

  _ = register.grant("p1", days(0, use_count))
  register.commit("herald", "a", List.filled_by(use_count, day => Pick {
    picture: "p1",
    scope: days(day, day + 1),
    is_exclusive: false,
  }))

  register
}

test "cancelled acknowledgements leave nothing behind" {
  register = register_with_daily_uses()
  var given = Acknowledgements()
  for day in 0..use_count { given.add(key_of(day)) }

  expect given.blocks.size() == 2
  given.cancel_overlapping(register, "p1", days(0, 100))
  expect given.blocks.size() == 1
  given.cancel_overlapping(register, "p1", days(100, use_count))
  expect given.blocks.size() == 0
}

test "however they're cancelled, the same acknowledgements stand as in a plain list" {
  register = register_with_daily_uses()
  for seed in 0..10 {
    var rng = random.new(seed), given = Acknowledgements()
    var expected = List.filled(use_count, false)
    for _ in 0..40 {
      start = rng.below(use_count / 2)
      end = start + 1 + rng.below(use_count - start)
      is_given = rng.below(2) == 0
      if not is_given { given.cancel_overlapping(register, "p1", days(start, end)) }
      for day in start..end {
        expected[day] = is_given
        if is_given { given.add(key_of(day)) }
      }

      given.cancel_overlapping(register, "p10", days(0, use_count))
      expect List.filled_by(use_count, day => given.has(key_of(day))) == expected
    }
  }
}

test "given earlier rights, only the uses that they didn't bar are cancelled, however many" {
  var register = register_with_daily_uses()
  var given = Acknowledgements()
  for day in 0..use_count { given.add(key_of(day)) }

  end = each(130, use_count - 10)
  _ = register.revoke("p1", RightId(first_use - 1))
  _ = register.grant("p1", days(10, use_count))
  _ = register.embargo("p1", days(50, 70))
  given.cancel_newly_barred(register, "p1", days(0, end))
  for day in 0..use_count {
    expect given.has(key_of(day)) == (day < 10 or 50 <= day < 70 or day >= end)
  }

  // The other rule spares nothing.
  for day in 0..use_count { given.add(key_of(day)) }

  given.cancel_overlapping(register, "p1", days(0, use_count))
  for day in 0..use_count { expect not given.has(key_of(day)) }
}
