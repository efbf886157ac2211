import random

test "a set has the same numbers as a plain one, and takes no room once they're removed" {
  var rng = random.new(each(0..10)), numbers = NumberSet(), expected = Set<Int>()
  for _ in 0..300 {
    n = if rng.below(2) == 0 { rng.below(40) } else { limit - 1 - rng.below(40) }
    if rng.below(2) == 0 {
      numbers.add(n)
      _ = expected.add(n)
    } else {
      numbers.remove(n)
      _ = expected.swap_remove(n)
    }

    expect numbers.has(n) == expected.has(n)
    expect numbers.members().map(member => Int(member)).sorted() == expected.keys().sorted()
  }

  for n in expected { numbers.remove(n) }

  expect numbers.is_empty()
}
