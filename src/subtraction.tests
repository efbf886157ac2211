import random
import ./scopes { lend }

fn print_scope(places: (Int, Int), days: (Int, Int)) -> Scope {
  Scope {
    places: [Span { start: places.0, end: places.1 }],
    media: [:print],
    days: Span { start: days.0, end: days.1 },
  }
}

test "several scopes can cover together what none covers alone" {
  wanted = print_scope((0, 4), (0, 10))
  pieces = [
    print_scope((0, 2), (0, 10)),
    print_scope((2, 9), (-3, 5)),
    print_scope((1, 4), (5, 10)),
  ]
  expect remainder(wanted, [wanted], lend(pieces), 100).is_empty()
  expect into_scopes(remainder(wanted, [wanted], lend(pieces[..2]), 100))
    == [print_scope((2, 4), (5, 10))]
}

test "what remains is allowed and isn't blocked" {
  left = remainder(
    print_scope((0, 4), (0, 10)),
    allowed: [print_scope((2, 9), (0, 8))],
    blocked: [print_scope((0, 9), (3, 5))],
    limit: 100,
  )
  expect into_scopes(left) == [print_scope((2, 4), (0, 3)), print_scope((2, 4), (5, 8))]
}

test "scopes in different media don't meet" {
  in_print = print_scope((0, 4), (0, 10))
  on_web = Scope { ..in_print, media: [:web] }
  expect in_print.overlap(on_web) is none
  expect into_scopes(remainder(in_print, [in_print], [on_web], 100)) == [in_print]
}

test "the subtraction stops once it's over the limit" {
  allowed = List.filled_by(50, i => print_scope((2 * i, 2 * i + 1), (0, 10)))
  expect remainder(print_scope((0, 100), (0, 10)), lend(allowed), [], 3).size == 4
}

test "a hole in the middle of a scope leaves the days, media and places around it" {
  whole = Scope { ..print_scope((0, 4), (0, 10)), media: [:print, :web] }
  hole = print_scope((2, 9), (3, 5))
  expect whole.meets(hole)
  expect around_hole(whole, hole) == [
    Scope { ..whole, days: Span { start: 0, end: 3 } },
    Scope { ..whole, days: Span { start: 5, end: 10 } },
    Scope { ..print_scope((0, 4), (3, 5)), media: [:web] },
    print_scope((0, 2), (3, 5)),
  ]
}

fn any_span(edit rng: random.Rng, width: Int) -> Span {
  start = rng.below(12)
  Span { start, end: start + 1 + rng.below(width) }
}

fn any_scope(edit rng: random.Rng, width: Int) -> Scope {
  choices: List<List<Medium>> = [[:print], [:web], [:print, :web]]
  places = List.filled_by(1 + rng.below(3), _ => any_span(edit rng, width))
  Scope { places, media: choices[rng.below(3)], days: any_span(edit rng, width) }
}

test "uses that are judged together overlap the remainder just when they do one at a time" {
  var rng = random.new(each(0..200))
  wanted = any_scope(edit rng, 12)
  allowed = List.filled_by(rng.below(8), _ => any_scope(edit rng, 12))
  blocked = List.filled_by(rng.below(12), _ => any_scope(edit rng, 6))
  uses = List.filled_by(20, _ => any_scope(edit rng, 6))
  pieces = remainder(wanted, lend(allowed), lend(blocked), 10_000)
  expect which_overlap_remainder(uses, wanted, lend(allowed), lend(blocked))
    == uses.map(use => pieces.any(piece => piece.scope().meets(use)))
}
