// Photo 1 is from 1950 to 1955, and photos 2 and 3 are both at least 2 years after it.
const given = [
  Clue { id: 1, photo: 1, anchor: calendar, span: Span { low: 1950, high: 1955 } },
  Clue { id: 2, photo: 2, anchor: 1, span: Span { low: 2 } },
  Clue { id: 3, photo: 3, anchor: 2, span: Span.exactly(0) },
]

const good_hints = Hints {
  earliest: [Step { photo: 1, clue: 0 }, Step { photo: 2, clue: 1 }, Step { photo: 3, clue: 2 }],
  latest: [Step { photo: 1, clue: 0 }],
  trial_years: [0, 0, 2, 2],
}

fn ranges_with(later_photos: Span) -> List<Span> {
  [Span.exactly(0), Span { low: 1950, high: 1955 }, later_photos, later_photos]
}

expect are_exact(ranges_with(Span { low: 1952 }), given, good_hints)

test "a range that's too wide or too narrow is caught" {
  wrong = each(Span {}, Span { low: 1951 }, Span { low: 1953 }, Span { low: 1952, high: 1960 })
  expect not are_exact(ranges_with(wrong), given, good_hints)
}

test "two bounds can't be derived from each other" {
  circular = good_hints.latest + [Step { photo: 2, clue: 2 }, Step { photo: 3, clue: 2 }]
  hints = Hints { ..good_hints, latest: circular }
  expect not are_exact(ranges_with(Span { low: 1952, high: 1960 }), given, hints)
}
