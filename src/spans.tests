expect parse("1950") == Span { low: 1950, high: 1950 }
expect parse("1950..1955") == Span { low: 1950, high: 1955 }
expect parse("1950..") == Span { low: 1950 }
expect parse("..1955") == Span { high: 1955 }
expect parse("-2..-1") == Span { low: -2, high: -1 }
expect parse("-999999999..999999999") is not none

test "anything else isn't a span" {
  text = each("", "..", "1955..1950", "1950...1955", "1..2..3", "x", "1950-1955", "1000000000")
  expect parse(text) is none
}

expect parse("-1000000000") is none

test "both ends of a period count as inside it" {
  fifties = Span { low: 1950, high: 1959 }
  expect verdict(fifties, fifties) == :certain
  expect verdict(Span { low: 1959, high: 1960 }, fifties) == :possible
  expect verdict(Span { high: 1950 }, fifties) == :possible
  expect verdict(Span {}, fifties) == :possible
  expect verdict(Span { low: 1960 }, fifties) == :ruled_out
  expect verdict(Span.exactly(1949), fifties) == :ruled_out
}
