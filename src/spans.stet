// A span is a run of whole years, or of differences between years. Either end may be open.
import bytes { Bytes }

// With nine digits at most, the sum along a chain of a billion clues still fits in Years.
const max_typed_years = 999_999_999

pub type Years = Int where -(1 << 60) <= it <= 1 << 60

pub data Span { low: Years? = none, high: Years? = none }
  where not (low is some(first) and high is some(last) and first > last)

pub Span is Bytes { is_saved = true }

pub type End = earliest | latest

pub table End.opposite(self) -> End {
  :earliest => :latest
  :latest   => :earliest
}

// Measures years in the direction of this end, so that one piece of code can work on both. In these
// terms, a smaller number is a tighter bound at either end.
pub fn End.toward(self, years: Int) -> Int {
  if self is :latest { years } else { -years }
}

// The same for a proof's numbers, which have no limit.
pub spec fn End.measure(self, years: Int) -> Int {
  if self is :latest { years } else { -years }
}

pub spec fn End.is_within(self, years: Int, reach: Int) -> Bool {
  if self is :latest { years <= reach } else { -years <= reach }
}

pub fn Span.exactly(years: Years) -> Span { Span { low: years, high: years } }

pub fn Span.negated(self) -> Span {
  Span { low: @high.map(high => -high), high: @low.map(low => -low) }
}

pub fn Span.at(self, end: End) -> Years? {
  if end is :latest { @high } else { @low }
}

// How far the span extends toward an end, or none if it's open there.
pub fn Span.reach(self, end: End) -> Years? { end.toward(try @at(end)) }

// Where an end sorts. An open one is beyond every year.
pub fn Span.position(self, end: End) -> Int {
  // Other claims are stated in terms of positions, so this one pins them down.
  claim result == if end is :latest { @high else (1 << 61) } else { @low else -(1 << 61) }

  @at(end) else end.toward(1 << 61)
}

pub spec fn Span.has(self, years: Int) -> Bool {
  (if @low is some(low) { low <= years }) and (if @high is some(high) { years <= high })
}

// The years from a photo in `from` to one in `to`, if nothing else relates them.
pub fn difference(from: Span, to: Span) -> Span {
  Span { low: subtract(to.low, from.high), high: subtract(to.high, from.low) }
}

fn subtract(years: Years?, other: Years?) -> Years? { (try years) - (try other) }

pub type Verdict = certain | possible | ruled_out

// Says whether a value that may be anywhere in `known` is in `wanted`.
pub fn verdict(known: Span, wanted: Span) -> Verdict {
  claim (result == :certain) == every years: Int {
    if known.has(years) { wanted.has(years) }
  }

  claim (result == :ruled_out) == every years: Int { not (known.has(years) and wanted.has(years)) }

  // If any value settles the question, one of these does.
  spec first = known.position(:earliest)
  spec last = known.position(:latest)
  spec in_common = max(first, wanted.position(:earliest))
  prove known.has(first) and known.has(last)
  prove is_below(known, wanted) or is_below(wanted, known) or known.has(in_common)

  if is_below(known, wanted) or is_below(wanted, known) { return :ruled_out }
  if stays_within(known, wanted, :earliest) and stays_within(known, wanted, :latest) {
    :certain
  } else {
    :possible
  }
}

fn is_below(lower: Span, upper: Span) -> Bool {
  lower.high is some(top) and upper.low is some(bottom) and top < bottom
}

fn stays_within(known: Span, wanted: Span, end: End) -> Bool {
  limit = wanted.reach(end) else return true
  known.reach(end) is some(reach) and reach <= limit
}

// Reads "1950", "1950..1955", "1950.." or "..1955".
pub fn parse(text: Str) -> Span? {
  (first, rest) = text.cut_text("..")
  last = rest else return Span.exactly(try parse_years(first))
  if first.is_empty() { return Span { high: try parse_years(last) } }
  low = try parse_years(first)
  if last.is_empty() { return Span { low } }
  high = try parse_years(last)
  if low <= high { Span { low, high } } else { none }
}

fn parse_years(text: Str) -> Years? {
  years = try text.to_int()
  if -max_typed_years <= years <= max_typed_years { years } else { none }
}
