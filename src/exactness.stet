// A proved check that ranges are exactly what the clues allow. It shares none of the engine's
// searching, and trusts nothing that it's given: wrong hints can only make it say no.
import ./clues { Clue, PhotoId, calendar, chain_reach, obeys_all, year }
import ./spans { End, Span, Years }

// Says that the clue at this index sets a bound of `photo`, given the steps before it.
pub data Step { photo: PhotoId, clue: Size }

pub data Hints { earliest: List<Step>, latest: List<Step>, trial_years: List<Years> }

spec fn stays_inside(dating: [Int], ranges: [Span], id: Int, end: End) -> Bool {
  if ranges.get(id)?.reach(end) is some(reach) { end.is_within(year(dating, PhotoId(id)), reach) }
}

// The dating takes every photo to this end of its range, or beyond all years if that's open.
pub spec fn reaches_end(dating: [Int], ranges: [Span], end: End) -> Bool {
  every id, range in ranges {
    if end is :latest {
      year(dating, PhotoId(id)) >= range.position(end)
    } else {
      year(dating, PhotoId(id)) <= range.position(end)
    }
  }
}

// `ranges` is in the order of the photos' ids, and so begins with the calendar's.
pub fn are_exact(ranges: [Span], clues: [Clue], hints: Hints) -> Bool {
  // No range is too narrow: every dating that the clues allow keeps each photo in its range.
  claim every dating: List<Int> {
    if result and obeys_all(dating, clues) {
      every id, range in ranges { range.has(year(dating, PhotoId(id))) }
    }
  }

  // No range is too wide: the clues allow a dating that reaches each end.
  claim if result {
    any dating: List<Int> {
      obeys_all(dating, clues) and reaches_end(dating, ranges, :earliest)
    }
  }

  claim if result {
    any dating: List<Int> {
      obeys_all(dating, clues) and reaches_end(dating, ranges, :latest)
    }
  }

  if ranges.first() != Span.exactly(0) or hints.trial_years.size != ranges.size { return false }
  earliest = extreme_dating(ranges, hints.trial_years, :earliest)
  latest = extreme_dating(ranges, hints.trial_years, :latest)
  is_allowed(earliest, clues)
    and is_allowed(latest, clues)
    and are_implied(ranges, clues, hints.earliest, :earliest)
    and are_implied(ranges, clues, hints.latest, :latest)
}

// Photos whose ranges are open go far out together, and keep the distances of their trial years.
fn extreme_dating(ranges: [Span], trial_years: [Years], end: End) -> List<Int> {
  require ranges.size == trial_years.size, ranges.first() == Span.exactly(0)
  claim reaches_end(result, ranges, end)

  List.filled_by(ranges.size, id => ranges[id].at(end) else (trial_years[id] + end.toward(1 << 62)))
}

fn is_allowed(dating: [Int], clues: [Clue]) -> Bool {
  claim if result { obeys_all(dating, clues) }

  clues.all(clue => {
    from = if clue.anchor == calendar { 0 } else { dating.get(Int(clue.anchor)) else return false }
    to = if clue.photo == calendar { 0 } else { dating.get(Int(clue.photo)) else return false }
    (clue.span.low else to - from) <= to - from <= (clue.span.high else to - from)
  })
}

// Whether these steps derive every bound at this end from the clues, starting with the calendar.
fn are_implied(ranges: [Span], clues: [Clue], steps: [Step], end: End) -> Bool {
  require ranges.first() == Span.exactly(0)
  claim every dating: List<Int> {
    if result and obeys_all(dating, clues) {
      every id in 0..ranges.size { stays_inside(dating, ranges, id, end) }
    }
  }

  var is_derived = List.filled(ranges.size, false)
  is_derived[Int(calendar)] = true
  for step in steps {
    invariant every dating: List<Int> {
      if obeys_all(dating, clues) {
        every id in 0..ranges.size {
          if is_derived[id] { stays_inside(dating, ranges, id, end) }
        }
      }
    }

    clue = clues.get(step.clue) else return false
    from = clue.other(step.photo)
    if is_derived.get(Int(from)) != true or not follows(ranges, clue, from, step.photo, end) {
      return false
    }

    is_derived[Int(step.photo)] = true
  }

  every id, range in ranges { is_derived[id] or range.at(end) is none }
}

fn follows(ranges: [Span], clue: Clue, from: PhotoId, to: PhotoId, end: End) -> Bool {
  claim every dating: List<Int> {
    if result and obeys_all(dating, [clue]) and stays_inside(dating, ranges, Int(from), end) {
      stays_inside(dating, ranges, Int(to), end)
    }
  }

  ranges.get(Int(from))?.reach(end) is some(start)
    and chain_reach([clue], from, to, end) is some(further)
    and ranges.get(Int(to))?.reach(end) == start + further
}
