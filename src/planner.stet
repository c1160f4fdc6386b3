// Searches for a period, by way of whichever index rules out more photos.
import ./album { Album }
import ./clues { PhotoId }
import ./spans { End, Span, Verdict, verdict }
import ./year_indexes { Window }

pub type Sought = certain_only | certain_or_possible

pub table Sought.includes(self, found: Verdict) -> Bool {
  _                    | :certain  => true
  :certain_or_possible | :possible => true
  _                    | _         => false
}

// The part of one end's index that can hold a match.
fn window(period: Span, sought: Sought, end: End) -> Window {
  // No match is outside it.
  claim every range: Span {
    if sought.includes(verdict(range, period)) { result.has(range) }
  }

  // It rules out all that this end can: what's left would match, given the right other end.
  claim every range: Span {
    best = best_case(range, end, period, sought)
    if result.has(range) {
      best.at(end) == range.at(end) and sought.includes(verdict(best, period))
    }
  }

  claim result.end == end

  // A range that may be in the period only has to start by its end, and end after its start.
  years = match (sought, end) {
    (:certain_only, _) => period
    (:certain_or_possible, :earliest) => Span { high: period.high }
    (:certain_or_possible, :latest) => Span { low: period.low }
  }

  Window { end, first: years.position(:earliest), last: years.position(:latest) }
}

// Keeps this end of a range, and gives it the other end that's likeliest to match.
spec fn best_case(range: Span, end: End, period: Span, sought: Sought) -> Span {
  if sought == :certain_only {
    return range.at(end).map(year => Span.exactly(year)) else period
  }

  if end is :latest { Span { high: range.high } } else { Span { low: range.low } }
}

// `candidates` is how many entries the window has, and `alternative` how many the other index's
// has.
pub data Plan { window: Window, candidates: Int, alternative: Int }

spec fn is_counted(window: Window, count: Int) -> Bool {
  any Album.count_indexed(_, counted) returned entries { counted == window and entries == count }
}

pub fn plan(edit album: Album, period: Span, sought: Sought) -> Plan {
  claim album.is_unedited(old album)
  claim if succeeds { result.window == window(period, sought, result.window.end) }

  // No match is outside the window.
  claim if succeeds {
    every range: Span {
      if sought.includes(verdict(range, period)) { result.window.has(range) }
    }
  }

  // It counted both windows, and the one that it picks has no more entries than the other.
  claim if succeeds {
    is_counted(result.window, result.candidates)
      and is_counted(window(period, sought, result.window.end.opposite()), result.alternative)
      and result.candidates <= result.alternative
  }

  by_earliest = window(period, sought, :earliest)
  by_latest = window(period, sought, :latest)
  (earliest_count, latest_count) =
    (album.count_indexed(by_earliest), album.count_indexed(by_latest))
  if earliest_count <= latest_count {
    Plan { window: by_earliest, candidates: earliest_count, alternative: latest_count }
  } else {
    Plan { window: by_latest, candidates: latest_count, alternative: earliest_count }
  }
}

pub data Match { photo: PhotoId, range: Span, verdict: Verdict }

// Carries out a plan. `judge` is given each candidate and its range. Certain matches come first,
// and then those with earlier ranges, so the order doesn't depend on the plan.
pub fn Plan.matches(
  self,
  album: Album,
  sought: Sought,
  judge: fn(PhotoId, Span) -> Verdict,
) -> List<Match> {
  claim if succeeds {
    every it in result {
      it.verdict == judge(it.photo, it.range) and sought.includes(it.verdict)
    }
  }

  var found = List<Match>()
  album.each_indexed(@window, (photo, range) => {
    invariant every it in found {
      it.verdict == judge(it.photo, it.range) and sought.includes(it.verdict)
    }

    judged = judge(photo, range)
    if sought.includes(judged) { found.push(Match { photo, range, verdict: judged }) }
  })

  found.sort_by(
    it => (
      it.verdict != :certain,
      it.range.position(:earliest),
      it.range.position(:latest),
      it.photo,
    )
  )
  found
}
