import system { FakeDisk }
import ./model { Model, photo_count }
import ./stories { Event, Guess, Story }

with Fs, Disk, FileInfo, FileControl = FakeDisk.new()

// Far enough out to stand for an open end, since a story's years are small.
const far = 100

fn years_in(span: Span) -> List<Int> {
  var years = List<Int>()
  for year in (span.low else -far)..=(span.high else far) { years.push(year) }
  years
}

test "a search reads the smaller window, and finds what trying every year finds" (
  events: List<Event>,
  question: Guess,
  sought: Sought,
  is_saved: Bool,
) {
  var story = Story.new()
  for event in events { _ = story.apply(event) }
  if is_saved { _ = story.apply(:save) }
  allowed = Model(story.standing)
  period = question.span()
  wanted = Set.of(years_in(period))

  var expected = Set<(PhotoId, Verdict)>(), by_earliest = 0, by_latest = 0
  for n in 1..=photo_count {
    years = years_in(allowed.years_from(0, n))
    (first, last) = (years[0], years[years.size - 1])
    if years.all(year => wanted.has(year)) {
      _ = expected.add((PhotoId(n), :certain))
    } else if sought == :certain_or_possible and years.any(year => wanted.has(year)) {
      _ = expected.add((PhotoId(n), :possible))
    }

    if sought == :certain_only {
      by_earliest += Int(wanted.has(first))
      by_latest += Int(wanted.has(last))
    } else {
      by_earliest += Int(wanted.any(year => first <= year))
      by_latest += Int(wanted.any(year => year <= last))
    }
  }

  chosen = plan(edit story.album, period, sought)
  var read = 0
  found = chosen.matches(story.album, sought, (_, range) => {
    read += 1
    verdict(range, period)
  })

  expect Set.of(found.map(it => (it.photo, it.verdict))) == expected and found.size == expected.size
  expect read == min(by_earliest, by_latest) and read == chosen.candidates
  expect chosen.alternative == max(by_earliest, by_latest)
}
