// Reads a whole saved album, and checks that its parts agree with each other and with the clues.
import ./album { Album, Photo }
import ./clues { Clue, ClueId, PhotoId, calendar }
import ./commands { Name }
import ./exactness { Hints, Step }
import ./spans { End, Span, Years }
import ./tree { Damaged }
import ./year_indexes { Window }

pub data Totals { photos: Size, clues: Size }

pub fn verify(edit album: Album) -> Totals {
  var photos = Map<PhotoId, Photo>()
  album.each_photo((id, photo) => photos[id] = photo)
  clues = album.saved_clues()

  check_names(edit album, photos)
  for end in End.all { check_index(album, photos, end) }
  check_clue_lists(photos, clues)
  check_numbers(album, photos, clues)
  check_sources(clues)
  check_trial_years(photos, clues)
  check_ranges(photos, clues)
  Totals { photos: photos.size, clues: clues.size }
}

fn check_names(edit album: Album, photos: Map<PhotoId, Photo>) {
  var agree = album.saved_name_count() == photos.size
  for id, photo in photos { agree = agree and album.id_of(photo.name) == id }
  if not agree {
    fail Damaged { detail: "the index of names doesn't match the photos" }
  }
}

fn check_index(album: Album, photos: Map<PhotoId, Photo>, end: End) {
  var seen = Set<PhotoId>(), agree = true
  whole = Window { end, first: Span {}.position(:earliest), last: Span {}.position(:latest) }
  album.each_indexed(whole, (id, range) => {
    is_new = seen.add(id)
    agree = agree and is_new and photos.get(id)?.range() == range
  })

  if not agree or seen.size != photos.size {
    fail Damaged { detail: "the index of {end.name} years doesn't match the photos" }
  }
}

fn check_clue_lists(photos: Map<PhotoId, Photo>, clues: [Clue]) {
  var expected = Map<PhotoId, List<ClueId>>()
  for id, _ in photos { expected[id] = [] }
  for clue in clues {
    for id in clue.photos() { expected.get_or_insert(id, []).push(clue.id) }
  }

  if not expected.all((id, ids) => photos.get(id)?.clues == ids) {
    fail Damaged { detail: "the photos' lists of clues don't match the clues" }
  }
}

// A number that's past its counter would be given out again, and its record overwritten.
fn check_numbers(album: Album, photos: Map<PhotoId, Photo>, clues: [Clue]) {
  if not photos.all((id, _) => calendar < id < album.next_photo_id())
      or not clues.all(clue => clue.id < album.next_clue_id()) {
    fail Damaged { detail: "a photo or a clue has a number that wasn't given out" }
  }
}

// A source is kept only in its clues. If it weren't a name, no command could ask for it.
fn check_sources(clues: [Clue]) {
  for clue in clues {
    if clue.source is some(source) and Name.of(source) is none {
      fail Damaged { detail: "the source of clue {clue.id} isn't a name" }
    }
  }
}

// If they broke a link, a later link that contradicts it could be let in.
fn check_trial_years(photos: Map<PhotoId, Photo>, clues: [Clue]) {
  for clue in clues {
    if clue.anchor == calendar { continue }
    gap = photos[clue.photo].trial_year - photos[clue.anchor].trial_year
    if gap < (clue.span.low else gap) or gap > (clue.span.high else gap) {
      fail Damaged { detail: "the trial years break a link" }
    }
  }
}

fn check_ranges(photos: Map<PhotoId, Photo>, clues: [Clue]) {
  // The id of a photo that was removed is left as one about which nothing is known.
  size = Int(photos.keys().max() else calendar) + 1
  var ranges = List.filled(size, Span {}), trial_years = List<Years>.filled(size, 0)
  ranges[Int(calendar)] = Span.exactly(0)
  for id, photo in photos {
    (ranges[Int(id)], trial_years[Int(id)]) = (photo.range(), photo.trial_year)
  }

  earliest = derivation(photos, clues, :earliest)
  hints = Hints { earliest, latest: derivation(photos, clues, :latest), trial_years }
  if not exactness.are_exact(ranges, clues, hints) {
    fail Damaged { detail: "the ranges aren't what the clues allow" }
  }
}

// Puts the saved bounds in an order in which each comes after the one that it rests on.
fn derivation(photos: Map<PhotoId, Photo>, clues: [Clue], end: End) -> List<Step> {
  var resting_on = Map<PhotoId, List<Step>>()
  for at, clue in clues {
    for photo in clue.photos() {
      if photos.get(photo)?.bound(end)?.clue == clue.id {
        resting_on.get_or_insert(clue.other(photo), []).push(Step { photo, clue: at })
      }
    }
  }

  var steps = resting_on.swap_remove(calendar) else [], done = 0
  while done < steps.size {
    steps.append(resting_on.swap_remove(steps[done].photo) else [])
    done += 1
  }

  steps
}
