import system { FakeDisk }
import ./encoding { section_of }
import ./model { Model, photo_count }
import ./shoebox { Layout }
import ./stories { Event, Guess, Story, save_and_reopen }

with Fs, Disk, FileInfo, FileControl = FakeDisk.new()

test "the years between any two photos are what the clues allow, and the evidence says so alone" (
  events: List<Event>,
) {
  var story = Story.new()
  for event in events { _ = story.apply(event) }
  allowed = Model(story.standing)
  for anchor in 0..=photo_count {
    view = Viewpoint.new(edit story.album, PhotoId(anchor))
    for n in 1..=photo_count {
      years = allowed.years_from(anchor, n)
      expect view.years_to(PhotoId(n), story.album.range(PhotoId(n))) == years

      evidence = view.evidence(edit story.album, PhotoId(n))
      expect (evidence.earliest + evidence.latest).all(clue => story.standing.has(clue))
      expect Model(evidence.earliest).years_from(anchor, n).low == years.low
      expect Model(evidence.latest).years_from(anchor, n).high == years.high
    }
  }
}

test "after a long history, every two photos are as far apart as the clues allow" (
  layout: Layout,
  seed: u32,
  length: u8,
) {
  var story = Story.long(layout, seed, length)
  allowed = Model(story.standing, shoebox.photos)
  for anchor in 0..=shoebox.photos {
    view = Viewpoint.new(edit story.album, PhotoId(anchor))
    for n in 1..=shoebox.photos {
      (photo, years) = (PhotoId(n), allowed.years_from(anchor, n))
      expect view.years_to(photo, story.album.range(photo)) == years

      evidence = view.evidence(edit story.album, photo)
      expect (evidence.earliest + evidence.latest).all(clue => story.standing.has(clue))
      expect evidence.proves(PhotoId(anchor), photo, years)
    }
  }
}

// Whether some dating satisfies the clues, and has `photo` this many years after `anchor`.
fn can_be(clues: [Clue], photo: Int, span: Span, anchor: Int) -> Bool {
  supposed = Clue { id: 0, photo: PhotoId(photo), anchor: PhotoId(anchor), span }
  Model(clues + [supposed]).is_consistent()
}

fn is_certain(clues: [Clue], photo: Int, span: Span, anchor: Int) -> Bool {
  can_be_below = span.low is some(low) and can_be(clues, photo, Span { high: low - 1 }, anchor)
  can_be_above = span.high is some(high) and can_be(clues, photo, Span { low: high + 1 }, anchor)
  not (can_be_below or can_be_above)
}

test "a match is possible if some dating has it, and certain if none lacks it" (
  events: List<Event>,
  question: Guess,
  sought: Sought,
) {
  var story = Story.new()
  for event in events + [:save] { _ = story.apply(event) }
  (anchor, wanted) = (question.anchor, question.span())
  view = Viewpoint.new(edit story.album, PhotoId(anchor))
  (_, matches) = view.find(edit story.album, wanted, sought)

  for n in 1..=photo_count {
    found = matches.filter(it => it.photo == PhotoId(n)).map(it => it.verdict)
    if is_certain(story.standing, n, wanted, anchor) {
      expect found == [Verdict.certain]
      proof_found = view.proof_of(edit story.album, PhotoId(n), wanted)
      expect is_certain(proof_found.earliest + proof_found.latest, n, wanted, anchor)
    } else if sought == :certain_or_possible and can_be(story.standing, n, wanted, anchor) {
      expect found == [Verdict.possible]
    } else {
      expect found.is_empty()
    }
  }
}

test "a match isn't called certain from an index entry that's out of date" {
  var story = Story.new()
  _ = story.enter(1, Span.exactly(1950), calendar)
  _ = story.apply(:save)
  _ = story.apply(:withdraw(0))

  updates =
    story.album.updates().filter(update => section_of(update) is not :by_earliest | :by_latest)
  var album = save_and_reopen("album", updates)
  view = Viewpoint.new(edit album, calendar)
  expect view.find(edit album, Span.exactly(1950), :certain_only) fails Damaged {
    detail: "an index entry doesn't match its photo",
  }
}
