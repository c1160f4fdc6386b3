import system { FakeDisk }
import ./model { Model, photo_count }
import ./shoebox { Layout, Shoebox }
import ./spans { Span }
import ./stories { Event, Story, Witness, add_new_clue }
import ./verification

with Fs, Disk, FileInfo, FileControl = FakeDisk.new()

// Compares every range with the model's, and returns the model.
fn expect_exact_ranges(edit story: Story, photos: Size) -> Model {
  allowed = Model(story.standing, photos)
  expect allowed.is_consistent()
  for n in 1..=photos {
    expect story.album.range(PhotoId(n)) == allowed.years_from(0, n)
  }

  allowed
}

test "after every event, each range is what the standing clues allow" (events: List<Event>) {
  var story = Story.new()
  for event in events {
    _ = story.apply(event)
    _ = expect_exact_ranges(edit story, photo_count)
  }
}

test "a refusal changes nothing, and its chain has no clue to spare" (events: List<Event>) {
  var story = Story.new()
  for event in events {
    before = story.album.updates()
    conflict = story.apply(event) else continue
    expect story.album.updates() == before
    expect conflict.chain.all(clue => story.standing.has(clue))
    expect not Model(conflict.chain + [conflict.clue]).is_consistent()
    for spare in conflict.chain {
      expect Model(conflict.chain.filter(clue => clue != spare) + [conflict.clue]).is_consistent()
    }
  }
}

// Checks the album against the model after every step, and returns how many clues were refused.
fn follow_long_history(layout: Layout, seed: u32) -> Int {
  var story = Story.new(shoebox.photos), box = Shoebox.new(layout, seed), refusals = 0
  var allowed = Model([], shoebox.photos)
  for step in 1..=120 {
    if box.next_doubt() is some(choice) {
      _ = story.apply(:withdraw(choice))
    } else {
      clue = box.next_clue()
      known = allowed.years_from(Int(clue.anchor), Int(clue.photo))
      is_contradictory = (known.high is some(high) and high < (clue.span.low else high))
        or (known.low is some(low) and low > (clue.span.high else low))
      conflict = story.enter(clue.photo, clue.span, clue.anchor)
      expect (conflict is not none) == is_contradictory
      if conflict is some(found) {
        expect found.chain.all(link => story.standing.has(link))
        refusals += 1
      }
    }

    if step % 40 == 0 {
      _ = story.apply(:save)
      expect verification.verify(edit story.album).clues == story.standing.size
    }

    allowed = expect_exact_ranges(edit story, shoebox.photos)
  }

  refusals
}

test "in a long history, just the contradictions are refused, and every range stays exact" (
  layout: Layout,
  seed: u32,
) {
  set_time_limit(120s)
  _ = follow_long_history(layout, seed)
}

test "long histories do meet contradictions" {
  expect follow_long_history(each(Layout.all), 1) >= 3
}

test "after many withdrawals, the ranges are those of an album that never had the clues" (
  layout: Layout,
  seed: u32,
) {
  var story = Story.long(layout, seed, 150)
  var never_had = story.retell("never")
  for n in 1..=shoebox.photos {
    expect story.album.range(PhotoId(n)) == never_had.range(PhotoId(n))
  }
}

test "after a retraction from a long history, each range is what the other clues allow" (
  layout: Layout,
  seed: u32,
  witness: Witness,
  is_saved: Bool,
) {
  var story = Story.long(layout, seed, 150)
  if is_saved { _ = story.apply(:save) }
  _ = story.apply(:retract(witness))
  _ = expect_exact_ranges(edit story, shoebox.photos)

  _ = story.apply(:save)
  expect story.album.saved_clues() == story.standing
  expect verification.verify(edit story.album).clues == story.standing.size
}

test "links can contradict each other with no date among them" {
  var album = Story.new().album
  later = Span { low: 1 }
  first = add_new_clue(edit album, 2, later, 1)
  second = add_new_clue(edit album, 3, later, 2)
  expect add_new_clue(edit album, 1, later, 3) fails Conflict { chain: [a, b], .. }
    and [a, b] == [second, first]
}

test "photos in a ring don't hold each other's bounds up once their date is withdrawn" {
  var album = Story.new().album
  for (photo, anchor) in [(2, 1), (3, 2), (1, 3)] {
    _ = add_new_clue(edit album, PhotoId(photo), Span.exactly(0), PhotoId(anchor))
  }

  exact = add_new_clue(edit album, 1, Span.exactly(1950), calendar)
  loose = add_new_clue(edit album, 3, Span { low: 1940 }, calendar)
  _ = withdraw_clue(edit album, exact.id)
  expect album.range(2) == Span { low: 1940 }
  _ = withdraw_clue(edit album, loose.id)
  expect album.range(2) == Span {}
}
