import system { FakeDisk }
import ./model { Model, photo_count }
import ./stories { Event, Story }

with Fs, Disk, FileInfo, FileControl = FakeDisk.new()

test "after every event, each range is what the standing clues allow" (events: List<Event>) {
  var story = Story.new()
  for event in events {
    _ = story.apply(event)
    allowed = Model(story.standing)
    expect allowed.is_consistent()
    for n in 1..=photo_count {
      expect story.album.range(PhotoId(n)) == allowed.years_from(0, n)
    }
  }
}

test "a refusal changes nothing, and its chain has no clue to spare" (events: List<Event>) {
  var story = Story.new()
  for event in events {
    before = story.album.changes()
    conflict = story.apply(event) else continue
    expect story.album.changes() == before
    expect conflict.chain.all(clue => story.standing.has(clue))
    expect not Model(conflict.chain + [conflict.clue]).is_consistent()
    for spare in conflict.chain {
      expect Model(conflict.chain.filter(clue => clue != spare) + [conflict.clue]).is_consistent()
    }
  }
}

test "links can contradict each other with no date among them" {
  var album = Story.new().album
  later = Span { low: 1 }
  first = add_clue(edit album, 2, later, 1, "")
  second = add_clue(edit album, 3, later, 2, "")
  expect add_clue(edit album, 1, later, 3, "") fails Conflict { chain: [a, b], .. }
    and [a, b] == [second, first]
}

test "photos in a ring don't hold each other's bounds up once their date is withdrawn" {
  var album = Story.new().album
  for (photo, anchor) in [(2, 1), (3, 2), (1, 3)] {
    _ = add_clue(edit album, PhotoId(photo), Span.exactly(0), PhotoId(anchor), "")
  }

  exact = add_clue(edit album, 1, Span.exactly(1950), calendar, "")
  loose = add_clue(edit album, 3, Span { low: 1940 }, calendar, "")
  _ = withdraw_clue(edit album, exact.id)
  expect album.range(2) == Span { low: 1940 }
  _ = withdraw_clue(edit album, loose.id)
  expect album.range(2) == Span {}
}
