import system { FakeDisk }
import ./album { Bound }
import ./model { photo_count }
import ./stories { Event, Guess, Story }

with Fs, Disk, FileInfo, FileControl = FakeDisk.new()

test "every album that clues can make passes" (events: List<Event>) {
  var story = Story.new()
  for event in events + [:save] { _ = story.apply(event) }
  expect verify(edit story.album) == Totals { photos: photo_count, clues: story.standing.size }
}

test "a range that the clues don't give is reported" {
  var story = Story.new()
  _ = story.apply(:enter(Guess { photo: 1, anchor: 0, low: 0, width: 4, shape: :closed }))
  story.album.set_bound(
    1,
    :latest,
    each(none, Bound { year: 3, clue: 1 }, Bound { year: 5, clue: 1 }),
  )
  _ = story.apply(:save)
  expect verify(edit story.album) fails Damaged { detail: "the ranges aren't what the clues allow" }
}
