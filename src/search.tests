import system { FakeDisk }
import ./shoebox { Layout }
import ./stories { Story }

with Fs, Disk, FileInfo, FileControl = FakeDisk.new()

// In any other order it would give the same answers, but could take exponential time.
test "a search goes through each photo only once" (layout: Layout, seed: u32, end: End) {
  var story = Story.long(layout, seed, 150)
  var search = Search.from(edit story.album, 1, 0, end, :unlimited)
  search.finish(edit story.album)
  var clues_of_labeled = 0
  for id, _ in search.labels { clues_of_labeled += story.album.photo(id).clues.size }
  expect search.clues_read == clues_of_labeled
}
