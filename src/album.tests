import system { FakeDisk }
import ./stories { Story }

with Fs, Disk, FileInfo, FileControl = FakeDisk.new()

test "a photo that was just removed isn't read back from the tree" {
  var story = Story.new()
  _ = story.apply(:save)
  story.album.remove_photo(1)
  expect story.album.range(1) fails Damaged { detail: "a photo is missing" }
}

test "photos that were added or removed are listed and counted before they're saved" {
  var story = Story.new()
  _ = story.apply(:save)
  story.album.remove_photo(2)
  story.album.remove_photo(story.album.add_photo("typo"))
  _ = story.album.add_photo("new")

  whole = Window { end: each(End.all), first: -(1 << 61), last: 1 << 61 }
  var listed = List<PhotoId>(), indexed = List<PhotoId>()
  story.album.each_photo((id, _) => listed.push(id))
  story.album.each_indexed(whole, (id, _) => indexed.push(id))
  expect listed == [1, 3, 4, 5, 7] and indexed.sorted() == listed
  expect story.album.count_indexed(whole) == 5
}
