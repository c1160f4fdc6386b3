import system { FakeDisk }
import ./stories { Story }

with Fs, Disk, FileInfo, FileControl = FakeDisk.new()

test "a photo that was just removed isn't read back from the tree" {
  var story = Story.new()
  _ = story.apply(:save)
  story.album.remove_photo(1)
  expect story.album.range(1) fails Damaged { detail: "a photo is missing" }
}
