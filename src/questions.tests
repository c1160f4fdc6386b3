// These compare what each question prints with the model.
import cli
import system { FakeDisk }
import ./clues { Clue }
import ./model { Model }
import ./shoebox { Layout }
import ./stories { Story }

with Fs, Disk, FileInfo, FileControl = FakeDisk.new()

type Photo = Int where 1 <= it <= shoebox.photos

fn saved_story(layout: Layout, seed: u32, length: u8) -> Story {
  var story = Story.long(layout, seed, length)
  _ = story.apply(:save)
  story
}

// A line that begins with a verdict, cut at its first colon or bracket, and the clues that it
// cites.
data Finding { words: Text, cited: List<Clue> }

fn Story.ask(edit self, question: Str) -> List<Finding> {
  var printed = List<u8>()
  answer(
    edit @album,
    cli.parse<Command>("circa", question.words().list()),
    it => printed.extend(it),
  )
  var findings = List<Finding>()
  for line in printed.utf8_lossy().lines() {
    if not (line.starts_with("certain") or line.starts_with("possible")) { continue }
    (said, citation) = line.cut_text(" (")
    numbers =
      (citation else "").words().filter_map(word => word.trim_chars(ascii_set(",)")).to_int())
    cited = @standing.filter(clue => numbers.has(Int(clue.id)))
    expect cited.size == numbers.size
    findings.push(Finding { words: said.cut(':').0, cited })
  }

  findings
}

const far = 1_000_000  // This stands for an open end.

// What the model says of a photo's being `low` to `high` years after the anchor.
fn Model.says(self, photo: Photo, low: Int, high: Int, anchor: Size) -> Str? {
  years = @years_from(anchor, photo)
  (first, last) = (years.low else -far, years.high else far)
  if last < low or high < first { return none }
  if low <= first and last <= high { "certain   " } else { "possible  " }
}

type Search = during | before | after

test "a search lists what the model does, in order, with clues that are enough by themselves" (
  layout: Layout,
  seed: u32,
  length: u8,
  search: Search,
  other: Photo,
  listing: Listing,
) {
  var story = saved_story(layout, seed, length)
  allowed = Model(story.standing, shoebox.photos)
  (question, anchor, low, high) = match search {
    :during => ("during {1890 + other}..{1900 + other}", 0, 1890 + other, 1900 + other)
    :before => ("before p{other}", Int(other), -far, -1)
    :after => ("after p{other}", Int(other), 1, far)
  }

  var expected = List<(Text, Int, Int, Photo)>()
  for photo in 1..=shoebox.photos {
    said = allowed.says(photo, low, high, anchor) else continue
    if listing.certain and said != "certain   " { continue }
    range = allowed.years_from(0, photo)
    expected.push((said, range.low else -far, range.high else far, photo))
  }

  expected.sort()
  certain = if listing.certain { "--certain" } else { "" }
  found = story.ask("{question} {certain} {if listing.no_clues { "--no-clues" } else { "" }}")
  expect found.map(it => it.words) == expected.map(((said, _, _, photo)) => "{said}p{photo}")
  if listing.no_clues { return }
  for at, (said, _, _, photo) in expected {
    expect Model(found[at].cited, shoebox.photos).says(photo, low, high, anchor) == said
  }
}

test "two photos are given just the orders that the model allows" (
  layout: Layout,
  seed: u32,
  length: u8,
  other: Photo,
) {
  var story = saved_story(layout, seed, length)
  allowed = Model(story.standing, shoebox.photos)
  for photo in 1..=shoebox.photos {
    orders = [
      (-far, -1, "p{photo} came first"),
      (0, 0, "they're from the same year"),
      (1, far, "p{other} came first"),
    ]

    expected = orders.filter_map(
      ((low, high, words)) => "{try allowed.says(photo, low, high, other)}{words}"
    )
    expect story.ask("order p{photo} p{other}").map(it => it.words) == expected
  }
}
