// These compare what each question prints with the model.
import cli
import system { FakeDisk }
import ./clues { Clue }
import ./commands { Command }
import ./model { Model }
import ./shoebox { Layout }
import ./store
import ./stories { Story, Witness }

with Fs, Disk, FileInfo, FileControl = FakeDisk.new()

type Photo = Int where 1 <= it <= shoebox.photos

fn saved_story(layout: Layout, seed: u32, length: u8) -> Story {
  var story = Story.long(layout, seed, length)
  _ = story.apply(:save)
  story
}

// A line that begins with a verdict, cut at its first colon or bracket, and the clues that it
// cites.
data Finding { words: Text, cited: List<Clue> }

// What's printed for a question about the album that's saved in a folder.
fn reply(folder: Path, question: Str) -> Text {
  :question(asked) =
    cli.parse<Command>("circa", question.words().list()).request() else panic("it's a question")
  var album = Album.open(store.snapshot(folder)), printed = List<u8>()
  answer(edit album, asked, it => printed.extend(it))
  printed.utf8_lossy()
}

// Takes these witnesses' clues off the list of those that stand, but leaves them in the album.
// Returns the options that ask a question without them.
fn Story.doubt(edit self, witnesses: [Witness]) -> Text {
  known = witnesses.filter(witness => @standing.any(clue => witness.gave(clue)))
  @standing.retain(clue => not known.any(witness => witness.gave(clue)))
  known.map(witness => "--without {witness.source()}").join(" ")
}

fn Story.ask(self, question: Str) -> List<Finding> {
  var findings = List<Finding>()
  for line in reply("album", question).lines() {
    if not (line.starts_with("certain") or line.starts_with("possible")) { continue }
    (said, citation) = line.cut_text(" (")
    numbers =
      (citation else "").words().filter_map(word => word.trim_chars(ascii_set(",)")).to_int())
    cited = @standing.filter(clue => numbers.has(Int(clue.id)))
    expect cited.size == numbers.size
    findings.push(Finding { words: said.cut(':').0, cited })
  }

  findings
}

const far = 1_000_000  // This stands for an open end.

// What the model says of a photo's being `low` to `high` years after the anchor.
fn Model.says(self, photo: Photo, low: Int, high: Int, anchor: Size) -> Str? {
  years = @years_from(anchor, photo)
  (first, last) = (years.low else -far, years.high else far)
  if last < low or high < first { return none }
  if low <= first and last <= high { "certain   " } else { "possible  " }
}

type Doubted = nobody | one(Witness) | two(Witness, Witness)

fn Doubted.witnesses(self) -> List<Witness> {
  match self {
    :nobody => []
    :one(witness) => [witness]
    :two(first, second) => [first, second]
  }
}

type Search = during | before | after

test "a search lists what the model does, in order, with clues that are enough by themselves" (
  layout: Layout,
  seed: u32,
  length: u8,
  search: Search,
  other: Photo,
  listing: Listing,
  doubted: Doubted,
) {
  var story = saved_story(layout, seed, length)
  without = story.doubt(doubted.witnesses())
  allowed = Model(story.standing, shoebox.photos)
  (question, anchor, low, high) = match search {
    :during => ("during {1890 + other}..{1900 + other}", 0, 1890 + other, 1900 + other)
    :before => ("before p{other}", Int(other), -far, -1)
    :after => ("after p{other}", Int(other), 1, far)
  }

  var expected = List<(Text, Int, Int, Photo)>()
  for photo in 1..=shoebox.photos {
    said = allowed.says(photo, low, high, anchor) else continue
    if listing.certain and said != "certain   " { continue }
    range = allowed.years_from(0, photo)
    expected.push((said, range.low else -far, range.high else far, photo))
  }

  expected.sort()
  certain = if listing.certain { "--certain" } else { "" }
  found =
    story.ask("{question} {without} {certain} {if listing.no_clues { "--no-clues" } else { "" }}")
  expect found.map(it => it.words) == expected.map(((said, _, _, photo)) => "{said}p{photo}")
  if listing.no_clues { return }
  for at, (said, _, _, photo) in expected {
    expect Model(found[at].cited, shoebox.photos).says(photo, low, high, anchor) == said
  }
}

test "two photos are given just the orders that the model allows" (
  layout: Layout,
  seed: u32,
  length: u8,
  other: Photo,
  doubted: Doubted,
) {
  var story = saved_story(layout, seed, length)
  without = story.doubt(doubted.witnesses())
  allowed = Model(story.standing, shoebox.photos)
  for photo in 1..=shoebox.photos {
    orders = [
      (-far, -1, "p{photo} came first"),
      (0, 0, "they're from the same year"),
      (1, far, "p{other} came first"),
    ]

    expected = orders.filter_map(
      ((low, high, words)) => "{try allowed.says(photo, low, high, other)}{words}"
    )
    expect story.ask("order p{photo} p{other} {without}").map(it => it.words) == expected
  }
}

test "an answer without some sources is that of an album that never had their clues" (
  layout: Layout,
  seed: u32,
  length: u8,
  other: Photo,
  doubted: List<Witness>,
) {
  var story = saved_story(layout, seed, length)
  without = story.doubt(doubted)
  _ = story.retell("never")
  expect reply("album", "list {without}") == reply("never", "list")
  for search in ["during {1890 + other}..{1900 + other}", "before p{other}", "after p{other}"] {
    for options in ["--plan --no-clues", "--plan --no-clues --certain"] {
      expect reply("album", "{search} {options} {without}") == reply("never", "{search} {options}")
    }
  }
}
