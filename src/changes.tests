import system { FakeDisk }
import ./album { few_clues }
import ./commands { Origin, Side, Typed }
import ./model { Model }
import ./store
import ./stories { Revision, Story, Witness, add_new_clue }

with Fs, Disk, FileInfo, FileControl = FakeDisk.new()

// There are so few of each that clues often repeat, or differ in just one way. Every span has 0 in
// it, so no clue is refused.
type Picture = Int where 1 <= it <= 3
type Crowded = Int where 0 <= it <= 3
const years: List<Span> = [Span { low: 0 }, Span { high: 0 }, Span { low: -1, high: 1 }]

// It's a date if both pictures are the same.
data Typing { photo: Picture, other: Picture, span: u8, side: Side, has_note: Bool, by: Witness? }

type Step = enter(Typing) | again(choice: u8) | revise(Revision)

fn Typing.change(self) -> Change {
  typed = Typed { span: years[Int(@span) % years.size] }
  origin = Origin { source: @by?.source(), note: if @has_note { "a note" } else { none } }
  if @photo == @other { return :date("p{@photo}", typed, origin) }
  :link("p{@photo}", typed, @side, "p{@other}", origin)
}

fn Typing.clue(self, id: ClueId) -> Clue {
  span = years[Int(@span) % years.size]
  Clue {
    id,
    photo: PhotoId(@photo),
    anchor: if @photo == @other { calendar } else { PhotoId(@other) },
    span: if @photo != @other and @side is :before { span.negated() } else { span },
    note: if @has_note { "a note" } else { "" },
    source: @by?.source(),
  }
}

// The plain model of a repeat: the two clues allow just the same years.
fn is_repeat(one: Clue, other: Clue) -> Bool {
  one.note == other.note
    and one.source?.lower_ascii() == other.source?.lower_ascii()
    and Model([one], 3) == Model([other], 3)
}

fn expect_entry(edit story: Story, typing: Typing) {
  typed = typing.clue(story.album.next_clue_id())
  before = story.album.updates()
  reply = apply_one(edit story.album, typing.change(), none)
  if story.standing.first_where(clue => is_repeat(clue, typed)) is some(original) {
    expect reply == "already have {wording.clue(edit story.album, original)}\n"
    expect story.album.updates() == before
  } else {
    expect reply == "{wording.clue(edit story.album, typed)}\n"
    story.standing.push(typed)
  }
}

// Gives a photo enough clues to be indexed. They aren't the story's, so no step chooses them.
fn crowd(edit album: Album, photo: PhotoId) {
  for _ in 0..few_clues {
    _ = add_new_clue(edit album, photo, Span {}, calendar, "filler")
  }
}

test "after any history, just the repeats of standing clues are noticed" (
  crowded_photos: Crowded,
  steps: List<Step>,
) {
  var story = Story.new(3), typings = List<Typing>()
  for n in 1..=crowded_photos { crowd(edit story.album, PhotoId(n)) }
  for step in steps + [:revise(:save)] {
    match step {
      :enter(typing) => {
        expect_entry(edit story, typing)
        typings.push(typing)
      }
      :again(choice) => if not typings.is_empty() {
        expect_entry(edit story, typings[Int(choice) % typings.size])
      }
      :revise(revision) => _ = story.apply(revision)
    }
  }

  expect story.album.saved_clues().filter(clue => clue.note != "filler") == story.standing
  for typing in typings { expect_entry(edit story, typing) }
}

test "a crowded photo's clue that's credited is then repeated by its new source alone" {
  var story = Story.new(3)
  crowd(edit story.album, 1)
  anns = Typing { photo: 1, other: 1, span: 0, side: :after, has_note: false, by: :ann }
  for _ in 0..2 { expect_entry(edit story, anns) }  // The second makes the index.
  _ = story.apply(:credit(0, :bo))
  expect_entry(edit story, Typing { ..anns, by: :bo })
  expect_entry(edit story, anns)
  expect story.standing.size == 2
}

// Parts of a word, as they're typed and as they're meant. One with no meaning would lose text.
type PieceKind = alphanumeric | quotation | other

table Piece         | typed: Str     | meant: Str? | kind: PieceKind {
  letter            | "a"            | "a"         | :alphanumeric
  digit             | "7"            | "7"         | :alphanumeric
  accented          | "é"            | "é"         | :alphanumeric
  combined          | "e\u{308}"     | "e\u{308}"  | :alphanumeric
  symbol            | "♥\u{fe0f}"    | "♥\u{fe0f}" | :other
  dash              | "-"            | "-"         | :other
  hash              | "#"            | "#"         | :other
  single            | `'b #"\'`      | `b #"\`     | :quotation
  double            | `"c' #\"\d\\"` | `c' #"\d\`  | :quotation
  dollar            | `$'e\' #'`     | `e' #`      | :quotation
  empty             | `''`           | ""          | :quotation
  escaped_space     | `\ `           | " "         | :other
  escaped_single    | `\'`           | "'"         | :other
  escaped_double    | `\"`           | `"`         | :other
  escaped_hash      | `\#`           | "#"         | :other
  escaped_backslash | `\\`           | `\`         | :other
  comment           | " #"           | none        | :other
  tabbed_comment    | "\t#"          | none        | :other
  path              | `\a`           | none        | :other
  escaped_dollar    | `\$`           | none        | :other
  cr                | "\r#"          | none        | :other
}

fn expect_kept_or_refused(edit album: Album, pieces: [Piece]) {
  start = "{album.next_photo_id()}:"
  line = "add {start}{pieces.map(piece => piece.typed).join("")}:"
  var is_touching = false
  for at in 1..pieces.size {
    pair = (pieces[at - 1].kind, pieces[at].kind)
    if pair is (:alphanumeric, :quotation) | (:quotation, :alphanumeric) { is_touching = true }
  }

  if is_touching or pieces.any(piece => piece.meant is none) {
    expect apply_batch(edit album, line, none) fails Refusal.bad_line(..)
  } else {
    meant = pieces.filter_map(piece => piece.meant).join("")
    expect apply_batch(edit album, line, none) == "added {start}{meant}:\n"
  }
}

test "a line of a batch is refused exactly when it would lose text" (pieces: List<Piece>) {
  var story = Story.new(0)
  expect_kept_or_refused(edit story.album, pieces)
}

test "every line of two or three pieces is refused exactly when it would lose text" {
  var story = Story.new(0)
  first = each(Piece.all)
  for second in Piece.all {
    expect_kept_or_refused(edit story.album, [first, second])
    for third in Piece.all {
      expect_kept_or_refused(edit story.album, [first, second, third])
    }
  }
}

type Year = Int where -2 <= it <= 2

type Line =
  | date(Picture, Year)
  | link(Picture, Year, Picture)
  | withdraw(Picture)
  | credit(Picture)
  | remove(Picture)
  | blank
  | comment

// Clues that have no note may be repeats.
fn Line.text(self, note: Str) -> Text {
  match self {
    :date(photo, year) => "date p{photo} {year}..{year + 1} --note '{note}'"
    :link(photo, gap, other) => "link p{photo} {gap}.. after p{other} --note '{note}'"
    :withdraw(number) => "withdraw {number}"
    :credit(number) => "credit {number} Tom"
    :remove(photo) => "remove p{photo}"
    :blank => ""
    :comment => "# clue 1"
  }
}

fn refusal_of(edit album: Album, input: Str) -> Text? {
  _ = apply_batch(edit album, input, none) catch Refusal(reason) { return wording.refusal(reason) }

  none
}

// The numbers that follow a word such as "clue" or "clues", in a chain or a list.
fn cited(reason: Str, noun: Str) -> List<Int> {
  var numbers = List<Int>(), is_listing = false
  for word in reason.words() {
    if word.trim_chars(ascii_set(",:")).to_int() is some(number) {
      if is_listing { numbers.push(number) }
    } else {
      is_listing = word == noun or word == "{noun}s"
    }
  }

  numbers
}

test "a refused batch cites saved clues by number, and its own by the lines that entered them" (
  earlier: List<Line>,
  lines: List<Line>,
) {
  var story = Story.new(3)
  for line in earlier { _ = refusal_of(edit story.album, line.text("")) }
  _ = story.apply(:save)
  saved = story.album.saved_clues().map(clue => Int(clue.id))

  // Each line is first tried alone, where a refusal gives the earlier lines' clues their numbers.
  var accepted = List<Text>(), line_of = Map<Int, Int>()
  for line in lines {
    text = line.text(if accepted.size % 2 == 0 { "" } else { "box" })
    next = Int(story.album.next_clue_id())
    alone = refusal_of(edit story.album, text) else {
      accepted.push(text)
      if Int(story.album.next_clue_id()) > next { line_of[next] = accepted.size }
      continue
    }

    if alone.contains("there's no clue") { continue }
    var fresh = Album.open(store.snapshot("album"))
    message =
      refusal_of(edit fresh, (accepted + [text]).join("\n")) else panic("it's refused alone")
    (_, some(reason)) = message.cut(':') else panic("it names its line")
    culprits = cited(alone, "clue")
    expect cited(reason, "clue") == culprits.filter(number => saved.has(number))
    expect cited(reason, "line") == culprits.filter_map(number => line_of.get(number))
  }
}
