// What can be asked of an album, as it's typed.
import cli
import ./spans { Span }

// Every command, in the order of the help. std/cli needs them all in one variant, and can't take
// some from another, so `request` sorts them into the types that the rest of the program uses.
pub type Command =
  // start an album in a new or empty folder
  | init
  // add a photo, and a clue to its years, such as 1950..1955
  | add(name: Name, years: Typed?, Origin)
  // add a clue to a photo's years
  | date(name: Name, years: Typed, Origin)
  // add a clue such as: picnic 2..5 after wedding
  | link(name: Name, years: Typed, side: Side, other: Name, Origin)
  // take back a clue, by its number
  | withdraw(clue: Int)
  // set or replace a clue's source
  | credit(clue: Int, source: Name)
  // take back all of a source's clues
  | retract(source: Name)
  // remove a photo that has no clues
  | remove(name: Name)
  // make the changes on standard input, one to a line, all or none
  | batch(Batch)
  // print every photo's range
  | list(Doubts)
  // print every clue
  | clues(Selection)
  // print each source, with how many clues it gives
  | sources
  // print a photo's range, and the clues behind it
  | show(name: Name, Doubts)
  // find the photos from a period
  | during(years: Typed, Listing, Doubts)
  // find the photos from an earlier year than this one
  | before(name: Name, Listing, Doubts)
  // find the photos from a later year than this one
  | after(name: Name, Listing, Doubts)
  // say which of two photos came first
  | order(name: Name, other: Name, Doubts)
  // check the whole album's files, indexes and ranges
  | verify

pub Command is cli.Cli

// These cases repeat Command's, for speed. Reading a line takes time in proportion to the size of
// the type, and a batch would take twice as long if its lines were read as Commands.
pub type Change =
  | add(name: Name, years: Typed?, Origin)
  | date(name: Name, years: Typed, Origin)
  | link(name: Name, years: Typed, side: Side, other: Name, Origin)
  | withdraw(clue: Int)
  | credit(clue: Int, source: Name)
  | retract(source: Name)
  | remove(name: Name)

pub Change is cli.Cli

pub type Side = before | after

pub data Origin {
  source: Name?,  // who gives the clue
  note: Line?,    // where the clue comes from
}

Origin is cli.Cli { source as "--from SOURCE", note as "--note TEXT" }

pub data Batch {
  source: Name?,  // who gives each clue that has no --from of its own
}

Batch is cli.Cli { source as "--from SOURCE" }

pub data Selection {
  source: Name?,  // print only this source's clues
}

Selection is cli.Cli { source as "--from SOURCE" }

pub data Listing {
  certain: Bool,   // leave out the matches that are only possible
  no_clues: Bool,  // leave out the clues responsible
  plan: Bool,      // say which index is read
}

Listing is cli.Cli

pub data Doubts {
  sources: List<Name>,  // answer as if this source were retracted
}

Doubts is cli.Cli { sources as "--without SOURCE" }

type Line = Text where is_printable(it), "can't have control characters"
pub type Name = Line where not it.is_blank(), "can't be blank"

fn is_printable(text: Str) -> Bool { not text.char_list().any(c => c.is_unsafe_to_print()) }

// A span that's read from the command line.
pub data Typed { span: Span }

pub Typed is Shown, FromText {
  misfit = "must be like 1950, 1950..1955, 1950.. or ..1955, with the lower number first"

  fn text(self) -> Text {
    "{@span.low.map(low => "{low}") else ""}..{@span.high.map(high => "{high}") else ""}"
  }

  fn read(text: Str) -> Typed? { Typed { span: try spans.parse(text) } }
}

// `without` is the sources that it does without.
pub data Question { topic: Topic, without: List<Text> }

pub type Topic =
  | list
  | clues(source: Text?)
  | sources
  | show(name: Text)
  | during(years: Span, Listing)
  | before(name: Text, Listing)
  | after(name: Text, Listing)
  | order(name: Text, other: Text)
  | verify

pub type Request = init | change(Change) | batch(default_source: Text?) | question(Question)

pub fn Command.request(self) -> Request {
  match self {
    :init => :init
    :add(name, years, origin) => :change(:add(name, years, origin))
    :date(name, years, origin) => :change(:date(name, years, origin))
    :link(name, years, side, other, origin) => :change(:link(name, years, side, other, origin))
    :withdraw(clue) => :change(:withdraw(clue))
    :credit(clue, source) => :change(:credit(clue, source))
    :retract(source) => :change(:retract(source))
    :remove(name) => :change(:remove(name))
    :batch(batch) => :batch(batch.source)
    :list(doubts) => question(:list, doubts.sources)
    :clues(selection) => question(:clues(selection.source), [])
    :sources => question(:sources, [])
    :show(name, doubts) => question(:show(name), doubts.sources)
    :during(years, listing, doubts) => question(:during(years.span, listing), doubts.sources)
    :before(name, listing, doubts) => question(:before(name, listing), doubts.sources)
    :after(name, listing, doubts) => question(:after(name, listing), doubts.sources)
    :order(name, other, doubts) => question(:order(name, other), doubts.sources)
    :verify => question(:verify, [])
  }
}

fn question(take topic: Topic, take without: List<Text>) -> Request {
  :question(Question { topic, without })
}
