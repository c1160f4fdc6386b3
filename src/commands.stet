// What can be asked of an album, as it's typed.
import cli
import ./spans { Span }

pub type Command =
  | init                                  // start an album in a new or empty folder
  | add(name: Name, years: Typed?, Note)  // add a photo, and a clue to its years
  | date(name: Name, years: Typed, Note)  // add a clue to a photo's years
  // add a clue such as: picnic 2..5 after wedding
  | link(name: Name, years: Typed, side: Side, other: Name, Note)
  | withdraw(clue: Int)  // take back a clue, by its number
  | remove(name: Name)   // remove a photo that has no clues
  | list                 // print every photo's range
  | clues                // print every clue

pub Command is cli.Cli

pub type Side = before | after

pub data Note {
  note: Line?,  // where the clue comes from
}

Note is cli.Cli { note as "--note TEXT" }

type Line = Text where is_printable(it), "can't have control characters"
type Name = Line where not it.is_blank(), "can't be blank"

fn is_printable(text: Str) -> Bool { not text.char_list().any(c => c.is_unsafe_to_print()) }

// A span that's read from the command line.
pub data Typed { span: Span }

pub Typed is Shown, FromText {
  misfit = "must be like 1950, 1950..1955, 1950.. or ..1955, with the lower number first"

  fn text(self) -> Text {
    "{@span.low.map(low => "{low}") else ""}..{@span.high.map(high => "{high}") else ""}"
  }

  fn read(text: Str) -> Typed? { Typed { span: try spans.parse(text) } }
}

pub type Kind = creation | change | question

pub fn Command.kind(self) -> Kind {
  match self {
    :init => :creation
    :add(..) | :date(..) | :link(..) | :withdraw(..) | :remove(..) => :change
    :list | :clues => :question
  }
}
