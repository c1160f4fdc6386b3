// Why a command is refused. The module `wording` says each of these.
import ./clues { ClueId }

pub type Refusal =
  | no_such_photo(Text)
  | name_taken(Text)
  | no_such_clue(ClueId)
  | no_such_source(Text)
  | still_has_clues(name: Text, clues: List<ClueId>)
  | note_without_years
  | source_without_years
  | link_to_itself
  | contradiction(Contradiction)
  // The rest are only for a batch, and those after `bad_line` are only found inside it.
  | not_utf8
  | bad_line(number: Int, reason: Refusal, unsaved: Unsaved)
  | misquoted(Slip)
  | repeated_option(Text)
  | not_a_command(mistake: Text)
  | not_a_change

// What a refused clue says, what each clue of its chain says, and the limit that the chain sets.
// They're already in words, since the photos' names go when the album is closed.
pub data Contradiction { refused: Text, chain: List<(ClueId, Text)>, limit: Text }

// The ways in which a shell would drop some of a line's text.
pub type Slip = early_cr | late_comment | stray_backslash | open_quote | touching_quote

// The lines that entered a batch's clues, which were numbered from `first` on. A refusal names
// those clues by their lines, since they won't be saved, and later ones will take their numbers.
pub data Unsaved { first: ClueId = 0, lines: List<Int> = [] }

pub fn Unsaved.line_of(self, id: ClueId) -> Int? { @lines.get(Int(id) - Int(@first)) }
