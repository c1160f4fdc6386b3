// How ranges, clues and refusals are put into words.
import ./album { Album }
import ./clues { Clue, ClueId, PhotoId, calendar }
import ./narrowing { Conflict }
import ./refusals { Contradiction, Refusal, Slip, Unsaved }
import ./spans { Span }
import ./store { FolderError }

pub fn range(span: Span) -> Text {
  match (span.low, span.high) {
    (some(low), some(high)) => if low == high { "{low}" } else { "{low} to {high}" }
    (some(low), none) => "{low} or later"
    (none, some(high)) => "{high} or earlier"
    (none, none) => "any year"
  }
}

// The words that go between two photos' names, where the first is `span` years after the second.
pub fn gap(span: Span) -> Text {
  match (span.low, span.high) {
    (some(low), some(high)) if low == high => offset(low)
    (some(low), some(high)) if low >= 0 => "{low} to {high} years after"
    (some(low), some(high)) if high <= 0 => "{-high} to {-low} years before"
    (some(low), some(high)) => "from {offset(low)} to {offset(high)}"
    (some(0), none) => "no earlier than"
    (some(low), none) => if low > 0 {
      "at least {offset(low)}"
    } else {
      "no earlier than {offset(low)}"
    }
    (none, some(0)) => "no later than"
    (none, some(high)) => if high < 0 {
      "at least {offset(high)}"
    } else {
      "no later than {offset(high)}"
    }
    (none, none) => "any time before or after"
  }
}

fn offset(years: Int) -> Text {
  if years == 0 { return "in the same year as" }
  unit = if years.abs() == 1 { "year" } else { "years" }
  "{years.abs()} {unit} {if years > 0 { "after" } else { "before" }}"
}

pub fn statement(edit album: Album, photo: PhotoId, span: Span, anchor: PhotoId) -> Text {
  claim album.is_unedited(old album)

  name = copy album.photo(photo).name
  if anchor == calendar { return "{name} is dated {range(span)}" }
  "{name} is {gap(span)} {album.photo(anchor).name}"
}

pub fn clue(edit album: Album, given: Clue) -> Text {
  claim album.is_unedited(old album)

  "clue {given.id}: {unnumbered_clue(edit album, given)}"
}

fn unnumbered_clue(edit album: Album, given: Clue) -> Text {
  claim album.is_unedited(old album)

  source = if given.source is some(name) { ", says {name}" } else { "" }
  note = if given.note.is_empty() { "" } else { " ({given.note})" }
  "{statement(edit album, given.photo, given.span, given.anchor)}{source}{note}"
}

pub fn clue_numbers(ids: [ClueId]) -> Text { numbered("clue", ids.map(id => Int(id))) }

fn numbered(noun: Str, numbers: [Int]) -> Text {
  "{noun}{if numbers.size == 1 { "" } else { "s" }} {numbers.map(number => "{number}").join(", ")}"
}

// How a refusal names these clues, as in "clues 3, 4 and line 2".
fn culprits(ids: [ClueId], unsaved: Unsaved) -> Text {
  saved = ids.filter(id => unsaved.line_of(id) is none)
  lines = ids.filter_map(id => unsaved.line_of(id))
  if lines.is_empty() { return clue_numbers(saved) }
  if saved.is_empty() { return numbered("line", lines) }
  "{clue_numbers(saved)} and {numbered("line", lines)}"
}

pub fn refusal(reason: Refusal, unsaved: Unsaved = Unsaved {}) -> Text {
  match reason {
    :no_such_photo(name) => "there's no photo named {name}"
    :name_taken(name) => "there's already a photo named {name}"
    :no_such_clue(id) => "there's no clue {id}"
    :no_such_source(source) => "there's no clue from {source}"
    :still_has_clues(name, ids) => "{name} is still named in {culprits(ids, unsaved)}"
    :note_without_years => "a note belongs to a clue, so it needs years"
    :source_without_years => "a source belongs to a clue, so it needs years"
    :link_to_itself => "a link needs two different photos"
    :contradiction(found) => contradiction(found, unsaved)
    :not_utf8 => "the input isn't UTF-8"
    :bad_line(number, problem, entered) =>
      "nothing is saved, because of line {number}: {refusal(problem, entered)}"
    :misquoted(slip) => quoting_advice(slip)
    :repeated_option(option) => "{option} was given twice"
    :not_a_command(mistake) => mistake
    :not_a_change =>
      "a batch can only add, date, link, withdraw and remove, or credit or retract a source"
  }
}

table quoting_advice(slip: Slip) -> Str {
  :early_cr        => "a CR has more text after it. Save the file with LF or CR LF line endings"
  :late_comment    => "a word starts with #. Quote it, as in 'scan #4', or give a comment a line of its own"
  :stray_backslash => `a backslash would be dropped. Double it, or quote the word, as in 'scans\a.jpg'`
  :open_quote      => `a quote is left open. Close it, or for an apostrophe, quote the word, as in "May's"`
  :touching_quote  => `a quotation touches a letter or digit. Quote the whole word, as in "May's"`
}

pub fn explain(edit album: Album, found: Conflict) -> Contradiction {
  Clue { photo, anchor, span, .. } = found.clue
  reach = clues.chain_reach(found.chain, anchor, photo, found.end) else panic("it sets a limit")
  limit = if found.end is :latest { Span { high: reach } } else { Span { low: -reach } }
  Contradiction {
    refused: statement(edit album, photo, span, anchor),
    chain: found.chain.map(link => (link.id, unnumbered_clue(edit album, link))),
    limit: statement(edit album, photo, limit, anchor),
  }
}

fn contradiction(found: Contradiction, unsaved: Unsaved) -> Text {
  var text = "refused: {found.refused}\nIt conflicts with this chain:\n"
  for (id, says) in found.chain { text.add("  {culprits([id], unsaved)}: {says}\n") }
  text + "by which {found.limit}"
}

pub fn folder_error(error: FolderError, folder: Str) -> Text {
  match error {
    :no_store => "there's no album in {folder}; init starts one"
    :not_empty => "{folder} isn't empty"
    :not_folder => "{folder} isn't a folder"
    :gone => "nothing is saved, because {folder} was deleted or replaced"
  }
}

expect gap(Span { low: 2, high: 5 }) == "2 to 5 years after"
expect gap(Span { low: -5, high: 0 }) == "0 to 5 years before"
expect gap(Span { low: -1, high: 2 }) == "from 1 year before to 2 years after"
expect gap(Span.exactly(0)) == "in the same year as"
expect gap(Span.exactly(-1)) == "1 year before"
expect gap(Span.exactly(1000)) == "1000 years after"
expect gap(Span { low: 1 }) == "at least 1 year after"
expect gap(Span { low: 0 }) == "no earlier than"
expect gap(Span { low: -3 }) == "no earlier than 3 years before"
expect gap(Span { high: -3 }) == "at least 3 years before"
expect gap(Span { high: 0 }) == "no later than"
expect gap(Span { high: 3 }) == "no later than 3 years after"
