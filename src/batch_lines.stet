// Reads the lines of a batch.
import cli
import shlex
import unicode
import ./commands { Change, Command }
import ./refusals { Refusal }

// Returns none for a blank line or a comment.
pub fn read_change(line: Str) -> Change? {
  words = split(line)
  if words.is_empty() { return none }
  arguments = words.map(word => word[..])
  refuse_repeated_options(arguments)
  cli.parse<Change>("circa", arguments) catch _ { fail why_not_a_change(arguments) }
}

// Only a Command can tell a question from a mistake, or suggest `list` for `lst`. It's slower to
// read than a Change, so it's kept for the line that ends the batch.
fn why_not_a_change(arguments: [Str]) -> Refusal {
  _ = cli.parse<Command>("circa", arguments) catch mistake { return :not_a_command("{mistake}") }
  :not_a_change
}

// `cli.parse` keeps an option's last value, and has no `reject_repeats`. It takes a word that's
// spelled like an option for nothing else, except after `--`.
fn refuse_repeated_options(arguments: [Str]) {
  options = arguments[..arguments.find("--") else arguments.size]
  for option in ["--from", "--note"] {
    if options.count(word => word.cut('=').0 == option) > 1 { fail Refusal.repeated_option(option) }
  }
}

const blanks = ascii_set(" \t\r")
const escapable = ascii_set(` '"#\`)

// Words are quoted as in a shell, but a line is refused where a shell would drop something that was
// probably meant as text. A comment has no words.
fn split(line: Str) -> List<Text> {
  if line.cut('\r') is (_, some(rest)) and not rest.is_blank() { fail Refusal.misquoted(:early_cr) }
  var at = line.bytes.skip(0, blanks)
  if line.get(at) == '#' { return [] }
  while line.get(at) is some(byte) {
    at = match byte {
      '\\' => {
        if not (line.get(at + 1) is some(next) and escapable.has(next)) {
          fail Refusal.misquoted(:stray_backslash)
        }

        at + 2
      }
      '\'' | '"' => skip_quotation(line, at)
      '$' if line.get(at + 1) == '\'' => skip_quotation(line, at)
      _ if blanks.has(byte) and line.get(at + 1) == '#' => fail Refusal.misquoted(:late_comment)
      else => at + 1
    }
  }

  shlex.split(line) else fail Refusal.misquoted(:open_quote)
}

// Returns the end of the quotation that opens at `start`, with ', " or $'.
fn skip_quotation(line: Str, start: Size) -> Size {
  opening = if line[start] == '$' { start + 1 } else { start }
  has_escapes = line[start] != '\''
  var at = opening + 1
  loop {
    byte = line.get(at) else fail Refusal.misquoted(:open_quote)
    at += if has_escapes and byte == '\\' { 2 } else { 1 }
    if byte == line[opening] { break }
  }

  if is_alphanumeric(char_before(line, start)) or is_alphanumeric(line.bytes.decode_char(at)?.0) {
    fail Refusal.misquoted(:touching_quote)
  }

  at
}

// The character that ends at `end`, without any accents that were typed after it.
fn char_before(line: Str, end: Size) -> Char? {
  for at in reverse 0..end {
    if line.bytes.decode_char(at) is some((found, _))
        and not unicode.category(found).label.starts_with("M") {
      return found
    }
  }

  none
}

fn is_alphanumeric(found: Char?) -> Bool {
  found is some(c) and (unicode.is_letter(c) or unicode.is_digit(c))
}

expect split(`  # May's attic\loft, box #3`) == []
expect split("# a comment\radd zoo") fails Refusal.misquoted(:early_cr)
expect split("add zoo\r \r") == ["add", "zoo"]
expect split(`add '#4' \#5 a\ #6`) == ["add", "#4", "#5", "a #6"]
expect split(`'' #4`) fails Refusal.misquoted(:late_comment)
expect split(`add scans\`) fails Refusal.misquoted(:stray_backslash)
expect split("add a\\\tb") fails Refusal.misquoted(:stray_backslash)
expect split(`add Ann's`) fails Refusal.misquoted(:open_quote)
expect split(`add "a\"`) fails Refusal.misquoted(:open_quote)
expect split(`add 'Zoë's'`) fails Refusal.misquoted(:touching_quote)
