// The commands that change an album.
import ./album { Album }
import ./batch_lines
import ./clues { Clue, ClueId, PhotoId, calendar }
import ./commands { Change, Origin }
import ./narrowing { Conflict }
import ./refusals { Refusal, Unsaved }
import ./spans { Span }
import ./wording

// Makes a change in memory, and returns what to say once it's saved.
pub fn apply(edit album: Album, change: Change) -> Text {
  proved require album.is_sound()
  claim if succeeds { album.is_sound() }

  done = apply_one(edit album, change, none)
  done + moved_ranges(edit album)
}

// Like `apply`, for a command on each line. A clue with no source gets `default_source`.
pub fn apply_batch(edit album: Album, input: [u8], default_source: Text?) -> Text {
  proved require album.is_sound()
  claim if succeeds { album.is_sound() }

  text = input.utf8() else fail Refusal.not_utf8
  var done = "", unsaved = Unsaved { first: album.next_clue_id() }
  for index, line in text.lines() {
    next_clue = album.next_clue_id()
    reply = {
      change = batch_lines.read_change(line) else continue
      apply_one(edit album, change, default_source)
    } catch Refusal(reason) {
      fail Refusal.bad_line(index + 1, reason, unsaved)
    }

    if album.next_clue_id() != next_clue { unsaved.lines.push(index + 1) }
    done.add(reply)
  }

  done + moved_ranges(edit album)
}

fn apply_one(edit album: Album, change: Change, default_source: Text?) -> Text {
  proved require album.is_sound()
  claim if succeeds { album.is_sound() }

  match change {
    :add(name, years, origin) => {
      photo = album.add_photo(name)
      typed = years else {
        if origin.note is not none { fail Refusal.note_without_years }
        if origin.source is not none { fail Refusal.source_without_years }
        return "added {name}\n"
      }

      "added {name}\n" + enter_clue(edit album, photo, typed.span, calendar, origin, default_source)
    }
    :date(name, years, origin) =>
      enter_clue(edit album, album.find(name), years.span, calendar, origin, default_source)
    :link(name, years, side, other, origin) => {
      (first, second) = (album.find(name), album.find(other))
      if first == second { fail Refusal.link_to_itself }
      span = if side is :after { years.span } else { years.span.negated() }
      enter_clue(edit album, first, span, second, origin, default_source)
    }
    :withdraw(number) => {
      clue = narrowing.withdraw_clue(edit album, ClueId(number))
      withdrawals(edit album, [clue])
    }
    :retract(source) => {
      retracted = narrowing.retract(edit album, [source])
      withdrawals(edit album, retracted)
    }
    :credit(number, source) => {
      clue = album.credit(ClueId(number), source)
      "{wording.clue(edit album, clue)}\n"
    }
    :remove(name) => {
      album.remove_photo(album.find(name))
      "removed {name}\n"
    }
  }
}

fn enter_clue(
  edit album: Album,
  photo: PhotoId,
  span: Span,
  anchor: PhotoId,
  origin: Origin,
  default_source: Text?,
) -> Text {
  proved require album.is_sound()
  claim if succeeds { album.is_sound() }

  typed = Clue {
    id: album.next_clue_id(),
    photo,
    anchor,
    span,
    note: origin.note else "",
    source: origin.source else default_source,
  }

  outcome = narrowing.enter_clue(edit album, typed) catch Conflict(conflict) {
    fail Refusal.contradiction(wording.explain(edit album, conflict))
  }

  match outcome {
    :added => "{wording.clue(edit album, typed)}\n"
    :repeat_of(original) => "already have {wording.clue(edit album, original)}\n"
  }
}

fn withdrawals(edit album: Album, withdrawn: [Clue]) -> Text {
  claim album.is_unedited(old album)

  var lines = ""
  for clue in withdrawn { lines.add("withdrew {wording.clue(edit album, clue)}\n") }
  lines
}

// A line for each photo whose range isn't what it was when the album was opened.
fn moved_ranges(edit album: Album) -> Text {
  claim album.is_unedited(old album)

  var lines = List<Text>()
  for (id, was) in album.moved_photos() {
    photo = album.photo(id)
    lines.push("  {photo.name}: {wording.range(photo.range())} (was {wording.range(was)})\n")
  }

  lines.join("")
}
