// The commands that change an album.
import ./album { Album }
import ./clues { ClueId, PhotoId, calendar }
import ./commands { Command, Note }
import ./narrowing { Conflict }
import ./spans { Span }
import ./wording

pub data Refused { message: Text }

// Makes a change in memory, and returns a line for each thing that it did.
pub fn apply(edit album: Album, command: Command) -> Text {
  require command.kind() == :change

  match command {
    :add(name, years, note) => {
      photo = album.add_photo(name)
      typed = years else {
        if note.note is not none {
          fail Refused { message: "a note belongs to a clue, so it needs years" }
        }

        return "added {name}\n"
      }

      "added {name}\n" + add_clue(edit album, photo, typed.span, calendar, note)
    }
    :date(name, years, note) => add_clue(edit album, album.find(name), years.span, calendar, note)
    :link(name, years, side, other, note) => {
      (first, second) = (album.find(name), album.find(other))
      if first == second {
        fail Refused { message: "a link needs two different photos" }
      }

      span = if side is :after { years.span } else { years.span.negated() }
      add_clue(edit album, first, span, second, note)
    }
    :withdraw(number) => {
      clue = narrowing.withdraw_clue(edit album, ClueId(number))
      "withdrew {wording.clue(edit album, clue)}\n"
    }
    :remove(name) => {
      album.remove_photo(album.find(name))
      "removed {name}\n"
    }
    else => panic("it isn't a change")
  }
}

fn add_clue(edit album: Album, photo: PhotoId, span: Span, anchor: PhotoId, note: Note) -> Text {
  clue = narrowing.add_clue(
    edit album,
    photo,
    span,
    anchor,
    note.note else "",
  ) catch Conflict(conflict) {
    fail Refused { message: wording.conflict(edit album, conflict) }
  }

  "{wording.clue(edit album, clue)}\n"
}

// A line for each photo whose range isn't what it was when the album was opened.
pub fn moved_ranges(edit album: Album) -> Text {
  var lines = List<Text>()
  for (id, was) in album.moved_photos() {
    photo = album.photo(id)
    lines.push("  {photo.name}: {wording.range(photo.range())} (was {wording.range(was)})\n")
  }

  lines.join("")
}
