// What can be asked of an album, and the replies.
import cli
import io
import ./album { Album }

pub type Command =
  | init                // start an album in a new or empty folder
  | add(name: Name)     // add a photo
  | remove(name: Name)  // remove a photo
  | list                // print every photo

pub Command is cli.Cli

type Name = Text
  where not it.is_blank(), "can't be blank", is_printable(it), "can't have control characters"

fn is_printable(text: Str) -> Bool { not text.char_list().any(c => c.is_unsafe_to_print()) }

pub type Kind = creation | change | question

pub fn Command.kind(self) -> Kind {
  match self {
    :init => :creation
    :add(..) | :remove(..) => :change
    :list => :question
  }
}

// Makes a change in memory, and returns what to say once it's saved.
pub fn change(edit album: Album, command: Command) -> Text {
  require command.kind() == :change

  match command {
    :add(name) => {
      _ = album.add_photo(name)
      "added {name}\n"
    }
    :remove(name) => {
      album.remove_photo(album.find(name))
      "removed {name}\n"
    }
    else => panic("it isn't a change")
  }
}

pub fn answer(edit album: Album, command: Command, print: fn([u8]) fails io.Error) {
  require command.kind() == :question

  match command {
    :list => album.each_saved_photo((_, photo) => print("{photo.name}\n"))
    else => panic("it isn't a question")
  }
}
