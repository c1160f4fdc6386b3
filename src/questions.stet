// The commands that only read an album.
import io
import ./album { Album }
import ./commands { Command }
import ./wording

pub fn answer(edit album: Album, command: Command, print: fn([u8]) fails io.Error) {
  require command.kind() == :question

  match command {
    :list =>
      album.each_saved_photo((_, photo) => print("{photo.name}: {wording.range(photo.range())}\n"))
    :clues => for clue in album.saved_clues() { print("{wording.clue(edit album, clue)}\n") }
    else => panic("it isn't a question")
  }
}
