// circa ALBUM COMMAND
import cli
import file_details
import io
import ./album { Album, new_album }
import ./changes
import ./commands { Command, Question }
import ./contents { Saved }
import ./questions
import ./refusals { Refusal }
import ./store { FolderError }
import ./tree { Damaged }
import ./wording

// Dates photographs from clues, and tells certain matches from possible ones.
data Options {
  album: cli.File,  // the folder that keeps the album
  command: Command,
}

Options is cli.Cli { album as "ALBUM", command as "COMMAND" }

// No command gets around `change_album`, whose saves `run` makes a claim about.
claim never uses store.transact except [change_album]

// Every file is reached through the open folder, and none by a path, which may lead elsewhere by
// then.
claim never uses files except [
  io.make_folders,
  io.read_stdin,
  io.Folder.open_to_edit,
  io.Folder.open_to_read,
  io.Folder.create_new,
  io.Folder.exists,
  io.Folder.list,
  io.Folder.list_names,
  io.Folder.lock,
  io.Folder.open,
  io.Folder.open_to_write,
  io.Folder.read,
  io.Folder.remove,
  io.Folder.save,
  io.Folder.sync,
  io.File.read_exact,
  io.File.resize,
  io.File.size,
  io.File.sync,
  io.File.write_at,
  file_details.metadata_of,
]

// Exit codes. A mistake in the command line is 2.
const refused: u8 = 1
const storage_failed: u8 = 3

// `saved` stands for what the folder holds, and is only for proofs (see `Album.open`).
fn run(path: Path, command: Command, saved: ProofOnly<Saved?> = new_album()) {
  // Whatever the command, a sound album is only replaced by a sound one.
  claim before Album.updates(changed) { changed.is_sound() }

  // The path may come to name another album, so a command opens its folder just once.
  claim io.Folder.open_to_edit.calls.size + io.Folder.open_to_read.calls.size <= 1

  match command.request() {
    :init => store.create(path)
    :change(change) =>
      change_album(store.open(path), saved, (edit album) => changes.apply(edit album, change))
    :batch(default_source) => {
      // However slow the input is, the batch keeps to this album, and doesn't hold up other runs.
      folder = store.open(path)
      input = io.read_stdin()
      change_album(
        folder,
        saved,
        (edit album) => changes.apply_batch(edit album, input, default_source),
      )
    }
    :question(question) => ask(path, saved, question)
  }
}

fn ask(path: Path, saved: ProofOnly<Saved?>, question: Question) {
  // Asking changes no file, and takes no lock.
  claim never uses files except [files.read]

  var album = Album.open(store.snapshot(path), saved)
  io.with_stdout(print => questions.answer(edit album, question, print))
}

// Every change is saved here, and its reply is printed only after that.
fn change_album<E>(
  folder: io.Folder,
  saved: ProofOnly<Saved?>,
  change: fn(edit Album) -> Text fails E,
) {
  claim before io.with_stdout(_) { store.transact returned _ }
  claim never uses Stdout except [io.with_stdout]

  var reply = ""
  store.transact(folder, (take stored) => {
    var album = Album.open(stored, saved)
    reply = change(edit album)
    album.updates()
  })

  store.reclaim_space(folder) catch e {
    problem = match e {
      io.Error(error) => error.unquoted()
      FolderError(_) => "the album is gone"
      Damaged(damage) => damage.detail
    }

    io.print_error("circa: the change is saved, but old space wasn't reclaimed: {problem}")
  }

  io.with_stdout(print => print(reply))
}

fn report(exit_code: u8, message: Str) -> u8 {
  io.print_error("circa: {message}")
  exit_code
}

fn main() -> u8 {
  options = cli.read<Options>("circa", reject_repeats: true) catch e { return cli.report(e) }
  run(options.album.path(), options.command) catch e {
    return match e {
      Refusal(refusal) => report(refused, wording.refusal(refusal))
      FolderError(error) => report(refused, wording.folder_error(error, options.album.text()))
      Damaged(damage) => report(storage_failed, "the album is damaged: {damage.detail}")
      io.Error(error) => report(storage_failed, error.unquoted())
    }
  }

  0
}
