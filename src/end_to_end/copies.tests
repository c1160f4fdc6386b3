// Albums that are moved, deleted, replaced or hard-linked while they're in use.
import file_details
import io
import server/scenarios { CommandResult, check_all_or_nothing, check_concurrent, main_host }
import ../main { output, pause_at_each_operation, with_album, with_bulky_clue }

// The name and contents of each file in a folder.
fn files_in(folder: Path) -> List<(Text, List<u8>)> {
  main_host()
    .run_function(() => io.list_names(folder).map(name => (copy name, io.read("{folder}/{name}"))))
}

fn make_spare_album() {
  for command in ["init", "add harbour", "date harbour 1941"] {
    _ = output(command, folder: "spare")
  }
}

type Swap = moved | deleted | repointed

// Makes the album `spare`, and a link `current` to the other, and returns the name that `swap`
// gives to the spare.
fn Swap.prepare(self) -> Text {
  make_spare_album()
  main_host().run_function(() => file_details.make_symlink("album", "current"))
  if self is :repointed { "current" } else { "album" }
}

// Puts the spare in the album's place. The album is then `old`, unless it's deleted.
fn Swap.swap(self) {
  main_host().run_function(() => {
    if self is :deleted { io.remove_tree("album") } else { io.rename("album", "old") }
    if self is :repointed {
      io.remove("current")
      file_details.make_symlink("spare", "current")
    } else {
      io.rename("spare", "album")
    }
  })
}

test "wherever a change has got to, an album that's put in its place is left as it is"
    with scenarios {
  set_time_limit(120s)
  swap = each(Swap.all)
  with_bulky_clue(() => {
    name = swap.prepare()
    spare_files = files_in("spare")
    (result, swapped) =
      pause_at_each_operation("{name} withdraw 5", :change_and_copy, () => swap.swap())
    if swapped is none { return }

    expect files_in(if swap is :repointed { "spare" } else { "album" }) == spare_files
    if swap is :deleted { return }
    clue_count = if result.exit_code == 0 { 4 } else { 5 }
    expect output("verify", folder: "old") == "verified 3 photos and {clue_count} clues\n"
  })
}

// Once the nodes are written, only the head's save is left, which can't keep such a copy out.
test "files that take an album's names before a change is written lose nothing" with scenarios {
  source = each("spare", "album")
  with_album(["add wedding 1950"], () => {
    make_spare_album()
    (had, restored) = (files_in("album"), files_in("./{source}"))
    listed = output("list", folder: source)
    (result, is_restored) = pause_at_each_operation("album add zoo", :change, () => {
      if files_in("album") != had { return false }
      main_host().run_function(() => {
        for (name, contents) in restored { io.save("album/{name}", contents) }
      })

      true
    })

    if is_restored != true { return }
    expect output("list") == if result.exit_code == 0 { listed + "zoo: any year\n" } else { listed }
  })
}

test "a question is answered from one album, even if another is put in its place" with scenarios {
  swap = each(Swap.moved, Swap.repointed)
  with_album(["add wedding 1950"], () => {
    name = swap.prepare()
    (result, _) = pause_at_each_operation("{name} list", :question, () => swap.swap())
    expect result == CommandResult { stdout: "wedding: 1950\n" }
      or result == CommandResult { stdout: "harbour: 1941\n" }
  })
}

test "a batch that's waiting for input keeps to the album that it began on" with scenarios {
  swap = each(Swap.all)
  with_album(["add wedding 1950"], () => {
    name = swap.prepare()
    batch = scenarios.start_command("{name} batch")
    batch.type_text("withdraw 1\n")
    scenarios.wait(1s)
    swap.swap()
    batch.close_input()
    expect batch.wait_for_exit(1m) == if swap is :deleted { 1 } else { 0 }
    expect output("list", folder: name) == "harbour: 1941\n"
    if swap is not :deleted {
      expect output("list", folder: "old") == "wedding: any year\n"
    }
  })
}

// Does what `cp -al album twin` does.
fn link_twin() {
  main_host().run_function(() => {
    io.make_folders("twin")
    for name in io.list_names("album") {
      file_details.make_hard_link("album/{name}", "twin/{name}")
    }

    io.sync("twin")
  })
}

test "a hard-linked copy is an album of its own" with scenarios {
  with_album(["add wedding"], () => {
    link_twin()
    _ = output("add picnic")
    expect output("add harbour", folder: "twin") == "added harbour\n"
    expect output("list") == "wedding: any year\npicnic: any year\n"
    expect output("list", folder: "twin") == "wedding: any year\nharbour: any year\n"
  })
}

const both_albums: List<Text> = ["album list", "album verify", "twin list", "twin verify"]

test "hard-linked copies can be changed at the same time" with scenarios {
  with_album(["add wedding"], () => {
    link_twin()
    check_concurrent("album add picnic", "twin add harbour", reads: both_albums)
  })
}

test "whatever fails, a change to a hard-linked copy is whole or absent, in that copy alone"
    with scenarios {
  layout: List<Text> = ["twin/head", "twin/tree.1", "twin/tree.2"]
  with_album(["add wedding"], () => {
    link_twin()
    original = files_in("album")
    check_all_or_nothing("twin add harbour", reads: both_albums, ignored_files: layout)
    expect files_in("album") == original
  })
}

test "a hard-linked copy that's made and changed during a change is an album of its own"
    with scenarios {
  with_album(["add wedding"], () => {
    (result, twin_list) = pause_at_each_operation("album add picnic", :change, () => {
      link_twin()
      expect output("add harbour", folder: "twin") == "added harbour\n"
      output("list", folder: "twin")
    })

    expect result == CommandResult { stdout: "added picnic\n" }
    expect output("list") == "wedding: any year\npicnic: any year\n"
    if twin_list is some(listed) {
      expect listed.ends_with("harbour: any year\n")
      expect output("list", folder: "twin") == listed
    }
  })
}
