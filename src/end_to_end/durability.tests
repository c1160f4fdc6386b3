// Damaged files, failing disks, kills and power cuts, and the reclaiming of space.
import server/scenarios {
  check_all_or_nothing, main_host, read_file_bytes, run_command, write_file,
}
import ../main { family, output, state, with_album, with_bulky_clue, witnesses }

test "an album that can't be read isn't taken for a refusal" with scenarios {
  with_album(family, () => {
    main_host().edit_disk(disk => _ = disk.files.swap_remove("album/tree.1"))
    result = run_command("album {each("list", "date beach 1956")}")
    expect result.exit_code == 3 and result.stdout == ""
  })
}

test "damage is reported, and never answered from" with scenarios {
  with_album(family, () => {
    expect output("verify") == "verified 3 photos and 4 clues\n"
    var contents = read_file_bytes("album/tree.1") else panic("the album has a tree")
    if each(true, false) { contents[contents.size - 1] ^= 1 } else { _ = contents.pop() }
    write_file("album/tree.1", contents)
    for command in ["verify", "during 1955", "date beach 1956"] {
      result = run_command("album {command}")
      expect result.exit_code == 3 and result.stdout == ""
      expect result.stderr.starts_with("circa: the album is damaged: ")
    }
  })
}

table Change | arguments: Str {
  add        | "album add zoo 1960"
  date       | "album date beach ..1956"
  withdraw   | "album withdraw 3"
  credit     | "album credit 3 Tom"
}

test "whatever fails, a change is saved whole or not at all" with scenarios {
  change = each(Change.all)
  with_album(family, () => check_all_or_nothing(change.arguments, reads: state))
}

test "whatever fails, a batch is saved whole or not at all" with scenarios {
  with_album([], () => check_all_or_nothing("album batch", input: family.join("\n"), reads: state))
}

test "whatever fails, a source is retracted whole or not at all" with scenarios {
  with_album(witnesses, () => check_all_or_nothing("album retract 'Aunt May'", reads: state))
}

test "the space of a withdrawn clue is reclaimed" with scenarios {
  with_bulky_clue(() => {
    _ = output("withdraw 5")
    expect read_file_bytes("album/tree.1") is none
    expect read_file_bytes("album/tree.2") is some(contents) and contents.size < 4096
  })
}

test "a change succeeds, with a warning, if space can't be reclaimed" with scenarios {
  with_bulky_clue(() => {
    main_host().edit_disk(disk => disk.files["album/tree.2/in the way"] = [])
    result = run_command("album withdraw 5")
    expect result.exit_code == 0 and result.stdout.starts_with("withdrew clue 5: ")
    expect result.stderr.starts_with("circa: the change is saved, but old space wasn't reclaimed: ")
    expect output("verify") == "verified 3 photos and 4 clues\n"
  })
}

test "whatever fails while space is reclaimed, the album is whole" with scenarios {
  // A copy that fails is left for the next change to make, so the album may be in either tree.
  layout: List<Text> = ["album/head", "album/tree.1", "album/tree.2"]
  reads: List<Text> = ["album list", "album verify"]
  with_bulky_clue(
    () => check_all_or_nothing("album withdraw 5", reads: reads, ignored_files: layout)
  )
}
