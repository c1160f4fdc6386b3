// Several commands that use one album at the same time.
import server/scenarios { CommandResult, check_concurrent, main_host, read_file_bytes }
import ../main {
  family, output, pause_at_each_operation, refusal, state, with_album, with_bulky_clue,
  with_no_album, witnesses,
}

test "of two cousins who start the same album at once, only one does" with scenarios {
  with_no_album(() => {
    check_concurrent("album init", "album init", reads: ["album list"])
  })
}

// The two dates contradict each other, so only the first to arrive may be kept.
table Cousin | arguments: Str {
  early      | "album date wedding 1954"
  late       | "album date beach 1955"
  withdraw   | "album withdraw 3"
  ask        | "album before beach"
}

test "two cousins at once act as if one went after the other" with scenarios {
  (first, second) = (each(Cousin.all), each(Cousin.all))
  with_album(family, () => check_concurrent(first.arguments, second.arguments, reads: state))
}

test "a retraction and another cousin's change act as if one went after the other" with scenarios {
  other = each("album date harbour 1942 --from Tom", "album credit 2 Ann", "album retract tom")
  (first, second) = each(("album retract Tom", other), (other, "album retract Tom"))
  with_album(witnesses, () => check_concurrent(first, second, reads: state))
}

test "two cousins who type the same clue at once make one clue" with scenarios {
  with_album(family, () => {
    check_concurrent(
      "album link beach 6 after wedding",
      "album link wedding 6 before beach",
      reads: state,
    )
  })
}

test "a question is answered while the tree is being copied" with scenarios {
  with_bulky_clue(() => {
    (first, second) = each(("album list", "album withdraw 5"), ("album withdraw 5", "album list"))
    check_concurrent(first, second, reads: ["album list", "album verify"])
  })
}

test "a change that's made while the tree is being copied isn't lost" with scenarios {
  with_bulky_clue(() => {
    (first, second) =
      each(("album add zoo", "album withdraw 5"), ("album withdraw 5", "album add zoo"))
    check_concurrent(first, second, reads: ["album list", "album verify"])
  })
}

// What these commands print. They mustn't wait for one that's paused.
fn prompt_outputs(commands: [Str]) -> List<Text> {
  start = Clock.monotonic()
  outputs = commands.map(command => output(command))
  expect Clock.monotonic() - start < 30s
  outputs
}

test "a question doesn't wait for a change, wherever that has got to" with scenarios {
  with_bulky_clue(() => {
    _ = output("credit 3 Tom")
    question = "list --without Tom"
    before = output(question)
    (result, answers) = pause_at_each_operation(
      "album withdraw 5",
      :change_and_copy,
      () => prompt_outputs([question]),
    )
    expect result.exit_code == 0
    if answers is some([answer]) { expect answer == before or answer == output(question) }
  })
}

test "a question doesn't hold up a change, even one that removes its tree" with scenarios {
  with_bulky_clue(() => {
    _ = output("credit 3 Tom")
    question = "list --without Tom"
    before = output(question)
    expect read_file_bytes("album/tree.2") is not none  // The credit left enough waste for a copy.
    (result, replies) =
      pause_at_each_operation("album {question}", :question, () => prompt_outputs(["withdraw 5"]))
    expect result == CommandResult { stdout: before }
      or result == CommandResult { stdout: output(question) }
    expect (replies is none) == (read_file_bytes("album/tree.2") is not none)
  })
}

test "an album that's begun during a question isn't taken for a damaged one" with scenarios {
  with_no_album(() => {
    main_host().edit_disk(disk => disk.folders["album"] = true)
    (result, _) =
      pause_at_each_operation("album list", :question, () => prompt_outputs(["init", "add zoo"]))
    expect result == CommandResult { stdout: "zoo: any year\n" }
      or result == refusal("there's no album in album; init starts one")
  })
}
