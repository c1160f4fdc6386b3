// These tests run the real main on a simulated machine.
import file_details
import io
import sim
import server/scenarios {
  CommandResult, check_all_or_nothing, check_concurrent, main_host, read_file_bytes, run_command,
  write_file,
}

pub fn with_no_album(scene: fn()) { scenarios.run(main, autostart: false, () => scene()) }

// Runs a scene on an album that these commands have made.
pub fn with_album(setup: [Str], scene: fn()) {
  with_no_album(() => {
    _ = output("init")
    for command in setup { _ = output(command) }
    scene()
  })
}

// What a command prints, which has to succeed.
pub fn output(command: Str, folder: Str = "album", input: Str = "") -> Text {
  result = run_command("{folder} {command}", input: input)
  expect result == CommandResult { stdout: result.stdout }
  result.stdout
}

pub fn batch_output(input: Str, options: Str = "") -> Text {
  output("batch {options}", input: input)
}

pub fn refusal(message: Str) -> CommandResult {
  CommandResult { exit_code: 1, stderr: "circa: {message}\n" }
}

pub fn expect_refusal(command: Str, message: Str) {
  expect run_command("album {command}") == refusal(message)
}

// Returns why a batch is refused, from its line's number on.
pub fn batch_refusal(input: Str, options: Str = "") -> Text {
  result = run_command("album batch {options}", input: input)
  reason = result.stderr.trim_prefix("circa: nothing is saved, because of ").trim_suffix("\n")
  expect result == refusal("nothing is saved, because of {reason}")
  reason
}

test "of two cousins who start the same album at once, only one does" with scenarios {
  with_no_album(() => {
    check_concurrent("album init", "album init", reads: ["album list"])
  })
}

pub const family: List<Str> = [
  "add wedding 1950..1955 --note 'pencilled on the back'",
  "add picnic",
  "add beach ..1959",
  "link picnic 2..5 after wedding",
  "link picnic 3.. before beach",
]

test "an album that can't be read isn't taken for a refusal" with scenarios {
  with_album(family, () => {
    main_host().edit_disk(disk => _ = disk.files.swap_remove("album/tree.1"))
    result = run_command("album {each("list", "date beach 1956")}")
    expect result.exit_code == 3 and result.stdout == ""
  })
}

test "damage is reported, and never answered from" with scenarios {
  with_album(family, () => {
    expect output("verify") == "verified 3 photos and 4 clues\n"
    var contents = read_file_bytes("album/tree.1") else panic("the album has a tree")
    if each(true, false) { contents[contents.size - 1] ^= 1 } else { _ = contents.pop() }
    write_file("album/tree.1", contents)
    for command in ["verify", "during 1955", "date beach 1956"] {
      result = run_command("album {command}")
      expect result.exit_code == 3 and result.stdout == ""
      expect result.stderr.starts_with("circa: the album is damaged: ")
    }
  })
}

const state: List<Text> = ["album list", "album clues", "album during 1955 --plan", "album verify"]

table Change | arguments: Str {
  add        | "album add zoo 1960"
  date       | "album date beach ..1956"
  withdraw   | "album withdraw 3"
  credit     | "album credit 3 Tom"
}

test "whatever fails, a change is saved whole or not at all" with scenarios {
  change = each(Change.all)
  with_album(family, () => check_all_or_nothing(change.arguments, reads: state))
}

test "whatever fails, a batch is saved whole or not at all" with scenarios {
  with_album([], () => check_all_or_nothing("album batch", input: family.join("\n"), reads: state))
}

// Withdrawing clue 5 leaves so much waste that the tree is copied.
pub fn with_bulky_clue(scene: fn()) {
  with_album(family, () => {
    input = "date beach 1956 --note {"x".repeat(1 << 20)}"
    _ = batch_output(input)
    scene()
  })
}

test "the space of a withdrawn clue is reclaimed" with scenarios {
  with_bulky_clue(() => {
    _ = output("withdraw 5")
    expect read_file_bytes("album/tree.1") is none
    expect read_file_bytes("album/tree.2") is some(contents) and contents.size < 4096
  })
}

test "a change succeeds, with a warning, if space can't be reclaimed" with scenarios {
  with_bulky_clue(() => {
    main_host().edit_disk(disk => disk.files["album/tree.2/in the way"] = [])
    result = run_command("album withdraw 5")
    expect result.exit_code == 0 and result.stdout.starts_with("withdrew clue 5: ")
    expect result.stderr.starts_with("circa: the change is saved, but old space wasn't reclaimed: ")
    expect output("verify") == "verified 3 photos and 4 clues\n"
  })
}

test "whatever fails while space is reclaimed, the album is whole" with scenarios {
  // A copy that fails is left for the next change to make, so the album may be in either tree.
  layout: List<Text> = ["album/head", "album/tree.1", "album/tree.2"]
  reads: List<Text> = ["album list", "album verify"]
  with_bulky_clue(
    () => check_all_or_nothing("album withdraw 5", reads: reads, ignored_files: layout)
  )
}

test "a question is answered while the tree is being copied" with scenarios {
  with_bulky_clue(() => {
    (first, second) = each(("album list", "album withdraw 5"), ("album withdraw 5", "album list"))
    check_concurrent(first, second, reads: ["album list", "album verify"])
  })
}

test "a change that's made while the tree is being copied isn't lost" with scenarios {
  with_bulky_clue(() => {
    (first, second) =
      each(("album add zoo", "album withdraw 5"), ("album withdraw 5", "album add zoo"))
    check_concurrent(first, second, reads: ["album list", "album verify"])
  })
}

// The two dates contradict each other, so only the first to arrive may be kept.
table Cousin | arguments: Str {
  early      | "album date wedding 1954"
  late       | "album date beach 1955"
  withdraw   | "album withdraw 3"
  ask        | "album before beach"
}

test "two cousins at once act as if one went after the other" with scenarios {
  (first, second) = (each(Cousin.all), each(Cousin.all))
  with_album(family, () => check_concurrent(first.arguments, second.arguments, reads: state))
}

pub const witnesses: List<Str> = [
  "add wedding 1950..1955 --note 'pencilled on the back' --from 'Aunt May'",
  "date wedding 1948..1962 --from Tom",
  "add picnic",
  "link picnic 2..5 after wedding --from tom",
  "add harbour 1941..1944 --from 'the ship list'",
  "add christening 1956..1958 --from 'Aunt May'",
  "link christening 1.. after picnic",
]

test "whatever fails, a source is retracted whole or not at all" with scenarios {
  with_album(witnesses, () => check_all_or_nothing("album retract 'Aunt May'", reads: state))
}

test "a retraction and another cousin's change act as if one went after the other" with scenarios {
  other = each("album date harbour 1942 --from Tom", "album credit 2 Ann", "album retract tom")
  (first, second) = each(("album retract Tom", other), (other, "album retract Tom"))
  with_album(witnesses, () => check_concurrent(first, second, reads: state))
}

test "two cousins who type the same clue at once make one clue" with scenarios {
  with_album(family, () => {
    check_concurrent(
      "album link beach 6 after wedding",
      "album link wedding 6 before beach",
      reads: state,
    )
  })
}

// Each kind of command makes fewer file operations than this.
table Workload    | operation_limit: Int {
  question        | 30
  change          | 60
  change_and_copy | 120
}

// Runs the test once for each of a command's file operations, pausing it there to call `meanwhile`.
// Returns both results. The second is none in the runs where the command ended first.
fn pause_at_each_operation<T>(
  arguments: Str,
  workload: Workload,
  meanwhile: concurrent fn() -> T,
) -> (CommandResult, T?) {
  n = each(1..=workload.operation_limit)
  (result, outcome) =
    sim.pause_at_file_operation(n, 1m, () => run_command(arguments), _ => meanwhile())
  if n == workload.operation_limit { expect outcome is none }  // So no operation was left out.
  (result, outcome)
}

// What these commands print. They mustn't wait for one that's paused.
fn prompt_outputs(commands: [Str]) -> List<Text> {
  start = Clock.monotonic()
  outputs = commands.map(command => output(command))
  expect Clock.monotonic() - start < 30s
  outputs
}

test "a question doesn't wait for a change, wherever that has got to" with scenarios {
  with_bulky_clue(() => {
    _ = output("credit 3 Tom")
    question = "list --without Tom"
    before = output(question)
    (result, answers) = pause_at_each_operation(
      "album withdraw 5",
      :change_and_copy,
      () => prompt_outputs([question]),
    )
    expect result.exit_code == 0
    if answers is some([answer]) { expect answer == before or answer == output(question) }
  })
}

test "a question doesn't hold up a change, even one that removes its tree" with scenarios {
  with_bulky_clue(() => {
    _ = output("credit 3 Tom")
    question = "list --without Tom"
    before = output(question)
    expect read_file_bytes("album/tree.2") is not none  // The credit left enough waste for a copy.
    (result, replies) =
      pause_at_each_operation("album {question}", :question, () => prompt_outputs(["withdraw 5"]))
    expect result == CommandResult { stdout: before }
      or result == CommandResult { stdout: output(question) }
    expect (replies is none) == (read_file_bytes("album/tree.2") is not none)
  })
}

test "an album that's begun during a question isn't taken for a damaged one" with scenarios {
  with_no_album(() => {
    main_host().edit_disk(disk => disk.folders["album"] = true)
    (result, _) =
      pause_at_each_operation("album list", :question, () => prompt_outputs(["init", "add zoo"]))
    expect result == CommandResult { stdout: "zoo: any year\n" }
      or result == refusal("there's no album in album; init starts one")
  })
}

// The name and contents of each file in a folder.
fn files_in(folder: Path) -> List<(Text, List<u8>)> {
  main_host()
    .run_function(() => io.list_names(folder).map(name => (copy name, io.read("{folder}/{name}"))))
}

fn make_spare_album() {
  for command in ["init", "add harbour", "date harbour 1941"] {
    _ = output(command, folder: "spare")
  }
}

type Swap = moved | deleted | repointed

// Makes the album `spare`, and a link `current` to the other, and returns the name that `swap`
// gives to the spare.
fn Swap.prepare(self) -> Text {
  make_spare_album()
  main_host().run_function(() => file_details.make_symlink("album", "current"))
  if self is :repointed { "current" } else { "album" }
}

// Puts the spare in the album's place. The album is then `old`, unless it's deleted.
fn Swap.swap(self) {
  main_host().run_function(() => {
    if self is :deleted { io.remove_tree("album") } else { io.rename("album", "old") }
    if self is :repointed {
      io.remove("current")
      file_details.make_symlink("spare", "current")
    } else {
      io.rename("spare", "album")
    }
  })
}

test "wherever a change has got to, an album that's put in its place is left as it is"
    with scenarios {
  set_time_limit(120s)
  swap = each(Swap.all)
  with_bulky_clue(() => {
    name = swap.prepare()
    spare_files = files_in("spare")
    (result, swapped) =
      pause_at_each_operation("{name} withdraw 5", :change_and_copy, () => swap.swap())
    if swapped is none { return }

    expect files_in(if swap is :repointed { "spare" } else { "album" }) == spare_files
    if swap is :deleted { return }
    clue_count = if result.exit_code == 0 { 4 } else { 5 }
    expect output("verify", folder: "old") == "verified 3 photos and {clue_count} clues\n"
  })
}

// Once the nodes are written, only the head's save is left, which can't keep such a copy out.
test "files that take an album's names before a change is written lose nothing" with scenarios {
  source = each("spare", "album")
  with_album(["add wedding 1950"], () => {
    make_spare_album()
    (had, restored) = (files_in("album"), files_in("./{source}"))
    listed = output("list", folder: source)
    (result, is_restored) = pause_at_each_operation("album add zoo", :change, () => {
      if files_in("album") != had { return false }
      main_host().run_function(() => {
        for (name, contents) in restored { io.save("album/{name}", contents) }
      })

      true
    })

    if is_restored != true { return }
    expect output("list") == if result.exit_code == 0 { listed + "zoo: any year\n" } else { listed }
  })
}

test "a question is answered from one album, even if another is put in its place" with scenarios {
  swap = each(Swap.moved, Swap.repointed)
  with_album(["add wedding 1950"], () => {
    name = swap.prepare()
    (result, _) = pause_at_each_operation("{name} list", :question, () => swap.swap())
    expect result == CommandResult { stdout: "wedding: 1950\n" }
      or result == CommandResult { stdout: "harbour: 1941\n" }
  })
}

test "a batch that's waiting for input keeps to the album that it began on" with scenarios {
  swap = each(Swap.all)
  with_album(["add wedding 1950"], () => {
    name = swap.prepare()
    batch = scenarios.start_command("{name} batch")
    batch.type_text("withdraw 1\n")
    scenarios.wait(1s)
    swap.swap()
    batch.close_input()
    expect batch.wait_for_exit(1m) == if swap is :deleted { 1 } else { 0 }
    expect output("list", folder: name) == "harbour: 1941\n"
    if swap is not :deleted {
      expect output("list", folder: "old") == "wedding: any year\n"
    }
  })
}

// Does what `cp -al album twin` does.
fn link_twin() {
  main_host().run_function(() => {
    io.make_folders("twin")
    for name in io.list_names("album") {
      file_details.make_hard_link("album/{name}", "twin/{name}")
    }

    io.sync("twin")
  })
}

test "a hard-linked copy is an album of its own" with scenarios {
  with_album(["add wedding"], () => {
    link_twin()
    _ = output("add picnic")
    expect output("add harbour", folder: "twin") == "added harbour\n"
    expect output("list") == "wedding: any year\npicnic: any year\n"
    expect output("list", folder: "twin") == "wedding: any year\nharbour: any year\n"
  })
}

const both_albums: List<Text> = ["album list", "album verify", "twin list", "twin verify"]

test "hard-linked copies can be changed at the same time" with scenarios {
  with_album(["add wedding"], () => {
    link_twin()
    check_concurrent("album add picnic", "twin add harbour", reads: both_albums)
  })
}

test "whatever fails, a change to a hard-linked copy is whole or absent, in that copy alone"
    with scenarios {
  layout: List<Text> = ["twin/head", "twin/tree.1", "twin/tree.2"]
  with_album(["add wedding"], () => {
    link_twin()
    original = files_in("album")
    check_all_or_nothing("twin add harbour", reads: both_albums, ignored_files: layout)
    expect files_in("album") == original
  })
}

test "a hard-linked copy that's made and changed during a change is an album of its own"
    with scenarios {
  with_album(["add wedding"], () => {
    (result, twin_list) = pause_at_each_operation("album add picnic", :change, () => {
      link_twin()
      expect output("add harbour", folder: "twin") == "added harbour\n"
      output("list", folder: "twin")
    })

    expect result == CommandResult { stdout: "added picnic\n" }
    expect output("list") == "wedding: any year\npicnic: any year\n"
    if twin_list is some(listed) {
      expect listed.ends_with("harbour: any year\n")
      expect output("list", folder: "twin") == listed
    }
  })
}
