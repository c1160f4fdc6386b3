// Helpers and sample albums for the tests in end_to_end/, which run the real main on a simulated
// machine.
import sim
import server/scenarios { CommandResult, run_command }

pub fn with_no_album(scene: fn()) { scenarios.run(main, autostart: false, () => scene()) }

// Runs a scene on an album that these commands have made.
pub fn with_album(setup: [Str], scene: fn()) {
  with_no_album(() => {
    _ = output("init")
    for command in setup { _ = output(command) }
    scene()
  })
}

// What a command prints, which has to succeed.
pub fn output(command: Str, folder: Str = "album", input: Str = "") -> Text {
  result = run_command("{folder} {command}", input: input)
  expect result == CommandResult { stdout: result.stdout }
  result.stdout
}

pub fn batch_output(input: Str, options: Str = "") -> Text {
  output("batch {options}", input: input)
}

pub fn refusal(message: Str) -> CommandResult {
  CommandResult { exit_code: 1, stderr: "circa: {message}\n" }
}

pub fn expect_refusal(command: Str, message: Str) {
  expect run_command("album {command}") == refusal(message)
}

// Returns why a batch is refused, from its line's number on.
pub fn batch_refusal(input: Str, options: Str = "") -> Text {
  result = run_command("album batch {options}", input: input)
  reason = result.stderr.trim_prefix("circa: nothing is saved, because of ").trim_suffix("\n")
  expect result == refusal("nothing is saved, because of {reason}")
  reason
}

pub const family: List<Str> = [
  "add wedding 1950..1955 --note 'pencilled on the back'",
  "add picnic",
  "add beach ..1959",
  "link picnic 2..5 after wedding",
  "link picnic 3.. before beach",
]

pub const witnesses: List<Str> = [
  "add wedding 1950..1955 --note 'pencilled on the back' --from 'Aunt May'",
  "date wedding 1948..1962 --from Tom",
  "add picnic",
  "link picnic 2..5 after wedding --from tom",
  "add harbour 1941..1944 --from 'the ship list'",
  "add christening 1956..1958 --from 'Aunt May'",
  "link christening 1.. after picnic",
]

// Commands that show all that an album holds, for the checks that compare two albums.
pub const state: List<Text> = [
  "album list",
  "album clues",
  "album during 1955 --plan",
  "album verify",
]

// Withdrawing clue 5 leaves so much waste that the tree is copied.
pub fn with_bulky_clue(scene: fn()) {
  with_album(family, () => {
    _ = batch_output("date beach 1956 --note {"x".repeat(1 << 20)}")
    scene()
  })
}

// Each kind of command makes fewer file operations than this.
pub table Workload | operation_limit: Int {
  question         | 30
  change           | 60
  change_and_copy  | 120
}

// Runs the test once for each of a command's file operations, pausing it there to call `meanwhile`.
// Returns both results. The second is none in the runs where the command ended first.
pub fn pause_at_each_operation<T>(
  arguments: Str,
  workload: Workload,
  meanwhile: concurrent fn() -> T,
) -> (CommandResult, T?) {
  n = each(1..=workload.operation_limit)
  (result, outcome) =
    sim.pause_at_file_operation(n, 1m, () => run_command(arguments), _ => meanwhile())
  if n == workload.operation_limit { expect outcome is none }  // So no operation was left out.
  (result, outcome)
}
