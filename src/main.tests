// These tests run the real main on a simulated machine.
import server/scenarios { CommandResult, check_all_or_nothing, check_concurrent, run_command }

// Runs a scene on an album that these commands have made.
fn with_album(setup: [Str], scene: fn()) {
  scenarios.run(main, autostart: false, () => {
    _ = output("init")
    for command in setup { _ = output(command) }
    scene()
  })
}

// What a command prints, which has to succeed.
fn output(command: Str) -> Text {
  result = run_command("album {command}")
  expect result == CommandResult { stdout: result.stdout }
  result.stdout
}

fn expect_refusal(command: Str, message: Str) {
  expect run_command("album {command}")
    == CommandResult { exit_code: 1, stderr: "circa: {message}\n" }
}

test "photos are added and removed by name" with scenarios {
  with_album(["add wedding"], () => {
    expect output("add 'Tante Zoë.jpg'") == "added Tante Zoë.jpg\n"
    expect_refusal("add Wedding", "there's already a photo named Wedding")
    expect output("remove wedding") == "removed wedding\n"
    expect_refusal("remove wedding", "there's no photo named wedding")
    expect output("list") == "Tante Zoë.jpg\n"
    expect run_command("album add ' '").exit_code == 2
    expect run_command("album add 'a\tb'").exit_code == 2
  })
}

test "an album is only made by init, and only once" with scenarios {
  with_album([], () => {
    expect_refusal("init", "album isn't empty")
    expect run_command("other add wedding") == CommandResult {
      exit_code: 1,
      stderr: "circa: there's no album in other; init starts one\n",
    }
  })
}

test "whatever fails, init makes an album or can be run again" with scenarios {
  scenarios.run(main, autostart: false, () => {
    check_all_or_nothing("album init", reads: ["album list"])
  })
}
