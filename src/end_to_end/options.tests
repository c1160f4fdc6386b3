// Giving an option twice, on the command line or in a batch.
import server/scenarios { run_command }
import ../main { batch_output, batch_refusal, family, output, with_album }

test "a second --from is a mistake, and doesn't replace the first" with scenarios {
  with_album(["add wedding"], () => {
    result = run_command("album date wedding 1950 --from May --from Tom")
    expect result.exit_code == 2 and result.stdout == ""
    expect result.stderr.contains("--from was given twice")
    expect output("clues") == ""
  })
}

table Taker | command: Str                 | options: List<Str> {
  add       | "add zoo 1960"               | ["--from", "--note"]
  date      | "date picnic 1953"           | ["--from", "--note"]
  link      | "link beach 6 after wedding" | ["--from", "--note"]
  batch     | "batch"                      | ["--from"]
  clues     | "clues"                      | ["--from"]
}

test "no command takes --from or --note twice, however it's typed" with scenarios {
  taker = each(Taker.all)
  option = each(taker.options)
  with_album(family + ["credit 1 May"], () => {
    before = output("clues")
    for first in ["{option} May", "{option}=May"] {
      for second in ["{option} Tom", "{option}=May", "'{option}' May"] {
        line = "{taker.command} {first} {second}"
        alone = run_command("album {line}")
        expect alone.exit_code == 2 and alone.stderr.contains("{option} was given twice")
        expect batch_refusal("add fair\n{line}") == "line 2: {option} was given twice"
      }
    }

    expect output("clues") == before
  })
}

test "a value or a name that's spelled like an option isn't a second one" with scenarios {
  with_album([], () => {
    command = "add --note=--from --from=--note -- --from 1950"
    reply = if each(true, false) { output(command) } else { batch_output(command) }
    expect reply == "added --from\nclue 1: --from is dated 1950, says --note (--from)\n"
    expect output("during 1950 --no-clues --no-clues") == "certain   --from: 1950\n"
  })
}
