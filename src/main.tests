// These tests run the real main on a simulated machine.
import server/scenarios { CommandResult, run_command, write_file }
import ./samples { desk_of, two_readers }

const readers = "name,hours,likes strong,likes weak\nAna,0.5,90%,30%\nBen,2,4/5,0.1\n"

fn with_tool(scene: fn()) {
  scenarios.run(main, autostart: false, files: [("readers.csv", readers)], scene)
}

fn refusal(exit_code: u8, message: Str) -> CommandResult {
  CommandResult { exit_code, stderr: "who-reads-next: {message}\n" }
}

test "the readers come from a file or from standard input" with scenarios {
  expected = CommandResult { stdout: chart.report(two_readers()) }
  with_tool(() => {
    expect run_command("readers.csv --strong 10% --lose 200 --advance 20") == expected
    expect run_command("- --strong 1/10 --lose 200 --advance 20.0", input: readers) == expected
  })
}

test "without --strong, it assumes a half and says so" with scenarios {
  even = chart.report(desk_of(["Ana 0.5 90% 30%", "Ben 2 80% 10%"], "50%", "200", "20"))
  with_tool(() => {
    expect run_command("readers.csv --lose 200 --advance 20").stdout
      == "No --strong was given, so this assumes that half of submissions are strong.\n{even}"
  })
}

test "a mistake in the list exits with 1, and prints no chart" with scenarios {
  with_tool(() => {
    expect run_command("- --lose 1 --advance 1", input: "{readers}ana,1,90%,10%\n")
      == refusal(1, "line 4: ana is listed twice")

    write_file("latin1.csv", concat([readers, [0xe9]]))
    expect run_command("latin1.csv --lose 1 --advance 1")
      == refusal(1, "the list of readers isn't UTF-8 text")
  })
}

test "a missing file or a wrong option exits with 2" with scenarios {
  with_tool(() => {
    expect run_command("x --lose 1 --advance 1") == refusal(2, "\"x\": no such file or folder")
    for (options, culprit) in [
      ("--lose 1", "--advance"),
      ("--lose -1 --advance 1", "--lose"),
      ("--lose 1 --advance 1 --strong 10", "--strong"),
    ] {
      outcome = run_command("readers.csv {options}")
      expect outcome.exit_code == 2 and outcome.stdout == ""
      expect outcome.stderr.lines()[0].contains(culprit)
    }
  })
}
