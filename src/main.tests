// Tests of the command line, which run the real main on a simulated machine. Other modules' tests
// use these helpers to do the same.
import server/scenarios { CommandResult, run_command, write_file }
import ./samples {
  desk_of, interns_listed, list_header, log_header, three_listed, two_listed, two_readers,
  usual_options,
}

pub fn with_tool(scene: fn()) {
  scenarios.run(main, autostart: false, files: [("readers.csv", two_listed)], scene)
}

pub fn refusal(exit_code: u8, message: Str) -> CommandResult {
  CommandResult { exit_code, stderr: "who-reads-next: {message}\n" }
}

pub fn expect_tables(list: Str, options: Str, log: Str, stdout: Str) {
  with_tool(() => {
    write_file("list.csv", list)
    expect run_command("list.csv {options} --pile -", input: log) == CommandResult { stdout }
  })
}

pub fn expect_refusal(list: Str, log: Str, message: Str) {
  with_tool(() => {
    write_file("list.csv", list)
    expect run_command("list.csv {usual_options} --pile -", input: log) == refusal(1, message)
  })
}

// Runs that succeed.

test "the readers come from a file or from standard input" with scenarios {
  expected = CommandResult { stdout: chart.report(two_readers()) }
  with_tool(() => {
    expect run_command("readers.csv --strong 10% --lose 200 --advance 20") == expected
    expect run_command("- --strong 1/10 --lose 200 --advance 20.0", input: two_listed) == expected
  })
}

test "the log comes from a file or from standard input" with scenarios {
  log = "{log_header}Salt Road,Ana,yes\n"
  with_tool(() => {
    write_file("pile.csv", log)
    outcome = run_command("- {usual_options} --pile pile.csv", input: two_listed)
    expect outcome.stdout.lines()[3] == "Salt Road   Ben reads  25%"
    expect run_command("readers.csv {usual_options} --pile -", input: log) == outcome
  })
}

test "without --strong, it assumes a half and says so" with scenarios {
  even = chart.report(desk_of(["Ana 0.5 90% 30%", "Ben 2 80% 10%"], "50%", "200", "20"))
  with_tool(() => {
    expect run_command("readers.csv --lose 200 --advance 20").stdout
      == "No --strong was given, so this assumes that half of submissions are strong.\n{even}"
  })
}

test "a spreadsheet's list gives a chart with exact odds" with scenarios {
  list = "\u{feff}Likes_Weak;Name;Notes;HOURS;likes strong\r\n50%;Idle;;0;0.5\r\n;;;;\r\n"
    + "7/29;Ana;\"part\r\ntime\";1.5;14/19\r\n"
  stdout = """
    25% of submissions are strong. Losing one costs 60 h, and advancing a weak one 20 h.

    Route                     Of strong books       Of weak books
    Ana reads
    ├─ Ana likes it: ADVANCE  14/19 (about 73.68%)  7/29 (about 24.14%)
    └─ Ana doesn't: REJECT    5/19 (about 26.32%)   22/29 (about 75.86%)
    All endings               100%                  100%

    Chance of losing a strong book  5/19 (about 26.32%)
    Chance of advancing a weak one  7/29 (about 24.14%)

    Expected hours per manuscript  ~9.07
      reading                       1.50
      losing strong books          ~3.95
      advancing weak ones          ~3.62

    With no reading, rejecting all costs 15.00 h and advancing all 15.00 h.
    Never asked: Idle

    """
  with_tool(() => {
    expect run_command("- --strong 1/4 --lose 60 --advance 20", input: list)
      == CommandResult { stdout }
  })
}

test "a list with no readers gives a chart of one decision" with scenarios {
  stdout = """
    No --strong was given, so this assumes that half of submissions are strong.
    50% of submissions are strong. Losing one costs 20 h, and advancing a weak one 20 h.

    Route        Of strong books  Of weak books
    ADVANCE      100%             100%
    All endings  100%             100%

    Chance of losing a strong book  0%
    Chance of advancing a weak one  100%

    Expected hours per manuscript  10.00
      reading                       0.00
      losing strong books           0.00
      advancing weak ones          10.00

    With no reading, rejecting all costs 10.00 h and advancing all 10.00 h.

    """
  with_tool(() => {
    expect run_command("- --lose 20 --advance 20", input: list_header) == CommandResult { stdout }
  })
}

test "readers who are away are left off the chart, and named once each" with scenarios {
  stdout = """
    10% of submissions are strong. Losing one costs 200 h, and advancing a weak one 20 h.

    Route                    Of strong books  Of weak books
    Cy reads
    ├─ Cy likes it: ADVANCE  90%              20%
    └─ Cy doesn't: REJECT    10%              80%
    All endings              100%             100%

    Chance of losing a strong book  10%
    Chance of advancing a weak one  20%

    Expected hours per manuscript  8.60
      reading                      3.00
      losing strong books          2.00
      advancing weak ones          3.60

    With no reading, rejecting all costs 20.00 h and advancing all 18.00 h.
    Away: Ana, Ben

    """
  with_tool(() => {
    expect run_command("- {usual_options} --away Ben --away ana --away BEN", input: three_listed)
      == CommandResult { stdout }
  })
}

// Mistakes in a file.

test "a mistake in the list exits with 1, and prints no chart" with scenarios {
  with_tool(() => {
    expect run_command("- --lose 1 --advance 1", input: "{two_listed}ana,1,90%,10%\n")
      == refusal(1, "line 4: ana is listed twice, here and on line 2")

    write_file("latin1.csv", concat([two_listed, [0xe9]]))
    expect run_command("latin1.csv --lose 1 --advance 1")
      == refusal(1, "the list of readers isn't UTF-8 text")
  })
}

test "a mistake in the log exits with 1, even about a reader who's away" with scenarios {
  command = "readers.csv {usual_options} --pile pile.csv {each("", "--away Ana")}"
  with_tool(() => {
    write_file("pile.csv", "{log_header}Salt Road,Ana,yes\nLow Water,Ana,no\nsalt road,ANA,\n")
    expect run_command(command)
      == refusal(1, "pile line 4: Salt Road already has a row for this reader")

    write_file("pile.csv", "{log_header}Salt Road,Ana,yes\nSalt Road,Benn,no\n")
    expect run_command(command) == refusal(1, "pile line 3: \"Benn\" isn't in the list of readers")

    write_file("pile.csv", concat([log_header, "Salt Road,,\nCaf", [0xe9], ",,\n"]))
    expect run_command(command) == refusal(1, "pile line 3: the log isn't UTF-8 text")
  })
}

// Mistakes on the command line.

test "a missing file or a wrong option exits with 2" with scenarios {
  with_tool(() => {
    expect run_command("x --lose 1 --advance 1") == refusal(2, "\"x\": no such file or folder")
    for (options, culprit) in [
      ("--lose 1", "--advance"),
      ("--lose -1 --advance 1", "--lose"),
      ("--lose 1 --advance 1 --strong 10", "--strong"),
    ] {
      outcome = run_command("readers.csv {options}")
      expect outcome.exit_code == 2 and outcome.stdout == ""
      expect outcome.stderr.lines()[0].contains(culprit)
    }
  })
}

test "a log that can't be read exits with 2" with scenarios {
  with_tool(() => {
    expect run_command("readers.csv {usual_options} --pile x")
      == refusal(2, "\"x\": no such file or folder")
    expect run_command("- {usual_options} --pile -", input: two_listed)
      == refusal(2, "the readers and the pile can't both come from standard input")
  })
}

test "someone who isn't listed can't be away" with scenarios {
  with_tool(() => {
    expect run_command("readers.csv {usual_options} {each("", "--away Ana")} --away Dee")
      == refusal(2, "--away: \"Dee\" isn't in the list of readers")
  })
}

test "--spread without --pile exits with 2" with scenarios {
  with_tool(() => {
    expect run_command("- {usual_options} --spread", input: interns_listed)
      == refusal(2, "--spread needs --pile")
  })
}
