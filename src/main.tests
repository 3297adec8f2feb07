// These tests run the real main on a simulated machine.
import server/scenarios { CommandResult, run_command, write_file }
import ./samples { desk_of, two_readers }

const readers = "name,hours,likes strong,likes weak\nAna,0.5,90%,30%\nBen,2,4/5,0.1\n"

fn with_tool(scene: fn()) {
  scenarios.run(main, autostart: false, files: [("readers.csv", readers)], scene)
}

fn refusal(exit_code: u8, message: Str) -> CommandResult {
  CommandResult { exit_code, stderr: "who-reads-next: {message}\n" }
}

test "the readers come from a file or from standard input" with scenarios {
  expected = CommandResult { stdout: chart.report(two_readers()) }
  with_tool(() => {
    expect run_command("readers.csv --strong 10% --lose 200 --advance 20") == expected
    expect run_command("- --strong 1/10 --lose 200 --advance 20.0", input: readers) == expected
  })
}

test "without --strong, it assumes a half and says so" with scenarios {
  even = chart.report(desk_of(["Ana 0.5 90% 30%", "Ben 2 80% 10%"], "50%", "200", "20"))
  with_tool(() => {
    expect run_command("readers.csv --lose 200 --advance 20").stdout
      == "No --strong was given, so this assumes that half of submissions are strong.\n{even}"
  })
}

test "a mistake in the list exits with 1, and prints no chart" with scenarios {
  with_tool(() => {
    expect run_command("- --lose 1 --advance 1", input: "{readers}ana,1,90%,10%\n")
      == refusal(1, "line 4: ana is listed twice, here and on line 2")

    write_file("latin1.csv", concat([readers, [0xe9]]))
    expect run_command("latin1.csv --lose 1 --advance 1")
      == refusal(1, "the list of readers isn't UTF-8 text")
  })
}

test "a missing file or a wrong option exits with 2" with scenarios {
  with_tool(() => {
    expect run_command("x --lose 1 --advance 1") == refusal(2, "\"x\": no such file or folder")
    for (options, culprit) in [
      ("--lose 1", "--advance"),
      ("--lose -1 --advance 1", "--lose"),
      ("--lose 1 --advance 1 --strong 10", "--strong"),
    ] {
      outcome = run_command("readers.csv {options}")
      expect outcome.exit_code == 2 and outcome.stdout == ""
      expect outcome.stderr.lines()[0].contains(culprit)
    }
  })
}

const three_readers = "{readers}Cy,3,90%,20%\n"
const stakes = "--strong 10% --lose 200 --advance 20"

test "readers who are away are left off the chart, and named once each" with scenarios {
  stdout = """
    10% of submissions are strong. Losing one costs 200 h, and advancing a weak one 20 h.

    Route                    Of strong books  Of weak books
    Cy reads
    ├─ Cy likes it: ADVANCE  90%              20%
    └─ Cy doesn't: REJECT    10%              80%
    All endings              100%             100%

    Chance of losing a strong book  10%
    Chance of advancing a weak one  20%

    Expected hours per manuscript  8.60
      reading                      3.00
      losing strong books          2.00
      advancing weak ones          3.60

    With no reading, rejecting all costs 20.00 h and advancing all 18.00 h.
    Away: Ana, Ben

    """
  with_tool(() => {
    expect run_command("- {stakes} --away Ben --away ana --away BEN", input: three_readers)
      == CommandResult { stdout }
  })
}

test "someone who isn't listed can't be away" with scenarios {
  with_tool(() => {
    expect run_command("readers.csv {stakes} {each("", "--away Ana")} --away Dee")
      == refusal(2, "--away: \"Dee\" isn't in the list of readers")
  })
}

const log_header = "manuscript,reader,verdict\n"

test "the log comes from a file or from standard input" with scenarios {
  log = "{log_header}Salt Road,Ana,yes\n"
  with_tool(() => {
    write_file("pile.csv", log)
    outcome = run_command("- {stakes} --pile pile.csv", input: readers)
    expect outcome.stdout.lines()[3] == "Salt Road   Ben reads  25%"
    expect run_command("readers.csv {stakes} --pile -", input: log) == outcome
  })
}

test "a mistake in the log exits with 1, even about a reader who's away" with scenarios {
  command = "readers.csv {stakes} --pile pile.csv {each("", "--away Ana")}"
  with_tool(() => {
    write_file("pile.csv", "{log_header}Salt Road,Ana,yes\nLow Water,Ana,no\nsalt road,ANA,\n")
    expect run_command(command)
      == refusal(1, "pile line 4: Salt Road already has a row for this reader")

    write_file("pile.csv", "{log_header}Salt Road,Ana,yes\nSalt Road,Benn,no\n")
    expect run_command(command) == refusal(1, "pile line 3: \"Benn\" isn't in the list of readers")

    write_file("pile.csv", concat([log_header, "Salt Road,,\nCaf", [0xe9], ",,\n"]))
    expect run_command(command) == refusal(1, "pile line 3: the log isn't UTF-8 text")
  })
}

test "a log that can't be read exits with 2" with scenarios {
  with_tool(() => {
    expect run_command("readers.csv {stakes} --pile x")
      == refusal(2, "\"x\": no such file or folder")
    expect run_command("- {stakes} --pile -", input: readers)
      == refusal(2, "the readers and the pile can't both come from standard input")
  })
}

fn expect_tables(list: Str, options: Str, log: Str, stdout: Str) {
  with_tool(() => {
    write_file("list.csv", list)
    expect run_command("list.csv {options} --pile -", input: log) == CommandResult { stdout }
  })
}

test "the pile's two tables replace the chart" with scenarios {
  log = """
    manuscript,reader,verdict
    Salt Road,Ana,yes
    Tin Orchard,,
    Low Water,Ana,no
    Far Field,Ana,yes
    Night Ferry,Ana,yes
    Far Field,Ben,
    Night Ferry,Ben,yes

    """
  tables = """
    10% of submissions are strong. Losing one costs 200 h, and advancing a weak one 20 h.

    Manuscript   Next       Chance it's strong
    Salt Road    Ben reads  25%
    Tin Orchard  Ana reads  10%
    Low Water    REJECT     1.5625%
    Far Field    with Ben   25%
    Night Ferry  ADVANCE    8/11 (about 72.73%)

    Reader  New  In hand  Hours now  Expected hours in all
    Ana       1        0       0.50                   0.50
    Ben       1        1       4.00                   4.72

    """
  expect_tables(readers, stakes, log, tables)
}

test "readings may come out of order, and two readers may have one manuscript" with scenarios {
  log = """
    Verdict;Date;Reader;Manuscript
    YES;3 May;cy;A  Part
    No;3 May;BEN;Apart
    ;;;
    ;4 May;Ben;Low Water
    no;5 May;Ana;a part
    ;5 May;Ana;LOW WATER
    ;6 May;;Apart

    """
  tables = """
    10% of submissions are strong. Losing one costs 400 h, and advancing a weak one 40 h.

    Manuscript  Next              Chance it's strong
    A Part      Ben reads         1/15 (about 6.67%)
    Apart       Ana reads         2/83 (about 2.41%)
    Low Water   with Ana and Ben  10%

    Reader  New  In hand  Hours now  Expected hours in all
    Ana       1        1       1.00                   1.00
    Ben       1        1       4.00                   4.00
    Cy        0        0       0.00                  ~1.94

    """
  expect_tables(three_readers, "--strong 10% --lose 400 --advance 40", log, tables)
}

test "a reader who's away gives back what's in hand, and their verdicts stand" with scenarios {
  log = """
    manuscript,reader,verdict
    Salt Road,Ana,yes
    Salt Road,Ben,
    Night Ferry,Ben,yes
    Tin Orchard,,

    """
  tables = """
    10% of submissions are strong. Losing one costs 200 h, and advancing a weak one 20 h.

    Manuscript   Next       Chance it's strong
    Salt Road    Cy reads   25%
    Night Ferry  Ana reads  8/17 (about 47.06%)
    Tin Orchard  Ana reads  10%

    Reader  New  In hand  Hours now  Expected hours in all
    Ana       2        0       1.00                   1.00
    Ben       0        0       0.00                   0.00
    Cy        1        0       3.00                  ~5.33
    Away: Ben

    """
  expect_tables(three_readers, "{stakes} --away ben", log, tables)
}

test "impossible verdicts add no work, and the pile warns of an assumed share" with scenarios {
  sure = "name,hours,likes strong,likes weak\nAna,1,100%,50%\nBen,2,50%,0%\nCy,0,50%,50%\n"
  log = """
    manuscript,reader,verdict
    Salt Road,Ana,no
    Salt Road,Ben,yes
    Salt Road,Cy,
    Low Water,Ben,yes
    Far Field,Ana,yes
    Far Field,Ben,no
    Tin Orchard,Ana,no
    Tin Orchard,Ben,

    """
  tables = """
    No --strong was given, so this assumes that half of submissions are strong.
    50% of submissions are strong. Losing one costs 20 h, and advancing a weak one 20 h.

    Manuscript   Next      Chance it's strong
    Salt Road    CHECK     impossible verdicts
    Low Water    ADVANCE   100%
    Far Field    ADVANCE   50%
    Tin Orchard  with Ben  0%

    Reader  New  In hand  Hours now  Expected hours in all
    Ana       0        0       0.00                   0.00
    Ben       0        1       2.00                   2.00
    Cy        0        0       0.00                   0.00

    """
  expect_tables(sure, "--lose 20 --advance 20", log, tables)
}

const interns = "name,hours,likes strong,likes weak\nAna,0.5,90%,30%\nBen,0.5,90%,30%\n"

test "--spread has readers who are alike take turns" with scenarios {
  log = """
    manuscript,reader,verdict
    Far Field,,
    Low Water,,
    Night Ferry,,
    Salt Road,,
    Tin Orchard,,

    """
  tables = """
    10% of submissions are strong. Losing one costs 200 h, and advancing a weak one 20 h.

    Manuscript   Next       Chance it's strong
    Far Field    Ana reads  10%
    Low Water    Ben reads  10%
    Night Ferry  Ana reads  10%
    Salt Road    Ben reads  10%
    Tin Orchard  Ana reads  10%

    Reader  New  In hand  Hours now  Expected hours in all
    Ana       3        0       1.50                   1.86
    Ben       2        0       1.00                   1.54

    """
  expect_tables(interns, "{stakes} --spread", log, tables)
}

test "--spread counts what's in hand and what has no tie first" with scenarios {
  log = """
    manuscript,reader,verdict
    Deep End,Ana,
    Far Field,,
    Low Water,,
    Night Ferry,,
    Salt Road,Ben,yes
    Tin Orchard,Ana,yes
    Tin Orchard,Ben,yes

    """
  tables = """
    10% of submissions are strong. Losing one costs 200 h, and advancing a weak one 20 h.

    Manuscript   Next       Chance it's strong
    Deep End     with Ana   10%
    Far Field    Ben reads  10%
    Low Water    Ben reads  10%
    Night Ferry  Ana reads  10%
    Salt Road    Ana reads  25%
    Tin Orchard  ADVANCE    50%

    Reader  New  In hand  Hours now  Expected hours in all
    Ana       2        1       1.50                   1.86
    Ben       2        0       1.00                   1.36

    """
  expect_tables(interns, "{stakes} --spread", log, tables)
}

test "--spread moves nothing where nobody ties" with scenarios {
  log = """
    manuscript,reader,verdict
    Far Field,,
    Low Water,,
    Night Ferry,Ana,no
    Salt Road,,

    """
  tables = """
    10% of submissions are strong. Losing one costs 200 h, and advancing a weak one 20 h.

    Manuscript   Next       Chance it's strong
    Far Field    Ana reads  10%
    Low Water    Ana reads  10%
    Night Ferry  REJECT     1.5625%
    Salt Road    Ana reads  10%

    Reader  New  In hand  Hours now  Expected hours in all
    Ana       3        0       1.50                   1.50
    Ben       0        0       0.00                   2.16

    """
  expect_tables(readers, "{stakes} --spread", log, tables)
}

test "--spread gives nothing to a reader who's away" with scenarios {
  log = """
    manuscript,reader,verdict
    Far Field,Ana,
    Low Water,,
    Night Ferry,,
    Salt Road,Ana,yes
    Tin Orchard,,

    """
  tables = """
    10% of submissions are strong. Losing one costs 200 h, and advancing a weak one 20 h.

    Manuscript   Next       Chance it's strong
    Far Field    Ben reads  10%
    Low Water    Cy reads   10%
    Night Ferry  Ben reads  10%
    Salt Road    Cy reads   25%
    Tin Orchard  Ben reads  10%

    Reader  New  In hand  Hours now  Expected hours in all
    Ana       0        0       0.00                   0.00
    Ben       3        0       1.50                  ~1.96
    Cy        2        0       1.00                   1.54
    Away: Ana

    """
  expect_tables("{interns}Cy,0.5,90%,30%\n", "{stakes} --away Ana --spread", log, tables)
}

test "--spread goes by the number of manuscripts where hours are level" with scenarios {
  free = "name,hours,likes strong,likes weak\nAna,0,90%,30%\nBen,0,90%,30%\n"
  log = """
    manuscript,reader,verdict
    Far Field,,
    Low Water,,
    Salt Road,,

    """
  tables = """
    10% of submissions are strong. Losing one costs 200 h, and advancing a weak one 20 h.

    Manuscript  Next       Chance it's strong
    Far Field   Ana reads  10%
    Low Water   Ben reads  10%
    Salt Road   Ana reads  10%

    Reader  New  In hand  Hours now  Expected hours in all
    Ana       2        0       0.00                   0.00
    Ben       1        0       0.00                   0.00

    """
  expect_tables(free, "{stakes} --spread", log, tables)
}

test "--spread goes by hours where readers with different numbers tie" with scenarios {
  unlike = "name,hours,likes strong,likes weak\nAna,1,80%,20%\nBen,3,90%,10%\n"
  log = """
    manuscript,reader,verdict
    Far Field,,
    Low Water,,
    Night Ferry,,
    Salt Road,,
    Tin Orchard,,

    """
  tables = """
    50% of submissions are strong. Losing one costs 20 h, and advancing a weak one 20 h.

    Manuscript   Next       Chance it's strong
    Far Field    Ana reads  50%
    Low Water    Ben reads  50%
    Night Ferry  Ana reads  50%
    Salt Road    Ana reads  50%
    Tin Orchard  Ben reads  50%

    Reader  New  In hand  Hours now  Expected hours in all
    Ana       3        0       3.00                   3.00
    Ben       2        0       6.00                   6.00

    """
  expect_tables(unlike, "--strong 50% --lose 20 --advance 20 --spread", log, tables)
}

test "--spread without --pile exits with 2" with scenarios {
  with_tool(() => {
    expect run_command("- {stakes} --spread", input: interns) == refusal(2, "--spread needs --pile")
  })
}

fn expect_refusal(list: Str, log: Str, message: Str) {
  with_tool(() => {
    write_file("list.csv", list)
    expect run_command("list.csv {stakes} --pile -", input: log) == refusal(1, message)
  })
}

test "a book isn't rejected unread because another has its title" with scenarios {
  log = """
    manuscript,author,reader,verdict
    Home,J. Okoro,Ana,no
    Salt Road,M. Lind,Ana,yes
    Home,,,
    home,M. Lind,,

    """
  expect_refusal(
    readers,
    log,
    "pile line 5: Home is by M. Lind here, but by J. Okoro on an earlier row, so retitle one",
  )
}

test "once it's retitled, each book has its own row" with scenarios {
  log = """
    Manuscript,Reader,Verdict,Author
    Home,,,
    Home,Ana,yes,J. Okoro
    Home (Lind),,,M. Lind
    home,Ben,yes,j.  okoro
    Salt Road,Ana,no,J. Okoro

    """
  tables = """
    10% of submissions are strong. Losing one costs 200 h, and advancing a weak one 20 h.

    Manuscript   Next       Chance it's strong
    Home         ADVANCE    8/11 (about 72.73%)
    Home (Lind)  Ana reads  10%
    Salt Road    REJECT     1.5625%

    Reader  New  In hand  Hours now  Expected hours in all
    Ana       1        0       0.50                   0.50
    Ben       0        0       0.00                   0.72

    """
  expect_tables(readers, stakes, log, tables)
}

test "a quote mark that's typed another way doesn't make a second book" with scenarios {
  log = """
    manuscript,reader,verdict
    The “Best” Year,Ana,no
    "The ""Best"" Year",,
    Ana's Book,Ana,yes
    Ana\u{ff40}s Book,Ben,yes
    ŉ Lewe,Ana,yes
    ’n Lewe,,
    ?,,

    """
  tables = """
    10% of submissions are strong. Losing one costs 200 h, and advancing a weak one 20 h.

    Manuscript       Next       Chance it's strong
    The “Best” Year  REJECT     1.5625%
    Ana's Book       ADVANCE    8/11 (about 72.73%)
    ŉ Lewe           Ben reads  25%
    ?                Ana reads  10%

    Reader  New  In hand  Hours now  Expected hours in all
    Ana       1        0       0.50                   0.50
    Ben       1        0       2.00                   2.72

    """
  expect_tables(readers, stakes, log, tables)
}

test "Dan A and Dana are two readers" with scenarios {
  log = """
    manuscript,reader,verdict
    Salt Road,dan  a,yes
    Low Water,DANA,no
    Far Field,Dan A,yes
    Far Field,Dana,

    """
  tables = """
    10% of submissions are strong. Losing one costs 200 h, and advancing a weak one 20 h.

    Manuscript  Next        Chance it's strong
    Salt Road   Dana reads  25%
    Low Water   REJECT      2/83 (about 2.41%)
    Far Field   with Dana   25%

    Reader  New  In hand  Hours now  Expected hours in all
    Dan A     0        0       0.00                   0.00
    Dana      1        1       4.00                   4.00

    """
  expect_tables(readers.replace("Ana", "Dan A").replace("Ben", "Dana"), stakes, log, tables)
}

test "an unlisted Dana's verdict isn't counted as Dan A's" with scenarios {
  expect_refusal(
    readers.replace("Ana", "Dan A"),
    "{log_header}Salt Road,Dana,yes\n",
    "pile line 2: \"Dana\" isn't in the list of readers",
  )
}

test "a ditto mark doesn't become a manuscript" with scenarios {
  expect_refusal(
    readers,
    "{log_header}Salt Road,Ben,no\n\"\"\"\",Ana,yes\nLow Water,Ana,yes\n\"\"\"\",Ben,yes\n",
    "pile line 3: the title must be written out, and not be a ditto mark",
  )
}

test "a stray quote is blamed on its own row, and not on a later one that's good" with scenarios {
  log = """
    manuscript,reader,verdict,date
    Salt Road,Ana,yes,3 May
    Low Water,Ana,no,"
    Tin Orchard,Ana,yes,4 May
    Far Field,Ana,yes,4 May
    "Love, Again",Ana,no,5 May

    """
  expect_refusal(readers, log, "pile line 3: there's text after a cell's closing quote")
}

test "so it is in the list" with scenarios {
  list = """
    name,hours,likes strong,likes weak,notes
    Ana,0.5,90%,30%,intern
    Ben,2,80%,10%,"
    Cy,3,90%,20%,editor
    "Dee, Jr.",3,90%,20%,editor

    """
  with_tool(() => {
    expect run_command("- {stakes}", input: list)
      == refusal(1, "line 3: there's text after a cell's closing quote")
  })
}
