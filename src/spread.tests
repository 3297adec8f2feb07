import server/scenarios
import ./desk { Desk }
import ./main { expect_tables }
import ./prices { Prices }
import ./reading_log
import ./samples { desk_of, interns_listed, two_listed, usual_options }

// The steps for these rows of a log, in order of first mention.
fn spread_steps(desk: Desk, rows: [Str]) -> List<Step> {
  log = "manuscript,reader,verdict\n{rows.join("\n")}"
  manuscripts = reading_log.read_manuscripts(log, desk.readers)
  var planner = Planner.new(Prices.new(desk))
  var steps = routing.next_steps(edit planner, manuscripts)
  spread_ties(edit planner, manuscripts, edit steps)
  steps
}

fn interns() -> Desk {
  desk_of(["Ana 0.5 90% 30%", "Ben 0.5 90% 30%"], "10%", "200", "20")
}

test "manuscripts are dealt by title, whatever the log's order" {
  expect spread_steps(interns(), ["Far Field,,", "Low Water,,"]) == [:send(0), :send(1)]
  expect spread_steps(interns(), ["Low Water,,", "Far Field,,"]) == [:send(1), :send(0)]
  expect spread_steps(interns(), ["Book 2,,", "Book 10,,"]) == [:send(1), :send(0)]
}

test "it doesn't matter which spelling of a title comes first" {
  expect spread_steps(interns(), ["far field,,", "FAR FIELD,,", "Low Water,,"])
    == [:send(0), :send(1)]
  expect spread_steps(interns(), ["FAR FIELD,,", "far field,,", "Low Water,,"])
    == [:send(0), :send(1)]
}

test "what's in hand or has no tie is counted first, even if its title comes later" {
  expect spread_steps(interns(), ["A,,", "Z,Ana,"]) == [:send(1), :wait([0])]
  expect spread_steps(interns(), ["A,,", "Z,Ben,yes"]) == [:send(1), :send(0)]
}

test "a manuscript with impossible verdicts isn't counted, even if it's in hand" {
  desk = desk_of(["Ana 1 100% 0%", "Ben 1 100% 0%", "Cy 1 100% 0%"], "50%", "20", "20")
  expect spread_steps(desk, ["A,,", "Z,Ana,", "Z,Ben,yes", "Z,Cy,no"]) == [:send(0), :check]
}

test "hours are compared exactly, and before the number of manuscripts" {
  for (hours, expected) in [("1/3", 1), ("0.333333333333333333333333", 0)] {
    desk = desk_of(["Ana {hours} 80% 20%", "Ben 1 90% 10%"], "50%", "20", "20")
    expect least_busy([0, 1], desk.readers, [3, 1]) == expected
  }
}

// The rest run the real main.

test "--spread has readers who are alike take turns" with scenarios {
  log = """
    manuscript,reader,verdict
    Far Field,,
    Low Water,,
    Night Ferry,,
    Salt Road,,
    Tin Orchard,,

    """
  tables = """
    10% of submissions are strong. Losing one costs 200 h, and advancing a weak one 20 h.

    Manuscript   Next       Chance it's strong
    Far Field    Ana reads  10%
    Low Water    Ben reads  10%
    Night Ferry  Ana reads  10%
    Salt Road    Ben reads  10%
    Tin Orchard  Ana reads  10%

    Reader  New  In hand  Hours now  Expected hours in all
    Ana       3        0       1.50                   1.86
    Ben       2        0       1.00                   1.54

    """
  expect_tables(interns_listed, "{usual_options} --spread", log, tables)
}

test "--spread counts what's in hand and what has no tie first" with scenarios {
  log = """
    manuscript,reader,verdict
    Deep End,Ana,
    Far Field,,
    Low Water,,
    Night Ferry,,
    Salt Road,Ben,yes
    Tin Orchard,Ana,yes
    Tin Orchard,Ben,yes

    """
  tables = """
    10% of submissions are strong. Losing one costs 200 h, and advancing a weak one 20 h.

    Manuscript   Next       Chance it's strong
    Deep End     with Ana   10%
    Far Field    Ben reads  10%
    Low Water    Ben reads  10%
    Night Ferry  Ana reads  10%
    Salt Road    Ana reads  25%
    Tin Orchard  ADVANCE    50%

    Reader  New  In hand  Hours now  Expected hours in all
    Ana       2        1       1.50                   1.86
    Ben       2        0       1.00                   1.36

    """
  expect_tables(interns_listed, "{usual_options} --spread", log, tables)
}

test "--spread deals in Unicode's order, and «Best» isn't “Best”" with scenarios {
  log = """
    manuscript,reader,verdict
    Book 2,,
    book 10,,
    «Best»,Ana,no
    “Best”,,

    """
  tables = """
    10% of submissions are strong. Losing one costs 200 h, and advancing a weak one 20 h.

    Manuscript  Next       Chance it's strong
    Book 2      Ana reads  10%
    book 10     Ben reads  10%
    «Best»      REJECT     1.5625%
    “Best”      Ana reads  10%

    Reader  New  In hand  Hours now  Expected hours in all
    Ana       2        0       1.00                   1.18
    Ben       1        0       0.50                   0.86

    """
  expect_tables(interns_listed, "{usual_options} --spread", log, tables)
}

test "--spread moves nothing where nobody ties" with scenarios {
  log = """
    manuscript,reader,verdict
    Far Field,,
    Low Water,,
    Night Ferry,Ana,no
    Salt Road,,

    """
  tables = """
    10% of submissions are strong. Losing one costs 200 h, and advancing a weak one 20 h.

    Manuscript   Next       Chance it's strong
    Far Field    Ana reads  10%
    Low Water    Ana reads  10%
    Night Ferry  REJECT     1.5625%
    Salt Road    Ana reads  10%

    Reader  New  In hand  Hours now  Expected hours in all
    Ana       3        0       1.50                   1.50
    Ben       0        0       0.00                   2.16

    """
  expect_tables(two_listed, "{usual_options} --spread", log, tables)
}

test "--spread gives nothing to a reader who's away" with scenarios {
  log = """
    manuscript,reader,verdict
    Far Field,Ana,
    Low Water,,
    Night Ferry,,
    Salt Road,Ana,yes
    Tin Orchard,,

    """
  tables = """
    10% of submissions are strong. Losing one costs 200 h, and advancing a weak one 20 h.

    Manuscript   Next       Chance it's strong
    Far Field    Ben reads  10%
    Low Water    Cy reads   10%
    Night Ferry  Ben reads  10%
    Salt Road    Cy reads   25%
    Tin Orchard  Ben reads  10%

    Reader  New  In hand  Hours now  Expected hours in all
    Ana       0        0       0.00                   0.00
    Ben       3        0       1.50                  ~1.96
    Cy        2        0       1.00                   1.54
    Away: Ana

    """
  expect_tables(
    "{interns_listed}Cy,0.5,90%,30%\n",
    "{usual_options} --away Ana --spread",
    log,
    tables,
  )
}

test "--spread goes by the number of manuscripts where hours are level" with scenarios {
  free = "name,hours,likes strong,likes weak\nAna,0,90%,30%\nBen,0,90%,30%\n"
  log = """
    manuscript,reader,verdict
    Far Field,,
    Low Water,,
    Salt Road,,

    """
  tables = """
    10% of submissions are strong. Losing one costs 200 h, and advancing a weak one 20 h.

    Manuscript  Next       Chance it's strong
    Far Field   Ana reads  10%
    Low Water   Ben reads  10%
    Salt Road   Ana reads  10%

    Reader  New  In hand  Hours now  Expected hours in all
    Ana       2        0       0.00                   0.00
    Ben       1        0       0.00                   0.00

    """
  expect_tables(free, "{usual_options} --spread", log, tables)
}

test "--spread goes by hours where readers with different numbers tie" with scenarios {
  unlike = "name,hours,likes strong,likes weak\nAna,1,80%,20%\nBen,3,90%,10%\n"
  log = """
    manuscript,reader,verdict
    Far Field,,
    Low Water,,
    Night Ferry,,
    Salt Road,,
    Tin Orchard,,

    """
  tables = """
    50% of submissions are strong. Losing one costs 20 h, and advancing a weak one 20 h.

    Manuscript   Next       Chance it's strong
    Far Field    Ana reads  50%
    Low Water    Ben reads  50%
    Night Ferry  Ana reads  50%
    Salt Road    Ana reads  50%
    Tin Orchard  Ben reads  50%

    Reader  New  In hand  Hours now  Expected hours in all
    Ana       3        0       3.00                   3.00
    Ben       2        0       6.00                   6.00

    """
  expect_tables(unlike, "--strong 50% --lose 20 --advance 20 --spread", log, tables)
}
