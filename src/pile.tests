// The pile's two tables, as the real main prints them.
import server/scenarios
import ./main { expect_tables }
import ./samples { three_listed, two_listed, usual_options }

test "the pile's two tables replace the chart" with scenarios {
  log = """
    manuscript,reader,verdict
    Salt Road,Ana,yes
    Tin Orchard,,
    Low Water,Ana,no
    Far Field,Ana,yes
    Night Ferry,Ana,yes
    Far Field,Ben,
    Night Ferry,Ben,yes

    """
  tables = """
    10% of submissions are strong. Losing one costs 200 h, and advancing a weak one 20 h.

    Manuscript   Next       Chance it's strong
    Salt Road    Ben reads  25%
    Tin Orchard  Ana reads  10%
    Low Water    REJECT     1.5625%
    Far Field    with Ben   25%
    Night Ferry  ADVANCE    8/11 (about 72.73%)

    Reader  New  In hand  Hours now  Expected hours in all
    Ana       1        0       0.50                   0.50
    Ben       1        1       4.00                   4.72

    """
  expect_tables(two_listed, usual_options, log, tables)
}

test "readings may come out of order, and two readers may have one manuscript" with scenarios {
  log = """
    Verdict;Date;Reader;Manuscript
    YES;3 May;cy;A  Part
    No;3 May;BEN;Apart
    ;;;
    ;4 May;Ben;Low Water
    no;5 May;Ana;a part
    ;5 May;Ana;LOW WATER
    ;6 May;;Apart

    """
  tables = """
    10% of submissions are strong. Losing one costs 400 h, and advancing a weak one 40 h.

    Manuscript  Next              Chance it's strong
    A Part      Ben reads         1/15 (about 6.67%)
    Apart       Ana reads         2/83 (about 2.41%)
    Low Water   with Ana and Ben  10%

    Reader  New  In hand  Hours now  Expected hours in all
    Ana       1        1       1.00                   1.00
    Ben       1        1       4.00                   4.00
    Cy        0        0       0.00                  ~1.94

    """
  expect_tables(three_listed, "--strong 10% --lose 400 --advance 40", log, tables)
}

test "a reader who's away gives back what's in hand, and their verdicts stand" with scenarios {
  log = """
    manuscript,reader,verdict
    Salt Road,Ana,yes
    Salt Road,Ben,
    Night Ferry,Ben,yes
    Tin Orchard,,

    """
  tables = """
    10% of submissions are strong. Losing one costs 200 h, and advancing a weak one 20 h.

    Manuscript   Next       Chance it's strong
    Salt Road    Cy reads   25%
    Night Ferry  Ana reads  8/17 (about 47.06%)
    Tin Orchard  Ana reads  10%

    Reader  New  In hand  Hours now  Expected hours in all
    Ana       2        0       1.00                   1.00
    Ben       0        0       0.00                   0.00
    Cy        1        0       3.00                  ~5.33
    Away: Ben

    """
  expect_tables(three_listed, "{usual_options} --away ben", log, tables)
}

test "impossible verdicts add no work, and the pile warns of an assumed share" with scenarios {
  sure = "name,hours,likes strong,likes weak\nAna,1,100%,50%\nBen,2,50%,0%\nCy,0,50%,50%\n"
  log = """
    manuscript,reader,verdict
    Salt Road,Ana,no
    Salt Road,Ben,yes
    Salt Road,Cy,
    Low Water,Ben,yes
    Far Field,Ana,yes
    Far Field,Ben,no
    Tin Orchard,Ana,no
    Tin Orchard,Ben,

    """
  tables = """
    No --strong was given, so this assumes that half of submissions are strong.
    50% of submissions are strong. Losing one costs 20 h, and advancing a weak one 20 h.

    Manuscript   Next      Chance it's strong
    Salt Road    CHECK     impossible verdicts
    Low Water    ADVANCE   100%
    Far Field    ADVANCE   50%
    Tin Orchard  with Ben  0%

    Reader  New  In hand  Hours now  Expected hours in all
    Ana       0        0       0.00                   0.00
    Ben       0        1       2.00                   2.00
    Cy        0        0       0.00                   0.00

    """
  expect_tables(sure, "--lose 20 --advance 20", log, tables)
}
