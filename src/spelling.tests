import server/scenarios
import ./main { expect_refusal, expect_tables }
import ./samples { log_header, two_listed, usual_options }
import ./sheet { Problem }
import ./roster
import ./reading_log
import ./away

fn title_with(mark: Str) -> Text { identity("Ana{mark}s Book") }

test "no character's case, width or way of joining accents counts" {
  set_time_limit(120s)

  // Only the first two planes have letters with cases, and characters with another width.
  for code in 0..0x2_0000 {
    char = Char.of(u32(code)) else continue
    typed = "{char}"
    usual_width = if code is 0xff00..=0xffef { unicode.nfkc(typed) } else { typed }
    for form in [unicode.upper(typed), unicode.lower(typed), unicode.nfd(typed), usual_width] {
      if form != typed { expect (code, title_with(form)) == (code, title_with(typed)) }
    }
  }
}

test "marks match if and only if they're ways of typing the same one" {
  marks: List<List<Text>> = [
    ["'", "`", "´", "ʻ", "ʼ", "‘", "’", "\u{ff07}", "\u{ff40}", "\u{1fef}", "\u{1ffd}"],
    ["\"", "“", "”", "„", "\u{ff02}"],
    ["''", "’’", "``"],
    ["'n", "ŉ", "ʼN", "\u{ff40}Ｎ"],
    ["-", "–", "—", "－"],
    ["--"],
    ["«"],
    ["′"],
    [""],
  ]
  (one, other) = (each(0..marks.size), each(0..marks.size))
  for first in marks[one] {
    for second in marks[other] {
      expect (first, second, title_with(first) == title_with(second))
        == (first, second, one == other)
    }
  }
}

// The letters of Dana, with `gap` after each one whose bit is set in `breaks`.
fn broken_name(breaks: Int, gap: Str) -> Text {
  gaps = [1, 2, 4].map(bit => if (breaks & bit) == 0 { "" } else { gap })
  "D{gaps[0]}a{gaps[1]}n{gaps[2]}a"
}

test "the list, the log and --away take two names for one if and only if their breaks agree" {
  (breaks, other_breaks) = (each(0..8), each(0..8))
  name = broken_name(breaks, " ")
  other = unicode.upper(broken_name(other_breaks, each(" ", "  ", "\u{a0}", " \u{200b} ")))
  list = "name,hours,likes strong,likes weak\n{name},1,90%,10%\n"
  log = "manuscript,reader,verdict\nSalt,{other},yes\n"
  alone = roster.read_readers(list)
  if breaks == other_breaks {
    expect roster.read_readers("{list}{other},2,80%,20%") fails Problem { line: 3, .. }
    expect reading_log.read_manuscripts(log, alone)[0].readings == [:liked]
    expect away.mark(alone, [other])[0].is_away
    return
  }

  expect reading_log.read_manuscripts(log, alone) fails Problem { line: 2, .. }
  expect away.mark(alone, [other]) fails away.Unlisted { .. }

  both = roster.read_readers("{list}{other},2,80%,20%")
  expect reading_log.read_manuscripts(log, both)[0].readings == [:not_sent, :liked]
  expect away.mark(both, [other]).map(reader => reader.is_away) == [false, true]
}

test "an ASCII word folds as it would by Unicode's tables" {
  word = "I{Char(u8(each(0..128)))}z"
  expect fold(word) == word.lower_ascii()
}

test "a quote mark that's typed another way doesn't make a second book" with scenarios {
  log = """
    manuscript,reader,verdict
    The “Best” Year,Ana,no
    "The ""Best"" Year",,
    Ana's Book,Ana,yes
    Ana\u{ff40}s Book,Ben,yes
    ŉ Lewe,Ana,yes
    ’n Lewe,,
    ?,,

    """
  tables = """
    10% of submissions are strong. Losing one costs 200 h, and advancing a weak one 20 h.

    Manuscript       Next       Chance it's strong
    The “Best” Year  REJECT     1.5625%
    Ana's Book       ADVANCE    8/11 (about 72.73%)
    ŉ Lewe           Ben reads  25%
    ?                Ana reads  10%

    Reader  New  In hand  Hours now  Expected hours in all
    Ana       1        0       0.50                   0.50
    Ben       1        0       2.00                   2.72

    """
  expect_tables(two_listed, usual_options, log, tables)
}

test "Dan A and Dana are two readers" with scenarios {
  log = """
    manuscript,reader,verdict
    Salt Road,dan  a,yes
    Low Water,DANA,no
    Far Field,Dan A,yes
    Far Field,Dana,

    """
  tables = """
    10% of submissions are strong. Losing one costs 200 h, and advancing a weak one 20 h.

    Manuscript  Next        Chance it's strong
    Salt Road   Dana reads  25%
    Low Water   REJECT      2/83 (about 2.41%)
    Far Field   with Dana   25%

    Reader  New  In hand  Hours now  Expected hours in all
    Dan A     0        0       0.00                   0.00
    Dana      1        1       4.00                   4.00

    """
  expect_tables(
    two_listed.replace("Ana", "Dan A").replace("Ben", "Dana"),
    usual_options,
    log,
    tables,
  )
}

test "an unlisted Dana's verdict isn't counted as Dan A's" with scenarios {
  expect_refusal(
    two_listed.replace("Ana", "Dan A"),
    "{log_header}Salt Road,Dana,yes\n",
    "pile line 2: \"Dana\" isn't in the list of readers",
  )
}
