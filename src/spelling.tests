// Which spellings count as the same, wherever they're typed.
import server/scenarios
import ./away
import ./main { expect_refusal, expect_tables }
import ./reading_log { summarize_log }
import ./roster { summarize_list }
import ./samples { list_header, log_header, two_listed, usual_options }
import ./sheet { Problem }

fn title_with(mark: Str) -> Text { identity("Ana{mark}s Book") }

// The letters of Dana, with `gap` after each one whose bit is set in `breaks`.
fn broken_name(breaks: Int, gap: Str) -> Text {
  gaps = [1, 2, 4].map(bit => if (breaks & bit) == 0 { "" } else { gap })
  "D{gaps[0]}a{gaps[1]}n{gaps[2]}a"
}

// What a keyboard, autocorrect or a paste can do to a name.
type Retyping =
  | capitals
  | turkish_capitals
  | lower_case
  | loose_accents
  | joined_accents
  | dotless_i
  | curled_apostrophe
  | accent_as_apostrophe
  | long_dash
  | full_width
  | double_spaces
  | unseen_padding

fn retyped(name: Str, retyping: Retyping) -> Text {
  match retyping {
    :capitals => unicode.upper(name)
    :turkish_capitals => unicode.upper(name.replace("i", "İ"))
    :lower_case => unicode.lower(name)
    :loose_accents => unicode.nfd(name)
    :joined_accents => unicode.nfc(name)
    :dotless_i => name.replace("i", "ı")
    :curled_apostrophe => name.replace("'", "\u{2019}")
    :accent_as_apostrophe => name.replace("'", "\u{b4}")
    :long_dash => name.replace("-", "\u{2013}")
    :full_width => name.char_list().map(char => "{widened(char)}").join("")
    :double_spaces => name.replace(" ", "  ")
    :unseen_padding => name.char_list().map(char => "{char}\u{200b}\u{2800}").join("")
  }
}

fn widened(char: Char) -> Char {
  if char is not '!'..='~' { return char }
  Char.of(u32(Int(char) + 0xfee0)) else panic("all of these have a full-width form")
}

// Characters and marks.

test "no character's case, width or way of joining accents counts" {
  set_time_limit(120s)

  // Only the first two planes have letters with cases, and characters with another width.
  for code in 0..0x2_0000 {
    char = Char.of(u32(code)) else continue
    typed = "{char}"
    usual_width = if code is 0xff00..=0xffef { unicode.nfkc(typed) } else { typed }
    for form in [unicode.upper(typed), unicode.lower(typed), unicode.nfd(typed), usual_width] {
      if form != typed { expect (code, title_with(form)) == (code, title_with(typed)) }
    }
  }
}

test "an ASCII word folds as it would by Unicode's tables" {
  word = "I{Char(u8(each(0..128)))}z"
  expect fold(word) == word.lower_ascii()
}

test "marks match if and only if they're ways of typing the same one" {
  marks: List<List<Text>> = [
    ["'", "`", "´", "ʻ", "ʼ", "‘", "’", "\u{ff07}", "\u{ff40}", "\u{1fef}", "\u{1ffd}"],
    ["\"", "“", "”", "„", "\u{ff02}"],
    ["''", "’’", "``"],
    ["'n", "ŉ", "ʼN", "\u{ff40}Ｎ"],
    ["-", "–", "—", "－"],
    ["--"],
    ["«"],
    ["′"],
    ["\u{384}"],  // A Greek tonos, which comes apart just as ´ does.
    [""],
  ]
  (one, other) = (each(0..marks.size), each(0..marks.size))
  for first in marks[one] {
    for second in marks[other] {
      expect (first, second, title_with(first) == title_with(second))
        == (first, second, one == other)
    }
  }
}

// Readers' names.

test "nobody is listed twice, however the name is typed" {
  name = each("Zoë Ng", "ZOË NG", " Zoë   Ng ", "Zoe\u{308} Ng", "Zoë\u{a0}Ng")
  expect roster.read_readers("{list_header}Zoë Ng,1,90%,10%\n{name},2,80%,20%") fails Problem {
    line: 3,
    ..,
  }
}

test "a character that can't be seen doesn't make a second reader, or a name" {
  unseen = each("\u{200b}", "\u{200d}", "\u{2060}", "\u{feff}", "\u{ad}", "\u{2800}", "\u{fffa}")
  name = each("Zoë{unseen}", "{unseen}Zoë", "Zoe{unseen}\u{308}", "Zoë {unseen}")
  expect summarize_list("{list_header}Zoë,1,90%,10%\n{name},2,80%,20%")
    == ["line 3: {name} is listed twice, here and on line 2"]
  expect summarize_list("{list_header}{unseen},1,90%,10%") == ["line 2: the reader has no name"]
}

test "a Turkish capital doesn't make a second reader" {
  (first, second) = each(("Işık", "IŞIK"), ("ipek", "İPEK"))
  expect summarize_list("{list_header}{first},1,90%,10%\n{second},2,80%,20%")
    == ["line 3: {second} is listed twice, here and on line 2"]
}

test "how an apostrophe, a hyphen, a letter's width or an accent is typed makes no second reader" {
  (first, second) = each(
    ("O'Neil", "O\u{2019}Neil"),
    ("O`Neil", "O\u{ff40}Neil"),
    ("Anne-Marie", "Anne\u{2011}Marie"),
    ("カトウ", "ｶﾄｳ"),
    ("María", "Marı\u{301}a"),
  )
  expect summarize_list("{list_header}{first},1,90%,10%\n{second},2,80%,20%")
    == ["line 3: {second} is listed twice, here and on line 2"]
}

test "however a name is retyped, it's the same reader, and not another" (steps: [Retyping; 4]) {
  (name, other) = each(
    ("María O'Neil-Ng", "Maria O'Neil-Ng"),
    ("Nihâî Işık", "Nihâî Isık"),
    ("Trịnh Thị Huệ", "Trinh Thị Huệ"),
    ("Żaneta Strauß", "Zaneta Strauß"),
  )
  var again: Text = name
  for step in steps {
    again = retyped(again, step)
    expect summarize_list("{list_header}{name},1,90%,10%\n{again},2,80%,20%")
      == ["line 3: {with_single_spaces(again)} is listed twice, here and on line 2"]
    expect roster.read_readers("{list_header}{other},1,90%,10%\n{again},2,80%,20%").size == 2
  }
}

test "names that differ by a letter, an accent or a break are different readers" {
  (first, second) = each(
    ("Ana", "Anna"),
    ("Rene", "René"),
    ("Ana B", "Ana C"),
    ("J. R. Ng", "J.R. Ng"),
    ("Mary Ann", "MaryAnn"),
  )
  expect roster.read_readers("{list_header}{first},1,90%,10%\n{second},2,80%,20%").size == 2
}

test "the list, the log and --away take two names for one if and only if their breaks agree" {
  (breaks, other_breaks) = (each(0..8), each(0..8))
  name = broken_name(breaks, " ")
  other = unicode.upper(broken_name(other_breaks, each(" ", "  ", "\u{a0}", " \u{200b} ")))
  list = "name,hours,likes strong,likes weak\n{name},1,90%,10%\n"
  log = "manuscript,reader,verdict\nSalt,{other},yes\n"
  alone = roster.read_readers(list)
  if breaks == other_breaks {
    expect roster.read_readers("{list}{other},2,80%,20%") fails Problem { line: 3, .. }
    expect reading_log.read_manuscripts(log, alone)[0].readings == [:liked]
    expect away.mark(alone, [other])[0].is_away
    return
  }

  expect reading_log.read_manuscripts(log, alone) fails Problem { line: 2, .. }
  expect away.mark(alone, [other]) fails away.Unlisted { .. }

  both = roster.read_readers("{list}{other},2,80%,20%")
  expect reading_log.read_manuscripts(log, both)[0].readings == [:not_sent, :liked]
  expect away.mark(both, [other]).map(reader => reader.is_away) == [false, true]
}

test "Dan A and Dana are two readers" with scenarios {
  log = """
    manuscript,reader,verdict
    Salt Road,dan  a,yes
    Low Water,DANA,no
    Far Field,Dan A,yes
    Far Field,Dana,

    """
  tables = """
    10% of submissions are strong. Losing one costs 200 h, and advancing a weak one 20 h.

    Manuscript  Next        Chance it's strong
    Salt Road   Dana reads  25%
    Low Water   REJECT      2/83 (about 2.41%)
    Far Field   with Dana   25%

    Reader  New  In hand  Hours now  Expected hours in all
    Dan A     0        0       0.00                   0.00
    Dana      1        1       4.00                   4.00

    """
  expect_tables(
    two_listed.replace("Ana", "Dan A").replace("Ben", "Dana"),
    usual_options,
    log,
    tables,
  )
}

test "an unlisted Dana's verdict isn't counted as Dan A's" with scenarios {
  expect_refusal(
    two_listed.replace("Ana", "Dan A"),
    "{log_header}Salt Road,Dana,yes\n",
    "pile line 2: \"Dana\" isn't in the list of readers",
  )
}

// Titles.

test "a title is the same however it's typed" {
  again =
    each("ZOË'S  WAR", "Zoe\u{308}\u{2019}s\u{a0}War", "Zoë's \u{200b} W\u{ad}ar", "Ｚoë's\tWar")
  expect summarize_log("{log_header}Zoë's War,Ana,yes\n{again},O'Neil,no")
    == ["Zoë's War|liked|disliked"]
}

test "titles that differ by a break or an accent are different manuscripts" {
  (first, second) = each(("A Part", "Apart"), ("Now Here", "No Where"), ("Resume", "Résumé"))
  expect summarize_log("{log_header}{first},Ana,yes\n{second},Ana,no")
    == ["{first}|liked|not_sent", "{second}|disliked|not_sent"]
}

test "a ditto needs at least one mark" {
  expect Name("\u{3003} »").is_ditto()
  expect not Name(each("", " ", "\u{200b}")).is_ditto()
}

test "a quote mark that's typed another way doesn't make a second book" with scenarios {
  log = """
    manuscript,reader,verdict
    The “Best” Year,Ana,no
    "The ""Best"" Year",,
    Ana's Book,Ana,yes
    Ana\u{ff40}s Book,Ben,yes
    ŉ Lewe,Ana,yes
    ’n Lewe,,
    ?,,

    """
  tables = """
    10% of submissions are strong. Losing one costs 200 h, and advancing a weak one 20 h.

    Manuscript       Next       Chance it's strong
    The “Best” Year  REJECT     1.5625%
    Ana's Book       ADVANCE    8/11 (about 72.73%)
    ŉ Lewe           Ben reads  25%
    ?                Ana reads  10%

    Reader  New  In hand  Hours now  Expected hours in all
    Ana       1        0       0.50                   0.50
    Ben       1        0       2.00                   2.72

    """
  expect_tables(two_listed, usual_options, log, tables)
}
