import ./sheet { Problem }
import ./roster
import ./reading_log
import ./away

fn title_with(mark: Str) -> Text { identity("Ana{mark}s Book") }

test "no character's case, width or way of joining accents counts" {
  set_time_limit(120s)

  // Only the first two planes have letters with cases, and characters with another width.
  for code in 0..0x2_0000 {
    char = Char.of(u32(code)) else continue
    typed = "{char}"
    usual_width = if code is 0xff00..=0xffef { unicode.nfkc(typed) } else { typed }
    for form in [unicode.upper(typed), unicode.lower(typed), unicode.nfd(typed), usual_width] {
      if form != typed { expect (code, title_with(form)) == (code, title_with(typed)) }
    }
  }
}

test "marks match if and only if they're ways of typing the same one" {
  marks: List<List<Text>> = [
    ["'", "`", "´", "ʻ", "ʼ", "‘", "’", "\u{ff07}", "\u{ff40}", "\u{1fef}", "\u{1ffd}"],
    ["\"", "“", "”", "„", "\u{ff02}"],
    ["''", "’’", "``"],
    ["'n", "ŉ", "ʼN", "\u{ff40}Ｎ"],
    ["-", "–", "—", "－"],
    ["--"],
    ["«"],
    ["′"],
    [""],
  ]
  (one, other) = (each(0..marks.size), each(0..marks.size))
  for first in marks[one] {
    for second in marks[other] {
      expect (first, second, title_with(first) == title_with(second))
        == (first, second, one == other)
    }
  }
}

// The letters of Dana, with `gap` after each one whose bit is set in `breaks`.
fn broken_name(breaks: Int, gap: Str) -> Text {
  gaps = [1, 2, 4].map(bit => if (breaks & bit) == 0 { "" } else { gap })
  "D{gaps[0]}a{gaps[1]}n{gaps[2]}a"
}

test "the list, the log and --away take two names for one if and only if their breaks agree" {
  (breaks, other_breaks) = (each(0..8), each(0..8))
  name = broken_name(breaks, " ")
  other = unicode.upper(broken_name(other_breaks, each(" ", "  ", "\u{a0}", " \u{200b} ")))
  list = "name,hours,likes strong,likes weak\n{name},1,90%,10%\n"
  log = "manuscript,reader,verdict\nSalt,{other},yes\n"
  alone = roster.read_readers(list)
  if breaks == other_breaks {
    expect roster.read_readers("{list}{other},2,80%,20%") fails Problem { line: 3, .. }
    expect reading_log.read_manuscripts(log, alone)[0].readings == [:liked]
    expect away.mark(alone, [other])[0].is_away
    return
  }

  expect reading_log.read_manuscripts(log, alone) fails Problem { line: 2, .. }
  expect away.mark(alone, [other]) fails away.Unlisted { .. }

  both = roster.read_readers("{list}{other},2,80%,20%")
  expect reading_log.read_manuscripts(log, both)[0].readings == [:not_sent, :liked]
  expect away.mark(both, [other]).map(reader => reader.is_away) == [false, true]
}

test "an ASCII word folds as it would by Unicode's tables" {
  word = "I{Char(u8(each(0..128)))}z"
  expect fold(word) == word.lower_ascii()
}
