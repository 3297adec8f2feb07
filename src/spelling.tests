fn title_with(mark: Str) -> Text { title_identity("Ana{mark}s Book") }

test "no character's case, width or way of joining accents counts" {
  set_time_limit(120s)

  // Only the first two planes have letters with cases, and characters with another width.
  for code in 0..0x2_0000 {
    char = Char.of(u32(code)) else continue
    typed = "{char}"
    usual_width = if code is 0xff00..=0xffef { unicode.nfkc(typed) } else { typed }
    for form in [unicode.upper(typed), unicode.lower(typed), unicode.nfd(typed), usual_width] {
      if form != typed { expect (code, title_with(form)) == (code, title_with(typed)) }
    }
  }
}

test "marks match if and only if they're ways of typing the same one" {
  marks: List<List<Text>> = [
    ["'", "`", "´", "ʻ", "ʼ", "‘", "’", "\u{ff07}", "\u{ff40}", "\u{1fef}", "\u{1ffd}"],
    ["\"", "“", "”", "„", "\u{ff02}"],
    ["''", "’’", "``"],
    ["'n", "ŉ", "ʼN", "\u{ff40}Ｎ"],
    ["-", "–", "—", "－"],
    ["--"],
    ["«"],
    ["′"],
    [""],
  ]
  (one, other) = (each(0..marks.size), each(0..marks.size))
  for first in marks[one] {
    for second in marks[other] {
      expect (first, second, title_with(first) == title_with(second))
        == (first, second, one == other)
    }
  }
}
