// How a log's rows are filed under their titles, and when two of them clash.
import server/scenarios
import ./main { expect_refusal, expect_tables }
import ./reading_log { read_manuscripts, summarize_log }
import ./samples { log_header, two_listed, usual_options }
import ./sheet { Problem }

table Book | spellings: [Str; 2] {
  home     | ["Home", "HOME"]
  salt     | ["Salt Road", "salt  road"]
}

table Author | spellings: [Str; 2] {
  blank      | ["", " "]
  invisible  | ["\u{200b}", "\u{2800} \u{200e}"]
  de_la_rue  | ["De la Rue", "de\u{a0}LA  Ｒue"]
  delarue    | ["Delarue", "Dela\u{ad}rue"]
  o_neil     | ["Zoë O'Neil", "Zoe\u{308} O\u{2019}Neil"]
}

data Mention { book: Book, author: Author, is_retyped: Bool }

fn Mention.row(self) -> Text {
  spelling = if @is_retyped { 1 } else { 0 }
  "{@book.spellings[spelling]},,,{@author.spellings[spelling]}\n"
}

fn Mention.contradicts(self, other: Mention) -> Bool {
  @book == other.book
    and @author != other.author
    and [@author, other.author].all(author => author is not (:blank | :invisible))
}

test "each manuscript comes once, where and as it was first mentioned" {
  expect summarize_log(
    "{log_header}Tin  Orchard,,\nSalt,ana,YES\ntin orchard,o\u{2019}neil,No\n"
      + "SALT,O'Neil,\nSalt,,\nSalt,\u{200b},\nLow,,"
  ) == ["Tin Orchard|not_sent|disliked", "Salt|liked|in_hand", "Low|not_sent|not_sent"]
  expect summarize_log(log_header) == []
}

test "a second row for a manuscript and a reader is refused, whatever either says" {
  (first, second) = (each("", "yes", "no"), each("", "yes", "no"))
  expect summarize_log("{log_header}Salt,Ana,{first}\nLow,Ana,no\nsalt,aNA,{second}")
    == ["line 4: Salt already has a row for this reader"]
}

test "a log is refused where a title gets a second author, and only there" (rows: [Mention; 6]) {
  log = "{log_header.trim()},author\n" + rows.map(row => row.row()).join("")
  for at, row in rows {
    if rows[..at].any(earlier => row.contradicts(earlier)) {
      expect read_manuscripts(log, []) fails Problem { line, .. } and line == at + 2
      return
    }
  }

  expect read_manuscripts(log, []).size == Set.of(rows.map(row => row.book)).size
}

test "a second author's refusal spells the title as the first author's row did" {
  expect summarize_log("author,{log_header},HOME,,\nNg,Home,,\nNG,home,,\nLind,hOME,,")
    == ["line 5: Home is by Lind here, but by Ng on an earlier row, so retitle one"]
}

test "a book isn't rejected unread because another has its title" with scenarios {
  log = """
    manuscript,author,reader,verdict
    Home,J. Okoro,Ana,no
    Salt Road,M. Lind,Ana,yes
    Home,,,
    home,M. Lind,,

    """
  expect_refusal(
    two_listed,
    log,
    "pile line 5: Home is by M. Lind here, but by J. Okoro on an earlier row, so retitle one",
  )
}

test "once one of two books with the same title is retitled, each has its own row" with scenarios {
  log = """
    Manuscript,Reader,Verdict,Author
    Home,,,
    Home,Ana,yes,J. Okoro
    Home (Lind),,,M. Lind
    home,Ben,yes,j.  okoro
    Salt Road,Ana,no,J. Okoro

    """
  tables = """
    10% of submissions are strong. Losing one costs 200 h, and advancing a weak one 20 h.

    Manuscript   Next       Chance it's strong
    Home         ADVANCE    8/11 (about 72.73%)
    Home (Lind)  Ana reads  10%
    Salt Road    REJECT     1.5625%

    Reader  New  In hand  Hours now  Expected hours in all
    Ana       1        0       0.50                   0.50
    Ben       0        0       0.00                   0.72

    """
  expect_tables(two_listed, usual_options, log, tables)
}
