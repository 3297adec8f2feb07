import random
import server/scenarios
import ./main { expect_refusal, expect_tables }
import ./samples { desk_of, log_header, two_listed, usual_options }

const several_lines = "a cell runs over several lines, so a stray quote may be hiding verdicts"

// Each manuscript on one line, with Ana's and O'Neil's readings, or else the refusal.
pub fn summarize_log(text: [u8]) -> List<Text> {
  readers = desk_of(["Ana 1 90% 30%", "O'Neil 2 80% 10%"], "50%", "1", "1").readers
  manuscripts = read_manuscripts(text, readers) catch e { return ["line {e.line}: {e.message}"] }
  manuscripts.map(it => "{it.title}|{it.readings[0].name}|{it.readings[1].name}")
}

test "each manuscript comes once, where and as it was first mentioned" {
  expect summarize_log(
    "{log_header}Tin  Orchard,,\nSalt,ana,YES\ntin orchard,o\u{2019}neil,No\n"
      + "SALT,O'Neil,\nSalt,,\nSalt,\u{200b},\nLow,,"
  ) == ["Tin Orchard|not_sent|disliked", "Salt|liked|in_hand", "Low|not_sent|not_sent"]
  expect summarize_log(log_header) == []
}

test "a log that a spreadsheet exported is read as it comes" {
  text =
    "\u{feff};;\r\n Verdict;Date;READER;Manuscript\r\n\r\n yes\u{a0};3 May; Ana ;Salt\r\n;;;\r\n"
  expect summarize_log(text.replace(";", each(",", ";", "\t", "|"))) == ["Salt|liked|not_sent"]
}

test "a log with a bad header is refused" {
  expect summarize_log(each("", "Salt,Ana,yes", "manuscript,reader", "manuscript,\"a\nb\""))
    == ["line 1: the first row must name the columns: manuscript, reader, verdict"]
  expect summarize_log("Reader,{log_header}") == ["line 1: two columns have the same name"]
}

test "the earliest bad row is reported, with the first of its mistakes" {
  (row, reason) = each(
    (",Dee,maybe,x", "a row has a different number of cells than the header"),
    (",Dee,maybe", "the manuscript has no title"),
    ("\u{200b},Dee,maybe", "the manuscript has no title"),
    ("A\u{1b}[2J,Dee,maybe", "the title has a control character in it"),
    ("Salt,Dee,maybe", "\"Dee\" isn't in the list of readers"),
    ("Salt,Ána,", "\"Ána\" isn't in the list of readers"),
    ("Salt,Ana,maybe", "a verdict must be yes or no"),
    ("Salt,,y", "a verdict must be yes or no"),
    ("Salt,,no", "the verdict has no reader"),
    ("SALT,ANA,no", "Salt already has a row for this reader"),
    ("Salt,O'Neil,no", several_lines),
    ("Salt,,", several_lines),
  )
  expect summarize_log("notes,{log_header},Salt,Ana,yes\n\n\"a\nb\",{row}\nshort\n\"")
    == ["line 4: {reason}"]
}

test "a second row for a manuscript and a reader is refused, whatever either says" {
  (first, second) = (each("", "yes", "no"), each("", "yes", "no"))
  expect summarize_log("{log_header}Salt,Ana,{first}\nLow,Ana,no\nsalt,aNA,{second}")
    == ["line 4: Salt already has a row for this reader"]
}

test "ditto marks don't hide the verdicts between them" {
  text = "{log_header.trim()},date\nSalt,Ana,yes,3 May\nLow,Ana,no,\"\nTin,Ana,no,\"\n"
  expect summarize_log(text.replace("\n", each("\n", "\r\n"))) == ["line 3: {several_lines}"]
}

test "no title, verdict, heading or blank row of the log may take several lines" {
  end = each("\n", "\r\n", "\r")
  expect summarize_log("{log_header}\"Salt{end}Road\",Ana,yes") == ["line 2: {several_lines}"]
  expect summarize_log("{log_header}Salt,Ana,\"yes{end}\"") == ["line 2: {several_lines}"]
  expect summarize_log("{log_header},\"{end}\",") == ["line 2: {several_lines}"]
  expect summarize_log("\"my{end}notes\",{log_header}") == ["line 1: {several_lines}"]
}

test "a cell of several lines is reported after its row's mistakes, and before a later row's" {
  expect summarize_log(
    "{log_header.trim()},notes\nSalt Road,Ana,yes,\nLow Water,Ana,maybe,\"two\nlines\"\n"
  ) == ["line 3: a verdict must be yes or no"]
  expect summarize_log("{log_header}Salt Road,Ana,yes\n,\"\n\",\nLow Water,Dee,no\n")
    == ["line 3: {several_lines}"]
  expect summarize_log(",\"\n\",\n{log_header}") == ["line 1: {several_lines}"]
}

test "a line break above the header leaves the separator to a guess, but one in it doesn't" {
  // These rows make a comma the likeliest separator.
  (header, rows) = ("manuscript;reader;verdict;a,b", "a,b\na,b\n")
  expect summarize_log(";;\n\"\n\"\n{header}\n{rows}")
    == ["line 1: the first row must name the columns: manuscript, reader, verdict"]
  expect summarize_log(";;\n{header};\"\n\"\n{rows}") == ["line 2: {several_lines}"]
}

test "a damaged log is read or refused, and never panics" (position: u16, new_byte: u8?) {
  var input = copy "{log_header}Salt,Ana,yes\n\"Low\",O'Neil,\nTin,,\n".bytes
  at = Int(position) % input.size
  if new_byte is some(byte) { input[at] = byte } else { input.truncate(at) }
  _ = summarize_log(input)
}

table Book | spellings: [Str; 2] {
  home     | ["Home", "HOME"]
  salt     | ["Salt Road", "salt  road"]
}

table Author | spellings: [Str; 2] {
  blank      | ["", " "]
  invisible  | ["\u{200b}", "\u{2800} \u{200e}"]
  de_la_rue  | ["De la Rue", "de\u{a0}LA  Ｒue"]
  delarue    | ["Delarue", "Dela\u{ad}rue"]
  o_neil     | ["Zoë O'Neil", "Zoe\u{308} O\u{2019}Neil"]
}

data Mention { book: Book, author: Author, is_retyped: Bool }

fn Mention.row(self) -> Text {
  spelling = if @is_retyped { 1 } else { 0 }
  "{@book.spellings[spelling]},,,{@author.spellings[spelling]}\n"
}

fn Mention.contradicts(self, other: Mention) -> Bool {
  @book == other.book
    and @author != other.author
    and [@author, other.author].all(author => author is not (:blank | :invisible))
}

test "a log is refused where a title gets a second author, and only there" (rows: [Mention; 6]) {
  log = "{log_header.trim()},author\n" + rows.map(row => row.row()).join("")
  for at, row in rows {
    if rows[..at].any(earlier => row.contradicts(earlier)) {
      expect read_manuscripts(log, []) fails Problem { line, .. } and line == at + 2
      return
    }
  }

  expect read_manuscripts(log, []).size == Set.of(rows.map(row => row.book)).size
}

test "a second author is looked for just after the title" {
  (row, reason) = each(
    ("Lind,Home,Dee,maybe,x", "a row has a different number of cells than the header"),
    ("Lind,Home\u{200e},Dee,maybe", "the title has a control character in it"),
    ("Lind,Home,Dee,maybe", "Home is by Lind here, but by Ng on an earlier row, so retitle one"),
    ("Lind,Home,Ana,no", "Home is by Lind here, but by Ng on an earlier row, so retitle one"),
    ("NG,Home,Ana,no", "Home already has a row for this reader"),
  )
  expect summarize_log("author,{log_header}Ng,Home,Ana,yes\n{row}") == ["line 3: {reason}"]
}

test "a second author's refusal spells the title as the first author's row did" {
  expect summarize_log("author,{log_header},HOME,,\nNg,Home,,\nNG,home,,\nLind,hOME,,")
    == ["line 5: Home is by Lind here, but by Ng on an earlier row, so retitle one"]
}

test "the author's heading is matched like the others, and may not come twice" {
  (heading, separator) = (each("author", " AUTHOR\u{a0}", "\"Author\""), each(",", ";", "\t", "|"))
  expect read_manuscripts(
    "{heading},{log_header}Ng,Home,,\nLind,Home,,".replace(",", separator),
    [],
  ) fails Problem { line: 3, .. }
  expect summarize_log("{heading},author,{log_header}".replace(",", separator))
    == ["line 1: two columns have the same name"]
}

const ditto_marks = "\"“”„\u{201f}«»‹›「」\u{ff02}\u{ff62}'`´ʻʼ‘’‚\u{ff07}\u{ff40}\u{3003}"

test "a title of nothing but marks is refused, and one with anything more is kept" (seed: u64) {
  var rng = random.new(seed), title = ""
  gaps = ["", "", " ", "\u{a0}", "\u{3000}", "\u{200b}"]
  marks = ditto_marks.char_list()
  for _ in 0..=rng.below(4) {
    title.add("{gaps[rng.below(gaps.size)]}{marks[rng.below(marks.size)]}")
  }

  cell = title.replace("\"", "\"\"")
  expect summarize_log("author,{log_header},Salt,Ana,yes\nNg,\"{cell}\",Dee,maybe")
    == ["line 3: the title must be written out, and not be a ditto mark"]

  for more in ["?", "Salem", "1", "-", ",", "ŉ", "々"] {
    rows = ["{cell}{more}", "{more}", "{more}{cell}"].map(it => "\"{it}\",,\n")
    expect read_manuscripts(log_header + rows.join(""), []).size == 3
  }
}

test "a ditto mark doesn't become a manuscript" with scenarios {
  expect_refusal(
    two_listed,
    "{log_header}Salt Road,Ben,no\n\"\"\"\",Ana,yes\nLow Water,Ana,yes\n\"\"\"\",Ben,yes\n",
    "pile line 3: the title must be written out, and not be a ditto mark",
  )
}

test "any language's quotation mark makes a ditto title" {
  expect summarize_log("{log_header}Salt Road,Ana,yes\n»,O'Neil,yes\n")
    == ["line 3: the title must be written out, and not be a ditto mark"]
}

test "a book isn't rejected unread because another has its title" with scenarios {
  log = """
    manuscript,author,reader,verdict
    Home,J. Okoro,Ana,no
    Salt Road,M. Lind,Ana,yes
    Home,,,
    home,M. Lind,,

    """
  expect_refusal(
    two_listed,
    log,
    "pile line 5: Home is by M. Lind here, but by J. Okoro on an earlier row, so retitle one",
  )
}

test "once one of two books with the same title is retitled, each has its own row" with scenarios {
  log = """
    Manuscript,Reader,Verdict,Author
    Home,,,
    Home,Ana,yes,J. Okoro
    Home (Lind),,,M. Lind
    home,Ben,yes,j.  okoro
    Salt Road,Ana,no,J. Okoro

    """
  tables = """
    10% of submissions are strong. Losing one costs 200 h, and advancing a weak one 20 h.

    Manuscript   Next       Chance it's strong
    Home         ADVANCE    8/11 (about 72.73%)
    Home (Lind)  Ana reads  10%
    Salt Road    REJECT     1.5625%

    Reader  New  In hand  Hours now  Expected hours in all
    Ana       1        0       0.50                   0.50
    Ben       0        0       0.00                   0.72

    """
  expect_tables(two_listed, usual_options, log, tables)
}
