import random
import server/scenarios
import ./main { expect_refusal }
import ./samples { desk_of, log_header, two_listed }
import ./sheet { Problem }

const several_lines = "a cell runs over several lines, so a stray quote may be hiding verdicts"
const ditto_marks = "\"“”„\u{201f}«»‹›「」\u{ff02}\u{ff62}'`´ʻʼ‘’‚\u{ff07}\u{ff40}\u{3003}"

// Each manuscript on one line, with Ana's and O'Neil's readings, or else the refusal.
pub fn summarize_log(text: [u8]) -> List<Text> {
  readers = desk_of(["Ana 1 90% 30%", "O'Neil 2 80% 10%"], "50%", "1", "1").readers
  manuscripts = read_manuscripts(text, readers) catch e { return [e.describe()] }
  manuscripts.map(it => "{it.title}|{it.readings[0].name}|{it.readings[1].name}")
}

test "a log that a spreadsheet exported is read as it comes" {
  text =
    "\u{feff};;\r\n Verdict;Date;READER;Manuscript\r\n\r\n yes\u{a0};3 May; Ana ;Salt\r\n;;;\r\n"
  expect summarize_log(text.replace(";", each(",", ";", "\t", "|"))) == ["Salt|liked|not_sent"]
}

test "a log with a bad header is refused" {
  expect summarize_log(each("", "Salt,Ana,yes", "manuscript,reader", "manuscript,\"a\nb\""))
    == ["line 1: the first row must name the columns: manuscript, reader, verdict"]
  expect summarize_log("Reader,{log_header}") == ["line 1: two columns have the same name"]
}

test "the earliest bad row is reported, with the first of its mistakes" {
  (row, reason) = each(
    (",Dee,maybe,x", "a row has a different number of cells than the header"),
    (",Dee,maybe", "the manuscript has no title"),
    ("\u{200b},Dee,maybe", "the manuscript has no title"),
    ("A\u{1b}[2J,Dee,maybe", "the title has a control character in it"),
    ("Salt,Dee,maybe", "\"Dee\" isn't in the list of readers"),
    ("Salt,Ána,", "\"Ána\" isn't in the list of readers"),
    ("Salt,Ana,maybe", "a verdict must be yes or no"),
    ("Salt,,y", "a verdict must be yes or no"),
    ("Salt,,no", "the verdict has no reader"),
    ("SALT,ANA,no", "Salt already has a row for this reader"),
    ("Salt,O'Neil,no", several_lines),
    ("Salt,,", several_lines),
  )
  expect summarize_log("notes,{log_header},Salt,Ana,yes\n\n\"a\nb\",{row}\nshort\n\"")
    == ["line 4: {reason}"]
}

test "ditto marks don't hide the verdicts between them" {
  text = "{log_header.trim()},date\nSalt,Ana,yes,3 May\nLow,Ana,no,\"\nTin,Ana,no,\"\n"
  expect summarize_log(text.replace("\n", each("\n", "\r\n"))) == ["line 3: {several_lines}"]
}

test "no title, verdict, heading or blank row of the log may take several lines" {
  end = each("\n", "\r\n", "\r")
  expect summarize_log("{log_header}\"Salt{end}Road\",Ana,yes") == ["line 2: {several_lines}"]
  expect summarize_log("{log_header}Salt,Ana,\"yes{end}\"") == ["line 2: {several_lines}"]
  expect summarize_log("{log_header},\"{end}\",") == ["line 2: {several_lines}"]
  expect summarize_log("\"my{end}notes\",{log_header}") == ["line 1: {several_lines}"]
}

test "a cell of several lines is reported after its row's mistakes, and before a later row's" {
  expect summarize_log(
    "{log_header.trim()},notes\nSalt Road,Ana,yes,\nLow Water,Ana,maybe,\"two\nlines\"\n"
  ) == ["line 3: a verdict must be yes or no"]
  expect summarize_log("{log_header}Salt Road,Ana,yes\n,\"\n\",\nLow Water,Dee,no\n")
    == ["line 3: {several_lines}"]
  expect summarize_log(",\"\n\",\n{log_header}") == ["line 1: {several_lines}"]
}

test "a line break above the header leaves the separator to a guess, but one in it doesn't" {
  // These rows make a comma the likeliest separator.
  (header, rows) = ("manuscript;reader;verdict;a,b", "a,b\na,b\n")
  expect summarize_log(";;\n\"\n\"\n{header}\n{rows}")
    == ["line 1: the first row must name the columns: manuscript, reader, verdict"]
  expect summarize_log(";;\n{header};\"\n\"\n{rows}") == ["line 2: {several_lines}"]
}

test "a damaged log is read or refused, and never panics" (position: u16, new_byte: u8?) {
  var input = copy "{log_header}Salt,Ana,yes\n\"Low\",O'Neil,\nTin,,\n".bytes
  at = Int(position) % input.size
  if new_byte is some(byte) { input[at] = byte } else { input.truncate(at) }
  _ = summarize_log(input)
}

test "a second author is looked for just after the title" {
  (row, reason) = each(
    ("Lind,Home,Dee,maybe,x", "a row has a different number of cells than the header"),
    ("Lind,Home\u{200e},Dee,maybe", "the title has a control character in it"),
    ("Lind,Home,Dee,maybe", "Home is by Lind here, but by Ng on an earlier row, so retitle one"),
    ("Lind,Home,Ana,no", "Home is by Lind here, but by Ng on an earlier row, so retitle one"),
    ("NG,Home,Ana,no", "Home already has a row for this reader"),
  )
  expect summarize_log("author,{log_header}Ng,Home,Ana,yes\n{row}") == ["line 3: {reason}"]
}

test "the author's heading is matched like the others, and may not come twice" {
  (heading, separator) = (each("author", " AUTHOR\u{a0}", "\"Author\""), each(",", ";", "\t", "|"))
  expect read_manuscripts(
    "{heading},{log_header}Ng,Home,,\nLind,Home,,".replace(",", separator),
    [],
  ) fails Problem { line: 3, .. }
  expect summarize_log("{heading},author,{log_header}".replace(",", separator))
    == ["line 1: two columns have the same name"]
}

test "a title of nothing but marks is refused, and one with anything more is kept" (seed: u64) {
  var rng = random.new(seed), title = ""
  gaps = ["", "", " ", "\u{a0}", "\u{3000}", "\u{200b}"]
  marks = ditto_marks.char_list()
  for _ in 0..=rng.below(4) {
    title.add("{gaps[rng.below(gaps.size)]}{marks[rng.below(marks.size)]}")
  }

  cell = title.replace("\"", "\"\"")
  expect summarize_log("author,{log_header},Salt,Ana,yes\nNg,\"{cell}\",Dee,maybe")
    == ["line 3: the title must be written out, and not be a ditto mark"]

  for more in ["?", "Salem", "1", "-", ",", "ŉ", "々"] {
    rows = ["{cell}{more}", "{more}", "{more}{cell}"].map(it => "\"{it}\",,\n")
    expect read_manuscripts(log_header + rows.join(""), []).size == 3
  }
}

test "a ditto mark doesn't become a manuscript" with scenarios {
  expect_refusal(
    two_listed,
    "{log_header}Salt Road,Ben,no\n\"\"\"\",Ana,yes\nLow Water,Ana,yes\n\"\"\"\",Ben,yes\n",
    "pile line 3: the title must be written out, and not be a ditto mark",
  )
}

test "any language's quotation mark makes a ditto title" {
  expect summarize_log("{log_header}Salt Road,Ana,yes\n»,O'Neil,yes\n")
    == ["line 3: the title must be written out, and not be a ditto mark"]
}
