// Reads the CSV file that says who has read each manuscript, and who has it in hand.
import csv
import ./catalog { Byline, Catalog }
import ./desk { Reader }
import ./manuscript { Manuscript, Reading }
import ./sheet { Header, Row, problem, read_name }
import ./spelling { Name, identity }

const columns: List<Text> = ["manuscript", "reader", "verdict"]
const optional_columns: List<Text> = ["author"]

// What a row says of its reader, who is a position in the list.
data Entry { reader: Size, reading: Reading }

// The log is refused at the first check that fails, in the order that they're written here.
pub fn read_manuscripts(contents: [u8], readers: [Reader]) -> List<Manuscript> {
  // No manuscript comes twice.
  claim if succeeds {
    every j in 0..result.size {
      every i in 0..j { identity(result[i].title) != identity(result[j].title) }
    }
  }

  // Rows that name different authors are never taken for one manuscript.
  claim before Catalog.record(_, line, title, _, _) {
    last Catalog.add(_, added_line, byline) returned _
      and added_line == line
      and byline.title == title
  }

  claim if succeeds {
    every Catalog.add(_, _, one) returned _ {
      every Catalog.add(_, _, other) returned _ { not one.contradicts(other) }
    }
  }

  text = contents.utf8() else fail problem(first_bad_line(contents), "the log isn't UTF-8 text")
  var input = sheet.open(text, find_header)
  header = find_header(edit input)
  check_line_breaks(header.row)

  people = readers.map(reader => identity(reader.name))
  var catalog = Catalog(readers.size)
  while sheet.next_row(edit input) is some(row) {
    invariant every Catalog.add(_, _, byline) returned _ { catalog.knows(byline) }

    if not row.is_blank() {
      header.check_width(row)
      title = read_title(row.line, header.cell(row, "manuscript"))
      author = Name(header.cell(row, "author"))
      catalog.add(row.line, Byline { title, author })  // This refuses a second author.
      entry = read_entry(row.line, header.cell(row, "reader"), header.cell(row, "verdict"), people)
      if entry is some(Entry { reader, reading }) {
        catalog.record(row.line, title, reader, reading)  // This refuses a reader's second row.
      }
    }

    check_line_breaks(row)
  }

  catalog.manuscripts()
}

fn first_bad_line(contents: [u8]) -> Int {
  lines = contents.split('\n').list()
  1 + (lines.find_where(line => line.utf8() is none) else panic("some line isn't UTF-8"))
}

// The blank rows above the header are checked like those below it.
fn find_header(edit input: csv.Reader) -> Header {
  loop {
    first = sheet.next_row(edit input)
    if first is some(row) and row.is_blank() {
      check_line_breaks(row)
    } else {
      return Header(first, columns, optional_columns)
    }
  }
}

// Two stray quotes, such as ditto marks, make one valid cell of all the verdicts between them.
fn check_line_breaks(row: Row) {
  if row.cells.any(cell => cell.has('\n') or cell.has('\r')) {
    fail problem(
      row.line,
      "a cell runs over several lines, so a stray quote may be hiding verdicts",
    )
  }
}

fn read_title(line: Int, cell: Str) -> Name {
  title = read_name(line, cell, "manuscript", "title")
  if title.is_ditto() {
    fail problem(line, "the title must be written out, and not be a ditto mark")
  }

  title
}

// It's none for a row that only lists its manuscript. `people` has each listed reader's identity.
fn read_entry(line: Int, name: Str, verdict: Str, people: [Text]) -> Entry? {
  person = identity(name)
  reader = people.find(person)
  if reader is none and not person.is_empty() {
    fail problem(line, "\"{name}\" isn't in the list of readers")
  }

  reading =
    reading_for(verdict.lower_ascii()) else fail problem(line, "a verdict must be yes or no")
  if reader is none and reading != :in_hand { fail problem(line, "the verdict has no reader") }

  Entry { reader: try reader, reading }
}

fn reading_for(verdict: Str) -> Reading? {
  claim (result == :in_hand) == (verdict == "")
  claim (result == :liked) == (verdict == "yes")
  claim (result == :disliked) == (verdict == "no")

  match verdict {
    "" => :in_hand
    "yes" => :liked
    "no" => :disliked
    else => none
  }
}
