// Reads the CSV file that lists the readers.
import csv
import unicode
import ./chance { Chance }
import ./desk { Reader, max_readers }
import ./fraction { Fraction }

const columns: List<Text> = ["name", "hours", "likes strong", "likes weak"]

pub data Problem { line: Int, message: Text }

pub fn read_readers(text: Str) -> List<Reader> {
  claim if succeeds { result.size <= max_readers and are_different_people(result) }

  read_rows(text) catch csv.ParseError(e) {
    fail Problem { line: e.line, message: "{e.kind.message()}" }
  }
}

fn read_rows(text: Str) -> List<Reader> {
  var rows = csv.named_reader(text, csv.guess_separator(text))
  rows.rename_columns(name => name.trim().lower_ascii().replace("_", " "))
  if not columns.all(column => rows.names.has(column)) {
    fail problem(rows, "the first row must name the columns: {columns.join(", ")}")
  }

  var readers = List<Reader>()
  while rows.next() {
    invariant are_different_people(readers)

    // A spreadsheet saves a row that was cleared as a line of commas.
    if rows.row.all(cell => cell.is_blank()) { continue }
    if readers.size >= max_readers {
      fail problem(rows, "there can be at most {max_readers} readers")
    }

    reader = read_reader(rows)

    // Someone who was listed twice could be asked to read twice.
    if readers.any(earlier => identity(earlier.name) == identity(reader.name)) {
      fail problem(rows, "{reader.name} is listed twice")
    }

    readers.push(reader)
  }

  readers
}

fn read_reader(rows: csv.Reader) -> Reader {
  name = with_single_spaces(cell(rows, "name"))
  if identity(name).is_empty() { fail problem(rows, "the reader has no name") }
  if name.char_list().any(char => char.is_unsafe_to_print()) {
    fail problem(rows, "the name has a control character in it")
  }

  Reader {
    name,
    hours: Fraction.read(cell(rows, "hours")) else fail problem(rows, "hours {Fraction.misfit}"),
    likes_strong: read_chance(rows, "likes strong"),
    likes_weak: read_chance(rows, "likes weak"),
  }
}

spec fn are_different_people(readers: [Reader]) -> Bool {
  every j in 0..readers.size {
    every i in 0..j { identity(readers[i].name) != identity(readers[j].name) }
  }
}

// What's the same however a name is typed.
fn identity(name: Str) -> Text {
  var seen = ""
  for char in name.chars {
    if not char.is_space() and not unicode.is_default_ignorable(char) { seen.push_char(char) }
  }

  // Turkish pairs i with İ and ı with I, which `name_key` doesn't.
  unicode.name_key(seen).replace("i\u{307}", "i").replace("ı", "i")
}

// A pasted name may have a double or a no-break space, and is still the same name.
fn with_single_spaces(name: Str) -> Text {
  var spaced = ""
  for char in name.chars {
    spaced.push_char(if char.is_space() { ' ' } else { char })
  }

  spaced.words().list().join(" ")
}

fn read_chance(rows: csv.Reader, column: Str) -> Chance {
  Chance.read(cell(rows, column)) else fail problem(rows, "{column} {Chance.misfit}")
}

fn cell(rows: csv.Reader, column: Str) -> Str {
  unicode.trim(rows.get(column) else panic("the header has every column"))
}

fn problem(rows: csv.Reader, take message: Text) -> Problem { Problem { line: rows.line, message } }
