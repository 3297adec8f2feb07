// Reads the CSV file that lists the readers.
import csv
import unicode
import ./chance { Chance }
import ./desk { Reader, max_readers }
import ./fraction { Fraction }
import ./notation { chance_in, number_in }
import ./sheet { Header, Problem, Row, problem, read_name, separators }
import ./spelling { identity, with_single_spaces }

const columns: List<Text> = ["name", "hours", "likes strong", "likes weak"]
const cell_ends = ascii_set_where(byte => byte == '\n' or separators.any(it => it == byte))

// One reader, as typed.
data Entry { line: Int, name: Text, hours: Text, likes_strong: Text, likes_weak: Text }

// The rows under the header that aren't blank, as far as any that's badly quoted.
data Found { header: Header, rows: List<Row>, bad_quoting: Problem? }

// The list is refused at the first check that fails, in the order that they're written here.
pub fn read_readers(contents: [u8]) -> List<Reader> {
  // The 8 in these claims is SPEC.md's, so that they hold `max_readers` to it.
  claim if succeeds { result.size <= 8 and are_different_people(result) }
  claim if succeeds {
    contents.utf8() is some(typed)
      and find_rows(typed) returns found
      and entries_in(found) returns entries
      and are_as_typed(result, entries)
  }

  // Once its rows are found, a list is refused if and only if there's a mistake in it.
  claim if contents.utf8() is some(typed)
      and find_rows(typed) returns found
      and entries_in(found) returns entries {
    succeeds == (is_valid_list(entries) and found.bad_quoting is none)
  }

  text = contents.utf8()
    else fail Problem { line: none, message: "the list of readers isn't UTF-8 text" }
  found = find_rows(text)        // This checks the header,
  entries = entries_in(found)    // this every row's width,
  readers = readers_in(entries)  // and this each reader in turn.
  if found.bad_quoting is some(mistake) { fail mistake }
  readers
}

fn find_rows(text: Str) -> Found {
  var input = sheet.open(text, find_header)
  header = find_header(edit input)
  var rows = List<Row>()
  loop {
    next = next_filled_row(edit input) catch bad_quoting {
      return Found { header, rows, bad_quoting }
    }

    row = next else return Found { header, rows, bad_quoting: none }
    rows.push(row)
  }
}

fn find_header(edit input: csv.Reader) -> Header {
  Header(next_filled_row(edit input), columns, [])
}

// Skips blank rows, and fails only for bad quoting.
fn next_filled_row(edit input: csv.Reader) -> Row? {
  loop {
    row = try sheet.next_row(edit input)
    if row.cells.any(cell => hides_a_reader(cell)) {
      fail problem(row.line, "a quote isn't closed until another reader's row")
    }

    if not row.is_blank() { return row }
  }
}

// Two stray quotes, such as ditto marks, make one valid cell of all the rows between them. A note
// may have several lines too, but not a row's worth of cells with both of a reader's chances.
fn hides_a_reader(cell: Str) -> Bool {
  if not cell.has('\n') { return false }
  pieces = cell.split_in(cell_ends).list()
  pieces.size > columns.size
    and pieces.count(piece => Chance.read(unicode.trim(piece)) is not none) >= 2
}

fn entries_in(found: Found) -> List<Entry> {
  header = found.header
  var entries = List<Entry>()
  for row in found.rows {
    header.check_width(row)
    entries.push(Entry {
      line: row.line,
      name: header.cell(row, "name"),
      hours: header.cell(row, "hours"),
      likes_strong: header.cell(row, "likes strong"),
      likes_weak: header.cell(row, "likes weak"),
    })
  }

  entries
}

fn readers_in(entries: [Entry]) -> List<Reader> {
  // No reader is dropped, added or moved, and each has the name and the numbers that were typed.
  claim if succeeds { are_as_typed(result, entries) }
  claim succeeds == is_valid_list(entries)

  var readers = List<Reader>()
  for entry in entries {
    if readers.size >= max_readers {
      fail problem(entry.line, "there can be at most {max_readers} readers")
    }

    reader = read_reader(entry)

    // Someone who was listed twice could be asked to read twice.
    if readers.find_where(earlier => identity(earlier.name) == identity(reader.name)) is some(at) {
      fail problem(entry.line, "{reader.name} is listed twice, here and on line {entries[at].line}")
    }

    readers.push(reader)
  }

  readers
}

fn read_reader(entry: Entry) -> Reader {
  claim if succeeds { is_as_typed(result, entry) }
  claim succeeds == is_valid(entry)

  Reader {
    name: read_name(entry.line, entry.name, "reader", "name").text,
    hours: Fraction.read(entry.hours) else fail problem(entry.line, "hours {Fraction.misfit}"),
    likes_strong: Chance.read(entry.likes_strong)
      else fail problem(entry.line, "likes strong {Chance.misfit}"),
    likes_weak: Chance.read(entry.likes_weak)
      else fail problem(entry.line, "likes weak {Chance.misfit}"),
  }
}

spec fn are_as_typed(readers: [Reader], entries: [Entry]) -> Bool {
  readers.size == entries.size
    and every i in 0..readers.size { is_as_typed(readers[i], entries[i]) }
}

spec fn is_as_typed(reader: Reader, entry: Entry) -> Bool {
  reader.name == with_single_spaces(entry.name)
    and not reader.is_away
    and number_in(entry.hours) == reader.hours.value()
    and chance_in(entry.likes_strong) == reader.likes_strong.fraction.value()
    and chance_in(entry.likes_weak) == reader.likes_weak.fraction.value()
}

spec fn is_valid_list(entries: [Entry]) -> Bool {
  entries.size <= 8 and every j in 0..entries.size {
    is_valid(entries[j]) and every i in 0..j { person_in(entries[i]) != person_in(entries[j]) }
  }
}

spec fn is_valid(entry: Entry) -> Bool {
  not person_in(entry).is_empty()
    and not with_single_spaces(entry.name).char_list().any(char => char.is_unsafe_to_print())
    and number_in(entry.hours) is not none
    and chance_in(entry.likes_strong) is not none
    and chance_in(entry.likes_weak) is not none
}

spec fn person_in(entry: Entry) -> Text { identity(with_single_spaces(entry.name)) }

spec fn are_different_people(readers: [Reader]) -> Bool {
  every j in 0..readers.size {
    every i in 0..j { identity(readers[i].name) != identity(readers[j].name) }
  }
}
