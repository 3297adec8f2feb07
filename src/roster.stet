// Reads the CSV file that lists the readers.
import csv
import unicode
import ./chance { Chance }
import ./desk { Reader, max_readers }
import ./fraction { Fraction }
import ./notation { chance_in, number_in }

const columns: List<Text> = ["name", "hours", "likes strong", "likes weak"]
const separators: List<csv.Separator> = [',', ';', '\t', '|']
const cell_ends = ascii_set_where(byte => byte == '\n' or separators.any(it => it == byte))

const apostrophes: List<Char> = ['`', '\u{b4}', '\u{2bb}', '\u{2bc}', '\u{2018}', '\u{2019}']
const braille_blank: Char = '\u{2800}'

pub data Problem { line: Int, message: Text }

data Row { line: Int, cells: List<Text> }

// One reader, as typed.
data Entry { line: Int, name: Text, hours: Text, likes_strong: Text, likes_weak: Text }

pub fn read_readers(text: Str) -> List<Reader> {
  // The 8 in these claims is SPEC.md's, so that they hold `max_readers` to it.
  claim if succeeds { result.size <= 8 and are_different_people(result) }
  claim if succeeds {
    read_entries(text) returns entries and are_as_typed(result, entries)
  }

  // Once its rows are found, a list is refused if and only if there's a mistake in it.
  claim if read_entries(text) returns entries { succeeds == is_valid_list(entries) }

  readers_in(read_entries(text))
}

fn read_entries(text: Str) -> List<Entry> {
  // If no separator gives a header, the likeliest one will give the most useful complaint.
  separator = separators.first_where(it => has_header(text, it)) else csv.guess_separator(text)
  var input = csv.reader(text, separator)
  header = read_header(edit input)
  var entries = List<Entry>()
  while next_row(edit input) is some(row) {
    if row.cells.size != header.width {
      fail problem(row.line, "a row has a different number of cells than the header")
    }

    cells = header.positions.map(at => unicode.trim(row.cells[at]))
    entries.push(Entry {
      line: row.line,
      name: cells[0],
      hours: cells[1],
      likes_strong: cells[2],
      likes_weak: cells[3],
    })
  }

  entries
}

// `positions` says where each of `columns` is.
data Header { width: Size, positions: List<Int> }

fn read_header(edit input: csv.Reader) -> Header {
  row = next_row(edit input) else Row { line: 1, cells: [] }
  names = row.cells.map(name => with_single_spaces(name).lower_ascii().replace("_", " "))
  positions = columns.filter_map(column => names.find(column))
  if positions.size < columns.size {
    fail problem(row.line, "the first row must name the columns: {columns.join(", ")}")
  }

  if names.count(name => columns.has(name)) > columns.size {
    fail problem(row.line, "two columns have the same name")
  }

  Header { width: names.size, positions }
}

fn has_header(text: Str, separator: csv.Separator) -> Bool {
  var input = csv.reader(text, separator)
  _ = read_header(edit input) catch _ { return false }
  true
}

// Skips blank rows. A spreadsheet saves a row that was cleared as a line of commas.
fn next_row(edit input: csv.Reader) -> Row? {
  loop {
    has_row = input.next() catch e { fail problem(e.line, "{e.kind.message()}") }
    if not has_row { return none }
    if input.row.any(cell => hides_a_reader(cell)) {
      fail problem(input.line, "a quote isn't closed until another reader's row")
    }

    if input.row.any(cell => not cell.is_blank()) {
      return Row { line: input.line, cells: input.row }
    }
  }
}

// Two stray quotes, such as ditto marks, make one valid cell of all the rows between them. A note
// may have several lines too, but not a row's worth of cells with both of a reader's chances.
fn hides_a_reader(cell: Str) -> Bool {
  if not cell.has('\n') { return false }
  pieces = cell.split_in(cell_ends).list()
  pieces.size > columns.size
    and pieces.count(piece => Chance.read(unicode.trim(piece)) is not none) >= 2
}

fn readers_in(entries: [Entry]) -> List<Reader> {
  // No reader is dropped, added or moved, and each has the name and the numbers that were typed.
  claim if succeeds { are_as_typed(result, entries) }
  claim succeeds == is_valid_list(entries)

  var readers = List<Reader>()
  for entry in entries {
    if readers.size >= max_readers {
      fail problem(entry.line, "there can be at most {max_readers} readers")
    }

    reader = read_reader(entry)

    // Someone who was listed twice could be asked to read twice.
    if readers.any(earlier => identity(earlier.name) == identity(reader.name)) {
      fail problem(entry.line, "{reader.name} is listed twice")
    }

    readers.push(reader)
  }

  readers
}

fn read_reader(entry: Entry) -> Reader {
  claim if succeeds { is_as_typed(result, entry) }
  claim succeeds == is_valid(entry)

  name = with_single_spaces(entry.name)
  if identity(name).is_empty() { fail problem(entry.line, "the reader has no name") }
  if name.char_list().any(char => char.is_unsafe_to_print()) {
    fail problem(entry.line, "the name has a control character in it")
  }

  Reader {
    name,
    hours: Fraction.read(entry.hours) else fail problem(entry.line, "hours {Fraction.misfit}"),
    likes_strong: Chance.read(entry.likes_strong)
      else fail problem(entry.line, "likes strong {Chance.misfit}"),
    likes_weak: Chance.read(entry.likes_weak)
      else fail problem(entry.line, "likes weak {Chance.misfit}"),
  }
}

spec fn are_as_typed(readers: [Reader], entries: [Entry]) -> Bool {
  readers.size == entries.size
    and every i in 0..readers.size { is_as_typed(readers[i], entries[i]) }
}

spec fn is_as_typed(reader: Reader, entry: Entry) -> Bool {
  reader.name == with_single_spaces(entry.name)
    and number_in(entry.hours) == reader.hours.value()
    and chance_in(entry.likes_strong) == reader.likes_strong.fraction.value()
    and chance_in(entry.likes_weak) == reader.likes_weak.fraction.value()
}

spec fn is_valid_list(entries: [Entry]) -> Bool {
  entries.size <= 8 and every j in 0..entries.size {
    is_valid(entries[j]) and every i in 0..j { person_in(entries[i]) != person_in(entries[j]) }
  }
}

spec fn is_valid(entry: Entry) -> Bool {
  not person_in(entry).is_empty()
    and not with_single_spaces(entry.name).char_list().any(char => char.is_unsafe_to_print())
    and number_in(entry.hours) is not none
    and chance_in(entry.likes_strong) is not none
    and chance_in(entry.likes_weak) is not none
}

spec fn person_in(entry: Entry) -> Text { identity(with_single_spaces(entry.name)) }

spec fn are_different_people(readers: [Reader]) -> Bool {
  every j in 0..readers.size {
    every i in 0..j { identity(readers[i].name) != identity(readers[j].name) }
  }
}

// What's the same however a name is typed.
fn identity(name: Str) -> Text {
  var seen = ""
  for char in name.chars {
    if is_visible(char) { seen.push_char(with_plain_punctuation(char)) }
  }

  // Turkish pairs i with İ and ı with I, which case folding doesn't. NFKD parts letters from their
  // accents, so that this also finds an i that has one.
  folded = unicode.nfkd(unicode.fold_full(unicode.nfkd(seen))).replace("ı", "i")
  unicode.graphemes(folded).map(letter => without_dot_on_i(letter)).join("")
}

fn is_visible(char: Char) -> Bool {
  not char.is_space()
    and not unicode.is_default_ignorable(char)
    and unicode.category(char) != :format
    and char != braille_blank
}

fn with_plain_punctuation(char: Char) -> Char {
  if apostrophes.has(char) { return '\'' }
  if unicode.category(char) == :dash_punctuation { '-' } else { char }
}

fn without_dot_on_i(letter: Str) -> Text {
  if letter.starts_with("i") { letter.replace("\u{307}", "") } else { letter }
}

// Pasted text may have a double or a no-break space, or be wrapped, and still says the same.
fn with_single_spaces(text: Str) -> Text { unicode.words(text).join(" ") }

fn problem(line: Int, take message: Text) -> Problem { Problem { line, message } }
