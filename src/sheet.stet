// Finds the rows and columns of a CSV file, as a spreadsheet exports it or a person types it. The
// list and the log each choose the order in which to check them.
import csv
import unicode
import ./spelling { Name, with_single_spaces }

pub const separators: List<csv.Separator> = [',', ';', '\t', '|']

// Why a file is refused, and where, unless the whole of it is to blame.
pub data Problem { line: Int?, message: Text }

pub fn problem(line: Int, take message: Text) -> Problem { Problem { line, message } }

pub fn Problem.describe(self) -> Text {
  if @line is some(line) { "line {line}: {@message}" } else { @message }
}

pub data Row { line: Int, cells: List<Text> }

// A spreadsheet saves a row that was cleared as a line of commas.
pub fn Row.is_blank(self) -> Bool { @cells.all(cell => cell.is_blank()) }

// Splits the text at the first separator with which `find_header` succeeds. If there's none, the
// likeliest one will give the most useful complaint.
pub fn open(text: Str, find_header: fn(edit csv.Reader) -> Header fails Problem) -> csv.Reader {
  from text

  for separator in separators {
    var trial = csv.reader(text, separator)
    _ = find_header(edit trial) catch _ { continue }
    return csv.reader(text, separator)
  }

  csv.reader(text, csv.guess_separator(text))
}

// The row may be blank. This fails only if it isn't valid CSV.
pub fn next_row(edit input: csv.Reader) -> Row? {
  // The failure's own line is where the reader gave up, which may be far below a stray quote.
  has_row = input.next() catch e { fail problem(input.line, "{e.kind.message()}") }
  if has_row { Row { line: input.line, cells: input.row } } else { none }
}

// A column that's read. It has no position if it's optional, and was left out.
data Column { name: Text, position: Int? }

pub type Header { pub readonly row: Row, columns: List<Column> }

// `first` is the file's first row that isn't blank, if it has one.
pub fn Header.new(take first: Row?, required: [Text], optional: [Text]) -> Header {
  row = first else Row { line: 1, cells: [] }
  names = row.cells.map(name => with_single_spaces(name).lower_ascii().replace("_", " "))
  if not required.all(column => names.has(column)) {
    fail problem(row.line, "the first row must name the columns: {required.join(", ")}")
  }

  known = required + optional
  if known.any(column => names.count(name => name == column) > 1) {
    fail problem(row.line, "two columns have the same name")
  }

  Header { row, columns: known.map(name => Column { name, position: names.find(name) }) }
}

pub fn Header.check_width(self, row: Row) {
  if row.cells.size != @row.cells.size {
    fail problem(row.line, "a row has a different number of cells than the header")
  }
}

// The row's cell in the column of this name, trimmed. It's empty if the column was left out.
pub fn Header.cell(self, row: Row, name: Str) -> Str {
  from row
  require row.cells.size == @row.cells.size

  column = @columns.first_where(it => it.name == name) else panic("the header knows that column")
  if column.position is some(at) { unicode.trim(row.cells[at]) } else { "" }
}

// Reads a cell that has to name something. `owner` and `noun` word a refusal, as in "the manuscript
// has no title".
pub fn read_name(line: Int, cell: Str, owner: Str, noun: Str) -> Name {
  name = Name(cell)
  if name.is_blank() { fail problem(line, "the {owner} has no {noun}") }
  if name.text.char_list().any(char => char.is_unsafe_to_print()) {
    fail problem(line, "the {noun} has a control character in it")
  }

  name
}
