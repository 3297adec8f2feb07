// Finds the rows and columns of a CSV file, as a spreadsheet exports it or a person types it.
import csv
import unicode
import ./spelling { Name, with_single_spaces }

pub const separators: List<csv.Separator> = [',', ';', '\t', '|']

pub data Problem { line: Int, message: Text }

pub fn problem(line: Int, take message: Text) -> Problem { Problem { line, message } }

pub data Row { line: Int, cells: List<Text> }

// A spreadsheet saves a row that was cleared as a line of commas.
pub fn Row.is_blank(self) -> Bool { @cells.all(cell => cell.is_blank()) }

// One kind of file. `screen` has the first look at every row, even the header or a blank one.
pub data Layout {
  columns: List<Text>,
  optional_columns: List<Text> = [],
  screen: fn(Row) -> Problem?,
}

// `positions` says where each of the layout's columns is, with the optional ones last.
pub type Header { pub readonly row: Row, positions: List<Int?> }

pub fn Layout.open(self, text: Str) -> csv.Reader {
  from text

  // If no separator gives a header, the likeliest one will give the most useful complaint.
  separator = separators.first_where(it => @has_header(text, it)) else csv.guess_separator(text)
  csv.reader(text, separator)
}

fn Layout.has_header(self, text: Str, separator: csv.Separator) -> Bool {
  var input = csv.reader(text, separator)
  _ = @read_header(edit input) catch _ { return false }
  true
}

pub fn Layout.read_header(self, edit input: csv.Reader) -> Header {
  row = @next_row(edit input) else Row { line: 1, cells: [] }
  names = row.cells.map(name => with_single_spaces(name).lower_ascii().replace("_", " "))
  if not @columns.all(column => names.has(column)) {
    fail problem(row.line, "the first row must name the columns: {@columns.join(", ")}")
  }

  known = @columns + @optional_columns
  if known.any(column => names.count(name => name == column) > 1) {
    fail problem(row.line, "two columns have the same name")
  }

  Header { row, positions: known.map(column => names.find(column)) }
}

// Skips blank rows.
pub fn Layout.next_row(self, edit input: csv.Reader) -> Row? {
  loop {
    // The failure's own line is where the reader gave up, which may be far below a stray quote.
    has_row = input.next() catch e { fail problem(input.line, "{e.kind.message()}") }
    if not has_row { return none }
    row = Row { line: input.line, cells: input.row }
    if @screen(row) is some(mistake) { fail mistake }
    if not row.is_blank() { return row }
  }
}

// The row's cell in each of the layout's columns, trimmed. It's empty if the column was left out.
pub fn Header.pick_cells(self, row: Row) -> List<Text> {
  if row.cells.size != @row.cells.size {
    fail problem(row.line, "a row has a different number of cells than the header")
  }

  @positions.map(position => if position is some(at) { unicode.trim(row.cells[at]) } else { "" })
}

// Reads a cell that has to name something. `owner` and `noun` word a refusal, as in "the manuscript
// has no title".
pub fn read_name(line: Int, cell: Str, owner: Str, noun: Str) -> Name {
  name = Name(cell)
  if name.is_blank() { fail problem(line, "the {owner} has no {noun}") }
  if name.text.char_list().any(char => char.is_unsafe_to_print()) {
    fail problem(line, "the {noun} has a control character in it")
  }

  name
}
