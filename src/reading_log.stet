// Reads the CSV file that says who has read each manuscript, and who has it in hand.
import ./desk { Reader }
import ./manuscript { Manuscript, Reading }
import ./sheet { Layout, Problem, Row, problem, read_name }
import ./spelling { Name, identity }

const columns: List<Text> = ["manuscript", "reader", "verdict"]

// One row, once it's been checked. A reader is a position in the list.
data Entry { line: Int, title: Name, reader: Size?, verdict: Verdict? }

type Verdict = yes | no

// The manuscripts by their titles' identities, in order of first mention.
type Pile = Map<Text, Manuscript>

// Who wrote a manuscript, according to one row.
data Byline { title: Name, author: Name }

// The first byline that named an author, by its title's identity.
type Bylines = Map<Text, Byline>

pub fn read_manuscripts(contents: [u8], readers: [Reader]) -> List<Manuscript> {
  // No manuscript comes twice.
  claim if succeeds {
    every j in 0..result.size {
      every i in 0..j { identity(result[i].title) != identity(result[j].title) }
    }
  }

  // Rows that name different authors are never taken for one manuscript.
  claim before record(_, entry, _) {
    last check_author(_, line, byline) returned _
      and line == entry.line
      and byline.title == entry.title
  }

  claim if succeeds {
    every check_author(_, _, one) returned _ {
      every check_author(_, _, other) returned _ { not one.contradicts(other) }
    }
  }

  text = contents.utf8() else fail problem(first_bad_line(contents), "the log isn't UTF-8 text")

  // A cell of several lines is the last of a row's mistakes to be reported, so only the rows that
  // would be skipped are screened for one.
  layout = Layout { columns, optional_columns: ["author"], screen: line_break_if_blank }
  var input = layout.open(text)
  header = layout.read_header(edit input)
  if line_break(header.row) is some(mistake) { fail mistake }

  people = readers.map(reader => identity(reader.name))
  var pile = Pile(), bylines = Bylines()
  while layout.next_row(edit input) is some(row) {
    invariant every check_author(_, _, byline) returned _ { byline.is_known_to(bylines) }

    cells = header.pick_cells(row)
    title = read_title(row.line, cells[0])
    check_author(edit bylines, row.line, Byline { title, author: Name(cells[3]) })
    record(edit pile, read_entry(row.line, title, cells[1], cells[2], people), readers.size)
    if line_break(row) is some(mistake) { fail mistake }
  }

  pile.values()
}

fn first_bad_line(contents: [u8]) -> Int {
  lines = contents.split('\n').list()
  1 + (lines.find_where(line => line.utf8() is none) else panic("some line isn't UTF-8"))
}

// Two stray quotes, such as ditto marks, make one valid cell of all the verdicts between them.
fn line_break(row: Row) -> Problem? {
  if not row.cells.any(cell => cell.has('\n') or cell.has('\r')) { return none }
  problem(row.line, "a cell runs over several lines, so a stray quote may be hiding verdicts")
}

fn line_break_if_blank(row: Row) -> Problem? {
  if row.is_blank() { line_break(row) } else { none }
}

fn read_title(line: Int, cell: Str) -> Name {
  title = read_name(line, cell, "manuscript", "title")
  if title.is_ditto() {
    fail problem(line, "the title must be written out, and not be a ditto mark")
  }

  title
}

// Two books with one title would share their verdicts, so one could be rejected unread.
fn check_author(edit bylines: Bylines, line: Int, byline: Byline) {
  // Only a second author is refused.
  claim fails
    == ((old bylines).get(byline.title.identity) is some(first) and byline.contradicts(first))
  proved require are_filed(bylines)
  claim are_filed(bylines)

  // Its author is known from now on, and none is forgotten.
  claim if succeeds { byline.is_known_to(bylines) }
  claim every other: Byline {
    if other.is_known_to(old bylines) { other.is_known_to(bylines) }
  }

  if byline.author.is_blank() { return }

  first = bylines.get_or_insert(byline.title.identity, byline)
  if first.author.identity != byline.author.identity {
    fail problem(
      line,
      "{first.title.text} is by {byline.author.text} here, "
        + "but by {first.author.text} on an earlier row, so retitle one",
    )
  }
}

// `people` has the identity of each listed reader.
fn read_entry(line: Int, title: Name, name: Str, word: Str, people: [Text]) -> Entry {
  person = identity(name)
  reader = people.find(person)
  if reader is none and not person.is_empty() {
    fail problem(line, "\"{name}\" isn't in the list of readers")
  }

  verdict = Verdict.from_name(word.lower_ascii())
  if verdict is none and not word.is_empty() { fail problem(line, "a verdict must be yes or no") }
  if verdict is not none and reader is none { fail problem(line, "the verdict has no reader") }

  Entry { line, title, reader, verdict }
}

fn record(edit pile: Pile, entry: Entry, reader_count: Size) {
  proved require is_filed(pile, reader_count)
  claim is_filed(pile, reader_count)

  // Only a second row for a manuscript and a reader is refused.
  spec key = entry.title.identity
  claim fails == (entry.reader is some(who) and reading_in(old pile, key, who) != :not_sent)

  // A new manuscript goes last, and the row changes no reading but its own.
  claim pile.keys()
    == if (old pile).has(key) { (old pile).keys() } else { (old pile).keys() + [key] }
  claim if succeeds {
    every title: Text {
      every who in 0..reader_count {
        reading_in(pile, title, who)
          == if title == key and entry.reader == who {
            logged(entry)
          } else {
            reading_in(old pile, title, who)
          }
      }
    }
  }

  edit manuscript = pile.get_or_insert(entry.title.identity, Manuscript {
    title: entry.title.text,
    readings: List.filled(reader_count, Reading.not_sent),
  })

  reader = entry.reader else return
  if manuscript.readings[reader] != :not_sent {
    fail problem(entry.line, "{manuscript.title} already has a row for this reader")
  }

  manuscript.readings[reader] = match entry.verdict {
    none => :in_hand
    some(:yes) => :liked
    some(:no) => :disliked
  }
}

spec fn is_filed(pile: Pile, reader_count: Int) -> Bool {
  every key, manuscript in pile {
    key == identity(manuscript.title) and manuscript.readings.size == reader_count
  }
}

spec fn are_filed(bylines: Bylines) -> Bool {
  every key, byline in bylines { key == byline.title.identity and byline.names_an_author() }
}

spec fn Byline.names_an_author(self) -> Bool { not @author.identity.is_empty() }

spec fn Byline.is_known_to(self, bylines: Bylines) -> Bool {
  not @names_an_author()
    or (bylines.get(@title.identity) is some(first) and first.author.identity == @author.identity)
}

spec fn Byline.contradicts(self, other: Byline) -> Bool {
  @title.identity == other.title.identity
    and @names_an_author()
    and other.names_an_author()
    and @author.identity != other.author.identity
}

spec fn reading_in(pile: Pile, key: Text, reader: Int) -> Reading {
  manuscript = pile.get(key) else return :not_sent
  manuscript.readings.get(reader) else :not_sent
}

spec fn logged(entry: Entry) -> Reading {
  if entry.verdict is none { :in_hand } else if entry.verdict == :yes { :liked } else { :disliked }
}
