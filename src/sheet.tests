import random
import server/scenarios { run_command }
import ./main { expect_refusal, refusal, with_tool }
import ./reading_log
import ./roster
import ./samples { two_listed, usual_options }

const good_notes: List<Text> = ["", "fine", "\"well, yes\"", "\"a \"\"b\"\"\"", "\"\""]

// None of these begins with a quote that could close an earlier stray one, and leave valid CSV.
const bad_notes: List<Text> = [
  "\"open",
  "5\" tall",
  "\"shut\"x",
  "\"two\nlines\"x",
  "\"two\nlines\",x\"",
  "\"two\n\nlines\",\"open",
]

data Damaged { text: Text, line: Int }

// Gives each row a note. One is badly quoted, and so may any that follow it be. `line` is the
// first line of that row, which may be the header.
fn with_bad_quoting(rows: [Text], notes: [Text], seed: u64) -> Damaged {
  var rng = random.new(seed), text = "", line = 0
  first_bad = rng.below(rows.size)
  for at, row in rows {
    text.add(["", "", "\n", ",,\n"][rng.below(4)])
    if at == first_bad { line = text.count("\n") + 1 }
    is_bad = at == first_bad or (at > first_bad and rng.below(4) == 0)
    choices = if is_bad { bad_notes[..] } else { notes }
    text.add("{row},{choices[rng.below(choices.size)]}\n")
  }

  separator = separators[rng.below(separators.size)]
  line_end = if rng.below(2) == 0 { "\n" } else { "\r\n" }
  Damaged { text: text.replace(",", "{Char(separator)}").replace("\n", line_end), line }
}

fn list_rows() -> List<Text> {
  List.filled_by(7, i => if i == 0 {
    "name,hours,likes strong,likes weak"
  } else {
    "R{i},1,90%,10%"
  })
}

test "bad quoting in a log is refused on the first line of the earliest bad row" (seed: u64) {
  rows =
    List<Text>.filled_by(7, i => if i == 0 { "manuscript,reader,verdict" } else { "Book {i},," })
  log = with_bad_quoting(rows, good_notes, seed)
  expect reading_log.read_manuscripts(log.text, []) fails Problem { line, message }
    and line == log.line
    and message.contains("quote")
}

test "bad quoting in a list is refused on its row's first line, even after a long note" (
  seed: u64,
) {
  list = with_bad_quoting(list_rows(), good_notes + ["\"part\ntime\""], seed)
  expect roster.read_readers(list.text) fails Problem { line, message }
    and line == list.line
    and message.contains("quote")
}

test "a stray quote in the log is blamed on its own row, and not on a later one" with scenarios {
  log = """
    manuscript,reader,verdict,date
    Salt Road,Ana,yes,3 May
    Low Water,Ana,no,"
    Tin Orchard,Ana,yes,4 May
    Far Field,Ana,yes,4 May
    "Love, Again",Ana,no,5 May

    """
  expect_refusal(two_listed, log, "pile line 3: there's text after a cell's closing quote")
}

test "a stray quote in the list is blamed on its own row, and not on a later one" with scenarios {
  list = """
    name,hours,likes strong,likes weak,notes
    Ana,0.5,90%,30%,intern
    Ben,2,80%,10%,"
    Cy,3,90%,20%,editor
    "Dee, Jr.",3,90%,20%,editor

    """
  with_tool(() => {
    expect run_command("- {usual_options}", input: list)
      == refusal(1, "line 3: there's text after a cell's closing quote")
  })
}
