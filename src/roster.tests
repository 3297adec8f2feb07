import ./samples { list_header }

// Each reader on one line, or else the refusal.
pub fn summarize_list(text: [u8]) -> List<Text> {
  readers = read_readers(text) catch e { return [e.describe()] }
  readers.map(it => "{it.name}|{it.hours}|{it.likes_strong}|{it.likes_weak}")
}

test "each row is a reader" {
  expect summarize_list("{list_header}Ana,0.5,90%,0.3\n\"Ben, Jr.\",1/3,2/3,0")
    == ["Ana|0.5|90%|30%", "Ben, Jr.|1/3|2/3|0%"]
  expect summarize_list(list_header) == []
}

test "a list that a spreadsheet exported is read as it comes" {
  text =
    "\u{feff}Likes_Weak; Name ;Notes;HOURS;likes strong\r\n30% ; Zoë  Ng;x;2;90%\r\n;;;;\r\n\r\n"
  expect summarize_list(text) == ["Zoë Ng|2|90%|30%"]
}

test "the columns may come in any order, with any separator" {
  var left: List<(Text, Text)> = [
    ("name", "Ana"),
    ("hours", "1.5"),
    ("likes strong", "14/19"),
    ("likes weak", "7/29"),
    ("notes", "1/2"),
  ]
  var order = List<(Text, Text)>()
  while not left.is_empty() { order.push(left.remove(each(0..left.size))) }

  separator = each(",", ";", "\t", "|")
  text = order.map(it => it.0).join(separator) + "\n" + order.map(it => it.1).join(separator)
  expect summarize_list(text) == ["Ana|1.5|14/19|7/29"]
}

test "a blank row is ignored, wherever it is and however many cells it has" {
  var lines: List<Text> = [list_header.trim(), "Ana,1,90%,10%", "Ben,2,80%,20%"]
  lines.insert(each(0..4), each("", "  ", "\u{a0}", ",", ",,,", " , ,,,,"))
  expect summarize_list(lines.join("\n").replace(",", each(",", ";", "\t", "|")))
    == ["Ana|1|90%|10%", "Ben|2|80%|20%"]
}

test "other columns may share a name, but one that's read may not" {
  expect summarize_list("notes,Notes,notes,{list_header}a,b,c,Ana,1,90%,10%") == ["Ana|1|90%|10%"]
  expect summarize_list("author,Author,{list_header}a,b,Ana,1,90%,10%") == ["Ana|1|90%|10%"]
  expect summarize_list("Hours,{list_header}2,Ana,1,90%,10%")
    == ["line 1: two columns have the same name"]
}

test "a heading is the same however it's spaced" {
  space = each("  ", "\u{a0}", "\u{3000}", "\n")
  heading = each("likes{space}weak", "{space}likes weak", "likes weak{space}")
  expect summarize_list("name,hours,likes strong,\"{heading}\"\nAna,1,90%,10%") == ["Ana|1|90%|10%"]
  expect summarize_list("\"{heading}\",{list_header}20%,Ana,1,90%,10%")
    == ["line 1: two columns have the same name"]
}

test "a decimal comma is refused, and never shifts the cells" {
  expect summarize_list("{list_header}Ana,1,1,0,3")
    == ["line 2: a row has a different number of cells than the header"]
  expect summarize_list("{list_header.replace(",", ";")}Ana;1,5;90%;10%")
    == ["line 2: hours must be a number that's 0 or more, as in 2, 1.5 or 1/3"]
}

test "there may be eight readers, and no more" {
  eight = list_header + List.filled_by(8, i => "R{i},1,90%,10%\n").join("")
  expect read_readers(eight).size == 8
  expect summarize_list("{eight}Ninth,1,90%,10%") == ["line 10: there can be at most 8 readers"]
}

test "a reader who's listed twice is refused with the lines of both rows" {
  expect summarize_list(
    "{list_header}\"Ana\nLi\",1,90%,10%\n\nBen,2,80%,20%\nCy,3,70%,30%\nBEN,2,80%,20%"
  ) == ["line 7: BEN is listed twice, here and on line 5"]
}

test "a mistake in the list is reported with its line" {
  expect summarize_list(each("", "Ana,1,90%,10%", "name,hours,likes strong"))
    == ["line 1: the first row must name the columns: name, hours, likes strong, likes weak"]
  expect summarize_list("{list_header} ,1,90%,10%") == ["line 2: the reader has no name"]
  expect summarize_list("{list_header}A\u{1b}[2J,1,90%,10%")
    == ["line 2: the name has a control character in it"]
  expect summarize_list("{list_header}\nAna,-1,90%,10%")
    == ["line 3: hours must be a number that's 0 or more, as in 2, 1.5 or 1/3"]
  expect summarize_list("{list_header}Ana,1,90,10%")
    == ["line 2: likes strong must be from 0% to 100%, as in 85%, 0.85 or 17/20"]
  expect summarize_list("{list_header}Ana,1,90%,")
    == ["line 2: likes weak must be from 0% to 100%, as in 85%, 0.85 or 17/20"]
  expect read_readers("{list_header}Ana,1,90%") fails Problem { line: 2, .. }
}

test "a row that isn't CSV refuses the list, and doesn't just end it" {
  row = each("\"Ben,2,80%,20%", "B\"en,2,80%,20%", "\"Ben\"x,2,80%,20%", "Ben,2\r,80%,20%")
  expect read_readers("{list_header}Ana,1,90%,10%\n{row}\nCy,3,70%,30%") fails Problem {
    line: 3,
    ..,
  }
}

test "bad quoting isn't reported ahead of an earlier row's mistake" {
  earlier = list_header + each("Ana,x,90%,10%", ",1,90%,10%", "Ana,1", "Ana,1,1,0\nana,1,1,0")
  later = each("\"Ben,2,80%,20%", "B\"en,2,80%,20%", "\"Ben,2,80%,20%\nCy\",3,70%,30%")
  expect summarize_list("{earlier}\n{later}") == summarize_list(earlier)
}

test "a row's numbers are reported ahead of later bad quoting, but not of a later short row" {
  mistyped = "{list_header}Ana,0.5,90,30%\n"
  for bad_quoting in ["\"Ben,2,80%,10%\n", "\"Ben,2,80%,10%\nCy\",3,70%,30%\nshort\n"] {
    expect summarize_list(mistyped + bad_quoting)
      == ["line 2: likes strong must be from 0% to 100%, as in 85%, 0.85 or 17/20"]
  }

  expect summarize_list("{mistyped}Ben,2,80%\n")
    == ["line 3: a row has a different number of cells than the header"]
}

test "two ditto marks don't hide the reader between them" {
  text = "{list_header.trim()},notes\nAna,1,90%,30%,part time\nBen,2,80%,10%,\"\nCy,1,99%,1%,\"\n"
  expect summarize_list(text) == ["line 3: a quote isn't closed until another reader's row"]
}

test "stray quotes don't make one reader out of several" {
  expect summarize_list("{list_header}\"Ana,1,90%,30%\nBen,2,80%,10%\nCy\",1,70%,30%")
    == ["line 2: a quote isn't closed until another reader's row"]
}

test "wherever two quotes fall, the list is refused or has every reader" {
  var rows: List<List<Text>> = [
    columns,
    ["Ana", "0.5", "90%", "30%"],
    ["Ben", "2", "4/5", "0.1"],
    ["Cy", "3", "99%", "1%"],
  ]
  notes_at = each(0, 2, 4)
  for edit row in rows { row.insert(notes_at, "note") }

  rows[each(0..4)][each(0..5)].insert(0, "\"")
  rows[each(0..4)][each(0..5)].add("\"")
  (separator, line_end) = each((",", "\n"), ("\t", "\r\n"))
  readers = read_readers(rows.map(row => row.join(separator)).join(line_end)) catch _ { return }
  expect readers.map(reader => reader.name) == ["Ana", "Ben", "Cy"]
}

test "a note or a name in the list may take several lines" {
  note = each("part\ntime", "likes:\ncrime, romance, horror, verse", "last year:\n80%, 20%")
  expect summarize_list(
    "{list_header.trim()},notes\n\"Ana\nLi\",1,90%,30%,\"{note}\"\nBen,2,80%,10%,"
  ) == ["Ana Li|1|90%|30%", "Ben|2|80%|10%"]
}

test "a number may have a no-break space around it" {
  expect summarize_list("{list_header}Ana,\u{a0}1,90%\u{a0},10%") == ["Ana|1|90%|10%"]
}

test "a damaged list is read or refused, and never panics" (position: u16, new_byte: u8?) {
  var input = copy "{list_header}Ana,0.5,90%,0.3\n\"Ben\",1/3,2/3,0\n".bytes
  at = Int(position) % input.size
  if new_byte is some(byte) { input[at] = byte } else { input.truncate(at) }
  _ = summarize_list(input)
  _ = summarize_list(input.utf8_lossy())
}
