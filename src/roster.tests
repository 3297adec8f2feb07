const header = "name,hours,likes strong,likes weak\n"

fn summarize(text: Str) -> List<Text> {
  readers = read_readers(text) catch e { return ["line {e.line}: {e.message}"] }
  readers.map(it => "{it.name}|{it.hours}|{it.likes_strong}|{it.likes_weak}")
}

test "each row is a reader" {
  expect summarize("{header}Ana,0.5,90%,0.3\n\"Ben, Jr.\",1/3,2/3,0")
    == ["Ana|0.5|90%|30%", "Ben, Jr.|1/3|2/3|0%"]
  expect summarize(header) == []
}

test "a spreadsheet's export is read as it comes" {
  text =
    "\u{feff}Likes_Weak; Name ;Notes;HOURS;likes strong\r\n30% ; Zoë  Ng;x;2;90%\r\n;;;;\r\n\r\n"
  expect summarize(text) == ["Zoë Ng|2|90%|30%"]
}

test "the columns may come in any order, with any separator" {
  var left: List<(Text, Text)> = [
    ("name", "Ana"),
    ("hours", "1.5"),
    ("likes strong", "14/19"),
    ("likes weak", "7/29"),
    ("notes", "1/2"),
  ]
  var order = List<(Text, Text)>()
  while not left.is_empty() { order.push(left.remove(each(0..left.size))) }

  separator = each(",", ";", "\t", "|")
  text = order.map(it => it.0).join(separator) + "\n" + order.map(it => it.1).join(separator)
  expect summarize(text) == ["Ana|1.5|14/19|7/29"]
}

test "a blank row is ignored, wherever it is and however many cells it has" {
  var lines: List<Text> = [header.trim(), "Ana,1,90%,10%", "Ben,2,80%,20%"]
  lines.insert(each(0..4), each("", "  ", "\u{a0}", ",", ",,,", " , ,,,,"))
  expect summarize(lines.join("\n").replace(",", each(",", ";", "\t", "|")))
    == ["Ana|1|90%|10%", "Ben|2|80%|20%"]
}

test "other columns may share a name, but one that's read may not" {
  expect summarize("notes,Notes,notes,{header}a,b,c,Ana,1,90%,10%") == ["Ana|1|90%|10%"]
  expect summarize("author,Author,{header}a,b,Ana,1,90%,10%") == ["Ana|1|90%|10%"]
  expect summarize("Hours,{header}2,Ana,1,90%,10%") == ["line 1: two columns have the same name"]
}

test "a heading is the same however it's spaced" {
  space = each("  ", "\u{a0}", "\u{3000}", "\n")
  heading = each("likes{space}weak", "{space}likes weak", "likes weak{space}")
  expect summarize("name,hours,likes strong,\"{heading}\"\nAna,1,90%,10%") == ["Ana|1|90%|10%"]
  expect summarize("\"{heading}\",{header}20%,Ana,1,90%,10%")
    == ["line 1: two columns have the same name"]
}

test "a decimal comma is refused, and never shifts the cells" {
  expect summarize("{header}Ana,1,1,0,3")
    == ["line 2: a row has a different number of cells than the header"]
  expect summarize("{header.replace(",", ";")}Ana;1,5;90%;10%")
    == ["line 2: hours must be a number that's 0 or more, as in 2, 1.5 or 1/3"]
}

test "there may be eight readers, and no more" {
  eight = header + List.filled_by(8, i => "R{i},1,90%,10%\n").join("")
  expect read_readers(eight).size == 8
  expect summarize("{eight}Ninth,1,90%,10%") == ["line 10: there can be at most 8 readers"]
}

test "nobody is listed twice, however the name is typed" {
  name = each("Zoë Ng", "ZOË NG", " Zoë   Ng ", "Zoe\u{308} Ng", "Zoë\u{a0}Ng")
  expect read_readers("{header}Zoë Ng,1,90%,10%\n{name},2,80%,20%") fails Problem { line: 3, .. }
}

test "a reader who's listed twice is refused with the lines of both rows" {
  expect summarize("{header}\"Ana\nLi\",1,90%,10%\n\nBen,2,80%,20%\nCy,3,70%,30%\nBEN,2,80%,20%")
    == ["line 7: BEN is listed twice, here and on line 5"]
}

test "a character that can't be seen doesn't make a second reader, or a name" {
  unseen = each("\u{200b}", "\u{200d}", "\u{2060}", "\u{feff}", "\u{ad}", "\u{2800}", "\u{fffa}")
  name = each("Zoë{unseen}", "{unseen}Zoë", "Zoe{unseen}\u{308}", "Zoë {unseen}")
  expect summarize("{header}Zoë,1,90%,10%\n{name},2,80%,20%")
    == ["line 3: {name} is listed twice, here and on line 2"]
  expect summarize("{header}{unseen},1,90%,10%") == ["line 2: the reader has no name"]
}

test "nor does a Turkish capital" {
  (first, second) = each(("Işık", "IŞIK"), ("ipek", "İPEK"))
  expect summarize("{header}{first},1,90%,10%\n{second},2,80%,20%")
    == ["line 3: {second} is listed twice, here and on line 2"]
}

test "nor does a curled apostrophe, a no-break hyphen, a narrow letter or an accent on a dotless i" {
  (first, second) = each(
    ("O'Neil", "O\u{2019}Neil"),
    ("O`Neil", "O\u{ff40}Neil"),
    ("Anne-Marie", "Anne\u{2011}Marie"),
    ("カトウ", "ｶﾄｳ"),
    ("María", "Marı\u{301}a"),
  )
  expect summarize("{header}{first},1,90%,10%\n{second},2,80%,20%")
    == ["line 3: {second} is listed twice, here and on line 2"]
}

// What a keyboard, autocorrect or a paste can do to a name.
type Retyping =
  | capitals
  | turkish_capitals
  | lower_case
  | loose_accents
  | joined_accents
  | dotless_i
  | curled_apostrophe
  | accent_as_apostrophe
  | long_dash
  | full_width
  | double_spaces
  | unseen_padding

fn retyped(name: Str, retyping: Retyping) -> Text {
  match retyping {
    :capitals => unicode.upper(name)
    :turkish_capitals => unicode.upper(name.replace("i", "İ"))
    :lower_case => unicode.lower(name)
    :loose_accents => unicode.nfd(name)
    :joined_accents => unicode.nfc(name)
    :dotless_i => name.replace("i", "ı")
    :curled_apostrophe => name.replace("'", "\u{2019}")
    :accent_as_apostrophe => name.replace("'", "\u{b4}")
    :long_dash => name.replace("-", "\u{2013}")
    :full_width => name.char_list().map(char => "{widened(char)}").join("")
    :double_spaces => name.replace(" ", "  ")
    :unseen_padding => name.char_list().map(char => "{char}\u{200b}\u{2800}").join("")
  }
}

fn widened(char: Char) -> Char {
  if char is not '!'..='~' { return char }
  Char.of(u32(Int(char) + 0xfee0)) else panic("all of these have a full-width form")
}

test "however a name is retyped, it's the same reader, and not another" (steps: [Retyping; 4]) {
  (name, other) = each(
    ("María O'Neil-Ng", "Maria O'Neil-Ng"),
    ("Nihâî Işık", "Nihâî Isık"),
    ("Trịnh Thị Huệ", "Trinh Thị Huệ"),
    ("Żaneta Strauß", "Zaneta Strauß"),
  )
  var again: Text = name
  for step in steps {
    again = retyped(again, step)
    expect summarize("{header}{name},1,90%,10%\n{again},2,80%,20%")
      == ["line 3: {with_single_spaces(again)} is listed twice, here and on line 2"]
    expect read_readers("{header}{other},1,90%,10%\n{again},2,80%,20%").size == 2
  }
}

test "names that differ by a letter, an accent or a break are different readers" {
  (first, second) = each(
    ("Ana", "Anna"),
    ("Rene", "René"),
    ("Ana B", "Ana C"),
    ("J. R. Ng", "J.R. Ng"),
    ("Mary Ann", "MaryAnn"),
  )
  expect read_readers("{header}{first},1,90%,10%\n{second},2,80%,20%").size == 2
}

test "a mistake is reported with its line" {
  expect summarize(each("", "Ana,1,90%,10%", "name,hours,likes strong"))
    == ["line 1: the first row must name the columns: name, hours, likes strong, likes weak"]
  expect summarize("{header} ,1,90%,10%") == ["line 2: the reader has no name"]
  expect summarize("{header}A\u{1b}[2J,1,90%,10%")
    == ["line 2: the name has a control character in it"]
  expect summarize("{header}\nAna,-1,90%,10%")
    == ["line 3: hours must be a number that's 0 or more, as in 2, 1.5 or 1/3"]
  expect summarize("{header}Ana,1,90,10%")
    == ["line 2: likes strong must be from 0% to 100%, as in 85%, 0.85 or 17/20"]
  expect summarize("{header}Ana,1,90%,")
    == ["line 2: likes weak must be from 0% to 100%, as in 85%, 0.85 or 17/20"]
  expect read_readers("{header}Ana,1,90%") fails Problem { line: 2, .. }
}

test "a row that isn't CSV refuses the list, and doesn't just end it" {
  row = each("\"Ben,2,80%,20%", "B\"en,2,80%,20%", "\"Ben\"x,2,80%,20%", "Ben,2\r,80%,20%")
  expect read_readers("{header}Ana,1,90%,10%\n{row}\nCy,3,70%,30%") fails Problem { line: 3, .. }
}

test "bad quoting isn't reported ahead of an earlier row's mistake" {
  earlier = header + each("Ana,x,90%,10%", ",1,90%,10%", "Ana,1", "Ana,1,1,0\nana,1,1,0")
  later = each("\"Ben,2,80%,20%", "B\"en,2,80%,20%", "\"Ben,2,80%,20%\nCy\",3,70%,30%")
  expect summarize("{earlier}\n{later}") == summarize(earlier)
}

test "two ditto marks don't hide the reader between them" {
  text = "{header.trim()},notes\nAna,1,90%,30%,part time\nBen,2,80%,10%,\"\nCy,1,99%,1%,\"\n"
  expect summarize(text) == ["line 3: a quote isn't closed until another reader's row"]
}

test "nor do stray quotes make one reader out of several" {
  expect summarize("{header}\"Ana,1,90%,30%\nBen,2,80%,10%\nCy\",1,70%,30%")
    == ["line 2: a quote isn't closed until another reader's row"]
}

test "wherever two quotes fall, the list is refused or has every reader" {
  var rows: List<List<Text>> = [
    columns,
    ["Ana", "0.5", "90%", "30%"],
    ["Ben", "2", "4/5", "0.1"],
    ["Cy", "3", "99%", "1%"],
  ]
  notes_at = each(0, 2, 4)
  for edit row in rows { row.insert(notes_at, "note") }

  rows[each(0..4)][each(0..5)].insert(0, "\"")
  rows[each(0..4)][each(0..5)].add("\"")
  (separator, line_end) = each((",", "\n"), ("\t", "\r\n"))
  readers = read_readers(rows.map(row => row.join(separator)).join(line_end)) catch _ { return }
  expect readers.map(reader => reader.name) == ["Ana", "Ben", "Cy"]
}

test "a note or a name may still take several lines" {
  note = each("part\ntime", "likes:\ncrime, romance, horror, verse", "last year:\n80%, 20%")
  expect summarize("{header.trim()},notes\n\"Ana\nLi\",1,90%,30%,\"{note}\"\nBen,2,80%,10%,")
    == ["Ana Li|1|90%|30%", "Ben|2|80%|10%"]
}

test "a number may have a no-break space around it" {
  expect summarize("{header}Ana,\u{a0}1,90%\u{a0},10%") == ["Ana|1|90%|10%"]
}

test "a damaged file is read or refused, and never panics" (position: u16, new_byte: u8?) {
  var input = copy "{header}Ana,0.5,90%,0.3\n\"Ben\",1/3,2/3,0\n".bytes
  at = Int(position) % input.size
  if new_byte is some(byte) { input[at] = byte } else { input.truncate(at) }
  _ = summarize(input.utf8_lossy())
}
