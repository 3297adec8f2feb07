# Reviews

## 2027-01-08, of 7a02820 (after `--spread`)
One bug, in a refusal's line number. I found no wrong plan, chance or hours for input that was read
as it was meant.

The cases below use the project's `readers.csv`, unless they give another, and this command:

    tmp/main readers.csv --strong 10% --lose 200 --advance 20 --pile pile.csv

### Bug: a stray quote in the log is blamed on a later row that's valid

    manuscript,reader,verdict,date
    Salt Road,Ana,yes,3 May
    Low Water,Ana,no,"
    Tin Orchard,Ana,yes,4 May
    Far Field,Ana,yes,4 May
    "Love, Again",Ana,no,5 May

- **Right answer:** a refusal that gives `pile line 3:`, where the ditto mark is. TICKET.md and
  NOTES.md say that the mistake that's reported is on the earliest bad row, and NOTES.md that "the
  line that's given is the row's first".
- **What it did:** exits with 1 and `pile line 6: there's text after a cell's closing quote`. Line 6
  is valid: with a date in place of the ditto mark, the log is accepted. Without line 6, the refusal
  gives line 3. With 5,000 good rows between the two it gives line 5006, and nothing points to line 3.

The list of readers blames the later line in the same way, though no rule says which it should give.

### For the owner to decide
No rule forbids these, but each could hurt. The first four exit with 0 and give no warning.

1. **A ditto mark that a spreadsheet saved as a title becomes a manuscript.** The rows are
   `Salt Road,Ben,no`, `"""",Ana,yes`, `Low Water,Ana,yes` and `"""",Ben,yes`. A book called `"` gets
   both dittoed verdicts and `ADVANCE`, and Low Water goes to Ben, who has read it. A curly `”` is
   taken as a title too. Should such a title be refused?
2. **Two books with the same title are one,** even if an author column tells them apart. Under
   `manuscript,author,reader,verdict`, the rows `Home,J. Okoro,Ana,no` and `Home,M. Lind,,` give one
   row, `Home  REJECT`, so the second book is rejected unread. Titles that only match, such as
   `Sınır` and `Sinir`, are merged too.
3. **Curly and straight double quotes make two titles,** though apostrophes don't. The rows
   `The “Best” Year,Ana,no` and `"The ""Best"" Year",,` give one `REJECT` and one `Ana reads`.
4. **Ditto marks can still hide a reader whose rates are mistyped.** In a list with a notes column,
   `Ana,0.5,90%,30%,"` and then `Ben,2,80,10,"` give a chart for Ana alone, with no mention of Ben.
5. **An invisible direction mark in a title refuses the whole log.** U+200E or U+200F, which come
   with pasted text and with Hebrew or Arabic, gives "the title has a control character in it". The
   desk can't see it, and a zero-width space or a soft hyphen is ignored.

### What I tried
- 2,000 random desks of up to eight readers against a separate model in Python's fractions: the
  chart's expected hours, and every cell of the pile's tables with and without `--spread`. They had
  many ties, free readers, rates of 0 and 1, readers away, and shuffled logs. All agreed.
- 300 charts with `--away` against the list without that reader. All were the same.
- 6,000 damaged lists and logs. None panicked, and each refusal was one line with no other output.
- Byte-order marks, line endings, separators, quotes, odd titles and spaces, a repeated header or
  row, empty and cut files, a link, a folder, a pipe, its own output as the log, and a full disk.
- Eight readers with 16-digit rates and `--spread`: 10,000 manuscripts took 1 s, and 100,000 took 5 s.

## 2027-01-08, of 05271da (a second look at the same code)
One more bug, which needs a rare character. The bug and the questions above are still open. The
cases use the same list and command as above, unless they give others.

### Bug: two ways of typing an apostrophe make a second manuscript or reader

    manuscript,reader,verdict
    Ana's Book,Ana,no
    Ana｀s Book,,

The last row has U+FF40, the full-width form of the backtick.

- **Right answer:** one row, `Ana's Book  REJECT`. NOTES.md says that neither width nor how an
  apostrophe was typed counts, in a name or a title. A plain backtick there does give one row, and so
  does the full-width `＇`.
- **What it did:** exits with 0 and two rows. The second is `Ana reads`, though she has read it.
- **In the list,** ``O`Neil,0.5,90%,30%`` and `O｀Neil,0.5,90%,30%` differ only in width, and should be
  refused. Without `--pile` they give a chart in which O'Neil reads the same manuscript twice.
- **The Afrikaans `ŉ`** (U+0149, an apostrophe and an n in one character) does the same. `ŉ Lewe` is
  another book than `’n Lewe`, and even than its own capital form, `ʼN Lewe`.

### For the owner to decide
README.md or NOTES.md allows each of these, but each could hurt. Only the last gives any warning.

6. **A second `--pile` drops the first log.** With `Salt Road,Ana,no` in `jan.csv` and `Salt Road,,`
   in `feb.csv`, `--pile jan.csv --pile feb.csv` sends Salt Road back to Ana. Every `--away` counts,
   so the desk may expect every log to. Should it be refused?
7. **Verdicts in extra columns are ignored.** Under `manuscript,reader,verdict,reader 2,verdict 2`,
   the row `Salt Road,Ana,yes,Ben,no` gives `Ben reads`, though he has read it and said no.
8. **A rate of `1` is 100%, and the chart never shows the rates that it read.** If `readers.csv`
   loses its last three bytes, or someone types `1` for 1%, Ben's row is `Ben,2,80%,1`. The chart then
   says `Never asked: Ben`, and advances 30% of weak books. Should a bare `1` beside a % be refused?
9. **`--spread` can leave a reader idle whose plan costs exactly the same.** Take `Ana,2,100%,0%` and
   `Ben,0.5,100%,50%`, with `--strong 50% --lose 20 --advance 20`. Beginning with either costs 2 h, but
   Ben's chart has one more reading, so they don't tie. Of 200 new manuscripts, Ana gets 400 h and Ben
   none, which is the ticket's own complaint.
10. **More spellings make two books,** so that Ana is sent one that she has read: `Going—Gone` and
    `Going--Gone`, `Știu` and `Ştiu` (two ways of typing one Romanian letter), and a Hebrew geresh `׳`
    or a prime `′` for an apostrophe. The last three also let one reader be listed twice.
11. **A full desk can't replace a reader and keep their verdicts.** Listing the old reader as a ninth
    is refused, even with `--away`, and so is a log that names them once they're off the list. So their
    verdicts have to be deleted, even for manuscripts that are still undecided.

### What I tried
- 700 random charts, whole and to the letter, against a separate model in Python's fractions. They
  had readers away, costs from 0 to 10^25, and numbers typed in each form. All agreed.
- 4,000 well-formed CSV logs, nearly all with mistakes, in each separator and with blank rows. Each
  refusal gave the line and the reason that NOTES.md asks for.
- 150 piles followed day by day to their last decision, with `--spread` and changing readers away.
  None lost a manuscript, or sent one to a reader who had read it or was away.
- Each printable character of Unicode 14 in a title, against its other cases and normal forms. Only
  the two in the bug and two Greek accents that stand alone (U+1FEF and U+1FFD) didn't match.
- About 45 odd command lines, a file name that isn't UTF-8, closed standard input and output, and
  slow pipes that don't block.
- All 65,536 states that eight readers allow, in one log, took 3 s, and 80,000 rows with long accented
  titles 5 s. A million blank rows, 16,384 columns and long synopses each took under a second.
