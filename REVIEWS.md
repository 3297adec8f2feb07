# Reviews

## 2027-01-08, of 7a02820 (after `--spread`)
One bug, in a refusal's line number. I found no wrong plan, chance or hours for input that was read
as it was meant.

The cases below use the project's `readers.csv`, unless they give another, and this command:

    tmp/main readers.csv --strong 10% --lose 200 --advance 20 --pile pile.csv

### Bug: a stray quote in the log is blamed on a later row that's valid

    manuscript,reader,verdict,date
    Salt Road,Ana,yes,3 May
    Low Water,Ana,no,"
    Tin Orchard,Ana,yes,4 May
    Far Field,Ana,yes,4 May
    "Love, Again",Ana,no,5 May

- **Right answer:** a refusal that gives `pile line 3:`, where the ditto mark is. TICKET.md and
  NOTES.md say that the mistake that's reported is on the earliest bad row, and NOTES.md that "the
  line that's given is the row's first".
- **What it did:** exits with 1 and `pile line 6: there's text after a cell's closing quote`. Line 6
  is valid: with a date in place of the ditto mark, the log is accepted. Without line 6, the refusal
  gives line 3. With 5,000 good rows between the two it gives line 5006, and nothing points to line 3.

The list of readers blames the later line in the same way, though no rule says which it should give.

### For the owner to decide
No rule forbids these, but each could hurt. The first four exit with 0 and give no warning.

1. **A ditto mark that a spreadsheet saved as a title becomes a manuscript.** The rows are
   `Salt Road,Ben,no`, `"""",Ana,yes`, `Low Water,Ana,yes` and `"""",Ben,yes`. A book called `"` gets
   both dittoed verdicts and `ADVANCE`, and Low Water goes to Ben, who has read it. A curly `”` is
   taken as a title too. Should such a title be refused?
2. **Two books with the same title are one,** even if an author column tells them apart. Under
   `manuscript,author,reader,verdict`, the rows `Home,J. Okoro,Ana,no` and `Home,M. Lind,,` give one
   row, `Home  REJECT`, so the second book is rejected unread. Titles that only match, such as
   `Sınır` and `Sinir`, are merged too.
3. **Curly and straight double quotes make two titles,** though apostrophes don't. The rows
   `The “Best” Year,Ana,no` and `"The ""Best"" Year",,` give one `REJECT` and one `Ana reads`.
4. **Ditto marks can still hide a reader whose rates are mistyped.** In a list with a notes column,
   `Ana,0.5,90%,30%,"` and then `Ben,2,80,10,"` give a chart for Ana alone, with no mention of Ben.
5. **An invisible direction mark in a title refuses the whole log.** U+200E or U+200F, which come
   with pasted text and with Hebrew or Arabic, gives "the title has a control character in it". The
   desk can't see it, and a zero-width space or a soft hyphen is ignored.

### What I tried
- 2,000 random desks of up to eight readers against a separate model in Python's fractions: the
  chart's expected hours, and every cell of the pile's tables with and without `--spread`. They had
  many ties, free readers, rates of 0 and 1, readers away, and shuffled logs. All agreed.
- 300 charts with `--away` against the list without that reader. All were the same.
- 6,000 damaged lists and logs. None panicked, and each refusal was one line with no other output.
- Byte-order marks, line endings, separators, quotes, odd titles and spaces, a repeated header or
  row, empty and cut files, a link, a folder, a pipe, its own output as the log, and a full disk.
- Eight readers with 16-digit rates and `--spread`: 10,000 manuscripts took 1 s, and 100,000 took 5 s.
