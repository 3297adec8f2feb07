# Notes

## Open questions
- **Which marks are quote marks?** The ticket names four that count as one, and says that other
  spellings differ, so `«Best»` and `"Best"` are two titles. But it doesn't list the marks that make
  a ditto. Any that Unicode calls a quotation mark does, so the title `»` is refused.

## Rules that must always hold
1. No other way of passing a manuscript among these readers costs less, on average, than the chart.
2. Nobody reads the same manuscript twice.
3. Every route ends in a decision.
4. Another reading is requested only when it lowers the total expected cost, even if it's free.
5. The chances of all endings add to exactly one, for strong and for weak submissions alike.
6. The odds of losing a good book or advancing a weak one are exact, and are those of the chart.
7. The expected hours that are shown, and each of their parts, are those of the chart.
8. Nobody is sent a manuscript that they've read, or while they're away.
9. Each new reading or decision for the pile begins a cheapest plan, and is the chart's own step
   wherever the verdicts followed the chart. With `--spread`, a reading may go to another reader
   than the chart names, but only to one who ties.
10. Every manuscript appears exactly once, and reordering the log changes no step, chance or hours.
11. `--spread` changes only who gets a new reading, and the readers' totals. Every decision, chance,
    `CHECK` and reading in hand stays as it was.
12. Rows that name different authors are never taken for one manuscript, in any order of the log.
13. Case, width and the way a quote mark or an apostrophe was typed never make a second manuscript or
    reader.
14. A refusal for bad quoting gives the first line of the earliest bad row.

## Other rules
- Of equally cheap plans, the one with the fewest readings in its chart wins. After that a tie goes
  to the reader who's listed first, and a tie between the two decisions goes to advancing.
- A chance is always printed exactly: as a percentage if its digits end, and otherwise as a fraction.
  Expected hours are rounded to two places, halves up, with a ~ if that changed them, so the parts
  may seem to miss their total by 0.01. The plan is chosen before any rounding.
- A chance with no % is a share of one, so `1` is 100% and `85` is refused.
- Hours may be 0, a reader may prefer weak books, and the list may have no readers at all.
- Names that differ only in case, invisible characters, the width of their letters or how an accent,
  a quote mark, an apostrophe or a hyphen was typed are the same reader, and the list is refused
  with both rows' lines. Turkish i, İ, ı and I count as one letter. Names that only look alike, such
  as Rene and René, are two.
- The breaks between a name's words count, in the list, the log and `--away`. Any run of spaces is
  one break, and an invisible character, such as a zero-width space, is none.
- A name that's blank, invisible or has a control character is refused. But in a name or a heading, a
  tab, a line break or any run of spaces is read as one space.
- The list is UTF-8, separated by commas, semicolons, tabs or bars. Its columns may come in any order
  and case, with _ for a space. Other columns and blank rows are ignored. A decimal comma is refused.
- A quoted cell in the list may take several lines. But if those would make five or more cells, and
  at least two are chances, it's refused: stray quotes, such as ditto marks, have probably hidden a
  reader.
- If an option is given twice, the last one counts. But every `--away` counts.
- The chart ends with what deciding unread would cost, and with any readers who are never asked,
  apart from those who are away. Either output then names those, once each and in the list's order.
- A reader who's away still needs a valid row, and counts toward the eight.
- The log's encoding, separators, headings, other columns and blank rows work as the list's do.
- Titles are tidied, checked and matched as names are.
- Authors are matched as titles are. But they aren't checked, so a ditto mark is an author like any
  other. The log may have only one `author` column.
- In the log, a reader's or an author's cell with only invisible characters is empty. Any number of
  rows may list a manuscript without a reader.
- The mistake that's reported in a log is on its earliest bad row. So it is in the list, except that
  a row of the wrong width is reported ahead of an earlier row's name or numbers.
- A row's mistakes are looked for in this order: its width, its title, a second author, an unlisted
  reader, another verdict than yes or no, a verdict without a reader, a second row for that
  manuscript and reader (even one who's away), and a cell of several lines. The last also refuses a
  header or a blank row. The line that's given is the row's first. A log that isn't UTF-8 is refused
  before any of these.
- `--spread` without `--pile`, or `-` for both files, is refused first. Then the list is checked,
  then `--away`, and then the log.
- Readers tie for a manuscript when only their place in the list would choose between them. So one
  whose plan is as cheap, but has more readings in its chart, doesn't tie.
- `--spread` deals by title as titles are matched, so case doesn't count. They're compared a
  character at a time, in Unicode's order, so `Book 10` comes before `Book 2`.
