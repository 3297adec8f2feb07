# Notes

## Rules that must always hold
1. No other way of passing a manuscript among these readers costs less, on average, than the chart.
2. Nobody is asked to read a manuscript that they've read, or while they're away.
3. Every route ends in a decision.
4. Another reading is requested only when it lowers the total expected cost, even if it's free.
5. The chances of all endings add to exactly one, for strong and for weak submissions alike.
6. The odds of losing a good book or advancing a weak one are exact. They, the expected hours and
   each part of those hours are those of the chart that's printed.
7. Each new reading or decision for the pile begins a cheapest plan, and is the chart's own step
   wherever the verdicts followed the chart. All that `--spread` may change is to give a new reading
   to another reader who ties for it, and the readers' totals with it.
8. Every manuscript appears exactly once, and reordering the log changes no step, chance or hours.
9. Rows that name different authors are never taken for one manuscript, in any order of the log.
10. Readers' names, titles and authors are all matched in one way, in the list, the log and `--away`.
    Case, width, invisible characters and how an accent, a quote mark, an apostrophe or a hyphen was
    typed never make a second one. Turkish i, İ, ı and I are one letter. Any run of spaces is one
    break between words, and an invisible character is none. Spellings that only look alike are two,
    so Rene isn't René, Știu isn't Ştiu, and a prime (′) isn't an apostrophe.
11. A refusal for bad quoting gives the first line of the earliest bad row.

## Other rules

### The plan
- Of equally cheap plans, the one with the fewest readings in its chart wins. After that a tie goes
  to advancing, then to rejecting, and then to the reader who's listed first. So for `--spread`, a
  reader whose plan is as cheap, but has more readings, doesn't tie, and may be left idle.
- `--spread` deals by title as titles are matched, so case doesn't count. They're compared a
  character at a time, in Unicode's order, so `Book 10` comes before `Book 2`.

### What's printed
- A chance is always printed exactly: as a percentage if its digits end, and otherwise as a fraction.
- The plan is chosen before any rounding, and the rounded parts of the expected hours may seem to
  miss their total by 0.01.
- The chart ends with any readers who are never asked, apart from those who are away. The chart and
  the pile's tables then name those who are away, once each and in the list's order.

### What's typed
- If an option is given twice, even `--pile`, the last one counts. But every `--away` counts.
- A chance with no % is a share of one, so `1` is 100% and `85` is refused. So is a decimal comma.
- Both files are UTF-8, separated by commas, semicolons, tabs or bars. Their columns may come in any
  order and case, with _ for a space, but one that's read may not come twice. Blank rows are
  ignored, and so are other columns, even one called `verdict 2`.
- In a heading, a name, a title or an author, any run of spaces or tabs is read as one space. In the
  list, so is a line break.
- A name or a title is refused if it's blank or invisible, or has a control character. The direction
  marks U+200E and U+200F count as control characters.
- Any mark that Unicode calls a quotation mark makes a ditto title, so the title `»` is refused.
  Authors aren't checked, so there a ditto mark is an author like any other.
- Hours may be 0, a reader may prefer weak books, and the list may have no readers at all.
- A reader who's listed twice is refused with both rows' lines.
- A reader who's away still needs a valid row, and counts toward the eight. The log may name only
  listed readers, so replacing one of eight means deleting their rows from it.
- A quoted cell in the list may take several lines. But if those would make five or more cells, and
  at least two are chances, it's refused as bad quoting: stray quotes, such as ditto marks, have
  probably hidden a reader. A hidden reader whose chances are mistyped isn't noticed.
- In the log, a reader's or an author's cell with only invisible characters is empty. Any number of
  rows may list a manuscript without a reader.

### Which mistake is reported
- `--spread` without `--pile`, or `-` for both files, is refused first. Then the list is checked,
  then `--away`, and then the log. A file that isn't UTF-8 is refused before any of its rows.
- The mistake that's reported is on the earliest bad row, and the line that's given is that row's
  first. But in the list, a row of the wrong width is reported ahead of an earlier row's name or
  numbers.
- A log row's mistakes are looked for in this order: its quoting, its width, its title, a second
  author, an unlisted reader, another verdict than yes or no, a verdict without a reader, a second
  row for that manuscript and reader (even one who's away), and a cell of several lines. The last
  also refuses a header or a blank row.
