# Notes

## Open questions
- **What share of submissions is strong?** No plan can be costed without it, and SPEC.md doesn't
  list it among what the desk enters. It's the option `--strong`. Without that the command assumes
  50%, and says so above the chart. A real agency's share is likely to be far lower, and it matters:
  for README.md's desk, whose share is 10%, the chart for 50% promises 7.00 h a manuscript and would
  take 8.84, where the best takes 7.36. The alternative is to require `--strong`.
- **Are names that only look alike one reader?** "Rene" and "René" count as two, and so do a Greek name
  and its capitals without accents, or an Ana with a Latin and a Cyrillic A. Someone who's listed both
  ways may be asked to read twice. The alternative is to refuse such lists, even for two real people.

## Rules that must always hold
1. No other way of passing a manuscript among these readers costs less, on average, than the chart.
2. Nobody reads the same manuscript twice.
3. Every route ends in a decision.
4. Another reading is requested only when it lowers the total expected cost, even if it's free.
5. The chances of all endings add to exactly one, for strong and for weak submissions alike.
6. The odds of losing a good book or advancing a weak one are exact, and are those of the chart.
7. The expected hours that are shown, and each of their parts, are those of the chart.

## Other rules
- Of equally cheap plans, the one with the fewest readings in its chart wins. After that a tie goes
  to the reader who's listed first, and a tie between the two decisions goes to advancing.
- A chance is always printed exactly: as a percentage if its digits end, and otherwise as a fraction.
  Expected hours are rounded to two places, halves up, with a ~ if that changed them, so the parts
  may seem to miss their total by 0.01. The plan is chosen before any rounding.
- A chance with no % is a share of one, so `1` is 100% and `85` is refused.
- Hours may be 0, a reader may prefer weak books, and the list may have no readers at all.
- Names that differ only in case, spacing, invisible characters, the width of their letters or how an
  accent, an apostrophe or a hyphen was typed are the same reader, and the list is refused. Turkish
  i, İ, ı and I count as one letter.
- A name that's blank, invisible or has a control character is refused. But in a name or a heading, a
  tab, a line break or any run of spaces is read as one space.
- The list is UTF-8, separated by commas, semicolons, tabs or bars. Its columns may come in any order
  and case, with _ for a space. Other columns and blank rows are ignored. A decimal comma is refused.
- A quoted cell may take several lines. But if those would make five or more cells, and at least two
  are chances, the list is refused: stray quotes, such as ditto marks, have probably hidden a reader.
- If an option is given twice, the last one counts.
- The output ends with what deciding unread would cost, and with any readers who are never asked.
