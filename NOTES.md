# Notes

## Open questions
- **What share of submissions is strong?** No plan can be costed without it, and SPEC.md doesn't
  list it among what the desk enters. It's the option `--strong`. Without that the command assumes
  50%, and says so above the chart. A real agency's share is likely to be far lower.

## Rules that must always hold
1. No other way of passing a manuscript among these readers costs less, on average, than the chart.
2. Nobody reads the same manuscript twice.
3. Every route ends in a decision.
4. Another reading is requested only when it lowers the total expected cost, even if it's free.
5. The chances of all endings add to exactly one, for strong and for weak submissions alike.
6. The odds of losing a good book or advancing a weak one are exact, and are those of the chart.
