# Who Reads It Next

This command is for a literary agency that has to decide which manuscripts to take further. Every
reading costs hours, and every reader is sometimes wrong. You describe up to eight readers, and say
what a wrong decision costs. It prints the cheapest plan as a chart, which says who reads a
manuscript next, and when to stop and either advance it or reject it. It also gives the exact odds
of losing a strong book, which you'd want, or advancing a weak one, which you wouldn't.

If you give it your log of who has read what, it says instead where each manuscript that's waiting
goes next. Those manuscripts are called the pile.

## Making a chart
Run these commands in the project's folder, which has the two sample files. First build the program
with `stet build`, which writes `tmp/main`.

List your readers in a CSV file. Each row gives the hours that a reading takes, and how often that
reader likes a strong and a weak submission:

    $ cat readers.csv
    name,hours,likes strong,likes weak
    Ana,0.5,90%,30%
    Ben,2,80%,10%

Then say what share of submissions is strong, and how many hours it costs to lose a strong book and
to advance a weak one:

    $ tmp/main readers.csv --strong 10% --lose 200 --advance 20
    10% of submissions are strong. Losing one costs 200 h, and advancing a weak one 20 h.

    Route                        Of strong books  Of weak books
    Ana reads
    ├─ Ana likes it: Ben reads
    │  ├─ Ben likes it: ADVANCE  72%              3%
    │  └─ Ben doesn't: REJECT    18%              27%
    └─ Ana doesn't: REJECT       10%              70%
    All endings                  100%             100%

    Chance of losing a strong book  28%
    Chance of advancing a weak one  3%

    Expected hours per manuscript  7.36
      reading                      1.22
      losing strong books          5.60
      advancing weak ones          0.54

    With no reading, rejecting all costs 20.00 h and advancing all 18.00 h.

So Ana reads everything, and Ben reads only what she likes. That plan costs 7.36 hours for each
manuscript on average, counting its mistakes, where the better way of deciding unread costs 18.
Expected hours are rounded to two places, and a `~` marks any that the rounding changed.

Write a chance as `85%`, `0.85` or `17/20`, and hours as `2`, `1.5` or `1/3`. Use `-` in place of
the file to read standard input. Without `--strong` it assumes 50%, which is probably too hopeful.

The plan treats verdicts as independent for a given manuscript. If two readers share their blind
spots, the real odds are worse than the chart's.

The program exits with 1 for a mistake in the list of readers or the log, 2 for a wrong option or a
file that can't be read, and 3 if the output couldn't be written. A closed pipe, as after `| head`,
ends it with 141.

## Routing the pile
`--pile FILE` reads the reading log, and `--pile -` takes it from standard input, unless the list
comes from there. A verdict is `yes` or `no`. A reader with no verdict has the manuscript in hand,
and a row with neither only lists it. Readings needn't have followed the chart.

    $ cat pile.csv
    manuscript,reader,verdict
    Salt Road,Ana,yes
    Tin Orchard,,
    Low Water,Ana,no
    Far Field,Ana,yes
    Far Field,Ben,
    $ tmp/main readers.csv --strong 10% --lose 200 --advance 20 --pile pile.csv
    10% of submissions are strong. Losing one costs 200 h, and advancing a weak one 20 h.

    Manuscript   Next       Chance it's strong
    Salt Road    Ben reads  25%
    Tin Orchard  Ana reads  10%
    Low Water    REJECT     1.5625%
    Far Field    with Ben   25%

    Reader  New  In hand  Hours now  Expected hours in all
    Ana       1        0       0.50                   0.50
    Ben       1        1       4.00                   4.72

"Hours now" are for what's new and what's in hand. The last column adds what each reader can expect
to read after those, until the whole pile is decided. `CHECK` marks a manuscript whose verdicts your
numbers rule out, as when a reader who likes 100% of both kinds says no. It adds to nobody's hours.

A manuscript may have only one row for each reader. **No cell of the log may run over several
lines,** even in a column that's ignored, since two ditto marks (") would make one cell of all the
verdicts between them. Ten thousand manuscripts and eight readers take about a second.

## Telling books and readers apart
**Without authors, one title is one book.** So give the log an `author` column if you can. The first
row that gives a title a second author is then refused, and you can retitle one of the books, as
`Home (Lind)`. A row whose author is empty agrees with any.

A title has to be written out on each row. One that has nothing but quote marks, apostrophes, `〃` and
spaces is refused, but **any other way of writing ditto,** such as `do.`, is taken as a title.

Case and width never count in a title, an author or a reader's name. Nor does the way an apostrophe
was typed, and `"`, `“`, `”` and `„` are one mark, which isn't an apostrophe. **Other spellings still
differ,** such as `--` for a dash or `«` for `"`, and so make a second book or reader. The breaks
between words count too, so `Dan A` and `Dana` are two readers, as are `Mary Ann` and `MaryAnn`.

## Spreading the pile
Readers *tie* for a manuscript when a cheapest plan could begin with any of them, and only their
place in the list decides. Their numbers needn't be the same. Ordinarily the one who's listed first
gets it. Add `--spread` to `--pile` to share those manuscripts out, at no cost to the agency:

- First each reader's "Hours now" are counted for what they have in hand, and for new manuscripts
  that nobody ties for.
- Then the tied manuscripts are dealt in order of title, so the log's order doesn't matter. Each
  goes to whichever of its tied readers has the fewest hours so far, then the fewest manuscripts,
  and then is listed first.

So a manuscript may go to another reader than the chart names. "Expected hours in all" supposes that
they read it, and that later ties go as in the chart, so that column may stay uneven.

## Readers who are away
`--away NAME` may be repeated. Those readers are never asked, and what they have in hand is taken
back, but their verdicts stand. Without `--pile`, you get the chart for the list without them.

## What's proved
`stet prove` checks these statements for every possible input. The proofs start from the rows that
were found in your files, and stop short of laying out the output.

### Reading what you typed
- Hours and chances are read as exactly the numbers that were written. Every number in the forms
  above is accepted, and a chance over 100% is refused.
- Once the list's rows and columns have been found, no reader is dropped, added or moved, and each
  has the name and the numbers in their own row.
- That list is accepted if and only if no bad quoting was found, it has at most eight readers, each
  has a valid name and numbers, and no two names count as the same.
- The plan uses the two costs and the strong share just as they were read.
- Just the readers whom `--away` names are away, and a name that isn't listed is refused.
- Recording a row of the log changes only what that reader has done with that manuscript, and fails
  if the two already have a row. A new title goes last, and none comes twice.
- Once each row's title and author have been found, a log that gives one title two authors is never
  accepted, in any order.

### The plan
These hold for any readers and costs, among the readers who aren't away.
- Nobody reads the same manuscript twice or while they're away, and every route ends in a decision.
- No plan that asks each reader at most once takes fewer expected hours, so it's never worse than
  deciding unread.
- Every reading lowers the expected hours: any plan with fewer readings in its chart costs more.
- At every step, a tie goes to fewer readings, then to advancing or to the reader who's listed first.
- The chances of all endings add to exactly one, for strong and for weak submissions.

### The pile
These hold once the log has been read.
- Each manuscript has one row, with its title, its next step and the exact chance that it's strong.
- A manuscript gets `CHECK` if and only if your numbers rule its verdicts out. Otherwise, if readers
  who aren't away have it in hand, it waits for just those readers.
- Nobody is sent a manuscript that they've read or have in hand, or while they're away.
- Each new reading or decision begins a plan that no other beats in expected hours from there. Without
  `--spread`, it's the chart's own step wherever the verdicts followed the chart, with the same
  readers away.
- `--spread` may give a new reading to another reader, but only to one who ties. Every decision,
  chance, `CHECK` and reading in hand stays as it was.
- For `--spread`, just the readers who tie are found, and their hours are compared exactly.

### The chart
These hold for its three tables, before they're laid out.
- The routes show each step of that plan once. Beside each ending is the exact product of its
  verdicts' chances, in the column that's headed with that kind of book.
- The odds of losing a strong book or advancing a weak one are the exact sums of those endings.
- The expected hours are that plan's, and so is each of their three parts. They're rounded to two
  places, halves up, with a ~ if and only if that changed them.

### A whole run
- Apart from `--help`, a run that exits with 0 has written all of the output that it prepared, with
  a warning first if it assumed the strong share.
- Working out the chart always finishes, given enough memory and stack, and only one check could
  crash it. Reducing a fraction uses library code that isn't proved, so the answer is checked on
  every call, and the program would stop sooner than print a wrong number.

The proofs take as given what a written number means (`src/notation.stet`), what chances and expected
hours are (`ways` in `src/desk.stet`, and `src/expected.stet`), and what the routes have to show
(`src/outline.stet`).

## What's only tested
`stet test --scripts` tries the rest on examples and on generated inputs.

- Which spellings count as the same reader, author or manuscript is only tested. A book that's logged
  under two different titles could go to someone who has read it.
- Reading the files and the command line, finding the rows and columns, noticing stray quotes and
  tidying spaces are only tested. So is that none of this, or matching spellings, crashes.
- Reading a log row's title, author, reader and verdict is only tested, and so is refusing a ditto
  mark as a title. Only tests show that every row gets recorded, so that no verdict or manuscript is
  lost, and that a log whose authors agree is accepted.
- Which mistake a refusal reports, and on which line, is only tested.
- Laying out the tables with none left out is only tested. So are the sentences around them, the
  words for a manuscript's step, such as `Ben reads` or `REJECT`, and the choice between a
  percentage and a fraction in lowest terms.
- Every figure in the table of readers is only tested. Only tests show that reordering the log
  changes no step, chance or hours, and that routing the pile finishes without crashing.
- That `--spread` evens out the hours is only tested. That covers counting what each reader has,
  dealing in order, and so which of the tied readers gets a manuscript.
- Only tests show that the chart with readers away is, to the letter, that of the list without them.

The tests in `src/model/` type in up to eight readers, with parts of an hour, rates from counts and
many ties. They follow the printed chart, and check every line against arithmetic of their own. Up to
three readers, they also compare the cost with that of every possible plan. They check the pile's
tables in the same way, on shuffled logs with readers away, with and without `--spread`. The script
`test/largest.sh` runs ten thousand manuscripts through the built program.

`NOTES.md` has the rules that must always hold, and the finer ones that this page leaves out.
