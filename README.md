# Who Reads It Next

Prints the cheapest plan for passing a manuscript among up to eight imperfect readers: who reads
next, when to stop, and the exact odds of losing a good book or advancing a weak one.

## Running it
Build it with `stet build`, which writes `tmp/main`. List the readers in a CSV file, as
`readers.csv` does, with the hours that a reading takes and how often each likes a strong and a
weak submission:

    name,hours,likes strong,likes weak
    Ana,0.5,90%,30%
    Ben,2,80%,10%

Then say what share of submissions is strong, and how many hours it costs to lose a strong book and
to advance a weak one:

    $ tmp/main readers.csv --strong 10% --lose 200 --advance 20
    10% of submissions are strong. Losing one costs 200 h, and advancing a weak one 20 h.

    Route                        Of strong books  Of weak books
    Ana reads
    ├─ Ana likes it: Ben reads
    │  ├─ Ben likes it: ADVANCE  72%              3%
    │  └─ Ben doesn't: REJECT    18%              27%
    └─ Ana doesn't: REJECT       10%              70%
    All endings                  100%             100%

    Chance of losing a strong book  28%
    Chance of advancing a weak one  3%

    Expected hours per manuscript  7.36
      reading                      1.22
      losing strong books          5.60
      advancing weak ones          0.54

    With no reading, rejecting all costs 20.00 h and advancing all 18.00 h.

Write a chance as `85%`, `0.85` or `17/20`, and hours as `2`, `1.5` or `1/3`. Use `-` in place of
the file to read standard input. Without `--strong` it assumes 50%, which is probably too hopeful.

The plan treats verdicts as independent for a given manuscript. If two readers share their blind
spots, the real odds are worse than the chart's.

It exits with 1 for a mistake in the list of readers, 2 for a wrong option or a file that can't be
read, and 3 if the chart couldn't be written. A closed pipe, as after `| head`, ends it with 141.

## What's proved
**What's typed**
- Hours and chances are read as exactly the numbers that were written. Every number in the forms
  above is accepted, and a chance over 100% is refused.
- Once the rows and columns have been found, no reader is dropped, added or moved, and each has the
  name and the numbers in their own row. Finding them is only tested.
- Those rows are accepted if and only if there are at most eight, each has a valid name and numbers,
  and no two names count as the same.
- Once the options have been read, the two costs and the share each reach their own place. Which
  option is read as which is only tested.

**The plan,** for any desk
- Nobody reads the same manuscript twice, and every route ends in a decision.
- No plan that asks each reader at most once takes fewer expected hours, so it's never worse than
  deciding unread.
- Every reading lowers those hours: any plan with fewer readings in its chart takes strictly more.
- At every step, a tie goes to fewer readings, then to advancing or to the reader who's listed first.
- The chances of all endings add to exactly one, for strong and for weak submissions.

**What's printed,** as far as the cells of the three tables
- The routes show each step of that plan once. Beside each ending is the exact product of its
  verdicts' chances, in the column that's headed with that kind of book.
- The odds of losing a strong book or advancing a weak one are the exact sums of those endings.
- The expected hours are that plan's, and so is each of their three parts. They're rounded to two
  places, halves up, with a ~ if and only if that changed them.
- Apart from `--help`, a run that exits with 0 has written the whole chart that it made, after a
  warning if it assumed the strong share.

Working out the chart for a desk always finishes, and doesn't panic, given enough memory and stack.
This all has one condition: the library's greatest common divisor isn't proved, so each time that a
fraction is reduced, the program checks that it divides, and would panic sooner than print it wrong.

The proofs take as given what a written number means (`src/notation.stet`), what chances and expected
hours are (`ways` in `src/desk.stet`, and `src/expected.stet`), and what the routes have to show
(`src/outline.stet`).

## What's only tested
- Reading the file and the command line, finding the rows and columns, noticing stray quotes, tidying
  a name's spaces, and which spellings of a name count as the same. So is that none of this panics.
- Laying the tables out as a chart, and the sentences above and below them. So is the choice between
  a percentage and a fraction in lowest terms.

`src/model.tests` types in desks of up to eight readers, with parts of an hour, rates from counts and
many ties. It follows the printed chart, and checks every line against arithmetic of its own. Up to
three readers, it also compares the cost with that of every possible plan.
