# Who Reads It Next

Prints the cheapest plan for passing a manuscript among up to eight imperfect readers: who reads
next, when to stop, and the exact odds of losing a good book or advancing a weak one.

## Running it
Build it with `stet build`, which writes `tmp/main`. List the readers in a CSV file, as
`readers.csv` does, with the hours that a reading takes and how often each likes a strong and a
weak submission:

    name,hours,likes strong,likes weak
    Ana,0.5,90%,30%
    Ben,2,80%,10%

Then say what share of submissions is strong, and how many hours it costs to lose a strong book and
to advance a weak one:

    $ tmp/main readers.csv --strong 10% --lose 200 --advance 20
    10% of submissions are strong. Losing one costs 200 h, and advancing a weak one 20 h.

    Route                        Of strong books  Of weak books
    Ana reads
    ├─ Ana likes it: Ben reads
    │  ├─ Ben likes it: ADVANCE  72%              3%
    │  └─ Ben doesn't: REJECT    18%              27%
    └─ Ana doesn't: REJECT       10%              70%
    All endings                  100%             100%

    Chance of losing a strong book  28%
    Chance of advancing a weak one  3%

    Expected hours per manuscript  7.36
      reading                      1.22
      losing strong books          5.60
      advancing weak ones          0.54

    With no reading, rejecting all costs 20.00 h and advancing all 18.00 h.

Write a chance as `85%`, `0.85` or `17/20`, and hours as `2`, `1.5` or `1/3`. Use `-` in place of
the file to read standard input. Without `--strong` it assumes 50%, which is probably too hopeful.

The plan treats verdicts as independent for a given manuscript. If two readers share their blind
spots, the real odds are worse than the chart's.

It exits with 1 for a mistake in the list of readers, 2 for a wrong option or a file that can't be
read, and 3 if the chart couldn't be written.

## What's proved
For any desk, of the plan that the chart is drawn from:
- Nobody reads the same manuscript twice, and every route ends in a decision.
- No plan that asks each reader at most once has a lower expected cost.
- Every reading lowers that cost: any plan with fewer readings in its chart costs strictly more.
- The chances of all endings add to exactly one, for strong and for weak submissions.
- The chance of an ending is the exact product of its verdicts' chances, and the odds of losing a
  strong book or advancing a weak one are the exact sums of those endings.

These are about runs that finish. That a run does finish, without a panic, is only tested.

## What's only tested
- Reading the file and the options, which includes refusing a reader who's listed twice.
- Drawing the chart, printing numbers, and turning the plan's cost into the hours that are shown.
  On generated desks of three readers, a test follows the printed chart, checks its odds and its
  expected hours, and compares its cost with that of all 16,430 possible plans.
