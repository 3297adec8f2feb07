#!/bin/sh
# Runs the built program on eight readers, with stakes that make it ask all of them.
set -eu

# The argument is more digits for the end of each rate.
eight_readers() {
  echo 'name,hours,likes strong,likes weak'
  for i in 1 2 3 4 5 6 7 8; do
    echo "R$i,0.0$i,0.$((60 + i))$1,0.$((41 - 2 * i))$1"
  done
}

# These figures were worked out separately, with Python's exact fractions.
eight_readers '' | "$PROGRAM" - --strong 50% --lose 1000 --advance 1000 > out
test "$(grep -c ' reads$' out)" = 116
test "$(grep -cE 'ADVANCE|REJECT' out)" = 117
grep -qxE 'All endings +100% +100%' out
grep -qx 'Chance of losing a strong book  16.7091358534144%' out
grep -qx 'Chance of advancing a weak one  15.72434235679875%' out
grep -qx 'Expected hours per manuscript  ~162.42' out

# Rates with far more digits than a machine word holds.
eight_readers 1234567890123456789012345678901234567891 |
  "$PROGRAM" - --strong 1/3 --lose 2000 --advance 1000 > out
grep -qxE 'All endings +100% +100%' out

# Ten thousand manuscripts, no two of which have got equally far.
awk 'BEGIN {
  print "manuscript,reader,verdict"
  split("yes,no,", verdicts, ",")
  for (book = 0; book < 10000; book++) {
    print "Book " book ",,"
    state = book * 40503 % 65536
    for (reader = 1; reader <= 8; reader++) {
      if (state % 4) print "Book " book ",R" reader "," verdicts[state % 4]
      state = int(state / 4)
    }
  }
}' > pile.csv
eight_readers '' | "$PROGRAM" - --strong 50% --lose 1000 --advance 1000 --pile pile.csv > out

# These are from Python's exact fractions too.
test "$(grep -c '^Book ' out)" = 10000
test "$(grep -c ADVANCE out)" = 192
test "$(grep -c REJECT out)" = 141
grep -qxE 'R1 +158 +2500 +26.58 +~35.20' out
grep -qxE 'R4 +65 +2499 +102.56 +~142.27' out
grep -qxE 'R8 +46 +2499 +203.60 +~270.90' out

# The same pile, spread among eight readers who are alike. Python's fractions gave these as well.
{
  echo 'name,hours,likes strong,likes weak'
  for i in 1 2 3 4 5 6 7 8; do echo "R$i,0.5,0.7,0.35"; done
} > alike.csv
"$PROGRAM" alike.csv --strong 50% --lose 1000 --advance 1000 --pile pile.csv --spread > out
grep -qxE 'R1 +80 +2500 +1290.00 +~2024.68' out
grep -qxE 'R6 +76 +2504 +1290.00 +~1676.24' out
grep -qxE 'R8 +81 +2499 +1290.00 +~1537.41' out

# Reordering the log changes no line.
{ head -n 1 pile.csv; tail -n +2 pile.csv | sort -r; } |
  "$PROGRAM" alike.csv --strong 50% --lose 1000 --advance 1000 --pile - --spread > reordered
test "$(sort out)" = "$(sort reordered)"

# Nor do authors, until the last row gives the first book a second one.
awk -F, '{ print $0 "," (NR == 1 ? "author" : "Author of " $1) }' pile.csv > authors.csv
"$PROGRAM" alike.csv --strong 50% --lose 1000 --advance 1000 --pile authors.csv --spread > credited
cmp out credited

echo 'Book 0,,,M. Lind' >> authors.csv
code=0
"$PROGRAM" alike.csv --lose 1000 --advance 1000 --pile authors.csv > out 2> errors || code=$?
test "$code" = 1
test ! -s out
grep -q "pile line $(grep -c '' authors.csv): Book 0 is by M. Lind here, but by Author of Book 0" errors
