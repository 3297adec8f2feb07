#!/bin/sh
# Runs the built program, $PROGRAM, in an empty folder.
set -eu

printf 'name,hours,likes strong,likes weak\nAna,0.5,90%%,30%%\nBen,2,80%%,10%%\n' > two.csv
"$PROGRAM" two.csv --strong 10% --lose 200 --advance 20 > out
grep -qx 'Chance of losing a strong book  28%' out
grep -qx 'Expected hours per manuscript  7.36' out

"$PROGRAM" --help > out
grep -q 'name,hours,likes strong,likes weak' out

# A chart that can't be written exits with 3.
if [ -w /dev/full ]; then
  code=0
  "$PROGRAM" two.csv --lose 200 --advance 20 > /dev/full 2> errors || code=$?
  test "$code" = 3
  grep -q 'the chart is incomplete' errors
fi
