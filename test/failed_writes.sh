#!/bin/sh
# Runs the built program, $PROGRAM, with a standard output or a standard error that's full.
set -eu

awk -f "$(dirname "$0")/crowded.awk" > orders.csv
awk -f "$(dirname "$0")/idle.awk" > idle.csv

# A report that can't be written isn't a success.
code=0
"$PROGRAM" orders.csv > /dev/full 2> errors || code=$?
[ "$code" = 3 ] || { echo "expected exit code 3, but got $code: $(cat errors)"; exit 1; }

# The other runs are of a week that comes with a warning about rounding.
"$PROGRAM" idle.csv --last-price 6 --round-to 0.25 > expected 2> warning
grep -q nearest warning || { echo "expected a warning"; exit 1; }

# The price is still given if the warning can't be written.
"$PROGRAM" idle.csv --last-price 6 --round-to 0.25 > rounded 2> /dev/full
cmp expected rounded

# If the report can't be written, there's only the error.
code=0
"$PROGRAM" idle.csv --last-price 6 --round-to 0.25 > /dev/full 2> errors || code=$?
[ "$code" = 3 ] && ! grep -q nearest errors || { echo "exit code $code: $(cat errors)"; exit 1; }
