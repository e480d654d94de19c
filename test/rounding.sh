#!/bin/sh
# Runs the built program, $PROGRAM, to round the price of a large auction.
set -eu

awk -f "$(dirname "$0")/idle.awk" > idle.csv

# The price clears at 8.01, so it has to round up, and only the first line may change.
"$PROGRAM" idle.csv --last-price 6 | sed '1s/ at 8\.01\./ at 8.25./' > expected
"$PROGRAM" idle.csv --last-price 6 --round-to 0.25 > rounded 2> warning
[ "$(head -n 1 rounded)" = "Traded 10 lots at 8.25." ] || { head -n 1 rounded; exit 1; }
cmp expected rounded
echo "auction: the orders don't allow the nearest multiple of 0.25, so the price is 8.25" |
  cmp - warning
