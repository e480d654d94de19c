#!/bin/sh
# Runs the built program, $PROGRAM, with a ladder of 10,000 orders that are all out of reach.
set -eu

# Each bid reaches only Mill's 10 lots, and each offer only Ann's.
awk 'BEGIN {
  print "id,side,quantity,limit,minimum\nMill,sell,10,5.00,\nAnn,buy,10,12.00,"
  for (i = 0; i < 10000; i++) {
    printf "o%d,%s,5000,%.2f,5000\n", i, i % 2 ? "buy" : "sell", (i % 2 ? 5 : 9) + i % 301 / 100
  }
}' > ladder.csv

"$PROGRAM" ladder.csv --last-price 6 > ladder_report

awk '
  function refuse(why) { print why; failed = 1 }
  NR == 1 && $0 != "Traded 10 lots at 6.00." { refuse("the ladder swayed the auction: " $0) }
  $1 ~ /^o[0-9]/ {
    removed++
    if ($1 != "o" (10000 - removed)) refuse($1 " was removed out of turn")
    if ($6 != 10 || $7 != $3) refuse($1 " has the wrong figures")
  }
  END {
    if (removed != 10000) refuse("an order is missing")
    exit failed
  }
' ladder_report
