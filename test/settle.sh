#!/bin/sh
# Runs the built program, $PROGRAM, to settle a million orders, each from its own member.
set -eu

# Everybody has the same limit, and each two sellers have as many lots as two buyers, so every order
# fills. Some amounts are on both sides from the start, and others only later.
awk 'BEGIN {
  print "id,member,side,quantity,limit"
  for (i = 0; i < 250000; i++) {
    a = 1 + (i * 7919) % 999983
    b = 2 + (i * 104729) % 499979
    moved = i % 3 ? 1 + i % (b - 1) : 0
    printf "o%da,b%da,buy,%d,2.50\no%db,b%db,buy,%d,2.50\n", i, i, a, i, i, b
    printf "o%dc,s%da,sell,%d,2.50\no%dd,s%db,sell,%d,2.50\n", i, i, a + moved, i, i, b - moved
  }
}' > members.csv

"$PROGRAM" members.csv --deliveries > deliveries.csv

awk -F, '
  function refuse(why) { print why; failed = 1; exit }
  FNR == 1 { next }
  NR == FNR { left[$2] = $4; next }
  {
    if ($1 !~ /^s/ || $2 !~ /^b/) refuse("a delivery goes the wrong way: " $0)
    if ($3 < 1 || $4 != "2.50" || $5 != sprintf("%.2f", $3 * 2.5)) refuse("wrong figures: " $0)
    left[$1] -= $3
    left[$2] -= $3
  }
  END {
    if (failed) exit 1
    for (member in left) if (left[member] != 0) { print member " is not settled"; exit 1 }
  }
' members.csv deliveries.csv

# This member bought 7,920 lots.
last=$("$PROGRAM" members.csv --statement b1a | tail -n 1)
[ "$last" = "Pays 19800.00." ] || { echo "expected Pays 19800.00, but got: $last"; exit 1; }
