#!/bin/sh
# Runs the built program, $PROGRAM, on a large auction, and adds up its report.
set -eu

# 100,000 orders over 400 prices. One in three wants all of its quantity or nothing.
awk 'BEGIN {
  print "id,side,quantity,limit,minimum"
  for (i = 0; i < 100000; i++) {
    quantity = 2 + (i * 7919) % 499
    printf "o%d,%s,%d,%.2f,%s\n", i, i % 2 ? "buy" : "sell", quantity,
      10 + (i * 104729) % 401 / 100, i % 3 ? "" : quantity
  }
}' > orders.csv

"$PROGRAM" orders.csv --last-price 12 > report

awk '
  function refuse(why) { print why; failed = 1 }
  $1 == "Traded" { gsub(/,/, ""); sub(/\.$/, ""); volume = $2 + 0; price = $5 + 0 }
  $1 == "Buyer" || $1 == "Seller" || $1 == "Removed" { section = $1 }
  $1 ~ /^o[0-9]/ { rows[section]++ }
  $1 ~ /^o[0-9]/ && section != "Removed" && $5 > 0 {
    lots[section] += $5
    if (section == "Buyer" ? $2 < price : $2 > price) refuse($1 " traded past its limit")
    if ($5 > $3 || ($4 != "-" && $5 < $4)) refuse($1 " traded a quantity that it never offered")
  }
  END {
    if (volume == 0 || rows["Removed"] == 0) refuse("expected both a trade and removals")
    if (lots["Buyer"] != volume || lots["Seller"] != volume) refuse("the lots do not add up")
    if (rows["Buyer"] + rows["Seller"] + rows["Removed"] != 100000) refuse("an order is missing")
    exit failed
  }
' report

# Beside one bid and one ask that trade, 100,000 orders get nothing. The price clears a cent above
# the best of those bids, so it has to round up, and only the first line may change.
awk 'BEGIN {
  print "id,side,quantity,limit\nAnn,buy,10,12.00\nMill,sell,10,5.00"
  for (i = 0; i < 100000; i++) {
    printf "o%d,%s,1,%.2f\n", i, i % 2 ? "buy" : "sell", (i % 2 ? 4 : 9) + i % 401 / 100
  }
}' > idle.csv

"$PROGRAM" idle.csv --last-price 6 | sed '1s/ at 8\.01\./ at 8.25./' > expected
"$PROGRAM" idle.csv --last-price 6 --round-to 0.25 > rounded 2> warning
[ "$(head -n 1 rounded)" = "Traded 10 lots at 8.25." ] || { head -n 1 rounded; exit 1; }
cmp expected rounded
echo "auction: the orders don't allow the nearest multiple of 0.25, so the price is 8.25" |
  cmp - warning

# The price is still given if the warning can't be written.
"$PROGRAM" idle.csv --last-price 6 --round-to 0.25 > rounded 2> /dev/full
cmp expected rounded

# If the report can't be written, there's only the error.
code=0
"$PROGRAM" idle.csv --last-price 6 --round-to 0.25 > /dev/full 2> errors || code=$?
[ "$code" = 3 ] && ! grep -q nearest errors || { echo "exit code $code: $(cat errors)"; exit 1; }

# A report that can't be written isn't a success.
code=0
"$PROGRAM" orders.csv > /dev/full 2> errors || code=$?
[ "$code" = 3 ] || { echo "expected exit code 3, but got $code: $(cat errors)"; exit 1; }
