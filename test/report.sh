#!/bin/sh
# Runs the built program, $PROGRAM, on a large auction, and adds up its report.
set -eu

awk -f "$(dirname "$0")/crowded.awk" > orders.csv
"$PROGRAM" orders.csv --last-price 12 > report

awk '
  function refuse(why) { print why; failed = 1 }
  $1 == "Traded" { gsub(/,/, ""); sub(/\.$/, ""); volume = $2 + 0; price = $5 + 0 }
  $1 == "Buyer" || $1 == "Seller" || $1 == "Removed" { section = $1 }
  $1 ~ /^o[0-9]/ { rows[section]++ }
  $1 ~ /^o[0-9]/ && section != "Removed" && $5 > 0 {
    lots[section] += $5
    if (section == "Buyer" ? $2 < price : $2 > price) refuse($1 " traded past its limit")
    if ($5 > $3 || ($4 != "-" && $5 < $4)) refuse($1 " traded a quantity that it never offered")
  }
  END {
    if (volume == 0 || rows["Removed"] == 0) refuse("expected both a trade and removals")
    if (lots["Buyer"] != volume || lots["Seller"] != volume) refuse("the lots do not add up")
    if (rows["Buyer"] + rows["Seller"] + rows["Removed"] != 100000) refuse("an order is missing")
    exit failed
  }
' report
