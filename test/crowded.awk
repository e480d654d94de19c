# Prints 100,000 orders over 400 prices. One in three wants all of its quantity or nothing.
BEGIN {
  print "id,side,quantity,limit,minimum"
  for (i = 0; i < 100000; i++) {
    quantity = 2 + (i * 7919) % 499
    printf "o%d,%s,%d,%.2f,%s\n", i, i % 2 ? "buy" : "sell", quantity,
      10 + (i * 104729) % 401 / 100, i % 3 ? "" : quantity
  }
}
