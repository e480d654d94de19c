# Prints one bid and one ask that trade, and 100,000 orders that get nothing. The best bid among
# those is 8.00, so the price can't be below 8.01.
BEGIN {
  print "id,side,quantity,limit\nAnn,buy,10,12.00\nMill,sell,10,5.00"
  for (i = 0; i < 100000; i++) {
    printf "o%d,%s,1,%.2f\n", i, i % 2 ? "buy" : "sell", (i % 2 ? 4 : 9) + i % 401 / 100
  }
}
