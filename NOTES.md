# Notes

## Open questions about the spec
There are none.

## Rules that must always hold
1. The lots bought equal the lots sold.
2. Nobody trades at a price worse than their limit.
3. Nobody trades less than their minimum, or more than they asked for.
4. Among the orders that remain, better prices fill completely before worse ones get anything.
   Orders at one limit share by size, and then by time.
5. No other price would trade more among the orders that remain. Ties go to the least leftover
   demand, and then to the price closest to last week's. Rounding can override only that last part.
6. No order is lost or counted twice. An order is only removed for being *out of reach* or *short*,
   as README.md defines them, and its removal records the price and the lots that made it so. No
   price is tried while an order is out of reach, and none that remains is. Orders go one at a time,
   looking again after each: the largest minimum on either side first, or the latest of those that
   tie.
7. Adding an order whose minimum is above the lots within its reach changes neither the price nor
   the lots that anybody trades, unless it gets the auction refused.
8. No member trades with itself, or both buys and sells. An auction is refused if a member has a bid
   at or above one of its own asks, whatever their minimums.
9. A refusal names an id, a side, or a member and two of its orders, that's at fault.
10. Rounding moves the price to the nearest multiple of the step that trades as much and leaves as
    little demand, or the lower of two that are as near. If there's none, the price stays. It never
    changes a fill, a removal or who delivers to whom, and every page and amount has the same price.
11. Each member's deliveries add up to exactly the lots that its orders traded, and buyers pay
    exactly what sellers receive. An amount is lots times the price, exact to the cent.
12. Each delivery pairs a seller and a buyer with the same lots left, at the largest such amount, or
    else the two with the most left. Ties go to the member with the earliest order that traded.
13. A statement shows nothing about other members except the price, the total traded, and their
    deliveries with this member, in the order that they were paired. Two auctions that agree on
    those, and on this member's orders, fills and removals, give it the same statement.
14. Each row of the file reaches the library as written and in its place, and the report shows every
    fill and removal that the library returns.
15. Stray quotes never lose an order, whether the lines end in LF, CRLF or a lone CR. No cell may
    hold a CR or an LF, even in quotes.
16. In a file with a `member` column, two spellings that differ only in invisible characters, in
    spacing or in letter case never become two members. The file is refused.
17. The deliveries never have a name that begins with `=`, `+`, `-` or `@`. They're refused instead.
18. A run that succeeds writes one line on standard error if the price isn't the multiple nearest to
    the unrounded one, and otherwise nothing there. A run that fails gives only its error.

## Other rules that a user would notice
### Clearing
- Leftover demand is unfilled buy lots alone. So a shortage can push the price up from last week's,
  but a glut doesn't push it down.
- The short order with the largest minimum goes first even if that trades less. If 10 lots are on
  sale, and all-or-nothing buyers of 10 and of 6 have the same limit, 6 trade.
- A removed order never comes back, even if later removals would have made room for it.
- An order that's out of reach can get the auction refused, by its id, by its lots in its side's
  total, or by a limit that crosses one of its own member's.
- The refusal of a member that crosses itself names the earliest such bid, and its member's lowest
  ask, or the earliest of those that tie.
- Zero is a multiple of every step, so a price can round to 0.00 if the limits allow it.
- One run is one auction of one material, with any number of orders.

### The file
- One bad row refuses the whole file, since leaving an order out could change everybody's price. So
  does an unknown column, so that a misspelled `minimum` isn't ignored.
- Headings may be in any order and any case, but a side is in lower case, and `Buy` is refused.
- Blank rows, and spaces around a cell, are ignored. That includes no-break and other Unicode
  spaces, though outside a cell's quotes those are refused.
- Only LF and CRLF end a line. A lone CR outside quotes is refused with a message of its own, unless
  it's at the very end of the file. A line separator, U+2028, is a space and not a line end.

### Names
- Two ids, or two members' names, are refused if they differ only in invisible characters, in which
  space they use or in how an accent is encoded, or if the report would print them alike. So is a
  name with nothing but invisible characters and spaces. A member's name is only compared with other
  members', and only in a file with a `member` column.
- Letter case and the number of spaces tell ids apart, but not members' names. Names that can have
  the same capitals differ only in case, so `ß` matches `ss`, and `i`, `I`, `ı` and `İ` are one
  letter. Accents count.
- The invisible characters are Unicode's default ignorable ones, which include the direction
  controls, any control character that isn't a space, U+FFF9 to U+FFFB, and U+13430 to U+1343F. The
  spaces are Unicode's, which include a tab, and U+2800.
- An order with no member shares a member with any orders that name its id as theirs.

### The output
- The report and the statements show a control character in a name as U+FFFD, and leave out
  direction marks. A name that's wider than 80 columns is shown in full, but its row isn't lined up.
- They show a minimum of 1 as `-`, since that's the same as none.
- Only a name's first character is checked for a formula. The refusal gives the first such name that
  would have been written: row by row, and the seller before the buyer.
- If the orders are refused, `--statement` exits with 1, whether or not the member is among them.
- At a price of 0.00, a member with deliveries still "Pays 0.00." or "Receives 0.00."
- The warning about rounding comes after the page, even for a member that traded nothing. If it
  can't be written, the run still exits with 0.
