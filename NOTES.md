# Notes

## Open questions about the spec
- Are Turkish `ı` and `i` the same letter in a member's name? `I` is the capital of `i` in English
  and of `ı` in Turkish, where `i` has `İ`. So that rule 22 holds in both, all four count as one.
  The cost is that `Kır` and `Kir` can't be two members.

## Rules that must always hold
1. The lots bought equal the lots sold.
2. Nobody trades at a price worse than their limit.
3. Nobody trades less than their minimum, or more than they asked for.
4. Among the orders that remain, better prices fill completely before worse ones get anything.
5. No other price would trade more among the orders that remain. Ties go to the least leftover
   demand, and then to the price closest to last week's. Rounding can override only that last part.
6. No order is lost or counted twice, and one is only removed for a share below its minimum, or for
   being out of reach. The first kind records the price and the share of the try that it came from.
   The second records the order's own limit, and the lots that were within its reach just then.
7. Of the orders that are short at a try, the one with the largest minimum is removed, or the latest
   of those that tie.
8. Orders at one limit share by size, and then by time.
9. Each row of the file reaches the library as written and in its place, and the report shows every
   fill and removal that the library returns.
10. A refusal names an id, a side, or a member and two of its orders, that's at fault.
11. No order that remains is out of reach, and no price is tried while one is. The lots *within
    reach* of an order are the whole quantities of the other side's remaining orders that would
    trade at its limit, whatever their own minimums. It's *out of reach* if those are above zero and
    below its minimum.
12. Orders that are out of reach are removed one at a time, looking again after each: the largest
    minimum on either side first, or the latest of those that tie.
13. Adding an order whose minimum is above the lots within its reach changes neither the price nor
    the lots that anybody trades, unless it gets the auction refused.
14. An auction is refused if a member has a bid at or above one of its own asks, whatever their
    minimums. Members change nothing else in the clearing or the report.
15. No member ever trades with itself, or both buys and sells in one auction.
16. Each member's deliveries add up to exactly the lots that its orders traded, and buyers pay
    exactly what sellers receive. An amount is lots times the price, exact to the cent.
17. Each delivery pairs a seller and a buyer with the same lots left, at the largest such amount, or
    else the two with the most left. Ties go to the member with the earliest order that traded.
18. A statement shows nothing about other members except the price, the total traded, and their
    deliveries with this member. Two auctions that agree on those, and on this member's orders,
    fills and removals, give it the same statement. The order of its deliveries counts as part of
    them, and they're listed as they were paired.
19. With a step, the price is rounded to the nearest multiple that trades as much and leaves as
    little demand, or the lower of two that are as near. If there's no such multiple, it stays as it
    is. So rounding never passes a trader's limit, and never comes down to a bid that it had shut
    out. With no step, or one of 0.01, nothing is rounded.
20. Rounding never changes the lots that any order trades, the removals and their figures, or who
    delivers to whom.
21. The report, the deliveries and every statement give the same price, and every amount is worked
    out from it.
22. In a file with a `member` column, two spellings that differ only in invisible characters, in
    spacing or in letter case never become two members. The file is refused.
23. Stray quotes never lose an order, whether the lines end in LF, CRLF or a lone CR. No cell may
    hold a CR or an LF, even in quotes.
24. The deliveries never have a name that begins with `=`, `+`, `-` or `@`. They're refused instead.
25. A run that succeeds writes one line on standard error if the price isn't the multiple nearest to
    the unrounded one, and otherwise nothing there. A run that fails gives only its error.

## Other rules that a user would notice
- Leftover demand is unfilled buy lots alone. So a shortage can push the price up from last week's,
  but a glut doesn't push it down.
- Priority is the limit, then shares in proportion to quantity, then time. Orders have no other
  rank.
- The short order with the largest minimum goes first even if that trades less. If 10 lots are on
  sale, and all-or-nothing buyers of 10 and of 6 have the same limit, 6 trade.
- A price from last week isn't required. With none, the middle of the tied prices is taken.
- There's no limit on the number of orders. The time grows as orders times removals.
- An order that's out of reach is still checked like any other, so its id, its lots in its side's
  total, or a limit that crosses one of its own member's, can get the auction refused.
- A member that crosses itself is only named if nothing else is wrong with the orders. The refusal
  names the earliest such bid, and its member's lowest ask, or the earliest of those that tie.
- A removed order never comes back, even if later removals would have made room for it.
- The price needn't be anybody's limit. It can be one cent above the best bid that gets nothing.
- The warning about rounding comes after the page, even for a member that traded nothing. If it
  can't be written, the run still exits with 0.
- Zero is a multiple of every step, so a price can round to 0.00 if the limits allow it.
- One run is one auction of one material. Nothing is saved, so last week's price has to be given.
- The ids `a1` and `A1` are two orders, as are two that differ in how many spaces they have. In a
  file with no `member` column, they're two members as well.
- An order with no member belongs to the member that's named like its id, along with any orders that
  name that member.
- The report and the statements show a control character in an id or a name as U+FFFD, and leave out
  direction marks. `--deliveries` changes nothing in a name.
- A refusal for a formula gives the first such name that would have been written: row by row, and
  the seller before the buyer.
- The command refuses two ids that differ only in invisible characters, in which space they use, or
  in how an accent is encoded, and one with nothing but invisible characters and spaces. It doesn't
  catch similar letters, such as a Latin and a Cyrillic A.
- The invisible characters are Unicode's default ignorable ones, which include the direction
  controls, any control character that isn't a space, U+FFF9 to U+FFFB, and U+13430 to U+1343F. The
  spaces are Unicode's, which include a tab and a line separator, and U+2800.
- It also refuses two ids that the report would print alike, such as one with a tab where the other
  has an escape, since both become U+FFFD.
- It checks members' names in those ways and for rule 22, row by row and only against each other. So
  a name may look like the id of another member's order.
- Names that can have the same capitals differ only in case, so `ß` matches `ss`. Accents count.
- If the orders are refused, `--statement` exits with 1, whether or not the member is among them.
- At a price of 0.00, a member with deliveries still "Pays 0.00." or "Receives 0.00."
- One bad row refuses the whole file, since leaving an order out could change everybody's price.
- Only LF and CRLF end a line. A lone CR outside quotes is refused with a message of its own, unless
  it's at the very end of the file. A line separator, U+2028, is a space and not a line end.
- An unknown column is refused, so that a misspelled `minimum` isn't ignored.
- Headings may be in any order and any case. Spaces around a cell, and blank rows, are ignored.
  That includes no-break and other Unicode spaces, though outside a cell's quotes those are refused.
- A side is `buy` or `sell` in lower case, and `Buy` is refused.
- The report lists each side with the best limit first, and equal limits by time. It shows a minimum
  of 1 as `-`, since that's the same as none.
- An id or a name that's wider than 80 columns is shown in full, but its row isn't lined up with the
  others.
