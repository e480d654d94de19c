# Notes

## Open questions about the spec
None.

## Rules that must always hold
1. The lots bought equal the lots sold.
2. Nobody trades at a price worse than their limit.
3. Nobody trades less than their minimum, or more than they asked for.
4. Among the orders that remain, better prices fill completely before worse ones get anything.
5. No other price would trade more among the orders that remain. Ties go to the least leftover
   demand, and then to the price closest to last week's.
6. No order is lost or counted twice, and one is only removed for a share below its minimum, or for
   being out of reach. The first kind records the price and the share of the try that it came from.
   The second records the order's own limit, and the lots that were within its reach just then.
7. Of the orders that are short at a try, the one with the largest minimum is removed, or the latest
   of those that tie.
8. Orders at one limit share by size, and then by time.
9. Each row of the file reaches the library as written and in its place, and the report shows every
   fill and removal that the library returns.
10. A refusal names an id or a side that's at fault.
11. No order that remains is out of reach, and no price is tried while one is. The lots *within
    reach* of an order are the whole quantities of the other side's remaining orders that would
    trade at its limit, whatever their own minimums. It's *out of reach* if those are above zero and
    below its minimum.
12. Orders that are out of reach are removed one at a time, looking again after each: the largest
    minimum on either side first, or the latest of those that tie.
13. Adding an order whose minimum is above the lots within its reach changes neither the price nor
    the lots that anybody trades.

## Other rules that a user would notice
- Leftover demand is unfilled buy lots alone. So a shortage can push the price up from last week's,
  but a glut doesn't push it down.
- Priority is the limit, then shares in proportion to quantity, then time. Orders have no other rank.
- The short order with the largest minimum goes first even if that trades less. If 10 lots are on
  sale, and all-or-nothing buyers of 10 and of 6 have the same limit, 6 trade.
- A price from last week isn't required. With none, the middle of the tied prices is taken.
- There's no limit on the number of orders. The time grows as orders times removals.
- An order that's out of reach is still checked like any other, so its id, or its lots in its side's
  total, can get the auction refused.
- A removed order never comes back, even if later removals would have made room for it.
- The price needn't be anybody's limit. It can be one cent above the best bid that gets nothing.
- One run is one auction of one material. Nothing is saved, so last week's price has to be given.
- Ids are compared exactly, so `Ann` and `ann` are two orders. A member may be on both sides, under
  different ids.
- The report shows a control character in an id as U+FFFD, and leaves out direction marks.
- The command refuses an id that would show as nothing, and two that would show alike because they
  differ only in invisible characters, in which space or control character they use, or in how an
  accent is encoded. It doesn't catch similar letters, such as a Latin and a Cyrillic A.
- One bad row refuses the whole file, since leaving an order out could change everybody's price.
- A cell can't run onto the next line, even in quotes, so that stray quotes can't swallow orders.
- An unknown column is refused, so that a misspelled `minimum` isn't ignored.
- Headings may be in any order and any case. Spaces around a cell, and blank rows, are ignored.
  That includes no-break and other Unicode spaces, though outside a cell's quotes those are refused.
- A side is `buy` or `sell` in lower case, and `Buy` is refused.
- The report lists each side with the best limit first, and equal limits by time. It shows a minimum
  of 1 as `-`, since that's the same as none.
- An id that's wider than 80 columns is shown in full, but its row isn't lined up with the others.
