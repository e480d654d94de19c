# Notes

## Open questions about the spec
1. **What is "leftover demand"?** It's taken at its word: the lots that buyers want at a price and
   don't get. Less is better. Unsold supply doesn't count, so a shortage can push the price up from
   last week's, but a glut doesn't push it down. Many exchanges count both sides instead.
2. **What is "priority, size and time"?** Orders have no rank in the spec, so priority is the
   better limit. Size is taken to mean shares in proportion to quantity, not largest first, and
   time settles ties for an odd lot.
3. **In what order are orders removed?** The spec asks for a stated order and gives none. It's one
   at a time, the largest minimum first, and the latest of equal minimums. The largest is the
   hardest to meet, and its lots may be enough for the others. That can cost volume: if 10 lots are
   on sale, and all-or-nothing buyers of 10 and of 6 have the same limit, the first is removed, and
   6 lots trade where 10 could have. It can cost all of it: an all-or-nothing buyer and seller of 10
   trade with each other, but add a later bid for 1 lot at the same limit, and both are removed.
   Filling one limit's orders in full, largest first, would keep that trade (question 2).
4. **What if there's no price from last week?** Then the middle of the tied prices is taken,
   rounded down to a cent. So a lone buyer at 1000.00 pays a seller at 5.00 a price of 502.50. The
   alternative is to require a price, even in the first week.
5. **Should a minimum that could never be met count as demand?** An order that gets nothing isn't
   removed, so it does. With 10 lots on sale at 5.00, a bid for them at 12.00 and last week's price
   at 6.00, they trade at 6.00. Add an all-or-nothing bid for 5,000 at 11.99, and they trade at
   12.00. A seller could place that bid, and never have to buy. The alternative is to begin by
   removing each order whose minimum is more than the other side offers within its limit.
6. **How large can an auction be?** There's no limit, but the time grows as orders times removals,
   so twice as many orders, all removed, take four times as long. README.md has timings. To remove
   100,000 in seconds would take a different design.

## Rules that must always hold
1. The lots bought equal the lots sold.
2. Nobody trades at a price worse than their limit.
3. Nobody trades less than their minimum, or more than they asked for.
4. Among the orders that remain, better prices fill completely before worse ones get anything.
5. No other price would trade more among the orders that remain. Ties go to the least leftover
   demand, and then to the price closest to last week's.
6. No order is lost or counted twice, and one is only removed for a share below its minimum. The
   removal records the price and the share of the try that it came from.
7. Of the orders that are short at a try, the one with the largest minimum is removed, or the latest
   of those that tie.
8. Orders at one limit share by size, and then by time.
9. Each row of the file reaches the library as written and in its place, and the report shows every
   fill and removal that the library returns.
10. A refusal names an id or a side that's at fault.

## Other rules that a user would notice
- A removed order never comes back, even if later removals would have made room for it.
- The price needn't be anybody's limit. It can be one cent above the best bid that gets nothing.
- One run is one auction of one material. Nothing is saved, so last week's price has to be given.
- Ids are compared exactly, so `Ann` and `ann` are two orders. A member may be on both sides, under
  different ids.
- The report shows a control character in an id as U+FFFD, and leaves out direction marks.
- The command refuses an id that would show as nothing, and two that would show alike because they
  differ only in invisible characters, in which space or control character they use, or in how an
  accent is encoded. It doesn't catch similar letters, such as a Latin and a Cyrillic A.
- One bad row refuses the whole file, since leaving an order out could change everybody's price.
- A cell can't run onto the next line, even in quotes, so that stray quotes can't swallow orders.
- An unknown column is refused, so that a misspelled `minimum` isn't ignored.
- Headings may be in any order and any case. Spaces around a cell, and blank rows, are ignored.
  That includes no-break and other Unicode spaces, though outside a cell's quotes those are refused.
- A side is `buy` or `sell` in lower case, and `Buy` is refused.
- The report lists each side with the best limit first, and equal limits by time. It shows a minimum
  of 1 as `-`, since that's the same as none.
- An id that's wider than 80 columns is shown in full, but its row isn't lined up with the others.
