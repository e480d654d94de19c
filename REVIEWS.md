# Reviews

Since these were written, the bug with invisible characters has been fixed, and so have items 3, 6
and 11, and the case and spacing of names in item 4. The owner has kept the rest as built.

## 2027-01-07, at 1bd6974

### What was tried
- 20,000 drawn weeks against a separate model, written from README.md's rules, with ties, minimums,
  members, huge quantities, last prices and rounding. Every report, set of deliveries, statement and
  refusal agreed.
- 10,000 files with awkward names, quotes, spaces, blank rows, line ends and column orders. All were
  read as written.
- Odd numbers and options, the largest price and quantity, repeated headers and columns, a file cut
  short, a link, a pipe, a full disk, the program's own output, and the library from another project.
- Size: a million orders with 235 removals took about 10 s in each mode, three million with no
  minimums took 17 s, and a name of 10 MB took under 1 s.

No fault was found in the price, the fills, the removals, the pairing or the amounts.

### Bug: some invisible characters split one member into two
Here the second `Ann` ends in U+202C, an invisible direction control that pasted text can carry.

    $ printf 'id,member,side,quantity,limit\nA1,Ann,buy,10,12.00\nA2,Ann\342\200\254,sell,10,5.00\n' |
        tmp/main --deliveries

**Right answer:** exit 1, with `member: looks the same as line 2's, on line 3`, as it gives for
U+200B or U+200E. NOTES.md says that two names are refused if they'd show alike because they differ
only in invisible characters, and rule 15 says that no member trades with itself.

**What it did:** exit 0, and a delivery that reads `Ann,Ann,10,8.50,85.00`. The report has no
members' names, so the secretary sees nothing wrong there either. U+202A and U+2069 do the same, and
so does U+2800, the blank Braille cell, which is also accepted as a whole id that shows as nothing.

It can also give a short bill. Make A2 `buy,5,12.00`, and add `M1,Mill,sell,15,5.00`. The deliveries
then show Ann owing 85.00 and 42.50, but `--statement Ann` leaves A2 out and says `Pays 85.00.` The
only sign is a U+FFFD after the name in Mill's statement.

### For the owner to decide
README.md or NOTES.md names each of these gaps, so they aren't counted as bugs. Each was run, and
each could hurt somebody.
1. **One lot can stop the week's trade.** An all-or-nothing bid for 1,000 at 12.00 and ask of 1,000
   at 5.00 suit each other. Add a bid for 1 lot at 12.01, and both are removed, so nothing trades.
   Removals can also just trade less: with 10 lots on sale, and all-or-nothing bids of 10 and 6 at
   one limit, 6 trade.
2. **A bid that gets nothing can raise the price, and rounding adds to it.** With 1,000 lots bid at
   12.00 and asked at 5.00, `--last-price 7 --round-to 1` gives 7.00. Add a bid for 1 lot at 8.00,
   and it clears at 8.01 and rounds to 9.00. The ticket's nearest multiple, 8.00, passes no trader's
   limit, and would cost the buyer 1,000.00 less. This is NOTES.md's second open question.
3. **Nothing says when the price isn't the nearest multiple.** A bid of 11.74 and an ask of 11.72
   stay at 11.73 with a step of 0.05. A price of 11.99 falls to 11.00 with a step of 1.00, if the bid
   is 11.99. This is the first open question. A price of 0.45 also rounds to 0.00 with that step, if
   the seller's limit is 0.00.
4. **Names are taken exactly.** `Ann` and `ann`, or `Brook Mill` with one space and with two, are two
   members, and can trade with each other. In the other direction, an order with the id `7` and no
   member goes on the statement and the bill of a member named `7`.
5. **Forgetting `--last-price` changes the price with no warning.** A bid of 1000.00 and an ask of
   5.00 trade at 502.50. Each statement is a new run, so one can disagree with the others.
6. **A name such as `=1+1` reaches the deliveries as it is,** where a spreadsheet would run it.
7. **Many removals are slow.** With all-or-nothing bids at one limit, about half of them removed,
   10,000 orders took 1 s, 30,000 took 9 s and 100,000 took 172 s.

Two smaller things aren't in the notes. A file that's cut short in its last cell is accepted, so a
last limit of `12.50` that's cut to `1` is an ask of 1.00. And `--round-to` and `--last-price` accept
`1e1` as 10.00, though a limit that's written so is refused.

## 2027-01-07, at a4ba2c6

A second look at the same code, where the review above didn't go. **No new bug was found.** Its bug
is still there, and takes in more characters than it lists.

### What was tried
- Options that are empty, repeated or misspelled, such as `--statement ""`, and members with names
  such as `null`, `-h` and `007`. None made `--statement` print the secretary's report.
- Every Unicode character inside a name, through the report and the deliveries, and 2,177 letters
  against their decomposed spellings. 20,000 damaged files, with no panic and no order lost.
- 12,321 pairs of lots and prices around powers of two and ten, 3,000 spellings of `--last-price`,
  and numbers as spreadsheets write them. Each was exact or refused.
- Pairing in three weeks of 100,000 to 200,000 orders, two of them full of ties, against a separate
  model. It agreed, and so did the released build.
- Names of a million accents, joiners or quotes, a million columns, and a statement with 500,000
  deliveries. Each took under 2 s.
- Closed streams, slow non-blocking pipes, other encodings and line ends, README.md's commands, and
  the given cases.

### More of the bug above
The look-alike check also misses all nine of U+202A to U+202E and U+2066 to U+2069, and every control
character that isn't a space. It tells a tab or U+2028 inside a name from a space, too.

    $ printf 'id,member,side,quantity,limit\na,Ann,buy,10,12\nb,Ann\177,sell,10,5\n' |
        tmp/main --deliveries

**Right answer:** exit 1, as above, since the deliveries show the two names alike.

**What it did:** exit 0, and a delivery that reads `Ann,Ann,10,8.50,85.00`.

### For the owner to decide
These go on from the list above. Each was run, and each follows the rules as they're written.

8. **Nothing may trade though two orders match exactly,** since a removed order never comes back.
   Take all-or-nothing bids of 4 and 6 at 12.00, and all-or-nothing asks of 7 at 5.00 and 4 at 8.00.
   The ask of 4 is removed, then the bid of 6, and then the ask of 7. The bid of 4 is left unfilled,
   though it and the ask of 4 trade when they're alone.
9. **A glut doesn't lower the price.** Ann bids 12.00 for 10, Mill asks 5.00 for 10, and last week's
   price is 11.00. Add an ask of 1,000 at 6.00, and Ann still pays 11.00, while those go unsold. One
   unfilled bid does raise the price (item 2), so the rule favors sellers.
10. **The price can give away a sealed bid.** With the same two, and last week's price at 7.00, add a
    bid of 11.37 that gets nothing. Mill's statement says 11.38. It sold every lot that traded, so it
    can work out that the best losing bid was exactly 11.37.
11. **Two stray quotes can still swallow an order, across a line that ends in a lone CR.** This exits
    with 0, takes Ann's bid as part of an id, and sells to the lower bid at 7.00:

        $ printf 'id,side,quantity,limit\n"Ann,buy,10,12.00\rPipe 3",buy,10,9.00\nMill,sell,10,5.00\n' |
            tmp/main

    With LF or CRLF there, or without the quotes, it's refused. It isn't counted as a bug, since the
    tests allow a CR in a quoted name on purpose, and it takes a file with mixed line ends.
12. **A Hebrew or Arabic name can mirror its row,** in a viewer that lays out such text, as mail
    programs do. Laid out by FriBidi, a delivery from `שלום` under `From  Lots  Amount` reads
    `340.00  40` and then the name. In the report, its fill comes first and its limit fourth. The
    bytes are in the right order.
13. **One absurd order gets the week refused, and isn't named.** A bid at 0.01 for
    9223372036854775800 lots, beside one for 10, gives only "the buy orders add up to more than…".
14. **Every member's statement takes a pass over the week.** From the library, all the statements for
    100,000 members with one order each took 69 s.
15. **Similar letters make two members.** `Ann` trades with an `Ann` whose A is Cyrillic.
