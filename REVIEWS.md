# Reviews

## 2027-01-07, at 1bd6974

### What was tried
- 20,000 drawn weeks against a separate model, written from README.md's rules, with ties, minimums,
  members, huge quantities, last prices and rounding. Every report, set of deliveries, statement and
  refusal agreed.
- 10,000 files with awkward names, quotes, spaces, blank rows, line ends and column orders. All were
  read as written.
- Odd numbers and options, the largest price and quantity, repeated headers and columns, a file cut
  short, a link, a pipe, a full disk, the program's own output, and the library from another project.
- Size: a million orders with 235 removals took about 10 s in each mode, three million with no
  minimums took 17 s, and a name of 10 MB took under 1 s.

No fault was found in the price, the fills, the removals, the pairing or the amounts.

### Bug: some invisible characters split one member into two
Here the second `Ann` ends in U+202C, an invisible direction control that pasted text can carry.

    $ printf 'id,member,side,quantity,limit\nA1,Ann,buy,10,12.00\nA2,Ann\342\200\254,sell,10,5.00\n' |
        tmp/main --deliveries

**Right answer:** exit 1, with `member: looks the same as line 2's, on line 3`, as it gives for
U+200B or U+200E. NOTES.md says that two names are refused if they'd show alike because they differ
only in invisible characters, and rule 15 says that no member trades with itself.

**What it did:** exit 0, and a delivery that reads `Ann,Ann,10,8.50,85.00`. The report has no
members' names, so the secretary sees nothing wrong there either. U+202A and U+2069 do the same, and
so does U+2800, the blank Braille cell, which is also accepted as a whole id that shows as nothing.

It can also give a short bill. Make A2 `buy,5,12.00`, and add `M1,Mill,sell,15,5.00`. The deliveries
then show Ann owing 85.00 and 42.50, but `--statement Ann` leaves A2 out and says `Pays 85.00.` The
only sign is a U+FFFD after the name in Mill's statement.

### For the owner to decide
README.md or NOTES.md names each of these gaps, so they aren't counted as bugs. Each was run, and
each could hurt somebody.
1. **One lot can stop the week's trade.** An all-or-nothing bid for 1,000 at 12.00 and ask of 1,000
   at 5.00 suit each other. Add a bid for 1 lot at 12.01, and both are removed, so nothing trades.
   Removals can also just trade less: with 10 lots on sale, and all-or-nothing bids of 10 and 6 at
   one limit, 6 trade.
2. **A bid that gets nothing can raise the price, and rounding adds to it.** With 1,000 lots bid at
   12.00 and asked at 5.00, `--last-price 7 --round-to 1` gives 7.00. Add a bid for 1 lot at 8.00,
   and it clears at 8.01 and rounds to 9.00. The ticket's nearest multiple, 8.00, passes no trader's
   limit, and would cost the buyer 1,000.00 less. This is NOTES.md's second open question.
3. **Nothing says when the price isn't the nearest multiple.** A bid of 11.74 and an ask of 11.72
   stay at 11.73 with a step of 0.05. A price of 11.99 falls to 11.00 with a step of 1.00, if the bid
   is 11.99. This is the first open question. A price of 0.45 also rounds to 0.00 with that step, if
   the seller's limit is 0.00.
4. **Names are taken exactly.** `Ann` and `ann`, or `Brook Mill` with one space and with two, are two
   members, and can trade with each other. In the other direction, an order with the id `7` and no
   member goes on the statement and the bill of a member named `7`.
5. **Forgetting `--last-price` changes the price with no warning.** A bid of 1000.00 and an ask of
   5.00 trade at 502.50. Each statement is a new run, so one can disagree with the others.
6. **A name such as `=1+1` reaches the deliveries as it is,** where a spreadsheet would run it.
7. **Many removals are slow.** With all-or-nothing bids at one limit, about half of them removed,
   10,000 orders took 1 s, 30,000 took 9 s and 100,000 took 172 s.

Two smaller things aren't in the notes. A file that's cut short in its last cell is accepted, so a
last limit of `12.50` that's cut to `1` is an ask of 1.00. And `--round-to` and `--last-price` accept
`1e1` as 10.00, though a limit that's written so is refused.
