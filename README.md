# One price clearing auction

A trade association holds a weekly auction of its members' surplus materials. Members send in sealed
orders to buy or sell whole lots, and everybody trades at one price: the one at which the most lots
change hands.

This program is for the secretary who runs that auction. It reads the week's orders, finds the
price, decides who gets what, and works out who delivers to whom and what each member pays or
receives. It's a small command on top of a library, which other Stet programs can use too.

## Running a week
Build the command once, with `stet release -o out/auction`.

**1. List the orders in a CSV file, earliest first.** A row's position is its time, which breaks
ties. A member may have many orders, on both sides.

    $ cat examples/members.csv
    id,member,side,quantity,limit,minimum
    A1,Ashby,buy,40,13.00,
    B1,Brook Mill,sell,35,10.50,
    A2,Ashby,buy,60,12.00,50
    D1,Dunn,sell,30,11.50,10
    Eddy,,buy,30,12.00,
    F1,"Firth, Ltd",buy,20,12.00,10
    B2,Brook Mill,buy,25,10.49,
    A3,Ashby,sell,45,13.01,
    B3,Brook Mill,sell,15,11.00,

| Column | What it holds |
|-|-|
| `id` | A name that no other order has |
| `member` | Whose order it is. If the cell is blank, or the column left out, that's the id |
| `side` | `buy` or `sell` |
| `quantity` | Whole lots, at least 1 |
| `limit` | The most that a buyer pays for a lot, or the least that a seller takes: 0 or more, in whole cents |
| `minimum` | The smallest acceptable fill, up to the quantity. The cell may be blank, or the column left out |

**2. Clear the auction,** giving it last week's price. The report lists each side with the best
limit first, and then the orders that were removed. It shows everybody's limits, so keep it to
yourself.

    $ out/auction examples/members.csv --last-price 11.80
    Traded 80 lots at 11.80.

    Buyer  Limit  Quantity  Minimum  Filled
    A1     13.00        40        -      40
    Eddy   12.00        30        -      24
    F1     12.00        20       10      16
    B2     10.49        25        -       0

    Seller  Limit  Quantity  Minimum  Filled
    B1      10.50        35        -      35
    B3      11.00        15        -      15
    D1      11.50        30       10      30
    A3      13.01        45        -       0

    Removed  Side  Limit  Quantity  Minimum  Offered  At price
    A2       buy   12.00        60       50       22     11.80

Order A2 wanted at least 50 lots, but its share would have been 22, so it was removed.

**3. Print the deliveries** as CSV for the accounts.

    $ out/auction examples/members.csv --last-price 11.80 --deliveries
    seller,buyer,lots,price,amount
    Brook Mill,Ashby,40,11.80,472.00
    Dunn,Eddy,24,11.80,283.20
    Brook Mill,"Firth, Ltd",10,11.80,118.00
    Dunn,"Firth, Ltd",6,11.80,70.80

**4. Send each member its statement,** which has only its own orders and deliveries.

    $ out/auction examples/members.csv --last-price 11.80 --statement Ashby
    Statement for Ashby
    Traded 80 lots at 11.80.

    Order  Side  Limit  Quantity  Minimum   Filled
    A1     buy   13.00        40        -       40
    A2     buy   12.00        60       50  removed
    A3     sell  13.01        45        -        0

    From        Lots  Amount
    Brook Mill    40  472.00

    Pays 472.00.

A seller's statement says `To` and `Receives`. One with no deliveries ends with `Nothing to settle.`

## How it clears
1. **Reach.** The lots within reach of an order are the whole quantities of the other side's
   remaining orders that would trade at its limit, whatever their own minimums. The order is *out of
   reach* if those are above zero and below its minimum. Such orders are removed one at a time,
   looking again after each: the largest minimum on either side first, or the latest of those that
   tie. The report gives those lots as "Offered", and the order's own limit as "At price".
2. **Price.** Of all prices in whole cents, it takes those that trade the most lots. Of those, it
   takes the ones that leave the least demand unfilled, and then the one closest to last week's
   price. With no price from last week, it takes the middle one, rounding down.
3. **Rationing.** Better limits fill first. At the limit where the lots run out, orders share them
   in proportion to quantity, rounded down. The odd lots go to the orders that lost the most by
   rounding, and to the earlier of two that lost the same.
4. **Minimums.** An order is *short* if its share is above zero and below its minimum. The short
   order with the largest minimum is removed, or the latest of those that tie, and it starts again
   at step 1. The report gives the share that it was offered, and the price at that try.

## How it settles
It adds up each member's filled lots. If some seller and some buyer have exactly the same lots left,
it pairs them, taking the largest such amount. Otherwise, it pairs the seller and the buyer with the
most left. The seller delivers the smaller of their two amounts, and this repeats until no lots are
left. Of members that tie, it takes the one with the earliest order that traded. A minimum applies
to an order's fill, so one delivery may be smaller.

## Warnings for the secretary
- **Give every run of a week the same `--last-price` and `--round-to`.** Nothing is saved, so each
  run clears the auction again, and other options can give another price.
- **Give a `--last-price` even in the first week.** Without one, a single wild limit moves the
  middle: a lone buyer at 1000.00 pays a seller at 5.00 a price of 502.50.
- **A small order can break up all-or-nothing orders.** An all-or-nothing buyer and seller of 10
  lots trade with each other. Add a bid for 1 lot at the same limit, and both are removed, so
  nothing trades.
- **A bid that gets nothing can raise the price** to a cent above its own limit. Members may then be
  able to work out that limit from the price.
- **A member's bids have to be below its own asks.** Otherwise the whole auction is refused,
  whatever their minimums.
- **Spell each member's name the same way every time.** A file with a `member` column is refused if
  two names differ only in letter case, spacing or invisible characters, as `Brook Mill` and
  `brook  mill` do. But `Brookmill` is another member, and similar letters, such as a Latin and a
  Cyrillic A, make two members as well. `--statement` takes a name exactly.
- **The deliveries are refused if a name in them begins with `=`, `+`, `-` or `@`,** since a
  spreadsheet would run it as a formula. Other names are written as given. A member with no delivery
  may have such a name, and the report and the statements accept it.

## Fine points
### Rounding the price
`--round-to STEP` rounds the price to the nearest multiple of STEP, or down if it's exactly halfway.
STEP is written like any price, and is at least 0.01. With `--last-price 11.83 --round-to 0.05`, the
week above trades at 11.85 on every page. The fills, the removals with their figures, and who
delivers to whom are the same as without a step.

**The price isn't always the nearest multiple, or a multiple at all.** It never passes the limit of
an order that trades, and never comes down to a remaining bid that was below it. If the nearest
multiple would, it goes to the one on its other side. If that would too, it isn't rounded. Here are
three such weeks, with a step of 0.25.

| Orders | Clears at | Rounds to |
|-|-|-|
| A bid of 11.74 and an ask of 11.00 trade | 11.74 | 11.50, since 11.75 is above the bid |
| A bid of 12.00 and an ask of 5.00 trade, and a bid of 8.00 gets nothing | 8.01 | 8.25, since 8.00 would leave that bid wanting |
| A bid of 11.74 and an ask of 11.72 trade | 11.73 | 11.73, since no multiple suits both |

The command still succeeds, but it adds one line on standard error:

    auction: the orders don't allow the nearest multiple of 0.25, so the price is 11.73

### Input and exit codes
With no file, the command reads standard input. It exits with 0 after its output, even if nothing
traded. It exits with 1 if it refuses the orders or the deliveries, with 2 for a bad option or a
file that can't be read, and with 3 if the output couldn't be written. Asking for the statement of a
member with no order, or for both a statement and the deliveries, counts as a bad option. NOTES.md
has the smaller rules about the file, names and the output.

### Speed
Each removal costs another pass over the orders. A million orders with 134 removals took 2 s, and
30,000 orders at one limit, nearly all of them removed, took 3 s. Settling a million orders, each
from its own member, took 2 s and 560 MB.

## The library
The library is the folder src/auction, and it does no input or output. Another Stet project adds it
with `stet add PATH/src/auction trade/auction`, and then imports `trade/auction` and
`trade/auction/orders`. From a module in src, it looks like this.

```stet
import auction
import auction/orders { Order }

test "a seller with a minimum is filled at last week's price" {
  submitted = [
    Order { id: "Ann", side: :buy, quantity: 10, limit: 9.00 },
    Order { id: "Bob", side: :sell, quantity: 15, limit: 4.00, minimum: 5 },
  ]

  outcome = auction.clear(submitted, last_price: 6.50)
  expect outcome.trade?.price == 6.50
  expect outcome.sells[0].lots == 10
  expect outcome.removals.is_empty()
}
```

To settle as well, call `Settlement.of` in the module `settlement`, which gives the `outcome` and
the `deliveries`. `Statement.of`, in `statements`, then gives a member's statement, and takes one
pass over the week. Both `clear` and `Settlement.of` take a `round_to`, which is `orders.no_step` by
default. src/readme.tests has an example of each.

## What's proved, and what's only tested
### Proved of clearing
These hold of `auction.clear` for any orders, with or without rounding. src/auction/rules.stet has
the exact terms, and takes some from reach.stet, pricing.stet, rationing.stet, sharing.stet and
rounding.stet. The longer proofs are in src/auction/lemmas.
- The lots bought equal the lots sold.
- Nobody trades at a price worse than their limit, below their minimum or above their quantity.
- Among the orders that remain, no price trades more, and none that trades as much leaves less
  demand. Before rounding, the final tie is broken as Price says above.
- Among the orders that remain, better prices fill completely before worse ones get anything, and
  each gets exactly the share that Rationing gives it. At one limit, an order never gets less than a
  smaller one, or than a later one of the same size.
- Each removal is the one that Reach or Minimums calls for just then, and is listed with its true
  figures. No order that remains is out of reach.
- An order is only removed if, at its own limit and among the orders that were left, its side wanted
  to trade more lots than the other side did.
- Adding an order whose minimum is above the lots within its reach changes neither the price nor the
  lots that anybody trades, unless the orders are then refused. It can change which of the orders
  that don't trade are listed as removed, and their figures.
- Every order is listed exactly once, as remaining or removed. Each side is listed with the best
  limit first, and equal limits in the order that they were submitted.
- No member both buys and sells, so none trades with itself.
- Rounding moves the price to the nearest multiple that trades as much and leaves as little demand,
  or the lower of two that are as near. If there's none, the price stays. The fills and the removals
  never change.
- The outcome's `unrounded_price` is the price with no step. Its `misses_nearest_multiple` is true
  just when something traded and the price isn't the multiple nearest to that, with halfway going
  down.
- It refuses orders if and only if two have the same id, one side's lots add up to more than
  2^63 - 1, or a member has a bid at or above one of its own asks. That last reason is only given if
  there's no other. Whatever a refusal names is at fault.
- It always finishes, and never crashes while there's memory.

### Proved of settling
These hold of `Settlement.of` and `Statement.of`.
- A settlement has the outcome that `clear` gives, and is refused just when `clear` refuses. It
  always finishes, and never crashes while there's memory and fewer than 2^48 members.
- Each member's deliveries add up to exactly the lots that its orders traded. No member delivers to
  itself, or both makes and takes deliveries.
- Rounding doesn't change who delivers how many lots to whom, or in what order. Every delivery has
  the outcome's price.
- A delivery's amount is exactly its lots times the auction's price. A statement's amount is the
  price times the lots that the member's orders bought or sold, and buyers pay in all exactly what
  sellers receive.
- A member has a statement if and only if it has an order. The statement has the price, the total
  traded, the member's own deliveries, and its own orders, earliest first, each with its fill or
  marked as removed.
- A statement gives away nothing else: two weeks that agree on those things, with the deliveries in
  the same order, give the same statement.

### What the proofs leave out
- They take a member to be an exact name, so two spellings are two members. Refusing names that look
  alike is the command's job.
- They don't say that the removals leave the most that could trade, which isn't always so.
- They start at the list of orders, end at the values that the library returns, and rely on the
  claims of Stet's standard library.
- An `Order`'s own rules, such as a minimum that's no more than its quantity, are checked at run
  time wherever the compiler can't prove them.

### Only tested
In the library, who is paired with whom, and in what order, is compared with a slow model on drawn
weeks. It's also only tested that members change nothing else in the outcome, that an order with no
member belongs to its id, which two orders a refusal picks, and how an amount is written out.

Nothing about the command is proved. These are tested on drawn files and weeks:
- Each row of the CSV reaches the library as written and in its place, and two stray quotes can't
  lose an order.
- Names that look alike are refused. That's tried with every invisible character, every kind of
  space and every letter that has a case.
- The report and the statements show what the library returns and nothing else, cell by cell, and a
  long id doesn't swell the other rows.
- The deliveries read back as they were given, and are refused just when a name is a formula.
- Each page comes with the warning just when the price isn't the nearest multiple.

Examples cover the alignment of the pages, the rounded price on each, bad rows, the wording of
refusals and the exit codes. As a check on the claims themselves, `clear` and its rounding are
compared with a slow model. The scripts in test/ run the built command on up to a million orders and
with streams that can't be written, and call the library from a new project.
