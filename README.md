# One price clearing auction

A library that finds the single price at which sealed buy and sell orders trade the most, and
settles the week between the members. A small command drives it.

## The command
`stet release -o out/auction` builds it. Then:

    $ out/auction examples/week.csv --last-price 11.80
    Traded 80 lots at 11.80.

    Buyer          Limit  Quantity  Minimum  Filled
    Ashby Joinery  13.00        40        -      40
    Eddy Boats     12.00        30        -      24
    Firth Crates   12.00        20       10      16
    Gale Sheds     11.00        25        -       0

    Seller        Limit  Quantity  Minimum  Filled
    Brook Mill    10.50        50        -      50
    Dunn Timber   11.50        30       10      30
    Holt Pallets  12.50        45        -       0

    Removed      Side  Limit  Quantity  Minimum  Offered  At price
    Cole & Sons  buy   12.00        60       50       22     11.80

It reads CSV from the file, or from standard input if there's none. **List the orders as they were
submitted, earliest first,** since a row's position is its time. Each order takes one line.

| Column | What it holds |
|-|-|
| `id` | A name that no other order has |
| `member` | Whose order it is. If the cell is blank, or the column left out, that's the id |
| `side` | `buy` or `sell` |
| `quantity` | Whole lots, at least 1 |
| `limit` | The most that a buyer pays for a lot, or the least that a seller takes: 0 or more, in whole cents |
| `minimum` | The smallest acceptable fill, up to the quantity. The cell may be blank, or the column left out |

**Spell each member's name the same way every time.** A file with a `member` column is refused if
two names differ only in invisible characters, in letter case, or in the kind or number of spaces
between words. So `Brook Mill` can't be in a file with `brook  mill`, though `Brookmill` is another
member. Similar letters, such as a Latin and a Cyrillic A, aren't caught, and make two members.
`--statement` and the library take a name exactly.

It exits with 0 after its output, even if nothing traded, with 1 for a mistake in the orders, with 2
for a bad option or a file that can't be read, and with 3 if the output couldn't be written.

## A week, from the orders to the statements
A member may have many orders, on both sides. But if it has a bid at or above one of its own asks,
the auction is refused, whatever their minimums.

    $ cat examples/members.csv
    id,member,side,quantity,limit,minimum
    A1,Ashby,buy,40,13.00,
    B1,Brook Mill,sell,35,10.50,
    A2,Ashby,buy,60,12.00,50
    D1,Dunn,sell,30,11.50,10
    Eddy,,buy,30,12.00,
    F1,"Firth, Ltd",buy,20,12.00,10
    B2,Brook Mill,buy,25,10.49,
    A3,Ashby,sell,45,13.01,
    B3,Brook Mill,sell,15,11.00,

The report is for the secretary alone, since it shows everybody's limits.

    $ out/auction examples/members.csv --last-price 11.80
    Traded 80 lots at 11.80.

    Buyer  Limit  Quantity  Minimum  Filled
    A1     13.00        40        -      40
    Eddy   12.00        30        -      24
    F1     12.00        20       10      16
    B2     10.49        25        -       0

    Seller  Limit  Quantity  Minimum  Filled
    B1      10.50        35        -      35
    B3      11.00        15        -      15
    D1      11.50        30       10      30
    A3      13.01        45        -       0

    Removed  Side  Limit  Quantity  Minimum  Offered  At price
    A2       buy   12.00        60       50       22     11.80

The deliveries are CSV for the accounts. Names are written as given. If one of them begins with
`=`, `+`, `-` or `@`, a spreadsheet would run it as a formula, so the command names it, prints no
deliveries and exits with 1. A member with no delivery may have such a name, and the report and the
statements accept it.

    $ out/auction examples/members.csv --last-price 11.80 --deliveries
    seller,buyer,lots,price,amount
    Brook Mill,Ashby,40,11.80,472.00
    Dunn,Eddy,24,11.80,283.20
    Brook Mill,"Firth, Ltd",10,11.80,118.00
    Dunn,"Firth, Ltd",6,11.80,70.80

Each member can be sent its statement. Give every run the same `--last-price` and `--round-to`,
since each clears the auction again.

    $ out/auction examples/members.csv --last-price 11.80 --statement Ashby
    Statement for Ashby
    Traded 80 lots at 11.80.

    Order  Side  Limit  Quantity  Minimum   Filled
    A1     buy   13.00        40        -       40
    A2     buy   12.00        60       50  removed
    A3     sell  13.01        45        -        0

    From        Lots  Amount
    Brook Mill    40  472.00

    Pays 472.00.

A seller's has `To` and `Receives`, and one with no deliveries ends with `Nothing to settle.` A
member with no order in the file, or both options together, counts as a bad option.

## Rounding the price
`--round-to STEP` rounds the price to the nearest multiple of STEP, or down if it's exactly halfway.
STEP is written like any price, and is at least 0.01. This week clears at 11.83:

    $ out/auction examples/members.csv --last-price 11.83 --round-to 0.05 --deliveries
    seller,buyer,lots,price,amount
    Brook Mill,Ashby,40,11.85,474.00
    Dunn,Eddy,24,11.85,284.40
    Brook Mill,"Firth, Ltd",10,11.85,118.50
    Dunn,"Firth, Ltd",6,11.85,71.10

The report and the statements give 11.85 too. The fills, the removals with their "Offered" and "At
price", and who delivers to whom are the same as without the option.

**The price isn't always the nearest multiple, or a multiple at all.** It never passes the limit of
an order that trades, and never comes down to a remaining bid that was below it. If the nearest
multiple would, it goes to the one on its other side. If that would too, it isn't rounded. With a
step of 0.25:

| Orders | Clears at | Rounds to |
|-|-|-|
| A bid of 11.74 and an ask of 11.00 trade | 11.74 | 11.50, since 11.75 is above the bid |
| A bid of 12.00 and an ask of 5.00 trade, and a bid of 8.00 gets nothing | 8.01 | 8.25, since 8.00 would leave that bid wanting |
| A bid of 11.74 and an ask of 11.72 trade | 11.73 | 11.73, since no multiple suits both |

In each of these cases, the report, the deliveries or the statement is printed as usual, and the
command exits with 0. But it adds one line on standard error:

    auction: the orders don't allow the nearest multiple of 0.25, so the price is 11.73

## The library
It's the folder src/auction, which does no input or output. Another Stet project adds it with
`stet add PATH/src/auction trade/auction`, and imports `trade/auction` and `trade/auction/orders`.
From a module in src:

```stet
import auction
import auction/orders { Order }

test "a seller with a minimum is filled at last week's price" {
  submitted = [
    Order { id: "Ann", side: :buy, quantity: 10, limit: 9.00 },
    Order { id: "Bob", side: :sell, quantity: 15, limit: 4.00, minimum: 5 },
  ]

  outcome = auction.clear(submitted, last_price: 6.50)
  expect outcome.trade?.price == 6.50
  expect outcome.sells[0].lots == 10
  expect outcome.removals.is_empty()
}
```

To settle as well, use the modules `settlement` and `statements`. A `Settlement` has the `outcome`
that `clear` gives, and the `deliveries`. Each statement takes one pass over the week.

```stet
import auction/settlement { Settlement }
import auction/statements { Statement }

test "a member with two orders gets one delivery" {
  submitted = [
    Order { id: "A1", side: :buy, quantity: 4, limit: 9.00 }.for_member("Ann"),
    Order { id: "A2", side: :buy, quantity: 6, limit: 8.00 }.for_member("Ann"),
    Order { id: "Bob", side: :sell, quantity: 15, limit: 4.00 },
  ]

  settled = Settlement.of(submitted, last_price: 6.50)
  expect settled.deliveries.size == 1 and settled.deliveries[0].lots == 10
  expect Statement.of(settled, "Ann")?.balance is some(:pays(amount)) and "{amount}" == "65.00"
}
```

`clear` and `Settlement.of` both take `round_to`, which is an `orders.Step`. The outcome also has
the `unrounded_price`, and `misses_nearest_multiple(step)` says whether the orders ruled out the
nearest.

```stet
test "the price is rounded to a step" {
  submitted = [
    Order { id: "Ann", side: :buy, quantity: 10, limit: 12.00 },
    Order { id: "Mill", side: :sell, quantity: 10, limit: 11.47 },
  ]

  expect auction.clear(submitted, last_price: none).trade?.price == 11.73
  expect auction.clear(submitted, last_price: none, round_to: 0.05).trade?.price == 11.75
}
```

## How it clears
1. **Reach.** The lots within reach of an order are the whole quantities of the other side's
   remaining orders that would trade at its limit, whatever their own minimums. It's out of reach if
   those are above zero and below its minimum. Such orders are removed one at a time, looking again
   after each: the largest minimum on either side first, or the latest of those that tie. The report
   gives the lots that were within reach as "Offered", and the order's own limit as "At price". An
   order with nothing within reach stays, unfilled.
2. **Price.** Of all prices in whole cents, it takes those that trade the most lots. Of those, it
   takes the ones that leave the least demand unfilled, and then the one closest to last week's
   price. With no price from last week, it takes the middle one, rounding down.
3. **Rationing.** Better limits fill first. At the limit where the lots run out, orders share them
   in proportion to quantity, rounded down. The odd lots go to the orders that lost the most by
   rounding, and to the earlier of two that lost the same.
4. **Minimums.** An order is short if its share is above zero and below its minimum. The short order
   with the largest minimum is removed, or the latest of those that tie, and it starts again at
   step 1. The report gives the share that it was offered, and the price at that try.
5. **Rounding.** Given a step, it moves the final price to the nearest multiple that trades as many
   lots and leaves as little demand, or the lower of two that are as near. If there's no such
   multiple, the price stays.

Each removal costs another pass over the orders. A million orders with 134 removals took 5 s, and
30,000 orders at one limit, all of them removed, took 7 s. Removing 30,000 that were out of reach
took 2 s.

**A small order can break up all-or-nothing orders.** An all-or-nothing buyer and seller of 10 lots
trade with each other. Add a bid for 1 lot at the same limit, and both are removed, so nothing
trades.

**Give a reference price in the first week,** as `--last-price` or `last_price`. Without one, a
single wild limit moves the middle: a lone buyer at 1000.00 pays a seller at 5.00 a price of 502.50.

## How it settles
It adds up each member's filled lots. Then, until none are left:
1. If some seller and some buyer have exactly the same lots left, it pairs them. Of several such
   amounts, it takes the largest.
2. Otherwise, it pairs the seller with the most left and the buyer with the most left.

The seller delivers the smaller of their two amounts. Of members that tie, it takes the one with the
earliest order that traded. A minimum applies to an order's fill, so one delivery may be smaller.
Settling a million orders, each from its own member, took 5 s and 650 MB.

## What's proved, and what's tested
These are proved of `auction.clear`, for any orders, with or without rounding. Names such as
Rationing refer to "How it clears". src/auction/rules.stet has the exact terms, with an order's
reach in reach.stet, the best price and its rounding in pricing.stet, and an order's share in
rationing.stet and sharing.stet.
- The lots bought equal the lots sold.
- Nobody trades at a price worse than their limit, below their minimum or above their quantity.
- Among the orders that remain, better prices fill completely before worse ones get anything.
- Among the orders that remain, no price trades more, and none that trades as much leaves less
  demand.
- Before rounding, the price is the closest to last week's of those that tie on both. With no price
  from last week, it's the middle of them, rounded down.
- Rounding moves that price to the nearest multiple that trades as much and leaves as little demand,
  or the lower of two that are as near. If there's none, the price stays. The fills and the removals
  never change.
- The outcome's `unrounded_price` is the price with no step. `misses_nearest_multiple` is true just
  when something traded and the price isn't the multiple nearest to that, with halfway going down.
- Each order that remains gets exactly the share that Rationing gives it, down to the odd lots. At
  one limit, an order never gets less than a smaller one, or than a later one of the same size.
- No order that remains is out of reach.
- No member both buys and sells, so none trades with itself.
- Adding an order whose minimum is above the lots within its reach, anywhere in the list, changes
  neither the price nor the lots that anybody trades, so long as the orders aren't then refused. It
  can change which of the orders that don't trade are listed as removed, and their figures.
- While any order is out of reach, the next to be removed is the one that Reach calls for. It's
  listed with its own limit, and the lots that were within its reach just then.
- Any other order is removed only because its share was above zero and below its minimum. Of the
  orders that were short just then, on either side, it had the largest minimum, or was the latest of
  those that tie. It's listed with the price and the share that the rules gave at that point.
- An order is only removed if, at its own limit and among the orders that were left, its side wanted
  to trade more lots than the other side did.
- Every order is listed exactly once, as remaining or removed. Each side is listed with the best
  limit first, and equal limits in the order that they were submitted.
- It always finishes, and never crashes while there's memory.
- It refuses orders if and only if two have the same id, one side's lots add up to more than
  2^63 - 1, or a member has a bid at or above one of its own asks. That last reason is only given if
  there's no other. Whatever a refusal names is at fault.

These are proved of `Settlement.of` and `Statement.of`, in settlement.stet and statements.stet.
- A settlement has the outcome that `clear` gives, and is refused just when `clear` refuses. It
  always finishes, and never crashes while there's memory and fewer than 2^48 members.
- Each member's deliveries add up to exactly the lots that its orders traded. No member delivers to
  itself, or both makes and takes deliveries.
- Rounding doesn't change who delivers how many lots to whom, or in what order. Every delivery has
  the outcome's price.
- A delivery's amount is exactly its lots times the auction's price. A statement's amount is the
  price times the lots that the member's orders bought or sold, and buyers pay in all exactly what
  sellers receive.
- A member has a statement if and only if it has an order. The statement has the price, the total
  traded, the member's own deliveries, and its own orders, earliest first, each with its fill or
  marked as removed.
- A statement gives away nothing else: two weeks that agree on those things, with the deliveries in
  the same order, give the same statement.

What the proofs leave out:
- They take a member to be an exact name. Two spellings of a name are two members, which can trade
  with each other and get separate statements. The command refuses the spellings that "The command"
  lists, which is only tested.
- They don't say that the removals leave the most that could trade, which isn't always so.
- They start at the list of orders, end at the values that the library returns, and rely on the
  claims of Stet's standard library.
- An `Order`'s own rules, such as a minimum that's no more than its quantity, are checked at run
  time wherever the compiler can't prove them.

These parts of the library are only tested:
- Who is paired with whom, and in what order: against a slow model, on 3,000 drawn lists of amounts
  and 2,000 drawn weeks of up to 80 orders.
- Members change nothing else in the outcome: on drawn weeks of up to 60 orders.
- An amount is written out correctly: on drawn amounts, and the largest.
- An order with no member belongs to its id, and which two orders a refusal picks: by examples.

Nothing about the command is proved. These are only tested:
- Each row of the CSV reaches the library as written and in its place: on drawn files of up to 250
  orders, with shuffled columns, quotes, spaces and blank rows.
- The report has the library's price, fills and removals, and nothing else: cell by cell, by running
  the command on drawn auctions of up to 150 orders. Its alignment is checked on one example.
- A statement's page has its member's orders and deliveries, and nothing else: cell by cell, on
  drawn weeks of up to 25 orders.
- The deliveries' CSV reads back as it was given, and is refused just when a name in it is a
  formula: on drawn deliveries, and by running the command on 300 drawn weeks.
- Two stray quotes can't lose an order: at every pair of cell edges, in drawn files of up to 4, with
  any one line ending in a lone CR or another mix of CR and LF.
- Ids and members' names that look alike, as NOTES.md defines it, are refused: on drawn names, and
  with every invisible character, every kind of space and every letter that has a case.
- A long id doesn't swell the rest of the report: on drawn ids.
- `--round-to` reaches the report, the deliveries and the statements alike: by examples.
- Each of those warns just when the price isn't the nearest multiple: on 400 drawn weeks. A run that
  fails doesn't warn: by examples.
- Bad rows, the wording of refusals, and the exit codes: by examples.

As a check on the claims themselves, `clear` is compared with a slow model, on drawn auctions of up
to 250 orders, with quantities and limits up to the largest allowed. Rounding is compared on 10,000
small auctions. test/report.sh runs the built command on 100,000 orders, and adds up its report.
test/rounding.sh rounds the price of as many, and test/failed_writes.sh gives it full streams.
test/reach.sh runs it on 10,000 that are out of reach. test/settle.sh
settles a million orders, and adds up each member's deliveries. test/library.sh adds the library to
a new project, and calls it from there.
