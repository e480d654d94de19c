# One price clearing auction

A library that finds the single price at which sealed buy and sell orders trade the most, and a
small command that drives it.

## The command
`stet release -o out/auction` builds it. Then:

    $ out/auction examples/week.csv --last-price 11.80
    Traded 80 lots at 11.80.

    Buyer          Limit  Quantity  Minimum  Filled
    Ashby Joinery  13.00        40        -      40
    Eddy Boats     12.00        30        -      24
    Firth Crates   12.00        20       10      16
    Gale Sheds     11.00        25        -       0

    Seller        Limit  Quantity  Minimum  Filled
    Brook Mill    10.50        50        -      50
    Dunn Timber   11.50        30       10      30
    Holt Pallets  12.50        45        -       0

    Removed      Side  Limit  Quantity  Minimum  Offered  At price
    Cole & Sons  buy   12.00        60       50       22     11.80

It reads CSV from the file, or from standard input if there's none. **List the orders as they were
submitted, earliest first,** since a row's position is its time.

| Column | What it holds |
|-|-|
| `id` | A name that no other order has |
| `side` | `buy` or `sell` |
| `quantity` | Whole lots, at least 1 |
| `limit` | The most that a buyer pays for a lot, or the least that a seller takes: 0 or more, in whole cents |
| `minimum` | The smallest acceptable fill, up to the quantity. The cell may be blank, or the column left out |

It exits with 0 after a report, even if nothing traded, with 1 for a mistake in the orders, with 2
for a bad option or a file that can't be read, and with 3 if the report couldn't be written.

## The library
It's the folder src/auction, which does no input or output. From a module in src:

```stet
import ./auction/auction
import ./auction/orders { Order }

test "a seller with a minimum is filled at last week's price" {
  submitted = [
    Order { id: "Ann", side: :buy, quantity: 10, limit: 9.00 },
    Order { id: "Bob", side: :sell, quantity: 15, limit: 4.00, minimum: 5 },
  ]

  outcome = auction.clear(submitted, last_price: 6.50)
  expect outcome.trade?.price == 6.50
  expect outcome.sells[0].lots == 10
  expect outcome.removals.is_empty()
}
```

## How it clears
1. **Price.** Of all prices in whole cents, it takes those that trade the most lots. Of those, it
   takes the ones that leave the least demand unfilled, and then the one closest to last week's
   price. With no price from last week, it takes the middle one, rounding down.
2. **Rationing.** Better limits fill first. At the limit where the lots run out, orders share them
   in proportion to quantity, rounded down. The odd lots go to the orders that lost the most by
   rounding, and to the earlier of two that lost the same.
3. **Minimums.** An order is short if its share is above zero and below its minimum. The short order
   with the largest minimum is removed, or the latest of those that tie, and it starts again at
   step 1. The report gives the share that it was offered, and the price at that try.

Each removal costs another pass over the orders. A million orders with 134 removals took 2.5 s, and
30,000 orders at one limit, all of them removed, took 21 s.

## What's proved, and what's tested
These are proved of `auction.clear`, for any orders. src/auction/rules.stet has the exact terms.
- The lots bought equal the lots sold.
- Nobody trades at a price worse than their limit, below their minimum or above their quantity.
- Among the orders that remain, better prices fill completely before worse ones get anything.
- Among the orders that remain, no price trades more. None that trades as much leaves less demand,
  and none that ties on both is closer to last week's price.
- Every order is listed exactly once, as remaining or removed. A removal records a share above zero
  and below the order's minimum, so an order without a minimum is never removed.
- It always finishes, and never crashes while there's memory. It refuses orders only if two have the
  same id, or if one side's lots add up to more than 2^63 - 1.

These are only tested, by examples and against a slow model: the shares by size and time at one
limit, which order is removed at each try and what it was offered, and the middle price. Reading the
CSV, printing the report and the exit codes are only tested by examples.
