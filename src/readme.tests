import auction
import auction/orders { Order }

test "a seller with a minimum is filled at last week's price" {
  submitted = [
    Order { id: "Ann", side: :buy, quantity: 10, limit: 9.00 },
    Order { id: "Bob", side: :sell, quantity: 15, limit: 4.00, minimum: 5 },
  ]

  outcome = auction.clear(submitted, last_price: 6.50)
  expect outcome.trade?.price == 6.50
  expect outcome.sells[0].lots == 10
  expect outcome.removals.is_empty()
}
