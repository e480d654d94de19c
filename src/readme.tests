import auction
import auction/orders { Order }
import auction/settlement { Settlement }
import auction/statements { Statement }

test "a seller with a minimum is filled at last week's price" {
  submitted = [
    Order { id: "Ann", side: :buy, quantity: 10, limit: 9.00 },
    Order { id: "Bob", side: :sell, quantity: 15, limit: 4.00, minimum: 5 },
  ]

  outcome = auction.clear(submitted, last_price: 6.50)
  expect outcome.trade?.price == 6.50
  expect outcome.sells[0].lots == 10
  expect outcome.removals.is_empty()
}

test "a member with two orders gets one delivery" {
  submitted = [
    Order { id: "A1", side: :buy, quantity: 4, limit: 9.00 }.for_member("Ann"),
    Order { id: "A2", side: :buy, quantity: 6, limit: 8.00 }.for_member("Ann"),
    Order { id: "Bob", side: :sell, quantity: 15, limit: 4.00 },
  ]

  settled = Settlement.of(submitted, last_price: 6.50)
  expect settled.deliveries.size == 1 and settled.deliveries[0].lots == 10
  expect Statement.of(settled, "Ann")?.balance is some(:pays(amount)) and "{amount}" == "65.00"
}

test "the price is rounded to a step" {
  submitted = [
    Order { id: "Ann", side: :buy, quantity: 10, limit: 12.00 },
    Order { id: "Mill", side: :sell, quantity: 10, limit: 11.47 },
  ]

  expect auction.clear(submitted, last_price: none).trade?.price == 11.73
  expect auction.clear(submitted, last_price: none, round_to: 0.05).trade?.price == 11.75
}
