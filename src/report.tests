// Whole reports for auctions in which an order is out of reach.
import auction
import auction/orders { Price }
import ./headers
import ./order_file

fn report_on(rows: [Str], last_price: Price?) -> Text {
  orders = order_file.parse("{headers.with_minimum}{rows.join("\n")}\n")
  render(auction.clear(orders, last_price))
}

test "a bid that's out of reach doesn't set the price" {
  rows = ["Mill,sell,10,5.00,", "Ann,buy,10,12.00,", "Big,buy,5000,11.99,5000"]
  expected = """
    Traded 10 lots at 6.00.

    Buyer  Limit  Quantity  Minimum  Filled
    Ann    12.00        10        -      10

    Seller  Limit  Quantity  Minimum  Filled
    Mill     5.00        10        -      10

    Removed  Side  Limit  Quantity  Minimum  Offered  At price
    Big      buy   11.99      5000     5000       10     11.99

    """
  expect report_on(rows, last_price: 6.00) == expected
}

test "an offer that's out of reach doesn't set the price" {
  rows = ["Mill,sell,10,5.00,", "Ann,buy,10,12.00,", "Heap,sell,5000,4.00,5000"]
  expected = """
    Traded 10 lots at 6.00.

    Buyer  Limit  Quantity  Minimum  Filled
    Ann    12.00        10        -      10

    Seller  Limit  Quantity  Minimum  Filled
    Mill     5.00        10        -      10

    Removed  Side  Limit  Quantity  Minimum  Offered  At price
    Heap     sell   4.00      5000     5000       10      4.00

    """
  expect report_on(rows, last_price: 6.00) == expected
}

test "an order with exactly its minimum within reach stays, and so does one with nothing" {
  rows = [
    "Mill,sell,10,5.00,", "Ann,buy,10,12.00,", "Exact,buy,40,8.00,10", "Over,buy,40,9.00,11",
    "Low,buy,50,4.99,50",
  ]
  expected = """
    Traded 10 lots at 8.01.

    Buyer  Limit  Quantity  Minimum  Filled
    Ann    12.00        10        -      10
    Exact   8.00        40       10       0
    Low     4.99        50       50       0

    Seller  Limit  Quantity  Minimum  Filled
    Mill     5.00        10        -      10

    Removed  Side  Limit  Quantity  Minimum  Offered  At price
    Over     buy    9.00        40       11       10      9.00

    """
  expect report_on(rows, last_price: 6.00) == expected
}

test "removing one order can put another out of reach" {
  rows = [
    "Mill,sell,10,5.00,", "Ann,buy,10,12.00,", "Yard,sell,100,7.00,100", "Big,buy,5000,11.99,5000",
    "Mid,buy,50,11.00,50",
  ]
  expected = """
    Traded 10 lots at 6.00.

    Buyer  Limit  Quantity  Minimum  Filled
    Ann    12.00        10        -      10

    Seller  Limit  Quantity  Minimum  Filled
    Mill     5.00        10        -      10

    Removed  Side  Limit  Quantity  Minimum  Offered  At price
    Big      buy   11.99      5000     5000      110     11.99
    Yard     sell   7.00       100      100       60      7.00
    Mid      buy   11.00        50       50       10     11.00

    """
  expect report_on(rows, last_price: 6.00) == expected
}

test "removing a short order can put another out of reach" {
  rows = [
    "Mill,sell,10,5.00,", "Ann,buy,10,12.00,", "Big,buy,100,11.99,100", "Yard,sell,105,10.00,105",
  ]
  expected = """
    Traded 10 lots at 11.00.

    Buyer  Limit  Quantity  Minimum  Filled
    Ann    12.00        10        -      10

    Seller  Limit  Quantity  Minimum  Filled
    Mill     5.00        10        -      10

    Removed  Side  Limit  Quantity  Minimum  Offered  At price
    Yard     sell  10.00       105      105      100     11.00
    Big      buy   11.99       100      100       10     11.99

    """
  expect report_on(rows, last_price: 11.00) == expected
}

test "orders that are out of reach go by the largest minimum on either side, then the latest" {
  rows = [
    "Early,buy,30,7.00,30", "Heap,sell,30,11.00,30", "Late,buy,30,8.00,30", "Less,buy,90,9.00,20",
    "Mill,sell,10,5.00,", "Ann,buy,10,12.00,",
  ]
  expected = """
    Traded 10 lots at 8.50.

    Buyer  Limit  Quantity  Minimum  Filled
    Ann    12.00        10        -      10

    Seller  Limit  Quantity  Minimum  Filled
    Mill     5.00        10        -      10

    Removed  Side  Limit  Quantity  Minimum  Offered  At price
    Late     buy    8.00        30       30       10      8.00
    Heap     sell  11.00        30       30       10     11.00
    Early    buy    7.00        30       30       10      7.00
    Less     buy    9.00        90       20       10      9.00

    """
  expect report_on(rows, last_price: none) == expected
}

test "removing an order that's out of reach can leave nothing to trade" {
  rows = ["Mill,sell,10,5.00,10", "Big,buy,20,9.00,15"]
  expected = """
    Nothing traded.

    Seller  Limit  Quantity  Minimum  Filled
    Mill     5.00        10       10       0

    Removed  Side  Limit  Quantity  Minimum  Offered  At price
    Big      buy    9.00        20       15       10      9.00

    """
  expect report_on(rows, last_price: 6.00) == expected
}
