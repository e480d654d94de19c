// The secretary's report. statement_page.tests has the members' statements.
import auction
import random
import auction/draws { Auction }
import auction/orders { Price }
import server/scenarios { CommandResult, run_command }
import ./headers
import ./main { page_for, with_tool }
import ./order_file
import ./page_model { expected_report, unaligned }
import ./spreadsheets { two_places }

fn report_on(rows: [Str], last_price: Price?) -> Text {
  orders = order_file.parse("{headers.with_minimum}{rows.join("\n")}\n")
  render(auction.clear(orders, last_price))
}

// Runs the command on a drawn auction, and returns the outcome that its report has to show.
fn check_drawn_auction(seed: Int, most_orders: Int) -> Outcome {
  var rng = random.new(seed)
  Auction { orders: drawn, last_price } = draws.auction(edit rng, most_orders)
  orders = spreadsheets.with_awkward_ids(edit rng, drawn)
  option = if last_price is some(price) { "--last-price {two_places(price)}" } else { "" }

  run = run_command(option, input: spreadsheets.write(edit rng, orders))
  outcome = auction.clear(orders, last_price)
  expect run.exit_code == 0 and run.stderr == ""
  expect unaligned(run.stdout) == expected_report(outcome)
  outcome
}

test "the report shows every fill and removal" with scenarios {
  expected = """
    Traded 80 lots at 11.80.

    Buyer          Limit  Quantity  Minimum  Filled
    Ashby Joinery  13.00        40        -      40
    Eddy Boats     12.00        30        -      24
    Firth Crates   12.00        20       10      16
    Gale Sheds     11.00        25        -       0

    Seller        Limit  Quantity  Minimum  Filled
    Brook Mill    10.50        50        -      50
    Dunn Timber   11.50        30       10      30
    Holt Pallets  12.50        45        -       0

    Removed      Side  Limit  Quantity  Minimum  Offered  At price
    Cole & Sons  buy   12.00        60       50       22     11.80

    """
  with_tool(() => {
    expect run_command("week.csv --last-price 11.80") == CommandResult { stdout: expected }
    expect run_command("week.csv").stdout.starts_with("Traded 80 lots at 11.75.\n")
  })
}

test "the report doesn't show members" with scenarios {
  expected = """
    Traded 80 lots at 11.80.

    Buyer  Limit  Quantity  Minimum  Filled
    A1     13.00        40        -      40
    Eddy   12.00        30        -      24
    F1     12.00        20       10      16
    B2     10.49        25        -       0

    Seller  Limit  Quantity  Minimum  Filled
    B1      10.50        35        -      35
    B3      11.00        15        -      15
    D1      11.50        30       10      30
    A3      13.01        45        -       0

    Removed  Side  Limit  Quantity  Minimum  Offered  At price
    A2       buy   12.00        60       50       22     11.80

    """
  with_tool(() => {
    expect run_command("members.csv --last-price 11.80") == CommandResult { stdout: expected }
  })
}

test "a week with no trade isn't an error" with scenarios {
  with_tool(() => {
    expect run_command("", input: headers.plain) == CommandResult { stdout: "Nothing traded.\n" }
  })
}

test "a short order is listed with its share, and the price that was tried" {
  rows = ["Ten,buy,10,4.00,10", "Six,buy,6,4.00,6", "Mill,sell,10,3.00,"]
  expected = """
    Traded 6 lots at 3.50.

    Buyer  Limit  Quantity  Minimum  Filled
    Six     4.00         6        6       6

    Seller  Limit  Quantity  Minimum  Filled
    Mill     3.00        10        -       6

    Removed  Side  Limit  Quantity  Minimum  Offered  At price
    Ten      buy    4.00        10       10        6      3.50

    """
  expect report_on(rows, last_price: none) == expected
}

test "a bid that's out of reach doesn't set the price" {
  rows = ["Mill,sell,10,5.00,", "Ann,buy,10,12.00,", "Big,buy,5000,11.99,5000"]
  expected = """
    Traded 10 lots at 6.00.

    Buyer  Limit  Quantity  Minimum  Filled
    Ann    12.00        10        -      10

    Seller  Limit  Quantity  Minimum  Filled
    Mill     5.00        10        -      10

    Removed  Side  Limit  Quantity  Minimum  Offered  At price
    Big      buy   11.99      5000     5000       10     11.99

    """
  expect report_on(rows, last_price: 6.00) == expected
}

test "an offer that's out of reach doesn't set the price" {
  rows = ["Mill,sell,10,5.00,", "Ann,buy,10,12.00,", "Heap,sell,5000,4.00,5000"]
  expected = """
    Traded 10 lots at 6.00.

    Buyer  Limit  Quantity  Minimum  Filled
    Ann    12.00        10        -      10

    Seller  Limit  Quantity  Minimum  Filled
    Mill     5.00        10        -      10

    Removed  Side  Limit  Quantity  Minimum  Offered  At price
    Heap     sell   4.00      5000     5000       10      4.00

    """
  expect report_on(rows, last_price: 6.00) == expected
}

test "an order with exactly its minimum within reach stays, and so does one with nothing" {
  rows = [
    "Mill,sell,10,5.00,", "Ann,buy,10,12.00,", "Exact,buy,40,8.00,10", "Over,buy,40,9.00,11",
    "Low,buy,50,4.99,50",
  ]
  expected = """
    Traded 10 lots at 8.01.

    Buyer  Limit  Quantity  Minimum  Filled
    Ann    12.00        10        -      10
    Exact   8.00        40       10       0
    Low     4.99        50       50       0

    Seller  Limit  Quantity  Minimum  Filled
    Mill     5.00        10        -      10

    Removed  Side  Limit  Quantity  Minimum  Offered  At price
    Over     buy    9.00        40       11       10      9.00

    """
  expect report_on(rows, last_price: 6.00) == expected
}

test "removing one order can put another out of reach" {
  rows = [
    "Mill,sell,10,5.00,", "Ann,buy,10,12.00,", "Yard,sell,100,7.00,100", "Big,buy,5000,11.99,5000",
    "Mid,buy,50,11.00,50",
  ]
  expected = """
    Traded 10 lots at 6.00.

    Buyer  Limit  Quantity  Minimum  Filled
    Ann    12.00        10        -      10

    Seller  Limit  Quantity  Minimum  Filled
    Mill     5.00        10        -      10

    Removed  Side  Limit  Quantity  Minimum  Offered  At price
    Big      buy   11.99      5000     5000      110     11.99
    Yard     sell   7.00       100      100       60      7.00
    Mid      buy   11.00        50       50       10     11.00

    """
  expect report_on(rows, last_price: 6.00) == expected
}

test "removing a short order can put another out of reach" {
  rows = [
    "Mill,sell,10,5.00,", "Ann,buy,10,12.00,", "Big,buy,100,11.99,100", "Yard,sell,105,10.00,105",
  ]
  expected = """
    Traded 10 lots at 11.00.

    Buyer  Limit  Quantity  Minimum  Filled
    Ann    12.00        10        -      10

    Seller  Limit  Quantity  Minimum  Filled
    Mill     5.00        10        -      10

    Removed  Side  Limit  Quantity  Minimum  Offered  At price
    Yard     sell  10.00       105      105      100     11.00
    Big      buy   11.99       100      100       10     11.99

    """
  expect report_on(rows, last_price: 11.00) == expected
}

test "orders that are out of reach go by the largest minimum on either side, then the latest" {
  rows = [
    "Early,buy,30,7.00,30", "Heap,sell,30,11.00,30", "Late,buy,30,8.00,30", "Less,buy,90,9.00,20",
    "Mill,sell,10,5.00,", "Ann,buy,10,12.00,",
  ]
  expected = """
    Traded 10 lots at 8.50.

    Buyer  Limit  Quantity  Minimum  Filled
    Ann    12.00        10        -      10

    Seller  Limit  Quantity  Minimum  Filled
    Mill     5.00        10        -      10

    Removed  Side  Limit  Quantity  Minimum  Offered  At price
    Late     buy    8.00        30       30       10      8.00
    Heap     sell  11.00        30       30       10     11.00
    Early    buy    7.00        30       30       10      7.00
    Less     buy    9.00        90       20       10      9.00

    """
  expect report_on(rows, last_price: none) == expected
}

test "removing an order that's out of reach can leave nothing to trade" {
  rows = ["Mill,sell,10,5.00,10", "Big,buy,20,9.00,15"]
  expected = """
    Nothing traded.

    Seller  Limit  Quantity  Minimum  Filled
    Mill     5.00        10       10       0

    Removed  Side  Limit  Quantity  Minimum  Offered  At price
    Big      buy    9.00        20       15       10      9.00

    """
  expect report_on(rows, last_price: 6.00) == expected
}

test "the report has the library's fills and removals, and nothing else" (seed: Int)
    with scenarios {
  with_tool(() => { _ = check_drawn_auction(seed, most_orders: 60) })
}

test "the report is right in auctions of every kind" with scenarios {
  set_time_limit(120s)
  with_tool(() => {
    outcomes = List.filled_by(200, seed => check_drawn_auction(seed, most_orders: 8))
      + List.filled_by(200, seed => check_drawn_auction(seed, most_orders: 150))

    // Each of these is a way for a report to go wrong, so the draws have to reach it.
    expect outcomes.any(outcome => outcome.trade is none and outcome.removals.size > 1)
    expect outcomes.any(outcome => outcome.buys.is_empty() and not outcome.sells.is_empty())
    expect outcomes.any(outcome => outcome.sells.is_empty() and not outcome.buys.is_empty())
    expect outcomes.any(outcome => outcome.trade?.volume == 1)
    expect outcomes.any(outcome => outcome.buys.size > 100)
    expect outcomes.any(outcome => outcome.sells.size > 100)
    expect outcomes.any(outcome => outcome.removals.size > 40)
    expect outcomes.any(outcome => Set.of(outcome.removals.map(each => each.order.side)).size > 1)
    expect outcomes.any(outcome => Set.of(outcome.removals.map(each => each.price)).size > 1)
  })
}

test "an id can't add a line to the report" with scenarios {
  with_tool(() => {
    line_break = each("\u{b}", "\u{c}", "\u{85}", "\u{2028}", "\u{2029}")
    lines = run_command("", input: "{headers.plain}\"a{line_break}b\",buy,1,2\n").stdout
    expect lines.lines().size == 4 and lines.contains("a\u{fffd}b")
  })
}

test "one long id doesn't pad every other row" {
  rows = List.filled_by(1000, at => "b{at},buy,1,1\n").join("")
  id = each("x", "\u{1}").repeat(10_000)
  expect page_for("{headers.plain}x{id},buy,1,1\n{rows}").size < 100_000
}

test "with ids of any length, the report is complete and in proportion to the orders" (seed: Int) {
  var rng = random.new(seed)
  orders = draws.auction(edit rng, most_orders: 40).orders.map(order => {
    extra = rng.below(if rng.chance(0.1) { 3000 } else { 100 })
    Order { ..order, id: order.id + draws.one_of(edit rng, ["x", "木"]).repeat(extra) }
  })

  outcome = auction.clear(orders, none)
  printed = render(outcome)
  expect unaligned(printed) == expected_report(outcome)

  // Apart from its id, the widest row has five numbers of 20 characters, a side and some padding.
  expect printed.size <= orders.sum(order => order.id.size) + 200 * printed.lines().size
}
