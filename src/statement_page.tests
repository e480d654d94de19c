// The page that --statement prints. auction/statements.tests has the library's part.
import random
import auction/draws { Auction }
import auction/settlement { Settlement }
import server/scenarios { CommandResult, run_command }
import ./headers
import ./main { page_for, with_tool }
import ./page_model { expected_statement, unaligned }
import ./spreadsheets

test "a buyer's statement has its own orders, and who delivers to it" with scenarios {
  expected = """
    Statement for Ashby
    Traded 80 lots at 11.80.

    Order  Side  Limit  Quantity  Minimum   Filled
    A1     buy   13.00        40        -       40
    A2     buy   12.00        60       50  removed
    A3     sell  13.01        45        -        0

    From        Lots  Amount
    Brook Mill    40  472.00

    Pays 472.00.

    """
  with_tool(() => {
    expect run_command("members.csv --last-price 11.80 --statement Ashby")
      == CommandResult { stdout: expected }
  })
}

test "a seller's statement has its own orders, and whom it delivers to" with scenarios {
  expected = """
    Statement for Brook Mill
    Traded 80 lots at 11.80.

    Order  Side  Limit  Quantity  Minimum  Filled
    B1     sell  10.50        35        -      35
    B2     buy   10.49        25        -       0
    B3     sell  11.00        15        -      15

    To          Lots  Amount
    Ashby         40  472.00
    Firth, Ltd    10  118.00

    Receives 590.00.

    """
  with_tool(() => {
    expect run_command("members.csv --last-price 11.80 --statement 'Brook Mill'")
      == CommandResult { stdout: expected }
  })
}

test "a member with no deliveries has nothing to settle" with scenarios {
  input = "{headers.with_minimum}Mill,sell,10,5.00,10\nBig,buy,20,9.00,15\n"
  expected = """
    Statement for Big
    Nothing traded.

    Order  Side  Limit  Quantity  Minimum   Filled
    Big    buy    9.00        20       15  removed

    Nothing to settle.

    """
  with_tool(() => {
    expect run_command("--statement Big", input) == CommandResult { stdout: expected }
  })
}

test "a statement has its member's orders and deliveries, and nothing else" (seed: Int) {
  var rng = random.new(seed)
  Auction { orders, last_price } = draws.week(edit rng, most_orders: 25)
  input = spreadsheets.write(edit rng, orders)
  settled = Settlement.of(orders, last_price)
  for member, own_orders in orders.group_by(order => "{order.member?.value else order.id}") {
    own = settled.deliveries.filter(each => each.seller == member or each.buyer == member)
    printed = page_for(input, last_price, statement: member)
    expect unaligned(printed) == expected_statement(member, own_orders, settled.outcome, own)
  }
}

test "a name can't add a line to a statement, or pad its other rows" {
  long = "x".repeat(10_000)
  input = "{headers.plain}\"a\u{b}b\u{200e}\",buy,3,2\n\"c\u{2028}d\",sell,2,2\n{long},sell,1,2\n"
  printed = page_for(input, statement: "a\u{b}b\u{200e}")
  expect printed.starts_with("Statement for a\u{fffd}b\n")
  expect printed.contains("\nc\u{fffd}d      2    4.00\n{long}  1  2.00\n")
}

test "a partner's name is made safe to print, and one of 81 columns isn't lined up" with scenarios {
  long = "L".repeat(81)
  rows = "Ann,buy,3,2.00\nBrook\tMill\u{200e},sell,2,2.00\n{long},sell,1,2.00\n"
  expected = """
    Statement for Ann
    Traded 3 lots at 2.00.

    Order  Side  Limit  Quantity  Minimum  Filled
    Ann    buy    2.00         3        -       3

    From        Lots  Amount
    Brook\u{fffd}Mill     2    4.00
    {long}  1  2.00

    Pays 6.00.

    """
  with_tool(() => {
    expect run_command("--statement Ann", input: headers.plain + rows)
      == CommandResult { stdout: expected }
  })
}
