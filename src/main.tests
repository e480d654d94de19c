// These tests run the real main on a simulated machine.
import auction { Outcome, Removal }
import random
import tasks
import auction/draws { Auction }
import auction/orders { Money, Order, Price, Step }
import server/scenarios { CommandResult, run_command, start_command, write_file }
import ./headers
import ./page_model { expected_report, unaligned }
import ./spreadsheets { two_places }

const week: [u8] = embed "../examples/week.csv"
const members: [u8] = embed "../examples/members.csv"

pub fn with_tool(scene: fn()) {
  scenarios.run(main, autostart: false, () => {
    write_file("week.csv", week)
    write_file("members.csv", members)
    scene()
  })
}

// What the command prints for some orders. This needs no simulated machine, so it's quicker.
pub fn page_for(input: [u8], last_price: Price? = none, statement: Text? = none) -> Text {
  output_for(input, Options { file: none, last_price, statement }).page
}

pub fn refusal(exit_code: u8, message: Str) -> CommandResult {
  CommandResult { exit_code, stderr: "auction: {message}\n" }
}

test "the report shows every fill and removal" with scenarios {
  expected = """
    Traded 80 lots at 11.80.

    Buyer          Limit  Quantity  Minimum  Filled
    Ashby Joinery  13.00        40        -      40
    Eddy Boats     12.00        30        -      24
    Firth Crates   12.00        20       10      16
    Gale Sheds     11.00        25        -       0

    Seller        Limit  Quantity  Minimum  Filled
    Brook Mill    10.50        50        -      50
    Dunn Timber   11.50        30       10      30
    Holt Pallets  12.50        45        -       0

    Removed      Side  Limit  Quantity  Minimum  Offered  At price
    Cole & Sons  buy   12.00        60       50       22     11.80

    """
  with_tool(() => {
    expect run_command("week.csv --last-price 11.80") == CommandResult { stdout: expected }
    expect run_command("week.csv").stdout.starts_with("Traded 80 lots at 11.75.\n")
  })
}

test "the report doesn't show members" with scenarios {
  expected = """
    Traded 80 lots at 11.80.

    Buyer  Limit  Quantity  Minimum  Filled
    A1     13.00        40        -      40
    Eddy   12.00        30        -      24
    F1     12.00        20       10      16
    B2     10.49        25        -       0

    Seller  Limit  Quantity  Minimum  Filled
    B1      10.50        35        -      35
    B3      11.00        15        -      15
    D1      11.50        30       10      30
    A3      13.01        45        -       0

    Removed  Side  Limit  Quantity  Minimum  Offered  At price
    A2       buy   12.00        60       50       22     11.80

    """
  with_tool(() => {
    expect run_command("members.csv --last-price 11.80") == CommandResult { stdout: expected }
  })
}

test "an unknown member, or both options, ends with 2 and no output" with scenarios {
  with_tool(() => {
    name = each("Nobody", "ashby", "A1")
    expect run_command("members.csv --statement {name}")
      == refusal(2, "--statement: the member {name} has no order")
    expect run_command("members.csv --statement Ashby --deliveries")
      == refusal(2, "--deliveries and --statement can't be used together (see --help)")
  })
}

test "a member that could trade with itself ends with 1, and no output" with scenarios {
  rows = "Mill,,sell,10,5.00,\nAnn,,buy,10,12.00,\nM2,Mill,buy,5000,5.00,5000\n"
  option = each("", "--deliveries", "--statement Ann", "--statement Nobody")
  with_tool(() => {
    expect run_command(option, input: headers.with_both + rows)
      == refusal(1, "Mill could trade with itself, since its bid M2 is at or above its ask Mill")
  })
}

// Runs the command on a drawn auction, and returns the outcome that its report has to show.
fn check_drawn_auction(seed: Int, most_orders: Int) -> Outcome {
  var rng = random.new(seed)
  Auction { orders: drawn, last_price } = draws.auction(edit rng, most_orders)
  orders = spreadsheets.with_awkward_ids(edit rng, drawn)
  option = if last_price is some(price) { "--last-price {two_places(price)}" } else { "" }

  run = run_command(option, input: spreadsheets.write(edit rng, orders))
  outcome = auction.clear(orders, last_price)
  expect run.exit_code == 0 and run.stderr == ""
  expect unaligned(run.stdout) == expected_report(outcome)
  outcome
}

test "the report has the library's fills and removals, and nothing else" (seed: Int)
    with scenarios {
  with_tool(() => { _ = check_drawn_auction(seed, most_orders: 60) })
}

test "the report is right in auctions of every kind" with scenarios {
  set_time_limit(120s)
  with_tool(() => {
    outcomes = List.filled_by(200, seed => check_drawn_auction(seed, most_orders: 8))
      + List.filled_by(200, seed => check_drawn_auction(seed, most_orders: 150))

    // Each of these is a way for a report to go wrong, so the draws have to reach it.
    expect outcomes.any(outcome => outcome.trade is none and outcome.removals.size > 1)
    expect outcomes.any(outcome => outcome.buys.is_empty() and not outcome.sells.is_empty())
    expect outcomes.any(outcome => outcome.sells.is_empty() and not outcome.buys.is_empty())
    expect outcomes.any(outcome => outcome.trade?.volume == 1)
    expect outcomes.any(outcome => outcome.buys.size > 100)
    expect outcomes.any(outcome => outcome.sells.size > 100)
    expect outcomes.any(outcome => outcome.removals.size > 40)
    expect outcomes.any(outcome => Set.of(outcome.removals.map(each => each.order.side)).size > 1)
    expect outcomes.any(outcome => Set.of(outcome.removals.map(each => each.price)).size > 1)
  })
}

test "one long id doesn't pad every other row" {
  rows = List.filled_by(1000, at => "b{at},buy,1,1\n").join("")
  id = each("x", "\u{1}").repeat(10_000)
  expect page_for("{headers.plain}x{id},buy,1,1\n{rows}").size < 100_000
}

test "with ids of any length, the report is complete and in proportion to the orders" (seed: Int) {
  var rng = random.new(seed)
  orders = draws.auction(edit rng, most_orders: 40).orders.map(order => {
    extra = rng.below(if rng.chance(0.1) { 3000 } else { 100 })
    Order { ..order, id: order.id + draws.one_of(edit rng, ["x", "木"]).repeat(extra) }
  })

  outcome = auction.clear(orders, none)
  printed = report.render(outcome)
  expect unaligned(printed) == expected_report(outcome)

  // Apart from its id, the widest row has five numbers of 20 characters, a side and some padding.
  expect printed.size <= orders.sum(order => order.id.size) + 200 * printed.lines().size
}

test "a week with no trade isn't an error" with scenarios {
  with_tool(() => {
    expect run_command("", input: headers.plain) == CommandResult { stdout: "Nothing traded.\n" }
  })
}

test "an id can't add a line to the report" with scenarios {
  with_tool(() => {
    line_break = each("\u{b}", "\u{c}", "\u{85}", "\u{2028}", "\u{2029}")
    lines = run_command("", input: "{headers.plain}\"a{line_break}b\",buy,1,2\n").stdout
    expect lines.lines().size == 4 and lines.contains("a\u{fffd}b")
  })
}

test "the report can't have two fills under one name, or one under no name" with scenarios {
  with_tool(() => {
    expect run_command("", input: "{headers.plain}Ann,buy,5,1\nAnn\u{200e},buy,5,1\ns,sell,10,1\n")
      == refusal(1, "id: looks the same as line 2's, on line 3")
    expect run_command("", input: "{headers.plain}\u{200e},buy,5,1\ns,sell,10,1\n")
      == refusal(1, "id: can't be blank, on line 2")
  })
}

test "an invisible character can't keep an order off its member's statement" with scenarios {
  rows = "A1,Ann,buy,10,12.00\nA2,Ann\u{202c},buy,5,12.00\nM1,Mill,sell,15,5.00\n"
  with_tool(() => {
    expect run_command("--statement Ann", input: headers.with_member + rows)
      == refusal(1, "member: looks the same as line 2's, on line 3")
  })
}

test "a blank Braille cell isn't an id" with scenarios {
  with_tool(() => {
    expect run_command("", input: "{headers.plain}\u{2800},buy,10,12.00\nMill,sell,10,5.00\n")
      == refusal(1, "id: can't be blank, on line 2")
  })
}

test "a slip in typing can't make a member trade with itself" with scenarios {
  rows = "B1,Brook Mill,buy,10,12.00\nB2,brook  mill,sell,10,5.00\n"
  with_tool(() => {
    expect run_command("--deliveries", input: headers.with_member + rows)
      == refusal(1, "member: looks the same as line 2's, on line 3")
  })
}

test "two stray quotes can't swallow an order whose line ends in a lone CR" with scenarios {
  rows = "\"Ann,buy,10,12.00\rPipe 3\",buy,10,9.00\nMill,sell,10,5.00\n"
  with_tool(() => {
    expect run_command("", input: headers.plain + rows)
      == refusal(1, "a quote is still open at the end of the line, on line 2")
  })
}

test "bad orders end with 1, and no report" with scenarios {
  with_tool(() => {
    expect run_command("", input: "{headers.plain}a,buy,0,1\n")
      == refusal(1, "quantity: must be at least 1, on line 2")
    expect run_command("", input: "{headers.plain}a,buy,1,1\na,sell,1,1\n")
      == refusal(1, "more than one order has the id a")
    expect run_command("", input: "{headers.plain}a,buy,{Int.max_value()},1\nb,buy,1,1\n")
      == refusal(1, "the buy orders add up to more than 9,223,372,036,854,775,807 lots")

    write_file("binary", [u8(0xff)])
    expect run_command("binary") == refusal(1, "the orders aren't UTF-8 text")
  })
}

test "a bad option or a missing file ends with 2" with scenarios {
  with_tool(() => {
    expect run_command("x") == refusal(2, `"x": no such file or folder`)
    expect run_command("week.csv --last-price -1")
      == refusal(2, "--last-price: can't be negative (see --help)")
    expect run_command("week.csv --last-price 1.005").exit_code == 2
  })
}

test "a reader that goes away ends the tool with 141" with scenarios {
  with_tool(() => {
    process = start_command("week.csv")
    process.close_output()
    expect process.wait_for_exit(1m) == 141
  })
}

// Changes one byte of a valid input, or truncates the input there.
test "damaged input doesn't crash or hang the program" (position: u16, new_byte: u8?) {
  var input = copy week
  index = Int(position) % input.size
  if new_byte is some(byte) { input[index] = byte } else { input.truncate(index) }
  _ = tasks.isolated(limits: tasks.Limits { cpu: :total(1s), memory: 1 << 28 }, () => {
    page_for(input, last_price: 11.80) catch e { "{e}" }
  })
}
