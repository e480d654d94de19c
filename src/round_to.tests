// What --round-to does to each page, and when the command warns. auction/rounding.tests has the
// library's part.
import auction
import random
import auction/orders { Money, Price, Step }
import server/scenarios { CommandResult, run_command }
import ./headers
import ./main { refusal, with_tool }
import ./order_file
import ./spreadsheets { two_places }

fn rounding_warning(step: Str, price: Str) -> Text {
  "auction: the orders don't allow the nearest multiple of {step}, so the price is {price}\n"
}

test "the price rounds up to a nearer multiple" with scenarios {
  input = "{headers.with_minimum}Ann,buy,10,12.00,\nMill,sell,10,11.47,\n"
  expected = """
    Traded 10 lots at 11.75.

    Buyer  Limit  Quantity  Minimum  Filled
    Ann    12.00        10        -      10

    Seller  Limit  Quantity  Minimum  Filled
    Mill    11.47        10        -      10

    """
  with_tool(() => {
    expect run_command("--round-to 0.05", input) == CommandResult { stdout: expected }
  })
}

test "the price rounds down to a nearer multiple" with scenarios {
  input = "{headers.with_minimum}Ann,buy,10,12.00,\nMill,sell,15,5.24,\n"
  expected = """
    Traded 10 lots at 8.50.

    Buyer  Limit  Quantity  Minimum  Filled
    Ann    12.00        10        -      10

    Seller  Limit  Quantity  Minimum  Filled
    Mill     5.24        15        -      10

    """
  with_tool(() => {
    expect run_command("--round-to 0.25", input) == CommandResult { stdout: expected }
  })
}

test "a price that's halfway rounds down" with scenarios {
  input = "{headers.with_minimum}Ann,buy,10,12.00,\nMill,sell,10,5.00,\n"
  expected = """
    Traded 10 lots at 6.00.

    Buyer  Limit  Quantity  Minimum  Filled
    Ann    12.00        10        -      10

    Seller  Limit  Quantity  Minimum  Filled
    Mill     5.00        10        -      10

    """
  with_tool(() => {
    expect run_command("--last-price 6.25 --round-to 0.50", input)
      == CommandResult { stdout: expected }
  })
}

test "rounding leaves the limits and a removal's figures alone" with scenarios {
  expected = """
    Traded 80 lots at 11.85.

    Buyer  Limit  Quantity  Minimum  Filled
    A1     13.00        40        -      40
    Eddy   12.00        30        -      24
    F1     12.00        20       10      16
    B2     10.49        25        -       0

    Seller  Limit  Quantity  Minimum  Filled
    B1      10.50        35        -      35
    B3      11.00        15        -      15
    D1      11.50        30       10      30
    A3      13.01        45        -       0

    Removed  Side  Limit  Quantity  Minimum  Offered  At price
    A2       buy   12.00        60       50       22     11.83

    """
  with_tool(() => {
    expect run_command("members.csv --last-price 11.83 --round-to 0.05")
      == CommandResult { stdout: expected }
  })
}

test "the deliveries have the rounded price" with scenarios {
  expected = """
    seller,buyer,lots,price,amount
    Brook Mill,Ashby,40,11.85,474.00
    Dunn,Eddy,24,11.85,284.40
    Brook Mill,"Firth, Ltd",10,11.85,118.50
    Dunn,"Firth, Ltd",6,11.85,71.10

    """
  with_tool(() => {
    expect run_command("members.csv --last-price 11.83 --round-to 0.05 --deliveries")
      == CommandResult { stdout: expected }
  })
}

test "a statement has the rounded price" with scenarios {
  input = "{headers.with_minimum}Ann,buy,10,12.50,\nMill,sell,10,11.83,\n"
  expected = """
    Statement for Mill
    Traded 10 lots at 11.85.

    Order  Side  Limit  Quantity  Minimum  Filled
    Mill   sell  11.83        10        -      10

    To   Lots  Amount
    Ann    10  118.50

    Receives 118.50.

    """
  with_tool(() => {
    expect run_command("--last-price 11.00 --round-to 0.05 --statement Mill", input)
      == CommandResult { stdout: expected }
  })
}

test "if nothing trades, rounding changes nothing" with scenarios {
  input = "{headers.with_minimum}Ann,buy,10,4.98,\nMill,sell,10,5.02,\n"
  expected = """
    Nothing traded.

    Buyer  Limit  Quantity  Minimum  Filled
    Ann     4.98        10        -       0

    Seller  Limit  Quantity  Minimum  Filled
    Mill     5.02        10        -       0

    """
  with_tool(() => {
    expect run_command("--round-to 0.05", input) == CommandResult { stdout: expected }
  })
}

test "every page has the same price when a limit rules out the nearest multiple" with scenarios {
  input = "{headers.plain}Ann,buy,10,11.74\nMill,sell,10,11.69\n"
  (step, price, amount) = each(("0.05", "11.70", "117.00"), ("0.25", "11.74", "117.40"))
  options = "--last-price 12 --round-to {step}"
  with_tool(() => {
    expect run_command(options, input).stdout.starts_with("Traded 10 lots at {price}.\n")
    expect run_command("{options} --deliveries", input).stdout.ends_with(",{price},{amount}\n")
    for member in ["Ann", "Mill"] {
      page = run_command("{options} --statement {member}", input).stdout
      expect page.contains("\nTraded 10 lots at {price}.\n") and page.ends_with(" {amount}.\n")
    }
  })
}

test "a step of 0.01 changes no answer" with scenarios {
  options = each("", "--last-price 11.83", "--deliveries", "--statement Ashby")
  with_tool(() => {
    expect run_command("members.csv {options} --round-to 0.01")
      == run_command("members.csv {options}")
  })
}

test "the help gives the default step as a price" with scenarios {
  with_tool(() => {
    expect run_command("--help").stdout.contains("(0.01 by default)")
  })
}

test "a step that isn't a price of at least 0.01 ends with 2, and no output" with scenarios {
  input = "{headers.with_minimum}Ann,buy,10,12.00,\nMill,sell,10,11.47,\n"
  with_tool(() => {
    expect run_command("--round-to 0.00", input)
      == refusal(2, "--round-to: must be at least 0.01 (see --help)")
    for step in ["0", "-0.05", "0.005", "0.055", "five", "''", "", "92233720368547758.08"] {
      run = run_command("--round-to {step}", input)
      expect run.exit_code == 2 and run.stdout == ""
    }
  })
}

test "a price that can't be rounded comes with a warning" with scenarios {
  input = "{headers.with_minimum}Ann,buy,10,11.74,\nMill,sell,10,11.72,\n"
  expected = """
    Traded 10 lots at 11.73.

    Buyer  Limit  Quantity  Minimum  Filled
    Ann    11.74        10        -      10

    Seller  Limit  Quantity  Minimum  Filled
    Mill    11.72        10        -      10

    """
  with_tool(() => {
    expect run_command("--round-to 0.05", input)
      == CommandResult { stdout: expected, stderr: rounding_warning("0.05", "11.73") }
  })
}

test "a price that goes to the further multiple comes with a warning" with scenarios {
  rows = "Ann,buy,100,12.00,\n@Mill,sell,100,5.00,\nLow,buy,1,8.00,\n"
  input = "{headers.with_minimum}{rows}"
  expected = """
    Statement for @Mill
    Traded 100 lots at 9.00.

    Order  Side  Limit  Quantity  Minimum  Filled
    @Mill  sell   5.00       100        -     100

    To   Lots  Amount
    Ann   100  900.00

    Receives 900.00.

    """
  with_tool(() => {
    expect run_command("--last-price 7.00 --round-to 1 --statement @Mill", input)
      == CommandResult { stdout: expected, stderr: rounding_warning("1.00", "9.00") }
  })
}

test "a price that's halfway and has to go up comes with a warning" with scenarios {
  input = "{headers.plain}mill,buy,4,9.00\nMill,sell,4,6.01\n"
  expected = "seller,buyer,lots,price,amount\nMill,mill,4,6.50,26.00\n"
  with_tool(() => {
    expect run_command("--deliveries --last-price 6.25 --round-to 0.50", input)
      == CommandResult { stdout: expected, stderr: rounding_warning("0.50", "6.50") }
  })
}

test "every page warns just when the price isn't the nearest multiple" with scenarios {
  set_time_limit(120s)
  option = each("", "--deliveries", "--statement Low")
  with_tool(() => {
    var rng = random.new(1), kinds = Map<Text, Int>()
    for _ in 0..400 {
      limits = List.filled_by(3, _ => two_places(Money.units(rng.below(16))))
      input =
        "{headers.plain}Ann,buy,2,{limits[0]}\nMill,sell,2,{limits[1]}\nLow,buy,1,{limits[2]}\n"
      step: Step = Money.units(rng.between(1, 8))
      last_price: Price = Money.units(rng.below(16))
      run = run_command("{option} --last-price {last_price} --round-to {step}", input)
      expect run.exit_code == 0

      orders = order_file.parse(input)
      price = auction.clear(orders, last_price, step).trade?.price else {
        expect run.stderr == ""
        kinds.increment("no trade")
        continue
      }

      cents =
        auction.clear(orders, last_price).trade?.price.units else panic("a step changes no fill")
      multiples = List.filled_by(17, nth => nth * step.units)
      is_nearest = multiples.min_by(each => ((each - cents).abs(), each)) == price.units
      expect run.stderr
        == if is_nearest { "" } else { rounding_warning(two_places(step), two_places(price)) }

      is_halfway = 2 * (price.units - cents).abs() == step.units
      var reached: Text = if is_nearest { "nearest" } else { "further" }
      if is_halfway { reached += " tie" }
      kinds.increment(if price.units % step.units == 0 { reached } else { "no multiple" })
    }

    for kind in ["no trade", "no multiple", "nearest", "nearest tie", "further", "further tie"] {
      expect kinds.has(kind)
    }
  })
}

test "a nearest multiple that's above the largest price gets the warning" with scenarios {
  most = "92233720368547758.07"
  with_tool(() => {
    run = run_command(
      "--round-to 0.10 --last-price {most}",
      input: "{headers.plain}a,buy,1,{most}\ns,sell,1,0\n",
    )
    expect run.exit_code == 0 and run.stderr == rounding_warning("0.10", "92233720368547758.00")
  })
}

test "a run that fails gives its error, and no warning about rounding" with scenarios {
  input = "{headers.plain}Ann,buy,10,11.74\n-Mill,sell,10,11.72\n"
  with_tool(() => {
    expect run_command("--round-to 0.05 --statement Bob", input)
      == refusal(2, "--statement: the member Bob has no order")
    expect run_command("--round-to 0.05 --deliveries", input)
      == refusal(1, "--deliveries: a spreadsheet would run the name -Mill as a formula")
  })
}
