import csv
import random
import auction/draws { Auction }
import auction/orders { Order }
import auction/settlement { Settlement }
import server/scenarios { CommandResult, run_command }
import ./headers
import ./main { refusal, with_tool }
import ./spreadsheets

test "the deliveries are CSV, in place of the report" with scenarios {
  expected = """
    seller,buyer,lots,price,amount
    Brook Mill,Ashby,40,11.80,472.00
    Dunn,Eddy,24,11.80,283.20
    Brook Mill,"Firth, Ltd",10,11.80,118.00
    Dunn,"Firth, Ltd",6,11.80,70.80

    """
  with_tool(() => {
    expect run_command("members.csv --last-price 11.80 --deliveries")
      == CommandResult { stdout: expected }
  })
}

test "equal amounts are delivered first, and ties go to the earliest order that traded"
    with scenarios {
  rows = [
    "Y0,Yard,sell,5,9.00,", "M1,Mill,sell,50,4.00,", "Y1,Yard,sell,50,3.00,", "Kiln,,sell,7,4.00,",
    "Pit,,sell,12,4.00,", "Ann,,buy,20,6.00,", "B1,Bob,buy,35,7.00,35", "C1,Cy,buy,7,6.00,",
    "D1,Dee,buy,12,6.00,", "E1,Eve,buy,30,6.00,30", "A2,Ann,buy,15,8.00,",
  ]
  expected = """
    seller,buyer,lots,price,amount
    Pit,Dee,12,5.25,63.00
    Kiln,Cy,7,5.25,36.75
    Mill,Ann,35,5.25,183.75
    Yard,Bob,35,5.25,183.75
    Mill,Eve,15,5.25,78.75
    Yard,Eve,15,5.25,78.75

    """
  with_tool(() => {
    expect run_command(
      "--deliveries --last-price 5.25",
      input: "{headers.with_both}{rows.join("\n")}\n",
    ) == CommandResult { stdout: expected }
  })
}

test "a delivery's amount is exact, however large" with scenarios {
  rows = "Ann,buy,9223372036854775807,1000.01\nMill,sell,9223372036854775807,1000.01\n"
  expected = """
    seller,buyer,lots,price,amount
    Mill,Ann,9223372036854775807,1000.01,9223464270575144354758.07

    """
  with_tool(() => {
    expect run_command("--deliveries", input: headers.plain + rows)
      == CommandResult { stdout: expected }
  })
}

test "if nothing traded, the deliveries are only a header" with scenarios {
  with_tool(() => {
    expect run_command("--deliveries", input: "{headers.plain}a,buy,1,1\n")
      == CommandResult { stdout: "seller,buyer,lots,price,amount\n" }
  })
}

test "a name is written as given, and quoted only where CSV needs it" {
  (name, written) = each(
    ("Brook Mill", "Brook Mill"),
    ("Firth, Ltd", `"Firth, Ltd"`),
    (`Pipes 3"`, `"Pipes 3"""`),
    ("a\rb", "\"a\rb\""),
    ("1+1=2", "1+1=2"),
    ("\u{feff}a\u{200e}\tb", "\u{feff}a\u{200e}\tb"),
  )
  expect render([Delivery { seller: name, buyer: name, lots: 1000, price: 1.50 }])
    == "seller,buyer,lots,price,amount\n{written},{written},1000,1.50,1500.00\n"
}

test "a CSV reader gets every delivery back, unless a name is a formula" (
  deliveries: List<Delivery>,
) {
  names = deliveries.flat_map(each => [each.seller, each.buyer].list())
  if names.first_where(name => "=+-@".has(name[0])) is some(first) {
    expect render(deliveries) fails Formula { name } and name == first
    return
  }

  rows = csv.rows(render(deliveries), ',')
  expect rows.size == deliveries.size + 1
  for at, each in deliveries {
    expect rows[at + 1]
      == [each.seller, each.buyer, "{each.lots}", "{each.price}", "{each.amount()}"]
  }
}

test "the deliveries are refused if a name in them is a formula" with scenarios {
  rows = "A1,=1+1,buy,10,12.00\nM1,Mill,sell,10,5.00\n"
  with_tool(() => {
    expect run_command("--deliveries", input: headers.with_member + rows)
      == refusal(1, "--deliveries: a spreadsheet would run the name =1+1 as a formula")
  })
}

test "a member with no delivery may be named like a formula" with scenarios {
  rows = [
    "a1,Ann,buy,6,12.00,",
    "A1,Ann,buy,4,12.00,",
    "m1,Brook Mill,sell,7,5.00,",
    "m2,Brookmill,sell,3,5.00,",
    "x1,=Idle,sell,5,13.00,",
  ]
  input = "{headers.with_both}{rows.join("\n")}\n".replace("\n", "\r\n")
  expected = """
    seller,buyer,lots,price,amount
    Brook Mill,Ann,7,8.50,59.50
    Brookmill,Ann,3,8.50,25.50

    """
  with_tool(() => {
    expect run_command("--deliveries", input) == CommandResult { stdout: expected }
  })
}

test "the deliveries are written unless a cell would be a formula, and other pages always are"
    with scenarios {
  set_time_limit(120s)
  starts = ["=", "+", "-", "@", "=\"a\",", "a=", "'=", "#", "", "", "", "", "", ""]
  with_tool(() => {
    var rng = random.new(1), kinds = Map<Text, Int>()
    for _ in 0..300 {
      Auction { orders: drawn, .. } = draws.auction(edit rng, most_orders: 8)
      orders = drawn.map(order => {
        name = draws.one_of(edit rng, starts) + order.id
        if rng.chance(0.5) { order.for_member(name) } else { Order { ..order, id: name } }
      })

      input = spreadsheets.write(edit rng, orders)
      names =
        Settlement.of(orders, none).deliveries.flat_map(each => [each.seller, each.buyer].list())
      run = run_command("--deliveries", input)
      if names.first_where(name => "=+-@".has(name[0])) is some(first) {
        expect run
          == refusal(1, "--deliveries: a spreadsheet would run the name {first} as a formula")
        expect run_command("", input).exit_code == 0
        expect run_command("--statement='{first}'", input).stdout
          .starts_with("Statement for {first}\n")
        kinds.increment(first[..1])
      } else {
        rows = csv.rows(run.stdout, ',')
        expect run.exit_code == 0 and rows[1..].flat_map(row => copy row[..2]) == names
        expect rows.all(row => row.all(cell => not "=+-@".has(cell[0])))
        if not names.is_empty() { kinds.increment("written") }
      }
    }

    for kind in ["=", "+", "-", "@", "written"] { expect (kinds.get(kind) else 0) >= 5 }
  })
}
