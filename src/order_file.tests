import random
import auction/draws
import auction/samples { buy, sell }
import server/scenarios { CommandResult, run_command, write_file }
import ./headers
import ./main { refusal, with_tool }
import ./spreadsheets

pub fn complaint(text: Str) -> Text {
  _ = parse(text) catch e { return "{e}" }
  "accepted"
}

test "each row is an order, and a blank minimum accepts any fill" {
  expect parse(headers.with_minimum).is_empty()
  expect parse("{headers.with_minimum}a,buy,5,1.5,2\n\"B, Ltd\",sell,3,0,\n")
    == [buy("a", 5, 1.50, minimum: 2), sell("B, Ltd", 3, 0)]
}

test "a spreadsheet's file is read, with its columns in any order and no minimums" {
  expect parse("\u{feff}Limit, ID ,Side,Quantity\r\n2, a , buy ,5\r\n,,,\r\n") == [buy("a", 5, 2)]
}

test "the command clears a spreadsheet's file, with its rows' order as their times" with scenarios {
  rows = [
    "\u{feff}Limit, ID ,Side,Quantity",
    "4, Pit ,sell,3",
    "4.00,Mill,sell,5",
    ",,,",
    `4.0,"Yard, Ltd",sell,5`,
    "4,Kiln,sell,5",
    "3.5,Cheap,sell,2",
    "6,Ann,buy,8",
  ]
  expected = """
    Traded 8 lots at 4.50.

    Buyer  Limit  Quantity  Minimum  Filled
    Ann     6.00         8        -       8

    Seller     Limit  Quantity  Minimum  Filled
    Cheap       3.50         2        -       2
    Pit         4.00         3        -       1
    Mill        4.00         5        -       2
    Yard, Ltd   4.00         5        -       2
    Kiln        4.00         5        -       1

    """
  with_tool(() => {
    write_file("saved.csv", "{rows.join("\r\n")}\r\n")
    expect run_command("saved.csv --last-price 4.50") == CommandResult { stdout: expected }
  })
}

test "a byte-order mark is ignored, even if a second program added another" {
  expect parse("\u{feff}\u{feff}{headers.with_minimum}a,buy,5,1,\n") == [buy("a", 5, 1)]
}

test "every row is read as written and in its place" (seed: Int) {
  var rng = random.new(seed)
  drawn = draws.auction(edit rng, most_orders: 250)
  orders = spreadsheets.with_awkward_ids(edit rng, drawn.orders)
  expect parse(spreadsheets.write(edit rng, orders)) == orders
}

test "an order's member is its id, if the cell is blank or the column is left out" {
  orders =
    parse("{headers.with_member}a, Ann ,buy,5,1\nb,{each("", " ", "\u{a0}", `""`)},sell,3,2\n")
  expect orders == [buy("a", 5, 1).for_member("Ann"), sell("b", 3, 2)]
  expect orders[0].owner() == "Ann" and orders[1].owner() == "b"
  expect parse("{headers.with_minimum}a,buy,5,1,\n")[0].owner() == "a"
}

test "every member is read as written" (seed: Int) {
  var rng = random.new(seed)
  drawn = draws.auction(edit rng, most_orders: 60)
  awkward = spreadsheets.with_awkward_ids(edit rng, drawn.orders)
  orders = draws.with_members(edit rng, awkward)
  expect parse(spreadsheets.write(edit rng, orders)) == orders
}

test "a row that's repeated is read twice, for the library to refuse" {
  expect parse("{headers.with_minimum}a,buy,5,1,\na,buy,5,1,\n") == [buy("a", 5, 1), buy("a", 5, 1)]
}

test "a row of empty quoted cells is ignored" {
  expect parse(headers.with_minimum + `"","","",""," "`).is_empty()
}

test "a blank row is ignored, however many cells it has and wherever it is" {
  blank = each("", " \t", ",", " , ,\r", ",,,,", ",,,,,,,", `""`, `"","","","",""`, "\u{a0}")
  text = "\u{feff}{blank}\n{headers.with_minimum}{blank}\na,buy,5,1,\n{blank}"
  expect parse(text) == [buy("a", 5, 1)]
  expect complaint("{text}\nb,buy,0,1,") == "quantity: must be at least 1, on line 6"
}

test "a blank line inside a quoted cell is refused" {
  expect parse("{headers.with_minimum}\"a\"\"\n,\n \nb\",buy,5,1,\n,\n") fails Problem.open_quote(2)
}

test "spaces around a quoted cell are ignored" {
  expect parse("{headers.with_minimum} \"B, Ltd\" ,sell,3, \"2\",\n") == [sell("B, Ltd", 3, 2)]
}

test "a no-break space around a cell is ignored, so it can't hide a repeated order" {
  expect parse("{headers.with_minimum}Ann\u{a0},buy,5,1,\n") == [buy("Ann", 5, 1)]
}

test "a stray or unclosed quote is refused, with its line" {
  row = each(`b"c,buy,5,1,`, `"b"c,buy,5,1,`, `"b" "c",buy,5,1,`, ` "b,buy,5,1,`)
  expect complaint("{headers.with_minimum}a,buy,5,1,\n{row}\n,\nd,buy,5,1,\n").contains("on line 3")
}

test "a quote that's left open can't swallow the orders after it" {
  rows = [`"Ashby,buy,5,1,`, "Brook,buy,7,9,", `Pipes 3",sell,5,1,`].join("\n")
  expect complaint(headers.with_minimum + rows)
    == "a quote is still open at the end of the line, on line 2"
}

test "two stray quotes can't swallow an order whose line ends in a lone CR" with scenarios {
  rows = "\"Ann,buy,10,12.00\rPipe 3\",buy,10,9.00\nMill,sell,10,5.00\n"
  with_tool(() => {
    expect run_command("", input: headers.plain + rows)
      == refusal(1, "a quote is still open at the end of the line, on line 2")
  })
}

// Puts two quotes at each pair of cell edges. The file has to be refused, or keep all of its
// orders.
fn check_stray_quotes(text: Str, order_count: Int) {
  cell_edges = List
    .filled_by(text.size, at => at)
    .filter(at => at == 0 or text[at - 1] is ',' | '\r' | '\n' or text[at] is ',' | '\r' | '\n')

  for nth, start in cell_edges {
    for end in cell_edges[nth..] {
      found = parse("{text[..start]}\"{text[start..end]}\"{text[end..]}") catch _ { continue }
      expect found.size == order_count
    }
  }
}

test "wherever two stray quotes fall, the file is refused or no order is lost" {
  var rng = random.new(each(0..20))
  orders = draws.auction(edit rng, most_orders: 4).orders
  text = spreadsheets.write(edit rng, orders)
  check_stray_quotes(text, orders.size)

  // Any one line may end in another way.
  lines = text.lines()
  for at in 1..lines.size {
    for line_end in ["\n", "\r\n", "\r", "\r\r", "\n\r", "\r\r\n"] {
      check_stray_quotes("{lines[..at].join("\n")}{line_end}{lines[at..].join("\n")}", orders.size)
    }
  }
}

test "no quoted cell may hold a line end, even at its edge, in the header or in a blank row" {
  line_end = each("\n", "\r\n", "\r")
  rows = [["id", "member", "side", "quantity", "limit"], ["a", "Ann", "buy", "5", "1"], [""; 5]]
  for line, row in rows {
    for column, cell in row {
      for cut in 0..=cell.size {
        var cells = rows.map(each => each.map(text => "{text}"))
        cells[line][column] = "\"{cell[..cut]}{line_end}{cell[cut..]}\""
        expect complaint(cells.map(each => each.join(",")).join("\r\n"))
          == "a quote is still open at the end of the line, on line {line + 1}"
      }
    }
  }
}

test "a bad header is refused" {
  expect complaint("") == `the header has no column "id"`
  expect complaint("id,side,quantity\n") == `the header has no column "limit"`
  expect complaint("id,side,quantity,limit,Limit\n") == "two columns have the same name, on line 1"
  expect complaint("id,side,quantity,limit,minimun\n")
    == `unknown column "minimun" (the columns are id, member, side, quantity, limit, minimum)`
}

test "a misspelled heading can't drop everybody's minimum" with scenarios {
  input = "id,side,quantity,limit,minimun\nAnn,buy,10,12.00,10\nMill,sell,5,5.00,\n"
  columns = "id, member, side, quantity, limit, minimum"
  with_tool(() => {
    expect run_command("", input)
      == refusal(1, "unknown column \"minimun\" (the columns are {columns})")
  })
}

table BadRow     | cells: Str       | message: Str {
  blank_id       | " ,buy,5,1,"     | "id: can't be blank"
  unknown_side   | "b,bid,5,1,"     | "side: must be one of the allowed values (buy, sell)"
  no_lots        | "b,buy,0,1,"     | "quantity: must be at least 1"
  part_of_a_lot  | "b,buy,1.5,1,"   | "quantity: must be a whole number"
  negative_limit | "b,buy,5,-1,"    | "limit: can't be negative"
  part_of_a_cent | "b,buy,5,1.005," | "limit: must be a number with at most 2 decimal places"
  zero_minimum   | "b,buy,5,1,0"    | "minimum: must be at least 1"
  high_minimum   | "b,buy,5,1,6"    | "minimum: can't be above the quantity"
  short          | "b,buy,5,1"      | "a row has a different number of cells than the header"
}

test "a bad row is refused, with its line" {
  row = each(BadRow.all)
  expect complaint("{headers.with_minimum}a,buy,5,1,\n{row.cells}\n") == "{row.message}, on line 3"
}
