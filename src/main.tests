// These tests run the real main on a simulated machine.
import tasks
import auction/orders { Money, Order, Price, Step }
import server/scenarios { CommandResult, run_command, start_command, write_file }
import ./headers

const week: [u8] = embed "../examples/week.csv"
const members: [u8] = embed "../examples/members.csv"

pub fn with_tool(scene: fn()) {
  scenarios.run(main, autostart: false, () => {
    write_file("week.csv", week)
    write_file("members.csv", members)
    scene()
  })
}

// What the command prints for some orders. This needs no simulated machine, so it's quicker.
pub fn page_for(input: [u8], last_price: Price? = none, statement: Text? = none) -> Text {
  output_for(input, Options { file: none, last_price, statement }).page
}

pub fn refusal(exit_code: u8, message: Str) -> CommandResult {
  CommandResult { exit_code, stderr: "auction: {message}\n" }
}

test "an unknown member, or both options, ends with 2 and no output" with scenarios {
  with_tool(() => {
    name = each("Nobody", "ashby", "A1")
    expect run_command("members.csv --statement {name}")
      == refusal(2, "--statement: the member {name} has no order")
    expect run_command("members.csv --statement Ashby --deliveries")
      == refusal(2, "--deliveries and --statement can't be used together (see --help)")
  })
}

test "a member that could trade with itself ends with 1, and no output" with scenarios {
  rows = "Mill,,sell,10,5.00,\nAnn,,buy,10,12.00,\nM2,Mill,buy,5000,5.00,5000\n"
  option = each("", "--deliveries", "--statement Ann", "--statement Nobody")
  with_tool(() => {
    expect run_command(option, input: headers.with_both + rows)
      == refusal(1, "Mill could trade with itself, since its bid M2 is at or above its ask Mill")
  })
}

test "the report can't have two fills under one name, or one under no name" with scenarios {
  with_tool(() => {
    expect run_command("", input: "{headers.plain}Ann,buy,5,1\nAnn\u{200e},buy,5,1\ns,sell,10,1\n")
      == refusal(1, "id: looks the same as line 2's, on line 3")
    expect run_command("", input: "{headers.plain}\u{200e},buy,5,1\ns,sell,10,1\n")
      == refusal(1, "id: can't be blank, on line 2")
  })
}

test "an invisible character can't keep an order off its member's statement" with scenarios {
  rows = "A1,Ann,buy,10,12.00\nA2,Ann\u{202c},buy,5,12.00\nM1,Mill,sell,15,5.00\n"
  with_tool(() => {
    expect run_command("--statement Ann", input: headers.with_member + rows)
      == refusal(1, "member: looks the same as line 2's, on line 3")
  })
}

test "a blank Braille cell isn't an id" with scenarios {
  with_tool(() => {
    expect run_command("", input: "{headers.plain}\u{2800},buy,10,12.00\nMill,sell,10,5.00\n")
      == refusal(1, "id: can't be blank, on line 2")
  })
}

test "a slip in typing can't make a member trade with itself" with scenarios {
  rows = "B1,Brook Mill,buy,10,12.00\nB2,brook  mill,sell,10,5.00\n"
  with_tool(() => {
    expect run_command("--deliveries", input: headers.with_member + rows)
      == refusal(1, "member: looks the same as line 2's, on line 3")
  })
}

test "two stray quotes can't swallow an order whose line ends in a lone CR" with scenarios {
  rows = "\"Ann,buy,10,12.00\rPipe 3\",buy,10,9.00\nMill,sell,10,5.00\n"
  with_tool(() => {
    expect run_command("", input: headers.plain + rows)
      == refusal(1, "a quote is still open at the end of the line, on line 2")
  })
}

test "bad orders end with 1, and no report" with scenarios {
  with_tool(() => {
    expect run_command("", input: "{headers.plain}a,buy,0,1\n")
      == refusal(1, "quantity: must be at least 1, on line 2")
    expect run_command("", input: "{headers.plain}a,buy,1,1\na,sell,1,1\n")
      == refusal(1, "more than one order has the id a")
    expect run_command("", input: "{headers.plain}a,buy,{Int.max_value()},1\nb,buy,1,1\n")
      == refusal(1, "the buy orders add up to more than 9,223,372,036,854,775,807 lots")

    write_file("binary", [u8(0xff)])
    expect run_command("binary") == refusal(1, "the orders aren't UTF-8 text")
  })
}

test "a bad option or a missing file ends with 2" with scenarios {
  with_tool(() => {
    expect run_command("x") == refusal(2, `"x": no such file or folder`)
    expect run_command("week.csv --last-price -1")
      == refusal(2, "--last-price: can't be negative (see --help)")
    expect run_command("week.csv --last-price 1.005").exit_code == 2
  })
}

test "a reader that goes away ends the tool with 141" with scenarios {
  with_tool(() => {
    process = start_command("week.csv")
    process.close_output()
    expect process.wait_for_exit(1m) == 141
  })
}

// Changes one byte of a valid input, or truncates the input there.
test "damaged input doesn't crash or hang the program" (position: u16, new_byte: u8?) {
  var input = copy week
  index = Int(position) % input.size
  if new_byte is some(byte) { input[index] = byte } else { input.truncate(index) }
  _ = tasks.isolated(limits: tasks.Limits { cpu: :total(1s), memory: 1 << 28 }, () => {
    page_for(input, last_price: 11.80) catch e { "{e}" }
  })
}
