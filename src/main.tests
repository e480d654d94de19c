// The command's exit codes, and the helpers that other tests run it with. The tests of each page
// and of the orders' file are beside the module that writes or reads it.
import tasks
import server/scenarios { CommandResult, run_command, start_command, write_file }
import ./headers

const week: [u8] = embed "../examples/week.csv"
const members: [u8] = embed "../examples/members.csv"

// Runs a scene on a simulated machine that has the real main, and the two files in examples/.
pub fn with_tool(scene: fn()) {
  scenarios.run(main, autostart: false, () => {
    write_file("week.csv", week)
    write_file("members.csv", members)
    scene()
  })
}

// What the command prints for some orders. This needs no simulated machine, so it's quicker.
pub fn page_for(input: [u8], last_price: Price? = none, statement: Text? = none) -> Text {
  output_for(input, Options { file: none, last_price, statement }).page
}

pub fn refusal(exit_code: u8, message: Str) -> CommandResult {
  CommandResult { exit_code, stderr: "auction: {message}\n" }
}

test "bad orders end with 1, and no report" with scenarios {
  with_tool(() => {
    expect run_command("", input: "{headers.plain}a,buy,0,1\n")
      == refusal(1, "quantity: must be at least 1, on line 2")
    expect run_command("", input: "{headers.plain}a,buy,1,1\na,sell,1,1\n")
      == refusal(1, "more than one order has the id a")
    expect run_command("", input: "{headers.plain}a,buy,{Int.max_value()},1\nb,buy,1,1\n")
      == refusal(1, "the buy orders add up to more than 9,223,372,036,854,775,807 lots")

    write_file("binary", [u8(0xff)])
    expect run_command("binary") == refusal(1, "the orders aren't UTF-8 text")
  })
}

test "a member that could trade with itself ends with 1, and no output" with scenarios {
  rows = "Mill,,sell,10,5.00,\nAnn,,buy,10,12.00,\nM2,Mill,buy,5000,5.00,5000\n"
  option = each("", "--deliveries", "--statement Ann", "--statement Nobody")
  with_tool(() => {
    expect run_command(option, input: headers.with_both + rows)
      == refusal(1, "Mill could trade with itself, since its bid M2 is at or above its ask Mill")
  })
}

test "an unknown member, or both options, ends with 2 and no output" with scenarios {
  with_tool(() => {
    name = each("Nobody", "ashby", "A1")
    expect run_command("members.csv --statement {name}")
      == refusal(2, "--statement: the member {name} has no order")
    expect run_command("members.csv --statement Ashby --deliveries")
      == refusal(2, "--deliveries and --statement can't be used together (see --help)")
  })
}

test "--statement takes a member's name in its exact case" with scenarios {
  rows = "A1,Ann,buy,10,12.00\nM1,Mill,sell,10,5.00\n"
  with_tool(() => {
    expect run_command("--statement ann", input: headers.with_member + rows)
      == refusal(2, "--statement: the member ann has no order")
  })
}

test "a bad option or a missing file ends with 2" with scenarios {
  with_tool(() => {
    expect run_command("x") == refusal(2, `"x": no such file or folder`)
    expect run_command("week.csv --last-price -1")
      == refusal(2, "--last-price: can't be negative (see --help)")
    expect run_command("week.csv --last-price 1.005").exit_code == 2
  })
}

test "a reader that goes away ends the tool with 141" with scenarios {
  with_tool(() => {
    process = start_command("week.csv")
    process.close_output()
    expect process.wait_for_exit(1m) == 141
  })
}

// Changes one byte of a valid input, or truncates the input there.
test "damaged input doesn't crash or hang the program" (position: u16, new_byte: u8?) {
  var input = copy week
  index = Int(position) % input.size
  if new_byte is some(byte) { input[index] = byte } else { input.truncate(index) }
  _ = tasks.isolated(limits: tasks.Limits { cpu: :total(1s), memory: 1 << 28 }, () => {
    page_for(input, last_price: 11.80) catch e { "{e}" }
  })
}
