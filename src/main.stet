// auction [FILE] [--last-price PRICE] [--round-to STEP] [--deliveries | --statement MEMBER]
//
// Reads a week's orders, clears the auction and prints the report, the deliveries or a statement.
import auction { Outcome }
import cli
import io
import system
import auction/orders { Order, Price, Step, no_step }
import auction/settlement { Settlement }
import auction/statements { Statement }
import ./accounts
import ./order_file
import ./report

// Clears a sealed auction at one price. FILE, or else standard input, is CSV with the columns id,
// member, side, quantity, limit and minimum, and the earliest order first.
data Options {
  file: cli.File?,
  last_price: Price?,        // last week's price, which breaks the final tie
  round_to: Step = no_step,  // round the price to a multiple of this, if the orders' limits allow
  deliveries: Bool = false,  // print who delivers what to whom, as CSV, in place of the report
  statement: Text?,          // print a page to send to this member, in place of the report
}

Options is cli.Cli {
  file as "FILE",
  last_price as "--last-price PRICE",
  round_to as "--round-to STEP",
  statement as "--statement MEMBER"
}

data NotUtf8 {}

NotUtf8 is Shown {
  fn text(self) -> Text { "the orders aren't UTF-8 text" }
}

data UnknownMember { name: Text }

UnknownMember is Shown {
  fn text(self) -> Text { "--statement: the member {@name} has no order" }
}

// The page is for standard output, and the warning is for standard error.
data Output { page: Text, warning: Text? = none }

fn Output.of(take page: Text, outcome: Outcome, step: Step) -> Output {
  if outcome.trade is some(trade) and outcome.misses_nearest_multiple(step) {
    reason = "the orders don't allow the nearest multiple of {step}"
    return Output { page, warning: "{reason}, so the price is {trade.price}" }
  }

  Output { page }
}

fn orders_in(input: [u8]) -> List<Order> {
  text = input.utf8() else fail NotUtf8 {}
  order_file.parse(text)
}

fn output_for(input: [u8], options: Options) -> Output {
  Options { last_price, round_to, .. } = options
  if options.statement is some(member) {
    settled = Settlement.of(orders_in(input), last_price, round_to)
    statement = Statement.of(settled, member) else fail UnknownMember { name: member }
    Output.of(report.render_statement(statement), settled.outcome, round_to)
  } else if options.deliveries {
    settled = Settlement.of(orders_in(input), last_price, round_to)
    Output.of(accounts.render(settled.deliveries), settled.outcome, round_to)
  } else {
    outcome = auction.clear(orders_in(input), last_price, round_to)
    Output.of(report.render(outcome), outcome, round_to)
  }
}

// Prints the message on standard error, with any control characters escaped, and returns the code.
fn report_error(exit_code: u8, message: Str) -> u8 {
  io.report(exit_code, "auction: {system.unquoted_line(message)}")
}

fn main() -> u8 {
  options = cli.read<Options>("auction") catch e { return cli.report(e) }
  if options.deliveries and options.statement is not none {
    return cli.report(cli.invalid("auction", "--deliveries and --statement can't be used together"))
  }

  input = io.reader_or_stdin(options.file?.path()).read_all() catch e {
    return report_error(2, "{e}")
  }

  output = output_for(input, options) catch e {
    return report_error(if e is UnknownMember(_) { 2 } else { 1 }, "{e}")
  }

  io.with_stdout(print => print(output.page)) catch e {
    return report_error(3, "the report is incomplete: {e}")
  }

  // This comes last, since a run that fails gives only its error.
  if output.warning is some(warning) { io.print_error("auction: {warning}") }
  0
}
