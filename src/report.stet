// Writes an outcome, or a member's statement, for people to read.
import auction { Fill, Outcome, Removal, Trade }
import unicode
import auction/orders { Order }
import auction/settlement { Delivery, Line }
import auction/statements { Statement }
import ./names

// The widest id that the other rows are padded to, in terminal columns.
const widest_aligned_id = 80

pub fn render(outcome: Outcome) -> Text {
  var sections: List<Text> = [headline(outcome.trade)]
  if not outcome.buys.is_empty() { sections.push(fill_table("Buyer", outcome.buys)) }
  if not outcome.sells.is_empty() { sections.push(fill_table("Seller", outcome.sells)) }
  if not outcome.removals.is_empty() { sections.push(removal_table(outcome.removals)) }
  sections.join("\n")
}

// This is only given the statement, so nothing else about the week can reach the page.
pub fn render_statement(statement: Statement) -> Text {
  title = "Statement for {names.as_printed(statement.member)}\n"
  settling = match statement.balance {
    :pays(amount) => {
      "{delivery_table("From", statement.deliveries, each => each.seller)}\nPays {amount}.\n"
    }
    :receives(amount) => {
      "{delivery_table("To", statement.deliveries, each => each.buyer)}\nReceives {amount}.\n"
    }
    :nothing_to_settle => "Nothing to settle.\n"
  }

  "{title}{headline(statement.trade)}\n{order_table(statement.lines)}\n{settling}"
}

fn headline(traded: Trade?) -> Text {
  trade = traded else return "Nothing traded.\n"
  "Traded {trade.volume.with_noun("lot", "lots")} at {trade.price}.\n"
}

fn fill_table(title: Str, fills: [Fill]) -> Text {
  var rows: List<List<Text>> = [[title, "Limit", "Quantity", "Minimum", "Filled"]]
  for Fill { order, lots } in fills { rows.push([order.id] + terms(order) + ["{lots}"]) }
  aligned(rows, [:left, :right, :right, :right, :right])
}

fn removal_table(removals: [Removal]) -> Text {
  var rows: List<List<Text>> = [
    ["Removed", "Side", "Limit", "Quantity", "Minimum", "Offered", "At price"],
  ]
  for Removal { order, price, offered } in removals {
    rows.push([order.id, order.side.name] + terms(order) + ["{offered}", "{price}"])
  }

  aligned(rows, [:left, :left, :right, :right, :right, :right, :right])
}

fn order_table(lines: [Line]) -> Text {
  var rows: List<List<Text>> = [["Order", "Side", "Limit", "Quantity", "Minimum", "Filled"]]
  for Line { order, filled } in lines {
    outcome = if filled is some(lots) { "{lots}" } else { "removed" }
    rows.push([order.id, order.side.name] + terms(order) + [outcome])
  }

  aligned(rows, [:left, :left, :right, :right, :right, :right])
}

fn delivery_table(title: Str, deliveries: [Delivery], partner: fn(Delivery) -> Text) -> Text {
  var rows: List<List<Text>> = [[title, "Lots", "Amount"]]
  for delivery in deliveries {
    rows.push([partner(delivery), "{delivery.lots}", "{delivery.amount()}"])
  }

  aligned(rows, [:left, :right, :right])
}

fn terms(order: Order) -> List<Text> {
  ["{order.limit}", "{order.quantity}", if order.minimum == 1 { "-" } else { "{order.minimum}" }]
}

// A row with a very long id is laid out by itself, or every other row would be as long.
fn aligned(rows: [List<Text>], alignments: [unicode.Align]) -> Text {
  padded = unicode.format_table(rows.filter(has_short_id), alignments)
  var padded_lines = padded.split('\n'), output = ""
  for row in rows {
    if has_short_id(row) {
      output.add(padded_lines.next() else panic("a table has a line for each row"))
      output.push('\n')
    } else {
      output.add(unicode.format_table([row], alignments))
    }
  }

  output
}

fn has_short_id(row: List<Text>) -> Bool {
  // It's measured as it's shown, since a control character has no width until it's replaced.
  unicode.display_width(names.as_printed(row[0])) <= widest_aligned_id
}
