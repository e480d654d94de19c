// Writes an outcome for people to read.
import auction { Fill, Outcome, Removal }
import unicode
import auction/orders { Order }

pub fn render(outcome: Outcome) -> Text {
  var sections: List<Text> = [headline(outcome)]
  if not outcome.buys.is_empty() { sections.push(fill_table("Buyer", outcome.buys)) }
  if not outcome.sells.is_empty() { sections.push(fill_table("Seller", outcome.sells)) }
  if not outcome.removals.is_empty() { sections.push(removal_table(outcome.removals)) }
  sections.join("\n")
}

fn headline(outcome: Outcome) -> Text {
  trade = outcome.trade else return "Nothing traded.\n"
  "Traded {trade.volume.with_noun("lot", "lots")} at {trade.price}.\n"
}

fn fill_table(title: Str, fills: [Fill]) -> Text {
  var rows: List<List<Text>> = [[title, "Limit", "Quantity", "Minimum", "Filled"]]
  for Fill { order, lots } in fills { rows.push([order.id] + terms(order) + ["{lots}"]) }
  unicode.format_table(rows, [:left, :right, :right, :right, :right])
}

fn removal_table(removals: [Removal]) -> Text {
  var rows: List<List<Text>> = [
    ["Removed", "Side", "Limit", "Quantity", "Minimum", "Offered", "At price"],
  ]
  for Removal { order, price, offered } in removals {
    rows.push([order.id, order.side.name] + terms(order) + ["{offered}", "{price}"])
  }

  unicode.format_table(rows, [:left, :left, :right, :right, :right, :right, :right])
}

fn terms(order: Order) -> List<Text> {
  ["{order.limit}", "{order.quantity}", if order.minimum == 1 { "-" } else { "{order.minimum}" }]
}
