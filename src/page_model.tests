// What the report and a statement should say, cell by cell, for tests on drawn weeks.
import auction { Outcome, Removal }
import auction/amounts { Amount }
import auction/orders { Order }
import auction/settlement { Delivery }
import ./spreadsheets { two_places }

// A page's lines, with a bar in place of the spaces between cells.
pub fn unaligned(printed: Str) -> List<Text> {
  printed.lines().map(line => {
    line.split_text("  ").filter(cell => not cell.is_blank()).map(cell => cell.trim()).join("|")
  })
}

// What the report's lines should be. This calls none of the report's functions.
pub fn expected_report(outcome: Outcome) -> List<Text> {
  var lines: List<Text> = ["Nothing traded."]
  if outcome.trade is some(trade) {
    noun = if trade.volume == 1 { "lot" } else { "lots" }
    lines = ["Traded {trade.volume.with_commas()} {noun} at {two_places(trade.price)}."]
  }

  for (title, fills) in [("Buyer", outcome.buys), ("Seller", outcome.sells)] {
    if not fills.is_empty() { lines.append(["", "{title}|Limit|Quantity|Minimum|Filled"]) }
    for fill in fills {
      lines.push("{fill.order.id}|{expected_terms(fill.order)}|{fill.lots}")
    }
  }

  if not outcome.removals.is_empty() {
    lines.append(["", "Removed|Side|Limit|Quantity|Minimum|Offered|At price"])
  }

  for Removal { order, price, offered } in outcome.removals {
    side = if order.side == :buy { "buy" } else { "sell" }
    lines.push("{order.id}|{side}|{expected_terms(order)}|{offered}|{two_places(price)}")
  }

  lines
}

fn expected_terms(order: Order) -> Text {
  minimum = if order.minimum > 1 { "{order.minimum}" } else { "-" }
  "{two_places(order.limit)}|{order.quantity}|{minimum}"
}

// What a statement's lines should be, given only what its member may know.
pub fn expected_statement(
  member: Str,
  orders: [Order],
  outcome: Outcome,
  own: [Delivery],
) -> List<Text> {
  var lines: List<Text> = ["Statement for {member}", expected_report(outcome)[0], ""]
  lines.push("Order|Side|Limit|Quantity|Minimum|Filled")
  var total = 0
  for order in orders {
    fill = (outcome.buys + outcome.sells).first_where(each => each.order == order)?.lots
    filled = if fill is some(lots) { "{lots}" } else { "removed" }
    lines.push("{order.id}|{order.side.name}|{expected_terms(order)}|{filled}")
    total += fill else 0
  }

  first = own.first() else return lines + ["", "Nothing to settle."]
  is_buyer = first.buyer == member
  lines.append(["", "{if is_buyer { "From" } else { "To" }}|Lots|Amount"])
  for Delivery { seller, buyer, lots, price } in own {
    lines.push("{if is_buyer { seller } else { buyer }}|{lots}|{Amount.of(lots, price)}")
  }

  lines + ["", "{if is_buyer { "Pays" } else { "Receives" }} {Amount.of(total, first.price)}."]
}
