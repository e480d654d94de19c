// Writes orders as CSV for tests, in any of the ways that README.md and NOTES.md allow. It doesn't
// use the csv library, which the reader does.
import random { Rng }
import auction/draws { one_of }
import auction/orders { Order, Price }

// Gives each order an id that a careless reader or report might split, change or skip.
pub fn with_awkward_ids(edit rng: Rng, orders: [Order]) -> List<Order> {
  starts: List<Text> = ["", "B, Ltd ", "\"Al\" ", "Müller ", "ANN ", "#", "'=", "007", "buy,1,"]
  orders.map(order => Order { ..order, id: one_of(edit rng, starts) + order.id })
}

pub fn two_places(price: Price) -> Text { "{price.units / 100}.{(price.units % 100).zero_pad(2)}" }

pub fn write(edit rng: Rng, orders: [Order]) -> Text {
  var columns: List<Text> = ["id", "side", "quantity", "limit"]
  if orders.any(order => order.minimum > 1) or rng.chance(0.5) { columns.push("minimum") }
  if orders.any(order => order.member is not none) or rng.chance(0.5) { columns.push("member") }
  rng.shuffle(edit columns)

  var rows = [columns.map(name => if rng.chance(0.3) { name.upper_ascii() } else { name })].list()
  for order in orders { rows.push(columns.map(name => cell(edit rng, order, name))) }

  line_end = one_of(edit rng, ["\n", "\r\n"])
  var lines = List<Text>()
  for row in rows {
    if rng.chance(0.1) {
      blank_row = List.filled(rng.below(8), Text())
      lines.push(line(edit rng, blank_row))
    }

    lines.push(line(edit rng, row))
  }

  "{one_of(edit rng, ["", "\u{feff}"])}{lines.join(line_end)}{one_of(edit rng, ["", line_end])}"
}

fn cell(edit rng: Rng, order: Order, column: Str) -> Text {
  is_brief = rng.chance(0.5)
  match column {
    "id" => order.id
    "member" => order.member?.value else ""
    "side" => if order.side == :buy { "buy" } else { "sell" }
    "quantity" => "{order.quantity}"
    "limit" => {
      full = two_places(order.limit)
      if is_brief { full.trim_suffix("0").trim_suffix(".0") } else { full }
    }
    "minimum" => if is_brief and order.minimum == 1 { "" } else { "{order.minimum}" }
    else => panic("that's all of the columns")
  }
}

fn line(edit rng: Rng, row: [Text]) -> Text {
  row.map(text => quoted_and_padded(edit rng, text)).join(",")
}

fn quoted_and_padded(edit rng: Rng, text: Str) -> Text {
  spaces = ["", "", "", "", "\t", "\u{a0}", "\u{202f} ", "\u{3000}"]
  padded = "{one_of(edit rng, spaces)}{text}{one_of(edit rng, spaces)}"
  is_quoted = text.has(',') or text.has('"') or rng.chance(0.2)
  written = if is_quoted { "\"{padded.replace("\"", "\"\"")}\"" } else { padded }
  "{" ".repeat(rng.below(2))}{written}{" ".repeat(rng.below(2))}"
}
