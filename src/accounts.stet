// Writes the deliveries as CSV for the accounts.
import auction/settlement { Delivery }

pub fn render(deliveries: [Delivery]) -> Text {
  var output = "seller,buyer,lots,price,amount\n"
  for delivery in deliveries {
    Delivery { seller, buyer, lots, price } = delivery
    output.add("{cell(seller)},{cell(buyer)},{lots},{price},{delivery.amount()}\n")
  }

  output
}

// The csv library would also quote a name that starts with U+FEFF, which doesn't need it here.
fn cell(name: Str) -> Text {
  needs_quotes = name.bytes.any(byte => byte is ',' | '"' | '\r' | '\n')
  if needs_quotes { "\"{name.replace("\"", "\"\"")}\"" } else { name }
}
