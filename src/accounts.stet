// Writes the deliveries as CSV for the accounts.
import auction/settlement { Delivery }

pub data Formula { name: Text }

Formula is Shown {
  fn text(self) -> Text {
    "--deliveries: a spreadsheet would run the name {@name} as a formula"
  }
}

// Fails at the first name that a spreadsheet would run.
pub fn render(deliveries: [Delivery]) -> Text {
  var output = "seller,buyer,lots,price,amount\n"
  for delivery in deliveries {
    Delivery { seller, buyer, lots, price } = delivery
    output.add("{cell(seller)},{cell(buyer)},{lots},{price},{delivery.amount()}\n")
  }

  output
}

// The csv library would also quote a name that starts with U+FEFF, which doesn't need it here.
fn cell(name: Str) -> Text {
  if name.get(0) is some('=' | '+' | '-' | '@') { fail Formula { name } }
  needs_quotes = name.bytes.any(byte => byte is ',' | '"' | '\r' | '\n')
  if needs_quotes { "\"{name.replace("\"", "\"\"")}\"" } else { name }
}
