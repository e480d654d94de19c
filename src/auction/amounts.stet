// What's owed for some lots.
pub module

import ./orders { Lots, Price }

// An exact sum of money. It can be too large for a Decimal, though a price never is.
pub data Amount { cents: i128 } where cents >= 0

pub fn Amount.of(lots: Lots, price: Price) -> Amount {
  claim result.cents == lots * price.units

  Amount { cents: i128(lots) * price.units }
}

Amount is Shown {
  fn text(self) -> Text { "{@cents / 100}.{Int(@cents % 100).zero_pad(2)}" }
}
