// Settles a week: clears its auction, and works out who delivers what to whom.
pub module

import ./amounts { Amount }
import ./auction { Outcome, Refusal }
import ./orders { Id, Lots, Order, Price, Quantity, Side }
import ./pairing { pair_up }

// `lines` has every order, earliest first, and `deliveries` is in the order that they were paired.
pub type Settlement {
  pub readonly outcome: Outcome,
  pub readonly lines: List<Line>,
  pub readonly deliveries: List<Delivery>,
}

// An order, and the lots that it traded. `filled` is none if it was removed.
pub data Line { order: Order, filled: Lots? }

// The seller and the buyer are members.
pub data Delivery { seller: Id, buyer: Id, lots: Quantity, price: Price }

pub fn Delivery.amount(self) -> Amount { Amount.of(@lots, @price) }

// Takes what `auction.clear` does, and refuses the same orders.
pub fn Settlement.of(orders: [Order], last_price: Price?) -> Settlement fails Refusal {
  outcome = auction.clear(orders, last_price)
  lines = lines_for(orders, outcome)
  deliveries = if outcome.trade is some(trade) { deliveries_for(lines, trade.price) } else { [] }
  Settlement { outcome, lines, deliveries }
}

fn lines_for(orders: [Order], outcome: Outcome) -> List<Line> {
  var filled = Map<Str, Lots>()
  for fill in outcome.buys { filled[fill.order.id] = fill.lots }
  for fill in outcome.sells { filled[fill.order.id] = fill.lots }
  orders.map(order => Line { order, filled: filled.get(order.id) })
}

fn deliveries_for(lines: [Line], price: Price) -> List<Delivery> {
  sellers = lots_by_member(lines, :sell)
  buyers = lots_by_member(lines, :buy)
  pair_up(sellers.values(), buyers.values()).map(pair => Delivery {
    seller: sellers.key_at(pair.seller),
    buyer: buyers.key_at(pair.buyer),
    lots: pair.lots,
    price,
  })
}

// The members are in the order of their earliest orders that traded, which is what breaks a tie.
fn lots_by_member(lines: [Line], side: Side) -> Map<Id, Lots> {
  var totals = Map<Id, Lots>()
  for line in lines {
    if line.order.side == side and line.filled is some(lots) and lots > 0 {
      totals.get_or_insert(line.order.owner(), 0) += lots
    }
  }

  totals
}
