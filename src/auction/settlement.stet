// Settles a week: clears its auction, and works out who delivers what to whom.
pub module

part lemmas/deliveries

import sorted
import ./amounts { Amount }
import ./auction { Fill, Outcome, Refusal, has_repeated_id, is_malformed, orders_in }
import ./members { has_own_cross }
import ./orders { Id, Lots, Order, Price, Quantity, Side, Step, no_step }
import ./pairing { pair_up }

// `lines` has every order, earliest first, and `deliveries` is in the order that they were paired.
pub type Settlement {
  pub readonly outcome: Outcome,
  pub readonly lines: List<Line>,
  pub readonly deliveries: List<Delivery>,
}
  claim is_permutation(@lines, lines_in(@outcome))

  // Each member's deliveries add up to exactly the lots that its orders traded.
  claim every member: Id {
    delivered_by(member, @deliveries) == traded_by(member, @outcome.sells)
      and delivered_to(member, @deliveries) == traded_by(member, @outcome.buys)
  }

  // Together they're all that traded, and each is at the auction's price.
  claim @deliveries.sum(each => each.lots) == (@outcome.trade?.volume else 0)
  claim every each in @deliveries { @outcome.trade?.price == each.price }

  // No member delivers to itself, or both makes and takes deliveries.
  claim every one in @deliveries {
    every other in @deliveries { one.seller != other.buyer }
  }

pub spec fn traded_by(member: Str, fills: [Fill]) -> Int {
  fills.sum(fill => if fill.order.owner() == member { fill.lots } else { 0 })
}

pub spec fn delivered_by(member: Str, deliveries: [Delivery]) -> Int {
  deliveries.sum(each => if each.seller == member { each.lots } else { 0 })
}

pub spec fn delivered_to(member: Str, deliveries: [Delivery]) -> Int {
  deliveries.sum(each => if each.buyer == member { each.lots } else { 0 })
}

pub spec fn without_prices(deliveries: [Delivery]) -> [(Id, Id, Quantity)] {
  deliveries.map(each => (each.seller, each.buyer, each.lots))
}

pub spec fn lines_in(outcome: Outcome) -> [Line] {
  outcome.buys.map(fill => Line { order: fill.order, filled: fill.lots })
    + outcome.sells.map(fill => Line { order: fill.order, filled: fill.lots })
    + outcome.removals.map(removal => Line { order: removal.order, filled: none })
}

// An order, and the lots that it traded. `filled` is none if it was removed.
pub data Line { order: Order, filled: Lots? }

// The seller and the buyer are members.
pub data Delivery { seller: Id, buyer: Id, lots: Quantity, price: Price }

pub fn Delivery.amount(self) -> Amount {
  claim result.cents == @lots * @price.units

  Amount.of(@lots, @price)
}

// Takes what `auction.clear` does, and refuses the same orders.
pub fn Settlement.of(orders: [Order], last_price: Price?, round_to: Step = no_step) -> Settlement
    fails Refusal {
  claim terminates
  claim never panics except [sorted.SortedMap.count_one_more]  // That takes 2^48 members.
  claim fails == (is_malformed(orders) or has_own_cross(orders))
  claim if succeeds {
    auction.clear(orders, last_price, round_to) returns outcome and result.outcome == outcome
  }

  claim if succeeds { result.lines.map(line => line.order) == orders }

  outcome = auction.clear(orders, last_price, round_to)
  lines = lines_for(orders, outcome)
  proof lines_add_up(lines, outcome)
  deliveries = if outcome.trade is some(trade) { deliveries_for(lines, trade.price) } else { [] }
  proof deliveries_go_one_way(deliveries, outcome)
  Settlement { outcome, lines, deliveries }
}

// Rounding changes the price of each delivery, and not who delivers how many lots to whom.
pub proof fn rounding_keeps_deliveries(orders: [Order], last_price: Price?, step: Step) {
  claim if Settlement.of(orders, last_price, step) returns rounded
      and Settlement.of(orders, last_price) returns plain {
    without_prices(rounded.deliveries) == without_prices(plain.deliveries)
  }

  auction.rounding_changes_only_the_price(orders, last_price, step)
  if Settlement.of(orders, last_price, step) returns rounded
      and Settlement.of(orders, last_price) returns plain {
    prove rounded.lines == plain.lines
    if rounded.outcome.trade is some(after) and plain.outcome.trade is some(before) {
      lines_add_up(plain.lines, plain.outcome)
      price_plays_no_part(plain.lines, after.price, before.price)
    }
  }
}

fn lines_for(orders: [Order], outcome: Outcome) -> List<Line> {
  proved require is_permutation(outcome.all_orders(), orders), not has_repeated_id(orders)
  claim result.map(line => line.order) == orders
  claim is_permutation(result, lines_in(outcome))

  spec all = outcome.all_orders()
  proof ids_stay_distinct(all, orders)
  proof ids_of_parts(outcome)
  var filled = Map<Str, Lots>()
  record(edit filled, outcome.buys)
  record(edit filled, outcome.sells)

  prove every fill in outcome.buys { filled.get(fill.order.id) == fill.lots }
  prove every removal in outcome.removals { filled.get(removal.order.id) is none }
  prove all.map(order => Line { order, filled: filled.get(order.id) }) == lines_in(outcome)
  proof permutation_map(orders, all, order => Line { order, filled: filled.get(order.id) })
  orders.map(order => Line { order, filled: filled.get(order.id) })
}

fn record(edit filled: Map<Str, Lots>, fills: [Fill]) {
  from fills

  proved require not has_repeated_id(orders_in(fills))
  claim every fill in fills { filled.get(fill.order.id) == fill.lots }
  claim every id: Str {
    if every fill in fills { fill.order.id != id } { filled.get(id) == (old filled).get(id) }
  }

  for fill in fills { filled[fill.order.id] = fill.lots }
}

fn deliveries_for(lines: [Line], price: Price) -> List<Delivery> {
  proved require side_lots(lines, :sell) == side_lots(lines, :buy) <= Int.max_value()
  claim every member: Id {
    delivered_by(member, result) == member_lots(member, lines, :sell)
      and delivered_to(member, result) == member_lots(member, lines, :buy)
  }

  claim result.sum(each => each.lots) == side_lots(lines, :sell)
  claim every each in result { each.price == price }

  sellers = lots_by_member(lines, :sell)
  buyers = lots_by_member(lines, :buy)
  seller_names = sellers.keys()
  buyer_names = buyers.keys()
  pair_up(sellers.values(), buyers.values()).map(pair => Delivery {
    seller: seller_names[pair.seller],
    buyer: buyer_names[pair.buyer],
    lots: pair.lots,
    price,
  })
}

// The members are in the order of their earliest orders that traded, which is what breaks a tie.
fn lots_by_member(lines: [Line], side: Side) -> Map<Id, Lots> {
  proved require side_lots(lines, side) <= Int.max_value()
  claim result.values().sum() == side_lots(lines, side)
  claim every member: Id {
    (result.get(member) else 0) == member_lots(member, lines, side)
  }

  var totals = Map<Id, Lots>()
  for at, line in lines {
    invariant totals.values().sum() == side_lots(lines[..at], side)
    invariant every member: Id {
      (totals.get(member) else 0) == member_lots(member, lines[..at], side)
    }

    if line.order.side == side and line.filled is some(lots) and lots > 0 {
      totals.get_or_insert(line.order.owner(), 0) += lots
    }
  }

  totals
}
