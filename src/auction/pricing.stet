// Chooses the one price at which everybody trades.
import ./orders { Lots, Money, Order, Price, Quantity, on_side, total_lots, willing_lots }
import ./queues { Queue, unwilling_from, willing_through }

// A price, and the number of lots that change hands at it.
pub data Trade { price: Price, volume: Quantity }

const cent: Money = 0.01

// The lots that could change hands at a price.
pub spec fn volume_at(buys: [Order], sells: [Order], price: Price) -> Int {
  min(willing_lots(buys, price), willing_lots(sells, price))
}

// The lots that buyers want at a price, and wouldn't get.
pub spec fn leftover_demand(buys: [Order], sells: [Order], price: Price) -> Int {
  willing_lots(buys, price) - volume_at(buys, sells, price)
}

pub spec fn distance(price: Price, last_price: Price?) -> Int {
  if last_price is some(last) { max(price.units - last.units, last.units - price.units) } else { 0 }
}

// Whether one price is better than another: by volume, then leftover demand, then closeness.
spec fn is_better(a: Price, b: Price, buys: [Order], sells: [Order], last_price: Price?) -> Bool {
  extra_volume = volume_at(buys, sells, a) - volume_at(buys, sells, b)
  if extra_volume != 0 { return extra_volume > 0 }
  extra_leftover = leftover_demand(buys, sells, a) - leftover_demand(buys, sells, b)
  if extra_leftover != 0 { return extra_leftover < 0 }
  distance(a, last_price) < distance(b, last_price)
}

// Whether a price is halfway, rounded down, between the lowest and the highest that are as good.
spec fn is_middle(chosen: Price, buys: [Order], sells: [Order]) -> Bool {
  any low: Price {
    any high: Price {
      chosen.units == (low.units + high.units) / 2
        and are_tied_prices(low, high, chosen, buys, sells)
    }
  }
}

spec fn are_tied_prices(
  low: Price,
  high: Price,
  chosen: Price,
  buys: [Order],
  sells: [Order],
) -> Bool {
  low <= high and every price: Price {
    (low <= price <= high) == (not is_better(chosen, price, buys, sells, none))
  }
}

// Whether a trade is all that its price allows, and no price is better. To have none is only best
// if nothing trades at any price.
pub spec fn is_best(trade: Trade?, buys: [Order], sells: [Order], last_price: Price?) -> Bool {
  chosen = trade else return every price: Price { volume_at(buys, sells, price) == 0 }
  chosen.volume == volume_at(buys, sells, chosen.price)
    and is_best_price(chosen.price, buys, sells, last_price)
}

pub spec fn is_best_price(
  chosen: Price,
  buys: [Order],
  sells: [Order],
  last_price: Price?,
) -> Bool {
  (every other: Price { not is_better(other, chosen, buys, sells, last_price) })
    and if last_price is none { is_middle(chosen, buys, sells) }
}

// Whether a trade is all that its price allows, and no price trades more, or as much with less
// demand left over.
pub spec fn trades_most(trade: Trade?, buys: [Order], sells: [Order]) -> Bool {
  chosen = trade else return every price: Price { volume_at(buys, sells, price) == 0 }
  chosen.volume == volume_at(buys, sells, chosen.price)
    and every other: Price { not is_better(other, chosen.price, buys, sells, none) }
}

// Chooses among all prices in whole cents, and not just the limits. Minimums play no part here.
// Returns none if nothing trades at any price.
pub fn best_trade(buys: Queue, sells: Queue, last_price: Price?) -> Trade? {
  require buys.side == :buy and sells.side == :sell
  claim is_best(result, buys.orders, sells.orders, last_price)

  volume = try Quantity.of(greatest_volume(buys, sells))

  // That many lots trade from the limit of the last seller served up to that of the last buyer.
  last_buyer = buys.orders[buys.last_served(volume)]
  last_seller = sells.orders[sells.last_served(volume)]
  high = last_buyer.limit
  var low = last_seller.limit

  // Leftover demand is least at the top, and only grows where the price lets in another buyer.
  if buys.orders.first_where(order => order.limit < high) is some(outbid) {
    low = max(low, outbid.limit + cent)
  }

  prove low <= high
  prove every price: Price {
    if low <= price <= high {
      willing_lots(buys.orders, price) == willing_lots(buys.orders, high)
    }
  } by {
    prove every order in buys.orders { order.accepts(price) == order.accepts(high) }
  }

  prove every price: Price {
    if last_seller.limit <= price < low {
      willing_lots(buys.orders, price) > willing_lots(buys.orders, high)
    }
  }

  price = if last_price is some(last) { last.clamp(low, high) } else { middle(low, high) }
  prove are_tied_prices(low, high, price, buys.orders, sells.orders)
  prove if last_price is none { price.units == (low.units + high.units) / 2 }
  Trade { price, volume }
}

// Pairs the best bids with the best asks, lot for lot, until a bid is below its ask.
fn greatest_volume(buys: Queue, sells: Queue) -> Lots {
  require buys.side == :buy and sells.side == :sell
  claim every price: Price { volume_at(buys.orders, sells.orders, price) <= result }
  claim result == 0 or any price: Price { volume_at(buys.orders, sells.orders, price) >= result }

  // `bought` and `sold` count the lots in the orders ahead of the next buy and the next sell.
  var next_buy = 0, next_sell = 0, bought = 0, sold = 0
  spec var witness: Price = 0  // A price at which the lots paired so far can all trade.
  while next_buy < buys.orders.size and next_sell < sells.orders.size {
    invariant bought == total_lots(buys.orders[..next_buy])
    invariant sold == total_lots(sells.orders[..next_sell])

    // Neither side gets ahead of the other by more than the other's next order.
    invariant next_buy < buys.orders.size and sold <= bought + buys.orders[next_buy].quantity
      or sold <= bought

    // The same, the other way round.
    invariant next_sell < sells.orders.size and bought <= sold + sells.orders[next_sell].quantity
      or bought <= sold

    // So all that's been counted can trade at the witness.
    invariant volume_at(buys.orders, sells.orders, witness) >= max(bought, sold)

    buy = buys.orders[next_buy]
    sell = sells.orders[next_sell]
    if buy.limit < sell.limit { break }
    spec witness = buy.limit

    // Every buyer so far accepts that price.
    proof willing_through(buys, next_buy, witness)

    // So does every seller so far.
    proof willing_through(sells, next_sell, witness)

    if bought + buy.quantity <= sold + sell.quantity {
      bought += buy.quantity
      next_buy += 1
    } else {
      sold += sell.quantity
      next_sell += 1
    }
  }

  // At any price, the next buyer or the next seller refuses, if there is one.
  prove every price: Price {
    volume_at(buys.orders, sells.orders, price) <= max(bought, sold)
  } by {
    if next_buy == buys.orders.size or not buys.orders[next_buy].accepts(price) {
      unwilling_from(buys, next_buy, price)
    } else {
      unwilling_from(sells, next_sell, price)
    }
  }

  max(bought, sold)
}

fn middle(low: Price, high: Price) -> Price { low + (high - low).div(2, :floor) }

// The price doesn't depend on the order in which each side is listed.
pub proof fn same_lots_same_price(
  trade: Trade,
  buys: [Order],
  sells: [Order],
  other_buys: [Order],
  other_sells: [Order],
  last_price: Price?,
) {
  require is_permutation(buys, other_buys), is_permutation(sells, other_sells)
  require is_best(trade, buys, sells, last_price)
  claim is_best(trade, other_buys, other_sells, last_price)

  prove every price: Price {
    willing_lots(buys, price) == willing_lots(other_buys, price)
      and willing_lots(sells, price) == willing_lots(other_sells, price)
  }
}

// Whether two auctions trade the same volume at a price, and if that's any, have the same demand.
pub spec fn trade_alike(
  buys: [Order],
  sells: [Order],
  other_buys: [Order],
  other_sells: [Order],
  price: Price,
) -> Bool {
  volume = volume_at(buys, sells, price)
  volume == volume_at(other_buys, other_sells, price)
    and if volume > 0 { willing_lots(buys, price) == willing_lots(other_buys, price) }
}

// The price doesn't depend on what's offered at prices where nothing trades.
pub proof fn same_trading_same_price(
  chosen: Price,
  buys: [Order],
  sells: [Order],
  other_buys: [Order],
  other_sells: [Order],
  last_price: Price?,
) {
  require every price: Price { trade_alike(buys, sells, other_buys, other_sells, price) }
  require volume_at(buys, sells, chosen) > 0, is_best_price(chosen, buys, sells, last_price)
  claim is_best_price(chosen, other_buys, other_sells, last_price)

  prove every price: Price {
    not is_better(price, chosen, other_buys, other_sells, last_price)
  } by {
    prove not is_better(price, chosen, buys, sells, last_price)
  }

  prove every price: Price {
    is_better(chosen, price, buys, sells, none)
      == is_better(chosen, price, other_buys, other_sells, none)
  }

  prove every low: Price {
    every high: Price {
      if are_tied_prices(low, high, chosen, buys, sells) {
        are_tied_prices(low, high, chosen, other_buys, other_sells)
      }
    }
  }

  prove if last_price is none { is_middle(chosen, other_buys, other_sells) }
}

proof fn demand_falls_and_supply_rises(book: [Order], low: Price, high: Price) {
  require low <= high
  claim willing_lots(on_side(book, :buy), low) >= willing_lots(on_side(book, :buy), high)
  claim willing_lots(on_side(book, :sell), low) <= willing_lots(on_side(book, :sell), high)
}

// Only one price is the best.
pub proof fn best_price_is_unique(a: Price, b: Price, book: [Order], last_price: Price?) {
  spec buys = on_side(book, :buy)
  spec sells = on_side(book, :sell)

  require is_best_price(a, buys, sells, last_price), is_best_price(b, buys, sells, last_price)

  claim a == b

  prove not is_better(a, b, buys, sells, last_price)
    and not is_better(b, a, buys, sells, last_price)
  if last_price is some(last) {
    // If they were on either side of last week's price, that would be better than both.
    if min(a, b) <= last <= max(a, b) {
      demand_falls_and_supply_rises(book, min(a, b), last)
      demand_falls_and_supply_rises(book, last, max(a, b))
      prove not is_better(last, a, buys, sells, last_price)
    }
  } else {
    prove every price: Price {
      is_better(a, price, buys, sells, none) == is_better(b, price, buys, sells, none)
    }
  }
}
