// Chooses the one price at which everybody trades.
import ./orders { Lots, Money, Price, Quantity }
import ./queues { Queue }

// A price, and the number of lots that change hands at it.
pub data Trade { price: Price, volume: Quantity }

const cent: Money = 0.01

// Chooses among all prices in whole cents, and not just the limits. Minimums play no part here.
// Returns none if nothing trades at any price.
pub fn best_trade(buys: Queue, sells: Queue, last_price: Price?) -> Trade? {
  volume = try Quantity.of(greatest_volume(buys, sells))

  // That many lots trade from the limit of the last seller served up to that of the last buyer.
  high = buys.orders[buys.last_served(volume)].limit
  var low = sells.orders[sells.last_served(volume)].limit

  // Leftover demand is least at the top, and only grows where the price lets in another buyer.
  if buys.orders.first_where(order => order.limit < high) is some(outbid) {
    low = max(low, outbid.limit + cent)
  }

  price = if last_price is some(last) { last.clamp(low, high) } else { middle(low, high) }
  Trade { price, volume }
}

// Pairs the best bids with the best asks, lot for lot, until a bid is below its ask.
fn greatest_volume(buys: Queue, sells: Queue) -> Lots {
  // `bought` and `sold` count the lots in the orders ahead of the next buy and the next sell.
  var next_buy = 0, next_sell = 0, bought = 0, sold = 0
  while next_buy < buys.orders.size and next_sell < sells.orders.size {
    buy = buys.orders[next_buy]
    sell = sells.orders[next_sell]
    if buy.limit < sell.limit { break }
    if bought + buy.quantity <= sold + sell.quantity {
      bought += buy.quantity
      next_buy += 1
    } else {
      sold += sell.quantity
      next_sell += 1
    }
  }

  max(bought, sold)
}

fn middle(low: Price, high: Price) -> Price { low + (high - low).div(2, :floor) }
