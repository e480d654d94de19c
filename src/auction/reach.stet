// Finds the orders whose minimums are more than the other side could ever give them.
import ./orders { Lots, Side }
import ./queues { Queue }

// Where an order is in its side's queue, and the lots that are within its reach.
pub data OutOfReach { side: Side, at: Size, lots: Lots }

// Of the orders that are out of reach on either side, finds the one with the largest minimum, or
// the latest of those that tie.
pub fn next_out_of_reach(buys: Queue, sells: Queue) -> OutOfReach? {
  require buys.side == :buy and sells.side == :sell

  buy = next_on_side(buys, sells) else return next_on_side(sells, buys)
  sell = next_on_side(sells, buys) else return buy
  if urgency(buys, buy.at) > urgency(sells, sell.at) { buy } else { sell }
}

// The order with the greatest of these is removed first.
fn urgency(queue: Queue, at: Size) -> (Int, Int) {
  require at < queue.orders.size

  (queue.orders[at].minimum, queue.times[at])
}

fn next_on_side(own: Queue, other: Queue) -> OutOfReach? {
  require own.side != other.side

  // A better limit reaches all that a worse one does, so the count carries on from the worst up.
  var chosen: OutOfReach? = none, counted = 0, lots = 0
  for at, order in reverse own.orders {
    while lots < order.minimum
        and counted < other.orders.size
        and other.orders[counted].crosses(order) {
      lots += other.orders[counted].quantity
      counted += 1
    }

    if lots == 0 or lots >= order.minimum { continue }
    if chosen is some(rival) and urgency(own, rival.at) > urgency(own, at) { continue }
    chosen = OutOfReach { side: own.side, at, lots }
  }

  chosen
}
