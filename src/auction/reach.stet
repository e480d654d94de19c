// Finds the orders whose minimums are more than the other side could ever give them.
import ./orders { Lots, Order, Side }
import ./queues { Queue }

// Where an order is in its side's queue, and the lots that are within its reach.
pub data OutOfReach { side: Side, at: Size, lots: Lots }

// Of the orders that are out of reach on either side, finds the one with the largest minimum, or
// the latest of those that tie. If none was out of reach before the last removal, pass that order
// as `removed`. Only the orders that it crossed have lost any lots, so the rest aren't looked at.
pub fn next_out_of_reach(buys: Queue, sells: Queue, removed: Order?) -> OutOfReach? {
  require buys.side == :buy and sells.side == :sell

  buy = next_on_side(buys, sells, removed) else return next_on_side(sells, buys, removed)
  sell = next_on_side(sells, buys, removed) else return buy
  if urgency(buys, buy.at) > urgency(sells, sell.at) { buy } else { sell }
}

// The order with the greatest of these is removed first.
fn urgency(queue: Queue, at: Size) -> (Int, Int) {
  require at < queue.orders.size

  (queue.orders[at].minimum, queue.times[at])
}

fn next_on_side(own: Queue, other: Queue, removed: Order?) -> OutOfReach? {
  require own.side != other.side

  // An order that doesn't cross the other side's best has nothing within reach.
  best = try other.orders.first()
  end = own.orders.partition_point(order => order.crosses(removed else best))

  // A better limit reaches all that a worse one does, so the count carries on from the worst up.
  var chosen: OutOfReach? = none, counted = 0, lots = 0
  for at, order in reverse own.orders[..end] {
    while lots < order.minimum
        and counted < other.orders.size
        and other.orders[counted].crosses(order) {
      lots += other.orders[counted].quantity
      counted += 1
    }

    if lots == 0 or lots >= order.minimum { continue }
    if chosen is some(rival) and urgency(own, rival.at) > urgency(own, at) { continue }
    chosen = OutOfReach { side: own.side, at, lots }
  }

  chosen
}
