// Finds the orders whose minimums are more than the other side could ever give them.
import ./orders { Lots, Order, Side, total_lots, willing_lots }
import ./queues { Queue, unwilling_from, willing_through }

// The whole quantities of the other side's orders that would trade at an order's limit.
pub spec fn lots_within_reach(order: Order, book: [Order]) -> Int {
  book.sum(other => if reaches(order, other) { other.quantity } else { 0 })
}

pub spec fn reaches(order: Order, other: Order) -> Bool {
  other.side != order.side and other.accepts(order.limit)
}

pub spec fn is_out_of_reach(order: Order, book: [Order]) -> Bool {
  0 < lots_within_reach(order, book) < order.minimum
}

// Where an order is in its side's queue, and the lots that are within its reach.
pub data OutOfReach { side: Side, at: Size, lots: Lots }

// Of the orders that are out of reach on either side, finds the one with the largest minimum, or
// the latest of those that tie. If none was out of reach before the last removal, pass that order
// as `removed`. Only the orders that it crossed have lost any lots, so the rest aren't looked at.
pub fn next_out_of_reach(buys: Queue, sells: Queue, removed: Order?) -> OutOfReach? {
  require buys.side == :buy and sells.side == :sell
  proved require crosses_all_out_of_reach(removed, buys, sells)
    and crosses_all_out_of_reach(removed, sells, buys)
  claim is_next_out_of_reach(result, buys, sells)

  buy = next_on_side(buys, sells, removed) else return next_on_side(sells, buys, removed)
  sell = next_on_side(sells, buys, removed) else return buy
  if urgency(buys, buy.at) > urgency(sells, sell.at) { buy } else { sell }
}

// The order with the greatest of these is removed first.
fn urgency(queue: Queue, at: Size) -> (Int, Int) {
  require at < queue.orders.size

  (queue.orders[at].minimum, queue.times[at])
}

fn next_on_side(own: Queue, other: Queue, removed: Order?) -> OutOfReach? {
  require own.side != other.side
  proved require crosses_all_out_of_reach(removed, own, other)
  claim if result is some(found) {
    found.is_first_in(own, other)
  } else {
    has_none_out_of_reach(own, other)
  }

  // An order that doesn't cross the other side's best has nothing within reach.
  best = try other.orders.first()
  end = own.orders.partition_point(order => order.crosses(removed else best))
  prove every at in end..own.orders.size { not is_out_of_reach(own.orders[at], other.orders) } by {
    count_is_reach(own.orders[at], other, 0)
  }

  // A better limit reaches all that a worse one does, so the count carries on from the worst up.
  var chosen: OutOfReach? = none, counted = 0, lots = 0
  for at, order in reverse own.orders[..end] {
    invariant 0 <= counted <= other.orders.size and lots == total_lots(other.orders[..counted])
    invariant counted == 0 or every i in 0..at { reaches(own.orders[i], other.orders[counted - 1]) }
    invariant if chosen is some(found) { found.is_in(own, other) }
    invariant every i in at..own.orders.size {
      if is_out_of_reach(own.orders[i], other.orders) {
        chosen is some(found) and urgency(own, i) <= urgency(own, found.at)
      }
    }

    // Don't count further for an order that has enough already, or that can't be the first to go.
    proof count_is_reach(order, other, counted)
    if lots >= order.minimum { continue }
    if chosen is some(rival) and urgency(own, rival.at) > urgency(own, at) { continue }
    while lots < order.minimum
        and counted < other.orders.size
        and other.orders[counted].crosses(order) {
      invariant 0 <= counted <= other.orders.size and lots == total_lots(other.orders[..counted])
      invariant counted == 0 or reaches(order, other.orders[counted - 1])

      lots += other.orders[counted].quantity
      counted += 1
    }

    proof count_is_reach(order, other, counted)
    if lots == 0 or lots >= order.minimum { continue }
    chosen = OutOfReach { side: own.side, at, lots }
  }

  chosen
}

// The rest are terms and a lemma for the claims above.

// Whether `next` is the most urgent order that's out of reach on either side, or none if none is.
pub spec fn is_next_out_of_reach(next: OutOfReach?, buys: Queue, sells: Queue) -> Bool {
  found = next else return has_none_out_of_reach(buys, sells) and has_none_out_of_reach(sells, buys)
  match found.side {
    :buy => found.is_first_in(buys, sells) and has_none_ahead(sells, buys, urgency(buys, found.at))
    :sell =>
      found.is_first_in(sells, buys) and has_none_ahead(buys, sells, urgency(sells, found.at))
  }
}

// Whether `removed` crosses every order in `own` that's out of reach, so that a search can skip the
// orders that it doesn't cross. If it's none, a search skips nothing, and this always holds.
pub spec fn crosses_all_out_of_reach(removed: Order?, own: Queue, other: Queue) -> Bool {
  gone = removed else return true
  every order in own.orders {
    if is_out_of_reach(order, other.orders) { reaches(order, gone) }
  }
}

pub spec fn has_none_out_of_reach(own: Queue, other: Queue) -> Bool {
  every order in own.orders { not is_out_of_reach(order, other.orders) }
}

pub spec fn has_none_ahead(own: Queue, other: Queue, greatest: (Int, Int)) -> Bool {
  every at, order in own.orders {
    if is_out_of_reach(order, other.orders) { (order.minimum, own.times[at]) <= greatest }
  }
}

spec fn OutOfReach.is_in(self, own: Queue, other: Queue) -> Bool {
  @side == own.side
    and @at < own.orders.size
    and is_out_of_reach(own.orders[@at], other.orders)
    and @lots == lots_within_reach(own.orders[@at], other.orders)
}

pub spec fn OutOfReach.is_first_in(self, own: Queue, other: Queue) -> Bool {
  @is_in(own, other) and has_none_ahead(own, other, (own.orders[@at].minimum, own.times[@at]))
}

// What an order reaches is at the front of the other queue, and ends at the first that it doesn't.
proof fn count_is_reach(order: Order, other: Queue, counted: Int) {
  require order.side != other.side, 0 <= counted <= other.orders.size
  require counted == 0 or reaches(order, other.orders[counted - 1])

  spec lots = total_lots(other.orders[..counted])
  claim lots <= lots_within_reach(order, other.orders)
  claim if counted == other.orders.size or not reaches(order, other.orders[counted]) {
    lots == lots_within_reach(order, other.orders)
  }

  prove lots_within_reach(order, other.orders) == willing_lots(other.orders, order.limit)
  if counted > 0 { willing_through(other, counted - 1, order.limit) }
  if counted == other.orders.size or not reaches(order, other.orders[counted]) {
    unwilling_from(other, counted, order.limit)
  }
}
