// Shares out the lots that trade among one side's orders.
import ./orders { Lots, Order, Price, Quantity, are_distinct, at_limit, total_lots, willing_lots }
import ./queues { Queue }
import ./sharing { is_even_handed, share_among, share_by_size }

// The lots that an order is due when its side trades some volume. Better limits are served first,
// and what they leave is shared at its own. `rivals` is the whole side, with equal limits by time.
pub spec fn share_of(order: Order, rivals: [Order], volume: Int) -> Int {
  opaque
  peers = at_limit(rivals, order.limit)
  available = volume - lots_ahead(order, rivals)
  if available <= 0 { return 0 }
  if available >= total_lots(peers) { return order.quantity }
  share_among(peers, peers.find(order) else -1, available)
}

pub spec fn lots_ahead(order: Order, rivals: [Order]) -> Int {
  rivals.sum(rival => if rival.beats(order) { rival.quantity } else { 0 })
}

// Returns the lots for each order in the queue. Minimums play no part here.
pub fn ration(queue: Queue, volume: Quantity) -> List<Lots> {
  proved require volume <= total_lots(queue.orders)
  claim result.size == queue.orders.size and result.sum() == volume
  claim every at, order in queue.orders { result[at] <= order.quantity }
  claim if are_distinct(queue.orders) {
    every at, order in queue.orders { result[at] == share_of(order, queue.orders, volume) }
  }

  // Better limits fill completely before worse ones get anything.
  claim every i, better in queue.orders {
    every j, worse in queue.orders {
      if better.beats(worse) and result[j] > 0 { result[i] == better.quantity }
    }
  }

  claim every j, later in queue.orders {
    every i in 0..j {
      if queue.orders[i].limit == later.limit {
        is_even_handed(queue.orders[i], result[i], later, result[j])
      }
    }
  }

  // Whoever gets lots accepts every price at which this side could supply the volume.
  claim every price: Price {
    if willing_lots(queue.orders, price) >= volume {
      every at, order in queue.orders {
        if result[at] > 0 { order.accepts(price) }
      }
    }
  }

  orders = queue.orders

  // The lots run out among the orders in start..end, which all have the same limit.
  margin = orders[queue.last_served(volume)].rank()
  start = orders.partition_point(order => order.rank() < margin)
  end = orders.partition_point(order => order.rank() <= margin)

  var shares: List<Lots> = orders[..start].map(order => Lots(order.quantity))
  shares.append(share_by_size(orders[start..end], volume - shares.sum()))
  shares.grow_to(orders.size, 0)

  spec left = volume - total_lots(orders[..start])
  prove 0 < left <= total_lots(orders[start..end])
  prove every at in 0..start { shares[at] == share_of(orders[at], orders, volume) } by {
    filled_ahead(queue, start, at, volume)
  }

  prove every at in end..orders.size { shares[at] == share_of(orders[at], orders, volume) } by {
    nothing_behind(queue, end, at, volume)
  }

  prove every at in start..end {
    if are_distinct(orders) { shares[at] == share_of(orders[at], orders, volume) }
  } by {
    shared_between(queue, start, end, at, volume)
  }

  shares
}

// Whether a position divides the queue into better limits and worse ones.
spec fn is_boundary(orders: [Order], at: Int) -> Bool {
  0 <= at <= orders.size and every i in 0..at {
    every j in at..orders.size { orders[i].beats(orders[j]) }
  }
}

// These three say what's due ahead of the limit where the lots run out, behind it, and at it.
proof fn filled_ahead(queue: Queue, start: Int, at: Int, volume: Int) {
  spec orders = queue.orders

  require is_boundary(orders, start), 0 <= at < start, total_lots(orders[..start]) < volume

  claim share_of(orders[at], orders, volume) == orders[at].quantity

  spec order = orders[at]
  prove lots_ahead(order, orders) == lots_ahead(order, orders[..start])
  prove at_limit(orders[start..], order.limit).size == 0
  prove lots_ahead(order, orders[..start]) + total_lots(at_limit(orders[..start], order.limit))
    <= total_lots(orders[..start])
}

proof fn nothing_behind(queue: Queue, end: Int, at: Int, volume: Int) {
  spec orders = queue.orders

  require is_boundary(orders, end), end <= at < orders.size, volume <= total_lots(orders[..end])

  claim share_of(orders[at], orders, volume) == 0

  prove lots_ahead(orders[at], orders) >= total_lots(orders[..end])
}

proof fn shared_between(queue: Queue, start: Int, end: Int, at: Int, volume: Int) {
  spec orders = queue.orders

  require is_boundary(orders, start), is_boundary(orders, end), start <= at < end
  require are_distinct(orders), total_lots(orders[..start]) < volume <= total_lots(orders[..end])
  require every i in start..end { orders[i].limit == orders[at].limit }

  claim share_of(orders[at], orders, volume)
    == if volume == total_lots(orders[..end]) {
      orders[at].quantity
    } else {
      share_among(orders[start..end], at - start, volume - total_lots(orders[..start]))
    }

  spec order = orders[at]
  prove lots_ahead(order, orders) == total_lots(orders[..start])
  prove at_limit(orders[start..end], order.limit) == orders[start..end]
  prove at_limit(orders, order.limit) == orders[start..end]
  prove orders[start..end].find(order) == at - start
}
