// One side's orders, in the order that they're served.
import ./orders { Lots, Order, Price, Quantity, Side, total_lots, willing_lots }

// The best limit comes first, and equal limits are in the order that they were submitted.
pub type Queue { pub readonly side: Side, pub readonly orders: List<Order> }
  claim every order in @orders { order.side == @side }
  claim every j in 0..@orders.size {
    every i in 0..j { not @orders[j].beats(@orders[i]) }
  }

  claim total_lots(@orders) <= Int.max_value()

// Picks out one side's orders. Returns none if their lots add up to more than an Int holds.
pub fn Queue.of(side: Side, submitted: [Order]) -> Queue? {
  spec own = submitted.filter(order => order.side == side)

  claim (result is none) == (total_lots(own) > Int.max_value())
  claim if result is some(queue) { queue.side == side and is_permutation(queue.orders, own) }

  var orders = submitted.filter(order => order.side == side), total = 0
  for order in orders { total = try total.checked_add(order.quantity) }
  orders.sort_by_int(order => order.rank())
  Queue { side, orders }
}

pub fn Queue.remove(edit self, at: Size) -> Order {
  require at < @orders.size
  claim @side == old @side and @orders == (old @orders).without(at) and result == (old @orders)[at]

  @orders.remove(at)
}

// Returns the position of the last order that gets anything when `volume` lots go down the queue.
pub fn Queue.last_served(self, volume: Quantity) -> Size {
  proved require volume <= total_lots(@orders)
  claim result < @orders.size
  claim total_lots(@orders[..result]) < volume <= total_lots(@orders[..result + 1])

  // A price draws that many lots from this side exactly if the last order served accepts it.
  claim every price: Price {
    (willing_lots(@orders, price) >= volume) == @orders[result].accepts(price)
  } by {
    if @orders[result].accepts(price) {
      willing_through(self, result, price)
    } else {
      unwilling_from(self, result, price)
    }
  }

  var left: Lots = volume
  for at, order in @orders {
    if left <= order.quantity { return at }
    left -= order.quantity
  }

  panic("the volume is more than the queue holds")
}

// If an order accepts a price, so do all of those ahead of it.
pub proof fn willing_through(queue: Queue, at: Int, price: Price) {
  require 0 <= at < queue.orders.size and queue.orders[at].accepts(price)
  claim willing_lots(queue.orders, price) >= total_lots(queue.orders[..at + 1])
}

// If an order refuses a price, so do all of those behind it.
pub proof fn unwilling_from(queue: Queue, at: Int, price: Price) {
  require 0 <= at <= queue.orders.size
  require at == queue.orders.size or not queue.orders[at].accepts(price)
  claim willing_lots(queue.orders, price) <= total_lots(queue.orders[..at])
}
