// One side's orders, in the order that they're served.
import ./orders { Lots, Order, Quantity, Side }

// The best limit comes first, and equal limits are in the order that they were submitted.
pub type Queue { pub readonly side: Side, pub readonly orders: List<Order> }

// Picks out one side's orders. Returns none if their lots add up to more than an Int holds.
pub fn Queue.of(side: Side, submitted: [Order]) -> Queue? {
  var orders = submitted.filter(order => order.side == side), total = 0
  for order in orders { total = try total.checked_add(order.quantity) }
  orders.sort_by_int(order => order.rank())
  Queue { side, orders }
}

pub fn Queue.remove(edit self, at: Size) -> Order { @orders.remove(at) }

// Returns the position of the last order that gets anything when `volume` lots go down the queue.
pub fn Queue.last_served(self, volume: Quantity) -> Size {
  var left: Lots = volume
  for at, order in @orders {
    if left <= order.quantity { return at }
    left -= order.quantity
  }

  panic("the volume is more than the queue holds")
}
