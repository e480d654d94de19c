// One side's orders, in the order that they're served.
import ./lemmas/filters { filter_keeps_distinct, filter_keeps_order, filter_keeps_pairs }
import ./orders {
  Lots, Order, Price, Quantity, Side, are_distinct, at_limit, on_side, total_lots, willing_lots,
}

// The best limit comes first, and equal limits are in the order that they were submitted. `times`
// has each order's position among all that were submitted, on both sides.
pub type Queue {
  pub readonly side: Side,
  pub readonly orders: List<Order>,
  pub readonly times: List<Size>,
}
  claim @times.size == @orders.size
  claim every order in @orders { order.side == @side }
  claim every j in 0..@orders.size {
    every i in 0..j { not @orders[j].beats(@orders[i]) }
  }

  claim total_lots(@orders) <= Int.max_value()

// Whether the orders at each limit are the ones that were submitted, in the same order.
pub spec fn keeps_time(listed: [Order], submitted: [Order]) -> Bool {
  every limit: Price { at_limit(listed, limit) == at_limit(submitted, limit) }
}

// Whether each order's time is its position among those that were submitted.
pub spec fn has_true_times(queue: Queue, submitted: [Order]) -> Bool {
  every at, order in queue.orders {
    queue.times[at] < submitted.size and submitted[queue.times[at]] == order
  }
}

// Picks out one side's orders. Returns none if their lots add up to more than an Int holds.
pub fn Queue.of(side: Side, submitted: [Order]) -> Queue? {
  spec own = on_side(submitted, side)

  claim (result is none) == (total_lots(own) > Int.max_value())
  claim if result is some(queue) { queue.side == side and is_permutation(queue.orders, own) }
  claim if result is some(queue) and are_distinct(submitted) { keeps_time(queue.orders, own) }
  claim if result is some(queue) { has_true_times(queue, submitted) }

  times = times_by_rank(side, submitted)
  orders = times.map(time => submitted[time])
  prove orders == orders_at(times, submitted)

  var total = 0
  for order in orders { total = try total.checked_add(order.quantity) }
  prove every j in 0..orders.size {
    every i in 0..j {
      if orders[i].limit == orders[j].limit { appears_before(own, orders[i], orders[j]) }
    }
  } by {
    prove times[i] < times[j]
    prove appears_before(submitted, submitted[times[i]], submitted[times[j]])
    filter_keeps_order(submitted, orders[i], orders[j], order => order.side == side)
  }

  prove if are_distinct(submitted) { keeps_time(orders, own) } by {
    filter_keeps_distinct(submitted, order => order.side == side)
    prove every limit: Price { at_limit(orders, limit) == at_limit(own, limit) } by {
      ties_in_order(orders, own, limit)
    }
  }

  Queue { side, orders, times }
}

// Returns the positions of one side's orders, in the order that they're served.
fn times_by_rank(side: Side, submitted: [Order]) -> List<Size> {
  claim every time in result { time < submitted.size and submitted[time].side == side }
  claim is_permutation(orders_at(result, submitted), on_side(submitted, side))
  claim every j in 0..result.size {
    every i in 0..j {
      (submitted[result[i]].rank(), result[i]) < (submitted[result[j]].rank(), result[j])
    }
  }

  var times = List<Size>()
  for now, order in submitted {
    invariant every time in times { time < now and submitted[time].side == side }
    invariant every j in 0..times.size {
      every i in 0..j { times[i] < times[j] }
    }

    invariant orders_at(times, submitted) == on_side(submitted[..now], side)

    if order.side == side { times.push(now) }
  }

  spec unsorted = times
  times.sort_by_int(time => submitted[time].rank())
  proof permutation_map(times, unsorted, time => submitted_at(time, submitted))
  times
}

spec fn orders_at(times: [Size], submitted: [Order]) -> [Order] {
  times.map(time => submitted_at(time, submitted))
}

// A spec needs a value for every time, though no time that's used is past the end.
spec fn submitted_at(time: Size, submitted: [Order]) -> Order {
  submitted.get(time) else Order { id: "nobody", side: :buy, quantity: 1, limit: 0 }
}

pub fn Queue.remove(edit self, at: Size) -> Order {
  require at < @orders.size
  claim @side == old @side and @orders == (old @orders).without(at) and result == (old @orders)[at]
  claim @times == (old @times).without(at)

  _ = @times.remove(at)
  @orders.remove(at)
}

// Returns the position of the last order that gets anything when `volume` lots go down the queue.
pub fn Queue.last_served(self, volume: Quantity) -> Size {
  proved require volume <= total_lots(@orders)
  claim result < @orders.size
  claim total_lots(@orders[..result]) < volume <= total_lots(@orders[..result + 1])

  // A price draws that many lots from this side exactly if the last order served accepts it.
  claim every price: Price {
    (willing_lots(@orders, price) >= volume) == @orders[result].accepts(price)
  } by {
    if @orders[result].accepts(price) {
      willing_through(self, result, price)
    } else {
      unwilling_from(self, result, price)
    }
  }

  var left: Lots = volume
  for at, order in @orders {
    if left <= order.quantity { return at }
    left -= order.quantity
  }

  panic("the volume is more than the queue holds")
}

// If an order accepts a price, so do all of those ahead of it.
pub proof fn willing_through(queue: Queue, at: Int, price: Price) {
  require 0 <= at < queue.orders.size and queue.orders[at].accepts(price)
  claim willing_lots(queue.orders, price) >= total_lots(queue.orders[..at + 1])
}

// If an order refuses a price, so do all of those behind it.
pub proof fn unwilling_from(queue: Queue, at: Int, price: Price) {
  require 0 <= at <= queue.orders.size
  require at == queue.orders.size or not queue.orders[at].accepts(price)
  claim willing_lots(queue.orders, price) <= total_lots(queue.orders[..at])
}

spec fn time_of(order: Order, submitted: [Order]) -> Int { submitted.find(order) else -1 }

// Both lists have a limit's orders sorted by time, and there's only one way to do that.
proof fn ties_in_order(listed: [Order], submitted: [Order], limit: Price) {
  require are_distinct(submitted), is_permutation(listed, submitted)
  require every j in 0..listed.size {
    every i in 0..j {
      if listed[i].limit == listed[j].limit { appears_before(submitted, listed[i], listed[j]) }
    }
  }

  claim at_limit(listed, limit) == at_limit(submitted, limit)

  filter_keeps_pairs(
    listed,
    order => order.limit == limit,
    (a, b) => time_of(a, submitted) < time_of(b, submitted),
  )
  filter_keeps_pairs(
    submitted,
    order => order.limit == limit,
    (a, b) => time_of(a, submitted) < time_of(b, submitted),
  )
  permutation_sorted(
    at_limit(listed, limit),
    at_limit(submitted, limit),
    (a, b) => time_of(a, submitted) < time_of(b, submitted),
  )
}
