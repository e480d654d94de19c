// Draws whole auctions for tests. Generated lists are short and their numbers are small, so these
// choose a shape first: how many orders, how large, how dear and how crowded.
import random { Rng }
import ./orders { Id, Money, Order, Price, Side, Step }

pub data Auction { orders: List<Order>, last_price: Price? }

// Each side's lots fit in an Int, and the ids differ, so `clear` has to accept it.
pub fn auction(edit rng: Rng, most_orders: Int) -> Auction {
  size = rng.between(0, most_orders)
  most_lots = one_of(edit rng, [3, 12, 1000, 5_000_000_000, Int.max_value() / max(size, 1)])
  most_cents = one_of(edit rng, [9, 10_000, 5_000_000_000, Int.max_value()])
  buy_chance = one_of(edit rng, [0.1, 0.3, 0.5, 0.7, 0.9])
  minimum_chance = one_of(edit rng, [0.05, 0.3, 0.9])

  // Orders choose from short lists, so that even large limits, quantities and minimums tie.
  limits = List.filled_by(one_of(edit rng, [1, 2, 5, 30]), _ => number(edit rng, 0, most_cents))
  amounts = List.filled_by(one_of(edit rng, [2, 5, 300]), _ => number(edit rng, 1, most_lots))

  orders = List.filled_by(size, at => {
    quantity = one_of(edit rng, amounts)
    Order {
      id: "order {at * 7919 % 10_007}",  // These don't sort by time.
      side: if rng.chance(buy_chance) { Side.buy } else { Side.sell },
      quantity,
      limit: Money.units(one_of(edit rng, limits)),
      minimum: if rng.chance(minimum_chance) {
        min(one_of(edit rng, amounts), quantity)
      } else {
        1
      },
    }
  })

  last_price: Price = Money.units(number(edit rng, 0, most_cents))
  Auction { orders, last_price: if rng.chance(0.3) { none } else { last_price } }
}

// Draws an auction in which most bids are below most asks, so that many orders are out of reach.
pub fn thin_auction(edit rng: Rng, most_orders: Int) -> Auction {
  var drawn = auction(edit rng, most_orders)
  divide = drawn.orders.first()?.limit else return drawn
  crossing_chance = one_of(edit rng, [0.02, 0.1, 0.25])
  for edit order in drawn.orders {
    order.side = if (order.limit < divide) != rng.chance(crossing_chance) { :buy } else { :sell }
  }

  drawn
}

// Gives most orders to a few members, some of them named like an order. A member's bids may cross
// its asks.
pub fn with_members(edit rng: Rng, orders: [Order]) -> List<Order> {
  if orders.is_empty() { return [] }
  names: List<Id> = List.filled_by(one_of(edit rng, [2, 5, 40]), at => {
    if rng.chance(0.2) { one_of(edit rng, orders).id } else { "member {at * 37 % 101}" }
  })

  orders.map(order => {
    if rng.chance(0.2) { order } else { order.for_member(one_of(edit rng, names)) }
  })
}

// Draws an auction with members that `clear` has to accept. An order that would cross one of its
// member's earlier ones gets a member of its own.
pub fn week(edit rng: Rng, most_orders: Int) -> Auction {
  drawn = auction(edit rng, most_orders)
  var orders = List<Order>()
  for order in with_members(edit rng, drawn.orders) {
    is_crossed = orders.any(other => other.owner() == order.owner() and other.crosses(order))
    orders.push(if is_crossed { order.for_member("only {order.id}") } else { order })
  }

  Auction { ..drawn, orders }
}

// Draws a step that's often of a size to matter to these orders.
pub fn step(edit rng: Rng, orders: [Order]) -> Step {
  highest = orders.map(order => order.limit.units).max() else 0
  most_cents = one_of(edit rng, [5, highest / 100, highest / 5, highest, Int.max_value()])
  Money.units(number(edit rng, 1, max(most_cents, 2)))
}

pub fn one_of<T: Copy>(edit rng: Rng, choices: [T]) -> T { choices[rng.below(choices.size)] }

// Draws from low to high, and leans toward the two ends.
fn number(edit rng: Rng, low: Int, high: Int) -> Int {
  if rng.chance(0.2) { return one_of(edit rng, [low, low + 1, high - 1, high]) }
  low + rng.below(high - low)
}
