// Finds a member that could trade with itself.
import ./orders { Order }

pub spec fn is_own_cross(bid: Order, ask: Order) -> Bool {
  bid.side == :buy and ask.side == :sell and bid.owner() == ask.owner() and bid.limit >= ask.limit
}

pub spec fn has_own_cross(orders: [Order]) -> Bool {
  any bid in orders {
    any ask in orders { is_own_cross(bid, ask) }
  }
}

// Returns the positions of the earliest bid that's at or above an ask of its own member's, and of
// that member's lowest ask.
pub fn find_own_cross(orders: [Order]) -> (Size, Size)? {
  claim (result is not none) == has_own_cross(orders)
  claim if result is some((bid, ask)) {
    bid < orders.size and ask < orders.size and is_own_cross(orders[bid], orders[ask])
  }

  var lowest_asks = Map<Str, Size>()
  for at, order in orders {
    if order.side == :buy { continue }
    edit lowest = lowest_asks.get_or_insert(order.owner(), at)
    if order.limit < orders[lowest].limit { lowest = at }
  }

  for at, order in orders {
    if order.side == :sell { continue }
    lowest = lowest_asks.get(order.owner()) else continue
    if order.limit >= orders[lowest].limit { return (at, lowest) }
  }

  none
}
