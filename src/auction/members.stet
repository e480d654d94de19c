// Finds a member that could trade with itself.
import ./orders { Order }

pub spec fn is_own_cross(bid: Order, ask: Order) -> Bool {
  bid.side == :buy and ask.side == :sell and bid.owner() == ask.owner() and bid.limit >= ask.limit
}

pub spec fn has_own_cross(orders: [Order]) -> Bool {
  any bid in orders {
    any ask in orders { is_own_cross(bid, ask) }
  }
}

// Returns the positions of the earliest bid that's at or above an ask of its own member's, and of
// that member's lowest ask.
pub fn find_own_cross(orders: [Order]) -> (Size, Size)? {
  claim (result is not none) == has_own_cross(orders)
  claim if result is some((bid, ask)) {
    bid < orders.size and ask < orders.size and is_own_cross(orders[bid], orders[ask])
  }

  lowest_asks = find_lowest_asks(orders)
  for at, order in orders {
    invariant every earlier in 0..at {
      every ask in orders { not is_own_cross(orders[earlier], ask) }
    }

    if order.side == :sell { continue }
    lowest = lowest_asks.get(order.owner()) else continue
    if order.limit >= orders[lowest].limit { return (at, lowest) }
  }

  none
}

fn find_lowest_asks(orders: [Order]) -> Map<Str, Size> {
  claim are_lowest_asks(result, orders, orders.size)

  var lowest_asks = Map<Str, Size>()
  for at, order in orders {
    invariant are_lowest_asks(lowest_asks, orders, at)

    if order.side == :buy { continue }
    if lowest_asks.get(order.owner()) is some(lowest) and orders[lowest].limit <= order.limit {
      continue
    }

    lowest_asks[order.owner()] = at
  }

  lowest_asks
}

// Whether the map has the position of each member's lowest ask, among the orders before `end`.
spec fn are_lowest_asks(positions: Map<Str, Size>, orders: [Order], end: Int) -> Bool {
  end <= orders.size
    and (every member, at in positions {
      at < end and orders[at].side == :sell and orders[at].owner() == member
    })
    and every at in 0..end {
      if orders[at].side == :sell {
        positions.get(orders[at].owner()) is some(lowest)
          and orders[lowest].limit <= orders[at].limit
      }
    }
}
