// Shares lots among the orders at one limit, by size and then by time.
import ./orders { Lots, Order, Quantity, total_lots }

// The share of the order at a position, when orders that are listed by time share some lots. It's
// in proportion to quantity, rounded down. The odd lots go to the orders that lost the most by
// rounding, and to the earlier of two that lost the same.
pub spec fn share_among(peers: [Order], at: Int, lots: Int) -> Int {
  opaque
  wanted = total_lots(peers)
  if not 0 <= at < peers.size or wanted <= 0 { return 0 }
  odd_lots = lots - peers.sum(peer => lots * peer.quantity / wanted)
  losses = peers.map(peer => lots * peer.quantity % wanted)
  lots * peers[at].quantity / wanted + if place_in_line(losses, at) < odd_lots { 1 } else { 0 }
}

// How many orders get an odd lot before this one does.
spec fn place_in_line(losses: [Int], at: Int) -> Int {
  require 0 <= at < losses.size
  claim result >= 0

  losses.count(loss => loss > losses[at]) + losses[..at].count(loss => loss == losses[at])
}

// Whether two orders at one limit are treated alike: neither gets less for asking for more, or for
// asking sooner.
pub spec fn is_even_handed(
  earlier: Order,
  earlier_lots: Int,
  later: Order,
  later_lots: Int,
) -> Bool {
  if earlier.quantity >= later.quantity {
    earlier_lots >= later_lots
  } else {
    earlier_lots <= later_lots
  }
}

// std's `split_by_weights` gives these shares too, but its claims don't say who gets an odd lot.
pub fn share_by_size(orders: [Order], lots: Lots) -> List<Lots> {
  proved require 0 < lots <= total_lots(orders) <= Int.max_value()
  claim result.size == orders.size and result.sum() == lots
  claim every at, order in orders { result[at] <= order.quantity }
  claim every at in 0..orders.size { result[at] == share_among(orders, at, lots) }
  claim if lots == total_lots(orders) {
    every at, order in orders { result[at] == order.quantity }
  }

  claim every j in 0..orders.size {
    every i in 0..j { is_even_handed(orders[i], result[i], orders[j], result[j]) }
  } by {
    shares_are_even_handed(orders, i, j, lots)
  }

  wanted = orders.sum(order => Int(order.quantity))
  var shares = orders.map(order => Lots(i128(lots) * order.quantity / wanted))
  losses = orders.map(order => Int(i128(lots) * order.quantity % wanted))
  proof only_odd_lots_are_left(orders, lots, shares, losses)
  give_odd_lots(edit shares, losses, lots - shares.sum())
  shares
}

// Gives one more lot to each of the orders that are first in line.
fn give_odd_lots(edit shares: List<Lots>, losses: [Int], odd_lots: Int) {
  proved require shares.size == losses.size and 0 <= odd_lots < losses.size
  proved require shares.sum() + odd_lots <= Int.max_value()
  claim shares.size == losses.size and shares.sum() == (old shares).sum() + odd_lots
  claim every at in 0..losses.size {
    shares[at] == (old shares)[at] + if place_in_line(losses, at) < odd_lots { 1 } else { 0 }
  }

  // Every loss above the cutoff gets a lot, and the earliest of those at the cutoff get the rest.
  cutoff = nth_greatest(losses, odd_lots)
  var spare = odd_lots - losses.count(loss => loss > cutoff)
  spec first_spare = spare
  for at, loss in losses {
    invariant spare == max(first_spare - losses[..at].count(other => other == cutoff), 0)
    invariant shares.sum()
      == (old shares).sum() + losses[..at].count(other => other > cutoff) + first_spare - spare
    invariant every i in at..losses.size { shares[i] == (old shares)[i] }
    invariant every i in 0..at {
      shares[i] == (old shares)[i] + if place_in_line(losses, i) < odd_lots { 1 } else { 0 }
    }

    proof place_by_cutoff(losses, at, cutoff)
    if loss > cutoff {
      shares[at] += 1
    } else if loss == cutoff and spare > 0 {
      shares[at] += 1
      spare -= 1
    }
  }
}

// Counts from 0, so the greatest is the 0th.
fn nth_greatest(values: [Int], n: Int) -> Int {
  proved require 0 <= n < values.size
  claim values.count(value => value > result) <= n
  claim n < values.count(value => value > result) + values.count(value => value == result)

  ascending = values.sorted()
  at = values.size - 1 - n
  prove ascending[..at + 1].count(value => value > ascending[at]) == 0
  prove ascending.count(value => value > ascending[at]) <= n
  prove ascending[at..].count(value => value >= ascending[at]) == n + 1
  prove ascending.count(value => value >= ascending[at]) > n
  ascending[at]
}

// In line, the losses above a cutoff come first, then those at it by time, and then the rest.
proof fn place_by_cutoff(losses: [Int], at: Int, cutoff: Int) {
  require 0 <= at < losses.size

  spec above = losses.count(loss => loss > cutoff)
  claim if losses[at] > cutoff { place_in_line(losses, at) < above }
  claim if losses[at] == cutoff {
    place_in_line(losses, at) == above + losses[..at].count(loss => loss == cutoff)
  }

  claim if losses[at] < cutoff {
    place_in_line(losses, at) >= above + losses.count(loss => loss == cutoff)
  }
}

// Each order loses less than a lot by rounding, so there are fewer odd lots than orders.
proof fn rounding_adds_up(orders: [Order], lots: Int, wanted: Int) {
  require lots >= 0 and wanted > 0

  spec lost =
    lots * total_lots(orders) - wanted * orders.sum(order => lots * order.quantity / wanted)
  claim 0 <= lost <= (wanted - 1) * orders.size
}

// After rounding down, each order has all of its share but an odd lot, and has room for one.
proof fn only_odd_lots_are_left(orders: [Order], lots: Int, shares: [Lots], losses: [Int]) {
  spec wanted = total_lots(orders)

  require 0 < lots <= wanted, shares.size == orders.size
  require every at, order in orders { shares[at] == lots * order.quantity / wanted }
  require losses == orders.map(order => lots * order.quantity % wanted)

  spec odd_lots = lots - shares.sum()
  claim 0 <= odd_lots < orders.size and odd_lots <= lots
  claim if lots < wanted {
    every at, order in orders { shares[at] < order.quantity }
  }

  claim if lots == wanted {
    odd_lots == 0 and every at, order in orders { shares[at] == order.quantity }
  }

  claim every at in 0..orders.size {
    share_among(orders, at, lots)
      == shares[at] + if place_in_line(losses, at) < odd_lots { 1 } else { 0 }
  }

  // This bounds the number of odd lots.
  rounding_adds_up(orders, lots, wanted)
}

proof fn shares_are_even_handed(peers: [Order], i: Int, j: Int, lots: Int) {
  require 0 <= i < j < peers.size, lots > 0, total_lots(peers) > 0
  claim is_even_handed(peers[i], share_among(peers, i, lots), peers[j], share_among(peers, j, lots))

  spec wanted = total_lots(peers)
  spec losses = peers.map(peer => lots * peer.quantity % wanted)
  place_by_cutoff(losses, i, losses[j])
  prove if losses[i] >= losses[j] {
    place_in_line(losses, i) <= place_in_line(losses, j)
  } else {
    place_in_line(losses, i) >= place_in_line(losses, j)
  }
}
