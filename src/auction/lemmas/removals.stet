// Lemmas that each removal is the one that the rules call for, and leaves the queues in step with
// the book.
part of auction

proof fn dropping_takes_one(book: [Order], at: Int) {
  require are_distinct(book), 0 <= at < book.size

  spec gone = book[at]
  claim dropping(book, gone) == book.without(at)
}

proof fn dropping_keeps_list(listed: [Order], side: Side, book: [Order], gone: Order) {
  require lists_side(listed, side, book)

  spec rest = dropping(listed, gone)
  spec own = on_side(dropping(book, gone), side)
  claim is_permutation(rest, own) and keeps_time(rest, own)

  filters_commute(book, order => order != gone, order => order.side == side)
  prove every limit: Price { at_limit(rest, limit) == at_limit(own, limit) } by {
    filters_commute(listed, order => order != gone, order => order.limit == limit)
    filters_commute(on_side(book, side), order => order != gone, order => order.limit == limit)
    prove at_limit(rest, limit) == dropping(at_limit(listed, limit), gone)
    prove at_limit(own, limit) == dropping(at_limit(on_side(book, side), limit), gone)
    prove at_limit(listed, limit) == at_limit(on_side(book, side), limit)
  }
}

// After a removal, the two queues list what's left of the book.
proof fn removal_keeps_queues(own: Queue, other: Queue, at: Int, book: [Order]) {
  require are_distinct(book),
    lists_side(own.orders, own.side, book),
    lists_side(other.orders, other.side, book)
  require own.side != other.side, 0 <= at < own.orders.size

  spec gone = own.orders[at]
  spec rest = dropping(book, gone)
  claim are_distinct(rest)
  claim lists_side(own.orders.without(at), own.side, rest)
  claim lists_side(other.orders, other.side, rest)

  shares_carry_over(own, book, 0)
  dropping_keeps_list(own.orders, own.side, book, gone)
  dropping_keeps_list(other.orders, other.side, book, gone)
  dropping_takes_one(own.orders, at)
}

spec fn is_partly_filled(book: [Order], order: Order, volume: Int) -> Bool {
  0 < share_in(book, order, volume) < order.quantity
}

// The lots run out at a partly filled order's limit.
proof fn partly_filled_is_marginal(book: [Order], order: Order, volume: Int) {
  require is_partly_filled(book, order, volume)

  spec rivals = on_side(book, order.side)
  claim lots_ahead(order, rivals) < volume < willing_lots(rivals, order.limit)

  unfold share_in(book, order, volume)
}

// A side with a partly filled order wants more than the volume.
proof fn partly_filled_side_is_crowded(book: [Order], order: Order, price: Price, volume: Int) {
  spec rivals = on_side(book, order.side)

  require is_partly_filled(book, order, volume), volume <= willing_lots(rivals, price)

  claim volume < willing_lots(rivals, price)

  partly_filled_is_marginal(book, order, volume)
}

// Orders that are partly filled are all on one side, at one limit. So the two sides are never short
// at once, and the queue has the short orders by time.
proof fn partly_filled_are_peers(book: [Order], a: Order, b: Order, price: Price) {
  spec volume = volume_in(book, price)

  require is_partly_filled(book, a, volume), is_partly_filled(book, b, volume)

  claim a.side == b.side and a.limit == b.limit

  partly_filled_side_is_crowded(book, a, price, volume)
  partly_filled_side_is_crowded(book, b, price, volume)
  prove a.side == b.side
  partly_filled_is_marginal(book, a, volume)
  partly_filled_is_marginal(book, b, volume)
  spec rivals = on_side(book, a.side)
  prove if a.beats(b) { willing_lots(rivals, a.limit) <= lots_ahead(b, rivals) }
  prove if b.beats(a) { willing_lots(rivals, b.limit) <= lots_ahead(a, rivals) }
}

// The order that's first to go from its own queue is the first to go from the whole book.
proof fn removal_is_due(
  queue: Queue,
  shares: [Lots],
  at: Int,
  trade: Trade,
  book: [Order],
  last_price: Price?,
) {
  spec orders = queue.orders

  require are_distinct(orders), lists_side(orders, queue.side, book), none_out_of_reach(book)
  require is_best(trade, on_side(book, :buy), on_side(book, :sell), last_price)
  require are_shares_of(shares, orders, book, trade.volume)
  require 0 <= at < orders.size, 0 < shares[at] < orders[at].minimum
  require every i, order in orders {
    if 0 < shares[i] < order.minimum { (order.minimum, i) <= (orders[at].minimum, at) }
  }

  spec removal = Removal { order: orders[at], price: trade.price, offered: shares[at] }
  claim removal.is_due(book, last_price)

  spec gone = orders[at]
  prove every other in book {
    if 0 < share_in(book, other, trade.volume) < other.minimum { goes_first(gone, other, book) }
  } by {
    partly_filled_are_peers(book, gone, other, trade.price)
    lists_its_side(orders, queue.side, book, other)
    peers_are_listed_by_time(orders, book, gone, other)
  }
}

proof fn dropping_keeps_reach(order: Order, book: [Order], gone: Order) {
  claim if not reaches(order, gone) {
    lots_within_reach(order, dropping(book, gone)) == lots_within_reach(order, book)
  }
}

// A removal can only put an order out of reach if that order could reach it.
proof fn only_the_removed_is_lost(buys: Queue, sells: Queue, book: [Order], gone: Order) {
  spec rest = dropping(book, gone)

  require buys.side == :buy, sells.side == :sell, are_queues_for(buys, sells, rest)
  require none_out_of_reach(book)

  claim crosses_all_out_of_reach(gone, buys, sells) and crosses_all_out_of_reach(gone, sells, buys)

  unfold none_out_of_reach(book)
  prove every order in buys.orders {
    if is_out_of_reach(order, sells.orders) { reaches(order, gone) }
  } by {
    lists_its_side(buys.orders, :buy, rest, order)
    reach_carries_over(order, sells, rest)
    dropping_keeps_reach(order, book, gone)
  }

  prove every order in sells.orders {
    if is_out_of_reach(order, buys.orders) { reaches(order, gone) }
  } by {
    lists_its_side(sells.orders, :sell, rest, order)
    reach_carries_over(order, buys, rest)
    dropping_keeps_reach(order, book, gone)
  }
}

proof fn removals_keep_order(submitted: [Order], removals: [Removal], a: Order, b: Order) {
  claim if appears_before(remaining(submitted, removals), a, b) { appears_before(submitted, a, b) }

  if removals.last() is some(last) {
    spec earlier = removals[..removals.size - 1]
    removals_keep_order(submitted, earlier, a, b)
    if a != last.order and b != last.order {
      filter_keeps_order(remaining(submitted, earlier), a, b, order => order != last.order)
    }
  }
}

// The order that's first to go by the queues' times is the first to go from the book.
proof fn out_of_reach_is_due(clearing: Clearing, found: OutOfReach) {
  require is_next_out_of_reach(found, clearing.buys, clearing.sells)

  spec own = clearing.queue(found.side)
  spec other = clearing.other_queue(found.side)
  spec book = clearing.book()
  spec gone = own.orders[found.at]
  spec removal = Removal { order: gone, price: gone.limit, offered: found.lots }
  claim removal.is_due(book, clearing.last_price)

  lists_its_side(own.orders, own.side, book, gone)
  reach_carries_over(gone, other, book)
  prove not none_out_of_reach(book)
  prove every rival in book {
    if is_out_of_reach(rival, book) { goes_first(gone, rival, book) }
  } by {
    removals_keep_order(clearing.submitted, clearing.removals, gone, rival)
    if rival.side == own.side {
      lists_its_side(own.orders, own.side, book, rival)
      reach_carries_over(rival, other, book)
      prove goes_first(gone, rival, clearing.submitted)
    } else {
      lists_its_side(other.orders, other.side, book, rival)
      reach_carries_over(rival, own, book)
      prove goes_first(gone, rival, clearing.submitted)
    }
  }
}

proof fn out_of_reach_is_crowded_out(order: Order, book: [Order]) {
  require book.has(order), is_out_of_reach(order, book)
  claim is_crowded_out(order, book)

  prove willing_lots(on_side(book, order.side), order.limit) >= order.quantity
}

proof fn removal_is_crowded_out(
  removals: [Removal],
  at: Int,
  submitted: [Order],
  last_price: Price?,
) {
  require removals_are_due(removals, submitted, last_price), 0 <= at < removals.size

  spec book = remaining(submitted, removals[..at])
  claim is_crowded_out(removals[at].order, book)

  spec removal = removals[at]
  spec volume = volume_in(book, removal.price)
  prove removal.is_due(book, last_price)
  if none_out_of_reach(book) {
    partly_filled_is_marginal(book, removal.order, volume)
  } else {
    out_of_reach_is_crowded_out(removal.order, book)
  }
}

proof fn due_removal_is_justified(removal: Removal, book: [Order], last_price: Price?) {
  require removal.is_due(book, last_price)
  claim removal.is_justified()

  unfold removal.is_due(book, last_price)
  if none_out_of_reach(book) {
    spec order = removal.order
    spec rivals = on_side(book, order.side)
    partly_filled_is_marginal(book, order, volume_in(book, removal.price))
    prove if not order.accepts(removal.price) {
      willing_lots(rivals, removal.price) <= lots_ahead(order, rivals)
    }
  }
}

proof fn one_more_removal(
  removals: [Removal],
  next: Removal,
  submitted: [Order],
  last_price: Price?,
) {
  require removals_are_due(removals, submitted, last_price),
    next.is_due(remaining(submitted, removals), last_price)
  claim removals_are_due(removals + [next], submitted, last_price)
}
