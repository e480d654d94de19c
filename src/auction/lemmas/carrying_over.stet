// Lemmas that carry what's proved of the queues over to the book, which the rules are about.
part of auction

spec fn are_queues_for(buys: Queue, sells: Queue, book: [Order]) -> Bool {
  are_distinct(book)
    and lists_side(buys.orders, :buy, book)
    and lists_side(sells.orders, :sell, book)
}

proof fn lists_its_side(listed: [Order], side: Side, book: [Order], order: Order) {
  require lists_side(listed, side, book)
  claim listed.has(order) == (book.has(order) and order.side == side)
}

proof fn peers_are_listed_by_time(listed: [Order], book: [Order], a: Order, b: Order) {
  require lists_side(listed, a.side, book), a.side == b.side, a.limit == b.limit
  claim appears_before(listed, a, b) == appears_before(book, a, b)

  spec side = a.side
  spec limit = a.limit
  filter_keeps_order(on_side(book, side), a, b, order => order.limit == limit)
}

proof fn lots_carry_over(listed: [Order], side: Side, book: [Order], price: Price) {
  require lists_side(listed, side, book)
  claim willing_lots(listed, price) == willing_lots(on_side(book, side), price)

  unfold lists_side(listed, side, book)
}

proof fn price_carries_over(
  trade: Trade,
  buys: [Order],
  sells: [Order],
  book: [Order],
  last_price: Price?,
) {
  require lists_side(buys, :buy, book),
    lists_side(sells, :sell, book),
    is_best(trade, buys, sells, last_price)
  claim is_best(trade, on_side(book, :buy), on_side(book, :sell), last_price)

  same_lots_same_price(trade, buys, sells, on_side(book, :buy), on_side(book, :sell), last_price)
}

// An order's share is the same whether it's worked out from its queue or from the book.
proof fn shares_carry_over(queue: Queue, book: [Order], volume: Int) {
  require are_distinct(book), lists_side(queue.orders, queue.side, book)
  claim are_distinct(queue.orders)
  claim every order in queue.orders {
    share_of(order, queue.orders, volume) == share_in(book, order, volume)
  }

  claim if volume == 0 {
    every order in queue.orders { share_in(book, order, volume) == 0 }
  }

  unfold lists_side(queue.orders, queue.side, book)
}

// The lots within an order's reach are the same in the other queue as in the book.
proof fn reach_carries_over(order: Order, other: Queue, book: [Order]) {
  require lists_side(other.orders, other.side, book), order.side != other.side
  claim lots_within_reach(order, other.orders) == lots_within_reach(order, book)

  unfold lists_side(other.orders, other.side, book)
  prove lots_within_reach(order, on_side(book, other.side)) == lots_within_reach(order, book)
}

proof fn all_are_within_reach(buys: Queue, sells: Queue, book: [Order]) {
  require buys.side == :buy, sells.side == :sell, are_queues_for(buys, sells, book)
  require has_none_out_of_reach(buys, sells), has_none_out_of_reach(sells, buys)
  claim none_out_of_reach(book)

  prove every order in book { not is_out_of_reach(order, book) } by {
    lists_its_side(buys.orders, :buy, book, order)
    lists_its_side(sells.orders, :sell, book, order)
    if order.side == :buy {
      reach_carries_over(order, sells, book)
    } else {
      reach_carries_over(order, buys, book)
    }
  }
}
