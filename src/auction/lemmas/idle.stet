// Lemmas that an idle order, which has nothing within its reach, plays no part in a try.
part of auction

// The orders that aren't idle.
spec fn active(book: [Order]) -> [Order] {
  book.filter(order => lots_within_reach(order, book) > 0)
}

spec fn is_tried_at(book: [Order], price: Price, last_price: Price?) -> Bool {
  opaque
  volume_in(book, price) > 0
    and is_best_price(price, on_side(book, :buy), on_side(book, :sell), last_price)
}

// What a try at some price gives an order, which needn't be in the book.
spec fn lots_given(book: [Order], order: Order, price: Price) -> Int {
  if book.has(order) { share_in(book, order, volume_in(book, price)) } else { 0 }
}

// An order reaches all of the other side's lots at any price that it accepts.
proof fn reaches_the_volume(book: [Order], order: Order, price: Price) {
  claim if order.accepts(price) { lots_within_reach(order, book) >= volume_in(book, price) }

  spec other = if order.side == :buy { Side.sell } else { Side.buy }
  prove if order.accepts(price) {
    lots_within_reach(order, book) >= willing_lots(on_side(book, other), price)
  }
}

proof fn idle_adds_no_lots(book: [Order], side: Side, price: Price) {
  spec lots = willing_lots(on_side(active(book), side), price)
  claim 0 <= lots <= willing_lots(on_side(book, side), price)
  claim if volume_in(book, price) > 0 { lots == willing_lots(on_side(book, side), price) }

  if volume_in(book, price) > 0 {
    prove every order in book {
      if order.accepts(price) { lots_within_reach(order, book) > 0 }
    } by {
      reaches_the_volume(book, order, price)
    }
  }
}

proof fn idle_keeps_volume(book: [Order], price: Price) {
  claim volume_in(active(book), price) == volume_in(book, price)

  idle_adds_no_lots(book, :buy, price)
  idle_adds_no_lots(book, :sell, price)
}

proof fn idle_keeps_price(book: [Order], chosen: Price, last_price: Price?) {
  require is_tried_at(book, chosen, last_price)
  claim is_tried_at(active(book), chosen, last_price)

  spec buys = on_side(active(book), :buy)
  spec sells = on_side(active(book), :sell)
  unfold is_tried_at(book, chosen, last_price)
  prove every price: Price {
    trade_alike(on_side(book, :buy), on_side(book, :sell), buys, sells, price)
  } by {
    idle_keeps_volume(book, price)
    idle_adds_no_lots(book, :buy, price)
  }

  idle_keeps_volume(book, chosen)
  same_trading_same_price(
    chosen,
    on_side(book, :buy),
    on_side(book, :sell),
    buys,
    sells,
    last_price,
  )
}

proof fn better_reaches_more(book: [Order], better: Order, worse: Order) {
  require better.side == worse.side, not worse.beats(better)
  claim lots_within_reach(better, book) >= lots_within_reach(worse, book)
}

proof fn idle_keeps_shares(book: [Order], order: Order, price: Price) {
  claim lots_given(active(book), order, price) == lots_given(book, order, price)

  spec volume = volume_in(book, price)
  spec rivals = on_side(book, order.side)
  spec active_rivals = on_side(active(book), order.side)
  idle_keeps_volume(book, price)
  if lots_within_reach(order, book) > 0 {
    prove every rival in book {
      if rival.side == order.side and not order.beats(rival) { lots_within_reach(rival, book) > 0 }
    } by {
      better_reaches_more(book, rival, order)
    }

    prove lots_ahead(order, active_rivals) == lots_ahead(order, rivals)
    filter_keeps_peers(book, order.side, order.limit, rival => lots_within_reach(rival, book) > 0)
    prove at_limit(active_rivals, order.limit) == at_limit(rivals, order.limit)
    prove share_of(order, active_rivals, volume) == share_of(order, rivals, volume)
    prove share_in(active(book), order, volume) == share_in(book, order, volume)
  } else {
    reaches_the_volume(book, order, price)
    prove if not order.accepts(price) { willing_lots(rivals, price) <= lots_ahead(order, rivals) }
    prove share_of(order, rivals, volume) == 0
    prove share_in(book, order, volume) == 0
  }
}
