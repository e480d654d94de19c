// The rules that `clear` is proved to keep. None of this is built into a program.
part of auction

internal spec fn orders_in(fills: [Fill]) -> [Order] { fills.map(fill => fill.order) }

// The lots bought equal the lots sold.
spec fn Outcome.is_balanced(self) -> Bool {
  volume = if @trade is some(trade) { trade.volume } else { 0 }
  @buys.sum(fill => fill.lots) == volume and @sells.sum(fill => fill.lots) == volume
}

// Each fill is on the right side. If it has any lots, they're at a price and in a quantity that its
// order allows.
spec fn keeps_terms(fills: [Fill], side: Side, trade: Trade?) -> Bool {
  every fill in fills {
    fill.order.side == side
      and if fill.lots > 0 {
        trade is some(made)
          and fill.order.accepts(made.price)
          and fill.order.minimum <= fill.lots <= fill.order.quantity
      }
  }
}

// Better prices fill completely before worse ones get anything.
spec fn keeps_priority(fills: [Fill]) -> Bool {
  every better in fills {
    every worse in fills {
      if better.order.beats(worse.order) and worse.lots > 0 { better.lots == better.order.quantity }
    }
  }
}

// At one limit, nobody gets less for asking for more, or for asking sooner.
spec fn keeps_size_and_time(fills: [Fill]) -> Bool {
  every j, later in fills {
    every i in 0..j {
      if fills[i].order.limit == later.order.limit {
        is_even_handed(fills[i].order, fills[i].lots, later.order, later.lots)
      }
    }
  }
}

internal spec fn Outcome.keeps_members_apart(self) -> Bool {
  every bought in @buys {
    every sold in @sells {
      if bought.lots > 0 and sold.lots > 0 { bought.order.owner() != sold.order.owner() }
    }
  }
}

// An order is only removed when it's offered less than its minimum, at a price that it accepts.
spec fn Removal.is_justified(self) -> Bool {
  0 < @offered < @order.minimum and @order.accepts(@price)
}

// The rules that hold whether or not the price is rounded. They leave out only the final tie
// between prices that trade as much and leave as little demand, which rounding may override.
spec fn Outcome.keeps_rules_except_final_tie(self) -> Bool {
  @is_balanced()
    and keeps_terms(@buys, :buy, @trade)
    and keeps_terms(@sells, :sell, @trade)
    and keeps_priority(@buys)
    and keeps_priority(@sells)
    and keeps_size_and_time(@buys)
    and keeps_size_and_time(@sells)
    and trades_most(@trade, orders_in(@buys), orders_in(@sells))
    and every removal in @removals { removal.is_justified() }
}

// Until it's rounded, the price also breaks the final tie by last week's, or by the middle, and is
// the outcome's `unrounded_price`.
spec fn Outcome.keeps_rules_before_rounding(self, last_price: Price?) -> Bool {
  @keeps_rules_except_final_tie()
    and is_best(@trade, orders_in(@buys), orders_in(@sells), last_price)
    and @unrounded_price == @trade?.price
}

// The book after some removals: the orders that are still in the auction, earliest first.
spec fn remaining(submitted: [Order], removals: [Removal]) -> [Order] {
  last = removals.last() else return submitted
  dropping(remaining(submitted, removals[..removals.size - 1]), last.order)
}

spec fn dropping(book: [Order], gone: Order) -> [Order] { book.filter(order => order != gone) }

spec fn volume_in(book: [Order], price: Price) -> Int {
  volume_at(on_side(book, :buy), on_side(book, :sell), price)
}

spec fn demand_in(book: [Order], price: Price) -> Int { willing_lots(on_side(book, :buy), price) }

spec fn supply_in(book: [Order], price: Price) -> Int { willing_lots(on_side(book, :sell), price) }

// The lots that an order is due when the book trades some volume.
spec fn share_in(book: [Order], order: Order, volume: Int) -> Int {
  opaque
  share_of(order, on_side(book, order.side), volume)
}

spec fn none_out_of_reach(book: [Order]) -> Bool {
  opaque
  every order in book { not is_out_of_reach(order, book) }
}

// Whether this is the removal that the book calls for. There's no try while an order is out of
// reach.
spec fn Removal.is_due(self, book: [Order], last_price: Price?) -> Bool {
  opaque
  if none_out_of_reach(book) {
    @is_first_short(book, last_price)
  } else {
    @is_first_out_of_reach(book)
  }
}

// The order is out of reach, and the figures are its limit and the lots within its reach. No order
// that's out of reach on either side has a larger minimum, and none with the same came later.
spec fn Removal.is_first_out_of_reach(self, book: [Order]) -> Bool {
  book.has(@order)
    and is_out_of_reach(@order, book)
    and @price == @order.limit
    and @offered == lots_within_reach(@order, book)
    and every other in book {
      if is_out_of_reach(other, book) { goes_first(@order, other, book) }
    }
}

spec fn goes_first(order: Order, other: Order, book: [Order]) -> Bool {
  other.minimum < order.minimum
    or other.minimum == order.minimum and not appears_before(book, order, other)
}

// Whether this is what a try at the book calls for. The price is the best one, the order's share
// is the one recorded, and it's short. No short order on either side has a larger minimum, and none
// with the same minimum came later.
spec fn Removal.is_first_short(self, book: [Order], last_price: Price?) -> Bool {
  volume = volume_in(book, @price)
  book.has(@order)
    and is_best_price(@price, on_side(book, :buy), on_side(book, :sell), last_price)
    and @offered == share_in(book, @order, volume)
    and 0 < @offered < @order.minimum
    and every other in book {
      if 0 < share_in(book, other, volume) < other.minimum { goes_first(@order, other, book) }
    }
}

// Each removal is judged by the book that the ones before it left.
spec fn removals_are_due(removals: [Removal], submitted: [Order], last_price: Price?) -> Bool {
  opaque
  every at, removal in removals {
    removal.is_due(remaining(submitted, removals[..at]), last_price)
  }
}

// Whether the other side has too few lots, at an order's own limit, to fill it along with all who
// offer as good a price. This doesn't depend on how the price or the shares are chosen.
spec fn is_crowded_out(order: Order, book: [Order]) -> Bool {
  demand = demand_in(book, order.limit)
  supply = supply_in(book, order.limit)
  match order.side {
    :buy => demand > supply
    :sell => supply > demand
  }
}

// Whether a list has one side of the book, with the best limit first and equal limits by time.
spec fn lists_side(listed: [Order], side: Side, book: [Order]) -> Bool {
  opaque
  is_permutation(listed, on_side(book, side))
    and keeps_time(listed, on_side(book, side))
    and every j in 0..listed.size {
      every i in 0..j { not listed[j].beats(listed[i]) }
    }
}

// Every order in the book is listed in its place, with its share.
spec fn Outcome.serves(self, book: [Order]) -> Bool {
  volume = if @trade is some(trade) { trade.volume } else { 0 }
  lists_side(orders_in(@buys), :buy, book)
    and lists_side(orders_in(@sells), :sell, book)
    and (every fill in @buys { fill.lots == share_in(book, fill.order, volume) })
    and (every fill in @sells { fill.lots == share_in(book, fill.order, volume) })
}

internal spec fn Outcome.all_orders(self) -> [Order] {
  orders_in(@buys) + orders_in(@sells) + @removals.map(removal => removal.order)
}

internal spec fn has_repeated_id(orders: [Order]) -> Bool {
  any j in 0..orders.size {
    any i in 0..j { orders[i].id == orders[j].id }
  }
}

spec fn is_repeated(id: Id, orders: [Order]) -> Bool {
  any j in 0..orders.size {
    any i in 0..j { orders[i].id == id and orders[j].id == id }
  }
}

spec fn has_too_many_lots(orders: [Order], side: Side) -> Bool {
  total_lots(on_side(orders, side)) > Int.max_value()
}

internal spec fn is_malformed(orders: [Order]) -> Bool {
  has_repeated_id(orders) or has_too_many_lots(orders, :buy) or has_too_many_lots(orders, :sell)
}

spec fn crosses_itself(member: Id, bid_id: Id, ask_id: Id, orders: [Order]) -> Bool {
  any bid in orders {
    any ask in orders {
      is_own_cross(bid, ask) and bid.owner() == member and bid.id == bid_id and ask.id == ask_id
    }
  }
}

spec fn Outcome.trades(self, fill: Fill) -> Bool {
  fill.lots > 0 and (@buys.has(fill) or @sells.has(fill))
}

// The price and the volume are the same, and the same orders trade the same lots.
spec fn have_same_trades(a: Outcome, b: Outcome) -> Bool {
  a.trade == b.trade and every fill: Fill { a.trades(fill) == b.trades(fill) }
}

// An order whose minimum is above the lots within its reach changes neither the price nor the lots
// that anybody trades, wherever it's added and whatever the step.
pub proof fn unreachable_minimum_sways_nothing(
  orders: [Order],
  added: Size,
  last_price: Price?,
  step: Step,
) {
  require added < orders.size, lots_within_reach(orders[added], orders) < orders[added].minimum

  spec others = orders.without(added)
  claim if clear(orders, last_price, step) returns after
      and clear(others, last_price, step) returns before {
    have_same_trades(after, before)
  }

  if clear(orders, last_price) returns after and clear(others, last_price) returns before {
    adding_keeps_trades(orders, added, after, before, last_price)
    rounding_changes_only_the_price(orders, last_price, step)
    rounding_changes_only_the_price(others, last_price, step)
    if clear(orders, last_price, step) returns rounded_after
        and clear(others, last_price, step) returns rounded_before {
      alike_round_alike(after, rounded_after, before, rounded_before, step)
    }
  }
}

// With a step, the outcome is the one with no step, but for its rounded price.
pub proof fn rounding_changes_only_the_price(orders: [Order], last_price: Price?, step: Step) {
  claim if clear(orders, last_price, step) returns rounded {
    clear(orders, last_price) returns cleared
      and rounded.is_rounding_of(cleared, step)
      and rounded.unrounded_price == cleared.trade?.price
  }
}
