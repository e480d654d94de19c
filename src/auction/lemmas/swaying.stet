// Proves that a minimum that can't be met doesn't sway the auction.
//
// A book's core is its largest part in which every order has its minimum within reach. Removing an
// order that's out of reach leaves the core alone, and once they've all gone, the rest of the book
// is idle. So two books with the same core make the same tries, and end with the same trades.
part of auction

spec fn is_supported(order: Order, book: [Order]) -> Bool {
  lots_within_reach(order, book) >= order.minimum
}

spec fn supports_itself(group: [Order]) -> Bool {
  every order in group { is_supported(order, group) }
}

spec fn supported(book: [Order]) -> [Order] { book.filter(order => is_supported(order, book)) }

spec fn core(book: [Order]) -> [Order] {
  decreases book.size

  if supported(book).size < book.size { core(supported(book)) } else { book }
}

spec fn share_a_core(a: [Order], b: [Order], submitted: [Order]) -> Bool {
  is_part_of(a, submitted)
    and is_part_of(b, submitted)
    and has_all(a, core(b))
    and has_all(b, core(a))
}

proof fn supported_is_part(book: [Order], submitted: [Order]) {
  require is_part_of(book, submitted)
  claim is_part_of(supported(book), submitted)

  filter_is_part(book, submitted, order => is_supported(order, book))
}

proof fn more_orders_more_reach(order: Order, group: [Order], book: [Order], submitted: [Order]) {
  require is_part_of(group, submitted), is_part_of(book, submitted), has_all(book, group)
  claim lots_within_reach(order, group) <= lots_within_reach(order, book)

  unfold is_part_of(group, submitted)
  unfold is_part_of(book, submitted)
  prove lots_within_reach(order, submitted.filter(other => group.has(other)))
    <= lots_within_reach(order, submitted.filter(other => book.has(other)))
}

proof fn core_supports_itself(book: [Order], submitted: [Order]) {
  require is_part_of(book, submitted)
  decreases book.size
  claim is_part_of(core(book), submitted) and has_all(book, core(book))
  claim supports_itself(core(book))

  if supported(book).size < book.size {
    supported_is_part(book, submitted)
    core_supports_itself(supported(book), submitted)
  }
}

proof fn core_is_largest(group: [Order], book: [Order], submitted: [Order]) {
  require is_part_of(group, submitted), is_part_of(book, submitted)
  require has_all(book, group), supports_itself(group)
  decreases book.size
  claim has_all(core(book), group)

  if supported(book).size < book.size {
    supported_is_part(book, submitted)
    prove every order in group { supported(book).has(order) } by {
      more_orders_more_reach(order, group, book, submitted)
    }

    core_is_largest(group, supported(book), submitted)
  }
}

proof fn dropping_shrinks_core(book: [Order], gone: Order, submitted: [Order]) {
  require is_part_of(book, submitted)

  spec rest = dropping(book, gone)
  claim is_part_of(rest, submitted) and has_all(core(book), core(rest)) and not core(rest).has(gone)

  filter_is_part(book, submitted, order => order != gone)
  core_supports_itself(rest, submitted)
  core_is_largest(core(rest), book, submitted)
}

proof fn one_book_drops(a: [Order], b: [Order], gone: Order, submitted: [Order]) {
  require share_a_core(a, b, submitted), lots_within_reach(gone, a) < gone.minimum
  claim share_a_core(dropping(a, gone), b, submitted)

  dropping_shrinks_core(a, gone, submitted)
  core_supports_itself(b, submitted)
  more_orders_more_reach(gone, core(b), a, submitted)
  prove not core(b).has(gone)
}

proof fn both_books_drop(a: [Order], b: [Order], gone: Order, submitted: [Order]) {
  require share_a_core(a, b, submitted)
  claim share_a_core(dropping(a, gone), dropping(b, gone), submitted)

  dropping_shrinks_core(a, gone, submitted)
  dropping_shrinks_core(b, gone, submitted)
}

// Reach goes both ways, so nobody reaches an idle order.
proof fn only_active_are_reached(book: [Order], order: Order) {
  require book.has(order)
  claim lots_within_reach(order, active(book)) == lots_within_reach(order, book)

  prove every other in book {
    if reaches(order, other) { lots_within_reach(other, book) > 0 }
  } by {
    prove reaches(other, order)
    prove lots_within_reach(other, book) >= order.quantity
  }
}

proof fn active_is_core(book: [Order], submitted: [Order]) {
  require is_part_of(book, submitted), none_out_of_reach(book)
  claim active(book) == core(book)

  unfold none_out_of_reach(book)
  filter_is_part(book, submitted, order => lots_within_reach(order, book) > 0)
  prove every order in active(book) { lots_within_reach(order, active(book)) >= order.minimum } by {
    only_active_are_reached(book, order)
  }

  core_is_largest(active(book), book, submitted)
  core_supports_itself(book, submitted)
  prove every order in core(book) { active(book).has(order) } by {
    more_orders_more_reach(order, core(book), book, submitted)
  }

  same_orders_same_part(active(book), core(book), submitted)
}

proof fn same_core_same_active(a: [Order], b: [Order], submitted: [Order]) {
  require share_a_core(a, b, submitted), none_out_of_reach(a), none_out_of_reach(b)
  claim active(a) == active(b)

  active_is_core(a, submitted)
  active_is_core(b, submitted)
  core_supports_itself(a, submitted)
  core_supports_itself(b, submitted)
  core_is_largest(core(a), b, submitted)
  core_is_largest(core(b), a, submitted)
  same_orders_same_part(core(a), core(b), submitted)
}

// Whether a try at one book would find the same price, volume and shares as a try at the other.
spec fn try_alike(a: [Order], b: [Order], last_price: Price?) -> Bool {
  every price: Price {
    volume_in(a, price) == volume_in(b, price)
      and (volume_in(a, price) == 0 or demand_in(a, price) == demand_in(b, price))
      and (every order: Order { lots_given(a, order, price) == lots_given(b, order, price) })
      and every other: Price {
        if is_tried_at(a, price, last_price) and is_tried_at(b, other, last_price) {
          price == other
        }
      }
  }
}

proof fn same_active_same_try(a: [Order], b: [Order], last_price: Price?) {
  require active(a) == active(b)
  claim try_alike(a, b, last_price)

  prove every price: Price { volume_in(a, price) == volume_in(b, price) } by {
    idle_keeps_volume(a, price)
    idle_keeps_volume(b, price)
  }

  prove every price: Price {
    volume_in(a, price) == 0 or demand_in(a, price) == demand_in(b, price)
  } by {
    idle_adds_no_lots(a, :buy, price)
    idle_adds_no_lots(b, :buy, price)
  }

  prove every price: Price {
    every order: Order { lots_given(a, order, price) == lots_given(b, order, price) }
  } by {
    idle_keeps_shares(a, order, price)
    idle_keeps_shares(b, order, price)
  }

  prove every price: Price {
    every other: Price {
      if is_tried_at(a, price, last_price) and is_tried_at(b, other, last_price) { price == other }
    }
  } by {
    idle_keeps_price(a, price, last_price)
    idle_keeps_price(b, other, last_price)
    best_price_is_unique(price, other, active(a), last_price)
  }
}

// Whether this is the outcome of a book that calls for no more removals.
spec fn Outcome.is_end_of(self, book: [Order], last_price: Price?) -> Bool {
  opaque
  none_out_of_reach(book)
    and (every price: Price {
      volume_at(orders_in(@buys), orders_in(@sells), price) == volume_in(book, price)
        and willing_lots(orders_in(@buys), price) == demand_in(book, price)
    })
    and if @trade is some(trade) {
      is_tried_at(book, trade.price, last_price)
        and trade.volume == volume_in(book, trade.price)
        and (every order in book { not 0 < lots_given(book, order, trade.price) < order.minimum })
        and every fill: Fill {
          @trades(fill)
            == (0 < fill.lots and fill.lots == lots_given(book, fill.order, trade.price))
        }
    } else {
      (every price: Price { volume_in(book, price) == 0 })
        and every fill: Fill { not @trades(fill) }
    }
}

// Whether a book calls for these removals, and then ends in this outcome.
spec fn Outcome.follows(self, book: [Order], removals: [Removal], last_price: Price?) -> Bool {
  next = removals.first() else return @is_end_of(book, last_price)
  next.is_due(book, last_price) and @follows(dropping(book, next.order), removals[1..], last_price)
}

// What `clear` claims of its outcome.
spec fn Outcome.clears(self, submitted: [Order], last_price: Price?) -> Bool {
  book = remaining(submitted, @removals)
  @keeps_rules_before_rounding(last_price)
    and removals_are_due(@removals, submitted, last_price)
    and @serves(book)
    and none_out_of_reach(book)
}

proof fn outcome_is_the_end(outcome: Outcome, book: [Order], last_price: Price?) {
  require outcome.keeps_rules_before_rounding(last_price),
    outcome.serves(book),
    none_out_of_reach(book)
  claim outcome.is_end_of(book, last_price)

  spec buys = orders_in(outcome.buys)
  spec sells = orders_in(outcome.sells)
  prove every price: Price {
    volume_at(buys, sells, price) == volume_in(book, price)
      and willing_lots(buys, price) == demand_in(book, price)
  } by {
    lots_carry_over(buys, :buy, book, price)
    lots_carry_over(sells, :sell, book, price)
  }

  if outcome.trade is some(trade) {
    price_carries_over(trade, buys, sells, book, last_price)
    prove is_tried_at(book, trade.price, last_price)
    prove every order in book { not 0 < lots_given(book, order, trade.price) < order.minimum } by {
      lists_its_side(buys, :buy, book, order)
      lists_its_side(sells, :sell, book, order)
    }

    prove every fill: Fill {
      outcome.trades(fill)
        == (0 < fill.lots and fill.lots == lots_given(book, fill.order, trade.price))
    } by {
      lists_its_side(buys, :buy, book, fill.order)
      lists_its_side(sells, :sell, book, fill.order)
    }
  }
}

proof fn outcome_follows(outcome: Outcome, submitted: [Order], done: Int, last_price: Price?) {
  spec removals = outcome.removals

  require outcome.clears(submitted, last_price), 0 <= done <= removals.size
  decreases removals.size - done

  claim outcome.follows(remaining(submitted, removals[..done]), removals[done..], last_price)

  if done < removals.size {
    outcome_follows(outcome, submitted, done + 1, last_price)
    unfold removals_are_due(removals, submitted, last_price)
    prove removals[..done + 1][..done] == removals[..done]
    prove removals[done..][1..] == removals[done + 1..]
  } else {
    outcome_is_the_end(outcome, remaining(submitted, removals), last_price)
  }
}

// If a try at one book removes an order, then a try that's alike removes the same one.
proof fn same_try_same_removal(
  a: [Order],
  removal: Removal,
  b: [Order],
  b_removals: [Removal],
  b_end: Outcome,
  submitted: [Order],
  last_price: Price?,
) {
  require is_part_of(a, submitted), is_part_of(b, submitted), try_alike(a, b, last_price)
  require none_out_of_reach(a), removal.is_due(a, last_price)
  require none_out_of_reach(b), b_end.follows(b, b_removals, last_price)
  claim b_removals.size > 0 and b_removals[0].order == removal.order

  spec gone = removal.order
  prove removal.is_first_short(a, last_price)
  prove is_tried_at(a, removal.price, last_price) by {
    partly_filled_is_marginal(a, gone, volume_in(a, removal.price))
  }

  prove 0 < lots_given(a, gone, removal.price) < gone.minimum
  prove 0 < lots_given(b, gone, removal.price) < gone.minimum
  prove not b_end.is_end_of(b, last_price) by { unfold b_end.is_end_of(b, last_price) }

  spec rival = b_removals[0]
  prove rival.is_first_short(b, last_price)
  prove is_tried_at(b, rival.price, last_price) by {
    partly_filled_is_marginal(b, rival.order, volume_in(b, rival.price))
  }

  prove rival.price == removal.price
  prove 0 < lots_given(b, rival.order, removal.price) < rival.order.minimum
  prove 0 < lots_given(a, rival.order, removal.price) < rival.order.minimum
  prove goes_first(gone, rival.order, a) and goes_first(rival.order, gone, b)
  part_keeps_order(a, submitted, rival.order, gone)
  part_keeps_order(b, submitted, rival.order, gone)
}

// Whether two outcomes have the same trades, and would allow the same prices in rounding.
spec fn end_alike(a: Outcome, b: Outcome) -> Bool {
  have_same_trades(a, b) and every price: Price {
    trade_alike(orders_in(a.buys), orders_in(a.sells), orders_in(b.buys), orders_in(b.sells), price)
  }
}

proof fn alike_round_alike(
  a: Outcome,
  rounded_a: Outcome,
  b: Outcome,
  rounded_b: Outcome,
  step: Step,
) {
  require a.keeps_rules_except_final_tie(), end_alike(a, b)
  require rounded_a.is_rounding_of(a, step), rounded_b.is_rounding_of(b, step)
  claim have_same_trades(rounded_a, rounded_b)
}

proof fn same_try_same_end(
  a: [Order],
  a_end: Outcome,
  b: [Order],
  b_end: Outcome,
  last_price: Price?,
) {
  require try_alike(a, b, last_price),
    a_end.is_end_of(a, last_price),
    b_end.is_end_of(b, last_price)
  claim end_alike(a_end, b_end)

  unfold a_end.is_end_of(a, last_price)
  unfold b_end.is_end_of(b, last_price)
}

// Follows two auctions side by side. Each removes its own orders that are out of reach, and then
// they make the same try.
proof fn same_core_same_trades(
  a: [Order],
  a_removals: [Removal],
  a_end: Outcome,
  b: [Order],
  b_removals: [Removal],
  b_end: Outcome,
  submitted: [Order],
  last_price: Price?,
) {
  require share_a_core(a, b, submitted)
  require a_end.follows(a, a_removals, last_price), b_end.follows(b, b_removals, last_price)
  decreases a_removals.size + b_removals.size
  claim end_alike(a_end, b_end)

  if not none_out_of_reach(a) {
    prove a_removals.size > 0 and a_removals[0].is_first_out_of_reach(a)
    spec rest = dropping(a, a_removals[0].order)
    one_book_drops(a, b, a_removals[0].order, submitted)
    same_core_same_trades(rest, a_removals[1..], a_end, b, b_removals, b_end, submitted, last_price)
  } else if not none_out_of_reach(b) {
    prove b_removals.size > 0 and b_removals[0].is_first_out_of_reach(b)
    spec rest = dropping(b, b_removals[0].order)
    one_book_drops(b, a, b_removals[0].order, submitted)
    same_core_same_trades(a, a_removals, a_end, rest, b_removals[1..], b_end, submitted, last_price)
  } else {
    same_core_same_active(a, b, submitted)
    same_active_same_try(a, b, last_price)
    if a_removals.first() is some(next) {
      same_try_same_removal(a, next, b, b_removals, b_end, submitted, last_price)
      both_books_drop(a, b, next.order, submitted)
      same_core_same_trades(
        dropping(a, next.order),
        a_removals[1..],
        a_end,
        dropping(b, next.order),
        b_removals[1..],
        b_end,
        submitted,
        last_price,
      )
    } else if b_removals.first() is some(next) {
      // This can't happen, since the other would have had that removal too.
      same_active_same_try(b, a, last_price)
      same_try_same_removal(b, next, a, a_removals, a_end, submitted, last_price)
    } else {
      same_try_same_end(a, a_end, b, b_end, last_price)
    }
  }
}

proof fn adding_keeps_trades(
  orders: [Order],
  added: Size,
  after: Outcome,
  before: Outcome,
  last_price: Price?,
) {
  require added < orders.size, lots_within_reach(orders[added], orders) < orders[added].minimum

  spec others = orders.without(added)

  require are_distinct(orders), after.clears(orders, last_price), before.clears(others, last_price)

  claim end_alike(after, before)

  outcome_follows(after, orders, 0, last_price)
  outcome_follows(before, others, 0, last_price)
  prove is_part_of(orders, orders)
  core_supports_itself(orders, orders)
  one_book_drops(orders, orders, orders[added], orders)
  dropping_takes_one(orders, added)
  same_core_same_trades(
    orders, after.removals, after, others, before.removals, before, orders, last_price,
  )
}
