// Tries one price after another, and removes the orders whose minimums can't be met.
part of auction

// An auction that's partway through. `submitted` is only for the claims, and isn't stored.
type Clearing {
  buys: Queue,
  sells: Queue,
  last_price: Price?,
  submitted: ProofOnly<[Order]>,
  removals: List<Removal> = [],
}
  claim @buys.side == :buy and @sells.side == :sell
  claim are_distinct(@submitted)
  claim has_true_times(@buys, @submitted) and has_true_times(@sells, @submitted)

  // The removals so far were right, and the queues hold the orders that they left.
  claim removals_are_due(@removals, @submitted, @last_price)
  claim every removal in @removals { removal.is_justified() }
  claim are_queues_for(@buys, @sells, remaining(@submitted, @removals))

// The best price for the queues, and the lots that each order in them would get.
data Try { trade: Trade, bought: List<Lots>, sold: List<Lots> }

// Tries again after each removal, until every minimum is met or nothing trades. No price is tried
// while an order is out of reach.
fn Clearing.run(take self) -> Outcome {
  spec submitted = old @submitted
  spec last_price = old @last_price
  claim none_out_of_reach(remaining(submitted, result.removals))
  claim result.keeps_rules_before_rounding(last_price)
  claim result.serves(remaining(submitted, result.removals))
  claim removals_are_due(result.removals, submitted, last_price)

  @remove_out_of_reach(last_removed: none)
  loop {
    decreases @size()
    invariant none_out_of_reach(@book())

    trade = best_trade(@buys, @sells, @last_price) else return @end_without_trade()
    tried = Try { trade, bought: ration(@buys, trade.volume), sold: ration(@sells, trade.volume) }
    prove tried.is_right_for(self) by {
      price_carries_over(trade, @buys.orders, @sells.orders, @book(), @last_price)
      shares_carry_over(@buys, @book(), trade.volume)
      shares_carry_over(@sells, @book(), trade.volume)
    }

    (side, at) = @find_short(tried) else return @end_with(tried)
    @remove_short(side, at, tried)
    @remove_out_of_reach(last_removed: @removals.last()?.order)
  }
}

// Removes the orders that are out of reach one at a time, looking again after each. If none was out
// of reach before the last removal, pass that order, which shortens the first search.
fn Clearing.remove_out_of_reach(edit self, take last_removed: Order?) {
  proved require @can_search_from(last_removed)
  claim none_out_of_reach(@book()) and @size() <= old @size()

  while next_out_of_reach(@buys, @sells, last_removed) is some(found) {
    decreases @size()
    invariant @can_search_from(last_removed) and @size() <= old @size()

    proof out_of_reach_is_due(self, found)
    limit = @queue(found.side).orders[found.at].limit
    @remove(found.side, found.at, price: limit, offered: found.lots)
    last_removed = none  // Others may have been out of reach too, so the next search is a full one.
  }

  proof all_are_within_reach(@buys, @sells, @book())
}

// Only the crowded side has partial fills, so it doesn't matter which side is looked at first.
fn Clearing.find_short(self, tried: Try) -> (Side, Size)? {
  proved require tried.is_right_for(self)

  if next_short(@buys.orders, tried.bought) is some(at) { return (:buy, at) }
  (:sell, try next_short(@sells.orders, tried.sold))
}

fn Clearing.remove_short(edit self, side: Side, at: Size, tried: Try) {
  proved require none_out_of_reach(@book())
  proved require tried.is_right_for(self) and @find_short(tried) == (side, at)
  claim @size() < old @size() and @can_search_from(@removals.last()?.order)

  spec book = @book()
  spec gone = @queue(side).orders[at]
  proof shares_carry_over(@queue(side), book, tried.trade.volume)
  proof removal_is_due(@queue(side), tried.shares(side), at, tried.trade, book, @last_price)
  @remove(side, at, price: tried.trade.price, offered: tried.shares(side)[at])
  proof only_the_removed_is_lost(@buys, @sells, book, gone)
}

// Moves an order from its queue to the removals.
fn Clearing.remove(edit self, side: Side, at: Size, price: Price, offered: Lots) {
  proved require at < @queue(side).orders.size
  spec removal = Removal { order: (old self).queue(side).orders[at], price, offered }
  proved require removal.is_due(@book(), @last_price)
  claim @removals == old @removals + [removal] and @size() == old @size() - 1

  proof removal_keeps_queues(@queue(side), @other_queue(side), at, @book())
  proof due_removal_is_justified(removal, @book(), @last_price)
  proof one_more_removal(@removals, removal, @submitted, @last_price)
  edit queue = if side == :buy { @buys } else { @sells }
  order = queue.remove(at)
  @removals.push(Removal { order, price, offered })
}

fn Clearing.end_with(take self, tried: Try) -> Outcome {
  proved require tried.is_right_for(self)

  Outcome {
    trade: tried.trade,
    unrounded_price: tried.trade.price,
    buys: filled(@buys, tried.bought),
    sells: filled(@sells, tried.sold),
    removals: @removals,
  }
}

fn Clearing.end_without_trade(take self) -> Outcome {
  proof shares_carry_over(@buys, @book(), 0)
  proof shares_carry_over(@sells, @book(), 0)
  Outcome {
    trade: none,
    unrounded_price: none,
    buys: unfilled(@buys),
    sells: unfilled(@sells),
    removals: @removals,
  }
}

fn Clearing.queue(self, side: Side) -> read Queue {
  if side == :buy { @buys } else { @sells }
}

fn Try.shares(self, side: Side) -> [Lots] {
  if side == :buy { @bought } else { @sold }
}

// An order that gets nothing isn't short, since it doesn't trade. It stays for the next try.
fn is_short(order: Order, lots: Lots) -> Bool { 0 < lots < order.minimum }

// Finds the short order with the largest minimum, or the latest of those that tie. Short orders all
// have the same limit, so their positions in the queue go by time.
fn next_short(orders: [Order], shares: [Lots]) -> Size? {
  require shares.size == orders.size
  claim if result is none {
    every at, order in orders { not is_short(order, shares[at]) }
  }

  claim if result is some(found) {
    found < orders.size and is_short(orders[found], shares[found])
  }

  claim if result is some(found) {
    every at, order in orders {
      if is_short(order, shares[at]) { (order.minimum, at) <= (orders[found].minimum, found) }
    }
  }

  var chosen: Size? = none
  for at, order in orders {
    if not is_short(order, shares[at]) { continue }
    if chosen is some(earlier) and orders[earlier].minimum > order.minimum { continue }
    chosen = at
  }

  chosen
}

fn filled(queue: Queue, shares: [Lots]) -> List<Fill> {
  require shares.size == queue.orders.size
  claim orders_in(result) == queue.orders and result.map(fill => fill.lots) == shares

  List.filled_by(shares.size, at => Fill { order: queue.orders[at], lots: shares[at] })
}

fn unfilled(queue: Queue) -> List<Fill> { queue.orders.map(order => Fill { order, lots: 0 }) }

// The rest are terms for the claims above.

spec fn Clearing.book(self) -> [Order] { remaining(@submitted, @removals) }

spec fn Clearing.size(self) -> Int { @buys.orders.size + @sells.orders.size }

spec fn Clearing.other_queue(self, side: Side) -> Queue {
  if side == :buy { @sells } else { @buys }
}

spec fn Clearing.can_search_from(self, removed: Order?) -> Bool {
  crosses_all_out_of_reach(removed, @buys, @sells)
    and crosses_all_out_of_reach(removed, @sells, @buys)
}

// Whether a try has the book's best price, and gives each order its share of the book.
spec fn Try.is_right_for(self, clearing: Clearing) -> Bool {
  book = clearing.book()
  is_best(@trade, on_side(book, :buy), on_side(book, :sell), clearing.last_price)
    and are_shares_of(@bought, clearing.buys.orders, book, @trade.volume)
    and are_shares_of(@sold, clearing.sells.orders, book, @trade.volume)
}

spec fn are_shares_of(shares: [Lots], orders: [Order], book: [Order], volume: Int) -> Bool {
  shares.size == orders.size
    and every at, order in orders { shares[at] == share_in(book, order, volume) }
}
